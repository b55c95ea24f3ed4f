// Works on parity a piece at a time, so that long shards take no more memory than short ones.

import ./multiplier { Multiplier }
import ./symbols { BufferError }

// A whole number of symbols of any size, and small enough to stay in the fastest cache.
internal const piece_size = 4096

// Says for each parity shard whether it differs from its row's sum of the data.
internal fn differences(
  multiplier: Multiplier,
  rows: [List<u64>],
  data: [[u8]],
  parity: [[u8]],
) -> List<Bool> fails BufferError {
  require not data.is_empty(), rows.size == parity.size

  length = data[0].size
  var differs = List.filled(rows.size, false), pieces = copy data
  var expected = List.filled_by(rows.size, _ => List.filled(min(piece_size, length), u8(0)))
  for start in 0..length by piece_size {
    end = min(start + piece_size, length)
    for index, shard in data { pieces[index] = shard[start..end] }
    for edit piece in expected { piece.truncate(end - start) }
    multiplier.combine(rows, pieces, edit expected)
    for index, shard in parity {
      if shard[start..end] != expected[index] { differs[index] = true }
    }
  }

  differs
}
