// Works on parity a piece at a time, so that long shards take no more memory than short ones.

import ./multiplier { Multiplier }
import ./symbols { BufferError }

// A whole number of symbols of any size, and small enough to stay in the fastest cache.
internal const piece_size = 4096

// Says for each parity shard whether it differs from its row's sum of the data.
internal fn differences(
  multiplier: Multiplier,
  rows: [List<u64>],
  data: [[u8]],
  parity: [[u8]],
) -> List<Bool> fails BufferError {
  require not data.is_empty(), rows.size == parity.size

  length = data[0].size
  var differs = List.filled(rows.size, false), pieces = copy data
  var expected = List.filled_by(rows.size, _ => List.filled(min(piece_size, length), u8(0)))
  for start in 0..length by piece_size {
    end = min(start + piece_size, length)
    for index, shard in data { pieces[index] = shard[start..end] }
    for edit piece in expected { piece.truncate(end - start) }
    multiplier.combine(rows, pieces, edit expected)
    for index, shard in parity {
      if shard[start..end] != expected[index] { differs[index] = true }
    }
  }

  differs
}

// Adds the difference between the old and new bytes to each parity shard from `offset`, times its
// row's entry in this column. Taking the difference first halves the multiplying.
internal fn add_change(
  multiplier: Multiplier,
  rows: [List<u64>],
  column: Size,
  offset: Size,
  old_bytes: [u8],
  new_bytes: [u8],
  edit parity: [List<u8>],
) fails BufferError {
  require old_bytes.size == new_bytes.size, rows.size == parity.size

  var change = [u8(0); piece_size]
  for start in 0..old_bytes.size by piece_size {
    end = min(start + piece_size, old_bytes.size)
    subtract(old_bytes[start..end], new_bytes[start..end], edit change[..end - start])
    for index, row in rows {
      multiplier.multiply_add(
        row[column],
        change[..end - start],
        edit parity[index][offset + start..offset + end],
      )
    }
  }
}

simd fn subtract(a: [u8], b: [u8], edit difference: [u8]) {
  require a.size == difference.size, b.size == difference.size

  for at in 0..difference.size { difference[at] = a[at] ^ b[at] }
}
