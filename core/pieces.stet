// Works on parity a piece at a time, so that long shards take no more memory than short ones.

part proofs/pieces

import ./laws/stripes { are_elements, is_combined }
import ./model { combination, combined_byte, symbol_at, symbol_bytes }
import ./modulus { Modulus }
import ./multiplier { Multiplier }
import ./symbols { BufferError }

// A whole number of symbols of any size, and small enough to stay in the fastest cache.
internal const piece_size = 4096

// Says for each parity shard whether it differs from its row's sum of the data.
internal fn differences(
  multiplier: Multiplier,
  rows: [List<u64>],
  data: [[u8]],
  parity: [[u8]],
) -> List<Bool> fails BufferError {
  spec modulus = multiplier.field.modulus

  require not data.is_empty(), rows.size == parity.size
  proved require every row in rows { row.size == data.size and are_elements(modulus, row) }
  proved require every shard in data {
    shard.size == data[0].size and multiplier.field.accepts(shard)
  }

  proved require every shard in parity { shard.size == data[0].size }

  claim succeeds and result.size == rows.size
  claim succeeds and every index, differs in result {
    differs == not is_combined(modulus, rows[index], data, parity[index], data[0].size)
  }

  claim multiplier.keeps_to_allowance()

  length = data[0].size
  var differs = List.filled(rows.size, false), pieces = copy data
  var expected = List.filled_by(rows.size, _ => List.filled(min(piece_size, length), u8(0)))
  for start in 0..length by piece_size {
    invariant expected.size == rows.size and pieces.size == data.size and differs.size == rows.size
    invariant every piece in expected { piece.size >= min(piece_size, length - start) }
    invariant every index in 0..rows.size {
      differs[index] == not is_combined(modulus, rows[index], data, parity[index], start)
    }

    end = min(start + piece_size, length)
    for index, shard in data {
      invariant every done in 0..index { pieces[done] == data[done][start..end] }

      pieces[index] = shard[start..end]
    }

    for edit piece in expected { piece.truncate(end - start) }
    prove every piece in expected { piece.size == end - start }
    prove every index in 0..data.size { multiplier.field.accepts(pieces[index]) } by {
      symbols.piece_holds_elements(modulus.width, data[index], start, pieces[index])
    }

    proof symbols.elements_are_whole(modulus.width, pieces[0])
    prove multiplier.is_stripe(rows, pieces, expected)
    multiplier.combine(rows, pieces, edit expected)
    prove every index in 0..rows.size {
      is_combined(modulus, rows[index], data, parity[index], end)
        == (not differs[index] and parity[index][start..end] == expected[index])
    } by {
      piece_decides(modulus, rows[index], data, parity[index], start, end, pieces, expected[index])
    }

    spec before = differs
    for index, shard in parity {
      invariant every other in 0..rows.size {
        differs[other]
          == (before[other] or other < index and parity[other][start..end] != expected[other])
      }

      if shard[start..end] != expected[index] { differs[index] = true }
    }
  }

  differs
}

// Adds the difference between the old and new bytes to each parity shard from `offset`, times its
// row's entry in this column. Taking the difference first halves the multiplying.
internal fn add_change(
  multiplier: Multiplier,
  rows: [List<u64>],
  column: Size,
  offset: Size,
  old_bytes: [u8],
  new_bytes: [u8],
  edit parity: [List<u8>],
) fails BufferError {
  require old_bytes.size == new_bytes.size, rows.size == parity.size

  var change = [u8(0); piece_size]
  for start in 0..old_bytes.size by piece_size {
    end = min(start + piece_size, old_bytes.size)
    subtract(old_bytes[start..end], new_bytes[start..end], edit change[..end - start])
    for index, row in rows {
      multiplier.multiply_add(
        row[column],
        change[..end - start],
        edit parity[index][offset + start..offset + end],
      )
    }
  }
}

simd fn subtract(a: [u8], b: [u8], edit difference: [u8]) {
  require a.size == difference.size, b.size == difference.size

  for at in 0..difference.size { difference[at] = a[at] ^ b[at] }
}
