// Works on parity a piece at a time, so that long shards take no more memory than short ones.

part proofs/pieces

import ./laws/ring
import ./laws/stripes { are_elements, is_combined }
import ./laws/words
import ./model {
  combination, combined_byte, holds_elements, is_element, product, product_byte, symbol_at,
  symbol_bytes,
}
import ./modulus { Modulus }
import ./multiplier { Multiplier }
import ./symbols { BufferError, piece_size }

// Says for each parity shard whether it differs from its row's sum of the data.
internal fn differences(
  multiplier: Multiplier,
  rows: [List<u64>],
  data: [[u8]],
  parity: [[u8]],
) -> List<Bool> fails BufferError {
  spec modulus = multiplier.field.modulus

  require not data.is_empty(), rows.size == parity.size
  proved require every row in rows { row.size == data.size and are_elements(modulus, row) }
  proved require every shard in data {
    shard.size == data[0].size and multiplier.field.accepts(shard)
  }

  proved require every shard in parity { shard.size == data[0].size }

  claim succeeds and result.size == rows.size
  claim succeeds and every index, differs in result {
    differs == not is_combined(modulus, rows[index], data, parity[index], data[0].size)
  }

  claim multiplier.keeps_to_allowance()

  length = data[0].size
  var differs = List.filled(rows.size, false), pieces = copy data
  var expected = List.filled_by(rows.size, _ => List.filled(min(piece_size, length), u8(0)))
  for start in 0..length by piece_size {
    invariant every piece in expected { piece.size >= min(piece_size, length - start) }
    invariant every index in 0..rows.size {
      differs[index] == not is_combined(modulus, rows[index], data, parity[index], start)
    }

    end = min(start + piece_size, length)
    for index, shard in data { pieces[index] = shard[start..end] }
    for edit piece in expected { piece.truncate(end - start) }
    prove every index in 0..data.size { multiplier.field.accepts(pieces[index]) } by {
      symbols.piece_holds_elements(modulus.width, data[index], start, pieces[index])
    }

    multiplier.combine(rows, pieces, edit expected)
    prove every index in 0..rows.size {
      is_combined(modulus, rows[index], data, parity[index], end)
        == (not differs[index] and parity[index][start..end] == expected[index])
    } by {
      piece_decides(modulus, rows[index], data, parity[index], start, end, pieces, expected[index])
    }

    for index, shard in parity {
      if shard[start..end] != expected[index] { differs[index] = true }
    }
  }

  differs
}

// Adds the difference between the old and new bytes to each parity shard from `offset`, times its
// row's entry in this column. Taking the difference first halves the multiplying.
internal fn add_change(
  multiplier: Multiplier,
  rows: [List<u64>],
  column: Size,
  offset: Size,
  old_bytes: [u8],
  new_bytes: [u8],
  edit parity: [List<u8>],
) fails BufferError {
  spec modulus = multiplier.field.modulus

  require old_bytes.size == new_bytes.size, rows.size == parity.size
  proved require every row in rows { column < row.size and multiplier.field.has(row[column]) }
  proved require every shard in parity { offset + old_bytes.size <= shard.size }
  proved require multiplier.field.accepts(old_bytes), multiplier.field.accepts(new_bytes)

  claim succeeds and every index, shard in parity {
    has_change(
      modulus,
      rows[index][column],
      offset,
      old_bytes,
      new_bytes,
      (old parity)[index],
      shard,
      old_bytes.size,
    )
  }

  claim multiplier.keeps_to_allowance()

  var change = [u8(0); piece_size]
  for start in 0..old_bytes.size by piece_size {
    end = min(start + piece_size, old_bytes.size)
    subtract(old_bytes[start..end], new_bytes[start..end], edit change[..end - start])
    for index, row in rows {
      invariant every other, shard in parity {
        has_change(
          modulus,
          rows[other][column],
          offset,
          old_bytes,
          new_bytes,
          (old parity)[other],
          shard,
          if other < index { end } else { start },
        )
      }

      proof difference_has_products(
        modulus,
        row[column],
        old_bytes,
        new_bytes,
        start,
        change[..end - start],
      )
      multiplier.multiply_add(
        row[column],
        change[..end - start],
        edit parity[index][offset + start..offset + end],
      )
    }
  }
}

// What a change to a data shard adds to a byte of the parity.
internal spec fn changed_byte(
  m: Modulus,
  constant: u64,
  old_bytes: [u8],
  new_bytes: [u8],
  at: Int,
) -> u8 {
  opaque

  product_byte(m, constant, old_bytes, at) ^ product_byte(m, constant, new_bytes, at)
}

// Whether the first `count` bytes of the change have been added, and nothing else has.
internal spec fn has_change(
  m: Modulus,
  constant: u64,
  offset: Int,
  old_bytes: [u8],
  new_bytes: [u8],
  before: [u8],
  after: [u8],
  count: Int,
) -> Bool {
  before.size == after.size and every at in 0..after.size {
    after[at]
      == if offset <= at < offset + count {
        before[at] ^ changed_byte(m, constant, old_bytes, new_bytes, at - offset)
      } else {
        before[at]
      }
  }
}

simd fn subtract(a: [u8], b: [u8], edit difference: [u8]) {
  require a.size == difference.size, b.size == difference.size
  claim every at in 0..difference.size { difference[at] == a[at] ^ b[at] }

  for at in 0..difference.size { difference[at] = a[at] ^ b[at] }
}
