// Combines short shards by splitting the constants, where the other split tables split the symbols.
//
// A row of a source is multiplied by all 16 nibbles, and every target picks from that table by the
// nibbles of its constant. So there's nothing to build for each constant.

import ./horner
import ./modulus { Modulus }
import ./rows { Row, lanes }
import ./word { Word }
import ./symbols { SymbolSize }

// The targets that share each table.
internal const max_targets = 4

const table_bytes = 16 * lanes

// That table, and the one for adding up the terms. Both live on the stack for one call.
internal fn bytes_for(size: SymbolSize) -> Size { table_bytes + horner.table_bytes(size) }

internal fn combine(
  modulus: Modulus,
  matrix: [List<u64>],
  sources: [[u8]],
  edit targets: [List<u8>],
) {
  require 1 <= targets.size <= max_targets, matrix.size == targets.size

  match symbols.size_for(modulus.width) {
    1 => combine_sized<u8, 1>(modulus, matrix, sources, edit targets)
    2 => combine_sized<u16, 2>(modulus, matrix, sources, edit targets)
    4 => combine_sized<u32, 4>(modulus, matrix, sources, edit targets)
    else => combine_sized<u64, 8>(modulus, matrix, sources, edit targets)
  }
}

simd fn combine_sized<T: Word, size>(
  modulus: Modulus,
  matrix: [List<u64>],
  sources: [[u8]],
  edit targets: [List<u8>],
) {
  require 1 <= targets.size <= max_targets, matrix.size == targets.size
  proved require size == symbols.size_for(modulus.width)

  // If there are fewer than four targets, the last is worked out again in the spare places.
  (count, last) = (sources.size, matrix.size - 1)
  constants = [
    matrix[0][..count],
    matrix[min(1, last)][..count],
    matrix[min(2, last)][..count],
    matrix[last][..count],
  ]

  tail = T.narrowed(modulus.aligned().tail >> (64 - 8 * size))
  spare = modulus.spare() % (8 * size)
  var entries = [u8(0); table_bytes]
  for at in 0..targets[0].size by lanes {
    var terms = [[[T.narrowed(0); lanes / size]; 2 * size]; max_targets]
    for column, source in sources {
      fill<T, size>(edit entries, rows.padded_row(source, at), tail)
      for target in 0..max_targets {
        add_terms<T, size>(edit terms[target], entries, constants[target][column] << spare)
      }
    }

    var totals = [[u8(0); lanes]; max_targets]
    for target in 0..max_targets {
      totals[target] = horner.total<T, size>(modulus, terms[target])
    }

    for target in 0..targets.size {
      rows.put_clipped<1>(:overwrite, edit targets[target], at, [totals[target]])
    }
  }
}

// Entry v is the row times v.
inline fn fill<T: Word, size>(edit entries: [u8; table_bytes], row: Row, tail: T) {
  proved require entries.size + horner.table_bytes(size) == bytes_for(size)

  var multiples = [[T.narrowed(0); lanes / size]; 16]
  for lane in 0..lanes / size { multiples[1][lane] = T.load(row, size * lane) }
  for value in 2..16 {
    lowest = value & -value
    for lane in 0..lanes / size {
      multiples[value][lane] = if value == lowest {
        multiples[value / 2][lane].times_x(tail)
      } else {
        multiples[lowest][lane].plus(multiples[value - lowest][lane])
      }
    }
  }

  for value in 1..16 {
    for lane in 0..lanes / size {
      multiples[value][lane].store(edit entries, lanes * value + size * lane)
    }
  }
}

// Term n gains the entry for the constant's nibble n.
inline fn add_terms<T: Word, size>(
  edit terms: [[T; lanes / size]; 2 * size],
  entries: [u8; table_bytes],
  constant: u64,
) {
  for nibble in 0..2 * size {
    // This is the nibble times `lanes`, in two instructions.
    start = Int(constant.rotate_right((4 * nibble + 58) % 64) & (15 << 6))
    for lane in 0..lanes / size {
      terms[nibble][lane] = terms[nibble][lane].plus(T.load(entries, start + size * lane))
    }
  }
}
