// Multiplies short buffers by the smallest kind of split table, which takes almost no time to
// build.
//
// One table has the constant times each nibble, and serves every nibble of a symbol by Horner's
// rule. Between nibbles the sum is multiplied by x^4, and a second table reduces what overflows.

import ./modulus { Modulus }
import ./rows { Row, lanes }
import ./symbols { Mode, SymbolSize }
import ./word { Word }

// Longer buffers repay a table for each nibble.
internal fn suits(size: SymbolSize, buffer_size: Size) -> Bool {
  buffer_size <= if size <= 2 { lanes } else { 2 * lanes }
}

// The two tables, which live in registers or on the stack for one call.
internal fn bytes_for(size: SymbolSize) -> Size { 2 * table_bytes(size) }

internal fn table_bytes(size: SymbolSize) -> Size { 16 * size }

internal inline fn multiply(
  modulus: Modulus,
  mode: Mode,
  constant: u64,
  source: [u8],
  edit target: [u8],
) {
  require source.size == target.size

  match symbols.size_for(modulus.width) {
    1 => multiply_sized<u8, 1>(modulus, mode, constant, source, edit target)
    2 => multiply_sized<u16, 2>(modulus, mode, constant, source, edit target)
    4 => multiply_sized<u32, 4>(modulus, mode, constant, source, edit target)
    else => multiply_sized<u64, 8>(modulus, mode, constant, source, edit target)
  }
}

simd fn multiply_sized<T: Word, size>(
  modulus: Modulus,
  mode: Mode,
  constant: u64,
  source: [u8],
  edit target: [u8],
) {
  require source.size == target.size
  proved require size == symbols.size_for(modulus.width)

  products = multiples<T, size>(modulus, constant)
  var at: Size = 0
  while at + lanes <= source.size {
    row = times<T, size>(modulus, products, rows.load<1>(source, at)[0])
    rows.put<1>(mode, edit target, at, [row])
    at += lanes
  }

  if at < source.size {
    row = times<T, size>(modulus, products, rows.load_padded<1>(source, at)[0])
    rows.put_clipped<1>(mode, edit target, at, [row])
  }
}

inline fn times<T: Word, size>(modulus: Modulus, products: [T; 16], row: Row) -> Row {
  proved require size == symbols.size_for(modulus.width)

  var terms = [[T.narrowed(0); lanes / size]; 2 * size]
  add_terms<T, size>(edit terms, products, row)
  total<T, size>(modulus, terms)
}

// The element times each nibble, with its bits at the top of a word.
inline fn multiples<T: Word, size>(modulus: Modulus, element: u64) -> [T; 16] {
  proved require size == symbols.size_for(modulus.width)
  claim result.size * T.bytes == table_bytes(size)

  var entries = [T.narrowed(0); 16], shifted = element << modulus.spare()
  for bit in 0..4 {
    part = T.narrowed(shifted >> (64 - 8 * size))
    for value in 0..16 {
      entries[value] =
        entries[value].plus(if (value >> bit) & 1 == 1 { part } else { T.narrowed(0) })
    }

    shifted = modulus.aligned().times_x(shifted)
  }

  entries
}

// Term n gains the product of each symbol's nibble n.
inline fn add_terms<T: Word, size>(
  edit terms: [[T; lanes / size]; 2 * size],
  products: [T; 16],
  row: Row,
) {
  var words = [T.narrowed(0); lanes / size]
  for lane in 0..lanes / size { words[lane] = T.load(row, size * lane) }
  for nibble in 0..2 * size {
    for lane in 0..lanes / size {
      product = products[words[lane].shifted_down(4 * nibble).low_nibble()]
      terms[nibble][lane] = terms[nibble][lane].plus(product)
    }
  }
}

// Adds up term n times x^(4 n).
internal inline fn total<T: Word, size>(
  modulus: Modulus,
  terms: [[T; lanes / size]; 2 * size],
) -> Row {
  proved require size == symbols.size_for(modulus.width)

  overflows = multiples<T, size>(modulus, modulus.tail)
  var sums = terms[2 * size - 1]
  for nibble in reverse 0..2 * size - 1 {
    for lane in 0..lanes / size {
      overflow = overflows[sums[lane].shifted_down(8 * size - 4).low_nibble()]
      sums[lane] = sums[lane].times_x4().plus(overflow).plus(terms[nibble][lane])
    }
  }

  spare = modulus.spare() % (8 * size)
  if spare > 0 {
    for lane in 0..lanes / size { sums[lane] = sums[lane].shifted_down(spare) }
  }

  var row = [u8(0); lanes]
  for lane in 0..lanes / size { sums[lane].store(edit row, size * lane) }
  row
}
