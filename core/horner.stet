// Multiplies short buffers by the smallest kind of split table, which takes almost no time to
// build.
//
// One table has the constant times each nibble, and serves every nibble of a symbol by Horner's
// rule. Between nibbles the sum is multiplied by x^4, and a second table reduces what overflows.
//
// comb.stet is built on `Terms` and `total`. It gathers its own terms from many sources, and adds
// them up here, so a change to either affects short stripes too.

part proofs/horner

import ./laws/aligned { widened }
import ./laws/ring
import ./model {
  byte_in, is_element, low_bits, product, product_byte, raised, symbol_at, symbol_bytes,
}
import ./modulus { Modulus }
import ./symbols { Mode, SymbolSize, has_products }
import ./vectors { Vector, lanes }
import ./word { Word }

// For each nibble of a symbol, a word for each symbol of a vector.
internal type Terms<T: Word, size> = [[T; lanes / size]; 2 * size]

// Longer buffers repay a table for each nibble.
internal fn is_short(size: SymbolSize, buffer_size: Size) -> Bool {
  buffer_size <= if size <= 2 { lanes } else { 2 * lanes }
}

// The two tables, which live in registers or on the stack for one call.
internal fn bytes_for(size: SymbolSize) -> Size { 2 * table_bytes(size) }

internal fn table_bytes(size: SymbolSize) -> Size { 16 * size }

internal inline fn multiply(
  modulus: Modulus,
  mode: Mode,
  constant: u64,
  source: [u8],
  edit target: [u8],
) {
  require source.size == target.size
  proved require is_element(modulus.width, constant)
  claim has_products(modulus, mode, constant, source, old target, target)

  match symbols.size_for(modulus.width) {
    1 => multiply_sized<u8, 1>(modulus, mode, constant, source, edit target)
    2 => multiply_sized<u16, 2>(modulus, mode, constant, source, edit target)
    4 => multiply_sized<u32, 4>(modulus, mode, constant, source, edit target)
    else => multiply_sized<u64, 8>(modulus, mode, constant, source, edit target)
  }
}

simd fn multiply_sized<T: Word, size>(
  modulus: Modulus,
  mode: Mode,
  constant: u64,
  source: [u8],
  edit target: [u8],
) {
  require source.size == target.size
  proved require size == symbol_bytes(modulus.width), is_element(modulus.width, constant)
  claim has_products(modulus, mode, constant, source, old target, target)

  products = multiples<T, size>(modulus, constant)
  var at: Size = 0
  while at + lanes <= source.size {
    invariant at % lanes == 0 and every place in 0..target.size {
      target[place]
        == if place < at {
          mode.merged((old target)[place], product_byte(modulus, constant, source, place))
        } else {
          (old target)[place]
        }
    }

    [given] = vectors.load<1>(source, at)
    vector = times<T, size>(modulus, proof_only(constant), products, given)
    proof symbols.piece_has_products(modulus, constant, source, at, given)

    vectors.put<1>(mode, edit target, at, [vector])
    at += lanes
  }

  if at < source.size {
    [given] = vectors.load_padded<1>(source, at)
    vector = times<T, size>(modulus, proof_only(constant), products, given)
    proof symbols.piece_has_products(modulus, constant, source, at, given)

    vectors.put_clipped<1>(mode, edit target, at, [vector])
  }
}

inline fn times<T: Word, size>(
  modulus: Modulus,
  constant: ProofOnly<u64>,
  products: [T; 16],
  vector: Vector,
) -> Vector {
  proved require size == symbol_bytes(modulus.width), is_element(modulus.width, constant)
  proved require are_multiples<T, size>(modulus, constant, products)
  claim every at in 0..lanes { result[at] == product_byte(modulus, constant, vector, at) }

  var terms = [[T.narrowed(0); lanes / size]; 2 * size]
  spec zeros = terms
  add_terms<T, size>(edit terms, products, vector)
  prove every at in 0..lanes {
    byte_in(total_at<T, size>(modulus, terms, at / size), size, at)
      == product_byte(modulus, constant, vector, at)
  } by {
    symbol = symbol_at(vector, size, at / size)
    zeros_add_up<T, size>(modulus, zeros, at / size, 0)
    product_is_gained<T, size>(
      modulus,
      zeros,
      terms,
      at / size,
      at_top<size>(modulus, constant),
      symbol,
      0,
    )
    aligned.product_when_widened(modulus, 8 * size, constant, symbol)
    aligned.moving_keeps_bits(modulus.width, 8 * size, product(modulus, constant, symbol))
    unfold product_byte(modulus, constant, vector, at)
  }

  total<T, size>(modulus, terms)
}

// The element times each nibble, with its bits at the top of a word.
inline fn multiples<T: Word, size>(modulus: Modulus, element: u64) -> [T; 16] {
  proved require size == symbol_bytes(modulus.width), is_element(modulus.width, element)
  claim are_multiples<T, size>(modulus, element, result)
    and result.size * T.bytes == table_bytes(size)

  spec (wide, factor) = (word_modulus<size>(modulus), at_top<size>(modulus, element))
  var entries = [T.narrowed(0); 16], shifted = element << modulus.spare()
  for bit in 0..4 {
    invariant shifted == raised(widened(modulus, 64), element <<% (64 - modulus.width), bit)
    invariant every value in 0..16 {
      entries[value].value() == product(wide, factor, low_bits(u64(value), bit))
    }

    part = T.narrowed(shifted >> (64 - 8 * size))
    proof top_part_is_raised<size>(modulus, element, bit)
    for value in 0..16 {
      invariant every done in 0..value {
        entries[done].value() == product(wide, factor, low_bits(u64(done), bit + 1))
      }

      invariant every left in value..16 {
        entries[left].value() == product(wide, factor, low_bits(u64(left), bit))
      }

      proof ring.product_grows(wide, factor, u64(value), bit)
      entries[value] =
        entries[value].plus(if (value >> bit) & 1 == 1 { part } else { T.narrowed(0) })
    }

    shifted = modulus.aligned().times_x(shifted)
  }

  prove every value in 0..16 { low_bits(u64(value), 4) == value } by bits
  entries
}

// Term n gains the product of each symbol's nibble n.
inline fn add_terms<T: Word, size>(edit terms: Terms<T, size>, products: [T; 16], vector: Vector) {
  claim every nibble in 0..2 * size {
    every lane in 0..lanes / size {
      terms[nibble][lane].value()
        == (old terms)[nibble][lane].value()
          ^ products[Int(nibble_of(symbol_at(vector, size, lane), nibble))].value()
    }
  }

  given = word.load_all<T, size>(vector)
  for nibble in 0..2 * size {
    for lane in 0..lanes / size {
      found = products[given[lane].shifted_down(4 * nibble).low_nibble()]
      terms[nibble][lane] = terms[nibble][lane].plus(found)
    }
  }
}

// Adds up term n times x^(4 n).
internal inline fn total<T: Word, size>(modulus: Modulus, terms: Terms<T, size>) -> Vector {
  proved require size == symbol_bytes(modulus.width)
  claim every at in 0..lanes {
    result[at] == byte_in(total_at<T, size>(modulus, terms, at / size), size, at)
  }

  overflows = multiples<T, size>(modulus, modulus.tail)
  var sums = terms[2 * size - 1]
  for nibble in reverse 0..2 * size - 1 {
    invariant every lane in 0..lanes / size {
      sums[lane].value() == terms_from<T, size>(modulus, terms, lane, nibble)
    }

    for lane in 0..lanes / size {
      invariant every done in 0..lane {
        sums[done].value() == terms_from<T, size>(modulus, terms, done, nibble)
      }

      invariant every left in lane..lanes / size {
        sums[left].value() == terms_from<T, size>(modulus, terms, left, nibble + 1)
      }

      overflow = overflows[sums[lane].shifted_down(8 * size - 4).low_nibble()]
      proof overflow_is_found<T, size>(modulus, overflows, sums[lane])
      proof terms_step<T, size>(modulus, terms, lane, nibble)
      sums[lane] = sums[lane].times_x4().plus(overflow).plus(terms[nibble][lane])
    }
  }

  spare = modulus.spare() % (8 * size)
  if spare > 0 {
    for lane in 0..lanes / size { sums[lane] = sums[lane].shifted_down(spare) }
  }

  word.store_all<T, size>(sums)
}
