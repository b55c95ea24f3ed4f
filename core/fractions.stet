// Writes an element as the binary fraction element / modulus, and gets it back again.
//
// Multiplying a fraction by x just shifts its digits, and reducing it just drops the whole part. So
// digit i of the fraction of c times a is the sum of digit i + j of c's fraction for each bit j of
// a. That's a Hankel matrix, and Karatsuba's method makes those cheap.

import ./modulus { Modulus }
import ./rows { Row, lanes }
import ./word { Word }
import ./symbols

// The digits after the point of x^width / modulus, as far as any product needs. Each word has its
// first digit in the top bit.
internal data Reciprocal { high: u64, low: u64 }

internal fn Reciprocal.of(modulus: Modulus) -> Reciprocal {
  needed = 16 * symbols.size_for(modulus.width)
  high = modulus.fraction(modulus.tail)
  if needed <= 64 {
    return Reciprocal { high: high >> (64 - needed) << (64 - needed), low: 0 }
  }

  var rest = modulus.tail
  for _ in 0..64 { rest = modulus.times_x(rest) }
  Reciprocal { high, low: modulus.fraction(rest) }
}

// Takes elements that have their bits at the top of a word. Each fraction gets 16 bytes, with its
// first digits in the last. There are enough for twice the bits of a symbol.
internal inline fn of_elements<size, count>(
  reciprocal: Reciprocal,
  aligned: [u64; count],
) -> [u8; 16 * count] {
  var high = copy aligned, low = [u64(0); count], terms = reciprocal.high
  while terms != 0 {
    place = terms.trailing_zeros() % 64
    for index in 0..count { high[index] ^= aligned[index] >> 1 >> (63 - place) }
    if size == 8 {
      for index in 0..count { low[index] ^= aligned[index] <<% place }
    }

    terms &= terms - 1
  }

  terms = reciprocal.low
  while size == 8 and terms != 0 {
    place = terms.trailing_zeros() % 64
    for index in 0..count { low[index] ^= aligned[index] >> 1 >> (63 - place) }
    terms &= terms - 1
  }

  var digits = [u8(0); 16 * count]
  for index in 0..count {
    digits.store_le64(16 * index, low[index])
    digits.store_le64(16 * index + 8, high[index])
  }

  digits
}

// Takes symbols that hold the first digits of fractions. An element is the whole part of its
// fraction times the modulus, which takes a shift for each of the modulus's terms but the constant.
internal inline fn to_elements<T: Word, size>(
  modulus: Modulus,
  digits: [Row; size],
) -> [Row; size] {
  var words = [[T.narrowed(0); lanes / size]; size], sums = copy words
  for row in 0..size {
    for lane in 0..lanes / size { words[row][lane] = T.load(digits[row], size * lane) }
  }

  var terms = u64(modulus.polynomial() >> 1)
  while terms != 0 {
    shift = 8 * size - 1 - terms.trailing_zeros()
    for row in 0..size {
      for lane in 0..lanes / size {
        sums[row][lane] = sums[row][lane].plus(words[row][lane].shifted_down(shift))
      }
    }

    terms &= terms - 1
  }

  var elements = [[u8(0); lanes]; size]
  for row in 0..size {
    for lane in 0..lanes / size { sums[row][lane].store(edit elements[row], size * lane) }
  }

  elements
}
