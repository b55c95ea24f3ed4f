// Writes an element as the binary fraction element / modulus, and gets it back again.
//
// Multiplying a fraction by x just shifts its digits, and reducing it just drops the whole part. So
// digit i of the fraction of c times a is the sum of digit i + j of c's fraction for each bit j of
// a. That's a Hankel matrix, and Karatsuba's method makes those cheap.

part proofs/fractions

import ./laws/carryless { moved, product_from }
import ./laws/digits { digit, eight_digits, is_reciprocal, upper_terms }
import ./laws/words
import ./model { byte_in, is_element, raised, symbol_at, symbol_bytes }
import ./modulus { Modulus }
import ./symbols
import ./vectors { Vector, lanes }
import ./word { Word }

// The digits after the point of x^width / modulus, as far as any product needs. Each word has its
// first digit in the top bit.
internal data Reciprocal { high: u64, low: u64 }

internal spec fn Reciprocal.is_of(self, modulus: Modulus) -> Bool {
  opaque

  is_reciprocal(modulus, @high, @low, 16 * symbol_bytes(modulus.width))
}

internal fn Reciprocal.of(modulus: Modulus) -> Reciprocal {
  claim result.is_of(modulus)

  needed = 16 * symbols.size_for(modulus.width)
  high = modulus.fraction(modulus.tail)
  if needed <= 64 {
    return Reciprocal { high: high >> (64 - needed) << (64 - needed), low: 0 }
  }

  var rest = modulus.tail
  for count in 0..64 {
    invariant rest == raised(modulus, modulus.tail, count)

    rest = modulus.times_x(rest)
  }

  proof long_reciprocal(modulus)
  Reciprocal { high, low: modulus.fraction(rest) }
}

// Takes elements that have their bits at the top of a word. Each fraction gets 16 bytes, with its
// first digits in the last. There are enough for twice the bits of a symbol.
internal inline fn of_elements<size, count>(
  reciprocal: Reciprocal,
  aligned: [u64; count],
) -> [u8; 16 * count] {
  claim every at in 0..16 * count {
    if at % 16 >= 16 - 2 * size {
      result[at] == fraction_byte(reciprocal, aligned[at / 16], at % 16)
    }
  }

  var high = copy aligned, low = [u64(0); count], terms = reciprocal.high
  while terms != 0 {
    decreases terms
    invariant every index in 0..count {
      high[index] ^ product_from(aligned[index], terms, 64) == high_word(reciprocal, aligned[index])
    }

    invariant size != 8 or every index in 0..count {
      low[index] ^ product_from(aligned[index], terms, 0)
        == product_from(aligned[index], reciprocal.high, 0)
    }

    spec (high_before, low_before) = (high, low)
    place = terms.trailing_zeros() % 64
    for index in 0..count { high[index] ^= aligned[index] >> 1 >> (63 - place) }
    if size == 8 {
      for index in 0..count { low[index] ^= aligned[index] <<% place }
    }

    prove every index in 0..count {
      high[index] ^ product_from(aligned[index], terms & (terms - 1), 64)
        == high_word(reciprocal, aligned[index])
    } by {
      term_is_added(high_before[index], aligned[index], terms)
    }

    prove every index in 0..count {
      size != 8
        or low[index] ^ product_from(aligned[index], terms & (terms - 1), 0)
          == product_from(aligned[index], reciprocal.high, 0)
    } by {
      term_is_added(low_before[index], aligned[index], terms)
    }

    terms &= terms - 1
  }

  terms = reciprocal.low
  while size == 8 and terms != 0 {
    decreases terms
    invariant size != 8 or every index in 0..count {
      low[index] ^ product_from(aligned[index], terms, 64) == low_word(reciprocal, aligned[index])
    }

    spec before = low
    place = terms.trailing_zeros() % 64
    for index in 0..count { low[index] ^= aligned[index] >> 1 >> (63 - place) }
    prove every index in 0..count {
      low[index] ^ product_from(aligned[index], terms & (terms - 1), 64)
        == low_word(reciprocal, aligned[index])
    } by {
      term_is_added(before[index], aligned[index], terms)
    }

    terms &= terms - 1
  }

  var bytes = [u8(0); 16 * count]
  for index in 0..count {
    invariant every at in 0..16 * index {
      bytes[at] == byte_of(if at % 16 < 8 { low[at / 16] } else { high[at / 16] }, at % 8)
    }

    bytes.store_le64(16 * index, low[index])
    bytes.store_le64(16 * index + 8, high[index])
  }

  bytes
}

// Takes symbols that hold the first digits of fractions. An element is the whole part of its
// fraction times the modulus, which takes a shift for each of the modulus's terms but the constant.
internal inline fn to_elements<T: Word, size>(
  modulus: Modulus,
  fractions: [Vector; size],
) -> [Vector; size] {
  proved require modulus.width <= 8 * size
  claim every slot in 0..size {
    every at in 0..lanes {
      result[slot][at]
        == byte_in(whole_part<size>(modulus, symbol_at(fractions[slot], size, at / size)), size, at)
    }
  }

  var given = [[T.narrowed(0); lanes / size]; size], sums = copy given
  for slot in 0..size {
    invariant every done in 0..slot {
      every lane in 0..lanes / size {
        given[done][lane].value() == symbol_at(fractions[done], size, lane)
      }
    }

    given[slot] = word.load_all<T, size>(fractions[slot])
  }

  var terms = u64(modulus.polynomial() >> 1)
  prove terms == upper_terms(modulus) and is_element(modulus.width, terms) by bits
  while terms != 0 {
    decreases terms
    invariant is_element(8 * size, terms)
    invariant every slot in 0..size {
      every lane in 0..lanes / size {
        sums[slot][lane].value() ^ product_from(given[slot][lane].value(), terms, 8 * size - 1)
          == whole_part<size>(modulus, given[slot][lane].value())
      }
    }

    spec before = sums
    shift = 8 * size - 1 - terms.trailing_zeros()
    prove 0 <= shift < 8 * size by bits
    add_shifted<T, size>(edit sums, given, shift)

    prove every slot in 0..size {
      every lane in 0..lanes / size {
        sums[slot][lane].value()
            ^ product_from(given[slot][lane].value(), terms & (terms - 1), 8 * size - 1)
          == whole_part<size>(modulus, given[slot][lane].value())
      }
    } by {
      carryless.lowest_term_is_taken(
        before[slot][lane].value(),
        given[slot][lane].value(),
        terms,
        8 * size - 1,
      )
      prove moved(given[slot][lane].value(), -shift) == given[slot][lane].value() >> shift
    }

    terms &= terms - 1
  }

  var elements = [[u8(0); lanes]; size]
  for slot in 0..size {
    invariant every done in 0..slot {
      every at in 0..lanes {
        elements[done][at] == byte_in(sums[done][at / size].value(), size, at)
      }
    }

    elements[slot] = word.store_all<T, size>(sums[slot])
  }

  elements
}

inline fn add_shifted<T: Word, size>(
  edit sums: [[T; lanes / size]; size],
  given: [[T; lanes / size]; size],
  shift: Int,
) {
  require 0 <= shift < 8 * size
  claim every slot in 0..size {
    every lane in 0..lanes / size {
      sums[slot][lane].value()
        == (old sums)[slot][lane].value() ^ (given[slot][lane].value() >> shift)
    }
  }

  for slot in 0..size {
    for lane in 0..lanes / size {
      sums[slot][lane] = sums[slot][lane].plus(given[slot][lane].shifted_down(shift))
    }
  }
}
