// The digits of an element over the modulus, as a binary fraction.

import ./carryless { has_term, product_from }
import ./ring
import ./words
import ../model { is_element, low_bits, picked, raised, shifted }
import ../modulus { Modulus, Width }

// Long division gives a 1 whenever a bit is shifted out.
pub spec fn digit(m: Modulus, a: u64, place: Int) -> Bool {
  opaque

  has_bit(raised(m, a, place), m.width - 1)
}

// The first `count` digits as a number, which is the quotient of `a` times x^count.
pub spec fn quotient(m: Modulus, a: u64, count: Int) -> u64 {
  opaque

  decreases count
  claim if count <= 0 { result == 0 }

  if count <= 0 { return 0 }
  (quotient(m, a, count - 1) <<% 1) | if digit(m, a, count - 1) { 1 } else { 0 }
}

pub proof fn quotient_grows(m: Modulus, a: u64, count: Int) {
  require count >= 0
  claim quotient(m, a, count + 1)
    == (quotient(m, a, count) <<% 1) | if has_bit(raised(m, a, count), m.width - 1) { 1 } else { 0 }
}

pub proof fn bit_of_quotient(m: Modulus, a: u64, count: Int, k: Int) {
  require count <= 64
  claim has_bit(quotient(m, a, count), k) == (0 <= k < count and digit(m, a, count - 1 - k))
  decreases count

  if count > 0 {
    bit_of_quotient(m, a, count - 1, k - 1)
    bit_after_push(quotient(m, a, count - 1), digit(m, a, count - 1), k)
  }
}

proof fn bit_after_push(rest: u64, low: Bool, k: Int) {
  claim has_bit((rest <<% 1) | if low { 1 } else { 0 }, k)
    == if k == 0 { low } else { k < 64 and has_bit(rest, k - 1) } by bits
}

pub proof fn quotient_fits(m: Modulus, a: u64, count: Width) {
  claim is_element(count, quotient(m, a, count))
}

pub proof fn element_has_bits(width: Width, a: u64) {
  claim is_element(width, a) == every k in 0..64 { k < width or not has_bit(a, k) } by bits
}

pub proof fn digit_of_sum(m: Modulus, a: u64, b: u64, place: Int) {
  claim digit(m, a ^ b, place) == (digit(m, a, place) != digit(m, b, place))

  ring.raised_sum(m, a, b, place)
  words.bit_of_sum(raised(m, a, place), raised(m, b, place), m.width - 1)
}

pub proof fn digit_of_raised(m: Modulus, a: u64, count: Int, place: Int) {
  require count >= 0, place >= 0
  claim digit(m, raised(m, a, count), place) == digit(m, a, count + place)

  ring.raised_twice(m, a, count, place)
}

pub proof fn quotient_of_sum(m: Modulus, a: u64, b: u64, count: Int) {
  require count <= 64
  claim quotient(m, a ^ b, count) == quotient(m, a, count) ^ quotient(m, b, count)

  (left, right) = (quotient(m, a, count), quotient(m, b, count))
  prove every k in 0..64 {
    has_bit(quotient(m, a ^ b, count), k) == has_bit(left ^ right, k)
  } by {
    bit_of_quotient(m, a, count, k)
    digit_of_sum(m, a, b, count - 1 - k)
  }
}

// Whether two words start with the first `count` digits of the modulus's tail.
pub spec fn is_reciprocal(m: Modulus, high: u64, low: u64, count: Int) -> Bool {
  every place in 0..count {
    digit(m, m.tail, place) == (has_bit(high, 63 - place) or has_bit(low, 127 - place))
  }
}

// Dividing by the modulus is multiplying by its reciprocal.
pub proof fn digit_by_reciprocal(m: Modulus, high: u64, low: u64, a: u64, place: Int) {
  spec power = 63 + m.width - place

  require is_element(m.width, a), 0 <= place, is_reciprocal(m, high, low, place)

  claim digit(m, a, place)
    == (has_bit(a, m.width - 1 - place)
      != (has_term(a, high, power, 64) != has_term(a, low, power + 64, 64)))

  decreases place

  element_has_bits(m.width, a)
  if place == 0 {
    carryless.term_is_absent(a, high, power, 64)
  } else {
    (kept, carried) = (low_bits(a <<% 1, m.width), picked(m.tail, a, m.width - 1))
    digit_by_reciprocal(m, high, low, kept, place - 1)
    digit_of_raised(m, a, 1, place - 1)
    digit_of_sum(m, kept, carried, place - 1)
    top_bit_is_dropped(m.width, a, high, power)
    top_bit_is_dropped(m.width, a, low, power + 64)
  }
}

proof fn bit_of_kept(width: Width, a: u64, k: Int) {
  claim has_bit(low_bits(a <<% 1, width), k) == (k < width and has_bit(a, k - 1)) by bits
}

proof fn top_bit_is_dropped(width: Width, a: u64, b: u64, power: Int) {
  spec kept = low_bits(a <<% 1, width)

  require is_element(width, a)

  claim has_term(a, b, power, 64)
    == (has_term(kept, b, power + 1, 64)
      != (has_bit(b, power + 1 - width) and has_bit(a, width - 1)))

  odd = power + 1 - width
  element_has_bits(width, a)

  carryless.terms_differ_once(a, b, power, kept, b, power + 1, odd, 64)
}

// The modulus without its constant term, moved down a place.
pub spec fn upper_terms(m: Modulus) -> u64 { (u64(1) <<% (m.width - 1)) | (m.tail >> 1) }

proof fn bit_of_shifted(m: Modulus, a: u64, k: Int) {
  require 0 <= k < m.width
  claim has_bit(shifted(m, a), k + 1)
    == (has_bit(a, k) != (has_bit(upper_terms(m), k) and has_bit(a, m.width - 1)))

  ring.shifted_is(m, a)
  words.bit_of_sum(low_bits(a <<% 1, m.width), picked(m.tail, a, m.width - 1), k + 1)
  bit_of_kept(m.width, a, k + 1)
  bit_of_upper_terms(m, k)
}

proof fn bit_of_upper_terms(m: Modulus, k: Int) {
  require k >= 0
  claim has_bit(upper_terms(m), k) == (k == m.width - 1 or has_bit(m.tail, k + 1)) by bits
}

// An element is the whole part of its fraction times the modulus.
pub proof fn fraction_gives_element(m: Modulus, a: u64, count: Width) {
  spec whole = product_from(quotient(m, a, count), upper_terms(m), count - 1)

  require is_element(m.width, a), m.width <= count

  claim whole == a

  prove every k in 0..64 { has_bit(whole, k) == has_bit(a, k) } by {
    carryless.bit_of_product(quotient(m, a, count), upper_terms(m), count - 1, 64, k)
    fraction_gives_bit(m, a, count, k)
  }
}

proof fn fraction_gives_bit(m: Modulus, a: u64, count: Width, k: Int) {
  require is_element(m.width, a), m.width <= count, k >= 0
  claim has_term(quotient(m, a, count), upper_terms(m), count - 1 + k, 64) == has_bit(a, k)
  decreases 64 - k

  (terms, fraction, next) =
    (upper_terms(m), quotient(m, a, count), quotient(m, shifted(m, a), count))
  element_has_bits(m.width, m.tail)
  prove every bit in m.width..64 { not has_bit(terms, bit) } by { bit_of_upper_terms(m, bit) }
  if k >= m.width {
    element_has_bits(m.width, a)

    carryless.term_is_absent(fraction, terms, count - 1 + k, 64)
  } else {
    fraction_gives_bit(m, shifted(m, a), count, k + 1)
    prove every bit in 0..m.width {
      bit == k or has_bit(fraction, count - 1 + k - bit) == has_bit(next, count + k - bit)
    } by {
      if bit > k { digit_of_raised(m, a, 1, bit - k - 1) }
    }

    carryless.terms_differ_once(fraction, terms, count - 1 + k, next, terms, count + k, k, 64)
    bit_of_quotient(m, a, count, count - 1)
    bit_of_quotient(m, shifted(m, a), count, count)
    bit_of_shifted(m, a, k)
  }
}

// Eight digits, from this place on.
pub spec fn eight_digits(m: Modulus, a: u64, place: Int) -> u8 {
  opaque

  u8.wrap(quotient(m, raised(m, a, place), 8))
}

pub proof fn bit_of_eight_digits(m: Modulus, a: u64, place: Int, k: Int) {
  require place >= 0
  claim has_bit(eight_digits(m, a, place), k) == (0 <= k < 8 and digit(m, a, place + 7 - k))

  bit_of_quotient(m, raised(m, a, place), 8, k)
  if k < 8 { digit_of_raised(m, a, place, 7 - k) }
}

pub proof fn are_eight_digits(m: Modulus, a: u64, place: Int, byte: u8) {
  require place >= 0, every k in 0..8 { has_bit(byte, k) == digit(m, a, place + 7 - k) }
  claim byte == eight_digits(m, a, place)

  prove every k in 0..64 { has_bit(byte, k) == has_bit(eight_digits(m, a, place), k) } by {
    bit_of_eight_digits(m, a, place, k)
  }
}

pub proof fn eight_digits_of_sum(m: Modulus, a: u64, b: u64, place: Int) {
  claim eight_digits(m, a ^ b, place) == eight_digits(m, a, place) ^ eight_digits(m, b, place)

  ring.raised_sum(m, a, b, place)
  quotient_of_sum(m, raised(m, a, place), raised(m, b, place), 8)
}

pub proof fn eight_digits_of_raised(m: Modulus, a: u64, count: Int, place: Int) {
  require count >= 0, place >= 0
  claim eight_digits(m, raised(m, a, count), place) == eight_digits(m, a, count + place)

  ring.raised_twice(m, a, count, place)
}

pub proof fn byte_of_quotient(m: Modulus, a: u64, size: Int, byte: Int) {
  require 0 <= byte < size <= 8
  claim byte_of(quotient(m, a, 8 * size), byte) == eight_digits(m, a, 8 * (size - 1 - byte))

  prove every k in 0..8 {
    has_bit(byte_of(quotient(m, a, 8 * size), byte), k)
      == digit(m, a, 8 * (size - 1 - byte) + 7 - k)
  } by {
    bit_of_quotient(m, a, 8 * size, 8 * byte + k)
  }

  are_eight_digits(m, a, 8 * (size - 1 - byte), byte_of(quotient(m, a, 8 * size), byte))
}
