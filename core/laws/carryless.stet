// Products of polynomials that aren't reduced, and so have up to 127 terms.

import ./ring
import ./words
import ../model { low_bits, picked, product, raised }
import ../modulus { Modulus }

// The number times x^places, which may be negative, without the terms that leave the word.
pub spec fn moved(a: u64, places: Int) -> u64 {
  opaque

  if 0 <= places < 64 { a <<% places } else if -64 < places < 0 { a >> -places } else { 0 }
}

// The 64 terms from x^first up, of `a` times the low `count` bits of `b`.
pub spec fn partial_product(a: u64, b: u64, first: Int, count: Int) -> u64 {
  opaque

  decreases count
  claim if count <= 0 or b == 0 { result == 0 }

  if count <= 0 { return 0 }
  partial_product(a, b, first, count - 1) ^ picked(moved(a, count - 1 - first), b, count - 1)
}

pub spec fn product_from(a: u64, b: u64, first: Int) -> u64 { partial_product(a, b, first, 64) }

// Whether `a` times the low `count` bits of `b` has the term x^power.
pub spec fn has_term(a: u64, b: u64, power: Int, count: Int) -> Bool {
  opaque

  decreases count

  count > 0
    and has_term(a, b, power, count - 1)
      != (has_bit(b, count - 1) and has_bit(a, power - (count - 1)))
}

pub proof fn bit_of_moved(a: u64, places: Int, k: Int) {
  require 0 <= k < 64
  claim has_bit(moved(a, places), k) == has_bit(a, k - places)
}

pub proof fn partial_product_grows(a: u64, b: u64, first: Int, bit: Int) {
  require bit >= 0
  claim partial_product(a, b, first, bit + 1)
    == partial_product(a, b, first, bit) ^ picked(moved(a, bit - first), b, bit)
}

pub proof fn term_grows(a: u64, b: u64, power: Int, bit: Int) {
  require bit >= 0
  claim has_term(a, b, power, bit + 1)
    == (has_term(a, b, power, bit) != (has_bit(b, bit) and has_bit(a, power - bit)))
}

pub proof fn bit_of_product(a: u64, b: u64, first: Int, count: Int, k: Int) {
  require 0 <= k < 64
  claim has_bit(partial_product(a, b, first, count), k) == has_term(a, b, first + k, count)
  decreases count

  if count > 0 {
    bit = count - 1
    bit_of_product(a, b, first, bit, k)
    partial_product_grows(a, b, first, bit)
    term_grows(a, b, first + k, bit)
    words.bit_of_sum(partial_product(a, b, first, bit), picked(moved(a, bit - first), b, bit), k)
    bit_of_moved(a, bit - first, k)
  }
}

// A loop can take `b`'s terms one at a time, from the lowest.
pub proof fn lowest_term_is_taken(sum: u64, a: u64, b: u64, first: Int) {
  require b != 0
  claim (sum ^ moved(a, b.trailing_zeros() - first)) ^ product_from(a, b & (b - 1), first)
    == sum ^ product_from(a, b, first)

  lowest = b.trailing_zeros()
  term_is_taken(a, b, b & (b - 1), lowest, first, 64)
  ring.sums_associate(sum, moved(a, lowest - first), product_from(a, b & (b - 1), first))
}

proof fn term_is_taken(a: u64, b: u64, rest: u64, taken: Int, first: Int, count: Int) {
  require count <= 64, has_bit(b, taken)
  require every k in 0..64 { has_bit(rest, k) == (has_bit(b, k) and k != taken) }
  claim partial_product(a, b, first, count)
    == (if taken < count { moved(a, taken - first) } else { 0 })
      ^ partial_product(a, rest, first, count)
  decreases count

  if count > 0 {
    (bit, term) = (count - 1, moved(a, count - 1 - first))
    term_is_taken(a, b, rest, taken, first, bit)
    partial_product_grows(a, b, first, bit)
    partial_product_grows(a, rest, first, bit)
    prove picked(term, rest, bit) == if bit == taken { 0 } else { picked(term, b, bit) }
    prove if bit == taken { picked(term, b, bit) == term }
    ring.sums_associate(
      moved(a, taken - first),
      partial_product(a, rest, first, bit),
      picked(term, b, bit),
    )
  }
}

// Compares two terms that come from the same pairs of bits, apart from the pair at `odd`.
pub proof fn terms_differ_once(
  a: u64,
  b: u64,
  power: Int,
  other_a: u64,
  other_b: u64,
  other_power: Int,
  odd: Int,
  count: Int,
) {
  spec differs = (has_bit(b, odd) and has_bit(a, power - odd))
    != (has_bit(other_b, odd) and has_bit(other_a, other_power - odd))

  require every bit in 0..count {
    bit == odd
      or (has_bit(b, bit) and has_bit(a, power - bit))
        == (has_bit(other_b, bit) and has_bit(other_a, other_power - bit))
  }

  claim has_term(a, b, power, count)
    == (has_term(other_a, other_b, other_power, count) != (odd < count and differs))

  decreases count

  if count > 0 {
    terms_differ_once(a, b, power, other_a, other_b, other_power, odd, count - 1)
  }
}

pub proof fn term_is_absent(a: u64, b: u64, power: Int, count: Int) {
  require every bit in 0..count { not (has_bit(b, bit) and has_bit(a, power - bit)) }
  claim not has_term(a, b, power, count)
  decreases count

  if count > 0 { term_is_absent(a, b, power, count - 1) }
}

pub proof fn term_of_sum(a: u64, b: u64, c: u64, power: Int, count: Int) {
  claim has_term(a ^ b, c, power, count)
    == (has_term(a, c, power, count) != has_term(b, c, power, count))
  claim has_term(a, b ^ c, power, count)
    == (has_term(a, b, power, count) != has_term(a, c, power, count))
  decreases count

  if count > 0 {
    bit = count - 1
    term_of_sum(a, b, c, power, bit)
    words.bit_of_sum(a, b, power - bit)
  }
}

pub proof fn later_bits_add_nothing(a: u64, b: u64, power: Int, first: Int, count: Int) {
  require 0 <= first <= count, every bit in first..count { not has_bit(b, bit) }
  claim has_term(a, b, power, count) == has_term(a, b, power, first)
  decreases count

  if count > first { later_bits_add_nothing(a, b, power, first, count - 1) }
}

// `higher` has the bits of `b` further up, and below them only bits that don't reach this term.
pub proof fn term_when_second_moves(
  a: u64,
  b: u64,
  higher: u64,
  places: Int,
  power: Int,
  count: Int,
) {
  require places >= 0,
    count >= 0,
    every bit in 0..count { has_bit(higher, bit + places) == has_bit(b, bit) }
  require every bit in 0..places {
    not (has_bit(higher, bit) and has_bit(a, power + places - bit))
  }

  claim has_term(a, higher, power + places, count + places) == has_term(a, b, power, count)
  decreases count

  if count > 0 {
    term_when_second_moves(a, b, higher, places, power, count - 1)
  }
}

pub proof fn bit_when_moved_up(a: u64, places: Int, k: Int) {
  require 0 <= places < 64, (a <<% places) >> places == a
  claim has_bit(a <<% places, k) == has_bit(a, k - places)

  if 64 <= k < 64 + places { bit_of_moved(a <<% places, -places, k - places) }
}

pub proof fn term_when_first_moves(a: u64, b: u64, places: Int, power: Int, count: Int) {
  require 0 <= places < 64, (a <<% places) >> places == a
  claim has_term(a <<% places, b, power, count) == has_term(a, b, power - places, count)

  prove every bit in 0..count {
    has_bit(a <<% places, power - bit) == has_bit(a, power - places - bit)
  }
}

// Multiplying modulo x^64 just keeps a product's low word.
pub spec fn wrapping() -> Modulus { Modulus { width: 64, tail: 0 } }

pub spec fn low_product(a: u64, b: u64) -> u64 { product(wrapping(), a, b) }

pub proof fn wrapping_raises(a: u64, count: Int) {
  require 0 <= count < 64
  claim raised(wrapping(), a, count) == a <<% count
  decreases count

  if count > 0 { wrapping_raises(a, count - 1) }
}

pub proof fn low_product_is_first_word(a: u64, b: u64, count: Int) {
  require 0 <= count <= 64
  claim low_product(a, low_bits(b, count)) == partial_product(a, b, 0, count)
  decreases count

  if count > 0 {
    low_product_is_first_word(a, b, count - 1)
    ring.product_grows(wrapping(), a, b, count - 1)
    wrapping_raises(a, count - 1)
  }
}

pub proof fn bit_of_low_product(a: u64, b: u64, k: Int) {
  require 0 <= k < 64
  claim has_bit(low_product(a, b), k) == has_term(a, b, k, 64)

  low_product_is_first_word(a, b, 64)
  bit_of_product(a, b, 0, 64, k)
}
