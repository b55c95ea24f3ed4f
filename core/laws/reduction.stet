// Barrett's method: a product's remainder comes from its quotient, and that from a reciprocal.

import ./carryless { has_term, low_product, moved, partial_product, product_from, wrapping }
import ./digits { digit, quotient }
import ./ring
import ../model { is_element, low_bits, picked, product, raised, shifted }
import ../modulus { Modulus, Width }

// The terms of a whole product from x^width up.
pub spec fn excess_of(m: Modulus, a: u64, b: u64) -> u64 { product_from(a, b, m.width) }

pub proof fn low_bits_of_sum(a: u64, b: u64, count: Int) {
  claim low_bits(a ^ b, count) == low_bits(a, count) ^ low_bits(b, count) by bits
}

pub proof fn bit_of_low_bits(a: u64, count: Int, k: Int) {
  claim has_bit(low_bits(a, count), k) == (k < count and has_bit(a, k)) by bits
}

proof fn raised_in_parts(m: Modulus, a: u64, count: Int) {
  require is_element(m.width, a), 0 <= count < m.width
  claim raised(m, a, count) == reduced(m, moved(a, count), moved(a, count - m.width))

  if count == 0 {
    ring.element_has_no_more_bits(m.width, a)
    prove moved(a, -m.width) == 0 by bits
  } else {
    ring.overflow_is_reduced(m, a, count)
  }
}

proof fn partial_product_reduces(m: Modulus, a: u64, b: u64, count: Int) {
  require is_element(m.width, a), is_element(m.width, b), 0 <= count <= 64
  claim product(m, a, low_bits(b, count))
    == reduced(m, partial_product(a, b, 0, count), partial_product(a, b, m.width, count))
  decreases count

  if count > 0 {
    bit = count - 1
    (low, high) = (partial_product(a, b, 0, bit), partial_product(a, b, m.width, bit))
    partial_product_reduces(m, a, b, bit)
    ring.product_grows(m, a, b, bit)
    carryless.partial_product_grows(a, b, 0, bit)
    carryless.partial_product_grows(a, b, m.width, bit)
    ring.picked_is(raised(m, a, bit), b, bit)
    ring.picked_is(moved(a, bit), b, bit)
    ring.picked_is(moved(a, bit - m.width), b, bit)
    if has_bit(b, bit) {
      digits.element_has_bits(m.width, b)
      raised_in_parts(m, a, bit)

      // The new term is reduced by itself, and added.
      sum_is_reduced(m, low, high, moved(a, bit), moved(a, bit - m.width))
    }
  }
}

// The element whose terms below x^width are in `low`, and whose others are in `high`.
spec fn reduced(m: Modulus, low: u64, high: u64) -> u64 {
  opaque

  low_bits(low, m.width) ^ product(m, m.tail, high)
}

proof fn sum_is_reduced(m: Modulus, low: u64, high: u64, more_low: u64, more_high: u64) {
  claim reduced(m, low ^ more_low, high ^ more_high)
    == reduced(m, low, high) ^ reduced(m, more_low, more_high)

  low_bits_of_sum(low, more_low, m.width)
  ring.times_sum(m, m.tail, high, more_high)
  ring.sums_regroup(
    low_bits(low, m.width),
    product(m, m.tail, high),
    low_bits(more_low, m.width),
    product(m, m.tail, more_high),
  )
}

pub proof fn excess_is_short(m: Modulus, a: u64, b: u64) {
  require is_element(m.width, a), is_element(m.width, b)
  claim every k in m.width - 1..64 { not has_bit(excess_of(m, a, b), k) }
  claim is_element(m.width, excess_of(m, a, b))

  digits.element_has_bits(m.width, a)
  digits.element_has_bits(m.width, b)
  prove every k in m.width - 1..64 { not has_bit(excess_of(m, a, b), k) } by {
    carryless.bit_of_product(a, b, m.width, 64, k)
    carryless.term_is_absent(a, b, m.width + k, 64)
  }
}

// What's left after each step of long division.
proof fn division_leaves(m: Modulus, a: u64, count: Int) {
  require is_element(m.width, a), 0 <= count <= 64
  claim raised(m, a, count)
    == low_bits(moved(a, count) ^ low_product(m.tail, quotient(m, a, count)), m.width)
  decreases count

  if count > 0 {
    (before, after, rest) =
      (quotient(m, a, count - 1), quotient(m, a, count), raised(m, a, count - 1))
    (multiple, added) = (low_product(m.tail, before), picked(m.tail, rest, m.width - 1))
    division_leaves(m, a, count - 1)
    digits.bit_of_quotient(m, a, count - 1, 63)
    digits.quotient_grows(m, a, count - 1)
    digit_is_pushed(before, has_bit(rest, m.width - 1))
    ring.product_step(wrapping(), m.tail, after)
    ring.shifted_is(wrapping(), multiple)
    ring.picked_is(m.tail, after, 0)
    ring.picked_is(m.tail, rest, m.width - 1)
    prove low_product(m.tail, after) == (multiple <<% 1) ^ added
    prove moved(a, count) == moved(a, count - 1) <<% 1 by bits
    ring.raised_step(m, a, count - 1)
    rest_is_shifted(m.width, moved(a, count - 1), multiple, added)
  }
}

proof fn digit_is_pushed(before: u64, is_set: Bool) {
  spec after = (before <<% 1) | if is_set { u64(1) } else { 0 }

  require not has_bit(before, 63)

  claim after >> 1 == before, has_bit(after, 0) == is_set by bits
}

proof fn rest_is_shifted(width: Width, a: u64, b: u64, added: u64) {
  require is_element(width, added)
  claim low_bits(low_bits(a ^ b, width) <<% 1, width) ^ added
    == low_bits((a <<% 1) ^ ((b <<% 1) ^ added), width) by bits
}

pub proof fn product_by_quotient(m: Modulus, a: u64, b: u64) {
  spec whole_quotient = quotient(m, excess_of(m, a, b), m.width)

  require is_element(m.width, a), is_element(m.width, b)

  claim product(m, a, b)
    == low_bits(product_from(a, b, 0) ^ product_from(whole_quotient, m.tail, 0), m.width)

  excess = excess_of(m, a, b)
  (low, multiple) = (product_from(a, b, 0), product_from(whole_quotient, m.tail, 0))
  excess_is_short(m, a, b)

  // The terms from x^width up are replaced by a multiple of the tail.
  prove product(m, a, b) == low_bits(low, m.width) ^ product(m, m.tail, excess) by {
    partial_product_reduces(m, a, b, 64)
    unfold reduced(m, low, excess)
  }

  // Long division finds that multiple.
  prove product(m, m.tail, excess) == low_bits(multiple, m.width) by {
    tail_is_leading_term(m, excess)
    division_leaves(m, excess, m.width)
    ring.product_commutes(wrapping(), m.tail, whole_quotient)
    carryless.low_product_is_first_word(whole_quotient, m.tail, 64)
    moving_leaves_zeros(excess, m.width)
    low_bits_of_sum(moved(excess, m.width), multiple, m.width)
  }

  low_bits_of_sum(low, multiple, m.width)
}

proof fn moving_leaves_zeros(a: u64, width: Width) {
  claim low_bits(moved(a, width), width) == 0 by bits
}

proof fn tail_is_leading_term(m: Modulus, a: u64) {
  require is_element(m.width, a)
  claim product(m, m.tail, a) == raised(m, a, m.width)

  ring.raised_within_width(m, 1, m.width - 1)
  prove shifted(m, u64(1) <<% (m.width - 1)) == m.tail by bits
  ring.raised_times(m, 1, a, m.width)
  ring.one_times(m, a)
}

// The quotient is the excess times the reciprocal, of which only the first digits matter.
pub proof fn bit_of_whole_quotient(m: Modulus, excess: u64, reciprocal: u64, k: Int) {
  require every bit in m.width - 1..64 { not has_bit(excess, bit) }, 0 <= k < 64
  require every place in 0..m.width - 2 {
    has_bit(reciprocal, 63 - place) == digit(m, m.tail, place)
  }

  claim has_bit(quotient(m, excess, m.width), k)
    == (has_bit(excess, k) != has_term(excess, reciprocal, 64 + k, 64))

  exact = quotient(m, m.tail, 64)
  digits.bit_of_quotient(m, excess, m.width, k)
  if k >= m.width {
    carryless.term_is_absent(excess, reciprocal, 64 + k, 64)
  } else {
    digits.element_has_bits(m.width, excess)
    digits.digit_by_reciprocal(m, exact, 0, excess, m.width - 1 - k)
    carryless.term_is_absent(excess, 0, 128 + k, 64)

    carryless.terms_differ_once(excess, exact, 64 + k, excess, reciprocal, 64 + k, 64, 64)
  }
}
