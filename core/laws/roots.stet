// The values of polynomials over GF(2). Sending x to a root of a modulus preserves sums and
// products, and a remainder is such a value.

import ./powers { squared }
import ./ring
import ../model { is_element, picked, product, remainder, shifted, value_at }
import ../modulus { Modulus }

pub spec fn polynomial_of(m: Modulus) -> i128 {
  claim result >> m.width == 1 by bits

  (i128(1) << m.width) | i128(m.tail)
}

pub spec fn x_in(m: Modulus) -> u64 { shifted(m, 1) }

pub spec fn is_root(inner: Modulus, outer: Modulus, root: u64) -> Bool {
  is_element(outer.width, root) and value_at(outer, root, polynomial_of(inner)) == 0
}

pub spec fn divides(divisor: Modulus, polynomial: i128) -> Bool {
  value_at(divisor, x_in(divisor), polynomial) == 0
}

pub proof fn value_step(m: Modulus, point: u64, polynomial: i128) {
  require polynomial >= 0
  claim value_at(m, point, polynomial)
    == product(m, value_at(m, point, polynomial >> 1), point) ^ u64(polynomial & 1)
}

pub proof fn word_step(m: Modulus, point: u64, a: u64) {
  claim value_at(m, point, a) == product(m, value_at(m, point, i128(a >> 1)), point) ^ (a & 1)
}

pub proof fn value_of_bit(m: Modulus, point: u64, bit: i128) {
  require 0 <= bit <= 1
  claim value_at(m, point, bit) == bit
}

pub proof fn value_of_sum(m: Modulus, point: u64, a: u64, b: u64) {
  claim value_at(m, point, i128(a ^ b)) == value_at(m, point, a) ^ value_at(m, point, b)
  decreases a

  if a > 0 {
    (left, right) = (value_at(m, point, a >> 1), value_at(m, point, b >> 1))
    prove (a ^ b) >> 1 == (a >> 1) ^ (b >> 1) and (a ^ b) & 1 == (a & 1) ^ (b & 1) by bits
    value_of_sum(m, point, a >> 1, b >> 1)
    word_step(m, point, a)
    ring.sum_times(m, left, right, point)
    ring.sums_regroup(product(m, left, point), product(m, right, point), a & 1, b & 1)
  }
}

pub proof fn moved_keeps_root(m: Modulus, point: u64, a: u64, count: Int) {
  require 0 <= count < 64, (a <<% count) >> count == a, value_at(m, point, a) == 0
  claim value_at(m, point, i128(a <<% count)) == 0
  decreases count

  if count > 0 { moved_keeps_root(m, point, a, count - 1) }
}

// Shifting an element adds the modulus if it has to.
pub proof fn value_after_shift(inner: Modulus, outer: Modulus, point: u64, a: u64) {
  spec added = if has_bit(a, inner.width - 1) {
    value_at(outer, point, polynomial_of(inner))
  } else {
    0
  }

  require is_element(inner.width, a)

  claim value_at(outer, point, shifted(inner, a))
    == product(outer, value_at(outer, point, a), point) ^ added

  (upper, low) = (u64(polynomial_of(inner) >> 1), inner.tail & 1)
  word_step(outer, point, shifted(inner, a))
  if has_bit(a, inner.width - 1) {
    prove shifted(inner, a) >> 1 == a ^ upper and shifted(inner, a) & 1 == low by bits
    prove polynomial_of(inner) & 1 == low by bits
    value_of_sum(outer, point, a, upper)
    ring.sum_times(outer, value_at(outer, point, a), value_at(outer, point, upper), point)
    ring.sums_associate(
      product(outer, value_at(outer, point, a), point),
      product(outer, value_at(outer, point, upper), point),
      low,
    )
  } else {
    prove shifted(inner, a) >> 1 == a and shifted(inner, a) & 1 == 0 by bits
  }
}

pub proof fn value_of_x(inner: Modulus, outer: Modulus, root: u64) {
  require is_root(inner, outer, root)
  claim value_at(outer, root, x_in(inner)) == root

  value_of_bit(outer, root, 1)
  value_after_shift(inner, outer, root, 1)
  ring.one_times(outer, root)
}

pub proof fn value_of_product(inner: Modulus, outer: Modulus, root: u64, a: u64, b: u64) {
  require is_root(inner, outer, root), is_element(inner.width, a)
  claim value_at(outer, root, product(inner, a, b))
    == product(outer, value_at(outer, root, a), value_at(outer, root, b))
  decreases b

  if b != 0 {
    (of_a, of_rest, bit) = (value_at(outer, root, a), value_at(outer, root, b >> 1), b & 1)
    value_of_product(inner, outer, root, a, b >> 1)
    ring.product_step(inner, a, b)
    value_of_sum(outer, root, shifted(inner, product(inner, a, b >> 1)), picked(a, b, 0))
    value_after_shift(inner, outer, root, product(inner, a, b >> 1))
    word_step(outer, root, b)
    ring.times_sum(outer, of_a, product(outer, of_rest, root), bit)
    ring.product_associates(outer, of_a, of_rest, root)
    ring.times_one(outer, of_a)
    prove value_at(outer, root, picked(a, b, 0)) == product(outer, of_a, bit)
  }
}

pub proof fn times_x(m: Modulus, a: u64) {
  require is_element(m.width, a)
  claim product(m, a, x_in(m)) == shifted(m, a)

  ring.product_commutes(m, a, x_in(m))
  ring.shifted_times(m, 1, a)
  ring.one_times(m, a)
}

pub proof fn remainder_is_value(m: Modulus, polynomial: i128) {
  claim remainder(polynomial, m) == value_at(m, x_in(m), polynomial)
  decreases polynomial

  if polynomial > 0 {
    remainder_is_value(m, polynomial >> 1)
    times_x(m, value_at(m, x_in(m), polynomial >> 1))
  }
}

pub proof fn value_at_x(m: Modulus, a: u64) {
  require is_element(m.width, a)
  claim value_at(m, x_in(m), a) == a
  decreases a

  if a != 0 {
    value_at_x(m, a >> 1)
    times_x(m, a >> 1)
    ring.element_is_rebuilt(m, a)
  }
}

pub proof fn modulus_divides_itself(m: Modulus) {
  claim divides(m, polynomial_of(m))

  upper = u64(polynomial_of(m) >> 1)
  prove is_element(m.width, upper) and shifted(m, upper) == polynomial_of(m) & 1 by bits
  value_at_x(m, upper)
  value_step(m, x_in(m), polynomial_of(m))
  times_x(m, upper)
}

// A polynomial has the same value as its remainder, at a root of the divisor.
pub proof fn value_of_remainder(inner: Modulus, outer: Modulus, root: u64, polynomial: i128) {
  require is_root(inner, outer, root), polynomial >= 0
  claim value_at(outer, root, value_at(inner, x_in(inner), polynomial))
    == value_at(outer, root, polynomial)
  decreases polynomial

  if polynomial > 0 {
    rest = value_at(inner, x_in(inner), polynomial >> 1)
    value_of_remainder(inner, outer, root, polynomial >> 1)
    value_step(inner, x_in(inner), polynomial)
    value_step(outer, root, polynomial)
    times_x(inner, rest)
    value_of_sum(outer, root, shifted(inner, rest), u64(polynomial & 1))
    value_after_shift(inner, outer, root, rest)
    value_of_bit(outer, root, polynomial & 1)
  }
}

pub proof fn value_at_square(m: Modulus, point: u64, polynomial: i128) {
  spec value = value_at(m, point, polynomial)

  require is_element(m.width, point), polynomial >= 0

  claim value_at(m, product(m, point, point), polynomial) == product(m, value, value)

  decreases polynomial

  if polynomial > 0 {
    (rest, bit) = (value_at(m, point, polynomial >> 1), u64(polynomial & 1))
    value_at_square(m, point, polynomial >> 1)
    powers.square_of_sum(m, product(m, rest, point), bit)
    powers.square_of_product(m, rest, point)
    ring.times_one(m, bit)
  }
}

pub proof fn value_at_squared(m: Modulus, point: u64, polynomial: i128, count: Int) {
  require is_element(m.width, point), polynomial >= 0
  claim value_at(m, squared(m, point, count), polynomial)
    == squared(m, value_at(m, point, polynomial), count)
  decreases count

  if count > 0 {
    value_at_squared(m, point, polynomial, count - 1)
    value_at_square(m, squared(m, point, count - 1), polynomial)
  }
}

pub proof fn value_of_squared(inner: Modulus, outer: Modulus, root: u64, a: u64, count: Int) {
  require is_root(inner, outer, root), is_element(inner.width, a)
  claim value_at(outer, root, squared(inner, a, count))
    == squared(outer, value_at(outer, root, a), count)
  decreases count

  if count > 0 {
    value_of_squared(inner, outer, root, a, count - 1)
    value_of_product(inner, outer, root, squared(inner, a, count - 1), squared(inner, a, count - 1))
  }
}
