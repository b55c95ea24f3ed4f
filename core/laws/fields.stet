// What's true of a modulus that doesn't factor.

import ./polynomials { has_root }
import ./powers { squared }
import ./ring
import ./roots { polynomial_of, x_in }
import ../model { factors, is_element, power, product }
import ../modulus { Modulus }

pub spec fn is_field(m: Modulus) -> Bool { not factors(polynomial_of(m)) }

pub proof fn product_is_not_zero(m: Modulus, a: u64, b: u64) {
  require is_field(m), is_element(m.width, a), is_element(m.width, b)
  claim a == 0 or b == 0 or product(m, a, b) != 0

  if m.inverse(a) is some(inverse) {
    ring.factors_exchange(m, a, b, inverse)
    ring.one_times(m, b)
  }
}

pub proof fn factor_cancels(m: Modulus, a: u64, b: u64, common: u64) {
  require is_field(m), is_element(m.width, a), is_element(m.width, b), is_element(m.width, common)
  require common != 0, product(m, a, common) == product(m, b, common)
  claim a == b

  ring.sum_times(m, a, b, common)
  ring.sum_is_element(m.width, a, b)
  ring.sum_is_zero(a, b)
  product_is_not_zero(m, a ^ b, common)
}

// If two squarings of an element are equal, then the element itself has come round again.
pub proof fn squarings_cancel(m: Modulus, a: u64, earlier: Int, later: Int) {
  require is_field(m), is_element(m.width, a), 0 <= earlier <= later
  require squared(m, a, earlier) == squared(m, a, later)
  claim squared(m, a, later - earlier) == a
  decreases earlier

  if earlier > 0 {
    (left, right) = (squared(m, a, earlier - 1), squared(m, a, later - 1))
    powers.squared_step(m, a, earlier - 1)
    powers.squared_step(m, a, later - 1)
    powers.square_of_sum(m, left, right)
    ring.sum_is_zero(left, right)
    product_is_not_zero(m, left ^ right, left ^ right)
    squarings_cancel(m, a, earlier - 1, later - 1)
  }
}

pub proof fn squarings_stay_roots(inner: Modulus, outer: Modulus, root: u64, count: Int) {
  require roots.is_root(inner, outer, root)
  claim roots.is_root(inner, outer, squared(outer, root, count))
  decreases count

  if count > 0 {
    squarings_stay_roots(inner, outer, root, count - 1)
    roots.value_at_square(outer, squared(outer, root, count - 1), polynomial_of(inner))
  }
}

// The squarings of x are all roots of the modulus, so they can't go on being new.
proof fn x_comes_back(m: Modulus) {
  require is_field(m)
  claim any count in 1..=m.width { squared(m, x_in(m), count) == x_in(m) }

  if every count in 1..=m.width { squared(m, x_in(m), count) != x_in(m) } {
    terms = range_list(0, m.width + 1).map(term => u64((polynomial_of(m) >> term) & 1))
    points = range_list(0, m.width + 1).map(count => squared(m, x_in(m), count))
    roots.modulus_divides_itself(m)
    prove every index in 0..points.size { has_root(m, terms, points[index]) } by {
      squarings_stay_roots(m, m, x_in(m), index)
      polynomials.terms_have_value(m, terms, m, points[index], 0)
    }

    prove every later in 0..points.size {
      every index in 0..later { points[index] != points[later] }
    } by {
      if points[index] == points[later] { squarings_cancel(m, x_in(m), index, later) }
    }

    polynomials.roots_are_few(m, terms, points)
  }
}

proof fn all_follow_x(m: Modulus, a: u64, count: Int) {
  require is_element(m.width, a), 0 <= count <= 64, squared(m, x_in(m), count) == x_in(m)
  claim squared(m, a, count) == a, power(m, a, 1 << count) == a

  roots.value_at_squared(m, x_in(m), a, count)
  roots.value_at_x(m, a)
  powers.squared_is_power(m, a, count)
}

// If it did, X^(2^count) + X would have every element as a root, which is too many.
pub proof fn x_is_not_early(m: Modulus, count: Int) {
  require is_field(m), 1 <= count < m.width
  claim squared(m, x_in(m), count) != x_in(m)

  if squared(m, x_in(m), count) == x_in(m) {
    degree = 1 << count
    points = range_list(0, degree + 1).map(point => u64(point))
    prove every index in 0..points.size {
      has_root(m, polynomials.fixed_points(degree), points[index])
    } by {
      all_follow_x(m, points[index], count)
      polynomials.fixed_point_is_root(m, degree, points[index])
    }

    polynomials.roots_are_few(m, polynomials.fixed_points(degree), points)
  }
}

pub proof fn x_comes_back_at_width(m: Modulus) {
  require is_field(m)
  claim squared(m, x_in(m), m.width) == x_in(m)

  x_comes_back(m)
  prove every count in 1..m.width { squared(m, x_in(m), count) != x_in(m) } by {
    x_is_not_early(m, count)
  }
}

// Fermat's little theorem.
pub proof fn powers_come_back(m: Modulus, a: u64) {
  require is_field(m), is_element(m.width, a), a != 0
  claim power(m, a, (1 << m.width) - 1) == 1

  x_comes_back_at_width(m)
  all_follow_x(m, a, m.width)
  ring.one_times(m, a)
  factor_cancels(m, power(m, a, (1 << m.width) - 1), 1, a)
}
