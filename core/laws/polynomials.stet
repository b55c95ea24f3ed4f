// Polynomials whose coefficients are elements, as lists that start with the constant term.

import ./fields { is_field }
import ./powers
import ./ring
import ./roots
import ./stripes { are_elements }
import ../model { is_element, power, product, value_at }
import ../modulus { Modulus }

// The value of the terms from `first` on, moved down to start with a constant term.
pub spec fn evaluate(m: Modulus, terms: [u64], point: u64, first: Int) -> u64 {
  opaque

  require first >= 0
  decreases terms.size - first
  claim if first >= terms.size { result == 0 }

  if first >= terms.size {
    0
  } else {
    product(m, evaluate(m, terms, point, first + 1), point) ^ terms[first]
  }
}

pub spec fn has_root(m: Modulus, terms: [u64], point: u64) -> Bool {
  evaluate(m, terms, point, 0) == 0
}

pub proof fn evaluate_step(m: Modulus, terms: [u64], point: u64, first: Int) {
  require first >= 0
  claim evaluate(m, terms, point, first)
    == product(m, evaluate(m, terms, point, first + 1), point) ^ (terms.get(first) else 0)
}

pub proof fn value_is_element(m: Modulus, terms: [u64], point: u64, first: Int) {
  require first >= 0, are_elements(m, terms)
  claim is_element(m.width, evaluate(m, terms, point, first))
  decreases terms.size - first

  if first < terms.size {
    value_is_element(m, terms, point, first + 1)
    ring.sum_is_element(
      m.width,
      product(m, evaluate(m, terms, point, first + 1), point),
      terms[first],
    )
  }
}

// The quotient by X + root.
spec fn deflated(m: Modulus, terms: [u64], root: u64) -> [u64] {
  opaque

  require terms.size >= 1
  claim result.size == terms.size - 1
  claim every term in 0..result.size { result[term] == evaluate(m, terms, root, term + 1) }

  range_list(0, terms.size - 1).map(term => evaluate(m, terms, root, term + 1))
}

proof fn root_divides(m: Modulus, terms: [u64], root: u64, point: u64, first: Int) {
  require 0 <= first < terms.size
  claim evaluate(m, terms, point, first)
    == product(m, evaluate(m, deflated(m, terms, root), point, first), point ^ root)
      ^ evaluate(m, terms, root, first)
  decreases terms.size - first

  evaluate_step(m, terms, point, first)
  evaluate_step(m, terms, root, first)
  if first + 1 < terms.size {
    (higher, at_root) =
      (evaluate(m, deflated(m, terms, root), point, first + 1), evaluate(m, terms, root, first + 1))
    root_divides(m, terms, root, point, first + 1)
    ring.sum_times(m, product(m, higher, point ^ root), at_root, point)
    ring.factors_exchange(m, higher, point ^ root, point)
    ring.sum_times(m, product(m, higher, point), at_root, point ^ root)
    ring.times_sum(m, at_root, point, root)
    division_adds_up(
      product(m, product(m, higher, point), point ^ root),
      product(m, at_root, point),
      product(m, at_root, root),
      terms[first],
    )
  }
}

proof fn division_adds_up(a: u64, b: u64, c: u64, d: u64) {
  claim (a ^ b) ^ d == (a ^ (b ^ c)) ^ (c ^ d) by bits
}

// In a field, a polynomial has no more roots than its degree.
pub proof fn roots_are_few(m: Modulus, terms: [u64], points: [u64]) {
  require is_field(m), are_elements(m, terms), terms.size >= 1, terms[terms.size - 1] == 1
  require every index in 0..points.size {
    is_element(m.width, points[index]) and has_root(m, terms, points[index])
  }

  require every later in 0..points.size {
    every index in 0..later { points[index] != points[later] }
  }

  claim points.size < terms.size
  decreases terms.size

  if points.size > 0 and terms.size > 1 {
    (root, others) = (points[points.size - 1], points[..points.size - 1])
    rest = deflated(m, terms, root)
    prove every term in 0..rest.size { is_element(m.width, rest[term]) }

    prove every index in 0..others.size { has_root(m, rest, others[index]) } by {
      point = others[index]
      root_divides(m, terms, root, point, 0)
      value_is_element(m, rest, point, 0)
      ring.sum_is_element(m.width, point, root)
      ring.sum_is_zero(point, root)
      fields.product_is_not_zero(m, evaluate(m, rest, point, 0), point ^ root)
    }

    roots_are_few(m, rest, others)
  }
}

// The terms of a polynomial over GF(2).
pub spec fn are_terms_of(terms: [u64], m: Modulus) -> Bool {
  terms.size == m.width + 1
    and every term in 0..terms.size { terms[term] == (roots.polynomial_of(m) >> term) & 1 }
}

pub proof fn terms_have_value(m: Modulus, terms: [u64], inner: Modulus, point: u64, first: Int) {
  spec polynomial = roots.polynomial_of(inner)

  require are_terms_of(terms, inner), 0 <= first <= terms.size

  claim evaluate(m, terms, point, first) == value_at(m, point, polynomial >> first)

  decreases terms.size - first

  if first < terms.size {
    terms_have_value(m, terms, inner, point, first + 1)
    prove (polynomial >> first) >> 1 == polynomial >> (first + 1)
      and polynomial >> first >= 0 by bits
  }
}

// The polynomial X^degree + X.
pub spec fn fixed_points(degree: Int) -> [u64] {
  opaque

  require degree >= 2
  claim result.size == degree + 1
  claim every term in 0..result.size {
    result[term] == if term == 1 or term == degree { 1 } else { 0 }
  }

  range_list(0, degree + 1).map(term => if term == 1 or term == degree { u64(1) } else { 0 })
}

pub proof fn fixed_point_is_root(m: Modulus, degree: Int, point: u64) {
  require degree >= 2, is_element(m.width, point), power(m, point, degree) == point
  claim has_root(m, fixed_points(degree), point)

  high_terms_give_power(m, degree, point, 2)
  evaluate_step(m, fixed_points(degree), point, 1)
  powers.power_step(m, point, degree - 2)
  powers.power_step(m, point, degree - 1)
  ring.sum_times(m, power(m, point, degree - 1), 1, point)
  ring.one_times(m, point)
}

proof fn high_terms_give_power(m: Modulus, degree: Int, point: u64, first: Int) {
  require 2 <= first <= degree
  claim evaluate(m, fixed_points(degree), point, first) == power(m, point, degree - first)
  decreases degree - first

  if first < degree {
    high_terms_give_power(m, degree, point, first + 1)
    powers.power_step(m, point, degree - first - 1)
  }
}
