// The search only ever keeps a divisor of the polynomial, so whatever it ends with is a root. That
// it ends with one is left to the tests.

part of embedding

spec fn is_trimmed_from(short: [u64], long: [u64]) -> Bool {
  short.size <= long.size and every term in 0..long.size { long[term] == (short.get(term) else 0) }
}

spec fn has_only_roots_of(m: Modulus, factor: [u64], whole: [u64]) -> Bool {
  every point: u64 {
    if has_root(m, factor, point) { has_root(m, whole, point) }
  }
}

spec fn agree_at_roots(m: Modulus, a: [u64], b: [u64], divisor: [u64]) -> Bool {
  every point: u64 {
    if has_root(m, divisor, point) { evaluate(m, a, point, 0) == evaluate(m, b, point, 0) }
  }
}

// Whether `after` is `before` plus the quotient times X^shift times the divisor.
spec fn has_multiple(
  m: Modulus,
  before: [u64],
  after: [u64],
  quotient: u64,
  divisor: [u64],
  shift: Int,
) -> Bool {
  after.size <= before.size and every term in 0..before.size {
    (after.get(term) else 0)
      == before[term] ^ product(m, quotient, divisor.get(term - shift) else 0)
  }
}

proof fn multiple_keeps_values(
  m: Modulus,
  before: [u64],
  after: [u64],
  quotient: u64,
  divisor: [u64],
  shift: Int,
) {
  require has_multiple(m, before, after, quotient, divisor, shift),
    shift >= 0,
    shift + divisor.size == before.size
  require is_element(m.width, quotient), are_elements(m, divisor)
  claim agree_at_roots(m, after, before, divisor)

  prove every point: u64 {
    if has_root(m, divisor, point) {
      evaluate(m, after, point, 0) == evaluate(m, before, point, 0)
    }
  } by {
    if has_root(m, divisor, point) {
      multiple_adds_value(m, before, after, quotient, divisor, shift, point, 0)
    }
  }
}

proof fn multiple_adds_value(
  m: Modulus,
  before: [u64],
  after: [u64],
  quotient: u64,
  divisor: [u64],
  shift: Int,
  point: u64,
  first: Int,
) {
  require has_multiple(m, before, after, quotient, divisor, shift),
    shift >= 0,
    shift + divisor.size == before.size
  require is_element(m.width, quotient),
    are_elements(m, divisor),
    has_root(m, divisor, point),
    first >= 0
  claim evaluate(m, after, point, first)
    == evaluate(m, before, point, first)
      ^ product(m, quotient, evaluate(m, divisor, point, max(first - shift, 0)))
  decreases before.size - first

  if first < before.size {
    multiple_adds_value(m, before, after, quotient, divisor, shift, point, first + 1)
    polynomials.evaluate_step(m, before, point, first)
    polynomials.evaluate_step(m, after, point, first)
    if first >= shift {
      (higher, added) =
        (evaluate(m, before, point, first + 1), evaluate(m, divisor, point, first + 1 - shift))
      polynomials.value_is_element(m, divisor, point, first + 1 - shift)
      ring.sum_times(m, higher, product(m, quotient, added), point)
      ring.product_associates(m, quotient, added, point)
      ring.times_sum(m, quotient, product(m, added, point), divisor[first - shift])
      ring.sums_regroup(
        product(m, higher, point),
        product(m, quotient, product(m, added, point)),
        before[first],
        product(m, quotient, divisor[first - shift]),
      )
    }
  }
}

proof fn line_has_root(m: Modulus, line: [u64], inverse: u64) {
  require line.size == 2,
    are_elements(m, line),
    is_element(m.width, inverse),
    product(m, line[1], inverse) == 1
  claim has_root(m, line, product(m, line[0], inverse))

  root = product(m, line[0], inverse)
  prove evaluate(m, line, root, 1) == line[1] by { polynomials.evaluate_step(m, line, root, 1) }
  prove product(m, line[1], root) == line[0] by {
    ring.product_associates(m, line[1], line[0], inverse)
    ring.factors_exchange(m, line[1], line[0], inverse)
    ring.one_times(m, line[0])
  }
}

// The root stands for x in a copy of the inner field, where x doesn't come back early.
proof fn squarings_differ(inner: Modulus, outer: Modulus, root: u64, earlier: Int, later: Int) {
  require is_field(inner), is_field(outer), is_root(inner, outer, root)
  require 0 <= earlier < later < inner.width
  claim squared(outer, root, earlier) != squared(outer, root, later)

  if squared(outer, root, earlier) == squared(outer, root, later) {
    (x, count) = (x_in(inner), later - earlier)
    fields.squarings_cancel(outer, root, earlier, later)
    fields.x_is_not_early(inner, count)
    roots.value_of_x(inner, outer, root)
    roots.value_of_squared(inner, outer, root, x, count)
    values_differ(inner, outer, root, squared(inner, x, count), x)
  }
}

// The difference of two elements has an inverse, so its value can't be 0.
proof fn values_differ(inner: Modulus, outer: Modulus, root: u64, a: u64, b: u64) {
  require is_field(inner), is_root(inner, outer, root)
  require is_element(inner.width, a), is_element(inner.width, b), a != b
  claim model.value_at(outer, root, a) != model.value_at(outer, root, b)

  ring.sum_is_element(inner.width, a, b)
  ring.sum_is_zero(a, b)
  roots.value_of_sum(outer, root, a, b)
  if inner.inverse(a ^ b) is some(inverse) {
    roots.value_of_product(inner, outer, root, a ^ b, inverse)
    roots.value_of_bit(outer, root, 1)
  }
}

// Any other root would be one more than the polynomial's degree allows.
proof fn squarings_reach_every_root(inner: Modulus, outer: Modulus, root: u64, other: u64) {
  require is_field(inner),
    is_field(outer),
    is_root(inner, outer, root),
    is_root(inner, outer, other)
  claim any count in 0..inner.width { squared(outer, root, count) == other }

  if every count in 0..inner.width { squared(outer, root, count) != other } {
    terms = range_list(0, inner.width + 1).map(term => u64((polynomial_of(inner) >> term) & 1))
    points = range_list(0, inner.width + 1).map(count => {
      if count < inner.width { squared(outer, root, count) } else { other }
    })

    prove every index in 0..points.size { has_root(outer, terms, points[index]) } by {
      fields.squarings_stay_roots(inner, outer, root, index)
      polynomials.terms_have_value(outer, terms, inner, points[index], 0)
    }

    prove every later in 0..points.size {
      every index in 0..later { points[index] != points[later] }
    } by {
      if later < inner.width { squarings_differ(inner, outer, root, index, later) }
    }

    polynomials.roots_are_few(outer, terms, points)
  }
}
