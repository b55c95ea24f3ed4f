// The search only ever keeps a divisor of the polynomial, so whatever it ends with is a root. That
// it ends with one is left to the tests.

part of embedding

spec fn is_trimmed_from(short: [u64], long: [u64]) -> Bool {
  short.size <= long.size and every term in 0..long.size { long[term] == (short.get(term) else 0) }
}

spec fn has_only_roots_of(m: Modulus, factor: [u64], whole: [u64]) -> Bool {
  every point: u64 {
    if has_root(m, factor, point) { has_root(m, whole, point) }
  }
}

spec fn agree_at_roots(m: Modulus, a: [u64], b: [u64], divisor: [u64]) -> Bool {
  every point: u64 {
    if has_root(m, divisor, point) { evaluate(m, a, point, 0) == evaluate(m, b, point, 0) }
  }
}

// Whether `after` is `before` plus the quotient times X^shift times the divisor.
spec fn has_multiple(
  m: Modulus,
  before: [u64],
  after: [u64],
  quotient: u64,
  divisor: [u64],
  shift: Int,
) -> Bool {
  after.size <= before.size and every term in 0..before.size {
    (after.get(term) else 0)
      == before[term] ^ product(m, quotient, divisor.get(term - shift) else 0)
  }
}

proof fn multiple_keeps_values(
  m: Modulus,
  before: [u64],
  after: [u64],
  quotient: u64,
  divisor: [u64],
  shift: Int,
) {
  require has_multiple(m, before, after, quotient, divisor, shift),
    shift >= 0,
    shift + divisor.size == before.size
  require is_element(m.width, quotient), are_elements(m, divisor)
  claim agree_at_roots(m, after, before, divisor)

  prove every point: u64 {
    if has_root(m, divisor, point) {
      evaluate(m, after, point, 0) == evaluate(m, before, point, 0)
    }
  } by {
    if has_root(m, divisor, point) {
      multiple_adds_value(m, before, after, quotient, divisor, shift, point, 0)
    }
  }
}

proof fn multiple_adds_value(
  m: Modulus,
  before: [u64],
  after: [u64],
  quotient: u64,
  divisor: [u64],
  shift: Int,
  point: u64,
  first: Int,
) {
  require has_multiple(m, before, after, quotient, divisor, shift),
    shift >= 0,
    shift + divisor.size == before.size
  require is_element(m.width, quotient),
    are_elements(m, divisor),
    has_root(m, divisor, point),
    first >= 0
  claim evaluate(m, after, point, first)
    == evaluate(m, before, point, first)
      ^ product(m, quotient, evaluate(m, divisor, point, max(first - shift, 0)))
  decreases before.size - first

  if first < before.size {
    multiple_adds_value(m, before, after, quotient, divisor, shift, point, first + 1)
    polynomials.evaluate_step(m, before, point, first)
    polynomials.evaluate_step(m, after, point, first)
    if first >= shift {
      (higher, added) =
        (evaluate(m, before, point, first + 1), evaluate(m, divisor, point, first + 1 - shift))
      polynomials.value_is_element(m, divisor, point, first + 1 - shift)
      ring.sum_times(m, higher, product(m, quotient, added), point)
      ring.product_associates(m, quotient, added, point)
      ring.times_sum(m, quotient, product(m, added, point), divisor[first - shift])
      ring.sums_regroup(
        product(m, higher, point),
        product(m, quotient, product(m, added, point)),
        before[first],
        product(m, quotient, divisor[first - shift]),
      )
    }
  }
}

proof fn line_has_root(m: Modulus, line: [u64], inverse: u64) {
  require line.size == 2,
    are_elements(m, line),
    is_element(m.width, inverse),
    product(m, line[1], inverse) == 1
  claim has_root(m, line, product(m, line[0], inverse))

  root = product(m, line[0], inverse)
  prove evaluate(m, line, root, 1) == line[1] by { polynomials.evaluate_step(m, line, root, 1) }
  prove product(m, line[1], root) == line[0] by {
    ring.product_associates(m, line[1], line[0], inverse)
    ring.factors_exchange(m, line[1], line[0], inverse)
    ring.one_times(m, line[0])
  }
}
