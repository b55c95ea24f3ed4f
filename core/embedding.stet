// Finds one field inside another, whose width is a multiple of its own.
//
// If r is a root in the outer field of the inner field's polynomial, then sending x to r preserves
// sums and products. So the work is to find a root, among as many as 2^64 elements.

import ./modulus { Modulus }

// A polynomial over the outer field. The constant term comes first, and the last term isn't 0.
type Polynomial = List<u64>

// Returns the image in `outer` of 1, x, x^2 and the rest of `inner`'s basis. Both are irreducible.
internal fn basis_images(inner: Modulus, outer: Modulus) -> List<u64> {
  require outer.width % inner.width == 0

  root = smallest_root(inner, outer)
  var power: u64 = 1
  List.filled_by(inner.width, _ => replace(edit power, outer.multiply(power, root)))
}

// Squaring a root gives another, and so reaches them all. Taking the smallest keeps the answer from
// depending on how the first was found, which matters to data that a caller has converted and
// saved.
fn smallest_root(inner: Modulus, outer: Modulus) -> u64 {
  var root = any_root(inner, outer)
  var smallest = root
  for _ in 1..inner.width {
    root = outer.multiply(root, root)
    smallest = min(smallest, root)
  }

  smallest
}

// Berlekamp's trace algorithm. The trace of `scale` times a root is 0 or 1, so a common divisor
// with the trace polynomial keeps the roots for which it's 0. Any two roots differ in that trace
// for some element of the basis, so by the end only one is left.
fn any_root(inner: Modulus, outer: Modulus) -> u64 {
  var factor = List.filled_by(inner.width + 1, term => u64((inner.polynomial() >> term) & 1))
  for bit in 0..outer.width {
    if factor.size == 2 { break }

    common = common_divisor(outer, trace_polynomial(inner, outer, u64(1) << bit), factor)
    if common.size >= 2 { factor = common }
  }

  [constant, leading] = factor else panic("the traces tell every two roots apart")
  outer.multiply(constant, inverse_of_leading(outer, leading))
}

// The sum of (scale X)^(2^i) for each i below the outer width, modulo the inner polynomial. That
// has binary coefficients, so the powers of X are just elements of the inner field.
fn trace_polynomial(inner: Modulus, outer: Modulus, scale: u64) -> Polynomial {
  var sum = List.filled(inner.width, u64(0))
  var scale_power = scale, x_power = inner.times_x(1)
  for _ in 0..outer.width {
    for term in 0..inner.width {
      if (x_power >> term) & 1 == 1 { sum[term] ^= scale_power }
    }

    scale_power = outer.multiply(scale_power, scale_power)
    x_power = inner.multiply(x_power, x_power)
  }

  trim(edit sum)
  sum
}

// Euclid's algorithm for the greatest common divisor.
fn common_divisor(outer: Modulus, take a: Polynomial, take b: Polynomial) -> Polynomial {
  var dividend = a, divisor = b
  while not divisor.is_empty() {
    reduce(outer, edit dividend, divisor)
    swap(edit dividend, edit divisor)
  }

  dividend
}

// Leaves the remainder in `dividend`.
fn reduce(outer: Modulus, edit dividend: Polynomial, divisor: Polynomial) {
  require not divisor.is_empty()

  inverse = inverse_of_leading(outer, divisor[divisor.size - 1])
  while dividend.size >= divisor.size {
    shift = dividend.size - divisor.size
    quotient = outer.multiply(dividend[dividend.size - 1], inverse)
    for term, coefficient in divisor {
      dividend[shift + term] ^= outer.multiply(quotient, coefficient)
    }

    trim(edit dividend)
  }
}

fn inverse_of_leading(outer: Modulus, coefficient: u64) -> u64 {
  outer.inverse(coefficient) else panic("a leading coefficient isn't 0")
}

fn trim(edit polynomial: Polynomial) {
  while polynomial.last() == 0 { _ = polynomial.pop() }
}
