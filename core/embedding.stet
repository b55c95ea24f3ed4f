// Finds one field inside another, whose width is a multiple of its own.
//
// If r is a root in the outer field of the inner field's polynomial, then sending x to r preserves
// sums and products. So the work is to find a root, among as many as 2^64 elements.

part proofs/embedding

import ./laws/embeddings { is_embedding }
import ./laws/fields { is_field }
import ./laws/linear { image }
import ./laws/polynomials { evaluate, has_root }
import ./laws/powers { squared }
import ./laws/ring
import ./laws/roots { is_root, polynomial_of, x_in }
import ./laws/stripes { are_elements }
import ./model { is_element, is_smallest_root, product }
import ./modulus { Modulus }

// A polynomial over the outer field. The constant term comes first, and the last term isn't 0.
type Polynomial = List<u64>

// Returns the image in `outer` of 1, x, x^2 and the rest of `inner`'s basis.
internal fn basis_images(inner: Modulus, outer: Modulus) -> List<u64> {
  require outer.width % inner.width == 0
  proved require is_field(inner), is_field(outer)
  claim is_embedding(inner, outer, result)
  claim is_smallest_root(outer, image(result, x_in(inner)), polynomial_of(inner))

  root = smallest_root(inner, outer)
  var images = List<u64>(), power: u64 = 1
  for exponent in 0..inner.width {
    invariant images.size == exponent and power == model.power(outer, root, exponent)

    images.push(replace(edit power, outer.multiply(power, root)))
  }

  proof embeddings.root_embeds(inner, outer, root, images)
  images
}

// Squaring a root gives another, and so reaches them all. Taking the smallest keeps the answer from
// depending on how the first was found, which matters to data that a caller has converted and
// saved.
fn smallest_root(inner: Modulus, outer: Modulus) -> u64 {
  proved require is_field(inner), is_field(outer)
  claim is_smallest_root(outer, result, polynomial_of(inner))

  var root = any_root(inner, outer)
  var smallest = root
  spec first = root
  for count in 1..inner.width {
    invariant is_root(inner, outer, root) and is_root(inner, outer, smallest)
    invariant root == squared(outer, first, count - 1)
    invariant every done in 0..count { smallest <= squared(outer, first, done) }

    proof roots.value_at_square(outer, root, polynomial_of(inner))
    root = outer.multiply(root, root)
    smallest = min(smallest, root)
  }

  prove every other: u64 { other >= smallest or not is_root(inner, outer, other) } by {
    if is_root(inner, outer, other) { squarings_reach_every_root(inner, outer, first, other) }
  }

  smallest
}

// Berlekamp's trace algorithm. The trace of `scale` times a root is 0 or 1, so a common divisor
// with the trace polynomial keeps the roots for which it's 0. Any two roots differ in that trace
// for some element of the basis, so by the end only one is left.
fn any_root(inner: Modulus, outer: Modulus) -> u64 {
  claim is_root(inner, outer, result)

  var factor = List.filled_by(inner.width + 1, term => u64((inner.polynomial() >> term) & 1))
  spec whole = factor
  for bit in 0..outer.width {
    invariant are_elements(outer, factor) and has_only_roots_of(outer, factor, whole)

    if factor.size == 2 { break }

    common = common_divisor(outer, trace_polynomial(inner, outer, u64(1) << bit), factor)
    if common.size >= 2 { factor = common }
  }

  [constant, leading] = factor else panic("the traces tell every two roots apart")
  inverse = inverse_of_leading(outer, leading)
  proof line_has_root(outer, factor, inverse)
  proof polynomials.terms_have_value(outer, whole, inner, product(outer, constant, inverse), 0)
  outer.multiply(constant, inverse)
}

// The sum of (scale X)^(2^i) for each i below the outer width, modulo the inner polynomial. That
// has binary coefficients, so the powers of X are just elements of the inner field.
fn trace_polynomial(inner: Modulus, outer: Modulus, scale: u64) -> Polynomial {
  proved require is_element(outer.width, scale)
  claim are_elements(outer, result)

  var sum = List.filled(inner.width, u64(0))
  var scale_power = scale, x_power = inner.times_x(1)
  for _ in 0..outer.width {
    invariant sum.size == inner.width
      and are_elements(outer, sum)
      and is_element(outer.width, scale_power)

    for term in 0..inner.width {
      proof ring.sum_is_element(outer.width, sum[term], scale_power)
      if (x_power >> term) & 1 == 1 { sum[term] ^= scale_power }
    }

    scale_power = outer.multiply(scale_power, scale_power)
    x_power = inner.multiply(x_power, x_power)
  }

  trim(edit sum)
  sum
}

// Euclid's algorithm for the greatest common divisor.
fn common_divisor(outer: Modulus, take a: Polynomial, take b: Polynomial) -> Polynomial {
  proved require are_elements(outer, a), are_elements(outer, b)
  claim are_elements(outer, result) and has_only_roots_of(outer, result, b)

  spec whole = b
  var dividend = a, divisor = b
  while not divisor.is_empty() {
    decreases divisor.size
    invariant every point: u64 {
      if has_root(outer, dividend, point) and has_root(outer, divisor, point) {
        has_root(outer, whole, point)
      }
    }

    reduce(outer, edit dividend, divisor)
    swap(edit dividend, edit divisor)
  }

  dividend
}

// Leaves the remainder in `dividend`.
fn reduce(outer: Modulus, edit dividend: Polynomial, divisor: Polynomial) {
  require not divisor.is_empty()
  proved require are_elements(outer, dividend), are_elements(outer, divisor)
  claim are_elements(outer, dividend) and dividend.size < divisor.size
  claim agree_at_roots(outer, dividend, old dividend, divisor)

  inverse = inverse_of_leading(outer, divisor[divisor.size - 1])
  while dividend.size >= divisor.size {
    // Taking away a multiple of the divisor changes no value at a root of the divisor.
    invariant are_elements(outer, dividend)
      and agree_at_roots(outer, dividend, old dividend, divisor)

    spec before = dividend
    shift = dividend.size - divisor.size
    quotient = outer.multiply(dividend[dividend.size - 1], inverse)
    for term, coefficient in divisor {
      invariant are_elements(outer, dividend) and dividend.size == before.size
      invariant has_multiple(outer, before, dividend, quotient, divisor[..term], shift)

      proof ring.sum_is_element(
        outer.width,
        dividend[shift + term],
        product(outer, quotient, coefficient),
      )
      dividend[shift + term] ^= outer.multiply(quotient, coefficient)
    }

    trim(edit dividend)
    proof multiple_keeps_values(outer, before, dividend, quotient, divisor, shift)
  }
}

fn inverse_of_leading(outer: Modulus, coefficient: u64) -> u64 {
  require coefficient <= outer.largest()
  claim is_element(outer.width, result) and product(outer, coefficient, result) == 1

  outer.inverse(coefficient) else panic("a leading coefficient isn't 0")
}

fn trim(edit polynomial: Polynomial) {
  claim is_trimmed_from(polynomial, old polynomial)

  while polynomial.last() == 0 { _ = polynomial.pop() }
}
