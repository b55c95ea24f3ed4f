// A binary field, and arithmetic on single elements of it.

import ./barrett { Barrett }
import ./group_order
import ./laws/fields { is_field }
import ./laws/generators
import ./laws/ring
import ./model
import ./modulus { Modulus, Width }
import ./symbols { SymbolSize }

// The field GF(2^width). An element is a number below 2^width, whose bit i is the coefficient of
// x^i. A Field holds no tables, so it costs nothing to copy.
pub type Field {
  internal readonly modulus: Modulus,
  barrett: Barrett,

  // The smallest element whose powers reach every element but 0.
  pub readonly generator: u64,
}
  claim is_field(@modulus) and @barrett.is_for(@modulus)
  claim @generator != 0 and model.is_element(@modulus.width, @generator)
  claim if @modulus.width != 61 { model.generates(@modulus, @generator) }

Field is Equal

pub type PolynomialError = degree_out_of_range | reducible

PolynomialError is Shown {
  fn text(self) -> Text {
    match self {
      :degree_out_of_range => "the polynomial's degree must be from 1 to 64"
      :reducible => "the polynomial factors, so it doesn't define a field"
    }
  }
}

// The polynomial includes its leading term, so x^8 + x^4 + x^3 + x^2 + 1 is 0x11d. It has to be
// irreducible, but needn't be primitive.
pub fn Field.new(polynomial: i128) -> Field fails PolynomialError {
  claim (fails :degree_out_of_range) == not (2 <= polynomial < 1 << 65)
  claim succeeds == (2 <= polynomial < 1 << 65 and not model.factors(polynomial))
  claim if succeeds { result.polynomial() == polynomial }

  modulus = Modulus.of(polynomial) else fail :degree_out_of_range
  if not modulus.is_irreducible() { fail :reducible }
  Field.of_irreducible(modulus)
}

// The field of this width that has the smallest polynomial, for when any will do.
pub fn Field.of_width(width: Width) -> Field {
  claim result.width() == width
  claim every smaller in 1 << width..result.polynomial() { model.factors(i128(smaller)) }

  Field.of_irreducible(Modulus.smallest_irreducible(width))
}

fn Field.of_irreducible(modulus: Modulus) -> Field {
  proved require is_field(modulus)

  Field { modulus, barrett: Barrett.new(modulus), generator: smallest_generator(modulus) }
}

fn smallest_generator(modulus: Modulus) -> u64 {
  proved require is_field(modulus)
  claim result != 0 and model.is_element(modulus.width, result)
  claim if group_order.is_confirmed(modulus.width) { model.generates(modulus, result) }

  order = modulus.largest()
  primes = group_order.prime_factors(modulus.width)
  for candidate in 1..=order {
    if has_full_order(modulus, primes, candidate) {
      proof if group_order.is_confirmed(modulus.width) {
        group_order.primes_are_complete(modulus.width)
        generators.passing_generates(modulus, primes, candidate)
      }

      return candidate
    }
  }

  panic("every finite field has a generator")
}

// An element's order divides the group's. If it's smaller, it divides the group's over some prime.
fn has_full_order(modulus: Modulus, primes: [u64], element: u64) -> Bool {
  proved require every prime in primes { prime > 1 }
  claim result == generators.passes_test(modulus, primes, element)

  prove modulus.largest() == (1 << modulus.width) - 1 by bits
  primes.all(prime => modulus.power(element, modulus.largest() / prime) != 1)
}

// Whether the element's powers reach every element but 0. It needn't be the smallest that does.
internal fn Field.is_generator(self, element: u64) -> Bool {
  require @has(element)
  claim if @is_generated_by(element) { result }
  claim if result and @width() != 61 { @is_generated_by(element) }

  if element == 0 { return false }

  primes = group_order.prime_factors(@width())
  passes = has_full_order(@modulus, primes, element)
  proof if not passes {
    generators.failing_does_not_generate(@modulus, primes, element)
  } else if group_order.is_confirmed(@width()) {
    group_order.primes_are_complete(@width())
    generators.passing_generates(@modulus, primes, element)
  }

  passes
}

pub spec fn Field.is_generated_by(self, base: u64) -> Bool {
  base != 0 and model.is_element(@modulus.width, base) and model.generates(@modulus, base)
}

pub fn Field.polynomial(self) -> i128 { @modulus.polynomial() }

// The number of bits in an element.
pub fn Field.width(self) -> Width { @modulus.width }

// The number of bytes that an element takes in a buffer, where its low byte comes first.
pub fn Field.symbol_size(self) -> SymbolSize {
  claim result == model.symbol_bytes(@modulus.width)

  symbols.size_for(@modulus.width)
}

// Whether a buffer is a whole number of symbols, which are all elements.
pub spec fn Field.accepts(self, buffer: [u8]) -> Bool {
  model.holds_elements(@modulus.width, buffer)
}

// Whether a number is an element. The arithmetic below requires that, so ask it of outside input.
pub fn Field.has(self, number: u64) -> Bool {
  claim result == model.is_element(@modulus.width, number)

  number <= @modulus.largest()
}

// The answer of plain shift-and-XOR multiplication.
pub spec fn Field.product(self, a: u64, b: u64) -> u64 { model.product(@modulus, a, b) }

// Byte `at` of the constant times the source, by plain shift-and-XOR.
pub spec fn Field.product_byte(self, constant: u64, source: [u8], at: Int) -> u8 {
  model.product_byte(@modulus, constant, source, at)
}

// Byte `at` of the sum of each constant times its source, by plain shift-and-XOR.
pub spec fn Field.combined_byte(self, constants: [u64], sources: [[u8]], at: Int) -> u8 {
  require sources.size <= constants.size

  model.combined_byte(@modulus, constants, sources, at)
}

// Subtraction is the same as addition.
pub fn Field.add(self, a: u64, b: u64) -> u64 {
  require @has(a), @has(b)

  a ^ b
}

pub inline fn Field.multiply(self, a: u64, b: u64) -> u64 {
  require @has(a), @has(b)
  claim @has(result) and result == @product(a, b)

  @barrett.multiply(proof_only(@modulus), a, b)
}

// Returns none for 0.
pub fn Field.inverse(self, a: u64) -> u64? {
  require @has(a)
  claim if result is some(inverse) { @has(inverse) and @product(a, inverse) == 1 } else { a == 0 }

  @modulus.inverse(a)
}

// Returns none if the divisor is 0.
pub fn Field.divide(self, dividend: u64, divisor: u64) -> u64? {
  require @has(dividend), @has(divisor)
  claim if result is some(quotient) {
    @has(quotient) and @product(quotient, divisor) == dividend
  } else {
    divisor == 0
  }

  inverse = try @modulus.inverse(divisor)
  proof {
    ring.product_associates(@modulus, dividend, inverse, divisor)
    ring.product_commutes(@modulus, inverse, divisor)
    ring.times_one(@modulus, dividend)
  }

  @barrett.multiply(proof_only(@modulus), dividend, inverse)
}

// Every element to the power of 0 is 1, even 0.
pub fn Field.power(self, base: u64, exponent: u64) -> u64 {
  require @has(base)
  claim result == model.power(@modulus, base, exponent)

  @modulus.power(base, exponent)
}
