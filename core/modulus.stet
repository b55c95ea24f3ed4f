// Arithmetic on polynomials over GF(2), modulo one that may or may not factor. Bit i of a number is
// the coefficient of x^i.

part proofs/modulus, proofs/irreducible

import ./laws/aligned { widened }
import ./laws/digits { quotient, quotient_grows }
import ./laws/fields { is_field }
import ./laws/powers
import ./laws/ring
import ./laws/roots { divides, polynomial_of, x_in }
import ./model { is_element, low_bits, raised, value_at }

// The number of bits in an element, which is the degree of the modulus.
pub type Width = Int where 1 <= it <= 64

// The leading term is left out of `tail`, so that a modulus of degree 64 fits in a word.
internal data Modulus { width: Width, tail: u64 } where tail <= u64.max_value() >> (64 - width)

// Returns none unless the polynomial's degree is from 1 to 64.
internal fn Modulus.of(polynomial: i128) -> Modulus? {
  claim (result is not none) == (2 <= polynomial < 1 << 65)
  claim if result is some(modulus) { modulus.polynomial() == polynomial }

  if polynomial < 0 { return none }
  width = try Width.of(degree(polynomial))
  Modulus { width, tail: u64(polynomial ^ (i128(1) << width)) }
}

internal fn Modulus.smallest_irreducible(width: Width) -> Modulus {
  claim result.width == width and is_field(result)
  claim every smaller in 1 << width..result.polynomial() { model.factors(i128(smaller)) }

  for tail in 0..=u64.max_value() >> (64 - width) {
    invariant every smaller in 1 << width..(1 << width) + tail { model.factors(i128(smaller)) }

    modulus = Modulus { width, tail }
    prove modulus.polynomial() == (1 << width) + tail by bits
    if modulus.is_irreducible() { return modulus }
  }

  panic("there's an irreducible polynomial of every degree")
}

internal fn Modulus.polynomial(self) -> i128 { (i128(1) << @width) | i128(@tail) }

// The largest element, which has every bit set.
internal fn Modulus.largest(self) -> u64 { u64.max_value() >> (64 - @width) }

// The number of bits in a word that an element leaves unused.
internal fn Modulus.spare(self) -> Int { 64 - @width }

// The modulus times x^spare. Elements that are shifted up as far have the same arithmetic, and its
// steps are quicker, since the width is a constant.
internal inline fn Modulus.aligned(self) -> Modulus {
  claim result == widened(self, 64)

  Modulus { width: 64, tail: @tail << @spare() }
}

internal fn Modulus.times_x(self, a: u64) -> u64 {
  claim if is_element(@width, a) { result == model.shifted(self, a) } by bits

  carry = (a >> (@width - 1)) & 1

  // At a width of 64, the shift drops the leading term, and so does the wrap.
  (a <<% 1) ^ (u64.wrap(@polynomial()) & (0 -% carry))
}

// The first 64 digits of `a` over the modulus, as a binary fraction whose first digit is the top
// bit.
internal fn Modulus.fraction(self, a: u64) -> u64 {
  proved require is_element(@width, a)
  claim result == quotient(self, a, 64)

  var digits: u64 = 0, rest = a
  for place in 0..64 {
    invariant rest == raised(self, a, place) and digits == quotient(self, a, place)

    proof quotient_grows(self, a, place)
    prove rest >> (@width - 1) == if has_bit(rest, @width - 1) { 1 } else { 0 } by bits
    digits = (digits <<% 1) | (rest >> (@width - 1))
    rest = @times_x(rest)
  }

  digits
}

// Takes a step for each bit of `b`. Masks take the place of branches, which random data would
// mispredict.
internal fn Modulus.multiply(self, a: u64, b: u64) -> u64 {
  claim if is_element(@width, a) { result == model.product(self, a, b) }

  var product: u64 = 0, shifted = a
  for bit in 0..b.bit_width() {
    invariant if is_element(@width, a) {
      shifted == raised(self, a, bit) and product == model.product(self, a, low_bits(b, bit))
    }

    proof {
      ring.product_grows(self, a, b, bit)
      ring.picked_is_masked(shifted, b, bit)
    }

    product ^= shifted & (0 -% ((b >> bit) & 1))
    shifted = @times_x(shifted)
  }

  prove low_bits(b, b.bit_width()) == b by bits
  product
}

internal fn Modulus.power(self, base: u64, exponent: u64) -> u64 {
  claim result == model.power(self, base, exponent)

  var product: u64 = 1
  for bit in reverse 0..exponent.bit_width() {
    invariant product == model.power(self, base, top_bits(exponent, bit))

    proof exponent_doubles(self, base, exponent, bit)
    product = @multiply(product, product)
    if (exponent >> bit) & 1 == 1 { product = @multiply(product, base) }
  }

  product
}

// Euclid's algorithm. Returns none if `a` shares a factor with the modulus, as 0 does.
internal fn Modulus.inverse(self, a: u64) -> u64? {
  require a <= @largest()
  claim if result is some(inverse) {
    is_element(@width, inverse) and model.product(self, a, inverse) == 1
  }

  claim if result is none { a == 0 or model.factors(polynomial_of(self)) }
  claim never panics
  claim terminates

  if a <= 1 {
    return if a == 1 { 1 } else { none }
  }

  // Each remainder is `a` times its cofactor. The first step cancels the modulus's leading term,
  // and after that everything fits in a word.
  first_shift = @width + 1 - a.bit_width()
  proof euclid_starts(self, a)
  var remainder = u64.wrap(@polynomial()) ^ (a <<% first_shift), cofactor = u64(1) << first_shift
  var other = a, other_cofactor: u64 = 1
  while remainder > 1 {
    decreases remainder.bit_width() + other.bit_width()
    invariant other > 1 and is_on_track(self, a, remainder, cofactor, other, other_cofactor)

    // Masks take the place of a branch here too.
    gap = (remainder.bit_width() - other.bit_width()).abs()
    swapped = (cofactor ^ other_cofactor) & (0 -% u64(remainder < other))
    spec (smaller_cofactor, larger_cofactor) = if remainder < other {
      (cofactor, other_cofactor)
    } else {
      (other_cofactor, cofactor)
    }

    proof masks_swap(remainder, cofactor, other, other_cofactor)
    (remainder, other) = (max(remainder, other), min(remainder, other))
    other_cofactor ^= swapped
    prove other_cofactor == smaller_cofactor
      and is_on_track(self, a, remainder, larger_cofactor, other, other_cofactor)
    proof euclid_steps(self, a, remainder, larger_cofactor, other, other_cofactor, gap)
    remainder ^= other << gap
    proof ring.sums_associate(cofactor, swapped, other_cofactor <<% gap)
    cofactor ^= swapped ^ (other_cofactor << gap)
  }

  proof euclid_ends(self, a, remainder, cofactor, other, other_cofactor)
  if remainder == 1 { cofactor } else { none }
}

// Ben-Or's test. x^(2^d) + x is a multiple of every irreducible polynomial of degree d, and a
// polynomial that factors has a factor of at most half its degree.
internal fn Modulus.is_irreducible(self) -> Bool {
  claim result == is_field(self)

  x = @times_x(1)
  var squared = x
  for done in 0..@width / 2 {
    invariant squared == powers.squared(self, x_in(self), done) and has_passed(self, done)

    squared = @multiply(squared, squared)
    inverse = @inverse(squared ^ x)
    proof round_decides(self, done + 1, inverse)
    if inverse is none { return false }
  }

  proof passing_rules_out_factors(self)
  true
}

// The degree of 0 is -1.
fn degree(polynomial: i128) -> Int {
  require polynomial >= 0
  claim -1 <= result < 127
  claim if polynomial == 0 { result == -1 } else { result >= 0 and polynomial >> result == 1 }

  high = u64(polynomial >> 64)
  if high == 0 { u64(polynomial).bit_width() - 1 } else { high.bit_width() + 63 }
}
