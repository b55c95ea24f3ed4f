part of modulus

spec fn top_bits(number: u64, first: Int) -> u64 {
  if 0 <= first < 64 { number >> first } else { 0 }
}

proof fn exponent_doubles(m: Modulus, base: u64, exponent: u64, bit: Int) {
  spec done = model.power(m, base, top_bits(exponent, bit + 1))
  spec square = model.product(m, done, done)

  require 0 <= bit < 64

  claim model.power(m, base, top_bits(exponent, bit))
    == if (exponent >> bit) & 1 == 1 { model.product(m, square, base) } else { square }

  half = top_bits(exponent, bit + 1)
  prove top_bits(exponent, bit) == 2 * half + ((exponent >> bit) & 1) by bits
  powers.exponents_add(m, base, half, half)
}

// Whether whatever divides both of these also divides the modulus.
spec fn hold_its_divisors(m: Modulus, a: u64, b: u64) -> Bool {
  opaque

  every divisor: Modulus {
    if divides(divisor, a) and divides(divisor, b) { divides(divisor, polynomial_of(m)) }
  }
}

// What's true of Euclid's two remainders and their cofactors, in either order.
spec fn is_on_track(
  m: Modulus,
  a: u64,
  first: u64,
  of_first: u64,
  second: u64,
  of_second: u64,
) -> Bool {
  first == model.product(m, a, of_first)
    and second == model.product(m, a, of_second)
    and first.bit_width() <= m.width
    and second.bit_width() <= m.width
    and of_first.bit_width() + second.bit_width() <= m.width + 2
    and of_second.bit_width() + first.bit_width() <= m.width + 2
    and hold_its_divisors(m, first, second)
    and hold_its_divisors(m, second, first)
}

proof fn masks_swap(first: u64, of_first: u64, second: u64, of_second: u64) {
  spec swapped = (of_first ^ of_second) & (0 -% u64(first < second))
  claim of_second ^ swapped == (if first < second { of_first } else { of_second }) by bits
  claim of_first ^ swapped == (if first < second { of_second } else { of_first }) by bits
  claim if first < second {
    first.bit_width() <= second.bit_width()
  } else {
    first.bit_width() >= second.bit_width()
  } by bits
}

proof fn leading_term_cancels(m: Modulus, top: u64) {
  require top.bit_width() == m.width
  claim is_element(m.width, top), has_bit(top, m.width - 1) by bits
  claim u64.wrap(polynomial_of(m)) ^ (top <<% 1) == model.shifted(m, top) by bits
}

internal proof fn element_width(width: Width, a: u64) {
  claim is_element(width, a) == (a.bit_width() <= width) by bits
  claim (a > 1) == (a.bit_width() >= 2) by bits
}

proof fn euclid_starts(m: Modulus, a: u64) {
  spec shift = m.width + 1 - a.bit_width()

  require a > 1, is_element(m.width, a)

  claim 1 <= shift < 64
  claim is_on_track(m, a, u64.wrap(polynomial_of(m)) ^ (a <<% shift), u64(1) <<% shift, a, 1)

  top = a <<% (shift - 1)
  moved_width(a, shift - 1)
  moved_width(1, shift)
  leading_term_cancels(m, top)
  prove a <<% shift == top <<% 1 by bits
  rest = model.shifted(m, top)
  element_width(m.width, rest)
  ring.times_one(m, a)
  ring.times_unit(m, a, shift)
  ring.raised_within_width(m, a, shift - 1)
  ring.raised_step(m, a, shift - 1)
  prove every divisor: Modulus {
    if divides(divisor, rest) and divides(divisor, a) { divides(divisor, polynomial_of(m)) }
  } by {
    if divides(divisor, a) {
      roots.moved_keeps_root(divisor, x_in(divisor), a, shift - 1)
      roots.value_after_shift(m, divisor, x_in(divisor), top)
    }
  }
}

proof fn moved_width(a: u64, gap: Int) {
  require 0 <= gap < 64, a.bit_width() + gap <= 64
  claim (a <<% gap) >> gap == a, a <<% gap == a << gap by bits
  claim a == 0 or (a <<% gap).bit_width() == a.bit_width() + gap by bits
}

proof fn width_of_sum(a: u64, b: u64) {
  claim (a ^ b).bit_width() <= max(a.bit_width(), b.bit_width()) by bits
  claim if a != 0 and a.bit_width() == b.bit_width() { (a ^ b).bit_width() < a.bit_width() } by bits
}

proof fn euclid_steps(
  m: Modulus,
  a: u64,
  larger: u64,
  of_larger: u64,
  smaller: u64,
  of_smaller: u64,
  gap: Int,
) {
  require smaller > 1, gap >= 0, gap == larger.bit_width() - smaller.bit_width()
  require is_on_track(m, a, larger, of_larger, smaller, of_smaller)
  claim gap < 64, smaller << gap == smaller <<% gap, of_smaller << gap == of_smaller <<% gap
  claim (larger ^ (smaller <<% gap)).bit_width() < larger.bit_width()
  claim is_on_track(
    m,
    a,
    larger ^ (smaller <<% gap),
    of_larger ^ (of_smaller <<% gap),
    smaller,
    of_smaller,
  )

  rest = larger ^ (smaller <<% gap)
  moved_width(smaller, gap)
  moved_width(of_smaller, gap)
  width_of_sum(larger, smaller <<% gap)
  width_of_sum(of_larger, of_smaller <<% gap)
  ring.times_sum(m, a, of_larger, of_smaller <<% gap)
  ring.times_moved(m, a, of_smaller, gap)
  ring.raised_within_width(m, smaller, gap)
  prove every divisor: Modulus {
    if divides(divisor, rest) and divides(divisor, smaller) { divides(divisor, larger) }
  } by {
    if divides(divisor, smaller) {
      roots.moved_keeps_root(divisor, x_in(divisor), smaller, gap)
      roots.value_of_sum(divisor, x_in(divisor), larger, smaller <<% gap)
    }
  }
}

// The modulus whose terms are this number's bits.
internal spec fn as_modulus(terms: u64) -> Modulus {
  opaque

  require terms > 1
  claim result.width == terms.bit_width() - 1, polynomial_of(result) == terms

  width = terms.bit_width() - 1
  prove 1 <= width < 64 by bits
  prove low_bits(terms, width) <= u64.max_value() >> (64 - width) by bits
  prove (i128(1) << width) | i128(low_bits(terms, width)) == terms by bits
  Modulus { width, tail: low_bits(terms, width) }
}

proof fn euclid_ends(m: Modulus, a: u64, last: u64, of_last: u64, other: u64, of_other: u64) {
  require other > 1, is_on_track(m, a, last, of_last, other, of_other)
  claim is_element(m.width, of_last)
  claim if last == 0 { model.factors(polynomial_of(m)) }

  if last == 0 {
    roots.modulus_divides_itself(as_modulus(other))
    divisor_is_factor(as_modulus(other), m)
  }
}

internal proof fn divisor_is_factor(divisor: Modulus, m: Modulus) {
  require divisor.width < m.width, divides(divisor, polynomial_of(m))
  claim model.factors(polynomial_of(m))

  roots.remainder_is_value(divisor, polynomial_of(m))
}
