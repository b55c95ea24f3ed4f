// Why Ben-Or's test is right.

part of modulus

// Whether x squared up to `rounds` times is never x, modulo any divisor of this modulus.
spec fn has_passed(m: Modulus, rounds: Int) -> Bool {
  every round in 1..rounds + 1 { has_passed_round(m, round) }
}

spec fn has_passed_round(m: Modulus, round: Int) -> Bool {
  opaque

  every divisor: Modulus {
    if divides(divisor, polynomial_of(m)) {
      powers.squared(divisor, x_in(divisor), round) != x_in(divisor)
    }
  }
}

proof fn round_decides(m: Modulus, round: Int, inverse: u64?) {
  spec (x, squared) = (x_in(m), powers.squared(m, x_in(m), round))

  require 1 <= round < m.width
  require if inverse is some(b) {
    model.product(m, squared ^ x, b) == 1
  } else {
    squared ^ x == 0 or not is_field(m)
  }

  claim if inverse is none { not is_field(m) } else { has_passed_round(m, round) }

  ring.sum_is_element(m.width, squared, x)
  if is_field(m) { fields.x_is_not_early(m, round) }
  if inverse is some(b) {
    prove every divisor: Modulus {
      if divides(divisor, polynomial_of(m)) {
        powers.squared(divisor, x_in(divisor), round) != x_in(divisor)
      }
    } by {
      if divides(divisor, polynomial_of(m)) {
        root = x_in(divisor)
        roots.value_of_bit(divisor, root, 1)
        roots.value_after_shift(m, divisor, root, 1)
        ring.one_times(divisor, root)
        roots.value_of_squared(m, divisor, root, x, round)
        roots.value_of_sum(divisor, root, squared, x)
        roots.value_of_product(m, divisor, root, squared ^ x, b)
      }
    }
  }
}

// The other half of `remainder`'s long division.
spec fn cofactor_of(dividend: i128, divisor: Modulus) -> u64 {
  opaque

  decreases dividend
  claim if dividend <= 0 { result == 0 }

  if dividend <= 0 { return 0 }
  rest = value_at(divisor, x_in(divisor), dividend >> 1)
  (cofactor_of(dividend >> 1, divisor) <<% 1) | if has_bit(rest, divisor.width - 1) { 1 } else { 0 }
}

proof fn cofactor_has_degree(dividend: i128, divisor: Modulus, degree: Int) {
  require 0 <= degree <= 64, 1 << degree <= dividend < 2 << degree
  claim cofactor_of(dividend, divisor).bit_width() == max(degree + 1 - divisor.width, 0)
  decreases degree

  (half, higher) = (u64(dividend >> 1), cofactor_of(dividend >> 1, divisor))
  prove half.bit_width() == degree by bits
  if degree > 0 { cofactor_has_degree(dividend >> 1, divisor, degree - 1) }
  if degree <= divisor.width {
    element_width(divisor.width, half)
    roots.value_at_x(divisor, half)
    prove has_bit(half, divisor.width - 1) == (degree == divisor.width) by bits
  }

  is_set = has_bit(value_at(divisor, x_in(divisor), dividend >> 1), divisor.width - 1)
  bit_is_pushed(higher, is_set)
}

proof fn bit_is_pushed(higher: u64, is_set: Bool) {
  spec pushed = (higher <<% 1) | if is_set { u64(1) } else { 0 }

  require higher.bit_width() < 64

  claim pushed.bit_width()
    == (if higher == 0 and not is_set { 0 } else { higher.bit_width() + 1 }) by bits
  claim pushed >> 1 == higher, pushed & 1 == if is_set { 1 } else { 0 } by bits
}

// The dividend is the cofactor times the divisor, plus the remainder, at any point of any ring.
proof fn division_adds_up(dividend: i128, divisor: Modulus, degree: Int, m: Modulus, point: u64) {
  spec of_divisor = value_at(m, point, polynomial_of(divisor))

  require -1 <= degree <= 64,
    if degree < 0 { dividend == 0 } else { 1 << degree <= dividend < 2 << degree }

  claim value_at(m, point, dividend)
    == model.product(m, value_at(m, point, cofactor_of(dividend, divisor)), of_divisor)
      ^ value_at(m, point, value_at(divisor, x_in(divisor), dividend))

  decreases degree + 1

  if degree >= 0 {
    (higher, rest, bit) = (
      cofactor_of(dividend >> 1, divisor),
      value_at(divisor, x_in(divisor), dividend >> 1),
      u64(dividend & 1),
    )
    is_set = has_bit(rest, divisor.width - 1)
    (of_higher, of_rest) = (value_at(m, point, higher), value_at(m, point, rest))
    added = if is_set { of_divisor } else { 0 }
    division_adds_up(dividend >> 1, divisor, degree - 1, m, point)
    if degree > 0 { cofactor_has_degree(dividend >> 1, divisor, degree - 1) }
    bit_is_pushed(higher, is_set)
    (moved_multiple, moved_rest) = (
      model.product(m, model.product(m, of_higher, of_divisor), point),
      model.product(m, of_rest, point),
    )
    prove model.product(m, value_at(m, point, cofactor_of(dividend, divisor)), of_divisor)
        == moved_multiple ^ added by {
      multiple_grows(m, point, cofactor_of(dividend, divisor), of_divisor)
    }

    prove value_at(m, point, value_at(divisor, x_in(divisor), dividend))
        == (moved_rest ^ added) ^ bit by {
      roots.times_x(divisor, rest)
      roots.value_of_sum(m, point, model.shifted(divisor, rest), bit)
      roots.value_of_bit(m, point, bit)
      roots.value_after_shift(divisor, m, point, rest)
    }

    ring.sum_times(m, model.product(m, of_higher, of_divisor), of_rest, point)
    added_cancels(moved_multiple, moved_rest, added, bit)
  }
}

proof fn multiple_grows(m: Modulus, point: u64, a: u64, b: u64) {
  spec higher = model.product(m, value_at(m, point, i128(a >> 1)), b)

  require is_element(m.width, b)

  claim model.product(m, value_at(m, point, a), b)
    == model.product(m, higher, point) ^ if a & 1 == 1 { b } else { 0 }

  rest = value_at(m, point, i128(a >> 1))
  roots.word_step(m, point, a)
  ring.sum_times(m, model.product(m, rest, point), a & 1, b)
  ring.one_times(m, b)
  ring.factors_exchange(m, rest, point, b)
}

proof fn added_cancels(a: u64, b: u64, added: u64, c: u64) {
  claim (a ^ b) ^ c == (a ^ added) ^ ((b ^ added) ^ c) by bits
}

// A divisor either has a smaller one, or is the modulus of a field in which x comes back too soon.
proof fn passing_rules_out(m: Modulus, divisor: Modulus) {
  require has_passed(m, m.width / 2), divisor.width < m.width
  claim not divides(divisor, polynomial_of(m))
  decreases divisor.width

  if divides(divisor, polynomial_of(m)) {
    if divisor.width > m.width / 2 {
      cofactor = cofactor_of(polynomial_of(m), divisor)
      cofactor_has_degree(polynomial_of(m), divisor, m.width)
      other = as_modulus(cofactor)
      roots.modulus_divides_itself(other)
      division_adds_up(polynomial_of(m), divisor, m.width, other, x_in(other))
      passing_rules_out(m, other)
    } else {
      prove every smaller: Modulus {
        smaller.width >= divisor.width or not divides(smaller, polynomial_of(divisor))
      } by {
        if smaller.width < divisor.width and divides(smaller, polynomial_of(divisor)) {
          roots.value_of_remainder(divisor, smaller, x_in(smaller), polynomial_of(m))
          passing_rules_out(m, smaller)
        }
      }

      no_divisor_means_field(divisor)
      fields.x_comes_back_at_width(divisor)
      prove has_passed_round(m, divisor.width)
    }
  }
}

proof fn no_divisor_means_field(m: Modulus) {
  require every divisor: Modulus {
    divisor.width >= m.width or not divides(divisor, polynomial_of(m))
  }

  claim is_field(m)

  prove every divisor: Modulus {
    polynomial_of(m) >> divisor.width <= 1 or model.remainder(polynomial_of(m), divisor) != 0
  } by {
    roots.remainder_is_value(divisor, polynomial_of(m))
    prove (polynomial_of(m) >> divisor.width > 1) == (divisor.width < m.width) by bits
  }
}

proof fn passing_rules_out_factors(m: Modulus) {
  require has_passed(m, m.width / 2)
  claim is_field(m)

  prove every divisor: Modulus {
    divisor.width >= m.width or not divides(divisor, polynomial_of(m))
  } by {
    if divisor.width < m.width { passing_rules_out(m, divisor) }
  }

  no_divisor_means_field(m)
}
