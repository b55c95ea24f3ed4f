// The laws of powers, and of squaring, which preserves sums.

import ./ring
import ../model { is_element, power, product }
import ../modulus { Modulus }

pub proof fn power_step(m: Modulus, a: u64, exponent: Int) {
  require exponent >= 0
  claim power(m, a, exponent + 1) == product(m, power(m, a, exponent), a)
}

pub proof fn exponents_add(m: Modulus, a: u64, first: Int, second: Int) {
  require first >= 0, second >= 0
  claim power(m, a, first + second) == product(m, power(m, a, first), power(m, a, second))
  decreases second

  if second > 0 {
    exponents_add(m, a, first, second - 1)
    ring.product_associates(m, power(m, a, first), power(m, a, second - 1), a)
  }
}

// Once the powers have come back to 1, they repeat.
pub proof fn powers_repeat(m: Modulus, a: u64, period: Int, exponent: Int) {
  require period > 0, exponent >= 0, power(m, a, period) == 1
  claim power(m, a, exponent) == power(m, a, exponent % period)
  decreases exponent

  if exponent >= period { powers_repeat(m, a, period, exponent - period) }
}

// An element squared `count` times.
pub spec fn squared(m: Modulus, a: u64, count: Int) -> u64 {
  opaque

  decreases count
  claim if is_element(m.width, a) { is_element(m.width, result) }
  claim if count <= 0 { result == a }

  if count <= 0 {
    a
  } else {
    product(m, squared(m, a, count - 1), squared(m, a, count - 1))
  }
}

pub proof fn squared_step(m: Modulus, a: u64, count: Int) {
  require count >= 0
  claim squared(m, a, count + 1) == product(m, squared(m, a, count), squared(m, a, count))
}

pub proof fn squared_is_power(m: Modulus, a: u64, count: Int) {
  require is_element(m.width, a), 0 <= count <= 64
  claim squared(m, a, count) == power(m, a, 1 << count)
  decreases count

  if count == 0 {
    ring.one_times(m, a)
  } else {
    squared_is_power(m, a, count - 1)
    exponents_add(m, a, 1 << (count - 1), 1 << (count - 1))
  }
}

pub proof fn square_of_sum(m: Modulus, a: u64, b: u64) {
  require is_element(m.width, a), is_element(m.width, b)
  claim product(m, a ^ b, a ^ b) == product(m, a, a) ^ product(m, b, b)

  ring.sum_times(m, a, b, a ^ b)
  ring.times_sum(m, a, a, b)
  ring.times_sum(m, b, a, b)
  ring.product_commutes(m, a, b)
}

pub proof fn square_of_product(m: Modulus, a: u64, b: u64) {
  require is_element(m.width, a), is_element(m.width, b)
  claim product(m, product(m, a, b), product(m, a, b))
    == product(m, product(m, a, a), product(m, b, b))

  ring.product_associates(m, product(m, a, b), a, b)
  ring.factors_exchange(m, a, b, a)
}
