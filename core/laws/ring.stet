// The laws of shift-and-XOR multiplication. They hold whether or not the modulus factors.

import ../model { is_element, low_bits, picked, product, raised, shifted }
import ../modulus { Modulus, Width }

pub proof fn sums_regroup(a: u64, b: u64, c: u64, d: u64) {
  claim (a ^ b) ^ (c ^ d) == (a ^ c) ^ (b ^ d) by bits
}

pub proof fn sums_associate(a: u64, b: u64, c: u64) {
  claim (a ^ b) ^ c == a ^ (b ^ c), (a ^ b) ^ c == (a ^ c) ^ b by bits
}

pub proof fn sum_is_zero(a: u64, b: u64) { claim (a ^ b == 0) == (a == b) by bits }

pub proof fn sum_is_element(width: Width, a: u64, b: u64) {
  require is_element(width, a), is_element(width, b)
  claim is_element(width, a ^ b) by bits
}

pub proof fn element_has_no_more_bits(width: Width, a: u64) {
  claim (low_bits(a, width) == a) == is_element(width, a) by bits
}

pub proof fn picked_is(term: u64, number: u64, bit: Int) {
  claim picked(term, number, bit) == if has_bit(number, bit) { term } else { 0 }
}

pub proof fn picked_is_masked(term: u64, number: u64, bit: Int) {
  require 0 <= bit < 64
  claim picked(term, number, bit) == term & (0 -% ((number >> bit) & 1)) by bits
}

pub proof fn picked_from_sum(term: u64, a: u64, b: u64, bit: Int) {
  claim picked(term, a ^ b, bit) == picked(term, a, bit) ^ picked(term, b, bit) by bits
}

pub proof fn picked_sum(a: u64, b: u64, number: u64, bit: Int) {
  claim picked(a ^ b, number, bit) == picked(a, number, bit) ^ picked(b, number, bit) by bits
}

pub proof fn shifted_is(m: Modulus, a: u64) {
  claim shifted(m, a) == low_bits(a <<% 1, m.width) ^ picked(m.tail, a, m.width - 1)
}

pub proof fn shifted_sum(m: Modulus, a: u64, b: u64) {
  claim shifted(m, a ^ b) == shifted(m, a) ^ shifted(m, b) by bits
}

pub proof fn raised_step(m: Modulus, a: u64, count: Int) {
  require count >= 0
  claim raised(m, a, count + 1) == shifted(m, raised(m, a, count))
}

pub proof fn raised_sum(m: Modulus, a: u64, b: u64, count: Int) {
  claim raised(m, a ^ b, count) == raised(m, a, count) ^ raised(m, b, count)
  decreases count

  if count > 0 {
    raised_sum(m, a, b, count - 1)
    shifted_sum(m, raised(m, a, count - 1), raised(m, b, count - 1))
  }
}

pub proof fn raised_twice(m: Modulus, a: u64, first: Int, second: Int) {
  require first >= 0, second >= 0
  claim raised(m, raised(m, a, first), second) == raised(m, a, first + second)
  decreases second

  if second > 0 { raised_twice(m, a, first, second - 1) }
}

pub proof fn product_step(m: Modulus, a: u64, b: u64) {
  claim product(m, a, b) == shifted(m, product(m, a, b >> 1)) ^ picked(a, b, 0)
}

pub proof fn times_one(m: Modulus, a: u64) { claim product(m, a, 1) == a }

pub proof fn sum_times(m: Modulus, a: u64, b: u64, c: u64) {
  claim product(m, a ^ b, c) == product(m, a, c) ^ product(m, b, c)
  decreases c

  if c != 0 {
    (left, right) = (product(m, a, c >> 1), product(m, b, c >> 1))
    sum_times(m, a, b, c >> 1)
    shifted_sum(m, left, right)
    picked_sum(a, b, c, 0)
    sums_regroup(shifted(m, left), shifted(m, right), picked(a, c, 0), picked(b, c, 0))
  }
}

pub proof fn times_sum(m: Modulus, a: u64, b: u64, c: u64) {
  claim product(m, a, b ^ c) == product(m, a, b) ^ product(m, a, c)
  decreases b

  if b != 0 {
    (left, right) = (product(m, a, b >> 1), product(m, a, c >> 1))
    times_sum(m, a, b >> 1, c >> 1)
    prove (b ^ c) >> 1 == (b >> 1) ^ (c >> 1) by bits
    product_step(m, a, b)
    shifted_sum(m, left, right)
    picked_from_sum(a, b, c, 0)
    sums_regroup(shifted(m, left), shifted(m, right), picked(a, b, 0), picked(a, c, 0))
  }
}

pub proof fn shifted_times(m: Modulus, a: u64, b: u64) {
  claim product(m, shifted(m, a), b) == shifted(m, product(m, a, b))
  decreases b

  if b != 0 {
    shifted_times(m, a, b >> 1)
    product_step(m, a, b)
    shifted_sum(m, shifted(m, product(m, a, b >> 1)), picked(a, b, 0))
  }
}

pub proof fn raised_times(m: Modulus, a: u64, b: u64, count: Int) {
  claim product(m, raised(m, a, count), b) == raised(m, product(m, a, b), count)
  decreases count

  if count > 0 {
    raised_times(m, a, b, count - 1)
    shifted_times(m, raised(m, a, count - 1), b)
  }
}

// Moving the second factor up, without losing a bit, multiplies the product by a power of x.
pub proof fn times_moved(m: Modulus, a: u64, b: u64, count: Int) {
  require 0 <= count < 64, (b <<% count) >> count == b
  claim product(m, a, b <<% count) == raised(m, product(m, a, b), count)
  decreases count

  if count > 0 {
    prove (b <<% count) >> 1 == b <<% (count - 1) and not has_bit(b <<% count, 0) by bits
    times_moved(m, a, b, count - 1)
    product_step(m, a, b <<% count)
    raised_step(m, product(m, a, b), count - 1)
    prove picked(a, b <<% count, 0) == 0
  }
}

pub proof fn times_unit(m: Modulus, a: u64, bit: Int) {
  require 0 <= bit < 64
  claim product(m, a, u64(1) <<% bit) == raised(m, a, bit)

  times_moved(m, a, 1, bit)
  times_one(m, a)
}

pub proof fn product_splits(m: Modulus, a: u64, b: u64, count: Int) {
  require 0 <= count < 64
  claim product(m, a, b)
    == raised(m, product(m, a, b >> count), count) ^ product(m, a, low_bits(b, count))

  prove ((b >> count) <<% count) ^ low_bits(b, count) == b by bits

  times_moved(m, a, b >> count, count)
  times_sum(m, a, (b >> count) <<% count, low_bits(b, count))
}

pub proof fn low_bits_grow(number: u64, bit: Int) {
  require 0 <= bit < 64
  claim low_bits(number, bit + 1)
    == low_bits(number, bit) ^ picked(u64(1) <<% bit, number, bit) by bits
}

pub proof fn product_grows(m: Modulus, a: u64, b: u64, bit: Int) {
  require 0 <= bit < 64
  claim product(m, a, low_bits(b, bit + 1))
    == product(m, a, low_bits(b, bit)) ^ picked(raised(m, a, bit), b, bit)

  low_bits_grow(b, bit)
  times_sum(m, a, low_bits(b, bit), picked(u64(1) <<% bit, b, bit))
  times_unit(m, a, bit)
}

pub proof fn element_is_rebuilt(m: Modulus, a: u64) {
  require is_element(m.width, a)
  claim shifted(m, a >> 1) ^ picked(1, a, 0) == a by bits
}

// Nothing is reduced until a bit is shifted out.
pub proof fn raised_within_width(m: Modulus, a: u64, count: Int) {
  require 0 <= count < 64, a.bit_width() + count <= m.width
  claim raised(m, a, count) == a <<% count
  decreases count

  if count > 0 {
    raised_within_width(m, a, count - 1)
    raised_step(m, a, count - 1)
    moving_has_room(m.width, a, count)
    shifted_is(m, a <<% (count - 1))
    prove picked(m.tail, a <<% (count - 1), m.width - 1) == 0
  }
}

proof fn moving_has_room(width: Width, a: u64, count: Int) {
  require 1 <= count < 64, a.bit_width() + count <= width
  claim not has_bit(a <<% (count - 1), width - 1) by bits
  claim low_bits((a <<% (count - 1)) <<% 1, width) == a <<% count by bits
}

pub proof fn one_times(m: Modulus, a: u64) {
  require is_element(m.width, a)
  claim product(m, 1, a) == a
  decreases a

  if a != 0 {
    one_times(m, a >> 1)
    element_is_rebuilt(m, a)
  }
}

pub proof fn product_commutes(m: Modulus, a: u64, b: u64) {
  require is_element(m.width, a), is_element(m.width, b)
  claim product(m, a, b) == product(m, b, a)
  decreases b

  if b != 0 {
    product_commutes(m, a, b >> 1)
    product_step(m, a, b)
    element_is_rebuilt(m, b)
    sum_times(m, shifted(m, b >> 1), picked(1, b, 0), a)
    shifted_times(m, b >> 1, a)
    one_times(m, a)
  }
}

pub proof fn times_raised(m: Modulus, a: u64, b: u64, count: Int) {
  require is_element(m.width, a), is_element(m.width, b)
  claim product(m, a, raised(m, b, count)) == product(m, raised(m, a, count), b)

  product_commutes(m, a, b)
  raised_times(m, b, a, count)
}

pub proof fn factors_exchange(m: Modulus, a: u64, b: u64, c: u64) {
  claim product(m, product(m, a, b), c) == product(m, product(m, a, c), b)
  decreases c

  if c != 0 {
    factors_exchange(m, a, b, c >> 1)
    product_step(m, product(m, a, b), c)
    sum_times(m, shifted(m, product(m, a, c >> 1)), picked(a, c, 0), b)
    shifted_times(m, product(m, a, c >> 1), b)
  }
}

pub proof fn product_associates(m: Modulus, a: u64, b: u64, c: u64) {
  require is_element(m.width, a), is_element(m.width, b)
  claim product(m, product(m, a, b), c) == product(m, a, product(m, b, c))

  product_commutes(m, a, b)
  factors_exchange(m, b, a, c)
}

pub proof fn inverse_undoes(m: Modulus, a: u64, b: u64, value: u64) {
  require is_element(m.width, a),
    is_element(m.width, b),
    is_element(m.width, value),
    product(m, a, b) == 1
  claim product(m, a, product(m, b, value)) == value

  product_associates(m, a, b, value)
  one_times(m, value)
}

// The bits that are shifted out of an element each stand for a multiple of the tail.
pub proof fn overflow_is_reduced(m: Modulus, a: u64, count: Int) {
  require is_element(m.width, a), 1 <= count <= m.width, count < 64
  claim raised(m, a, count)
    == low_bits(a <<% count, m.width) ^ product(m, m.tail, a >> (m.width - count))
  decreases count

  overflow = a >> (m.width - count)
  kept = low_bits(a <<% (count - 1), m.width)
  raised_step(m, a, count - 1)
  product_step(m, m.tail, overflow)
  kept_bits_shift(m, a, count)
  if count == 1 {
    prove overflow >> 1 == 0 and kept == a by bits
  } else {
    prove overflow >> 1 == a >> (m.width - (count - 1)) by bits
    overflow_is_reduced(m, a, count - 1)
    shifted_sum(m, kept, product(m, m.tail, overflow >> 1))
    sums_associate(
      low_bits(a <<% count, m.width),
      picked(m.tail, overflow, 0),
      shifted(m, product(m, m.tail, overflow >> 1)),
    )
  }
}

proof fn kept_bits_shift(m: Modulus, a: u64, count: Int) {
  require 1 <= count <= m.width, count < 64
  claim shifted(m, low_bits(a <<% (count - 1), m.width))
    == low_bits(a <<% count, m.width) ^ picked(m.tail, a >> (m.width - count), 0)

  kept = low_bits(a <<% (count - 1), m.width)
  prove has_bit(kept, m.width - 1) == has_bit(a >> (m.width - count), 0) by bits
  prove low_bits(kept <<% 1, m.width) == low_bits(a <<% count, m.width) by bits
}
