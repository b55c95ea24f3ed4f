// An element can be moved to the top of a wider word, if the modulus is moved as far.

import ../model { is_element, picked, product, raised, shifted }
import ../modulus { Modulus, Width }

// The modulus times the power of x that makes it this wide.
pub spec fn widened(m: Modulus, width: Width) -> Modulus {
  opaque

  require m.width <= width
  claim result.width == width, result.tail == m.tail <<% (width - m.width)

  proof moving_keeps_bits(m.width, width, m.tail)

  Modulus { width, tail: m.tail <<% (width - m.width) }
}

pub proof fn moving_keeps_bits(narrow: Width, wide: Width, a: u64) {
  require narrow <= wide, is_element(narrow, a)
  claim (a <<% (wide - narrow)) >> (wide - narrow) == a by bits
  claim is_element(wide, a <<% (wide - narrow)) by bits
}

pub proof fn moved_sum(a: u64, b: u64, count: Int) {
  require 0 <= count < 64
  claim (a ^ b) <<% count == (a <<% count) ^ (b <<% count) by bits
  claim (a ^ b) >> count == (a >> count) ^ (b >> count) by bits
}

pub proof fn shifted_when_widened(m: Modulus, width: Width, a: u64) {
  require m.width <= width
  claim shifted(widened(m, width), a <<% (width - m.width)) == shifted(m, a) <<% (width - m.width)

  gap = width - m.width
  prove has_bit(a <<% gap, width - 1) == has_bit(a, m.width - 1) by bits
  prove model.low_bits((a <<% gap) <<% 1, width) == model.low_bits(a <<% 1, m.width) <<% gap by bits
  prove picked(m.tail <<% gap, a <<% gap, width - 1) == picked(m.tail, a, m.width - 1) <<% gap
  moved_sum(model.low_bits(a <<% 1, m.width), picked(m.tail, a, m.width - 1), gap)
}

pub proof fn raised_when_widened(m: Modulus, width: Width, a: u64, count: Int) {
  require m.width <= width
  claim raised(widened(m, width), a <<% (width - m.width), count)
    == raised(m, a, count) <<% (width - m.width)
  decreases count

  if count > 0 {
    raised_when_widened(m, width, a, count - 1)
    shifted_when_widened(m, width, raised(m, a, count - 1))
  }
}

pub proof fn product_when_widened(m: Modulus, width: Width, a: u64, b: u64) {
  require m.width <= width
  claim product(widened(m, width), a <<% (width - m.width), b)
    == product(m, a, b) <<% (width - m.width)
  decreases b

  gap = width - m.width
  if b != 0 {
    product_when_widened(m, width, a, b >> 1)
    shifted_when_widened(m, width, product(m, a, b >> 1))
    moved_sum(shifted(m, product(m, a, b >> 1)), picked(a, b, 0), gap)
    prove picked(a <<% gap, b, 0) == picked(a, b, 0) <<% gap
  }
}
