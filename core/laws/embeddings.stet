// Maps from one field into another that preserve products as well as sums.

import ./fields { is_field }
import ./linear { all_fit, column_sum, image, undoes }
import ./powers
import ./ring
import ./roots { is_root, x_in }
import ../model { is_element, low_bits, picked, power, product, value_at }
import ../modulus { Modulus }

pub spec fn is_embedding(inner: Modulus, outer: Modulus, columns: [u64]) -> Bool {
  columns.size == inner.width
    and all_fit(outer.width, columns)
    and image(columns, 1) == 1
    and preserves_products(inner, outer, columns)
}

pub spec fn preserves_products(inner: Modulus, outer: Modulus, columns: [u64]) -> Bool {
  opaque

  every a: u64 {
    every b: u64 {
      if is_element(inner.width, a) and is_element(inner.width, b) {
        image(columns, product(inner, a, b)) == product(outer, image(columns, a), image(columns, b))
      }
    }
  }
}

pub proof fn product_is_preserved(inner: Modulus, outer: Modulus, columns: [u64], a: u64, b: u64) {
  require is_embedding(inner, outer, columns),
    is_element(inner.width, a),
    is_element(inner.width, b)
  claim image(columns, product(inner, a, b)) == product(outer, image(columns, a), image(columns, b))
}

proof fn value_of_unit(m: Modulus, point: u64, bit: Int) {
  require 0 <= bit < 64
  claim value_at(m, point, i128(u64(1) <<% bit)) == power(m, point, bit)
  decreases bit

  roots.word_step(m, point, u64(1) <<% bit)
  if bit > 0 {
    prove (u64(1) <<% bit) >> 1 == u64(1) <<% (bit - 1) and (u64(1) <<% bit) & 1 == 0 by bits
    value_of_unit(m, point, bit - 1)
    powers.power_step(m, point, bit - 1)
  }
}

proof fn powers_give_value(m: Modulus, point: u64, columns: [u64], count: Int, a: u64) {
  require 0 <= count <= min(columns.size, 64),
    every bit in 0..count { columns[bit] == power(m, point, bit) }
  claim column_sum(columns, count, a) == value_at(m, point, low_bits(a, count))
  decreases count

  if count > 0 {
    bit = count - 1
    powers_give_value(m, point, columns, bit, a)
    linear.column_sum_grows(columns, bit, a)
    ring.low_bits_grow(a, bit)
    roots.value_of_sum(m, point, low_bits(a, bit), picked(u64(1) <<% bit, a, bit))
    value_of_unit(m, point, bit)
  }
}

pub proof fn root_embeds(inner: Modulus, outer: Modulus, root: u64, columns: [u64]) {
  require is_root(inner, outer, root), columns.size == inner.width
  require every bit in 0..inner.width { columns[bit] == power(outer, root, bit) }
  claim is_embedding(inner, outer, columns), image(columns, x_in(inner)) == root

  roots.value_of_x(inner, outer, root)
  linear.unit_picks_column(columns, columns.size, 0)
  prove every a: u64 {
    if is_element(inner.width, a) { image(columns, a) == value_at(outer, root, a) }
  } by {
    powers_give_value(outer, root, columns, inner.width, a)
    ring.element_has_no_more_bits(inner.width, a)
  }

  prove every a: u64 {
    every b: u64 {
      if is_element(inner.width, a) and is_element(inner.width, b) {
        image(columns, product(inner, a, b)) == product(outer, image(columns, a), image(columns, b))
      }
    }
  } by {
    if is_element(inner.width, a) { roots.value_of_product(inner, outer, root, a, b) }
  }
}

// The difference of two elements has an inverse, so its image can't be 0.
pub proof fn embedding_loses_nothing(
  inner: Modulus,
  outer: Modulus,
  columns: [u64],
  a: u64,
  b: u64,
) {
  require is_field(inner), is_embedding(inner, outer, columns)
  require is_element(inner.width, a),
    is_element(inner.width, b),
    image(columns, a) == image(columns, b)
  claim a == b

  ring.sum_is_element(inner.width, a, b)
  ring.sum_is_zero(a, b)
  linear.column_sum_is_linear(columns, columns.size, a, b)
  if inner.inverse(a ^ b) is some(inverse) {
    product_is_preserved(inner, outer, columns, a ^ b, inverse)
  }
}

pub proof fn inverse_embeds(from: Modulus, to: Modulus, there: [u64], back: [u64]) {
  require is_embedding(from, to, there), from.width == to.width
  require back.size == to.width, all_fit(from.width, back), undoes(to.width, there, back)
  claim is_embedding(to, from, back), undoes(from.width, back, there)

  linear.undoing_is_mutual(from.width, there, back)
  prove every a: u64 {
    every b: u64 {
      if is_element(to.width, a) and is_element(to.width, b) {
        image(back, product(to, a, b)) == product(from, image(back, a), image(back, b))
      }
    }
  } by {
    product_is_preserved(from, to, there, image(back, a), image(back, b))
  }
}

pub proof fn embeddings_compose(
  from: Modulus,
  middle: Modulus,
  to: Modulus,
  first: [u64],
  second: [u64],
  both: [u64],
) {
  require is_embedding(from, middle, first), is_embedding(middle, to, second)
  require both.size == first.size,
    all_fit(to.width, both),
    every bit in 0..both.size { both[bit] == image(second, first[bit]) }
  claim is_embedding(from, to, both)

  linear.maps_compose(first, second, both, both.size, 1)
  prove every a: u64 {
    every b: u64 {
      if is_element(from.width, a) and is_element(from.width, b) {
        image(both, product(from, a, b)) == product(to, image(both, a), image(both, b))
      }
    }
  } by {
    if is_element(from.width, a) and is_element(from.width, b) {
      linear.maps_compose(first, second, both, both.size, a)
      linear.maps_compose(first, second, both, both.size, b)
      linear.maps_compose(first, second, both, both.size, product(from, a, b))
      linear.column_sum_fits(middle.width, first, first.size, a)
      product_is_preserved(from, middle, first, a, b)
      product_is_preserved(middle, to, second, image(first, a), image(first, b))
    }
  }
}

pub proof fn power_is_preserved(
  inner: Modulus,
  outer: Modulus,
  columns: [u64],
  a: u64,
  exponent: Int,
) {
  require is_embedding(inner, outer, columns), is_element(inner.width, a)
  claim image(columns, power(inner, a, exponent)) == power(outer, image(columns, a), exponent)
  decreases exponent

  if exponent > 0 {
    power_is_preserved(inner, outer, columns, a, exponent - 1)
    product_is_preserved(inner, outer, columns, power(inner, a, exponent - 1), a)
  }
}

pub spec fn are_first_powers(m: Modulus, base: u64, columns: [u64]) -> Bool {
  columns.size == m.width and every bit in 0..m.width { columns[bit] == power(m, base, bit) }
}

// If a modulus's tail picks out powers that add up to the next one, then the base is a root of it.
pub proof fn next_power_gives_root(inner: Modulus, outer: Modulus, base: u64, columns: [u64]) {
  require inner.width == outer.width, is_element(outer.width, base)
  require are_first_powers(outer, base, columns)
  require image(columns, inner.tail) == power(outer, base, outer.width)
  claim is_root(inner, outer, base)

  last = inner.width - 1
  top = u64(1) <<% last
  prove is_element(inner.width, top) and has_bit(top, last) by bits
  prove low_bits(top <<% 1, inner.width) == 0
    and low_bits(inner.tail, inner.width) == inner.tail by bits
  ring.shifted_is(inner, top)
  ring.picked_is(inner.tail, top, last)
  roots.value_after_shift(inner, outer, base, top)
  value_of_unit(outer, base, last)
  powers.power_step(outer, base, last)
  powers_give_value(outer, base, columns, inner.width, inner.tail)
  (next, value) =
    (power(outer, base, outer.width), value_at(outer, base, roots.polynomial_of(inner)))
  prove next == next ^ value
}
