// Maps that preserve sums. Such a map is given by its columns, which are the images of single bits.

import ./ring
import ../model { byte_in, is_element, low_bits, picked, product, raised, symbol_at }
import ../modulus { Modulus, Width }

// The sum of those of the first `count` columns whose bits are set in the vector.
pub spec fn column_sum(columns: [u64], count: Int, vector: u64) -> u64 {
  opaque

  decreases count
  claim if count <= 0 or vector == 0 { result == 0 }

  if count <= 0 { return 0 }
  column_sum(columns, count - 1, vector) ^ picked(columns.get(count - 1) else 0, vector, count - 1)
}

// Byte `at` of a buffer's image.
pub spec fn mapped_byte(columns: [u64], size: Int, source: [u8], at: Int) -> u8 {
  opaque

  require size >= 1

  byte_in(column_sum(columns, 8 * size, symbol_at(source, size, at / size)), size, at)
}

pub proof fn column_sum_grows(columns: [u64], bit: Int, vector: u64) {
  require bit >= 0
  claim column_sum(columns, bit + 1, vector)
    == column_sum(columns, bit, vector) ^ picked(columns.get(bit) else 0, vector, bit)
}

pub proof fn column_sum_is_linear(columns: [u64], count: Int, a: u64, b: u64) {
  claim column_sum(columns, count, a ^ b)
    == column_sum(columns, count, a) ^ column_sum(columns, count, b)
  decreases count

  if count > 0 {
    (bit, column) = (count - 1, columns.get(count - 1) else 0)
    column_sum_is_linear(columns, bit, a, b)
    column_sum_grows(columns, bit, a)
    column_sum_grows(columns, bit, b)
    column_sum_grows(columns, bit, a ^ b)
    ring.picked_from_sum(column, a, b, bit)
  }
}

// The next `count` columns can be summed apart from the first ones, by any number that has the
// vector's bits for them.
pub proof fn column_sum_splits(columns: [u64], first: Int, count: Int, vector: u64, bits: u64) {
  require 0 <= first <= columns.size, count >= 0
  require every bit in 0..count { has_bit(bits, bit) == has_bit(vector, first + bit) }
  claim column_sum(columns, first + count, vector)
    == column_sum(columns, first, vector) ^ column_sum(columns[first..], count, bits)
  decreases count

  if count > 0 {
    (bit, column) = (count - 1, columns.get(first + count - 1) else 0)
    column_sum_splits(columns, first, bit, vector, bits)
    column_sum_grows(columns, first + bit, vector)
    column_sum_grows(columns[first..], bit, bits)
    prove picked(column, bits, bit) == picked(column, vector, first + bit)
  }
}

// Multiplying by a constant is such a map.
pub proof fn multiples_are_columns(
  m: Modulus,
  constant: u64,
  columns: [u64],
  count: Int,
  vector: u64,
) {
  require 0 <= count <= 64, count <= columns.size
  require every bit in 0..count { columns[bit] == raised(m, constant, bit) }
  claim column_sum(columns, count, vector) == product(m, constant, low_bits(vector, count))
  decreases count

  if count > 0 {
    multiples_are_columns(m, constant, columns, count - 1, vector)
    ring.product_grows(m, constant, vector, count - 1)
  }
}

pub spec fn image(columns: [u64], vector: u64) -> u64 { column_sum(columns, columns.size, vector) }

pub spec fn all_fit(width: Width, columns: [u64]) -> Bool {
  every column in columns { is_element(width, column) }
}

pub proof fn column_sum_fits(width: Width, columns: [u64], count: Int, vector: u64) {
  require all_fit(width, columns)
  claim is_element(width, column_sum(columns, count, vector))
  decreases count

  if count > 0 {
    column_sum_fits(width, columns, count - 1, vector)
    ring.sum_is_element(
      width,
      column_sum(columns, count - 1, vector),
      picked(columns.get(count - 1) else 0, vector, count - 1),
    )
  }
}

pub proof fn unit_picks_column(columns: [u64], count: Int, bit: Int) {
  require 0 <= bit < 64
  claim column_sum(columns, count, u64(1) <<% bit)
    == if bit < count { columns.get(bit) else 0 } else { 0 }
  decreases count

  if count > 0 {
    unit_picks_column(columns, count - 1, bit)
    prove has_bit(u64(1) <<% bit, count - 1) == (bit == count - 1) by bits
  }
}

pub proof fn units_change_nothing(columns: [u64], count: Int, vector: u64) {
  require 0 <= count <= min(columns.size, 64),
    every bit in 0..count { columns[bit] == u64(1) <<% bit }
  claim column_sum(columns, count, vector) == low_bits(vector, count)
  decreases count

  if count > 0 {
    units_change_nothing(columns, count - 1, vector)
    ring.low_bits_grow(vector, count - 1)
  }
}

// The map whose columns are the images of another's does that one first.
pub proof fn maps_compose(first: [u64], second: [u64], both: [u64], count: Int, vector: u64) {
  require count <= min(first.size, both.size),
    every bit in 0..count { both[bit] == image(second, first[bit]) }
  claim column_sum(both, count, vector) == image(second, column_sum(first, count, vector))
  decreases count

  if count > 0 {
    bit = count - 1
    maps_compose(first, second, both, bit, vector)
    column_sum_grows(both, bit, vector)
    column_sum_is_linear(
      second,
      second.size,
      column_sum(first, bit, vector),
      picked(first[bit], vector, bit),
    )
  }
}

// Columns of zeros after a map's own change nothing.
pub proof fn padding_is_ignored(columns: [u64], padded: [u64], count: Int, vector: u64) {
  require 0 <= count <= padded.size,
    every bit in 0..count { padded[bit] == (columns.get(bit) else 0) }
  claim column_sum(padded, count, vector) == column_sum(columns, min(count, columns.size), vector)
  decreases count

  if count > 0 {
    padding_is_ignored(columns, padded, count - 1, vector)
    column_sum_grows(padded, count - 1, vector)
  }
}

// Whether the first map gives back each element that the second was given.
pub spec fn undoes(width: Width, later: [u64], earlier: [u64]) -> Bool {
  opaque

  every a: u64 {
    if is_element(width, a) { image(later, image(earlier, a)) == a }
  }
}

pub proof fn columns_are_undone(width: Width, later: [u64], earlier: [u64]) {
  require earlier.size == width,
    every bit in 0..width { image(later, earlier[bit]) == u64(1) <<% bit }
  claim undoes(width, later, earlier)

  units = range_list(0, width).map(bit => image(later, earlier[bit]))
  prove every a: u64 {
    if is_element(width, a) { image(later, image(earlier, a)) == a }
  } by {
    maps_compose(earlier, later, units, width, a)
    units_change_nothing(units, width, a)
  }
}

// A map that's undone loses no element, and so it reaches them all.
pub proof fn undoing_is_mutual(width: Width, later: [u64], earlier: [u64]) {
  require all_fit(width, earlier), undoes(width, later, earlier)
  claim undoes(width, earlier, later)

  elements = range_list(0, 1 << width)
  prove every a in 0..1 << width {
    is_element(width, image(earlier, u64(a))) and image(later, image(earlier, u64(a))) == a
  } by {
    column_sum_fits(width, earlier, earlier.size, u64(a))
  }

  pigeonhole_in_range(elements, a => Int(image(earlier, u64.wrap(a))), 0, 1 << width)
}

pub proof fn high_bits_are_ignored(columns: [u64], count: Int, vector: u64) {
  require columns.size <= count <= 64
  claim image(columns, low_bits(vector, count)) == image(columns, vector)

  column_sum_splits(columns, 0, columns.size, vector, low_bits(vector, count))
}

pub proof fn columns_are_raised(
  m: Modulus,
  columns: [u64],
  higher: [u64],
  power: Int,
  count: Int,
  vector: u64,
) {
  require count <= min(columns.size, higher.size),
    every bit in 0..count { higher[bit] == raised(m, columns[bit], power) }
  claim column_sum(higher, count, vector) == raised(m, column_sum(columns, count, vector), power)
  decreases count

  if count > 0 {
    bit = count - 1
    columns_are_raised(m, columns, higher, power, bit, vector)
    column_sum_grows(higher, bit, vector)
    ring.raised_sum(m, column_sum(columns, bit, vector), picked(columns[bit], vector, bit), power)
  }
}
