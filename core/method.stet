// The ways to multiply a buffer by a constant, and what each of them costs.

import ./field { Field }
import ./logs
import ./split
import ./tower

pub type Method =
  // Needs no tables.
  | shift_and_xor

  // For fields of up to 16 bits.
  | logarithms

  // Builds small tables for each constant, and then works on 64 symbols at a time.
  | split_tables

  // Uses logarithms in a subfield of half the width. For even widths of up to 32 bits.
  | half_tower

  // Uses logarithms in a subfield of a quarter of the width. For widths that are multiples of 4.
  | quarter_tower

// The memory that the method's tables take, or none if it doesn't suit a field of this width.
pub fn Method.table_bytes(self, field: Field) -> Size? {
  width = field.width()
  match self {
    :shift_and_xor => 0
    :logarithms => if width <= logs.max_width { logs.bytes_for(width) } else { none }
    :split_tables => split.bytes_for(field.symbol_size())
    :half_tower => tower.bytes_for(width, 2)
    :quarter_tower => tower.bytes_for(width, 4)
  }
}

internal fn Method.fits(self, field: Field, allowance: Size) -> Bool {
  @table_bytes(field) is some(bytes) and bytes <= allowance
}
