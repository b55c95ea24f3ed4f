// The ways to multiply a buffer by a constant, what each of them costs, and which to choose.

import ./field { Field }
import ./logs
import ./split
import ./symbols { SymbolSize }
import ./tower

pub type Method =
  // Needs no tables.
  | shift_and_xor

  // For fields of up to 16 bits.
  | logarithms

  // Builds small tables for each constant, and then works on many symbols at a time.
  | split_tables

  // Uses logarithms in a subfield of half the width. For even widths of up to 32 bits.
  | half_tower

  // Uses logarithms in a subfield of a quarter of the width. For widths that are multiples of 4.
  | quarter_tower

// The memory that the method's tables take, or none if it doesn't suit a field of this width.
pub fn Method.table_bytes(self, field: Field) -> Size? {
  width = field.width()
  match self {
    :shift_and_xor => 0
    :logarithms => if width <= logs.max_width { logs.bytes_for(width) } else { none }
    :split_tables => split.bytes_for(field.symbol_size())
    :half_tower => tower.bytes_for(width, 2)
    :quarter_tower => tower.bytes_for(width, 4)
  }
}

internal fn Method.fits(self, field: Field, allowance: Size) -> Bool {
  @table_bytes(field) is some(bytes) and bytes <= allowance
}

// Buffers of `split_from` bytes or more get split tables, and the rest get `for_short`.
internal data BufferMethods { for_short: Method, split_from: Size? }

internal fn BufferMethods.fastest(field: Field, allowance: Size) -> BufferMethods {
  claim result.for_short is not :split_tables
  claim result.for_short.table_bytes(field) is some(bytes)
    and bytes + (if result.split_from is none { 0 } else { split.bytes_for(field.symbol_size()) })
      <= allowance

  // Split tables have the first call on the allowance, since they're small and gain the most.
  size = field.symbol_size()
  can_split = split.bytes_for(size) <= allowance
  left = if can_split { min(allowance - split.bytes_for(size), worth_keeping) } else { allowance }

  var fastest = Method.shift_and_xor
  for method in [Method.logarithms, :half_tower, :quarter_tower] {
    is_faster = ns_per_symbol(method, field) < ns_per_symbol(fastest, field)
    if is_faster and method.fits(field, left) { fastest = method }
  }

  break_even = ns_to_start_split(size).ceil_div(ns_per_symbol(fastest, field))
  BufferMethods { for_short: fastest, split_from: if can_split { break_even * size } else { none } }
}

// Beside split tables, kept ones only serve a few symbols at a time. They save a few nanoseconds on
// those, and only while they fit in the fastest cache.
const worth_keeping = 32 << 10

// These are rough times from bench/main.stet. Only their ratios matter, and only to speed.
fn ns_per_symbol(method: Method, field: Field) -> Int {
  match method {
    :shift_and_xor => 2 * field.width()
    :logarithms => 2
    :split_tables => 1
    :half_tower => 10
    :quarter_tower => 32
  }
}

// The time to build the smallest split tables and run one vector. It's less with AVX-512.
table ns_to_start_split(size: SymbolSize) -> Int {
  1    => 20
  2    => 33
  4    => 38
  else => 96
}
