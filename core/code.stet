// A repair code, which works out parity shards from data shards.

import ./conversion { Conversion }
import ./field { Field }
import ./laws/stripes { are_elements }
import ./multiplier { Multiplier, group_size }
import ./pieces
import ./symbols { BufferError }

// The most data and parity shards that a code has together.
internal const max_shards = 1024

// Shards are numbered from 0, data first. Shard `data_count + i` is the sum over j of `rows[i][j]`
// times shard j. A Code never changes once it's made.
pub type Code {
  pub readonly field: Field,
  pub readonly data_count: Size,
  pub readonly rows: List<List<u64>>,
}
  claim are_counts(@data_count, @rows.size)
  claim every row in @rows {
    row.size == @data_count and are_elements(@field.modulus, row)
  }

pub type CodeError =
  | too_few_shards
  | too_many_shards
  | field_too_small
  | row_sizes_differ
  | entry_outside_field
  | conversion_from_other_field

CodeError is Shown {
  fn text(self) -> Text {
    match self {
      :too_few_shards => "a code needs at least one data shard and one parity shard"
      :too_many_shards => "a code has at most {max_shards} shards"
      :field_too_small => "a standard code can't have more shards than its field has elements"
      :row_sizes_differ => "the rows differ in size"
      :entry_outside_field => "an entry isn't an element of the field"
      :conversion_from_other_field => "the conversion is from another polynomial than the code's"
    }
  }
}

// Why a call on shards was refused, unless it's for a fault of the buffers, which is a BufferError.
pub type StripeError =
  | multiplier_for_other_field
  | wrong_shard_count
  | not_a_data_shard
  | offset_within_symbol
  | range_outside_parity

StripeError is Shown {
  fn text(self) -> Text {
    match self {
      :multiplier_for_other_field => "the multiplier is for another polynomial than the code"
      :wrong_shard_count => "the call was given the wrong number of shards"
      :not_a_data_shard => "only a data shard can be updated"
      :offset_within_symbol => "the offset is partway through a symbol"
      :range_outside_parity => "the range doesn't lie within the parity"
    }
  }
}

// The code whose entry (i, j) is the inverse of (data_count + i) XOR j. That's a Cauchy matrix, so
// any `data_count` of its shards give back the rest.
pub fn Code.standard(field: Field, data_count: Int, parity_count: Int) -> Code fails CodeError {
  check_counts(data_count, parity_count)
  if not field.has(u64(data_count + parity_count - 1)) { fail :field_too_small }

  rows = List.filled_by(parity_count, row => {
    List.filled_by(data_count, column => inverse_of_sum(field, u64(data_count + row), u64(column)))
  })

  Code { field, data_count, rows }
}

fn inverse_of_sum(field: Field, a: u64, b: u64) -> u64 {
  field.inverse(field.add(a, b)) else panic("no shard is both data and parity")
}

// A code of your own, with a row for each parity shard, and in it an entry for each data shard.
// Any elements will do, even if they make rows that are zero or repeated.
pub fn Code.new(field: Field, rows: [List<u64>]) -> Code fails CodeError {
  data_count = rows.first()?.size else 0
  if rows.any(row => row.size != data_count) { fail :row_sizes_differ }
  check_counts(data_count, rows.size)
  if not rows.all(row => row.all(entry => field.has(entry))) { fail :entry_outside_field }

  Code { field, data_count, rows: copy rows }
}

// The code under which this one's stripes are still valid once they've been converted. Converting a
// standard code seldom gives the other field's standard one.
pub fn Code.converted(self, conversion: Conversion) -> Code fails CodeError {
  if conversion.from.modulus != @field.modulus { fail :conversion_from_other_field }

  rows = @rows.map(row => row.map(entry => conversion.convert(entry)))
  Code { field: conversion.to, data_count: @data_count, rows }
}

spec fn are_counts(data_count: Int, parity_count: Int) -> Bool {
  data_count >= 1 and parity_count >= 1 and data_count + parity_count <= 1024
}

fn check_counts(data_count: Int, parity_count: Int) fails CodeError {
  if data_count < 1 or parity_count < 1 { fail :too_few_shards }
  if data_count > max_shards - parity_count { fail :too_many_shards }
}

pub fn Code.parity_count(self) -> Size { @rows.size }

pub fn Code.shard_count(self) -> Size { @data_count + @rows.size }

// Fills the parity shards from the data shards.
pub fn Code.encode(self, multiplier: Multiplier, data: [[u8]], edit parity: [List<u8>])
    fails StripeError | BufferError {
  claim never allocates

  check_multiplier(@field, multiplier)
  if data.size != @data_count or parity.size != @rows.size { fail StripeError.wrong_shard_count }
  multiplier.combine(@rows, data, edit parity)
}

// Takes a whole stripe, and lists in rising order the parity shards that differ from what encoding
// would give. That includes any that holds a symbol outside the field.
pub fn Code.check(self, multiplier: Multiplier, shards: [[u8]]) -> List<Int>
    fails StripeError | BufferError {
  check_multiplier(@field, multiplier)
  if shards.size != @shard_count() { fail StripeError.wrong_shard_count }
  if shards.any(shard => shard.size != shards[0].size) { fail BufferError.sizes_differ }
  (data, parity) = (shards[..@data_count], shards[@data_count..])
  for shard in data { symbols.check(@field.width(), shard) }

  // `combine` is no faster for having more rows at once, and each needs working space.
  var differing = List<Int>()
  for first in 0..@rows.size by group_size {
    end = min(first + group_size, @rows.size)
    for index, differs in pieces.differences(
      multiplier,
      @rows[first..end],
      data,
      parity[first..end],
    ) {
      if differs { differing.push(@data_count + first + index) }
    }
  }

  differing
}

// Brings the parity up to date with a change to one data shard, whose bytes from `offset` were
// `old_bytes` and are now `new_bytes`. The parity shards are whole, and only that range changes.
pub fn Code.update(
  self,
  multiplier: Multiplier,
  shard: Int,
  offset: Int,
  old_bytes: [u8],
  new_bytes: [u8],
  edit parity: [List<u8>],
) fails StripeError | BufferError {
  claim never allocates

  check_multiplier(@field, multiplier)
  if parity.size != @rows.size { fail StripeError.wrong_shard_count }
  if not (0 <= shard < @data_count) { fail StripeError.not_a_data_shard }

  (length, count, size) = (parity[0].size, old_bytes.size, @field.symbol_size())
  if new_bytes.size != count or parity.any(other => other.size != length) {
    fail BufferError.sizes_differ
  }

  if length % size != 0 or count % size != 0 { fail BufferError.partial_symbol }
  if offset % size != 0 { fail StripeError.offset_within_symbol }
  if not (0 <= offset <= length - count) { fail StripeError.range_outside_parity }

  // Both are tested, since their difference could be in the field when neither is.
  symbols.check(@field.width(), old_bytes)
  symbols.check(@field.width(), new_bytes)
  pieces.add_change(multiplier, @rows, shard, offset, old_bytes, new_bytes, edit parity)
}

internal inline fn check_multiplier(field: Field, multiplier: Multiplier) fails StripeError {
  if multiplier.field.modulus != field.modulus { fail :multiplier_for_other_field }
}
