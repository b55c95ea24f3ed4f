// A repair code, which works out parity shards from data shards.

part proofs/code

import ./conversion { Conversion }
import ./field { Field }
import ./laws/embeddings
import ./laws/linear
import ./laws/ring
import ./laws/stripes { are_elements, is_combined, partial_byte }
import ./laws/words
import ./model {
  combination, combined_byte, holds_elements, is_element, product_byte, symbol_at, symbol_bytes,
}
import ./modulus { Modulus }
import ./multiplier { Multiplier, group_size }
import ./pieces
import ./symbols { BufferError }

// The most data and parity shards that a code has together.
internal const max_shards = 1024

// Shards are numbered from 0, data first. Shard `data_count + i` is the sum over j of `rows[i][j]`
// times shard j. A Code never changes once it's made.
pub type Code {
  pub readonly field: Field,
  pub readonly data_count: Size,
  pub readonly rows: List<List<u64>>,
}
  claim are_counts(@data_count, @rows.size)
  claim every row in @rows {
    row.size == @data_count and are_elements(@field.modulus, row)
  }

pub type CodeError =
  | too_few_shards
  | too_many_shards
  | field_too_small
  | row_sizes_differ
  | entry_outside_field
  | conversion_from_other_field

CodeError is Shown {
  fn text(self) -> Text {
    match self {
      :too_few_shards => "a code needs at least one data shard and one parity shard"
      :too_many_shards => "a code has at most {max_shards} shards"
      :field_too_small => "a standard code can't have more shards than its field has elements"
      :row_sizes_differ => "the rows differ in size"
      :entry_outside_field => "an entry isn't an element of the field"
      :conversion_from_other_field => "the conversion is from another polynomial than the code's"
    }
  }
}

// Why a call on shards was refused, unless it's for a fault of the buffers, which is a BufferError.
pub type StripeError =
  | multiplier_for_other_field
  | wrong_shard_count
  | not_a_data_shard
  | offset_within_symbol
  | range_outside_parity

StripeError is Shown {
  fn text(self) -> Text {
    match self {
      :multiplier_for_other_field => "the multiplier is for another polynomial than the code"
      :wrong_shard_count => "the call was given the wrong number of shards"
      :not_a_data_shard => "only a data shard can be updated"
      :offset_within_symbol => "the offset is partway through a symbol"
      :range_outside_parity => "the range doesn't lie within the parity"
    }
  }
}

// The code whose entry (i, j) is the inverse of (data_count + i) XOR j. That's a Cauchy matrix, so
// any `data_count` of its shards give back the rest.
pub fn Code.standard(field: Field, data_count: Int, parity_count: Int) -> Code fails CodeError {
  claim succeeds
    == (are_counts(data_count, parity_count) and data_count + parity_count <= 1 << field.width())
  claim if succeeds {
    result.field == field and result.data_count == data_count and result.rows.size == parity_count
  }

  claim if succeeds { result.is_standard() }
  claim never panics

  check_counts(data_count, parity_count)
  if not field.has(u64(data_count + parity_count - 1)) { fail :field_too_small }

  rows = List.filled_by(parity_count, row => {
    List.filled_by(data_count, column => inverse_of_sum(field, u64(data_count + row), u64(column)))
  })

  Code { field, data_count, rows }
}

pub spec fn Code.is_standard(self) -> Bool {
  @shard_count() <= 1 << @field.width() and every i, row in @rows {
    every j, entry in row { @field.product(u64(@data_count + i) ^ u64(j), entry) == 1 }
  }
}

fn inverse_of_sum(field: Field, a: u64, b: u64) -> u64 {
  require field.has(a), field.has(b), a != b
  claim field.has(result) and field.product(a ^ b, result) == 1

  field.inverse(field.add(a, b)) else panic("no shard is both data and parity")
}

// A code of your own, with a row for each parity shard, and in it an entry for each data shard.
// Any elements will do, even if they make rows that are zero or repeated.
pub fn Code.new(field: Field, rows: [List<u64>]) -> Code fails CodeError {
  claim succeeds
    == (rows.size > 0 and are_counts(rows[0].size, rows.size) and every row in rows {
      row.size == rows[0].size and are_elements(field.modulus, row)
    })

  claim if succeeds { result.field == field and result.rows == rows }
  claim never panics

  data_count = rows.first()?.size else 0
  if rows.any(row => row.size != data_count) { fail :row_sizes_differ }
  check_counts(data_count, rows.size)
  if not rows.all(row => row.all(entry => field.has(entry))) { fail :entry_outside_field }

  Code { field, data_count, rows: copy rows }
}

// The code under which this one's stripes are still valid once they've been converted. Converting a
// standard code seldom gives the other field's standard one.
pub fn Code.converted(self, conversion: Conversion) -> Code fails CodeError {
  claim succeeds == (conversion.from.polynomial() == @field.polynomial())
  claim if succeeds { result.field == conversion.to }
  claim every stripe: List<[u8]> {
    every images: List<[u8]> {
      if succeeds and @is_valid(stripe) and are_converted(conversion, stripe, images) {
        result.is_valid(images)
      }
    }
  }

  claim never panics

  if conversion.from.modulus != @field.modulus { fail :conversion_from_other_field }

  rows = @rows.map(row => row.map(entry => conversion.convert(entry)))
  code = Code { field: conversion.to, data_count: @data_count, rows }
  prove every stripe: List<[u8]> {
    every images: List<[u8]> {
      if @is_valid(stripe) and are_converted(conversion, stripe, images) { code.is_valid(images) }
    }
  } by {
    if @is_valid(stripe) and are_converted(conversion, stripe, images) {
      conversion_keeps_stripe(self, code, conversion, stripe, images)
    }
  }

  code
}

// Whether each image is what `convert_buffer` makes of its shard.
pub spec fn are_converted(conversion: Conversion, shards: [[u8]], images: [[u8]]) -> Bool {
  images.size == shards.size
    and every index, shard in shards { is_converted(conversion, shard, images[index]) }
}

spec fn is_converted(conversion: Conversion, shard: [u8], image: [u8]) -> Bool {
  image.size == shard.size
    and every at in 0..shard.size { image[at] == conversion.converted_byte(shard, at) }
}

spec fn are_counts(data_count: Int, parity_count: Int) -> Bool {
  data_count >= 1 and parity_count >= 1 and data_count + parity_count <= 1024
}

fn check_counts(data_count: Int, parity_count: Int) fails CodeError {
  claim succeeds == are_counts(data_count, parity_count)

  if data_count < 1 or parity_count < 1 { fail :too_few_shards }
  if data_count > max_shards - parity_count { fail :too_many_shards }
}

pub fn Code.parity_count(self) -> Size { @rows.size }

pub fn Code.shard_count(self) -> Size { @data_count + @rows.size }

// Whether these are numbers of the code's shards, with none twice.
pub spec fn Code.are_shards(self, numbers: [Int]) -> Bool {
  every later, shard in numbers {
    0 <= shard < @shard_count() and every index in 0..later { numbers[index] != shard }
  }
}

// Whether what the survivors hold leaves only one thing that the shard could hold.
pub spec fn Code.determines(self, survivors: [Int], shard: Int) -> Bool {
  model.determines(@field.modulus, @rows, survivors, shard)
}

// Whether these are the code's data shards: all the same size, and holding only elements.
pub spec fn Code.is_data(self, data: [[u8]]) -> Bool {
  data.size == @data_count
    and every shard in data { shard.size == data[0].size and @field.accepts(shard) }
}

// Whether the shard is this row's sum of the data, by plain shift-and-XOR.
pub spec fn Code.is_parity(self, row: Int, data: [[u8]], shard: [u8]) -> Bool {
  0 <= row < @rows.size
    and is_combined(@field.modulus, @rows[row], data, shard, shard.size)
    and shard.size == data[0].size
}

pub spec fn Code.is_encoding(self, data: [[u8]], parity: [List<u8>]) -> Bool {
  @is_data(data)
    and parity.size == @rows.size
    and every row, shard in parity { @is_parity(row, data, shard) }
}

// Fills the parity shards from the data shards.
pub fn Code.encode(self, multiplier: Multiplier, data: [[u8]], edit parity: [List<u8>])
    fails StripeError | BufferError {
  claim if fails { parity == old parity }
  claim succeeds == (suits(@field, multiplier) and multiplier.is_stripe(@rows, data, old parity))
  claim if succeeds { @is_encoding(data, parity) }
  claim multiplier.keeps_to_allowance()
  claim never allocates

  check_multiplier(@field, multiplier)
  if data.size != @data_count or parity.size != @rows.size { fail StripeError.wrong_shard_count }
  multiplier.combine(@rows, data, edit parity)
}

// Whether these are as many shards as the code has, all the same size, and starting with its data.
pub spec fn Code.has_shape(self, shards: [[u8]]) -> Bool {
  shards.size == @shard_count()
    and @is_data(shards[..@data_count])
    and every shard in shards { shard.size == shards[0].size }
}

// Whether this is a whole stripe, whose parity is what encoding would give.
pub spec fn Code.is_valid(self, shards: [[u8]]) -> Bool {
  @has_shape(shards) and every row in 0..@rows.size {
    @is_parity(row, shards[..@data_count], shards[@data_count + row])
  }
}

// So what's claimed of a valid stripe holds for any that `encode` or `update` has left.
pub proof fn encodings_are_valid(code: Code, data: List<[u8]>, parity: [List<u8>]) {
  require code.is_encoding(data, parity)
  claim code.is_valid(data + parity.map(shard => shard[..]))
}

// Whether this is the number of a parity shard that isn't what encoding would give.
pub spec fn Code.differs(self, shards: [[u8]], shard: Int) -> Bool {
  @data_count <= shard < shards.size
    and not @is_parity(shard - @data_count, shards[..@data_count], shards[shard])
}

// Takes a whole stripe, and lists in rising order the parity shards that differ from what encoding
// would give. That includes any that holds a symbol outside the field. A listed shard may be sound
// and the data damaged, so the list is unsafe to repair from.
pub fn Code.check(self, multiplier: Multiplier, shards: [[u8]]) -> List<Int>
    fails StripeError | BufferError {
  claim succeeds == (suits(@field, multiplier) and @has_shape(shards))
  claim if succeeds {
    every shard: Int { result.has(shard) == @differs(shards, shard) }
  }

  claim if succeeds {
    every later in 1..result.size { result[later - 1] < result[later] }
  }

  claim multiplier.keeps_to_allowance()

  check_multiplier(@field, multiplier)
  if shards.size != @shard_count() { fail StripeError.wrong_shard_count }
  if shards.any(shard => shard.size != shards[0].size) { fail BufferError.sizes_differ }
  (data, parity) = (shards[..@data_count], shards[@data_count..])
  for shard in data { symbols.check(@field.width(), shard) }

  // `combine` is no faster for having more rows at once, and each needs working space.
  var differing = List<Int>()
  for first in 0..@rows.size by group_size {
    end = min(first + group_size, @rows.size)
    found = pieces.differences(multiplier, @rows[first..end], data, parity[first..end])
    for index, differs in found {
      invariant @lists_differing(shards, @data_count + first + index, differing)

      if differs { differing.push(@data_count + first + index) }
    }
  }

  differing
}

// Whether the list has just the differing shards below `end`, in rising order.
spec fn Code.lists_differing(self, shards: [[u8]], end: Int, list: [Int]) -> Bool {
  (every shard: Int { list.has(shard) == (shard < end and @differs(shards, shard)) })
    and every later in 1..list.size { list[later - 1] < list[later] }
}

// Brings the parity up to date with a change to one data shard, whose bytes from `offset` were
// `old_bytes` and are now `new_bytes`. The parity shards are whole, and only that range changes.
// Apply each update exactly once, since a second time undoes it.
pub fn Code.update(
  self,
  multiplier: Multiplier,
  shard: Int,
  offset: Int,
  old_bytes: [u8],
  new_bytes: [u8],
  edit parity: [List<u8>],
) fails StripeError | BufferError {
  claim if fails { parity == old parity }
  claim succeeds
    == (suits(@field, multiplier) and @is_update(shard, offset, old_bytes, new_bytes, old parity))

  // Parity that was right for the old data is right for the new.
  claim every data: List<[u8]> {
    every changed: List<[u8]> {
      if succeeds
          and @is_encoding(data, old parity)
          and is_change(data, changed, shard, offset, old_bytes, new_bytes) {
        @is_encoding(changed, parity)
      }
    }
  }

  claim multiplier.keeps_to_allowance()
  claim never allocates

  check_multiplier(@field, multiplier)
  if parity.size != @rows.size { fail StripeError.wrong_shard_count }
  if not (0 <= shard < @data_count) { fail StripeError.not_a_data_shard }

  (length, count, size) = (parity[0].size, old_bytes.size, @field.symbol_size())
  if new_bytes.size != count or parity.any(other => other.size != length) {
    fail BufferError.sizes_differ
  }

  if length % size != 0 or count % size != 0 { fail BufferError.partial_symbol }
  if offset % size != 0 { fail StripeError.offset_within_symbol }
  if not (0 <= offset <= length - count) { fail StripeError.range_outside_parity }

  // Both are tested, since their difference could be in the field when neither is.
  symbols.check(@field.width(), old_bytes)
  symbols.check(@field.width(), new_bytes)
  pieces.add_change(multiplier, @rows, shard, offset, old_bytes, new_bytes, edit parity)
  prove every data: List<[u8]> {
    every changed: List<[u8]> {
      if @is_encoding(data, old parity)
          and is_change(data, changed, shard, offset, old_bytes, new_bytes) {
        @is_encoding(changed, parity)
      }
    }
  } by {
    change_keeps_encoding(
      self,
      data,
      changed,
      shard,
      offset,
      old_bytes,
      new_bytes,
      old parity,
      parity,
    )
  }
}

// Whether the old and new bytes are elements, for whole symbols of a data shard that the parity
// covers.
pub spec fn Code.is_update(
  self,
  shard: Int,
  offset: Int,
  old_bytes: [u8],
  new_bytes: [u8],
  parity: [List<u8>],
) -> Bool {
  parity.size == @rows.size
    and (every other in parity { other.size == parity[0].size })
    and parity[0].size % @field.symbol_size() == 0
    and 0 <= shard < @data_count
    and offset % @field.symbol_size() == 0
    and 0 <= offset <= parity[0].size - old_bytes.size
    and old_bytes.size == new_bytes.size
    and @field.accepts(old_bytes)
    and @field.accepts(new_bytes)
}

// Whether `changed` is the data with the new bytes in place of the old, in one shard from `offset`.
pub spec fn is_change(
  data: [[u8]],
  changed: [[u8]],
  shard: Int,
  offset: Int,
  old_bytes: [u8],
  new_bytes: [u8],
) -> Bool {
  end = offset + old_bytes.size
  0 <= shard < data.size
    and 0 <= offset
    and end <= data[shard].size
    and data[shard][offset..end] == old_bytes
    and changed.size == data.size
    and changed[shard] == data[shard][..offset] + new_bytes + data[shard][end..]
    and every other in 0..data.size { other == shard or changed[other] == data[other] }
}

pub spec fn suits(field: Field, multiplier: Multiplier) -> Bool {
  multiplier.field.polynomial() == field.polynomial()
}

internal inline fn check_multiplier(field: Field, multiplier: Multiplier) fails StripeError {
  claim succeeds == suits(field, multiplier)
  claim if succeeds { multiplier.field.modulus == field.modulus }

  if multiplier.field.modulus != field.modulus { fail :multiplier_for_other_field }
}
