// Multiplies whole buffers by constants.

import ./comb
import ./direct
import ./field { Field }
import ./fractions { Reciprocal }
import ./hankel
import ./horner
import ./laws/stripes { are_elements, partial_byte, shapes_agree }
import ./logs { Logs }
import ./method { BufferMethods, Method }
import ./modulus { Modulus }
import ./sharing
import ./split
import ./symbols { BufferError, Mode, has_products, piece_size }
import ./tower { Tower }

// A Multiplier never changes once it's made.
pub type Multiplier {
  pub readonly field: Field,
  pub readonly allowance: Size,
  kept: Kept,

  // Buffers of at least this many bytes get split tables. It's none if no buffer does.
  split_from: Size?,

  // It's none unless there's room for the tables that serve several targets at once.
  for_stripes: Reciprocal?,
}
  claim @table_bytes() <= @allowance
  claim @kept.is_for(@field.modulus)
  claim if @for_stripes is some(reciprocal) { reciprocal.is_of(@field.modulus) }

// The tables that are built once, and serve every constant.
type Kept = nothing | logs(Logs) | half_tower(Tower<2>) | quarter_tower(Tower<4>)

pub type MethodError = unsuited_to_field | needs_bytes(Size)

MethodError is Shown {
  fn text(self) -> Text {
    match self {
      :unsuited_to_field => "the method doesn't work in a field of this width"
      :needs_bytes(bytes) => "the method needs an allowance of {bytes} bytes"
    }
  }
}

// Picks methods whose tables fit in `allowance` bytes. Any allowance will do, even 0.
pub fn Multiplier.new(field: Field, allowance: Size) -> Multiplier {
  claim result.field == field and result.allowance == allowance

  methods = BufferMethods.fastest(field, allowance)
  kept = Kept.build(methods.for_short, field)
  has_room = kept.bytes() + hankel.bytes_for(field.symbol_size()) <= allowance
  for_stripes = if has_room { some(Reciprocal.of(field.modulus)) } else { none }
  Multiplier { field, allowance, kept, split_from: methods.split_from, for_stripes }
}

// Uses one method for buffers of every length.
pub fn Multiplier.using(method: Method, field: Field, allowance: Size) -> Multiplier
    fails MethodError {
  claim succeeds == method.fits(field, allowance)
  claim if succeeds { result.field == field and result.allowance == allowance }

  bytes = method.table_bytes(field) else fail :unsuited_to_field
  if bytes > allowance { fail :needs_bytes(bytes) }
  split_from = if method is :split_tables { some(0) } else { none }
  Multiplier { field, allowance, kept: Kept.build(method, field), split_from, for_stripes: none }
}

spec fn Kept.is_for(self, modulus: Modulus) -> Bool {
  match self {
    :nothing => true
    :logs(tables) => tables.is_for(modulus)
    :half_tower(tables) => tables.is_for(modulus)
    :quarter_tower(tables) => tables.is_for(modulus)
  }
}

fn Kept.build(method: Method, field: Field) -> Kept {
  require method.table_bytes(field) is not none
  claim result.is_for(field.modulus)
  claim result.bytes() == if method is :split_tables { 0 } else { method.table_bytes(field) else 0 }

  match method {
    :shift_and_xor | :split_tables => :nothing
    :logarithms => :logs(Logs.new(field))
    :half_tower => :half_tower(Tower<2>.new(field))
    :quarter_tower => :quarter_tower(Tower<4>.new(field))
  }
}

fn Kept.bytes(self) -> Int {
  match self {
    :nothing => 0
    :logs(tables) => tables.bytes()
    :half_tower(tables) => tables.bytes()
    :quarter_tower(tables) => tables.bytes()
  }
}

// The most memory that this multiplier's tables take at any time.
pub fn Multiplier.table_bytes(self) -> Int {
  for_buffers = if @split_from is none { 0 } else { split.bytes_for(@field.symbol_size()) }
  for_stripes = if @for_stripes is none { 0 } else { hankel.bytes_for(@field.symbol_size()) }
  @kept.bytes() + max(for_buffers, for_stripes)
}

// Whether each set of tables that this call has built fits beside the kept ones.
pub spec fn Multiplier.keeps_to_allowance(self) -> Bool {
  (room, size) = (@allowance - @kept.bytes(), @field.symbol_size())
  (every split.apply(symbol_size, _, _, _, _) returned _ { split.bytes_for(symbol_size) <= room })
    and (horner.multiply never called or horner.bytes_for(size) <= room)
    and (comb.combine never called or comb.bytes_for(size) <= room)
    and (hankel.combine never called or hankel.bytes_for(size) <= room)
}

// The method that a buffer of this many bytes gets. The constants 0 and 1 need none.
pub fn Multiplier.method_for(self, buffer_size: Size) -> Method {
  if @splits(buffer_size) { return :split_tables }

  match @kept {
    :nothing => :shift_and_xor
    :logs(_) => :logarithms
    :half_tower(_) => :half_tower
    :quarter_tower(_) => :quarter_tower
  }
}

fn Multiplier.splits(self, buffer_size: Size) -> Bool {
  @split_from is some(shortest) and buffer_size >= shortest
}

// Sets each of the target's symbols to the constant times the source's.
pub fn Multiplier.multiply(self, constant: u64, source: [u8], edit target: [u8]) fails BufferError {
  claim if fails { target == old target }
  claim succeeds == @is_well_formed(constant, source, target.size)
  claim if succeeds {
    every at in 0..target.size { target[at] == @field.product_byte(constant, source, at) }
  }

  claim @keeps_to_allowance()
  claim never allocates

  @check(constant, source, target.size)
  @run(:overwrite, constant, source, edit target)
}

// Adds the constant times each of the source's symbols to the target's. The target isn't checked,
// so any spare bits in its symbols stay as they were.
pub fn Multiplier.multiply_add(self, constant: u64, source: [u8], edit target: [u8])
    fails BufferError {
  claim if fails { target == old target }
  claim succeeds == @is_well_formed(constant, source, target.size)
  claim if succeeds {
    every at in 0..target.size {
      target[at] == (old target)[at] ^ @field.product_byte(constant, source, at)
    }
  }

  claim @keeps_to_allowance()
  claim never allocates

  @check(constant, source, target.size)
  @run(:accumulate, constant, source, edit target)
}

// Multiplies each of the buffer's symbols by the constant, in place.
pub fn Multiplier.scale(self, constant: u64, edit buffer: [u8]) fails BufferError {
  claim if fails { buffer == old buffer }
  claim succeeds == @is_well_formed(constant, old buffer, buffer.size)
  claim if succeeds {
    every at in 0..buffer.size { buffer[at] == @field.product_byte(constant, old buffer, at) }
  }

  claim @keeps_to_allowance()
  claim never allocates

  @check(constant, buffer, buffer.size)

  // A source can't be its own target, so each piece is first copied aside.
  var aside = [u8(0); piece_size]
  for start in 0..buffer.size by piece_size {
    // No piece is scaled twice, or read after it has been written.
    invariant every at in 0..buffer.size {
      buffer[at]
        == if at < start { @field.product_byte(constant, old buffer, at) } else { (old buffer)[at] }
    }

    size = min(piece_size, buffer.size - start)
    aside[..size].copy_from(buffer[start..start + size])
    proof symbols.piece_holds_elements(@field.width(), old buffer, start, aside[..size])
    proof symbols.piece_has_products(@field.modulus, constant, old buffer, start, aside[..size])
    @run(:overwrite, constant, aside[..size], edit buffer[start..start + size])
  }
}

// Sets each target to a sum of multiples of the sources, with the constants in its row of the
// matrix. That's all of a repair code's work on a stripe.
pub fn Multiplier.combine(self, matrix: [List<u64>], sources: [[u8]], edit targets: [List<u8>])
    fails BufferError {
  claim if fails { targets == old targets }
  claim succeeds == @is_stripe(matrix, sources, old targets)
  claim if succeeds {
    @has_combined(matrix, sources, old targets, targets, targets.size)
  }

  claim @keeps_to_allowance()
  claim never allocates

  @check_stripe(matrix, sources, targets)
  for start in 0..targets.size by group_size {
    end = min(start + group_size, targets.size)
    @combine_group(matrix[start..end], sources, edit targets[start..end])
  }
}

// Whether the first `count` targets now hold their rows' sums. No target has changed its size.
pub spec fn Multiplier.has_combined(
  self,
  matrix: [List<u64>],
  sources: [[u8]],
  before: [List<u8>],
  after: [List<u8>],
  count: Int,
) -> Bool {
  before.size == after.size and matrix.size == after.size and every index, target in after {
    target.size == before[index].size
      and matrix[index].size == sources.size
      and (index >= count or every at in 0..target.size {
        target[at] == @field.combined_byte(matrix[index], sources, at)
      })
  }
}

internal const group_size = min(comb.max_targets, hankel.max_targets)

fn Multiplier.combine_group(self, matrix: [List<u64>], sources: [[u8]], edit targets: [List<u8>]) {
  require 1 <= targets.size <= group_size, matrix.size == targets.size
  proved require @is_stripe(matrix, sources, targets)
  claim @keeps_to_allowance()
  claim @has_combined(matrix, sources, old targets, targets, targets.size)

  if @for_stripes is some(reciprocal)
      and sharing.choose(@field.modulus, matrix, targets[0].size) is some(shared) {
    match shared {
      :comb => comb.combine(@field.modulus, matrix, sources, edit targets)
      :hankel => hankel.combine(@field.modulus, reciprocal, matrix, sources, edit targets)
    }
  } else {
    for index, row in matrix { @combine_by_pairs(row, sources, edit targets[index]) }
  }
}

// Whether the matrix has an element for each target and source, the shards are all the same whole
// number of symbols, and each source holds only elements.
pub spec fn Multiplier.is_stripe(
  self,
  matrix: [List<u64>],
  sources: [[u8]],
  targets: [List<u8>],
) -> Bool {
  length = if sources.size > 0 {
    sources[0].size
  } else if targets.size > 0 {
    targets[0].size
  } else {
    0
  }

  shapes_agree(@field.modulus, matrix, sources, targets, length)
    and every source in sources { @field.accepts(source) }
}

inline fn Multiplier.check_stripe(self, matrix: [List<u64>], sources: [[u8]], targets: [List<u8>])
    fails BufferError {
  claim succeeds == @is_stripe(matrix, sources, targets)
  claim (fails :constant_outside_field)
    == not every row in matrix { are_elements(@field.modulus, row) }

  var merged: u64 = 0
  for done, row in matrix {
    invariant @field.has(merged)
      == every index in 0..done { are_elements(@field.modulus, matrix[index]) }

    spec before = merged
    for column, constant in row {
      invariant @field.has(merged)
        == (@field.has(before) and every index in 0..column { @field.has(row[index]) })

      prove @field.has(merged | constant) == (@field.has(merged) and @field.has(constant)) by bits
      merged |= constant
    }
  }

  if not @field.has(merged) { fail :constant_outside_field }
  if matrix.size != targets.size or matrix.any(row => row.size != sources.size) {
    fail :sizes_differ
  }

  length = sources.first()?.size else targets.first()?.size else 0
  if sources.any(source => source.size != length) { fail :sizes_differ }
  if targets.any(target => target.size != length) { fail :sizes_differ }
  if length & (@field.symbol_size() - 1) != 0 { fail :partial_symbol }
  if @field.width() == 8 * @field.symbol_size() {
    prove every source in sources { @field.accepts(source) } by {
      symbols.any_bytes_are_elements(@field.width(), source)
    }

    return
  }

  for done, source in sources {
    invariant every index in 0..done { @field.accepts(sources[index]) }

    symbols.check(@field.width(), source)
  }
}

// Fills one target as the README's pair calls do, by adding to it one source at a time.
fn Multiplier.combine_by_pairs(self, constants: [u64], sources: [[u8]], edit target: [u8]) {
  require constants.size == sources.size
  proved require are_elements(@field.modulus, constants)
  proved require every source in sources { source.size == target.size and @field.accepts(source) }
  claim every at in 0..target.size { target[at] == @field.combined_byte(constants, sources, at) }

  if sources.is_empty() { target.fill(0) }
  for index, source in sources {
    invariant if index > 0 or sources.is_empty() {
      every at in 0..target.size {
        target[at] == partial_byte(@field.modulus, constants, sources, at, index)
      }
    }

    @run(if index == 0 { :overwrite } else { :accumulate }, constants[index], source, edit target)
    prove every at in 0..target.size {
      target[at] == partial_byte(@field.modulus, constants, sources, at, index + 1)
    } by {
      stripes.partial_byte_grows(@field.modulus, constants, sources, at, index)
      stripes.whole_byte(@field.modulus, constants, sources, at)
    }
  }
}

pub spec fn Multiplier.is_well_formed(self, constant: u64, source: [u8], target_size: Int) -> Bool {
  @field.has(constant) and source.size == target_size and @field.accepts(source)
}

inline fn Multiplier.check(self, constant: u64, source: [u8], target_size: Size) fails BufferError {
  if not @field.has(constant) { fail :constant_outside_field }
  if source.size != target_size { fail :sizes_differ }
  symbols.check(@field.width(), source)
}

inline fn Multiplier.run(self, mode: Mode, constant: u64, source: [u8], edit target: [u8]) {
  require source.size == target.size
  proved require @field.has(constant), @field.accepts(source)
  claim has_products(@field.modulus, mode, constant, source, old target, target)
  claim @keeps_to_allowance()

  if constant <= 1 {
    proof direct.bits_are_trivial(@field.modulus, source)
    direct.multiply_by_bit(mode, constant == 1, source, edit target)
    return
  }

  modulus = @field.modulus
  size = @field.symbol_size()
  if @splits(source.size) {
    if horner.is_short(size, source.size) {
      horner.multiply(modulus, mode, constant, source, edit target)
    } else {
      split.multiply(modulus, mode, constant, source, edit target)
    }

    return
  }

  @run_unsplit(mode, constant, source, edit target)
}

// This is kept apart so that `run` is small enough to inline.
fn Multiplier.run_unsplit(self, mode: Mode, constant: u64, source: [u8], edit target: [u8]) {
  require source.size == target.size
  proved require @field.has(constant), @field.accepts(source)
  claim has_products(@field.modulus, mode, constant, source, old target, target)

  match @kept {
    :nothing => direct.multiply(@field.modulus, mode, constant, source, edit target)
    :logs(tables) => tables.multiply(@field, mode, constant, source, edit target)
    :half_tower(tables) => tables.multiply(@field, mode, constant, source, edit target)
    :quarter_tower(tables) => tables.multiply(@field, mode, constant, source, edit target)
  }
}
