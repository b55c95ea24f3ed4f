// How a field's elements lie in a buffer: one to a symbol of 1, 2, 4 or 8 bytes, low byte first.

part proofs/symbols

import ./laws/words
import ./model {
  byte_in, product_byte, holds_elements, is_element, is_first_outsider, starts_with_elements,
  symbol_at, symbol_bytes,
}
import ./modulus { Modulus, Width }

pub type SymbolSize = Int where it == 1 or it == 2 or it == 4 or it == 8

// The bytes that a call takes at a time, where it needs working space. That's a whole number of
// symbols of any size, and small enough to stay in the fastest cache.
internal const piece_size = 4096

// Whether an answer replaces what's in the target, or is added to it.
internal type Mode = overwrite | accumulate

// A byte of the target, once the answer's byte has been put there.
internal spec fn Mode.merged(self, before: u8, answer: u8) -> u8 {
  if self is :accumulate { before ^ answer } else { answer }
}

// Whether the constant times the source has been put in the target.
internal spec fn has_products(
  modulus: Modulus,
  mode: Mode,
  constant: u64,
  source: [u8],
  before: [u8],
  after: [u8],
) -> Bool {
  before.size == after.size and every at in 0..after.size {
    after[at] == mode.merged(before[at], product_byte(modulus, constant, source, at))
  }
}

// Why a call on buffers was refused. `symbol_outside_field` counts symbols, not bytes.
pub type BufferError =
  | constant_outside_field
  | sizes_differ
  | partial_symbol
  | symbol_outside_field(Size)

BufferError is Shown {
  fn text(self) -> Text {
    match self {
      :constant_outside_field => "the constant isn't an element of the field"
      :sizes_differ => "the source and the target differ in size"
      :partial_symbol => "the buffer ends partway through a symbol"
      :symbol_outside_field(index) => "symbol {index} isn't an element of the field"
    }
  }
}

internal table size_for(width: Width) -> SymbolSize {
  1..=8   => 1
  9..=16  => 2
  17..=32 => 4
  else    => 8
}

// Fails unless the buffer holds whole symbols that are all elements of a field of this width.
internal fn check(width: Width, buffer: [u8]) fails BufferError {
  claim succeeds == holds_elements(width, buffer)
  claim (fails :partial_symbol) == (buffer.size % symbol_bytes(width) != 0)
  claim if fails :symbol_outside_field(index) { is_first_outsider(width, buffer, index) }
  claim never fails :constant_outside_field, not fails :sizes_differ

  size = size_for(width)
  if buffer.size & (size - 1) != 0 { fail :partial_symbol }
  if width == 8 * size or not has_spare_bit_set(width, buffer) { return }

  for index in 0..buffer.size / size {
    invariant starts_with_elements(width, buffer, index)

    symbol = buffer[index * size..(index + 1) * size].load_le64_padded()
    prove symbol == symbol_at(buffer, symbol_bytes(width), index)
    prove (symbol >> width == 0) == is_element(width, symbol) by bits
    if symbol >> width != 0 { fail :symbol_outside_field(index) }
  }
}

// Merges the whole buffer into one symbol, which is much faster than testing each of them.
simd fn has_spare_bit_set(width: Width, buffer: [u8]) -> Bool {
  claim if not result {
    starts_with_elements(width, buffer, buffer.size / symbol_bytes(width))
  }

  count = buffer.size / 8
  var merged = buffer[8 * count..].load_le64_padded()
  prove every at in 8 * count..buffer.size { is_within(buffer[at], byte_of(merged, at % 8)) } by {
    prove byte_of(merged, at % 8) == buffer[at]
  }

  for word in 0..count {
    invariant every at in 0..buffer.size {
      if at < 8 * word or at >= 8 * count { is_within(buffer[at], byte_of(merged, at % 8)) }
    }

    proof merging_keeps_bits(buffer, merged, word)
    merged |= buffer.load_le64(8 * word)
  }

  spec whole = merged
  size = size_for(width)
  if size <= 4 { merged = (merged | (merged >> 32)) & 0xffff_ffff }
  if size <= 2 { merged = (merged | (merged >> 16)) & 0xffff }
  if size <= 1 { merged = (merged | (merged >> 8)) & 0xff }
  proof folding_keeps_bits(size, whole, merged)
  proof if merged.bit_width() <= width {
    covered_symbols_are_elements(width, buffer, whole, merged)
  }

  merged.bit_width() > width
}

internal inline fn load<size>(buffer: [u8], index: Size) -> u64 {
  require size * (index + 1) <= buffer.size
  claim result == symbol_at(buffer, size, index)

  proof words.loads(buffer, size * index)
  match size {
    1 => u64(buffer[index])
    2 => u64(buffer.load_le16(2 * index))
    4 => u64(buffer.load_le32(4 * index))
    else => buffer.load_le64(8 * index)
  }
}

// Stores the low `size` bytes, which hold all of an element.
internal inline fn store<size>(edit buffer: [u8], index: Size, symbol: u64) {
  require size * (index + 1) <= buffer.size
  claim every at in 0..buffer.size {
    buffer[at] == if at / size == index { byte_in(symbol, size, at) } else { (old buffer)[at] }
  }

  match size {
    1 => buffer[index] = u8.wrap(symbol)
    2 => buffer.store_le16(2 * index, u16.wrap(symbol))
    4 => buffer.store_le32(4 * index, u32.wrap(symbol))
    else => buffer.store_le64(8 * index, symbol)
  }
}

// Puts the image of each of the source's symbols in the same place in the target.
internal inline fn map(
  size: SymbolSize,
  mode: Mode,
  source: [u8],
  edit target: [u8],
  image: fn(u64) -> u64,
) {
  require source.size == target.size
  proved require source.size % size == 0
  claim every at in 0..target.size {
    target[at]
      == mode.merged((old target)[at], byte_in(image(symbol_at(source, size, at / size)), size, at))
  }

  match size {
    1 => map_sized<1>(mode, source, edit target, image)
    2 => map_sized<2>(mode, source, edit target, image)
    4 => map_sized<4>(mode, source, edit target, image)
    else => map_sized<8>(mode, source, edit target, image)
  }
}

internal inline fn map_sized<size>(
  mode: Mode,
  source: [u8],
  edit target: [u8],
  image: fn(u64) -> u64,
) {
  require source.size == target.size
  proved require source.size % size == 0
  claim every at in 0..target.size {
    target[at]
      == mode.merged((old target)[at], byte_in(image(symbol_at(source, size, at / size)), size, at))
  }

  kept = if mode is :accumulate { u64.max_value() } else { 0 }
  for index in 0..source.size / size {
    invariant every at in 0..size * index {
      target[at] == mode.merged(
        (old target)[at],
        byte_in(image(symbol_at(source, size, at / size)), size, at),
      )
    }

    invariant every at in size * index..target.size { target[at] == (old target)[at] }

    before = load<size>(target, index) & kept
    answer = image(load<size>(source, index))
    proof merging_symbols<size>(mode, target, index, before, answer)
    store<size>(edit target, index, before ^ answer)
  }
}
