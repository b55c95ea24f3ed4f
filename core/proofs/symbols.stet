part of symbols

internal proof fn any_bytes_are_elements(width: Width, buffer: [u8]) {
  require width == 8 * symbol_bytes(width)
  claim holds_elements(width, buffer) == (buffer.size % symbol_bytes(width) == 0)
}

// Whether each bit of `part` is set in `whole`.
spec fn is_within(bits: u8, whole: u8) -> Bool { bits & ~whole == 0 }

proof fn merging_keeps_bits(buffer: [u8], merged: u64, word: Int) {
  require 0 <= word, 8 * word + 8 <= buffer.size
  claim every at in 0..buffer.size {
    if at / 8 == word or is_within(buffer[at], byte_of(merged, at % 8)) {
      is_within(buffer[at], byte_of(merged | buffer.load_le64(8 * word), at % 8))
    }
  } by {
    merged_byte(buffer[at], merged, buffer.load_le64(8 * word), at % 8)
  }
}

proof fn merged_byte(byte: u8, a: u64, b: u64, k: Int) {
  require 0 <= k < 8
  claim if is_within(byte, byte_of(a, k)) or byte == byte_of(b, k) {
    is_within(byte, byte_of(a | b, k))
  } by bits
}

// `whole` has the bits of all the buffer's words, and `folded` has those of all its symbols.
proof fn covered_symbols_are_elements(width: Width, buffer: [u8], whole: u64, folded: u64) {
  spec size = symbol_bytes(width)

  require every at in 0..buffer.size { is_within(buffer[at], byte_of(whole, at % 8)) }
  require every k in 0..8 { is_within(byte_of(whole, k), byte_of(folded, k % size)) }
  require folded.bit_width() <= width

  claim starts_with_elements(width, buffer, buffer.size / size)

  prove every index in 0..buffer.size / size {
    is_element(width, symbol_at(buffer, size, index))
  } by {
    symbol = symbol_at(buffer, size, index)
    prove every k in 0..8 { is_within(byte_of(symbol, k), byte_of(folded, k)) } by {
      if k < size {
        at = size * index + k
        within_is_transitive(buffer[at], byte_of(whole, at % 8), byte_of(folded, k))
      }
    }

    covered_word_is_element(width, symbol, folded)
  }
}

proof fn within_is_transitive(a: u8, b: u8, c: u8) {
  require is_within(a, b), is_within(b, c)
  claim is_within(a, c) by bits
}

proof fn covered_word_is_element(width: Width, word: u64, cover: u64) {
  require every k in 0..8 { is_within(byte_of(word, k), byte_of(cover, k)) }
  require cover.bit_width() <= width
  claim is_element(width, word) by bits
}

spec fn fold(size: Int, word: u64) -> u64 {
  halves = if size <= 4 { (word | (word >> 32)) & 0xffff_ffff } else { word }
  quarters = if size <= 2 { (halves | (halves >> 16)) & 0xffff } else { halves }
  if size <= 1 { (quarters | (quarters >> 8)) & 0xff } else { quarters }
}

proof fn folding_keeps_bits(size: SymbolSize, whole: u64, merged: u64) {
  require merged == fold(size, whole)
  claim every k in 0..8 { is_within(byte_of(whole, k), byte_of(merged, k % size)) }

  prove every k in 0..8 {
    is_within(byte_of(whole, k), byte_of(fold(1, whole), 0))
      and is_within(byte_of(whole, k), byte_of(fold(2, whole), k % 2))
      and is_within(byte_of(whole, k), byte_of(fold(4, whole), k % 4))
      and is_within(byte_of(whole, k), byte_of(whole, k))
  } by bits
}

proof fn merging_symbols<size>(mode: Mode, target: [u8], index: Int, before: u64, answer: u64) {
  require 0 <= index, size * (index + 1) <= target.size
  require before == if mode is :accumulate { symbol_at(target, size, index) } else { 0 }
  claim every at in size * index..size * (index + 1) {
    byte_in(before ^ answer, size, at) == mode.merged(target[at], byte_in(answer, size, at))
  } by {
    words.bytes_of_word(target, size * index, size)
    words.byte_of_sum(before, answer, at % size)
  }
}

internal proof fn elements_are_whole(width: Width, buffer: [u8]) {
  require holds_elements(width, buffer)
  claim buffer.size % symbol_bytes(width) == 0
}

internal proof fn byte_is_in_element(width: Width, buffer: [u8], at: Int) {
  spec size = symbol_bytes(width)

  require holds_elements(width, buffer), 0 <= at < buffer.size

  claim is_element(width, symbol_at(buffer, size, at / size))
}

// Whether `piece` is a copy of the buffer from `start`, with zeros past the buffer's end.
internal spec fn is_piece(piece: [u8], buffer: [u8], start: Int) -> Bool {
  start >= 0 and every at in 0..piece.size { piece[at] == (buffer.get(start + at) else 0) }
}

internal proof fn piece_has_symbol(
  size: SymbolSize,
  buffer: [u8],
  start: Int,
  piece: [u8],
  at: Int,
) {
  require is_piece(piece, buffer, start),
    start % size == 0,
    piece.size % size == 0,
    0 <= at < piece.size
  claim symbol_at(piece, size, at / size) == symbol_at(buffer, size, (start + at) / size)
  claim (start + at) % size == at % size

  words.same_word(piece, size * (at / size), buffer, size * ((start + at) / size), size)
}

internal proof fn piece_holds_elements(width: Width, buffer: [u8], start: Int, piece: [u8]) {
  require holds_elements(width, buffer), is_piece(piece, buffer, start), start % 8 == 0
  require start + piece.size == buffer.size
    or piece.size % 8 == 0 and start + piece.size < buffer.size
  claim holds_elements(width, piece)

  size = symbol_bytes(width)
  prove every index in 0..piece.size / size {
    is_element(width, symbol_at(piece, size, index))
  } by {
    piece_has_symbol(size, buffer, start, piece, size * index)
  }
}

internal proof fn piece_has_products(
  modulus: Modulus,
  constant: u64,
  source: [u8],
  start: Int,
  piece: [u8],
) {
  require is_piece(piece, source, start),
    start % 8 == 0,
    piece.size % symbol_bytes(modulus.width) == 0
  claim every at in 0..piece.size {
    product_byte(modulus, constant, piece, at)
      == product_byte(modulus, constant, source, start + at)
  }
}
