// Lemmas about the bytes of a word.

import ../model { is_element, word_at }

pub proof fn bytes_of_word(buffer: [u8], start: Int, size: Int) {
  claim every k in 0..8 {
    byte_of(word_at(buffer, start, size), k)
      == if k < size { buffer.get(start + k) else 0 } else { 0 }
  }

  decreases size

  if size > 0 {
    bytes_of_word(buffer, start + 1, size - 1)
    bytes_after_push(buffer.get(start) else 0, word_at(buffer, start + 1, size - 1))
  }
}

proof fn bytes_after_push(low: u8, rest: u64) {
  claim byte_of(u64(low) | (rest <<% 8), 0) == low by bits
  claim every k in 1..8 { byte_of(u64(low) | (rest <<% 8), k) == byte_of(rest, k - 1) } by bits
}

pub proof fn same_bytes_are_equal(a: u64, b: u64) {
  require every k in 0..8 { byte_of(a, k) == byte_of(b, k) }
  claim a == b by bits
}

pub proof fn byte_of_sum(a: u64, b: u64, k: Int) {
  require 0 <= k < 8
  claim byte_of(a ^ b, k) == byte_of(a, k) ^ byte_of(b, k) by bits
}

pub proof fn byte_sums_regroup(a: u8, b: u8, c: u8, d: u8) {
  claim (a ^ b) ^ (c ^ d) == (a ^ c) ^ (b ^ d) by bits
}

pub proof fn word_fits(buffer: [u8], start: Int, size: Int) {
  require 1 <= size <= 8
  claim is_element(8 * size, word_at(buffer, start, size))
}

pub proof fn loads(buffer: [u8], at: Int) {
  require at >= 0
  claim if at + 1 <= buffer.size { word_at(buffer, at, 1) == buffer[at] }

  claim if at + 2 <= buffer.size { word_at(buffer, at, 2) == buffer.load_le16(at) }

  claim if at + 4 <= buffer.size { word_at(buffer, at, 4) == buffer.load_le32(at) }

  claim if at + 8 <= buffer.size { word_at(buffer, at, 8) == buffer.load_le64(at) }
}

// Two places that hold the same bytes hold the same word.
pub proof fn same_word(a: [u8], in_a: Int, b: [u8], in_b: Int, size: Int) {
  require every k in 0..size { (a.get(in_a + k) else 0) == (b.get(in_b + k) else 0) }
  claim word_at(a, in_a, size) == word_at(b, in_b, size)
}

pub proof fn high_bytes_are_zero(size: Int, word: u64) {
  require 1 <= size <= 8, is_element(8 * size, word)
  claim every k in 0..8 { k < size or byte_of(word, k) == 0 } by bits
}

pub proof fn stored_word_is_loaded(word: u64, buffer: [u8], start: Int, size: Int) {
  require 1 <= size <= 8, 0 <= start <= buffer.size - size, is_element(8 * size, word)
  require every k in 0..size { buffer[start + k] == byte_of(word, k) }
  claim word_at(buffer, start, size) == word
}

pub proof fn same_bits_are_equal(a: u64, b: u64) {
  require every k in 0..64 { has_bit(a, k) == has_bit(b, k) }
  claim a == b by bits
}

pub proof fn bit_of_sum(a: u64, b: u64, k: Int) {
  claim has_bit(a ^ b, k) == (has_bit(a, k) != has_bit(b, k)) by bits
}

pub proof fn bit_of_byte(word: u64, byte: Int, k: Int) {
  require 0 <= byte < 8
  claim has_bit(byte_of(word, byte), k) == (0 <= k < 8 and has_bit(word, 8 * byte + k)) by bits
}
