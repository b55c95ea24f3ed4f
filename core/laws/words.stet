// Lemmas about the bytes of a word.

import ../model { word_at }

pub proof fn bytes_of_word(buffer: [u8], start: Int, size: Int) {
  claim every k in 0..8 {
    byte_of(word_at(buffer, start, size), k)
      == if k < size { buffer.get(start + k) else 0 } else { 0 }
  }

  decreases size

  if size > 0 {
    bytes_of_word(buffer, start + 1, size - 1)
    unfold word_at(buffer, start, size)
    bytes_after_push(buffer.get(start) else 0, word_at(buffer, start + 1, size - 1))
  }
}

proof fn bytes_after_push(low: u8, rest: u64) {
  claim byte_of(u64(low) | (rest <<% 8), 0) == low by bits
  claim every k in 1..8 { byte_of(u64(low) | (rest <<% 8), k) == byte_of(rest, k - 1) } by bits
}

pub proof fn same_bytes_are_equal(a: u64, b: u64) {
  require every k in 0..8 { byte_of(a, k) == byte_of(b, k) }
  claim a == b by bits
}

// The converse of `bytes_of_word`.
pub proof fn is_word_at(word: u64, buffer: [u8], start: Int, size: Int) {
  require every k in 0..8 {
    byte_of(word, k) == if k < size { buffer.get(start + k) else 0 } else { 0 }
  }

  claim word == word_at(buffer, start, size)

  bytes_of_word(buffer, start, size)
  same_bytes_are_equal(word, word_at(buffer, start, size))
}

pub proof fn padded_load(buffer: [u8], start: Int, size: Int) {
  require 0 <= start, 0 <= size <= 8, start + size <= buffer.size
  claim buffer[start..start + size].load_le64_padded() == word_at(buffer, start, size)

  is_word_at(buffer[start..start + size].load_le64_padded(), buffer, start, size)
}
