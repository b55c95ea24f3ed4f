// What the claims mean by an element and by a symbol of a buffer. These definitions call none of
// the package's code, so that a slip there can't change them too.

import ./modulus { Width }

internal spec fn is_element(width: Width, number: u64) -> Bool { number < 1 << width }

// The smallest of 1, 2, 4 and 8 bytes that holds an element.
internal spec fn symbol_bytes(width: Width) -> Int {
  if width <= 8 { 1 } else if width <= 16 { 2 } else if width <= 32 { 4 } else { 8 }
}

// The number in `size` bytes from `start`, low byte first. Bytes past the buffer's end are 0.
internal spec fn word_at(buffer: [u8], start: Int, size: Int) -> u64 {
  opaque

  decreases size

  if size <= 0 { return 0 }
  u64(buffer.get(start) else 0) | (word_at(buffer, start + 1, size - 1) <<% 8)
}

internal spec fn symbol_at(buffer: [u8], size: Int, index: Int) -> u64 {
  word_at(buffer, size * index, size)
}

// Whether the first `count` symbols are all elements.
internal spec fn starts_with_elements(width: Width, buffer: [u8], count: Int) -> Bool {
  every index in 0..count {
    is_element(width, symbol_at(buffer, symbol_bytes(width), index))
  }
}

// Whether the buffer is a whole number of symbols, which are all elements.
internal spec fn holds_elements(width: Width, buffer: [u8]) -> Bool {
  opaque

  buffer.size % symbol_bytes(width) == 0
    and starts_with_elements(width, buffer, buffer.size / symbol_bytes(width))
}

internal spec fn is_first_outsider(width: Width, buffer: [u8], index: Int) -> Bool {
  opaque

  starts_with_elements(width, buffer, index)
    and not is_element(width, symbol_at(buffer, symbol_bytes(width), index))
}
