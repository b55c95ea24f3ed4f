// What the claims mean by an element, a product, a root and a symbol of a buffer. These definitions
// call none of the package's code, so that a slip there can't change them too.

import ./modulus { Modulus, Width }

internal spec fn is_element(width: Width, number: u64) -> Bool { number < 1 << width }

internal spec fn low_bits(number: u64, count: Int) -> u64 {
  if count >= 64 { number } else if count <= 0 { 0 } else { number & ~(u64.max_value() <<% count) }
}

// The term if that bit of the number is set, and otherwise 0.
internal spec fn picked(term: u64, number: u64, bit: Int) -> u64 {
  opaque

  claim result == 0 or result == term

  if has_bit(number, bit) { term } else { 0 }
}

// An element times x. The bit that's shifted out stands for x^width, which equals the tail.
internal spec fn shifted(modulus: Modulus, a: u64) -> u64 {
  opaque

  claim is_element(modulus.width, result)
  claim if a == 0 { result == 0 }

  low_bits(a <<% 1, modulus.width) ^ if has_bit(a, modulus.width - 1) { modulus.tail } else { 0 }
}

// Plain shift-and-XOR multiplication, which every method is proved to agree with.
internal spec fn product(modulus: Modulus, a: u64, b: u64) -> u64 {
  opaque

  decreases b
  claim if is_element(modulus.width, a) { is_element(modulus.width, result) }
  claim if a == 0 or b == 0 { result == 0 }

  if b == 0 { return 0 }
  shifted(modulus, product(modulus, a, b >> 1)) ^ picked(a, b, 0)
}

// An element times x^count.
internal spec fn raised(modulus: Modulus, a: u64, count: Int) -> u64 {
  opaque

  decreases count
  claim if is_element(modulus.width, a) { is_element(modulus.width, result) }
  claim if a == 0 or count <= 0 { result == a }

  if count <= 0 { a } else { shifted(modulus, raised(modulus, a, count - 1)) }
}

internal spec fn power(modulus: Modulus, base: u64, exponent: Int) -> u64 {
  opaque

  decreases exponent
  claim is_element(modulus.width, result)
  claim if exponent <= 0 { result == 1 }

  if exponent <= 0 { 1 } else { product(modulus, power(modulus, base, exponent - 1), base) }
}

// Whether each element but 0 is one of the base's powers.
internal spec fn generates(modulus: Modulus, base: u64) -> Bool {
  opaque

  count = 1 << modulus.width
  every element in 1..count {
    any exponent in 0..count - 1 { power(modulus, base, exponent) == element }
  }
}

// Long division, which brings down one term at a time.
internal spec fn remainder(dividend: i128, divisor: Modulus) -> u64 {
  opaque

  decreases dividend

  if dividend <= 0 {
    0
  } else {
    shifted(divisor, remainder(dividend >> 1, divisor)) ^ u64(dividend & 1)
  }
}

// Whether a polynomial is a multiple of one whose degree is lower, but at least 1.
internal spec fn factors(polynomial: i128) -> Bool {
  opaque

  any divisor: Modulus {
    polynomial >> divisor.width > 1 and remainder(polynomial, divisor) == 0
  }
}

internal spec fn is_smallest_irreducible(width: Width, polynomial: i128) -> Bool {
  polynomial >> width == 1
    and not factors(polynomial)
    and every smaller in 1 << width..polynomial { factors(i128(smaller)) }
}

// A polynomial's value at an element, by Horner's rule.
internal spec fn value_at(modulus: Modulus, point: u64, polynomial: i128) -> u64 {
  opaque

  decreases polynomial
  claim is_element(modulus.width, result)
  claim if polynomial <= 0 { result == 0 }

  if polynomial <= 0 { return 0 }
  higher = product(modulus, value_at(modulus, point, polynomial >> 1), point)
  prove is_element(modulus.width, higher ^ u64(polynomial & 1)) by bits
  higher ^ u64(polynomial & 1)
}

internal spec fn is_smallest_root(modulus: Modulus, root: u64, polynomial: i128) -> Bool {
  is_element(modulus.width, root)
    and value_at(modulus, root, polynomial) == 0
    and every smaller: u64 {
      smaller >= root or value_at(modulus, smaller, polynomial) != 0
    }
}

// The smallest of 1, 2, 4 and 8 bytes that holds an element.
internal spec fn symbol_bytes(width: Width) -> Int {
  if width <= 8 { 1 } else if width <= 16 { 2 } else if width <= 32 { 4 } else { 8 }
}

// The number in `size` bytes from `start`, low byte first. Bytes past the buffer's end are 0.
internal spec fn word_at(buffer: [u8], start: Int, size: Int) -> u64 {
  opaque

  decreases size

  if size <= 0 { return 0 }
  u64(buffer.get(start) else 0) | (word_at(buffer, start + 1, size - 1) <<% 8)
}

internal spec fn symbol_at(buffer: [u8], size: Int, index: Int) -> u64 {
  word_at(buffer, size * index, size)
}

// Whether the first `count` symbols are all elements.
internal spec fn starts_with_elements(width: Width, buffer: [u8], count: Int) -> Bool {
  every index in 0..count {
    is_element(width, symbol_at(buffer, symbol_bytes(width), index))
  }
}

// Whether the buffer is a whole number of symbols, which are all elements.
internal spec fn holds_elements(width: Width, buffer: [u8]) -> Bool {
  opaque

  buffer.size % symbol_bytes(width) == 0
    and starts_with_elements(width, buffer, buffer.size / symbol_bytes(width))
}

internal spec fn is_first_outsider(width: Width, buffer: [u8], index: Int) -> Bool {
  opaque

  starts_with_elements(width, buffer, index)
    and not is_element(width, symbol_at(buffer, symbol_bytes(width), index))
}

// Byte `at` of the constant times the source.
internal spec fn product_byte(modulus: Modulus, constant: u64, source: [u8], at: Int) -> u8 {
  opaque

  size = symbol_bytes(modulus.width)
  byte_in(product(modulus, constant, symbol_at(source, size, at / size)), size, at)
}

// The sum of the first `count` constants, each times this symbol of its source.
internal spec fn combination(
  modulus: Modulus,
  constants: [u64],
  sources: [[u8]],
  index: Int,
  count: Int,
) -> u64 {
  opaque

  require 0 <= count <= min(constants.size, sources.size)
  decreases count
  claim if count == 0 { result == 0 }

  if count == 0 { return 0 }
  symbol = symbol_at(sources[count - 1], symbol_bytes(modulus.width), index)
  combination(modulus, constants, sources, index, count - 1)
    ^ product(modulus, constants[count - 1], symbol)
}

// Byte `at` of the sum of each constant times its source.
internal spec fn combined_byte(modulus: Modulus, constants: [u64], sources: [[u8]], at: Int) -> u8 {
  opaque

  require sources.size <= constants.size

  size = symbol_bytes(modulus.width)
  byte_in(combination(modulus, constants, sources, at / size, sources.size), size, at)
}

// The byte of a symbol that would lie at this place in a buffer.
internal spec fn byte_in(symbol: u64, size: Int, at: Int) -> u8 {
  if 1 <= size <= 8 and at >= 0 { byte_of(symbol, at % size) } else { 0 }
}

// The sum of the first `count` constants, each times its value.
internal spec fn dot(modulus: Modulus, constants: [u64], values: [u64], count: Int) -> u64 {
  opaque

  require 0 <= count <= min(constants.size, values.size)
  decreases count
  claim if count == 0 { result == 0 }

  if count == 0 { return 0 }
  dot(modulus, constants, values, count - 1)
    ^ product(modulus, constants[count - 1], values[count - 1])
}

// Whether this is a stripe of one symbol, for the code with these rows: an element for each data
// shard, and then each row's sum of those.
internal spec fn is_codeword(modulus: Modulus, rows: [List<u64>], word: [u64]) -> Bool {
  opaque

  (every value in word { is_element(modulus.width, value) }) and every index, row in rows {
    word.size == row.size + rows.size
      and word[row.size + index] == dot(modulus, row, word, row.size)
  }
}

// Whether the survivors determine a shard. If they don't, some stripe looks just like all zeros to
// them, though that shard isn't zero, so no method could rebuild it.
internal spec fn determines(
  modulus: Modulus,
  rows: [List<u64>],
  survivors: [Int],
  shard: Int,
) -> Bool {
  opaque

  every word: List<u64> {
    if is_codeword(modulus, rows, word)
        and every survivor in survivors { word.get(survivor) == 0 } {
      word.get(shard) == 0
    }
  }
}
