// What the methods for a whole stripe ask for and promise.

import ./ring
import ../model {
  byte_in, combination, combined_byte, is_element, product, product_byte, symbol_at, symbol_bytes,
}
import ../modulus { Modulus }

pub spec fn are_elements(modulus: Modulus, constants: [u64]) -> Bool {
  every constant in constants { is_element(modulus.width, constant) }
}

// Whether there's an element for each target and source, and every shard has this length.
pub spec fn shapes_agree(
  modulus: Modulus,
  matrix: [List<u64>],
  sources: [[u8]],
  targets: [List<u8>],
  length: Int,
) -> Bool {
  matrix.size == targets.size
    and (every row in matrix { row.size == sources.size and are_elements(modulus, row) })
    and length % symbol_bytes(modulus.width) == 0
    and (every target in targets { target.size == length })
    and every source in sources { source.size == length }
}

// Whether the target's first `end` bytes are the sum of each constant times its source.
pub spec fn is_combined(
  modulus: Modulus,
  constants: [u64],
  sources: [[u8]],
  target: [u8],
  end: Int,
) -> Bool {
  constants.size == sources.size and every at in 0..min(end, target.size) {
    target[at] == combined_byte(modulus, constants, sources, at)
  }
}

pub spec fn are_combined(
  modulus: Modulus,
  matrix: [List<u64>],
  sources: [[u8]],
  targets: [List<u8>],
  length: Int,
) -> Bool {
  matrix.size == targets.size and every index, target in targets {
    target.size == length and is_combined(modulus, matrix[index], sources, target, length)
  }
}

pub proof fn combination_grows(
  m: Modulus,
  constants: [u64],
  sources: [[u8]],
  index: Int,
  count: Int,
) {
  require 0 <= count < min(constants.size, sources.size)
  claim combination(m, constants, sources, index, count + 1)
    == combination(m, constants, sources, index, count)
      ^ product(m, constants[count], symbol_at(sources[count], symbol_bytes(m.width), index))
}

pub proof fn combination_is_element(
  m: Modulus,
  constants: [u64],
  sources: [[u8]],
  index: Int,
  count: Int,
) {
  require 0 <= count <= min(constants.size, sources.size), are_elements(m, constants)
  claim is_element(m.width, combination(m, constants, sources, index, count))
  decreases count

  if count > 0 {
    symbol = symbol_at(sources[count - 1], symbol_bytes(m.width), index)
    combination_is_element(m, constants, sources, index, count - 1)
    ring.sum_is_element(
      m.width,
      combination(m, constants, sources, index, count - 1),
      product(m, constants[count - 1], symbol),
    )
  }
}

// Byte `at` of the combination of the first `count` sources.
pub spec fn partial_byte(m: Modulus, constants: [u64], sources: [[u8]], at: Int, count: Int) -> u8 {
  opaque

  require 0 <= count <= min(constants.size, sources.size)

  size = symbol_bytes(m.width)
  byte_in(combination(m, constants, sources, at / size, count), size, at)
}

pub proof fn whole_byte(m: Modulus, constants: [u64], sources: [[u8]], at: Int) {
  require sources.size <= constants.size
  claim partial_byte(m, constants, sources, at, sources.size)
    == combined_byte(m, constants, sources, at)
  claim partial_byte(m, constants, sources, at, 0) == 0
}

pub proof fn partial_byte_grows(
  m: Modulus,
  constants: [u64],
  sources: [[u8]],
  at: Int,
  count: Int,
) {
  require 0 <= count < min(constants.size, sources.size), at >= 0
  claim partial_byte(m, constants, sources, at, count + 1)
    == partial_byte(m, constants, sources, at, count)
      ^ product_byte(m, constants[count], sources[count], at)

  size = symbol_bytes(m.width)
  combination_grows(m, constants, sources, at / size, count)
}

// Some later sources can be combined apart, by another list that starts with their constants.
pub proof fn partial_byte_splits(
  m: Modulus,
  constants: [u64],
  sources: [[u8]],
  first: Int,
  later: [u64],
  part: [[u8]],
  at: Int,
  count: Int,
) {
  require first >= 0,
    0 <= count <= min(later.size, part.size),
    first + count <= min(constants.size, sources.size),
    at >= 0
  require every index in 0..count {
    later[index] == constants[first + index] and part[index] == sources[first + index]
  }

  claim partial_byte(m, constants, sources, at, first + count)
    == partial_byte(m, constants, sources, at, first) ^ partial_byte(m, later, part, at, count)
  decreases count

  if count > 0 {
    last = count - 1
    partial_byte_splits(m, constants, sources, first, later, part, at, last)
    partial_byte_grows(m, later, part, at, last)
  }
}

// A symbol whose bytes are all those of an element is that element.
pub proof fn symbol_has_bytes(m: Modulus, buffer: [u8], index: Int, element: u64) {
  spec size = symbol_bytes(m.width)

  require is_element(m.width, element), 0 <= index < buffer.size / size
  require every at in size * index..size * index + size { buffer[at] == byte_in(element, size, at) }

  claim symbol_at(buffer, size, index) == element

  prove every k in 0..size { buffer[size * index + k] == byte_of(element, k) }
}

pub proof fn combined_symbol(
  m: Modulus,
  constants: [u64],
  sources: [[u8]],
  target: [u8],
  index: Int,
) {
  spec size = symbol_bytes(m.width)

  require are_elements(m, constants), is_combined(m, constants, sources, target, target.size)
  require 0 <= index < target.size / size

  claim symbol_at(target, size, index) == combination(m, constants, sources, index, sources.size)
  claim is_element(m.width, symbol_at(target, size, index))

  sum = combination(m, constants, sources, index, sources.size)
  combination_is_element(m, constants, sources, index, sources.size)
  symbol_has_bytes(m, target, index, sum)
}
