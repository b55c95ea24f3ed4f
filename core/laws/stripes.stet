// What the methods for a whole stripe ask for and promise.

import ./ring
import ./words
import ../model {
  byte_in, combination, combined_byte, is_element, product, product_byte, symbol_at, symbol_bytes,
}
import ../modulus { Modulus }

pub spec fn are_elements(modulus: Modulus, constants: [u64]) -> Bool {
  every constant in constants { is_element(modulus.width, constant) }
}

// Whether there's an element for each target and source, and every shard has this length.
pub spec fn has_shape(
  modulus: Modulus,
  matrix: [List<u64>],
  sources: [[u8]],
  targets: [List<u8>],
  length: Int,
) -> Bool {
  matrix.size == targets.size
    and (every row in matrix { row.size == sources.size and are_elements(modulus, row) })
    and length % symbol_bytes(modulus.width) == 0
    and (every target in targets { target.size == length })
    and every source in sources { source.size == length }
}

// Whether the target's first `end` bytes are the sum of each constant times its source.
pub spec fn is_combined(
  modulus: Modulus,
  constants: [u64],
  sources: [[u8]],
  target: [u8],
  end: Int,
) -> Bool {
  constants.size == sources.size and every at in 0..min(end, target.size) {
    target[at] == combined_byte(modulus, constants, sources, at)
  }
}

pub spec fn are_combined(
  modulus: Modulus,
  matrix: [List<u64>],
  sources: [[u8]],
  targets: [List<u8>],
  length: Int,
) -> Bool {
  matrix.size == targets.size and every index, target in targets {
    target.size == length and is_combined(modulus, matrix[index], sources, target, length)
  }
}

pub proof fn combination_grows(
  m: Modulus,
  constants: [u64],
  sources: [[u8]],
  index: Int,
  count: Int,
) {
  require 0 <= count < min(constants.size, sources.size)
  claim combination(m, constants, sources, index, count + 1)
    == combination(m, constants, sources, index, count)
      ^ product(m, constants[count], symbol_at(sources[count], symbol_bytes(m.width), index))
}

pub proof fn combination_is_element(
  m: Modulus,
  constants: [u64],
  sources: [[u8]],
  index: Int,
  count: Int,
) {
  require 0 <= count <= min(constants.size, sources.size), are_elements(m, constants)
  claim is_element(m.width, combination(m, constants, sources, index, count))
  decreases count

  if count > 0 {
    symbol = symbol_at(sources[count - 1], symbol_bytes(m.width), index)
    combination_is_element(m, constants, sources, index, count - 1)
    combination_grows(m, constants, sources, index, count - 1)
    ring.sum_is_element(
      m.width,
      combination(m, constants, sources, index, count - 1),
      product(m, constants[count - 1], symbol),
    )
  }
}
