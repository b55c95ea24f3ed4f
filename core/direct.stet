// The ways to multiply a buffer that need no tables.

import ./laws/ring
import ./model { holds_elements, is_element, product_byte, symbol_at, symbol_bytes }
import ./modulus { Modulus }
import ./symbols { Mode, has_products }

internal fn multiply(modulus: Modulus, mode: Mode, constant: u64, source: [u8], edit target: [u8]) {
  require source.size == target.size
  proved require is_element(modulus.width, constant), holds_elements(modulus.width, source)
  claim has_products(modulus, mode, constant, source, old target, target)

  size = symbols.size_for(modulus.width)
  symbols.map(size, mode, source, edit target, a => modulus.multiply(a, constant))
  prove every at in 0..target.size {
    target[at] == mode.merged((old target)[at], product_byte(modulus, constant, source, at))
  } by {
    ring.product_commutes(modulus, constant, symbol_at(source, size, at / size))
  }
}

// Repair codes are full of 0s and 1s, and those need no multiplication at all.
internal simd fn multiply_by_bit(mode: Mode, is_one: Bool, source: [u8], edit target: [u8]) {
  require source.size == target.size
  claim every at in 0..target.size {
    target[at] == mode.merged((old target)[at], if is_one { source[at] } else { 0 })
  }

  match mode {
    :overwrite => if is_one { target.copy_from(source) } else { target.fill(0) }
    :accumulate => if is_one {
      for at in 0..source.size { target[at] ^= source[at] }
    }
  }
}

internal proof fn bits_are_trivial(modulus: Modulus, source: [u8]) {
  require holds_elements(modulus.width, source)
  claim every at in 0..source.size { product_byte(modulus, 0, source, at) == 0 }
  claim every at in 0..source.size { product_byte(modulus, 1, source, at) == source[at] } by {
    size = symbol_bytes(modulus.width)
    ring.one_times(modulus, symbol_at(source, size, at / size))
  }
}
