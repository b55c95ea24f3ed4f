// Slow and obvious arithmetic for the tests to compare with. It calls none of the package's code.

pub fn degree(polynomial: i128) -> Int {
  var highest = -1, left = polynomial
  while left > 0 { (highest, left) = (highest + 1, left >> 1) }
  highest
}

pub fn largest(polynomial: i128) -> u64 { u64((i128(1) << degree(polynomial)) - 1) }

// Long division over GF(2).
pub fn remainder(dividend: i128, divisor: i128) -> i128 {
  var left = dividend
  top = degree(divisor)
  for bit in reverse top..=degree(dividend) {
    if (left >> bit) & 1 == 1 { left ^= divisor << (bit - top) }
  }

  left
}

// The product before it's reduced.
pub fn whole_product(a: u64, b: u64) -> i128 {
  var sum = i128(0)
  for bit in 0..b.bit_width() {
    if (b >> bit) & 1 == 1 { sum ^= i128(a) << bit }
  }

  sum
}

pub fn multiply(polynomial: i128, a: u64, b: u64) -> u64 {
  u64(remainder(whole_product(a, b), polynomial))
}

// Tries every divisor of up to half the degree.
pub fn has_factor(polynomial: i128) -> Bool {
  for divisor in 2..2 << (degree(polynomial) / 2) {
    if remainder(polynomial, divisor) == 0 { return true }
  }

  false
}

// The worked example in the AES standard, FIPS 197.
expect multiply(0x11b, 0x57, 0x83) == 0xc1
