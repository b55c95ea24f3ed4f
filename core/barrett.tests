import ./plain

fn expect_plain_product(modulus: Modulus, a: u64, b: u64) {
  expect Barrett.new(modulus).multiply(proof_only(modulus), a, b)
    == plain.multiply(modulus.polynomial(), a, b)
}

test "a product is the plain one, whatever the modulus" (width: Width, tail: u64, a: u64, b: u64) {
  modulus = Modulus { width, tail: tail >> (64 - width) }
  expect_plain_product(modulus, a & modulus.largest(), ~b & modulus.largest())
}

// Operands that are nearly all ones make the largest sums, which are the likeliest to carry.
test "no sum spills out of its gap" {
  width = each(1..=64)
  ones = u64.max_value() >> (64 - width)
  operands = [
    0,
    1,
    ones & 7,
    ones & 8,
    ones,
    ones >> 1,
    ones - 1,
    ones & every_fourth,
    ones & ~every_fourth,
  ]

  // A tail of only the top bit has a reciprocal that's all ones.
  for tail in [0, 1, ones, ones ^ (ones >> 1), ones & 0x1b] {
    for a in operands {
      for b in operands { expect_plain_product(Modulus { width, tail }, a, b) }
    }
  }
}

test "every product of two bytes is right" {
  polynomial = each(i128(0x11d), 0x1ff, 0x180)
  modulus = Modulus.of(polynomial) else panic("the degree is 8")
  barrett = Barrett.new(modulus)
  for a in 0..256 {
    for b in 0..256 {
      expect barrett.multiply(proof_only(modulus), u64(a), u64(b))
        == plain.multiply(polynomial, u64(a), u64(b))
    }
  }
}
