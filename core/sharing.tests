import ./code { Code }
import ./field { Field }
import ./sample_codes { local_code }

test "a standard code of 10 + 4 shares comb's tables up to one block, and hankel's beyond" {
  polynomial = each(i128(0x11d), 0x1_100b, 0x1_0040_0007, 0x1_0000_0000_0000_001b)
  code = Code.standard(Field.new(polynomial), 10, 4)
  (modulus, block) = (code.field.modulus, 64 * code.field.symbol_size())
  for length in 8..=block by 8 { expect choose(modulus, code.rows, length) == :comb }
  for length in block + 8..4096 by 8 { expect choose(modulus, code.rows, length) == :hankel }
  for bits in 12..=56 { expect choose(modulus, code.rows, 1 << bits) == :hankel }
}

test "local groups of long shards don't share tables" {
  modulus = Field.of_width(each(8, 16, 32, 64)).modulus
  expect choose(modulus, local_code().rows[..4], each(1400, 16 << 10, 1 << 20, 1 << 56)) is none
}

// Otherwise stress/main.stet would miss a version of the loop.
test "the stress program's long stripes share tables" {
  code = Code.standard(Field.of_width(each(8, 12, 16, 32, 64)), 23, each(2..=4))
  expect choose(code.field.modulus, code.rows, (64 << 10) + 3 * code.field.symbol_size()) == :hankel
}
