import random { Rng }
import ./modulus { Width }
import ./plain
import ./samples { awkward_element, random_buffer, random_element, random_field }

// Compares all three calls with plain multiplication, on a random buffer of this many symbols.
fn expect_plain_bytes(multiplier: Multiplier, constant: u64, symbol_count: Size, edit rng: Rng) {
  source = random_buffer(multiplier.field, symbol_count, edit rng)
  before = rng.bytes(source.size)
  product = plain.multiply_buffer(multiplier.field.polynomial(), constant, source)

  var overwritten = copy before, accumulated = copy before, scaled = copy source
  multiplier.multiply(constant, source, edit overwritten)
  multiplier.multiply_add(constant, source, edit accumulated)
  multiplier.scale(constant, edit scaled)
  expect overwritten == product
  expect accumulated == plain.add_buffers(before, product)
  expect scaled == product
}

test "a symbol's low byte comes first" {
  var buffer: List<u8> = [0x01, 0x00, 0x00, 0x80]
  Multiplier.new(Field.new(0x1_100b)).scale(2, edit buffer)
  expect buffer == [0x02, 0x00, 0x0b, 0x10]
}

test "any buffer gets the plain bytes" (width: Width, symbol_count: u8, seed: u64) {
  var rng = random.new(seed)
  field = random_field(width, edit rng)
  expect_plain_bytes(
    Multiplier.new(field),
    awkward_element(field, edit rng),
    symbol_count,
    edit rng,
  )
}

test "scaling carries on past the end of a piece" {
  var rng = random.new(1)
  field = Field.of_width(each(8, 64))
  symbol_count = scale_piece_size / field.symbol_size() + each(0, 1, 300)
  expect_plain_bytes(Multiplier.new(field), random_element(field, edit rng), symbol_count, edit rng)
}

test "a call that's refused says why, and changes nothing" {
  multiplier = Multiplier.new(Field.of_width(12))
  var target: List<u8> = [1, 2, 3, 0x14]
  expect multiplier.multiply(0x1000, [1, 0, 1, 0], edit target) fails :constant_outside_field
  expect multiplier.multiply_add(2, [1, 0], edit target) fails :sizes_differ
  expect multiplier.multiply(2, [1, 0, 1], edit target[..3]) fails :partial_symbol
  expect multiplier.multiply_add(0, [1, 0, 0, 0x10], edit target) fails :symbol_outside_field(1)
  expect multiplier.scale(2, edit target) fails :symbol_outside_field(1)
  expect target == [1, 2, 3, 0x14]
}
