import random { Rng }
import ./modulus { Width }
import ./plain
import ./samples { awkward_element, expect_plain_stripe, random_buffer }
import ../support/inputs { random_element, random_field }

const plenty = 1 << 20

// Compares all three calls with plain multiplication, on a random buffer of this many symbols.
fn expect_plain_bytes(multiplier: Multiplier, constant: u64, symbol_count: Size, edit rng: Rng) {
  source = random_buffer(multiplier.field, symbol_count, edit rng)
  before = rng.bytes(source.size)
  product = plain.multiply_buffer(multiplier.field.polynomial(), constant, source)

  var overwritten = copy before, accumulated = copy before, scaled = copy source
  multiplier.multiply(constant, source, edit overwritten)
  multiplier.multiply_add(constant, source, edit accumulated)
  multiplier.scale(constant, edit scaled)
  expect overwritten == product
  expect accumulated == plain.add_buffers(before, product)
  expect scaled == product
}

test "a symbol's low byte comes first" {
  var buffer: List<u8> = [0x01, 0x00, 0x00, 0x80]
  Multiplier.new(Field.new(0x1_100b), 0).scale(2, edit buffer)
  expect buffer == [0x02, 0x00, 0x0b, 0x10]
}

test "any buffer gets the plain bytes" (width: Width, symbol_count: u8, seed: u64) {
  var rng = random.new(seed)
  field = random_field(width, edit rng)
  expect_plain_bytes(
    Multiplier.new(field, plenty),
    awkward_element(field, edit rng),
    symbol_count,
    edit rng,
  )
}

test "scaling carries on past the end of a piece" {
  var rng = random.new(1)
  field = Field.of_width(each(8, 64))
  symbol_count = piece_size / field.symbol_size() + each(0, 1, 300)
  expect_plain_bytes(
    Multiplier.new(field, plenty),
    random_element(field, edit rng),
    symbol_count,
    edit rng,
  )
}

test "a call that's refused says why, and changes nothing" {
  multiplier = Multiplier.new(Field.of_width(12), plenty)
  var target: List<u8> = [1, 2, 3, 0x14]
  expect multiplier.multiply(0x1000, [1, 0, 1, 0], edit target) fails :constant_outside_field
  expect multiplier.multiply_add(2, [1, 0], edit target) fails :sizes_differ
  expect multiplier.multiply(2, [1, 0, 1], edit target[..3]) fails :partial_symbol
  expect multiplier.multiply_add(0, [1, 0, 0, 0x10], edit target) fails :symbol_outside_field(1)
  expect multiplier.scale(2, edit target) fails :symbol_outside_field(1)
  expect target == [1, 2, 3, 0x14]
}

test "every method gives the plain bytes at every width" {
  (method, width) = (each(Method.all), each(1..=64))
  var rng = random.new(width)
  field = random_field(width, edit rng)
  if method.table_bytes(field) is none {
    expect Multiplier.using(method, field, plenty) fails :unsuited_to_field
    return
  }

  multiplier = Multiplier.using(method, field, plenty)
  expect multiplier.method_for(0) == method and multiplier.method_for(1 << 30) == method
  for constant in [0, 1, plain.largest(field.polynomial()), random_element(field, edit rng)] {
    expect_plain_bytes(multiplier, constant, 70, edit rng)
  }
}

test "every method gets every product of two bytes right" {
  field = Field.new(0x11b)
  multipliers = Method.all.map(method => Multiplier.using(method, field, plenty))
  source = List.filled_by(256, i => u8(i))
  var target = copy source
  for constant in 0..256 {
    expected = plain.multiply_buffer(0x11b, u64(constant), source)
    for multiplier in multipliers {
      multiplier.multiply(u64(constant), source, edit target)
      expect target == expected
    }
  }
}

test "a method takes just the memory that it says, and is refused a byte less" {
  (method, field) = (each(Method.all), Field.of_width(each(1, 4, 8, 12, 16, 20, 32, 33, 64)))
  bytes = method.table_bytes(field) else return
  expect Multiplier.using(method, field, bytes).table_bytes() == bytes
  if bytes > 0 {
    expect Multiplier.using(method, field, bytes - 1) fails :needs_bytes(needed) and needed == bytes
  }
}

test "any allowance is kept to, and gives the plain bytes" (width: Width, bits: u8, seed: u64) {
  var rng = random.new(seed)
  field = random_field(width, edit rng)
  allowance = rng.below(1 << (bits % 21))
  multiplier = Multiplier.new(field, allowance)
  expect multiplier.table_bytes() <= allowance
  expect_plain_bytes(multiplier, random_element(field, edit rng), rng.below(200), edit rng)
}

test "the method follows the buffer's length and the allowance" {
  roomy = Multiplier.new(Field.of_width(12), plenty)
  expect roomy.method_for(8) == :logarithms and roomy.method_for(4096) == :split_tables

  field = Field.new(0x1_100b)
  tight = Multiplier.new(field, 128)
  expect tight.method_for(2) == :shift_and_xor and tight.method_for(4096) == :split_tables
  expect Multiplier.new(field, 127).method_for(4096) == :shift_and_xor
}

// Random symbols of a wide field almost never have a coordinate of 0, which has no logarithm.
test "a tower handles constants and symbols that lie in its subfield" {
  (method, width, parts) = each((Method.half_tower, 32, 2), (Method.quarter_tower, 64, 4))
  field = Field.of_width(width)
  in_subfield = field.power(field.generator, plain.largest(field.polynomial()) / 0xffff)
  elements = List.filled_by(parts, part => field.multiply(in_subfield, u64(1) << part))
  source = elements.flat_map(element => copy element.le_bytes()[..field.symbol_size()])
  multiplier = Multiplier.using(method, field, plenty)
  for constant in elements {
    var product = copy source
    multiplier.scale(constant, edit product)
    expect product == plain.multiply_buffer(field.polynomial(), constant, source)
  }
}

test "a tower serves short buffers where logarithms don't fit" {
  expect Multiplier.new(Field.of_width(16), 8192).method_for(4) == :half_tower
  expect Multiplier.new(Field.of_width(24), plenty).method_for(8) == :half_tower
  expect Multiplier.new(Field.of_width(32), 16_384).method_for(4) == :quarter_tower
  expect Multiplier.new(Field.of_width(32), plenty).method_for(4) == :quarter_tower
  expect Multiplier.new(Field.of_width(61), plenty).method_for(0) == :shift_and_xor
}

test "kept tables and split tables have to fit together" {
  field = Field.of_width(8)
  both = 1536 + 32
  expect Multiplier.new(field, both).table_bytes() == both

  // With a byte less, the logarithms give way to a smaller tower.
  expect Multiplier.new(field, both - 1).table_bytes() == 608 + 32
}

fn expect_plain_combine(
  multiplier: Multiplier,
  source_count: Size,
  target_count: Size,
  symbol_count: Size,
  edit rng: Rng,
) {
  expect_plain_stripe(
    multiplier.field,
    source_count,
    target_count,
    symbol_count,
    edit rng,
    (matrix, sources, edit targets) => multiplier.combine(matrix, sources, edit targets),
  )
}

test "any stripe gets the plain bytes" (width: Width, symbol_count: u8, seed: u64) {
  var rng = random.new(seed)
  multiplier = Multiplier.new(random_field(width, edit rng), rng.below(1 << rng.between(0, 17)))
  expect_plain_combine(multiplier, rng.below(7), rng.below(6), symbol_count % 80, edit rng)
}

test "every method combines stripes, even empty ones" {
  var rng = random.new(3)
  multiplier = Multiplier.using(each(Method.all), Field.of_width(12), plenty)
  expect_plain_combine(multiplier, each(0, 1, 3), each(0, 1, 2), each(0, 5), edit rng)
}

test "a stripe that's refused says why, and changes nothing" {
  multiplier = Multiplier.new(Field.of_width(12), plenty)
  matrix: List<List<u64>> = [[2, 3], [4, 5]]
  (good, bad) = ("\t\t\t\t".bytes, "\t\tzz".bytes)
  var targets: List<List<u8>> = [[1, 2, 3, 4], [5, 6, 7, 8]]
  expect multiplier.combine(
    [[2, 3], [4, 0x1000]],
    [good, bad[..3]],
    edit targets,
  ) fails :constant_outside_field
  expect multiplier.combine(matrix[..1], [good, good], edit targets) fails :sizes_differ
  expect multiplier.combine([[2, 3], [4]], [good, good], edit targets) fails :sizes_differ
  expect multiplier.combine(matrix, [bad, good[..2]], edit targets) fails :sizes_differ
  expect multiplier.combine(matrix, [good[..2], good[..2]], edit targets) fails :sizes_differ
  expect multiplier.combine(matrix, [good, bad], edit targets) fails :symbol_outside_field(1)
  expect targets == [[1, 2, 3, 4], [5, 6, 7, 8]]

  var uneven: List<List<u8>> = [[1, 2, 3], [5, 6, 7, 8]]
  expect multiplier.combine(matrix, [good[..3], good[..3]], edit uneven) fails :sizes_differ
  expect multiplier.combine(
    matrix[..1],
    [bad[..3], good[..3]],
    edit uneven[..1],
  ) fails :partial_symbol
}

test "a stripe is refused wherever its one fault is" {
  multiplier = Multiplier.new(Field.of_width(12), plenty)
  (row, column) = (each(0..5), each(0..3))
  var matrix = List.filled(5, List.filled(3, u64(7)))
  var sources = List.filled(3, List.filled(6, u8(1)))
  var targets = List.filled(5, List.filled(6, u8(9)))
  expected: BufferError = match each(0..5) {
    0 => {
      matrix[row][column] = 0x1000
      :constant_outside_field
    }
    1 => {
      matrix[row].truncate(column)
      :sizes_differ
    }
    2 => {
      sources[column].truncate(4)
      :sizes_differ
    }
    3 => {
      targets[row].truncate(4)
      :sizes_differ
    }
    else => {
      sources[column][2 * (row % 3) + 1] = 0x10
      :symbol_outside_field(row % 3)
    }
  }

  before = copy targets
  expect multiplier.combine(matrix, sources.map(source => source[..]), edit targets) fails error
    and error == expected
  expect targets == before
}

test "a bad symbol's place is counted within the first source that has one" {
  multiplier = Multiplier.new(Field.of_width(4), plenty)
  sources: List<List<u8>> = [[1, 1, 1], [1, 16, 16], [16, 1, 1]]
  var targets: List<List<u8>> = [[0, 0, 0]]
  expect multiplier.combine(
    [[1, 2, 3]],
    sources.map(source => source[..]),
    edit targets,
  ) fails :symbol_outside_field(1)
}

test "a call with several faults reports the first in the notes' order" {
  multiplier = Multiplier.new(Field.of_width(12), plenty)
  source: List<u8> = [0, 0x10, 0]
  var target: List<u8> = [1, 2, 3, 4]
  expect multiplier.multiply(0x1000, source, edit target) fails :constant_outside_field
  expect multiplier.multiply(2, source, edit target) fails :sizes_differ
  expect multiplier.multiply(2, source, edit target[..3]) fails :partial_symbol
}

test "short shards get the plain bytes at every width" {
  width = each(1..=64)
  var rng = random.new(width)
  multiplier = Multiplier.new(random_field(width, edit rng), 1 << 16)
  for target_count in 1..=5 {
    expect_plain_combine(multiplier, rng.between(4, 6), target_count, rng.below(20), edit rng)
  }
}

test "long shards get the plain bytes at every width" {
  width = each(1..=64)
  var rng = random.new(width)
  multiplier = Multiplier.new(random_field(width, edit rng), 1 << 16)
  expect_plain_combine(multiplier, 4, rng.between(2, 4), rng.between(65, 130), edit rng)
}

// The estimate picks each group's method, so these may not take two passes. hankel.tests has
// stripes that always do.
test "a stripe may have more sources and targets than one pass takes" {
  var rng = random.new(5)
  multiplier = Multiplier.new(Field.of_width(each(8, 16, 32, 64)), plenty)
  expect_plain_combine(multiplier, hankel.max_sources + 1, 6, each(65, 128), edit rng)
}

test "stripes get their own tables only if those fit beside the kept ones" {
  (field, both) = (Field.of_width(32), 9728 + 13_824)
  expect Multiplier.new(field, both).table_bytes() == both
  expect Multiplier.new(field, both - 1).table_bytes() == 9728 + 512
}
