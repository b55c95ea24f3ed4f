import random
import ./modulus { Width }
import ./plain
import ./samples { awkward_element, converted_bytes, random_buffer }
import ../support/inputs { random_element, random_field }

test "every sum and product of bytes is preserved" {
  conversion = Conversion.new(Field.new(0x11d), Field.new(0x11b))
  images = List.filled_by(256, a => conversion.convert(u64(a)))
  expect images.sorted() == List.filled_by(256, a => u64(a))
  for a in 0..256 {
    for b in 0..=a {
      product = plain.multiply(0x11d, u64(a), u64(b))
      expect images[a ^ b] == images[a] ^ images[b]
      expect images[Int(product)] == plain.multiply(0x11b, images[a], images[b])
    }
  }
}

// Callers save converted data, so a later version has to choose the same map.
test "the choice of map doesn't change" {
  conversion = Conversion.new(Field.new(0x11b), Field.new(0x11d))
  expect conversion.matrix.columns == [0x01, 0x03, 0x05, 0x0f, 0x11, 0x33, 0x55, 0xff]
}

test "sums and products are preserved at every width" {
  width = each(1..=64)
  var rng = random.new(width)
  (from, to) = (random_field(width, edit rng), random_field(width, edit rng))
  conversion = Conversion.new(from, to)
  expect conversion.convert(1) == 1
  for _ in 0..50 {
    (a, b) = (awkward_element(from, edit rng), awkward_element(from, edit rng))
    (a_image, b_image) = (conversion.convert(a), conversion.convert(b))
    product = plain.multiply(from.polynomial(), a, b)
    expect to.has(a_image) and conversion.inverse().convert(a_image) == a
    expect conversion.convert(a ^ b) == a_image ^ b_image
    expect conversion.convert(product) == plain.multiply(to.polynomial(), a_image, b_image)
  }
}

test "conversions that are made separately agree" (width: Width, seed: u64) {
  var rng = random.new(seed)
  [a, b, c] = List.filled_by(3, _ => random_field(width, edit rng)) else panic("there are three")
  a_to_b = Conversion.new(a, b)
  expect Conversion.new(b, a) == a_to_b.inverse()
  expect Conversion.new(b, c).matrix.after(a_to_b.matrix) == Conversion.new(a, c).matrix
  expect Conversion.new(a, a).matrix.columns == List.filled_by(width, bit => u64(1) << bit)
}

test "a buffer is converted symbol by symbol, whatever the allowance" {
  var rng = random.new(7)
  width = each(1, 5, 8, 11, 16, 24, 32, 47, 64)
  conversion = Conversion.new(random_field(width, edit rng), random_field(width, edit rng))
  for symbol_count in [0, 1, 7, 8, 64, 150] {
    source = random_buffer(conversion.from, symbol_count, edit rng)
    expected = plain.map_buffer(conversion.from.polynomial(), source, a => conversion.convert(a))
    for allowance in [0, 2048] {
      var target = rng.bytes(source.size)
      conversion.convert_buffer(source, edit target, allowance)
      expect target == expected
    }
  }
}

test "what can't be converted is refused, and changes nothing" {
  expect Conversion.new(Field.of_width(8), Field.of_width(16)) fails WidthsDiffer {}

  conversion = Conversion.new(Field.of_width(10), Field.new(0x46f))
  var target: List<u8> = [1, 2, 3, 4]
  expect conversion.convert_buffer([1, 0], edit target, 0) fails :sizes_differ
  expect conversion.convert_buffer([1, 0, 1], edit target[..3], 0) fails :partial_symbol
  expect conversion.convert_buffer([1, 0, 0, 4], edit target, 0) fails :symbol_outside_field(1)
  expect target == [1, 2, 3, 4]
}

fn matching(from: i128, from_base: u64, to: i128, to_base: u64) -> Conversion {
  Conversion.of_generators(Field.new(from), from_base, Field.new(to), to_base)
}

test "the powers of 02 become those of e5, and come back" {
  there = matching(0x11d, 0x02, 0x11b, 0xe5)
  expect there.matrix.columns == [0x01, 0xe5, 0x4c, 0xb5, 0xfb, 0x9f, 0xfc, 0x12]
  expect there.convert(0) == 0 and converted_bytes(there, "ab") == [0x62, 0x86]

  back = there.inverse()
  expect converted_bytes(back, [0x62, 0x86]) == "ab".bytes
  expect back.convert(0xe5) == 0x02 and back.convert(0x02) == 0x1c
}

test "the bases that Conversion.new matches up give its map" {
  conversion = matching(0x11d, 0x02, 0x11b, 0x03)
  expect conversion.matrix.columns == [0x01, 0x03, 0x05, 0x0f, 0x11, 0x33, 0x55, 0xff]
  expect conversion == Conversion.new(conversion.from, conversion.to)
}

test "the first base needn't be x" {
  conversion = matching(0x11b, 0x03, 0x11d, 0x04)
  expect conversion.convert(0x03) == 0x04 and conversion.convert(0x02) == 0x05
  expect converted_bytes(conversion, "ab") == [0xac, 0xa8]
}

test "the two fields may be the same" {
  (squaring, same) = (matching(0x11d, 0x02, 0x11d, 0x04), matching(0x11d, 0x02, 0x11d, 0x02))
  expect squaring.convert(0x10) == 0x1d and squaring.convert(0x80) == 0x13
  for a in 0..=u64(255) {
    expect squaring.convert(a) == plain.multiply(0x11d, a, a) and same.convert(a) == a
  }
}

expect matching(0x3, 1, 0x2, 1).matrix.columns == [1]

test "wide fields take bases too" {
  short = matching(0x1_100b, 0x0002, 0x1_002d, 0x7b8c)
  expect short.convert(0x0004) == 0x02d3
  expect converted_bytes(short, "abcd") == [0x1b, 0xdf, 0x5a, 0x9d]

  long = matching(0x1_0000_0000_0000_001b, 0x02, 0x1_0000_0000_0000_001d, 0x05)
  expect long.convert(0x04) == 0x11 and long.convert(0x1b) == 0x150
  expect converted_bytes(long, "abcdefgh") == [0x7c, 0x07, 0x08, 0x07, 0x15, 0x07, 0x19, 0xa3]
}

test "each kind of fault in the bases can be told apart" {
  for base in [u64(2), 0, 1] {
    expect matching(0x11d, base, 0x11b, base) fails BaseError.not_a_generator
  }

  expect matching(0x11b, 0x02, 0x11d, 0x02) fails BaseError.not_a_generator
  expect matching(0x3, 0, 0x2, 0) fails BaseError.not_a_generator
  expect matching(0x11d, 0x100, 0x11b, 0x03) fails BaseError.outside_field
  expect matching(0x11d, 0x00, 0x11b, u64.max_value()) fails BaseError.outside_field
  expect matching(0x11d, 0x02, 0x13, 0x02) fails WidthsDiffer {}
  expect matching(0x11d, 0x100, 0x13, 0x00) fails WidthsDiffer {}

  // Both are generators, but 01 + 02 would become fa, and not 01 + 06.
  expect matching(0x11d, 0x02, 0x11b, 0x06) fails BaseError.sums_not_preserved
}

// The map that sends each power of one base to the same power of the other, as a table of each
// element's image. It's none unless both bases are generators.
fn matched_powers(from: i128, from_base: u64, to: i128, to_base: u64) -> List<u64>? {
  count = Int(plain.largest(from)) + 1
  var images = List.filled(count, u64(0)), source: u64 = 1, target: u64 = 1
  for _ in 1..count {
    images[Int(source)] = target
    source = plain.multiply(from, source, from_base)
    target = plain.multiply(to, target, to_base)
  }

  is_whole = images.sorted() == List.filled_by(count, a => u64(a))
  if is_whole and from_base != 0 and to_base != 0 { images } else { none }
}

fn preserves_sums(images: [u64]) -> Bool {
  for a in 0..images.size {
    for b in 0..a {
      if images[a ^ b] != images[a] ^ images[b] { return false }
    }
  }

  true
}

// Tries every element of the second field as its base, and returns those that are accepted.
fn accepted_bases(from: Field, from_base: u64, to: Field) -> List<u64> {
  var accepted = List<u64>()
  for to_base in 0..=plain.largest(to.polynomial()) {
    images = matched_powers(from.polynomial(), from_base, to.polynomial(), to_base) else {
      expect Conversion.of_generators(from, from_base, to, to_base) fails BaseError.not_a_generator
      continue
    }

    if preserves_sums(images) {
      conversion = Conversion.of_generators(from, from_base, to, to_base)
      expect List.filled_by(images.size, a => conversion.convert(u64(a))) == images
      accepted.push(to_base)
    } else {
      expect Conversion.of_generators(
        from, from_base, to, to_base,
      ) fails BaseError.sums_not_preserved
    }
  }

  accepted
}

test "every pair of bases in small fields agrees with a table of their powers" {
  width = each(1..=6)
  var rng = random.new(width)
  (from, to) = (random_field(width, edit rng), random_field(width, edit rng))
  for from_base in 0..=plain.largest(from.polynomial()) {
    expect accepted_bases(from, from_base, to).size
      == if from.is_generator(from_base) { width } else { 0 }
  }
}

test "eight bases of 0x11b suit 0x11d's 02" {
  expect accepted_bases(Field.new(0x11d), 0x02, Field.new(0x11b))
    == [0x03, 0x05, 0x11, 0x1a, 0x4c, 0x5f, 0xe5, 0xfb]
}

test "logarithms and sums are preserved at every width" {
  width = each(1..=64)
  var rng = random.new(width)
  (from, to) = (random_field(width, edit rng), random_field(width, edit rng))
  var from_base = random_element(from, edit rng)
  while not from.is_generator(from_base) { from_base = random_element(from, edit rng) }

  // The bases that suit it are the squarings of any one that does.
  usual = Conversion.new(from, to)
  expect Conversion.of_generators(from, from_base, to, usual.convert(from_base)) == usual
  to_base = plain.power(to.polynomial(), usual.convert(from_base), u64(1) << rng.below(width))
  conversion = Conversion.of_generators(from, from_base, to, to_base)
  expect conversion.inverse() == Conversion.of_generators(to, to_base, from, from_base)
  for _ in 0..8 {
    exponent = awkward_element(from, edit rng)
    a = plain.power(from.polynomial(), from_base, exponent)
    b = awkward_element(from, edit rng)
    expect conversion.convert(a) == plain.power(to.polynomial(), to_base, exponent)
    expect conversion.convert(a ^ b) == conversion.convert(a) ^ conversion.convert(b)
  }

  // A generator's inverse is a generator too, but past GF(4) it isn't one of its squarings.
  if width > 2 {
    inverse = to.inverse(to_base) else panic("a generator isn't 0")
    expect Conversion.of_generators(from, from_base, to, inverse) fails BaseError.sums_not_preserved
  }
}
