import random
import ./modulus { Width }
import ./plain
import ./samples { awkward_element, random_buffer, random_field }

test "every sum and product of bytes is preserved" {
  conversion = Conversion.new(Field.new(0x11d), Field.new(0x11b))
  images = List.filled_by(256, a => conversion.convert(u64(a)))
  expect images.sorted() == List.filled_by(256, a => u64(a))
  for a in 0..256 {
    for b in 0..=a {
      product = plain.multiply(0x11d, u64(a), u64(b))
      expect images[a ^ b] == images[a] ^ images[b]
      expect images[Int(product)] == plain.multiply(0x11b, images[a], images[b])
    }
  }
}

// Callers save converted data, so a later version has to choose the same map.
test "the choice of map doesn't change" {
  conversion = Conversion.new(Field.new(0x11b), Field.new(0x11d))
  expect conversion.matrix.columns == [0x01, 0x03, 0x05, 0x0f, 0x11, 0x33, 0x55, 0xff]
}

test "sums and products are preserved at every width" {
  width = each(1..=64)
  var rng = random.new(width)
  (from, to) = (random_field(width, edit rng), random_field(width, edit rng))
  conversion = Conversion.new(from, to)
  expect conversion.convert(1) == 1
  for _ in 0..50 {
    (a, b) = (awkward_element(from, edit rng), awkward_element(from, edit rng))
    (a_image, b_image) = (conversion.convert(a), conversion.convert(b))
    product = plain.multiply(from.polynomial(), a, b)
    expect to.has(a_image) and conversion.inverse().convert(a_image) == a
    expect conversion.convert(a ^ b) == a_image ^ b_image
    expect conversion.convert(product) == plain.multiply(to.polynomial(), a_image, b_image)
  }
}

test "conversions that are made separately agree" (width: Width, seed: u64) {
  var rng = random.new(seed)
  [a, b, c] = List.filled_by(3, _ => random_field(width, edit rng)) else panic("there are three")
  a_to_b = Conversion.new(a, b)
  expect Conversion.new(b, a) == a_to_b.inverse()
  expect Conversion.new(b, c).matrix.after(a_to_b.matrix) == Conversion.new(a, c).matrix
  expect Conversion.new(a, a).matrix.columns == List.filled_by(width, bit => u64(1) << bit)
}

test "a buffer is converted symbol by symbol, whatever the allowance" {
  var rng = random.new(7)
  width = each(1, 5, 8, 11, 16, 24, 32, 47, 64)
  conversion = Conversion.new(random_field(width, edit rng), random_field(width, edit rng))
  for symbol_count in [0, 1, 7, 8, 64, 150] {
    source = random_buffer(conversion.from, symbol_count, edit rng)
    expected = plain.map_buffer(conversion.from.polynomial(), source, a => conversion.convert(a))
    for allowance in [0, 2048] {
      var target = rng.bytes(source.size)
      conversion.convert_buffer(source, edit target, allowance)
      expect target == expected
    }
  }
}

test "what can't be converted is refused, and changes nothing" {
  expect Conversion.new(Field.of_width(8), Field.of_width(16)) fails WidthsDiffer {}

  conversion = Conversion.new(Field.of_width(10), Field.new(0x46f))
  var target: List<u8> = [1, 2, 3, 4]
  expect conversion.convert_buffer([1, 0], edit target, 0) fails :sizes_differ
  expect conversion.convert_buffer([1, 0, 1], edit target[..3], 0) fails :partial_symbol
  expect conversion.convert_buffer([1, 0, 0, 4], edit target, 0) fails :symbol_outside_field(1)
  expect target == [1, 2, 3, 4]
}
