import random
import ./known
import ./plain
import ../support/inputs { random_element, random_field }

// Counts the steps that an element's powers take to come back to 1.
fn order_of(polynomial: i128, element: u64) -> u64 {
  var order: u64 = 1, power = element
  while power != 1 {
    (order, power) = (order + 1, plain.multiply(polynomial, power, element))
  }

  order
}

test "the AES field gives the standard's answers" {
  aes = Field.new(0x11b)
  expect aes.width() == 8 and aes.polynomial() == 0x11b and aes.generator == 3
  expect aes.add(0x57, 0x83) == 0xd4
  expect aes.multiply(0x57, 0x13) == 0xfe
  expect aes.inverse(0x53) == 0xca
  expect aes.has(255) and not aes.has(256)
}

test "x generates the fields that repair codes usually use" {
  expect Field.new(each(0x13, 0x11d, 0x1_100b, 0x1_0040_0007, 0x1_0000_0000_0000_001b)).generator
    == 2
}

test "a polynomial that defines no field is refused" {
  expect Field.new(each(-0x11d, 0, 1, (i128(1) << 65) + 0x1b)) fails :degree_out_of_range
  expect Field.new(each(0b100, 0b101, 0x11c, 0x111, 0x1_0000_0000_0000_0001)) fails :reducible
}

test "each small polynomial is refused, or gets its smallest generator" {
  for polynomial in 2..1 << 10 {
    if plain.has_factor(polynomial) {
      expect Field.new(polynomial) fails :reducible
      continue
    }

    generator = Field.new(polynomial).generator
    expect order_of(polynomial, generator) == plain.largest(polynomial)
    for smaller in 1..generator {
      expect order_of(polynomial, smaller) < plain.largest(polynomial)
    }
  }
}

// Only a field has an element of order 2^width - 1, so this also shows that the polynomial is
// sound.
test "the generator has the full order at every width" {
  width = each(1..=64)
  var rng = random.new(width)
  for _ in 0..4 {
    field = random_field(width, edit rng)
    order = plain.largest(field.polynomial())
    expect plain.power(field.polynomial(), field.generator, order) == 1
    for prime in known.factors[width - 1] {
      expect plain.power(field.polynomial(), field.generator, order / prime) != 1
    }
  }
}

test "an element of a small field is a generator just when it has the full order" {
  field = Field.new(each(0x2, 0x3, 0x7, 0xb, 0x1f, 0x49, 0x11b, 0x11d))
  order = plain.largest(field.polynomial())
  expect not field.is_generator(0)
  for element in 1..=order {
    expect field.is_generator(element) == (order_of(field.polynomial(), element) == order)
  }
}

test "a generator to the power of a prime factor of its order isn't one, at every width" {
  width = each(1..=64)
  var rng = random.new(width)
  field = random_field(width, edit rng)
  expect field.is_generator(field.multiply(field.generator, field.generator))
  for prime in known.factors[width - 1] {
    expect not field.is_generator(plain.power(field.polynomial(), field.generator, prime))
  }
}

test "there's a field of every width" {
  width = each(1..=64)
  field = Field.of_width(width)
  expect field.width() == width and field == Field.new(field.polynomial())
}

expect Field.of_width(8).polynomial() == 0x11b

test "division undoes multiplication" (width: Width, seed: u64) {
  var rng = random.new(seed)
  field = random_field(width, edit rng)
  (a, b) = (random_element(field, edit rng), random_element(field, edit rng))
  product = field.multiply(a, b)
  expect product == plain.multiply(field.polynomial(), a, b)
  expect field.divide(product, b) == if b == 0 { none } else { some(a) }
  expect field.divide(a, 0) is none and field.inverse(0) is none
  expect field.power(a, plain.largest(field.polynomial())) == if a == 0 { 0 } else { 1 }
}
