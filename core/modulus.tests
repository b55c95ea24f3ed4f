import ./plain

// Any modulus of this width, whether or not it factors.
fn modulus_with(width: Width, bits: u64) -> Modulus {
  Modulus { width, tail: bits >> (64 - width) }
}

fn is_irreducible(polynomial: i128) -> Bool {
  modulus = Modulus.of(polynomial) else panic("the degree is in range")
  modulus.is_irreducible()
}

test "a modulus has a degree from 1 to 64" {
  expect Modulus.of(each(i128.min_value(), -0x11b, 0, 1, i128(1) << 65, i128.max_value())) is none
  polynomial = each(i128(2), 3, 0x11b, i128(1) << 64, (i128(1) << 65) - 1)
  expect Modulus.of(polynomial)?.polynomial() == polynomial
}

test "a product is the remainder of the whole product" (width: Width, tail: u64, a: u64, b: u64) {
  modulus = modulus_with(width, tail)
  (left, right) = (a & modulus.largest(), ~b & modulus.largest())
  expect modulus.multiply(left, right) == plain.multiply(modulus.polynomial(), left, right)
}

test "a power is a repeated product" (width: Width, tail: u64, a: u64, exponent: u8) {
  modulus = modulus_with(width, tail)
  base = a & modulus.largest()
  var expected: u64 = 1
  for _ in 0..exponent {
    expected = plain.multiply(modulus.polynomial(), expected, base)
  }

  expect modulus.power(base, exponent) == expected
}

test "an inverse is found exactly when there is one" {
  for polynomial in 2..128 {
    modulus = Modulus.of(polynomial) else panic("the degree is in range")
    elements = List.filled_by(1 << modulus.width, a => u64(a))
    for a in elements {
      expect modulus.inverse(a) == elements.first_where(b => plain.multiply(polynomial, a, b) == 1)
    }
  }
}

test "an inverse undoes its element, at any width" (width: Width, tail: u64, a: u64) {
  modulus = modulus_with(width, tail)
  for element in [a & modulus.largest(), ~a & modulus.largest()] {
    if modulus.inverse(element) is some(inverse) {
      expect inverse <= modulus.largest()
      expect plain.multiply(modulus.polynomial(), element, inverse) == 1
    }
  }
}

// x^3 + x + 1 goes into 1 as 0.0010111 0010111 and so on.
expect Modulus { width: 3, tail: 0b011 }.fraction(1) >> 50 == 0b0010111_0010111

test "irreducibility agrees with trial division up to degree 13" {
  for polynomial in 2..1 << 14 {
    expect is_irreducible(polynomial) == not plain.has_factor(polynomial)
  }
}

test "a product of two polynomials is never irreducible" (a: u32, b: u32) {
  expect not is_irreducible(plain.whole_product(u64(a) + 2, u64(b) + 2))
}

test "factors of exactly half the degree are noticed" {
  (first, second) = (u64(0x1_0040_0007), u64(0x1_0000_008d))
  expect is_irreducible(first) and is_irreducible(second)
  expect not is_irreducible(plain.whole_product(first, each(first, second)))
}
