import random
import ./plain
import ../support/inputs { random_field }

// The value of the inner polynomial at an element of the outer field, by Horner's rule.
fn value_at(inner: i128, outer: i128, element: u64) -> u64 {
  var value: u64 = 0
  for term in reverse 0..=plain.degree(inner) {
    value = plain.multiply(outer, value, element) ^ u64((inner >> term) & 1)
  }

  value
}

test "a root is found for every subfield of every width" {
  width = each(1..=64)
  var rng = random.new(width)
  outer = random_field(width, edit rng)
  for inner_width in 1..=width {
    if width % inner_width != 0 { continue }

    inner = random_field(inner_width, edit rng)
    root = smallest_root(inner.modulus, outer.modulus)
    expect outer.has(root) and value_at(inner.polynomial(), outer.polynomial(), root) == 0
  }
}

test "the root is the first that a search finds" (seed: u64) {
  var rng = random.new(seed)
  inner = random_field(rng.between(1, 4), edit rng)
  outer = random_field(inner.width() * rng.between(1, 3), edit rng)
  var first: u64 = 0
  while value_at(inner.polynomial(), outer.polynomial(), first) != 0 { first += 1 }
  expect smallest_root(inner.modulus, outer.modulus) == first
}

// In GF(16) with x^4 + x + 1, the copy of GF(4) is 0, 1, x^5 and x^10.
expect basis_images(Modulus { width: 2, tail: 0b11 }, Modulus { width: 4, tail: 0b11 }) == [1, 6]
