// Makes fields and their elements for the tests.

import random { Rng }
import ./field { Field }
import ./modulus { Width }

// A field whose polynomial is drawn at random, and so is seldom sparse or primitive by design.
pub fn random_field(width: Width, edit rng: Rng) -> Field {
  loop {
    return Field.new((i128(1) << width) | i128(rng.next() >> (64 - width))) catch _ { continue }
  }
}

pub fn random_element(field: Field, edit rng: Rng) -> u64 { rng.next() >> (64 - field.width()) }
