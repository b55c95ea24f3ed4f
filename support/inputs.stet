// Draws fields, elements and buffers, for the tests and for the programs that time or stress the
// package.

import galois { Field, Width }
import random { Rng }

// A field whose polynomial is drawn at random, and so is seldom sparse or primitive by design.
pub fn random_field(width: Width, edit rng: Rng) -> Field {
  random_field_with_tail(width, width, edit rng)
}

// Below its leading term, the polynomial has about half of the first `tail_width` terms.
pub fn random_field_with_tail(width: Width, tail_width: Width, edit rng: Rng) -> Field {
  loop {
    tail = rng.next() >> (64 - tail_width)
    return Field.new((i128(1) << width) | i128(tail)) catch _ { continue }
  }
}

pub fn random_element(field: Field, edit rng: Rng) -> u64 { rng.next() >> (64 - field.width()) }

// Each symbol is as likely to be one element as another.
pub fn uniform_buffer(field: Field, symbol_count: Size, edit rng: Rng) -> List<u8> {
  buffer_of(field, symbol_count, _ => random_element(field, edit rng))
}

pub fn buffer_of(field: Field, symbol_count: Size, symbol: fn(Size) -> u64) -> List<u8> {
  var buffer = List<u8>()
  for at in 0..symbol_count { buffer.extend(symbol(at).le_bytes()[..field.symbol_size()]) }
  buffer
}
