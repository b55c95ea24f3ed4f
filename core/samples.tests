// Makes awkward elements and buffers for the tests, and converts and combines those buffers.

import random { Rng }
import ./conversion { Conversion }
import ./field { Field }
import ./plain
import ../support/inputs { buffer_of, random_element }

// Favors 0, 1 and the largest element, which tables treat specially or keep at their ends.
pub fn awkward_element(field: Field, edit rng: Rng) -> u64 {
  match rng.below(12) {
    0 => 0
    1 => 1
    2 => u64.max_value() >> (64 - field.width())
    else => random_element(field, edit rng)
  }
}

pub fn random_buffer(field: Field, symbol_count: Size, edit rng: Rng) -> List<u8> {
  buffer_of(field, symbol_count, _ => awkward_element(field, edit rng))
}

// The target doesn't start as zeros, which would hide a conversion that added to it.
pub fn converted_bytes(conversion: Conversion, source: [u8]) -> List<u8> {
  var target = List.filled(source.size, u8('?'))
  conversion.convert_buffer(source, edit target, 4096)
  target
}

pub fn converted_shards(conversion: Conversion, shards: [List<u8>]) -> List<List<u8>> {
  shards.map(shard => converted_bytes(conversion, shard))
}

// Compares a way of combining with plain multiplication, on a random stripe of this shape.
pub fn expect_plain_stripe<E>(
  field: Field,
  source_count: Size,
  target_count: Size,
  symbol_count: Size,
  edit rng: Rng,
  combine: fn([List<u64>], [[u8]], edit [List<u8>]) fails E,
) fails E {
  length = symbol_count * field.symbol_size()
  matrix = List.filled_by(target_count, _ => {
    List.filled_by(source_count, _ => awkward_element(field, edit rng))
  })

  sources = List.filled_by(source_count, _ => random_buffer(field, symbol_count, edit rng))
  var targets = List.filled_by(target_count, _ => rng.bytes(length))
  combine(matrix, sources.map(source => source[..]), edit targets)
  expect targets == matrix.map(row => plain.combine(field.polynomial(), row, sources, length))
}
