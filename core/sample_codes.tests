// Makes codes and their stripes for the tests, and runs plans on them.

import random { Rng }
import ./code { Code }
import ./field { Field }
import ./modulus { Width }
import ./multiplier { Multiplier }
import ./plain
import ./repair { RepairPlan }
import ./samples { awkward_element, random_buffer }
import ../support/inputs { random_field }

// The code and the stripe of the README's first example.
pub fn small_code() -> Code { Code.standard(Field.new(0x11d), 4, 2) }

pub fn small_stripe() -> List<List<u8>> { ascii("ab cd ef gh") + [[0xa1, 0x0c], [0xe1, 0x82]] }

// A parity shard adds up each group of four data shards.
pub fn local_code() -> Code {
  rows = List.filled_by(200, row => List.filled_by(800, column => u64(column / 4 == row)))
  Code.new(Field.new(0x1_100b), rows)
}

// Data shard j repeats the symbol j + 1. speed/main.stet has the same stripe with shards of 64 KiB.
pub fn local_stripe() -> List<List<u8>> {
  (code, length) = (local_code(), 130)
  data = List.filled_by(800, shard => repeated(u16(shard + 1).le_bytes(), length))
  var parity = List.filled(200, List.filled(length, u8(0xff)))
  code.encode(Multiplier.new(code.field, 64 << 10), borrowed(data), edit parity)
  data + parity
}

pub fn repeated(bytes: [u8], length: Size) -> List<u8> {
  List.filled_by(length, at => bytes[at % bytes.size])
}

// A shard for each word.
pub fn ascii(words: Str) -> List<List<u8>> { words.words().map(word => copy word.bytes) }

pub fn borrowed(shards: [List<u8>]) -> List<[u8]> { shards.map(shard => shard[..]) }

// Many of its entries are 0 and some of its rows repeat, so that shards depend on each other.
pub fn random_code(width: Width, edit rng: Rng) -> Code {
  field = random_field(width, edit rng)
  (data_count, zeros_in_four) = (1 + rng.below(6), rng.below(4))
  var rows = List<List<u64>>()
  for _ in 0..=rng.below(6) {
    fresh = List.filled_by(data_count, _ => {
      if rng.below(4) < zeros_in_four { 0 } else { awkward_element(field, edit rng) }
    })

    rows.push(rows.get(rng.below(16)) else fresh)
  }

  Code.new(field, rows)
}

pub fn random_multiplier(code: Code, edit rng: Rng) -> Multiplier {
  Multiplier.new(code.field, rng.below(1 << rng.between(0, 17)))
}

pub fn random_stripe(code: Code, symbol_count: Size, edit rng: Rng) -> List<List<u8>> {
  data = List.filled_by(code.data_count, _ => random_buffer(code.field, symbol_count, edit rng))
  data + plain_parity(code, data)
}

pub fn plain_parity(code: Code, data: [List<u8>]) -> List<List<u8>> {
  code.rows.map(row => plain.combine(code.field.polynomial(), row, data, data[0].size))
}

// What the plan fills its targets with, given just the shards that it reads.
pub fn repaired(plan: RepairPlan, multiplier: Multiplier, stripe: [List<u8>]) -> List<List<u8>> {
  var targets = List.filled(plan.wanted.size, List.filled(stripe[0].size, u8('?')))
  plan.run(multiplier, plan.reads.map(shard => stripe[shard][..]), edit targets)
  targets
}
