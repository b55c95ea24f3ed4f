// What the tables hold.

part of hankel

spec fn are_aligned(modulus: Modulus, aligned: Constants) -> Bool {
  every constant in aligned {
    (constant >> (64 - modulus.width)) <<% (64 - modulus.width) == constant
  }
}

spec fn constant_at(modulus: Modulus, aligned: Constants, source: Int, target: Int) -> u64 {
  require 0 <= source < max_sources, 0 <= target < max_targets

  aligned[max_targets * source + target] >> (64 - modulus.width)
}

proof fn constant_is_element(modulus: Modulus, aligned: Constants, source: Int, target: Int) {
  require 0 <= source < max_sources, 0 <= target < max_targets
  claim is_element(modulus.width, constant_at(modulus, aligned, source, target))
}

spec fn of_source(modulus: Modulus, aligned: Constants, source: Int) -> [u64; max_targets] {
  opaque

  require 0 <= source < max_sources
  claim every target in 0..max_targets {
    result[target] == constant_at(modulus, aligned, source, target)
  }

  claim every target in 0..max_targets { is_element(modulus.width, result[target]) } by {
    constant_is_element(modulus, aligned, source, target)
  }

  [
    constant_at(modulus, aligned, source, 0),
    constant_at(modulus, aligned, source, 1),
    constant_at(modulus, aligned, source, 2),
    constant_at(modulus, aligned, source, 3),
  ]
}

// A lane's constant times the byte that has only the lane's value, in this nibble. It counts only
// the first `bits` of that value.
spec fn lane_product(
  modulus: Modulus,
  constants: [u64; max_targets],
  nibble: Int,
  lane: Int,
  bits: Int,
) -> u64 {
  require 0 <= lane < lanes

  raised(
    modulus,
    product(modulus, constants[lane / 16], low_bits(u64(lane % 16), bits)),
    4 * nibble,
  )
}

spec fn is_table_vector<size>(
  modulus: Modulus,
  constants: [u64; max_targets],
  nibble: Int,
  point: Int,
  vector: [u8],
) -> Bool {
  opaque

  size is 1 | 2 | 4 | 8 and vector.size == lanes and every lane in 0..lanes {
    vector[lane] == kept_byte(
      modulus,
      factor(modulus, lane_product(modulus, constants, nibble, lane, 4), size, point),
    )
  }
}

spec fn table_vector<points>(tables: Tables<points>, source: Int, point: Int, nibble: Int) -> [u8] {
  require 0 <= source < max_sources, 0 <= point < points, 0 <= nibble < 2

  start = lanes * (2 * (points * source + point) + nibble)
  tables[start..start + lanes]
}

// Whether the vectors that `fill` comes to before this one are right.
spec fn are_filled<size, points>(
  modulus: Modulus,
  aligned: Constants,
  tables: Tables<points>,
  source: Int,
  nibble: Int,
  point: Int,
) -> Bool {
  every s in 0..max_sources {
    every p in 0..points {
      every n in 0..2 {
        if s < source or s == source and (n < nibble or n == nibble and p < point) {
          is_table_vector<size>(
            modulus,
            of_source(modulus, aligned, s),
            n,
            p,
            table_vector<points>(tables, s, p, n),
          )
        }
      }
    }
  }
}

spec fn are_tables<size, points>(
  modulus: Modulus,
  aligned: Constants,
  count: Int,
  tables: Tables<points>,
) -> Bool {
  opaque

  are_filled<size, points>(modulus, aligned, tables, count, 0, 0)
}

// Whether each target's 16 bytes end with `count` bytes of its constant's digits from `first` on.
spec fn has_digits<size>(
  modulus: Modulus,
  constants: [u64; max_targets],
  vector: Vector,
  first: Int,
  count: Int,
) -> Bool {
  every lane in 0..lanes {
    if 15 - lane % 16 < count {
      vector[lane] == eight_digits(modulus, constants[lane / 16], 8 * (15 - lane % 16) + first)
    }
  }
}

proof fn vector_has_digits<size>(
  modulus: Modulus,
  reciprocal: Reciprocal,
  aligned: Constants,
  bytes: [u8],
  source: Int,
  vector: Vector,
) {
  require size == symbol_bytes(modulus.width),
    reciprocal.is_of(modulus),
    are_aligned(modulus, aligned)
  require 0 <= source < max_sources,
    bytes.size == lanes * max_sources,
    symbols.is_piece(vector, bytes, lanes * source)
  require every at in 0..bytes.size {
    if at % 16 >= 16 - 2 * size {
      bytes[at] == fractions.fraction_byte(reciprocal, aligned[at / 16], at % 16)
    }
  }

  claim has_digits<size>(modulus, of_source(modulus, aligned, source), vector, 0, 2 * size)

  constants = of_source(modulus, aligned, source)
  prove every lane in 0..lanes {
    if 15 - lane % 16 < 2 * size {
      vector[lane] == eight_digits(modulus, constants[lane / 16], 8 * (15 - lane % 16))
    }
  } by {
    if 15 - lane % 16 < 2 * size {
      fractions.fraction_has_digits(modulus, reciprocal, constants[lane / 16], 15 - lane % 16)
    }
  }
}

proof fn digits_are_shifted<size>(
  modulus: Modulus,
  constants: [u64; max_targets],
  vector: Vector,
  following: Vector,
  shift: Int,
  shifted: Vector,
) {
  require size <= 8, 0 <= shift < 8, has_digits<size>(modulus, constants, vector, 0, 2 * size)
  require every lane in 0..lanes { following[lane] == vector[(lane & 48) + (lane + 15) % 16] }
  require every lane in 0..lanes {
    shifted[lane] == (vector[lane] <<% shift) | (following[lane] >> 1 >> (7 - shift))
  }

  claim has_digits<size>(modulus, constants, shifted, shift, 2 * size - 1)

  prove every lane in 0..lanes {
    if 15 - lane % 16 < 2 * size - 1 {
      shifted[lane] == eight_digits(modulus, constants[lane / 16], 8 * (15 - lane % 16) + shift)
    }
  } by {
    if 15 - lane % 16 < 2 * size - 1 {
      eight_digits_shift(
        modulus,
        constants[lane / 16],
        8 * (15 - lane % 16),
        shift,
        vector[lane],
        following[lane],
      )
    }
  }
}

proof fn eight_digits_shift(modulus: Modulus, a: u64, place: Int, shift: Int, first: u8, next: u8) {
  spec byte = (first <<% shift) | (next >> 1 >> (7 - shift))

  require place >= 0,
    0 <= shift < 8,
    first == eight_digits(modulus, a, place),
    next == eight_digits(modulus, a, place + 8)

  claim byte == eight_digits(modulus, a, place + shift)

  prove every k in 0..8 { has_bit(byte, k) == digit(modulus, a, place + shift + 7 - k) } by {
    digits.bit_of_eight_digits(modulus, a, place, k - shift)
    digits.bit_of_eight_digits(modulus, a, place + 8, k + 8 - shift)
  }

  digits.are_eight_digits(modulus, a, place + shift, byte)
}

spec fn block_byte(
  modulus: Modulus,
  constants: [u64; max_targets],
  nibble: Int,
  block: Int,
  bits: Int,
  lane: Int,
) -> u8 {
  opaque

  require 0 <= lane < lanes
  claim if bits == 0 { result == 0 } by { digits.eight_digits_of_sum(modulus, 0, 0, 8 * block) }

  eight_digits(modulus, lane_product(modulus, constants, nibble, lane, bits), 8 * block)
}

spec fn is_block(
  modulus: Modulus,
  constants: [u64; max_targets],
  nibble: Int,
  block: Int,
  bits: Int,
  vector: Vector,
  from: Int,
  to: Int,
) -> Bool {
  every lane in max(from, 0)..min(to, lanes) {
    vector[lane] == block_byte(modulus, constants, nibble, block, bits, lane)
  }
}

proof fn block_grows<size>(
  modulus: Modulus,
  constants: [u64; max_targets],
  nibble: Int,
  block: Int,
  bit: Int,
  lane: Int,
  shifted: Vector,
) {
  require 0 <= nibble < 2, 0 <= block < 2 * size - 1, size <= 8, 0 <= bit < 4, 0 <= lane < lanes
  require has_digits<size>(modulus, constants, shifted, 4 * nibble + bit, 2 * size - 1)
  claim block_byte(modulus, constants, nibble, block, bit + 1, lane)
    == block_byte(modulus, constants, nibble, block, bit, lane)
      ^ if (lane >> bit) & 1 == 1 { shifted[(lane & 48) + 15 - block] } else { 0 }

  (constant, value) = (constants[lane / 16], u64(lane % 16))
  prove has_bit(value, bit) == ((lane >> bit) & 1 == 1) by bits
  digits_grow(modulus, constant, value, bit, 4 * nibble, 8 * block)
}

// Eight digits of a constant times the low bits of a value, times x^offset.
spec fn partial_digits(
  modulus: Modulus,
  constant: u64,
  value: u64,
  bits: Int,
  offset: Int,
  place: Int,
) -> u8 {
  opaque

  eight_digits(
    modulus,
    raised(modulus, product(modulus, constant, low_bits(value, bits)), offset),
    place,
  )
}

proof fn digits_grow(
  modulus: Modulus,
  constant: u64,
  value: u64,
  bit: Int,
  offset: Int,
  place: Int,
) {
  require 0 <= bit < 64, offset >= 0, place >= 0
  claim partial_digits(modulus, constant, value, bit + 1, offset, place)
    == partial_digits(modulus, constant, value, bit, offset, place)
      ^ if has_bit(value, bit) { eight_digits(modulus, constant, place + offset + bit) } else { 0 }

  (before, added) =
    (product(modulus, constant, low_bits(value, bit)), raised(modulus, constant, bit))
  ring.product_grows(modulus, constant, value, bit)
  prove picked(added, value, bit) == if has_bit(value, bit) { added } else { 0 }
  if has_bit(value, bit) {
    ring.raised_sum(modulus, before, added, offset)
    digits.eight_digits_of_sum(
      modulus,
      raised(modulus, before, offset),
      raised(modulus, added, offset),
      place,
    )
    ring.raised_twice(modulus, constant, bit, offset)
    digits.eight_digits_of_raised(modulus, constant, bit + offset, place)
  }
}

spec fn merged_byte<size>(
  modulus: Modulus,
  constants: [u64; max_targets],
  nibble: Int,
  point: Int,
  count: Int,
  lane: Int,
) -> u8 {
  opaque

  require 0 <= lane < lanes, size is 1 | 2 | 4 | 8
  claim if count == 0 { result == 0 } by { digits.eight_digits_of_sum(modulus, 0, 0, 0) }

  element = lane_product(modulus, constants, nibble, lane, 4)
  eight_digits(modulus, entry_sum(modulus, element, low_bits(entry_mask(size, point), count)), 0)
}

// Whether the vector is the sum of those of the first `count` blocks that multiply this point.
spec fn is_merged<size>(
  modulus: Modulus,
  constants: [u64; max_targets],
  nibble: Int,
  point: Int,
  count: Int,
  vector: Vector,
) -> Bool {
  size is 1 | 2 | 4 | 8 and every lane in 0..lanes {
    vector[lane] == merged_byte<size>(modulus, constants, nibble, point, count, lane)
  }
}

proof fn block_is_merged<size>(
  modulus: Modulus,
  constants: [u64; max_targets],
  nibble: Int,
  point: Int,
  block: Int,
  added: Vector,
  before: Vector,
  after: Vector,
) {
  require is_merged<size>(modulus, constants, nibble, point, block, before)
  require 0 <= point < karatsuba.point_count(size), 0 <= block < 15
  require is_block(modulus, constants, nibble, block, 4, added, 0, lanes)
  require every lane in 0..lanes {
    after[lane]
      == if karatsuba.has_entry(size, point, block) {
        before[lane] ^ added[lane]
      } else {
        before[lane]
      }
  }

  claim is_merged<size>(modulus, constants, nibble, point, block + 1, after)

  mask = entry_mask(size, point)
  karatsuba.entry_is_in_mask<size>(point, block)
  prove every lane in 0..lanes {
    after[lane] == merged_byte<size>(modulus, constants, nibble, point, block + 1, lane)
  } by {
    element = lane_product(modulus, constants, nibble, lane, 4)
    karatsuba.entry_sum_grows(modulus, element, mask, block)
    digits.eight_digits_of_sum(
      modulus,
      entry_sum(modulus, element, low_bits(mask, block)),
      raised(modulus, element, 8 * block),
      0,
    )
    digits.eight_digits_of_raised(modulus, element, 8 * block, 0)
    unfold picked(raised(modulus, element, 8 * block), mask, block)
    unfold block_byte(modulus, constants, nibble, block, 4, lane)
    unfold merged_byte<size>(modulus, constants, nibble, point, block, lane)
    unfold merged_byte<size>(modulus, constants, nibble, point, block + 1, lane)
  }
}

proof fn vector_is_finished<size>(
  modulus: Modulus,
  constants: [u64; max_targets],
  nibble: Int,
  point: Int,
  merged: Vector,
  vector: Vector,
) {
  require size == symbol_bytes(modulus.width),
    every constant in constants { is_element(modulus.width, constant) }
  require is_merged<size>(modulus, constants, nibble, point, 2 * size - 1, merged)
  require every lane in 0..lanes {
    vector[lane]
      == if size > 1 {
        merged[lane]
      } else {
        byte_in(fractions.whole_part<1>(modulus, symbol_at(merged, 1, lane)), 1, lane)
      }
  }

  claim is_table_vector<size>(modulus, constants, nibble, point, vector)

  karatsuba.mask_fits(size, point)
  ring.element_has_no_more_bits(2 * size - 1, entry_mask(size, point))
  prove every lane in 0..lanes {
    vector[lane] == kept_byte(
      modulus,
      factor(modulus, lane_product(modulus, constants, nibble, lane, 4), size, point),
    )
  } by {
    element = lane_product(modulus, constants, nibble, lane, 4)
    karatsuba.factor_is_entry_sum(modulus, element, size, point)
    unfold merged_byte<size>(modulus, constants, nibble, point, 2 * size - 1, lane)
    if size == 1 {
      words.loads(merged, lane)
      digits.quotient_fits(modulus, element, 8)
      digits.byte_of_quotient(modulus, element, 1, 0)
      digits.fraction_gives_element(modulus, element, 8)
    }
  }
}

proof fn vector_is_stored<size, points>(
  modulus: Modulus,
  aligned: Constants,
  source: Int,
  nibble: Int,
  point: Int,
  vector: Vector,
  before: Tables<points>,
  after: Tables<points>,
) {
  require 0 <= source < max_sources, 0 <= point < points, 0 <= nibble < 2
  require are_filled<size, points>(modulus, aligned, before, source, nibble, point)
  require is_table_vector<size>(modulus, of_source(modulus, aligned, source), nibble, point, vector)
  require vectors.are_put<1>(
    :overwrite,
    [vector],
    lanes * (2 * (points * source + point) + nibble),
    before,
    after,
  )
  claim are_filled<size, points>(modulus, aligned, after, source, nibble, point + 1)
}
