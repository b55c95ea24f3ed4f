part of comb

spec fn is_multiple<T: Word, size>(
  wide: Modulus,
  vector: Vector,
  value: Int,
  multiple: [T; lanes / size],
  count: Int,
) -> Bool {
  0 <= value < 16 and every lane in 0..min(count, lanes / size) {
    multiple[lane].value() == product(wide, symbol_at(vector, size, lane), u64(value))
  }
}

// What belongs at this place in the table.
spec fn entry<size>(wide: Modulus, vector: Vector, place: Int) -> u8 {
  require 0 <= place < table_bytes

  byte_in(
    product(wide, symbol_at(vector, size, place % lanes / size), u64(place / lanes)),
    size,
    place,
  )
}

proof fn multiple_is_made(wide: Modulus, a: u64, value: Int, lowest: Int) {
  require 2 <= value < 16, lowest == value & -value
  claim 1 <= lowest <= value by bits
  claim product(wide, a, u64(value))
    == if value == lowest {
      model.shifted(wide, product(wide, a, u64(value / 2)))
    } else {
      product(wide, a, u64(lowest)) ^ product(wide, a, u64(value - lowest))
    }

  if value == lowest {
    prove model.picked(a, u64(value), 0) == 0
  } else {
    prove u64(lowest) ^ u64(value - lowest) == value by bits
    ring.times_sum(wide, a, u64(lowest), u64(value - lowest))
  }
}

proof fn word_is_shifted<T: Word, size>(wide: Modulus, a: T, tail: T) {
  require size == T.bytes, wide.width == 8 * size, tail.value() == wide.tail
  claim a.times_x(tail).value() == model.shifted(wide, a.value())

  prove a.times_x(tail).value()
    == model.low_bits(a.value() <<% 1, 8 * size)
      ^ model.picked(tail.value(), a.value(), 8 * size - 1) by bits
}

proof fn nibble_is_rotated(constant: u64, nibble: Int) {
  require 0 <= nibble < 16
  claim constant.rotate_right((4 * nibble + 58) % 64) & (15 << 6)
    == lanes * nibble_of(constant, nibble) by bits
}

// Whether the first `count` lanes have gained this entry.
spec fn has_gained<T: Word, size>(
  before: [T; lanes / size],
  after: [T; lanes / size],
  entries: [u8],
  value: Int,
  count: Int,
) -> Bool {
  every lane in 0..min(count, lanes / size) {
    after[lane].value()
      == before[lane].value() ^ word_at(entries, lanes * value + size * lane, size)
  }
}

spec fn have_gained<T: Word, size>(
  before: Terms<T, size>,
  after: Terms<T, size>,
  entries: [u8],
  constant: u64,
) -> Bool {
  every nibble in 0..2 * size {
    has_gained<T, size>(
      before[nibble],
      after[nibble],
      entries,
      nibble_of(constant, nibble),
      lanes / size,
    )
  }
}

// Whether the terms add up to the combination of the first `count` sources, in the vector at
// `start`.
spec fn has_sums<T: Word, size>(
  modulus: Modulus,
  constants: [u64],
  sources: [[u8]],
  start: Int,
  count: Int,
  terms: Terms<T, size>,
) -> Bool {
  opaque

  0 <= count <= min(constants.size, sources.size) and every lane in 0..lanes / size {
    terms_from<T, size>(modulus, terms, lane, 0)
      == at_top<size>(modulus, combination(modulus, constants, sources, start / size + lane, count))
  }
}

spec fn is_total(
  modulus: Modulus,
  constants: [u64],
  sources: [[u8]],
  start: Int,
  total: Vector,
) -> Bool {
  constants.size == sources.size and every at in start..start + lanes {
    total[at - start] == combined_byte(modulus, constants, sources, at)
  }
}

proof fn no_sources_add_up<T: Word, size>(
  modulus: Modulus,
  constants: [u64],
  sources: [[u8]],
  start: Int,
  terms: Terms<T, size>,
) {
  require every nibble in 0..2 * size {
    every lane in 0..lanes / size { terms[nibble][lane].value() == 0 }
  }

  claim has_sums<T, size>(modulus, constants, sources, start, 0, terms)

  prove every lane in 0..lanes / size { terms_from<T, size>(modulus, terms, lane, 0) == 0 } by {
    horner.zeros_add_up<T, size>(modulus, terms, lane, 0)
  }
}

proof fn entry_is_found<size>(
  wide: Modulus,
  vector: Vector,
  entries: [u8; table_bytes],
  value: u64,
  lane: Int,
) {
  require wide.width == 8 * size, value < 16, 0 <= lane < lanes / size
  require every place in 0..table_bytes { entries[place] == entry<size>(wide, vector, place) }
  claim word_at(entries, lanes * value + size * lane, size)
    == product(wide, symbol_at(vector, size, lane), value)
}

proof fn source_is_added<T: Word, size>(
  modulus: Modulus,
  constants: [u64],
  sources: [[u8]],
  start: Int,
  column: Int,
  vector: Vector,
  entries: [u8; table_bytes],
  before: Terms<T, size>,
  after: Terms<T, size>,
) {
  spec wide = word_modulus<size>(modulus)

  require size == symbol_bytes(modulus.width), start % lanes == 0
  require 0 <= column < min(constants.size, sources.size),
    is_element(modulus.width, constants[column])
  require symbols.is_piece(vector, sources[column], start)
  require every place in 0..table_bytes { entries[place] == entry<size>(wide, vector, place) }
  require have_gained<T, size>(before, after, entries, at_top<size>(modulus, constants[column]))
  require has_sums<T, size>(modulus, constants, sources, start, column, before)

  claim has_sums<T, size>(modulus, constants, sources, start, column + 1, after)

  constant = constants[column]
  factor = at_top<size>(modulus, constant)
  aligned.moving_keeps_bits(modulus.width, 8 * size, constant)
  prove every lane in 0..lanes / size {
    terms_from<T, size>(modulus, after, lane, 0) == at_top<size>(
      modulus,
      combination(modulus, constants, sources, start / size + lane, column + 1),
    )
  } by {
    (symbol, index) = (symbol_at(vector, size, lane), start / size + lane)
    symbols.piece_has_symbol(size, sources[column], start, vector, size * lane)
    prove symbol == symbol_at(sources[column], size, index)
    prove every nibble in 0..2 * size {
      after[nibble][lane].value()
        == before[nibble][lane].value() ^ product(wide, symbol, nibble_of(factor, nibble))
    } by {
      entry_is_found<size>(wide, vector, entries, nibble_of(factor, nibble), lane)
    }

    horner.product_is_gained<T, size>(modulus, before, after, lane, symbol, factor, 0)
    ring.product_commutes(wide, symbol, factor)
    aligned.product_when_widened(modulus, 8 * size, constant, symbol)
    stripes.combination_grows(modulus, constants, sources, index, column)
    aligned.moved_sum(
      combination(modulus, constants, sources, index, column),
      product(modulus, constant, symbol),
      8 * size - modulus.width,
    )
  }
}

proof fn total_is_combined<T: Word, size>(
  modulus: Modulus,
  constants: [u64],
  sources: [[u8]],
  start: Int,
  terms: Terms<T, size>,
  total: Vector,
) {
  require size == symbol_bytes(modulus.width), start >= 0, start % lanes == 0
  require constants.size == sources.size, stripes.are_elements(modulus, constants)
  require has_sums<T, size>(modulus, constants, sources, start, sources.size, terms)
  require every at in 0..lanes {
    total[at] == byte_in(horner.total_at<T, size>(modulus, terms, at / size), size, at)
  }

  claim is_total(modulus, constants, sources, start, total)

  prove every at in start..start + lanes {
    total[at - start] == combined_byte(modulus, constants, sources, at)
  } by {
    sum = combination(modulus, constants, sources, at / size, sources.size)
    stripes.combination_is_element(modulus, constants, sources, at / size, sources.size)
    aligned.moving_keeps_bits(modulus.width, 8 * size, sum)
  }
}
