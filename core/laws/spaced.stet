// Integer products of numbers whose bits are set apart, each in a place of its own. As long as no
// sum spills out of its place, the lowest bits of the places are a product of polynomials.

import ./carryless { has_term }

pub spec fn place<bits>(number: Int, index: Int) -> Int {
  opaque

  require number >= 0
  decreases index
  claim 0 <= result < 1 << bits
  claim if index < 0 or number == 0 { result == 0 }

  if index < 0 {
    0
  } else if index == 0 {
    number % (1 << bits)
  } else {
    place<bits>(number / (1 << bits), index - 1)
  }
}

pub spec fn is_odd<bits>(number: Int, index: Int) -> Bool {
  require number >= 0

  place<bits>(number, index) % 2 == 1
}

// A number's low `count` bits in reverse, with one in each place.
pub spec fn spread<bits>(number: u64, count: Int) -> Int {
  opaque

  decreases count
  claim result >= 0

  if count <= 0 { return 0 }
  (if has_bit(number, count - 1) { 1 } else { 0 }) + (1 << bits) * spread<bits>(number, count - 1)
}

// What a place of `a` times the spread of `b` adds up to, before any carry.
pub spec fn column<bits>(a: Int, b: u64, count: Int, index: Int) -> Int {
  opaque

  require a >= 0
  decreases count
  claim result >= 0
  claim if index < 0 or count <= 0 { result == 0 }

  if count <= 0 { return 0 }
  (if has_bit(b, count - 1) { place<bits>(a, index) } else { 0 })
    + column<bits>(a, b, count - 1, index - 1)
}

proof fn place_step<bits>(number: Int, index: Int) {
  require number >= 0, index >= 0
  claim place<bits>(number, index)
    == if index == 0 { number % (1 << bits) } else { place<bits>(number / (1 << bits), index - 1) }
}

proof fn column_step<bits>(a: Int, b: u64, count: Int, index: Int) {
  require a >= 0, count > 0
  claim column<bits>(a, b, count, index)
    == (if has_bit(b, count - 1) { place<bits>(a, index) } else { 0 })
      + column<bits>(a, b, count - 1, index - 1)
}

pub proof fn place_by_division<bits>(number: Int, index: Int) {
  require number >= 0, 0 <= index <= 32
  claim place<bits>(number, index) == number / (1 << (bits * index)) % (1 << bits)
  decreases index

  place_step<bits>(number, index)
  if index > 0 { place_by_division<bits>(number / (1 << bits), index - 1) }
}

pub proof fn later_places<bits>(number: Int, first: Int, index: Int) {
  require number >= 0, 0 <= first <= 16, index >= 0
  claim place<bits>(number / (1 << (bits * first)), index) == place<bits>(number, first + index)
  decreases first

  if first > 0 { later_places<bits>(number / (1 << bits), first - 1, index) }
}

pub proof fn spread_has_bits<bits>(number: u64, count: Int, index: Int) {
  require index >= 0
  claim place<bits>(spread<bits>(number, count), index)
    == if has_bit(number, count - 1 - index) { 1 } else { 0 }
  decreases count

  if count > 0 {
    if index > 0 { spread_has_bits<bits>(number, count - 1, index - 1) }
  }
}

proof fn places_add<bits>(a: Int, b: Int, index: Int) {
  require a >= 0,
    b >= 0,
    index >= 0,
    every lower in 0..index { place<bits>(a, lower) + place<bits>(b, lower) < 1 << bits }
  claim place<bits>(a + b, index) == (place<bits>(a, index) + place<bits>(b, index)) % (1 << bits)
  decreases index

  base = 1 << bits
  if index > 0 {
    place_step<bits>(a, 0)
    prove every lower in 0..index - 1 {
      place<bits>(a / base, lower) + place<bits>(b / base, lower) < base
    } by {
      place_step<bits>(a, lower + 1)
    }

    places_add<bits>(a / base, b / base, index - 1)
  }
}

pub spec fn nothing_spills<bits>(a: Int, b: u64, count: Int, end: Int) -> Bool {
  require a >= 0

  every index in 0..end { column<bits>(a, b, count, index) < 1 << bits }
}

pub proof fn product_has_columns<bits>(a: Int, b: u64, count: Int, index: Int) {
  require a >= 0, index >= 0, nothing_spills<bits>(a, b, count, index)
  claim a * spread<bits>(b, count) >= 0
  claim place<bits>(a * spread<bits>(b, count), index)
    == column<bits>(a, b, count, index) % (1 << bits)
  decreases count

  if count > 0 {
    (added, rest) = (if has_bit(b, count - 1) { a } else { 0 }, a * spread<bits>(b, count - 1))
    higher = (1 << bits) * rest
    prove every lower in 0..index - 1 { column<bits>(a, b, count - 1, lower) < 1 << bits } by {
      column_step<bits>(a, b, count, lower + 1)
    }

    prove every lower in 0..index + 1 {
      place<bits>(higher, lower) == column<bits>(a, b, count - 1, lower - 1) % (1 << bits)
    } by {
      if lower > 0 { product_has_columns<bits>(a, b, count - 1, lower - 1) }
    }

    places_add<bits>(added, higher, index)
  }
}

// Whether the first places are odd just where `terms` has a bit, going down from its bit `top`.
pub spec fn has_terms<bits>(number: Int, terms: u64, top: Int, count: Int) -> Bool {
  number >= 0
    and (every bit in top + 1..64 { not has_bit(terms, bit) })
    and every index in 0..count { is_odd<bits>(number, index) == has_bit(terms, top - index) }
}

proof fn column_has_term<bits>(a: Int, terms: u64, top: Int, b: u64, count: Int, index: Int) {
  require has_terms<bits>(a, terms, top, index + 1), count >= 0
  claim (column<bits>(a, b, count, index) % 2 == 1)
    == has_term(terms, b, top + count - 1 - index, count)
  decreases count

  if count > 0 {
    column_has_term<bits>(a, terms, top, b, count - 1, index - 1)
  }
}

pub proof fn product_has_term<bits>(a: Int, terms: u64, top: Int, b: u64, count: Int, index: Int) {
  require has_terms<bits>(a, terms, top, index + 1),
    count >= 0,
    index >= 0,
    nothing_spills<bits>(a, b, count, index)
  claim a * spread<bits>(b, count) >= 0
  claim is_odd<bits>(a * spread<bits>(b, count), index)
    == has_term(terms, b, top + count - 1 - index, count)

  product_has_columns<bits>(a, b, count, index)
  column_has_term<bits>(a, terms, top, b, count, index)
}

// A column has at most one of each of the first factor's `length` places.
pub proof fn column_is_small<bits>(
  a: Int,
  b: u64,
  count: Int,
  index: Int,
  limit: Int,
  length: Int,
) {
  require a >= 0, limit >= 0, length >= 0
  require every lower in 0..index + 1 {
    place<bits>(a, lower) <= if lower < length { limit } else { 0 }
  }

  claim column<bits>(a, b, count, index) <= limit * max(min(index + 1, length), 0)
  decreases count

  if count > 0 and index >= 0 {
    column_is_small<bits>(a, b, count - 1, index - 1, limit, length)
  }
}

// A column of ones can only be as long as its factor if neither has a gap.
pub proof fn full_column_has_no_gap<bits>(a: Int, b: u64, count: Int, index: Int) {
  require a >= 0, count >= 0, every lower in 0..index + 1 { place<bits>(a, lower) <= 1 }
  claim column<bits>(a, b, count, index) <= count
  claim if column<bits>(a, b, count, index) == count {
    (every bit in 0..count { has_bit(b, bit) })
      and every lower in index + 1 - count..index + 1 { place<bits>(a, lower) == 1 }
  }

  decreases count

  if count > 0 { full_column_has_no_gap<bits>(a, b, count - 1, index - 1) }
}
