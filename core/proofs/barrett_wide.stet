// Why the products of elements that are wider than 16 bits are right.

part of barrett

spec fn Barrett.reduced(self, excess: u64, low: u64) -> u64 {
  low_bits(low ^ product_from(excess ^ product_from(excess, @reciprocal, 64), @tail, 0), @width)
}

spec fn is_wide_for(modulus: Modulus, tail: u64, reciprocal: u64) -> Bool {
  opaque

  tail == modulus.tail
    and (modulus.width > 32 or low_bits(reciprocal, 32) == 0)
    and every position in 0..modulus.width - 2 {
      has_bit(reciprocal, 63 - position) == digit(modulus, modulus.tail, position)
    }
}

proof fn wide_reciprocal_is_right(modulus: Modulus, first_digits: u64) {
  require modulus.width > 16, first_digits == digit_laws.quotient(modulus, modulus.tail, 64)

  spec reciprocal = first_digits & ~(u64.max_value() >> (modulus.width - 2))
  claim is_wide_for(modulus, modulus.tail, reciprocal)

  prove modulus.width > 32 or low_bits(reciprocal, 32) == 0 by bits
  prove every position in 0..modulus.width - 2 {
    has_bit(reciprocal, 63 - position) == digit(modulus, modulus.tail, position)
  } by {
    digit_laws.bit_of_quotient(modulus, modulus.tail, 64, 63 - position)
  }
}

proof fn lowest_term_multiplies(sum: u64, a: u64, terms: u64) {
  spec (lowest, rest) = (terms & (0 -% terms), terms & (terms - 1))

  require terms != 0

  claim (sum ^ a.mul_high(lowest)) ^ product_from(a, rest, 64) == sum ^ product_from(a, terms, 64)
  claim (sum ^ (a *% lowest)) ^ product_from(a, rest, 0) == sum ^ product_from(a, terms, 0)

  position = terms.trailing_zeros()
  prove position < 64 and lowest == u64(1) <<% position by bits
  unit_moves(a, position)
  carryless.lowest_term_is_taken(sum, a, terms, 64)
  carryless.lowest_term_is_taken(sum, a, terms, 0)
}

proof fn unit_moves(a: u64, position: Int) {
  require 0 <= position < 64
  claim a *% (u64(1) <<% position) == moved(a, position) by bits
  claim a.mul_high(u64(1) <<% position) == moved(a, position - 64)
}

proof fn reduction_gives_product(
  barrett: Barrett,
  m: Modulus,
  a: u64,
  b: u64,
  excess: u64,
  low: u64,
) {
  require barrett.is_for(m), barrett.width > 16, is_element(m.width, a), is_element(m.width, b)
  require every k in 0..64 { has_bit(excess, k) == has_term(a, b, m.width + k, 64) }
  require every k in 0..m.width { has_bit(low, k) == has_term(a, b, k, 64) }
  claim barrett.reduced(excess, low) == model.product(m, a, b), is_element(m.width, excess)

  prove every k in 0..64 { has_bit(excess, k) == has_bit(excess_of(m, a, b), k) } by {
    carryless.bit_of_product(a, b, m.width, 64, k)
  }

  words.same_bits_are_equal(excess, excess_of(m, a, b))
  reduction.excess_is_short(m, a, b)
  (found, exact) =
    (excess ^ product_from(excess, barrett.reciprocal, 64), digit_laws.quotient(m, excess, m.width))
  prove every k in 0..64 { has_bit(found, k) == has_bit(exact, k) } by {
    reduction.bit_of_whole_quotient(m, excess, barrett.reciprocal, k)
    carryless.bit_of_product(excess, barrett.reciprocal, 64, 64, k)
  }

  words.same_bits_are_equal(found, exact)
  prove every k in 0..64 {
    has_bit(low_bits(low, m.width), k) == has_bit(low_bits(product_from(a, b, 0), m.width), k)
  } by {
    carryless.bit_of_product(a, b, 0, 64, k)
  }

  words.same_bits_are_equal(low_bits(low, m.width), low_bits(product_from(a, b, 0), m.width))
  reduction.low_bits_of_sum(low, product_from(exact, m.tail, 0), m.width)
  reduction.low_bits_of_sum(product_from(a, b, 0), product_from(exact, m.tail, 0), m.width)
  reduction.product_by_quotient(m, a, b)
}

// A product of halves fits in a word.
proof fn bit_of_half_product(a: u64, b: u64, k: Int) {
  require is_element(32, a), is_element(32, b)
  claim has_bit(low_product(a, b), k) == has_term(a, b, k, 64)

  if 0 <= k < 64 {
    carryless.bit_of_low_product(a, b, k)
  } else {
    carryless.term_is_absent(a, b, k, 64)
  }
}

proof fn bit_when_moved_down(a: u64, places: Int, k: Int) {
  require 0 <= places < 64, k >= 0
  claim has_bit(a >> places, k) == has_bit(a, k + places) by bits
}

proof fn halves_give_product(barrett: Barrett, m: Modulus, a: u64, b: u64) {
  spec whole = low_product(low_bits(a, 32), low_bits(b, 32))

  require barrett.is_for(m),
    16 < barrett.width <= 32,
    is_element(barrett.width, a),
    is_element(barrett.width, b)

  claim barrett.reduced(whole >> barrett.width, whole) == model.product(m, a, b)
  claim fit_in_halves(whole >> barrett.width, barrett.reciprocal, barrett.tail)

  prove every k in 0..64 {
    has_bit(whole >> barrett.width, k) == has_term(a, b, barrett.width + k, 64)
  } by {
    bit_of_half_product(a, b, barrett.width + k)
  }

  reduction_gives_product(barrett, m, a, b, whole >> barrett.width, whole)
}

// The reciprocal is in the high half of its word, and the others are in the low.
spec fn fit_in_halves(excess: u64, reciprocal: u64, tail: u64) -> Bool {
  is_element(32, excess) and low_bits(reciprocal, 32) == 0 and is_element(32, tail)
}

proof fn halves_reduce(excess: u64, reciprocal: u64, tail: u64, quotient: u64) {
  require fit_in_halves(excess, reciprocal, tail)
  require quotient == excess ^ (half_product(excess, reciprocal >> 32) >> 32)
  claim quotient == excess ^ product_from(excess, reciprocal, 64)
  claim half_product(quotient, tail) == product_from(quotient, tail, 0)

  prove excess >> 32 == 0
    and low_bits(reciprocal ^ (reciprocal >> 32), 32) == reciprocal >> 32 by bits

  middle = middle_product(excess, reciprocal)
  prove middle == half_product(excess, reciprocal >> 32)
  three_products_give_words(excess, reciprocal, middle <<% 32, middle >> 32)
  prove low_bits(quotient, 32) == quotient and low_bits(tail, 32) == tail by bits
  carryless.low_product_is_first_word(quotient, tail, 64)
}

spec fn half_product(a: u64, b: u64) -> u64 { low_product(low_bits(a, 32), low_bits(b, 32)) }

spec fn middle_product(a: u64, b: u64) -> u64 {
  half_product(a ^ (a >> 32), b ^ (b >> 32)) ^ (half_product(a, b) ^ half_product(a >> 32, b >> 32))
}

// A product of words, as four products of their halves.
proof fn term_by_halves(a: u64, b: u64, power: Int) {
  spec (a0, a1, b0, b1) = (low_bits(a, 32), a >> 32, low_bits(b, 32), b >> 32)
  claim has_term(a, b, power, 64)
    == ((has_term(a0, b0, power, 64) != has_term(a1, b0, power - 32, 64))
      != (has_term(a0, b1, power - 32, 64) != has_term(a1, b1, power - 64, 64)))

  term_by_second_halves(a, b, power)
  carryless.term_of_sum(a0, a1 <<% 32, b0, power, 64)
  carryless.term_of_sum(a0, a1 <<% 32, b1, power - 32, 64)
  carryless.term_when_first_moves(a1, b0, 32, power, 64)
  carryless.term_when_first_moves(a1, b1, 32, power - 32, 64)
}

proof fn term_by_second_halves(a: u64, b: u64, power: Int) {
  spec (low, high) = (low_bits(b, 32), b >> 32)
  claim has_term(a, b, power, 64)
    == (has_term(a, low, power, 64) != has_term(a, high, power - 32, 64))

  carryless.term_of_sum(a, low, high <<% 32, power, 64)
  carryless.term_when_second_moves(a, high, high <<% 32, 32, power - 32, 32)
  carryless.later_bits_add_nothing(a, high, power - 32, 32, 64)
}

proof fn term_by_three_products(a: u64, b: u64, power: Int) {
  claim has_term(a, b, power, 64)
    == (has_bit(half_product(a, b), power)
      != (has_bit(middle_product(a, b), power - 32)
        != has_bit(half_product(a >> 32, b >> 32), power - 64)))

  (a0, a1, b0, b1) = (low_bits(a, 32), a >> 32, low_bits(b, 32), b >> 32)
  prove low_bits(a ^ a1, 32) == a0 ^ a1
    and low_bits(a1, 32) == a1
    and is_element(32, a0 ^ a1)
    and is_element(32, a0) by bits
  prove low_bits(b ^ b1, 32) == b0 ^ b1
    and low_bits(b1, 32) == b1
    and is_element(32, b0 ^ b1)
    and is_element(32, b0) by bits
  term_by_halves(a, b, power)
  bit_of_half_product(a0, b0, power)
  bit_of_half_product(a1, b1, power - 64)
  middle = power - 32
  prove has_bit(middle_product(a, b), middle)
      == (has_term(a1, b0, middle, 64) != has_term(a0, b1, middle, 64)) by {
    words.bit_of_sum(
      low_product(a0 ^ a1, b0 ^ b1),
      low_product(a0, b0) ^ low_product(a1, b1),
      middle,
    )
    words.bit_of_sum(low_product(a0, b0), low_product(a1, b1), middle)
    bit_of_half_product(a0, b0, middle)
    bit_of_half_product(a1, b1, middle)
    bit_of_half_product(a0 ^ a1, b0 ^ b1, middle)
    carryless.term_of_sum(a0, a1, b0 ^ b1, middle, 64)
    carryless.term_of_sum(a0, b0, b1, middle, 64)
    carryless.term_of_sum(a1, b0, b1, middle, 64)
  }
}

proof fn three_products_give_words(a: u64, b: u64, low: u64, high: u64) {
  require low == half_product(a, b) ^ (middle_product(a, b) <<% 32)
  require high == half_product(a >> 32, b >> 32) ^ (middle_product(a, b) >> 32)
  claim low == product_from(a, b, 0), high == product_from(a, b, 64)

  prove every k in 0..64 { has_bit(low, k) == has_bit(product_from(a, b, 0), k) } by {
    term_by_three_products(a, b, k)
    carryless.bit_of_product(a, b, 0, 64, k)
  }

  prove every k in 0..64 { has_bit(high, k) == has_bit(product_from(a, b, 64), k) } by {
    term_by_three_products(a, b, 64 + k)
    carryless.bit_of_product(a, b, 64, 64, k)
  }
}

proof fn words_give_product(barrett: Barrett, m: Modulus, a: u64, b: u64, low: u64, high: u64) {
  spec spare = 64 - barrett.width
  spec aligned = a <<% spare

  require barrett.is_for(m),
    barrett.width > 32,
    is_element(barrett.width, a),
    is_element(barrett.width, b)
  require low == product_from(aligned, b, 0), high == product_from(aligned, b, 64)

  claim barrett.reduced(high, low >> spare) == model.product(m, a, b)

  alignment.moving_keeps_bits(barrett.width, 64, a)
  prove every k in 0..64 { has_bit(high, k) == has_term(a, b, barrett.width + k, 64) } by {
    carryless.bit_of_product(aligned, b, 64, 64, k)
    carryless.term_when_first_moves(a, b, spare, 64 + k, 64)
  }

  prove every k in 0..barrett.width { has_bit(low >> spare, k) == has_term(a, b, k, 64) } by {
    carryless.bit_of_product(aligned, b, 0, 64, k + spare)
    carryless.term_when_first_moves(a, b, spare, k + spare, 64)
  }

  reduction_gives_product(barrett, m, a, b, high, low >> spare)
}

spec fn part_mask(part: Int) -> u64 { u64(0x1111_1111_1111_1111) <<% (part & 3) }

spec fn masked_sum(terms: [u64; 8], count: Int) -> u64 {
  opaque

  require 0 <= count <= 8
  decreases count
  claim if count == 0 { result == 0 }

  if count == 0 {
    0
  } else {
    masked_sum(terms, count - 1) ^ (terms[count - 1] & part_mask(count - 1))
  }
}

proof fn masked_sum_grows(terms: [u64; 8], lane: Int) {
  require 0 <= lane < 8
  claim masked_sum(terms, lane + 1) == masked_sum(terms, lane) ^ (terms[lane] & part_mask(lane))
  claim place_masks[lane] == part_mask(lane)
}

proof fn lanes_add_up(
  lows: [u64; 8],
  highs: [u64; 8],
  crossed: [u64; 8],
  lower: [u64; 8],
  upper: [u64; 8],
  count: Int,
) {
  require 0 <= count <= 8

  spec middle = masked_sum(crossed, count) ^ (masked_sum(lows, count) ^ masked_sum(highs, count))

  require every lane in 0..8 {
    lower[lane] == lows[lane] ^ ((crossed[lane] ^ (lows[lane] ^ highs[lane])) <<% 32)
  }

  require every lane in 0..8 {
    upper[lane] == highs[lane] ^ ((crossed[lane] ^ (lows[lane] ^ highs[lane])) >> 32)
  }

  claim masked_sum(lower, count) == masked_sum(lows, count) ^ (middle <<% 32)
  claim masked_sum(upper, count) == masked_sum(highs, count) ^ (middle >> 32)

  decreases count

  if count > 0 {
    (lane, mask) = (count - 1, part_mask(count - 1))
    (before, added) = (
      masked_sum(crossed, lane) ^ (masked_sum(lows, lane) ^ masked_sum(highs, lane)),
      crossed[lane] ^ (lows[lane] ^ highs[lane]),
    )
    lanes_add_up(lows, highs, crossed, lower, upper, lane)
    masked_sum_grows(lows, lane)
    masked_sum_grows(highs, lane)
    masked_sum_grows(crossed, lane)
    masked_sum_grows(lower, lane)
    masked_sum_grows(upper, lane)
    prove middle == before ^ (added & mask)
  }
}

// Every fourth bit of a number's low half.
spec fn quarter(a: u64, part: Int) -> u64 {
  opaque

  claim result < 1 << 32

  u64(u32.wrap(a & part_mask(part)))
}

spec fn left_part(lane: Int, row: Int) -> Int { (2 * row + lane / 4) % 4 }
spec fn right_part(lane: Int, row: Int) -> Int { (2 * row + lane + 3 * (lane / 4)) % 4 }

spec fn lane_sum(a: u64, b: u64, lane: Int, count: Int) -> u64 {
  opaque

  decreases count
  claim if count <= 0 { result == 0 }

  if count <= 0 { return 0 }
  lane_sum(a, b, lane, count - 1)
    ^ (quarter(a, left_part(lane, count - 1)) *% quarter(b, right_part(lane, count - 1)))
}

proof fn lane_sum_grows(a: u64, b: u64, lane: Int, row: Int) {
  require 0 <= lane < 8, 0 <= row < 2
  claim lane_sum(a, b, lane, row + 1)
    == lane_sum(a, b, lane, row)
      ^ (u64(u32.wrap(a & left_masks[row][lane])) *% u64(u32.wrap(b & right_masks[row][lane])))

  prove left_masks[row][lane] == part_mask(left_part(lane, row))
  prove right_masks[row][lane] == part_mask(right_part(lane, row))
}

spec fn nibbles_are_at_most(word: u64, limit: Int) -> Bool {
  every nibble in 0..16 { (word >> (4 * nibble)) & 15 <= limit }
}

// No sum of up to eight ones spills out of its nibble.
proof fn sparse_product_has_terms(a: u64, b: u64, count: Int) {
  require a & 0x1111_1111 == a, b & 0x1111_1111 == b, 0 <= count <= 8, b >> (4 * count) == 0
  claim a * b < 1 << 61,
    nibbles_are_at_most(a *% b, count),
    (a *% b) & every_fourth == low_product(a, b)
  decreases count

  if count > 0 {
    (rest, bit) = (b >> 4, b & 1)
    prove rest & 0x1111_1111 == rest
      and rest >> (4 * (count - 1)) == 0
      and low_bits(b, 4) == bit
      and b == 16 * rest + bit by bits
    sparse_product_has_terms(a, rest, count - 1)
    added = if bit == 1 { a } else { 0 }
    nibbles_gain_ones(a *% rest, added, a *% b, count - 1)
    ring.product_splits(wrapping(), a, b, 4)
    carryless.wrapping_raises(low_product(a, rest), 4)
    ring.times_one(wrapping(), a)
  }
}

proof fn nibbles_gain_ones(before: u64, added: u64, after: u64, limit: Int) {
  require 0 <= limit < 8,
    nibbles_are_at_most(before, limit),
    added & every_fourth == added,
    after == 16 * before + added
  claim nibbles_are_at_most(after, limit + 1) by bits
  claim after & every_fourth == ((before & every_fourth) <<% 4) ^ added by bits
}

proof fn quarters_multiply(a: u64, b: u64, first: Int, second: Int) {
  spec (left, right) = (quarter(a, first), quarter(b, second))

  require 0 <= first < 4, 0 <= second < 4

  claim (left *% right) & part_mask(first + second) == low_product(left, right)

  (low_left, low_right) = (left >> first, right >> second)
  quarter_is_sparse(a, first)
  quarter_is_sparse(b, second)
  sparse_product_has_terms(low_left, low_right, 8)
  whole = low_left *% low_right
  prove whole == low_left * low_right and left * right < 1 << 64
  prove left * right == whole << (first + second) by { cases first, second }
  moved_terms_keep_place(whole, left *% right, first + second)
  ring.times_moved(wrapping(), left, low_right, second)
  carryless.wrapping_raises(low_left, first)
  ring.raised_times(wrapping(), low_left, low_right, first)
  ring.raised_twice(wrapping(), low_product(low_left, low_right), first, second)
  carryless.wrapping_raises(low_product(low_left, low_right), first + second)
}

proof fn quarter_is_sparse(a: u64, part: Int) {
  spec low = quarter(a, part) >> part

  require 0 <= part < 4

  claim low & 0x1111_1111 == low,
    low >> 32 == 0,
    low <<% part == quarter(a, part),
    low << part == quarter(a, part) by bits
}

proof fn moved_terms_keep_place(whole: u64, higher: u64, places: Int) {
  require 0 <= places <= 6, higher == whole << places
  claim higher & part_mask(places) == (whole & every_fourth) <<% places by bits
}

spec fn pair(a: u64, b: u64, first: Int, second: Int) -> u64 {
  low_product(quarter(a, first), quarter(b, second))
}

proof fn lane_has_terms(a: u64, b: u64, lane: Int) {
  require 0 <= lane < 8
  claim lane_sum(a, b, lane, 2) & part_mask(lane)
    == pair(a, b, left_part(lane, 0), right_part(lane, 0))
      ^ pair(a, b, left_part(lane, 1), right_part(lane, 1))

  quarters_multiply(a, b, left_part(lane, 0), right_part(lane, 0))
  quarters_multiply(a, b, left_part(lane, 1), right_part(lane, 1))
}

proof fn quarters_make_half(a: u64, other: u64) {
  spec (q0, q1, q2, q3) = (quarter(a, 0), quarter(a, 1), quarter(a, 2), quarter(a, 3))
  claim low_product(other, low_bits(a, 32))
    == (low_product(other, q0) ^ low_product(other, q1))
      ^ (low_product(other, q2) ^ low_product(other, q3))
  claim low_product(low_bits(a, 32), other)
    == (low_product(q0, other) ^ low_product(q1, other))
      ^ (low_product(q2, other) ^ low_product(q3, other))

  prove low_bits(a, 32) == (q0 ^ q1) ^ (q2 ^ q3) by bits
  ring.times_sum(wrapping(), other, q0 ^ q1, q2 ^ q3)
  ring.sum_times(wrapping(), q0 ^ q1, q2 ^ q3, other)
  ring.sum_times(wrapping(), q0, q1, other)
  ring.sum_times(wrapping(), q2, q3, other)
}

spec fn by_lanes(pairs: [u64; 16], count: Int) -> u64 {
  require 0 <= count <= 8
  decreases count

  if count == 0 { return 0 }
  lane = count - 1
  by_lanes(pairs, lane)
    ^ (pairs[4 * left_part(lane, 0) + right_part(lane, 0)]
      ^ pairs[4 * left_part(lane, 1) + right_part(lane, 1)])
}

spec fn by_row(pairs: [u64; 16], row: Int) -> u64 {
  require 0 <= row < 4

  (pairs[4 * row] ^ pairs[4 * row + 1]) ^ (pairs[4 * row + 2] ^ pairs[4 * row + 3])
}

proof fn lanes_have_pairs(a: u64, b: u64, terms: [u64; 8], pairs: [u64; 16], count: Int) {
  require 0 <= count <= 8, every lane in 0..8 { terms[lane] == lane_sum(a, b, lane, 2) }
  require every index in 0..16 { pairs[index] == pair(a, b, index / 4, index % 4) }
  claim masked_sum(terms, count) == by_lanes(pairs, count)
  decreases count

  if count > 0 {
    lanes_have_pairs(a, b, terms, pairs, count - 1)
    masked_sum_grows(terms, count - 1)
    lane_has_terms(a, b, count - 1)
  }
}

spec fn all_pairs(a: u64, b: u64) -> [u64; 16] {
  opaque

  claim every index in 0..16 { result[index] == pair(a, b, index / 4, index % 4) }

  var pairs = [u64(0); 16]
  for index in 0..16 { pairs[index] = pair(a, b, index / 4, index % 4) }
  pairs
}

proof fn lanes_give_product(a: u64, b: u64, terms: [u64; 8]) {
  require every lane in 0..8 { terms[lane] == lane_sum(a, b, lane, 2) }
  claim masked_sum(terms, 8) == half_product(a, b)

  pairs = all_pairs(a, b)
  lanes_have_pairs(a, b, terms, pairs, 8)
  prove every row in 0..4 {
    by_row(pairs, row) == low_product(quarter(a, row), low_bits(b, 32))
  } by {
    quarters_make_half(b, quarter(a, row))
  }

  quarters_make_half(a, low_bits(b, 32))
}
