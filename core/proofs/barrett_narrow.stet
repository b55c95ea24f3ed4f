// Why the products of elements of up to 16 bits are right. They're worked out as if the elements
// had 8 or 16 bits, with a byte or a nibble for each of those.

part of barrett

// The first digits of x^width over the modulus, which start with a 1.
spec fn short_reciprocal(modulus: Modulus, count: Int) -> u64 {
  require 2 <= count <= 16

  (u64(1) <<% (count - 1)) | (digit_laws.quotient(modulus, modulus.tail, 64) >> (65 - count))
}

spec fn is_narrow_for<bits>(modulus: Modulus, tail: u64, reciprocal: u64) -> Bool {
  opaque

  count = 64 / bits
  modulus.width <= count
    and tail == spread<bits>(widened(modulus, count).tail, count) << (bits - 1)
    and reciprocal == spread<bits>(short_reciprocal(modulus, count), count)
}

spec fn whole_quotient(wide: Modulus, a: u64, b: u64) -> u64 {
  digit_laws.quotient(wide, excess_of(wide, a, b), wide.width)
}

proof fn word_is_spread(word: u64, number: u64, count: Int) {
  require 0 <= count <= 16, word & every_fourth == word
  require every index in 0..16 {
    has_bit(word, 4 * index) == has_bit(number, count - 1 - index)
  }

  claim word == spread<4>(number, count)
  decreases count

  unfold spread<4>(number, count)
  if count == 0 {
    prove every index in 0..16 { not has_bit(word, 4 * index) }
  } else {
    prove every index in 0..16 {
      has_bit(word >> 4, 4 * index) == has_bit(number, count - 2 - index)
    } by {
      bit_when_moved_down(word, 4, 4 * index)
    }

    word_is_spread(word >> 4, number, count - 1)
  }
}

proof fn spread_has_terms<bits>(number: u64, count: Width, end: Int) {
  require is_element(count, number)
  claim has_terms<bits>(spread<bits>(number, count), number, count - 1, end)
  claim every index in 0..end {
    place<bits>(spread<bits>(number, count), index) <= if index < count { 1 } else { 0 }
  } by {
    spaced.spread_has_bits<bits>(number, count, index)
  }
}

proof fn short_term(a: u64, b: u64, count: Width, power: Int) {
  require is_element(count, b)
  claim has_term(a, b, power, count) == has_term(a, b, power, 64)

  carryless.later_bits_add_nothing(a, b, power, count, 64)
}

proof fn bit_of_excess(wide: Modulus, a: u64, b: u64, k: Int) {
  require is_element(wide.width, b), 0 <= k < 64
  claim has_bit(excess_of(wide, a, b), k) == has_term(a, b, wide.width + k, wide.width)

  carryless.bit_of_product(a, b, wide.width, 64, k)
  short_term(a, b, wide.width, wide.width + k)
}

proof fn digits_when_widened(modulus: Modulus, count: Width, index: Int) {
  spec wide = widened(modulus, count)

  require modulus.width <= count

  claim digit(wide, wide.tail, index) == digit(modulus, modulus.tail, index)

  (gap, rest) = (count - modulus.width, model.raised(modulus, modulus.tail, index))
  alignment.raised_when_widened(modulus, count, modulus.tail, index)
  alignment.moving_keeps_bits(modulus.width, count, rest)
  carryless.bit_when_moved_up(rest, gap, count - 1)
}

proof fn bit_of_short_quotient(modulus: Modulus, count: Int, a: u64, b: u64, k: Int) {
  require 2 <= count <= 16,
    modulus.width <= count,
    is_element(count, a),
    is_element(count, b),
    0 <= k < 64

  spec wide = widened(modulus, count)
  claim has_bit(whole_quotient(wide, a, b), k)
    == has_term(excess_of(wide, a, b), short_reciprocal(modulus, count), count - 1 + k, count)
  claim k < count - 1 or not has_bit(whole_quotient(wide, a, b), k)

  (excess, short, long) = (
    excess_of(wide, a, b),
    short_reciprocal(modulus, count),
    digit_laws.quotient(modulus, modulus.tail, 64),
  )
  reduction.excess_is_short(wide, a, b)
  prove every index in 0..count - 2 {
    has_bit(long, 63 - index) == digit(wide, wide.tail, index)
  } by {
    digits_when_widened(modulus, count, index)
  }

  reduction.bit_of_whole_quotient(wide, excess, long, k)

  carryless.term_when_second_moves(excess, short, long, 65 - count, count - 1 + k, count - 1)
  if k >= count - 1 { carryless.term_is_absent(excess, long, 64 + k, 64) }
}

proof fn quotient_is_short(modulus: Modulus, count: Int, a: u64, b: u64) {
  require 2 <= count <= 16, modulus.width <= count, is_element(count, a), is_element(count, b)

  spec wide = widened(modulus, count)
  claim every k in count - 1..64 { not has_bit(whole_quotient(wide, a, b), k) } by {
    bit_of_short_quotient(modulus, count, a, b, k)
  }
}

// The answer, from its bits.
proof fn bits_give_product(modulus: Modulus, count: Int, a: u64, b: u64, answer: u64) {
  require 2 <= count <= 16,
    modulus.width <= count,
    is_element(modulus.width, a),
    is_element(count, b),
    is_element(count, answer)

  spec (wide, aligned) = (widened(modulus, count), a <<% (count - modulus.width))

  require every k in 0..count {
    has_bit(answer, k)
      == (has_term(aligned, b, k, count)
        != has_term(whole_quotient(wide, aligned, b), wide.tail, k, count))
  }

  claim answer >> (count - modulus.width) == model.product(modulus, a, b)

  alignment.moving_keeps_bits(modulus.width, count, a)
  (first, second) =
    (product_from(aligned, b, 0), product_from(whole_quotient(wide, aligned, b), wide.tail, 0))
  digit_laws.element_has_bits(count, answer)
  prove every k in 0..64 {
    has_bit(answer, k) == has_bit(low_bits(first ^ second, count), k)
  } by {
    reduction.bit_of_low_bits(first ^ second, count, k)
    words.bit_of_sum(first, second, k)
    carryless.bit_of_product(aligned, b, 0, 64, k)
    carryless.bit_of_product(whole_quotient(wide, aligned, b), wide.tail, 0, 64, k)
    short_term(aligned, b, count, k)
    short_term(whole_quotient(wide, aligned, b), wide.tail, count, k)
  }

  words.same_bits_are_equal(answer, low_bits(first ^ second, count))
  reduction.product_by_quotient(wide, aligned, b)
  alignment.product_when_widened(modulus, count, a, b)
  alignment.moving_keeps_bits(modulus.width, count, model.product(modulus, a, b))
}

// Whether a word has the low terms of a product, in reverse, with one in each place.
spec fn has_low_terms<bits>(word: u64, a: u64, b: u64) -> Bool {
  every index in 0..64 / bits {
    has_bit(word, bits * index) == has_term(a, b, 64 / bits - 1 - index, 64 / bits)
  }
}

// The word holds the number from place `first` on.
proof fn word_has_places<bits>(word: u64, number: Int, first: Int, index: Int) {
  require number >= 0,
    0 <= first <= 16,
    0 <= index < 64 / bits,
    word == number / (1 << (bits * first))
  claim has_bit(word, bits * index) == is_odd<bits>(number, first + index)

  spaced.later_places<bits>(number, first, index)
  spaced.place_by_division<bits>(word, index)
}

// Bytes.

proof fn first_byte_product(a: u64, b: u64, index: Int) {
  spec whole = spread<8>(a, 8) * spread<8>(b, 8)

  require a < 256, 0 <= index < 16

  claim whole >= 0,
    place<8>(whole, index) <= index + 1,
    is_odd<8>(whole, index) == has_term(a, b, 14 - index, 8)

  spread_has_terms<8>(a, 8, 16)
  prove every lower in 0..16 { column<8>(spread<8>(a, 8), b, 8, lower) <= lower + 1 }

  spaced.product_has_columns<8>(spread<8>(a, 8), b, 8, index)
  spaced.product_has_term<8>(spread<8>(a, 8), a, 7, b, 8, index)
}

proof fn second_byte_product(modulus: Modulus, a: u64, b: u64, index: Int) {
  spec whole = spread<8>(a, 8) * spread<8>(b, 8) * spread<8>(short_reciprocal(modulus, 8), 8)

  require modulus.width <= 8, a < 256, b < 256, 0 <= index < 7

  claim whole >= 0, index == 6 or place<8>(whole, index) <= 36
  claim is_odd<8>(whole, index) == has_bit(whole_quotient(widened(modulus, 8), a, b), 6 - index)

  (wide, first, reciprocal) =
    (widened(modulus, 8), spread<8>(a, 8) * spread<8>(b, 8), short_reciprocal(modulus, 8))
  reduction.excess_is_short(wide, a, b)
  prove every lower in 0..7 {
    place<8>(first, lower) <= lower + 1
      and is_odd<8>(first, lower) == has_bit(excess_of(wide, a, b), 6 - lower)
  } by {
    first_byte_product(a, b, lower)
    bit_of_excess(wide, a, b, 6 - lower)
  }

  prove every lower in 0..6 { column<8>(first, reciprocal, 8, lower) <= 36 } by {
    spaced.column_is_small<8>(first, reciprocal, 8, lower, 6, 6)
  }

  spaced.product_has_columns<8>(first, reciprocal, 8, index)
  spaced.product_has_term<8>(first, excess_of(wide, a, b), 6, reciprocal, 8, index)
  bit_of_short_quotient(modulus, 8, a, b, 6 - index)
}

// The quotient's word has room for six bytes, and two bits of a seventh.
proof fn places_are_cut(number: Int, index: Int) {
  require number >= 0, 0 <= index < 16
  claim place<8>(number % (1 << 50), index)
    == if index < 6 {
      place<8>(number, index)
    } else if index == 6 {
      place<8>(number, 6) % 4
    } else {
      0
    }

  spaced.place_by_division<8>(number, index)
  spaced.place_by_division<8>(number % (1 << 50), index)
}

proof fn third_byte_product(modulus: Modulus, a: u64, b: u64, kept: Int, index: Int) {
  require modulus.width <= 8, a < 256, b < 256, 0 <= index < 14
  require kept
    == spread<8>(a, 8) * spread<8>(b, 8) * spread<8>(short_reciprocal(modulus, 8), 8) % (1 << 50)

  spec wide = widened(modulus, 8)
  claim kept * spread<8>(wide.tail, 8) >= 0
  claim is_odd<8>(kept * spread<8>(wide.tail, 8), index)
    == has_term(whole_quotient(wide, a, b), wide.tail, 13 - index, 8)

  whole = spread<8>(a, 8) * spread<8>(b, 8) * spread<8>(short_reciprocal(modulus, 8), 8)
  quotient_is_short(modulus, 8, a, b)
  prove every lower in 0..14 {
    place<8>(kept, lower) <= (if lower < 7 { 36 } else { 0 })
      and is_odd<8>(kept, lower) == has_bit(whole_quotient(wide, a, b), 6 - lower)
  } by {
    places_are_cut(whole, lower)
    if lower < 7 { second_byte_product(modulus, a, b, lower) }
  }

  prove every lower in 0..14 { column<8>(kept, wide.tail, 8, lower) <= 252 } by {
    spaced.column_is_small<8>(kept, wide.tail, 8, lower, 36, 7)
  }

  spaced.product_has_term<8>(kept, whole_quotient(wide, a, b), 6, wide.tail, 8, index)
}

proof fn bytes_have_terms(
  modulus: Modulus,
  a: u64,
  b: u64,
  left: u64,
  right: u64,
  tail: u64,
  reciprocal: u64,
) {
  require is_narrow_for<8>(modulus, tail, reciprocal), modulus.width <= 8, a < 256, b < 256
  require left == spread<8>(a, 8) << 7, right == spread<8>(b, 8) << 7

  spec wide = widened(modulus, 8)
  claim has_low_terms<8>(left.mul_high(right) >> 6, a, b)
  claim has_low_terms<8>(
    (left *% reciprocal *% right).mul_high(tail) >> 5,
    whole_quotient(wide, a, b),
    wide.tail,
  )

  first = spread<8>(a, 8) * spread<8>(b, 8)
  second = first * spread<8>(short_reciprocal(modulus, 8), 8)
  (kept, quotient) = (second % (1 << 50), left *% reciprocal *% right)
  third = kept * spread<8>(wide.tail, 8)
  prove tail == spread<8>(wide.tail, 8) * 128
    and reciprocal == spread<8>(short_reciprocal(modulus, 8), 8)
  prove every index in 0..8 {
    has_bit(left.mul_high(right) >> 6, 8 * index) == has_term(a, b, 7 - index, 8)
  } by {
    word_has_places<8>(left.mul_high(right) >> 6, first, 7, index)
    first_byte_product(a, b, 7 + index)
  }

  prove quotient == kept * (1 << 14)
  prove every index in 0..8 {
    has_bit(quotient.mul_high(tail) >> 5, 8 * index)
      == has_term(whole_quotient(wide, a, b), wide.tail, 7 - index, 8)
  } by {
    word_has_places<8>(quotient.mul_high(tail) >> 5, third, 6, index)
    third_byte_product(modulus, a, b, kept, 6 + index)
  }
}

proof fn bytes_give_product(modulus: Modulus, a: u64, b: u64, first: u64, second: u64) {
  require modulus.width <= 8, is_element(modulus.width, a), b < 256

  spec (wide, aligned) = (widened(modulus, 8), a <<% (8 - modulus.width))

  require has_low_terms<8>(first, aligned, b),
    has_low_terms<8>(second, whole_quotient(wide, aligned, b), wide.tail)

  spec packed = ((first ^ second) & 0x0101_0101_0101_0101) *% 0x8040_2010_0804_0201
  claim packed >> (56 + (8 - modulus.width)) == model.product(modulus, a, b)

  prove every k in 0..8 {
    has_bit(packed >> 56, k)
      == (has_term(aligned, b, k, 8) != has_term(whole_quotient(wide, aligned, b), wide.tail, k, 8))
  } by {
    byte_is_packed(first ^ second, k)
  }

  bits_give_product(modulus, 8, a, b, packed >> 56)
}

proof fn byte_is_packed(sums: u64, k: Int) {
  require 0 <= k < 8
  claim has_bit(((sums & 0x0101_0101_0101_0101) *% 0x8040_2010_0804_0201) >> 56, k)
    == has_bit(sums, 8 * (7 - k)) by bits
}

proof fn shifts_add(word: u64, first: Int, second: Int) {
  require first >= 0, second >= 0, first + second < 64
  claim word >> (first + second) == word >> first >> second by bits
}

// Nibbles.

// A product with a factor of at most 15 bits never fills a nibble.
proof fn short_nibble_product(a: u64, b: u64, index: Int) {
  spec whole = spread<4>(a, 15) * spread<4>(b, 16)

  require a < 1 << 15, 0 <= index < 32

  claim whole >= 0, is_odd<4>(whole, index) == has_term(a, b, 29 - index, 16)

  spread_has_terms<4>(a, 15, 32)
  prove every lower in 0..32 { column<4>(spread<4>(a, 15), b, 16, lower) <= 15 } by {
    spaced.column_is_small<4>(spread<4>(a, 15), b, 16, lower, 1, 15)
  }

  spaced.product_has_term<4>(spread<4>(a, 15), a, 14, b, 16, index)
}

proof fn first_nibble_product(a: u64, b: u64, index: Int) {
  spec whole = spread<4>(a, 16) * spread<4>(b, 16)

  require a < 1 << 16, b < 1 << 16, 0 <= index < 32, index < 16 or a & b != 0xffff

  claim whole >= 0, is_odd<4>(whole, index) == has_term(a, b, 30 - index, 16)

  spread_has_terms<4>(a, 16, 32)
  prove every lower in 0..index { column<4>(spread<4>(a, 16), b, 16, lower) < 16 } by {
    spaced.column_is_small<4>(spread<4>(a, 16), b, 16, lower, 1, 16)
    spaced.full_column_has_no_gap<4>(spread<4>(a, 16), b, 16, lower)
    if column<4>(spread<4>(a, 16), b, 16, lower) == 16 {
      prove place<4>(spread<4>(a, 16), lower) == 1
    }
  }

  spaced.product_has_term<4>(spread<4>(a, 16), a, 15, b, 16, index)
}

proof fn overflow_needs_all_bits(width: Width, a: u64, b: u64) {
  require width <= 16, is_element(width, a), is_element(width, b)
  claim (a & b == 0xffff) == ((a <<% (16 - width)) & b == 0xffff) by bits
}

// The low word of a product, masked, has the first 15 of its terms.
proof fn masking_spreads(word: u64, number: Int, terms: u64) {
  require number >= 0, word == number * 64 % (1 << 64)
  require every index in 0..15 { is_odd<4>(number, index) == has_bit(terms, 14 - index) }
  claim word & 0x4444_4444_4444_4444 == spread<4>(terms, 15) * 64

  kept = word >> 6
  prove kept == number % (1 << 58) and word == kept * 64
  prove every index in 0..16 {
    has_bit(kept & every_fourth, 4 * index) == has_bit(terms, 14 - index)
  } by {
    if index < 15 { cut_keeps_parity(kept, number, index) }
  }

  word_is_spread(kept & every_fourth, terms, 15)
}

proof fn cut_keeps_parity(kept: u64, number: Int, index: Int) {
  require number >= 0, kept == number % (1 << 58), 0 <= index < 15
  claim has_bit(kept, 4 * index) == is_odd<4>(number, index)

  spaced.place_by_division<4>(number, index)
  prove kept / (1 << (4 * index)) % 16 % 2 == number / (1 << (4 * index)) % 16 % 2
}

proof fn nibbles_have_product(a: u64, b: u64, left: u64, right: u64) {
  spec overflow = if a & b == 0xffff { u64(0x110) } else { 0 }

  require a < 1 << 16, b < 1 << 16, left == spread<4>(a, 16) << 3, right == spread<4>(b, 16) << 3

  claim has_low_terms<4>((left.mul_high(right) >> 2) ^ overflow, a, b)

  (whole, high) = (spread<4>(a, 16) * spread<4>(b, 16), left.mul_high(right) >> 2)
  first_nibble_product(a, b, 0)
  if a & b == 0xffff {
    prove a == 0xffff and b == 0xffff by bits
    prove high == 0x1111_1111_1111_1111 * 0x1111_1111_1111_1111 / (1 << 60)
  } else {
    prove every index in 0..16 { has_bit(high, 4 * index) == has_term(a, b, 15 - index, 16) } by {
      word_has_places<4>(high, whole, 15, index)
    }
  }
}

proof fn nibbles_have_excess(wide: Modulus, a: u64, b: u64, left: u64, right: u64) {
  require wide.width == 16,
    a < 1 << 16,
    b < 1 << 16,
    left == spread<4>(a, 16) << 3,
    right == spread<4>(b, 16) << 3
  claim (left *% right) & 0x4444_4444_4444_4444 == spread<4>(excess_of(wide, a, b), 15) * 64

  whole = spread<4>(a, 16) * spread<4>(b, 16)
  first_nibble_product(a, b, 0)
  prove every index in 0..15 {
    is_odd<4>(whole, index) == has_bit(excess_of(wide, a, b), 14 - index)
  } by {
    bit_of_excess(wide, a, b, 14 - index)
  }

  masking_spreads(left *% right, whole, excess_of(wide, a, b))
}

proof fn nibbles_have_multiple(
  modulus: Modulus,
  a: u64,
  b: u64,
  excess: u64,
  tail: u64,
  reciprocal: u64,
) {
  require is_narrow_for<4>(modulus, tail, reciprocal), modulus.width <= 16, a < 1 << 16, b < 1 << 16

  spec (wide, quotient) = (widened(modulus, 16), (excess *% reciprocal) & 0x4444_4444_4444_4444)

  require excess == spread<4>(excess_of(wide, a, b), 15) * 64

  claim has_low_terms<4>(quotient.mul_high(tail) >> 1, whole_quotient(wide, a, b), wide.tail)

  (high, short, exact) =
    (excess_of(wide, a, b), short_reciprocal(modulus, 16), whole_quotient(wide, a, b))
  (second, third) =
    (spread<4>(high, 15) * spread<4>(short, 16), spread<4>(exact, 15) * spread<4>(wide.tail, 16))
  prove tail == spread<4>(wide.tail, 16) * 8 and reciprocal == spread<4>(short, 16)
  reduction.excess_is_short(wide, a, b)
  digit_laws.element_has_bits(15, high)
  quotient_is_short(modulus, 16, a, b)
  digit_laws.element_has_bits(15, exact)
  prove every index in 0..15 { is_odd<4>(second, index) == has_bit(exact, 14 - index) } by {
    short_nibble_product(high, short, index)
    bit_of_short_quotient(modulus, 16, a, b, 14 - index)
  }

  masking_spreads(excess *% reciprocal, second, exact)
  prove every index in 0..16 {
    has_bit(quotient.mul_high(tail) >> 1, 4 * index) == has_term(exact, wide.tail, 15 - index, 16)
  } by {
    word_has_places<4>(quotient.mul_high(tail) >> 1, third, 14, index)
    short_nibble_product(exact, wide.tail, 14 + index)
  }
}

spec fn packed_nibbles(sums: u64) -> u64 {
  ((((sums & every_fourth) *% 0x8421) >> 12) & 0x000f_000f_000f_000f) *% 0x1000_0100_0010_0001
}

proof fn nibble_is_packed(sums: u64, k: Int) {
  require 0 <= k < 16
  claim has_bit(packed_nibbles(sums) >> 48, k) == has_bit(sums, 4 * (15 - k)) by bits
}

proof fn nibbles_give_product(
  modulus: Modulus,
  a: u64,
  b: u64,
  first: u64,
  second: u64,
  overflow: u64,
) {
  require modulus.width <= 16, is_element(modulus.width, a), b < 1 << 16

  spec (wide, aligned) = (widened(modulus, 16), a <<% (16 - modulus.width))

  require has_low_terms<4>(first ^ overflow, aligned, b),
    has_low_terms<4>(second, whole_quotient(wide, aligned, b), wide.tail)

  spec packed = packed_nibbles(first ^ second ^ overflow)
  claim packed >> (48 + (16 - modulus.width)) == model.product(modulus, a, b)

  prove every k in 0..16 {
    has_bit(packed >> 48, k)
      == (has_term(aligned, b, k, 16)
        != has_term(whole_quotient(wide, aligned, b), wide.tail, k, 16))
  } by {
    nibble_is_packed(first ^ second ^ overflow, k)
    words.bit_of_sum(first ^ overflow, second, 4 * (15 - k))
  }

  bits_give_product(modulus, 16, a, b, packed >> 48)
  shifts_add(packed, 48, 16 - modulus.width)
}
