// Multiplies single elements with the processor's integer multiplier, and no tables.
//
// An integer product differs from a product of polynomials only by its carries. So the coefficients
// are set apart by gaps that soak the carries up, and the lowest bit of each sum is kept. The
// remainder then comes from Barrett's method, which finds the quotient by multiplying too.

part proofs/barrett_narrow, proofs/barrett_wide

import ./laws/aligned as alignment { widened }
import ./laws/carryless { has_term, low_product, moved, product_from, wrapping }
import ./laws/digits as digit_laws { digit }
import ./laws/reduction { excess_of }
import ./laws/ring
import ./laws/spaced { column, has_terms, is_odd, place, spread }
import ./laws/words
import ./model { is_element, low_bits }
import ./modulus { Modulus, Width }

internal type Barrett {
  width: Width,

  // The modulus without its leading term, and the first digits of x^width over the modulus. For
  // widths of up to 16, both are spread out as the operands will be.
  tail: u64,
  reciprocal: u64,
} where width <= 16 or tail <= u64.max_value() >> (64 - width)

Barrett is Equal

internal spec fn Barrett.is_for(self, modulus: Modulus) -> Bool {
  @width == modulus.width
    and if @width <= 8 {
      is_narrow_for<8>(modulus, @tail, @reciprocal)
    } else if @width <= 16 {
      is_narrow_for<4>(modulus, @tail, @reciprocal)
    } else {
      is_wide_for(modulus, @tail, @reciprocal)
    }
}

internal fn Barrett.new(modulus: Modulus) -> Barrett {
  claim result.is_for(modulus)

  width = modulus.width
  digits = modulus.fraction(modulus.tail)
  if width <= 8 {
    reciprocal = spread_over_bytes(0x80 | (digits >> 57)) >> 7
    Barrett { width, tail: spread_over_bytes(modulus.tail << (8 - width)), reciprocal }
  } else if width <= 16 {
    reciprocal = spread_over_nibbles(0x8000 | (digits >> 49)) >> 3
    Barrett { width, tail: spread_over_nibbles(modulus.tail << (16 - width)), reciprocal }
  } else {
    proof wide_reciprocal_is_right(modulus, digits)

    // Later digits would shift all of a product's high part away.
    Barrett { width, tail: modulus.tail, reciprocal: digits & ~(u64.max_value() >> (width - 2)) }
  }
}

// The matrices of repair codes are full of 0s and 1s, so those don't even cost a call.
internal inline fn Barrett.multiply(self, modulus: ProofOnly<Modulus>, a: u64, b: u64) -> u64 {
  proved require @is_for(modulus), is_element(@width, a), is_element(@width, b)
  claim result == model.product(modulus, a, b)

  proof ring.times_one(modulus, a)
  proof ring.one_times(modulus, b)
  if a <= 1 or b <= 1 { a * b } else { @multiply_large(modulus, a, b) }
}

// The wide products need vectors, and a `simd` function also stays out of its callers' loops.
simd fn Barrett.multiply_large(self, modulus: ProofOnly<Modulus>, a: u64, b: u64) -> u64 {
  proved require @is_for(modulus), is_element(@width, a), is_element(@width, b)
  claim result == model.product(modulus, a, b)

  if @width <= 8 { return @multiply_bytes(modulus, a, b) }
  if @width <= 16 { return @multiply_pairs(modulus, a, b) }

  // Stepping through a generator's powers takes only a shift or two each time.
  if b < 8 { return Modulus { width: @width, tail: @tail }.multiply(a, b) }
  if @width <= 32 { @multiply_halves(modulus, a, b) } else { @multiply_words(modulus, a, b) }
}

// The top bit of byte i is bit 7 - i of the number.
inline fn spread_over_bytes(number: u64) -> u64 {
  proved require number < 256
  claim result == spread<8>(number, 8) << 7

  (number *% 0x8040_2010_0804_0201) & 0x8080_8080_8080_8080
}

// The coefficients are in reverse, so the product's low word has those that need reducing. No sum
// comes near to filling its byte, so nothing is masked until the end.
inline fn Barrett.multiply_bytes(self, modulus: ProofOnly<Modulus>, a: u64, b: u64) -> u64 {
  require @width <= 8
  proved require @is_for(modulus), is_element(@width, a), is_element(@width, b)
  claim result == model.product(modulus, a, b)

  spare = 8 - @width
  (left, right) = (spread_over_bytes(a << spare), spread_over_bytes(b))
  quotient = left *% @reciprocal *% right
  sums = (left.mul_high(right) >> 6) ^ (quotient.mul_high(@tail) >> 5)
  proof {
    bytes_have_terms(modulus, a <<% spare, b, left, right, @tail, @reciprocal)
    bytes_give_product(modulus, a, b, left.mul_high(right) >> 6, quotient.mul_high(@tail) >> 5)
  }

  ((sums & 0x0101_0101_0101_0101) *% 0x8040_2010_0804_0201) >> (56 + spare)
}

// The top bit of nibble i is bit 15 - i of the number.
inline fn spread_over_nibbles(number: u64) -> u64 {
  proved require number < 1 << 16
  claim result == spread<4>(number, 16) << 3

  quarters = ((number *% 0x1000_0100_0010_0001) >> 12) & 0x000f_000f_000f_000f
  ((quarters *% 0x8420) | quarters) & 0x8888_8888_8888_8888
}

inline fn Barrett.multiply_pairs(self, modulus: ProofOnly<Modulus>, a: u64, b: u64) -> u64 {
  require 8 < @width <= 16
  proved require @is_for(modulus), is_element(@width, a), is_element(@width, b)
  claim result == model.product(modulus, a, b)

  spare = 16 - @width
  (left, right) = (spread_over_nibbles(a << spare), spread_over_nibbles(b))
  excess = (left *% right) & 0x4444_4444_4444_4444
  quotient = (excess *% @reciprocal) & 0x4444_4444_4444_4444

  // A nibble can't hold a sum of 16 ones. Only one product has that, and its carry flips two bits.
  overflow = if a & b == 0xffff { u64(0x110) } else { 0 }
  sums = (left.mul_high(right) >> 2) ^ (quotient.mul_high(@tail) >> 1) ^ overflow
  proof {
    overflow_needs_all_bits(@width, a, b)
    nibbles_have_product(a <<% spare, b, left, right)
    nibbles_have_excess(widened(modulus, 16), a <<% spare, b, left, right)
    nibbles_have_multiple(modulus, a <<% spare, b, excess, @tail, @reciprocal)
    nibbles_give_product(
      modulus,
      a,
      b,
      left.mul_high(right) >> 2,
      quotient.mul_high(@tail) >> 1,
      overflow,
    )
  }

  quarters = (((sums & every_fourth) *% 0x8421) >> 12) & 0x000f_000f_000f_000f
  (quarters *% 0x1000_0100_0010_0001) >> (48 + spare)
}

const every_fourth: u64 = 0x1111_1111_1111_1111

inline fn Barrett.multiply_halves(self, modulus: ProofOnly<Modulus>, a: u64, b: u64) -> u64 {
  require 16 < @width <= 32
  proved require @is_for(modulus), is_element(@width, a), is_element(@width, b)
  claim result == model.product(modulus, a, b)

  product = gathered(product_terms(a, b))
  proof halves_give_product(self, modulus, a, b)
  @reduce(product >> @width, product)
}

inline fn Barrett.multiply_words(self, modulus: ProofOnly<Modulus>, a: u64, b: u64) -> u64 {
  require @width > 32
  proved require @is_for(modulus), is_element(@width, a), is_element(@width, b)
  claim result == model.product(modulus, a, b)

  spare = 64 - @width
  (low, high) = whole_product(a << spare, b)
  proof words_give_product(self, modulus, a, b, low, high)
  @reduce(high, low >> spare)
}

// The low and high words of a product that isn't reduced. Karatsuba's method needs three products
// of halves instead of four.
inline fn whole_product(a: u64, b: u64) -> (u64, u64) {
  claim result.0 == product_from(a, b, 0), result.1 == product_from(a, b, 64)

  lows = product_terms(a, b)
  highs = product_terms(a >> 32, b >> 32)
  var middles = product_terms(a ^ (a >> 32), b ^ (b >> 32))
  spec crossed = middles
  for lane in 0..8 { middles[lane] ^= lows[lane] ^ highs[lane] }

  var lower = copy lows, upper = copy highs
  for lane in 0..8 { lower[lane] ^= middles[lane] <<% 32 }
  for lane in 0..8 { upper[lane] ^= middles[lane] >> 32 }
  (low, high) = (gathered(lower), gathered(upper))
  proof lanes_add_up(lows, highs, crossed, lower, upper, 8)
  proof three_products_give_words(a, b, low, high)
  (low, high)
}

// Adds up the lanes' terms, without their carries.
inline fn gathered(terms: [u64; 8]) -> u64 {
  claim result == masked_sum(terms, 8)

  var sum: u64 = 0
  for lane in 0..8 { sum ^= terms[lane] & place_masks[lane] }

  sum
}

// Deals the low half of each operand into four parts, which take every fourth bit, and multiplies
// all 16 pairs. A lane's terms of the product are at its `place_masks`, and the rest is carries.
inline fn product_terms(a: u64, b: u64) -> [u64; 8] {
  claim masked_sum(result, 8) == low_product(low_bits(a, 32), low_bits(b, 32))

  var terms = [u64(0); 8]
  for row in 0..2 {
    for lane in 0..8 {
      invariant every other in 0..8 {
        terms[other] == lane_sum(a, b, other, if other < lane { row + 1 } else { row })
      }

      proof lane_sum_grows(a, b, lane, row)
      (left, right) = (u32.wrap(a & left_masks[row][lane]), u32.wrap(b & right_masks[row][lane]))
      terms[lane] ^= u64(left) * u64(right)
    }
  }

  proof lanes_give_product(a, b, terms)
  terms
}

const place_masks = part_masks(0, 1, 0)
const left_masks = [part_masks(0, 0, 1), part_masks(2, 0, 1)]
const right_masks = [part_masks(0, 1, 3), part_masks(2, 1, 3)]

// Lane 0 takes part `first`. The part goes up by `step` at each lane, and by `leap` more at lane 4.
fn part_masks(first: Int, step: Int, leap: Int) -> [u64; 8] {
  require 0 <= first < 4, 0 <= step < 4, 0 <= leap < 4

  var masks = [u64(0); 8]
  for lane in 0..8 {
    masks[lane] = every_fourth << ((first + step * lane + leap * (lane / 4)) % 4)
  }

  masks
}

// Takes a product's terms from x^width up, and its low word.
inline fn Barrett.reduce(self, excess: u64, low: u64) -> u64 {
  proved require @width > 32 or fit_in_halves(excess, @reciprocal, @tail)
  claim result == @reduced(excess, low)

  remainder = if @reciprocal.count_ones() + @tail.count_ones() <= few_terms {
    @reduce_by_terms(excess, low)
  } else if @width <= 32 {
    quotient = excess ^ (gathered(product_terms(excess, @reciprocal >> 32)) >> 32)
    proof halves_reduce(excess, @reciprocal, @tail, quotient)
    low ^ gathered(product_terms(quotient, @tail))
  } else {
    quotient = excess ^ whole_product(excess, @reciprocal).1
    low ^ whole_product(quotient, @tail).0
  }

  prove remainder & (u64.max_value() >> (64 - @width)) == low_bits(remainder, @width) by bits
  remainder & (u64.max_value() >> (64 - @width))
}

// About as many as take the time of two whole products.
const few_terms = 16

// The usual polynomials have only a few terms, and so do their reciprocals, so it's quickest to
// multiply by those one at a time. The bits from x^width up are left for the caller to drop.
inline fn Barrett.reduce_by_terms(self, excess: u64, low: u64) -> u64 {
  claim result == low ^ product_from(excess ^ product_from(excess, @reciprocal, 64), @tail, 0)

  var quotient = excess, terms = @reciprocal
  while terms != 0 {
    decreases terms
    invariant quotient ^ product_from(excess, terms, 64)
      == excess ^ product_from(excess, @reciprocal, 64)

    proof lowest_term_multiplies(quotient, excess, terms)
    quotient ^= excess.mul_high(terms & (0 -% terms))
    terms &= terms - 1
  }

  var remainder = low
  terms = @tail
  while terms != 0 {
    decreases terms
    invariant remainder ^ product_from(quotient, terms, 0) == low ^ product_from(quotient, @tail, 0)

    proof lowest_term_multiplies(remainder, quotient, terms)
    remainder ^= quotient *% (terms & (0 -% terms))
    terms &= terms - 1
  }

  remainder
}
