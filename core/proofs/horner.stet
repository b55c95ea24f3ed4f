part of horner

// The work is done in words with no spare bits, whose modulus is this one.
internal spec fn word_modulus<size>(modulus: Modulus) -> Modulus {
  if modulus.width <= 8 * size <= 64 { widened(modulus, 8 * size) } else { modulus }
}

internal spec fn at_top<size>(modulus: Modulus, element: u64) -> u64 {
  if modulus.width <= 8 * size <= 64 { element <<% (8 * size - modulus.width) } else { 0 }
}

internal spec fn nibble_of(number: u64, nibble: Int) -> u64 {
  if 0 <= nibble < 16 { (number >> (4 * nibble)) & 15 } else { 0 }
}

spec fn are_multiples<T: Word, size>(modulus: Modulus, element: u64, entries: [T; 16]) -> Bool {
  every value in 0..16 {
    entries[value].value()
      == product(word_modulus<size>(modulus), at_top<size>(modulus, element), u64(value))
  }
}

// One lane's terms from `first` on, added up by Horner's rule.
internal spec fn terms_from<T: Word, size>(
  modulus: Modulus,
  terms: Terms<T, size>,
  lane: Int,
  first: Int,
) -> u64 {
  opaque

  require 0 <= lane < lanes / size, 0 <= first < 2 * size
  decreases 2 * size - first
  claim if first == 2 * size - 1 { result == terms[first][lane].value() }

  if first == 2 * size - 1 { return terms[first][lane].value() }
  raised(word_modulus<size>(modulus), terms_from<T, size>(modulus, terms, lane, first + 1), 4)
    ^ terms[first][lane].value()
}

internal spec fn total_at<T: Word, size>(
  modulus: Modulus,
  terms: Terms<T, size>,
  lane: Int,
) -> u64 {
  require 0 <= lane < lanes / size, modulus.width <= 8 * size <= 64

  terms_from<T, size>(modulus, terms, lane, 0) >> (8 * size - modulus.width)
}

proof fn terms_step<T: Word, size>(modulus: Modulus, terms: Terms<T, size>, lane: Int, first: Int) {
  require 0 <= lane < lanes / size, 0 <= first < 2 * size - 1
  claim terms_from<T, size>(modulus, terms, lane, first)
    == raised(word_modulus<size>(modulus), terms_from<T, size>(modulus, terms, lane, first + 1), 4)
      ^ terms[first][lane].value()
}

internal proof fn zeros_add_up<T: Word, size>(
  modulus: Modulus,
  terms: Terms<T, size>,
  lane: Int,
  first: Int,
) {
  require 0 <= lane < lanes / size, 0 <= first < 2 * size
  require every nibble in 0..2 * size { terms[nibble][lane].value() == 0 }
  claim terms_from<T, size>(modulus, terms, lane, first) == 0
  decreases 2 * size - first

  if first < 2 * size - 1 { zeros_add_up<T, size>(modulus, terms, lane, first + 1) }
}

// If each term gains `a` times its nibble of `b`, then their total gains `a` times `b`.
internal proof fn product_is_gained<T: Word, size>(
  modulus: Modulus,
  before: Terms<T, size>,
  after: Terms<T, size>,
  lane: Int,
  a: u64,
  b: u64,
  first: Int,
) {
  spec wide = word_modulus<size>(modulus)

  require 0 <= lane < lanes / size, 0 <= first < 2 * size <= 16, is_element(8 * size, b)
  require every nibble in 0..2 * size {
    after[nibble][lane].value()
      == before[nibble][lane].value() ^ product(wide, a, nibble_of(b, nibble))
  }

  claim terms_from<T, size>(modulus, after, lane, first)
    == terms_from<T, size>(modulus, before, lane, first) ^ product(wide, a, b >> (4 * first))

  decreases 2 * size - first

  rest = b >> (4 * first)
  if first < 2 * size - 1 {
    (higher, gain) =
      (terms_from<T, size>(modulus, before, lane, first + 1), product(wide, a, rest >> 4))
    prove rest >> 4 == b >> (4 * (first + 1)) and low_bits(rest, 4) == nibble_of(b, first) by bits
    product_is_gained<T, size>(modulus, before, after, lane, a, b, first + 1)
    terms_step<T, size>(modulus, before, lane, first)
    terms_step<T, size>(modulus, after, lane, first)
    ring.raised_sum(wide, higher, gain, 4)
    ring.product_splits(wide, a, rest, 4)
    ring.sums_regroup(
      raised(wide, higher, 4),
      raised(wide, gain, 4),
      before[first][lane].value(),
      product(wide, a, low_bits(rest, 4)),
    )
  }
}

proof fn top_part_is_raised<size>(modulus: Modulus, element: u64, bit: Int) {
  spec part = raised(widened(modulus, 64), element <<% (64 - modulus.width), bit) >> (64 - 8 * size)

  require modulus.width <= 8 * size <= 64, is_element(modulus.width, element)

  claim part == raised(word_modulus<size>(modulus), at_top<size>(modulus, element), bit)

  aligned.raised_when_widened(modulus, 64, element, bit)
  aligned.raised_when_widened(modulus, 8 * size, element, bit)
}

internal proof fn moved_back<size>(width: Int, element: u64) {
  require 1 <= width <= 8 * size <= 64, is_element(width, element)
  claim (element <<% (64 - width)) >> (64 - 8 * size) == element <<% (8 * size - width) by bits
}

proof fn overflow_is_found<T: Word, size>(modulus: Modulus, overflows: [T; 16], sum: T) {
  spec overflow = overflows[sum.shifted_down(8 * size - 4).low_nibble()]

  require modulus.width <= 8 * size,
    size == T.bytes,
    are_multiples<T, size>(modulus, modulus.tail, overflows)

  claim sum.times_x4().plus(overflow).value() == raised(word_modulus<size>(modulus), sum.value(), 4)

  ring.overflow_is_reduced(word_modulus<size>(modulus), sum.value(), 4)
}
