part of fractions

spec fn high_word(reciprocal: Reciprocal, aligned: u64) -> u64 {
  aligned ^ product_from(aligned, reciprocal.high, 64)
}

spec fn low_word(reciprocal: Reciprocal, aligned: u64) -> u64 {
  product_from(aligned, reciprocal.high, 0) ^ product_from(aligned, reciprocal.low, 64)
}

internal spec fn fraction_byte(reciprocal: Reciprocal, aligned: u64, byte: Int) -> u8 {
  require 0 <= byte < 16

  byte_of(
    if byte < 8 { low_word(reciprocal, aligned) } else { high_word(reciprocal, aligned) },
    byte % 8,
  )
}

internal spec fn whole_part<size>(modulus: Modulus, fraction: u64) -> u64 {
  product_from(fraction, upper_terms(modulus), 8 * size - 1)
}

proof fn long_reciprocal(modulus: Modulus) {
  spec rest = raised(modulus, modulus.tail, 64)
  spec (high, low) =
    (digits.quotient(modulus, modulus.tail, 64), digits.quotient(modulus, rest, 64))
  claim is_reciprocal(modulus, high, low, 128)

  prove every place in 0..128 {
    digit(modulus, modulus.tail, place) == (has_bit(high, 63 - place) or has_bit(low, 127 - place))
  } by {
    digits.bit_of_quotient(modulus, modulus.tail, 64, 63 - place)
    if place >= 64 {
      digits.digit_of_raised(modulus, modulus.tail, 64, place - 64)
    }
  }
}

proof fn term_is_added(sum: u64, a: u64, terms: u64) {
  spec (place, rest) = (terms.trailing_zeros() % 64, terms & (terms - 1))

  require terms != 0

  claim (sum ^ (a >> 1 >> (63 - place))) ^ product_from(a, rest, 64)
    == sum ^ product_from(a, terms, 64)
  claim (sum ^ (a <<% place)) ^ product_from(a, rest, 0) == sum ^ product_from(a, terms, 0)

  prove moved(a, place - 64) == a >> 1 >> (63 - place) and moved(a, place) == a <<% place by bits
  carryless.lowest_term_is_taken(sum, a, terms, 64)
  carryless.lowest_term_is_taken(sum, a, terms, 0)
}

proof fn fraction_has_digit(modulus: Modulus, reciprocal: Reciprocal, a: u64, place: Int) {
  spec aligned = a <<% (64 - modulus.width)

  require reciprocal.is_of(modulus),
    is_element(modulus.width, a),
    0 <= place < 16 * symbol_bytes(modulus.width)

  claim digit(modulus, a, place)
    == if place < 64 {
      has_bit(high_word(reciprocal, aligned), 63 - place)
    } else {
      has_bit(low_word(reciprocal, aligned), 127 - place)
    }

  digits.digit_by_reciprocal(modulus, reciprocal.high, reciprocal.low, a, place)
  spare = 64 - modulus.width
  carryless.term_when_first_moves(a, reciprocal.high, spare, 127 - place, 64)
  carryless.term_when_first_moves(a, reciprocal.low, spare, 191 - place, 64)
  if place < 64 {
    carryless.bit_of_product(aligned, reciprocal.high, 64, 64, 63 - place)
    carryless.term_is_absent(aligned, reciprocal.low, 191 - place, 64)
  } else {
    words.bit_of_sum(
      product_from(aligned, reciprocal.high, 0),
      product_from(aligned, reciprocal.low, 64),
      127 - place,
    )
    carryless.bit_of_product(aligned, reciprocal.high, 0, 64, 127 - place)
    carryless.bit_of_product(aligned, reciprocal.low, 64, 64, 127 - place)
  }
}

// What `of_elements` gives is the element's digits.
internal proof fn fraction_has_digits(
  modulus: Modulus,
  reciprocal: Reciprocal,
  a: u64,
  block: Int,
) {
  spec aligned = a <<% (64 - modulus.width)

  require reciprocal.is_of(modulus),
    is_element(modulus.width, a),
    0 <= block < 2 * symbol_bytes(modulus.width)

  claim fraction_byte(reciprocal, aligned, 15 - block) == eight_digits(modulus, a, 8 * block)

  byte = fraction_byte(reciprocal, aligned, 15 - block)
  prove every k in 0..8 { has_bit(byte, k) == digit(modulus, a, 8 * block + 7 - k) } by {
    fraction_has_digit(modulus, reciprocal, a, 8 * block + 7 - k)
    words.bit_of_byte(low_word(reciprocal, aligned), (15 - block) % 8, k)
  }

  digits.are_eight_digits(modulus, a, 8 * block, byte)
}
