part of karatsuba

// A matrix's entry b is an element times x^(8 b), and input k is byte k of a symbol.

internal spec fn point_count(size: SymbolSize) -> Int {
  if size == 1 { 1 } else if size == 2 { 3 } else if size == 4 { 9 } else { 27 }
}

// The sum of entries that multiplies one of a level's three points.
spec fn mixed(m: Modulus, element: u64, half: Int, digit: Int) -> u64 {
  opaque

  raised(m, element, 8 * half)
    ^ if digit == 0 { element } else if digit == 1 { raised(m, element, 16 * half) } else { 0 }
}

// The sum of entries that multiplies a point.
internal spec fn factor(m: Modulus, element: u64, size: SymbolSize, point: Int) -> u64 {
  opaque

  decreases size
  claim if size == 1 { result == element }

  if size == 1 { return element }
  third = point_count(size / 2)
  factor(m, mixed(m, element, size / 2, point / third), size / 2, point % third)
}

spec fn half_of(symbol: u64, half: Int, digit: Int) -> u64 {
  require 1 <= half <= 4

  (low, high) = (low_bits(symbol, 8 * half), low_bits(symbol >> (8 * half), 8 * half))
  if digit == 0 { low } else if digit == 1 { high } else { low ^ high }
}

// The sum of inputs that a point takes.
internal spec fn input(symbol: u64, size: SymbolSize, point: Int) -> u64 {
  opaque

  decreases size
  claim if size == 1 { result == symbol }

  if size == 1 { return symbol }
  third = point_count(size / 2)
  input(half_of(symbol, size / 2, point / third), size / 2, point % third)
}

// The sum of those of the points' products, from `first` on, that make up an output.
internal spec fn gathered(products: [u8], first: Int, size: SymbolSize, output: Int) -> u8 {
  decreases size

  if size == 1 { return products.get(first) else 0 }
  (half, third) = (size / 2, point_count(size / 2))
  gathered(products, if output < half { first } else { first + third }, half, output % half)
    ^ gathered(products, first + 2 * third, half, output % half)
}

// The byte that the tables keep of an element: all of it if it fits, or else its first digits.
internal spec fn kept_byte(m: Modulus, element: u64) -> u8 {
  opaque

  claim result == if m.width <= 8 { u8.wrap(element) } else { eight_digits(m, element, 0) }

  if m.width <= 8 { u8.wrap(element) } else { eight_digits(m, element, 0) }
}

internal proof fn kept_byte_of_sum(m: Modulus, a: u64, b: u64) {
  claim kept_byte(m, a ^ b) == kept_byte(m, a) ^ kept_byte(m, b)

  digits.eight_digits_of_sum(m, a, b, 0)
  words.byte_of_sum(a, b, 0)
}

// What a constant times a symbol adds to a point.
internal spec fn gain(m: Modulus, constant: u64, symbol: u64, size: SymbolSize, point: Int) -> u8 {
  opaque

  kept_byte(m, factor(m, product(m, constant, input(symbol, size, point)), size, point))
}

proof fn gain_at_next_level(
  m: Modulus,
  constant: u64,
  symbol: u64,
  size: SymbolSize,
  digit: Int,
  point: Int,
) {
  spec (half, third) = (size / 2, point_count(max(size / 2, 1)))

  require size > 1, 0 <= digit < 3, 0 <= point < third

  claim gain(m, constant, symbol, size, digit * third + point)
    == gain(m, mixed(m, constant, half, digit), half_of(symbol, half, digit), half, point)

  taken = input(half_of(symbol, half, digit), half, point)
  mixed_times(m, constant, taken, half, digit)
}

proof fn mixed_times(m: Modulus, a: u64, b: u64, half: Int, digit: Int) {
  claim product(m, mixed(m, a, half, digit), b) == mixed(m, product(m, a, b), half, digit)

  ab = product(m, a, b)
  other = if digit == 0 { a } else if digit == 1 { raised(m, a, 16 * half) } else { 0 }
  other_times_b = if digit == 0 { ab } else if digit == 1 { raised(m, ab, 16 * half) } else { 0 }

  // Each of the two terms is multiplied by itself.
  prove product(m, raised(m, a, 8 * half), b) == raised(m, ab, 8 * half) by {
    ring.raised_times(m, a, b, 8 * half)
  }

  prove product(m, other, b) == other_times_b by { ring.raised_times(m, a, b, 16 * half) }
  prove mixed(m, a, half, digit) == raised(m, a, 8 * half) ^ other
  prove mixed(m, ab, half, digit) == raised(m, ab, 8 * half) ^ other_times_b
  ring.sum_times(m, raised(m, a, 8 * half), other, b)
}

// The two equations at the top of karatsuba.stet.
proof fn three_products_suffice(m: Modulus, constant: u64, symbol: u64, half: Int, digit: Int) {
  require 1 <= half <= 4, is_element(16 * half, symbol), 0 <= digit < 2
  claim product(m, mixed(m, constant, half, digit), half_of(symbol, half, digit))
      ^ product(m, mixed(m, constant, half, 2), half_of(symbol, half, 2))
    == raised(m, product(m, constant, symbol), 8 * half * digit)

  (low, high, bits) = (half_of(symbol, half, 0), half_of(symbol, half, 1), 8 * half)
  (of_low, of_high) = (product(m, constant, low), product(m, constant, high))
  prove high == symbol >> bits by bits
  ring.product_splits(m, constant, symbol, bits)
  mixed_times(m, constant, half_of(symbol, half, digit), half, digit)
  mixed_times(m, constant, low ^ high, half, 2)
  ring.times_sum(m, constant, low, high)
  prove mixed(m, of_low ^ of_high, half, 2) == raised(m, of_low, bits) ^ raised(m, of_high, bits)
  if digit == 0 {
    prove mixed(m, of_low, half, 0) == raised(m, of_low, bits) ^ of_low
    common_term_cancels(raised(m, of_low, bits), of_low, raised(m, of_high, bits))
  } else {
    prove mixed(m, of_high, half, 1) == raised(m, of_high, bits) ^ raised(m, of_high, 2 * bits)
    ring.raised_sum(m, raised(m, of_high, bits), of_low, bits)
    ring.raised_twice(m, of_high, bits, bits)
    common_term_cancels(
      raised(m, of_high, bits),
      raised(m, of_high, 2 * bits),
      raised(m, of_low, bits),
    )
  }
}

proof fn common_term_cancels(common: u64, a: u64, b: u64) {
  claim (common ^ a) ^ (common ^ b) == b ^ a, (common ^ a) ^ (b ^ common) == a ^ b by bits
}

// If each point gains its product, then each output gains its part of the whole product.
internal proof fn outputs_gain_product(
  m: Modulus,
  constant: u64,
  symbol: u64,
  before: [u8],
  after: [u8],
  first: Int,
  size: SymbolSize,
  output: Int,
) {
  require is_element(8 * size, symbol), 0 <= output < size
  require 0 <= first, first + point_count(size) <= before.size, after.size == before.size
  require every point in 0..point_count(size) {
    after[first + point] == before[first + point] ^ gain(m, constant, symbol, size, point)
  }

  claim gathered(after, first, size, output)
    == gathered(before, first, size, output)
      ^ kept_byte(m, raised(m, product(m, constant, symbol), 8 * output))
  decreases size

  if size == 1 {
    unfold gain(m, constant, symbol, 1, 0)
  } else {
    (half, third) = (size / 2, point_count(size / 2))
    (digit, inner) = (if output < half { 0 } else { 1 }, output % half)
    (own, common) = (if output < half { first } else { first + third }, first + 2 * third)
    (own_factor, common_factor) = (mixed(m, constant, half, digit), mixed(m, constant, half, 2))
    (own_input, common_input) = (half_of(symbol, half, digit), half_of(symbol, half, 2))
    prove 0 <= inner < half and 8 * output == 8 * half * digit + 8 * inner
    prove is_element(8 * half, own_input) and is_element(8 * half, common_input) by bits

    prove every point in 0..third {
      after[common + point]
        == before[common + point] ^ gain(m, common_factor, common_input, half, point)
    } by {
      gain_at_next_level(m, constant, symbol, size, 2, point)
    }

    outputs_gain_product(m, own_factor, own_input, before, after, own, half, inner)
    outputs_gain_product(m, common_factor, common_input, before, after, common, half, inner)
    (a, b) = (product(m, own_factor, own_input), product(m, common_factor, common_input))
    three_products_suffice(m, constant, symbol, half, digit)
    ring.raised_sum(m, a, b, 8 * inner)
    ring.raised_twice(m, product(m, constant, symbol), 8 * half * digit, 8 * inner)
    kept_byte_of_sum(m, raised(m, a, 8 * inner), raised(m, b, 8 * inner))
    words.byte_sums_regroup(
      gathered(before, own, half, inner),
      kept_byte(m, raised(m, a, 8 * inner)),
      gathered(before, common, half, inner),
      kept_byte(m, raised(m, b, 8 * inner)),
    )
  }
}

// The rest ties the functions in karatsuba.stet to those above.

// The sum of the entries whose bits are set in the mask.
internal spec fn entry_sum(m: Modulus, element: u64, mask: u64) -> u64 {
  opaque

  decreases mask
  claim if mask == 0 { result == 0 }

  if mask == 0 { return 0 }
  entry_sum(m, raised(m, element, 8), mask >> 1) ^ picked(element, mask, 0)
}

internal spec fn entry_mask(size: SymbolSize, point: Int) -> u64 {
  decreases size

  if size == 1 { return 1 }
  (half, third) = (size / 2, point_count(size / 2))
  mixed_mask(entry_mask(half, point % third), half, point / third)
}

spec fn mixed_mask(mask: u64, half: Int, digit: Int) -> u64 {
  require 1 <= half <= 4

  (mask <<% half) ^ if digit == 0 { mask } else if digit == 1 { mask <<% (2 * half) } else { 0 }
}

proof fn entry_sum_step(m: Modulus, element: u64, mask: u64) {
  claim entry_sum(m, element, mask)
    == entry_sum(m, raised(m, element, 8), mask >> 1) ^ picked(element, mask, 0)
}

proof fn entries_of_sum(m: Modulus, a: u64, b: u64, mask: u64) {
  claim entry_sum(m, a ^ b, mask) == entry_sum(m, a, mask) ^ entry_sum(m, b, mask)
  decreases mask

  if mask != 0 {
    (left, right) = (raised(m, a, 8), raised(m, b, 8))
    entries_of_sum(m, left, right, mask >> 1)
    ring.raised_sum(m, a, b, 8)
    ring.picked_sum(a, b, mask, 0)
    ring.sums_regroup(
      entry_sum(m, left, mask >> 1),
      entry_sum(m, right, mask >> 1),
      picked(a, mask, 0),
      picked(b, mask, 0),
    )
  }
}

proof fn masks_add(m: Modulus, element: u64, a: u64, b: u64) {
  claim entry_sum(m, element, a ^ b) == entry_sum(m, element, a) ^ entry_sum(m, element, b)
  decreases a

  if a != 0 {
    next = raised(m, element, 8)
    masks_add(m, next, a >> 1, b >> 1)
    prove (a ^ b) >> 1 == (a >> 1) ^ (b >> 1) by bits
    entry_sum_step(m, element, a)
    ring.picked_from_sum(element, a, b, 0)
    ring.sums_regroup(
      entry_sum(m, next, a >> 1),
      entry_sum(m, next, b >> 1),
      picked(element, a, 0),
      picked(element, b, 0),
    )
  }
}

proof fn mask_moves(m: Modulus, element: u64, mask: u64, count: Int) {
  require mask < 1 << 16, 0 <= count <= 16
  claim entry_sum(m, element, mask <<% count) == entry_sum(m, raised(m, element, 8 * count), mask)
  decreases count

  if count > 0 {
    prove (mask <<% count) >> 1 == mask <<% (count - 1) and not has_bit(mask <<% count, 0) by bits
    mask_moves(m, raised(m, element, 8), mask, count - 1)
    entry_sum_step(m, element, mask <<% count)
    ring.raised_twice(m, element, 8, 8 * (count - 1))
    prove picked(element, mask <<% count, 0) == 0
  }
}

internal proof fn entry_sum_grows(m: Modulus, element: u64, mask: u64, entry: Int) {
  require 0 <= entry < 16
  claim entry_sum(m, element, low_bits(mask, entry + 1))
    == entry_sum(m, element, low_bits(mask, entry))
      ^ picked(raised(m, element, 8 * entry), mask, entry)

  ring.low_bits_grow(mask, entry)
  masks_add(m, element, low_bits(mask, entry), picked(u64(1) <<% entry, mask, entry))
  mask_moves(m, element, 1, entry)
  entry_sum_step(m, raised(m, element, 8 * entry), 1)
  prove entry_sum(m, element, picked(u64(1) <<% entry, mask, entry))
    == picked(raised(m, element, 8 * entry), mask, entry)
}

internal proof fn mask_fits(size: SymbolSize, point: Int) {
  claim is_element(2 * size - 1, entry_mask(size, point))
  decreases size

  if size > 1 {
    (half, third) = (size / 2, point_count(size / 2))
    mask_fits(half, point % third)
  }
}

internal proof fn factor_is_entry_sum(m: Modulus, element: u64, size: SymbolSize, point: Int) {
  claim factor(m, element, size, point) == entry_sum(m, element, entry_mask(size, point))
  decreases size

  if size > 1 {
    (half, third) = (size / 2, point_count(size / 2))
    (inner, digit) = (entry_mask(half, point % third), point / third)
    factor_is_entry_sum(m, mixed(m, element, half, digit), half, point % third)
    mask_is_mixed(m, element, inner, half, digit)
  }
}

proof fn mask_is_mixed(m: Modulus, element: u64, mask: u64, half: Int, digit: Int) {
  require 1 <= half <= 4, is_element(2 * half - 1, mask)
  claim entry_sum(m, mixed(m, element, half, digit), mask)
    == entry_sum(m, element, mixed_mask(mask, half, digit))

  other = if digit == 0 { element } else if digit == 1 { raised(m, element, 16 * half) } else { 0 }
  other_mask = if digit == 0 { mask } else if digit == 1 { mask <<% (2 * half) } else { 0 }
  mask_moves(m, element, mask, 2 * half)
  entries_of_sum(m, 0, 0, mask)
  prove entry_sum(m, other, mask) == entry_sum(m, element, other_mask)
  masks_add(m, element, mask <<% half, other_mask)
  entries_of_sum(m, raised(m, element, 8 * half), other, mask)
}

internal proof fn factor_of_sum(m: Modulus, a: u64, b: u64, size: SymbolSize, point: Int) {
  claim factor(m, a ^ b, size, point) == factor(m, a, size, point) ^ factor(m, b, size, point)

  factor_is_entry_sum(m, a, size, point)
  entries_of_sum(m, a, b, entry_mask(size, point))
}

internal proof fn entry_is_in_mask<size>(point: Int, entry: Int) {
  require size is 1 | 2 | 4 | 8, 0 <= point < point_count(size), 0 <= entry < 15
  claim has_entry(size, point, entry) == has_bit(entry_mask(size, point), entry)
}

internal proof fn input_is_byte(symbol: u64, size: SymbolSize, point: Int) {
  require is_element(8 * size, symbol)
  claim input(symbol, size, point) < 256
  decreases size

  if size > 1 {
    (half, third) = (size / 2, point_count(size / 2))
    digit = point / third
    prove is_element(8 * half, half_of(symbol, half, digit)) by bits
    input_is_byte(half_of(symbol, half, digit), half, point % third)
  }
}

// `input`, with its levels written out.
spec fn flat_input<size>(symbol: u64, point: Int) -> u64 {
  input_of_digits<size>(symbol, point / 9, point / 3 % 3, point % 3)
}

spec fn input_of_digits<size>(symbol: u64, high: Int, middle: Int, low: Int) -> u64 {
  opaque

  half = if size >= 8 { half_of(symbol, 4, high) } else { symbol }
  quarter = if size >= 4 { half_of(half, 2, middle) } else { half }
  if size >= 2 { half_of(quarter, 1, low) } else { quarter }
}

proof fn digits_add_up<size>(a: u64, high: Int, middle: Int, low: Int) {
  require 0 <= high < 3, 0 <= middle < 3, 0 <= low < 3
  claim size < 2
    or input_of_digits<size>(a, high, middle, 2)
      == input_of_digits<size>(a, high, middle, 1)
        ^ input_of_digits<size>(a, high, middle, 0) by bits
  claim size < 4
    or input_of_digits<size>(a, high, 2, low)
      == input_of_digits<size>(a, high, 1, low) ^ input_of_digits<size>(a, high, 0, low) by bits
  claim size < 8
    or input_of_digits<size>(a, 2, middle, low)
      == input_of_digits<size>(a, 1, middle, low) ^ input_of_digits<size>(a, 0, middle, low) by bits
}

proof fn input_is_flat<size>(symbol: u64, point: Int) {
  require size is 1 | 2 | 4 | 8, 0 <= point < point_count(size)
  claim input(symbol, size, point) == flat_input<size>(symbol, point)
}

internal proof fn input_follows_stride<size>(symbol: u64, point: Int) {
  spec step = stride(point)

  require size is 1 | 2 | 4 | 8, 0 <= point < point_count(size), is_element(8 * size, symbol)

  claim 0 <= 2 * step <= point, step > 0 or 0 <= place(point) < size
  claim input(symbol, size, point)
    == if step == 0 {
      u64(byte_of(symbol, place(point)))
    } else {
      input(symbol, size, point - step) ^ input(symbol, size, point - 2 * step)
    }

  input_is_flat<size>(symbol, point)
  input_is_flat<size>(symbol, point - step)
  if step == 0 {
    prove flat_input<size>(symbol, point) == byte_of(symbol, place(point)) by bits
  } else {
    (high, middle, low) = (point / 9, point / 3 % 3, point % 3)
    digits_add_up<size>(symbol, high, middle, low)
  }
}

// The outputs can also be gathered by going through the points from the last, and adding each to
// the two that its stride leads to. This is what a point then holds, once those from `from` on have
// been added.
internal spec fn flow(products: [u8], point: Int, from: Int) -> u8 {
  opaque

  decreases 27 - point

  if not (0 <= point < min(products.size, 27)) { return 0 }
  (near, middle, far) = (feeder(point, 1), feeder(point, 3), feeder(point, 9))
  products[point]
    ^ (if far > point and far >= from { flow(products, far, 0) } else { 0 })
    ^ (if middle > point and middle >= from { flow(products, middle, 0) } else { 0 })
    ^ if near > point and near >= from { flow(products, near, 0) } else { 0 }
}

// The point with this stride that's added to this one, or -1.
spec fn feeder(point: Int, step: Int) -> Int {
  if step == 1 {
    if point % 3 == 2 { -1 } else { point + 2 - point % 3 }
  } else if step == 3 {
    if point % 3 == 2 or point / 3 % 3 == 2 { -1 } else { point + 6 - 3 * (point / 3 % 3) }
  } else {
    if point % 3 == 2 or point / 3 % 3 == 2 or point / 9 == 2 {
      -1
    } else {
      point + 18 - 9 * (point / 9)
    }
  }
}

internal proof fn flow_ends(products: [u8], point: Int) {
  claim flow(products, point, point + 1) == flow(products, point, 0)
}

internal proof fn flow_grows(products: [u8], point: Int, added: Int) {
  spec step = stride(added)

  require 0 <= point < added < products.size <= 27

  claim flow(products, point, added)
    == if point == added - step or point == added - 2 * step {
      flow(products, point, added + 1) ^ flow(products, added, 0)
    } else {
      flow(products, point, added + 1)
    }

  (near, middle, far) = (feeder(point, 1), feeder(point, 3), feeder(point, 9))
  prove (point == added - step or point == added - 2 * step)
    == (added == near or added == middle or added == far)

  prove (middle < 0 or point < near < middle) and (far < 0 or point < middle < far)

  unfold flow(products, point, added)
  unfold flow(products, point, added + 1)
}

internal spec fn point_of(output: Int) -> Int {
  output % 2 + 3 * (output / 2 % 2) + 9 * (output / 4)
}

internal proof fn flow_is_gathered<size>(products: [u8], output: Int) {
  spec point = point_of(output)

  require size is 1 | 2 | 4 | 8, products.size == point_count(size), 0 <= output < size

  claim 0 <= point < products.size, stride(point) == 0, place(point) == output
  claim flow(products, point, 0) == gathered(products, 0, size, output)

  prove flow(products, point, 0) == gathered(products, 0, size, output) by { cases output }
}
