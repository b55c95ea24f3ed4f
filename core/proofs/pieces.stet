part of pieces

// Whether each piece is its shard's bytes from `start` to `end`, which are whole symbols.
spec fn are_pieces(m: Modulus, pieces: [[u8]], shards: [[u8]], start: Int, end: Int) -> Bool {
  0 <= start <= end
    and start % symbol_bytes(m.width) == 0
    and (end - start) % symbol_bytes(m.width) == 0
    and pieces.size == shards.size
    and every index, shard in shards { end <= shard.size and pieces[index] == shard[start..end] }
}

proof fn pieces_combine(
  m: Modulus,
  row: [u64],
  data: [[u8]],
  start: Int,
  end: Int,
  pieces: [[u8]],
  at: Int,
  count: Int,
) {
  spec size = symbol_bytes(m.width)

  require are_pieces(m, pieces, data, start, end), 0 <= at < end - start
  require 0 <= count <= min(row.size, data.size)

  claim combination(m, row, pieces, at / size, count)
    == combination(m, row, data, (start + at) / size, count)

  decreases count

  if count > 0 {
    pieces_combine(m, row, data, start, end, pieces, at, count - 1)
    symbols.piece_has_symbol(size, data[count - 1], start, pieces[count - 1], at)
  }
}

proof fn piece_decides(
  m: Modulus,
  row: [u64],
  data: [[u8]],
  shard: [u8],
  start: Int,
  end: Int,
  pieces: [[u8]],
  expected: [u8],
) {
  require are_pieces(m, pieces, data, start, end), end <= shard.size, expected.size == end - start
  require is_combined(m, row, pieces, expected, expected.size)
  claim is_combined(m, row, data, shard, end)
    == (is_combined(m, row, data, shard, start) and shard[start..end] == expected)

  prove every at in start..end { expected[at - start] == combined_byte(m, row, data, at) } by {
    pieces_combine(m, row, data, start, end, pieces, at - start, data.size)
  }
}

proof fn difference_has_symbol(
  size: Int,
  a: [u8],
  b: [u8],
  start: Int,
  difference: [u8],
  index: Int,
) {
  require size is 1 | 2 | 4 | 8, start >= 0, start % size == 0, 0 <= index < difference.size / size
  require start + difference.size <= min(a.size, b.size)
  require every at in 0..difference.size { difference[at] == a[start + at] ^ b[start + at] }
  claim symbol_at(difference, size, index)
    == symbol_at(a, size, start / size + index) ^ symbol_at(b, size, start / size + index)

  (left, right) =
    (symbol_at(a, size, start / size + index), symbol_at(b, size, start / size + index))
  prove size * (start / size + index) == start + size * index
    and size * index + size <= difference.size
  prove every k in 0..8 {
    byte_of(symbol_at(difference, size, index), k) == byte_of(left ^ right, k)
  } by {
    words.byte_of_sum(left, right, k)
  }

  words.same_bytes_are_equal(symbol_at(difference, size, index), left ^ right)
}

proof fn difference_has_products(
  m: Modulus,
  constant: u64,
  a: [u8],
  b: [u8],
  start: Int,
  difference: [u8],
) {
  require holds_elements(m.width, a), holds_elements(m.width, b), a.size == b.size
  require start >= 0, start % 8 == 0, start + difference.size <= a.size
  require start + difference.size == a.size or difference.size % 8 == 0
  require every at in 0..difference.size { difference[at] == a[start + at] ^ b[start + at] }
  claim holds_elements(m.width, difference)
  claim every at in 0..difference.size {
    product_byte(m, constant, difference, at) == changed_byte(m, constant, a, b, start + at)
  }

  size = symbol_bytes(m.width)
  prove start % size == 0 and difference.size % size == 0
  prove every index in 0..difference.size / size {
    is_element(m.width, symbol_at(difference, size, index))
  } by {
    place = start / size + index
    difference_has_symbol(size, a, b, start, difference, index)
    ring.sum_is_element(m.width, symbol_at(a, size, place), symbol_at(b, size, place))
  }

  prove every at in 0..difference.size {
    product_byte(m, constant, difference, at) == changed_byte(m, constant, a, b, start + at)
  } by {
    prove (start + at) / size == start / size + at / size and (start + at) % size == at % size
    (left, right) =
      (symbol_at(a, size, (start + at) / size), symbol_at(b, size, (start + at) / size))
    difference_has_symbol(size, a, b, start, difference, at / size)
    ring.times_sum(m, constant, left, right)
    words.byte_of_sum(product(m, constant, left), product(m, constant, right), at % size)
  }
}
