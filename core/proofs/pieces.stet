part of pieces

// Whether each piece is its shard's bytes from `start` to `end`, which are whole symbols.
spec fn are_pieces(m: Modulus, pieces: [[u8]], shards: [[u8]], start: Int, end: Int) -> Bool {
  0 <= start <= end
    and start % symbol_bytes(m.width) == 0
    and (end - start) % symbol_bytes(m.width) == 0
    and pieces.size == shards.size
    and every index, shard in shards { end <= shard.size and pieces[index] == shard[start..end] }
}

proof fn pieces_combine(
  m: Modulus,
  row: [u64],
  data: [[u8]],
  start: Int,
  end: Int,
  pieces: [[u8]],
  at: Int,
  count: Int,
) {
  spec size = symbol_bytes(m.width)

  require are_pieces(m, pieces, data, start, end), 0 <= at < end - start
  require 0 <= count <= min(row.size, data.size)

  claim combination(m, row, pieces, at / size, count)
    == combination(m, row, data, (start + at) / size, count)

  decreases count

  if count > 0 {
    pieces_combine(m, row, data, start, end, pieces, at, count - 1)
    symbols.piece_has_symbol(size, data[count - 1], start, pieces[count - 1], at)
    stripes.combination_grows(m, row, pieces, at / size, count - 1)
    stripes.combination_grows(m, row, data, (start + at) / size, count - 1)
  }
}

proof fn piece_decides(
  m: Modulus,
  row: [u64],
  data: [[u8]],
  shard: [u8],
  start: Int,
  end: Int,
  pieces: [[u8]],
  expected: [u8],
) {
  require are_pieces(m, pieces, data, start, end), end <= shard.size, expected.size == end - start
  require is_combined(m, row, pieces, expected, expected.size)
  claim is_combined(m, row, data, shard, end)
    == (is_combined(m, row, data, shard, start) and shard[start..end] == expected)

  prove every at in start..end { expected[at - start] == combined_byte(m, row, data, at) } by {
    pieces_combine(m, row, data, start, end, pieces, at - start, data.size)
    prove (at - start) % symbol_bytes(m.width) == at % symbol_bytes(m.width)
    unfold combined_byte(m, row, data, at)
    unfold combined_byte(m, row, pieces, at - start)
  }

  if is_combined(m, row, data, shard, end) {
    prove every at in 0..expected.size { expected[at] == shard[start + at] }
  }
}
