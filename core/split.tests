fn bytes_in_tables<size>() -> Size {
  Tables<size> { entries: [u8(0); 32 * size * size] }.entries.size
}

test "the tables are the size that counts against an allowance" {
  expect bytes_in_tables<1>() == bytes_for(1) and bytes_in_tables<2>() == bytes_for(2)
  expect bytes_in_tables<4>() == bytes_for(4) and bytes_in_tables<8>() == bytes_for(8)
}

type Reversal { size: Size, bit: Size }

Reversal is Columns {
  spec fn ahead(self, count: Int) -> u64 { u64(1) <<% (((@bit + count) ^ (8 * @size - 8)) & 63) }

  fn next(edit self) -> u64 { u64(1) << (replace(edit @bit, @bit + 1) ^ (8 * @size - 8)) }
}

test "a buffer may end anywhere in a block" {
  size = each(1, 2, 4, 8)
  for count in 0..=2 * lanes + 1 {
    source = List.filled_by(count * size, i => u8(i % 251))
    var target = List.filled(source.size, u8(0xff))

    // This map reverses a symbol's bytes, and adding it to all ones flips their bits.
    apply(size, :accumulate, source, edit target, Reversal { size, bit: 0 })
    expect target == List.filled_by(source.size, i => ~source[i ^ (size - 1)])
  }
}
