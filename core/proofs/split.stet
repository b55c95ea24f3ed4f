part of split

spec fn repeats(bytes: [u8], word: u64) -> Bool {
  every at in 0..bytes.size { bytes[at] == byte_of(word, at % 8) }
}

// What belongs at this place in the tables.
spec fn entry<size>(columns: [u64], at: Int) -> u8 {
  require columns.size == 64, 0 <= at < 32 * size * size, size <= 8

  byte_of(column_sum(columns[4 * (at / (16 * size))..], 4, u64(at % 16)), at / 16 % size)
}

// A lane of four tables, once the first `count` of a nibble's columns have been added.
spec fn partial_entry(columns: [u64], count: Int, half: Int, lane: Int) -> u8 {
  require 0 <= half < 2, 0 <= lane < lanes

  byte_of(column_sum(columns, count, u64(lane % 16)), 4 * half + lane / 16)
}

proof fn entry_grows(columns: [u64], bit: Int, half: Int, lane: Int, repeated: [u8]) {
  require 0 <= bit < 4 <= columns.size, 0 <= half < 2, 0 <= lane < repeated.size <= lanes
  require repeated.size % 16 == 0, repeats(repeated, columns[bit])
  claim partial_entry(columns, bit + 1, half, lane)
    == partial_entry(columns, bit, half, lane)
      ^ if (lane >> bit) & 1 == 1 { repeated[(lane & 48) + 4 * half + lane / 16] } else { 0 }

  value = u64(lane % 16)
  words.byte_of_sum(
    column_sum(columns, bit, value),
    picked(columns[bit], value, bit),
    4 * half + lane / 16,
  )
  prove has_bit(value, bit) == ((lane >> bit) & 1 == 1) by bits
  prove lane & 48 == lane / 16 * 16 by bits
}

// One byte of what the tables give for the first `count` bytes of a symbol.
spec fn Tables.looked_up<size>(self, symbol: u64, byte: Int, count: Int) -> u8 {
  require 0 <= byte < size <= 8, 0 <= count <= size
  decreases count

  if count == 0 { return 0 }
  plane = count - 1
  of_low = @entries[16 * (2 * plane * size + byte) + (byte_of(symbol, plane) & 15)]
  of_high = @entries[16 * ((2 * plane + 1) * size + byte) + (byte_of(symbol, plane) >> 4)]
  @looked_up(symbol, byte, plane) ^ (of_low ^ of_high)
}

spec fn Tables.has_sums<size>(
  self,
  sums: Vector,
  planes: [Vector; size],
  byte: Int,
  count: Int,
) -> Bool {
  require 0 <= byte < size <= 8, 0 <= count <= size

  every lane in 0..lanes {
    sums[lane] == @looked_up(vectors.symbol_across<size>(planes, lane), byte, count)
  }
}

spec fn Tables.maps<size>(self, block: [Vector; size], images: [Vector; size]) -> Bool {
  require size <= 8

  every slot in 0..size {
    every lane in 0..lanes {
      images[slot][lane] == @looked_up(symbol_at(block[slot], size, lane / size), lane % size, size)
    }
  }
}

spec fn Tables.are_of<size>(self, columns: [u64]) -> Bool {
  size <= 8
    and columns.size == 64
    and every at in 0..@entries.size { @entries[at] == entry<size>(columns, at) }
}

proof fn look_ups_add_up<size>(
  tables: Tables<size>,
  columns: [u64],
  symbol: u64,
  byte: Int,
  count: Int,
) {
  require tables.are_of(columns), 0 <= byte < size, 0 <= count <= size
  claim tables.looked_up(symbol, byte, count)
    == byte_of(column_sum(columns, 8 * count, symbol), byte)
  decreases count

  if count > 0 {
    plane = count - 1
    (low, high) = (byte_of(symbol, plane) & 15, byte_of(symbol, plane) >> 4)
    (of_low, of_high) =
      (column_sum(columns[8 * plane..], 4, low), column_sum(columns[8 * plane + 4..], 4, high))
    look_ups_add_up<size>(tables, columns, symbol, byte, plane)
    entry_is_found<size>(tables, columns, 2 * plane, byte, low)
    entry_is_found<size>(tables, columns, 2 * plane + 1, byte, high)
    linear.column_sum_splits(columns, 8 * plane, 4, symbol, low)
    linear.column_sum_splits(columns, 8 * plane + 4, 4, symbol, high)
    ring.sums_associate(column_sum(columns, 8 * plane, symbol), of_low, of_high)
    words.byte_of_sum(column_sum(columns, 8 * plane, symbol), of_low ^ of_high, byte)
  }
}

proof fn entry_is_found<size>(
  tables: Tables<size>,
  columns: [u64],
  nibble: Int,
  byte: Int,
  value: u8,
) {
  require tables.are_of(columns), 0 <= nibble < 2 * size, 0 <= byte < size, value < 16
  claim tables.entries[16 * (nibble * size + byte) + value]
    == byte_of(column_sum(columns[4 * nibble..], 4, value), byte)
}

spec fn is_done_to<size>(
  columns: [u64],
  mode: Mode,
  source: [u8],
  original: [u8],
  target: [u8],
  end: Int,
) -> Bool {
  size >= 1 and original.size == target.size and every at in 0..target.size {
    target[at]
      == if at < end {
        mode.merged(original[at], mapped_byte(columns, size, source, at))
      } else {
        original[at]
      }
  }
}

proof fn block_is_done<size>(
  columns: [u64],
  tables: Tables<size>,
  mode: Mode,
  source: [u8],
  original: [u8],
  before: [u8],
  after: [u8],
  start: Int,
  block: [Vector; size],
  images: [Vector; size],
) {
  require tables.are_of(columns), start >= 0, start % lanes == 0
  require vectors.are_from<size>(block, source, start), tables.maps(block, images)
  require is_done_to<size>(columns, mode, source, original, before, start)
  require vectors.are_put<size>(mode, images, start, before, after)
  claim is_done_to<size>(columns, mode, source, original, after, start + lanes * size)

  prove every at in start..start + lanes * size {
    images[(at - start) / lanes][(at - start) % lanes] == mapped_byte(columns, size, source, at)
  } by {
    (slot, lane) = ((at - start) / lanes, (at - start) % lanes)
    symbols.piece_has_symbol(size, source, start + lanes * slot, block[slot], lane)
    look_ups_add_up<size>(
      tables,
      columns,
      symbol_at(block[slot], size, lane / size),
      lane % size,
      size,
    )
  }
}

proof fn raising_goes_on(modulus: Modulus, a: u64) {
  claim every count in 0..64 {
    raised(modulus, model.shifted(modulus, a), count) == raised(modulus, a, count + 1)
  }
}

proof fn images_are_products(multiples: Multiples, constant: u64, source: [u8]) {
  spec modulus = multiples.modulus
  spec size = symbol_bytes(modulus.width)

  require is_element(modulus.width, constant), multiples.at_top == constant <<% (64 - modulus.width)

  claim every at in 0..source.size {
    mapped_byte(listed(multiples), size, source, at) == product_byte(modulus, constant, source, at)
  }

  prove every bit in 0..64 { listed(multiples)[bit] == raised(modulus, constant, bit) } by {
    aligned.raised_when_widened(modulus, 64, constant, bit)
    aligned.moving_keeps_bits(modulus.width, 64, raised(modulus, constant, bit))
  }

  prove every at in 0..source.size {
    mapped_byte(listed(multiples), size, source, at) == product_byte(modulus, constant, source, at)
  } by {
    symbol = symbol_at(source, size, at / size)
    linear.multiples_are_columns(modulus, constant, listed(multiples), 8 * size, symbol)
    words.word_fits(source, size * (at / size), size)
    ring.element_has_no_more_bits(8 * size, symbol)
  }
}
