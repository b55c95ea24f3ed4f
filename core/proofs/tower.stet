part of tower

spec fn table_byte(columns: [u64], size: SymbolSize, at: Int) -> u8 {
  opaque

  index = at / size
  if 0 <= index < 2048 {
    byte_in(image(columns, u64(index % 256) <<% (8 * (index / 256))), size, at)
  } else {
    0
  }
}

proof fn entry_is_added<size>(tables: ByteTables, vector: u64, byte: Int) {
  spec index = 256 * byte + u8.wrap(vector >> (8 * byte))

  require size == symbol_bytes(tables.columns.size), 0 <= byte < size

  claim image(tables.columns, low_bits(vector, 8 * (byte + 1)))
    == image(tables.columns, low_bits(vector, 8 * byte))
      ^ symbol_at(tables.entries[..256 * size * size], size, index)

  added = u64(u8.wrap(vector >> (8 * byte))) <<% (8 * byte)
  entry = image(tables.columns, added)
  linear.column_sum_fits(tables.columns.size, tables.columns, tables.columns.size, added)
  words.stored_word_is_loaded(entry, tables.entries[..256 * size * size], size * index, size)
  prove low_bits(vector, 8 * (byte + 1)) == low_bits(vector, 8 * byte) ^ added by bits
  linear.column_sum_is_linear(
    tables.columns,
    tables.columns.size,
    low_bits(vector, 8 * byte),
    added,
  )
}

// Whether the basis is the subfield's, and then that times each power of x in turn.
spec fn extends(m: Modulus, embedded: [u64], basis: [u64]) -> Bool {
  embedded.size >= 1 and every at in 0..basis.size {
    basis[at]
      == if at < embedded.size { embedded[at] } else { model.shifted(m, basis[at - embedded.size]) }
  }
}

internal spec fn Tower.is_for<parts>(self, m: Modulus) -> Bool {
  (to, from) = (@to_coordinates.columns, @from_coordinates.columns)
  @subfield.width * parts == m.width
    and @subfield.width <= logs.max_width
    and to.size == m.width
    and from.size == m.width
    and @logs.is_for(@subfield)
    and is_embedding(@subfield, m, @embedded)
    and extends(m, @embedded, from)
    and undoes(m.width, from, to)
}

spec fn Tower.has_size<parts>(self, size: Int) -> Bool {
  size == symbol_bytes(@to_coordinates.columns.size)
    and size == symbol_bytes(@from_coordinates.columns.size)
}

spec fn bits_from(word: u64, width: Int, start: Int) -> u64 {
  opaque

  if 0 <= start < 64 { low_bits(word >> start, width) } else { 0 }
}

spec fn part_of(coordinates: u64, width: Int, part: Int) -> u64 {
  bits_from(coordinates, width, part * width)
}

spec fn Tower.coordinates_of<parts>(self, width: Int, element: u64) -> [u64] {
  opaque

  claim result.size == parts
  claim every part in 0..parts {
    result[part] == part_of(image(@to_coordinates.columns, element), width, part)
  }

  range_list(0, parts).map(part => part_of(image(@to_coordinates.columns, element), width, part))
}

spec fn Tower.are_factors<parts>(self, width: Int, factors: [Factor; parts], element: u64) -> Bool {
  every part in 0..parts {
    identical(factors[part], @logs.factor_of(@coordinates_of(width, element)[part]))
  }
}

spec fn Tower.row_sum<parts>(
  self,
  width: Int,
  columns: [[Factor; parts]; parts],
  symbol: u64,
  row: Int,
  count: Int,
) -> u16 {
  require 0 <= row < parts, 0 <= count <= parts
  decreases count

  if count == 0 { return 0 }
  factor = @logs.factor_of(@coordinates_of(width, symbol)[count - 1])
  @row_sum(width, columns, symbol, row, count - 1)
    ^ @logs.looked_up(columns[count - 1][row], factor)
}

spec fn Tower.row_sums<parts>(
  self,
  width: Int,
  columns: [[Factor; parts]; parts],
  symbol: u64,
  count: Int,
) -> [u64] {
  opaque

  require 0 <= count <= parts
  claim result.size == parts,
    every row in 0..parts { result[row] == @row_sum(width, columns, symbol, row, count) }

  range_list(0, parts).map(row => u64(@row_sum(width, columns, symbol, row, count)))
}

spec fn Tower.packed<parts>(
  self,
  width: Int,
  columns: [[Factor; parts]; parts],
  symbol: u64,
  count: Int,
) -> u64 {
  require 1 <= width <= 16, 0 <= count <= parts <= 4
  decreases count

  if count == 0 { return 0 }
  @packed(width, columns, symbol, count - 1)
    | (u64(@row_sum(width, columns, symbol, count - 1, parts)) <<% ((count - 1) * width))
}

// The element that has these as its first `count` coordinates.
spec fn composed(m: Modulus, embedded: [u64], coordinates: [u64], count: Int) -> u64 {
  opaque

  require 0 <= count <= coordinates.size
  decreases count
  claim if count == 0 { result == 0 }

  if count == 0 { return 0 }
  composed(m, embedded, coordinates, count - 1)
    ^ raised(m, image(embedded, coordinates[count - 1]), count - 1)
}

proof fn basis_is_raised(m: Modulus, embedded: [u64], basis: [u64], part: Int, bit: Int) {
  require extends(m, embedded, basis),
    0 <= part < 4,
    0 <= bit < embedded.size,
    part * embedded.size + bit < basis.size
  claim basis[part * embedded.size + bit] == raised(m, embedded[bit], part)
  decreases part

  if part > 0 { basis_is_raised(m, embedded, basis, part - 1, bit) }
}

proof fn basis_composes(
  m: Modulus,
  embedded: [u64],
  basis: [u64],
  word: u64,
  coordinates: [u64],
  count: Int,
) {
  spec width = embedded.size

  require extends(m, embedded, basis),
    width <= 16,
    0 <= count <= min(coordinates.size, 4),
    count * width <= basis.size
  require every part in 0..count { coordinates[part] == part_of(word, width, part) }

  claim column_sum(basis, count * width, word) == composed(m, embedded, coordinates, count)

  decreases count

  if count > 0 {
    (part, start) = (count - 1, (count - 1) * width)
    basis_composes(m, embedded, basis, word, coordinates, part)

    prove every bit in 0..width { basis[start..][bit] == raised(m, embedded[bit], part) } by {
      basis_is_raised(m, embedded, basis, part, bit)
    }

    linear.column_sum_splits(basis, start, width, word, coordinates[part])
    linear.columns_are_raised(m, embedded, basis[start..], part, width, coordinates[part])
  }
}

proof fn coordinates_compose<parts>(tower: Tower<parts>, m: Modulus, element: u64) {
  spec coordinates = tower.coordinates_of(tower.subfield.width, element)

  require tower.is_for(m), parts <= 4, is_element(m.width, element)

  claim composed(m, tower.embedded, coordinates, parts) == element
  claim every part in 0..parts { is_element(tower.subfield.width, coordinates[part]) }

  word = image(tower.to_coordinates.columns, element)
  prove image(tower.from_coordinates.columns, word) == element
  basis_composes(m, tower.embedded, tower.from_coordinates.columns, word, coordinates, parts)
}

// Multiplying each coordinate by an element of the subfield multiplies the whole by it.
proof fn scaled_coordinates_add(
  m: Modulus,
  subfield: Modulus,
  embedded: [u64],
  before: [u64],
  after: [u64],
  scaled: [u64],
  scale: u64,
  count: Int,
) {
  require is_embedding(subfield, m, embedded),
    is_element(subfield.width, scale),
    0 <= count <= min(min(before.size, after.size), scaled.size)
  require every part in 0..count {
    is_element(subfield.width, scaled[part])
      and after[part] == before[part] ^ product(subfield, scaled[part], scale)
  }

  claim composed(m, embedded, after, count)
    == composed(m, embedded, before, count)
      ^ product(m, composed(m, embedded, scaled, count), image(embedded, scale))
  decreases count

  if count > 0 {
    part = count - 1
    (factor, term) = (image(embedded, scale), image(embedded, scaled[part]))
    scaled_coordinates_add(m, subfield, embedded, before, after, scaled, scale, part)
    prove raised(m, image(embedded, after[part]), part)
        == raised(m, image(embedded, before[part]), part)
          ^ product(m, raised(m, term, part), factor) by {
      linear.column_sum_is_linear(
        embedded,
        embedded.size,
        before[part],
        product(subfield, scaled[part], scale),
      )
      embeddings.product_is_preserved(subfield, m, embedded, scaled[part], scale)
      ring.raised_sum(m, image(embedded, before[part]), product(m, term, factor), part)
      ring.raised_times(m, term, factor, part)
    }

    ring.sum_times(m, composed(m, embedded, scaled, part), raised(m, term, part), factor)
    ring.sums_regroup(
      composed(m, embedded, before, part),
      product(m, composed(m, embedded, scaled, part), factor),
      raised(m, image(embedded, before[part]), part),
      product(m, raised(m, term, part), factor),
    )
  }
}

proof fn zeros_compose(m: Modulus, embedded: [u64], coordinates: [u64], count: Int) {
  require 0 <= count <= coordinates.size, every coordinate in coordinates { coordinate == 0 }
  claim composed(m, embedded, coordinates, count) == 0
}

proof fn columns_add_up<parts>(
  tower: Tower<parts>,
  m: Modulus,
  constant: u64,
  columns: [[Factor; parts]; parts],
  symbol: u64,
  count: Int,
) {
  spec width = tower.subfield.width

  require tower.is_for(m),
    0 <= count <= parts <= 4,
    is_element(m.width, constant),
    is_element(m.width, symbol)
  require every column in 0..parts {
    tower.are_factors(width, columns[column], raised(m, constant, column))
  }

  spec sums = tower.row_sums(width, columns, symbol, count)
  claim every row in 0..parts { is_element(width, sums[row]) }
  claim composed(m, tower.embedded, sums, parts)
    == product(m, constant, composed(m, tower.embedded, tower.coordinates_of(width, symbol), count))

  decreases count

  if count == 0 {
    zeros_compose(m, tower.embedded, sums, parts)
  } else {
    (column, given) = (count - 1, tower.coordinates_of(width, symbol))
    (before, multiple) =
      (tower.row_sums(width, columns, symbol, column), raised(m, constant, column))
    (scaled, factor) = (tower.coordinates_of(width, multiple), image(tower.embedded, given[column]))
    columns_add_up<parts>(tower, m, constant, columns, symbol, column)
    coordinates_compose<parts>(tower, m, symbol)
    coordinates_compose<parts>(tower, m, multiple)
    prove every row in 0..parts {
      sums[row] == before[row] ^ product(tower.subfield, scaled[row], given[column])
        and is_element(width, sums[row])
    } by {
      logs.look_up_is_product(tower.logs, tower.subfield, scaled[row], given[column])
      ring.sum_is_element(width, before[row], product(tower.subfield, scaled[row], given[column]))
      unfold tower.row_sum(width, columns, symbol, row, count)
    }

    scaled_coordinates_add(
      m,
      tower.subfield,
      tower.embedded,
      before,
      sums,
      scaled,
      given[column],
      parts,
    )
    linear.column_sum_fits(m.width, tower.embedded, tower.embedded.size, given[column])
    ring.times_raised(m, constant, factor, column)
    ring.times_sum(
      m,
      constant,
      composed(m, tower.embedded, given, column),
      raised(m, factor, column),
    )
  }
}

proof fn part_is_packed(word: u64, part: u64, width: Int, start: Int) {
  spec packed = word | (part <<% start)

  require 1 <= width <= 16, 0 <= start <= 48, word >> start == 0, is_element(width, part)

  claim bits_from(packed, width, start) == part by bits
  claim start + width == 64 or packed >> (start + width) == 0 by bits
  claim low_bits(packed, start) == word by bits
}

proof fn lower_part_is_kept(word: u64, width: Int, start: Int, end: Int) {
  require 1 <= width <= 16, 0 <= start, start + width <= end <= 48
  claim bits_from(low_bits(word, end), width, start) == bits_from(word, width, start) by bits
}

proof fn packing_keeps_parts<parts>(
  tower: Tower<parts>,
  width: Int,
  columns: [[Factor; parts]; parts],
  symbol: u64,
  count: Int,
) {
  require 1 <= width <= 16, 0 <= count <= parts <= 4

  spec (sums, word) =
    (tower.row_sums(width, columns, symbol, parts), tower.packed(width, columns, symbol, count))

  require every row in 0..parts { is_element(width, sums[row]) }

  claim count * width == 64 or word >> (count * width) == 0
  claim every row in 0..count { part_of(word, width, row) == sums[row] }

  decreases count

  if count > 0 {
    (lower, start) = (tower.packed(width, columns, symbol, count - 1), (count - 1) * width)
    packing_keeps_parts<parts>(tower, width, columns, symbol, count - 1)
    part_is_packed(lower, sums[count - 1], width, start)
    prove every row in 0..count - 1 { part_of(word, width, row) == part_of(lower, width, row) } by {
      lower_part_is_kept(word, width, row * width, start)
    }
  }
}

proof fn coordinates_multiply<parts>(
  tower: Tower<parts>,
  m: Modulus,
  constant: u64,
  columns: [[Factor; parts]; parts],
  symbol: u64,
) {
  spec width = tower.subfield.width

  require tower.is_for(m), parts <= 4, is_element(m.width, constant), is_element(m.width, symbol)
  require every column in 0..parts {
    tower.are_factors(width, columns[column], raised(m, constant, column))
  }

  claim image(tower.from_coordinates.columns, tower.packed(width, columns, symbol, parts))
    == product(m, constant, symbol)

  (sums, word) =
    (tower.row_sums(width, columns, symbol, parts), tower.packed(width, columns, symbol, parts))
  columns_add_up<parts>(tower, m, constant, columns, symbol, parts)
  packing_keeps_parts<parts>(tower, width, columns, symbol, parts)
  basis_composes(m, tower.embedded, tower.from_coordinates.columns, word, sums, parts)
  coordinates_compose<parts>(tower, m, symbol)
}
