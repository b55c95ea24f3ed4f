part of code

// Whether two lists of shards are the same, but for one.
spec fn differ_only_in(data: [[u8]], changed: [[u8]], shard: Int) -> Bool {
  0 <= shard < data.size
    and changed.size == data.size
    and every other in 0..data.size { other == shard or changed[other] == data[other] }
}

proof fn one_source_changes(
  m: Modulus,
  row: [u64],
  data: [[u8]],
  changed: [[u8]],
  shard: Int,
  at: Int,
  count: Int,
) {
  require differ_only_in(data, changed, shard),
    0 <= count <= data.size,
    row.size == data.size,
    at >= 0
  claim partial_byte(m, row, changed, at, count)
    == if count <= shard {
      partial_byte(m, row, data, at, count)
    } else {
      partial_byte(m, row, data, at, count)
        ^ (product_byte(m, row[shard], data[shard], at)
          ^ product_byte(m, row[shard], changed[shard], at))
    }

  decreases count

  if count > 0 {
    last = count - 1
    one_source_changes(m, row, data, changed, shard, at, last)
    stripes.partial_byte_grows(m, row, changed, at, last)
    bytes_add_up(
      partial_byte(m, row, data, at, last),
      product_byte(m, row[shard], data[shard], at),
      product_byte(m, row[shard], changed[shard], at),
      product_byte(m, row[last], data[last], at),
    )
  }
}

proof fn bytes_add_up(sum: u8, before: u8, after: u8, term: u8) {
  claim sum ^ after == (sum ^ before) ^ (before ^ after) by bits
  claim (sum ^ (before ^ after)) ^ term == (sum ^ term) ^ (before ^ after) by bits
}

// A change to whole symbols leaves each symbol either as it was, or as the new bytes have it.
proof fn change_has_symbol(
  size: Int,
  before: [u8],
  after: [u8],
  offset: Int,
  old_bytes: [u8],
  new_bytes: [u8],
  index: Int,
) {
  spec end = offset + old_bytes.size

  require size is 1 | 2 | 4 | 8, offset % size == 0, old_bytes.size % size == 0, index >= 0
  require 0 <= offset, end <= before.size, old_bytes.size == new_bytes.size
  require before[offset..end] == old_bytes, after == before[..offset] + new_bytes + before[end..]

  claim if offset <= size * index < end {
    symbol_at(before, size, index) == symbol_at(old_bytes, size, index - offset / size)
      and symbol_at(after, size, index) == symbol_at(new_bytes, size, index - offset / size)
  } else {
    symbol_at(before, size, index) == symbol_at(after, size, index)
  }

  prove size * (index - offset / size) == size * index - offset
  if offset <= size * index < end {
    prove size * index + size <= end
    words.same_word(before, size * index, old_bytes, size * index - offset, size)
  }
}

proof fn change_keeps_encoding(
  code: Code,
  data: [[u8]],
  changed: [[u8]],
  shard: Int,
  offset: Int,
  old_bytes: [u8],
  new_bytes: [u8],
  before: [List<u8>],
  after: [List<u8>],
) {
  spec m = code.field.modulus

  require code.is_update(shard, offset, old_bytes, new_bytes, before), before.size == after.size
  require every row, parity in after {
    pieces.has_change(
      m,
      code.rows[row][shard],
      offset,
      old_bytes,
      new_bytes,
      before[row],
      parity,
      old_bytes.size,
    )
  }

  claim if code.is_encoding(data, before)
      and is_change(data, changed, shard, offset, old_bytes, new_bytes) {
    code.is_encoding(changed, after)
  }

  if code.is_encoding(data, before)
      and is_change(data, changed, shard, offset, old_bytes, new_bytes) {
    change_keeps_elements(m, data[shard], changed[shard], offset, old_bytes, new_bytes)
    prove every row, parity in after { code.is_parity(row, changed, parity) } by {
      change_keeps_sum(
        m,
        code.rows[row],
        data,
        changed,
        shard,
        offset,
        old_bytes,
        new_bytes,
        before[row],
        parity,
      )
    }
  }
}

proof fn change_keeps_elements(
  m: Modulus,
  before: [u8],
  after: [u8],
  offset: Int,
  old_bytes: [u8],
  new_bytes: [u8],
) {
  spec (size, end) = (symbol_bytes(m.width), offset + old_bytes.size)

  require holds_elements(m.width, before), holds_elements(m.width, new_bytes), offset % size == 0
  require 0 <= offset, end <= before.size, old_bytes.size == new_bytes.size
  require before[offset..end] == old_bytes, after == before[..offset] + new_bytes + before[end..]

  claim holds_elements(m.width, after)

  prove every index in 0..after.size / size {
    is_element(m.width, symbol_at(after, size, index))
  } by {
    change_has_symbol(size, before, after, offset, old_bytes, new_bytes, index)
  }
}

proof fn change_keeps_sum(
  m: Modulus,
  row: [u64],
  data: [[u8]],
  changed: [[u8]],
  shard: Int,
  offset: Int,
  old_bytes: [u8],
  new_bytes: [u8],
  before: [u8],
  after: [u8],
) {
  spec size = symbol_bytes(m.width)

  require is_change(data, changed, shard, offset, old_bytes, new_bytes),
    old_bytes.size == new_bytes.size
  require offset % size == 0,
    old_bytes.size % size == 0,
    is_combined(m, row, data, before, before.size)
  require pieces.has_change(
    m,
    row[shard],
    offset,
    old_bytes,
    new_bytes,
    before,
    after,
    old_bytes.size,
  )

  claim is_combined(m, row, changed, after, after.size)

  prove every at in 0..after.size { after[at] == combined_byte(m, row, changed, at) } by {
    (was, now) = (
      product_byte(m, row[shard], data[shard], at),
      product_byte(m, row[shard], changed[shard], at),
    )
    one_source_changes(m, row, data, changed, shard, at, data.size)
    stripes.whole_byte(m, row, data, at)
    stripes.whole_byte(m, row, changed, at)
    change_has_symbol(size, data[shard], changed[shard], offset, old_bytes, new_bytes, at / size)
    if offset <= at < offset + old_bytes.size {
      prove offset <= size * (at / size) < offset + old_bytes.size
      prove (at - offset) / size == at / size - offset / size and (at - offset) % size == at % size
      prove was == product_byte(m, row[shard], old_bytes, at - offset)
      prove now == product_byte(m, row[shard], new_bytes, at - offset)
      prove was ^ now == pieces.changed_byte(m, row[shard], old_bytes, new_bytes, at - offset)
    } else {
      prove was == now
    }
  }
}

proof fn converted_symbol(conversion: Conversion, shard: [u8], image: [u8], index: Int) {
  spec size = conversion.from.symbol_size()

  require is_converted(conversion, shard, image), 0 <= index < shard.size / size

  claim symbol_at(image, size, index) == conversion.converted(symbol_at(shard, size, index))
  claim is_element(conversion.to.width(), symbol_at(image, size, index))

  (columns, symbol) = (conversion.matrix.columns, symbol_at(shard, size, index))
  linear.column_sum_fits(conversion.to.width(), columns, columns.size, symbol)

  stripes.symbol_has_bytes(conversion.to.modulus, image, index, conversion.converted(symbol))
}

// Whether `new_row` is the row with each entry converted, and the images are the converted data.
spec fn is_converted_sum(
  conversion: Conversion,
  row: [u64],
  new_row: [u64],
  data: [[u8]],
  images: [[u8]],
  length: Int,
) -> Bool {
  row.size == data.size
    and new_row.size == row.size
    and are_elements(conversion.from.modulus, row)
    and (every column, entry in row { new_row[column] == conversion.converted(entry) })
    and are_converted(conversion, data, images)
    and every shard in data { shard.size == length and conversion.from.accepts(shard) }
}

proof fn converted_combination(
  conversion: Conversion,
  row: [u64],
  new_row: [u64],
  data: [[u8]],
  images: [[u8]],
  length: Int,
  index: Int,
  count: Int,
) {
  spec (from, to, size) =
    (conversion.from.modulus, conversion.to.modulus, conversion.from.symbol_size())

  require is_converted_sum(conversion, row, new_row, data, images, length)
  require 0 <= index < length / size, 0 <= count <= data.size

  claim combination(to, new_row, images, index, count)
    == conversion.converted(combination(from, row, data, index, count))

  decreases count

  columns = conversion.matrix.columns
  if count > 0 {
    last = count - 1
    symbol = symbol_at(data[last], size, index)
    converted_combination(conversion, row, new_row, data, images, length, index, last)
    converted_symbol(conversion, data[last], images[last], index)
    embeddings.product_is_preserved(from, to, columns, row[last], symbol)
    linear.column_sum_is_linear(
      columns,
      columns.size,
      combination(from, row, data, index, last),
      model.product(from, row[last], symbol),
    )
  }
}

proof fn conversion_keeps_sum(
  conversion: Conversion,
  row: [u64],
  new_row: [u64],
  data: [[u8]],
  images: [[u8]],
  shard: [u8],
  image: [u8],
) {
  spec size = conversion.from.symbol_size()

  require is_converted_sum(conversion, row, new_row, data, images, shard.size),
    shard.size % size == 0
  require is_converted(conversion, shard, image),
    is_combined(conversion.from.modulus, row, data, shard, shard.size)

  claim is_combined(conversion.to.modulus, new_row, images, image, image.size)

  prove every at in 0..image.size {
    image[at] == combined_byte(conversion.to.modulus, new_row, images, at)
  } by {
    stripes.combined_symbol(conversion.from.modulus, row, data, shard, at / size)
    converted_combination(conversion, row, new_row, data, images, shard.size, at / size, data.size)
  }
}

proof fn conversion_keeps_elements(conversion: Conversion, shard: [u8], image: [u8]) {
  require is_converted(conversion, shard, image), conversion.from.accepts(shard)
  claim conversion.to.accepts(image)

  size = conversion.from.symbol_size()
  prove every index in 0..image.size / size {
    is_element(conversion.to.width(), symbol_at(image, size, index))
  } by {
    converted_symbol(conversion, shard, image, index)
  }
}

proof fn conversion_keeps_stripe(
  code: Code,
  new_code: Code,
  conversion: Conversion,
  stripe: [[u8]],
  images: [[u8]],
) {
  require conversion.from.modulus == code.field.modulus, new_code.field == conversion.to
  require new_code.data_count == code.data_count, new_code.rows.size == code.rows.size
  require every index, row in code.rows {
    every column, entry in row { new_code.rows[index][column] == conversion.converted(entry) }
  }

  require code.is_valid(stripe), are_converted(conversion, stripe, images)
  claim new_code.is_valid(images)

  count = code.data_count
  (data, new_data) = (stripe[..count], images[..count])
  prove every index in 0..count { new_code.field.accepts(new_data[index]) } by {
    conversion_keeps_elements(conversion, data[index], new_data[index])
  }

  prove every row in 0..code.rows.size {
    new_code.is_parity(row, new_data, images[count + row])
  } by {
    conversion_keeps_sum(
      conversion,
      code.rows[row],
      new_code.rows[row],
      data,
      new_data,
      stripe[count + row],
      images[count + row],
    )
  }
}
