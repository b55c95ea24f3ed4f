// Vectors of bytes, and the ways that split tables load, rearrange and look them up.

import ./symbols { Mode }

// The length of a row. It's one AVX-512 vector, and runs as well as two or four narrower ones.
internal const lanes = 64

internal type Row = [u8; lanes]

internal inline fn load<size>(buffer: [u8], at: Size) -> [Row; size] {
  require at + lanes * size <= buffer.size

  var rows = [[u8(0); lanes]; size]
  for row in 0..size {
    for lane in 0..lanes { rows[row][lane] = buffer[at + lanes * row + lane] }
  }

  rows
}

internal inline fn store<size>(edit buffer: [u8], at: Size, rows: [Row; size]) {
  require at + lanes * size <= buffer.size

  for row in 0..size {
    for lane in 0..lanes { buffer[at + lanes * row + lane] = rows[row][lane] }
  }
}

internal inline fn put<size>(mode: Mode, edit buffer: [u8], at: Size, rows: [Row; size]) {
  require at + lanes * size <= buffer.size

  store<size>(edit buffer, at, match mode {
    :overwrite => rows
    :accumulate => sums<size>(rows, load<size>(buffer, at))
  })
}

// The same as `load`, with zeros past the buffer's end.
internal inline fn load_padded<size>(buffer: [u8], at: Size) -> [Row; size] {
  var rows = [[u8(0); lanes]; size]
  for row in 0..size { rows[row] = padded_row(buffer, at + lanes * row) }
  rows
}

// The same as `put`, but leaves out what's past the buffer's end.
internal inline fn put_clipped<size>(mode: Mode, edit buffer: [u8], at: Size, rows: [Row; size]) {
  for row in 0..size {
    (start, end) = (min(at + lanes * row, buffer.size), min(at + lanes * (row + 1), buffer.size))
    var whole = rows[row]
    if mode is :accumulate { whole = sum(whole, padded_row(buffer, start)) }
    buffer[start..end].copy_from(whole[..end - start])
  }
}

internal inline fn padded_row(buffer: [u8], at: Int) -> Row {
  require at >= 0

  part = buffer[min(at, buffer.size)..min(at + lanes, buffer.size)]
  var row = [u8(0); lanes]
  row[..part.size].copy_from(part)
  row
}

internal inline fn sum(a: Row, b: Row) -> Row {
  var row = a
  for lane in 0..lanes { row[lane] ^= b[lane] }
  row
}

internal inline fn sums<size>(a: [Row; size], b: [Row; size]) -> [Row; size] {
  var rows = a
  for row in 0..size { rows[row] = sum(a[row], b[row]) }
  rows
}

// Clears the first `count` bytes.
internal inline fn zeroed_before<size>(count: Int, rows: [Row; size]) -> [Row; size] {
  var kept = rows
  for row in 0..size {
    first = u8((count - lanes * row).clamp(0, lanes))
    for lane in 0..lanes {
      kept[row][lane] = if u8(lane) < first { 0 } else { rows[row][lane] }
    }
  }

  kept
}

internal inline fn low_nibbles(row: Row) -> Row {
  var nibbles = row
  for lane in 0..lanes { nibbles[lane] &= 15 }
  nibbles
}

internal inline fn high_nibbles(row: Row) -> Row {
  var nibbles = row
  for lane in 0..lanes { nibbles[lane] >>= 4 }
  nibbles
}

// Reads the table of 16 entries that starts at `at`.
internal inline fn look_up(tables: [u8], at: Size, nibbles: Row) -> Row {
  require at + 16 <= tables.size

  var entries = [u8(0); 16], repeated = [u8(0); lanes]
  for value in 0..16 { entries[value] = tables[at + value] }
  for lane in 0..lanes { repeated[lane] = entries[lane % 16] }

  // This spells out just what the shuffle instruction does with any index. A plain
  // `entries[nibble]` gives the same answer, but costs a second instruction.
  var found = [u8(0); lanes]
  for lane in 0..lanes {
    found[lane] = if nibbles[lane] >= 128 {
      0
    } else {
      repeated[(lane & 48) + Int(nibbles[lane] & 15)]
    }
  }

  found
}

// Plane b holds byte b of each of the block's symbols. They end up in an odd order, which doesn't
// matter, since every plane has the same one and `from_planes` undoes it.
internal inline fn to_planes<size>(rows: [Row; size]) -> [Row; size] {
  if size == 1 { rows } else { riffle<size>(riffle<size>(riffle<size>(riffle<size>(rows)))) }
}

// Does the riffles that complete a full turn.
internal inline fn from_planes<size>(planes: [Row; size]) -> [Row; size] {
  var rows = planes
  if size >= 2 { rows = riffle<size>(rows) }
  if size >= 4 { rows = riffle<size>(rows) }
  if size >= 8 { rows = riffle<size>(rows) }
  rows
}

// Interleaves the first half of the rows with the second, within each 16 bytes, as the unpack
// instructions do. Think of a byte's address as its row's bits and then the four of its place in
// those 16. A riffle rotates that address left by one bit.
inline fn riffle<size>(rows: [Row; size]) -> [Row; size] {
  var mixed = [[u8(0); lanes]; size]
  for row in 0..size {
    for lane in 0..lanes {
      from = lane / 16 * 16 + row % 2 * 8 + lane % 16 / 2
      mixed[row][lane] = if lane % 2 == 0 {
        rows[row / 2][from]
      } else {
        rows[row / 2 + size / 2][from]
      }
    }
  }

  mixed
}
