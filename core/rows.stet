// Vectors of bytes, and the ways that split tables load, rearrange and look them up.

import ./laws/words
import ./model { symbol_at }
import ./symbols { Mode, is_piece }

// The length of a row. It's one AVX-512 vector, and runs as well as two or four narrower ones.
internal const lanes = 64

internal type Row = [u8; lanes]

// Whether the rows are a copy of the buffer from `at`, with zeros past its end.
internal spec fn are_from<size>(rows: [Row; size], buffer: [u8], at: Int) -> Bool {
  every row in 0..size { is_piece(rows[row], buffer, at + lanes * row) }
}

// Whether the rows have been put in the buffer from `at`, as far as they fit.
internal spec fn are_put<size>(
  mode: Mode,
  rows: [Row; size],
  at: Int,
  before: [u8],
  after: [u8],
) -> Bool {
  before.size == after.size and every place in 0..after.size {
    after[place]
      == if at <= place < at + lanes * size {
        mode.merged(before[place], rows[(place - at) / lanes][(place - at) % lanes])
      } else {
        before[place]
      }
  }
}

internal inline fn load<size>(buffer: [u8], at: Size) -> [Row; size] {
  require at + lanes * size <= buffer.size
  claim are_from<size>(result, buffer, at)

  var rows = [[u8(0); lanes]; size]
  for row in 0..size {
    for lane in 0..lanes { rows[row][lane] = buffer[at + lanes * row + lane] }
  }

  rows
}

internal inline fn store<size>(edit buffer: [u8], at: Size, rows: [Row; size]) {
  require at + lanes * size <= buffer.size
  claim are_put<size>(:overwrite, rows, at, old buffer, buffer)

  for row in 0..size {
    for lane in 0..lanes { buffer[at + lanes * row + lane] = rows[row][lane] }
  }
}

internal inline fn put<size>(mode: Mode, edit buffer: [u8], at: Size, rows: [Row; size]) {
  require at + lanes * size <= buffer.size
  claim are_put<size>(mode, rows, at, old buffer, buffer)

  store<size>(edit buffer, at, match mode {
    :overwrite => rows
    :accumulate => sums<size>(rows, load<size>(buffer, at))
  })
}

// The same as `load`, with zeros past the buffer's end.
internal inline fn load_padded<size>(buffer: [u8], at: Size) -> [Row; size] {
  claim are_from<size>(result, buffer, at)

  var rows = [[u8(0); lanes]; size]
  for row in 0..size { rows[row] = padded_row(buffer, at + lanes * row) }
  rows
}

// The same as `put`, but leaves out what's past the buffer's end.
internal inline fn put_clipped<size>(mode: Mode, edit buffer: [u8], at: Size, rows: [Row; size]) {
  claim are_put<size>(mode, rows, at, old buffer, buffer)

  for row in 0..size {
    (start, end) = (min(at + lanes * row, buffer.size), min(at + lanes * (row + 1), buffer.size))
    var whole = rows[row]
    if mode is :accumulate { whole = sum(whole, padded_row(buffer, start)) }
    buffer[start..end].copy_from(whole[..end - start])
  }
}

internal inline fn padded_row(buffer: [u8], at: Int) -> Row {
  require 0 <= at <= Int.max_value() - lanes
  claim is_piece(result, buffer, at)

  part = buffer[min(at, buffer.size)..min(at + lanes, buffer.size)]
  var row = [u8(0); lanes]
  row[..part.size].copy_from(part)
  row
}

internal inline fn sum(a: Row, b: Row) -> Row {
  claim every lane in 0..lanes { result[lane] == a[lane] ^ b[lane] }

  var row = a
  for lane in 0..lanes { row[lane] ^= b[lane] }
  row
}

internal inline fn sums<size>(a: [Row; size], b: [Row; size]) -> [Row; size] {
  claim every row in 0..size {
    every lane in 0..lanes { result[row][lane] == a[row][lane] ^ b[row][lane] }
  }

  var rows = a
  for row in 0..size { rows[row] = sum(a[row], b[row]) }
  rows
}

// Clears the first `count` bytes.
internal inline fn zeroed_before<size>(count: Int, rows: [Row; size]) -> [Row; size] {
  require count >= 0
  claim every row in 0..size {
    every lane in 0..lanes {
      result[row][lane] == if lanes * row + lane < count { 0 } else { rows[row][lane] }
    }
  }

  var kept = rows
  for row in 0..size {
    first = u8((count - lanes * row).clamp(0, lanes))
    for lane in 0..lanes {
      kept[row][lane] = if u8(lane) < first { 0 } else { rows[row][lane] }
    }
  }

  kept
}

internal inline fn low_nibbles(row: Row) -> Row {
  claim every lane in 0..lanes { result[lane] == row[lane] & 15 }

  var nibbles = row
  for lane in 0..lanes { nibbles[lane] &= 15 }
  nibbles
}

internal inline fn high_nibbles(row: Row) -> Row {
  claim every lane in 0..lanes { result[lane] == row[lane] >> 4 }

  var nibbles = row
  for lane in 0..lanes { nibbles[lane] >>= 4 }
  nibbles
}

// Reads the table of 16 entries that starts at `at`.
internal inline fn look_up(tables: [u8], at: Size, nibbles: Row) -> Row {
  require at + 16 <= tables.size
  claim every lane in 0..lanes {
    if nibbles[lane] < 16 { result[lane] == tables[at + nibbles[lane]] }
  }

  var entries = [u8(0); 16], repeated = [u8(0); lanes]
  for value in 0..16 { entries[value] = tables[at + value] }
  for lane in 0..lanes { repeated[lane] = entries[lane % 16] }

  // This spells out just what the shuffle instruction does with any index. A plain
  // `entries[nibble]` gives the same answer, but costs a second instruction.
  var found = [u8(0); lanes]
  for lane in 0..lanes {
    found[lane] = if nibbles[lane] >= 128 {
      0
    } else {
      repeated[(lane & 48) + Int(nibbles[lane] & 15)]
    }
  }

  found
}

// Plane b holds byte b of each of the block's symbols. They end up in an odd order, which doesn't
// matter, since every plane has the same one and `from_planes` undoes it.
internal inline fn to_planes<size>(rows: [Row; size]) -> [Row; size] {
  claim are_planes<size>(result, rows)

  if size == 1 { rows } else { riffle<size>(riffle<size>(riffle<size>(riffle<size>(rows)))) }
}

// Does the riffles that complete a full turn.
internal inline fn from_planes<size>(planes: [Row; size]) -> [Row; size] {
  claim are_planes<size>(planes, result)

  var rows = planes
  if size >= 2 { rows = riffle<size>(rows) }
  if size >= 4 { rows = riffle<size>(rows) }
  if size >= 8 { rows = riffle<size>(rows) }
  rows
}

// Interleaves the first half of the rows with the second, within each 16 bytes, as the unpack
// instructions do. Think of a byte's address as its row's bits and then the four of its place in
// those 16. A riffle rotates that address left by one bit.
inline fn riffle<size>(rows: [Row; size]) -> [Row; size] {
  claim every row in 0..size {
    every lane in 0..lanes {
      result[row][lane]
        == rows[row / 2 + lane % 2 * (size / 2)][lane / 16 * 16 + row % 2 * 8 + lane % 16 / 2]
    }
  }

  var mixed = [[u8(0); lanes]; size]
  for row in 0..size {
    for lane in 0..lanes {
      from = lane / 16 * 16 + row % 2 * 8 + lane % 16 / 2
      mixed[row][lane] = if lane % 2 == 0 {
        rows[row / 2][from]
      } else {
        rows[row / 2 + size / 2][from]
      }
    }
  }

  mixed
}

// The lane of the planes that gets the symbol which this byte of a block is in.
internal spec fn plane_lane<size>(row: Int, lane: Int) -> Int {
  lane / 16 * 16 + (16 * row + lane % 16) / size
}

internal spec fn are_planes<size>(planes: [Row; size], rows: [Row; size]) -> Bool {
  every row in 0..size {
    every lane in 0..lanes {
      rows[row][lane] == planes[lane % size][plane_lane<size>(row, lane)]
    }
  }
}

// The symbol whose bytes are in one lane of the planes.
internal spec fn symbol_across<size>(planes: [Row; size], lane: Int) -> u64 {
  opaque

  require 0 <= lane < lanes
  claim every k in 0..8 {
    byte_of(result, k) == if k < size { planes[k][lane] } else { 0 }
  }

  proof words.bytes_of_word(planes.map(plane => plane[lane]), 0, size)

  model.word_at(planes.map(plane => plane[lane]), 0, size)
}

internal proof fn planes_have_symbol<size>(
  planes: [Row; size],
  rows: [Row; size],
  row: Int,
  lane: Int,
) {
  require size is 1 | 2 | 4 | 8, are_planes<size>(planes, rows), 0 <= row < size, 0 <= lane < lanes
  claim 0 <= plane_lane<size>(row, lane) < lanes
  claim symbol_across<size>(planes, plane_lane<size>(row, lane))
    == symbol_at(rows[row], size, lane / size)

  first = size * (lane / size)
  prove every k in 0..size {
    rows[row][first + k] == planes[k][plane_lane<size>(row, lane)]
  } by {
    prove (first + k) % size == k and first + k < lanes
    prove plane_lane<size>(row, first + k) == plane_lane<size>(row, lane)
  }
}
