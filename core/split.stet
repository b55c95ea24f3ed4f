// Applies a linear map to a buffer by split tables.
//
// A symbol's image is the XOR of the images of its nibbles. Each nibble has a table of 16 entries
// for each byte of the image, and one shuffle instruction reads such a table for a whole vector.

import ./symbols { Mode, SymbolSize }

// The length of a row. It's one AVX-512 vector, and runs as well as two or four narrower ones.
const lanes = 64

type Nibble = u8 where it < 16

// `entries[n][b][v]` is byte b of the image of a symbol that has only v, in its nibble n.
type Tables<size> { entries: [[[u8; 16]; size]; 2 * size] }

// The size of a Tables, which lives on the stack for one call.
internal fn bytes_for(size: SymbolSize) -> Size { 2 * size * size * 16 }

// `column` gives the image of a symbol that has one bit set. It's called once for each bit of a
// symbol, from the lowest up.
internal fn apply(
  size: SymbolSize,
  mode: Mode,
  source: [u8],
  edit target: [u8],
  column: fn(Size) -> u64,
) {
  require source.size == target.size

  match size {
    1 => apply_sized<1>(mode, source, edit target, column)
    2 => apply_sized<2>(mode, source, edit target, column)
    4 => apply_sized<4>(mode, source, edit target, column)
    else => apply_sized<8>(mode, source, edit target, column)
  }
}

fn apply_sized<size>(mode: Mode, source: [u8], edit target: [u8], column: fn(Size) -> u64) {
  require source.size == target.size

  var tables = Tables<size> { entries: [[[u8(0); 16]; size]; 2 * size] }
  tables.fill(column)

  whole = source.size - source.size % (lanes * size)
  if whole > 0 {
    tables.map_blocks(mode, source[..whole], edit target[..whole])
  }

  if whole == source.size { return }

  // What's left is padded to a whole block.
  left = source.size - whole
  var last_source = [u8(0); lanes * size], last_target = [u8(0); lanes * size]
  last_source[..left].copy_from(source[whole..])
  last_target[..left].copy_from(target[whole..])
  tables.map_blocks(mode, last_source, edit last_target)
  target[whole..].copy_from(last_target[..left])
}

// Row b has a mask for each value of a nibble, which is set if that value has bit b.
const has_bit: [[u8; 16]; 4] = [
  [0, 255, 0, 255, 0, 255, 0, 255, 0, 255, 0, 255, 0, 255, 0, 255],
  [0, 0, 255, 255, 0, 0, 255, 255, 0, 0, 255, 255, 0, 0, 255, 255],
  [0, 0, 0, 0, 255, 255, 255, 255, 0, 0, 0, 0, 255, 255, 255, 255],
  [0, 0, 0, 0, 0, 0, 0, 0, 255, 255, 255, 255, 255, 255, 255, 255],
]

simd fn Tables.fill<size>(edit self, column: fn(Size) -> u64) {
  // A byte is cheaper to spread across a vector from memory than from a register.
  var columns = [u8(0); 32]
  for nibble in 0..2 * size {
    for bit in 0..4 { columns.store_le64(8 * bit, column(4 * nibble + bit)) }

    for byte in 0..size {
      var row = [u8(0); 16]
      for bit in 0..4 {
        part = columns[8 * bit + byte]
        for value in 0..16 { row[value] ^= part & has_bit[bit][value] }
      }

      @entries[nibble][byte] = row
    }
  }
}

// A block has one symbol for each lane.
simd fn Tables.map_blocks<size>(self, mode: Mode, source: [u8], edit target: [u8]) {
  require source.size == target.size

  var at: Size = 0
  while at + lanes * size <= source.size {
    var rows = [[u8(0); lanes]; size]
    for row in 0..size {
      for lane in 0..lanes { rows[row][lane] = source[at + lanes * row + lane] }
    }

    rows = from_planes<size>(@map_planes(to_planes<size>(rows)))
    if mode is :accumulate {
      for row in 0..size {
        for lane in 0..lanes { rows[row][lane] ^= target[at + lanes * row + lane] }
      }
    }

    for row in 0..size {
      for lane in 0..lanes { target[at + lanes * row + lane] = rows[row][lane] }
    }

    at += lanes * size
  }
}

inline fn Tables.map_planes<size>(self, planes: [[u8; lanes]; size]) -> [[u8; lanes]; size] {
  var images = [[u8(0); lanes]; size]
  for plane in 0..size {
    var low = [Nibble(0); lanes], high = [Nibble(0); lanes]
    for lane in 0..lanes {
      low[lane] = planes[plane][lane] & 15
      high[lane] = planes[plane][lane] >> 4
    }

    for byte in 0..size {
      of_low = @entries[2 * plane][byte]
      of_high = @entries[2 * plane + 1][byte]
      for lane in 0..lanes {
        images[byte][lane] ^= of_low[low[lane]] ^ of_high[high[lane]]
      }
    }
  }

  images
}

// Plane b holds byte b of each of the block's symbols. They end up in an odd order, which doesn't
// matter, since every plane has the same one and `from_planes` undoes it.
inline fn to_planes<size>(rows: [[u8; lanes]; size]) -> [[u8; lanes]; size] {
  if size == 1 { rows } else { riffle<size>(riffle<size>(riffle<size>(riffle<size>(rows)))) }
}

// Does the riffles that complete a full turn.
inline fn from_planes<size>(planes: [[u8; lanes]; size]) -> [[u8; lanes]; size] {
  var rows = planes
  if size >= 2 { rows = riffle<size>(rows) }
  if size >= 4 { rows = riffle<size>(rows) }
  if size >= 8 { rows = riffle<size>(rows) }
  rows
}

// Interleaves the first half of the rows with the second, within each 16 bytes, as the unpack
// instructions do. Think of a byte's address as its row's bits and then the four of its place in
// those 16. A riffle rotates that address left by one bit.
inline fn riffle<size>(rows: [[u8; lanes]; size]) -> [[u8; lanes]; size] {
  var mixed = [[u8(0); lanes]; size]
  for row in 0..size {
    for lane in 0..lanes {
      from = lane / 16 * 16 + row % 2 * 8 + lane % 16 / 2
      mixed[row][lane] = if lane % 2 == 0 {
        rows[row / 2][from]
      } else {
        rows[row / 2 + size / 2][from]
      }
    }
  }

  mixed
}
