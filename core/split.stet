// Applies a linear map to a buffer by split tables.
//
// A symbol's image is the XOR of the images of its nibbles. Each nibble has a table of 16 entries
// for each byte of the image, and one shuffle instruction reads such a table for a whole vector.

import ./modulus { Modulus }
import ./rows { Row, lanes }
import ./symbols { Mode, SymbolSize }

// For each nibble n and byte b in turn, 16 entries. Entry v is byte b of the image of a symbol that
// has only v, in its nibble n.
type Tables<size> { entries: [u8; 32 * size * size] }

// The size of a Tables, which lives on the stack for one call.
internal fn bytes_for(size: SymbolSize) -> Size { 2 * size * size * 16 }

// Multiplying by a constant is such a map, whose columns are the constant times each power of x.
internal inline fn multiply(
  modulus: Modulus,
  mode: Mode,
  constant: u64,
  source: [u8],
  edit target: [u8],
) {
  require source.size == target.size

  var column = constant << modulus.spare()
  apply(symbols.size_for(modulus.width), mode, source, edit target, _ => {
    replace(edit column, modulus.aligned().times_x(column)) >> modulus.spare()
  })
}

// `column` gives the image of a symbol that has one bit set. It's called once for each bit of a
// symbol, from the lowest up.
internal fn apply(
  size: SymbolSize,
  mode: Mode,
  source: [u8],
  edit target: [u8],
  column: fn(Size) -> u64,
) {
  require source.size == target.size

  match size {
    1 => apply_sized<1>(mode, source, edit target, column)
    2 => apply_sized<2>(mode, source, edit target, column)
    4 => apply_sized<4>(mode, source, edit target, column)
    else => apply_sized<8>(mode, source, edit target, column)
  }
}

simd fn apply_sized<size>(mode: Mode, source: [u8], edit target: [u8], column: fn(Size) -> u64) {
  require source.size == target.size

  var tables = Tables<size> { entries: [u8(0); 32 * size * size] }
  tables.fill(column)

  var at: Size = 0
  while at + lanes * size <= source.size {
    for row in 0..size {
      source.prefetch(at + lanes * row + prefetch_distance)
      target.prefetch(at + lanes * row + prefetch_distance)
    }

    rows.put<size>(mode, edit target, at, tables.map_block(rows.load<size>(source, at)))
    at += lanes * size
  }

  if at < source.size {
    rows.put_clipped<size>(
      mode,
      edit target,
      at,
      tables.map_block(rows.load_padded<size>(source, at)),
    )
  }
}

// Far enough ahead to hide the wait for main memory.
const prefetch_distance = 2048

// Fills up to four of a nibble's tables at once, as one vector.
inline fn Tables.fill<size>(edit self, column: fn(Size) -> u64) {
  proved require @entries.size == bytes_for(size)

  for nibble in 0..2 * size {
    // Each column is repeated, so that every table has a copy within its own 16 bytes.
    var columns = [[u8(0); 16 * min(size, 4)]; 4]
    for bit in 0..4 {
      image = column(4 * nibble + bit)
      for word in 0..2 * min(size, 4) { columns[bit].store_le64(8 * word, image) }
    }

    for half in 0..(size + 3) / 4 {
      var row = [u8(0); 16 * min(size, 4)]
      for bit in 0..4 {
        for lane in 0..16 * min(size, 4) {
          part = columns[bit][(lane & 48) + 4 * half + lane / 16]
          row[lane] ^= if (lane >> bit) & 1 == 1 { part } else { 0 }
        }
      }

      start = 16 * size * nibble + lanes * half
      for lane in 0..16 * min(size, 4) { @entries[start + lane] = row[lane] }
    }
  }
}

// A block has one symbol for each lane.
inline fn Tables.map_block<size>(self, block: [Row; size]) -> [Row; size] {
  planes = rows.to_planes<size>(block)
  var images = [[u8(0); lanes]; size]
  for plane in 0..size {
    (low, high) = (rows.low_nibbles(planes[plane]), rows.high_nibbles(planes[plane]))
    for byte in 0..size {
      of_low = rows.look_up(@entries, 16 * (2 * plane * size + byte), low)
      of_high = rows.look_up(@entries, 16 * ((2 * plane + 1) * size + byte), high)
      images[byte] = rows.sum(images[byte], rows.sum(of_low, of_high))
    }
  }

  rows.from_planes<size>(images)
}
