// Vectors of bytes, and the ways that split tables load, rearrange and look them up.
//
// A block is several vectors that lie end to end in a buffer, and a slot is a vector's place in it.

import ./laws/words
import ./model { symbol_at }
import ./symbols { Mode, is_piece }

// The bytes in a vector. It fills one AVX-512 register, and runs as well as two or four narrower
// ones.
internal const lanes = 64

internal type Vector = [u8; lanes]

// Whether the vectors are a copy of the buffer from `at`, with zeros past its end.
internal spec fn are_from<size>(vectors: [Vector; size], buffer: [u8], at: Int) -> Bool {
  every slot in 0..size { is_piece(vectors[slot], buffer, at + lanes * slot) }
}

// Whether the vectors have been put in the buffer from `at`, as far as they fit.
internal spec fn are_put<size>(
  mode: Mode,
  vectors: [Vector; size],
  at: Int,
  before: [u8],
  after: [u8],
) -> Bool {
  before.size == after.size and every place in 0..after.size {
    after[place]
      == if at <= place < at + lanes * size {
        mode.merged(before[place], vectors[(place - at) / lanes][(place - at) % lanes])
      } else {
        before[place]
      }
  }
}

internal inline fn load<size>(buffer: [u8], at: Size) -> [Vector; size] {
  require at + lanes * size <= buffer.size
  claim are_from<size>(result, buffer, at)

  var vectors = [[u8(0); lanes]; size]
  for slot in 0..size {
    for lane in 0..lanes { vectors[slot][lane] = buffer[at + lanes * slot + lane] }
  }

  vectors
}

internal inline fn store<size>(edit buffer: [u8], at: Size, vectors: [Vector; size]) {
  require at + lanes * size <= buffer.size
  claim are_put<size>(:overwrite, vectors, at, old buffer, buffer)

  for slot in 0..size {
    for lane in 0..lanes { buffer[at + lanes * slot + lane] = vectors[slot][lane] }
  }
}

internal inline fn put<size>(mode: Mode, edit buffer: [u8], at: Size, vectors: [Vector; size]) {
  require at + lanes * size <= buffer.size
  claim are_put<size>(mode, vectors, at, old buffer, buffer)

  store<size>(edit buffer, at, match mode {
    :overwrite => vectors
    :accumulate => sums<size>(vectors, load<size>(buffer, at))
  })
}

// The same as `load`, with zeros past the buffer's end.
internal inline fn load_padded<size>(buffer: [u8], at: Size) -> [Vector; size] {
  claim are_from<size>(result, buffer, at)

  var vectors = [[u8(0); lanes]; size]
  for slot in 0..size { vectors[slot] = padded_vector(buffer, at + lanes * slot) }
  vectors
}

// The same as `put`, but leaves out what's past the buffer's end.
internal inline fn put_clipped<size>(
  mode: Mode,
  edit buffer: [u8],
  at: Size,
  vectors: [Vector; size],
) {
  claim are_put<size>(mode, vectors, at, old buffer, buffer)

  for slot in 0..size {
    (start, end) = (min(at + lanes * slot, buffer.size), min(at + lanes * (slot + 1), buffer.size))
    var whole = vectors[slot]
    if mode is :accumulate { whole = sum(whole, padded_vector(buffer, start)) }
    buffer[start..end].copy_from(whole[..end - start])
  }
}

internal inline fn padded_vector(buffer: [u8], at: Int) -> Vector {
  require 0 <= at <= Int.max_value() - lanes
  claim is_piece(result, buffer, at)

  part = buffer[min(at, buffer.size)..min(at + lanes, buffer.size)]
  var vector = [u8(0); lanes]
  vector[..part.size].copy_from(part)
  vector
}

internal inline fn sum(a: Vector, b: Vector) -> Vector {
  claim every lane in 0..lanes { result[lane] == a[lane] ^ b[lane] }

  var vector = a
  for lane in 0..lanes { vector[lane] ^= b[lane] }
  vector
}

internal inline fn sums<size>(a: [Vector; size], b: [Vector; size]) -> [Vector; size] {
  claim every slot in 0..size {
    every lane in 0..lanes { result[slot][lane] == a[slot][lane] ^ b[slot][lane] }
  }

  var vectors = a
  for slot in 0..size { vectors[slot] = sum(a[slot], b[slot]) }
  vectors
}

// Clears the first `count` bytes.
internal inline fn zeroed_before<size>(count: Int, vectors: [Vector; size]) -> [Vector; size] {
  require count >= 0
  claim every slot in 0..size {
    every lane in 0..lanes {
      result[slot][lane] == if lanes * slot + lane < count { 0 } else { vectors[slot][lane] }
    }
  }

  var kept = vectors
  for slot in 0..size {
    first = u8((count - lanes * slot).clamp(0, lanes))
    for lane in 0..lanes {
      kept[slot][lane] = if u8(lane) < first { 0 } else { vectors[slot][lane] }
    }
  }

  kept
}

internal inline fn low_nibbles(vector: Vector) -> Vector {
  claim every lane in 0..lanes { result[lane] == vector[lane] & 15 }

  var nibbles = vector
  for lane in 0..lanes { nibbles[lane] &= 15 }
  nibbles
}

internal inline fn high_nibbles(vector: Vector) -> Vector {
  claim every lane in 0..lanes { result[lane] == vector[lane] >> 4 }

  var nibbles = vector
  for lane in 0..lanes { nibbles[lane] >>= 4 }
  nibbles
}

// Reads the table of 16 entries that starts at `at`.
internal inline fn look_up(tables: [u8], at: Size, nibbles: Vector) -> Vector {
  require at + 16 <= tables.size
  claim every lane in 0..lanes {
    if nibbles[lane] < 16 { result[lane] == tables[at + nibbles[lane]] }
  }

  var entries = [u8(0); 16], repeated = [u8(0); lanes]
  for value in 0..16 { entries[value] = tables[at + value] }
  for lane in 0..lanes { repeated[lane] = entries[lane % 16] }

  // This spells out just what the shuffle instruction does with any index. A plain
  // `entries[nibble]` gives the same answer, but costs a second instruction.
  var found = [u8(0); lanes]
  for lane in 0..lanes {
    found[lane] = if nibbles[lane] >= 128 {
      0
    } else {
      repeated[(lane & 48) + Int(nibbles[lane] & 15)]
    }
  }

  found
}

// Plane b holds byte b of each of the block's symbols. They end up in an odd order, which doesn't
// matter, since every plane has the same one and `from_planes` undoes it.
internal inline fn to_planes<size>(vectors: [Vector; size]) -> [Vector; size] {
  claim are_planes<size>(result, vectors)

  if size == 1 {
    vectors
  } else {
    riffle<size>(riffle<size>(riffle<size>(riffle<size>(vectors))))
  }
}

// Does the riffles that complete a full turn.
internal inline fn from_planes<size>(planes: [Vector; size]) -> [Vector; size] {
  claim are_planes<size>(planes, result)

  var vectors = planes
  if size >= 2 { vectors = riffle<size>(vectors) }
  if size >= 4 { vectors = riffle<size>(vectors) }
  if size >= 8 { vectors = riffle<size>(vectors) }
  vectors
}

// Interleaves the first half of the vectors with the second, within each 16 bytes, as the unpack
// instructions do. Think of a byte's address as its slot's bits and then the four of its place in
// those 16. A riffle rotates that address left by one bit.
inline fn riffle<size>(vectors: [Vector; size]) -> [Vector; size] {
  claim every slot in 0..size {
    every lane in 0..lanes {
      result[slot][lane]
        == vectors[slot / 2 + lane % 2 * (size / 2)][lane / 16 * 16 + slot % 2 * 8 + lane % 16 / 2]
    }
  }

  var mixed = [[u8(0); lanes]; size]
  for slot in 0..size {
    for lane in 0..lanes {
      from = lane / 16 * 16 + slot % 2 * 8 + lane % 16 / 2
      mixed[slot][lane] = if lane % 2 == 0 {
        vectors[slot / 2][from]
      } else {
        vectors[slot / 2 + size / 2][from]
      }
    }
  }

  mixed
}

// The lane of the planes that gets the symbol which this byte of a block is in.
internal spec fn plane_lane<size>(slot: Int, lane: Int) -> Int {
  lane / 16 * 16 + (16 * slot + lane % 16) / size
}

internal spec fn are_planes<size>(planes: [Vector; size], vectors: [Vector; size]) -> Bool {
  every slot in 0..size {
    every lane in 0..lanes {
      vectors[slot][lane] == planes[lane % size][plane_lane<size>(slot, lane)]
    }
  }
}

// The symbol whose bytes are in one lane of the planes.
internal spec fn symbol_across<size>(planes: [Vector; size], lane: Int) -> u64 {
  opaque

  require 0 <= lane < lanes
  claim every k in 0..8 {
    byte_of(result, k) == if k < size { planes[k][lane] } else { 0 }
  }

  proof words.bytes_of_word(planes.map(plane => plane[lane]), 0, size)

  model.word_at(planes.map(plane => plane[lane]), 0, size)
}

internal proof fn planes_have_symbol<size>(
  planes: [Vector; size],
  vectors: [Vector; size],
  slot: Int,
  lane: Int,
) {
  require size is 1 | 2 | 4 | 8,
    are_planes<size>(planes, vectors),
    0 <= slot < size,
    0 <= lane < lanes
  claim 0 <= plane_lane<size>(slot, lane) < lanes
  claim symbol_across<size>(planes, plane_lane<size>(slot, lane))
    == symbol_at(vectors[slot], size, lane / size)

  first = size * (lane / size)
  prove every k in 0..size {
    vectors[slot][first + k] == planes[k][plane_lane<size>(slot, lane)]
  } by {
    prove (first + k) % size == k and first + k < lanes
    prove plane_lane<size>(slot, first + k) == plane_lane<size>(slot, lane)
  }
}
