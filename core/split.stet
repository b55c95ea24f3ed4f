// Applies a linear map to a buffer by split tables.
//
// A symbol's image is the XOR of the images of its nibbles. Each nibble has a table of 16 entries
// for each byte of the image, and one shuffle instruction reads such a table for a whole vector.

part proofs/split

import ./laws/aligned
import ./laws/linear { column_sum, mapped_byte }
import ./laws/ring
import ./laws/words
import ./model { holds_elements, is_element, picked, product_byte, raised, symbol_at, symbol_bytes }
import ./modulus { Modulus }
import ./symbols { Mode, SymbolSize, has_products }
import ./vectors { Vector, lanes }

// Hands out a map's columns, which are the images of the symbols that have one bit set, from the
// lowest bit up.
internal trait Columns: Copy {
  // The column that's this many after the next one.
  spec ahead(self, count: Int) -> u64

  next(edit self) -> u64
    claim result == (old self).ahead(0)
    claim every count in 0..64 { @ahead(count) == (old self).ahead(count + 1) }
}

internal spec fn listed<C: Columns>(columns: C) -> [u64] {
  opaque

  claim result.size == 64, every bit in 0..64 { result[bit] == columns.ahead(bit) }

  range_list(0, 64).map(bit => columns.ahead(bit))
}

// Whether the image of the source has been put in the target.
internal spec fn has_images(
  columns: [u64],
  size: SymbolSize,
  mode: Mode,
  source: [u8],
  before: [u8],
  after: [u8],
) -> Bool {
  before.size == after.size and every at in 0..after.size {
    after[at] == mode.merged(before[at], mapped_byte(columns, size, source, at))
  }
}

// For each nibble n and byte b in turn, 16 entries. Entry v is byte b of the image of a symbol that
// has only v, in its nibble n.
type Tables<size> { entries: [u8; 32 * size * size] }

// The size of a Tables, which lives on the stack for one call.
internal fn bytes_for(size: SymbolSize) -> Size { 2 * size * size * 16 }

// Multiplying by a constant is such a map, whose columns are the constant times each power of x.
internal inline fn multiply(
  modulus: Modulus,
  mode: Mode,
  constant: u64,
  source: [u8],
  edit target: [u8],
) {
  require source.size == target.size
  proved require is_element(modulus.width, constant), holds_elements(modulus.width, source)
  claim has_products(modulus, mode, constant, source, old target, target)

  multiples = Multiples { modulus, at_top: constant << modulus.spare() }
  apply(symbols.size_for(modulus.width), mode, source, edit target, multiples)
  proof images_are_products(multiples, constant, source)
}

// `at_top` is the next column, with its bits at the top of the word.
type Multiples { modulus: Modulus, at_top: u64 }

Multiples is Columns {
  spec fn ahead(self, count: Int) -> u64 {
    raised(aligned.widened(@modulus, 64), @at_top, count) >> (64 - @modulus.width)
  }

  inline fn next(edit self) -> u64 {
    proof raising_goes_on(aligned.widened(@modulus, 64), @at_top)
    replace(edit @at_top, @modulus.aligned().times_x(@at_top)) >> @modulus.spare()
  }
}

internal fn apply<C: Columns>(
  size: SymbolSize,
  mode: Mode,
  source: [u8],
  edit target: [u8],
  columns: C,
) {
  require source.size == target.size
  claim has_images(listed(columns), size, mode, source, old target, target)

  match size {
    1 => apply_sized<C, 1>(mode, source, edit target, columns)
    2 => apply_sized<C, 2>(mode, source, edit target, columns)
    4 => apply_sized<C, 4>(mode, source, edit target, columns)
    else => apply_sized<C, 8>(mode, source, edit target, columns)
  }
}

simd fn apply_sized<C: Columns, size>(mode: Mode, source: [u8], edit target: [u8], columns: C) {
  require source.size == target.size
  claim has_images(listed(columns), size, mode, source, old target, target)

  var tables = Tables<size> { entries: [u8(0); 32 * size * size] }
  tables.fill(columns)

  var at: Size = 0
  while at + lanes * size <= source.size {
    // The target is finished as far as `at`, and the rest of it is as it was.
    invariant at % lanes == 0
      and is_done_to<size>(listed(columns), mode, source, old target, target, at)

    for slot in 0..size {
      source.prefetch(at + lanes * slot + prefetch_distance)
      target.prefetch(at + lanes * slot + prefetch_distance)
    }

    spec before = target
    block = vectors.load<size>(source, at)
    images = tables.map_block(block)
    vectors.put<size>(mode, edit target, at, images)
    proof block_is_done<size>(
      listed(columns),
      tables,
      mode,
      source,
      old target,
      before,
      target,
      at,
      block,
      images,
    )
    at += lanes * size
  }

  if at < source.size {
    spec before = target
    block = vectors.load_padded<size>(source, at)
    images = tables.map_block(block)
    vectors.put_clipped<size>(mode, edit target, at, images)
    proof block_is_done<size>(
      listed(columns),
      tables,
      mode,
      source,
      old target,
      before,
      target,
      at,
      block,
      images,
    )
  }
}

// Far enough ahead to hide the wait for main memory.
const prefetch_distance = 2048

// Fills up to four of a nibble's tables at once, as one vector.
inline fn Tables.fill<size, C: Columns>(edit self, columns: C) {
  proved require @entries.size == bytes_for(size)
  spec all = listed(columns)
  claim every at in 0..@entries.size { @entries[at] == entry<size>(all, at) }

  var rest = copy columns
  for nibble in 0..2 * size {
    invariant every count in 0..64 - 4 * nibble { rest.ahead(count) == all[4 * nibble + count] }

    // Each column is repeated, so that every table has a copy within its own 16 bytes.
    var repeated = [[u8(0); 16 * min(size, 4)]; 4]
    for bit in 0..4 {
      invariant every count in 0..64 - 4 * nibble - bit {
        rest.ahead(count) == all[4 * nibble + bit + count]
      }

      invariant every done in 0..bit { repeats(repeated[done], all[4 * nibble + done]) }

      image = rest.next()
      for word in 0..2 * min(size, 4) {
        invariant repeats(repeated[bit][..8 * word], image)

        repeated[bit].store_le64(8 * word, image)
      }
    }

    for half in 0..(size + 3) / 4 {
      invariant every at in 0..16 * size * nibble + 16 * min(size, 4) * half {
        @entries[at] == entry<size>(all, at)
      }

      var vector = [u8(0); 16 * min(size, 4)]
      for bit in 0..4 {
        invariant every lane in 0..vector.size {
          vector[lane] == partial_entry(all[4 * nibble..], bit, half, lane)
        }

        for lane in 0..16 * min(size, 4) {
          invariant every done in 0..lane {
            vector[done] == partial_entry(all[4 * nibble..], bit + 1, half, done)
          }

          part = repeated[bit][(lane & 48) + 4 * half + lane / 16]
          proof entry_grows(all[4 * nibble..], bit, half, lane, repeated[bit])
          vector[lane] ^= if (lane >> bit) & 1 == 1 { part } else { 0 }
        }
      }

      start = 16 * size * nibble + lanes * half
      for lane in 0..16 * min(size, 4) { @entries[start + lane] = vector[lane] }
    }
  }
}

// A block has one symbol for each lane.
inline fn Tables.map_block<size>(self, block: [Vector; size]) -> [Vector; size] {
  claim @maps(block, result)

  planes = vectors.to_planes<size>(block)
  var images = [[u8(0); lanes]; size]
  for plane in 0..size {
    invariant every byte in 0..size { @has_sums(images[byte], planes, byte, plane) }

    (low, high) = (vectors.low_nibbles(planes[plane]), vectors.high_nibbles(planes[plane]))
    for byte in 0..size {
      invariant every left in byte..size { @has_sums(images[left], planes, left, plane) }

      of_low = vectors.look_up(@entries, 16 * (2 * plane * size + byte), low)
      of_high = vectors.look_up(@entries, 16 * ((2 * plane + 1) * size + byte), high)
      images[byte] = vectors.sum(images[byte], vectors.sum(of_low, of_high))
      prove @has_sums(images[byte], planes, byte, plane + 1)
    }
  }

  mapped = vectors.from_planes<size>(images)
  prove every slot in 0..size {
    every lane in 0..lanes {
      mapped[slot][lane] == @looked_up(symbol_at(block[slot], size, lane / size), lane % size, size)
    }
  } by {
    vectors.planes_have_symbol<size>(planes, block, slot, lane)
  }

  mapped
}
