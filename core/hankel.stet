// Combines long shards by split tables, with fewer lookups than a table for each nibble and byte.
//
// It works on the products' fractions, where a constant is a Hankel matrix of blocks that each map
// a byte to a byte. Karatsuba's method then takes 27 blocks instead of 64 for symbols of 8 bytes.
// The extra sums, and the change from fractions, are done once for each shard and not for each
// pair.

import ./fractions { Reciprocal }
import ./karatsuba
import ./modulus { Modulus }
import ./rows { Row, lanes }
import ./symbols { Mode, SymbolSize }
import ./word { Word }

// The most that one pass takes. Any more sources, and the tables would leave the fastest cache.
internal const max_targets = 4
internal const max_sources = 12

// For each source, point, nibble of a byte and target in turn, 16 entries.
type Tables<points> = [u8; max_sources * points * 2 * lanes]

// The size of a Tables, which lives on the stack for one call.
internal fn bytes_for(size: SymbolSize) -> Size { max_sources * points_for(size) * 2 * lanes }

table points_for(size: SymbolSize) -> Size {
  1    => 1
  2    => 3
  4    => 9
  else => 27
}

// The shortest shard that this can take, which has one symbol for each lane.
internal fn block_size(size: SymbolSize) -> Size { lanes * size }

internal fn combine(
  modulus: Modulus,
  reciprocal: Reciprocal,
  matrix: [List<u64>],
  sources: [[u8]],
  edit targets: [List<u8>],
) {
  require 1 <= targets.size <= max_targets, matrix.size == targets.size, not sources.is_empty()

  match symbols.size_for(modulus.width) {
    1 => combine_sized<u8, 1, 1>(modulus, reciprocal, matrix, sources, edit targets)
    2 => combine_sized<u16, 2, 3>(modulus, reciprocal, matrix, sources, edit targets)
    4 => combine_sized<u32, 4, 9>(modulus, reciprocal, matrix, sources, edit targets)
    else => combine_sized<u64, 8, 27>(modulus, reciprocal, matrix, sources, edit targets)
  }
}

fn combine_sized<T: Word, size, points>(
  modulus: Modulus,
  reciprocal: Reciprocal,
  matrix: [List<u64>],
  sources: [[u8]],
  edit targets: [List<u8>],
) {
  require 1 <= targets.size <= max_targets, matrix.size == targets.size
  require points == points_for(size)
  proved require size == symbols.size_for(modulus.width)

  // The first lines of each source can be on their way while the tables are built.
  for source in sources {
    for at in 0..prefetch_distance by lanes { source.prefetch(at) }
  }

  var tables = [u8(0); max_sources * points * 2 * lanes]
  for start in 0..sources.size by max_sources {
    count = min(max_sources, sources.size - start)
    var aligned = [u64(0); max_sources * max_targets]
    for target, row in matrix {
      for source, constant in row[start..start + count] {
        aligned[max_targets * source + target] = constant << modulus.spare()
      }
    }

    fill<T, size, points>(edit tables, modulus, reciprocal, aligned, count)
    mode: Mode = if start == 0 { :overwrite } else { :accumulate }
    run<T, size, points>(tables, modulus, mode, sources[start..start + count], edit targets)
  }
}

// Far enough ahead to hide the wait for main memory, with a dozen sources on the way at once.
const prefetch_distance = 512

// A row holds one table for each target, so all four are built at once.
simd fn fill<T: Word, size, points>(
  edit tables: Tables<points>,
  modulus: Modulus,
  reciprocal: Reciprocal,
  aligned: [u64; max_sources * max_targets],
  count: Size,
) {
  require count <= max_sources
  proved require size == symbols.size_for(modulus.width)
  proved require tables.size == bytes_for(symbols.size_for(modulus.width))

  digits = fractions.of_elements<size, max_sources * max_targets>(reciprocal, aligned)
  for source in 0..count {
    for nibble in 0..2 {
      blocks = block_tables<size>(rows.load<1>(digits, lanes * source)[0], nibble)
      var merged = [[u8(0); lanes]; points]
      for point in 0..points {
        for block in 0..2 * size - 1 {
          if karatsuba.has_entry(size, point, block) {
            merged[point] = rows.sum(merged[point], blocks[block])
          }
        }

        // A single byte's table can give the element itself.
        if size == 1 {
          merged[point] = fractions.to_elements<T, 1>(modulus, [merged[point]])[0]
        }

        rows.store<1>(edit tables, table_start<points>(source, point, nibble), [merged[point]])
      }
    }
  }
}

inline fn table_start<points>(source: Int, point: Int, nibble: Int) -> Int {
  lanes * (2 * (points * source + point) + nibble)
}

// The tables of the Hankel matrix's blocks, for one nibble. Block b maps bit j of a byte to the
// eight digits that start at digit 8 b + j.
inline fn block_tables<size>(digits: Row, nibble: Int) -> [Row; 2 * size - 1] {
  var following = [u8(0); lanes]
  for lane in 0..lanes { following[lane] = digits[(lane & 48) + (lane + 15) % 16] }

  var blocks = [[u8(0); lanes]; 2 * size - 1], shifted = [[u8(0); lanes]; 4]
  for bit in 0..4 {
    shift = 4 * nibble + bit
    for lane in 0..lanes {
      shifted[bit][lane] = (digits[lane] <<% shift) | (following[lane] >> 1 >> (7 - shift))
    }
  }

  for block in 0..2 * size - 1 {
    for bit in 0..4 {
      for lane in 0..lanes {
        part = shifted[bit][(lane & 48) + 15 - block]
        blocks[block][lane] ^= if (lane >> bit) & 1 == 1 { part } else { 0 }
      }
    }
  }

  blocks
}

simd fn run<T: Word, size, points>(
  tables: Tables<points>,
  modulus: Modulus,
  mode: Mode,
  sources: [[u8]],
  edit targets: [List<u8>],
) {
  require sources.size <= max_sources, targets.size >= 1, targets[0].size >= lanes * size
  proved require size == symbols.size_for(modulus.width)

  length = targets[0].size
  for start in 0..length by lanes * size {
    // The last block overlaps the one before it, so as to end where the shards do.
    at = Size(min(start, length - lanes * size))
    var sums = [[[u8(0); lanes]; points]; max_targets]
    for index, source in sources {
      for row in 0..size { source.prefetch(at + lanes * row + prefetch_distance) }
      add_products<size, points>(edit sums, tables, index, rows.load<size>(source, at))
    }

    for target in 0..max_targets {
      if target >= targets.size { continue }

      var block = rows.from_planes<size>(to_planes<size, points>(sums[target]))
      if size > 1 { block = fractions.to_elements<T, size>(modulus, block) }
      if mode is :accumulate {
        block = rows.sums<size>(
          rows.zeroed_before<size>(start - at, block),
          rows.load<size>(targets[target], at),
        )
      }

      rows.store<size>(edit targets[target], at, block)
    }
  }
}

inline fn add_products<size, points>(
  edit sums: [[Row; points]; max_targets],
  tables: Tables<points>,
  source: Size,
  block: [Row; size],
) {
  require source < max_sources

  planes = rows.to_planes<size>(block)
  var low = [[u8(0); lanes]; points], high = [[u8(0); lanes]; points]
  for point in 0..points {
    stride = karatsuba.stride(point)
    if stride == 0 {
      low[point] = rows.low_nibbles(planes[karatsuba.place(point)])
      high[point] = rows.high_nibbles(planes[karatsuba.place(point)])
    } else {
      low[point] = rows.sum(low[point - stride], low[point - 2 * stride])
      high[point] = rows.sum(high[point - stride], high[point - 2 * stride])
    }

    for target in 0..max_targets {
      of_low = rows.look_up(tables, table_start<points>(source, point, 0) + 16 * target, low[point])
      of_high =
        rows.look_up(tables, table_start<points>(source, point, 1) + 16 * target, high[point])
      sums[target][point] = rows.sum(sums[target][point], rows.sum(of_low, of_high))
    }
  }
}

// The first digits of a fraction are in a symbol's last byte, so the outputs are in reverse.
inline fn to_planes<size, points>(products: [Row; points]) -> [Row; size] {
  var sums = copy products, planes = [[u8(0); lanes]; size]
  for point in reverse 0..points {
    stride = karatsuba.stride(point)
    if stride == 0 {
      planes[size - 1 - karatsuba.place(point)] = sums[point]
    } else {
      sums[point - stride] = rows.sum(sums[point - stride], sums[point])
      sums[point - 2 * stride] = rows.sum(sums[point - 2 * stride], sums[point])
    }
  }

  planes
}
