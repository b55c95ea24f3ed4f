// Combines long shards by split tables, with fewer lookups than a table for each nibble and byte.
//
// It works on the products' fractions, where a constant is a Hankel matrix of blocks that each map
// a byte to a byte. Karatsuba's method then takes 27 blocks instead of 64 for symbols of 8 bytes.
// The extra sums, and the change from fractions, are done once for each shard and not for each
// pair.

part proofs/hankel_tables, proofs/hankel_sums

import ./fractions { Reciprocal }
import ./karatsuba { entry_mask, entry_sum, factor, gain, gathered, input, kept_byte }
import ./laws/aligned as alignment
import ./laws/digits { digit, eight_digits, quotient }
import ./laws/ring
import ./laws/stripes { are_combined, shapes_agree }
import ./laws/words
import ./model {
  byte_in, combination, combined_byte, is_element, low_bits, picked, product, raised, symbol_at,
  symbol_bytes,
}
import ./modulus { Modulus }
import ./symbols { Mode, SymbolSize }
import ./vectors { Vector, lanes }
import ./word { Word }

// The most that one pass takes. Any more sources, and the tables would leave the fastest cache.
internal const max_targets = 4
internal const max_sources = 12

// For each source, point, nibble of a byte and target in turn, 16 entries.
type Tables<points> = [u8; max_sources * points * 2 * lanes]

// For each source and target in turn, a constant with its bits at the top of the word.
type Constants = [u64; max_sources * max_targets]

// The size of a Tables, which lives on the stack for one call.
internal fn bytes_for(size: SymbolSize) -> Size { max_sources * points_for(size) * 2 * lanes }

table points_for(size: SymbolSize) -> Size {
  1    => 1
  2    => 3
  4    => 9
  else => 27
}

// The shortest shard that this can take, which has one symbol for each lane.
internal fn block_size(size: SymbolSize) -> Size { lanes * size }

internal fn combine(
  modulus: Modulus,
  reciprocal: Reciprocal,
  matrix: [List<u64>],
  sources: [[u8]],
  edit targets: [List<u8>],
) {
  require 2 <= targets.size <= max_targets, matrix.size == targets.size, not sources.is_empty()
  require targets[0].size >= block_size(symbols.size_for(modulus.width))
  proved require shapes_agree(modulus, matrix, sources, targets, targets[0].size),
    reciprocal.is_of(modulus)
  claim are_combined(modulus, matrix, sources, targets, (old targets)[0].size)

  match symbols.size_for(modulus.width) {
    1 => combine_sized<u8, 1, 1>(modulus, reciprocal, matrix, sources, edit targets)
    2 => combine_sized<u16, 2, 3>(modulus, reciprocal, matrix, sources, edit targets)
    4 => combine_sized<u32, 4, 9>(modulus, reciprocal, matrix, sources, edit targets)
    else => combine_sized<u64, 8, 27>(modulus, reciprocal, matrix, sources, edit targets)
  }
}

fn combine_sized<T: Word, size, points>(
  modulus: Modulus,
  reciprocal: Reciprocal,
  matrix: [List<u64>],
  sources: [[u8]],
  edit targets: [List<u8>],
) {
  require 2 <= targets.size <= max_targets, matrix.size == targets.size
  require points == points_for(size), targets[0].size >= lanes * size
  spec length = (old targets)[0].size
  proved require size == symbol_bytes(modulus.width), reciprocal.is_of(modulus)
  proved require shapes_agree(modulus, matrix, sources, targets, length), sources.size > 0
  claim are_combined(modulus, matrix, sources, targets, length)

  // The first lines of each source can be on their way while the tables are built.
  for source in sources {
    for at in 0..prefetch_distance by lanes { source.prefetch(at) }
  }

  var tables = [u8(0); max_sources * points * 2 * lanes]
  for start in 0..sources.size by max_sources {
    // The first pass overwrites the targets, and each later one adds its sources to them.
    invariant start == 0 or are_summed(modulus, matrix, sources, targets, min(start, sources.size))

    count = min(max_sources, sources.size - start)
    aligned = aligned_constants(modulus, matrix, start, count)
    fill<T, size, points>(edit tables, modulus, reciprocal, aligned, count)
    mode: Mode = if start == 0 { :overwrite } else { :accumulate }
    pass = sources[start..start + count]
    spec before = targets

    // The sums only stay in registers if their number is a constant.
    match targets.size {
      2 => run<T, size, points, 2>(tables, proof_only(aligned), modulus, mode, pass, edit targets)
      3 => run<T, size, points, 3>(tables, proof_only(aligned), modulus, mode, pass, edit targets)
      _ => run<T, size, points, 4>(tables, proof_only(aligned), modulus, mode, pass, edit targets)
    }

    proof pass_is_added(modulus, matrix, sources, aligned, start, count, mode, before, targets)
  }

  proof all_are_summed(modulus, matrix, sources, targets)
}

// The constants of `count` sources from `start`.
inline fn aligned_constants(
  modulus: Modulus,
  matrix: [List<u64>],
  start: Size,
  count: Size,
) -> Constants {
  require matrix.size <= max_targets, count <= max_sources
  proved require every row in matrix {
    start + count <= row.size and stripes.are_elements(modulus, row)
  }

  claim are_aligned(modulus, result)
  claim every target in 0..matrix.size {
    every source in 0..count {
      constant_at(modulus, result, source, target) == matrix[target][start + source]
    }
  }

  var aligned = [u64(0); max_sources * max_targets]
  for target, row in matrix {
    for source, constant in row[start..start + count] {
      invariant every done in 0..target {
        every other in 0..count {
          constant_at(modulus, aligned, other, done) == matrix[done][start + other]
        }
      }

      invariant every done in 0..source {
        constant_at(modulus, aligned, done, target) == row[start + done]
      }

      proof alignment.moving_keeps_bits(modulus.width, 64, constant)
      aligned[max_targets * source + target] = constant << modulus.spare()
    }
  }

  aligned
}

// Far enough ahead to hide the wait for main memory, with a dozen sources on the way at once.
const prefetch_distance = 512

// A vector holds one table for each target, so all four are built at once.
simd fn fill<T: Word, size, points>(
  edit tables: Tables<points>,
  modulus: Modulus,
  reciprocal: Reciprocal,
  aligned: Constants,
  count: Size,
) {
  require count <= max_sources
  proved require tables.size == bytes_for(size), size == symbol_bytes(modulus.width)
  proved require reciprocal.is_of(modulus), are_aligned(modulus, aligned)
  claim are_tables<size, points>(modulus, aligned, count, tables)

  bytes = fractions.of_elements<size, max_sources * max_targets>(reciprocal, aligned)
  for source in 0..count {
    for nibble in 0..2 {
      [vector] = vectors.load<1>(bytes, lanes * source)
      proof vector_has_digits<size>(modulus, reciprocal, aligned, bytes, source, vector)
      blocks = block_tables<size>(
        proof_only(modulus),
        proof_only(of_source(modulus, aligned, source)),
        vector,
        nibble,
      )
      var merged = [[u8(0); lanes]; points]
      for point in 0..points {
        invariant every left in point..points {
          every lane in 0..lanes { merged[left][lane] == 0 }
        }

        spec constants = of_source(modulus, aligned, source)
        for block in 0..2 * size - 1 {
          spec before = merged[point]
          if karatsuba.has_entry(size, point, block) {
            merged[point] = vectors.sum(merged[point], blocks[block])
          }

          proof block_is_merged<size>(
            modulus,
            constants,
            nibble,
            point,
            block,
            blocks[block],
            before,
            merged[point],
          )
        }

        // A single byte's table can give the element itself.
        spec summed = merged[point]
        if size == 1 {
          merged[point] = fractions.to_elements<T, 1>(modulus, [merged[point]])[0]
        }

        proof vector_is_finished<size>(modulus, constants, nibble, point, summed, merged[point])
        spec unfilled = tables
        vectors.store<1>(edit tables, table_start<points>(source, point, nibble), [merged[point]])
        proof vector_is_stored<size, points>(
          modulus,
          aligned,
          source,
          nibble,
          point,
          merged[point],
          unfilled,
          tables,
        )
      }
    }
  }
}

inline fn table_start<points>(source: Int, point: Int, nibble: Int) -> Int {
  lanes * (2 * (points * source + point) + nibble)
}

// The tables of the Hankel matrix's blocks, for one nibble. Block b maps bit j of a byte to the
// eight digits that start at digit 8 b + j.
inline fn block_tables<size>(
  modulus: ProofOnly<Modulus>,
  constants: ProofOnly<[u64; max_targets]>,
  vector: Vector,
  nibble: Int,
) -> [Vector; 2 * size - 1] {
  require 0 <= nibble < 2
  proved require has_digits<size>(modulus, constants, vector, 0, 2 * size)
  claim every block in 0..2 * size - 1 {
    is_block(modulus, constants, nibble, block, 4, result[block], 0, lanes)
  }

  var following = [u8(0); lanes]
  for lane in 0..lanes { following[lane] = vector[(lane & 48) + (lane + 15) % 16] }

  var blocks = [[u8(0); lanes]; 2 * size - 1], shifted = [[u8(0); lanes]; 4]
  for bit in 0..4 {
    invariant every done in 0..bit {
      has_digits<size>(modulus, constants, shifted[done], 4 * nibble + done, 2 * size - 1)
    }

    shift = 4 * nibble + bit
    shifted[bit] = shifted_up(vector, following, shift)
    proof digits_are_shifted<size>(modulus, constants, vector, following, shift, shifted[bit])
  }

  for block in 0..2 * size - 1 {
    var sum = [u8(0); lanes]
    for bit in 0..4 {
      invariant is_block(modulus, constants, nibble, block, bit, sum, 0, lanes)

      for lane in 0..lanes {
        invariant is_block(modulus, constants, nibble, block, bit + 1, sum, 0, lane)

        part = shifted[bit][(lane & 48) + 15 - block]
        proof block_grows<size>(modulus, constants, nibble, block, bit, lane, shifted[bit])
        sum[lane] ^= if (lane >> bit) & 1 == 1 { part } else { 0 }
      }
    }

    blocks[block] = sum
  }

  blocks
}

// Each byte takes its new low bits from the top of the one that follows it.
inline fn shifted_up(vector: Vector, following: Vector, shift: Int) -> Vector {
  require 0 <= shift < 8
  claim every lane in 0..lanes {
    result[lane] == (vector[lane] <<% shift) | (following[lane] >> 1 >> (7 - shift))
  }

  var shifted = [u8(0); lanes]
  for lane in 0..lanes {
    shifted[lane] = (vector[lane] <<% shift) | (following[lane] >> 1 >> (7 - shift))
  }

  shifted
}

simd fn run<T: Word, size, points, target_count>(
  tables: Tables<points>,
  aligned: ProofOnly<Constants>,
  modulus: Modulus,
  mode: Mode,
  sources: [[u8]],
  edit targets: [List<u8>],
) {
  require sources.size <= max_sources, targets.size == target_count, targets[0].size >= lanes * size
  spec whole = (old targets)[0].size
  proved require size == symbol_bytes(modulus.width), points == points_for(size)
  proved require are_aligned(modulus, aligned),
    are_tables<size, points>(modulus, aligned, sources.size, tables)
  proved require whole % size == 0, every source in sources { source.size == whole }
  proved require every target in targets { target.size == whole }
  claim every target in 0..targets.size {
    is_done_to(
      modulus,
      aligned,
      target,
      mode,
      sources,
      (old targets)[target],
      targets[target],
      whole,
    )
  }

  length = targets[0].size
  for start in 0..length by lanes * size {
    // The last block overlaps the one before it, so as to end where the shards do.
    at = Size(min(start, length - lanes * size))
    var sums = [[[u8(0); lanes]; points]; target_count]
    prove every target in 0..target_count {
      has_sums<size, points>(modulus, aligned, target, sources, at, 0, sums[target])
    } by {
      no_sources_add_up<size, points>(modulus, aligned, target, sources, at, sums[target])
    }

    for index, source in sources {
      invariant every target in 0..target_count {
        has_sums<size, points>(modulus, aligned, target, sources, at, index, sums[target])
      }

      for slot in 0..size { source.prefetch(at + lanes * slot + prefetch_distance) }
      spec before = sums
      block = vectors.load<size>(source, at)
      add_products<size, points, target_count>(edit sums, tables, index, block)
      prove every target in 0..target_count {
        has_sums<size, points>(modulus, aligned, target, sources, at, index + 1, sums[target])
      } by {
        source_is_added<size, points>(
          modulus,
          aligned,
          tables,
          target,
          sources,
          at,
          index,
          block,
          before[target],
          sums[target],
        )
      }
    }

    for target in 0..target_count {
      invariant every index in 0..targets.size {
        is_done_to(
          modulus,
          aligned,
          index,
          mode,
          sources,
          (old targets)[index],
          targets[index],
          if index < target { at + lanes * size } else { start },
        )
      }

      planes = gather_planes<size, points>(sums[target])
      var block = vectors.from_planes<size>(planes)
      spec first_digits = block
      if size > 1 { block = fractions.to_elements<T, size>(modulus, block) }
      spec answer = block
      proof block_is_combined<size, points>(
        modulus,
        aligned,
        target,
        sources,
        at,
        sums[target],
        planes,
        first_digits,
        answer,
      )
      if mode is :accumulate {
        block = vectors.sums<size>(
          vectors.zeroed_before<size>(start - at, block),
          vectors.load<size>(targets[target], at),
        )
      }

      spec shard = targets[target]
      vectors.store<size>(edit targets[target], at, block)
      proof block_is_done<size>(
        modulus,
        aligned,
        target,
        mode,
        sources,
        (old targets)[target],
        shard,
        targets[target],
        start,
        at,
        answer,
        block,
      )
    }
  }
}

inline fn add_products<size, points, target_count>(
  edit sums: [[Vector; points]; target_count],
  tables: Tables<points>,
  source: Size,
  block: [Vector; size],
) {
  require source < max_sources
  claim every target in 0..target_count {
    has_looked_up<size, points>(tables, source, target, block, (old sums)[target], sums[target])
  }

  planes = vectors.to_planes<size>(block)
  var low = [[u8(0); lanes]; points], high = [[u8(0); lanes]; points]
  for point in 0..points {
    invariant every done in 0..point { are_nibbles<size>(planes, done, low[done], high[done]) }

    stride = karatsuba.stride(point)
    if stride == 0 {
      low[point] = vectors.low_nibbles(planes[karatsuba.place(point)])
      high[point] = vectors.high_nibbles(planes[karatsuba.place(point)])
    } else {
      low[point] = vectors.sum(low[point - stride], low[point - 2 * stride])
      high[point] = vectors.sum(high[point - stride], high[point - 2 * stride])
    }

    proof nibbles_follow_stride<size, points>(planes, point, low, high)
    for target in 0..target_count {
      invariant every other in 0..target_count {
        have_gained<size, points>(
          tables,
          source,
          other,
          planes,
          if other < target { point + 1 } else { point },
          (old sums)[other],
          sums[other],
        )
      }

      of_low =
        vectors.look_up(tables, table_start<points>(source, point, 0) + 16 * target, low[point])
      of_high =
        vectors.look_up(tables, table_start<points>(source, point, 1) + 16 * target, high[point])
      spec before = sums[target]
      sums[target][point] = vectors.sum(sums[target][point], vectors.sum(of_low, of_high))
      proof point_has_gained<size, points>(
        tables,
        source,
        target,
        planes,
        point,
        low[point],
        high[point],
        of_low,
        of_high,
        (old sums)[target],
        before,
        sums[target],
      )
    }
  }

  prove every target in 0..target_count {
    has_looked_up<size, points>(tables, source, target, block, (old sums)[target], sums[target])
  } by {
    all_have_gained<size, points>(
      tables,
      source,
      target,
      planes,
      block,
      (old sums)[target],
      sums[target],
    )
  }
}

// Adds up the points' products into a plane for each of Karatsuba's outputs. The first digits of a
// fraction are in a symbol's last byte, so the outputs are in reverse.
inline fn gather_planes<size, points>(products: [Vector; points]) -> [Vector; size] {
  claim every output in 0..size {
    every lane in 0..lanes {
      result[size - 1 - output][lane] == gathered(across<points>(products, lane), 0, size, output)
    }
  }

  var sums = copy products, planes = [[u8(0); lanes]; size]
  prove every point in 0..points {
    every lane in 0..lanes {
      sums[point][lane] == karatsuba.flow(across<points>(products, lane), point, points)
    }
  }

  for point in reverse 0..points {
    invariant every done in point..points {
      karatsuba.stride(done) > 0
        or has_flowed<points>(products, done, 0, planes[size - 1 - karatsuba.place(done)])
    }

    stride = karatsuba.stride(point)
    spec before = sums
    if stride == 0 {
      planes[size - 1 - karatsuba.place(point)] = sums[point]
    } else {
      sums[point - stride] = vectors.sum(sums[point - stride], sums[point])
      sums[point - 2 * stride] = vectors.sum(sums[point - 2 * stride], sums[point])
    }

    proof point_has_flowed<points>(products, point, before, sums)
  }

  prove every output in 0..size {
    every lane in 0..lanes {
      planes[size - 1 - output][lane] == gathered(across<points>(products, lane), 0, size, output)
    }
  } by {
    karatsuba.flow_is_gathered<size>(across<points>(products, lane), output)
  }

  planes
}
