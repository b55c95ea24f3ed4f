// Decides whether a group of targets should share tables, and which, or be made by pair calls.
//
// Shared tables take as long for a constant of 0 or 1 as for any other, while a pair of shards
// takes far less. So this estimates both ways' times for the group's own rows. The times are in
// nanoseconds, as fitted to stripes on a processor with AVX-512, and speed/main.stet checks the
// choices. Only their ratios matter, and only to speed.

import ./hankel
import ./horner
import ./modulus { Modulus }
import ./vectors { lanes }
import ./symbols

// The ways to share tables, in comb.stet for short shards and hankel.stet for long ones.
internal type SharedMethod = comb | hankel

// The method that should beat pair calls, if one does. The matrix has a row for each target in the
// group, and `length` is the bytes in a shard.
internal inline fn choose(modulus: Modulus, matrix: [List<u64>], length: Size) -> SharedMethod? {
  require matrix.size <= hankel.max_targets
  claim if result is not none { matrix.size >= 2 and matrix[0].size > 0 }
  claim if result is some(:hankel) { length >= hankel.block_size(symbols.size_for(modulus.width)) }

  if matrix.size < 2 or matrix.size * matrix[0].size < min_pair_count { return none }

  // With its size known, most of an estimate is worked out as the program is built.
  match symbols.size_for(modulus.width) {
    1 => choose_sized<1>(modulus, matrix, length)
    2 => choose_sized<2>(modulus, matrix, length)
    4 => choose_sized<4>(modulus, matrix, length)
    else => choose_sized<8>(modulus, matrix, length)
  }
}

// A group with fewer pairs of a target and a source wouldn't even repay the estimate.
const min_pair_count = 8

inline fn choose_sized<size>(modulus: Modulus, matrix: [List<u64>], length: Size) -> SharedMethod? {
  require not matrix.is_empty()
  claim if result is some(:hankel) { length >= hankel.block_size(size) }

  group = Group<size> { target_count: matrix.size, source_count: matrix[0].size, length }
  if length <= hankel.block_size(size) {
    if group.is_slower_by_pairs(matrix, group.comb_ns(), nearest_read_ns) { return :comb }
  } else {
    read_ns = group.read_ns()
    if group.is_slower_by_pairs(matrix, group.hankel_ns(modulus, read_ns), read_ns) {
      return :hankel
    }
  }

  none
}

// Whether working a pair of shards at a time would reach the limit.
inline fn Group.is_slower_by_pairs<size>(
  self,
  matrix: [List<u64>],
  limit_ns: F64,
  read_ns: F64,
) -> Bool {
  (sum_ns, product_ns) = (@sum_ns(read_ns), @product_ns(read_ns))
  var total_ns = @pair_count() * ns_to_start_pair
  for row in matrix {
    for constant in row {
      if constant == 0 { continue }

      total_ns += if constant == 1 { sum_ns } else { product_ns }
      if total_ns >= limit_ns { return true }
    }
  }

  false
}

// That's all that a constant of 0 takes.
const ns_to_start_pair = 2.0

// The time to read a vector from the nearest caches, which is where short shards are.
const nearest_read_ns = 0.55

// The shape of a group's work, for symbols of this size.
type Group<size> { target_count: Size, source_count: Size, length: Size }

inline fn Group.pair_count<size>(self) -> F64 { F64(@target_count) * F64(@source_count) }

// The vectors in a shard, for a method that works on this many at a time.
inline fn Group.vector_count<size>(self, at_once: Size) -> F64 {
  require 1 <= at_once <= 8

  F64(@length.ceil_div(lanes * at_once) * at_once)
}

// The time to read a vector, which depends on the cache that the sources fit in.
inline fn Group.read_ns<size>(self) -> F64 {
  bytes = F64(@source_count) * F64(@length)
  if bytes <= F64(2 << 20) { nearest_read_ns } else if bytes <= F64(32 << 20) { 1.2 } else { 2.7 }
}

// One pair of shards whose constant is 1.
inline fn Group.sum_ns<size>(self, read_ns: F64) -> F64 { max(1.0, @vector_count(1) * read_ns) }

// One pair of shards whose constant is larger.
inline fn Group.product_ns<size>(self, read_ns: F64) -> F64 {
  (for_short, to_fill, per_vector) = match size {
    1 => (7.0, 6.0, 0.65)
    2 => (8.0, 10.0, 1.15)
    4 => (10.0, 22.0, 2.6)
    else => (26.0, 65.0, 5.0)
  }

  to_pad = if @length % lanes == 0 { 0.0 } else { 4.0 }
  if @length <= lanes { return to_pad + for_short }
  if horner.is_short(size, @length) { return to_pad + 1.4 * for_short }
  to_pad + to_fill + @vector_count(size) * max(per_vector, read_ns)
}

// It takes as long for any number of targets.
inline fn Group.comb_ns<size>(self) -> F64 {
  (per_source, to_finish) = match size {
    1 => (7.5, 10.0)
    2 => (8.0, 18.0)
    4 => (18.0, 22.0)
    else => (33.0, 85.0)
  }

  @vector_count(1) * (F64(@source_count) * per_source + to_finish)
}

// Each pass finishes each vector of each target, with a step for each of the modulus's terms.
inline fn Group.hankel_ns<size>(self, modulus: Modulus, read_ns: F64) -> F64 {
  (to_start, to_fill, per_pair, to_finish, per_term) = match size {
    1 => (13.0, 16.0, 0.58, 0.0, 0.0)
    2 => (34.0, 12.0, 0.85, 0.4, 0.25)
    4 => (78.0, 18.0, 1.4, 0.9, 0.22)
    else => (200.0, 49.0, 2.2, 2.7, 0.21)
  }

  (targets, sources) = (F64(@target_count), F64(@source_count))
  passes = F64(@source_count.ceil_div(hankel.max_sources))
  finishing = passes * targets * (to_finish + F64(modulus.tail.count_ones()) * per_term)
  per_vector = max(@pair_count() * per_pair + finishing, (sources + targets) * read_ns)
  passes * to_start + sources * to_fill + @vector_count(size) * per_vector
}
