// Decides whether a group of targets should share tables, and which, or be made by pair calls.
//
// Shared tables take as long for a constant of 0 or 1 as for any other, while a pair of shards
// takes far less. So this estimates both ways' times for the group's own rows. It adds them up
// from the times in times.stet, which says how to fit those again.

import ./hankel
import ./horner
import ./modulus { Modulus }
import ./symbols
import ./times { ns }
import ./vectors { lanes }

// The ways to share tables, in comb.stet for short shards and hankel.stet for long ones.
internal type SharedMethod = comb | hankel

// The method that should beat pair calls, if one does. The matrix has a row for each target in the
// group, and `length` is the bytes in a shard.
internal inline fn choose(modulus: Modulus, matrix: [List<u64>], length: Size) -> SharedMethod? {
  require matrix.size <= hankel.max_targets
  claim if result is not none { matrix.size >= 2 and matrix[0].size > 0 }
  claim if result is some(:hankel) { length >= hankel.block_size(symbols.size_for(modulus.width)) }

  if matrix.size < 2 or matrix.size * matrix[0].size < min_pair_count { return none }

  // With its size known, most of an estimate is worked out as the program is built.
  match symbols.size_for(modulus.width) {
    1 => choose_sized<1>(modulus, matrix, length)
    2 => choose_sized<2>(modulus, matrix, length)
    4 => choose_sized<4>(modulus, matrix, length)
    else => choose_sized<8>(modulus, matrix, length)
  }
}

// A group with fewer pairs of a target and a source wouldn't even repay the estimate.
const min_pair_count = 8

inline fn choose_sized<size>(modulus: Modulus, matrix: [List<u64>], length: Size) -> SharedMethod? {
  require not matrix.is_empty()
  claim if result is some(:hankel) { length >= hankel.block_size(size) }

  group = Group<size> { target_count: matrix.size, source_count: matrix[0].size, length }
  if length <= hankel.block_size(size) {
    // Shards this short are taken to be in the near cache.
    if group.is_slower_by_pairs(matrix, group.comb_ns(), times.near_read_ns) { return :comb }
  } else {
    read_ns = group.read_ns()
    if group.is_slower_by_pairs(matrix, group.hankel_ns(modulus, read_ns), read_ns) {
      return :hankel
    }
  }

  none
}

// Whether pair calls would reach the limit.
inline fn Group.is_slower_by_pairs<size>(
  self,
  matrix: [List<u64>],
  limit_ns: F64,
  read_ns: F64,
) -> Bool {
  (sum_ns, product_ns) = (@sum_ns(read_ns), @product_ns(read_ns))
  var total_ns = @pair_count() * times.pair_start_ns
  for row in matrix {
    for constant in row {
      if constant == 0 { continue }

      total_ns += if constant == 1 { sum_ns } else { product_ns }
      if total_ns >= limit_ns { return true }
    }
  }

  false
}

// The shape of a group's work, for symbols of this size.
type Group<size> { target_count: Size, source_count: Size, length: Size }

inline fn Group.pair_count<size>(self) -> F64 { F64(@target_count) * F64(@source_count) }

// The vectors in a shard, for a method that works on this many at a time.
inline fn Group.vector_count<size>(self, at_once: Size) -> F64 {
  require 1 <= at_once <= 8

  F64(@length.ceil_div(lanes * at_once) * at_once)
}

// The time to read a vector, which depends on the cache that the sources fit in.
inline fn Group.read_ns<size>(self) -> F64 {
  bytes = F64(@source_count) * F64(@length)
  if bytes <= F64(times.near_cache_size) {
    times.near_read_ns
  } else if bytes <= F64(times.far_cache_size) {
    times.far_read_ns
  } else {
    times.memory_read_ns
  }
}

// One pair of shards whose constant is 1.
inline fn Group.sum_ns<size>(self, read_ns: F64) -> F64 {
  max(times.least_sum_ns, @vector_count(1) * read_ns)
}

// One pair of shards whose constant is larger.
inline fn Group.product_ns<size>(self, read_ns: F64) -> F64 {
  padding = if @length % lanes == 0 { 0.0 } else { times.padding_ns }
  one_vector = ns<size>(:horner_vector)
  if @length <= lanes { return padding + one_vector }
  if horner.is_short(size, @length) { return padding + times.two_vector_ratio * one_vector }
  padding + ns<size>(:split_fill) + @vector_count(size) * max(ns<size>(:split_vector), read_ns)
}

// It takes as long for any number of targets.
inline fn Group.comb_ns<size>(self) -> F64 {
  @vector_count(1) * (F64(@source_count) * ns<size>(:comb_source) + ns<size>(:comb_finish))
}

// Each vector takes as long as its arithmetic or its reads, whichever is slower.
inline fn Group.hankel_ns<size>(self, modulus: Modulus, read_ns: F64) -> F64 {
  (targets, sources) = (F64(@target_count), F64(@source_count))
  passes = F64(@source_count.ceil_div(hankel.max_sources))
  per_target = ns<size>(:hankel_finish) + F64(modulus.tail.count_ones()) * ns<size>(:hankel_term)
  arithmetic = @pair_count() * ns<size>(:hankel_pair) + passes * targets * per_target
  setup = passes * ns<size>(:hankel_start) + sources * ns<size>(:hankel_fill)
  setup + @vector_count(size) * max(arithmetic, (sources + targets) * read_ns)
}
