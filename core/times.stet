// The fitted times that sharing.stet adds up into its estimates. They're in nanoseconds, for one
// core of an AMD EPYC with AVX-512. Only their ratios matter, and only to speed.
//
// To fit them again, after changing a method or for another processor:
//
// 1. Time `Multiplier.combine` with an allowance of 64 KiB, by extra/timing in a program from
//    `stet build`, as speed/main.stet does. Use widths of 8, 16, 32 and 64, from 2 to 4 targets,
//    from 4 to 30 sources, and shards on both sides of `hankel.block_size`.
// 2. Time pair calls with `sharing.min_pair_count` raised so far that nothing shares. Rows of only
//    0s give the start of a pair, and rows of only 1s give the reads, if the sources fill each
//    cache in turn. Larger constants give the products.
// 3. Time comb and hankel with `Group.is_slower_by_pairs` returning true, so that every group
//    shares. Try both sparse and dense polynomials, to tell `hankel_term` from `hankel_finish`.
// 4. While the sources fit in the near cache, an estimate is a sum of these times, each multiplied
//    by a count. So fit each method and size by least squares, on the relative error.
// 5. Undo those two edits, and run `stet test --scripts`. test/speed.sh judges the new choices.

// The steps whose times depend on the bytes in a symbol, with a column for each size.
internal table Step | size_1: F64 | size_2: F64 | size_4: F64 | size_8: F64 {
  // A pair call whose constant is above 1. It multiplies one vector by horner.stet, or else fills
  // split tables and then takes a step for each vector.
  horner_vector     | 7.0         | 8.0         | 10.0        | 26.0
  split_fill        | 6.0         | 10.0        | 22.0        | 65.0
  split_vector      | 0.65        | 1.15        | 2.6         | 5.0

  // For each vector of a shard, comb takes a step for each source, and one to finish all the
  // targets.
  comb_source       | 7.5         | 8.0         | 18.0        | 33.0
  comb_finish       | 10.0        | 18.0        | 22.0        | 85.0

  // Hankel starts each pass, and fills tables for each source.
  hankel_start      | 13.0        | 34.0        | 78.0        | 200.0
  hankel_fill       | 16.0        | 12.0        | 18.0        | 49.0

  // For each vector of a shard, it takes a step for each pair of a target and a source. Each pass
  // then finishes each target, with a further step for each term of the modulus's tail.
  hankel_pair       | 0.58        | 0.85        | 1.4         | 2.2
  hankel_finish     | 0.0         | 0.4         | 0.9         | 2.7
  hankel_term       | 0.0         | 0.25        | 0.22        | 0.21
}

internal inline fn ns<size>(step: Step) -> F64 {
  match size {
    1 => step.size_1
    2 => step.size_2
    4 => step.size_4
    else => step.size_8
  }
}

// Every pair call takes this, and one whose constant is 0 takes no more.
internal const pair_start_ns = 2.0

// The least that a constant of 1 adds to that, however short the shards are.
internal const least_sum_ns = 1.0

// What a product adds if its shard ends partway through a vector.
internal const padding_ns = 4.0

// How many times as long horner.stet takes for two vectors as for one, since they share its tables.
internal const two_vector_ratio = 1.4

// The time to read a vector from each cache or from main memory, and the bytes that the caches
// hold.
internal const near_read_ns = 0.55
internal const far_read_ns = 1.2
internal const memory_read_ns = 2.7
internal const near_cache_size = 2 << 20
internal const far_cache_size = 32 << 20
