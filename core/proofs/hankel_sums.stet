// How the tables' entries add up to the targets.

part of hankel

spec fn of_target(modulus: Modulus, aligned: Constants, target: Int) -> [u64] {
  opaque

  require 0 <= target < max_targets
  claim result.size == max_sources
  claim every source in 0..max_sources {
    result[source] == constant_at(modulus, aligned, source, target)
  }

  claim every source in 0..max_sources { is_element(modulus.width, result[source]) } by {
    constant_is_element(modulus, aligned, source, target)
  }

  range_list(0, max_sources).map(source => constant_at(modulus, aligned, source, target))
}

// One lane of each point's vector.
spec fn across<points>(products: [Vector; points], lane: Int) -> [u8] {
  opaque

  require 0 <= lane < lanes
  claim result.size == points, every point in 0..points { result[point] == products[point][lane] }

  products.map(vector => vector[lane])
}

// What the tables give for one point of a symbol.
spec fn looked_up<size, points>(
  tables: Tables<points>,
  source: Int,
  target: Int,
  point: Int,
  symbol: u64,
) -> u8 {
  opaque

  require 0 <= source < max_sources,
    0 <= target < max_targets,
    0 <= point < points,
    size is 1 | 2 | 4 | 8

  (start, byte) =
    (lanes * 2 * (points * source + point) + 16 * target, u8.wrap(input(symbol, size, point)))
  tables[start + (byte & 15)] ^ tables[start + lanes + (byte >> 4)]
}

spec fn are_nibbles<size>(planes: [Vector; size], point: Int, low: Vector, high: Vector) -> Bool {
  size is 1 | 2 | 4 | 8 and every lane in 0..lanes {
    byte = u8.wrap(input(vectors.symbol_across<size>(planes, lane), size, point))
    low[lane] == byte & 15 and high[lane] == byte >> 4
  }
}

proof fn nibbles_follow_stride<size, points>(
  planes: [Vector; size],
  point: Int,
  low: [Vector; points],
  high: [Vector; points],
) {
  spec (step, place) = (karatsuba.stride(point), karatsuba.place(point))

  require size is 1 | 2 | 4 | 8, 0 <= point < points, points == karatsuba.point_count(size)
  require 0 <= 2 * step <= point, step > 0 or 0 <= place < size
  require every done in 0..point { are_nibbles<size>(planes, done, low[done], high[done]) }
  require every lane in 0..lanes {
    if step == 0 {
      low[point][lane] == planes[place][lane] & 15 and high[point][lane] == planes[place][lane] >> 4
    } else {
      low[point][lane] == low[point - step][lane] ^ low[point - 2 * step][lane]
        and high[point][lane] == high[point - step][lane] ^ high[point - 2 * step][lane]
    }
  }

  claim are_nibbles<size>(planes, point, low[point], high[point])

  prove every lane in 0..lanes {
    byte = u8.wrap(input(vectors.symbol_across<size>(planes, lane), size, point))
    low[point][lane] == byte & 15 and high[point][lane] == byte >> 4
  } by {
    symbol = vectors.symbol_across<size>(planes, lane)
    karatsuba.input_follows_stride<size>(symbol, point)
    nibbles_of_sum(input(symbol, size, point - step), input(symbol, size, point - 2 * step))
  }
}

proof fn nibbles_of_sum(a: u64, b: u64) {
  claim u8.wrap(a ^ b) & 15 == (u8.wrap(a) & 15) ^ (u8.wrap(b) & 15) by bits
  claim u8.wrap(a ^ b) >> 4 == (u8.wrap(a) >> 4) ^ (u8.wrap(b) >> 4) by bits
}

// Whether the first `count` points have gained what the tables give, and the rest are as they were.
spec fn have_gained<size, points>(
  tables: Tables<points>,
  source: Int,
  target: Int,
  planes: [Vector; size],
  count: Int,
  before: [Vector; points],
  after: [Vector; points],
) -> Bool {
  require 0 <= source < max_sources, 0 <= target < max_targets, size is 1 | 2 | 4 | 8

  every point in 0..points {
    every lane in 0..lanes {
      after[point][lane]
        == if point < count {
          before[point][lane] ^ looked_up<size, points>(
            tables,
            source,
            target,
            point,
            vectors.symbol_across<size>(planes, lane),
          )
        } else {
          before[point][lane]
        }
    }
  }
}

proof fn point_has_gained<size, points>(
  tables: Tables<points>,
  source: Int,
  target: Int,
  planes: [Vector; size],
  point: Int,
  low: Vector,
  high: Vector,
  of_low: Vector,
  of_high: Vector,
  original: [Vector; points],
  before: [Vector; points],
  after: [Vector; points],
) {
  spec start = lanes * 2 * (points * source + point) + 16 * target

  require 0 <= source < max_sources, 0 <= target < max_targets, 0 <= point < points
  require are_nibbles<size>(planes, point, low, high)
  require every lane in 0..lanes {
    if low[lane] < 16 { of_low[lane] == tables[start + low[lane]] }
  }

  require every lane in 0..lanes {
    if high[lane] < 16 { of_high[lane] == tables[start + lanes + high[lane]] }
  }

  require have_gained<size, points>(tables, source, target, planes, point, original, before)
  require every other in 0..points { other == point or after[other] == before[other] }
  require every lane in 0..lanes {
    after[point][lane] == before[point][lane] ^ (of_low[lane] ^ of_high[lane])
  }

  claim have_gained<size, points>(tables, source, target, planes, point + 1, original, after)
}

spec fn has_looked_up<size, points>(
  tables: Tables<points>,
  source: Int,
  target: Int,
  block: [Vector; size],
  before: [Vector; points],
  after: [Vector; points],
) -> Bool {
  opaque

  require 0 <= source < max_sources, 0 <= target < max_targets, size is 1 | 2 | 4 | 8

  every slot in 0..size {
    every at in 0..lanes {
      every point in 0..points {
        lane = vectors.plane_lane<size>(slot, at)
        after[point][lane]
          == before[point][lane] ^ looked_up<size, points>(
            tables,
            source,
            target,
            point,
            symbol_at(block[slot], size, at / size),
          )
      }
    }
  }
}

proof fn all_have_gained<size, points>(
  tables: Tables<points>,
  source: Int,
  target: Int,
  planes: [Vector; size],
  block: [Vector; size],
  before: [Vector; points],
  after: [Vector; points],
) {
  require 0 <= source < max_sources, 0 <= target < max_targets, size is 1 | 2 | 4 | 8
  require vectors.are_planes<size>(planes, block),
    have_gained<size, points>(tables, source, target, planes, points, before, after)
  claim has_looked_up<size, points>(tables, source, target, block, before, after)

  prove every slot in 0..size {
    every at in 0..lanes {
      vectors.symbol_across<size>(planes, vectors.plane_lane<size>(slot, at))
        == symbol_at(block[slot], size, at / size)
    }
  } by {
    vectors.planes_have_symbol<size>(planes, block, slot, at)
  }
}

proof fn look_up_is_gain<size, points>(
  modulus: Modulus,
  aligned: Constants,
  tables: Tables<points>,
  count: Int,
  source: Int,
  target: Int,
  point: Int,
  symbol: u64,
) {
  require size is 1 | 2 | 4 | 8,
    are_tables<size, points>(modulus, aligned, count, tables),
    is_element(8 * size, symbol)
  require 0 <= source < count <= max_sources, 0 <= target < max_targets, 0 <= point < points
  claim looked_up<size, points>(tables, source, target, point, symbol)
    == gain(modulus, constant_at(modulus, aligned, source, target), symbol, size, point)

  (constant, taken) = (constant_at(modulus, aligned, source, target), input(symbol, size, point))
  (low, high) = (u8.wrap(taken) & 15, u8.wrap(taken) >> 4)
  karatsuba.input_is_byte(symbol, size, point)
  entry_is_found<size, points>(modulus, aligned, tables, count, source, target, point, 0, low)
  entry_is_found<size, points>(modulus, aligned, tables, count, source, target, point, 1, high)
  (of_low, of_high) =
    (product(modulus, constant, low), raised(modulus, product(modulus, constant, high), 4))
  ring.product_splits(modulus, constant, taken, 4)
  karatsuba.factor_of_sum(modulus, of_high, of_low, size, point)
  karatsuba.kept_byte_of_sum(
    modulus,
    factor(modulus, of_high, size, point),
    factor(modulus, of_low, size, point),
  )
}

proof fn entry_is_found<size, points>(
  modulus: Modulus,
  aligned: Constants,
  tables: Tables<points>,
  count: Int,
  source: Int,
  target: Int,
  point: Int,
  nibble: Int,
  value: u8,
) {
  require size is 1 | 2 | 4 | 8, are_tables<size, points>(modulus, aligned, count, tables)
  require 0 <= source < count <= max_sources,
    0 <= target < max_targets,
    0 <= point < points,
    0 <= nibble < 2,
    value < 16

  spec multiple = raised(
    modulus,
    product(modulus, constant_at(modulus, aligned, source, target), value),
    4 * nibble,
  )
  claim tables[lanes * (2 * (points * source + point) + nibble) + 16 * target + value]
    == kept_byte(modulus, factor(modulus, multiple, size, point))

  (constants, lane, vector) = (
    of_source(modulus, aligned, source),
    16 * target + value,
    table_vector<points>(tables, source, point, nibble),
  )
  prove is_table_vector<size>(modulus, constants, nibble, point, vector)
  prove lane / 16 == target and lane % 16 == value
}

// The combination of the first `count` sources, at the symbol that has this byte of a block.
spec fn sum_at<size>(
  modulus: Modulus,
  aligned: Constants,
  target: Int,
  sources: [[u8]],
  start: Int,
  count: Int,
  slot: Int,
  at: Int,
) -> u64 {
  require 0 <= target < max_targets, 0 <= count <= min(sources.size, max_sources)

  combination(
    modulus,
    of_target(modulus, aligned, target),
    sources,
    (start + lanes * slot + at) / size,
    count,
  )
}

// Whether the points' sums make up the combination of the first `count` sources.
spec fn has_sums<size, points>(
  modulus: Modulus,
  aligned: Constants,
  target: Int,
  sources: [[u8]],
  start: Int,
  count: Int,
  sums: [Vector; points],
) -> Bool {
  opaque

  require 0 <= target < max_targets,
    0 <= count <= min(sources.size, max_sources),
    size is 1 | 2 | 4 | 8

  every slot in 0..size {
    every at in 0..lanes {
      every output in 0..size {
        gathered(across<points>(sums, vectors.plane_lane<size>(slot, at)), 0, size, output)
          == kept_byte(
            modulus,
            raised(
              modulus,
              sum_at<size>(modulus, aligned, target, sources, start, count, slot, at),
              8 * output,
            ),
          )
      }
    }
  }
}

proof fn no_sources_add_up<size, points>(
  modulus: Modulus,
  aligned: Constants,
  target: Int,
  sources: [[u8]],
  start: Int,
  sums: [Vector; points],
) {
  require 0 <= target < max_targets, size is 1 | 2 | 4 | 8
  require every point in 0..points {
    every lane in 0..lanes { sums[point][lane] == 0 }
  }

  claim has_sums<size, points>(modulus, aligned, target, sources, start, 0, sums)

  karatsuba.kept_byte_of_sum(modulus, 0, 0)
}

proof fn source_is_added<size, points>(
  modulus: Modulus,
  aligned: Constants,
  tables: Tables<points>,
  target: Int,
  sources: [[u8]],
  start: Int,
  index: Int,
  block: [Vector; size],
  before: [Vector; points],
  after: [Vector; points],
) {
  require size == symbol_bytes(modulus.width),
    points == karatsuba.point_count(size),
    start % size == 0
  require 0 <= target < max_targets, 0 <= index < sources.size <= max_sources
  require are_tables<size, points>(modulus, aligned, sources.size, tables),
    vectors.are_from<size>(block, sources[index], start)
  require has_looked_up<size, points>(tables, index, target, block, before, after)
  require has_sums<size, points>(modulus, aligned, target, sources, start, index, before)
  claim has_sums<size, points>(modulus, aligned, target, sources, start, index + 1, after)

  constant = constant_at(modulus, aligned, index, target)
  prove every slot in 0..size {
    every at in 0..lanes {
      every output in 0..size {
        gathered(across<points>(after, vectors.plane_lane<size>(slot, at)), 0, size, output)
          == kept_byte(
            modulus,
            raised(
              modulus,
              sum_at<size>(modulus, aligned, target, sources, start, index + 1, slot, at),
              8 * output,
            ),
          )
      }
    }
  } by {
    (lane, symbol) = (vectors.plane_lane<size>(slot, at), symbol_at(block[slot], size, at / size))
    (sum, added) = (
      sum_at<size>(modulus, aligned, target, sources, start, index, slot, at),
      product(modulus, constant, symbol),
    )
    symbols.piece_has_symbol(size, sources[index], start + lanes * slot, block[slot], at)
    prove every point in 0..points {
      across<points>(after, lane)[point]
        == across<points>(before, lane)[point] ^ gain(modulus, constant, symbol, size, point)
    } by {
      look_up_is_gain<size, points>(
        modulus, aligned, tables, sources.size, index, target, point, symbol,
      )
    }

    karatsuba.outputs_gain_product(
      modulus,
      constant,
      symbol,
      across<points>(before, lane),
      across<points>(after, lane),
      0,
      size,
      output,
    )
    ring.raised_sum(modulus, sum, added, 8 * output)
    karatsuba.kept_byte_of_sum(
      modulus,
      raised(modulus, sum, 8 * output),
      raised(modulus, added, 8 * output),
    )
  }
}

spec fn has_flowed<points>(
  products: [Vector; points],
  point: Int,
  from: Int,
  vector: Vector,
) -> Bool {
  every lane in 0..lanes {
    vector[lane] == karatsuba.flow(across<points>(products, lane), point, from)
  }
}

proof fn point_has_flowed<points>(
  products: [Vector; points],
  point: Int,
  before: [Vector; points],
  after: [Vector; points],
) {
  spec step = karatsuba.stride(point)

  require 0 <= point < points <= 27
  require every left in 0..=point { has_flowed<points>(products, left, point + 1, before[left]) }
  require every left in 0..point {
    every lane in 0..lanes {
      after[left][lane]
        == if left == point - step or left == point - 2 * step {
          before[left][lane] ^ before[point][lane]
        } else {
          before[left][lane]
        }
    }
  }

  claim every left in 0..point { has_flowed<points>(products, left, point, after[left]) }
  claim has_flowed<points>(products, point, 0, before[point])

  prove every lane in 0..lanes {
    before[point][lane] == karatsuba.flow(across<points>(products, lane), point, 0)
  } by {
    karatsuba.flow_ends(across<points>(products, lane), point)
  }

  prove every left in 0..point {
    every lane in 0..lanes {
      after[left][lane] == karatsuba.flow(across<points>(products, lane), left, point)
    }
  } by {
    karatsuba.flow_grows(across<points>(products, lane), left, point)
  }
}

spec fn is_answer<size>(
  modulus: Modulus,
  aligned: Constants,
  target: Int,
  sources: [[u8]],
  start: Int,
  block: [Vector; size],
) -> Bool {
  require 0 <= target < max_targets, sources.size <= max_sources

  every slot in 0..size {
    every at in 0..lanes {
      block[slot][at] == combined_byte(
        modulus,
        of_target(modulus, aligned, target),
        sources,
        start + lanes * slot + at,
      )
    }
  }
}

proof fn block_is_combined<size, points>(
  modulus: Modulus,
  aligned: Constants,
  target: Int,
  sources: [[u8]],
  start: Int,
  sums: [Vector; points],
  planes: [Vector; size],
  first_digits: [Vector; size],
  answer: [Vector; size],
) {
  require size == symbol_bytes(modulus.width),
    start >= 0,
    start % size == 0,
    0 <= target < max_targets,
    sources.size <= max_sources
  require has_sums<size, points>(modulus, aligned, target, sources, start, sources.size, sums)
  require every output in 0..size {
    every lane in 0..lanes {
      planes[size - 1 - output][lane] == gathered(across<points>(sums, lane), 0, size, output)
    }
  }

  require vectors.are_planes<size>(planes, first_digits)
  require every slot in 0..size {
    every at in 0..lanes {
      answer[slot][at]
        == if size == 1 {
          first_digits[slot][at]
        } else {
          byte_in(
            fractions.whole_part<size>(modulus, symbol_at(first_digits[slot], size, at / size)),
            size,
            at,
          )
        }
    }
  }

  claim is_answer<size>(modulus, aligned, target, sources, start, answer)

  constants = of_target(modulus, aligned, target)
  prove every slot in 0..size {
    every at in 0..lanes {
      answer[slot][at] == combined_byte(modulus, constants, sources, start + lanes * slot + at)
    }
  } by {
    (lane, place) = (vectors.plane_lane<size>(slot, at), start + lanes * slot + at)
    sum = sum_at<size>(modulus, aligned, target, sources, start, sources.size, slot, at)
    vectors.planes_have_symbol<size>(planes, first_digits, slot, at)
    prove every byte in 0..size {
      planes[byte][lane] == kept_byte(modulus, raised(modulus, sum, 8 * (size - 1 - byte)))
    } by {
      prove planes[size - 1 - (size - 1 - byte)][lane]
        == gathered(across<points>(sums, lane), 0, size, size - 1 - byte)
    }

    if size > 1 {
      stripes.combination_is_element(modulus, constants, sources, place / size, sources.size)
      planes_have_element<size>(modulus, sum, planes, lane)
    }
  }
}

proof fn planes_have_element<size>(
  modulus: Modulus,
  element: u64,
  planes: [Vector; size],
  lane: Int,
) {
  require 8 < modulus.width <= 8 * size <= 64, is_element(modulus.width, element), 0 <= lane < lanes
  require every byte in 0..size {
    planes[byte][lane] == kept_byte(modulus, raised(modulus, element, 8 * (size - 1 - byte)))
  }

  claim fractions.whole_part<size>(modulus, vectors.symbol_across<size>(planes, lane)) == element

  (symbol, fraction) =
    (vectors.symbol_across<size>(planes, lane), quotient(modulus, element, 8 * size))
  digits.quotient_fits(modulus, element, 8 * size)
  words.high_bytes_are_zero(size, fraction)
  prove every byte in 0..8 { byte_of(symbol, byte) == byte_of(fraction, byte) } by {
    if byte < size { digits.byte_of_quotient(modulus, element, size, byte) }
  }

  words.same_bytes_are_equal(symbol, fraction)
  digits.fraction_gives_element(modulus, element, 8 * size)
}

spec fn is_done_to(
  modulus: Modulus,
  aligned: Constants,
  target: Int,
  mode: Mode,
  sources: [[u8]],
  original: [u8],
  shard: [u8],
  end: Int,
) -> Bool {
  require 0 <= target < max_targets, sources.size <= max_sources

  original.size == shard.size and every at in 0..shard.size {
    shard[at]
      == if at < end {
        mode.merged(
          original[at],
          combined_byte(modulus, of_target(modulus, aligned, target), sources, at),
        )
      } else {
        original[at]
      }
  }
}

proof fn block_is_done<size>(
  modulus: Modulus,
  aligned: Constants,
  target: Int,
  mode: Mode,
  sources: [[u8]],
  original: [u8],
  before: [u8],
  after: [u8],
  done: Int,
  start: Int,
  answer: [Vector; size],
  block: [Vector; size],
) {
  require 0 <= target < max_targets,
    sources.size <= max_sources,
    0 <= start <= done <= start + lanes * size <= before.size
  require is_done_to(modulus, aligned, target, mode, sources, original, before, done)
  require is_answer<size>(modulus, aligned, target, sources, start, answer)
  require every slot in 0..size {
    every lane in 0..lanes {
      block[slot][lane]
        == if mode is :accumulate {
          (if lanes * slot + lane < done - start { 0 } else { answer[slot][lane] })
            ^ before[start + lanes * slot + lane]
        } else {
          answer[slot][lane]
        }
    }
  }

  require vectors.are_put<size>(:overwrite, block, start, before, after)
  claim is_done_to(modulus, aligned, target, mode, sources, original, after, start + lanes * size)
}

// Whether each target is the combination of the first `count` sources.
spec fn are_summed(
  modulus: Modulus,
  matrix: [List<u64>],
  sources: [[u8]],
  targets: [List<u8>],
  count: Int,
) -> Bool {
  matrix.size == targets.size and every index in 0..targets.size {
    0 <= count <= min(matrix[index].size, sources.size) and every at in 0..targets[index].size {
      targets[index][at] == stripes.partial_byte(modulus, matrix[index], sources, at, count)
    }
  }
}

proof fn pass_is_added(
  modulus: Modulus,
  matrix: [List<u64>],
  sources: [[u8]],
  aligned: Constants,
  start: Int,
  count: Int,
  mode: Mode,
  before: [List<u8>],
  after: [List<u8>],
) {
  require start >= 0,
    0 <= count <= max_sources,
    start + count <= sources.size,
    (mode is :overwrite) == (start == 0)
  require 1 <= matrix.size <= max_targets,
    after.size == matrix.size,
    shapes_agree(modulus, matrix, sources, before, before[0].size)

  spec part = sources[start..start + count]

  require every target in 0..matrix.size {
    every source in 0..count {
      constant_at(modulus, aligned, source, target) == matrix[target][start + source]
    }
  }

  require start == 0 or are_summed(modulus, matrix, sources, before, start)
  require every target in 0..after.size {
    is_done_to(modulus, aligned, target, mode, part, before[target], after[target], before[0].size)
  }

  claim are_summed(modulus, matrix, sources, after, start + count)

  prove every target in 0..after.size {
    every at in 0..after[target].size {
      after[target][at] == stripes.partial_byte(modulus, matrix[target], sources, at, start + count)
    }
  } by {
    later = of_target(modulus, aligned, target)
    stripes.partial_byte_splits(modulus, matrix[target], sources, start, later, part, at, count)
    stripes.whole_byte(modulus, later, part, at)
  }
}

proof fn all_are_summed(
  modulus: Modulus,
  matrix: [List<u64>],
  sources: [[u8]],
  targets: [List<u8>],
) {
  require are_summed(modulus, matrix, sources, targets, sources.size)
  claim every target in 0..targets.size {
    every at in 0..targets[target].size {
      targets[target][at] == combined_byte(modulus, matrix[target], sources, at)
    }
  }
}
