// Why any k shards of a standard code determine the rest.

import ./dots
import ./fields { is_field }
import ./ring
import ./stripes { are_elements }
import ../model { determines, dot, is_codeword, is_element, product }
import ../modulus { Modulus }

// Whether this row's entry j is the inverse of x + j.
spec fn is_cauchy_row(m: Modulus, x: Int, row: [u64]) -> Bool {
  row.size <= x < 1 << m.width
    and are_elements(m, row)
    and every j, entry in row { product(m, u64(x) ^ u64(j), entry) == 1 }
}

pub spec fn is_cauchy(m: Modulus, data_count: Int, rows: [List<u64>]) -> Bool {
  is_field(m) and rows.size > 0 and every i, row in rows {
    row.size == data_count and is_cauchy_row(m, data_count + i, row)
  }
}

// Whether these are different shards, which are all 0 in the stripe that has this data.
spec fn are_zeros(m: Modulus, rows: [List<u64>], data: [u64], shards: [Int]) -> Bool {
  every later, shard in shards {
    is_zero(m, rows, data, shard) and every index in 0..later { shards[index] != shard }
  }
}

spec fn is_zero(m: Modulus, rows: [List<u64>], data: [u64], shard: Int) -> Bool {
  if 0 <= shard < data.size {
    data[shard] == 0
  } else {
    rows.get(shard - data.size) is some(row)
      and row.size == data.size
      and dot(m, row, data, data.size) == 0
  }
}

// Multiplies data shard j by (y + j) / (x + j), given the row of parity shard x. That trades a zero
// at x for one at y, and keeps any others.
spec fn traded(m: Modulus, row: [u64], y: Int, data: [u64]) -> List<u64> {
  opaque

  require row.size == data.size, 0 <= y < data.size <= 1 << m.width
  claim result.size == data.size
  claim every j in 0..data.size {
    result[j] == product(m, product(m, u64(y) ^ u64(j), row[j]), data[j])
  }

  range_list(0, data.size).map(j => product(m, product(m, u64(y) ^ u64(j), row[j]), data[j]))
}

// If e = 1 / a and f = 1 / b, then (a + b) e c f = (a + c) e + (b + c) f.
proof fn partial_fractions(m: Modulus, a: u64, b: u64, c: u64, e: u64, f: u64) {
  require is_element(m.width, a),
    is_element(m.width, b),
    is_element(m.width, c),
    is_element(m.width, e),
    is_element(m.width, f)
  require product(m, a, e) == 1, product(m, b, f) == 1
  claim product(m, a ^ b, product(m, e, product(m, c, f)))
    == product(m, a ^ c, e) ^ product(m, b ^ c, f)

  (ce, cf) = (product(m, c, e), product(m, c, f))
  whole = product(m, e, cf)
  ring.sum_times(m, a, b, whole)
  ring.sum_times(m, a, c, e)
  ring.sum_times(m, b, c, f)
  prove product(m, a, whole) == cf by { ring.inverse_undoes(m, a, e, cf) }
  prove product(m, b, whole) == ce by {
    ring.product_commutes(m, e, cf)
    ring.factors_exchange(m, c, f, e)
    ring.product_commutes(m, ce, f)
    ring.inverse_undoes(m, b, f, ce)
  }
}

proof fn term_is_traded(
  m: Modulus,
  x: u64,
  other: u64,
  y: u64,
  j: u64,
  e: u64,
  f: u64,
  value: u64,
) {
  require is_element(m.width, x),
    is_element(m.width, other),
    is_element(m.width, y),
    is_element(m.width, j)
  require is_element(m.width, e),
    is_element(m.width, f),
    product(m, other ^ j, e) == 1,
    product(m, x ^ j, f) == 1
  claim product(m, other ^ x, product(m, e, product(m, product(m, y ^ j, f), value)))
    == product(m, other ^ y, product(m, e, value)) ^ product(m, x ^ y, product(m, f, value))

  (a, b, c) = (other ^ j, x ^ j, y ^ j)
  prove a ^ b == other ^ x and a ^ c == other ^ y and b ^ c == x ^ y by bits
  ring.sum_is_element(m.width, other, j)
  partial_fractions(m, a, b, c, e, f)
  ring.product_associates(m, e, product(m, c, f), value)
  ring.product_associates(m, other ^ x, product(m, e, product(m, c, f)), value)
  ring.sum_times(m, product(m, other ^ y, e), product(m, x ^ y, f), value)
  ring.product_associates(m, other ^ y, e, value)
  ring.product_associates(m, x ^ y, f, value)
}

proof fn sum_is_traded(
  m: Modulus,
  x: Int,
  row: [u64],
  other: Int,
  other_row: [u64],
  y: Int,
  data: [u64],
  count: Int,
) {
  require is_cauchy_row(m, x, row), is_cauchy_row(m, other, other_row)
  require row.size == data.size,
    other_row.size == data.size,
    0 <= y < data.size,
    0 <= count <= data.size
  claim product(m, u64(other) ^ u64(x), dot(m, other_row, traded(m, row, y, data), count))
    == product(m, u64(other) ^ u64(y), dot(m, other_row, data, count))
      ^ product(m, u64(x) ^ u64(y), dot(m, row, data, count))
  decreases count

  if count > 0 {
    (j, after) = (count - 1, traded(m, row, y, data))
    (s, p, q) = (u64(other) ^ u64(x), u64(other) ^ u64(y), u64(x) ^ u64(y))
    (first, second) = (product(m, other_row[j], data[j]), product(m, row[j], data[j]))
    sum_is_traded(m, x, row, other, other_row, y, data, j)
    term_is_traded(m, u64(x), u64(other), u64(y), u64(j), other_row[j], row[j], data[j])
    ring.times_sum(m, s, dot(m, other_row, after, j), product(m, other_row[j], after[j]))
    ring.times_sum(m, p, dot(m, other_row, data, j), first)
    ring.times_sum(m, q, dot(m, row, data, j), second)
    ring.sums_regroup(
      product(m, p, dot(m, other_row, data, j)),
      product(m, q, dot(m, row, data, j)),
      product(m, p, first),
      product(m, q, second),
    )
  }
}

proof fn trade_keeps_zero(m: Modulus, rows: [List<u64>], data: [u64], x: Int, y: Int, shard: Int) {
  require is_cauchy(m, data.size, rows), 0 <= y < data.size <= x < data.size + rows.size
  require is_zero(m, rows, data, x), shard == y or shard != x and is_zero(m, rows, data, shard)
  claim is_zero(m, rows, traded(m, rows[x - data.size], y, data), shard)

  row = rows[x - data.size]
  if shard >= data.size {
    (other_row, after) = (rows[shard - data.size], traded(m, row, y, data))
    sum_is_traded(m, x, row, shard, other_row, y, data, data.size)
    dots.dot_is_element(m, other_row, after, data.size)
    ring.sum_is_element(m.width, u64(shard), u64(x))
    ring.sum_is_zero(u64(shard), u64(x))
    fields.product_is_not_zero(m, u64(shard) ^ u64(x), dot(m, other_row, after, data.size))
  }
}

proof fn traded_data_is_elements(m: Modulus, x: Int, row: [u64], y: Int, data: [u64]) {
  require is_cauchy_row(m, x, row), row.size == data.size, 0 <= y < data.size
  claim are_elements(m, traded(m, row, y, data))

  prove every j in 0..data.size { is_element(m.width, traded(m, row, y, data)[j]) } by {
    ring.sum_is_element(m.width, u64(y), u64(j))
  }
}

proof fn trade_loses_nothing(m: Modulus, x: Int, row: [u64], y: Int, data: [u64]) {
  require is_field(m),
    is_cauchy_row(m, x, row),
    row.size == data.size,
    0 <= y < data.size,
    are_elements(m, data)
  require dot(m, row, data, data.size) == 0, every value in traded(m, row, y, data) { value == 0 }
  claim every value in data { value == 0 }

  prove every j in 0..data.size { j == y or data[j] == 0 } by {
    prove traded(m, row, y, data)[j] == 0 and row[j] != 0
    ring.sum_is_element(m.width, u64(y), u64(j))
    ring.sum_is_zero(u64(y), u64(j))
    fields.product_is_not_zero(m, u64(y) ^ u64(j), row[j])
    fields.product_is_not_zero(m, product(m, u64(y) ^ u64(j), row[j]), data[j])
  }

  dots.one_term_is_all(m, row, data, y, data.size)
  fields.product_is_not_zero(m, row[y], data[y])
}

// Each zero in the parity is traded for one in the data, until the data is all zeros. The shards
// from `left` on are data already.
proof fn zeros_are_few(m: Modulus, rows: [List<u64>], data: [u64], shards: [Int], left: Int) {
  require is_cauchy(m, data.size, rows), are_elements(m, data), are_zeros(m, rows, data, shards)
  require shards.size >= data.size, 0 <= left <= shards.size
  require every index in left..shards.size { shards[index] < data.size }
  claim every value in data { value == 0 }
  decreases left

  if left == 0 {
    // They're all data, and there are enough of them to be the whole of it.
    pigeonhole_in_range(shards, shard => shard, 0, data.size)
  } else if shards[left - 1] < data.size {
    zeros_are_few(m, rows, data, shards, left - 1)
  } else if data.find_where(value => value != 0) is some(y) {
    x = shards[left - 1]
    row = rows[x - data.size]
    (after, others) = (traded(m, row, y, data), shards.with_item_at(left - 1, y))
    prove every index in 0..others.size { is_zero(m, rows, after, others[index]) } by {
      trade_keeps_zero(m, rows, data, x, y, others[index])
    }

    traded_data_is_elements(m, x, row, y, data)
    zeros_are_few(m, rows, after, others, left - 1)
    trade_loses_nothing(m, x, row, y, data)
  }
}

pub proof fn enough_shards_determine(
  m: Modulus,
  data_count: Int,
  rows: [List<u64>],
  survivors: [Int],
  shard: Int,
) {
  require is_cauchy(m, data_count, rows),
    survivors.size >= data_count,
    0 <= shard < data_count + rows.size
  require every later, survivor in survivors {
    survivor >= 0 and every index in 0..later { survivors[index] != survivor }
  }

  claim determines(m, rows, survivors, shard)

  prove every word: List<u64> {
    if is_codeword(m, rows, word) and every survivor in survivors { word.get(survivor) == 0 } {
      word.get(shard) == 0
    }
  } by {
    data = word[..data_count]
    zeros_are_few(m, rows, data, survivors, survivors.size)
    if shard >= data_count {
      dots.dot_is_zero(m, rows[shard - data_count], data, data_count)
    }
  }
}
