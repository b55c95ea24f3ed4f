// The laws of a sum of products.

import ./ring
import ./stripes { are_elements }
import ../model { dot, is_element, product }
import ../modulus { Modulus }

// A word's values for these shards.
pub spec fn values_at(word: [u64], shards: [Int]) -> [u64] {
  opaque

  claim result.size == shards.size
  claim every index in 0..shards.size { result[index] == (word.get(shards[index]) else 0) }

  shards.map(shard => word.get(shard) else 0)
}

pub proof fn dot_grows(m: Modulus, constants: [u64], values: [u64], count: Int) {
  require 0 <= count < min(constants.size, values.size)
  claim dot(m, constants, values, count + 1)
    == dot(m, constants, values, count) ^ product(m, constants[count], values[count])
}

pub proof fn dot_is_element(m: Modulus, constants: [u64], values: [u64], count: Int) {
  require 0 <= count <= min(constants.size, values.size), are_elements(m, constants)
  claim is_element(m.width, dot(m, constants, values, count))
  decreases count

  if count > 0 {
    last = count - 1
    dot_is_element(m, constants, values, last)
    ring.sum_is_element(
      m.width,
      dot(m, constants, values, last),
      product(m, constants[last], values[last]),
    )
  }
}

pub proof fn dot_is_zero(m: Modulus, constants: [u64], values: [u64], count: Int) {
  require 0 <= count <= min(constants.size, values.size)
  require every at in 0..count { constants[at] == 0 or values[at] == 0 }
  claim dot(m, constants, values, count) == 0
  decreases count

  if count > 0 { dot_is_zero(m, constants, values, count - 1) }
}

// Two sums differ by the one term in which they do, if any.
pub proof fn one_term_differs(
  m: Modulus,
  a: [u64],
  x: [u64],
  b: [u64],
  y: [u64],
  place: Int,
  count: Int,
) {
  require 0 <= count <= min(min(a.size, x.size), min(b.size, y.size))
  require every at in 0..count {
    at == place or product(m, a[at], x[at]) == product(m, b[at], y[at])
  }

  claim dot(m, b, y, count)
    == if 0 <= place < count {
      dot(m, a, x, count) ^ (product(m, a[place], x[place]) ^ product(m, b[place], y[place]))
    } else {
      dot(m, a, x, count)
    }

  decreases count

  if count > 0 {
    last = count - 1
    one_term_differs(m, a, x, b, y, place, last)
    if 0 <= place < count {
      terms_add_up(
        dot(m, a, x, last),
        product(m, a[place], x[place]),
        product(m, b[place], y[place]),
        product(m, a[last], x[last]),
      )
    }
  }
}

proof fn terms_add_up(sum: u64, before: u64, after: u64, term: u64) {
  claim sum ^ after == (sum ^ before) ^ (before ^ after) by bits
  claim (sum ^ (before ^ after)) ^ term == (sum ^ term) ^ (before ^ after) by bits
}

pub proof fn one_term_is_all(m: Modulus, constants: [u64], values: [u64], place: Int, count: Int) {
  require 0 <= place < count <= min(constants.size, values.size)
  require every at in 0..count { at == place or constants[at] == 0 or values[at] == 0 }
  claim dot(m, constants, values, count) == product(m, constants[place], values[place])

  others = constants.with_item_at(place, 0)
  dot_is_zero(m, others, values, count)
  one_term_differs(m, others, values, constants, values, place, count)
}

pub proof fn dot_is_linear(
  m: Modulus,
  a: [u64],
  factor: u64,
  b: [u64],
  sum: [u64],
  values: [u64],
  count: Int,
) {
  require 0 <= count <= min(min(a.size, b.size), min(sum.size, values.size))
  require is_element(m.width, factor), are_elements(m, b)
  require every at in 0..count { sum[at] == a[at] ^ product(m, factor, b[at]) }
  claim dot(m, sum, values, count)
    == dot(m, a, values, count) ^ product(m, factor, dot(m, b, values, count))
  decreases count

  if count > 0 {
    last = count - 1
    term = product(m, b[last], values[last])
    dot_is_linear(m, a, factor, b, sum, values, last)
    ring.sum_times(m, a[last], product(m, factor, b[last]), values[last])
    ring.product_associates(m, factor, b[last], values[last])
    ring.times_sum(m, factor, dot(m, b, values, last), term)
    ring.sums_regroup(
      dot(m, a, values, last),
      product(m, factor, dot(m, b, values, last)),
      product(m, a[last], values[last]),
      product(m, factor, term),
    )
  }
}

// A sum can take its terms in any order, and leave out those whose constant is 0.
pub proof fn dot_is_gathered(m: Modulus, row: [u64], values: [u64], columns: [Int], count: Int) {
  require row.size <= values.size, 0 <= count <= columns.size
  require every at in 0..count { 0 <= columns[at] < row.size }
  require every later in 0..count {
    every at in 0..later { columns[at] != columns[later] }
  }

  require every column in 0..row.size {
    row[column] == 0 or any at in 0..count { columns[at] == column }
  }

  claim dot(m, row, values, row.size)
    == dot(m, values_at(row, columns), values_at(values, columns), count)
  decreases count

  if count > 0 {
    last = count - 1
    others = row.with_item_at(columns[last], 0)
    gathered = values_at(values, columns)
    dot_is_gathered(m, others, values, columns, last)
    one_term_differs(m, others, values, row, values, columns[last], row.size)
    one_term_differs(
      m,
      values_at(others, columns),
      gathered,
      values_at(row, columns),
      gathered,
      -1,
      last,
    )
    dot_grows(m, values_at(row, columns), gathered, last)
  }
}
