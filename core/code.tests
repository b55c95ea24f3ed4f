import random
import ./modulus { Width }
import ./plain
import ./samples { random_field }

test "standard codes have the ticket's rows" {
  small = Code.standard(Field.new(0x11d), 4, 2)
  expect small.rows == [[0x47, 0xa7, 0x7a, 0xba], [0xa7, 0x47, 0xba, 0x7a]]
  expect small.data_count == 4 and small.parity_count() == 2 and small.shard_count() == 6
  expect Code.standard(Field.new(0x1_100b), 2, 2).rows == [[0x8805, 0xf006], [0xf006, 0x8805]]
}

test "a standard code's entries are inverses at every width" {
  width: Width = each(1..=64)
  var rng = random.new(width)
  field = random_field(width, edit rng)
  shard_count = 1 << min(width, 4)
  data_count = 1 + rng.below(shard_count - 1)
  for i, row in Code.standard(field, data_count, shard_count - data_count).rows {
    for j, entry in row {
      expect plain.multiply(field.polynomial(), entry, u64(data_count + i) ^ u64(j)) == 1
    }
  }
}

test "a standard code's counts are held to the limits" {
  (nibbles, pairs) = (Field.new(0x13), Field.new(0x1_100b))
  expect Code.standard(nibbles, 12, 4) succeeds
  expect Code.standard(Field.new(0x3), 1, 1).rows == [[1]]
  expect Code.standard(pairs, 1000, 24) succeeds
  expect Code.standard(nibbles, 13, 4) fails :field_too_small
  expect Code.standard(nibbles, 0, 4) fails :too_few_shards
  expect Code.standard(nibbles, 4, 0) fails :too_few_shards
  expect Code.standard(pairs, 1001, 24) fails :too_many_shards
  expect Code.standard(pairs, Int.max_value(), Int.max_value()) fails :too_many_shards
  expect Code.standard(pairs, 4, Int.min_value()) fails :too_few_shards
}

test "a caller's own rows may be zero, repeated, or more than the field has elements" {
  rows: List<List<u64>> = [[0, 0], [1, 1], [1, 1]]
  code = Code.new(Field.new(0x3), rows)
  expect code.rows == rows and code.data_count == 2
  expect Code.new(Field.new(0x3), List.filled(1023, [u64(1)])).shard_count() == 1024
}

test "a caller's own rows that are refused say why" {
  field = Field.new(0x13)
  expect Code.new(field, [[1, 2], [3]]) fails :row_sizes_differ
  expect Code.new(field, [[1, 2], [3, 0x10]]) fails :entry_outside_field
  expect Code.new(field, []) fails :too_few_shards
  expect Code.new(field, [[], []]) fails :too_few_shards
  expect Code.new(field, [List.filled(1024, u64(1))]) fails :too_many_shards
}
