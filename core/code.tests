import random { Rng }
import ./modulus { Width }
import ./plain
import ./sample_codes {
  ascii, borrowed, local_code, local_stripe, plain_parity, random_code, random_multiplier,
  random_stripe, repeated, small_code, small_stripe,
}
import ./samples { converted_shards, random_buffer }
import ./symbols { piece_size }
import ../support/inputs { random_element, random_field }

test "standard codes of 4 + 2 and 2 + 2 have their known rows" {
  small = Code.standard(Field.new(0x11d), 4, 2)
  expect small.rows == [[0x47, 0xa7, 0x7a, 0xba], [0xa7, 0x47, 0xba, 0x7a]]
  expect small.data_count == 4 and small.parity_count() == 2 and small.shard_count() == 6
  expect Code.standard(Field.new(0x1_100b), 2, 2).rows == [[0x8805, 0xf006], [0xf006, 0x8805]]
}

test "a standard code's entries are inverses at every width" {
  width: Width = each(1..=64)
  var rng = random.new(width)
  field = random_field(width, edit rng)
  shard_count = 1 << min(width, 4)
  data_count = 1 + rng.below(shard_count - 1)
  for i, row in Code.standard(field, data_count, shard_count - data_count).rows {
    for j, entry in row {
      expect plain.multiply(field.polynomial(), entry, u64(data_count + i) ^ u64(j)) == 1
    }
  }
}

test "a standard code's counts are held to the limits" {
  (nibbles, pairs) = (Field.new(0x13), Field.new(0x1_100b))
  expect Code.standard(nibbles, 12, 4) succeeds
  expect Code.standard(Field.new(0x3), 1, 1).rows == [[1]]
  expect Code.standard(pairs, 1000, 24) succeeds
  expect Code.standard(nibbles, 13, 4) fails :field_too_small
  expect Code.standard(nibbles, 0, 4) fails :too_few_shards
  expect Code.standard(nibbles, 4, 0) fails :too_few_shards
  expect Code.standard(pairs, 1001, 24) fails :too_many_shards
  expect Code.standard(pairs, Int.max_value(), Int.max_value()) fails :too_many_shards
  expect Code.standard(pairs, 4, Int.min_value()) fails :too_few_shards
}

test "a caller's own rows may be zero, repeated, or more than the field has elements" {
  rows: List<List<u64>> = [[0, 0], [1, 1], [1, 1]]
  code = Code.new(Field.new(0x3), rows)
  expect code.rows == rows and code.data_count == 2
  expect Code.new(Field.new(0x3), List.filled(1023, [u64(1)])).shard_count() == 1024
}

test "a caller's own rows that are refused say why" {
  field = Field.new(0x13)
  expect Code.new(field, [[1, 2], [3]]) fails :row_sizes_differ
  expect Code.new(field, [[1, 2], [3, 0x10]]) fails :entry_outside_field
  expect Code.new(field, []) fails :too_few_shards
  expect Code.new(field, [[], []]) fails :too_few_shards
  expect Code.new(field, [List.filled(1024, u64(1))]) fails :too_many_shards
}

test "encoding overwrites the parity with its known bytes, at widths 8 and 16" {
  small = small_code()
  var parity = ascii("?? ??")
  small.encode(Multiplier.new(small.field, 4096), borrowed(ascii("ab cd ef gh")), edit parity)
  expect parity == [[0xa1, 0x0c], [0xe1, 0x82]]

  wide = Code.standard(Field.new(0x1_100b), 2, 2)
  parity = ascii("?????? ??????")
  wide.encode(Multiplier.new(wide.field, 0), borrowed(ascii("abcdef ghijkl")), edit parity)
  expect parity == [[0xe8, 0x9e, 0x13, 0x9c, 0x17, 0x6f], [0xe9, 0x9d, 0xe9, 0x6e, 0x13, 0x9c]]
}

test "long shards that repeat two bytes get parity that repeats, at either allowance" {
  (polynomial, first, second) = each(
    (i128(0x11d), [u8(0xa1), 0x0c], [u8(0xe1), 0x82]),
    (i128(0x1_100b), [u8(0x9b), 0xe6], [u8(0xc0), 0xe8]),
  )

  (code, length) = (Code.standard(Field.new(polynomial), 4, 2), 16 << 10)
  data = ascii("ab cd ef gh").map(shard => repeated(shard, length))
  var parity = List.filled(2, List.filled(length, u8(0xff)))
  code.encode(Multiplier.new(code.field, each(2 << 10, 64 << 10)), borrowed(data), edit parity)
  expect parity == [repeated(first, length), repeated(second, length)]
}

test "each of 200 local groups gets its own sum" {
  (code, stripe) = (local_code(), local_stripe())
  for (shard, symbol) in [(800, 0x04), (801, 0x0c), (802, 0x04), (803, 0x1c), (999, 0x3c)] {
    expect stripe[shard] == repeated([u8(symbol), 0], stripe[0].size)
  }

  expect code.check(Multiplier.new(code.field, 64 << 10), borrowed(stripe)).is_empty()
}

test "rows that are mostly or all zeros still overwrite the parity" {
  code = Code.new(Field.new(0x11d), [
    [1, 1, 0, 0, 0, 0, 0, 0],
    [0, 0, 1, 1, 0, 0, 0, 0],
    [0, 0, 0, 0, 0, 0, 0, 0],
    [0, 0, 0, 0, 0, 0, 0, 1],
    [1, 2, 4, 8, 0x10, 0x20, 0x40, 0x80],
  ])

  data = "abcdefgh".bytes.map(letter => List.filled(1000, letter))
  var parity = List.filled(5, List.filled(1000, u8(0xff)))
  code.encode(Multiplier.new(code.field, each(0, 2 << 10, 64 << 10)), borrowed(data), edit parity)
  expect parity == [u8(0x03), 0x07, 0x00, 0x68, 0xb7].map(byte => List.filled(1000, byte))
}

test "any code gives the plain parity" (width: Width, symbol_count: u8, seed: u64) {
  var rng = random.new(seed)
  code = random_code(width, edit rng)
  stripe = random_stripe(code, symbol_count % 80, edit rng)
  var parity = List.filled_by(code.parity_count(), _ => rng.bytes(stripe[0].size))
  code.encode(random_multiplier(code, edit rng), borrowed(stripe[..code.data_count]), edit parity)
  expect parity == stripe[code.data_count..]
}

test "an encoding that's refused says why, and changes nothing" {
  small = small_code()
  (ours, theirs) = (Multiplier.new(small.field, 4096), Multiplier.new(Field.new(0x11b), 4096))
  (data, uneven) = (ascii("ab cd ef gh"), ascii("ab cd ef g"))
  var parity = ascii("12 34")
  expect small.encode(theirs, borrowed(data), edit parity) fails :multiplier_for_other_field
  expect small.encode(ours, borrowed(data[..3]), edit parity) fails :wrong_shard_count
  expect small.encode(ours, borrowed(data), edit parity[..1]) fails :wrong_shard_count
  expect small.encode(ours, borrowed(uneven), edit parity) fails :sizes_differ
  expect parity == ascii("12 34")
}

test "a bad symbol at the end of the data is found before any parity is written" {
  code = Code.standard(Field.new(0x13), 12, 4)
  var data = List.filled(12, List.filled(3, u8(7))), parity = ascii("abc def ghi jkl")
  data[11][2] = 0x10
  expect code.encode(
    Multiplier.new(code.field, 4096),
    borrowed(data),
    edit parity,
  ) fails :symbol_outside_field(2)
  expect parity == ascii("abc def ghi jkl")
}

test "checking lists all the parity for damaged data, and just the one for damaged parity" {
  small = small_code()
  multiplier = Multiplier.new(small.field, 4096)
  var stripe = small_stripe()
  expect small.check(multiplier, borrowed(stripe)).is_empty()

  stripe[0][0] = 'A'
  expect small.check(multiplier, borrowed(stripe)) == [4, 5]

  stripe[0][0] = 'a'
  stripe[5].fill(0)
  expect small.check(multiplier, borrowed(stripe)) == [5]
}

test "checking any damaged stripe agrees with plain encoding" (width: Width, seed: u64) {
  var rng = random.new(seed)
  code = random_code(width, edit rng)
  (count, size) = (1 + rng.below(80), code.field.symbol_size())
  var stripe = random_stripe(code, count, edit rng)
  for _ in 0..rng.below(4) {
    (shard, at) = (rng.below(stripe.size), size * rng.below(count))
    stripe[shard][at..at + size].copy_from(random_element(code.field, edit rng).le_bytes()[..size])
  }

  var expected = List<Int>()
  for index, shard in plain_parity(code, stripe[..code.data_count]) {
    if shard != stripe[code.data_count + index] { expected.push(code.data_count + index) }
  }

  expect code.check(random_multiplier(code, edit rng), borrowed(stripe)) == expected
}

test "checking finds one wrong bit at either end of any piece" {
  var rng = random.new(1)
  code = Code.standard(Field.of_width(each(8, 12, 64)), 2, 5)
  multiplier = Multiplier.new(code.field, 1 << 16)
  length = piece_size + 24
  var stripe = random_stripe(code, length / code.field.symbol_size(), edit rng)
  expect code.check(multiplier, borrowed(stripe)).is_empty()

  // In GF(2^12), an odd byte's top bit is outside the field.
  for (shard, at) in [(2, 0), (5, piece_size - 1), (3, piece_size), (6, length - 1)] {
    stripe[shard][at] ^= 0x80
    expect code.check(multiplier, borrowed(stripe)) == [shard]
    stripe[shard][at] ^= 0x80
  }
}

test "a check that's refused says why" {
  code = Code.standard(Field.of_width(12), 2, 1)
  (ours, theirs) = (Multiplier.new(code.field, 4096), Multiplier.new(Field.new(0x1053), 4096))
  var stripe = List.filled(3, List.filled(piece_size + 4, u8(0)))
  expect code.check(theirs, borrowed(stripe)) fails :multiplier_for_other_field
  expect code.check(ours, borrowed(stripe[..2])) fails :wrong_shard_count
  expect code.check(ours, []) fails :wrong_shard_count
  expect code.check(ours, [stripe[0][..], stripe[1][..], stripe[2][2..]]) fails :sizes_differ
  expect code.check(ours, stripe.map(shard => shard[1..])) fails :partial_symbol
  expect code.check(ours, stripe.map(shard => shard[..0])).is_empty()

  stripe[1][piece_size + 3] = 0x10
  expect code.check(ours, borrowed(stripe)) fails :symbol_outside_field(at)
    and at == piece_size / 2 + 1
}

test "an update changes just its range, and one that's out of place changes nothing" {
  code = Code.standard(Field.new(0x1_100b), 2, 2)
  multiplier = Multiplier.new(code.field, 4096)
  var parity = plain_parity(code, ascii("abcdef ghijkl"))
  before = copy parity
  expect code.update(multiplier, 1, 1, "ij", "XY", edit parity) fails :offset_within_symbol
  expect code.update(multiplier, 1, 6, "ij", "XY", edit parity) fails :range_outside_parity
  expect code.update(multiplier, 2, 2, "ij", "XY", edit parity) fails :not_a_data_shard
  expect parity == before

  code.update(multiplier, 1, 2, "ij", "XY", edit parity)
  expect parity == [[0xe8, 0x9e, 0x05, 0x7d, 0x17, 0x6f], [0xe9, 0x9d, 0x74, 0xff, 0x13, 0x9c]]
}

// Changes these symbols of a random data shard, and compares the update with plain encoding.
fn expect_plain_update(code: Code, symbol_count: Size, first: Size, count: Size, edit rng: Rng) {
  stripe = random_stripe(code, symbol_count, edit rng)
  var data = copy stripe[..code.data_count], parity = copy stripe[code.data_count..]
  (shard, offset) = (rng.below(code.data_count), first * code.field.symbol_size())
  new_bytes = random_buffer(code.field, count, edit rng)
  old_bytes = stripe[shard][offset..offset + new_bytes.size]
  code.update(random_multiplier(code, edit rng), shard, offset, old_bytes, new_bytes, edit parity)
  data[shard][offset..offset + new_bytes.size].copy_from(new_bytes)
  expect parity == plain_parity(code, data)
}

test "any update gives the parity of the new data" (width: Width, seed: u64) {
  var rng = random.new(seed)
  (before, count, after) = (rng.below(10), rng.below(80), rng.below(3))
  expect_plain_update(random_code(width, edit rng), before + count + after, before, count, edit rng)
}

test "an update carries on past the end of a piece" {
  var rng = random.new(2)
  code = Code.standard(Field.of_width(each(8, 64)), 2, 2)
  count = piece_size / code.field.symbol_size() + each(0, 1, 70)
  expect_plain_update(code, count + 5, 3, count, edit rng)
}

test "an update that's refused says why, and changes nothing" {
  code = Code.standard(Field.of_width(12), 2, 2)
  (ours, theirs) = (Multiplier.new(code.field, 4096), Multiplier.new(Field.new(0x1053), 4096))
  (one, two) = ([u8(1), 0], [u8(2), 0])
  var parity = ascii("abcd efgh")
  expect code.update(theirs, 0, 0, one, two, edit parity) fails :multiplier_for_other_field
  expect code.update(ours, 0, 0, one, two, edit parity[..1]) fails :wrong_shard_count
  expect code.update(ours, -1, 0, one, two, edit parity) fails :not_a_data_shard
  expect code.update(ours, 0, 0, one, [], edit parity) fails :sizes_differ
  expect code.update(ours, 0, 0, [1], [2], edit parity) fails :partial_symbol
  for offset in [-2, 4, Int.max_value() - 1, Int.min_value()] {
    expect code.update(ours, 0, offset, one, two, edit parity) fails :range_outside_parity
  }

  expect code.update(ours, 0, 6, [], [], edit parity) fails :range_outside_parity
  expect code.update(ours, 0, 4, [], [], edit parity) succeeds
  expect code.update(ours, 0, 0, [1, 0x10], two, edit parity) fails :symbol_outside_field(0)
  expect code.update(ours, 0, 0, [1, 0x10], [2, 0x10], edit parity) fails :symbol_outside_field(0)
  expect parity == ascii("abcd efgh")

  var uneven = ascii("abcd ef"), ragged = ascii("abc def")
  expect code.update(ours, 0, 0, one, two, edit uneven) fails :sizes_differ
  expect code.update(ours, 0, 0, one, two, edit ragged) fails :partial_symbol
  expect uneven == ascii("abcd ef") and ragged == ascii("abc def")
}

test "an update with several faults reports the first in the notes' order" {
  code = Code.standard(Field.new(0x1009), 2, 2)
  multiplier = Multiplier.new(code.field, 4096)
  (bad, zeros) = ([u8(0), 0x10, 0], [u8(0), 0, 0])
  var parity = List.filled(2, List.filled(4, u8(0)))
  expect code.update(multiplier, 2, 7, bad, zeros[..2], edit parity) fails :not_a_data_shard
  expect code.update(multiplier, 0, 7, bad, zeros[..2], edit parity) fails :sizes_differ
  expect code.update(multiplier, 0, 7, bad, zeros, edit parity) fails :partial_symbol

  (before, after) = (bad[..2], zeros[..2])
  expect code.update(multiplier, 0, 7, before, after, edit parity) fails :offset_within_symbol
  expect code.update(multiplier, 0, 6, before, after, edit parity) fails :range_outside_parity
  expect code.update(multiplier, 0, 2, before, after, edit parity) fails :symbol_outside_field(0)
  expect parity == [[0, 0, 0, 0], [0, 0, 0, 0]]
}

test "an update leaves the parity's spare bits alone" {
  code = Code.standard(Field.new(0x13), 2, 2)
  var parity: List<List<u8>> = [[0xa0], [0x5f]]
  code.update(Multiplier.new(code.field, 4096), 0, 0, [0x01], [0x02], edit parity)
  expect parity == [[0xa8], [0x5e]]
}

test "a bad symbol in an update's last piece is found before any parity is written" {
  code = Code.standard(Field.new(0x13), 2, 2)
  zeros = List.filled(piece_size + 1, u8(0))
  var parity = [zeros, zeros], new_bytes = List.filled(piece_size + 1, u8(7))
  new_bytes[piece_size] = 0x10
  expect code.update(
    Multiplier.new(code.field, 4096),
    0,
    0,
    zeros,
    new_bytes,
    edit parity,
  ) fails :symbol_outside_field(at) and at == piece_size
  expect parity == [zeros, zeros]
}

test "a converted stripe is valid under the converted code, which isn't the standard one" {
  (small, aes) = (small_code(), Field.new(0x11b))
  conversion = Conversion.new(small.field, aes)
  code = small.converted(conversion)
  expect code.field == aes and code.rows == [[0x52, 0xcb, 0x7b, 0xd1], [0xcb, 0x52, 0xd1, 0x7b]]
  expect code.rows != Code.standard(aes, 4, 2).rows

  stripe = converted_shards(conversion, small_stripe())
  expect stripe.flatten()
    == [0x67, 0x65, 0x64, 0x63, 0x62, 0x60, 0x61, 0x69, 0xcd, 0x0a, 0x98, 0xfc]
  expect code.check(Multiplier.new(aes, 4096), borrowed(stripe)).is_empty()
  expect small.converted(Conversion.new(aes, small.field)) fails :conversion_from_other_field
}

test "rows that are powers of one generator become powers of the other" {
  (field, aes) = (Field.new(0x11d), Field.new(0x11b))
  ours = Code.new(field, [[1, 1, 1, 1], [1, 2, 4, 8]])
  data = ascii("ab cd ef gh")
  var parity = List.filled(2, List.filled(2, u8(0)))
  ours.encode(Multiplier.new(field, 4096), borrowed(data), edit parity)
  expect parity == [[0x00, 0x08], [0x31, 0x48]]

  conversion = Conversion.of_generators(field, 0x02, aes, 0xe5)
  theirs = ours.converted(conversion)
  expect theirs.rows == [[1, 1, 1, 1], [0x01, 0xe5, 0x4c, 0xb5]]

  stripe = converted_shards(conversion, data + parity)
  expect stripe.flatten()
    == [0x62, 0x86, 0x87, 0x2f, 0x2e, 0xca, 0xcb, 0xd6, 0x00, 0xb5, 0x65, 0x49]
  expect theirs.check(Multiplier.new(aes, 4096), borrowed(stripe)).is_empty()
}

test "any converted stripe is valid under the converted code" (width: Width, seed: u64) {
  var rng = random.new(seed)
  code = random_code(width, edit rng)
  conversion = Conversion.new(code.field, random_field(width, edit rng))
  stripe = converted_shards(conversion, random_stripe(code, 5, edit rng))
  count = code.data_count
  expect plain_parity(code.converted(conversion), stripe[..count]) == stripe[count..]
}
