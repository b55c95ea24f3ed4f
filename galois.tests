import ./core/sample_codes { ascii, borrowed, repaired, small_code, small_stripe }
import ./core/samples { converted_shards }

test "the README's repair gives back its lost shards" {
  code = Code.standard(Field.new(0x11d), data_count: 4, parity_count: 2)
  multiplier = Multiplier.new(code.field, allowance: 64 << 10)
  data = "abcdefgh".bytes.chunks(2).list()
  var parity = List.filled(2, List.filled(2, u8(0)))
  code.encode(multiplier, data, edit parity)
  stripe = data + parity.map(shard => shard[..])

  plan = RepairPlan.new(code, survivors: [5, 4, 3, 2], wanted: [1, 0])
  var rebuilt = List.filled(2, List.filled(2, u8(0)))
  plan.run(multiplier, plan.reads.map(shard => stripe[shard]), edit rebuilt)
  expect "{rebuilt[0].utf8_lossy()} {rebuilt[1].utf8_lossy()}" == "cd ab"
}

fn listed(stripe: [List<u8>]) -> List<Int> {
  code = small_code()
  code.check(Multiplier.new(code.field, 64 << 10), borrowed(stripe))
}

// A copy of the stripe, with the wanted shards rebuilt from all the others.
fn with_rebuilt(stripe: [List<u8>], wanted: [Int]) -> List<List<u8>> {
  code = small_code()
  survivors = List.filled_by(stripe.size, shard => shard).filter(shard => not wanted.has(shard))
  plan = RepairPlan.new(code, survivors, wanted)
  var rebuilt = wanted.map(shard => stripe[shard]), whole = copy stripe
  sources = plan.reads.map(shard => stripe[shard][..])
  plan.run(Multiplier.new(code.field, 64 << 10), sources, edit rebuilt)
  for index, shard in wanted { whole[shard] = rebuilt[index] }
  whole
}

test "repairing what checking lists hides damaged data, as the README warns" {
  var stripe = small_stripe()
  stripe[0][0] = 'A'
  expect listed(stripe) == [4, 5]

  ruined = with_rebuilt(stripe, [4, 5])
  expect ruined[4..] == [[0xa9, 0x0c], [0xb8, 0x82]] and listed(ruined).is_empty()
  expect with_rebuilt(stripe, [0]) == small_stripe()
}

test "the README's search finds any one damaged shard" (flips: u16) {
  (damaged, tried) = (each(0..6), each(0..6))
  var stripe = small_stripe()
  for at, byte in flips.le_bytes() { stripe[damaged][at] ^= byte }
  replaced = with_rebuilt(stripe, [tried])
  expect listed(replaced).is_empty() == (tried == damaged or flips == 0)
  if tried == damaged { expect replaced == small_stripe() }
}

test "a retry undoes an update, and encoding again recovers, as the README says" {
  code = small_code()
  multiplier = Multiplier.new(code.field, 64 << 10)
  var stripe = small_stripe()
  code.update(multiplier, 0, 0, "ab", "XY", edit stripe[4..])
  expect stripe[4..] == [[0xe8, 0xcb], [0xec, 0xdc]]
  code.update(multiplier, 0, 0, "ab", "XY", edit stripe[4..])
  expect stripe == small_stripe()

  stripe[0] = copy "XY".bytes
  expect listed(stripe) == [4, 5]
  var parity = copy stripe[4..]
  code.encode(multiplier, borrowed(stripe[..4]), edit parity)
  expect parity == [[0xe8, 0xcb], [0xec, 0xdc]]
}

test "a data shard that no row uses can be damaged unseen, and can't be rebuilt" {
  code = Code.new(Field.new(0x13), [[1, 0]])
  stripe: List<List<u8>> = [[0x01], [each(u8(0x09), 0x05)], [0x01]]
  expect code.check(Multiplier.new(code.field, 64 << 10), borrowed(stripe)).is_empty()
  expect RepairPlan.new(code, [0, 2], [1]) fails :lost(shards) and shards == [1]
}

fn small_plan(code: Code) -> RepairPlan { RepairPlan.new(code, [5, 4, 3, 2], [1, 0]) }

test "a plan that's given its shards in the wrong order succeeds, with the wrong bytes" {
  (code, stripe) = (small_code(), small_stripe())
  var rebuilt = ascii("?? ??")
  small_plan(code).run(Multiplier.new(code.field, 64 << 10), borrowed(stripe[2..]), edit rebuilt)
  expect rebuilt == [[0x72, 0x30], [0xbb, 0x3b]]
}

test "after a conversion within one field, nothing refuses the old code or its plans" {
  code = small_code()
  multiplier = Multiplier.new(code.field, 64 << 10)
  conversion = Conversion.of_generators(code.field, 0x02, code.field, 0x04)
  stripe = converted_shards(conversion, small_stripe())
  expect stripe
    == [[0xb8, 0xbd], [0xbc, 0xa9], [0xa8, 0xad], [0xac, 0xf9], [0x66, 0x50], [0xab, 0x17]]

  converted = code.converted(conversion)
  expect converted.check(multiplier, borrowed(stripe)).is_empty()
  expect repaired(small_plan(converted), multiplier, stripe) == [[0xbc, 0xa9], [0xb8, 0xbd]]

  expect code.check(multiplier, borrowed(stripe)) == [4, 5]
  expect repaired(small_plan(code), multiplier, stripe) == [[0x62, 0x00], [0xeb, 0x4d]]
}

test "when two coders' generators are refused, the data can be converted and encoded again" {
  (ours, theirs) = (Field.new(0x11d), Field.new(0x187))
  expect Conversion.of_generators(ours, 0x02, theirs, 0x02) fails BaseError.sums_not_preserved

  data = converted_shards(Conversion.new(ours, theirs), ascii("ab cd ef gh"))
  expect data == [[0xe0, 0xe6], [0xe7, 0xf4], [0xf5, 0xf3], [0xf2, 0x8a]]

  code = Code.new(theirs, [[1, 1, 1, 1], [1, 2, 4, 8]])
  var parity = ascii("?? ??")
  code.encode(Multiplier.new(theirs, 64 << 10), borrowed(data), edit parity)
  expect parity == [[0x00, 0x6b], [0x78, 0x8e]]
}

test "Conversion.new isn't the way back from a conversion of generators" {
  (ours, theirs) = (Field.new(0x11d), Field.new(0x11b))
  expect Conversion.of_generators(ours, 0x02, theirs, 0xe5).convert(0x02) == 0xe5
  expect Conversion.new(theirs, ours).convert(0xe5) == 0x9d
}

test "the README's example recovers its lost word" {
  field = Field.new(0x11d)
  multiplier = Multiplier.new(field, allowance: 4096)
  var parity = List.filled(4, u8(0))
  multiplier.multiply_add(7, "left", edit parity)
  multiplier.multiply_add(9, "over", edit parity)
  multiplier.multiply_add(9, "over", edit parity)
  multiplier.scale(field.inverse(7) else panic("7 isn't 0"), edit parity)
  expect parity.utf8_lossy() == "left"
  expect Conversion.new(field, Field.new(0x11b)).convert(2) == 3
}

test "the README's stripe gets the parity that it says" {
  multiplier = Multiplier.new(Field.new(0x11d), allowance: 4096)
  shards: List<List<u8>> = [copy "left".bytes, copy "over".bytes]
  var parity = List.filled(2, List.filled(4, u8(0)))
  multiplier.combine([[1, 1], [7, 9]], shards.map(shard => shard[..]), edit parity)
  expect parity[0] == [0x03, 0x13, 0x03, 0x06]

  multiplier.multiply_add(7, "left", edit parity[1])
  multiplier.multiply_add(9, "over", edit parity[1])
  expect parity[1] == [0, 0, 0, 0]
}

test "the README's rows become the powers of the other coder's base" {
  (ours, theirs) = (Field.new(0x11d), Field.new(0x11b))
  conversion = Conversion.of_generators(ours, 0x02, theirs, 0xe5)
  code = Code.new(ours, [[1, 1, 1, 1], [1, 2, 4, 8]]).converted(conversion)
  expect code.rows[1] == [0x01, 0xe5, 0x4c, 0xb5] and conversion.inverse().convert(0xe5) == 0x02
  expect Conversion.of_generators(ours, 0x02, theirs, 0x06) fails BaseError.sums_not_preserved
}

// A 0 stands for a method that doesn't suit the width.
test "tables take the memory that the README says" {
  (method, expected) = each(
    (Method.split_tables, [32, 128, 512, 2048]),
    (Method.logarithms, [1536, 393_216, 0, 0]),
    (Method.half_tower, [608, 3584, 401_408, 0]),
    (Method.quarter_tower, [536, 2144, 9728, 425_984]),
  )

  for column, width in [8, 16, 32, 64] {
    bytes = expected[column]
    expect method.table_bytes(Field.of_width(width)) == if bytes == 0 { none } else { some(bytes) }
  }
}

test "a multiplier with plenty of room takes only what the README says" {
  (width, bytes) = each((8, 3072), (16, 8192), (32, 23_552), (64, 41_472))
  expect Multiplier.new(Field.of_width(width), 1 << 20).table_bytes() == bytes
}

test "an allowance of 64 KiB is as good as any larger one" {
  field = Field.of_width(each(1..=64))
  expect Multiplier.new(field, 64 << 10).table_bytes()
    == Multiplier.new(field, 1 << 40).table_bytes()
}

test "multiply_add leaves a target's spare bits alone" {
  multiplier = Multiplier.using(each(Method.all), Field.new(0x13), allowance: 4096)
  var target: List<u8> = [0xa0, 0x5f]
  multiplier.multiply_add(2, [1, 8], edit target)
  expect target == [0xa2, 0x5c]
}

test "refusals say in words what was wrong" {
  (field, code) = (Field.new(0x11d), small_code())
  expect Field.new(0x111) fails factors
    and "{factors}" == "the polynomial factors, so it doesn't define a field"
  expect Multiplier.using(:logarithms, field, 100) fails too_tight
    and "{too_tight}" == "the method needs an allowance of 1536 bytes"
  expect Code.standard(field, 1000, 25) fails too_many
    and "{too_many}" == "a code has at most 1024 shards"
  expect RepairPlan.new(code, [0, 1, 5], [4, 2]) fails lost
    and "{lost}" == "the survivors don't determine the shards [4, 2]"
  expect RepairPlan.new(code, [0, 0], [1]) fails repeated
    and "{repeated}" == "shard 0 is named twice"
}
