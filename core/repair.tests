import random { Rng }
import ./modulus { Width }
import ./plain
import ./sample_codes {
  ascii, borrowed, local_code, local_stripe, random_code, random_multiplier, random_stripe,
  repaired, small_code, small_stripe,
}

test "a plan reads the preferred survivors to rebuild data or parity, or names what's lost" {
  code = small_code()
  multiplier = Multiplier.new(code.field, 4096)
  stripe = small_stripe()
  of_data = RepairPlan.new(code, [5, 4, 3, 2], [1, 0])
  expect of_data.reads == [5, 4, 3, 2] and repaired(of_data, multiplier, stripe) == ascii("cd ab")

  of_parity = RepairPlan.new(code, [5, 0, 1, 2, 3], [4])
  expect of_parity.reads == [5, 0, 1, 2]
  expect repaired(of_parity, multiplier, stripe) == [[0xa1, 0x0c]]

  of_nothing = RepairPlan.new(code, [0, 1], [])
  expect of_nothing.reads.is_empty() and repaired(of_nothing, multiplier, stripe).is_empty()
  expect RepairPlan.new(code, [0, 1, 5], [4, 2]) fails :lost(shards) and shards == [4, 2]
}

test "a bad number is refused as one, and not as lost data" {
  code = small_code()
  expect RepairPlan.new(code, [0, 1, 2, 3], [3]) fails :shard_repeated(3)
  expect RepairPlan.new(code, [0, 1, 2, 6], [3]) fails :shard_out_of_range(6)
  expect RepairPlan.new(code, [0, 0], [-1]) fails :shard_repeated(0)
  expect RepairPlan.new(code, [], [1, 1]) fails :shard_repeated(1)
  expect RepairPlan.new(code, [0], [1, -1]) fails :shard_out_of_range(-1)
  expect RepairPlan.new(code, [0, 1, 2, 3, 4, 5, 6], []) fails :shard_out_of_range(6)
}

test "a plan reads only a local group, unless a global row is preferred" {
  code = Code.new(Field.new(0x11d), [[1, 1, 1, 0, 0, 0], [0, 0, 0, 1, 1, 1], [1, 2, 4, 8, 16, 32]])
  expect RepairPlan.new(code, [0, 2, 3, 4, 5, 6, 7, 8], [1]).reads == [0, 2, 6]
  expect RepairPlan.new(code, [8, 0, 2, 3, 4, 5, 6, 7], [1]).reads == [8, 0, 2, 3, 4, 5]
  expect RepairPlan.new(code, [6, 2, 0], [1]).reads == [6, 2, 0]
  expect RepairPlan.new(code, [0, 2, 3, 6, 7], [5, 1, 4]) fails :lost(shards) and shards == [5, 4]
}

test "one plan gives back a shard in each of 200 local groups" {
  (code, stripe) = (local_code(), local_stripe())
  lost = List.filled_by(200, group => 4 * group)
  survivors = List.filled_by(1000, shard => shard).filter(shard => not lost.has(shard))
  plan = RepairPlan.new(code, survivors, lost)
  expect plan.reads == survivors
  expect repaired(plan, Multiplier.new(code.field, 64 << 10), stripe)
    == lost.map(shard => stripe[shard])
}

test "a plan skips a repeated row, and reads nothing for a row of zeros" {
  code = Code.new(Field.new(0x11d), [[0, 0], [1, 1], [1, 1]])
  expect RepairPlan.new(code, [3, 4, 0], [1]).reads == [3, 0]

  plan = RepairPlan.new(code, [3, 4, 0], [2])
  var targets = ascii("abc")
  plan.run(Multiplier.new(code.field, 4096), [], edit targets)
  expect plan.reads.is_empty() and targets == [[0, 0, 0]]
}

test "a polynomial with many terms gives its known parity, and a plan that undoes it" {
  code = Code.standard(Field.new(0x1_ad93_d235_94c9_3659), 2, 2)
  (multiplier, data) = (Multiplier.new(code.field, each(0, 64 << 10)), ascii("abcdefgh ijklmnop"))
  var parity = ascii("???????? ????????")
  code.encode(multiplier, borrowed(data), edit parity)
  expect parity[0] == [0x3b, 0x0c, 0x8c, 0xa3, 0x0c, 0x80, 0x20, 0xcd]
  expect parity[1] == [0xf0, 0x1d, 0x37, 0x2c, 0x1c, 0x32, 0x52, 0x52]

  plan = RepairPlan.new(code, [2, 3], [0, 1])
  expect plan.rows == [[0x0a, 0x0c], [0x0c, 0x0a]]
  expect repaired(plan, multiplier, data + parity) == data
}

test "the largest standard code gives back its first 24 shards" {
  var rng = random.new(1)
  code = Code.standard(Field.new(0x1_100b), 1000, 24)
  stripe = random_stripe(code, 2, edit rng)
  plan = RepairPlan.new(code, List.filled_by(1000, at => 24 + at), List.filled_by(24, at => at))
  expect repaired(plan, Multiplier.new(code.field, 1 << 16), stripe) == stripe[..24]
}

test "any k shards of a standard code that fills its field give back the rest" {
  data_count = each(1..8)
  var rng = random.new(data_count)
  code = Code.standard(Field.of_width(3), data_count, 8 - data_count)
  (multiplier, stripe) = (Multiplier.new(code.field, 4096), random_stripe(code, 5, edit rng))
  numbers = List.filled_by(8, shard => shard)
  for set in 0..256 {
    survivors = numbers.filter(shard => (set >> shard) & 1 == 1)
    if survivors.size != data_count { continue }

    wanted = numbers.filter(shard => not survivors.has(shard))
    plan = RepairPlan.new(code, survivors, wanted)
    expect repaired(plan, multiplier, stripe) == wanted.map(shard => stripe[shard])
  }
}

test "a run that's refused says why, and changes nothing" {
  code = Code.standard(Field.of_width(12), 2, 2)
  plan = RepairPlan.new(code, [3, 0], [1, 2])
  (ours, theirs) = (Multiplier.new(code.field, 4096), Multiplier.new(Field.new(0x1053), 4096))
  (good, bad) = ("\t\t\t\t".bytes, "\t\tzz".bytes)
  var targets = ascii("abcd efgh")
  expect plan.run(theirs, [good, good], edit targets) fails :multiplier_for_other_field
  expect plan.run(ours, [good], edit targets) fails :wrong_shard_count
  expect plan.run(ours, [good, good], edit targets[..1]) fails :wrong_shard_count
  expect plan.run(ours, [good, good[..2]], edit targets) fails :sizes_differ
  expect plan.run(ours, [good, bad], edit targets) fails :symbol_outside_field(1)
  expect targets == ascii("abcd efgh")
}

// Whether a shard is a combination of these others, going by how each is made from the data.
fn is_combination(code: Code, shard: Int, others: [Int]) -> Bool {
  count = code.data_count
  vectors = List.filled_by(count, row => List.filled_by(count, at => u64(at == row))) + code.rows
  given = others.map(other => vectors[other])
  polynomial = code.field.polynomial()
  plain.rank(polynomial, given + [vectors[shard]]) == plain.rank(polynomial, given)
}

// Works out by ranks which shards a random request should read, and which are lost. It compares the
// plan with that, and repairs stripes of two lengths.
fn expect_plain_plan(code: Code, edit rng: Rng) {
  var numbers = List.filled_by(code.shard_count(), shard => shard)
  rng.shuffle(edit numbers)
  survivors = numbers[..max(rng.below(numbers.size), rng.below(numbers.size + 1))]
  wanted = numbers[survivors.size..].filter(_ => rng.below(4) != 0)

  var kept = List<Int>()
  for shard in survivors {
    if not is_combination(code, shard, kept) { kept.push(shard) }
  }

  lost = wanted.filter(shard => not is_combination(code, shard, kept))
  if not lost.is_empty() {
    expect RepairPlan.new(code, survivors, wanted) fails :lost(shards) and shards == lost
  }

  // A kept shard has a nonzero constant just when the other kept ones can't do without it.
  found = wanted.filter(shard => not lost.has(shard))
  plan = RepairPlan.new(code, survivors, found)
  expect plan.reads == kept.filter(candidate => {
    found.any(shard => not is_combination(code, shard, kept.filter(other => other != candidate)))
  })

  multiplier = random_multiplier(code, edit rng)
  for symbol_count in [rng.below(3), rng.below(80)] {
    stripe = random_stripe(code, symbol_count, edit rng)
    expect repaired(plan, multiplier, stripe) == found.map(shard => stripe[shard])
  }
}

test "any plan agrees with the plain model" (width: Width, seed: u64) {
  var rng = random.new(seed)
  expect_plain_plan(random_code(width, edit rng), edit rng)
}

// Shards depend on each other far more often in these.
test "plans in the smallest fields agree with the plain model" {
  var rng = random.new(each(0..4))
  for _ in 0..150 {
    expect_plain_plan(random_code(1 + rng.below(3), edit rng), edit rng)
  }
}
