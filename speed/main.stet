// Holds the package to the speeds that the README promises. Each is a ratio of two times that are
// taken in turn, and the program fails if any ratio is over its limit.

import galois { Code, Field, Multiplier, RepairPlan }
import random { Rng }
import extra/timing
import ../support/inputs { random_element, random_field, random_field_with_tail, uniform_buffer }

const allowance = 64 << 10

// Enough for split tables in any field, and too little for `combine`'s own in most.
const small_allowance = 2 << 10

type Shard = List<u8>

// Each limit is the most that a job may take, as a multiple of its yardstick's time.
fn main() -> u8 {
  var rng = random.new(2027), judge = Judge {}
  for stripe in local_group_stripes(edit rng) { judge.time_stripe(stripe, limit: 1.25) }
  for stripe in two_parity_stripes(edit rng) { judge.time_stripe(stripe, limit: 1.25) }

  // Some of these lie where two methods tie, and processors differ on just where that is.
  for _ in 0..400 { judge.time_stripe(random_stripe(edit rng), limit: 1.5) }

  // A whole stripe has to stay well ahead where it gains the most.
  for stripe in four_parity_stripes(edit rng) { judge.time_stripe(stripe, limit: 0.75) }

  for field in planning_fields(edit rng) { judge.time_planning(field, limit: 3.0) }

  if judge.miss_count > 0 { 1 } else { 0 }
}

// An encoded stripe, with a plan to repair some of its shards.
type Stripe { about: Text, code: Code, shards: List<Shard>, plan: RepairPlan }

fn Stripe.new(name: Str, code: Code, data: [Shard], lost: [Int]) -> Stripe {
  shape = "{code.data_count} + {code.parity_count()} shards of {data[0].size} bytes"
  about = "{name}, {shape} at width {code.field.width()}"
  var parity = List.filled(code.parity_count(), data[0])
  code.encode(Multiplier.new(code.field, allowance), borrowed(data), edit parity)

  survivors =
    List.filled_by(code.shard_count(), shard => shard).filter(shard => not lost.has(shard))
  plan = RepairPlan.new(code, survivors, lost)
  stripe = Stripe { about, code, shards: data + parity, plan }
  stripe.confirm_repair()
  stripe
}

fn Stripe.multiplier(self) -> Multiplier { Multiplier.new(@code.field, allowance) }

fn Stripe.plan_sources(self) -> List<[u8]> { @plan.reads.map(shard => @shards[shard][..]) }

fn Stripe.confirm_repair(self) {
  var rebuilt = List.filled(@plan.wanted.size, List.filled(@shards[0].size, u8('?')))
  @plan.run(@multiplier(), @plan_sources(), edit rebuilt)
  if rebuilt != @plan.wanted.map(shard => @shards[shard]) { panic("wrong repair for {@about}") }
}

fn local_group_stripes(edit rng: Rng) -> List<Stripe> {
  rows = local_rows(800, 4)
  data = List.filled_by(800, shard => repeated(u16(shard + 1).le_bytes(), 64 << 10))
  lost = first_in_groups(800, 4)
  large = Stripe.new("groups of 4", Code.new(Field.new(0x1_100b), rows), data, lost)
  for (shard, symbol) in [(800, 0x04), (801, 0x0c), (802, 0x04), (803, 0x1c), (999, 0x3c)] {
    if large.shards[shard] != repeated([u8(symbol), 0], 64 << 10) {
      panic("shard {shard} is wrong")
    }
  }

  wide = Stripe.new("groups of 4", Code.new(Field.of_width(64), rows), data, lost)

  field = Field.new(0x11d)
  code = Code.new(field, local_rows(96, 6) + Code.standard(field, 96, 4).rows)
  small =
    Stripe.new("groups of 6", code, random_data(code, 64 << 10, edit rng), first_in_groups(96, 6))
  [large, wide, small]
}

// A row for each group of data shards, which adds them up.
fn local_rows(data_count: Size, group_size: Size) -> List<List<u64>> {
  List.filled_by(data_count / group_size, row => {
    List.filled_by(data_count, column => u64(column / group_size == row))
  })
}

fn first_in_groups(data_count: Size, group_size: Size) -> List<Int> {
  List.filled_by(data_count / group_size, group => group * group_size)
}

fn two_parity_stripes(edit rng: Rng) -> List<Stripe> {
  var stripes = List<Stripe>()
  for field in [Field.new(0x11d), Field.new(0x1_100b)] {
    for (data_count, length) in [(4, 16 << 10), (10, 16 << 10), (4, 1400), (10, 1400)] {
      code = Code.standard(field, data_count, 2)
      stripes.push(Stripe.new("a standard code", code, random_data(code, length, edit rng), [0, 1]))
    }
  }

  stripes
}

fn four_parity_stripes(edit rng: Rng) -> List<Stripe> {
  [(8, 64), (16, 64), (32, 64), (64, 64), (32, 16 << 10), (64, 16 << 10)].map(((width, length)) => {
    code = Code.standard(Field.of_width(width), 10, 4)
    Stripe.new("a standard code", code, random_data(code, length, edit rng), [0, 1, 2, 3])
  })
}

// Draws a field, a shape, a length, and each row's shares of zeros and ones.
fn random_stripe(edit rng: Rng) -> Stripe {
  width = [8, 12, 16, 24, 32, 64][rng.below(6)]
  field = if rng.below(2) == 0 { Field.of_width(width) } else { random_field(width, edit rng) }
  (data_count, parity_count) = (1 + rng.below(4 << rng.below(6)), 1 + rng.below(8))
  var rows = List<List<u64>>(), zeros_in_eight = 0, ones_in_two = 0
  for index in 0..parity_count {
    if index == 0 or rng.below(4) == 0 {
      (zeros_in_eight, ones_in_two) = (rng.below(9), rng.below(3))
    }

    rows.push(List.filled_by(data_count, _ => {
      if rng.below(8) < zeros_in_eight { return 0 }
      if rng.below(2) < ones_in_two { 1 } else { random_element(field, edit rng) }
    }))
  }

  // So the first parity shard gives back shard 0, and the rest of the parity can be lost too.
  rows[0][0] = 1
  lost = [0] + List.filled_by(parity_count - 1, index => data_count + 1 + index)

  code = Code.new(field, rows)
  length = if rng.below(2) == 0 {
    64 << rng.below(11)
  } else {
    8 + 8 * rng.below(8 << rng.below(8))
  }

  Stripe.new("random rows", code, random_data(code, length, edit rng), lost)
}

// One dense polynomial of width 64, and two random ones of each width, with tails of two lengths.
fn planning_fields(edit rng: Rng) -> List<Field> {
  var fields: List<Field> = [Field.new(0x1_ad93_d235_94c9_3659)]
  for width in 12..=64 {
    for tail_width in [width, rng.between(12, width)] {
      fields.push(random_field_with_tail(width, tail_width, edit rng))
    }
  }

  fields
}

type Judge { miss_count: Size = 0 }

// The yardstick is the usual polynomial of width 64. Every plan takes the same number of products,
// which is enough to hide the rest of its work.
fn Judge.time_planning(edit self, field: Field, limit: F64) {
  count = 64
  code = Code.standard(field, count, count)
  usual = Code.standard(Field.of_width(64), count, count)
  (data, parity) = (List.filled_by(count, at => at), List.filled_by(count, at => count + at))
  @compare("planning modulo {field.polynomial()}", limit, is_yardstick => {
    plan = if is_yardstick {
      RepairPlan.new(usual, parity, data)
    } else {
      RepairPlan.new(code, parity, data)
    }

    if plan.reads != parity { panic("a plan doesn't read all of the parity") }
  })
}

// Holds each of a stripe's three jobs to the same limit.
fn Judge.time_stripe(edit self, stripe: Stripe, limit: F64) {
  @time_encoding(stripe, limit)
  @time_checking(stripe, limit)
  @time_repair(stripe, limit)
}

// The yardstick is pair calls.
fn Judge.time_encoding(edit self, stripe: Stripe, limit: F64) {
  (code, multiplier) = (stripe.code, stripe.multiplier())
  sources = borrowed(stripe.shards[..code.data_count])
  var parity = List.filled(code.parity_count(), stripe.shards[0])
  @compare("encoding {stripe.about}", limit, is_yardstick => {
    if is_yardstick {
      make_pair_calls(multiplier, code.rows, sources, edit parity)
    } else {
      code.encode(multiplier, sources, edit parity)
    }
  })
}

// The yardstick is checking with the small allowance.
fn Judge.time_checking(edit self, stripe: Stripe, limit: F64) {
  (code, shards) = (stripe.code, borrowed(stripe.shards))
  (roomy, tight) = (stripe.multiplier(), Multiplier.new(code.field, small_allowance))
  @compare("checking {stripe.about}", limit, is_yardstick => {
    multiplier = if is_yardstick { tight } else { roomy }
    if not code.check(multiplier, shards).is_empty() { panic("wrong parity for {stripe.about}") }
  })
}

// The yardstick is pair calls.
fn Judge.time_repair(edit self, stripe: Stripe, limit: F64) {
  (plan, multiplier, sources) = (stripe.plan, stripe.multiplier(), stripe.plan_sources())
  var rebuilt = List.filled(plan.wanted.size, stripe.shards[0])
  @compare("repairing {stripe.about}", limit, is_yardstick => {
    if is_yardstick {
      make_pair_calls(multiplier, plan.rows, sources, edit rebuilt)
    } else {
      plan.run(multiplier, sources, edit rebuilt)
    }
  })
}

fn make_pair_calls(
  multiplier: Multiplier,
  rows: [List<u64>],
  sources: [[u8]],
  edit targets: [Shard],
) {
  for index, row in rows {
    multiplier.multiply(row[0], sources[0], edit targets[index])
    for column in 1..row.size {
      multiplier.multiply_add(row[column], sources[column], edit targets[index])
    }
  }
}

// `work` is told whether to do the job, or the yardstick that it's held to. The machine may be
// busy, so a miss only counts if every attempt misses.
fn Judge.compare<E>(edit self, name: Str, limit: F64, work: fn(Bool) fails E) fails E {
  (job, yardstick) = (timing.inputs([false]), timing.inputs([true]))
  var ratio = F64.infinity()
  for _ in 0..attempt_count {
    report = timing.run(timing.Options { time_per_case: 3ms, rounds: 6 }, (edit bench) => {
      bench.time("job", job, work)
      bench.time("yardstick", yardstick, work)
    })

    ratio = (report.cases[0].best() - ns_to_check_shape) / report.cases[1].best()
    if ratio <= limit { break }
  }

  if ratio > limit { @miss_count += 1 }
  Console.print("{if ratio > limit { "SLOW" } else { "fine" }} {ratio.to_fixed(2)} {name}")
}

const attempt_count = 10

// A call on a stripe first checks its shape, which only shows beside a pair call or two.
const ns_to_check_shape = 10.0

fn borrowed(shards: [Shard]) -> List<[u8]> { shards.map(shard => shard[..]) }

fn repeated(symbol: [u8], length: Size) -> Shard {
  List.filled_by(length, at => symbol[at % symbol.size])
}

fn random_data(code: Code, length: Size, edit rng: Rng) -> List<Shard> {
  symbol_count = length / code.field.symbol_size()
  List.filled_by(code.data_count, _ => uniform_buffer(code.field, symbol_count, edit rng))
}
