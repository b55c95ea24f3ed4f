// Times a Reed-Solomon coder's work in four fields. It prints a digest of each part's output, and
// logs the time that the part took. `coder 16` does a sixteenth of the work, and `coder singly`
// goes source by source, with a call for each pair of shards instead of one for each stripe.

import galois { Code, Conversion, Field, Multiplier, RepairPlan }
import random { Rng }

const allowance = 1 << 20
const pool_size = 256 << 20
const conversion_buffer_size = 64 << 10
const data_count = 10
const parity_count = 4

// Each field's polynomial, and another of the same width.
const polynomials: List<(i128, i128)> = [
  (0x11d, 0x11b),
  (0x1_100b, 0x1_002d),
  (0x1_0040_0007, 0x1_0000_008d),
  (0x1_0000_0000_0000_001b, 0x1_0000_0000_0000_001d),
]

// The size of a shard, and how much data is cut into shards of that size.
const parts: List<(Int, Int)> = [
  (1400, (4 << 30) / 3),
  (64 << 10, (4 << 30) / 3),
  (1 << 20, (4 << 30) / 3),
  (64, 256 << 20),
]

type Row = List<u64>
type Shard = List<u8>

type Coder { code: Code, multiplier: Multiplier, is_by_source: Bool }

fn Coder.new(polynomial: i128, is_by_source: Bool) -> Coder {
  field = Field.new(polynomial)
  code = Code.standard(field, data_count, parity_count)
  Coder { code, multiplier: Multiplier.new(field, allowance), is_by_source }
}

fn Coder.encode(self, shards: [[u8]], edit parity: [Shard]) {
  if @is_by_source {
    @combine_by_source(@code.rows, shards, edit parity)
  } else {
    @code.encode(@multiplier, shards, edit parity)
  }
}

// Rebuilds the shards that are listed in `lost`, from the others.
fn Coder.repair(self, shards: [[u8]], parity: [Shard], lost: [Int], edit rebuilt: [Shard]) {
  var survivors = List.filled_by(@code.shard_count(), shard => shard)
  survivors.retain(shard => not lost.has(shard))
  plan = RepairPlan.new(@code, survivors, lost)
  sources = plan.reads.map(shard => {
    if shard < data_count { shards[shard] } else { parity[shard - data_count][..] }
  })

  if @is_by_source {
    @combine_by_source(plan.rows, sources, edit rebuilt)
  } else {
    plan.run(@multiplier, sources, edit rebuilt)
  }
}

// Adds each source to every target in turn. The README's pair calls go target by target instead.
fn Coder.combine_by_source(self, rows: [Row], sources: [[u8]], edit targets: [Shard]) {
  for column, source in sources {
    for index, row in rows {
      if column == 0 {
        @multiplier.multiply(row[column], source, edit targets[index])
      } else {
        @multiplier.multiply_add(row[column], source, edit targets[index])
      }
    }
  }
}

// Encodes the pool's stripes in turn, and repairs every fourth. Returns a digest of the parity.
fn code_stripes(coder: Coder, pool: [u8], shard_size: Size, stripe_count: Size) -> u64 {
  var parity = List.filled(parity_count, List.filled(shard_size, u8(0))), rebuilt = copy parity
  var shards = List<[u8]>(), rng = random.new(shard_size), digest: u64 = 0
  places = List.filled_by(data_count, place => place)
  stripe_size = data_count * shard_size
  for stripe in 0..stripe_count {
    start = stripe % (pool.size / stripe_size) * stripe_size
    shards.clear()
    for shard in pool[start..start + stripe_size].chunks(shard_size) { shards.push(shard) }

    coder.encode(shards, edit parity)
    for shard in parity { digest = folded(digest, shard) }
    if stripe % 4 != 0 { continue }

    lost = rng.sample(places, parity_count)
    coder.repair(shards, parity, lost, edit rebuilt)
    for index, place in lost {
      if rebuilt[index] != shards[place] { panic("stripe {stripe} was repaired wrongly") }
    }
  }

  digest
}

// Converts the data there and back. Returns a digest of what it was in between.
fn convert_twice(from: Field, to: Field, data: [u8]) -> u64 {
  there = Conversion.new(from, to)
  back = there.inverse()
  var converted = List.filled(conversion_buffer_size, u8(0)), returned = copy converted
  var digest: u64 = 0
  for buffer in data.chunks(conversion_buffer_size) {
    there.convert_buffer(buffer, edit converted[..buffer.size], allowance)
    back.convert_buffer(converted[..buffer.size], edit returned[..buffer.size], allowance)
    if returned[..buffer.size] != buffer { panic("converting back changed the data") }
    digest = folded(digest, converted[..buffer.size])
  }

  digest
}

// Takes only a buffer's ends, so as not to add to the time.
fn folded(digest: u64, buffer: [u8]) -> u64 {
  (digest.rotate_left(7) ^ buffer.load_le64(0)) +% buffer.load_le64(buffer.size - 8)
}

fn random_pool(edit rng: Rng) -> List<u8> {
  var pool = List.filled(pool_size, u8(0))
  for at in 0..pool_size by 8 { pool.store_le64(at, rng.next()) }
  pool
}

fn timed<E>(name: Str, work: fn() -> u64 fails E) fails E {
  start = Clock.monotonic()
  Console.print("{name}: {work().hex(16)}")
  Log.line("{name} took {(Clock.monotonic() - start).ms()} ms")
}

fn main() {
  var divisor = 1, is_by_source = false
  for word in Env.args() {
    if word == "singly" {
      is_by_source = true
    } else if word.to_int() is some(number) and 1 <= number <= 128 and number.is_power_of_two() {
      divisor = number
    } else {
      panic("an argument is either `singly`, or a power of two up to 128")
    }
  }

  var rng = random.new(2027)
  pool = random_pool(edit rng)
  for (polynomial, other) in polynomials {
    coder = Coder.new(polynomial, is_by_source)
    field = coder.multiplier.field
    for (shard_size, data_size) in parts {
      timed("GF(2^{field.width()}), shards of {shard_size}", () => {
        code_stripes(coder, pool, shard_size, data_size / divisor / (data_count * shard_size))
      })
    }

    timed("GF(2^{field.width()}), conversion", () => {
      convert_twice(field, Field.new(other), pool[..pool_size / divisor])
    })
  }
}
