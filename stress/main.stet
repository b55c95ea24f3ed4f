// Compares the package, as a user would call it, with plain shift-and-XOR. It panics at a
// difference.

import galois { Code, Conversion, Field, Method, Multiplier, RepairPlan }
import random { Rng }
import ../support/inputs { buffer_of, random_element, random_field, uniform_buffer }

const allowance = 1 << 20
const large_size = 16 << 20

fn main() {
  var rng = random.new(2027)
  for width in 1..=64 {
    field = random_field(width, edit rng)
    for _ in 0..10_000 { check_elements(field, edit rng) }
    for method in Method.all {
      if method.table_bytes(field) is none { continue }

      multiplier = Multiplier.using(method, field, allowance)
      for count in 0..=200 { check_products(multiplier, count, edit rng) }
    }

    automatic = Multiplier.new(field, allowance)
    for count in 0..=140 {
      // Most stripes are small, and some need several passes.
      (sources, targets) = if rng.below(10) == 0 { (27, 10) } else { (7, 6) }
      check_stripe(automatic, rng.below(sources), rng.below(targets), count, edit rng)
    }

    check_conversion(Conversion.new(field, random_field(width, edit rng)), 1000, edit rng)
    check_generators(field, random_field(width, edit rng), 1000, edit rng)

    shard_count = 1 << min(width, 4)
    for data_count in 1..shard_count {
      check_code(
        Code.standard(field, data_count, shard_count - data_count),
        rng.below(5000),
        edit rng,
      )
    }
  }

  for width in [8, 12, 16, 32, 64] {
    field = random_field(width, edit rng)
    count = large_size / field.symbol_size() + 3
    check_products(Multiplier.new(field, allowance), count, edit rng)
    check_stripe(Multiplier.new(field, allowance), 10, 4, count / 16 + 3, edit rng)

    // These all share tables, and take two passes.
    usual = Multiplier.new(Field.of_width(width), allowance)
    for targets in 2..=4 { check_stripe(usual, 23, targets, count / 256 + 3, edit rng) }

    check_conversion(Conversion.new(field, random_field(width, edit rng)), count, edit rng)
    check_generators(field, random_field(width, edit rng), count, edit rng)
    check_code(Code.standard(field, 10, 4), count / 16 + 3, edit rng)
  }

  for (width, data_count) in [(10, 1), (64, 512), (16, 1000), (32, 1023)] {
    check_code(
      Code.standard(random_field(width, edit rng), data_count, 1024 - data_count),
      600,
      edit rng,
    )
  }

  check_parity_alone(Code.standard(Field.new(0x1_ad93_d235_94c9_3659), 512, 512), edit rng)
  Console.print("every buffer matched")
}

fn check_elements(field: Field, edit rng: Rng) {
  (a, b) = (random_element(field, edit rng), random_element(field, edit rng))
  product = field.multiply(a, b)
  if product != plain_product(field, a, b) or (b != 0 and field.divide(product, b) != a) {
    panic("{a} times {b} is wrong, modulo {field.polynomial()}")
  }
}

fn check_products(multiplier: Multiplier, count: Size, edit rng: Rng) {
  field = multiplier.field
  constant = random_element(field, edit rng)
  source = uniform_buffer(field, count, edit rng)
  product =
    buffer_of(field, count, at => plain_product(field, constant, symbol_at(field, source, at)))
  before = rng.bytes(source.size)

  // The target starts at an odd address.
  var target = concat([[u8(0)], before])
  multiplier.multiply_add(constant, source, edit target[1..])
  is_added = target[1..] == List.filled_by(before.size, at => before[at] ^ product[at])
  multiplier.multiply(constant, source, edit target[1..])
  var scaled = copy source
  multiplier.scale(constant, edit scaled)

  if not (is_added and target[1..] == product and scaled == product) {
    method = multiplier.method_for(source.size)
    panic(
      "{method.name} is wrong for {count} symbols times {constant}, modulo {field.polynomial()}"
    )
  }
}

fn check_stripe(
  multiplier: Multiplier,
  source_count: Size,
  target_count: Size,
  count: Size,
  edit rng: Rng,
) {
  field = multiplier.field
  matrix = List.filled_by(target_count, _ => {
    List.filled_by(source_count, _ => random_element(field, edit rng))
  })

  sources = List.filled_by(source_count, _ => uniform_buffer(field, count, edit rng))
  var targets = List.filled_by(target_count, _ => rng.bytes(count * field.symbol_size()))
  multiplier.combine(matrix, sources.map(source => source[..]), edit targets)
  for index, row in matrix {
    expected = buffer_of(field, count, at => {
      var sum: u64 = 0
      for column, source in sources {
        sum ^= plain_product(field, row[column], symbol_at(field, source, at))
      }

      sum
    })

    if targets[index] != expected {
      panic("{source_count} shards of {count} symbols combine wrongly, modulo {field.polynomial()}")
    }
  }
}

// Takes a stripe of a standard code through an update, some damage and the loss of all that it can
// spare. `check_stripe` has compared the encoding itself with plain products.
fn check_code(code: Code, count: Size, edit rng: Rng) {
  (field, data_count) = (code.field, code.data_count)
  multiplier = Multiplier.new(field, allowance)
  length = count * field.symbol_size()
  var data = List.filled_by(data_count, _ => uniform_buffer(field, count, edit rng))
  var parity = List.filled_by(code.parity_count(), _ => rng.bytes(length))
  code.encode(multiplier, data.map(shard => shard[..]), edit parity)

  (changed, first) = (rng.below(data_count), rng.below(count + 1))
  new_bytes = uniform_buffer(field, rng.below(count - first + 1), edit rng)
  (start, end) = (first * field.symbol_size(), first * field.symbol_size() + new_bytes.size)
  code.update(multiplier, changed, start, data[changed][start..end], new_bytes, edit parity)
  data[changed][start..end].copy_from(new_bytes)

  var stripe = data + parity, damaged = List<Int>()
  for shard in data_count..stripe.size {
    if length > 0 and rng.below(3) == 0 {
      stripe[shard][rng.below(length)] ^= 1
      damaged.push(shard)
    }
  }

  if code.check(multiplier, stripe.map(shard => shard[..])) != damaged {
    panic("{count} symbols are updated or checked wrongly, modulo {field.polynomial()}")
  }

  stripe = data + parity
  var numbers = List.filled_by(stripe.size, shard => shard)
  rng.shuffle(edit numbers)
  plan = RepairPlan.new(code, numbers[..data_count], numbers[data_count..])
  var rebuilt = List.filled_by(plan.wanted.size, _ => rng.bytes(length))
  plan.run(multiplier, plan.reads.map(shard => stripe[shard][..]), edit rebuilt)
  if rebuilt != numbers[data_count..].map(shard => stripe[shard]) {
    panic("{data_count} shards of {count} symbols repair wrongly, modulo {field.polynomial()}")
  }
}

// Rebuilds all of the data from as much parity, which takes the most planning.
fn check_parity_alone(code: Code, edit rng: Rng) {
  (field, count) = (code.field, code.data_count)
  multiplier = Multiplier.new(field, allowance)
  data = List.filled_by(count, _ => uniform_buffer(field, 9, edit rng))
  var parity = List.filled(count, data[0]), rebuilt = copy parity
  code.encode(multiplier, data.map(shard => shard[..]), edit parity)

  survivors = List.filled_by(count, index => count + index)
  plan = RepairPlan.new(code, survivors, List.filled_by(count, shard => shard))
  plan.run(multiplier, parity.map(shard => shard[..]), edit rebuilt)
  if plan.reads != survivors or rebuilt != data {
    panic("the parity alone repairs wrongly, modulo {field.polynomial()}")
  }
}

fn check_conversion(conversion: Conversion, count: Size, edit rng: Rng) {
  field = conversion.from
  source = uniform_buffer(field, count, edit rng)
  var target = List.filled(source.size, u8(0))
  conversion.convert_buffer(source, edit target, allowance)
  if target != buffer_of(field, count, at => conversion.convert(symbol_at(field, source, at))) {
    panic("converting from {field.polynomial()} to {conversion.to.polynomial()} is wrong")
  }
}

// The second base is the square of the one that `Conversion.new` would match up with the first.
fn check_generators(from: Field, to: Field, count: Size, edit rng: Rng) {
  base = to.power(Conversion.new(from, to).convert(from.generator), 2)
  conversion = Conversion.of_generators(from, from.generator, to, base)
  exponent = rng.next()
  if conversion.convert(from.power(from.generator, exponent)) != to.power(base, exponent) {
    panic("powers from {from.polynomial()} to {to.polynomial()} don't match")
  }

  check_conversion(conversion, count, edit rng)
}

fn plain_product(field: Field, a: u64, b: u64) -> u64 {
  var product = i128(0)
  for bit in reverse 0..field.width() {
    product <<= 1
    if product >> field.width() == 1 { product ^= field.polynomial() }
    if (a >> bit) & 1 == 1 { product ^= i128(b) }
  }

  u64(product)
}

fn symbol_at(field: Field, buffer: [u8], at: Size) -> u64 {
  buffer[at * field.symbol_size()..(at + 1) * field.symbol_size()].load_le64_padded()
}
