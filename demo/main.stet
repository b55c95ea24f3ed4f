// A small repair code. A message is cut into four shards, and two more are worked out from those.
// Two shards are then lost, and a receiver that uses another polynomial rebuilds them.

import galois { Conversion, Field, Multiplier }

type Shard = List<u8>

// The two parity shards of RAID 6: the plain sum, and a sum that weights shard i by base^i.
fn parity(multiplier: Multiplier, base: u64, shards: [Shard]) -> (Shard, Shard) {
  var sum = List.filled(shards[0].size, u8(0)), weighted = List.filled(shards[0].size, u8(0))
  for index, shard in shards {
    multiplier.multiply_add(1, shard, edit sum)
    multiplier.multiply_add(multiplier.field.power(base, u64(index)), shard, edit weighted)
  }

  (sum, weighted)
}

// Rebuilds two different shards, which the caller has filled with zeros.
fn repair(
  multiplier: Multiplier,
  base: u64,
  edit shards: [Shard],
  lost: (Size, Size),
  sent: (Shard, Shard),
) {
  field = multiplier.field
  (first_weight, second_weight) = (field.power(base, u64(lost.0)), field.power(base, u64(lost.1)))

  // Taking away the shards that arrived leaves two equations in the two that didn't.
  known = parity(multiplier, base, shards)
  var sum = copy sent.0, weighted = copy sent.1
  multiplier.multiply_add(1, known.0, edit sum)
  multiplier.multiply_add(1, known.1, edit weighted)

  // This cancels the second shard, and leaves a multiple of the first.
  multiplier.multiply_add(second_weight, sum, edit weighted)
  undo = field.inverse(field.add(first_weight, second_weight)) else panic("the weights differ")
  multiplier.multiply(undo, weighted, edit shards[lost.0])

  multiplier.multiply_add(1, shards[lost.0], edit sum)
  shards[lost.1] = sum
}

fn converted(conversion: Conversion, shard: Shard) -> Shard {
  var target = List.filled(shard.size, u8(0))
  conversion.convert_buffer(shard, edit target, allowance: 1024)
  target
}

fn as_text(shards: [Shard]) -> Text {
  shards
    .map(shard => shard.map(byte => if byte == 0 { u8('_') } else { byte }).utf8_lossy())
    .join("|")
}

fn main() {
  (ours, theirs) = (Field.new(0x11d), Field.new(0x11b))
  _ = Field.new(0x111) catch e { Console.print("0x111 is refused: {e}") }
  Console.print("0x11d has the generator {ours.generator}, and 0x11b has {theirs.generator}")

  there = Conversion.new(ours, theirs)
  back = there.inverse()
  Console.print("This bit matrix converts from the first to the second:\n{there.matrix}")

  var shards =
    "Any two of these four shards can be rebuilt.".bytes.chunks(11).map(chunk => copy chunk)
  (sum, weighted) = parity(Multiplier.new(ours, allowance: 4096), ours.generator, shards)
  Console.print("sent:     {as_text(shards)}")

  shards[1].fill(0)
  shards[3].fill(0)
  Console.print("arrived:  {as_text(shards)}")

  // Conversion preserves sums and products, so the parity still holds in the other field.
  var received = shards.map(shard => converted(there, shard))
  sent = (converted(there, sum), converted(there, weighted))
  repair(
    Multiplier.new(theirs, allowance: 4096),
    there.convert(ours.generator),
    edit received,
    (1, 3),
    sent,
  )
  Console.print("repaired: {as_text(received.map(shard => converted(back, shard)))}")
}
