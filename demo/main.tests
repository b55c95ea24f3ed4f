test "any two shards can be rebuilt" (bytes: [[u8; 20]; 4]) {
  multiplier = Multiplier.new(Field.new(0x11d), allowance: 4096)
  original = List.filled_by(4, index => copy bytes[index][..])
  sent = parity(multiplier, 2, original)
  for first in 0..4 {
    for second in first + 1..4 {
      var shards = copy original
      shards[first].fill(0)
      shards[second].fill(0)
      repair(multiplier, 2, edit shards, (first, second), sent)
      expect shards == original
    }
  }
}

test "the demo repairs its message in the other field" {
  expect main() == 0
  expect Console.print("repaired: Any two of |these four |shards can |be rebuilt.") called
}
