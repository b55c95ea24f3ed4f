import random
import ./samples { expect_plain_stripe }
import ../support/inputs { random_field }

// A multiplier only comes here where that's quickest, so this goes straight to each version.
test "each number of targets gets the plain bytes at every width" {
  (width, target_count) = (each(1..=64), each(1..=max_targets))
  var rng = random.new(width)
  field = random_field(width, edit rng)
  (source_count, symbol_count) = (rng.between(4, 6), rng.below(20))
  expect_plain_stripe(
    field,
    source_count,
    target_count,
    symbol_count,
    edit rng,
    (matrix, sources, edit targets) => combine(field.modulus, matrix, sources, edit targets),
  )
}
