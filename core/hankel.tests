import random
import ./samples { expect_plain_stripe }
import ../support/inputs { random_field }

// A multiplier only comes here where that's quickest, so this goes straight to each version. Every
// eighth width takes a second pass, which mustn't add the overlap of its last two blocks twice.
test "each number of targets gets the plain bytes at every width" {
  (width, target_count) = (each(1..=64), each(2..=max_targets))
  var rng = random.new(width)
  field = random_field(width, edit rng)
  source_count = if width % 8 == 0 { max_sources + 1 } else { rng.between(1, 4) }
  symbol_count = rng.between(65, 130)
  expect_plain_stripe(
    field,
    source_count,
    target_count,
    symbol_count,
    edit rng,
    (matrix, sources, edit targets) => {
      combine(field.modulus, Reciprocal.of(field.modulus), matrix, sources, edit targets)
    },
  )
}
