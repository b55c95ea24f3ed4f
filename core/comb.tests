import random
import ./plain
import ./samples { awkward_element, random_buffer, random_field }

// A multiplier only comes here where that's quickest, so this goes straight to each version.
test "each number of targets gets the plain bytes at every width" {
  (width, target_count) = (each(1..=64), each(1..=max_targets))
  var rng = random.new(width)
  field = random_field(width, edit rng)
  (source_count, symbol_count) = (rng.between(4, 6), rng.below(20))
  matrix = List.filled_by(target_count, _ => {
    List.filled_by(source_count, _ => awkward_element(field, edit rng))
  })

  sources = List.filled_by(source_count, _ => random_buffer(field, symbol_count, edit rng))
  length = sources[0].size
  var targets = List.filled_by(target_count, _ => rng.bytes(length))
  combine(field.modulus, matrix, sources.map(source => source[..]), edit targets)
  expect targets == matrix.map(row => plain.combine(field.polynomial(), row, sources, length))
}
