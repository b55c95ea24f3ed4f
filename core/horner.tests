import random
import ./plain
import ./samples { random_buffer }
import ../support/inputs { random_element, random_field }

test "a buffer may end anywhere in a vector" {
  width = each(1, 3, 8, 9, 16, 27, 32, 33, 64)
  var rng = random.new(width)
  field = random_field(width, edit rng)
  for count in 0..=2 * lanes / field.symbol_size() + 1 {
    (constant, source) = (random_element(field, edit rng), random_buffer(field, count, edit rng))
    product = plain.multiply_buffer(field.polynomial(), constant, source)
    before = rng.bytes(source.size)
    var overwritten = copy before, accumulated = copy before
    multiply(field.modulus, :overwrite, constant, source, edit overwritten)
    multiply(field.modulus, :accumulate, constant, source, edit accumulated)
    expect overwritten == product and accumulated == plain.add_buffers(before, product)
  }
}
