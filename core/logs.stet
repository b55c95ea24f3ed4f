// Multiplies by adding logarithms to the base of the field's generator.

import ./field { Field }
import ./modulus { Width }
import ./symbols { Mode }

// Logarithms are kept in 16 bits. Wider tables would miss the cache, and lose to the other methods.
internal const max_width = 16

// `powers` goes around the group twice, so that a sum of two logarithms needn't be reduced.
internal type Logs { logarithms: List<u16>, powers: List<u16> }

// One logarithm and two powers for each element, of two bytes each.
internal fn bytes_for(width: Width) -> Size {
  require width <= max_width

  6 << width
}

internal fn Logs.new(field: Field) -> Logs {
  require field.width() <= max_width
  claim result.bytes() == bytes_for(field.width())

  count = 1 << field.width()
  order = count - 1
  var logarithms = List.filled(count, u16(0)), powers = List.filled(2 * count, u16(0))
  var power: u64 = 1
  for exponent in 0..order {
    logarithms[Int(power)] = u16(exponent)
    powers[exponent] = u16(power)
    powers[exponent + order] = u16(power)
    power = field.modulus.multiply(power, field.generator)
  }

  Logs { logarithms, powers }
}

internal fn Logs.bytes(self) -> Int { 2 * (@logarithms.size + @powers.size) }

// An element that's ready to be multiplied. 0 has no logarithm, so its mask clears the product.
internal type Factor { logarithm: u16, mask: u16 }

internal fn Factor.zero() -> Factor { Factor { logarithm: 0, mask: 0 } }

internal inline fn Logs.factor(self, element: u16) -> Factor {
  Factor { logarithm: @logarithms[element], mask: 0 -% u16(element != 0) }
}

internal inline fn Logs.product(self, a: Factor, b: Factor) -> u16 {
  @powers[Int(a.logarithm) + b.logarithm] & a.mask & b.mask
}

internal fn Logs.multiply(
  self,
  field: Field,
  mode: Mode,
  constant: u64,
  source: [u8],
  edit target: [u8],
) {
  require source.size == target.size
  proved require field.has(constant), field.accepts(source)

  proof symbols.elements_are_whole(field.width(), source)
  factor = @factor(u16(constant))
  symbols.map(field.symbol_size(), mode, source, edit target, symbol => {
    u64(@product(factor, @factor(u16(symbol))))
  })
}
