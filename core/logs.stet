// Multiplies by adding logarithms to the base of the field's generator.

part proofs/logs

import ./field { Field }
import ./laws/fields
import ./laws/powers as power_laws
import ./laws/ring
import ./model { is_element, product_byte }
import ./modulus { Modulus, Width }
import ./symbols { Mode, has_products }

// Logarithms are kept in 16 bits. Wider tables would miss the cache, and lose to the other methods.
internal const max_width = 16

// `powers` goes around the group twice, so that a sum of two logarithms needn't be reduced.
internal type Logs { logarithms: List<u16>, powers: List<u16> }

// Whether the power at the sum of any two logarithms is the product of their elements.
internal spec fn Logs.is_for(self, modulus: Modulus) -> Bool {
  opaque

  count = 1 << modulus.width
  modulus.width <= max_width and @logarithms.size == count and every a in 1..count {
    every b in 1..count {
      @powers.get(@logarithms[a] + @logarithms[b]) is some(found)
        and found == model.product(modulus, u64(a), u64(b))
    }
  }
}

// One logarithm and two powers for each element, of two bytes each.
internal fn bytes_for(width: Width) -> Size {
  require width <= max_width

  6 << width
}

internal fn Logs.new(field: Field) -> Logs {
  require field.width() <= max_width
  claim result.bytes() == bytes_for(field.width())
  claim result.is_for(field.modulus)

  spec (modulus, base) = (field.modulus, field.generator)
  count = 1 << field.width()
  order = count - 1
  var logarithms = List.filled(count, u16(0)), powers = List.filled(2 * count, u16(0))
  var power: u64 = 1
  for exponent in 0..order {
    invariant power == model.power(modulus, base, exponent)

    // No entry is written over, since the generator's powers all differ.
    invariant every done in 0..exponent { is_entered(modulus, base, logarithms, powers, done) }

    logarithms[Int(power)] = u16(exponent)
    powers[exponent] = u16(power)
    powers[exponent + order] = u16(power)
    power = field.modulus.multiply(power, field.generator)
  }

  logs = Logs { logarithms, powers }
  proof all_are_entered(modulus, base, logs)
  logs
}

internal fn Logs.bytes(self) -> Int { 2 * (@logarithms.size + @powers.size) }

// An element that's ready to be multiplied. 0 has no logarithm, so its mask clears the product.
internal type Factor { logarithm: u16, mask: u16 }

internal fn Factor.zero() -> Factor { Factor { logarithm: 0, mask: 0 } }

internal inline fn Logs.factor(self, element: u16) -> Factor {
  claim identical(result, @factor_of(element))

  logarithm = @logarithms.get(element) else panic("every element has an entry")
  Factor { logarithm, mask: 0 -% u16(element != 0) }
}

internal inline fn Logs.product(self, a: Factor, b: Factor) -> u16 {
  claim result == @looked_up(a, b)

  power = @powers.get(Int(a.logarithm) + b.logarithm) else panic("the factors are from this table")
  power & a.mask & b.mask
}

internal fn Logs.multiply(
  self,
  field: Field,
  mode: Mode,
  constant: u64,
  source: [u8],
  edit target: [u8],
) {
  require source.size == target.size
  proved require field.has(constant), field.accepts(source), @is_for(field.modulus)
  claim has_products(field.modulus, mode, constant, source, old target, target)

  factor = @factor(u16(constant))
  symbols.map(field.symbol_size(), mode, source, edit target, symbol => {
    u64(@product(factor, @factor(u16.wrap(symbol))))
  })

  prove every at in 0..target.size {
    target[at] == mode.merged((old target)[at], product_byte(field.modulus, constant, source, at))
  } by {
    size = model.symbol_bytes(field.width())
    look_up_is_product(self, field.modulus, constant, model.symbol_at(source, size, at / size))
  }
}
