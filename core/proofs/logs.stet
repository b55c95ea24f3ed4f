part of logs

spec fn is_entered(
  modulus: Modulus,
  base: u64,
  logarithms: [u16],
  powers: [u16],
  exponent: Int,
) -> Bool {
  (element, order) = (model.power(modulus, base, exponent), (1 << modulus.width) - 1)
  0 <= exponent < order
    and logarithms.size == order + 1
    and powers.size >= 2 * order
    and powers[exponent] == element
    and powers[exponent + order] == element
    and model.power(modulus, base, logarithms[element]) == element
}

proof fn all_are_entered(modulus: Modulus, base: u64, logs: Logs) {
  spec order = (1 << modulus.width) - 1

  require modulus.width <= max_width, fields.is_field(modulus), logs.logarithms.size == order + 1
  require base != 0, is_element(modulus.width, base), model.generates(modulus, base)
  require every logarithm in logs.logarithms { logarithm < order }
  require every done in 0..order {
    is_entered(modulus, base, logs.logarithms, logs.powers, done)
  }

  claim logs.is_for(modulus)

  fields.powers_come_back(modulus, base)
  prove every a in 1..order + 1 { model.power(modulus, base, logs.logarithms[a]) == a }

  prove every a in 1..order + 1 {
    every b in 1..order + 1 {
      logs.powers.get(logs.logarithms[a] + logs.logarithms[b]) is some(found)
        and found == model.product(modulus, u64(a), u64(b))
    }
  } by {
    sum = logs.logarithms[a] + logs.logarithms[b]
    power_laws.exponents_add(modulus, base, logs.logarithms[a], logs.logarithms[b])
    if sum >= order {
      power_laws.exponents_add(modulus, base, sum - order, order)
      ring.times_one(modulus, model.power(modulus, base, sum - order))
    }
  }
}

internal spec fn Logs.factor_of(self, element: u64) -> Factor {
  opaque

  Factor { logarithm: @logarithms.get(element) else 0, mask: if element == 0 { 0 } else { 0xffff } }
}

internal spec fn Logs.looked_up(self, a: Factor, b: Factor) -> u16 {
  opaque

  (@powers.get(a.logarithm + b.logarithm) else 0) & a.mask & b.mask
}

internal proof fn look_up_is_product(logs: Logs, modulus: Modulus, a: u64, b: u64) {
  require logs.is_for(modulus), is_element(modulus.width, a), is_element(modulus.width, b)
  claim logs.looked_up(logs.factor_of(a), logs.factor_of(b)) == model.product(modulus, a, b)
}
