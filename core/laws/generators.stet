// Why just the elements that pass the test for a generator reach every element but 0.

import ./fields { is_field }
import ./powers
import ./ring
import ../group_order { are_all_primes }
import ../model { generates, is_element, power }
import ../modulus { Modulus }

pub spec fn passes_test(m: Modulus, primes: [u64], a: u64) -> Bool {
  every prime in primes { prime > 0 and power(m, a, ((1 << m.width) - 1) / prime) != 1 }
}

proof fn no_short_period(m: Modulus, primes: [u64], a: u64, order: Int, period: Int) {
  require order == (1 << m.width) - 1, are_all_primes(primes, order), passes_test(m, primes, a)
  require power(m, a, order) == 1, 0 < period < order
  claim power(m, a, period) != 1
  decreases period

  if power(m, a, period) == 1 {
    if order % period != 0 {
      no_short_period(m, primes, a, order, order % period)
    } else {
      turns = order / period
      division_is_unique(order, turns, period, 0)
      if primes.first_where(prime => prime > 1 and turns % prime == 0) is some(prime) {
        division_is_unique(order, prime, turns / prime * period, 0)
        powers.powers_repeat(m, a, period, order / prime)
      }
    }
  }
}

proof fn powers_differ(m: Modulus, primes: [u64], a: u64, earlier: Int, later: Int) {
  spec order = (1 << m.width) - 1

  require is_field(m), are_all_primes(primes, order), passes_test(m, primes, a)
  require power(m, a, order) == 1, 0 <= earlier < later < order

  claim power(m, a, earlier) != power(m, a, later)

  no_short_period(m, primes, a, order, later - earlier)
  powers.exponents_add(m, a, later - earlier, earlier)
  powers.exponents_add(m, a, earlier, order - earlier)
  ring.one_times(m, power(m, a, earlier))
  if power(m, a, earlier) == power(m, a, later) {
    fields.factor_cancels(m, power(m, a, later - earlier), 1, power(m, a, earlier))
  }
}

pub proof fn passing_generates(m: Modulus, primes: [u64], a: u64) {
  spec order = (1 << m.width) - 1

  require is_field(m), are_all_primes(primes, order), passes_test(m, primes, a)
  require is_element(m.width, a), a != 0

  claim generates(m, a)

  fields.powers_come_back(m, a)
  exponents = range_list(0, order)

  prove every later in 0..order {
    every earlier in 0..later { power(m, a, earlier) != power(m, a, later) }
  } by {
    powers_differ(m, primes, a, earlier, later)
  }

  pigeonhole_in_range(exponents, exponent => Int(power(m, a, exponent)), 1, order + 1)
}

// Powers that come back to 1 early are too few to reach every element.
proof fn short_period_misses(m: Modulus, a: u64, period: Int) {
  spec count = 1 << m.width

  require 0 < period < count - 1, power(m, a, period) == 1

  claim not generates(m, a)

  if generates(m, a) {
    reached = range_list(0, period).map(exponent => Int(power(m, a, exponent)))
    prove every exponent in 0..count - 1 { reached.has(Int(power(m, a, exponent))) } by {
      powers.powers_repeat(m, a, period, exponent)
    }

    prove every element in 1..count { reached.has(element) }
    pigeonhole(range_list(1, count), element => element, reached)
  }
}

pub proof fn failing_does_not_generate(m: Modulus, primes: [u64], a: u64) {
  spec order = (1 << m.width) - 1

  require every prime in primes { 1 < prime <= order }
  require not passes_test(m, primes, a)

  claim not generates(m, a)

  if primes.first_where(prime => prime > 1 and power(m, a, order / prime) == 1) is some(prime) {
    short_period_misses(m, a, order / prime)
  }
}
