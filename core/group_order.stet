// Factors 2^width - 1, which is the order of a field's multiplicative group.

part proofs/group_order

import ./modulus { Width }

// Returns each prime factor once.
internal fn prime_factors(width: Width) -> List<u64> {
  claim every prime in result { 1 < prime < 1 << width }

  var primes = List<u64>()
  for period in 2..=width {
    if width % period != 0 { continue }

    // The primes that divide a shorter number of this form have already been found.
    var rest = u64.max_value() >> (64 - period)
    for prime in primes {
      invariant 0 < rest < 1 << width

      rest = without_factor(rest, prime)
    }

    is_whole = rest > 1 and is_mersenne_prime(period)
    primes.append(if is_whole { [rest] } else { factors_one_above(rest, period) })
  }

  primes
}

// Trial division of a number whose prime factors are all one above a multiple of `period`. By
// Fermat's little theorem, that's so of a prime that divides 2^period - 1 and no shorter 2^n - 1.
fn factors_one_above(number: u64, period: Width) -> List<u64> {
  claim every prime in result { 1 < prime <= number }

  var primes = List<u64>(), rest = number, candidate = u64(period) + 1
  while candidate <= rest / candidate {
    if rest % candidate == 0 {
      primes.push(candidate)
      rest = without_factor(rest, candidate)
    }

    candidate += u64(period)
  }

  if rest > 1 { primes.push(rest) }
  primes
}

fn without_factor(number: u64, prime: u64) -> u64 {
  require number > 0, prime > 1
  claim 0 < result <= number

  var rest = number
  while rest % prime == 0 { rest /= prime }
  rest
}

// The Lucas-Lehmer test of 2^exponent - 1, which saves 25 million trial divisions of 2^61 - 1.
fn is_mersenne_prime(exponent: Width) -> Bool {
  if exponent % 2 == 0 { return exponent == 2 }

  number = (i128(1) << exponent) - 1
  var term = i128(4)
  for _ in 2..exponent {
    invariant 0 <= term < 1 << 63

    term = (term * term - 2).floor_mod(number)
  }

  term == 0
}
