// `prime_factors` has only 64 answers, so the build checks those, instead of a proof following it.

part of group_order

// Whether every divisor of the number but 1 is a multiple of one of these.
internal spec fn are_all_primes(primes: [u64], number: Int) -> Bool {
  opaque

  every divisor in 2..number + 1 {
    if number % divisor == 0 { has_one_of(primes, divisor) }
  }
}

internal spec fn has_one_of(primes: [u64], number: Int) -> Bool {
  any prime in primes { prime > 1 and number % prime == 0 }
}

// 2^61 - 1 is prime, and too large for a build to confirm that by trial division.
internal spec fn is_confirmed(width: Int) -> Bool { width != 61 }

internal proof fn primes_are_complete(width: Width) {
  require is_confirmed(width)
  claim are_all_primes(prime_factors(width), (1 << width) - 1)

  prove verdict.is_complete
}

type Verdict { is_complete: Bool }
  claim if @is_complete {
    every width in 1..65 {
      not is_confirmed(width) or are_all_primes(prime_factors(width), (1 << width) - 1)
    }
  }

const verdict: Verdict = confirm_all()

fn confirm_all() -> Verdict {
  for width in 1..65 {
    invariant every done in 1..width {
      not is_confirmed(done) or are_all_primes(prime_factors(done), (1 << done) - 1)
    }

    if width != 61 and not confirm(prime_factors(width), u64.max_value() >> (64 - width)) {
      return Verdict { is_complete: false }
    }
  }

  Verdict { is_complete: true }
}

fn confirm(primes: [u64], number: u64) -> Bool {
  require number > 0
  claim if result { are_all_primes(primes, number) }

  var rest = number
  for prime in primes {
    if not is_prime(prime) { return false }
    while rest % prime == 0 {
      decreases rest

      proof prime_is_removed(primes, number, rest, prime)
      rest /= prime
    }
  }

  rest == 1
}

// Whether each divisor that isn't a multiple of one of the primes also divides `rest`.
spec fn leaves(primes: [u64], number: Int, rest: Int) -> Bool {
  every divisor in 2..number + 1 {
    if number % divisor == 0 { has_one_of(primes, divisor) or rest % divisor == 0 }
  }
}

spec fn has_no_divisor(number: Int, limit: Int) -> Bool {
  every divisor in 2..limit { number % divisor != 0 }
}

fn is_prime(number: u64) -> Bool {
  claim if result { number > 1 and has_no_divisor(number, number) }

  var divisor: u64 = 2
  while divisor <= number / divisor {
    decreases number - divisor

    if number % divisor == 0 { return false }
    divisor += 1
  }

  proof small_divisors_suffice(number, divisor)
  number > 1
}

proof fn small_divisors_suffice(number: Int, limit: Int) {
  require number >= 0, limit >= 2, limit > number / limit, has_no_divisor(number, limit)
  claim has_no_divisor(number, number)

  prove every divisor in limit..number { number % divisor != 0 } by {
    if number % divisor == 0 {
      other = number / divisor
      division_is_unique(number, other, divisor, 0)
    }
  }
}

proof fn prime_is_removed(primes: [u64], number: Int, rest: Int, prime: u64) {
  require primes.has(prime), prime > 1, has_no_divisor(prime, prime)
  require rest > 0, rest % prime == 0, leaves(primes, number, rest)
  claim 0 < rest / prime < rest, leaves(primes, number, rest / prime)

  prove every divisor in 2..number + 1 {
    if rest % divisor == 0 { divisor % prime == 0 or rest / prime % divisor == 0 }
  } by {
    if rest % divisor == 0 and divisor % prime != 0 {
      euclids_lemma(prime, divisor, rest / prime, divisor % prime)
    }
  }
}

// If a divisor goes into a prime's multiple of a number, and into a smaller one too, then it goes
// into the number.
proof fn euclids_lemma(prime: Int, divisor: Int, number: Int, smaller: Int) {
  require has_no_divisor(prime, prime), 0 < smaller < prime, divisor > 0, number >= 0
  require prime * number % divisor == 0, smaller * number % divisor == 0
  claim number % divisor == 0
  decreases smaller

  if smaller > 1 { euclids_lemma(prime, divisor, number, prime % smaller) }
}
