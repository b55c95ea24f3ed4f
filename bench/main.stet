// Times each method, and the automatic choice, on buffers of several lengths. Each figure is the
// best time for one `multiply_add`, in nanoseconds.

import galois { Field, Method, Multiplier }
import random
import extra/timing
import ../support/inputs { random_element, uniform_buffer }

const allowance = 1 << 20
const symbol_counts = [1, 4, 16, 32, 64, 128, 1024, 16_384]

fn main() {
  header = symbol_counts.map(count => "{count}".pad_start(9)).join("")
  for width in [8, 12, 16, 24, 32, 64] {
    field = Field.of_width(width)
    Console.print("{"GF(2^{width}), symbols:".pad_end(20)}{header}")
    for method in Method.all {
      if method.table_bytes(field) is not none {
        print_times(method.name, Multiplier.using(method, field, allowance))
      }
    }

    print_times("automatic", Multiplier.new(field, allowance))
  }
}

fn print_times(name: Str, multiplier: Multiplier) {
  times = symbol_counts.map(count => best_time(multiplier, count).to_fixed(0).pad_start(9))
  Console.print("  {name.pad_end(18)}{times.join("")}")
}

fn best_time(multiplier: Multiplier, symbol_count: Size) -> F64 {
  field = multiplier.field
  var rng = random.new(1)
  source = uniform_buffer(field, symbol_count, edit rng)
  var target = copy source
  constants = timing.inputs(List.filled_by(64, _ => random_element(field, edit rng) | 2))
  report = timing.run(timing.Options { time_per_case: 50ms, rounds: 25 }, (edit bench) => {
    bench.time("multiply_add", constants, constant => {
      multiplier.multiply_add(constant, source, edit target)
      target[0]
    })
  })

  report.cases[0].best()
}
