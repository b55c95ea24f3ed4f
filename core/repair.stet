// Plans the repair of a code's lost shards, and runs the plan on stripes.

part proofs/repair

import ./code { Code, StripeError, check_multiplier, suits }
import ./field { Field }
import ./laws/cauchy
import ./laws/dots { values_at }
import ./laws/stripes { are_elements, is_combined }
import ./model { combination, combined_byte, dot, is_codeword, is_element, symbol_at, symbol_bytes }
import ./modulus { Modulus }
import ./multiplier { Multiplier }
import ./symbols { BufferError }
import ./tableau { Tableau, are_ranks, codeword_meets_row, gives_what_is_determined }

// Shard `wanted[i]` is the sum over j of `rows[i][j]` times shard `reads[j]`. One plan serves any
// number of stripes, of any length.
pub type RepairPlan {
  pub readonly field: Field,
  pub readonly reads: List<Int>,
  pub readonly wanted: List<Int>,
  pub readonly rows: List<List<u64>>,
}
  claim @rows.size == @wanted.size
  claim every row in @rows {
    row.size == @reads.size and are_elements(@field.modulus, row)
  }

// `lost` has each wanted shard that the survivors don't determine, in the order asked for.
pub type PlanError = shard_out_of_range(Int) | shard_repeated(Int) | lost(List<Int>)

PlanError is Shown {
  fn text(self) -> Text {
    match self {
      :shard_out_of_range(shard) => "the code has no shard {shard}"
      :shard_repeated(shard) => "shard {shard} is named twice"
      :lost(shards) => "the survivors don't determine the shards {shards}"
    }
  }
}

// The survivors come most preferred first. The plan keeps each that isn't a combination of those
// already kept, and reads just the kept ones that some wanted shard uses.
pub fn RepairPlan.new(code: Code, survivors: [Int], wanted: [Int]) -> RepairPlan fails PlanError {
  spec is_well_formed = code.are_shards(survivors + wanted)

  claim succeeds == (is_well_formed and every shard in wanted { code.determines(survivors, shard) })
  claim if is_well_formed and code.is_standard() and survivors.size >= code.data_count { succeeds }
  claim (fails :lost(_)) == (is_well_formed and fails)
  claim if fails :lost(shards) {
    shards == wanted.filter(shard => not code.determines(survivors, shard))
  }

  claim if succeeds { result.field == code.field and result.wanted == wanted }
  claim if succeeds { result.reads_sparingly(code, survivors) }
  claim every stripe: List<[u8]> {
    if succeeds and code.is_valid(stripe) { result.fits(stripe) }
  }

  claim never panics
  claim terminates

  check_numbers(code, survivors + wanted)
  ranks = ranks_of(code, survivors)
  tableau = Tableau.preferring(code, survivors, ranks)

  prove every shard in wanted {
    tableau.gives(shard, ranks, survivors.size) == code.determines(survivors, shard)
  } by {
    gives_what_is_determined(code, tableau, survivors, ranks, survivors.size, shard)
  }

  prove every shard in wanted {
    if code.is_standard() and survivors.size >= code.data_count {
      code.determines(survivors, shard)
    }
  } by {
    cauchy.enough_shards_determine(code.field.modulus, code.data_count, code.rows, survivors, shard)
  }

  lost = wanted.filter(shard => not tableau.gives(shard, ranks, survivors.size))
  if not lost.is_empty() { fail :lost(lost) }

  plan = RepairPlan.of_tableau(code.field, tableau, survivors, wanted)
  proof plan_reads_sparingly(code, tableau, survivors, ranks, plan)
  prove every stripe: List<[u8]> {
    if code.is_valid(stripe) { plan.fits(stripe) }
  } by {
    if code.is_valid(stripe) { plan_fits(code, tableau, survivors, ranks, plan, stripe) }
  }

  plan
}

// Whether the plan reads only survivors that are kept and used, and in the caller's order.
pub spec fn RepairPlan.reads_sparingly(self, code: Code, survivors: [Int]) -> Bool {
  @reads == survivors.filter(shard => @reads.has(shard))
    and (every rank, shard in survivors {
      if @reads.has(shard) { not code.determines(survivors[..rank], shard) }
    })
    and every column in 0..@reads.size {
      any row in @rows { row[column] != 0 }
    }
}

// Whether the shards that the plan reads combine into the ones that it wants, in this stripe.
pub spec fn RepairPlan.fits(self, stripe: [[u8]]) -> Bool {
  stripe.size > 0
    and stripe[0].size % @field.symbol_size() == 0
    and (every shard in stripe { shard.size == stripe[0].size and @field.accepts(shard) })
    and (every shard in @reads { 0 <= shard < stripe.size })
    and every index, shard in @wanted {
      0 <= shard < stripe.size
        and is_combined(
          @field.modulus,
          @rows[index],
          shards_at(stripe, @reads),
          stripe[shard],
          stripe[0].size,
        )
    }
}

pub spec fn shards_at(stripe: [[u8]], numbers: [Int]) -> [[u8]] {
  opaque

  require every shard in numbers { 0 <= shard < stripe.size }
  claim result.size == numbers.size
  claim every index in 0..numbers.size { result[index] == stripe[numbers[index]] }

  numbers.map(shard => stripe[shard])
}

fn check_numbers(code: Code, numbers: [Int]) fails PlanError {
  claim succeeds == code.are_shards(numbers)
  claim never fails :lost(_)

  var is_named = List.filled(code.shard_count(), false)
  for done, shard in numbers {
    invariant every other in 0..is_named.size { is_named[other] == numbers[..done].has(other) }

    if not (0 <= shard < is_named.size) { fail :shard_out_of_range(shard) }
    if is_named[shard] { fail :shard_repeated(shard) }
    is_named[shard] = true
  }
}

fn ranks_of(code: Code, survivors: [Int]) -> List<Int> {
  proved require code.are_shards(survivors)
  claim result.size == code.shard_count() and are_ranks(result, survivors)

  var ranks = List.filled(code.shard_count(), survivors.size)
  for rank, survivor in survivors { ranks[survivor] = rank }
  ranks
}

// Takes the wanted shards' rows, and leaves out the columns that none of them uses.
fn RepairPlan.of_tableau(
  field: Field,
  tableau: Tableau,
  survivors: [Int],
  wanted: [Int],
) -> RepairPlan {
  proved require every shard in survivors { 0 <= shard < tableau.places.size }
  proved require every shard in wanted {
    0 <= shard < tableau.places.size and tableau.places[shard] >= tableau.column_count
  }

  proved require every row in tableau.rows { are_elements(field.modulus, row) }
  claim result.field == field and result.wanted == wanted and result.is_from(tableau, survivors)

  reads = survivors.filter(source => wanted.any(target => tableau.constant(target, source) != 0))
  proof filter_same(
    survivors,
    source => wanted.any(target => tableau.constant(target, source) != 0),
    source => is_used(tableau, wanted, source),
  )
  rows = wanted.map(target => reads.map(source => tableau.constant(target, source)))
  RepairPlan { field, reads, wanted: copy wanted, rows }
}

// Takes the shards in `reads`, and fills the targets with those in `wanted`, both in order.
pub fn RepairPlan.run(self, multiplier: Multiplier, sources: [[u8]], edit targets: [List<u8>])
    fails StripeError | BufferError {
  claim if fails { targets == old targets }
  claim succeeds
    == (suits(@field, multiplier)
      and sources.size == @reads.size
      and multiplier.is_stripe(@rows, sources, old targets))

  // Given its shards of a stripe that it fits, and room for the rest, it gives those back exactly.
  claim every stripe: List<[u8]> {
    if @fits(stripe)
        and sources == shards_at(stripe, @reads)
        and suits(@field, multiplier)
        and targets.size == @wanted.size
        and every target in old targets { target.size == stripe[0].size } {
      succeeds and every index, shard in @wanted { targets[index] == stripe[shard] }
    }
  }

  claim multiplier.keeps_to_allowance()
  claim never allocates

  check_multiplier(@field, multiplier)
  if sources.size != @reads.size or targets.size != @wanted.size {
    fail StripeError.wrong_shard_count
  }

  multiplier.combine(@rows, sources, edit targets)
}
