// Plans the repair of a code's lost shards, and runs the plan on stripes.

import ./code { Code, StripeError, check_multiplier }
import ./field { Field }
import ./multiplier { Multiplier }
import ./symbols { BufferError }
import ./tableau { Tableau }

// Shard `wanted[i]` is the sum over j of `rows[i][j]` times shard `reads[j]`. One plan serves any
// number of stripes, of any length.
pub type RepairPlan {
  pub readonly field: Field,
  pub readonly reads: List<Int>,
  pub readonly wanted: List<Int>,
  pub readonly rows: List<List<u64>>,
}

// `lost` has each wanted shard that the survivors don't determine, in the order asked for.
pub type PlanError = shard_out_of_range(Int) | shard_repeated(Int) | lost(List<Int>)

PlanError is Shown {
  fn text(self) -> Text {
    match self {
      :shard_out_of_range(shard) => "the code has no shard {shard}"
      :shard_repeated(shard) => "shard {shard} is named twice"
      :lost(shards) => "the survivors don't determine the shards {shards}"
    }
  }
}

// The survivors come most preferred first. The plan keeps each that isn't a combination of those
// already kept, and reads just the kept ones that some wanted shard uses.
pub fn RepairPlan.new(code: Code, survivors: [Int], wanted: [Int]) -> RepairPlan fails PlanError {
  check_numbers(code.shard_count(), survivors + wanted)

  var ranks = List.filled(code.shard_count(), survivors.size)
  for rank, survivor in survivors { ranks[survivor] = rank }
  tableau = Tableau.preferring(code, survivors, ranks)

  (width, places) = (tableau.width, tableau.places[..])
  lost = wanted.filter(shard => {
    places[shard] < width
      or tableau.worst_column(places[shard] - width, ranks, survivors.size) is not none
  })

  if not lost.is_empty() { fail :lost(lost) }

  whole_rows = wanted.map(shard => tableau.rows[places[shard] - width][..])
  reads = survivors.filter(shard => {
    places[shard] < width and whole_rows.any(row => row[places[shard]] != 0)
  })

  rows = whole_rows.map(row => reads.map(shard => row[places[shard]]))
  RepairPlan { field: code.field, reads, wanted: copy wanted, rows }
}

fn check_numbers(shard_count: Size, numbers: [Int]) fails PlanError {
  var is_named = List.filled(shard_count, false)
  for shard in numbers {
    if not (0 <= shard < shard_count) { fail :shard_out_of_range(shard) }
    if is_named[shard] { fail :shard_repeated(shard) }
    is_named[shard] = true
  }
}

// Takes the shards in `reads`, and fills the targets with those in `wanted`, both in order.
pub fn RepairPlan.run(self, multiplier: Multiplier, sources: [[u8]], edit targets: [List<u8>])
    fails StripeError | BufferError {
  claim never allocates

  check_multiplier(@field, multiplier)
  if sources.size != @reads.size or targets.size != @wanted.size {
    fail StripeError.wrong_shard_count
  }

  multiplier.combine(@rows, sources, edit targets)
}
