// Rewrites a code's equations so that they give its shards in terms of the preferred ones.
//
// A code already gives each parity shard in terms of the data. So there's no matrix to invert: a
// survivor just trades places with a shard that it depends on. That takes at most min(k, m)
// exchanges, of k * m products each.

import ./code { Code }
import ./field { Field }

// The same code, with its shards in another order. The first `width` places stand for the data, one
// to a column, and each later place has a row.
internal type Tableau {
  internal readonly width: Size,
  internal readonly rows: List<List<u64>>,

  // The shard in each place, and the place of each shard.
  internal readonly shards: List<Int>,
  internal readonly places: List<Int>,
}

// Gives a column to each survivor that isn't a combination of earlier ones. A shard's rank is its
// position among the survivors, or their number if it isn't one.
internal fn Tableau.preferring(code: Code, survivors: [Int], ranks: [Int]) -> Tableau {
  numbers = List.filled_by(code.shard_count(), shard => shard)
  var tableau = Tableau {
    width: code.data_count,
    rows: code.rows,
    shards: numbers,
    places: numbers,
  }

  for rank, survivor in survivors {
    row = tableau.places[survivor] - tableau.width
    if row >= 0 and tableau.worst_column(row, ranks, rank) is some(column) {
      tableau.exchange(code.field, row, column)
    }
  }

  tableau
}

// Of the columns that a row uses, the one with the highest rank, if that's at least `least`. Any of
// those could be exchanged, but only this one is sure never to be needed back.
internal fn Tableau.worst_column(self, row: Size, ranks: [Int], least: Int) -> Size? {
  var worst: Size? = none, highest = least
  for column, entry in @rows[row] {
    rank = ranks[@shards[column]]
    if entry != 0 and rank >= highest { (worst, highest) = (some(column), rank) }
  }

  worst
}

// Has a row's shard and a column's trade places.
fn Tableau.exchange(edit self, field: Field, row: Size, column: Size) {
  solved = solved_for(field, @rows[row], column)
  for index in 0..@rows.size {
    if index != row { substitute(field, solved, column, edit @rows[index]) }
  }

  @rows[row] = solved
  @places.swap(@shards[column], @shards[@width + row])
  @shards.swap(column, @width + row)
}

// The row that gives a column's shard, once this row's own shard has taken that column.
fn solved_for(field: Field, row: [u64], column: Size) -> List<u64> {
  inverse = field.inverse(row[column]) else panic("the row uses this column")
  var solved = row.map(entry => field.multiply(inverse, entry))
  solved[column] = inverse
  solved
}

// Replaces the row's use of a column's shard by the combination that gives that shard.
fn substitute(field: Field, solved: [u64], column: Size, edit row: [u64]) {
  factor = row[column]
  if factor == 0 { return }

  row[column] = 0
  for at, entry in solved { row[at] ^= field.multiply(factor, entry) }
}
