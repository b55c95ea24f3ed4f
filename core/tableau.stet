// Rewrites a code's equations so that they give its shards in terms of the preferred ones.
//
// A code already gives each parity shard in terms of the data. So there's no matrix to invert: a
// survivor just trades places with a shard that it depends on. That takes at most min(k, m)
// exchanges, of k * m products each.

part proofs/tableau

import ./code { Code }
import ./field { Field }
import ./laws/dots { values_at }
import ./laws/ring
import ./laws/stripes { are_elements }
import ./model { determines, dot, is_codeword, is_element, product }
import ./modulus { Modulus }

// The same code, with its shards in another order. The first `column_count` places stand for the
// data, one to a column, and each later place has a row.
internal type Tableau {
  internal readonly column_count: Size,
  internal readonly rows: List<List<u64>>,

  // The shard in each place, and the place of each shard.
  internal readonly shards: List<Int>,
  internal readonly places: List<Int>,
}
  claim every row in @rows { row.size == @column_count }
  claim @shards.size == @column_count + @rows.size and @places.size == @shards.size
  claim every place, shard in @shards { 0 <= shard < @places.size and @places[shard] == place }
  claim every shard, place in @places { 0 <= place < @shards.size and @shards[place] == shard }

// Whether the tableau has just the stripes that the code has.
internal spec fn Tableau.is_for(self, code: Code) -> Bool {
  @column_count == code.data_count
    and @rows.size == code.rows.size
    and (every row in @rows { are_elements(code.field.modulus, row) })
    and @has_codewords(code)
}

// Whether each shard of a rank below `end` that has a row uses only shards that come before it.
internal spec fn Tableau.is_settled(self, ranks: [Int], end: Int) -> Bool {
  ranks.size == @shards.size and every index, row in @rows {
    every column, entry in row {
      entry == 0
        or ranks[@shards[@column_count + index]] >= end
        or ranks[@shards[column]] < ranks[@shards[@column_count + index]]
    }
  }
}

// A shard's rank is its position among the survivors, or their number if it isn't one.
internal spec fn are_ranks(ranks: [Int], survivors: [Int]) -> Bool {
  (every rank, shard in survivors { 0 <= shard < ranks.size and ranks[shard] == rank })
    and every shard, rank in ranks { rank == survivors.size or survivors.get(rank) == shard }
}

// Gives a column to each survivor that isn't a combination of earlier ones.
internal fn Tableau.preferring(code: Code, survivors: [Int], ranks: [Int]) -> Tableau {
  proved require are_ranks(ranks, survivors), ranks.size == code.shard_count()
  claim result.is_for(code) and result.is_settled(ranks, survivors.size)

  numbers = List.filled_by(code.shard_count(), shard => shard)
  var tableau = Tableau {
    column_count: code.data_count,
    rows: code.rows,
    shards: numbers,
    places: numbers,
  }

  proof code_is_tableau(code, tableau)
  for rank, survivor in survivors {
    // The shard that leaves its column comes later, so no row that was settled uses it.
    invariant tableau.is_for(code) and tableau.is_settled(ranks, rank)

    row = tableau.places[survivor] - tableau.column_count
    if row >= 0 and tableau.worst_column(row, ranks, rank) is some(column) {
      spec before = tableau
      tableau.exchange(code.field, row, column)
      proof exchange_keeps_code(code, before, tableau, row, column)
    }
  }

  tableau
}

// Whether the shard has a row that uses only shards whose ranks are below `end`.
internal fn Tableau.gives(self, shard: Int, ranks: [Int], end: Int) -> Bool {
  require 0 <= shard < @places.size, ranks.size == @shards.size
  claim result == @uses_only(@places[shard] - @column_count, ranks, end)

  @places[shard] >= @column_count
    and @worst_column(@places[shard] - @column_count, ranks, end) is none
}

// The constant of `source` in the row of `target`, which is 0 unless the source has a column.
internal fn Tableau.constant(self, target: Int, source: Int) -> u64 {
  require 0 <= target < @places.size, 0 <= source < @places.size, @places[target] >= @column_count

  if @places[source] < @column_count {
    @rows[@places[target] - @column_count][@places[source]]
  } else {
    0
  }
}

// Of the columns that a row uses, the one with the highest rank, if that's at least `least`. Any of
// those could be exchanged, but only this one is sure never to be needed back.
internal fn Tableau.worst_column(self, row: Size, ranks: [Int], least: Int) -> Size? {
  require row < @rows.size, ranks.size == @shards.size
  claim if result is some(column) {
    column < @column_count and @rows[row][column] != 0 and ranks[@shards[column]] >= least
  } else {
    @uses_only(row, ranks, least)
  }

  var worst: Size? = none, highest = least
  for column, entry in @rows[row] {
    invariant highest >= least
      and if worst is some(found) {
        found < @column_count and @rows[row][found] != 0 and ranks[@shards[found]] >= least
      } else {
        highest == least
          and every done in 0..column { @rows[row][done] == 0 or ranks[@shards[done]] < least }
      }

    rank = ranks[@shards[column]]
    if entry != 0 and rank >= highest { (worst, highest) = (some(column), rank) }
  }

  worst
}

// Whether a row uses only shards whose ranks are below `end`.
internal spec fn Tableau.uses_only(self, row: Int, ranks: [Int], end: Int) -> Bool {
  0 <= row < @rows.size
    and ranks.size == @shards.size
    and every column, entry in @rows[row] { entry == 0 or ranks[@shards[column]] < end }
}

// Has a row's shard and a column's trade places.
fn Tableau.exchange(edit self, field: Field, row: Size, column: Size) {
  require row < @rows.size, column < @column_count
  proved require every other in @rows { are_elements(field.modulus, other) }
  claim is_exchange(field.modulus, old self, self, row, column)

  solved = solved_for(field, @rows[row], column)
  for index in 0..@rows.size {
    invariant @rows.size == (old @rows).size and every other in 0..@rows.size {
      if other < index and other != row {
        is_substituted(field.modulus, solved, column, (old @rows)[other], @rows[other])
      } else {
        @rows[other] == (old @rows)[other]
      }
    }

    if index != row { substitute(field, solved, column, edit @rows[index]) }
  }

  @rows[row] = solved
  @places.swap(@shards[column], @shards[@column_count + row])
  @shards.swap(column, @column_count + row)
}

// The row that gives a column's shard, once this row's own shard has taken that column.
fn solved_for(field: Field, row: [u64], column: Size) -> List<u64> {
  require column < row.size
  proved require are_elements(field.modulus, row)
  claim is_solved(field.modulus, row, column, result)

  inverse = field.inverse(row[column]) else panic("the row uses this column")
  var solved = row.map(entry => field.multiply(inverse, entry))
  solved[column] = inverse
  solved
}

// Replaces the row's use of a column's shard by the combination that gives that shard.
fn substitute(field: Field, solved: [u64], column: Size, edit row: [u64]) {
  require column < row.size, solved.size == row.size
  proved require are_elements(field.modulus, solved), are_elements(field.modulus, row)
  claim is_substituted(field.modulus, solved, column, old row, row)

  factor = row[column]
  if factor == 0 { return }

  row[column] = 0
  for at, entry in solved {
    proof ring.sum_is_element(field.width(), row[at], field.product(factor, entry))
    row[at] ^= field.multiply(factor, entry)
  }
}
