part of tableau

internal spec fn Tableau.sum(self, m: Modulus, row: Int, word: [u64]) -> u64 {
  require 0 <= row < @rows.size

  dot(m, @rows[row], values_at(word, @shards), @column_count)
}

// Whether the word has an element for each shard, and meets each row's equation.
internal spec fn Tableau.holds(self, m: Modulus, word: [u64]) -> Bool {
  opaque

  word.size == @shards.size
    and are_elements(m, word)
    and every row in 0..@rows.size { word[@shards[@column_count + row]] == @sum(m, row, word) }
}

internal spec fn Tableau.has_codewords(self, code: Code) -> Bool {
  opaque

  every word: List<u64> {
    @holds(code.field.modulus, word) == is_codeword(code.field.modulus, code.rows, word)
  }
}

spec fn is_solved(m: Modulus, row: [u64], column: Int, solved: [u64]) -> Bool {
  0 <= column < row.size
    and solved.size == row.size
    and are_elements(m, solved)
    and product(m, row[column], solved[column]) == 1
    and every at in 0..row.size {
      at == column or solved[at] == product(m, solved[column], row[at])
    }
}

spec fn is_substituted(
  m: Modulus,
  solved: [u64],
  column: Int,
  before: [u64],
  after: [u64],
) -> Bool {
  0 <= column < before.size
    and solved.size == before.size
    and after.size == before.size
    and are_elements(m, after)
    and every at in 0..after.size {
      after[at]
        == (if at == column { 0 } else { before[at] }) ^ product(m, before[column], solved[at])
    }
}

spec fn is_exchange(m: Modulus, before: Tableau, after: Tableau, row: Int, column: Int) -> Bool {
  place = before.column_count + row
  0 <= row < before.rows.size
    and 0 <= column < before.column_count
    and after.column_count == before.column_count
    and after.rows.size == before.rows.size
    and after.shards[column] == before.shards[place]
    and after.shards[place] == before.shards[column]
    and (every at in 0..after.shards.size {
      at == column or at == place or after.shards[at] == before.shards[at]
    })
    and is_solved(m, before.rows[row], column, after.rows[row])
    and every other in 0..after.rows.size {
      other == row
        or is_substituted(m, after.rows[row], column, before.rows[other], after.rows[other])
    }
}

proof fn code_is_tableau(code: Code, tableau: Tableau) {
  require tableau.column_count == code.data_count, tableau.rows == code.rows
  require every place, shard in tableau.shards { shard == place }
  claim tableau.is_for(code)

  m = code.field.modulus
  prove every word: List<u64> { tableau.holds(m, word) == is_codeword(m, code.rows, word) } by {
    prove code.rows[0].size == code.data_count
    if word.size == code.shard_count() { prove values_at(word, tableau.shards) == word }
  }
}

// `x` and `y` have the columns' values before and after an exchange.
spec fn differ_only_at(m: Modulus, x: [u64], y: [u64], column: Int, count: Int) -> Bool {
  0 <= column < count <= min(x.size, y.size)
    and is_element(m.width, x[column])
    and is_element(m.width, y[column])
    and every at in 0..count { at == column or x[at] == y[at] }
}

proof fn solving_keeps_equation(
  m: Modulus,
  row: [u64],
  column: Int,
  solved: [u64],
  x: [u64],
  y: [u64],
) {
  require is_solved(m, row, column, solved),
    are_elements(m, row),
    differ_only_at(m, x, y, column, row.size)
  claim (y[column] == dot(m, row, x, row.size)) == (x[column] == dot(m, solved, y, row.size))

  (count, pivot, inverse) = (row.size, row[column], solved[column])
  (moved, zeros) = (row.with_item_at(column, 1), row.map(_ => u64(0)))
  (sum, term) = (dot(m, row, x, count), product(m, pivot, x[column]))
  ring.times_one(m, inverse)
  dots.dot_is_zero(m, zeros, y, count)
  dots.dot_is_linear(m, zeros, inverse, moved, solved, y, count)
  dots.one_term_differs(m, row, x, moved, y, column, count)
  ring.one_times(m, y[column])
  whole = sum ^ (term ^ y[column])
  prove dot(m, solved, y, count) == product(m, inverse, whole)
  prove (y[column] == sum) == (whole == term) by bits

  dots.dot_is_element(m, moved, y, count)
  ring.inverse_undoes(m, pivot, inverse, whole)
  ring.product_commutes(m, pivot, inverse)
  ring.inverse_undoes(m, inverse, pivot, x[column])
}

proof fn substituting_keeps_sum(
  m: Modulus,
  solved: [u64],
  column: Int,
  before: [u64],
  after: [u64],
  x: [u64],
  y: [u64],
) {
  require is_substituted(m, solved, column, before, after),
    differ_only_at(m, x, y, column, before.size)
  require are_elements(m, solved),
    are_elements(m, before),
    x[column] == dot(m, solved, y, before.size)
  claim dot(m, after, y, before.size) == dot(m, before, x, before.size)

  others = before.with_item_at(column, 0)
  dots.dot_is_linear(m, others, before[column], solved, after, y, before.size)
  dots.one_term_differs(m, others, y, before, x, column, before.size)
}

proof fn exchange_keeps_word(
  m: Modulus,
  before: Tableau,
  after: Tableau,
  row: Int,
  column: Int,
  word: [u64],
) {
  require is_exchange(m, before, after, row, column),
    every other in before.rows { are_elements(m, other) }
  claim after.holds(m, word) == before.holds(m, word)

  if word.size == before.shards.size and are_elements(m, word) {
    (x, y, count) =
      (values_at(word, before.shards), values_at(word, after.shards), before.column_count)
    solving_keeps_equation(m, before.rows[row], column, after.rows[row], x, y)
    is_met = word[before.shards[count + row]] == before.sum(m, row, word)
    if is_met {
      prove every other in 0..before.rows.size {
        (word[after.shards[count + other]] == after.sum(m, other, word))
          == (word[before.shards[count + other]] == before.sum(m, other, word))
      } by {
        if other != row {
          substituting_keeps_sum(
            m,
            after.rows[row],
            column,
            before.rows[other],
            after.rows[other],
            x,
            y,
          )
        }
      }
    }
  }
}

proof fn exchange_keeps_code(code: Code, before: Tableau, after: Tableau, row: Int, column: Int) {
  spec m = code.field.modulus

  require before.is_for(code), is_exchange(m, before, after, row, column)

  claim after.is_for(code)

  prove every word: List<u64> { after.holds(m, word) == is_codeword(m, code.rows, word) } by {
    exchange_keeps_word(m, before, after, row, column, word)
  }
}

internal proof fn codeword_meets_row(code: Code, tableau: Tableau, word: List<u64>, row: Int) {
  spec m = code.field.modulus

  require tableau.is_for(code), is_codeword(m, code.rows, word), 0 <= row < tableau.rows.size

  claim word.size == tableau.shards.size
    and word[tableau.shards[tableau.column_count + row]] == tableau.sum(m, row, word)

  prove tableau.holds(m, word)
}

// The stripe that has 1 in this column, and 0 in the others.
spec fn Tableau.unit(self, column: Int) -> List<u64> {
  opaque

  require 0 <= column < @column_count
  claim result.size == @places.size
  claim every shard, place in @places {
    result[shard]
      == if place >= @column_count {
        @rows[place - @column_count][column]
      } else if place == column {
        1
      } else {
        0
      }
  }

  @places.map(place => {
    if place >= @column_count {
      @rows[place - @column_count][column]
    } else if place == column {
      u64(1)
    } else {
      0
    }
  })
}

proof fn unit_is_codeword(code: Code, tableau: Tableau, column: Int) {
  spec m = code.field.modulus

  require tableau.is_for(code), 0 <= column < tableau.column_count

  claim is_codeword(m, code.rows, tableau.unit(column))

  word = tableau.unit(column)
  prove every row in 0..tableau.rows.size {
    word[tableau.shards[tableau.column_count + row]] == tableau.sum(m, row, word)
  } by {
    dots.one_term_is_all(
      m,
      tableau.rows[row],
      values_at(word, tableau.shards),
      column,
      tableau.column_count,
    )
    ring.times_one(m, tableau.rows[row][column])
  }
}

// No survivor before `end` sees a column whose shard comes later, so they don't determine a shard
// that does.
proof fn later_column_is_unseen(
  code: Code,
  tableau: Tableau,
  survivors: [Int],
  ranks: [Int],
  end: Int,
  column: Int,
  shard: Int,
) {
  require tableau.is_for(code),
    tableau.is_settled(ranks, survivors.size),
    are_ranks(ranks, survivors)
  require 0 <= end <= survivors.size,
    0 <= column < tableau.column_count,
    ranks[tableau.shards[column]] >= end
  require 0 <= shard < ranks.size, tableau.unit(column)[shard] != 0
  claim not code.determines(survivors[..end], shard)

  unit_is_codeword(code, tableau, column)

  // Each of those survivors has another column, or a row that doesn't use this one.
  prove every rank in 0..end { tableau.unit(column)[survivors[rank]] == 0 }
}

proof fn given_is_determined(
  code: Code,
  tableau: Tableau,
  survivors: [Int],
  ranks: [Int],
  end: Int,
  shard: Int,
) {
  spec m = code.field.modulus

  require tableau.is_for(code), are_ranks(ranks, survivors), 0 <= end <= survivors.size
  require 0 <= shard < tableau.places.size,
    tableau.uses_only(tableau.places[shard] - tableau.column_count, ranks, end)

  claim code.determines(survivors[..end], shard)

  (row, given) = (tableau.places[shard] - tableau.column_count, survivors[..end])
  prove every word: List<u64> {
    if is_codeword(m, code.rows, word) and every survivor in given { word.get(survivor) == 0 } {
      word.get(shard) == 0
    }
  } by {
    codeword_meets_row(code, tableau, word, row)
    values = values_at(word, tableau.shards)
    dots.dot_is_zero(m, tableau.rows[row], values, tableau.column_count)
  }
}

internal proof fn gives_what_is_determined(
  code: Code,
  tableau: Tableau,
  survivors: [Int],
  ranks: [Int],
  end: Int,
  shard: Int,
) {
  require tableau.is_for(code),
    tableau.is_settled(ranks, survivors.size),
    are_ranks(ranks, survivors)
  require 0 <= end <= survivors.size, 0 <= shard < ranks.size, ranks[shard] >= end
  claim code.determines(survivors[..end], shard)
    == tableau.uses_only(tableau.places[shard] - tableau.column_count, ranks, end)

  (place, row) = (tableau.places[shard], tableau.places[shard] - tableau.column_count)
  if row < 0 {
    later_column_is_unseen(code, tableau, survivors, ranks, end, place, shard)
  } else if tableau.uses_only(row, ranks, end) {
    given_is_determined(code, tableau, survivors, ranks, end, shard)
  } else {
    prove every column in 0..tableau.column_count {
      if tableau.rows[row][column] != 0 and ranks[tableau.shards[column]] >= end {
        not code.determines(survivors[..end], shard)
      }
    } by {
      later_column_is_unseen(code, tableau, survivors, ranks, end, column, shard)
    }
  }
}
