part of repair

// The same as `Tableau.constant`, with a value for any numbers.
spec fn constant_in(tableau: Tableau, target: Int, source: Int) -> u64 {
  if tableau.places.get(target) is some(place)
      and place >= tableau.column_count
      and tableau.places.get(source) is some(column)
      and column < tableau.column_count {
    tableau.rows[place - tableau.column_count][column]
  } else {
    0
  }
}

spec fn is_used(tableau: Tableau, wanted: [Int], source: Int) -> Bool {
  any target in wanted { constant_in(tableau, target, source) != 0 }
}

spec fn RepairPlan.is_from(self, tableau: Tableau, survivors: [Int]) -> Bool {
  @reads == survivors.filter(source => is_used(tableau, @wanted, source))
    and every index, target in @wanted {
      every column, source in @reads {
        @rows[index][column] == constant_in(tableau, target, source)
      }
    }
}

// What `RepairPlan.new` knows once it has made its plan.
spec fn is_planned(
  code: Code,
  tableau: Tableau,
  survivors: [Int],
  ranks: [Int],
  plan: RepairPlan,
) -> Bool {
  tableau.is_for(code)
    and tableau.is_settled(ranks, survivors.size)
    and are_ranks(ranks, survivors)
    and plan.field == code.field
    and plan.is_from(tableau, survivors)
    and every shard in plan.wanted {
      0 <= shard < ranks.size
        and tableau.uses_only(tableau.places[shard] - tableau.column_count, ranks, survivors.size)
    }
}

proof fn reads_are_used(
  code: Code,
  tableau: Tableau,
  survivors: [Int],
  ranks: [Int],
  plan: RepairPlan,
) {
  require is_planned(code, tableau, survivors, ranks, plan)
  claim every shard: Int {
    plan.reads.has(shard) == (survivors.has(shard) and is_used(tableau, plan.wanted, shard))
  }

  claim every shard in plan.reads {
    0 <= shard < ranks.size and tableau.places[shard] < tableau.column_count
  }

  claim every later in 0..plan.reads.size {
    every index in 0..later { plan.reads[index] != plan.reads[later] }
  }
}

proof fn plan_reads_sparingly(
  code: Code,
  tableau: Tableau,
  survivors: [Int],
  ranks: [Int],
  plan: RepairPlan,
) {
  require is_planned(code, tableau, survivors, ranks, plan)
  claim plan.reads_sparingly(code, survivors)

  reads_are_used(code, tableau, survivors, ranks, plan)
  prove every rank, shard in survivors {
    if plan.reads.has(shard) { not code.determines(survivors[..rank], shard) }
  } by {
    gives_what_is_determined(code, tableau, survivors, ranks, rank, shard)
  }

  prove every column in 0..plan.reads.size {
    any row in plan.rows { row[column] != 0 }
  } by {
    prove plan.reads.has(plan.reads[column])
  }
}

proof fn plan_fits_codeword(
  code: Code,
  tableau: Tableau,
  survivors: [Int],
  ranks: [Int],
  plan: RepairPlan,
  word: List<u64>,
  index: Int,
) {
  spec m = code.field.modulus

  require is_planned(code, tableau, survivors, ranks, plan),
    is_codeword(m, code.rows, word),
    0 <= index < plan.wanted.size

  claim word.get(plan.wanted[index])
    == dot(m, plan.rows[index], values_at(word, plan.reads), plan.reads.size)

  target = plan.wanted[index]
  row = tableau.rows[tableau.places[target] - tableau.column_count]
  (columns, values) =
    (plan.reads.map(shard => tableau.places.get(shard) else 0), values_at(word, tableau.shards))
  reads_are_used(code, tableau, survivors, ranks, plan)
  codeword_meets_row(code, tableau, word, tableau.places[target] - tableau.column_count)

  prove every column in 0..row.size {
    row[column] == 0 or any at in 0..columns.size { columns[at] == column }
  } by {
    if row[column] != 0 {
      source = tableau.shards[column]
      prove survivors[ranks[source]] == source and constant_in(tableau, target, source) != 0
    }
  }

  dots.dot_is_gathered(m, row, values, columns, columns.size)
  prove values_at(row, columns) == plan.rows[index]
  prove values_at(values, columns) == values_at(word, plan.reads)
}

// One symbol of each shard.
spec fn symbols_at(m: Modulus, shards: [[u8]], index: Int) -> List<u64> {
  opaque

  claim result.size == shards.size
  claim every at in 0..shards.size {
    result[at] == symbol_at(shards[at], symbol_bytes(m.width), index)
  }

  shards.map(shard => symbol_at(shard, symbol_bytes(m.width), index))
}

proof fn combination_is_dot(
  m: Modulus,
  constants: [u64],
  sources: [[u8]],
  values: [u64],
  index: Int,
  count: Int,
) {
  require 0 <= count <= min(constants.size, min(sources.size, values.size))
  require every at in 0..count {
    values[at] == symbol_at(sources[at], symbol_bytes(m.width), index)
  }

  claim combination(m, constants, sources, index, count) == dot(m, constants, values, count)
  decreases count

  if count > 0 {
    combination_is_dot(m, constants, sources, values, index, count - 1)
  }
}

proof fn symbols_are_codeword(code: Code, stripe: [[u8]], index: Int) {
  spec (m, size) = (code.field.modulus, code.field.symbol_size())

  require code.is_valid(stripe), 0 <= index < stripe[0].size / size

  claim is_codeword(m, code.rows, symbols_at(m, stripe, index))
  claim every shard in stripe { is_element(m.width, symbol_at(shard, size, index)) }

  (count, word) = (code.data_count, symbols_at(m, stripe, index))
  data = stripe[..count]
  prove every row in 0..code.rows.size {
    is_element(m.width, word[count + row])
      and word[count + row] == dot(m, code.rows[row], word, count)
  } by {
    stripes.combined_symbol(m, code.rows[row], data, stripe[count + row], index)
    combination_is_dot(m, code.rows[row], data, word, index, count)
  }
}

proof fn valid_shard_is_accepted(code: Code, stripe: [[u8]], shard: Int) {
  spec (m, size) = (code.field.modulus, code.field.symbol_size())

  require code.is_valid(stripe), 0 <= shard < stripe.size

  claim stripe[0].size % size == 0 and code.field.accepts(stripe[shard])

  prove every index in 0..stripe[0].size / size {
    is_element(m.width, symbol_at(stripe[shard], size, index))
  } by {
    symbols_are_codeword(code, stripe, index)
  }
}

proof fn symbol_has_byte(size: Int, buffer: [u8], at: Int) {
  require size is 1 | 2 | 4 | 8, 0 <= at < buffer.size
  claim buffer[at] == model.byte_in(symbol_at(buffer, size, at / size), size, at)
}

proof fn plan_fits(
  code: Code,
  tableau: Tableau,
  survivors: [Int],
  ranks: [Int],
  plan: RepairPlan,
  stripe: [[u8]],
) {
  spec (m, size) = (code.field.modulus, code.field.symbol_size())

  require is_planned(code, tableau, survivors, ranks, plan), code.is_valid(stripe)

  claim plan.fits(stripe)

  valid_shard_is_accepted(code, stripe, 0)
  prove every shard in 0..stripe.size { code.field.accepts(stripe[shard]) }

  sources = shards_at(stripe, plan.reads)
  prove every index, shard in plan.wanted {
    is_combined(m, plan.rows[index], sources, stripe[shard], stripe[0].size)
  } by {
    prove every at in 0..stripe[0].size {
      stripe[shard][at] == combined_byte(m, plan.rows[index], sources, at)
    } by {
      word = symbols_at(m, stripe, at / size)
      symbols_are_codeword(code, stripe, at / size)
      plan_fits_codeword(code, tableau, survivors, ranks, plan, word, index)
      combination_is_dot(
        m,
        plan.rows[index],
        sources,
        values_at(word, plan.reads),
        at / size,
        sources.size,
      )
      symbol_has_byte(size, stripe[shard], at)
    }
  }
}
