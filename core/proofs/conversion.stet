// Why one more power decides whether a matrix can match up all the powers of two bases.

part of conversion

// Whether `matrix` goes back from the first base's first powers, and on to the second's.
spec fn joins_powers(
  from: Field,
  from_base: u64,
  to: Field,
  to_base: u64,
  sources: BitMatrix,
  targets: BitMatrix,
  back: BitMatrix,
  matrix: BitMatrix,
) -> Bool {
  width = from.modulus.width
  to.modulus.width == width
    and model.is_element(width, from_base)
    and model.is_element(width, to_base)
    and are_first_powers(from.modulus, from_base, sources.columns)
    and are_first_powers(to.modulus, to_base, targets.columns)
    and back.columns.size == width
    and undoes(width, sources.columns, back.columns)
    and matrix.columns.size == width
    and every bit in 0..width {
      matrix.columns[bit] == image(targets.columns, back.columns[bit])
    }
}

// Both bases are then roots of one polynomial, so the map goes by way of that polynomial's x.
proof fn next_power_suffices(
  from: Field,
  from_base: u64,
  to: Field,
  to_base: u64,
  sources: BitMatrix,
  targets: BitMatrix,
  back: BitMatrix,
  matrix: BitMatrix,
) {
  spec width = from.modulus.width
  spec next = power(from.modulus, from_base, width)

  require joins_powers(from, from_base, to, to_base, sources, targets, back, matrix)
  require image(matrix.columns, next) == power(to.modulus, to_base, width)

  claim is_embedding(from.modulus, to.modulus, matrix.columns)
  claim matches_powers(matrix.columns, from, from_base, to, to_base)

  tail = image(back.columns, next)
  linear.column_sum_fits(width, back.columns, width, next)
  prove tail <= u64.max_value() >> (64 - width) by bits
  hub = Modulus { width, tail }
  linear.maps_compose(back.columns, targets.columns, matrix.columns, width, next)

  // The hub's polynomial has a root at each base.
  embeddings.next_power_gives_root(hub, from.modulus, from_base, sources.columns)
  embeddings.next_power_gives_root(hub, to.modulus, to_base, targets.columns)
  embeddings.root_embeds(hub, from.modulus, from_base, sources.columns)
  embeddings.root_embeds(hub, to.modulus, to_base, targets.columns)
  embeddings.inverse_embeds(hub, from.modulus, sources.columns, back.columns)
  embeddings.embeddings_compose(
    from.modulus, hub, to.modulus, back.columns, targets.columns, matrix.columns,
  )
  linear.maps_compose(back.columns, targets.columns, matrix.columns, width, from_base)
  prove every exponent: Int {
    image(matrix.columns, power(from.modulus, from_base, exponent))
      == power(to.modulus, to_base, exponent)
  } by {
    embeddings.power_is_preserved(from.modulus, to.modulus, matrix.columns, from_base, exponent)
  }
}

// Any matrix that matched the first powers would send the next one where this matrix does.
proof fn no_matrix_matches(
  from: Field,
  from_base: u64,
  to: Field,
  to_base: u64,
  sources: BitMatrix,
  targets: BitMatrix,
  back: BitMatrix,
  matrix: BitMatrix,
) {
  spec width = from.modulus.width
  spec next = power(from.modulus, from_base, width)

  require joins_powers(from, from_base, to, to_base, sources, targets, back, matrix)
  require image(matrix.columns, next) != power(to.modulus, to_base, width)

  claim every columns: List<u64> { not matches_powers(columns, from, from_base, to, to_base) }

  linear.maps_compose(back.columns, targets.columns, matrix.columns, width, next)
  prove image(sources.columns, image(back.columns, next)) == next
  prove every columns: List<u64> { not matches_powers(columns, from, from_base, to, to_base) } by {
    if matches_powers(columns, from, from_base, to, to_base) {
      linear.maps_compose(
        sources.columns,
        columns,
        targets.columns,
        width,
        image(back.columns, next),
      )
    }
  }
}

// No other element shares a power's image.
proof fn logarithms_are_kept(conversion: Conversion, from_base: u64, to_base: u64) {
  spec (from, to) = (conversion.from, conversion.to)

  require matches_powers(conversion.matrix.columns, from, from_base, to, to_base)

  claim conversion.keeps_logarithms(from_base, to_base)

  prove every a: u64 {
    every exponent: Int {
      if model.is_element(from.modulus.width, a)
          and power(to.modulus, to_base, exponent) == conversion.converted(a) {
        power(from.modulus, from_base, exponent) == a
      }
    }
  } by {
    embeddings.embedding_loses_nothing(
      from.modulus,
      to.modulus,
      conversion.matrix.columns,
      a,
      power(from.modulus, from_base, exponent),
    )
  }
}
