// Combines short shards by splitting the constants, where the other split tables split the symbols.
//
// A vector of a source is multiplied by all 16 nibbles, and every target picks from that table by
// the nibbles of its constant. So there's nothing to build for each constant.

part proofs/comb

import ./horner { Terms, at_top, nibble_of, terms_from, word_modulus }
import ./laws/aligned
import ./laws/ring
import ./laws/stripes { are_combined, shapes_agree, is_combined }
import ./laws/words
import ./model {
  byte_in, combination, combined_byte, is_element, product, symbol_at, symbol_bytes, word_at,
}
import ./modulus { Modulus }
import ./symbols { SymbolSize }
import ./vectors { Vector, lanes }
import ./word { Word }

// The targets that share each table.
internal const max_targets = 4

const table_bytes = 16 * lanes

// That table, and the one for adding up the terms. Both live on the stack for one call.
internal fn bytes_for(size: SymbolSize) -> Size { table_bytes + horner.table_bytes(size) }

internal fn combine(
  modulus: Modulus,
  matrix: [List<u64>],
  sources: [[u8]],
  edit targets: [List<u8>],
) {
  require 1 <= targets.size <= max_targets, matrix.size == targets.size
  proved require shapes_agree(modulus, matrix, sources, targets, targets[0].size)
  claim are_combined(modulus, matrix, sources, targets, (old targets)[0].size)

  match symbols.size_for(modulus.width) {
    1 => combine_sized<u8, 1>(modulus, matrix, sources, edit targets)
    2 => combine_sized<u16, 2>(modulus, matrix, sources, edit targets)
    4 => combine_sized<u32, 4>(modulus, matrix, sources, edit targets)
    else => combine_sized<u64, 8>(modulus, matrix, sources, edit targets)
  }
}

simd fn combine_sized<T: Word, size>(
  modulus: Modulus,
  matrix: [List<u64>],
  sources: [[u8]],
  edit targets: [List<u8>],
) {
  require 1 <= targets.size <= max_targets, matrix.size == targets.size
  proved require size == symbol_bytes(modulus.width)
  proved require shapes_agree(modulus, matrix, sources, targets, targets[0].size)
  claim are_combined(modulus, matrix, sources, targets, (old targets)[0].size)

  // If there are fewer than four targets, the last is worked out again in the spare places.
  (count, last) = (sources.size, matrix.size - 1)
  constants = [
    matrix[0][..count],
    matrix[min(1, last)][..count],
    matrix[min(2, last)][..count],
    matrix[last][..count],
  ]

  prove every target in 0..max_targets { constants[target] == matrix[min(target, last)] }
  spec length = targets[0].size
  tail = T.narrowed(modulus.aligned().tail >> (64 - 8 * size))
  proof horner.moved_back<size>(modulus.width, modulus.tail)
  spare = modulus.spare() % (8 * size)
  var entries = [u8(0); table_bytes]
  for at in 0..targets[0].size by lanes {
    // Every target is finished as far as `at`.
    invariant every index, target in targets {
      target.size == length and is_combined(modulus, matrix[index], sources, target, at)
    }

    var terms = [[[T.narrowed(0); lanes / size]; 2 * size]; max_targets]
    prove every target in 0..max_targets {
      has_sums<T, size>(modulus, constants[target], sources, at, 0, terms[target])
    } by {
      no_sources_add_up<T, size>(modulus, constants[target], sources, at, terms[target])
    }

    for column, source in sources {
      invariant every target in 0..max_targets {
        has_sums<T, size>(modulus, constants[target], sources, at, column, terms[target])
      }

      vector = vectors.padded_vector(source, at)
      fill<T, size>(edit entries, proof_only(modulus), vector, tail)
      for target in 0..max_targets {
        invariant every done in 0..target {
          has_sums<T, size>(modulus, constants[done], sources, at, column + 1, terms[done])
        }

        invariant every left in target..max_targets {
          has_sums<T, size>(modulus, constants[left], sources, at, column, terms[left])
        }

        spec before = terms[target]
        add_terms<T, size>(edit terms[target], entries, constants[target][column] << spare)
        proof source_is_added<T, size>(
          modulus,
          constants[target],
          sources,
          at,
          column,
          vector,
          entries,
          before,
          terms[target],
        )
      }
    }

    var totals = [[u8(0); lanes]; max_targets]
    for target in 0..max_targets {
      invariant every done in 0..target {
        is_total(modulus, constants[done], sources, at, totals[done])
      }

      totals[target] = horner.total<T, size>(modulus, terms[target])
      proof total_is_combined<T, size>(
        modulus,
        constants[target],
        sources,
        at,
        terms[target],
        totals[target],
      )
    }

    for target in 0..targets.size {
      invariant every index, shard in targets {
        shard.size == length
          and is_combined(
            modulus,
            matrix[index],
            sources,
            shard,
            if index < target { at + lanes } else { at },
          )
      }

      vectors.put_clipped<1>(:overwrite, edit targets[target], at, [totals[target]])
    }
  }
}

// Entry v is the vector times v.
inline fn fill<T: Word, size>(
  edit entries: [u8; table_bytes],
  modulus: ProofOnly<Modulus>,
  vector: Vector,
  tail: T,
) {
  spec wide = word_modulus<size>(modulus)
  proved require entries.size + horner.table_bytes(size) == bytes_for(size)
  proved require wide.width == 8 * size, tail.value() == wide.tail
  proved require every place in 0..lanes { entries[place] == 0 }
  claim every place in 0..lanes { entries[place] == 0 }
  claim every place in 0..table_bytes { entries[place] == entry<size>(wide, vector, place) }

  var multiples = [[T.narrowed(0); lanes / size]; 16]
  multiples[1] = word.load_all<T, size>(vector)

  for value in 2..16 {
    invariant every done in 0..value {
      is_multiple<T, size>(wide, vector, done, multiples[done], lanes / size)
    }

    lowest = value & -value
    for lane in 0..lanes / size {
      invariant every done in 0..value {
        is_multiple<T, size>(wide, vector, done, multiples[done], lanes / size)
      }

      invariant is_multiple<T, size>(wide, vector, value, multiples[value], lane)

      proof multiple_is_made(wide, symbol_at(vector, size, lane), value, lowest)
      proof word_is_shifted<T, size>(wide, multiples[value / 2][lane], tail)
      multiples[value][lane] = if value == lowest {
        multiples[value / 2][lane].times_x(tail)
      } else {
        multiples[lowest][lane].plus(multiples[value - lowest][lane])
      }
    }
  }

  for value in 1..16 {
    invariant every place in 0..lanes * value { entries[place] == entry<size>(wide, vector, place) }

    for lane in 0..lanes / size {
      invariant every place in 0..lanes * value + size * lane {
        entries[place] == entry<size>(wide, vector, place)
      }

      multiples[value][lane].store(edit entries, lanes * value + size * lane)
    }
  }
}

// Term n gains the entry for the constant's nibble n.
inline fn add_terms<T: Word, size>(
  edit terms: Terms<T, size>,
  entries: [u8; table_bytes],
  constant: u64,
) {
  claim have_gained<T, size>(old terms, terms, entries, constant)

  for nibble in 0..2 * size {
    // This is the nibble times `lanes`, in two instructions.
    start = Int(constant.rotate_right((4 * nibble + 58) % 64) & (15 << 6))
    proof nibble_is_rotated(constant, nibble)
    for lane in 0..lanes / size {
      invariant every done in 0..nibble {
        has_gained<T, size>(
          (old terms)[done],
          terms[done],
          entries,
          nibble_of(constant, done),
          lanes / size,
        )
      }

      invariant every left in nibble + 1..2 * size { identical(terms[left], (old terms)[left]) }
      invariant has_gained<T, size>(
        (old terms)[nibble],
        terms[nibble],
        entries,
        nibble_of(constant, nibble),
        lane,
      )
      invariant every left in lane..lanes / size {
        identical(terms[nibble][left], (old terms)[nibble][left])
      }

      proof words.loads(entries, start + size * lane)
      terms[nibble][lane] = terms[nibble][lane].plus(T.load(entries, start + size * lane))
    }
  }
}
