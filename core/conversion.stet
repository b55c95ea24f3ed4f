// Converts symbols between two fields of the same size.

part proofs/conversion

import ./bit_matrix { BitMatrix }
import ./embedding
import ./field { Field }
import ./laws/embeddings { are_first_powers, is_embedding }
import ./laws/linear { image, mapped_byte, undoes }
import ./laws/roots { polynomial_of, x_in }
import ./model { byte_in, power, symbol_at }
import ./modulus { Modulus }
import ./split { Columns }
import ./symbols { BufferError }

// A map from one field onto another that preserves sums and products.
pub type Conversion {
  pub readonly from: Field,
  pub readonly to: Field,
  pub readonly matrix: BitMatrix,
}
  claim @from.width() == @to.width() and is_embedding(@from.modulus, @to.modulus, @matrix.columns)

pub data WidthsDiffer {}

WidthsDiffer is Shown {
  fn text(self) -> Text { "only fields of the same width can be converted" }
}

// There are as many such maps as an element has bits, and the ones that are chosen agree with each
// other: converting from A to B and then to C is the same as from A to C, and from A to A does
// nothing.
pub fn Conversion.new(from: Field, to: Field) -> Conversion fails WidthsDiffer {
  claim succeeds == (from.width() == to.width())
  claim if succeeds { result.from == from and result.to == to }
  claim if succeeds { result.matches_smallest_roots() }

  if from.width() != to.width() { fail WidthsDiffer {} }

  // They agree because each goes by way of the same third field.
  hub = Modulus.smallest_irreducible(from.width())
  hub_to_source = BitMatrix.of(embedding.basis_images(hub, from.modulus))
  hub_to_target = BitMatrix.of(embedding.basis_images(hub, to.modulus))
  source_to_hub = inverse_of(hub_to_source)
  matrix = hub_to_target.after(source_to_hub)
  proof {
    embeddings.inverse_embeds(hub, from.modulus, hub_to_source.columns, source_to_hub.columns)
    embeddings.embeddings_compose(
      from.modulus, hub, to.modulus, source_to_hub.columns, hub_to_target.columns, matrix.columns,
    )

    // The hub's x goes to the smallest root in each field.
    root = image(hub_to_source.columns, x_in(hub))
    linear.maps_compose(
      source_to_hub.columns,
      hub_to_target.columns,
      matrix.columns,
      from.width(),
      root,
    )
    prove model.is_smallest_irreducible(from.width(), polynomial_of(hub))
  }

  Conversion { from, to, matrix }
}

// Whether this is the map that matches up the two fields' smallest roots of the width's smallest
// polynomial. Only one map does, and callers save converted data, so this must never change.
pub spec fn Conversion.matches_smallest_roots(self) -> Bool {
  any polynomial: i128 {
    model.is_smallest_irreducible(@from.width(), polynomial) and any root: u64 {
      model.is_smallest_root(@from.modulus, root, polynomial)
        and model.is_smallest_root(@to.modulus, @converted(root), polynomial)
    }
  }
}

// Why two bases were refused, when their fields have the same width.
pub type BaseError = outside_field | not_a_generator | sums_not_preserved

BaseError is Shown {
  fn text(self) -> Text {
    match self {
      :outside_field => "a base isn't an element of its field"
      :not_a_generator => "a base's powers don't reach every element but 0"
      :sums_not_preserved => "matching up these two bases' powers wouldn't preserve sums"
    }
  }
}

// The map that sends each power of one generator to the same power of the other. That always
// preserves products, but it preserves sums only if the two are roots of the same irreducible
// polynomial. So just as many generators suit `from_base` as an element has bits.
pub fn Conversion.of_generators(from: Field, from_base: u64, to: Field, to_base: u64) -> Conversion
    fails WidthsDiffer | BaseError {
  spec are_generators = from.is_generated_by(from_base) and to.is_generated_by(to_base)

  claim if succeeds {
    result.from == from and result.to == to and result.converted(0) == 0
  }

  claim if succeeds {
    matches_powers(result.matrix.columns, from, from_base, to, to_base)
  }

  claim if succeeds { result.keeps_logarithms(from_base, to_base) }
  claim if succeeds and from.width() != 61 { are_generators }

  // Each refusal is for the fault that it names.
  claim (fails WidthsDiffer) == (from.width() != to.width())
  claim (fails BaseError.outside_field)
    == (from.width() == to.width() and not (from.has(from_base) and to.has(to_base)))
  claim if fails BaseError.not_a_generator { not are_generators }
  claim if fails BaseError.sums_not_preserved {
    (are_generators or from.width() == 61)
      and every columns: List<u64> { not matches_powers(columns, from, from_base, to, to_base) }
  }

  if from.width() != to.width() { fail WidthsDiffer {} }
  if not (from.has(from_base) and to.has(to_base)) { fail BaseError.outside_field }
  if not (from.is_generator(from_base) and to.is_generator(to_base)) {
    fail BaseError.not_a_generator
  }

  // A generator's first powers are a basis, so only one matrix can send those where they belong.
  (sources, targets) = (first_powers(from, from_base), first_powers(to, to_base))
  back = inverse_of(sources)
  matrix = targets.after(back)

  // If the next power is the same sum of those in both fields, then so is every later one.
  next = u64(from.width())
  if matrix.apply(from.power(from_base, next)) != to.power(to_base, next) {
    proof no_matrix_matches(from, from_base, to, to_base, sources, targets, back, matrix)
    fail BaseError.sums_not_preserved
  }

  proof next_power_suffices(from, from_base, to, to_base, sources, targets, back, matrix)
  conversion = Conversion { from, to, matrix }
  proof logarithms_are_kept(conversion, from_base, to_base)
  conversion
}

// Whether the matrix with these columns sends each power of one base to the same power of the
// other.
pub spec fn matches_powers(
  columns: [u64],
  from: Field,
  from_base: u64,
  to: Field,
  to_base: u64,
) -> Bool {
  every exponent: Int {
    image(columns, power(from.modulus, from_base, exponent)) == power(to.modulus, to_base, exponent)
  }
}

// Whether an element is a given power of one base just when its image is that power of the other.
pub spec fn Conversion.keeps_logarithms(self, from_base: u64, to_base: u64) -> Bool {
  every a: u64 {
    every exponent: Int {
      if model.is_element(@from.modulus.width, a) {
        (power(@from.modulus, from_base, exponent) == a)
          == (power(@to.modulus, to_base, exponent) == @converted(a))
      }
    }
  }
}

// The matrix whose column i is the base to the power of i.
fn first_powers(field: Field, base: u64) -> BitMatrix {
  require field.has(base)
  claim are_first_powers(field.modulus, base, result.columns)

  BitMatrix.of(List.filled_by(field.width(), exponent => field.power(base, u64(exponent))))
}

// The way back. If `Conversion.new` made this one, it's the same as `Conversion.new(to, from)`, and
// quicker.
pub fn Conversion.inverse(self) -> Conversion {
  claim result.from == @to and result.to == @from
  claim every a: u64 {
    if @from.has(a) { result.converted(@converted(a)) == a }
  }

  matrix = inverse_of(@matrix)
  proof embeddings.inverse_embeds(@from.modulus, @to.modulus, @matrix.columns, matrix.columns)
  Conversion { from: @to, to: @from, matrix }
}

fn inverse_of(matrix: BitMatrix) -> BitMatrix {
  claim result.width() == matrix.width() and undoes(matrix.width(), matrix.columns, result.columns)

  matrix.inverse() else panic("a map between fields loses no element")
}

pub spec fn Conversion.converted(self, element: u64) -> u64 { image(@matrix.columns, element) }

pub fn Conversion.convert(self, element: u64) -> u64 {
  require @from.has(element)
  claim @to.has(result) and result == @converted(element)

  @matrix.apply(element)
}

pub proof fn sums_are_preserved(conversion: Conversion, a: u64, b: u64) {
  require conversion.from.has(a), conversion.from.has(b), conversion.from.has(a ^ b)
  claim conversion.convert(a ^ b) == conversion.convert(a) ^ conversion.convert(b)

  linear.column_sum_is_linear(conversion.matrix.columns, conversion.matrix.width(), a, b)
}

pub proof fn products_are_preserved(conversion: Conversion, a: u64, b: u64) {
  require conversion.from.has(a), conversion.from.has(b)
  claim conversion.convert(conversion.from.product(a, b))
    == conversion.to.product(conversion.convert(a), conversion.convert(b))
  claim conversion.convert(1) == 1

  // The type's claim says that the matrix is an embedding.
  embeddings.product_is_preserved(
    conversion.from.modulus, conversion.to.modulus, conversion.matrix.columns, a, b,
  )
}

// Byte `at` of the source, once each of its symbols has been converted.
pub spec fn Conversion.converted_byte(self, source: [u8], at: Int) -> u8 {
  size = model.symbol_bytes(@from.modulus.width)
  byte_in(@converted(symbol_at(source, size, at / size)), size, at)
}

// Converts each of the source's symbols into the target. It builds split tables if they fit in
// `allowance` bytes and the buffer is long enough to repay them, and otherwise uses none.
pub fn Conversion.convert_buffer(self, source: [u8], edit target: [u8], allowance: Size)
    fails BufferError {
  claim if fails { target == old target }
  claim succeeds == (source.size == target.size and @from.accepts(source))
  claim if succeeds {
    every at in 0..target.size { target[at] == @converted_byte(source, at) }
  }

  claim never allocates
  claim before split.apply(symbol_size, _, _, _, _) { split.bytes_for(symbol_size) <= allowance }

  if source.size != target.size { fail :sizes_differ }
  symbols.check(@from.width(), source)

  size = @from.symbol_size()
  if split.bytes_for(size) <= allowance and source.size >= min_symbols_to_split * size {
    columns = Padded { rest: @matrix.columns }
    split.apply(size, :overwrite, source, edit target, columns)
    prove every at in 0..target.size { target[at] == @converted_byte(source, at) } by {
      linear.padding_is_ignored(
        @matrix.columns,
        split.listed(columns),
        8 * size,
        symbol_at(source, size, at / size),
      )
      unfold mapped_byte(split.listed(columns), size, source, at)
    }
  } else {
    symbols.map(size, :overwrite, source, edit target, symbol => @matrix.apply(symbol))
  }
}

// Building the tables takes about as long as applying the matrix to this many symbols.
const min_symbols_to_split = 8

// A matrix's columns, and then zeros for a symbol's spare bits.
type Padded { rest: [u64] }

Padded is Columns {
  spec fn ahead(self, count: Int) -> u64 { @rest.get(count) else 0 }

  inline fn next(edit self) -> u64 {
    column = @rest.first() else return 0
    @rest = @rest[1..]
    column
  }
}
