// Converts symbols between two fields of the same size that have different polynomials.

import ./bit_matrix { BitMatrix }
import ./embedding
import ./field { Field }
import ./laws/linear { column_sum }
import ./modulus { Modulus }
import ./split { Columns }
import ./symbols { BufferError }

// A map from one field onto another that preserves sums and products.
pub type Conversion {
  pub readonly from: Field,
  pub readonly to: Field,
  pub readonly matrix: BitMatrix,
}

pub data WidthsDiffer {}

WidthsDiffer is Shown {
  fn text(self) -> Text { "only fields of the same width can be converted" }
}

// There are as many such maps as an element has bits, and the ones that are chosen agree with each
// other: converting from A to B and then to C is the same as from A to C, and from A to A does
// nothing.
pub fn Conversion.new(from: Field, to: Field) -> Conversion fails WidthsDiffer {
  claim succeeds == (from.width() == to.width())
  claim if succeeds { result.from == from and result.to == to }

  if from.width() != to.width() { fail WidthsDiffer {} }

  // They agree because each goes by way of the same third field.
  hub = Modulus.smallest_irreducible(from.width())
  hub_to_source = BitMatrix.of(embedding.basis_images(hub, from.modulus))
  hub_to_target = BitMatrix.of(embedding.basis_images(hub, to.modulus))
  Conversion { from, to, matrix: hub_to_target.after(inverse_of(hub_to_source)) }
}

// The same as `Conversion.new(to, from)`, and quicker.
pub fn Conversion.inverse(self) -> Conversion {
  claim result.from == @to and result.to == @from

  Conversion { from: @to, to: @from, matrix: inverse_of(@matrix) }
}

fn inverse_of(matrix: BitMatrix) -> BitMatrix {
  matrix.inverse() else panic("a map between fields loses no element")
}

pub fn Conversion.convert(self, element: u64) -> u64 {
  require @from.has(element)

  @matrix.apply(element)
}

pub proof fn sums_are_preserved(conversion: Conversion, a: u64, b: u64) {
  require conversion.from.has(a), conversion.from.has(b), conversion.from.has(a ^ b)
  claim conversion.convert(a ^ b) == conversion.convert(a) ^ conversion.convert(b)

  linear.column_sum_is_linear(conversion.matrix.columns, conversion.matrix.width(), a, b)
}

// Converts each of the source's symbols into the target. It builds split tables if they fit in
// `allowance` bytes and the buffer is long enough to repay them, and otherwise uses none.
pub fn Conversion.convert_buffer(self, source: [u8], edit target: [u8], allowance: Size)
    fails BufferError {
  claim if fails { target == old target }
  claim succeeds == (source.size == target.size and @from.accepts(source))

  claim never allocates
  claim before split.apply(symbol_size, _, _, _, _) { split.bytes_for(symbol_size) <= allowance }

  if source.size != target.size { fail :sizes_differ }
  symbols.check(@from.width(), source)

  size = @from.symbol_size()
  if split.bytes_for(size) <= allowance and source.size >= min_symbols_to_split * size {
    split.apply(size, :overwrite, source, edit target, Padded { rest: @matrix.columns })
  } else {
    symbols.map(size, :overwrite, source, edit target, symbol => @matrix.apply(symbol))
  }
}

// Building the tables takes about as long as applying the matrix to this many symbols.
const min_symbols_to_split = 8

// A matrix's columns, and then zeros for a symbol's spare bits.
type Padded { rest: [u64] }

Padded is Columns {
  spec fn ahead(self, count: Int) -> u64 { @rest.get(count) else 0 }

  inline fn next(edit self) -> u64 {
    column = @rest.first() else return 0
    @rest = @rest[1..]
    column
  }
}
