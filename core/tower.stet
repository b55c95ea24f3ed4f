// Multiplies in a field that's too wide for logarithms, by way of a subfield that isn't.
//
// Every element is a0 + a1 x + ... for just one choice of `parts` coordinates from the subfield.
// A constant acts on those as a small matrix, whose products are done by the subfield's logarithms.

part proofs/tower

import ./bit_matrix { BitMatrix }
import ./embedding
import ./field { Field }
import ./laws/embeddings { is_embedding }
import ./laws/linear { all_fit, column_sum, image, undoes }
import ./laws/ring
import ./laws/words
import ./logs { Factor, Logs }
import ./model {
  byte_in, is_element, low_bits, product, product_byte, raised, symbol_at, symbol_bytes,
}
import ./modulus { Modulus, Width }
import ./symbols { Mode, SymbolSize, has_products }

// A symbol's coordinates are packed into a word of its own width, with a0 in the lowest bits.
internal type Tower<parts> {
  logs: Logs,
  to_coordinates: ByteTables,
  from_coordinates: ByteTables,

  // The subfield's modulus, and the images of its basis in the field.
  subfield: ProofOnly<Modulus>,
  embedded: ProofOnly<List<u64>>,
}

// Returns none if a field of this width has no tower of that many parts.
internal fn subfield_width(width: Width, parts: Int) -> Width? {
  require parts > 1

  if width % parts == 0 and width / parts <= logs.max_width { width / parts } else { none }
}

internal fn bytes_for(width: Width, parts: Int) -> Size? {
  require parts > 1

  size = symbols.size_for(width)
  logs.bytes_for(try subfield_width(width, parts)) + 2 * 256 * size * size
}

internal fn Tower.new(field: Field) -> Tower<parts> {
  require subfield_width(field.width(), parts) is not none
  claim bytes_for(field.width(), parts) is some(bytes) and result.bytes() == bytes
  claim result.is_for(field.modulus)

  subfield = Field.of_width(field.width() / parts)
  var basis = embedding.basis_images(subfield.modulus, field.modulus)
  spec embedded = basis
  for at in 0..field.width() - subfield.width() {
    invariant basis.size == subfield.width() + at and all_fit(field.width(), basis)
    invariant extends(field.modulus, embedded, basis)

    basis.push(field.modulus.times_x(basis[at]))
  }

  matrix = BitMatrix.of(basis)
  inverse = matrix.inverse() else panic("the first powers of x are independent over a subfield")
  Tower {
    logs: Logs.new(subfield),
    to_coordinates: ByteTables.new(inverse),
    from_coordinates: ByteTables.new(matrix),
    subfield: proof_only(subfield.modulus),
    embedded: proof_only(embedded),
  }
}

internal fn Tower.bytes(self) -> Int {
  @logs.bytes() + @to_coordinates.entries.size + @from_coordinates.entries.size
}

internal fn Tower.multiply(
  self,
  field: Field,
  mode: Mode,
  constant: u64,
  source: [u8],
  edit target: [u8],
) {
  require source.size == target.size
  proved require field.has(constant), field.accepts(source), @is_for(field.modulus)
  claim has_products(field.modulus, mode, constant, source, old target, target)

  match field.symbol_size() {
    1 => @multiply_sized<1>(field, mode, constant, source, edit target)
    2 => @multiply_sized<2>(field, mode, constant, source, edit target)
    4 => @multiply_sized<4>(field, mode, constant, source, edit target)
    else => @multiply_sized<8>(field, mode, constant, source, edit target)
  }
}

fn Tower.multiply_sized<parts, size>(
  self,
  field: Field,
  mode: Mode,
  constant: u64,
  source: [u8],
  edit target: [u8],
) {
  require source.size == target.size
  require @to_coordinates.entries.size == 256 * size * size
  require @from_coordinates.entries.size == 256 * size * size
  proved require size == field.symbol_size(),
    field.has(constant),
    field.accepts(source),
    @is_for(field.modulus)
  claim has_products(field.modulus, mode, constant, source, old target, target)

  proof symbols.elements_are_whole(field.width(), source)
  part_width = field.width() / parts

  // Column j has the coordinates of the constant times x^j.
  var columns = [[Factor.zero(); parts]; parts], shifted = constant
  for column in 0..parts {
    invariant shifted == raised(field.modulus, constant, column)
    invariant every done in 0..column {
      @are_factors(part_width, columns[done], raised(field.modulus, constant, done))
    }

    columns[column] = @factors<size>(part_width, shifted)
    proof ring.raised_step(field.modulus, constant, column)
    shifted = field.modulus.times_x(shifted)
  }

  symbols.map_sized<size>(
    mode,
    source,
    edit target,
    symbol => @times<size>(part_width, columns, symbol),
  )
  prove every at in 0..target.size {
    target[at] == mode.merged((old target)[at], product_byte(field.modulus, constant, source, at))
  } by {
    symbols.byte_is_in_element(field.width(), source, at)
    coordinates_multiply<parts>(
      self,
      field.modulus,
      constant,
      columns,
      symbol_at(source, size, at / size),
    )
    unfold product_byte(field.modulus, constant, source, at)
  }
}

inline fn Tower.times<parts, size>(
  self,
  part_width: Int,
  columns: [[Factor; parts]; parts],
  symbol: u64,
) -> u64 {
  require 1 <= part_width <= logs.max_width
  claim if @has_size(size) {
    result == image(@from_coordinates.columns, @packed(part_width, columns, symbol, parts))
  }

  factors = @factors<size>(part_width, symbol)
  var coordinates: u64 = 0
  for row in 0..parts {
    invariant if @has_size(size) { coordinates == @packed(part_width, columns, symbol, row) }

    var sum: u16 = 0
    for column in 0..parts {
      invariant if @has_size(size) { sum == @row_sum(part_width, columns, symbol, row, column) }

      sum ^= @logs.product(columns[column][row], factors[column])
    }

    coordinates |= u64(sum) << (row * part_width)
  }

  @from_coordinates.apply<size>(coordinates)
}

// An element's coordinates, ready to be multiplied.
inline fn Tower.factors<parts, size>(self, part_width: Int, element: u64) -> [Factor; parts] {
  require 1 <= part_width <= logs.max_width
  claim if @has_size(size) { @are_factors(part_width, result, element) }

  coordinates = @to_coordinates.apply<size>(element)
  mask = (u64(1) << part_width) - 1
  var factors = [Factor.zero(); parts]
  for part in 0..parts {
    invariant every done in 0..part {
      identical(factors[done], @logs.factor_of(part_of(coordinates, part_width, done)))
    }

    factors[part] = @logs.factor(u16((coordinates >> (part * part_width)) & mask))
  }

  factors
}

// A bit matrix, as a buffer of symbols: the images of the 256 values of each byte in turn.
type ByteTables { entries: List<u8>, columns: ProofOnly<List<u64>> }
  claim 1 <= @columns.size <= 64 and all_fit(@columns.size, @columns)
  claim @entries.size == 256 * symbol_bytes(@columns.size) * symbol_bytes(@columns.size)
  claim every at in 0..@entries.size {
    @entries[at] == table_byte(@columns, symbol_bytes(@columns.size), at)
  }

fn ByteTables.new(matrix: BitMatrix) -> ByteTables {
  claim result.columns == matrix.columns

  size = symbols.size_for(matrix.width())
  var entries = List.filled(256 * size * size, u8(0))
  for index in 0..256 * size {
    invariant every at in 0..index * size { entries[at] == table_byte(matrix.columns, size, at) }

    entry = matrix.apply(u64(index % 256) << (8 * (index / 256)))
    entries[index * size..(index + 1) * size].copy_from(entry.le_bytes()[..size])
  }

  ByteTables { entries, columns: proof_only(matrix.columns) }
}

inline fn ByteTables.apply<size>(self, vector: u64) -> u64 {
  spec is_sized = size == symbol_bytes(@columns.size)
  claim if is_sized { result == image(@columns, vector) }

  entries = @entries[..256 * size * size]
  var sum: u64 = 0
  for byte in 0..size {
    invariant if is_sized { sum == image(@columns, low_bits(vector, 8 * byte)) }

    proof if is_sized { entry_is_added<size>(self, vector, byte) }
    sum ^= symbols.load<size>(entries, 256 * byte + u8.wrap(vector >> (8 * byte)))
  }

  proof if is_sized { linear.high_bits_are_ignored(@columns, 8 * size, vector) }
  sum
}
