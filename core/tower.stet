// Multiplies in a field that's too wide for logarithms, by way of a subfield that isn't.
//
// Every element is a0 + a1 x + ... for just one choice of `parts` coordinates from the subfield.
// A constant acts on those as a small matrix, whose products are done by the subfield's logarithms.

import ./bit_matrix { BitMatrix }
import ./embedding
import ./field { Field }
import ./laws/linear { all_fit }
import ./logs { Factor, Logs }
import ./modulus { Width }
import ./symbols { Mode }

// A symbol's coordinates are packed into a word of its own width, with a0 in the lowest bits.
internal type Tower<parts> { logs: Logs, to_coordinates: ByteTables, from_coordinates: ByteTables }

// Returns none if a field of this width has no tower of that many parts.
internal fn subfield_width(width: Width, parts: Int) -> Width? {
  require parts > 1

  if width % parts == 0 and width / parts <= logs.max_width { width / parts } else { none }
}

internal fn bytes_for(width: Width, parts: Int) -> Size? {
  require parts > 1

  size = symbols.size_for(width)
  logs.bytes_for(try subfield_width(width, parts)) + 2 * 256 * size * size
}

internal fn Tower.new(field: Field) -> Tower<parts> {
  require subfield_width(field.width(), parts) is not none
  claim bytes_for(field.width(), parts) is some(bytes) and result.bytes() == bytes

  subfield = Field.of_width(field.width() / parts)
  var basis = embedding.basis_images(subfield.modulus, field.modulus)
  for at in 0..field.width() - subfield.width() {
    invariant basis.size == subfield.width() + at and all_fit(field.width(), basis)

    basis.push(field.modulus.times_x(basis[at]))
  }

  matrix = BitMatrix.of(basis)
  inverse = matrix.inverse() else panic("the first powers of x are independent over a subfield")
  Tower {
    logs: Logs.new(subfield),
    to_coordinates: ByteTables.new(inverse),
    from_coordinates: ByteTables.new(matrix),
  }
}

internal fn Tower.bytes(self) -> Int {
  @logs.bytes() + @to_coordinates.entries.size + @from_coordinates.entries.size
}

internal fn Tower.multiply(
  self,
  field: Field,
  mode: Mode,
  constant: u64,
  source: [u8],
  edit target: [u8],
) {
  require source.size == target.size
  proved require field.has(constant), field.accepts(source)

  match field.symbol_size() {
    1 => @multiply_sized<1>(field, mode, constant, source, edit target)
    2 => @multiply_sized<2>(field, mode, constant, source, edit target)
    4 => @multiply_sized<4>(field, mode, constant, source, edit target)
    else => @multiply_sized<8>(field, mode, constant, source, edit target)
  }
}

fn Tower.multiply_sized<parts, size>(
  self,
  field: Field,
  mode: Mode,
  constant: u64,
  source: [u8],
  edit target: [u8],
) {
  require source.size == target.size
  proved require size == field.symbol_size(), field.has(constant), field.accepts(source)

  proof symbols.elements_are_whole(field.width(), source)
  part_width = field.width() / parts

  // Column j has the coordinates of the constant times x^j.
  var columns = [[Factor.zero(); parts]; parts], shifted = constant
  for column in 0..parts {
    columns[column] = @factors<size>(part_width, shifted)
    shifted = field.modulus.times_x(shifted)
  }

  symbols.map_sized<size>(mode, source, edit target, symbol => {
    factors = @factors<size>(part_width, symbol)
    var coordinates: u64 = 0
    for row in 0..parts {
      var sum: u16 = 0
      for column in 0..parts { sum ^= @logs.product(columns[column][row], factors[column]) }
      coordinates |= u64(sum) << (row * part_width)
    }

    @from_coordinates.apply<size>(coordinates)
  })
}

// An element's coordinates, ready to be multiplied.
inline fn Tower.factors<parts, size>(self, part_width: Int, element: u64) -> [Factor; parts] {
  coordinates = @to_coordinates.apply<size>(element)
  mask = (u64(1) << part_width) - 1
  var factors = [Factor.zero(); parts]
  for part in 0..parts {
    factors[part] = @logs.factor(u16((coordinates >> (part * part_width)) & mask))
  }

  factors
}

// A bit matrix, as a buffer of symbols: the images of the 256 values of each byte in turn.
type ByteTables { entries: List<u8> }

fn ByteTables.new(matrix: BitMatrix) -> ByteTables {
  size = symbols.size_for(matrix.width())
  var entries = List.filled(256 * size * size, u8(0))
  for index in 0..256 * size {
    image = matrix.apply(u64(index % 256) << (8 * (index / 256)))
    entries[index * size..(index + 1) * size].copy_from(image.le_bytes()[..size])
  }

  ByteTables { entries }
}

inline fn ByteTables.apply<size>(self, vector: u64) -> u64 {
  entries = @entries[..256 * size * size]
  var image: u64 = 0
  for byte in 0..size {
    image ^= symbols.load<size>(entries, 256 * byte + u8.wrap(vector >> (8 * byte)))
  }

  image
}
