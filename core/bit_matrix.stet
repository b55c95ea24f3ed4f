// Square matrices over GF(2), which are the maps between elements that preserve sums.

import ./modulus { Width }

// Column i is the image of the element that has only bit i set. Bit r of a column is in row r.
pub type BitMatrix { pub readonly columns: List<u64> } where 1 <= columns.size <= 64

BitMatrix is Equal

internal fn BitMatrix.of(take columns: List<u64>) -> BitMatrix {
  require 1 <= columns.size <= 64

  BitMatrix { columns }
}

// The number of rows, and of columns.
pub fn BitMatrix.width(self) -> Width { @columns.size }

// The matrix times a vector of bits.
internal fn BitMatrix.apply(self, vector: u64) -> u64 {
  claim result == column_sum(@columns, @columns.size, vector)

  var image: u64 = 0
  for bit, column in @columns {
    invariant image == column_sum(@columns, bit, vector)

    image ^= column & (0 -% ((vector >> bit) & 1))
  }

  image
}

// The sum of those of the first `count` columns whose bits are set in the vector.
internal spec fn column_sum(columns: [u64], count: Int, vector: u64) -> u64 {
  if not (1 <= count <= min(columns.size, 64)) { return 0 }

  column_sum(columns, count - 1, vector) ^ picked(columns[count - 1], vector, count - 1)
}

spec fn picked(column: u64, vector: u64, bit: Int) -> u64 {
  if 0 <= bit < 64 and (vector >> bit) & 1 == 1 { column } else { 0 }
}

internal proof fn column_sum_is_linear(columns: [u64], count: Int, a: u64, b: u64) {
  claim column_sum(columns, count, a ^ b)
    == column_sum(columns, count, a) ^ column_sum(columns, count, b)

  if 1 <= count <= min(columns.size, 64) {
    bit = count - 1
    column_sum_is_linear(columns, bit, a, b)
    picking_is_linear(
      column_sum(columns, bit, a),
      column_sum(columns, bit, b),
      columns[bit],
      bit,
      a,
      b,
    )
  }
}

proof fn picking_is_linear(sum_a: u64, sum_b: u64, column: u64, bit: Int, a: u64, b: u64) {
  require 0 <= bit < 64
  claim (sum_a ^ sum_b) ^ picked(column, a ^ b, bit)
    == (sum_a ^ picked(column, a, bit)) ^ (sum_b ^ picked(column, b, bit)) by bits
}

// The matrix that applies `first`, and then this one.
internal fn BitMatrix.after(self, first: BitMatrix) -> BitMatrix {
  require first.width() == @width()

  BitMatrix.of(first.columns.map(column => @apply(column)))
}

// Gauss-Jordan elimination on the columns. Returns none if the matrix is singular.
internal fn BitMatrix.inverse(self) -> BitMatrix? {
  // Throughout, this matrix maps each of `sources` to the item of `images` in the same place.
  var images = copy @columns, sources = List.filled_by(@width(), bit => u64(1) << bit)
  for bit in 0..@width() {
    pivot = bit + try images[bit..].find_where(image => (image >> bit) & 1 == 1)
    images.swap(bit, pivot)
    sources.swap(bit, pivot)
    for other in 0..@width() {
      if other != bit and (images[other] >> bit) & 1 == 1 {
        images[other] ^= images[bit]
        sources[other] ^= sources[bit]
      }
    }
  }

  BitMatrix.of(sources)
}

// A line of 0s and 1s for each row, with row 0 at the top and column 0 at the left.
BitMatrix is Shown {
  fn text(self) -> Text {
    List
      .filled_by(@width(), row => @columns.map(column => "{(column >> row) & 1}").join(""))
      .join("\n")
  }
}
