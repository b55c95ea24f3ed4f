// Square matrices over GF(2), which are the maps between elements that preserve sums.

part proofs/bit_matrix

import ./laws/digits
import ./laws/linear { all_fit, image, undoes }
import ./model { is_element }
import ./laws/ring
import ./modulus { Width }

// Column i is the image of the element that has only bit i set. Bit r of a column is in row r.
pub type BitMatrix { pub readonly columns: List<u64> } where 1 <= columns.size <= 64
  claim all_fit(@columns.size, @columns)

BitMatrix is Equal

internal fn BitMatrix.of(take columns: List<u64>) -> BitMatrix {
  require 1 <= columns.size <= 64
  proved require all_fit(columns.size, columns)

  BitMatrix { columns }
}

// The number of rows, and of columns.
pub fn BitMatrix.width(self) -> Width { @columns.size }

// The matrix times a vector of bits.
internal fn BitMatrix.apply(self, vector: u64) -> u64 {
  claim result == image(@columns, vector) and is_element(@width(), result)

  var sum: u64 = 0
  for bit, column in @columns {
    proof ring.picked_is_masked(column, vector, bit)
    sum ^= column & (0 -% ((vector >> bit) & 1))
  }

  proof linear.column_sum_fits(@width(), @columns, @width(), vector)
  sum
}

// The matrix that applies `first`, and then this one.
internal fn BitMatrix.after(self, first: BitMatrix) -> BitMatrix {
  require first.width() == @width()
  claim result.width() == @width()
  claim every bit in 0..@width() { result.columns[bit] == image(@columns, first.columns[bit]) }

  BitMatrix.of(first.columns.map(column => @apply(column)))
}

// Gauss-Jordan elimination on the columns. Returns none if the matrix is singular.
internal fn BitMatrix.inverse(self) -> BitMatrix? {
  claim if result is some(inverse) {
    inverse.width() == @width() and undoes(@width(), @columns, inverse.columns)
  }

  var images = copy @columns, sources = List.filled_by(@width(), bit => u64(1) << bit)
  prove every bit in 0..@width() { @maps(sources[bit], images[bit]) } by {
    linear.unit_picks_column(@columns, @width(), bit)
  }

  for bit in 0..@width() {
    invariant @maps_each(sources, images) and is_cleared(images, bit)

    pivot = bit + try images[bit..].find_where(column => (column >> bit) & 1 == 1)
    images.swap(bit, pivot)
    sources.swap(bit, pivot)
    for other in 0..@width() {
      if other != bit and (images[other] >> bit) & 1 == 1 {
        proof sum_is_mapped(self, sources[other], images[other], sources[bit], images[bit])
        images[other] ^= images[bit]
        sources[other] ^= sources[bit]
      }
    }
  }

  prove every bit in 0..@width() { images[bit] == u64(1) <<% bit } by {
    is_unit(@width(), images[bit], bit)
  }

  proof linear.columns_are_undone(@width(), @columns, sources)
  BitMatrix.of(sources)
}

// A line of 0s and 1s for each row, with row 0 at the top and column 0 at the left.
BitMatrix is Shown {
  fn text(self) -> Text {
    List
      .filled_by(@width(), row => @columns.map(column => "{(column >> row) & 1}").join(""))
      .join("\n")
  }
}
