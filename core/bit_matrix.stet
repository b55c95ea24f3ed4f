// Square matrices over GF(2), which are the maps between elements that preserve sums.

import ./laws/linear { column_sum }
import ./laws/ring
import ./modulus { Width }

// Column i is the image of the element that has only bit i set. Bit r of a column is in row r.
pub type BitMatrix { pub readonly columns: List<u64> } where 1 <= columns.size <= 64

BitMatrix is Equal

internal fn BitMatrix.of(take columns: List<u64>) -> BitMatrix {
  require 1 <= columns.size <= 64

  BitMatrix { columns }
}

// The number of rows, and of columns.
pub fn BitMatrix.width(self) -> Width { @columns.size }

// The matrix times a vector of bits.
internal fn BitMatrix.apply(self, vector: u64) -> u64 {
  claim result == column_sum(@columns, @columns.size, vector)

  var image: u64 = 0
  for bit, column in @columns {
    invariant image == column_sum(@columns, bit, vector)

    proof linear.column_sum_grows(@columns, bit, vector)
    proof ring.picked_is_masked(column, vector, bit)
    image ^= column & (0 -% ((vector >> bit) & 1))
  }

  image
}

// The matrix that applies `first`, and then this one.
internal fn BitMatrix.after(self, first: BitMatrix) -> BitMatrix {
  require first.width() == @width()

  BitMatrix.of(first.columns.map(column => @apply(column)))
}

// Gauss-Jordan elimination on the columns. Returns none if the matrix is singular.
internal fn BitMatrix.inverse(self) -> BitMatrix? {
  // Throughout, this matrix maps each of `sources` to the item of `images` in the same place.
  var images = copy @columns, sources = List.filled_by(@width(), bit => u64(1) << bit)
  for bit in 0..@width() {
    pivot = bit + try images[bit..].find_where(image => (image >> bit) & 1 == 1)
    images.swap(bit, pivot)
    sources.swap(bit, pivot)
    for other in 0..@width() {
      if other != bit and (images[other] >> bit) & 1 == 1 {
        images[other] ^= images[bit]
        sources[other] ^= sources[bit]
      }
    }
  }

  BitMatrix.of(sources)
}

// A line of 0s and 1s for each row, with row 0 at the top and column 0 at the left.
BitMatrix is Shown {
  fn text(self) -> Text {
    List
      .filled_by(@width(), row => @columns.map(column => "{(column >> row) & 1}").join(""))
      .join("\n")
  }
}
