part of bit_matrix

spec fn BitMatrix.maps(self, source: u64, target: u64) -> Bool {
  is_element(@columns.size, source)
    and is_element(@columns.size, target)
    and image(@columns, source) == target
}

// Whether this matrix maps each of `sources` to the item of `images` in the same place.
spec fn BitMatrix.maps_each(self, sources: [u64], images: [u64]) -> Bool {
  sources.size == @columns.size
    and images.size == @columns.size
    and every index in 0..@columns.size { @maps(sources[index], images[index]) }
}

// Whether the first `count` rows are those of the identity.
spec fn is_cleared(images: [u64], count: Int) -> Bool {
  every index in 0..images.size {
    every row in 0..count { has_bit(images[index], row) == (index == row) }
  }
}

proof fn sum_is_mapped(matrix: BitMatrix, a: u64, of_a: u64, b: u64, of_b: u64) {
  require matrix.maps(a, of_a), matrix.maps(b, of_b)
  claim matrix.maps(a ^ b, of_a ^ of_b)
  claim every row in 0..64 {
    has_bit(of_a ^ of_b, row) == (has_bit(of_a, row) != has_bit(of_b, row))
  }

  linear.column_sum_is_linear(matrix.columns, matrix.columns.size, a, b)
  ring.sum_is_element(matrix.columns.size, a, b)
}

proof fn is_unit(width: Width, column: u64, bit: Int) {
  require 0 <= bit < width,
    is_element(width, column),
    every row in 0..width { has_bit(column, row) == (row == bit) }
  claim column == u64(1) <<% bit

  digits.element_has_bits(width, column)
  prove every row in 0..64 { has_bit(u64(1) <<% bit, row) == (row == bit) } by bits
}
