import random

fn identity(width: Width) -> BitMatrix { BitMatrix.of(List.filled_by(width, bit => u64(1) << bit)) }

test "a matrix sums the columns that a vector picks" {
  matrix = BitMatrix.of([0b001, 0b011, 0b110])
  expect matrix.apply(0b101) == 0b111
  expect "{matrix}" == "110\n011\n001"
}

test "a product applies its right side first" {
  (exchange, shear) = (BitMatrix.of([0b10, 0b01]), BitMatrix.of([0b01, 0b11]))
  expect shear.after(exchange).columns == [0b11, 0b01]
}

test "a matrix of three rows has an inverse exactly when it loses no vector" {
  for bits in 0..512 {
    matrix = BitMatrix.of(List.filled_by(3, column => u64((bits >> (3 * column)) & 7)))
    loses_one = List.filled_by(7, i => u64(i + 1)).any(vector => matrix.apply(vector) == 0)
    expect (matrix.inverse() is none) == loses_one
  }
}

test "an inverse undoes its matrix from either side" (width: Width, seed: u64) {
  var rng = random.new(seed)
  loop {
    matrix = BitMatrix.of(List.filled_by(width, _ => rng.next() >> (64 - width)))
    inverse = matrix.inverse() else continue
    expect inverse.after(matrix) == identity(width) and matrix.after(inverse) == identity(width)
    return
  }
}
