// With a bit for each input and each entry, this follows every term of every output.
test "the points add up to the Hankel matrix's product" {
  (size, points) = each((1, 1), (2, 3), (4, 9), (8, 27))
  var inputs = List.filled(points, 0)
  for point in 0..points {
    step = stride(point)
    inputs[point] = if step == 0 {
      1 << place(point)
    } else {
      inputs[point - step] ^ inputs[point - 2 * step]
    }
  }

  for entry in 0..2 * size - 1 {
    var products =
      List.filled_by(points, point => if has_entry(size, point, entry) { inputs[point] } else { 0 })
    for point in reverse 0..points {
      step = stride(point)
      if step == 0 {
        column = entry - place(point)
        expect products[point] == if 0 <= column < size { 1 << column } else { 0 }
      } else {
        products[point - step] ^= products[point]
        products[point - 2 * step] ^= products[point]
      }
    }
  }
}
