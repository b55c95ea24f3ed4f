test "a bit is refused exactly when it's beyond the field's width" {
  width = each(1..=64)
  bits = 8 * size_for(width)

  // Eleven symbols reach both the whole words and the bytes that are left over.
  for bit in 0..11 * bits {
    var buffer = List.filled(11 * bits / 8, u8(0))
    buffer[bit / 8] = u8(1) << (bit % 8)
    if bit % bits < width {
      check(width, buffer)
    } else {
      expect check(width, buffer) fails :symbol_outside_field(index) and index == bit / bits
    }
  }
}

test "an empty buffer is accepted" { check(each(1..=64), []) }
