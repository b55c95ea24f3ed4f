import ./known

test "every group order is factored completely" {
  width = each(1..=64)
  expect prime_factors(width).sorted() == known.factors[width - 1]
}
