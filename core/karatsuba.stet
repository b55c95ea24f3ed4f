// Karatsuba's method for a Hankel matrix, which is one whose entry (r, c) depends only on r + c.
//
// With entries B0, B1 and B2, a matrix of 2 by 2 takes three products instead of four:
//
//     p0 = (B0 + B1) a0      p1 = (B1 + B2) a1      p2 = B1 (a0 + a1)
//     z0 = p0 + p2           z1 = p1 + p2
//
// A larger one is a Hankel matrix of smaller ones, so 4 by 4 takes 9 products, and 8 by 8 takes 27.
// Each product is called a point. A point's digits in base 3 say which of the three it is at each
// level. These functions are only asked about constants, and so cost nothing at run time.

part proofs/karatsuba

import ./laws/digits { eight_digits }
import ./laws/ring
import ./laws/words
import ./model { is_element, low_bits, picked, product, raised }
import ./modulus { Modulus }
import ./symbols { SymbolSize }

// A point with a digit of 2 is the sum of the points that are one and two strides before it, and
// its product is added to both of theirs. Any other point has a stride of 0.
internal inline fn stride(point: Int) -> Int {
  if point % 3 == 2 { 1 } else if point / 3 % 3 == 2 { 3 } else if point / 9 == 2 { 9 } else { 0 }
}

// The input that a point with no stride takes, and the output that it gives.
internal inline fn place(point: Int) -> Int { point % 3 + 2 * (point / 3 % 3) + 4 * (point / 9) }

// Whether an entry of a matrix of `size` by `size` is in the sum that multiplies this point.
internal inline fn has_entry(size: Int, point: Int, entry: Int) -> Bool {
  require 0 <= point < 27, 0 <= entry < 15

  var entries = 1
  if size >= 2 { entries = at_next_level(entries, 1, point % 3) }
  if size >= 4 { entries = at_next_level(entries, 2, point / 3 % 3) }
  if size >= 8 { entries = at_next_level(entries, 4, point / 9) }
  (entries >> entry) & 1 == 1
}

// At this level, B1 is `step` entries on from B0, and B2 twice as many.
inline fn at_next_level(entries: Int, step: Int, digit: Int) -> Int {
  (entries << step)
    ^ if digit == 0 { entries } else if digit == 1 { entries << (2 * step) } else { 0 }
}
