# Notes

## Open questions
- **How wide may a field be?** SPEC.md says "fixed-width words". We take that as a machine word, so a polynomial's degree is from 1 to 64, and GF(2^128) is refused.
- **How do symbols lie in a buffer?** SPEC.md doesn't say. Each takes the smallest of 1, 2, 4 or 8 bytes that holds it, low byte first. Symbols of 4 bits aren't packed two to a byte.
- **What is a representation?** We take it as a field's polynomial. Normal bases aren't offered, and the tower's own coordinates never leave the package.

## Rules that must always hold
1. Whichever method runs, I get exactly the bytes that plain shift-and-XOR multiplication gives.
2. A polynomial that factors is refused, and one that doesn't is accepted.
3. The generator's powers reach every element but zero.
4. Tables never take more memory than I allowed.
5. Converting between two fields preserves sums and products, and converting back returns my data.
6. A call that's refused leaves my buffer as it was.
