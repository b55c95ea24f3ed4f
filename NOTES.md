# Notes

## Open questions
- **How wide may a field be?** SPEC.md says "fixed-width words". We take that as a machine word, so a polynomial's degree is from 1 to 64, and GF(2^128) is refused.
- **How do symbols lie in a buffer?** SPEC.md doesn't say. Each takes the smallest of 1, 2, 4 or 8 bytes that holds it, low byte first. Symbols of 4 bits aren't packed two to a byte.
- **Must the automatic choice ever pick large logarithms or towers?** SPEC.md offers them "as buffer length and memory allow". Split tables now win from a few symbols up, so `Multiplier.new` keeps logarithms or a tower only if they take at most 32 KiB. That leaves GF(2^64) with neither, and `Multiplier.using` still gives them.
- **Should `combine`'s tables come before logarithms and towers?** Today they only get the room that those leave, which favors buffers of a few symbols over stripes. So more allowance can be slower: in GF(2^11), `combine` takes twice as long with 16 KiB as with 8 KiB, and four times as long on 64-byte shards.
- **Does speed matter when split tables don't fit?** That's under 512 bytes for GF(2^32), and under 2,048 for GF(2^64). Today buffers then get plain shift-and-XOR, though `field.multiply`'s method needs no tables either, and is about four times as fast in those fields.
- **What is a representation?** We take it as a field's polynomial. Normal bases aren't offered, and the tower's own coordinates never leave the package.

## Rules that must always hold
1. Whichever method runs, I get exactly the bytes that plain shift-and-XOR multiplication gives.
2. A polynomial that factors is refused, and one that doesn't is accepted.
3. The generator's powers reach every element but zero.
4. Tables never take more memory than I allowed.
5. Converting between two fields preserves sums and products, and converting back returns my data.
6. A call that's refused leaves my buffer as it was.

## Other rules
- Conversions agree with each other. A to A changes nothing, B to A undoes A to B, and A to B to C is the same as A to C.
- Which map a conversion uses never changes, since callers save converted data. It's the one that matches up the two fields' smallest roots of the polynomial of `Field.of_width`.
- The allowance covers lookup tables, both those that a multiplier keeps and those that one call builds. Calls that run at the same time each build their own split tables.
- The allowance doesn't cover working space on the stack, which is up to about 16 KiB, the allocator's own overhead, or a bit matrix, which takes at most 512 bytes. Building a tower or a conversion briefly uses a few of those.
- `multiply_add` doesn't check its target, and leaves any spare bits there as they were.
- If a call has several faults, it reports the first of these: the constant, the sizes, a partial symbol, and the first symbol that's outside the field.
- `combine` reports a matrix of the wrong shape as sizes that differ, and counts a bad symbol's place within the first source that has one. With no sources, it fills its targets with zeros.
- A multiplier from `Multiplier.using` never builds `combine`'s larger tables.
- Every element to the power of 0 is 1, even 0.
- Both x and x + 1 define GF(2), whose generator is 1.
