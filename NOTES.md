# Notes

## Open questions
None.

## Rules that must always hold
1. Whichever method runs, I get exactly the bytes that plain shift-and-XOR multiplication gives.
2. A polynomial that factors is refused, and one that doesn't is accepted.
3. The generator's powers reach every element but zero.
4. Tables never take more memory than I allowed.
5. Converting between two fields preserves sums and products, and converting back returns my data.
6. A call that's refused leaves my buffers and all my shards as they were.
7. A repair gives back exactly the shards that I lost, and a well-formed request is refused only if the survivors don't determine them. Any k shards of a standard code are enough.
8. After an update, my parity is what encoding the new data would give.
9. With a conversion that I made from the bases g and h, each nonzero element's logarithm to g is its converted element's logarithm to h.
10. `Conversion.new` always gives the same map for two fields, so the data that I've saved stays readable.

## Other rules
- Symbols of 4 bits aren't packed two to a byte.
- A representation is a field's polynomial. Normal bases aren't offered, and the tower's own coordinates never leave the package.
- `Multiplier.new` keeps logarithms or a tower only if they take at most 32 KiB, and `combine`'s tables only get the room that those leave. When no tables fit, buffers get plain shift-and-XOR.
- Conversions from `Conversion.new` agree with each other. A to A changes nothing, B to A undoes A to B, and A to B to C is the same as A to C.
- The map that `Conversion.new` uses is the one that matches up the two fields' smallest roots of the polynomial of `Field.of_width`.
- To move data to a coder whose generator is refused because sums wouldn't be preserved, convert it by `Conversion.new`, and encode it again with that coder's rows.
- If a conversion from two bases has several faults, it reports the first of these: the widths, either base outside its field, either base not a generator, and sums that wouldn't be preserved.
- The allowance covers lookup tables, both those that a multiplier keeps and those that one call builds. Calls that run at the same time each build their own split tables.
- The allowance doesn't cover working space on the stack, which is up to about 16 KiB, the allocator's own overhead, or a bit matrix, which takes at most 512 bytes. Building a tower or a conversion briefly uses a few of those.
- `multiply_add` doesn't check its target, and leaves any spare bits there as they were.
- If a call has several faults, it reports the first of these: the constant, the sizes, a partial symbol, and the first symbol that's outside the field.
- `combine` reports a matrix of the wrong shape as sizes that differ, and counts a bad symbol's place within the first source that has one. With no sources, it fills its targets with zeros.
- A multiplier from `Multiplier.using` never builds `combine`'s larger tables.
- Every element to the power of 0 is 1, even 0.
- Both x and x + 1 define GF(2), whose generator is 1. A base of 0 is refused there too, though its power of 0 is 1.

### Repair codes
- A caller's own code may have rows that are zero or repeated, and more shards than its field has elements.
- Checking lists a parity shard that holds a symbol outside the field, and doesn't refuse it. A data shard that holds one is refused, as it is in encoding.
- An update's range is whole symbols, starts on a symbol and lies within the parity. It may be empty, even at the parity's end. The parity shards have to be the same whole number of symbols, and as in `multiply_add`, their spare bits stay as they were.
- A plan for a shard that's always zero reads nothing for it, and fills its target with zeros.
- A shard's number that's out of range, or appears twice among the survivors and the wanted together, is refused before anything is called lost. The first such number is reported, survivors first.
- The allowance doesn't count a code's entries, a plan's constants, or the working space that checking allocates.
- If a call on shards has several faults, it reports the first of these: the multiplier's polynomial, the number of shards, an update's shard number, the sizes, a partial symbol, an update's offset within a symbol, its range, and the first symbol that's outside the field. An update counts that symbol's place within the old bytes, or else the new.
