# Notes

## Rules that must always hold
1. Whichever method runs, I get exactly the bytes that plain shift-and-XOR multiplication gives.
2. A polynomial that factors is refused, and one that doesn't is accepted.
3. The generator's powers reach every element but zero.
4. Tables never take more memory than I allowed.
5. Converting between two fields preserves sums and products, and converting back returns my data.
6. A call that's refused leaves my buffers and all my shards as they were.
7. A repair gives back exactly the shards that I lost, and a well-formed request is refused only if the survivors don't determine them. Any k shards of a standard code are enough.
8. After an update, my parity is what encoding the new data would give.
9. With a conversion that I made from the bases g and h, each nonzero element's logarithm to g is its converted element's logarithm to h.
10. `Conversion.new` always gives the same map for two fields, so the data that I've saved stays readable.

## Other rules

### Fields and conversions
- A representation is a field's polynomial. Normal bases aren't offered, and the tower's own coordinates never leave the package.
- Every element to the power of 0 is 1, even 0.
- Both x and x + 1 define GF(2), whose generator is 1.
- `Conversion.new` matches up the two fields' smallest roots of the polynomial of `Field.of_width`. So A to A changes nothing, and A to B to C is the same as A to C.

### Memory
- The allowance covers only lookup tables: those that a multiplier keeps, and those that one call builds. Calls that run at the same time each build their own. It leaves out:
  - working space on the stack, which is up to about 16 KiB, or 19 KiB without AVX2
  - the allocator's overhead, a code's entries, a plan's constants, and the working space that checking allocates
  - bit matrices, which take at most 512 bytes each. Building a tower or a conversion briefly uses a few.
- A multiplier from `Multiplier.using` never builds `combine`'s larger tables.

### Buffers and shards
- `multiply_add` and an update don't check the symbols that they add to, and leave any spare bits there as they were.
- A sum of no shards is zeros. So `combine` with no sources fills its targets with zeros, and so does a plan for a shard that's always zero, which reads nothing for it.
- A caller's own code may have rows that are zero or repeated, and more shards than its field has elements.
- Checking lists a parity shard that holds a symbol outside the field, but refuses a data shard that holds one.
- An update's range is whole symbols, starts on a symbol and lies within the parity. It may be empty, even at the parity's end. The parity shards have to be the same whole number of symbols.

### Which fault is reported
- A call on buffers or shards reports the first of these faults that it has: the multiplier's polynomial, the number of shards, an update's shard number, a constant, the sizes, a partial symbol, an update's offset within a symbol, its range, and the first symbol that's outside the field. A matrix of the wrong shape counts as sizes that differ. A bad symbol's place is counted within the first source that has one, and an update's old bytes come before its new ones.
- A conversion from two bases reports the first of these: the widths, either base outside its field, either base not a generator, and sums that wouldn't be preserved.
- Planning reports the first shard number that's out of range, or appears twice among the survivors and the wanted together, before it calls anything lost. It looks at the survivors first.
