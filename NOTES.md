# Notes

## Open questions
- **Should checking refuse a parity shard that holds a symbol outside the field?** The ticket refuses "buffers that today's calls would refuse", and those calls only test the symbols that they multiply. So we list such a shard, since it differs from what encoding would give, and a refusal wouldn't say which shard is damaged. A data shard that holds one is refused, as it is in encoding.

## Rules that must always hold
1. Whichever method runs, I get exactly the bytes that plain shift-and-XOR multiplication gives.
2. A polynomial that factors is refused, and one that doesn't is accepted.
3. The generator's powers reach every element but zero.
4. Tables never take more memory than I allowed.
5. Converting between two fields preserves sums and products, and converting back returns my data.
6. A call that's refused leaves my buffers and all my shards as they were.
7. A repair gives back exactly the shards that I lost, and a well-formed request is refused only if the survivors don't determine them. Any k shards of a standard code are enough.
8. After an update, my parity is what encoding the new data would give.

## Other rules
- A polynomial's degree is from 1 to 64, so GF(2^128) is refused.
- A symbol takes the smallest of 1, 2, 4 or 8 bytes that holds it, low byte first. Symbols of 4 bits aren't packed two to a byte.
- A representation is a field's polynomial. Normal bases aren't offered, and the tower's own coordinates never leave the package.
- `Multiplier.new` keeps logarithms or a tower only if they take at most 32 KiB, and `combine`'s tables only get the room that those leave. When no tables fit, buffers get plain shift-and-XOR.
- Conversions agree with each other. A to A changes nothing, B to A undoes A to B, and A to B to C is the same as A to C.
- Which map a conversion uses never changes, since callers save converted data. It's the one that matches up the two fields' smallest roots of the polynomial of `Field.of_width`.
- The allowance covers lookup tables, both those that a multiplier keeps and those that one call builds. Calls that run at the same time each build their own split tables.
- The allowance doesn't cover working space on the stack, which is up to about 16 KiB, the allocator's own overhead, or a bit matrix, which takes at most 512 bytes. Building a tower or a conversion briefly uses a few of those.
- `multiply_add` doesn't check its target, and leaves any spare bits there as they were.
- If a call has several faults, it reports the first of these: the constant, the sizes, a partial symbol, and the first symbol that's outside the field.
- `combine` reports a matrix of the wrong shape as sizes that differ, and counts a bad symbol's place within the first source that has one. With no sources, it fills its targets with zeros.
- A multiplier from `Multiplier.using` never builds `combine`'s larger tables.
- Every element to the power of 0 is 1, even 0.
- Both x and x + 1 define GF(2), whose generator is 1.

### Repair codes
- A code has k data shards and m parity shards: at least one of each, and at most 1,024 together. They're numbered from 0, data first, and shard k + i is the sum over j of entry (i, j) times shard j.
- The standard code's entry (i, j) is the inverse of (k + i) XOR j, and its k + m is at most the number of the field's elements. A caller's own code is any m rows of k elements, in a field of any size.
- Checking lists, in rising order, the parity shards that differ from what encoding would give.
- An update's range is whole symbols, starts on a symbol and lies within the parity. It may be empty, even at the parity's end. The parity shards have to be the same whole number of symbols, and as in `multiply_add`, their spare bits stay as they were.
- A plan goes through the survivors in the caller's order, and keeps each that isn't a combination of those already kept. It reads just the kept ones that a wanted shard uses with a nonzero constant, in that order. If some wanted shards aren't combinations of them, it's refused, and names them all in the order asked for.
- A shard's number that's out of range, or appears twice among the survivors and the wanted together, is refused before anything is called lost. The first such number is reported, survivors first.
- Converting a code converts each entry, so that converted stripes stay valid. The result is seldom the other field's standard code.
- The calls on shards keep to the multiplier's allowance, which doesn't count a code's entries or a plan's constants. Encoding, updating and running a plan allocate nothing. Checking allocates up to 16 KiB of working space and a few words for each shard, which the allowance doesn't cover.
- Encoding and running a plan are as fast as `combine` with the same rows.
- If a call on shards has several faults, it reports the first of these: the multiplier's polynomial, the number of shards, an update's shard number, the sizes, a partial symbol, an update's offset within a symbol, its range, and the first symbol that's outside the field. An update counts that symbol's place within the old bytes, or else the new.
