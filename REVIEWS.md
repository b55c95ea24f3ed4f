# Reviews

## 2027-01-09, at 40d9d0b: no bug found

### What I tried
I called the package from a separate project, which added it by `stet add`.

- About 169,000 cases against a plain model in Python, each in a development build and in optimized builds with and without AVX-512. All matched. They cover every polynomial up to degree 11, and sparse and dense ones of every width. They also cover every method, allowances at the tables' edges, lengths around each block and piece, codes with zero and repeated rows, updates, checks and plans.
- Conversions built from a known root at every width, bases that don't suit each other, and bases that aren't generators, at width 61 too.
- Encoding and converting in JavaScript and WebAssembly builds, which gave the native bytes at every width.
- Buffers of over 4 GiB, codes of 1,024 shards, and 64 tasks that share a multiplier and a code.
- The extremes of Int and i128 as offsets, counts, shard numbers and polynomials. Each was refused.
- Building a code, a plan or a conversion by hand, which the compiler refuses.
- The README's first two programs, and its times for planning and for `of_generators`.

I didn't run it on ARM.

### For the owner to decide
None of these is a bug, but each could hurt a user. The first two use the README's first example, with the data "ab", "cd", "ef", "gh".

1. **A repair trusts its sources, and their order.** The plan reads shards 5, 4, 3, 2. Given the same shards as 2, 3, 4, 5, it succeeds with the bytes 72 30 and bb 3b, and not "cd" and "ab". With "gX" in place of "gh", it succeeds with 63 fa and 61 7d. The README warns of damage, and says only that it "takes the shards in `plan.reads`".
2. **An update that's repeated undoes itself.** Updating shard 0 from "ab" to "XY" twice, as a retry after a crash might, succeeds both times and leaves the old parity. A later repair of shards 0 and 1 gives back "ab", and not "XY". `code.check` does list both parity shards. The README says that the old bytes must really be there, but not that a retry is unsafe.
3. **`Conversion.new` isn't the way back from `of_generators`.** From 0x11d with 02 to 0x11b with e5, and then back by `Conversion.new`, 02 becomes 9d with no error. The README warns of this.
4. **Planning can take ten times as long as the README says.** It gives "about a second" for 512 + 512 shards. With only the parity surviving, I measured 0.9 s for 0x1000000000000001b, and 10 s for 0x1ad93d23594c93659. With other dense polynomials it took 2 s at width 32, and 9 s at width 64 even when just one shard was wanted. The README says that dense polynomials are slower, but not by how much.
5. **A code's zero column hides damage.** In 0x13 with the one row 1 0, checking lists nothing for the shards 01, 09, 01, since no parity uses shard 1. The README's "Damaged data shows up as parity that differs" doesn't hold for such a code.
6. **`multiply_add` accepts a target that's outside the field.** In 0x13, adding 2 × 01 to a0 gives a2. NOTES.md says so.

NOTES.md's open question stands. Of the 256 possible bases in 0x11b, just the README's eight are accepted for 0x11d's 02.
