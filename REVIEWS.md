# Reviews

## 2027-01-09, at 40d9d0b: no bug found

### What I tried
I called the package from a separate project, which added it by `stet add`.

- About 169,000 cases against a plain model in Python, each in a development build and in optimized builds with and without AVX-512. All matched. They cover every polynomial up to degree 11, and sparse and dense ones of every width. They also cover every method, allowances at the tables' edges, lengths around each block and piece, codes with zero and repeated rows, updates, checks and plans.
- Conversions built from a known root at every width, bases that don't suit each other, and bases that aren't generators, at width 61 too.
- Encoding and converting in JavaScript and WebAssembly builds, which gave the native bytes at every width.
- Buffers of over 4 GiB, codes of 1,024 shards, and 64 tasks that share a multiplier and a code.
- The extremes of Int and i128 as offsets, counts, shard numbers and polynomials. Each was refused.
- Building a code, a plan or a conversion by hand, which the compiler refuses.
- The README's first two programs, and its times for planning and for `of_generators`.

I didn't run it on ARM.

### For the owner to decide
None of these is a bug, but each could hurt a user. The first two use the README's first example, with the data "ab", "cd", "ef", "gh".

1. **A repair trusts its sources, and their order.** The plan reads shards 5, 4, 3, 2. Given the same shards as 2, 3, 4, 5, it succeeds with the bytes 72 30 and bb 3b, and not "cd" and "ab". With "gX" in place of "gh", it succeeds with 63 fa and 61 7d. The README warns of damage, and says only that it "takes the shards in `plan.reads`".
2. **An update that's repeated undoes itself.** Updating shard 0 from "ab" to "XY" twice, as a retry after a crash might, succeeds both times and leaves the old parity. A later repair of shards 0 and 1 gives back "ab", and not "XY". `code.check` does list both parity shards. The README says that the old bytes must really be there, but not that a retry is unsafe.
3. **`Conversion.new` isn't the way back from `of_generators`.** From 0x11d with 02 to 0x11b with e5, and then back by `Conversion.new`, 02 becomes 9d with no error. The README warns of this.
4. **Planning can take ten times as long as the README says.** It gives "about a second" for 512 + 512 shards. With only the parity surviving, I measured 0.9 s for 0x1000000000000001b, and 10 s for 0x1ad93d23594c93659. With other dense polynomials it took 2 s at width 32, and 9 s at width 64 even when just one shard was wanted. The README says that dense polynomials are slower, but not by how much.
5. **A code's zero column hides damage.** In 0x13 with the one row 1 0, checking lists nothing for the shards 01, 09, 01, since no parity uses shard 1. The README's "Damaged data shows up as parity that differs" doesn't hold for such a code.
6. **`multiply_add` accepts a target that's outside the field.** In 0x13, adding 2 × 01 to a0 gives a2. NOTES.md says so.

NOTES.md's open question stands. Of the 256 possible bases in 0x11b, just the README's eight are accepted for 0x11d's 02.

## 2027-01-09, at 8096fb1: one bug, of speed only

### Bugs
1. **A large code whose rows are mostly zeros takes minutes at the allowance that the README recommends, and seconds at a small one.**
   - **Input:** the field 0x1100b, and `Code.new` with 200 rows of 800 entries. Entry (i, j) is 1 if j / 4 is i, and otherwise 0, so each local group of four has its own parity. Encode 640 stripes of random 64 KiB shards, which is 31 GiB, with `Multiplier.new(field, 64 << 10)`.
   - **Right answer:** about 2 s. The same calls take 1.6 s with an allowance of 1,024 bytes. With the 64 KiB multiplier, a `multiply` or `multiply_add` for each pair of shards takes 1.8 s. The README says that "64 KiB gives full speed at every width", and that `combine` is "about twice as fast as a call for each pair of shards". It also invites local groups.
   - **What it did:** it took 147 s, which is 90 times as long. The bytes were right. A release build is as slow, and a build without AVX-512 is slower.
   - Checking one such stripe takes 248 ms instead of 9. Running a plan for one lost shard in each group takes 234 ms instead of 2.
   - Small codes are hardly affected. This is how many times as long encoding takes with 64 KiB as with 1 KiB, or with 2 KiB at width 64. The global rows are the standard code's.

     | Field | Data shards | In each group | Global rows | Times as long |
     |-|-:|-:|-:|-:|
     | 0x11d | 12 | 6 | 2 | 0.8 |
     | 0x11d | 96 | 6 | 4 | 1.9 |
     | 0x11d | 240 | 8 | 4 | 3.5 |
     | 0x1100b | 800 | 8 | 4 | 9 |
     | 0x11d | 800 | 4 | 0 | 60 |
     | `Field.of_width(64)` | 800 | 4 | 0 | 210 |

### What I tried
I looked where the review above didn't, from a separate Stet project, and from C through a small library that wraps the package. Times are from one core of an AMD EPYC with AVX-512.

- About 990,000 cases against plain shift-and-XOR, with the caller's buffers against unmapped pages. They cover every method, and the smallest, the largest and a random polynomial of every width. I ran them in plain, release, `--dev`, `--min` and `--no-avx512` builds, and on the code for processors without AVX2. All matched, and no call went past a buffer or allocated where the README says that it doesn't.
- The real heap use of 33,000 multipliers. None kept more than its allowance, and making one briefly took at most 512 bytes more. Checking took 16.8 KB for 20 + 4 shards. I also measured each call's stack.
- A source that's also the target, which gives the right bytes or is refused by the compiler.
- All 511 mixes of an update's faults. Each reported the fault that NOTES.md puts first, and left the parity alone.
- The time to make a field, a multiplier and both kinds of conversion, at every width. None took over 6 ms, and `of_generators` was always the quicker kind.
- `stet release` of the package and of a caller, the demo, the benchmark, and the README's last two samples.
- stress/main.stet for wasm32-wasip1, which passed under Node 22 with `--no-turbo-fast-api-calls`. Without that flag Node itself crashed, but not when its WASI output call was replaced by plain JavaScript.

It builds for ARM and RISC-V, but I couldn't run those. I couldn't build for a Mac or Windows.

### For the owner to decide
The six above still stand. The first two here use the README's first example.

1. **Repairing the shards that checking lists can make damage permanent.** With "Ab" in place of "ab", checking lists 4, 5. Rebuilding those from shards 0 to 3 succeeds, and checking then lists nothing. The parity that could have restored "ab" is gone. The README says that damaged data shows up as parity that differs, but not that the list is unsafe to repair from.
2. **After a conversion within one field, nothing tells the old code from the new.** Convert the stripe from 0x11d with 02 to 0x11d with 04, and run the old code's plan on it. It succeeds with 62 00 and eb 4d, where the lost shards were bc a9 and b8 bd. Converting the code twice is accepted too. Between two polynomials, the other field's multiplier or a second conversion would be refused.
3. **Checking doesn't say which data shard holds a symbol outside the field.** In 0x13 with the standard code of 2 + 2, changing shard 1 from 02 to 82 gives only "symbol 0 isn't an element of the field". NOTES.md says how the place is counted.
4. **With two parity shards, `combine` can be slower than a call for each pair.** Encoding 4 GiB as 4 + 2 shards of 16 KiB took 191 ms against 120 in 0x11d, and 318 against 173 in 0x1100b. The README's "about twice as fast" doesn't say that it's for four targets, where I measured from 1.1 to 2.6 times.
5. **Processors without AVX2 need more stack than the README says.** `combine` in GF(2^64) took 61 KB there, against "about 52 KB". That's 19 KiB beyond its tables, where NOTES.md says up to about 16.
