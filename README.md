# galois
galois is a Stet package that lets you rebuild data after some of it is lost. You cut your data into pieces, and it works out a few extra ones. If a disk or a packet then goes missing, it rebuilds the lost pieces from the rest. It also offers the arithmetic behind that, for people who write their own repair codes.

Most of its answers are proved right, for every input. [What's proved](#whats-proved) and [What's only tested](#whats-only-tested) say which. Before you trust it with real data, read [Ways to lose data](#ways-to-lose-data).

## The words that it uses
- A **shard** is one of the pieces, which are buffers of the same size. *Data shards* hold your data, and *parity shards* are the extra ones. Working out the parity is called *encoding*.
- A **stripe** is a set of data shards together with their parity shards. A stripe of "4 + 2" has four data shards and two parity shards.
- A **code** says how to work out the parity. It has a **row** of constants for each parity shard, and that shard is the sum of each data shard times its constant.
- A **field** is the number system that those sums and products are in. Its numbers, or **elements**, have a fixed **width** of 1 to 64 bits, and GF(2^8) is a field of width 8. You choose a field by its *polynomial*, which is written as a number. If you have no other coder to match, use 0x11d, whose elements are bytes.
- A **symbol** is an element as it's stored in a buffer.
- A **multiplier** does the arithmetic on whole buffers. Its **allowance** is the most memory, in bytes, that you let its lookup tables take.

## Repairing a stripe
This program encodes four data shards, loses two of them, and rebuilds them. First make a project, and add the package to it:

```sh
stet new repair tool empty
cd repair
stet add PATH/TO/THIS/FOLDER me/galois
```

Then put this in src/main.stet. `stet run` runs it, and prints `cd ab`.

```stet
import me/galois { Code, Field, Multiplier, RepairPlan }

fn main() {
  code = Code.standard(Field.new(0x11d), data_count: 4, parity_count: 2)
  multiplier = Multiplier.new(code.field, allowance: 64 << 10)

  // Shards 0 to 3 are the data, and encoding fills shards 4 and 5.
  data = "abcdefgh".bytes.chunks(2).list()
  var parity = List.filled(2, List.filled(2, u8(0)))
  code.encode(multiplier, data, edit parity)
  stripe = data + parity.map(shard => shard[..])

  // Shards 0 and 1 are lost. This fails, and names them, if the survivors aren't enough.
  plan = RepairPlan.new(code, survivors: [5, 4, 3, 2], wanted: [1, 0])
  var rebuilt = List.filled(2, List.filled(2, u8(0)))
  plan.run(multiplier, plan.reads.map(shard => stripe[shard]), edit rebuilt)
  Console.print("{rebuilt[0].utf8_lossy()} {rebuilt[1].utf8_lossy()}")  // cd ab
}
```

## Using the arithmetic by itself
This program multiplies buffers without a code, and converts an element to another field:

```stet
import me/galois { Conversion, Field, Multiplier }

fn main() {
  field = Field.new(0x11d)  // x^8 + x^4 + x^3 + x^2 + 1. This fails if the polynomial factors.
  multiplier = Multiplier.new(field, allowance: 4096)

  // parity = 7 * "left" + 9 * "over"
  var parity = List.filled(4, u8(0))
  multiplier.multiply_add(7, "left", edit parity)
  multiplier.multiply_add(9, "over", edit parity)

  // If "left" is lost, take away the other term and divide by 7.
  multiplier.multiply_add(9, "over", edit parity)
  multiplier.scale(field.inverse(7) else panic("7 isn't 0"), edit parity)
  Console.print(parity.utf8_lossy())  // left

  to_aes = Conversion.new(field, Field.new(0x11b))
  Console.print("{to_aes.convert(2)}")  // 3
}
```

If you have several buffers to add up, hand them all to `combine`. It keeps up with a call for each pair of shards, and is often faster (see [Speed](#speed)):

```stet
import me/galois { Field, Multiplier }

fn main() {
  multiplier = Multiplier.new(Field.new(0x11d), allowance: 4096)

  // parity[0] = "left" + "over", and parity[1] = 7 * "left" + 9 * "over"
  shards: List<List<u8>> = [copy "left".bytes, copy "over".bytes]
  var parity = List.filled(2, List.filled(4, u8(0)))
  multiplier.combine([[1, 1], [7, 9]], shards.map(shard => shard[..]), edit parity)
  Console.print(parity[0].map(byte => byte.hex(2)).join(" "))  // 03 13 03 06
}
```

## What's in this folder
galois.stet lists the public types, and core/ has their code, proofs and tests. Five programs use the package as you would:

| Program | What it does |
|-|-|
| demo | Writes a repair code by hand, and rebuilds two lost shards in another field. |
| coder | Encodes, repairs and converts gigabytes as a Reed-Solomon coder would, and logs the time that each part takes. |
| bench | Times each method of multiplying a buffer, on your machine. |
| speed | Compares the package's times with the limits that this page gives, and fails if a job is too slow. |
| stress | Compares an optimized build's bytes with plain multiplication, at every width and on large buffers. |

To run one, build it from this folder, as in `stet build demo/main.stet -o tmp/demo && tmp/demo`. support/ draws random inputs for the programs and the tests.

`stet prove --thorough` checks the proofs, with the help of the searches that are saved in proofs/. `stet test --thorough --scripts` runs the tests, and the scripts in test/, which run coder, speed and stress. NOTES.md has the rules that must always hold, and the finer ones that this page leaves out.

## The calls
| Call | What it does |
|-|-|
| `Field.new(polynomial)` | Builds a field. The polynomial includes its leading term, and needn't be primitive. |
| `Field.of_width(bits)` | Builds the field of that width with the smallest polynomial. |
| `field.generator` | Gives the smallest element whose powers reach every element but 0. |
| `field.add`, `multiply`, `divide`, `inverse`, `power` | Do arithmetic on single elements, which are u64s. Dividing by 0 gives none. A number outside the field panics, so test outside input with `field.has`. |
| `Multiplier.new(field, allowance)` | Picks methods whose tables fit in that many bytes. Even 0 will do, slowly, and 64 KiB gives full speed at every width. Make it once and keep it. |
| `Multiplier.using(method, field, allowance)` | Uses one method, or fails if that doesn't fit or suit the field. |
| `multiplier.multiply(c, source, edit target)` | Sets the target to c × source. |
| `multiplier.multiply_add(c, source, edit target)` | Adds c × source to the target. |
| `multiplier.scale(c, edit buffer)` | Multiplies the buffer by c, in place. |
| `multiplier.combine(matrix, sources, edit targets)` | Sets targets[i] to the sum of matrix[i][j] × sources[j]. The matrix needs a row for each target, and a column for each source. |
| `multiplier.method_for(bytes)`, `table_bytes()` | Say what was picked for a single buffer, and the most memory that any call's tables take. |
| `Conversion.new(from, to)` | Derives `matrix`, the bit matrix between two fields of the same width. |
| `Conversion.of_generators(from, g, to, h)` | Derives the one that sends each power of g to the same power of h. See [below](#matching-another-coders-generator). |
| `conversion.convert(a)`, `convert_buffer(source, edit target, allowance)`, `inverse()` | Convert an element or a buffer, or give the way back. |

In a buffer, each element takes `field.symbol_size()` bytes (1, 2, 4 or 8), low byte first. At widths of 8, 16, 32 and 64, any data is a run of elements. A call fails if its buffers differ in size or end partway through a symbol, or if the constant or a symbol of the source is outside the field.

Nothing here runs in constant time, so don't use it on secrets.

## Repair codes
A code has k data shards and m parity shards, with at least one of each and at most 1,024 together. They're numbered from 0, data first, and shard k + i is the sum over j of `code.rows[i][j]` × shard j.

| Call | What it does |
|-|-|
| `Code.standard(field, k, m)` | Builds the code whose entry (i, j) is the inverse of (k + i) XOR j. Any k of its shards give back the rest. The field needs at least k + m elements. |
| `Code.new(field, rows)` | Builds your own code, from any m rows of k elements. |
| `code.rows`, `field`, `data_count`, `parity_count()`, `shard_count()` | Read a code back. |
| `code.encode(multiplier, data, edit parity)` | Fills the parity from the data. |
| `code.check(multiplier, shards)` | Takes a whole stripe, and lists the parity shards that differ from what encoding would give. **The list is unsafe to repair from,** since a listed shard may be sound and the data damaged. See [below](#when-checking-lists-a-shard). |
| `code.update(multiplier, shard, offset, old_bytes, new_bytes, edit parity)` | Brings that range of the whole parity shards up to date with a change to one data shard. The offset is in bytes. **Apply each update exactly once,** since a retry undoes it. See [below](#when-you-cant-tell-whether-an-update-was-applied). |
| `RepairPlan.new(code, survivors, wanted)` | Plans a repair of data or parity. List the survivors most preferred first. It keeps each that isn't a combination of earlier ones, and `plan.reads` has just the kept ones that are used, which may be fewer than k. |
| `plan.run(multiplier, sources, edit targets)` | Takes the shards in `plan.reads`, and fills those in `plan.wanted`, with the constants in `plan.rows`. One plan serves any number of stripes, of any length. **It can't tell if a source is damaged or out of order,** and then gives wrong bytes with no error. |
| `code.converted(conversion)` | Gives the code under which converted stripes are still valid. That's seldom the other field's standard code, so keep its rows. |

Making a code fails with a `CodeError`, and planning with a `PlanError`, whose `:lost` names the wanted shards that the survivors don't determine. A call on shards fails with a `BufferError` for the faults above, and otherwise with a `StripeError`.

Encoding and running a plan are each one call of `combine`. Like updating, they allocate nothing. Checking allocates up to 16 KiB of working space and a few words for each shard, however long those are. Planning takes up to k × m × min(k, m) products, so keep a large plan. For 512 + 512 shards at width 64, that's about a second with the usual polynomial, and up to about three with any other, on a processor with AVX-512. Without AVX-512, those take about 1.7 and 5.7 seconds.

## Ways to lose data
The package won't stop you from making these mistakes, so it's up to you to avoid them.

### When checking lists a shard
The list says which parity disagrees with the data, and not which shard is damaged. A damaged data shard gets sound parity listed, and is never listed itself. If you rebuild the listed shards, the stripe checks clean with the damage in it, and the parity that could have saved your data is gone.

So overwrite nothing until you know which shards are damaged:

- **Keep a checksum of each shard.** Treat those that fail theirs as lost, and repair them with only the others as survivors.
- **Without checksums, the shards alone can't always tell.** If a standard code has two or more parity shards, and only one shard is damaged, rebuild each shard in turn from all the others, into a spare buffer. Only the damaged one's replacement makes the stripe check clean. If more may be damaged, that can pick the wrong one, so restore the stripe from another copy.

### When no row uses a data shard
If a data shard's constant is 0 in every row of your own code, no parity depends on it. So it can be damaged without checking listing anything, and no plan can rebuild it. For example, in 0x13 with the one row `[1, 0]`, the stripes 01, 09, 01 and 01, 05, 01 both check clean. Give each data shard a constant other than 0 in some row, as a standard code does.

### When you can't tell whether an update was applied
Each update must be applied exactly once. It adds a difference to the parity, and adding that again takes it away. So a retry succeeds and leaves the old parity, and a later repair gives back your old bytes. Only an update that was refused is safe to retry, since it changed nothing.

If you can't tell, as after a crash, don't update again, and don't repair from that parity. Write the new bytes to the data shard, and then `encode` the whole stripe again, which is safe to repeat. That trusts every data shard, so test their checksums first. To recover even if a data shard is lost meanwhile, update a copy of the parity, and save it with the new bytes before you overwrite anything. Writing those out is safe to repeat too.

### When you convert within one field
`Conversion.of_generators` can convert from a field to itself, as from 0x11d with the base 02 to 0x11d with 04. The polynomial is the same afterward, so nothing refuses the old code or its plans. On a converted stripe, the old code's check can list sound parity, and an old plan can succeed with the wrong bytes. So replace the code with `code.converted(conversion)`, make your plans again from that, and keep a record of which stripes you've converted.

## Matching another coder's generator
A *generator* is an element whose powers reach every element but 0, and many coders use those powers as their rows. If your rows are powers of g, and another coder's are powers of h, name both of those bases:

```stet
import me/galois { Code, Conversion, Field }

fn main() {
  (ours, theirs) = (Field.new(0x11d), Field.new(0x11b))
  conversion = Conversion.of_generators(ours, 0x02, theirs, 0xe5)
  code = Code.new(ours, [[1, 1, 1, 1], [1, 2, 4, 8]]).converted(conversion)

  // The second row is now the powers of e5, and the inverse sends e5 back to 02.
  Console.print(code.rows[1].map(entry => entry.hex(2)).join(" "))  // 01 e5 4c b5
  Console.print(conversion.inverse().convert(0xe5).hex(2))  // 02
}
```

The bases can be any generators that suit each other, and the two fields may be the same. It takes no longer to make than `Conversion.new`. That may pick a different map, so use `inverse()` for the way back, and keep the bases with any data that you save.

**Not every pair of generators will do.** Matching up their powers preserves sums only if g and h are roots of the same irreducible polynomial, and otherwise converted stripes would fail their checks. The bases that suit g are `Conversion.new(from, to).convert(g)`, its square, the square of that, and so on. For 02 above, they're 03, 05, 11, 1a, 4c, 5f, e5 and fb.

**If two coders' generators are refused** because sums wouldn't be preserved, no conversion turns one's rows into the other's. That happens from 0x11d with 02 to 0x187 with 02, for example. Convert just the data shards by `Conversion.new`, and encode them again with the other coder's rows, in its field. That new parity replaces the old.

| `of_generators` fails with | If |
|-|-|
| `WidthsDiffer` | The fields' widths differ. |
| `BaseError.outside_field` | A base isn't an element of its field. |
| `BaseError.not_a_generator` | A base is 0, or its powers don't reach every element but 0. |
| `BaseError.sums_not_preserved` | Both are generators, but they don't suit each other. |

## The methods
A multiplier has several ways to multiply, which all give the same bytes. *Shift-and-XOR* is long multiplication, a bit at a time. *Logarithms* turn a product into a sum. A *tower* uses the logarithms of a smaller field, whose tables are smaller. *Split tables* hold a constant's products with each four bits of a symbol, and are read by vector instructions.

Buffers of more than a few symbols get split tables. Shorter ones get logarithms or a tower, which need no tables for each constant, if those take at most 32 KiB. `Multiplier.using` gives the larger ones. Plain shift-and-XOR is for when none of those tables fit, and is 100 to 600 times slower on a long buffer.

`combine` builds larger split tables that serve up to four targets at once, if they fit beside the logarithms or the tower, and it estimates that they're quicker for those targets' rows. Otherwise it works a pair of shards at a time, as it does for rows that are mostly zeros. So at some widths, a little more allowance can slow it down, by making room for larger logarithms or a larger tower.

Split tables are built on the call's stack. The most that a call needs there is for `combine` in GF(2^64). That's about 52 KB on a processor with AVX2, and about 61 KB on one without.

| Bytes of tables | GF(2^8) | GF(2^16) | GF(2^32) | GF(2^64) | Widths |
|-|-:|-:|-:|-:|-|
| `:split_tables` | 32 | 128 | 512 | 2,048 | all |
| `:logarithms` | 1,536 | 393,216 | | | up to 16 |
| `:half_tower` | 608 | 3,584 | 401,408 | | even, up to 32 |
| `:quarter_tower` | 536 | 2,144 | 9,728 | 425,984 | multiples of 4 |
| `:shift_and_xor` | 0 | 0 | 0 | 0 | all |
| `combine`'s split tables | 1,536 | 4,608 | 13,824 | 41,472 | all |
| `Multiplier.new`, with room to spare | 3,072 | 8,192 | 23,552 | 41,472 | all |

## Speed
These are rough speeds on one core of an AMD EPYC with AVX-512, with an allowance of 64 KiB, and shards that are in the cache. The polynomials are 0x11d, 0x1100b, 0x100400007 and 0x1000000000000001b. The stripes are those of standard codes, and GB/s counts the bytes of their sources.

| | GF(2^8) | GF(2^16) | GF(2^32) | GF(2^64) |
|-|-:|-:|-:|-:|
| `multiply_add` of 16 KiB, in GB/s | 90 | 60 | 25 | 12 |
| `multiply_add` of 64 bytes, in ns | 10 | 11 | 14 | 26 |
| Encoding 10 + 4 shards of 16 KiB, in GB/s | 28 | 16 | 11 | 7 |
| Encoding 10 + 4 shards of 64 bytes, in ns | 100 | 120 | 220 | 410 |

*Pair calls* are a loop that fills each target in turn, by a `multiply` or `multiply_add` for each source. This is how many times as fast as those a whole stripe is encoded:

| Stripe | GF(2^8) | GF(2^16) | GF(2^32) | GF(2^64) |
|-|-:|-:|-:|-:|
| 10 + 4 shards of 64 bytes | 3.8 | 3.5 | 2.4 | 2.4 |
| 10 + 4 shards of 16 KiB | 1.2 | 1.1 | 1.8 | 2.3 |
| 10 + 2 shards of 16 KiB | 1.1 | 1.0 | 1.7 | 2.1 |
| 4 + 2 shards of 16 KiB | 1.1 | 1.0 | 1.5 | 1.8 |
| One parity shard, or only local groups, of 16 KiB or more | 1.0 | 1.0 | 1.0 | 1.0 |

Whatever the rows, combining, encoding and running a plan take at most about a quarter longer than pair calls, plus some 10 ns to check the stripe's shape. Checking takes at most about a quarter longer than with an allowance of 2 KiB. A loop that goes source by source can still be up to twice as fast, if the stripe outgrows the cache and its rows are sparse but overlap.

With only AVX2, expect a little over half the speed on long buffers, and less on short ones. `combine`'s estimates are for AVX-512, so without it a stripe can take up to about three times as long as pair calls, mostly if its shards are 512 bytes or less.

A polynomial with few terms, as the usual ones are, is faster than a dense one in `combine`, and up to about three times as fast in `field.multiply`.

## What's proved
These hold for every polynomial, width, allowance and buffer, with one exception: at width 61, telling which elements are generators is only tested.

- **You get the answer of plain shift-and-XOR,** whichever method runs. That's every byte that `multiply`, `multiply_add`, `scale` and `combine` write, and every `field.multiply`, `divide`, `inverse` and `power`.
- **A polynomial is refused exactly when it factors,** or its degree isn't from 1 to 64. A field keeps the polynomial that it was given, `Field.of_width` picks the smallest, and a multiplier or a conversion keeps its fields.
- **The generator's powers reach every element but 0.**
- **Tables never exceed the allowance,** in a multiplier or in `convert_buffer`. That counts the real lengths of the tables that are kept, and of those that a call builds.
- **Conversion preserves sums and products,** and `inverse()` gives each element back. `convert_buffer` converts each symbol as `convert` does.
- **`Conversion.new` always gives two fields the same conversion,** which is the one that NOTES.md describes. So converted data that you've saved stays readable.
- **`Conversion.of_generators` keeps logarithms.** It sends 0 to 0, and each power of g to the same power of h.
- **Two bases are refused only for the fault that's named.** A base that isn't a generator is always refused, and `:sums_not_preserved` means that no bit matrix could match up the two bases' powers.
- **A call on buffers is accepted exactly when it's well formed:** the sizes match, the symbols are whole, and every constant and every symbol of every source is in the field. A call that's refused leaves its targets as they were.
- **No index, shift or sum can fail,** but for the checks at run time that are listed below. The compiler also checks that no call on buffers or shards allocates, apart from `code.check`. That check is made on this package's own programs, and not on yours or on JavaScript builds.

And for every code:

- **A repair gives back exactly the shards that were lost,** if the parity was what encoding would give, and you pass the shards in `plan.reads` undamaged and in that order. Nothing checks those conditions.
- **A plan is refused only if a shard's number is out of range or repeated, or the survivors don't determine a wanted shard.** A bad number is never reported as lost data, and `:lost` names just the shards that aren't determined, in your order. Any k shards of a standard code are enough.
- **A plan uses every shard that it reads,** and never reads a survivor that the ones before it in your list determine. It keeps to your order, even where another order would need fewer reads, so list a lost shard's local group first.
- **Encoding gives the plain sums,** and checking lists just the parity shards that differ from them, in rising order.
- **After an update, the parity is what encoding the new data would give,** if it was right for the old data, and the old bytes were really there.
- **A valid stripe is still valid once it's converted,** under the converted code.
- **Making a code, converting it and each call on shards succeed exactly when their arguments are well formed.** A call that's refused leaves your shards as they were, and every call's tables keep to the multiplier's allowance.
- **Making or converting a code, and planning, never panic,** and planning always finishes.

The claims are in core/field.stet, core/multiplier.stet, core/conversion.stet, core/code.stet and core/repair.stet. core/model.stet defines what they mean by a product, a factor, a root, a symbol and a shard that's determined, without using the code that it judges. They also use a few definitions from core/laws/, such as a stripe's shape and a sum of shards in stripes.stet, and a bit matrix's image in linear.stet. You needn't read the proofs' steps, there or in core/proofs/, to trust them.

### Where the proofs stop
- They're about calls that return. It's only tested, at every width, that making a field, a tower or a conversion always finishes.
- The proofs about generators need the prime factors of 2^width − 1, which each build confirms by trial division. That would take too long for 2^61 − 1, which is the reason for the exception above.
- The allowance's proof counts the tables that exist today. It wouldn't notice a new array that was added beside them, and it leaves out working space and the allocator's overhead, as NOTES.md says.
- They're about the source, and not the vector instructions that it's compiled to.

## What's checked at run time
None of these should ever fail, and each panics if it does.

- The searches find an irreducible polynomial, a generator, and a root of one field's polynomial in another.
- The matrix of a tower or a conversion has an inverse, and so does that of a generator's first powers.
- Each lookup in a table of logarithms lies within the table.

Three mistakes of yours also panic: a number outside the field in a call on single elements, a width that isn't from 1 to 64 in `Field.of_width`, and an allowance that isn't from 0 to 2^56.

## What's only tested
- Optimized builds for x86-64 give the plain bytes, with and without AVX-512, and on buffers of 16 MiB.
- `field.add` is XOR.
- The generator is the smallest one.
- Conversions that `Conversion.new` makes separately agree, so that B to A undoes A to B.
- The bases that suit g are the squarings that are described above, and no pair of bases panics. Every pair is compared with a plain table of powers, in two fields of each width up to 6.
- A refused call reports the fault that NOTES.md puts first, where the rules above don't say which.
- Optimized builds update, check and repair stripes of up to 1,024 shards.
- The expected method is picked for some buffers and stripes.
- With AVX-512, local groups and two parity shards keep within a quarter of pair calls, and 400 random codes within a half. Planning takes at most three times as long with a random polynomial as with the usual one of width 64.
- Four pieces of advice above work on the first example's data: searching for one damaged shard, encoding again after an update, replacing the code after converting within one field, and moving to a coder whose generator is refused.
- Five kinds of refusal have the expected messages.

The tests also compare products, stripes and conversions with a second plain version, in core/plain.tests, and with published answers such as the AES standard's. So a slip in core/model.stet would show. They compare plans with a slow model too, in core/repair.tests.

The other speeds, the stack, and the memory that checking takes are only measured by hand.
