# galois
Binary field arithmetic for repair codes, as a Stet package. It builds any field from GF(2) to GF(2^64) out of your polynomial, multiplies and accumulates whole buffers within a memory allowance, and converts data between two fields of the same size.

Add it with `stet add PATH/TO/THIS/FOLDER me/galois`, and then:

```stet
import me/galois { Conversion, Field, Multiplier }

fn main() {
  field = Field.new(0x11d)  // x^8 + x^4 + x^3 + x^2 + 1. This fails if the polynomial factors.
  multiplier = Multiplier.new(field, allowance: 4096)

  // parity = 7 * "left" + 9 * "over"
  var parity = List.filled(4, u8(0))
  multiplier.multiply_add(7, "left", edit parity)
  multiplier.multiply_add(9, "over", edit parity)

  // If "left" is lost, take away the other term and divide by 7.
  multiplier.multiply_add(9, "over", edit parity)
  multiplier.scale(field.inverse(7) else panic("7 isn't 0"), edit parity)
  Console.print(parity.utf8_lossy())  // left

  to_aes = Conversion.new(field, Field.new(0x11b))
  Console.print("{to_aes.convert(2)}")  // 3
}
```

demo/main.stet is a whole repair code, which rebuilds two lost shards in another field. Build and run it with `stet build demo/main.stet -o tmp/demo && tmp/demo`.

## The calls
| Call | What it does |
|-|-|
| `Field.new(polynomial)` | Builds a field. The polynomial includes its leading term, and needn't be primitive. |
| `Field.of_width(bits)` | Builds the field of that width with the smallest polynomial. |
| `field.generator` | The smallest element whose powers reach every element but 0. |
| `field.add`, `multiply`, `divide`, `inverse`, `power` | Arithmetic on single elements, which are u64s. Dividing by 0 gives none. A number outside the field panics, so test outside input with `field.has`. |
| `Multiplier.new(field, allowance)` | Picks the fastest methods whose tables fit in that many bytes. Even 0 will do. Make it once and keep it. |
| `Multiplier.using(method, field, allowance)` | Uses one method, or fails if that doesn't fit or suit the field. |
| `multiplier.multiply(c, source, edit target)` | target = c × source |
| `multiplier.multiply_add(c, source, edit target)` | target += c × source |
| `multiplier.scale(c, edit buffer)` | buffer = c × buffer |
| `multiplier.method_for(bytes)`, `table_bytes()` | Say what was picked, and how much memory it takes. |
| `Conversion.new(from, to)` | Derives `matrix`, the bit matrix between two fields of the same width. |
| `conversion.convert(a)`, `convert_buffer(source, edit target, allowance)`, `inverse()` | Convert an element or a buffer, or give the way back. |

In a buffer, each element takes `field.symbol_size()` bytes (1, 2, 4 or 8), low byte first. At widths of 8, 16, 32 and 64, any data is a run of elements. A call fails if its buffers differ in size or end partway through a symbol, or if the constant or a symbol of the source is outside the field.

Nothing here runs in constant time, so don't use it on secrets.

## The methods
Buffers of more than a few dozen symbols get split tables. Shorter ones get logarithms or a tower, which need no tables for each constant. Plain shift-and-XOR is for when nothing faster fits, and is 100 to 500 times slower on a long buffer.

| Bytes of tables | GF(2^8) | GF(2^16) | GF(2^32) | GF(2^64) | Widths |
|-|-:|-:|-:|-:|-|
| `:split_tables` | 32 | 128 | 512 | 2,048 | all |
| `:logarithms` | 1,536 | 393,216 | | | up to 16 |
| `:half_tower` | 608 | 3,584 | 401,408 | | even, up to 32 |
| `:quarter_tower` | 536 | 2,144 | 9,728 | 425,984 | multiples of 4 |
| `:shift_and_xor` | 0 | 0 | 0 | 0 | all |

These are the speeds of `multiply_add` on one core of a 2.1 GHz Xeon with AVX-512. With only AVX2, expect roughly two thirds of the first row. bench/main.stet times each method on your machine.

| GB/s | GF(2^8) | GF(2^16) | GF(2^32) | GF(2^64) |
|-|-:|-:|-:|-:|
| 16 KiB buffers | 28 | 17 | 9 | 5 |
| 4 GiB buffers | 6 | 5 | 5 | 4 |

## What's proved
- A multiplier's tables never exceed its allowance, and nor do those of `convert_buffer`. The proof counts the real lengths of the tables that are kept, and takes the size of split tables from a formula that's only tested.
- A call on buffers that fails leaves its target as it was.
- At widths of 8, 16, 32 and 64, such a call fails exactly when the sizes or the constant are wrong. Finding a symbol that's outside a field of another width is only tested.
- `convert` preserves sums.

The compiler also checks that no call on buffers allocates.

## What's only tested
- Every method gives the bytes of plain shift-and-XOR. That's tried at every width, on every product in one field of 8 bits, and in optimized builds on buffers of 16 MiB.
- A polynomial is refused exactly when it factors. Every one up to degree 13 is compared with trial division, and wider ones are sampled.
- The generator reaches every element but 0, at every width.
- Conversion preserves products, converting back returns the data, and `convert_buffer` agrees with `convert`.

Some indexes and sums aren't proved safe, and are checked at run time.
