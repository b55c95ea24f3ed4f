// Slow and obvious arithmetic for the tests to compare with. It calls none of the package's code.

pub fn degree(polynomial: i128) -> Int {
  var highest = -1, left = polynomial
  while left > 0 { (highest, left) = (highest + 1, left >> 1) }
  highest
}

pub fn largest(polynomial: i128) -> u64 { u64((i128(1) << degree(polynomial)) - 1) }

// Long division over GF(2).
pub fn remainder(dividend: i128, divisor: i128) -> i128 {
  var left = dividend
  top = degree(divisor)
  for bit in reverse top..=degree(dividend) {
    if (left >> bit) & 1 == 1 { left ^= divisor << (bit - top) }
  }

  left
}

// The product before it's reduced.
pub fn whole_product(a: u64, b: u64) -> i128 {
  var sum = i128(0)
  for bit in 0..b.bit_width() {
    if (b >> bit) & 1 == 1 { sum ^= i128(a) << bit }
  }

  sum
}

pub fn multiply(polynomial: i128, a: u64, b: u64) -> u64 {
  u64(remainder(whole_product(a, b), polynomial))
}

pub fn power(polynomial: i128, base: u64, exponent: u64) -> u64 {
  var product: u64 = 1, square = base
  for bit in 0..exponent.bit_width() {
    if (exponent >> bit) & 1 == 1 { product = multiply(polynomial, product, square) }
    square = multiply(polynomial, square, square)
  }

  product
}

// Tries every divisor of up to half the degree.
pub fn has_factor(polynomial: i128) -> Bool {
  for divisor in 2..2 << (degree(polynomial) / 2) {
    if remainder(polynomial, divisor) == 0 { return true }
  }

  false
}

pub fn symbol_size(polynomial: i128) -> Int {
  var size = 1
  while 8 * size < degree(polynomial) { size *= 2 }
  size
}

// Applies a function to each symbol of a buffer.
pub fn map_buffer(polynomial: i128, buffer: [u8], image: fn(u64) -> u64) -> List<u8> {
  size = symbol_size(polynomial)
  var images = List<u8>()
  for bytes in buffer.chunks(size) {
    images.extend(image(bytes.load_le64_padded()).le_bytes()[..size])
  }

  images
}

pub fn multiply_buffer(polynomial: i128, constant: u64, buffer: [u8]) -> List<u8> {
  map_buffer(polynomial, buffer, symbol => multiply(polynomial, constant, symbol))
}

pub fn add_buffers(a: [u8], b: [u8]) -> List<u8> { List.filled_by(a.size, i => a[i] ^ b[i]) }

// The sum of each source times its constant.
pub fn combine(polynomial: i128, constants: [u64], sources: [List<u8>], length: Size) -> List<u8> {
  var sum = List.filled(length, u8(0))
  for index, source in sources {
    sum = add_buffers(sum, multiply_buffer(polynomial, constants[index], source))
  }

  sum
}

// The most of these vectors that can be picked so that none is a combination of the others.
pub fn rank(polynomial: i128, vectors: [List<u64>]) -> Int {
  var left = copy vectors, count = 0
  while left.pop() is some(pivot) {
    column = pivot.find_where(entry => entry != 0) else continue
    count += 1
    left = left.map(other => List.filled_by(other.size, at => {
      multiply(polynomial, pivot[column], other[at])
        ^ multiply(polynomial, other[column], pivot[at])
    }))
  }

  count
}

// The worked example in the AES standard, FIPS 197.
expect multiply(0x11b, 0x57, 0x83) == 0xc1
