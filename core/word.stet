// The integer types that hold symbols, so that vector code can be written once for all four sizes.

import ./model { byte_in, symbol_at }
import ./vectors { Vector, lanes }

internal type Nibble = Int where 0 <= it < 16

internal trait Word: Plain {
  const bytes: Int

  spec value(self) -> u64

  // Keeps the low bits.
  narrowed(number: u64) -> Self

  load(buffer: [u8], at: Size) -> Self
    require at + Self.bytes <= buffer.size

  store(self, edit buffer: [u8], at: Size)
    require at + Self.bytes <= buffer.size

  plus(self, other: Self) -> Self

  shifted_down(self, bits: Int) -> Self
    require 0 <= bits < 8 * Self.bytes

  // In a field as wide as the word, whose modulus has this tail.
  times_x(self, tail: Self) -> Self

  // Moves each nibble up a place, and drops the top one.
  times_x4(self) -> Self
  low_nibble(self) -> Nibble
}

internal inline fn load_all<T: Word, size>(vector: Vector) -> [T; lanes / size] {
  claim every lane in 0..lanes / size { result[lane].value() == symbol_at(vector, size, lane) }

  var loaded = [T.narrowed(0); lanes / size]
  for lane in 0..lanes / size { loaded[lane] = T.load(vector, size * lane) }

  loaded
}

internal inline fn store_all<T: Word, size>(given: [T; lanes / size]) -> Vector {
  claim every at in 0..lanes { result[at] == byte_in(given[at / size].value(), size, at) }

  var vector = [u8(0); lanes]
  for lane in 0..lanes / size { given[lane].store(edit vector, size * lane) }

  vector
}

u8 is Word {
  bytes = 1

  spec fn value(self) -> u64 { self }
  inline fn narrowed(number: u64) -> u8 { u8.wrap(number) }
  inline fn load(buffer: [u8], at: Size) -> u8 { buffer[at] }
  inline fn store(self, edit buffer: [u8], at: Size) { buffer[at] = self }
  inline fn plus(self, other: u8) -> u8 { self ^ other }
  inline fn shifted_down(self, bits: Int) -> u8 { self >> bits }
  inline fn times_x(self, tail: u8) -> u8 { (self <<% 1) ^ (tail & (0 -% (self >> 7))) }
  inline fn times_x4(self) -> u8 { self <<% 4 }
  inline fn low_nibble(self) -> Nibble { Int(self & 15) }
}

u16 is Word {
  bytes = 2

  spec fn value(self) -> u64 { self }
  inline fn narrowed(number: u64) -> u16 { u16.wrap(number) }
  inline fn load(buffer: [u8], at: Size) -> u16 { buffer.load_le16(at) }
  inline fn store(self, edit buffer: [u8], at: Size) { buffer.store_le16(at, self) }
  inline fn plus(self, other: u16) -> u16 { self ^ other }
  inline fn shifted_down(self, bits: Int) -> u16 { self >> bits }
  inline fn times_x(self, tail: u16) -> u16 { (self <<% 1) ^ (tail & (0 -% (self >> 15))) }
  inline fn times_x4(self) -> u16 { self <<% 4 }
  inline fn low_nibble(self) -> Nibble { Int(self & 15) }
}

u32 is Word {
  bytes = 4

  spec fn value(self) -> u64 { self }
  inline fn narrowed(number: u64) -> u32 { u32.wrap(number) }
  inline fn load(buffer: [u8], at: Size) -> u32 { buffer.load_le32(at) }
  inline fn store(self, edit buffer: [u8], at: Size) { buffer.store_le32(at, self) }
  inline fn plus(self, other: u32) -> u32 { self ^ other }
  inline fn shifted_down(self, bits: Int) -> u32 { self >> bits }
  inline fn times_x(self, tail: u32) -> u32 { (self <<% 1) ^ (tail & (0 -% (self >> 31))) }
  inline fn times_x4(self) -> u32 { self <<% 4 }
  inline fn low_nibble(self) -> Nibble { Int(self & 15) }
}

u64 is Word {
  bytes = 8

  spec fn value(self) -> u64 { self }
  inline fn narrowed(number: u64) -> u64 { number }
  inline fn load(buffer: [u8], at: Size) -> u64 { buffer.load_le64(at) }
  inline fn store(self, edit buffer: [u8], at: Size) { buffer.store_le64(at, self) }
  inline fn plus(self, other: u64) -> u64 { self ^ other }
  inline fn shifted_down(self, bits: Int) -> u64 { self >> bits }
  inline fn times_x(self, tail: u64) -> u64 { (self <<% 1) ^ (tail & (0 -% (self >> 63))) }
  inline fn times_x4(self) -> u64 { self <<% 4 }
  inline fn low_nibble(self) -> Nibble { Int(self & 15) }
}
