// Multiplies whole buffers by constants.

import ./field { Field }
import ./symbols { BufferError, Mode }

pub type Multiplier { pub readonly field: Field }

pub fn Multiplier.new(field: Field) -> Multiplier { Multiplier { field } }

// Sets each of the target's symbols to the constant times the source's.
pub fn Multiplier.multiply(self, constant: u64, source: [u8], edit target: [u8]) fails BufferError {
  claim if fails { target == old target }

  @check(constant, source, target.size)
  @run(:overwrite, constant, source, edit target)
}

// Adds the constant times each of the source's symbols to the target's. The target isn't checked,
// so any spare bits in its symbols stay as they were.
pub fn Multiplier.multiply_add(self, constant: u64, source: [u8], edit target: [u8])
    fails BufferError {
  claim if fails { target == old target }

  @check(constant, source, target.size)
  @run(:accumulate, constant, source, edit target)
}

// Multiplies each of the buffer's symbols by the constant, in place.
pub fn Multiplier.scale(self, constant: u64, edit buffer: [u8]) fails BufferError {
  claim if fails { buffer == old buffer }

  @check(constant, buffer, buffer.size)

  // A source can't be its own target, so each piece is first copied aside.
  var aside = [u8(0); scale_piece_size]
  for start in 0..buffer.size by scale_piece_size {
    size = min(scale_piece_size, buffer.size - start)
    aside[..size].copy_from(buffer[start..start + size])
    @run(:overwrite, constant, aside[..size], edit buffer[start..start + size])
  }
}

// A whole number of symbols of any size, and small enough to stay in the fastest cache.
const scale_piece_size = 4096

fn Multiplier.check(self, constant: u64, source: [u8], target_size: Size) fails BufferError {
  if not @field.has(constant) { fail :constant_outside_field }
  if source.size != target_size { fail :sizes_differ }
  symbols.check(@field.width(), source)
}

fn Multiplier.run(self, mode: Mode, constant: u64, source: [u8], edit target: [u8]) {
  require source.size == target.size

  modulus = @field.modulus
  symbols.map(@field.symbol_size(), mode, source, edit target, a => modulus.multiply(constant, a))
}
