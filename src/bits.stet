// Reads and writes runs of bits. Bit 0 is the lowest bit of the first byte, and a number's lowest
// bit comes first.

pub const max_width = 32

pub type Width = Int where 1 <= it <= max_width

// The bit at a position, as 0 or 1.
pub spec fn bit(bytes: [u8], position: Int) -> Int {
  claim 0 <= result <= 1

  if 0 <= position < 8 * bytes.size and (bytes[position / 8] >> (position % 8)) & 1 == 1 {
    1
  } else {
    0
  }
}

// The unsigned number that a run of bits spells.
pub spec fn number(bytes: [u8], offset: Int, width: Int) -> Int {
  claim if width >= 0 { 0 <= result < 1 << width }

  if width <= 0 {
    0
  } else {
    bit(bytes, offset) + 2 * number(bytes, offset + 1, width - 1)
  }
}

pub fn read(bytes: [u8], offset: Size, width: Width) -> Int {
  require offset + width <= 8 * bytes.size

  claim result == number(bytes, offset, width)

  var value = 0
  for position in reverse offset..offset + width {
    invariant value == number(bytes, position, offset + width - position)

    value = 2 * value + Int((bytes[position / 8] >> (position % 8)) & 1)
  }

  value
}

pub fn write(edit bytes: [u8], offset: Size, width: Width, value: Int) {
  require offset + width <= 8 * bytes.size
  require 0 <= value < 1 << width

  claim number(bytes, offset, width) == value
  claim every position in 0..8 * bytes.size {
    offset <= position < offset + width or bit(bytes, position) == bit(old bytes, position)
  }

  for index in reverse 0..width {
    invariant number(bytes, offset + index, width - index) == value >> index

    spec before = bytes
    write_bit(edit bytes, offset + index, (value >> index) % 2)
    proof same_bits_same_number(before, bytes, offset + index + 1, width - index - 1)
  }
}

fn write_bit(edit bytes: [u8], position: Size, value: Int) {
  require position < 8 * bytes.size, 0 <= value <= 1

  claim bit(bytes, position) == value
  claim every other in 0..8 * bytes.size {
    other == position or bit(bytes, other) == bit(old bytes, other)
  }

  mask = u8(1) << (position % 8)
  edit byte = bytes[position / 8]
  byte = if value == 1 { byte | mask } else { byte & ~mask }
}

// A number depends on no bits but its own.
pub proof fn same_bits_same_number(a: [u8], b: [u8], offset: Int, width: Int) {
  require every position in offset..offset + width { bit(a, position) == bit(b, position) }

  claim number(a, offset, width) == number(b, offset, width)
}
