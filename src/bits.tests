test "the lowest bit comes first, across bytes" {
  expect read([0b0000_0110], 1, 2) == 3
  expect read([0x34, 0x12], 0, 16) == 0x1234
  expect read([0x34, 0x12], 4, 8) == 0x23
  expect read([0x80, 0xff, 0xff, 0xff, 0x7f], 7, 32) == 0xffff_ffff
}

// The model treats all six bytes as one little-endian number.
test "reads and writes agree with arithmetic on one wide number" (start: [u8; 6], drawn: u32) {
  whole = start.reversed().map(byte => Int(byte).hex(2)).join("").parse_digits(16) else panic("hex")
  for offset in 0..=16 {
    for width in 1..=32 {
      held = whole / (1 << offset) % (1 << width)
      expect read(start, offset, width) == held

      value = Int(drawn) % (1 << width)
      var bytes = copy start
      write(edit bytes, offset, width, value)
      expect bytes[..] == u64(whole + (value - held) * (1 << offset)).le_bytes()[..6]
    }
  }
}
