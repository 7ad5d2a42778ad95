import codec

// Turns hex such as "21 08" into bytes.
pub fn bytes_of(hex: Str) -> List<u8> {
  codec.from_hex(hex.words().list().join("")) else panic("the test's hex is wrong")
}
