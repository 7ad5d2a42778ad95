import codec
import ./choices { Choice, Choices }

// Turns hex such as "21 08" into bytes.
pub fn bytes_of(hex: Str) -> List<u8> {
  codec.from_hex(hex.words().list().join("")) else panic("the test's hex is wrong")
}

pub fn choices_of(pairs: [(Text, Int)]) -> Choices {
  var list = Choices.new()
  for (label, number) in pairs { list = list.with_choice(Choice { number, label }) }
  list
}
