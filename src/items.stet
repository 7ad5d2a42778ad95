// Splits a descriptor's bytes into items. README.md describes the encoding.
import cursor { Cursor }
import ./bits { Width }
import ./choices { Choice }
import ./formats { Step, Value }
import ./layouts { Role }
import ./numerals { Decimals }
import ./units { Unit }

// In the low half of an item's first byte, this means that the next byte has the data's size.
const size_follows = 15

// The largest Value takes five bytes, since it has a sign.
const max_number_bytes = 5

// A change to one of the settings that declarations share.
pub type Shared =
  | report(u8)
  | width(Width)
  | minimum(Value)
  | maximum(Value)
  | step(Step)
  | decimals(Decimals)
  | unit(Unit)
  | choice(Choice)
  | no_choices

pub type Item = set(Shared) | save | restore | name(Text) | padding(u16) | field(Role) | end

pub table BadItem | message: Str {
  truncated       | "the descriptor stops before its end item"
  unknown_tag     | "the item's tag is unknown"
  unexpected_data | "this item takes no data"
  long_number     | "a number takes at most 5 bytes"
  bad_report      | "a report number is from 0 to 255"
  bad_width       | "a width is from 1 to 32 bits"
  bad_bound       | "a minimum or maximum is from -2147483648 to 4294967295"
  bad_step        | "a step is from 1 to 4294967295"
  bad_decimals    | "a field has from 0 to 9 decimals"
  bad_padding     | "padding is from 0 to 65535 bits"
  bad_name        | "a name is an ASCII letter and then letters, digits, _ or -"
  bad_unit        | "a unit is printable UTF-8 with no spaces, and can't look like more of a number"
  short_choice    | "a choice is the size of its number, that number and then a label"
  bad_choice      | "a choice's number is from -2147483648 to 4294967295"
  bad_label       | "a label is an ASCII letter and then letters, digits, _ or -"
}

// Reads the next item.
pub fn read(edit input: Cursor) -> Item {
  claim if succeeds {
    spec bytes = old input.rest
    item_size(bytes) <= bytes.size
      and encodes(bytes[0] / 16, bytes[header_size(bytes)..item_size(bytes)], result)
      and input.rest == bytes[item_size(bytes)..]
  }

  (tag, data) = split(edit input) catch _ { fail BadItem.truncated }
  match tag {
    0x1 => :set(:report(u8.of(unsigned(data)) else fail BadItem.bad_report))
    0x2 => :set(:width(Width.of(unsigned(data)) else fail BadItem.bad_width))
    0x3 => :set(:minimum(Value.of(signed(data)) else fail BadItem.bad_bound))
    0x4 => :set(:maximum(Value.of(signed(data)) else fail BadItem.bad_bound))
    0x5 => :set(:step(Step.of(unsigned(data)) else fail BadItem.bad_step))
    0x6 => :set(:decimals(Decimals.of(unsigned(data)) else fail BadItem.bad_decimals))
    0x7 => :set(:unit(units.parse(data) else fail BadItem.bad_unit))
    0x8 => without_data(:save, data)
    0x9 => without_data(:restore, data)
    0xa => :name(name(data) else fail BadItem.bad_name)
    0xb => :padding(u16.of(unsigned(data)) else fail BadItem.bad_padding)
    0xc => without_data(:field(:status), data)
    0xd => without_data(:field(:setting), data)
    0xe => without_data(:end, data)
    0xf => :set(if data.is_empty() { :no_choices } else { :choice(choice(data)) })
    else => fail BadItem.unknown_tag
  }
}

// Whether this tag and data stand for the item, by the table in README.md.
spec fn encodes(tag: Int, data: [u8], item: Item) -> Bool {
  match item {
    :set(:report(report)) => tag == 0x1 and report == little_endian(data)
    :set(:width(width)) => tag == 0x2 and width == little_endian(data)
    :set(:minimum(minimum)) => tag == 0x3 and minimum == twos_complement(data)
    :set(:maximum(maximum)) => tag == 0x4 and maximum == twos_complement(data)
    :set(:step(step)) => tag == 0x5 and step == little_endian(data)
    :set(:decimals(decimals)) => tag == 0x6 and decimals == little_endian(data)
    :set(:unit(text)) => tag == 0x7
      and text == if data.starts_with("1/") { data[1..] } else { data }
    :save => tag == 0x8 and data.is_empty()
    :restore => tag == 0x9 and data.is_empty()
    :name(text) => tag == 0xa and text == data
    :padding(bit_count) => tag == 0xb and bit_count == little_endian(data)
    :field(:status) => tag == 0xc and data.is_empty()
    :field(:setting) => tag == 0xd and data.is_empty()
    :end => tag == 0xe and data.is_empty()
    :set(:no_choices) => tag == 0xf and data.is_empty()
    :set(:choice(Choice { number, label })) => tag == 0xf
      and data.size > 0
      and data.size > 1 + data[0]
      and number == twos_complement(data[1..1 + data[0]])
      and label == data[1 + data[0]..]
  }
}

// Returns the next item's tag and data.
fn split(edit input: Cursor) -> (u8, [u8]) {
  claim succeeds == (item_size(old input.rest) <= (old input.rest).size)
  claim if succeeds {
    spec bytes = old input.rest
    result.0 == bytes[0] / 16
      and result.1 == bytes[header_size(bytes)..item_size(bytes)]
      and input.rest == bytes[item_size(bytes)..]
  }

  first = input.u8()
  short_size = first & 0x0f
  size = if short_size == size_follows { input.u8() } else { short_size }
  (first >> 4, input.bytes(size))
}

// How many bytes the first item takes before its data.
spec fn header_size(bytes: [u8]) -> Int {
  if bytes.first() is some(first) and first % 16 == 15 { 2 } else { 1 }
}

// How many bytes the first item takes in all. That's more than there are, if it's cut short.
spec fn item_size(bytes: [u8]) -> Int {
  header = header_size(bytes)
  if bytes.size < header { header } else if header == 2 { 2 + bytes[1] } else { 1 + bytes[0] % 16 }
}

fn without_data(take item: Item, data: [u8]) -> Item {
  if not data.is_empty() { fail BadItem.unexpected_data }
  item
}

fn unsigned(data: [u8]) -> Int {
  claim succeeds == (data.size <= 5)
  claim if succeeds { result == little_endian(data) }

  if data.size > max_number_bytes { fail BadItem.long_number }
  var number = 0
  for byte in reverse data { number = number * 256 + byte }
  number
}

spec fn twos_complement(data: [u8]) -> Int {
  span = 1 << (8 * data.size)
  if 2 * little_endian(data) < span { little_endian(data) } else { little_endian(data) - span }
}

fn signed(data: [u8]) -> Int {
  claim succeeds == (data.size <= 5)
  claim if succeeds { result == twos_complement(data) }

  number = unsigned(data)
  if data.last() is some(top) and top >= 0x80 { number - (1 << (8 * data.size)) } else { number }
}

fn choice(data: [u8]) -> Choice {
  require data.size > 0

  label_start = 1 + Int(data[0])
  if label_start >= data.size { fail BadItem.short_choice }
  number = Value.of(signed(data[1..label_start])) else fail BadItem.bad_choice
  label = name(data[label_start..]) else fail BadItem.bad_label
  Choice { number, label }
}

// A name has to be usable as NAME=VALUE on a command line, without looking like an option.
fn name(data: [u8]) -> Text? {
  first = try data.first()
  is_valid =
    first.is_letter() and data.all(byte => byte.is_letter() or byte.is_digit() or byte is '_' | '-')
  if is_valid { try data.utf8() } else { none }
}
