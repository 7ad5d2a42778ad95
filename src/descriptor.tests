import ./helpers { bytes_of }

// Report 1, with fields that are 4 bits wide and go up to 9.
const start: Str = "11 01  21 04  41 09"

fn fields(hex: Str, report: u8 = 1) -> List<Field> { parse(bytes_of(hex))[report].fields }

fn fault(hex: Str) -> Text {
  _ = parse(bytes_of(hex)) catch e { return "{e}" }
  "accepted"
}

test "shared settings last until they're changed" {
  found = fields("{start} 31 01 51 02 61 01 71 56  a1 61 c0  a1 62 d0  21 05  a1 63 d0  e0")
  format = Format { width: 4, minimum: 1, maximum: 9, step: 2, decimals: 1, unit: "V" }
  expect found == [
    Field { name: "a", role: :status, offset: 0, format },
    Field { name: "b", role: :setting, offset: 4, format },
    Field { name: "c", role: :setting, offset: 8, format: Format { ..format, width: 5 } },
  ]
}

test "saves nest, and a restore leaves the fields where they are" {
  found = fields("{start} 80 21 05 80 21 06  a1 61 c0  90  a1 62 c0  90  a1 63 c0  e0")
  expect found.map(field => (field.offset, field.format.width)) == [(0, 6), (6, 5), (11, 4)]
}

test "a restore brings back every shared setting, including the report number" {
  hex = "{start} a1 61 c0  80 12 02 00 21 08 31 ff 41 07 51 02 61 01 71 56 a1 62 c0 90  a1 63 c0 e0"
  format = Format { width: 4, minimum: 0, maximum: 9 }
  expect fields(hex).map(field => (field.offset, field.format)) == [(0, format), (4, format)]
  expect fields(hex, 2).map(field => (field.offset, field.name[..])) == [(0, "b")]
}

test "padding moves the next field along, and leaves the width alone" {
  found = fields("{start} b1 03  a1 61 c0  e0")
  expect found.map(field => (field.offset, field.format.width)) == [(3, 4)]
}

test "padding goes to the current report, and reports come in the order of their first use" {
  model = parse(bytes_of("{start} 11 07 b1 03  11 01 a1 61 c0  11 07 a1 62 c0 b1 02  11 05 e0"))
  expect model.map((report, layout) => (report, layout.bit_count)) == [(7, 9), (1, 4)]
  expect model[7].fields.map(field => field.offset) == [3]
}

test "a name is for one field only, whatever is saved and restored" {
  expect fault("{start} a1 61 c0 c0 e0") == "descriptor byte 9: the field has no name"
  expect fault("{start} a1 61 80 c0 90 c0 e0") == "descriptor byte 11: the field has no name"
  expect fields("{start} 80 a1 61 90 c0 e0").map(field => field.name[..]) == ["a"]
  expect fault("{start} a1 61 c0 11 02 a1 61 c0 e0")
    == "descriptor byte 13: another field has the same name"
  expect fault("{start} a1 61 " + each("a1 62 c0 e0", "b1 01 c0 e0", "e0"))
    == "descriptor byte 8: the name before this item has no field"
}

test "a name can't come back in the same report or after a restore, but its case matters" {
  expect fault("{start} 80 a1 61 c0 90 a1 61 d0 e0")
    == "descriptor byte 13: another field has the same name"
  expect fields("{start} a1 61 c0 a1 41 c0 e0").map(field => field.name[..]) == ["a", "A"]
}

test "a field needs settings that are complete and agree" {
  expect fault("21 04 41 09 a1 61 c0 e0") == "descriptor byte 6: no report number has been set"
  expect fault("b1 01 e0") == "descriptor byte 0: no report number has been set"
  expect fault("11 01 41 09 a1 61 c0 e0") == "descriptor byte 6: no width has been set"
  expect fault("11 01 21 04 a1 61 c0 e0") == "descriptor byte 6: no maximum has been set"
  expect fault("{start} 31 0a a1 61 c0 e0")
    == "descriptor byte 10: the minimum is above the maximum"
  expect fault("{start} 31 ff a1 61 c0 e0") == "descriptor byte 10: the range doesn't fit the width"
  expect fault("{start} 31 0a 31 00 a1 61 c0 e0") == "accepted"
}

test "a restore needs a save, but a save needs no restore" {
  expect fault("80 90 90 e0") == "descriptor byte 2: there are no saved settings to restore"
  expect fault("80 e0") == "accepted"
}

test "a descriptor that's cut short anywhere, or runs on, is refused" {
  whole = bytes_of("{start} a2 61 62 c0 a1 63 d0 e0")
  expect parse(whole[..each(0..whole.size)]) fails BadDescriptor {
    reason: "the descriptor stops before its end item",
    ..,
  }

  expect fault("e0 e0") == "descriptor byte 1: there's more after the end item"
}

const off: Str = "f4 00 6f 66 66"
const on: Str = "f4 01 01 6f 6e"

// What each field of report 1 allows, given the items that follow `start`.
fn allowed(hex: Str) -> List<Text> {
  fields("{start} {hex} e0").map(field => field.format.show_allowed())
}

test "a field keeps the choices that it was declared with" {
  expect allowed("a1 61 c0  a1 62 {on} d0  {off} a1 63 c0  f0 a1 64 d0")
    == ["0 to 9", "one of on=1", "one of off=0, on=1", "0 to 9"]
}

test "choices last across reports, and are saved and restored" {
  expect allowed("11 02 {on} a1 61 c0  11 01 a1 62 c0") == ["one of on=1"]
  expect allowed("80 {on} 80 {off} 80 f0  90 a1 61 c0  90 a1 62 c0  90 a1 63 c0")
    == ["one of off=0, on=1", "one of on=1", "0 to 9"]
}

test "a label may be a field's name, and mean another number in another field" {
  expect allowed("{on} a2 6f 6e c0  f0 f4 01 02 6f 6e  a1 61 c0") == ["one of on=1", "one of on=2"]
}

test "a choice can't repeat a number or a label of the current list" {
  expect fault("{on} f5 02 01 00 75 70 e0")
    == "descriptor byte 5: another choice has the same number"
  expect fault("{on} f4 01 02 6f 6e e0") == "descriptor byte 5: another choice has the same label"
  expect fault("{on} 80 f0 90 {on} e0") == "descriptor byte 8: another choice has the same number"
  expect fault(each("{on} f0 {on} e0", "80 {on} 90 {on} e0", "{on} f4 01 02 4f 6e e0"))
    == "accepted"
}

test "choices have to fit each field that takes them, and nothing else" {
  unfit = "one of the field's choices is out of range or off step"
  change = each("31 01", "41 00", "51 02")
  expect fault("{start} {off} {on} a1 61 d0 {change} a1 62 {each("c0", "d0")} e0")
    == "descriptor byte 23: {unfit}"
  expect fault("{start} {off} {on} a1 61 d0 {change} b1 01 e0") == "accepted"
}
