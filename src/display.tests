import ./formats { Format }
import ./helpers { choices_of }

test "a command is its report's number and then each byte, as two digits" {
  expect command_line(Command { report: 0, payload: [] }) == "00"
  expect command_line(Command { report: 0xff, payload: [0x00, 0x0a, 0xa0] }) == "ff 00 0a a0"
}

test "a choice is shown by its label alone, and any other value with one remark" {
  var layout = Layout.new()
  choices = choices_of([("long", 4)])
  layout.add_field("a", :status, Format {
    width: 8,
    minimum: 0,
    maximum: 6,
    step: 2,
    unit: "h",
    choices,
  })

  expect status_line(1, layout, [4]) == "report 1: a=long"
  expect status_line(1, layout, [2]) == "report 1: a=2h (not a choice)"
  expect status_line(1, layout, [3]) == "report 1: a=3h (off step)"
  expect status_line(1, layout, [7]) == "report 1: a=7h (out of range)"
}
