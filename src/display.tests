test "a command is its report's number and then each byte, as two digits" {
  expect command_line(0, []) == "00"
  expect command_line(0xff, [0x00, 0x0a, 0xa0]) == "ff 00 0a a0"
}
