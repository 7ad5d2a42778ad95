test "a sign, leading zeros and zeros after the point are allowed" {
  expect read(each("21", "+21", "21.", "021", "21.0", "21.000"), 1) == 210
  expect read(each("-.5", "-0.5", "-00.50"), 1) == -5
  expect read(each("0", "-0", ".0", "-.00"), each(0, 9)) == 0
  expect read("0".repeat(40) + "7." + "0".repeat(40), 2) == 700
}

test "nothing is rounded" {
  expect read(each("21.55", "21.501", "-0.01", "21.5" + "0".repeat(40) + "1"), 1) is none
  expect read(".5", 0) is none
}

test "any other spelling is refused" {
  expect read(each("", "+", "-", ".", "-.", "--1", "+-1", "1-", "1..", "1.2.3"), 1) is none
  expect read(each("2.15e1", "2E1", "0x15", "1_0", "1,5", " 1", "1 ", "٢", "inf"), 1) is none
}

test "a count that's too large doesn't wrap" {
  expect read("9223372036.854775807", 9) == Int.max_value()
  expect read(each("9223372036.854775808", "18446744073.709551617"), 9) is none
}

test write {
  0, 0   => "0"
  -50, 2 => "-0.50"
  215, 1 => "21.5"
  1, 9   => "0.000000001"
}
