// Descriptors that are malformed, and unusual ones that every command has to agree on.
import server/scenarios { run_command }
import ./harness { failed, printed, with_tool }

test "a bad descriptor is reported with its line and byte" with scenarios {
  with_tool(() => {
    expect run_command("layout -", input: "descriptor 11 01\n\ndescriptor 21 00\ndescriptor e0")
      == failed(2, "line 3: descriptor byte 2: a width is from 1 to 32 bits")
    expect run_command("layout -", input: "descriptor 11 01\nreport 01")
      == failed(2, "line 1: descriptor byte 2: the descriptor stops before its end item")
    expect run_command("layout -", input: "descriptor 1 1 01 e0")
      == failed(2, "line 1: expected bytes in hex")
  })
}

test "a choice that's repeated or doesn't fit makes the descriptor malformed" with scenarios {
  repeated = "descriptor 11 01 21 02 41 03  f4 01 01 6f 6e  f5 02 01 00 75 70  a1 61 d0 e0"
  off_step = "descriptor 11 01 21 03 41 04 f4 00 6f 66 66 f4 01 01 6f 6e a1 61 d0 51 02 a1 62 d0 e0"
  with_tool(() => {
    expect run_command("layout -", input: repeated)
      == failed(2, "line 1: descriptor byte 11: another choice has the same number")
    expect run_command("layout -", input: off_step) == failed(
      2,
      "line 1: descriptor byte 23: one of the field's choices is out of range or off step",
    )
  })
}

test "a unit that looks like more of a number makes the descriptor malformed" with scenarios {
  capture = """
    descriptor 11 01 21 04 41 09
    descriptor 74 e2 80 9a 35  # a low quote and 5
    descriptor a1 61 d0 e0
    """
  reason = "a unit is printable UTF-8 with no spaces, and can't look like more of a number"
  with_tool(() => {
    expect run_command("layout -", input: capture)
      == failed(2, "line 2: descriptor byte 6: {reason}")
  })
}

test "a choice's number may have a sign, decimals and a unit" with scenarios {
  hours = """
    descriptor 11 01 21 08 31 ec 41 14 51 05 61 01 71 68  # -2.0h to 2.0h in steps of 0.5h
    descriptor f6 01 0f 68 69 67 68  f5 01 f1 6c 6f 77  # high=1.5h, low=-1.5h
    descriptor a1 61 d0 a1 62 d0 e0
    """
  with_tool(() => {
    expect run_command("set - a=high b=-1.50h", input: "{hours}\nreport 01 00 00")
      == printed(["01 0f f1"])
    expect run_command("set - a=highh", input: "{hours}\nreport 01 00 00")
      == failed(1, `a can't be "highh": this model takes one of low=-1.5h, high=1.5h`)
    expect run_command("decode -", input: "{hours}\nreport 01 f1 0f\nreport 01 fb 03")
      == printed(["report 1: a=low b=high", "report 1: a=-0.5h (not a choice) b=0.3h (off step)"])
  })
}

test "the unit 1/min is taken as /min" with scenarios {
  washer = """
    descriptor 11 01 21 10 42 40 06 52 c8 00  # 16 bits, up to 1600, in steps of 200
    descriptor 75 31 2f 6d 69 6e  # 1/min
    descriptor a4 73 70 69 6e d0 e0  # spin
    report 01 20 03
    """
  allowed = "0/min to 1600/min in steps of 200/min"
  with_tool(() => {
    expect run_command("layout -", input: washer)
      == printed(["report 1: 2 bytes", "  bits 0-15  spin  setting  {allowed}"])
    expect run_command("decode -", input: washer) == printed(["report 1: spin=800/min"])
    expect run_command("set - spin=" + each("1200", "1200/min"), input: washer)
      == printed(["01 b0 04"])
    expect run_command("set - spin=12001/min", input: washer)
      == failed(1, "spin can't be \"12001/min\": this model takes {allowed}")
  })
}

test "a unit may begin with the mark that Japanese displays use for degrees" with scenarios {
  capture = "descriptor 11 01 21 08 41 1e 74 ef be 9f 43 a1 74 d0 e0\nreport 01 16\n"
  with_tool(() => {
    expect run_command("decode -", input: capture) == printed(["report 1: t=22ﾟC"])
    expect run_command("set - t=23ﾟC", input: capture) == printed(["01 17"])
  })
}
