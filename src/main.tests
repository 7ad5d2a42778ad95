// These tests run the real main on a simulated machine.
import server/scenarios { CommandResult, becomes_true, run_command, start_command }
import ./end_to_end/harness {
  air_conditioner, failed, lines_blamed, printed, pump_sends, tiny, warned, with_tool,
}

test "layout prints each report's fields" with scenarios {
  with_tool(() => {
    expect run_command("layout ac") == printed([
      "report 1: 4 bytes",
      "  bit 0       power   setting  0 to 1",
      "  bits 1-3    fan     setting  1 to 5",
      "  bits 6-14   target  setting  16.0°C to 30.0°C in steps of 0.5°C",
      "  bits 15-25  room    status   -40.0°C to 60.0°C in steps of 0.1°C",
      "  bit 26      swing   setting  0 to 1",
      "report 2: 2 bytes",
      "  bits 0-9  timer  setting  0min to 720min in steps of 15min",
    ])
    expect run_command("layout -", input: "descriptor 11 07 b1 09 e0")
      == printed(["report 7: 2 bytes"])
  })
}

test "spacing, case, comments and line endings don't matter" with scenarios {
  with_tool(() => {
    loose = "# a note\r\n\r\n  descriptor\t11012104 41\r\ndescriptor\ndescriptor 09A161D0 e0# end"
    expected = printed(["report 1: 1 byte", "  bits 0-3  a  setting  0 to 9"])
    expect run_command("layout -", input: tiny) == expected
    expect run_command("layout -", input: loose) == expected
  })
}

test "a bad descriptor is reported with its line and byte" with scenarios {
  with_tool(() => {
    expect run_command("layout -", input: "descriptor 11 01\n\ndescriptor 21 00\ndescriptor e0")
      == failed(2, "line 3: descriptor byte 2: a width is from 1 to 32 bits")
    expect run_command("layout -", input: "descriptor 11 01\nreport 01")
      == failed(2, "line 1: descriptor byte 2: the descriptor stops before its end item")
    expect run_command("layout -", input: "descriptor 1 1 01 e0")
      == failed(2, "line 1: expected bytes in hex")
  })
}

test "input that isn't a capture is refused" with scenarios {
  with_tool(() => {
    expect run_command("layout -", input: each("", "report 01 00\n{tiny}"))
      == failed(2, "the capture has to begin with a descriptor")
    expect run_command("layout -", input: "11 01")
      == failed(2, `line 1: expected "descriptor" or "report"`)
    expect run_command("layout x") == failed(2, `"x": no such file or folder`)
  })
}

test "decode prints each report's values" with scenarios {
  with_tool(() => {
    expect run_command("decode ac") == printed([
      "report 1: power=0 fan=1 target=22.0°C room=-3.5°C swing=0",
      "report 2: timer=90min",
      "report 1: power=1 fan=3 target=22.0°C room=18.5°C swing=1",
    ])
    expect run_command("decode -", input: tiny) == CommandResult {}
  })
}

test "a value that breaks the model's limits is shown with a remark" with scenarios {
  with_tool(() => {
    capture = "descriptor 11 01 21 04 41 08 51 02 a1 61 c0 a1 62 c0 e0\nreport 01 3a"
    expect run_command("decode -", input: capture)
      == printed(["report 1: a=10 (out of range) b=3 (off step)"])
  })
}

test "a damaged report is named, and the rest are still decoded" with scenarios {
  (hex, message) = each(
    ("01 0", "expected bytes in hex"),
    ("", "the report is empty"),
    ("02 00", "the descriptor has no report 2"),
    ("01", "report 1 has 1 byte after its number, but this has 0"),
    ("01 00 00", "report 1 has 1 byte after its number, but this has 2"),
  )
  with_tool(() => {
    expect run_command("decode -", input: "{tiny}report {hex}\nreport 01 05")
      == CommandResult { ..failed(1, "line 2: {message}"), stdout: "report 1: a=5\n" }
  })
}

test "decoding stops at a second connection" with scenarios {
  with_tool(() => {
    message = "line 3: a descriptor can't follow a report, since a capture is one connection"
    expect run_command("decode -", input: "{tiny}report 01 05\n{tiny}report 01 06")
      == CommandResult { ..failed(2, message), stdout: "report 1: a=5\n" }
  })
}

test "reports are decoded as they arrive" with scenarios {
  with_tool(() => {
    process = start_command("decode -")
    process.type_text("{tiny}report 01 05\n")
    expect becomes_true(1s, () => process.stdout() == "report 1: a=5\n")
    process.close_input()
    expect process.wait_for_exit(1s) == 0
  })
}

test "a comment that ends with a lone CR doesn't hide the next report" with scenarios {
  capture = "{tiny}report 01 a0 # before\rreport 01 b0\n"
  with_tool(() => {
    expect run_command(each("set - a=1", "decode -"), input: capture)
      == failed(2, "line 2: a comment has to end with LF or CR LF")
  })
}

// Every way that Unicode lets a line end, and two that serial consoles write.
table Ending          | text: Str {
  lf                  | "\n"
  cr_lf               | "\r\n"
  cr_cr_lf            | "\r\r\n"
  lf_cr               | "\n\r"
  cr                  | "\r"
  vertical_tab        | "\u{b}"
  form_feed           | "\u{c}"
  next_line           | "\u{85}"
  line_separator      | "\u{2028}"
  paragraph_separator | "\u{2029}"
}

data LineEnd { has_comment: Bool, ending: Ending }

test "however lines end, the last report is used or there's a complaint" (
  first: LineEnd,
  others: List<LineEnd>,
) with scenarios {
  ends = [first] + others
  gap = ends.map(end => (if end.has_comment { "# note" } else { "" }) + end.ending.text).join("")
  capture = "{tiny}report 01 a0{gap}report 01 b5\n"
  has_to_work = ends.all(end => end.ending.text.has('\n'))
  with_tool(() => {
    changed = run_command("set - a=1", input: capture)
    decoded = run_command("decode -", input: capture)
    if has_to_work or lines_blamed(changed).is_empty() {
      expect changed == printed(["01 b1"])
      expect decoded == printed(["report 1: a=0", "report 1: a=5"])
    } else {
      // If only the first report is damaged, set warns of it and uses the second.
      expect changed.stdout == if changed.exit_code == 0 { "01 b1\n" } else { "" }
      expect decoded.exit_code != 0 and lines_blamed(decoded) == lines_blamed(changed)
    }
  })
}

test "layout lists a field's choices" with scenarios {
  with_tool(() => {
    expect run_command("layout pump") == printed([
      "report 1: 1 byte",
      "  bit 0     power  setting  one of off=0, on=1",
      "  bits 1-3  mode   setting  one of auto=0, cool=1, heat=4",
      "  bits 4-6  fan    setting  0 to 5",
      "report 2: 1 byte",
      "  bit 0     eco   setting  one of off=0, on=1",
      "  bits 1-2  pump  status   one of off=0, on=1, fault=3",
    ])
  })
}

test "decode shows labels, and a remark where there's none" with scenarios {
  capture = pump_sends(["01 b9", "02 07", "01 14", "01 0f", "02 04"])
  with_tool(() => {
    expect run_command("decode -", input: capture) == printed([
      "report 1: power=on mode=heat fan=3",
      "report 2: eco=on pump=fault",
      "report 1: power=off mode=2 (not a choice) fan=1",
      "report 1: power=on mode=7 (out of range) fan=0",
      "report 2: eco=off pump=2 (not a choice)",
    ])
  })
}

test "a choice's number may have a sign, decimals and a unit" with scenarios {
  hours = """
    descriptor 11 01 21 08 31 ec 41 14 51 05 61 01 71 68  # -2.0h to 2.0h in steps of 0.5h
    descriptor f6 01 0f 68 69 67 68  f5 01 f1 6c 6f 77  # high=1.5h, low=-1.5h
    descriptor a1 61 d0 a1 62 d0 e0
    """
  with_tool(() => {
    expect run_command("set - a=high b=-1.50h", input: "{hours}\nreport 01 00 00")
      == printed(["01 0f f1"])
    expect run_command("set - a=highh", input: "{hours}\nreport 01 00 00")
      == failed(1, `a can't be "highh": this model takes one of low=-1.5h, high=1.5h`)
    expect run_command("decode -", input: "{hours}\nreport 01 f1 0f\nreport 01 fb 03")
      == printed(["report 1: a=low b=high", "report 1: a=-0.5h (not a choice) b=0.3h (off step)"])
  })
}

test "a choice that's repeated or doesn't fit makes the descriptor malformed" with scenarios {
  repeated = "descriptor 11 01 21 02 41 03  f4 01 01 6f 6e  f5 02 01 00 75 70  a1 61 d0 e0"
  off_step = "descriptor 11 01 21 03 41 04 f4 00 6f 66 66 f4 01 01 6f 6e a1 61 d0 51 02 a1 62 d0 e0"
  with_tool(() => {
    expect run_command("layout -", input: repeated)
      == failed(2, "line 1: descriptor byte 11: another choice has the same number")
    expect run_command("layout -", input: off_step) == failed(
      2,
      "line 1: descriptor byte 23: one of the field's choices is out of range or off step",
    )
  })
}

test "the unit 1/min is taken as /min" with scenarios {
  washer = """
    descriptor 11 01 21 10 42 40 06 52 c8 00  # 16 bits, up to 1600, in steps of 200
    descriptor 75 31 2f 6d 69 6e  # 1/min
    descriptor a4 73 70 69 6e d0 e0  # spin
    report 01 20 03
    """
  allowed = "0/min to 1600/min in steps of 200/min"
  with_tool(() => {
    expect run_command("layout -", input: washer)
      == printed(["report 1: 2 bytes", "  bits 0-15  spin  setting  {allowed}"])
    expect run_command("decode -", input: washer) == printed(["report 1: spin=800/min"])
    expect run_command("set - spin=" + each("1200", "1200/min"), input: washer)
      == printed(["01 b0 04"])
    expect run_command("set - spin=12001/min", input: washer)
      == failed(1, "spin can't be \"12001/min\": this model takes {allowed}")
  })
}

test "a unit may begin with the mark that Japanese displays use for degrees" with scenarios {
  capture = "descriptor 11 01 21 08 41 1e 74 ef be 9f 43 a1 74 d0 e0\nreport 01 16\n"
  with_tool(() => {
    expect run_command("decode -", input: capture) == printed(["report 1: t=22ﾟC"])
    expect run_command("set - t=23ﾟC", input: capture) == printed(["01 17"])
  })
}
