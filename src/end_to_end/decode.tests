// What `decode` prints, and when.
import server/scenarios { CommandResult, becomes_true, run_command, start_command, write_file }
import ./harness { failed, printed, pump_sends, tiny, with_tool }

test "decode prints each report's values" with scenarios {
  with_tool(() => {
    expect run_command("decode ac") == printed([
      "report 1: power=0 fan=1 target=22.0°C room=-3.5°C swing=0",
      "report 2: timer=90min",
      "report 1: power=1 fan=3 target=22.0°C room=18.5°C swing=1",
    ])
    expect run_command("decode -", input: tiny) == CommandResult {}
  })
}

test "a value that breaks the model's limits is shown with a remark" with scenarios {
  with_tool(() => {
    capture = "descriptor 11 01 21 04 41 08 51 02 a1 61 c0 a1 62 c0 e0\nreport 01 3a"
    expect run_command("decode -", input: capture)
      == printed(["report 1: a=10 (out of range) b=3 (off step)"])
  })
}

test "decode shows labels, and a remark where there's none" with scenarios {
  capture = pump_sends(["01 b9", "02 07", "01 14", "01 0f", "02 04"])
  with_tool(() => {
    expect run_command("decode -", input: capture) == printed([
      "report 1: power=on mode=heat fan=3",
      "report 2: eco=on pump=fault",
      "report 1: power=off mode=2 (not a choice) fan=1",
      "report 1: power=on mode=7 (out of range) fan=0",
      "report 2: eco=off pump=2 (not a choice)",
    ])
  })
}

test "a damaged report is named, and the rest are still decoded" with scenarios {
  (hex, message) = each(
    ("01 0", "expected bytes in hex"),
    ("", "the report is empty"),
    ("02 00", "the descriptor has no report 2"),
    ("01", "report 1 has 1 byte after its number, but this has 0"),
    ("01 00 00", "report 1 has 1 byte after its number, but this has 2"),
  )
  with_tool(() => {
    expect run_command("decode -", input: "{tiny}report {hex}\nreport 01 05")
      == CommandResult { ..failed(1, "line 2: {message}"), stdout: "report 1: a=5\n" }
  })
}

test "a file is decoded on both sides of a damaged report" with scenarios {
  with_tool(() => {
    write_file("capture", "{tiny}report 01 f3\nreport 01\nreport 01 0c\n")
    expect run_command("decode capture") == CommandResult {
      ..failed(1, "line 3: report 1 has 1 byte after its number, but this has 0"),
      stdout: "report 1: a=3\nreport 1: a=12 (out of range)\n",
    }
  })
}

test "reports are decoded as they arrive" with scenarios {
  with_tool(() => {
    process = start_command("decode -")
    process.type_text("{tiny}report 01 05\n")
    expect becomes_true(1s, () => process.stdout() == "report 1: a=5\n")
    process.close_input()
    expect process.wait_for_exit(1s) == 0
  })
}
