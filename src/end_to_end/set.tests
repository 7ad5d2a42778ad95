// The commands that `set` prints for typed values, and its refusals and warnings.
import server/scenarios { CommandResult, run_command }
import ./harness { air_conditioner, failed, printed, pump_sends, tiny, warned, with_tool }

test "set prints the latest report with the settings changed" with scenarios {
  with_tool(() => {
    expect run_command("set ac power=0") == printed(["01 36 b7 5c ac"])
    expect run_command("set ac target=" + each("21.5", "21.5°C")) == printed(["01 f7 b5 5c ac"])
    expect run_command("set ac fan=3") == printed(["01 37 b7 5c ac"])
    expect run_command("set ac timer=720 swing=0 fan=5") == printed(["01 3b b7 5c a8", "02 d0 02"])
  })
}

test "set takes a choice by label or number, and lists them if it refuses" with scenarios {
  capture = pump_sends(["01 b2", "02 f4"])
  value = each("2", "6", "Heat", "on", "")
  with_tool(() => {
    expect run_command("set - eco=on mode=heat power=1", input: capture)
      == printed(["01 b9", "02 f5"])
    expect run_command("set - eco=on mode={value}", input: capture)
      == failed(1, "mode can't be \"{value}\": this model takes one of auto=0, cool=1, heat=4")
  })
}

test "commands come in the descriptor's order, whatever order they're asked for in" with scenarios {
  capture = """
    descriptor 21 04 41 09 72 65 33  # 4 bits, 0 to 9, in the unit e3
    descriptor 11 07 a1 61 d0 a1 62 d0  # report 7 has a and b
    descriptor 11 01 a1 63 d0 e0  # report 1 has c
    report 01 50
    report 07 f0
    """
  with_tool(() => {
    expect run_command("set - c=9 a=2e3", input: capture)
      == warned(["07 f2", "01 59"], kept: "b=15e3 (out of range)")
  })
}

test "one refused setting stops every command" with scenarios {
  takes = "this model takes 16.0°C to 30.0°C in steps of 0.5°C"
  value = each("15.5", "30.5", "21.3", "21.55", "2.15e1", "21°F", "")
  with_tool(() => {
    expect run_command("set ac timer=15 target={value}")
      == failed(1, "target can't be \"{value}\": {takes}")
    expect run_command("set ac power=1 timer=20")
      == failed(1, `timer can't be "20": this model takes 0min to 720min in steps of 15min`)
    expect run_command("set ac power=1 room=20") == failed(1, "room is a status, and can't be set")
    expect run_command("set ac power=1 eco=1") == failed(1, `this model has no field named "eco"`)
  })
}

test "each setting is given once, as NAME=VALUE" with scenarios {
  with_tool(() => {
    expect run_command("set ac power") == failed(2, `expected NAME=VALUE, but got "power"`)
    expect run_command("set ac power=0 power=1") == failed(2, "power is given twice")
    expect run_command("set ac").exit_code == 2
  })
}

test "set builds on the last report, whatever is around it" with scenarios {
  ending = each("", "\n", "\r\n\n", " # report 01 c0", "\n# report 01 c0\n")
  with_tool(() => {
    expect run_command("set - a=1", input: "{tiny}report 01 a0\n\nreport 01B0{ending}")
      == printed(["01 b1"])
  })
}

test "a command is never built on a missing or stale report" with scenarios {
  no_report = "appliance: there's no current report 1 to take the other bits from\n"
  warning = "appliance: line 3: the descriptor has no report 9\n"
  damaged = "{tiny}report 01 a0\nreport 09 b0\n"
  with_tool(() => {
    expect run_command("set - a=1", input: tiny)
      == CommandResult { exit_code: 1, stderr: no_report }
    expect run_command("set - a=1", input: damaged)
      == CommandResult { exit_code: 1, stderr: warning + no_report }
    expect run_command("set - a=1", input: "{damaged}report 01 c0")
      == CommandResult { stdout: "01 c1\n", stderr: warning }
    expect run_command("set - a=1", input: "{tiny}report 01 a0\nrepo")
      == failed(2, `line 3: expected "descriptor" or "report"`)
  })
}

test "a capture that's cut off inside its last report gives no command" with scenarios {
  last = "report 01 b0"
  size = each(1..last.size)
  with_tool(() => {
    outcome = run_command("set - a=1", input: "{tiny}report 01 a0\n{last[..size]}")
    expect outcome.exit_code == if size < "report".size { 2 } else { 1 }
    expect outcome.stdout == ""
  })
}

test "a command keeps another field's value that isn't a choice" with scenarios {
  with_tool(() => {
    expect run_command("set - power=on", input: pump_sends(["01 14"]))
      == warned(["01 15"], kept: "mode=2 (not a choice)")
  })
}

// The air conditioner, with a target of 21.6°C in its last report.
const off_step_target = air_conditioner.replace("01 37 b7 5c ac", "01 37 b6 5c ac")

test "set warns if a command sends a value that's off step" with scenarios {
  with_tool(() => {
    expect run_command("set - fan=up", input: off_step_target)
      == warned(["01 39 b6 5c ac"], kept: "target=21.6°C (off step)")
  })
}

test "set doesn't warn of a status, or of a value that isn't sent" with scenarios {
  with_tool(() => {
    expect run_command("set - eco=on", input: pump_sends(["02 04"])) == printed(["02 05"])
    expect run_command("set - target=21.5", input: off_step_target) == printed(["01 f7 b5 5c ac"])
    expect run_command("set - timer=720", input: off_step_target) == printed(["02 d0 02"])
    expect run_command("set - fan=up timer=1", input: off_step_target)
      == failed(1, `timer can't be "1": this model takes 0min to 720min in steps of 15min`)
  })
}
