// `set` with up or down in place of a value.
import server/scenarios { CommandResult, run_command, write_file }
import ./harness { failed, printed, pump_sends, tiny, warned, with_tool }

test "a step starts from the latest report, and may be mixed with values" with scenarios {
  with_tool(() => {
    expect run_command("set ac target=" + each("up", "22.5")) == printed(["01 77 b8 5c ac"])
    expect run_command("set ac timer=up fan=down swing=0")
      == printed(["01 35 b7 5c a8", "02 69 00"])
    expect run_command("set pump mode=down eco=down") == printed(["01 b3", "02 06"])
  })
}

test "a step stops at the highest and lowest values that the model takes" with scenarios {
  descriptor = """
    descriptor 11 03 21 08 41 64 51 0f a5 64 65 6c 61 79 d0  # delay: 0 to 100 by 15
    descriptor 21 06 31 ec 41 14 51 05 61 01 a4 74 72 69 6d d0 e0  # trim: -2.0 to 2.0 by 0.5
    """
  with_tool(() => {
    expect run_command("set - trim=down delay=down", input: "{descriptor}\nreport 03 5a 80")
      == printed(["03 4b bb"])
    expect run_command("set - delay=up", input: "{descriptor}\nreport 03 5a 80")
      == failed(1, "delay is already at its highest")
    expect run_command("set - trim=down", input: "{descriptor}\nreport 03 00 2c")
      == failed(1, "trim is already at its lowest")
    expect run_command("set pump eco=off mode=up") == failed(1, "mode is already at its highest")
  })
}

test "a step needs a setting that's named once, and a current report" with scenarios {
  with_tool(() => {
    expect run_command("set ac room=up") == failed(1, "room is a status, and can't be set")
    expect run_command("set ac fan=up fan=" + each("up", "down", "1"))
      == failed(2, "fan is given twice")
    expect run_command("set - a=up", input: tiny)
      == failed(1, "there's no current report 1 to take the other bits from")
  })
}

test "a step starts from a good report that follows a damaged one" with scenarios {
  with_tool(() => {
    write_file("capture", "{tiny}report 01 a0\nreport 01 b\nreport 01 c4\n")
    expect run_command("set capture a=up")
      == CommandResult { stdout: "01 c5\n", stderr: "appliance: line 3: expected bytes in hex\n" }
  })
}

test "a step may start from a value that the model doesn't take" with scenarios {
  between = pump_sends(["01 14"])  // The mode is 2.
  beyond = pump_sends(["01 7e"])   // The mode and the fan are both 7.
  with_tool(() => {
    expect run_command("set - mode=up", input: between) == printed(["01 18"])
    expect run_command("set - mode=down", input: between) == printed(["01 12"])
    expect run_command("set - mode=down", input: beyond)
      == warned(["01 78"], kept: "fan=7 (out of range)")
    expect run_command("set - mode=up", input: beyond)
      == failed(1, "mode is already past its highest")
    expect run_command("set - fan=down", input: beyond)
      == failed(1, "fan can't step down from 7: this model takes 0 to 5")
  })
}

test "a plain number that's off step isn't rounded by a step" with scenarios {
  capture = """
    descriptor 11 02 21 0a 42 d0 02 51 0f 73 6d 69 6e  # 0min to 720min in steps of 15min
    descriptor a5 74 69 6d 65 72 d0 e0  # timer
    report 02 59 00
    """
  allowed = "0min to 720min in steps of 15min"
  with_tool(() => {
    expect run_command("set - timer=up", input: capture)
      == failed(1, "timer can't step up from 89min: this model takes {allowed}")
  })
}

// A capture with a plain fan at 3, and these values in two fields that have a choice labeled up.
fn louvers(vane: Int, flap: Int) -> Text {
  """
    descriptor 11 01 21 04 41 05 a3 66 61 6e d0  # fan, 4 bits, 0 to 5
    descriptor f3 00 75 70  f5 01 01 6d 69 64  f5 01 02 6c 6f 77  # up=0, mid=1, low=2
    descriptor a4 76 61 6e 65 d0  # vane
    descriptor 41 03  f6 01 03 64 6f 77 6e  a4 66 6c 61 70 d0 e0  # flap, which also has down=3
    report 01 {vane}3 0{flap}
    """
}

test "a choice that's labeled up or down is set, wherever a step would lead" with scenarios {
  vane = each(1, 2)
  capture = louvers(vane, flap: each(0..=3))
  with_tool(() => {
    expect run_command("set - vane=up flap=up", input: capture) == printed(["01 03 00"])
    expect run_command("set - flap=down", input: capture) == printed(["01 {vane}3 03"])
    expect run_command("set - fan=down vane=up flap=up", input: capture) == printed(["01 02 00"])
  })
}

test "beside a choice that's labeled up, down is an unknown label" with scenarios {
  capture = louvers(vane: each(1, 2), flap: each(0..=3))
  with_tool(() => {
    expect run_command("set - " + each("fan=up vane=down", "vane=down flap=down"), input: capture)
      == failed(1, `vane can't be "down": this model takes one of up=0, mid=1, low=2`)
  })
}
