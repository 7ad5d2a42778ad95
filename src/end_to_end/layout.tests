// What `layout` prints.
import server/scenarios { run_command }
import ./harness { printed, with_tool }

test "layout prints each report's fields" with scenarios {
  with_tool(() => {
    expect run_command("layout ac") == printed([
      "report 1: 4 bytes",
      "  bit 0       power   setting  0 to 1",
      "  bits 1-3    fan     setting  1 to 5",
      "  bits 6-14   target  setting  16.0°C to 30.0°C in steps of 0.5°C",
      "  bits 15-25  room    status   -40.0°C to 60.0°C in steps of 0.1°C",
      "  bit 26      swing   setting  0 to 1",
      "report 2: 2 bytes",
      "  bits 0-9  timer  setting  0min to 720min in steps of 15min",
    ])
    expect run_command("layout -", input: "descriptor 11 07 b1 09 e0")
      == printed(["report 7: 2 bytes"])
  })
}

test "layout lists a field's choices" with scenarios {
  with_tool(() => {
    expect run_command("layout pump") == printed([
      "report 1: 1 byte",
      "  bit 0     power  setting  one of off=0, on=1",
      "  bits 1-3  mode   setting  one of auto=0, cool=1, heat=4",
      "  bits 4-6  fan    setting  0 to 5",
      "report 2: 1 byte",
      "  bit 0     eco   setting  one of off=0, on=1",
      "  bits 1-2  pump  status   one of off=0, on=1, fault=3",
    ])
  })
}
