// Helpers for the tests that run the real main on a simulated machine.
import server/scenarios { CommandResult }
import /src/main

pub const air_conditioner: [u8] = embed "../../examples/air-conditioner.txt"
pub const heat_pump: [u8] = embed "../../examples/heat-pump.txt"

// Report 1 has one byte, with the setting a in its low half. It goes up to 9.
pub const tiny: Str = "descriptor 11 01 21 04 41 09 a1 61 d0 e0\n"

// The heat pump's descriptor, with other reports.
pub fn pump_sends(reports: [Str]) -> Text {
  heat_pump.utf8_lossy().cut_text("\nreport").0 + reports.map(hex => "\nreport {hex}").join("")
}

// Runs a scene on a machine that has the two example captures, as the files ac and pump.
pub fn with_tool(scene: fn()) {
  scenarios.run(
    main.main,
    autostart: false,
    files: [("ac", air_conditioner.utf8_lossy()), ("pump", heat_pump.utf8_lossy())],
    scene,
  )
}

pub fn printed(lines: [Str]) -> CommandResult { CommandResult { stdout: lines.join("\n") + "\n" } }

pub fn failed(exit_code: u8, message: Str) -> CommandResult {
  CommandResult { exit_code, stderr: "appliance: {message}\n" }
}

// The outcome of a `set` whose commands keep one value that the model doesn't take.
pub fn warned(commands: [Str], kept: Str) -> CommandResult {
  CommandResult { ..printed(commands), stderr: "appliance: warning: a command keeps {kept}\n" }
}

// The number of each line of the capture that a run complained of.
pub fn lines_blamed(outcome: CommandResult) -> List<Int> {
  outcome.stderr.lines()
    .filter_map(line => (try line.strip_prefix("appliance: line ")).cut(':').0.to_int())
}
