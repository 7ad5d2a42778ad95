// The command line of `appliance`, which README.md describes.
must only panic explicitly

import cli
import io
import system
import unix { Stderr }
import ./capture { Capture }
import ./changes { Command, Wanted }
import ./descriptor
import ./display
import ./session { Session }
import ./syntax { BadCapture }
import ./warnings

// Works with a capture of an appliance's connection: its descriptor, and then its status reports.
// Give - as the capture to read standard input. A VALUE is a number, a label, up or down.
type Subcommand =
  | layout(capture: cli.FileOrDash)  // print where each field lies, and the values it may have
  | decode(capture: cli.FileOrDash)  // print the values in each report
  | set(capture: cli.FileOrDash, settings: Assignments)  // print the commands for NAME=VALUE...

type Assignments = List<Text> where it.size > 0

Subcommand is cli.Cli

data BadAssignment { message: Text }

const damaged_report: u8 = 1
const refused: u8 = 1
const bad_input: u8 = 2
const lost_output: u8 = 101

fn main() -> u8 {
  // Nothing is added to what a subcommand prints. `cli` prints the help.
  claim never uses Stdout except [cli.read, cli.report, run_layout, run_decode, run_set]

  subcommand = cli.read<Subcommand>("appliance") catch e { return cli.report(e) }
  run(subcommand) catch e {
    match e {
      BadCapture(bad) => complain(bad.message)
      BadAssignment(bad) => complain(bad.message)
      io.Error(error) => complain("{error}")
    }

    bad_input
  }
}

fn run(subcommand: Subcommand) -> u8 {
  // `set` is given the settings from the command line.
  claim before run_set(_, wanted) {
    subcommand is :set(_, assignments) and last parse_assignments(assignments) returned wanted
  }

  match subcommand {
    :layout(file) => run_layout(file.path())
    :decode(file) => run_decode(file.path())
    :set(file, assignments) => run_set(file.path(), parse_assignments(assignments))
  }
}

fn run_layout(path: Path?) -> u8 {
  (model, _) = capture.open(path)
  for report, layout in model {
    for line in display.layout_lines(report, layout) { Console.print(line) }
  }

  0
}

fn run_decode(path: Path?) -> u8 {
  // Each line shows the report that has just been read, by the capture's own model.
  claim capture.open.calls.size == 1
  claim before Console.print(text) {
    any capture.open(_) returned (model, _) {
      last Capture.next_report returned some(line)
        and line.bytes is some(bytes)
        and bytes.first() is some(report)
        and model.get(report) is some(layout)
        and text == display.status_text(report, layout.fields, bytes[1..])
    }
  }

  // Every good report in the capture gets a line, and the exit code says if any was damaged.
  claim if succeeds {
    last Capture.next_report(input) returned _
      and input.lines.has_ended
      and syntax.are_all_known(input.lines.seen)
  }

  claim if succeeds {
    last Capture.next_report(input) returned _ and any capture.open(_) returned (model, _) {
      spec raw_reports = syntax.reports_in(input.lines.seen)
      io.printed() == display.reports_text(model, raw_reports)
        and (result == 0) == session.are_all_good(model, raw_reports)
    }
  }

  var (model, input) = capture.open(path)
  var appliance = Session.new(model), exit_code = u8(0)
  while input.next_report() is some(line) {
    invariant appliance.received == input.reports_returned()
    invariant io.printed() == display.reports_text(appliance.model, appliance.received)
    invariant (exit_code == 0) == session.are_all_good(appliance.model, appliance.received)

    if receive(edit appliance, line) is some(report) {
      Console.print(display.status_line(report, appliance.model[report], appliance.latest[report]))
    } else {
      exit_code = damaged_report
    }
  }

  exit_code
}

fn run_set(path: Path?, wanted: Wanted) -> u8 {
  // Nothing is printed until every setting has been accepted.
  claim before Console.print(_) { changes.commands returned _ }

  // Nor until there has been a warning of each value in the commands that the model doesn't take.
  claim before Console.print(_) {
    every changes.commands(appliance, _) returned commands {
      spec due = warnings.due(appliance.model, commands)
      due.is_empty() or any Stderr.write(text) returned :done { text == due }
    }
  }

  // The output is those commands, and nothing else. A refusal prints none.
  claim changes.commands.calls.size <= 1
  claim before changes.commands(appliance, asked) {
    asked == wanted and last read_session returned whole and identical(appliance, whole)
  }

  claim if succeeds and result == 0 {
    any changes.commands(_, _) returned commands { io.printed() == display.commands_text(commands) }
  }

  claim if fails or result != 0 { io.printed() == "" }

  // Once the capture has been read, only a refusal or a lost warning stops the commands.
  claim if fails { read_session failed _ }
  claim if succeeds {
    changes.commands called
      and (result == 0) == (changes.commands returned _ and Stderr.write never returned :failed(_))
  }

  appliance = read_session(path)
  commands = changes.commands(appliance, wanted) catch refusal {
    complain("{refusal}")
    return refused
  }

  // Unlike a log, this says whether the warnings were written.
  warning_lines = warnings.compose(appliance.model, commands)
  if not warning_lines.is_empty() and Stderr.write(warning_lines) is :failed(_) {
    return lost_output
  }

  print_commands(commands)
  0
}

// Reads a whole capture.
fn read_session(path: Path?) -> Session {
  // It has the capture's own model, and has received each of its reports.
  claim capture.open.calls.size == 1
  claim if succeeds {
    last Capture.next_report(input) returned _
      and input.lines.has_ended
      and syntax.are_all_known(input.lines.seen)
  }

  claim if succeeds {
    last Capture.next_report(input) returned _
      and descriptor.parse(syntax.descriptor_in(input.lines.seen)) returns model
      and identical(result.model, model)
  }

  claim if succeeds {
    last Capture.next_report(input) returned _
      and result.received == syntax.reports_in(input.lines.seen)
  }

  var (model, input) = capture.open(path)
  var appliance = Session.new(model)
  spec descriptor_bytes = syntax.descriptor_in(input.lines.seen)
  while input.next_report() is some(line) {
    invariant syntax.descriptor_in(input.lines.seen) == descriptor_bytes
    invariant appliance.received == input.reports_returned()

    _ = receive(edit appliance, line)
  }

  appliance
}

fn print_commands(commands: [Command]) {
  claim io.printed() == display.commands_text(commands)

  for at, command in commands {
    invariant io.printed() == display.commands_text(commands[..at])

    Console.print(display.command_line(command))
  }
}

fn parse_assignments(assignments: [Text]) -> Wanted {
  // It has each name with its own value, and nothing else.
  claim if succeeds {
    result.entry_list().map(entry => entry.key + "=" + entry.value) == assignments
  }

  claim if succeeds {
    every name, _ in result { not name.has('=') }
  }

  var wanted: Wanted = Map()
  for assignment in assignments {
    (name, some(value)) = assignment.cut('=')
      else fail BadAssignment { message: "expected NAME=VALUE, but got \"{assignment}\"" }
    if wanted.has(name) { fail BadAssignment { message: "{name} is given twice" } }
    wanted[name] = value
  }

  wanted
}

// Returns the report's number. If it's damaged, says so and returns none.
fn receive(edit appliance: Session, line: syntax.Line) -> u8? {
  appliance.receive(line.bytes) catch damage {
    complain("line {line.number}: {damage}")
    return none
  }
}

fn complain(message: Str) {
  Log.line("{display.message_prefix}{system.unquoted_line(message)}")
}
