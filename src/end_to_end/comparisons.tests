// Compares the program with the plain model, on generated descriptors and reports.
import server/scenarios { CommandResult, run_command }
import ./harness { lines_blamed, with_tool }
import ./plain_model { Arrival, Label, Piece, Request }

fn expect_refusal(outcome: CommandResult) { expect outcome.exit_code == 1 and outcome.stdout == "" }

// Expects the plain model's commands and warnings, or a refusal if it has none.
fn expect_commands(outcome: CommandResult, commands: CommandResult?) {
  if commands is some(expected) { expect outcome == expected } else { expect_refusal(outcome) }
}

test "decode and set agree with the plain model around each end of a range" (
  pieces: List<Piece>,
  noise: u64,
  field_index: u8,
) with scenarios {
  var appliance = plain_model.build(pieces)
  appliance.send_every_report(noise)
  capture = appliance.capture()
  field = appliance.fields[field_index % appliance.fields.size]
  with_tool(() => {
    expect run_command("decode -", input: capture) == CommandResult { stdout: appliance.status() }
    for value in field.edge_values() {
      for text in field.spellings(value) {
        outcome = run_command("set - {field.name}={text}", input: capture)
        expect_commands(outcome, appliance.commands([(field, value)]))
      }

      expect_refusal(run_command("set - {field.name}={field.too_fine(value)}", input: capture))
    }
  })
}

test "decode and set agree with the plain model after repeated and damaged reports" (
  pieces: List<Piece>,
  arrivals: List<Arrival>,
  noise: u64,
  first: Request,
  others: List<Request>,
) with scenarios {
  var appliance = plain_model.build(pieces)
  (wanted, arguments) = appliance.choose([first] + others)

  // Most arrivals leave nothing to build on, so a good copy of each report is also tried around
  // them.
  if each(false, true) { appliance.send_every_report(~noise) }
  for arrival in arrivals { appliance.send(arrival) }
  if each(false, true) { appliance.send_every_report(noise) }

  damaged = appliance.damaged_lines()
  with_tool(() => {
    decoded = run_command("decode -", input: appliance.capture())
    expect decoded.stdout == appliance.status() and lines_blamed(decoded) == damaged
    expect decoded.exit_code == if damaged.is_empty() { 0 } else { 1 }

    outcome = run_command("set -{arguments}", input: appliance.capture())
    expect lines_blamed(outcome) == damaged
    commands = appliance.commands(wanted)
      .map(given => CommandResult { ..given, stderr: decoded.stderr + given.stderr })
    expect_commands(outcome, commands)
    if commands is none { expect outcome.stderr.contains("there's no current report") }
  })
}

test "layout and set agree with the plain model on each field's choices and labels" (
  first: List<(Label, u32)>,
  pieces: List<Piece>,
  noise: u64,
  field_index: u8,
) with scenarios {
  var appliance = plain_model.build([Piece.choices(first), :save] + pieces)
  appliance.send_every_report(noise)
  capture = appliance.capture()
  field = appliance.fields[field_index % appliance.fields.size]
  with_tool(() => {
    rows = run_command("layout -", input: capture).stdout.lines().map(row => copy row)
    for listed in appliance.fields {
      row = rows.first_where(row => row.contains(" {listed.name} ")) else panic("a row is missing")
      expect row.cut_text("one of ").1 == listed.choices_text()
    }

    for label in Label.all {
      outcome = run_command("set - {field.name}={label.text}", input: capture)
      expect_commands(outcome, appliance.commands_for_word(field, label))
    }
  })
}

test "set agrees with the plain model on a step from each choice and each end of a range" (
  pieces: List<Piece>,
  last: List<(Label, u32)>,
  noise: u64,
) with scenarios {
  // The last two fields have the same range, without choices and then with them.
  var appliance = plain_model.build(pieces + [Piece.no_choices, :choices(last)])
  appliance.send_every_report(noise)
  fields = copy appliance.fields.last_items(2)
  with_tool(() => {
    for field in fields {
      for present in field.edge_values() {
        appliance.send_value(field, present)
        for word in [Label.up, :down] {
          outcome = run_command("set - {field.name}={word.text}", input: appliance.capture())
          commands = appliance.commands_for_word(field, word)
          expect_commands(outcome, commands)
          if commands is none {
            expect outcome.stderr.starts_with("appliance: {field.name} ")
          }
        }
      }
    }
  })
}
