// What a run does when another program meddles with its capture.
import io
import sim
import server/scenarios { CommandResult, main_host, run_command }
import ./harness { failed, printed, with_tool }

// Two models' captures, of a=5 and of b=5.0. They're the same size, and take more than one read.
const repeats = 400

const first_capture =
  "descriptor 11 01 21 08 41 64\ndescriptor 61 00 a1 61 d0 e0" + "\nreport 01 05".repeat(repeats)

const second_capture =
  "descriptor 11 01 21 08 41 64\ndescriptor 61 01 a1 62 d0 e0" + "\nreport 01 32".repeat(repeats)

const no_field_a = failed(1, `this model has no field named "a"`)
const changed_capture = failed(2, "the capture changed while it was being read")

// What another program may do to the capture, which is the file named live.
type Meddling = overwrite(Text) | empty_and_write(Text) | append(Text) | rename_over(Text) | remove

fn meddle(meddling: Meddling) {
  match meddling {
    :overwrite(text) => io.open_to_write("live").write_at(0, text)
    :empty_and_write(text) => {
      io.open_to_write("live").resize(0)
      meddle(:append(text))
    }
    :append(text) => io.open_to_write("live").add(text)
    :rename_over(text) => io.save("live", text)
    :remove => io.remove("live")
  }
}

// Runs a command once for each of its file operations, and meddles just before that one. The last
// run is left alone. Returns the outcomes in order, without repeats.
fn outcomes_with(meddling: Meddling, command: Str, capture: Str) -> List<CommandResult> {
  var outcomes = List<CommandResult>(), operation = 0
  loop {
    operation += 1
    main_host().write_file("live", capture)
    (outcome, meddled) = sim.pause_at_file_operation(
      operation,
      1m,
      () => run_command(command),
      _ => main_host().run_function(() => meddle(meddling) catch e { panic("{e}") }),
    )

    outcomes.push_unique(outcome)
    if meddled is none { return outcomes }
  }
}

test "whenever a capture is overwritten, a run has one model or says that it changed"
    with scenarios {
  with_tool(() => {
    expect outcomes_with(:overwrite(second_capture), "set live a=up", first_capture)
      == [no_field_a, changed_capture, printed(["01 06"])]

    decoded = outcomes_with(:overwrite(second_capture), "decode live", first_capture)
    expect decoded.filter(outcome => CommandResult { ..outcome, stdout: "" } != changed_capture)
      == [
        CommandResult { stdout: "report 1: b=5.0\n".repeat(repeats) },
        CommandResult { stdout: "report 1: a=5\n".repeat(repeats) },
      ]
  })
}

test "a capture has changed if it no longer begins with a whole descriptor" with scenarios {
  (text, complaint) = each(
    ("x", `line 1: expected "descriptor" or "report"`),
    ("descriptor x", "line 1: expected bytes in hex"),
    ("report    ", "the capture has to begin with a descriptor"),
  )
  with_tool(() => {
    expect outcomes_with(:overwrite(text), "set live a=up", first_capture)
      == [failed(2, complaint), changed_capture, printed(["01 06"])]
  })
}

// The outcome without the warnings of damaged reports that came before its last message.
fn verdict(outcome: CommandResult) -> (Int, Text, Text) {
  (outcome.exit_code, outcome.stdout, outcome.stderr.lines().last() else "")
}

test "an overwrite that breaks a line is reported as a change" with scenarios {
  shifted = " ".repeat(each(1..13)) + second_capture
  with_tool(() => {
    // Between opening the file and reading it, an overwrite leaves one model, cut at the old size.
    cut_short = run_command("set - a=up", input: shifted[..first_capture.size])
    outcomes = outcomes_with(:empty_and_write(shifted), "set live a=up", first_capture)
    expect Set.of(outcomes.map(verdict))
      == Set.of([no_field_a, cut_short, changed_capture, printed(["01 06"])].map(verdict))
  })
}

test "a shorter capture is reported as a change, once the descriptor has been read" with scenarios {
  shorter = second_capture.cut_text("\nreport").0
  with_tool(() => {
    expect outcomes_with(:empty_and_write(shorter), "set live a=up", first_capture)
      == [no_field_a, failed(2, `"live": it's busy`), changed_capture, printed(["01 06"])]
  })
}

test "once a capture is open, it may be added to, replaced or removed" with scenarios {
  meddling = each(
    Meddling.append("\nreport 01 07"),
    :append("0"),
    :append("\nrepo"),
    :append("\n{second_capture}"),
    :rename_over(second_capture),
    :remove,
  )
  command = each("set live a=up", "decode live")
  capture = each(first_capture[..], first_capture.cut_text("\nreport").0)
  with_tool(() => {
    main_host().write_file("live", capture)
    before = run_command(command)
    main_host().run_function(() => meddle(meddling) catch e { panic("{e}") })
    after = run_command(command)
    for outcome in outcomes_with(meddling, command, capture) {
      expect outcome == before or outcome == after
    }
  })
}
