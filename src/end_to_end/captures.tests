// How a capture's lines are spelled, ended and ordered.
import server/scenarios { CommandResult, run_command, write_file }
import ./harness { failed, lines_blamed, printed, tiny, with_tool }

test "spacing, case, comments and line endings don't matter" with scenarios {
  with_tool(() => {
    loose = "# a note\r\n\r\n  descriptor\t11012104 41\r\ndescriptor\ndescriptor 09A161D0 e0# end"
    expected = printed(["report 1: 1 byte", "  bits 0-3  a  setting  0 to 9"])
    expect run_command("layout -", input: tiny) == expected
    expect run_command("layout -", input: loose) == expected
  })
}

test "input that isn't a capture is refused" with scenarios {
  with_tool(() => {
    expect run_command("layout -", input: each("", "report 01 00\n{tiny}"))
      == failed(2, "the capture has to begin with a descriptor")
    expect run_command("layout -", input: "11 01")
      == failed(2, `line 1: expected "descriptor" or "report"`)
    expect run_command("layout x") == failed(2, `"x": no such file or folder`)
  })
}

test "decoding stops at a second connection" with scenarios {
  capture = "{tiny}report 01 05\n{tiny}report 01 06"
  message = "line 3: a descriptor can't follow a report, since a capture is one connection"
  with_tool(() => {
    write_file("capture", capture)
    expect run_command("decode " + each("-", "capture"), input: capture)
      == CommandResult { ..failed(2, message), stdout: "report 1: a=5\n" }
  })
}

test "a comment that ends with a lone CR or U+2028 doesn't hide the next report" with scenarios {
  ending = each("\r", "\u{2028}")
  capture = "{tiny}report 01 a0 # before{ending}report 01 b0\n"
  with_tool(() => {
    write_file("capture", capture)
    expect run_command(each("set - a=1", "set capture a=1", "decode -"), input: capture)
      == failed(2, "line 2: a comment has to end with LF or CR LF")
  })
}

// Every way that Unicode lets a line end, and two that serial consoles write.
table Ending          | text: Str {
  lf                  | "\n"
  cr_lf               | "\r\n"
  cr_cr_lf            | "\r\r\n"
  lf_cr               | "\n\r"
  cr                  | "\r"
  vertical_tab        | "\u{b}"
  form_feed           | "\u{c}"
  next_line           | "\u{85}"
  line_separator      | "\u{2028}"
  paragraph_separator | "\u{2029}"
}

data LineEnd { has_comment: Bool, ending: Ending }

test "however lines end, the last report is used or there's a complaint" (
  first: LineEnd,
  others: List<LineEnd>,
) with scenarios {
  ends = [first] + others
  gap = ends.map(end => (if end.has_comment { "# note" } else { "" }) + end.ending.text).join("")
  capture = "{tiny}report 01 a0{gap}report 01 b5\n"
  has_to_work = ends.all(end => end.ending.text.has('\n'))
  with_tool(() => {
    changed = run_command("set - a=1", input: capture)
    decoded = run_command("decode -", input: capture)
    if has_to_work or lines_blamed(changed).is_empty() {
      expect changed == printed(["01 b1"])
      expect decoded == printed(["report 1: a=0", "report 1: a=5"])
    } else {
      // If only the first report is damaged, set warns of it and uses the second.
      expect changed.stdout == if changed.exit_code == 0 { "01 b1\n" } else { "" }
      expect decoded.exit_code != 0 and lines_blamed(decoded) == lines_blamed(changed)
    }
  })
}
