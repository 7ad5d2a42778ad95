// The text that the subcommands print.
import codec
import unicode
import ./changes { Command }
import ./descriptor { Model }
import ./formats { Value }
import ./layouts { Field, Layout }
import ./session

// What each of the program's own lines on standard error begins with.
pub const message_prefix: LogLine = "appliance: "

// Starting with this much room saves growing a line for each of its first fields.
const typical_line_bytes = 80

// A heading, and then a row for each field.
pub fn layout_lines(report: u8, layout: Layout) -> List<Text> {
  rows = layout.fields.map(field_row)
  var lines: List<Text> = ["report {report}: {layout.byte_count().with_noun("byte")}"]
  for row in unicode.format_table(rows, []).lines() { lines.push("  {row}") }
  lines
}

fn field_row(field: Field) -> List<Text> {
  last = field.end() - 1
  place = if last == field.offset { "bit {last}" } else { "bits {field.offset}-{last}" }
  [place, field.name, field.role.name, field.format.show_allowed()]
}

pub fn status_line(report: u8, layout: Layout, payload: [u8]) -> Text {
  require payload.size == layout.byte_count()

  claim result == status_text(report, layout.fields, payload)

  var line = ""
  line.reserve(typical_line_bytes)
  line.add("report {report}:")
  for at, field in layout.fields {
    invariant line == status_text(report, layout.fields[..at], payload)

    line.push(' ')
    add_field(edit line, field, field.read(payload))
  }

  line
}

// Adds NAME=VALUE. A value that breaks the model's own limits is shown as it was sent, with a
// remark.
pub fn add_field(edit line: Text, field: Field, value: Value) {
  claim line == old line + field_text(field, value)

  if field.format.choices.label_of(value) is some(label) {
    line.add("{field.name}={label}")
  } else {
    line.add("{field.name}={field.format.show(value)}")
    if field.format.violation(value) is some(violation) { line.add(" ({violation.description})") }
  }
}

// A line for each report that isn't damaged, in order.
pub spec fn reports_text(model: Model, raw_reports: [List<u8>?]) -> [u8] {
  raw_reports.flat_map(raw_report => report_text(model, raw_report))
}

spec fn report_text(model: Model, raw_report: List<u8>?) -> [u8] {
  if raw_report is some(bytes) and session.is_good(model, bytes) {
    status_text(bytes[0], model[bytes[0]].fields, bytes[1..]) + "\n"
  } else {
    []
  }
}

pub spec fn status_text(report: u8, fields: [Field], payload: [u8]) -> [u8] {
  "report "
    + signed_decimal(report)
    + ":"
    + fields.flat_map(field => " " + field_text(field, field.value_in(payload)))
}

pub spec fn field_text(field: Field, value: Int) -> [u8] {
  format = field.format
  shown = field.name + "=" + fixed_point_text(value, format.decimals) + format.unit
  if format.choices.items().first_where(choice => choice.number == value) is some(choice) {
    field.name + "=" + choice.label
  } else if format.allows(value) {
    shown
  } else if format.is_on_step(value) {
    shown + " (not a choice)"
  } else if format.minimum <= value <= format.maximum {
    shown + " (off step)"
  } else {
    shown + " (out of range)"
  }
}

// A value that `set` takes a label for is decoded as that label, with no unit and no remark.
pub proof fn label_reads_back(field: Field, label: Str, value: Int) {
  require field.format.choices.has_label(label), field.format.denotes(label, value)

  claim field_text(field, value) == field.name + "=" + label
}

// The report's number and then the payload, in hex.
pub fn command_line(command: Command) -> Text {
  claim result == command_text(command.report, command.payload)

  var line = codec.hex([command.report])
  for at, byte in command.payload {
    invariant line == command_text(command.report, command.payload[..at])

    line.add(" " + codec.hex([byte]))
  }

  line
}

// A line for each command, in order.
pub spec fn commands_text(commands: [Command]) -> [u8] {
  commands.flat_map(command => command_text(command.report, command.payload) + "\n")
}

spec fn command_text(report: u8, payload: [u8]) -> [u8] {
  hex_digits(report) + payload.flat_map(byte => " " + hex_digits(byte))
}

spec fn hex_digits(byte: u8) -> [u8] {
  digits = "0123456789abcdef"
  [digits[byte / 16], digits[byte % 16]]
}
