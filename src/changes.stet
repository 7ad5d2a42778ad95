// Turns the settings that an engineer asks for into commands.
import ./bits
import ./choices { Choice }
import ./descriptor { Model, has_field }
import ./formats { Format, Value }
import ./layouts { Field, Layout }
import ./session { Session }
import ./stepping { Direction }

// The value or the step that's wanted for each name, as the engineer wrote it.
pub type Wanted = Map<Text, Text>

// What to send to the appliance, to change the settings in one report.
pub data Command { report: u8, payload: List<u8> }

pub type Refusal =
  | unknown_name(Text)
  | read_only(name: Text)
  | not_allowed(Field, value: Text)
  | at_limit(Field, Direction, present: Value)
  | bad_start(Field, Direction, present: Value)
  | no_report(u8)

pub Refusal is Shown {
  fn text(self) -> Text {
    match self {
      :unknown_name(name) => "this model has no field named \"{name}\""
      :read_only(name) => "{name} is a status, and can't be set"
      :not_allowed(field, value) =>
        "{field.name} can't be \"{value}\": this model takes {field.format.show_allowed()}"
      :at_limit(field, direction, present) => {
        place = if field.format.violation(present) is none { "at" } else { "past" }
        "{field.name} is already {place} its {direction.limit}"
      }
      :bad_start(field, direction, present) =>
        "{field.name} can't step {direction.name} from {field.format.show(present)}: "
          + "this model takes {field.format.show_allowed()}"
      :no_report(report) => "there's no current report {report} to take the other bits from"
    }
  }
}

// Returns a command for each report that has a wanted setting.
pub fn commands(appliance: Session, wanted: Wanted) -> List<Command> {
  // It's refused only for an unknown name, a value that isn't accepted or a missing report.
  claim succeeds
    == ((every name, _ in wanted { has_field(appliance.model, name) })
      and every report, layout in appliance.model {
        if is_affected(layout, wanted) {
          appliance.latest.get(report) is some(latest) and accepts_all(layout, wanted, latest)
        }
      })

  // No affected report is left out, and no other is sent.
  claim if succeeds {
    every report: u8 {
      result.any(command => command.report == report)
        == needs_command(appliance.model, report, wanted)
    }
  }

  // The commands are in the descriptor's order, and no report has two.
  claim if succeeds {
    result.map(command => command.report)
      == appliance.model.keys().filter(report => needs_command(appliance.model, report, wanted))
  }

  // Each command has the wanted values, and the latest report's bits everywhere else.
  claim if succeeds {
    every command in result {
      appliance.model.get(command.report) is some(layout)
        and appliance.latest.get(command.report) is some(latest)
        and has_wanted_values(layout.fields, wanted, latest, command.payload)
        and keeps_other_bits(layout, wanted, latest, command.payload)
    }
  }

  names = field_names(appliance.model)
  for name, _ in wanted {
    if not names.has(name) { fail Refusal.unknown_name(name) }
  }

  var to_send = List<Command>()
  for report, layout in appliance.model {
    if not is_affected(layout, wanted) { continue }
    latest = appliance.latest.get(report) else fail Refusal.no_report(report)
    to_send.push(Command { report, payload: changed_payload(layout, wanted, latest) })
  }

  to_send
}

fn field_names(model: Model) -> Set<Text> {
  claim every name: Text { result.has(name) == has_field(model, name) }

  var names = Set<Text>()
  for _, layout in model {
    invariant every name: Text {
      names.has(name) == any report, done in model {
        not _rest.has(report) and done.fields.any(field => field.name == name)
      }
    }

    names.extend(layout.fields.map(field => copy field.name))
  }

  names
}

spec fn needs_command(model: Model, report: u8, wanted: Wanted) -> Bool {
  model.get(report) is some(layout) and is_affected(layout, wanted)
}

fn is_affected(layout: Layout, wanted: Wanted) -> Bool {
  claim result == any name, _ in wanted { layout.fields.any(field => field.name == name) }

  layout.fields.any(field => wanted.has(field.name))
}

// Whether the text asks for this value, by naming it or by a step from the present one.
spec fn asks_for(format: Format, text: Str, present: Int, value: Int) -> Bool {
  if stepping.parse(format, text) is some(direction) {
    stepping.is_next(format, present, direction, value)
  } else {
    format.denotes(text, value)
  }
}

// Whether a field can be changed from its present value as this text asks.
spec fn accepts(field: Field, text: Str, present: Int) -> Bool {
  field.role is :setting and any value: Value {
    asks_for(field.format, text, present, value) and field.format.allows(value)
  }
}

// Each of a setting's choices is accepted, by its label or by any numeral for its number.
pub proof fn every_choice_is_accepted(field: Field, choice: Choice, text: Str, present: Int) {
  require field.role is :setting, field.format.choices.items().has(choice)
  require text == choice.label or field.format.spells(text, choice.number)

  claim accepts(field, text, present)
  claim every value: Value {
    asks_for(field.format, text, present, value) == (value == choice.number)
  }
}

// Whatever a field's labels are, the two words never lead to the same value.
pub proof fn up_is_never_down(format: Format, present: Int, value: Int) {
  claim not (asks_for(format, "up", present, value) and asks_for(format, "down", present, value))
}

spec fn accepts_all(layout: Layout, wanted: Wanted, latest: [u8]) -> Bool {
  every field in layout.fields {
    if wanted.get(field.name) is some(text) { accepts(field, text, field.value_in(latest)) }
  }
}

// Whether the payload gives each of these fields the value that's wanted for it, if there's one.
spec fn has_wanted_values(fields: [Field], wanted: Wanted, latest: [u8], payload: [u8]) -> Bool {
  every field in fields {
    if wanted.get(field.name) is some(text) {
      asks_for(field.format, text, field.value_in(latest), field.value_in(payload))
        and field.format.allows(field.value_in(payload))
    }
  }
}

// Whether the payload differs from the latest one only inside the fields that were asked for.
spec fn keeps_other_bits(layout: Layout, wanted: Wanted, latest: [u8], payload: [u8]) -> Bool {
  payload.size == latest.size and every position in 0..8 * latest.size {
    bits.bit(payload, position) == bits.bit(latest, position) or any field in layout.fields {
      wanted.has(field.name) and field.offset <= position < field.end()
    }
  }
}

// Returns the latest payload with the wanted values in it. Names from other reports are ignored.
fn changed_payload(layout: Layout, wanted: Wanted, latest: [u8]) -> List<u8> {
  require latest.size == layout.byte_count()

  claim succeeds == accepts_all(layout, wanted, latest)
  claim if succeeds { has_wanted_values(layout.fields, wanted, latest, result) }
  claim if succeeds { keeps_other_bits(layout, wanted, latest, result) }

  var payload = copy latest
  for at, field in layout.fields {
    // Fields don't overlap, so a later write can't undo an earlier one.
    invariant has_wanted_values(layout.fields[..at], wanted, latest, payload)

    text = wanted.get(field.name) else continue
    field.write(edit payload, accepted_value(field, text, field.read(latest)))
  }

  payload
}

fn accepted_value(field: Field, text: Str, present: Value) -> Int {
  claim succeeds == accepts(field, text, present)
  claim if succeeds {
    asks_for(field.format, text, present, result) and field.format.allows(result)
  }

  if field.role is :status { fail Refusal.read_only(field.name) }
  if stepping.parse(field.format, text) is some(direction) {
    return stepped_value(field, present, direction)
  }

  value = field.format.parse(text) else fail Refusal.not_allowed(field, text)
  if field.format.violation(value) is not none { fail Refusal.not_allowed(field, text) }
  value
}

fn stepped_value(field: Field, present: Value, direction: Direction) -> Int {
  // A step goes the way that was asked, so it never wraps round, and it skips no value.
  claim if succeeds {
    stepping.skips_nothing(field.format, present, direction, result)
  }

  // From a value that the model takes, it's refused only if there's nowhere to go.
  claim (fails :at_limit(_, _, _)) == stepping.is_at_limit(field.format, present, direction)
  claim if field.format.allows(present) { succeeds or fails :at_limit(_, _, _) }

  value = stepping.next_value(field.format, present, direction)
    else fail Refusal.at_limit(field, direction, present)
  if field.format.violation(value) is not none { fail Refusal.bad_start(field, direction, present) }
  value
}
