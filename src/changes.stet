// Turns the settings that an engineer asks for into commands.
import ./bits
import ./choices { Choice }
import ./descriptor { Model, has_field }
import ./formats { Value }
import ./layouts { Field, Layout }
import ./session { Session }

// The value that's wanted for each name, as the engineer wrote it.
pub type Wanted = Map<Text, Text>

pub type Refusal =
  | unknown_name(Text)
  | read_only(name: Text)
  | not_allowed(Field, value: Text)
  | no_report(u8)

pub Refusal is Shown {
  fn text(self) -> Text {
    match self {
      :unknown_name(name) => "this model has no field named \"{name}\""
      :read_only(name) => "{name} is a status, and can't be set"
      :not_allowed(field, value) =>
        "{field.name} can't be \"{value}\": this model takes {field.format.show_allowed()}"
      :no_report(report) => "there's no current report {report} to take the other bits from"
    }
  }
}

// Returns the payload to send for each report that has a wanted setting.
pub fn commands(appliance: Session, wanted: Wanted) -> Map<u8, List<u8>> {
  // It's refused only for an unknown name, a value that isn't accepted or a missing report.
  claim succeeds
    == ((every name, _ in wanted { has_field(appliance.model, name) })
      and every report, layout in appliance.model {
        if is_affected(layout, wanted) {
          accepts_all(layout, wanted) and appliance.latest.has(report)
        }
      })

  // No affected report is left out, and no other is sent.
  claim if succeeds {
    every report: u8 {
      result.has(report) == needs_command(appliance.model, report, wanted)
    }
  }

  // The commands are in the descriptor's order.
  claim if succeeds {
    result.keys()
      == appliance.model.keys().filter(report => needs_command(appliance.model, report, wanted))
  }

  // Each command has the wanted values, and the latest report's bits everywhere else.
  claim if succeeds {
    every report, payload in result {
      appliance.model.get(report) is some(layout)
        and appliance.latest.get(report) is some(latest)
        and has_wanted_values(layout.fields, wanted, payload)
        and keeps_other_bits(layout, wanted, latest, payload)
    }
  }

  names = field_names(appliance.model)
  for name, _ in wanted {
    if not names.has(name) { fail Refusal.unknown_name(name) }
  }

  var payloads = Map<u8, List<u8>>()
  for report, layout in appliance.model {
    invariant payloads.keys()
      == appliance.model.keys()[..appliance.model.size - _rest.size()]
        .filter(done => needs_command(appliance.model, done, wanted))

    if not is_affected(layout, wanted) { continue }
    latest = appliance.latest.get(report) else fail Refusal.no_report(report)
    payloads[report] = changed_payload(layout, wanted, latest)
  }

  payloads
}

fn field_names(model: Model) -> Set<Text> {
  claim every name: Text { result.has(name) == has_field(model, name) }

  var names = Set<Text>()
  for _, layout in model {
    invariant every name: Text {
      names.has(name) == any report, done in model {
        not _rest.has(report) and done.fields.any(field => field.name == name)
      }
    }

    names.extend(layout.fields.map(field => copy field.name))
  }

  names
}

spec fn needs_command(model: Model, report: u8, wanted: Wanted) -> Bool {
  model.get(report) is some(layout) and is_affected(layout, wanted)
}

fn is_affected(layout: Layout, wanted: Wanted) -> Bool {
  claim result == any name, _ in wanted { layout.fields.any(field => field.name == name) }

  layout.fields.any(field => wanted.has(field.name))
}

// Whether a field can be changed to the value in this text.
spec fn accepts(field: Field, text: Str) -> Bool {
  field.role is :setting and any value: Value {
    field.format.denotes(text, value) and field.format.allows(value)
  }
}

// Each of a setting's choices is accepted, by its label or by any numeral for its number.
pub proof fn every_choice_is_accepted(field: Field, choice: Choice, text: Str) {
  require field.role is :setting, field.format.choices.items().has(choice)
  require text == choice.label or field.format.spells(text, choice.number)

  claim accepts(field, text)
  claim every value: Value {
    field.format.denotes(text, value) == (value == choice.number)
  }
}

spec fn accepts_all(layout: Layout, wanted: Wanted) -> Bool {
  every field in layout.fields {
    if wanted.get(field.name) is some(text) { accepts(field, text) }
  }
}

// Whether the payload gives each of these fields the value that's wanted for it, if there's one.
spec fn has_wanted_values(fields: [Field], wanted: Wanted, payload: [u8]) -> Bool {
  every field in fields {
    if wanted.get(field.name) is some(text) {
      field.format.denotes(text, field.value_in(payload))
        and field.format.allows(field.value_in(payload))
    }
  }
}

// Whether the payload differs from the latest one only inside the fields that were asked for.
spec fn keeps_other_bits(layout: Layout, wanted: Wanted, latest: [u8], payload: [u8]) -> Bool {
  payload.size == latest.size and every position in 0..8 * latest.size {
    bits.bit(payload, position) == bits.bit(latest, position) or any field in layout.fields {
      wanted.has(field.name) and field.offset <= position < field.end()
    }
  }
}

// Returns the latest payload with the wanted values in it. Names from other reports are ignored.
fn changed_payload(layout: Layout, wanted: Wanted, latest: [u8]) -> List<u8> {
  require latest.size == layout.byte_count()

  claim succeeds == accepts_all(layout, wanted)
  claim if succeeds { has_wanted_values(layout.fields, wanted, result) }
  claim if succeeds { keeps_other_bits(layout, wanted, latest, result) }

  var payload = copy latest
  for at, field in layout.fields {
    // Fields don't overlap, so a later write can't undo an earlier one.
    invariant has_wanted_values(layout.fields[..at], wanted, payload)

    text = wanted.get(field.name) else continue
    field.write(edit payload, accepted_value(field, text))
  }

  payload
}

fn accepted_value(field: Field, text: Str) -> Int {
  claim succeeds == accepts(field, text)
  claim if succeeds {
    field.format.denotes(text, result) and field.format.allows(result)
  }

  if field.role is :status { fail Refusal.read_only(field.name) }
  value = field.format.parse(text) else fail Refusal.not_allowed(field, text)
  if field.format.violation(value) is not none { fail Refusal.not_allowed(field, text) }
  value
}
