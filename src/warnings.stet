// The warnings that `set` gives when a command keeps a value that the model doesn't take.
import ./changes { Command }
import ./descriptor { Model, fields_in }
import ./display
import ./layouts { Field, Layout }
import ./session

const opening = "{display.message_prefix}warning: a command keeps "

// Returns the text for standard error, which is empty if there's nothing to warn of.
pub fn compose(model: Model, commands: [Command]) -> Text {
  proved require every command in commands {
    session.is_payload_of(model, command.report, command.payload)
  }

  claim result == due(model, commands)

  var text = ""
  for command in commands {
    text.add(compose_for_payload(model[command.report], command.payload))
  }

  text
}

// Returns a line for each setting that has such a value in this payload.
fn compose_for_payload(layout: Layout, payload: [u8]) -> Text {
  require payload.size == layout.byte_count()

  claim result == due_for_payload(layout.fields, payload)

  var text = ""
  for at, field in layout.fields {
    invariant text == due_for_payload(layout.fields[..at], payload)

    value = field.read(payload)
    if field.role is :setting and field.format.violation(value) is not none {
      text.add(opening)
      display.add_field(edit text, field, value)
      text.add("\n")
    }
  }

  text
}

// The warnings that have to be given before these commands are printed.
pub spec fn due(model: Model, commands: [Command]) -> [u8] {
  commands.flat_map(command => due_for_payload(fields_in(model, command.report), command.payload))
}

spec fn due_for_payload(fields: [Field], payload: [u8]) -> [u8] {
  fields.flat_map(field => due_for_value(field, field.value_in(payload)))
}

spec fn due_for_value(field: Field, value: Int) -> [u8] {
  if field.role is :status or field.format.allows(value) { return [] }
  "appliance: warning: a command keeps " + display.field_text(field, value) + "\n"
}
