// What's known about a connected appliance: its model, and the latest of each of its reports.
import ./descriptor { Model, has_unique_names }

pub type Damage =
  | not_hex
  | empty
  | unknown_report(u8)
  | wrong_size(report: u8, expected: Size, found: Size)

pub Damage is Shown {
  fn text(self) -> Text {
    match self {
      :not_hex => "expected bytes in hex"
      :empty => "the report is empty"
      :unknown_report(report) => "the descriptor has no report {report}"
      :wrong_size(report, expected, found) =>
        "report {report} has {expected.with_noun("byte")} after its number, but this has {found}"
    }
  }
}

pub type Session { pub readonly model: Model, pub readonly latest: Map<u8, List<u8>> = Map() }
  claim has_unique_names(@model)  // So a name that's given to `set` means one field.
  claim every report, payload in @latest { fits(@model, report, payload) }

spec fn fits(model: Model, report: u8, payload: [u8]) -> Bool {
  model.get(report) is some(layout) and payload.size == layout.byte_count()
}

pub fn Session.new(take model: Model) -> Session {
  proved require has_unique_names(model)

  Session { model }
}

// Takes in a report, which is none if it couldn't be read, and returns its number.
pub fn Session.receive(edit self, message: [u8]?) -> u8 {
  claim succeeds
    == (message is some(bytes) and bytes.size > 0 and fits(@model, bytes[0], bytes[1..]))
  claim identical(@model, old @model)

  // A good report replaces the one with its number, and no other.
  claim if succeeds {
    message is some(bytes) and result == bytes[0] and @latest.get(result) == bytes[1..]
  }

  claim if succeeds {
    every other: u8 {
      other == result or @latest.get(other) == (old @latest).get(other)
    }
  }

  // A damaged one may have been a newer copy of any report, since its number can't be trusted.
  claim if fails { @latest.is_empty() }

  (report, payload) = split_report(@model, message) catch damage {
    @latest.clear()
    fail damage
  }

  @latest[report] = payload
  report
}

fn split_report(model: Model, message: [u8]?) -> (u8, [u8]) {
  bytes = message else fail Damage.not_hex
  report = bytes.first() else fail Damage.empty
  layout = model.get(report) else fail Damage.unknown_report(report)
  payload = bytes[1..]
  if payload.size != layout.byte_count() {
    fail Damage.wrong_size(report, layout.byte_count(), payload.size)
  }

  (report, payload)
}
