// What's known about a connected appliance: its model, and the latest of each of its reports.
import ./descriptor { Model, has_unique_names }

pub type Damage =
  | not_hex
  | empty
  | unknown_report(u8)
  | wrong_size(report: u8, expected: Size, found: Size)

pub Damage is Shown {
  fn text(self) -> Text {
    match self {
      :not_hex => "expected bytes in hex"
      :empty => "the report is empty"
      :unknown_report(report) => "the descriptor has no report {report}"
      :wrong_size(report, expected, found) =>
        "report {report} has {expected.with_noun("byte")} after its number, but this has {found}"
    }
  }
}

// `received` has every raw report so far, in order. A raw report is the bytes of its number and its
// payload, or none if they couldn't be read.
pub type Session {
  pub readonly model: Model,
  pub readonly latest: Map<u8, List<u8>> = Map(),
  pub readonly received: ProofOnly<List<List<u8>?>> = proof_only([]),
}
  claim has_unique_names(@model)  // So a name that's given to `set` means one field.
  claim every report, payload in @latest { is_payload_of(@model, report, payload) }
  claim every report: u8 { @latest.get(report) == current(@model, @received, report) }

// The payload of the last report with this number, unless there's a damaged one after it.
pub spec fn current(model: Model, raw_reports: [List<u8>?], report: u8) -> List<u8>? {
  last = try raw_reports.last()
  bytes = try last
  if not is_good(model, bytes) { return none }
  if bytes[0] == report {
    bytes[1..]
  } else {
    current(model, raw_reports[..raw_reports.size - 1], report)
  }
}

// A current payload is never stale: everything after it is a good copy of another report.
pub proof fn current_is_never_stale(model: Model, raw_reports: [List<u8>?], report: u8) {
  claim if current(model, raw_reports, report) is some(payload) {
    any at in 0..raw_reports.size {
      raw_reports[at] == [report] + payload and every later in at + 1..raw_reports.size {
        raw_reports[later] is some(bytes) and is_good(model, bytes) and bytes[0] != report
      }
    }
  }
}

pub spec fn are_all_good(model: Model, raw_reports: [List<u8>?]) -> Bool {
  every raw_report in raw_reports { raw_report is some(bytes) and is_good(model, bytes) }
}

pub spec fn is_good(model: Model, bytes: [u8]) -> Bool {
  bytes.size > 0 and is_payload_of(model, bytes[0], bytes[1..])
}

pub spec fn is_payload_of(model: Model, report: u8, payload: [u8]) -> Bool {
  model.get(report) is some(layout) and payload.size == layout.byte_count()
}

pub fn Session.new(take model: Model) -> Session {
  proved require has_unique_names(model)

  Session { model }
}

// Takes in a raw report, and returns its number.
pub fn Session.receive(edit self, raw_report: [u8]?) -> u8 {
  claim succeeds == (raw_report is some(bytes) and is_good(@model, bytes))
  claim @received == old @received + [raw_report]
  claim identical(@model, old @model)

  // A good report replaces the one with its number, and no other.
  claim if succeeds {
    raw_report is some(bytes) and result == bytes[0] and @latest.get(result) == bytes[1..]
  }

  claim if succeeds {
    every other: u8 {
      other == result or @latest.get(other) == (old @latest).get(other)
    }
  }

  // A damaged one may have been a newer copy of any report, since its number can't be trusted.
  claim if fails { @latest.is_empty() }

  @received = proof_only(@received + [raw_report])
  (report, payload) = split_report(@model, raw_report) catch damage {
    @latest.clear()
    fail damage
  }

  @latest[report] = payload
  report
}

fn split_report(model: Model, raw_report: [u8]?) -> (u8, [u8]) {
  bytes = raw_report else fail Damage.not_hex
  report = bytes.first() else fail Damage.empty
  layout = model.get(report) else fail Damage.unknown_report(report)
  payload = bytes[1..]
  if payload.size != layout.byte_count() {
    fail Damage.wrong_size(report, layout.byte_count(), payload.size)
  }

  (report, payload)
}
