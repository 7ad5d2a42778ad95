// A slow and obvious appliance, which shares no code with the program. It writes its own
// descriptor, and keeps each report as a list of bits.
import codec
import server/scenarios { CommandResult }

pub table Report | number: Int {
  lowest         | 0
  low            | 1
  highest        | 255
}

pub type Width = Int where 1 <= it <= 32
pub type Small = Int where 1 <= it <= 20
pub type Decimals = Int where 0 <= it <= 9

// The last four could be mistaken for part of a number. `text` is what's shown and typed.
pub table Unit | declared: Str | text: Str {
  unitless     | ""            | ""
  celsius      | "°C"          | "°C"
  percent      | "%"           | "%"
  exponent     | "e3"          | "e3"
  negative     | "-5"          | "-5"
  per_minute   | "1/min"       | "/min"
  elevenths    | "1/11"        | "/11"
}

// The last four are also a field's name, a unit and the words for a step.
pub table Label | text: Str {
  lower         | "on"
  upper         | "On"
  longer        | "on-2"
  other         | "very_low"
  name          | "f0"
  unit          | "e3"
  up            | "up"
  down          | "down"
}

pub type Role = setting | status

// A piece of a descriptor, which may take several items.
// A range's bounds are given as distances from the ends of what its width can hold, so it fits.
// A choice's number is given in steps above the minimum.
pub type Piece =
  | report(Report)
  | range(Width, is_signed: Bool, above_lowest: u8, below_highest: u8)
  | step(Small)
  | decimals(Decimals)
  | unit(Unit)
  | choices(List<(Label, u32)>)
  | no_choices
  | save
  | restore
  | padding(Small)
  | field(Role)

// How a report arrives. A `repeat` is the line before it once more.
pub type Arrival = good(Report, noise: u64) | repeat | damaged(Report, Damage)
pub type Damage = lost_digit | not_hex | empty | unknown_number | too_short | too_long

// A setting to ask for: which one, and which of its choices or how many steps above its minimum.
pub data Request { setting: u8, steps: u32, spelling: u8 }

data Settings {
  report: Report = :lowest,
  width: Int = 3,
  minimum: Int = 0,
  maximum: Int = 5,
  step: Int = 1,
  decimals: Int = 0,
  unit: Text = "",
  choices: Map<Int, Text> = Map(),
}

fn Settings.value_at(self, steps: Int) -> Int {
  @minimum + @step * (steps % ((@maximum - @minimum) / @step + 1))
}

pub data Field { name: Text, role: Role, offset: Int, settings: Settings }

// Report 1 comes first, and exists even if it's empty. Report 255 exists only if it's used.
pub type Appliance {
  pub readonly fields: List<Field> = [],
  descriptor: Text = "11 01 b0 10 21 03 41 05",
  stack: List<Settings> = [Settings {}],
  bit_counts: Map<Report, Int> = Map.of_pairs([(Report.low, 0)]),
  sent: List<Sent> = [],
}

// A line of the capture. It has no `bits` if it's damaged.
data Sent { hex: Text, report: Report, bits: List<Int>? }

pub fn build(pieces: [Piece]) -> Appliance {
  var appliance = Appliance {}
  appliance.add_piece(:field(:setting))
  for piece in pieces {
    appliance.add_piece(piece)
    appliance.add_piece(:field(:setting))  // This shows what the piece did.
  }

  appliance
}

fn Appliance.add_piece(edit self, piece: Piece) {
  top = @stack.size - 1
  now = copy @stack[top]
  match piece {
    :report(report) => {
      @stack[top].report = report
      @add_item(0x1, report.number)
    }
    :range(width, is_signed, above_lowest, below_highest) => {
      count = Int(2).pow(width)
      lowest = if is_signed { -count / 2 } else { 0 }
      minimum = lowest + above_lowest % (count / 2)
      maximum = lowest + count - 1 - below_highest % (count / 2)
      @stack[top] = Settings { ..now, width, minimum, maximum }
      for (tag, number) in [(0x2, width), (0x3, minimum), (0x4, maximum)] { @add_item(tag, number) }
    }
    :step(size) => {
      @stack[top].step = size
      @add_item(0x5, size)
    }
    :decimals(decimals) => {
      @stack[top].decimals = decimals
      @add_item(0x6, decimals)
    }
    :unit(unit) => {
      @stack[top].unit = unit.text
      @descriptor += " 7{unit.declared.size} {codec.hex(unit.declared)}"
    }
    :choices(choices) => for (label, steps) in choices {
      number = now.value_at(steps)
      edit list = @stack[top].choices
      if list.has(number) or list.values().has(label.text) { continue }
      list[number] = label.text
      @descriptor += " f{(6 + label.text.size).hex(1)} 05 {number_hex(number)} {codec.hex(label.text)}"
    }
    :no_choices => {
      @stack[top].choices.clear()
      @descriptor += " f0"
    }
    :save => {
      @stack.push(now)
      @descriptor += " 80"
    }
    :restore => if top > 0 {
      @stack.truncate(top)
      @descriptor += " 90"
    }
    :padding(count) => {
      @bit_counts.get_or_insert(now.report, 0) += count
      @add_item(0xb, count)
    }
    :field(_) if now.choices.keys().any(number => now.remark(number) != "") => {
      @add_piece(:no_choices)  // They no longer fit the range or the step.
      @add_piece(piece)
    }
    :field(role) => {
      name = "f{@fields.size}"
      edit bit_count = @bit_counts.get_or_insert(now.report, 0)
      @fields.push(Field { name, role, offset: bit_count, settings: now })
      bit_count += now.width
      @descriptor += " a{name.size} {codec.hex(name)} " + if role is :status { "c0" } else { "d0" }
    }
  }
}

fn Appliance.add_item(edit self, tag: Int, number: Int) {
  @descriptor += " {tag.hex(1)}5 {number_hex(number)}"
}

fn number_hex(number: Int) -> Text { codec.hex(u64.wrap(number).le_bytes()[..5]) }

pub fn Appliance.send(edit self, arrival: Arrival) {
  match arrival {
    :good(report, noise) => {
      bits = @payload(report, noise)
      is_known = @bit_counts.has(report)
      @sent.push(Sent { hex: hex(report, bits), report, bits: if is_known { bits } else { none } })
    }
    :repeat => if @sent.last() is some(last) { @sent.push(last) }
    :damaged(report, damage) => {
      whole = hex(report, @payload(report, 0))
      text = match damage {
        :lost_digit => whole[..whole.size - 1]
        :not_hex => whole[..whole.size - 1] + "g"
        :empty => ""
        :unknown_number => "02" + whole[2..]
        :too_short => whole[..whole.size - 2]
        :too_long => whole + " 00"
      }

      @sent.push(Sent { hex: text, report, bits: none })
    }
  }
}

pub fn Appliance.send_every_report(edit self, noise: u64) {
  for report in @bit_counts.keys() { @send(:good(report, noise)) }
}

// Sends the field's latest report again, with the low bits of this value in the field.
pub fn Appliance.send_value(edit self, field: Field, value: Int) {
  report = field.settings.report
  var bits = @latest_bits(report) else panic("there's no report to send again")
  field.write(edit bits, value)
  @sent.push(Sent { hex: hex(report, bits), report, bits })
}

fn Appliance.latest_bits(self, report: Report) -> List<Int>? {
  last = try @sent.last_where(sent => sent.report == report or sent.bits is none)
  last.bits
}

// The bits are taken from `noise`.
fn Appliance.payload(self, report: Report, noise: u64) -> List<Int> {
  size = (@bit_counts.get(report) else 0).round_up(8)
  List.filled_by(size, at => Int((noise >> (at % 61)) & 1))
}

pub fn Appliance.capture(self) -> Text {
  "descriptor {@descriptor} e0\n" + @sent.map(sent => "report {sent.hex}\n").join("")
}

// The numbers of the capture's lines that are damaged.
pub fn Appliance.damaged_lines(self) -> List<Int> {
  var numbers = List<Int>()
  for at, sent in @sent {
    if sent.bits is none { numbers.push(at + 2) }
  }

  numbers
}

// What decode should print for the capture.
pub fn Appliance.status(self) -> Text {
  var text = ""
  for sent in @sent {
    bits = sent.bits else continue
    text += "report {sent.report.number}:"
    for field in @fields.filter(field => field.settings.report == sent.report) {
      text += " {field.shown(bits)}"
    }

    text += "\n"
  }

  text
}

// The commands that set should print and its warnings about them, or none if it should refuse.
pub fn Appliance.commands(self, wanted: [(Field, Int)]) -> CommandResult? {
  var stdout = "", stderr = ""
  for report in @bit_counts.keys() {
    changes = wanted.filter(((field, _)) => field.settings.report == report)
    if changes.is_empty() { continue }
    var bits = try @latest_bits(report)
    for (field, value) in changes {
      if field.role is :status or field.settings.remark(value) != "" { return none }
      field.write(edit bits, value)
    }

    stdout += hex(report, bits) + "\n"
    for field in @fields.filter(field => field.settings.report == report) {
      if field.role is :setting and field.settings.remark(field.read(bits)) != "" {
        stderr += "appliance: warning: a command keeps {field.shown(bits)}\n"
      }
    }
  }

  CommandResult { stdout, stderr }
}

// The same, for one field that's given a word in place of a number.
pub fn Appliance.commands_for_word(self, field: Field, word: Label) -> CommandResult? {
  @commands([(field, try @value_for(field, word))])
}

// The value that a word stands for, as one of the field's labels or else as a step.
fn Appliance.value_for(self, field: Field, word: Label) -> Int? {
  if field.number_of(word) is some(number) { return number }
  if [Label.up, :down].any(label => field.number_of(label) is not none) { return none }
  present = field.read(try @latest_bits(field.settings.report))
  numbers = field.settings.choices.keys().sorted()
  match word {
    :up if numbers.is_empty() => present + field.settings.step
    :down if numbers.is_empty() => present - field.settings.step
    :up => numbers.first_where(number => number > present)
    :down => numbers.last_where(number => number < present)
    else => none
  }
}

// Turns requests into different settings with values that they allow, and the arguments for those.
pub fn Appliance.choose(self, requests: [Request]) -> (List<(Field, Int)>, Text) {
  var left = @fields.filter(field => field.role is :setting)
  var wanted = List<(Field, Int)>(), arguments = ""
  for request in requests.first_items(left.size) {
    field = left.remove(request.setting % left.size)
    numbers = field.settings.choices.keys()
    value = if numbers.is_empty() {
      field.settings.value_at(request.steps)
    } else {
      numbers[request.steps % numbers.size]
    }

    spellings = field.spellings(value)
    arguments += " {field.name}={spellings[request.spelling % spellings.size]}"
    wanted.push((field, value))
  }

  (wanted, arguments)
}

fn Field.read(self, bits: [Int]) -> Int {
  var value = 0
  for i in 0..@settings.width {
    is_sign = @settings.minimum < 0 and i == @settings.width - 1
    value += bits[@offset + i] * Int(2).pow(i) * (if is_sign { -1 } else { 1 })
  }

  value
}

fn Field.shown(self, bits: [Int]) -> Text {
  value = @read(bits)
  number = "{@numeral(value)}{@settings.unit}{@settings.remark(value)}"
  "{@name}={@settings.choices.get(value) else number}"
}

fn Field.write(self, edit bits: [Int], value: Int) {
  for i in 0..@settings.width {
    bits[@offset + i] = value.floor_div(Int(2).pow(i)).floor_mod(2)
  }
}

// Values at and around each end of the range, and each choice.
pub fn Field.edge_values(self) -> List<Int> {
  Settings { minimum, maximum, step, .. } = @settings
  [minimum - step, minimum, minimum + 1, minimum + step, maximum, maximum + 1]
    + @settings.choices.keys()
}

// How layout should list the field's choices, or none if it has none.
pub fn Field.choices_text(self) -> Text? {
  Settings { choices, unit, .. } = @settings
  if choices.is_empty() { return none }
  choices.keys().sorted().map(number => "{choices[number]}={@numeral(number)}{unit}").join(", ")
}

fn Field.number_of(self, label: Label) -> Int? {
  for number, text in @settings.choices {
    if text == label.text { return number }
  }

  none
}

// Puts the point into a value's digits.
pub fn Field.numeral(self, value: Int) -> Text {
  var digits = value.abs().zero_pad(@settings.decimals + 1)
  if @settings.decimals > 0 { digits.insert(digits.size - @settings.decimals, ".") }
  if value < 0 { "-" + digits } else { digits }
}

// Ways to type one value.
pub fn Field.spellings(self, value: Int) -> List<Text> {
  plain = @numeral(value)
  padded = (if value < 0 { "" } else { "+0" }) + plain + if plain.has('.') { "00" } else { ".00" }
  var texts: List<Text> = [plain, plain + @settings.unit, padded + @settings.unit]
  if @settings.choices.get(value) is some(label) { texts.insert(0, label) }
  texts
}

// A numeral that's a little beyond the value, by one more decimal than the field has.
pub fn Field.too_fine(self, value: Int) -> Text {
  @numeral(value) + if @settings.decimals > 0 { "1" } else { ".1" }
}

fn Settings.remark(self, value: Int) -> Str {
  Settings { minimum, maximum, step, .. } = self
  if not (minimum <= value <= maximum) { return " (out of range)" }
  if value.floor_mod(step) != minimum.floor_mod(step) { return " (off step)" }
  if @choices.is_empty() or @choices.has(value) { "" } else { " (not a choice)" }
}

fn hex(report: Report, bits: [Int]) -> Text {
  var text = report.number.hex(2)
  for byte in bits.chunks(8) {
    var number = 0
    for i, bit in byte { number += bit * Int(2).pow(i) }
    text += " " + number.hex(2)
  }

  text
}
