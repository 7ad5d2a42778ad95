// A slow and obvious appliance, which shares no code with the program. It writes its own
// descriptor, and keeps each report as a list of bits.
import codec

pub type Report = Int where 0 <= it <= 1
pub type Width = Int where 1 <= it <= 32
pub type Small = Int where 1 <= it <= 20
pub type Decimals = Int where 0 <= it <= 9

// The last two could be mistaken for part of a number.
pub table Unit | text: Str {
  unitless     | ""
  celsius      | "°C"
  percent      | "%"
  exponent     | "e3"
  negative     | "-5"
}

pub type Role = setting | status

// A range's bounds are given as distances from the ends of what its width can hold, so it fits.
pub type Step =
  | report(Report)
  | range(Width, is_signed: Bool, above_lowest: u8, below_highest: u8)
  | step(Small)
  | decimals(Decimals)
  | unit(Unit)
  | save
  | restore
  | padding(Small)
  | field(Role)

data Settings {
  report: Int = 0,
  width: Int = 3,
  minimum: Int = 0,
  maximum: Int = 5,
  step: Int = 1,
  decimals: Int = 0,
  unit: Text = "",
}

pub data Field { name: Text, role: Role, offset: Int, settings: Settings }

pub type Appliance {
  pub readonly fields: List<Field> = [],
  descriptor: Text = "10 21 03 41 05 b0 11 01 b0 10",  // Both reports exist, even if they're empty.
  stack: List<Settings> = [Settings {}],
  reports: List<List<Int>> = [[], []],
}

// The reports' bits are taken from `noise`.
pub fn build(steps: [Step], noise: u64) -> Appliance {
  var appliance = Appliance {}
  appliance.take_step(:field(:setting), noise)
  for step in steps {
    appliance.take_step(step, noise)
    appliance.take_step(:field(:setting), noise)  // This shows what the step did.
  }

  for report in 0..2 {
    appliance.grow(report, (-appliance.reports[report].size).floor_mod(8), noise)
  }

  appliance
}

fn Appliance.take_step(edit self, step: Step, noise: u64) {
  top = @stack.size - 1
  now = copy @stack[top]
  match step {
    :report(report) => {
      @stack[top].report = report
      @add_item(0x1, report)
    }
    :range(width, is_signed, above_lowest, below_highest) => {
      count = Int(2).pow(width)
      lowest = if is_signed { -count / 2 } else { 0 }
      minimum = lowest + above_lowest % (count / 2)
      maximum = lowest + count - 1 - below_highest % (count / 2)
      @stack[top] = Settings { ..now, width, minimum, maximum }
      for (tag, number) in [(0x2, width), (0x3, minimum), (0x4, maximum)] { @add_item(tag, number) }
    }
    :step(size) => {
      @stack[top].step = size
      @add_item(0x5, size)
    }
    :decimals(decimals) => {
      @stack[top].decimals = decimals
      @add_item(0x6, decimals)
    }
    :unit(unit) => {
      @stack[top].unit = unit.text
      @descriptor += " 7{unit.text.size} {codec.hex(unit.text)}"
    }
    :save => {
      @stack.push(now)
      @descriptor += " 80"
    }
    :restore => if top > 0 {
      @stack.truncate(top)
      @descriptor += " 90"
    }
    :padding(count) => {
      @grow(now.report, count, noise)
      @add_item(0xb, count)
    }
    :field(role) => {
      name = "f{@fields.size}"
      @fields.push(Field { name, role, offset: @reports[now.report].size, settings: now })
      @grow(now.report, now.width, noise)
      @descriptor += " a{name.size} {codec.hex(name)} " + if role is :status { "c0" } else { "d0" }
    }
  }
}

fn Appliance.add_item(edit self, tag: Int, number: Int) {
  @descriptor += " {tag.hex(1)}5 {codec.hex(u64.wrap(number).le_bytes()[..5])}"
}

fn Appliance.grow(edit self, report: Int, count: Int, noise: u64) {
  edit bits = @reports[report]
  for _ in 0..count { bits.push(Int((noise >> (bits.size % 61)) & 1)) }
}

pub fn Appliance.capture(self) -> Text {
  "descriptor {@descriptor} e0\nreport {hex(0, @reports[0])}\nreport {hex(1, @reports[1])}\n"
}

// What decode should print for the capture.
pub fn Appliance.status(self) -> Text {
  var text = ""
  for report, bits in @reports {
    text += "report {report}:"
    for field in @fields.filter(field => field.settings.report == report) {
      var value = 0
      for i in 0..field.settings.width {
        is_sign = field.settings.minimum < 0 and i == field.settings.width - 1
        value += bits[field.offset + i] * Int(2).pow(i) * (if is_sign { -1 } else { 1 })
      }

      text += " {field.name}={field.numeral(value)}{field.settings.unit}{field.remark(value)}"
    }

    text += "\n"
  }

  text
}

// What set should print, or none if it should refuse.
pub fn Appliance.command(self, field: Field, value: Int) -> Text? {
  if field.role is :status or field.remark(value) != "" { return none }
  var bits = copy @reports[field.settings.report]
  for i in 0..field.settings.width {
    bits[field.offset + i] = value.floor_div(Int(2).pow(i)).floor_mod(2)
  }

  hex(field.settings.report, bits) + "\n"
}

// Values at and around each end of the range.
pub fn Field.edge_values(self) -> List<Int> {
  Settings { minimum, maximum, step, .. } = @settings
  [minimum - step, minimum, minimum + 1, minimum + step, maximum, maximum + 1]
}

// Puts the point into a value's digits.
pub fn Field.numeral(self, value: Int) -> Text {
  var digits = value.abs().zero_pad(@settings.decimals + 1)
  if @settings.decimals > 0 { digits.insert(digits.size - @settings.decimals, ".") }
  if value < 0 { "-" + digits } else { digits }
}

// Ways to type one value.
pub fn Field.spellings(self, value: Int) -> List<Text> {
  plain = @numeral(value)
  padded = (if value < 0 { "" } else { "+0" }) + plain + if plain.has('.') { "00" } else { ".00" }
  [plain, plain + @settings.unit, padded + @settings.unit]
}

// A numeral that's a little beyond the value, by one more decimal than the field has.
pub fn Field.too_fine(self, value: Int) -> Text {
  @numeral(value) + if @settings.decimals > 0 { "1" } else { ".1" }
}

fn Field.remark(self, value: Int) -> Str {
  Settings { minimum, maximum, step, .. } = @settings
  if not (minimum <= value <= maximum) { return " (out of range)" }
  if value.floor_mod(step) == minimum.floor_mod(step) { "" } else { " (off step)" }
}

fn hex(report: Int, bits: [Int]) -> Text {
  var text = report.hex(2)
  for byte in bits.chunks(8) {
    var number = 0
    for i, bit in byte { number += bit * Int(2).pow(i) }
    text += " " + number.hex(2)
  }

  text
}
