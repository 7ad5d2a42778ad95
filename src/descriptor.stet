// Works out the layout of each report from a descriptor's items.
import cursor
import ./bits { Width }
import ./choices { Choices }
import ./formats { Format, Step, Value }
import ./items { BadItem, Item, Shared }
import ./layouts { Field, Layout, Role }
import ./numerals { Decimals }
import ./units { Unit }

// A model's layouts by report number, in the order that the descriptor first uses them.
pub type Model = Map<u8, Layout>

pub spec fn has_field(model: Model, name: Str) -> Bool {
  any _, layout in model { layout.fields.any(field => field.name == name) }
}

// Whether no two fields have the same name, in one report or in different ones.
pub spec fn has_unique_names(model: Model) -> Bool {
  every report, layout in model {
    every other_report, other in model {
      every at, field in layout.fields {
        every other_at, other_field in other.fields {
          if field.name == other_field.name { report == other_report and at == other_at }
        }
      }
    }
  }
}

// The offset is where the item at fault begins.
pub data BadDescriptor { offset: Size, reason: Text }

BadDescriptor is Shown {
  fn text(self) -> Text { "descriptor byte {@offset}: {@reason}" }
}

table BadDeclaration | message: Str {
  no_report          | "no report number has been set"
  no_width           | "no width has been set"
  no_maximum         | "no maximum has been set"
  empty_range        | "the minimum is above the maximum"
  too_narrow         | "the range doesn't fit the width"
  no_name            | "the field has no name"
  unused_name        | "the name before this item has no field"
  repeated_name      | "another field has the same name"
  nothing_saved      | "there are no saved settings to restore"
  repeated_number    | "another choice has the same number"
  repeated_label     | "another choice has the same label"
  unfit_choice       | "one of the field's choices is out of range or off step"
}

// The settings that declarations share.
data Settings {
  report: u8? = none,
  width: Width? = none,
  minimum: Value = 0,
  maximum: Value? = none,
  step: Step = 1,
  decimals: Decimals = 0,
  unit: Unit = "",
  choices: Choices = Choices.new(),
}

// The name is kept outside the settings, so that a restore can't bring a used one back.
type Builder {
  settings: Settings = Settings {},
  saved: List<Settings> = [],
  name: Text? = none,
  used_names: Set<Text> = Set(),
  model: Model = Map(),
}
  claim has_unique_names(@model)
  claim every name: Text { @used_names.has(name) == has_field(@model, name) }

pub fn parse(bytes: [u8]) -> Model {
  claim if succeeds { has_unique_names(result) }

  // Each item is applied once, as it's read, and no fault is passed over.
  claim before Builder.apply(_, item) { last items.read returned item }
  claim if succeeds {
    Builder.apply.calls.size == items.read.calls.size
      and Builder.apply never failed
      and items.read never failed
  }

  // Each item is read from where the last one stopped, and applied to just what that one left.
  claim before items.read(input) {
    (items.read never called and input.rest == bytes)
      or (last items.read(previous) returned _ and input.rest == previous.rest)
  }

  claim before Builder.apply(builder, _) {
    (Builder.apply never called and builder.is_untouched())
      or (last Builder.apply(previous, item) returned _
        and item is not :end
        and identical(builder, previous))
  }

  // The result is the model as the end item left it, and no bytes follow that item.
  claim if succeeds {
    last Builder.apply(builder, item) returned _
      and item is :end
      and identical(result, builder.model)
      and last items.read(input) returned _
      and input.rest.is_empty()
  }

  var input = cursor.new(bytes), builder = Builder {}
  loop {
    offset = input.position()
    item = items.read(edit input) catch e { fail BadDescriptor { offset, reason: e.message } }
    builder.apply(item) catch e { fail BadDescriptor { offset, reason: e.message } }
    if item is :end { break }
  }

  if not input.is_at_end() {
    fail BadDescriptor { offset: input.position(), reason: "there's more after the end item" }
  }

  builder.model
}

fn Builder.apply(edit self, item: Item) {
  claim succeeds == (old self).accepts(item)

  // Shared settings last until they're changed or restored.
  claim if succeeds {
    match item {
      :set(change) => @settings == (old @settings).after(change) and @saved == old @saved
      :save => @settings == old @settings and @saved == old @saved + [@settings]
      :restore => old @saved == @saved + [@settings]
      else => @settings == old @settings and @saved == old @saved
    }
  }

  // A name waits for the next field, which uses it up.
  claim if succeeds {
    match item {
      :name(name) => old @name is none and @name == name
      :field(_) => old @name is not none and @name is none
      else => @name == old @name
    }
  }

  // A field or padding goes at the end of the current report. No other item changes the model.
  claim if succeeds {
    match item {
      :field(role) => adds_field(old @model, @model, @settings, old @name, role)
      :padding(bit_count) => adds_padding(old @model, @model, @settings, bit_count)
      else => identical(@model, old @model)
    }
  }

  match item {
    :set(:choice(choice)) if @settings.choices.label_of(choice.number) is not none =>
      fail BadDeclaration.repeated_number
    :set(:choice(choice)) if @settings.choices.number_of(choice.label) is not none =>
      fail BadDeclaration.repeated_label
    :set(change) => @settings = @settings.after(change)
    :save => @saved.push(@settings)
    :restore => @settings = @saved.pop() else fail BadDeclaration.nothing_saved
    :field(role) => @declare(role)
    :name(_) | :padding(_) | :end if @name is not none => fail BadDeclaration.unused_name
    :name(name) => @name = name
    :padding(bit_count) => {
      report = @settings.report else fail BadDeclaration.no_report
      @model.get_or_insert(report, Layout.new()).add_padding(bit_count)
    }
    :end => {}
  }
}

fn Builder.declare(edit self, role: Role) {
  claim if succeeds { adds_field(old @model, @model, @settings, old @name, role) }

  name = @name.take() else fail BadDeclaration.no_name
  report = @settings.report else fail BadDeclaration.no_report
  format = @settings.format()
  if @used_names.has(name) { fail BadDeclaration.repeated_name }
  @model.get_or_insert(report, Layout.new()).add_field(name, role, format)
  @used_names.add(name)
}

// Whether nothing has been declared or saved, and the settings have README.md's first values.
spec fn Builder.is_untouched(self) -> Bool {
  @model.is_empty()
    and @saved.is_empty()
    and @name is none
    and @settings is Settings {
      report: none,
      width: none,
      minimum: 0,
      maximum: none,
      step: 1,
      decimals: 0,
      unit: "",
      choices: list,
    }
    and list.items().is_empty()
}

// Whether this item may come next in a descriptor.
spec fn Builder.accepts(self, item: Item) -> Bool {
  match item {
    :set(:choice(choice)) => @settings.choices.can_add(choice)
    :set(_) | :save => true
    :restore => @saved.size > 0
    :name(_) | :end => @name is none
    :padding(_) => @name is none and @settings.report is not none
    :field(_) => @name is some(name)
      and not has_field(@model, name)
      and @settings.report is not none
      and @settings.width is some(width)
      and @settings.maximum is some(maximum)
      and @settings.minimum <= maximum
      and formats.range_fits_width(width, @settings.minimum, maximum)
      and @settings.choices.are_all_on_step(@settings.minimum, maximum, @settings.step)
  }
}

// Whether the current report has one more field, right after all that it had, with this name and
// these settings.
spec fn adds_field(
  before: Model,
  after: Model,
  settings: Settings,
  name: Text?,
  role: Role,
) -> Bool {
  settings.report is some(report)
    and changes_only(before, after, report)
    and fields_in(after, report).last() is some(field)
    and fields_in(after, report) == fields_in(before, report) + [field]
    and field.name == name
    and field.role == role
    and settings.describe(field.format)
    and field.offset == bits_in(before, report)
    and bits_in(after, report) == bits_in(before, report) + field.format.width
}

// Whether the current report is this much longer, and has the same fields.
spec fn adds_padding(before: Model, after: Model, settings: Settings, bit_count: Int) -> Bool {
  settings.report is some(report)
    and changes_only(before, after, report)
    and fields_in(after, report) == fields_in(before, report)
    and bits_in(after, report) == bits_in(before, report) + bit_count
}

// Whether every other report is as it was, and this one comes last if it's new.
spec fn changes_only(before: Model, after: Model, report: u8) -> Bool {
  after.keys() == (if before.has(report) { before.keys() } else { before.keys() + [report] })
    and every other: u8 { other == report or after.get(other) == before.get(other) }
}

pub spec fn fields_in(model: Model, report: u8) -> [Field] {
  if model.get(report) is some(layout) { layout.fields } else { [] }
}

spec fn bits_in(model: Model, report: u8) -> Int {
  if model.get(report) is some(layout) { layout.bit_count } else { 0 }
}

fn Settings.after(self, change: Shared) -> Settings {
  proved require if change is :choice(choice) { @choices.can_add(choice) }

  // An item changes its own setting, and no other.
  claim result.report == if change is :report(report) { some(report) } else { @report }
  claim result.width == if change is :width(width) { some(width) } else { @width }
  claim result.minimum == if change is :minimum(minimum) { minimum } else { @minimum }
  claim result.maximum == if change is :maximum(maximum) { some(maximum) } else { @maximum }
  claim result.step == if change is :step(step) { step } else { @step }
  claim result.decimals == if change is :decimals(decimals) { decimals } else { @decimals }
  claim result.unit == if change is :unit(unit) { unit } else { @unit }
  claim match change {
    :choice(choice) => is_permutation(result.choices.items(), @choices.items() + [choice])
    :no_choices => result.choices.items().is_empty()
    else => result.choices == @choices
  }

  match change {
    :report(report) => Settings { ..self, report }
    :width(width) => Settings { ..self, width }
    :minimum(minimum) => Settings { ..self, minimum }
    :maximum(maximum) => Settings { ..self, maximum }
    :step(step) => Settings { ..self, step }
    :decimals(decimals) => Settings { ..self, decimals }
    :unit(unit) => Settings { ..self, unit }
    :choice(choice) => Settings { ..self, choices: @choices.with_choice(choice) }
    :no_choices => Settings { ..self, choices: Choices.new() }
  }
}

// The settings only have to agree with each other when a field uses them.
fn Settings.format(self) -> Format {
  width = @width else fail BadDeclaration.no_width
  maximum = @maximum else fail BadDeclaration.no_maximum
  if @minimum > maximum { fail BadDeclaration.empty_range }
  if not formats.range_fits_width(width, @minimum, maximum) { fail BadDeclaration.too_narrow }
  if not @choices.are_all_on_step(@minimum, maximum, @step) { fail BadDeclaration.unfit_choice }
  Format {
    width,
    minimum: @minimum,
    maximum,
    step: @step,
    decimals: @decimals,
    unit: @unit,
    choices: @choices,
  }
}

spec fn Settings.describe(self, format: Format) -> Bool {
  @width == format.width
    and @minimum == format.minimum
    and @maximum == format.maximum
    and @step == format.step
    and @decimals == format.decimals
    and @unit == format.unit
    and @choices == format.choices
}
