// A recipe says what a type of sensor measures, and how its readings are judged.
import error { Sentence }
import json { Json }
import ./checks { Check, Season }
import ./formulas { Formula }
import ./names { SeriesName }
import ./samples { Value }

pub type Unit = Text where it.size <= 64
pub type Checks = List<Check> where it.size <= 16

// `fill` is the number that the instrument sends when it has no measurement.
pub data Channel { name: SeriesName, unit: Unit, fill: Value? = none, checks: Checks = [] }

pub type Channels = List<Channel> where 1 <= it.size <= 64

pub type FormulaText = Text where it.size <= 1_000

// Its formula may use the channels and the derived values before it, so none depends on itself.
pub data Derived { name: SeriesName, unit: Unit, formula: FormulaText, checks: Checks = [] }

pub type DerivedValues = List<Derived> where it.size <= 32

pub data Recipe { channels: Channels, derived: DerivedValues = [] }
pub Recipe is Json

// What's wrong with a recipe, and the path to it in the recipe's JSON.
pub data Mistake { field: Text, reason: Sentence }

pub fn Recipe.has_channel(self, name: Str) -> Bool {
  @channels.any(channel => channel.name == name)
}

pub fn Recipe.has_derived(self, name: Str) -> Bool { @derived.any(derived => derived.name == name) }

pub fn Recipe.has_series(self, name: Str) -> Bool { @has_channel(name) or @has_derived(name) }

// Fails with the first mistake that the fields' types can't rule out.
pub fn Recipe.validate(self) {
  claim if succeeds {
    every derived in @derived { @formula_of(derived.name) is not none }
  }

  var defined = Set<Text>()
  for at, channel in @channels {
    invariant every name: Text {
      defined.has(name) == any i in 0..at { @channels[i].name == name }
    }

    define(edit defined, channel.name, "channels[{at}].name")
    validate_checks(channel.checks, "channels[{at}].checks")
  }

  for at, derived in @derived {
    invariant every name: Text {
      defined.has(name) == (@position_of(name) is some(i) and i < @channels.size + at)
    }

    invariant every i in 0..at { @formula_of(@derived[i].name) is not none }

    validate_formula(derived.formula, defined, "derived[{at}].formula")
    define(edit defined, derived.name, "derived[{at}].name")
    validate_checks(derived.checks, "derived[{at}].checks")
  }
}

fn define(edit defined: Set<Text>, name: Str, field: Str) {
  if defined.has(name) { fail Mistake { field, reason: "is used twice" } }
  defined.add(name)
}

fn validate_formula(text: Str, defined: Set<Text>, field: Str) {
  formula = formulas.parse(text) catch e {
    fail Mistake { field, reason: error.any_text("isn't a formula: {e}") }
  }

  if formula.inputs.is_empty() {
    fail Mistake { field, reason: "must use a channel or a derived value" }
  }

  if not formula.inputs.all(input => defined.has(input)) {
    fail Mistake { field, reason: "may only use channels and the derived values before it" }
  }
}

fn validate_checks(all: [Check], path: Str) {
  for at, check in all {
    if all[..at].any(other => other.name == check.name) {
      fail Mistake { field: "{path}[{at}].name", reason: "is used twice" }
    }

    if check.rule is :range(range) { validate_seasons(range.seasons, "{path}[{at}].rule.seasons") }
  }
}

fn validate_seasons(seasons: [Season], path: Str) {
  for at, season in seasons {
    if season.max < season.min {
      fail Mistake { field: "{path}[{at}].max", reason: "is below min" }
    }

    if seasons[..at].any(other => other.months.any(month => season.months.has(month))) {
      fail Mistake { field: "{path}[{at}].months", reason: "overlap another season's" }
    }
  }
}

// Fails unless this can be a later version of `earlier`. Dropping a channel would strand its raw
// readings, and another unit would change what they say. A channel with a derived value's old name
// would inherit rulings that weren't about it.
pub fn Recipe.validate_after(self, earlier: Recipe) {
  claim succeeds == @keeps_meaning_of(earlier)

  for was in earlier.channels {
    if not @channels.any(channel => channel.name == was.name and channel.unit == was.unit) {
      fail Mistake { field: "channels", reason: "must keep each earlier channel, with its unit" }
    }
  }

  if earlier.derived.any(was => @has_channel(was.name)) {
    fail Mistake { field: "channels", reason: "can't take the name of an earlier derived value" }
  }
}

// Each earlier channel is still a channel, in the same unit, and no earlier derived value is one.
pub fn Recipe.keeps_meaning_of(self, earlier: Recipe) -> Bool {
  earlier.channels.all(was => @channels.any(now => now.name == was.name and now.unit == was.unit))
    and earlier.derived.all(was => @channels.all(now => now.name != was.name))
}

// A channel, or if it has a formula, a derived value. `inputs` has the position in its lineage of
// each of the formula's inputs.
pub data Series {
  name: Text,
  unit: Text,
  checks: List<Check>,
  fill: Value? = none,
  formula: Formula? = none,
  inputs: List<Size> = [],
}

// The named series and all that it's derived from. Each comes after its inputs, so the named one is
// last. It's none if the recipe has no such series.
pub fn Recipe.lineage(self, name: Str) -> List<Series>? {
  claim (result is not none) == (@position_of(name) is not none)
  claim if result is some(found) { @has_lineage(name, found) }

  if not @has_series(name) { return none }
  var lineage = List<Series>()
  _ = @place(name, edit lineage)
  lineage
}

// Adds a series to the lineage unless it's there already, and returns its position.
fn Recipe.place(self, name: Str, edit lineage: List<Series>) -> Size {
  proved require @describes(lineage)
  claim @describes(lineage) and result < lineage.size and lineage[result].name == name
  claim lineage.size >= old lineage.size
  claim every at in 0..old lineage.size { lineage[at].name == (old lineage)[at].name }
  claim every at in old lineage.size..lineage.size { @draws_on(name, lineage[at].name) }
  claim result == lineage.size - 1 or lineage.size == old lineage.size

  if lineage.find_where(series => series.name == name) is some(at) { return at }
  if @channels.first_where(each => each.name == name) is some(channel) {
    lineage.push(Series { name, unit: channel.unit, checks: channel.checks, fill: channel.fill })
  } else {
    position =
      @derived.find_where(each => each.name == name) else panic("a saved recipe defines each input")
    derived = @derived[position]
    formula = derived.parsed() else panic("a saved recipe's formulas parse")
    if not @may_derive(position, formula) { panic("a saved formula uses the names before its own") }
    prove identical(@formula_of(name), some(formula))

    var inputs = List<Size>()
    for done, input in formula.inputs {
      // Placing an input only adds to the lineage.
      invariant every at in 0..old lineage.size { lineage[at].name == (old lineage)[at].name }
      invariant inputs.size == done
      invariant every i in 0..done {
        inputs[i] < lineage.size and lineage[inputs[i]].name == formula.inputs[i]
      }

      // allow(may-not-terminate): each input comes before this name in the recipe.
      inputs.push(@place(input, edit lineage))
    }

    lineage.push(Series { name, unit: derived.unit, checks: derived.checks, formula, inputs })
  }

  lineage.size - 1
}

fn Derived.parsed(self) -> Formula? {
  formulas.parse(@formula) catch _ { return none }
}

// Whether a formula uses at least one name, and only those before the derived value at `at`.
fn Recipe.may_derive(self, at: Size, formula: Formula) -> Bool {
  not formula.inputs.is_empty() and formula.inputs.all(input => {
    @has_channel(input) or @derived[..at].any(earlier => earlier.name == input)
  })
}

// The channels come first, and then the derived values.
pub spec fn Recipe.position_of(self, name: Str) -> Int? {
  claim if result is some(at) { at >= 0 }

  @channels.find_where(channel => channel.name == name)
    else (@channels.size + try @derived.find_where(derived => derived.name == name))
}

pub spec fn Recipe.is_defined_after(self, name: Str, inputs: [Text]) -> Bool {
  inputs.size > 0
    and @position_of(name) is some(own)
    and every input in inputs { @position_of(input) is some(at) and at < own }
}

// It's none for a channel.
pub spec fn Recipe.formula_of(self, name: Str) -> Formula? {
  opaque

  claim if result is some(found) { @is_defined_after(name, found.inputs) }

  if @channels.any(channel => channel.name == name) { return none }
  formula = try (try @derived.first_where(derived => derived.name == name)).parsed()
  if @is_defined_after(name, formula.inputs) { formula } else { none }
}

pub spec fn Recipe.inputs_of(self, name: Str) -> [Text] {
  claim result.is_empty() == (@formula_of(name) is none)
  claim every input in result { (@position_of(input) else 0) < (@position_of(name) else 0) }

  if @formula_of(name) is some(formula) { formula.inputs } else { [] }
}

// Whether `source` is the named series, or one that it's derived from in any number of steps.
pub spec fn Recipe.draws_on(self, name: Str, source: Str) -> Bool {
  decreases @position_of(name) else 0

  name == source or any input in @inputs_of(name) { @draws_on(input, source) }
}

pub spec fn Recipe.checks_of(self, name: Str) -> [Check] {
  if @channels.first_where(each => each.name == name) is some(channel) { return channel.checks }
  if @derived.first_where(each => each.name == name) is some(derived) { derived.checks } else { [] }
}

pub spec fn Recipe.fill_of(self, name: Str) -> Value? {
  (try @channels.first_where(each => each.name == name)).fill
}

pub spec fn Recipe.has_lineage(self, name: Str, lineage: [Series]) -> Bool {
  @describes(lineage)
    and lineage.last()?.name == name
    and every series in lineage { @draws_on(name, series.name) }
}

// Each series has the checks, the fill and the formula that the recipe gives its name, and comes
// after the inputs that its formula names.
pub spec fn Recipe.describes(self, lineage: [Series]) -> Bool {
  every at in 0..lineage.size {
    @defines(lineage[at]) and every i in 0..lineage[at].inputs.size {
      lineage[at].inputs[i] < at
        and lineage[lineage[at].inputs[i]].name == @inputs_of(lineage[at].name)[i]
    }
  }
}

spec fn Recipe.defines(self, series: Series) -> Bool {
  series.checks == @checks_of(series.name)
    and series.fill == @fill_of(series.name)
    and identical(series.formula, @formula_of(series.name))
    and series.inputs.size == @inputs_of(series.name).size
}
