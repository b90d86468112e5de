// A recipe says what a type of sensor measures, and how its readings are judged.
import error { Sentence }
import json { Json }
import ./checks { Check, Season }
import ./formulas { Formula }
import ./names { SeriesName }

pub type Unit = Text where it.size <= 64
pub type Checks = List<Check> where it.size <= 16

pub data Channel { name: SeriesName, unit: Unit, checks: Checks = [] }

pub type Channels = List<Channel> where 1 <= it.size <= 64

pub type FormulaText = Text where it.size <= 1_000

// Its formula may use the channels and the derived values before it, so none depends on itself.
pub data Derived { name: SeriesName, unit: Unit, formula: FormulaText, checks: Checks = [] }

pub type DerivedValues = List<Derived> where it.size <= 32

pub data Recipe { channels: Channels, derived: DerivedValues = [] }
pub Recipe is Json

// What's wrong with a recipe, and the path to it in the recipe's JSON.
pub data Mistake { field: Text, reason: Sentence }

pub fn Recipe.has_channel(self, name: Str) -> Bool {
  @channels.any(channel => channel.name == name)
}

// Fails with the first mistake that the fields' types can't rule out.
pub fn Recipe.validate(self) {
  var defined = Set<Text>()
  for at, channel in @channels {
    define(edit defined, channel.name, "channels[{at}].name")
    validate_checks(channel.checks, "channels[{at}].checks")
  }

  for at, derived in @derived {
    validate_formula(derived.formula, defined, "derived[{at}].formula")
    define(edit defined, derived.name, "derived[{at}].name")
    validate_checks(derived.checks, "derived[{at}].checks")
  }
}

fn define(edit defined: Set<Text>, name: Str, field: Str) {
  if defined.has(name) { fail Mistake { field, reason: "is used twice" } }
  defined.add(name)
}

fn validate_formula(text: Str, defined: Set<Text>, field: Str) {
  formula = formulas.parse(text) catch e {
    fail Mistake { field, reason: error.any_text("isn't a formula: {e}") }
  }

  if formula.inputs.is_empty() {
    fail Mistake { field, reason: "must use a channel or a derived value" }
  }

  if not formula.inputs.all(input => defined.has(input)) {
    fail Mistake { field, reason: "may only use channels and the derived values before it" }
  }
}

fn validate_checks(all: [Check], path: Str) {
  for at, check in all {
    if all[..at].any(other => other.name == check.name) {
      fail Mistake { field: "{path}[{at}].name", reason: "is used twice" }
    }

    if check.rule is :range(range) { validate_seasons(range.seasons, "{path}[{at}].rule.seasons") }
  }
}

fn validate_seasons(seasons: [Season], path: Str) {
  for at, season in seasons {
    if season.max < season.min {
      fail Mistake { field: "{path}[{at}].max", reason: "is below min" }
    }

    if seasons[..at].any(other => other.months.any(month => season.months.has(month))) {
      fail Mistake { field: "{path}[{at}].months", reason: "overlap another season's" }
    }
  }
}

// Fails unless this can be a later version of `earlier`. Dropping a channel would strand its raw
// readings, and another unit would change what they say. A channel with a derived value's old name
// would inherit rulings that weren't about it.
pub fn Recipe.validate_after(self, earlier: Recipe) {
  for was in earlier.channels {
    if not @channels.any(channel => channel.name == was.name and channel.unit == was.unit) {
      fail Mistake { field: "channels", reason: "must keep each earlier channel, with its unit" }
    }
  }

  if earlier.derived.any(was => @has_channel(was.name)) {
    fail Mistake { field: "channels", reason: "can't take the name of an earlier derived value" }
  }
}

// A channel, or if it has a formula, a derived value. `inputs` has the position in its lineage of
// each of the formula's inputs.
pub data Series {
  name: Text,
  unit: Text,
  checks: List<Check>,
  formula: Formula? = none,
  inputs: List<Size> = [],
}

// The named series and all that it's derived from. Each comes after its inputs, so the named one is
// last. It's none if the recipe has no such series.
pub fn Recipe.lineage(self, name: Str) -> List<Series>? {
  if not @has_channel(name) and not @derived.any(derived => derived.name == name) { return none }
  var lineage = List<Series>()
  _ = @place(name, edit lineage)
  lineage
}

// Adds a series to the lineage unless it's there already, and returns its position.
fn Recipe.place(self, name: Str, edit lineage: List<Series>) -> Size {
  if lineage.find_where(series => series.name == name) is some(at) { return at }
  if @channels.first_where(each => each.name == name) is some(channel) {
    lineage.push(Series { name, unit: channel.unit, checks: channel.checks })
  } else {
    derived = @derived.first_where(each => each.name == name)
      else panic("a saved recipe defines each input")
    formula = formulas.parse(derived.formula) catch _ { panic("a saved recipe's formulas parse") }

    // allow(may-not-terminate): `validate` lets a formula use only the names before its own.
    inputs = formula.inputs.map(input => @place(input, edit lineage))
    lineage.push(Series { name, unit: derived.unit, checks: derived.checks, formula, inputs })
  }

  lineage.size - 1
}
