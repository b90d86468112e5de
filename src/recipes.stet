// A recipe says what a type of sensor measures, and how its readings are judged.
import error { Sentence }
import json { Json }
import ./checks { Check, Season }
import ./names { SeriesName }

pub type Unit = Text where it.size <= 64
pub type Checks = List<Check> where it.size <= 16

pub data Channel { name: SeriesName, unit: Unit, checks: Checks = [] }

pub type Channels = List<Channel> where 1 <= it.size <= 64

pub data Recipe { channels: Channels }
pub Recipe is Json

// What's wrong with a recipe, and the path to it in the recipe's JSON.
pub data Mistake { field: Text, reason: Sentence }

pub fn Recipe.has_channel(self, name: Str) -> Bool {
  @channels.any(channel => channel.name == name)
}

// Fails with the first mistake that the fields' types can't rule out.
pub fn Recipe.validate(self) {
  var defined = Set<Text>()
  for at, channel in @channels {
    if defined.has(channel.name) {
      fail Mistake { field: "channels[{at}].name", reason: "is used twice" }
    }

    defined.add(channel.name)
    validate_checks(channel.checks, "channels[{at}].checks")
  }
}

fn validate_checks(all: [Check], path: Str) {
  for at, check in all {
    if all[..at].any(other => other.name == check.name) {
      fail Mistake { field: "{path}[{at}].name", reason: "is used twice" }
    }

    if check.rule is :range(range) { validate_seasons(range.seasons, "{path}[{at}].rule.seasons") }
  }
}

fn validate_seasons(seasons: [Season], path: Str) {
  for at, season in seasons {
    if season.max < season.min {
      fail Mistake { field: "{path}[{at}].max", reason: "is below min" }
    }

    if seasons[..at].any(other => other.months.any(month => season.months.has(month))) {
      fail Mistake { field: "{path}[{at}].months", reason: "overlap another season's" }
    }
  }
}

// Fails unless this can be a later version of `earlier`. Dropping a channel would strand its raw
// readings, and another unit would change what they say.
pub fn Recipe.validate_after(self, earlier: Recipe) {
  for was in earlier.channels {
    if not @channels.any(channel => channel.name == was.name and channel.unit == was.unit) {
      fail Mistake { field: "channels", reason: "must keep each earlier channel, with its unit" }
    }
  }
}
