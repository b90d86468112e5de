// The stored tables. The parts in state/ look things up in them, and state/rules.stet has the rules
// that every change to them has to pass.
import error
import server/saved_state { Tx }
import server/store
import ./access { Role }
import ./advisories { Advisory, Notice }
import ./costs
import ./flags { Ruling }
import ./history { History }
import ./names { Name }
import ./recipes { Derived, Recipe }
import ./records { Records, is_about, is_latest, standing_advisories, stands }
import ./samples { Sample, Span, Value }

part state/advisories, state/readings, state/recipes, state/renames, state/rules, state/rulings

// The holder is a person, or for the role `buoy`, the buoy itself.
pub data ApiKey { holder: Name, role: Role }

// `neighbor` is the sensor, of the same type, that this one's neighbor checks compare it with.
pub data Sensor { sensor_type: Name, buoy: Name, neighbor: Name? }

// A raw reading: its sensor, channel, time and value.
pub type Reading = (Text, Text, Moment, Value)

// A ruling's sensor, series and time, and how many rulings that point had before.
pub type RulingKey = (Text, Text, Moment, Int)

// A revision's sensor, its advisory's id, and its own number. Both numbers count from 1.
pub type RevisionKey = (Text, Int, Int)

pub type State {
  // By the key's hash, in hex.
  pub keys: store.Table<Text, ApiKey> = store.Table(),
  // By sensor type and version, which counts from 1.
  pub recipes: store.Table<(Text, Int), Recipe> = store.Table(),
  // By name.
  pub sensors: store.Table<Text, Sensor> = store.Table(),
  // A set, which holds no trace of the order of arrival. The value is part of the key, so if a buoy
  // sends two for one time, both are kept and neither wins by coming first or last.
  pub readings: store.Table<Reading, (), store.OnDisk> = store.Table(),
  pub rulings: store.Table<RulingKey, Ruling> = store.Table(),
  pub advisories: store.Table<RevisionKey, Advisory> = store.Table(),
}

pub State is store.Tables

pub const database = saved_state.Database<State>.new()

pub spec fn State.records(self) -> Records {
  opaque

  claim every reading: Reading { result.readings.has((reading, ())) == @has_reading(reading) }
  claim identical(result.rulings, @rulings.entries())

  Records { readings: @readings.entries(), rulings: @rulings.entries() }
}

// A table's rows are in the order of their keys, so they don't show which came first.
pub proof fn State.has_same_records(self, other: State) {
  require every reading: Reading { @has_reading(reading) == other.has_reading(reading) }
  require identical(@rulings, other.rulings)
  claim identical(@records(), other.records())

  same_members_sorted(@readings.entries(), other.readings.entries(), (a, b) => a.0 < b.0)
}
