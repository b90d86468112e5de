// The stored data, and the rules that every change to it has to pass.
import error
import server/saved_state { Tx }
import server/store
import ./access { Role }
import ./advisories { Advisory, Notice }
import ./flags { Ruling }
import ./history { History }
import ./names { Name }
import ./recipes { Derived, Recipe }
import ./records { Records, is_about, is_latest, standing_advisories, stands }
import ./samples { Sample, Span, Value }

// The holder is a person, or for the role `buoy`, the buoy itself.
pub data ApiKey { holder: Name, role: Role }

// `neighbor` is the sensor, of the same type, that this one's neighbor checks compare it with.
pub data Sensor { sensor_type: Name, buoy: Name, neighbor: Name? }

// A raw reading: its sensor, channel, time and value.
pub type Reading = (Text, Text, Moment, Value)

pub type RulingKey = (Text, Text, Moment, Int)

pub type RevisionKey = (Text, Int, Int)

pub type State {
  // By the key's hash, in hex.
  pub keys: store.Table<Text, ApiKey> = store.Table(),
  // By sensor type and version, which counts from 1.
  pub recipes: store.Table<(Text, Int), Recipe> = store.Table(),
  // By name.
  pub sensors: store.Table<Text, Sensor> = store.Table(),
  // A set, which holds no trace of the order of arrival. The value is part of the key, so if a buoy
  // sends two for one time, both are kept and neither wins by coming first or last.
  pub readings: store.Table<Reading, (), store.OnDisk> = store.Table(),
  // By sensor, series, time, and how many rulings that point had before.
  pub rulings: store.Table<(Text, Text, Moment, Int), Ruling> = store.Table(),
  // By sensor, id and revision. Both numbers count from 1.
  pub advisories: store.Table<RevisionKey, Advisory> = store.Table(),
}

pub State is store.Tables

pub const database = saved_state.Database<State>.new()

// About how many readings a walk goes through for the cost of one search of the store.
pub const store_search_work = 40

// A sensor type's latest version, and its recipe.
pub fn State.current_recipe(self, sensor_type: Str) -> (Int, Recipe)? {
  claim if result is some((version, latest)) { @has_version(sensor_type, version, latest) }
  claim every key: (Text, Int) {
    if key.0 == sensor_type and @recipes.row(key) is some(recipe) {
      result is some((version, latest))
        and (key.1 < version or (key.1 == version and identical(recipe, latest)))
    }
  }

  row = try @recipes.all().under(sensor_type).reversed().first()
  (row.key().1, row.value())
}

pub spec fn State.has_version(self, sensor_type: Str, version: Int, recipe: Recipe) -> Bool {
  any key: (Text, Int) {
    key.0 == sensor_type and key.1 == version and identical(@recipes.row(key), some(recipe))
  }
}

pub fn State.record(edit self, bunch: [Reading]) {
  claim every reading: Reading {
    @has_reading(reading) == ((old self).has_reading(reading) or bunch.has(reading))
  }

  for reading in bunch { @readings.put(reading, ()) }
}

pub spec fn State.has_reading(self, reading: Reading) -> Bool { @readings.row(reading) is not none }

// The first of a channel's samples that a span reaches. It passes over readings that equal `fill`,
// and counts them in `skipped`.
pub fn State.first_sample(
  self,
  sensor: Str,
  channel: Str,
  fill: Value?,
  span: Span,
  edit skipped: Int,
) -> Sample? {
  claim if result is some(found) {
    span.covers(found.time)
      and @records().is_measured(sensor, channel, fill, found.time)
      and found.value == @records().measured(sensor, channel, fill, found.time)
  }

  claim every other: Moment {
    if span.covers(other) and @records().is_measured(sensor, channel, fill, other) {
      result is some(found) and span.has_in_order(found.time, other)
    }
  }

  // A walk with no limit costs more to start, so it's kept for when a fill is in the way.
  var keys = @first_two_readings(sensor, channel, span)
  if keys.any(key => key.3 == fill) {
    keys = @first_real_readings(sensor, channel, fill, span, edit skipped)
  }

  (_, _, time, value) = try keys.first()
  if keys.get(1)?.2 != time { return Sample { time, value } }

  // A ruling may have chosen the fill under a version in which that was an ordinary value.
  chosen = @standing_ruling(sensor, channel, time)?.chosen_value()
  Sample { time, value: if chosen == fill { none } else { chosen } }
}

// The second shows whether the first has a rival at its time.
fn State.first_two_readings(self, sensor: Str, channel: Str, span: Span) -> List<Reading> {
  claim result.size <= 2
  claim every key in result { @has_reading(key) and is_within(key, sensor, channel, span) }
  claim if result.size == 2 {
    result[0] != result[1] and span.has_in_order(result[0].2, result[1].2)
  }

  claim every key: Reading {
    if @has_reading(key) and is_within(key, sensor, channel, span) {
      result.has(key) or (result.size == 2 and span.has_in_order(result[1].2, key.2))
    }
  }

  @readings_along(sensor, channel, span).limit(2).keys()
}

// The first reading that isn't the fill, and then a rival at its time if it has one.
fn State.first_real_readings(
  self,
  sensor: Str,
  channel: Str,
  fill: Value?,
  span: Span,
  edit skipped: Int,
) -> List<Reading> {
  claim result.size <= 2
  claim every key in result {
    @has_reading(key) and is_within(key, sensor, channel, span) and key.3 != fill
  }

  claim if result.size == 2 { result[0] != result[1] and result[0].2 == result[1].2 }
  claim every key: Reading {
    if @has_reading(key) and is_within(key, sensor, channel, span) and key.3 != fill {
      result.first() is some(first)
        and span.has_in_order(first.2, key.2)
        and (key == first or key.2 != first.2 or result.size == 2)
    }
  }

  var keys = List<Reading>()
  for row in @readings_along(sensor, channel, span) {
    invariant keys.size <= 1
    invariant every kept in keys {
      @has_reading(kept)
        and is_within(kept, sensor, channel, span)
        and kept.3 != fill
        and _rest.rows_left().get(kept) is none
    }

    invariant every other: Reading {
      if @has_reading(other) and is_within(other, sensor, channel, span) {
        if _rest.rows_left().get(other) is none {
          other.3 == fill or keys.first() == other
        } else {
          keys.first() is not some(kept) or span.has_in_order(kept.2, other.2)
        }
      }
    }

    key = row.key()
    if keys.first() is some(first) and key.2 != first.2 { break }
    if key.3 == fill { skipped += 1 } else { keys.push(key) }
    if keys.size == 2 { break }
  }

  keys
}

pub fn State.readings_along(
  self,
  sensor: Str,
  channel: Str,
  span: Span,
) -> store.Iter<Reading, (), store.OnDisk> {
  claim every key: Reading {
    (result.plan.rows.get(key) is not none)
      == (@has_reading(key) and is_within(key, sensor, channel, span))
  }

  low = readings_at(sensor, channel, min(span.start, span.end))
  high = readings_at(sensor, channel, max(span.start, span.end))
  rows = @readings.all().under((sensor, channel)).from(low).through(high)
  prove every key: Reading {
    (rows.plan.rows.get(key) is not none)
      == (@has_reading(key) and is_within(key, sensor, channel, span))
  } by {
    keys_go_by_time(sensor, channel, min(span.start, span.end), key)
    keys_go_by_time(sensor, channel, max(span.start, span.end), key)
  }

  if span.is_backward() { rows.reversed() } else { rows }
}

fn readings_at(sensor: Str, channel: Str, time: Moment) -> store.Prefix<Reading> {
  (sensor, channel, time)
}

proof fn keys_go_by_time(sensor: Str, channel: Str, time: Moment, key: Reading) {
  claim if key.0 == sensor and key.1 == channel {
    readings_at(sensor, channel, time).follows(key) == (key.2 < time)
      and readings_at(sensor, channel, time).covers(key) == (key.2 == time)
  }
}

pub spec fn is_within(reading: Reading, sensor: Str, channel: Str, span: Span) -> Bool {
  reading.0 == sensor and reading.1 == channel and span.covers(reading.2)
}

pub fn State.add_ruling(edit self, sensor: Str, series: Str, time: Moment, take ruling: Ruling) {
  // It becomes that point's latest ruling, and no other point's changes.
  claim @records().latest_ruling(sensor, series, time) == old ruling
  claim every other: (Text, Text, Moment) {
    (other.0 == sensor and other.1 == series and other.2 == time)
      or @records().latest_ruling(other.0, other.1, other.2)
        == (old self).records().latest_ruling(other.0, other.1, other.2)
  }

  number = if @last_ruling_key(sensor, series, time) is some(key) { key.3 + 1 } else { 0 }
  @rulings.insert((sensor, series, time, number), ruling)
}

// A point's latest ruling, unless that's a withdrawal.
pub fn State.standing_ruling(self, sensor: Str, series: Str, time: Moment) -> Ruling? {
  claim result == @records().standing_ruling(sensor, series, time)

  latest = try @rulings.get(try @last_ruling_key(sensor, series, time))
  if latest.verdict is :withdrawn { none } else { latest }
}

fn State.last_ruling_key(self, sensor: Str, series: Str, time: Moment) -> RulingKey? {
  claim if result is some(last) {
    @rulings.row(last) is not none and is_about(last, sensor, series, time)
  }

  claim every key: RulingKey {
    if @rulings.row(key) is not none and is_about(key, sensor, series, time) {
      result is some(last) and key.3 <= last.3
    }
  }

  (try @rulings.all().under((sensor, series, time)).reversed().first()).key()
}

pub fn State.next_advisory_id(self, sensor: Str) -> Int {
  last = @advisories.all().under(sensor).reversed().first() else return 1
  last.key().1 + 1
}

// The number of an advisory's latest revision, and that revision.
pub fn State.latest_revision(self, sensor: Str, id: Int) -> (Int, Advisory)? {
  row = try @advisories.all().under((sensor, id)).reversed().first()
  (row.key().2, row.value())
}

pub fn State.is_replaced(self, key: RevisionKey) -> Bool {
  (sensor, id, revision) = key
  @advisories.has((sensor, id, revision + 1))
}

// One for each of the sensor's standing advisories, in order of id.
pub fn State.notices(self, sensor: Str) -> List<Notice> {
  claim identical(result, standing_advisories(@advisories, sensor))

  var notices = List<Notice>(), done: Int? = none
  for row in @advisories.all().under(sensor).reversed() {
    invariant every notice: Notice {
      notices.has(notice)
        == (stands(@advisories, sensor, notice) and done is some(last) and last <= notice.id)
    }

    invariant notices.strictly_sorted((a, b) => a.id > b.id)
    invariant every key: RevisionKey {
      if key.0 == sensor and @advisories.row(key) is not none {
        if _rest.rows_left().get(key) is none {
          done is some(last) and last <= key.1
        } else {
          done is not some(last)
            or key.1 < last
            or (key.1 == last and not is_latest(@advisories, key))
        }
      }
    }

    id = row.key().1
    if id != done and row.value().notice(id) is some(notice) { notices.push(notice) }
    done = id
  }

  notices.reverse()
  proof same_members_sorted(
    notices,
    standing_advisories(@advisories, sensor),
    (a, b) => a.id < b.id,
  )
  notices
}

pub spec fn State.records(self) -> Records {
  opaque

  claim every reading: Reading { result.readings.has((reading, ())) == @has_reading(reading) }
  claim identical(result.rulings, @rulings.entries())

  Records { readings: @readings.entries(), rulings: @rulings.entries() }
}

// A table's rows are in the order of their keys, so they don't show which came first.
pub proof fn State.has_same_records(self, other: State) {
  require every reading: Reading { @has_reading(reading) == other.has_reading(reading) }
  require identical(@rulings, other.rulings)
  claim identical(@records(), other.records())

  same_members_sorted(@readings.entries(), other.readings.entries(), (a, b) => a.0 < b.0)
}

fn State.accepts_version(self, sensor_type: Str, recipe: Recipe) -> Bool {
  claim result == @keeps_all_meanings(sensor_type, recipe)

  @recipes.all().under(sensor_type).all(row => recipe.keeps_meaning_of(row.value()))
}

pub spec fn State.keeps_all_meanings(self, sensor_type: Str, recipe: Recipe) -> Bool {
  every key: (Text, Int) {
    if key.0 == sensor_type and @recipes.row(key) is some(earlier) {
      recipe.keeps_meaning_of(earlier)
    }
  }
}

// If this version adds a derived value and drops one that's marked down, it gives the dropped one's
// name, and a sensor on which it's marked down.
pub fn State.obstacle_to_rename(self, sensor_type: Str, recipe: Recipe) -> (Text, Text)? {
  claim (result is not none) == @renames_marked_down(sensor_type, recipe)

  (_, latest) = try @current_recipe(sensor_type)
  if recipe.derived.all(now => latest.has_derived(now.name)) { return none }
  dropped = latest.derived.filter(was => not recipe.has_derived(was.name))
  for row in @sensors.all() {
    if row.value().sensor_type != sensor_type { continue }
    sensor = row.key()
    if @first_marked_down(sensor, dropped) is some(series) { return (series, sensor) }
  }

  none
}

fn State.first_marked_down(self, sensor: Str, values: [Derived]) -> Text? {
  claim (result is not none) == any derived in values { @is_marked_down(sensor, derived.name) }

  notices = @notices(sensor)
  for derived in values {
    is_advised = notices.any(notice => notice.series == derived.name)
    if is_advised or @has_point_ruled_down(sensor, derived.name) { return derived.name }
  }

  none
}

fn State.has_point_ruled_down(self, sensor: Str, series: Str) -> Bool {
  claim result == any time: Moment { @is_ruled_down(sensor, series, time) }

  for row in @rulings.all().under((sensor, series)) {
    if @standing_ruling(sensor, series, row.key().2)?.verdict is some(:suspect | :bad) {
      return true
    }
  }

  false
}

pub spec fn State.renames_marked_down(self, sensor_type: Str, recipe: Recipe) -> Bool {
  @current_recipe(sensor_type) is some((_, latest))
    and recipe.derived.any(now => latest.derived.all(was => was.name != now.name))
    and any was in latest.derived {
      recipe.derived.all(now => now.name != was.name) and any sensor: Text {
        @sensors.row(sensor)?.sensor_type == sensor_type and @is_marked_down(sensor, was.name)
      }
    }
}

spec fn State.is_marked_down(self, sensor: Str, series: Str) -> Bool {
  standing_advisories(@advisories, sensor).any(notice => notice.series == series)
    or any time: Moment { @is_ruled_down(sensor, series, time) }
}

spec fn State.is_ruled_down(self, sensor: Str, series: Str, time: Moment) -> Bool {
  @records().standing_ruling(sensor, series, time)?.verdict is some(:suspect | :bad)
}

// A channel's value under the latest recipe. In a conflict, it's the one that a technician chose.
fn State.current_value(self, sensor: Str, channel: Str, time: Moment) -> Value? {
  claim if result is some(value) {
    @sensors.get(sensor) is some(its)
      and @current_recipe(its.sensor_type) is some((_, recipe))
      and History { records: @records(), recipe, sensor }.value(channel, time) == value
  }

  (_, latest) = try @current_recipe((try @sensors.get(sensor)).sensor_type)
  fill = (try latest.channels.first_where(each => each.name == channel)).fill
  var skipped = 0
  @first_sample(sensor, channel, fill, Span { start: time, end: time }, edit skipped)?.value
}

pub State is saved_state.Stored {
  // A key may be revoked while a request that used it is still running.
  fn check_caller(self, user: saved_state.AppUser, _now: Moment) {
    hash = user.key_hash else return
    if not @keys.has(hash) { fail error.new(401, code: "key_revoked") }
  }

  fn rules(before: State, after: State, edit tx: Tx) {
    // A new table won't compile until it's listed here.
    State { keys, recipes, sensors, readings, rulings, advisories } = after

    by_admin = keys.all_changes(before.keys, (_, _, _) => tx.role == Role.admin.code)
    tx.guard_rule("only an admin changes keys", by_admin)

    by_manager = recipes.all_changes(before.recipes, (_, _, _) => tx.role == Role.manager.code)
      and sensors.all_changes(before.sensors, (_, _, _) => tx.role == Role.manager.code)

    tx.guard_rule("only a manager changes recipes and sensors", by_manager)

    versions_stay = recipes.all_old_rows(before.recipes, _ => false)
    kept_versions = tx.keeps_rule("a recipe's version is never altered", versions_stay)
    proved require kept_versions

    versions_follow = recipes.all_changes(before.recipes, ((sensor_type, _), _, now) => {
      now is some(recipe) and before.accepts_version(sensor_type, recipe)
    })

    kept_meanings = tx.keeps_rule("a new version keeps what each name meant", versions_follow)
    proved require kept_meanings

    marks_stay = recipes.all_changes(before.recipes, ((sensor_type, _), _, now) => {
      now is some(recipe) and before.obstacle_to_rename(sensor_type, recipe) is none
    })

    kept_marks = tx.keeps_rule("a new version renames nothing that's marked down", marks_stay)
    proved require kept_marks

    types_stay = sensors.all_changes(before.sensors, (_, was, now) => {
      was is none or was?.sensor_type == now?.sensor_type
    })

    kept_types = tx.keeps_rule("a sensor keeps its type", types_stay)
    proved require kept_types

    neighbors_match = sensors.all_changes(before.sensors, (name, _, now) => {
      neighbor = now?.neighbor else return true
      neighbor != name and sensors.get(neighbor)?.sensor_type == now?.sensor_type
    })

    kept_neighbors = tx.keeps_rule("a neighbor is another sensor of that type", neighbors_match)
    proved require kept_neighbors

    by_buoy = readings.all_changes(before.readings, (_, _, _) => tx.role == Role.buoy.code)
    tx.guard_rule("only a buoy adds readings", by_buoy)

    by_its_buoy = readings.all_changes(before.readings, ((name, _, _, _), _, _) => {
      sensors.get(name) is some(sensor) and tx.user_id == Role.buoy.caller_id(sensor.buoy)
    })

    kept_to_own = tx.keeps_rule("a buoy posts only for its own sensors", by_its_buoy)
    proved require kept_to_own

    readings_stay = readings.all_old_rows(before.readings, _ => false)
    kept_readings = tx.keeps_rule("a raw reading is never altered", readings_stay)
    proved require kept_readings

    by_technician =
      rulings.all_changes(before.rulings, (_, _, _) => tx.role == Role.technician.code)
    tx.guard_rule("only a technician rules", by_technician)

    rulings_stay = rulings.all_old_rows(before.rulings, _ => false)
    kept_rulings = tx.keeps_rule("a ruling is never altered", rulings_stay)
    proved require kept_rulings

    choices_stay = rulings.all_changes(before.rulings, ((name, series, time, _), _, now) => {
      if now?.verdict is not some(:bad) { return true }
      before.current_value(name, series, time) is not some(value) or now?.value == value
    })

    kept_choices = tx.keeps_rule("a bad ruling takes away no value but its own", choices_stay)
    proved require kept_choices

    advised_by_technician =
      advisories.all_changes(before.advisories, (_, _, _) => tx.role == Role.technician.code)
    tx.guard_rule("only a technician issues and revises advisories", advised_by_technician)

    revisions_stay = advisories.all_old_rows(before.advisories, _ => false)
    kept_revisions = tx.keeps_rule("an advisory's revision is never altered", revisions_stay)
    proved require kept_revisions

    revisions_follow = advisories.all_changes(before.advisories, ((name, id, revision), _, now) => {
      previous = before.advisories.get((name, id, revision - 1)) else return revision == 1
      previous.verdict is not :withdrawn and now is some(next) and next.series == previous.series
    })

    kept_order = tx.keeps_rule("a revision follows a standing one, on its series", revisions_follow)
    proved require kept_order
  }
}
