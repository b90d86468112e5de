// The stored readings, rulings and advisories, as claims see them. Nothing here runs.
import server/store
import ./advisories { Advisory, Notice }
import ./flags { Ruling }
import ./samples { Value }
import ./schedule { is_in_id_order }
import ./state { Reading, RevisionKey, RulingKey }

// Each list has a table's rows, in the order of their keys.
pub spec data Records { readings: List<(Reading, ())>, rulings: List<(RulingKey, Ruling)> }

pub spec fn is_about<T: Exact>(
  key: (Text, Text, Moment, T),
  sensor: Str,
  series: Str,
  time: Moment,
) -> Bool {
  key.0 == sensor and key.1 == series and key.2 == time
}

pub spec fn Records.latest_ruling(self, sensor: Str, series: Str, time: Moment) -> Ruling? {
  @rulings.last_where(row => is_about(row.0, sensor, series, time))?.1
}

pub spec fn Records.standing_ruling(self, sensor: Str, series: Str, time: Moment) -> Ruling? {
  latest = try @latest_ruling(sensor, series, time)
  if latest.verdict is :good | :suspect | :bad { latest } else { none }
}

// On any of the sensor's channels, even if it's a fill.
pub spec fn Records.has_reading_at(self, sensor: Str, time: Moment) -> Bool {
  @readings.any(row => row.0.0 == sensor and row.0.2 == time)
}

pub spec fn is_measurement(
  reading: Reading,
  sensor: Str,
  channel: Str,
  fill: Value?,
  time: Moment,
) -> Bool {
  is_about(reading, sensor, channel, time) and reading.3 != fill
}

pub spec fn Records.is_measured(
  self,
  sensor: Str,
  channel: Str,
  fill: Value?,
  time: Moment,
) -> Bool {
  @readings.any(row => is_measurement(row.0, sensor, channel, fill, time))
}

// The one value other than the fill that was sent for a time. If several were, it's the one that a
// technician chose.
pub spec fn Records.measured(
  self,
  sensor: Str,
  channel: Str,
  fill: Value?,
  time: Moment,
) -> Value? {
  (sent, _) = try @readings.first_where(row => is_measurement(row.0, sensor, channel, fill, time))
  if @readings.all(row => row.0 == sent or not is_measurement(row.0, sensor, channel, fill, time)) {
    return sent.3
  }

  ruling = try @latest_ruling(sensor, channel, time)
  if ruling.verdict is :good | :suspect and ruling.value != fill { ruling.value } else { none }
}

// Advisories aren't among the Records, so no value can depend on them.
pub type Revisions = store.Table<RevisionKey, Advisory>

pub spec fn is_latest(revisions: Revisions, key: RevisionKey) -> Bool {
  every other: RevisionKey {
    if revisions.row(other) is not none and other.0 == key.0 and other.1 == key.1 {
      other.2 <= key.2
    }
  }
}

// It's from the latest revision of one of the sensor's advisories, which isn't a withdrawal.
pub spec fn stands(revisions: Revisions, sensor: Str, notice: Notice) -> Bool {
  any key: RevisionKey {
    key.0 == sensor
      and is_latest(revisions, key)
      and revisions.row(key) is some(latest)
      and latest.notice(key.1) == notice
  }
}

pub spec fn standing_advisories(revisions: Revisions, sensor: Str) -> [Notice] {
  opaque

  claim is_in_id_order(result)
  claim every notice: Notice { result.has(notice) == stands(revisions, sensor, notice) }

  latest = revisions.entries().filter(((key, _)) => key.0 == sensor and is_latest(revisions, key))
  prove revisions.entries().strictly_sorted((a, b) => a.0 < b.0)
  prove latest.strictly_sorted((a, b) => a.0 < b.0)
  proof notices_keep_order(latest)
  notices_in(latest)
}

spec fn notices_in(rows: [(RevisionKey, Advisory)]) -> [Notice] {
  rows.filter_map(((key, advisory)) => advisory.notice(key.1))
}

proof fn notices_keep_order(rows: [(RevisionKey, Advisory)]) {
  require rows.strictly_sorted((a, b) => a.0.1 < b.0.1)
  claim is_in_id_order(notices_in(rows))

  if rows.size > 0 { notices_keep_order(rows[..rows.size - 1]) }
}
