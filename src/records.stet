// The stored readings, rulings and advisories, as claims see them. Nothing here runs.
import ./advisories { Advisory, Notice }
import ./flags { Ruling }
import ./samples { Value }
import ./state { Reading, RevisionKey, RulingKey }

// Each list has a table's rows, in the order of their keys.
pub spec data Records { readings: List<(Reading, ())>, rulings: List<(RulingKey, Ruling)> }

pub spec fn is_about<T: Exact>(
  key: (Text, Text, Moment, T),
  sensor: Str,
  series: Str,
  time: Moment,
) -> Bool {
  key.0 == sensor and key.1 == series and key.2 == time
}

pub spec fn Records.latest_ruling(self, sensor: Str, series: Str, time: Moment) -> Ruling? {
  @rulings.last_where(row => is_about(row.0, sensor, series, time))?.1
}

pub spec fn Records.standing_ruling(self, sensor: Str, series: Str, time: Moment) -> Ruling? {
  latest = try @latest_ruling(sensor, series, time)
  if latest.verdict is :good | :suspect | :bad { latest } else { none }
}

pub spec fn Records.is_measured(self, sensor: Str, channel: Str, time: Moment) -> Bool {
  @readings.any(row => is_about(row.0, sensor, channel, time))
}

// The one value that was sent for a time. If several were, it's the one that a technician chose.
pub spec fn Records.measured(self, sensor: Str, channel: Str, time: Moment) -> Value? {
  (sent, _) = try @readings.first_where(row => is_about(row.0, sensor, channel, time))
  if @readings.all(row => row.0 == sent or not is_about(row.0, sensor, channel, time)) {
    return sent.3
  }

  ruling = try @latest_ruling(sensor, channel, time)
  if ruling.verdict is :good | :suspect { ruling.value } else { none }
}

// Every revision of every advisory, in the order of their keys. They aren't among the Records, so
// no value can depend on them.
pub spec data Revisions { rows: List<(RevisionKey, Advisory)> }

pub spec fn Revisions.is_latest(self, key: RevisionKey) -> Bool {
  every (other, _) in @rows {
    if other.0 == key.0 and other.1 == key.1 { other.2 <= key.2 }
  }
}

// The sensor's standing advisories, in order of id.
pub spec fn Revisions.notices(self, sensor: Str) -> [Notice] {
  @rows.filter_map(((key, advisory)) => {
    if key.0 == sensor and @is_latest(key) { advisory.notice(key.1) } else { none }
  })
}
