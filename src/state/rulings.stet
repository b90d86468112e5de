// Adds to a point's rulings, and looks up the one that stands.
part of state

pub fn State.add_ruling(edit self, sensor: Str, series: Str, time: Moment, take ruling: Ruling) {
  // It becomes that point's latest ruling, and no other point's changes.
  claim @records().latest_ruling(sensor, series, time) == old ruling
  claim every other: (Text, Text, Moment) {
    (other.0 == sensor and other.1 == series and other.2 == time)
      or @records().latest_ruling(other.0, other.1, other.2)
        == (old self).records().latest_ruling(other.0, other.1, other.2)
  }

  number = if @last_ruling_key(sensor, series, time) is some(key) { key.3 + 1 } else { 0 }
  @rulings.insert((sensor, series, time, number), ruling)
}

// A point's latest ruling, unless that's a withdrawal.
pub fn State.standing_ruling(self, sensor: Str, series: Str, time: Moment) -> Ruling? {
  claim result == @records().standing_ruling(sensor, series, time)

  latest = try @rulings.get(try @last_ruling_key(sensor, series, time))
  if latest.verdict is :withdrawn { none } else { latest }
}

fn State.last_ruling_key(self, sensor: Str, series: Str, time: Moment) -> RulingKey? {
  claim if result is some(last) {
    @rulings.row(last) is not none and is_about(last, sensor, series, time)
  }

  claim every key: RulingKey {
    if @rulings.row(key) is not none and is_about(key, sensor, series, time) {
      result is some(last) and key.3 <= last.3
    }
  }

  (try @rulings.all().under((sensor, series, time)).reversed().first()).key()
}
