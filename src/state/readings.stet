// Saves raw readings, and searches through them and their fills for a channel's samples.
part of state

pub fn State.record(edit self, bunch: [Reading]) {
  claim every reading: Reading {
    @has_reading(reading) == ((old self).has_reading(reading) or bunch.has(reading))
  }

  for reading in bunch { @readings.put(reading, ()) }
}

pub spec fn State.has_reading(self, reading: Reading) -> Bool { @readings.row(reading) is not none }

// The first of a channel's samples that a span reaches. It passes over readings that equal `fill`,
// and adds the cost of the search and of each of those to `work`.
pub fn State.first_sample(
  self,
  sensor: Str,
  channel: Str,
  fill: Value?,
  span: Span,
  edit work: Int,
) -> Sample? {
  claim if result is some(found) {
    span.covers(found.time)
      and @records().is_measured(sensor, channel, fill, found.time)
      and found.value == @records().measured(sensor, channel, fill, found.time)
  }

  claim every other: Moment {
    if span.covers(other) and @records().is_measured(sensor, channel, fill, other) {
      result is some(found) and span.has_in_order(found.time, other)
    }
  }

  work += costs.store_search

  // A walk with no limit costs more to start, so it's kept for when a fill is in the way.
  var keys = @first_two_readings(sensor, channel, span)
  if keys.any(key => key.3 == fill) {
    keys = @first_real_readings(sensor, channel, fill, span, edit work)
  }

  (_, _, time, value) = try keys.first()
  if keys.get(1)?.2 != time { return Sample { time, value } }

  // A ruling may have chosen the fill under a version in which that was an ordinary value.
  chosen = @standing_ruling(sensor, channel, time)?.chosen_value()
  Sample { time, value: if chosen == fill { none } else { chosen } }
}

// The second shows whether the first has a rival at its time.
fn State.first_two_readings(self, sensor: Str, channel: Str, span: Span) -> List<Reading> {
  claim result.size <= 2
  claim every key in result { @has_reading(key) and is_within(key, sensor, channel, span) }
  claim if result.size == 2 {
    result[0] != result[1] and span.has_in_order(result[0].2, result[1].2)
  }

  claim every key: Reading {
    if @has_reading(key) and is_within(key, sensor, channel, span) {
      result.has(key) or (result.size == 2 and span.has_in_order(result[1].2, key.2))
    }
  }

  @readings_along(sensor, channel, span).limit(2).keys()
}

// The first reading that isn't the fill, and then a rival at its time if it has one.
fn State.first_real_readings(
  self,
  sensor: Str,
  channel: Str,
  fill: Value?,
  span: Span,
  edit work: Int,
) -> List<Reading> {
  claim result.size <= 2
  claim every key in result {
    @has_reading(key) and is_within(key, sensor, channel, span) and key.3 != fill
  }

  claim if result.size == 2 { result[0] != result[1] and result[0].2 == result[1].2 }
  claim every key: Reading {
    if @has_reading(key) and is_within(key, sensor, channel, span) and key.3 != fill {
      result.first() is some(first)
        and span.has_in_order(first.2, key.2)
        and (key == first or key.2 != first.2 or result.size == 2)
    }
  }

  var keys = List<Reading>()
  for row in @readings_along(sensor, channel, span) {
    invariant keys.size <= 1
    invariant every kept in keys {
      @has_reading(kept)
        and is_within(kept, sensor, channel, span)
        and kept.3 != fill
        and _rest.rows_left().get(kept) is none
    }

    invariant every other: Reading {
      if @has_reading(other) and is_within(other, sensor, channel, span) {
        if _rest.rows_left().get(other) is none {
          other.3 == fill or keys.first() == other
        } else {
          keys.first() is not some(kept) or span.has_in_order(kept.2, other.2)
        }
      }
    }

    key = row.key()
    if keys.first() is some(first) and key.2 != first.2 { break }
    if key.3 == fill { work += costs.reading } else { keys.push(key) }
    if keys.size == 2 { break }
  }

  keys
}

pub fn State.readings_along(
  self,
  sensor: Str,
  channel: Str,
  span: Span,
) -> store.Iter<Reading, (), store.OnDisk> {
  claim every key: Reading {
    (result.plan.rows.get(key) is not none)
      == (@has_reading(key) and is_within(key, sensor, channel, span))
  }

  low = readings_at(sensor, channel, min(span.start, span.end))
  high = readings_at(sensor, channel, max(span.start, span.end))
  rows = @readings.all().under((sensor, channel)).from(low).through(high)
  prove every key: Reading {
    (rows.plan.rows.get(key) is not none)
      == (@has_reading(key) and is_within(key, sensor, channel, span))
  } by {
    keys_go_by_time(sensor, channel, min(span.start, span.end), key)
    keys_go_by_time(sensor, channel, max(span.start, span.end), key)
  }

  if span.is_backward() { rows.reversed() } else { rows }
}

fn readings_at(sensor: Str, channel: Str, time: Moment) -> store.Prefix<Reading> {
  (sensor, channel, time)
}

proof fn keys_go_by_time(sensor: Str, channel: Str, time: Moment, key: Reading) {
  claim if key.0 == sensor and key.1 == channel {
    readings_at(sensor, channel, time).follows(key) == (key.2 < time)
      and readings_at(sensor, channel, time).covers(key) == (key.2 == time)
  }
}

pub spec fn is_within(reading: Reading, sensor: Str, channel: Str, span: Span) -> Bool {
  reading.0 == sensor and reading.1 == channel and span.covers(reading.2)
}
