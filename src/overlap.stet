// Looks for a time that several channels share, by going through their readings side by side. Where
// they're out of step, that costs far less than a search of the store for each reading.
import server/store
import ./costs
import ./samples { Span, Value }
import ./state { Reading, State, is_within }

// How many readings one call compares before it gives up.
const max_steps = 10_000

// A channel that's further behind than this many readings catches up by a search of the store.
const max_lag = 16

pub data Source { channel: Text, fill: Value? }

// The first time in the span at which every source has a reading other than its fill. If that's far
// off, it stops at some reading on the way, so that a page can end there.
pub fn skip_ahead(
  state: State,
  sensor: Str,
  sources: [Source],
  span: Span,
  edit work: Int,
) -> Moment? {
  require not sources.is_empty()
  claim if result is some(reached) {
    span.covers(reached) and state.records().has_reading_at(sensor, reached)
  }

  claim every common: Moment {
    if span.covers(common) and is_shared(state, sensor, sources, common) {
      result is some(reached) and span.has_in_order(reached, common)
    }
  }

  var cursors = List<Cursor>()
  for source in sources {
    cursors.push(Cursor(state, sensor, source, span))
    work += costs.store_search
  }

  // The first `agreed` cursors have each given a real reading at `time`.
  var time = span.start, agreed = 0
  for step in 0..max_steps {
    invariant span.covers(time) and (step == 0 or state.records().has_reading_at(sensor, time))
    invariant every cursor in cursors { cursor.is_for(state, sensor, sources, span) }
    invariant every common: Moment {
      if span.covers(common) and is_shared(state, sensor, sources, common) {
        span.has_in_order(time, common) and every i in 0..cursors.size {
          (i < agreed and common == time) or cursors[i].has_left(common)
        }
      }
    }

    (_, _, at, value) = try cursors[agreed].next_from(time, edit work)
    is_real = value != cursors[agreed].source.fill
    if at != time {
      // Those that disagree come to the front, so the rest are seldom read.
      cursors.swap(0, agreed)
      time = at
      agreed = 0
    }

    if is_real { agreed += 1 }
    if agreed == cursors.size { break }
  }

  time
}

pub spec fn is_shared(state: State, sensor: Str, sources: [Source], time: Moment) -> Bool {
  every source in sources {
    state.records().is_measured(sensor, source.channel, source.fill, time)
  }
}

// One channel's readings along a span.
type Cursor {
  state: read State,
  sensor: Str,
  source: read Source,
  span: Span,
  rows: store.Iter<Reading, (), store.OnDisk>,
}
  claim @rows.plan.is_exact and not @rows.plan.is_limited
  claim every key: Reading {
    if @rows.rows_left().get(key) is not none { @rows.plan.rows.get(key) is not none }
  }
  claim every key: Reading {
    if @rows.plan.rows.get(key) is not none {
      @state.has_reading(key)
        and is_within(key, @sensor, @source.channel, @span)
        and (@rows.plan.is_reversed == @span.is_backward() or key.2 == @span.end)
    }
  }

spec fn Cursor.is_for(self, state: State, sensor: Str, sources: [Source], span: Span) -> Bool {
  identical(@state, state) and @sensor == sensor and sources.has(@source) and @span == span
}

// A reading at that time, other than the fill, is still to come.
spec fn Cursor.has_left(self, time: Moment) -> Bool {
  any key: Reading {
    @rows.rows_left().get(key) is not none and key.2 == time and key.3 != @source.fill
  }
}

fn Cursor.new(state: State, sensor: Str, source: Source, span: Span) -> Cursor {
  claim every time: Moment {
    if span.covers(time)
        and state.records().is_measured(sensor, source.channel, source.fill, time) {
      result.has_left(time)
    }
  }

  Cursor { state, sensor, source, span, rows: state.readings_along(sensor, source.channel, span) }
}

// The next reading that's at `time` or further along.
fn Cursor.next_from(edit self, time: Moment, edit work: Int) -> Reading? {
  proved require @span.covers(time)

  spec ahead = Span { start: time, end: old @span.end }
  claim if result is some(key) {
    @state.has_reading(key) and is_within(key, @sensor, @source.channel, ahead)
  }

  claim every other: Moment {
    if ahead.covers(other) and (old self).has_left(other) {
      result is some(key)
        and @span.has_in_order(key.2, other)
        and (@has_left(other) or (key.2 == other and key.3 != @source.fill))
    }
  }

  rest = Span { start: time, end: @span.end }
  for _ in 0..=max_lag {
    invariant every other: Moment {
      if ahead.covers(other) and (old self).has_left(other) { @has_left(other) }
    }

    work += costs.reading
    key = (try @rows.next()).key()
    if rest.covers(key.2) { return key }
  }

  work += costs.store_search
  @rows = @state.readings_along(@sensor, @source.channel, rest)
  prove every other: Moment {
    if ahead.covers(other) and (old self).has_left(other) { @has_left(other) }
  }

  (try @rows.next()).key()
}
