// Finds a sensor's samples by time. Points near each other look at the same samples, so it
// remembers what it has found. It lasts for one read of one State, so that's never stale.
import ./samples { Sample }
import ./state { State }

// The smallest step from one Moment to another.
pub const tick = 1us

// About how many remembered searches cost as much as one search of the store.
const store_search_work = 40

// For the sample nearest to `start`, among those from there to `end`. `end` may be the earlier.
data Search { start: Moment, end: Moment }

pub type Timeline {
  state: read State,
  sensor: Str,
  channel: Str,
  found: Map<Search, Sample?> = Map(),
  pub readonly work: Int = 0,
}

pub fn Timeline.new(state: State, sensor: Str, channel: Str) -> Timeline {
  Timeline { state, sensor, channel }
}

// The first time from `start` through `end` at which there's a sample.
pub fn Timeline.next_time(edit self, start: Moment, end: Moment) -> Moment? {
  if end < start { return none }
  @find(Search { start, end })?.time
}

pub fn Timeline.at(edit self, time: Moment) -> Sample? { @find(Search { start: time, end: time }) }

pub fn Timeline.after(edit self, time: Moment, max_gap: Duration) -> Sample? {
  @find(Search { start: time + tick, end: time + max_gap })
}

// Up to `count` samples, the latest first. It stops at a gap that's over `max_gap`.
pub fn Timeline.before(edit self, time: Moment, max_gap: Duration, count: Int) -> List<Sample> {
  var samples = List<Sample>(), reached = time
  while samples.size < count {
    sample = @find(Search { start: reached - tick, end: reached - max_gap }) else break
    samples.push(sample)
    reached = sample.time
  }

  samples
}

// Of two that are equally near, it's the earlier.
pub fn Timeline.nearest(edit self, time: Moment, max_gap: Duration) -> Sample? {
  later = @after(time, max_gap)
  earlier = @find(Search { start: time, end: time - max_gap }) else return later
  if later is some(sample) and sample.time - time < time - earlier.time { later } else { earlier }
}

fn Timeline.find(edit self, search: Search) -> Sample? {
  @work += 1
  if @found.get(search) is some(known) { return known }
  sample = @find_reading(@channel, search)
  @found[search] = sample
  sample
}

fn Timeline.find_reading(edit self, channel: Str, search: Search) -> Sample? {
  @work += store_search_work
  Search { start, end } = search
  rows = @state.readings.all()
    .from((@sensor, channel, min(start, end)))
    .through((@sensor, channel, max(start, end)))

  // The second row shows whether the first has a rival at its time.
  keys = (if end < start { rows.reversed() } else { rows }).limit(2).keys()
  (_, _, time, value) = try keys.first()
  has_rival = keys.get(1)?.2 == time
  Sample { time, value: if has_rival { none } else { value } }
}
