// Finds a sensor's samples by time. Points near each other look at the same samples, so it
// remembers what it has found. It lasts for one read of one State, so that's never stale.
import ./flags { Ruling }
import ./formulas { Formula }
import ./recipes { Series }
import ./samples { Sample }
import ./state { State }

// The smallest step from one Moment to another.
pub const tick = 1us

// About how many remembered searches cost as much as one search of the store.
const store_search_work = 40

// A series' position in the lineage.
pub type SeriesId = Size

// For the sample nearest to `start`, among those from there to `end`. `end` may be the earlier.
data Search { series: SeriesId, start: Moment, end: Moment }

fn Search.is_backward(self) -> Bool { @end < @start }

fn Search.covers(self, time: Moment) -> Bool { min(@start, @end) <= time <= max(@start, @end) }

pub type Timeline {
  state: read State,
  sensor: Str,
  lineage: [Series],
  // By series, start and whether it went backward, so that checks with different gaps share these.
  found: Map<(SeriesId, Moment, Bool), Sample> = Map(),
  fruitless: Set<Search> = Set(),
  pub readonly work: Int = 0,
}

pub fn Timeline.new(state: State, sensor: Str, lineage: [Series]) -> Timeline {
  Timeline { state, sensor, lineage }
}

// The first time from `start` through `end` at which every channel of the lineage might have a
// reading. It takes one search for each channel, so the caller can give up on channels that go a
// long way without coinciding.
pub fn Timeline.next_time(edit self, start: Moment, end: Moment) -> Moment? {
  if end < start { return none }
  var reached = start
  for series in 0..@lineage.size {
    if @lineage[series].formula is none {
      reached = try @find(Search { series, start: reached, end })?.time
    }
  }

  reached
}

pub fn Timeline.at(edit self, series: SeriesId, time: Moment) -> Sample? {
  @find(Search { series, start: time, end: time })
}

pub fn Timeline.after(edit self, series: SeriesId, time: Moment, max_gap: Duration) -> Sample? {
  @find(Search { series, start: time + tick, end: time + max_gap })
}

// Up to `count` samples, the latest first. It stops at a gap that's over `max_gap`.
pub fn Timeline.before(
  edit self,
  series: SeriesId,
  time: Moment,
  max_gap: Duration,
  count: Int,
) -> List<Sample> {
  var samples = List<Sample>(), reached = time
  while samples.size < count {
    sample = @find(Search { series, start: reached - tick, end: reached - max_gap }) else break
    samples.push(sample)
    reached = sample.time
  }

  samples
}

// Of two that are equally near, it's the earlier.
pub fn Timeline.nearest(edit self, series: SeriesId, time: Moment, max_gap: Duration) -> Sample? {
  later = @after(series, time, max_gap)
  earlier = @find(Search { series, start: time, end: time - max_gap }) else return later
  if later is some(sample) and sample.time - time < time - earlier.time { later } else { earlier }
}

fn Timeline.find(edit self, search: Search) -> Sample? {
  @work += 1
  heading = (search.series, search.start, search.is_backward())
  if @found.get(heading) is some(known) {
    return if search.covers(known.time) { known } else { none }
  }

  if @fruitless.has(search) { return none }

  lineage = @lineage
  series = lineage[search.series]
  sample = match series.formula {
    none => @find_reading(series.name, search)
    // allow(may-not-terminate): a series' inputs come before it in the lineage.
    some(formula) => @find_derived(formula, series.inputs, search)
  }

  if sample is some(hit) { @found[heading] = hit } else { @fruitless.add(search) }
  sample
}

// A derived value has a sample at each time that all of its inputs do.
fn Timeline.find_derived(
  edit self,
  formula: Formula,
  inputs: [SeriesId],
  search: Search,
) -> Sample? {
  var time = search.start, matched = List<Sample>()
  while matched.size < inputs.size {
    sample = try @find(Search { series: inputs[matched.size], start: time, end: search.end })
    is_match = matched.is_empty() or sample.time == time
    if is_match { matched.push(sample) } else { matched.clear() }
    time = sample.time
  }

  values = matched.filter_map(sample => sample.value)
  Sample { time, value: if values.size == inputs.size { formula.evaluate(values) } else { none } }
}

fn Timeline.find_reading(edit self, channel: Str, search: Search) -> Sample? {
  @work += store_search_work
  Search { start, end, .. } = search
  rows = @state.readings.all()
    .from((@sensor, channel, min(start, end)))
    .through((@sensor, channel, max(start, end)))

  // The second row shows whether the first has a rival at its time.
  keys = (if search.is_backward() { rows.reversed() } else { rows }).limit(2).keys()
  (_, _, time, value) = try keys.first()
  if keys.get(1)?.2 != time { return Sample { time, value } }
  Sample { time, value: @state.standing_ruling(@sensor, channel, time)?.chosen_value() }
}

pub fn Timeline.ruling_at(self, series: SeriesId, time: Moment) -> Ruling? {
  @state.standing_ruling(@sensor, @lineage[series].name, time)
}
