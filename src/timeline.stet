// Finds a sensor's samples by time. Points near each other look at the same samples, so it
// remembers what it has found. It lasts for one read of one State, so that's never stale.
import ./flags { Ruling }
import ./formulas { Formula }
import ./recipes { Series }
import ./samples { Sample, Span }
import ./state { State }

// The smallest step from one Moment to another.
pub const tick = 1us

// About how many remembered searches cost as much as one search of the store.
const store_search_work = 40

// A series' position in the lineage.
pub type SeriesId = Size

// For the first of a series' samples that a span reaches.
data Search { series: SeriesId, span: Span }

pub type Timeline {
  state: read State,
  sensor: Str,
  lineage: [Series],
  // By series, start and whether it went backward, so that checks with different gaps share these.
  found: Map<(SeriesId, Moment, Bool), Sample> = Map(),
  fruitless: Set<Search> = Set(),
  pub readonly work: Int = 0,
}

pub fn Timeline.new(state: State, sensor: Str, lineage: [Series]) -> Timeline {
  Timeline { state, sensor, lineage }
}

// The first time from `start` through `end` at which every channel of the lineage might have a
// reading. It takes one search for each channel, so the caller can give up on channels that go a
// long way without coinciding.
pub fn Timeline.next_time(edit self, start: Moment, end: Moment) -> Moment? {
  if end < start { return none }
  var reached = start
  for series in 0..@lineage.size {
    if @lineage[series].formula is none {
      reached = try @find(series, Span { start: reached, end })?.time
    }
  }

  reached
}

pub fn Timeline.at(edit self, series: SeriesId, time: Moment) -> Sample? {
  @find(series, Span { start: time, end: time })
}

pub fn Timeline.after(edit self, series: SeriesId, time: Moment, max_gap: Duration) -> Sample? {
  @find(series, Span { start: time + tick, end: time + max_gap })
}

// Up to `count` samples, the latest first. It stops at a gap that's over `max_gap`.
pub fn Timeline.before(
  edit self,
  series: SeriesId,
  time: Moment,
  max_gap: Duration,
  count: Int,
) -> List<Sample> {
  var samples = List<Sample>(), reached = time
  while samples.size < count {
    sample = @find(series, Span { start: reached - tick, end: reached - max_gap }) else break
    samples.push(sample)
    reached = sample.time
  }

  samples
}

// Of two that are equally near, it's the earlier.
pub fn Timeline.nearest(edit self, series: SeriesId, time: Moment, max_gap: Duration) -> Sample? {
  later = @after(series, time, max_gap)
  earlier = @find(series, Span { start: time, end: time - max_gap }) else return later
  if later is some(sample) and sample.time - time < time - earlier.time { later } else { earlier }
}

fn Timeline.find(edit self, id: SeriesId, span: Span) -> Sample? {
  @work += 1
  heading = (id, span.start, span.is_backward())
  if @found.get(heading) is some(known) {
    return if span.covers(known.time) { known } else { none }
  }

  search = Search { series: id, span }
  if @fruitless.has(search) { return none }

  lineage = @lineage
  series = lineage[id]
  sample = match series.formula {
    none => @find_reading(series.name, span)
    // allow(may-not-terminate): a series' inputs come before it in the lineage.
    some(formula) => @find_derived(formula, series.inputs, span)
  }

  if sample is some(hit) { @found[heading] = hit } else { @fruitless.add(search) }
  sample
}

// A derived value has a sample at each time that all of its inputs do.
fn Timeline.find_derived(edit self, formula: Formula, inputs: [SeriesId], span: Span) -> Sample? {
  var time = span.start, matched = List<Sample>()
  while matched.size < inputs.size {
    sample = try @find(inputs[matched.size], Span { start: time, end: span.end })
    is_match = matched.is_empty() or sample.time == time
    if is_match { matched.push(sample) } else { matched.clear() }
    time = sample.time
  }

  values = matched.filter_map(sample => sample.value)
  Sample { time, value: if values.size == inputs.size { formula.evaluate(values) } else { none } }
}

fn Timeline.find_reading(edit self, channel: Str, span: Span) -> Sample? {
  @work += store_search_work
  @state.first_sample(@sensor, channel, span)
}

pub fn Timeline.ruling_at(self, series: SeriesId, time: Moment) -> Ruling? {
  @state.standing_ruling(@sensor, @lineage[series].name, time)
}
