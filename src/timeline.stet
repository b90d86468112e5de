// Finds a sensor's samples by time. Points near each other look at the same samples, so it
// remembers what it has found. It lasts for one read of one State, so that's never stale.
import ./advisories { Notice }
import ./checks { longest_gap_seconds }
import ./costs
import ./flags { Ruling }
import ./formulas { Formula }
import ./history { History }
import ./overlap { Source }
import ./recipes { Recipe, Series }
import ./records { standing_advisories }
import ./samples { Sample, Span, Value }
import ./schedule { Schedule }
import ./state { State }

// The smallest step from one Moment to another.
pub const tick = 1us

// How far one step toward the next point may go through fills. It's as far as a check may look.
const max_skip = Duration.from_seconds(longest_gap_seconds)

// A series' position in the lineage.
pub type SeriesId = Size

// The times in a row that a search has tried without finding a point. `series` has each series that
// had no sample at one of them.
pub data Misses { count: Int = 0, series: List<SeriesId> = [] }

// After this many, it's cheaper to walk those series' channels side by side than to go on trying.
const max_misses = 16

pub fn Misses.add(edit self, id: SeriesId) {
  @count += 1
  @series.push_unique(id)
}

fn Misses.are_too_many(self) -> Bool { @count >= max_misses }

// For the first of a series' samples that a span reaches.
data Search { series: SeriesId, span: Span }

pub type Timeline {
  state: read State,
  sensor: Str,
  pub readonly lineage: [Series],
  // By series, start and whether it went backward, so that checks with different gaps share these.
  found: Map<(SeriesId, Moment, Bool), Sample> = Map(),
  fruitless: Set<Search> = Set(),
  // By series and reach, where the latest search for a nearest sample found nothing.
  empty_stretches: Map<(SeriesId, Duration), Span> = Map(),
  // By series and time, since many formulas may lead to one input.
  condemned: Map<(SeriesId, Moment), Bool> = Map(),
  // It's made when it's first needed, since that reads all of the sensor's advisories.
  schedule: Schedule? = none,
  // All that it has done so far, in the units of costs.stet.
  pub readonly work: Int = 0,
  pub readonly history: ProofOnly<History>,
}
  claim identical(@history.records, @state.records()) and @history.sensor == @sensor
  claim @history.recipe.describes(@lineage)
  // All that it remembers is true.
  claim every (id, start, is_backward), sample in @found {
    id < @lineage.size
      and (if is_backward { sample.time <= start } else { start <= sample.time })
      and @history.is_first(@lineage[id].name, Span { start, end: sample.time }, sample)
  }
  claim every search in @fruitless {
    search.series < @lineage.size
      and @history.is_first(@lineage[search.series].name, search.span, none)
  }
  claim every (id, _), stretch in @empty_stretches {
    id < @lineage.size and @history.has_none_inside(@lineage[id].name, stretch)
  }
  claim if @schedule is some(made) { identical(made.notices, @notices()) }
  claim every (id, time), is_condemned in @condemned {
    id < @lineage.size
      and is_condemned == @history.is_condemned(@notices(), @lineage[id].name, time)
  }

pub spec fn Timeline.notices(self) -> [Notice] { standing_advisories(@state.advisories, @sensor) }

pub fn Timeline.new(state: State, sensor: Str, recipe: Recipe, lineage: [Series]) -> Timeline {
  proved require recipe.describes(lineage)

  spec history = History { records: state.records(), recipe, sensor }
  Timeline { state, sensor, lineage, history: proof_only(history) }
}

// The first time from `start` through `end` at which every channel of the lineage might have a
// reading. It only looks so far, so the caller can give up on channels that go a long way without
// coinciding, or with only their fills. `misses` are the caller's, since its last point.
pub fn Timeline.next_time(edit self, start: Moment, end: Moment, misses: Misses) -> Moment? {
  proved require every id in misses.series { id < @lineage.size }
  claim if result is some(time) { start <= time <= end }
  claim if result is some(time) and not @lineage.is_empty() {
    @history.records.has_reading_at(@sensor, time)
  }

  claim every time: Moment {
    if start <= time <= end and @history.has_points(@lineage, time) {
      result is some(first) and first <= time
    }
  }

  if end < start { return none }
  if misses.are_too_many() { return @skip_ahead(misses.series, Span { start, end }) }
  var reached = start
  for series in 0..@lineage.size {
    invariant every time: Moment {
      if start <= time <= end and @history.has_points(@lineage, time) { reached <= time }
    }

    invariant series == 0 or @history.records.has_reading_at(@sensor, reached)

    if @lineage[series].formula is none {
      reached = try @next_reading_time(series, Span { start: reached, end })
    }
  }

  reached
}

// The time of a channel's first sample in a span. In a long run of fills, it stops at one of them.
fn Timeline.next_reading_time(edit self, id: SeriesId, span: Span) -> Moment? {
  require id < @lineage.size
  proved require @lineage[id].formula is none and not span.is_backward()
  claim if result is some(time) {
    span.covers(time) and @history.records.has_reading_at(@sensor, time)
  }

  claim every time: Moment {
    if span.covers(time) and @history.has_point(@lineage[id].name, time) {
      result is some(first) and first <= time
    }
  }

  lineage = @lineage
  if lineage[id].fill is none or span.end - span.start <= max_skip { return @find(id, span)?.time }
  horizon = span.start + max_skip
  if @find(id, Span { start: span.start, end: horizon }) is some(sample) { return sample.time }
  @find_reading(lineage[id].name, none, Span { start: horizon, end: span.end })?.time
}

pub fn Timeline.at(edit self, series: SeriesId, time: Moment) -> Sample? {
  require series < @lineage.size
  claim (result is not none) == @history.has_point(@lineage[series].name, time)
  claim if result is some(sample) {
    sample.time == time and sample.value == @history.value(@lineage[series].name, time)
  }

  @find(series, Span { start: time, end: time })
}

pub fn Timeline.after(edit self, series: SeriesId, time: Moment, max_gap: Duration) -> Sample? {
  require series < @lineage.size
  claim result == @history.after(@lineage[series].name, time, max_gap)

  @find(series, Span { start: time + tick, end: time + max_gap })
}

// Up to `count` samples, the latest first. It stops at a gap that's over `max_gap`.
pub fn Timeline.before(
  edit self,
  series: SeriesId,
  time: Moment,
  max_gap: Duration,
  count: Int,
) -> List<Sample> {
  require series < @lineage.size
  claim result == @history.before(@lineage[series].name, time, max_gap, count)

  var samples = List<Sample>(), reached = time
  while samples.size < count {
    invariant @history.before(@lineage[series].name, time, max_gap, count)
      == samples + @history.before(@lineage[series].name, reached, max_gap, count - samples.size)

    sample = @find(series, Span { start: reached - tick, end: reached - max_gap }) else break
    samples.push(sample)
    reached = sample.time
  }

  samples
}

// What a neighbor check compares with. If the nearest sample is condemned, no other stands in.
pub fn Timeline.reference(edit self, series: SeriesId, time: Moment, max_gap: Duration) -> Sample? {
  require series < @lineage.size
  claim result == @history.reference(@notices(), @lineage[series].name, time, max_gap)

  sample = try @nearest(series, time, max_gap)
  if @is_condemned(series, sample.time) { none } else { sample }
}

// It, or something that it's derived from, stands ruled bad or is under a bad advisory.
fn Timeline.is_condemned(edit self, id: SeriesId, time: Moment) -> Bool {
  require id < @lineage.size
  claim result == @history.is_condemned(@notices(), @lineage[id].name, time)

  @work += costs.lookup
  if @condemned.get((id, time)) is some(known) { return known }

  @work += costs.store_search
  lineage = @lineage
  spec input_names = @history.recipe.inputs_of(lineage[id].name)
  var has_condemned_input = false
  for done, input in lineage[id].inputs {
    invariant has_condemned_input
      == any i in 0..done { @history.is_condemned(@notices(), input_names[i], time) }

    // allow(may-not-terminate): a series' inputs come before it in the lineage.
    if @is_condemned(input, time) { has_condemned_input = true }
  }

  is_condemned = has_condemned_input
    or @ruling_at(id, time)?.verdict is some(:bad)
    or @advisories_at(id, time).any(notice => notice.severity is :bad)
  @condemned[(id, time)] = is_condemned
  is_condemned
}

// Of two that are equally near, it's the earlier.
fn Timeline.nearest(edit self, series: SeriesId, time: Moment, max_gap: Duration) -> Sample? {
  require series < @lineage.size
  claim result == @history.nearest(@lineage[series].name, time, max_gap)

  later = @find_skipping_empty(series, Span { start: time + tick, end: time + max_gap })
  earlier =
    @find_skipping_empty(series, Span { start: time, end: time - max_gap }) else return later
  if later is some(sample) and sample.time - time < time - earlier.time { later } else { earlier }
}

// It gives what `find` does, but skips the stretch in which the last search with the same reach
// found nothing. The spans around one point and the next are almost the same, and may have any
// number of readings that make no sample.
fn Timeline.find_skipping_empty(edit self, id: SeriesId, span: Span) -> Sample? {
  require id < @lineage.size
  claim result == @history.first(@lineage[id].name, span)

  key = (id, span.end - span.start)
  known = @empty_stretches.get(key) else Span { start: span.start, end: span.start }
  skipped = Span { start: span.clamp(known.start), end: span.clamp(known.end) }
  sample = if skipped.start != skipped.end and skipped.is_backward() == span.is_backward() {
    @find(id, Span { start: span.start, end: skipped.start })
      else @find(id, Span { start: skipped.end, end: span.end })
  } else {
    @find(id, span)
  }

  @empty_stretches[key] = Span { start: span.start, end: sample?.time else span.end }
  sample
}

fn Timeline.find(edit self, id: SeriesId, span: Span) -> Sample? {
  require id < @lineage.size
  claim result == @history.first(@lineage[id].name, span)

  @work += costs.lookup
  heading = (id, span.start, span.is_backward())
  if @found.get(heading) is some(known) {
    return if span.covers(known.time) { known } else { none }
  }

  search = Search { series: id, span }
  if @fruitless.has(search) { return none }

  lineage = @lineage
  series = lineage[id]
  sample = match series.formula {
    none => @find_reading(series.name, series.fill, span)
    // allow(may-not-terminate): a series' inputs come before it in the lineage.
    some(formula) => @find_derived(id, formula, span)
  }

  prove @history.is_first(series.name, span, sample)
  if sample is some(hit) { @found[heading] = hit } else { @fruitless.add(search) }
  sample
}

// A derived value has a sample at each time that all of its inputs do.
fn Timeline.find_derived(edit self, id: SeriesId, formula: Formula, span: Span) -> Sample? {
  require id < @lineage.size
  proved require identical(@lineage[id].formula, some(formula))
  claim @history.is_first(@lineage[id].name, span, result)

  lineage = @lineage
  inputs = lineage[id].inputs
  spec name = lineage[id].name
  spec input_names = @history.recipe.inputs_of(name)
  var time = span.start, values = List<Value?>(), misses = Misses {}
  while values.size < inputs.size {
    invariant span.covers(time) and values.size <= inputs.size
    invariant every i in 0..values.size { @history.has_point(input_names[i], time) }
    invariant every input in misses.series { inputs.has(input) }
    invariant identical(values, @history.input_values(name, time, values.size))
    invariant every other: Moment {
      if span.covers(other) and @history.has_point(name, other) { span.has_in_order(time, other) }
    }

    // So skipping to this input's next sample passes none of the derived value's.
    prove every other: Moment {
      if @history.has_point(name, other) { @history.has_point(input_names[values.size], other) }
    }

    sample = try @find(inputs[values.size], Span { start: time, end: span.end })
    if sample.time != time { misses.add(inputs[values.size]) }
    is_match = values.is_empty() or sample.time == time
    if is_match { values.push(sample.value) } else { values.clear() }
    time = sample.time
    if not is_match and misses.are_too_many() {
      time = try @skip_ahead(misses.series, Span { start: time, end: span.end })
    }
  }

  Sample { time, value: formula.evaluate_if_known(values) }
}

// A time in the span that's no further than the first at which all of these series have a sample.
fn Timeline.skip_ahead(edit self, ids: [SeriesId], span: Span) -> Moment? {
  claim if result is some(time) {
    span.covers(time) and @history.records.has_reading_at(@sensor, time)
  }

  claim every time: Moment {
    if span.covers(time) and @have_points(ids, time) {
      result is some(first) and span.has_in_order(first, time)
    }
  }

  overlap.skip_ahead(@state, @sensor, @sources_of(ids), span, edit @work)
}

// The channels that these series are, or are derived from.
fn Timeline.sources_of(self, ids: [SeriesId]) -> List<Source> {
  claim every time: Moment {
    if @have_points(ids, time) { overlap.is_shared(@state, @sensor, result, time) }
  }

  var needed = copy ids, sources = List<Source>()
  for id, series in reverse @lineage {
    invariant every time: Moment {
      if @have_points(ids, time) {
        @have_points(needed, time) and overlap.is_shared(@state, @sensor, sources, time)
      }
    }

    if not needed.has(id) { continue }
    needed.extend(series.inputs)
    if series.formula is none {
      sources.push(Source { channel: series.name, fill: series.fill })
    }
  }

  sources
}

spec fn Timeline.have_points(self, ids: [SeriesId], time: Moment) -> Bool {
  every id in ids {
    id < @lineage.size and @history.has_point(@lineage[id].name, time)
  }
}

fn Timeline.find_reading(edit self, channel: Str, fill: Value?, span: Span) -> Sample? {
  @state.first_sample(@sensor, channel, fill, span, edit @work)
}

pub fn Timeline.ruling_at(self, series: SeriesId, time: Moment) -> Ruling? {
  require series < @lineage.size
  claim result == @history.records.standing_ruling(@history.sensor, @lineage[series].name, time)

  @state.standing_ruling(@sensor, @lineage[series].name, time)
}

// One on every channel isn't on a derived value, which only inherits its marks.
pub fn Timeline.advisories_at(edit self, id: SeriesId, time: Moment) -> List<Notice> {
  require id < @lineage.size
  claim identical(result, @history.advisories_on(@notices(), @lineage[id].name, time))

  if @schedule is none { @schedule = Schedule(@state.notices(@sensor)) }
  schedule = @schedule else panic("it has just been made")
  series = @lineage[id]
  schedule.covering(time).filter(notice => {
    notice.series == series.name or (notice.series is none and series.formula is none)
  })
}
