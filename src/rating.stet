// Rates a series when it's asked for. No flag is ever stored, so a late reading or a new recipe has
// nothing to bring up to date.
import ./advisories { AdvisoryVerdict, Notice }
import ./checks { Check, Evidence, Outcome, Rule }
import ./costs
import ./expected { Expected }
import ./flags { CheckResult, Finding, Flag, Mark }
import ./history { History }
import ./recipes { Channel, Recipe, Series }
import ./records { is_latest, standing_advisories }
import ./samples { Period, Sample, Span, Value }
import ./state { Reading, RevisionKey, State }
import ./timeline { Misses, SeriesId, Timeline, tick }

part promises, proofs/advisories, proofs/fills, proofs/rating

pub data Query {
  sensor: Text,
  neighbor: Text?,
  recipe: Recipe,
  lineage: List<Series>,
  period: Period,
  quality: Flag,  // the worst that's wanted
  limit: Int,
}

// It has the lineage that its recipe gives for one series.
pub spec fn Query.is_valid(self) -> Bool { @recipe.has_lineage(@series(), @lineage) }

pub spec fn Query.series(self) -> Str { last_name(@lineage) }

spec fn last_name(lineage: [Series]) -> Str { lineage.last()?.name else "" }

pub spec fn Query.expected(self, state: State) -> Expected {
  own = History { records: state.records(), recipe: @recipe, sensor: @sensor }
  Expected {
    own,
    notices: standing_advisories(state.advisories, @sensor),
    neighbor: if @neighbor is some(sensor) { History { ..own, sensor } } else { none },
    neighbor_notices: if @neighbor is some(sensor) {
      standing_advisories(state.advisories, sensor)
    } else {
      []
    },
  }
}

// Whether there's a point at that time, of the quality that's asked for.
pub spec fn Query.wants(self, state: State, time: Moment) -> Bool {
  @expected(state).own.has_point(@series(), time) and any flag: Flag {
    @expected(state).has_flag(@series(), time, flag) and flag.doubt <= @quality.doubt
  }
}

// `marks` has those of everything that it's derived from, and then its own.
pub data Point { time: Moment, flag: Flag, finding: Finding, marks: List<Mark> }

// `next` is the time to go on from, if there may be more. `work` is all that the page took.
pub data Page { points: List<Point>, next: Moment?, work: Int = 0 }

// Whether a time is in the part of the query's period that this page answers for.
pub spec fn Page.covers(self, query: Query, time: Moment) -> Bool {
  query.period.from <= time < (@next else query.period.to)
}

// A page ends early once it has taken `max_work`, as with a costly recipe or a long stretch with no
// wanted points. Its costliest point isn't counted, since that one fills the timelines for the
// rest, and the next page would have to fill them again. Nothing limits the work of one point.
pub fn page(state: State, query: Query, max_work: Int = costs.page_budget) -> Page {
  proved require query.is_valid()
  claim every point in result.points { point.flag.doubt <= query.quality.doubt }

  // Each point has the value, the outcomes, the ruling, the flag and the marks that it should.
  claim every point in result.points { query.expected(state).has(query.series(), point) }

  // It has each wanted point in its part of the period, once and in order, and none from outside.
  claim every point in result.points { result.covers(query, point.time) }
  claim every at in 1..result.points.size { result.points[at - 1].time < result.points[at].time }
  claim every time: Moment {
    if result.covers(query, time) and query.wants(state, time) {
      result.points.any(point => point.time == time)
    }
  }

  // Paging moves forward within the period, and only to the time of one of the sensor's readings.
  // So each page after the first starts at a different reading.
  claim if result.next is some(time) { query.period.from < time < query.period.to }
  claim if result.next is some(time) { state.records().has_reading_at(query.sensor, time) }
  claim result.points.size <= max(query.limit, 1)

  if query.period.to <= query.period.from { return Page { points: [], next: none } }
  var rater = Rater(state, query), points = List<Point>()
  prove every time: Moment {
    if query.wants(state, time) { rater.own.history.has_points(query.lineage, time) }
  } by {
    lineage_has_points(rater.own.history, query.lineage, time)
  }

  last = query.period.to - tick
  var misses = Misses {}, costliest = 0
  var next = rater.own.next_time(query.period.from, last, misses)
  while next is some(time) {
    invariant identical(rater.expected(), query.expected(state))
      and identical(rater.lineage, query.lineage)
    invariant if next is some(ahead) { query.period.from <= ahead < query.period.to }

    invariant every done: Moment {
      if query.period.from <= done < (next else query.period.to) and query.wants(state, done) {
        points.any(point => point.time == done)
      }
    }

    work_before = rater.work()
    found = rater.point_at(time)
    if found is none { misses.add(query.lineage.size - 1) } else { misses = Misses {} }
    if take found is some(point) and point.flag.is_as_good_as(query.quality) { points.push(point) }

    costliest = max(costliest, rater.work() - work_before)
    next = rater.own.next_time(time + tick, last, misses)
    if points.size >= query.limit or rater.work() - costliest >= max_work { break }
  }

  Page { points, next, work: rater.work() }
}

type Rater { lineage: [Series], own: Timeline, neighbor: Timeline?, possible_marks: Int = 0 }
  claim identical(@own.lineage, @lineage)
  claim if @neighbor is some(other) { identical(other.lineage, @lineage) }
  claim @own.history.recipe.has_lineage(last_name(@lineage), @lineage)
  claim every method { identical(@expected(), (old self).expected()) }

spec fn Rater.expected(self) -> Expected {
  Expected {
    own: @own.history,
    notices: @own.notices(),
    neighbor: if @neighbor is some(other) { some(other.history) } else { none },
    neighbor_notices: if @neighbor is some(other) { other.notices() } else { [] },
  }
}

fn Rater.new(state: State, query: Query) -> Rater {
  proved require query.is_valid()
  claim identical(result.expected(), query.expected(state))
    and identical(result.lineage, query.lineage)

  Rater {
    lineage: query.lineage,
    own: Timeline(state, query.sensor, query.recipe, query.lineage),
    neighbor: match query.neighbor {
      some(name) => Timeline(state, name, query.recipe, query.lineage)
      none => none
    },
  }
}

fn Rater.work(self) -> Int {
  @own.work + (@neighbor?.work else 0) + @possible_marks * costs.mark
}

fn Rater.point_at(edit self, time: Moment) -> Point? {
  claim (result is not none) == @own.history.has_point(last_name(@lineage), time)
  claim if result is some(point) {
    point.time == time and @expected().has(last_name(@lineage), point)
  }

  proof lineage_has_points(@own.history, @lineage, time)
  var samples = List<Sample>()
  for series in 0..@lineage.size {
    invariant identical(@expected(), (old self).expected()) and samples.size == series
    invariant every id in 0..series {
      samples[id].time == time and @own.history.has_sample(@lineage[id].name, samples[id])
    }

    samples.push(try @own.at(series, time))
  }

  var findings = List<Finding>()
  for series, sample in samples {
    invariant identical(@expected(), (old self).expected()) and findings.size == series
    invariant every id in 0..series { is_finding(@expected(), @lineage[id], time, findings[id]) }

    findings.push(@examine(series, sample))
  }

  rated = flags.rate(findings)
  wanted = findings.size - 1
  marks = flags.marks_of(findings)
  proof flags_are_expected(@expected(), @lineage, time, findings, rated, wanted)
  prove every mark: Mark {
    marks.has(mark) == @expected().has_mark(last_name(@lineage), time, mark)
  } by {
    marks_are_expected(@expected(), @lineage, time, findings, mark)
  }

  Point { time, flag: rated[wanted], finding: findings[wanted], marks }
}

fn Rater.examine(edit self, id: SeriesId, sample: Sample) -> Finding {
  require id < @lineage.size
  proved require @own.history.has_sample(@lineage[id].name, sample)
  claim is_finding(@expected(), @lineage[id], sample.time, result)

  lineage = @lineage
  series = lineage[id]
  results = series.checks.map(check => @run(check, id, sample))
  notices = @own.advisories_at(id, sample.time)
  @possible_marks += notices.size
  Finding {
    series: series.name,
    inputs: series.inputs,
    value: sample.value,
    checks: results,
    ruling: @own.ruling_at(id, sample.time),
    advisories: notices,
  }
}

fn Rater.run(edit self, check: Check, series: SeriesId, sample: Sample) -> CheckResult {
  require series < @lineage.size
  proved require @own.history.has_sample(@lineage[series].name, sample)
  claim result == @expected().result_of(check, @lineage[series].name, sample.time)

  outcome: Outcome = match sample.value {
    none => :not_enough_data
    some(value) => {
      evidence = @evidence_for(check.rule, series, sample.time)
      check.rule.judge(sample.time, value, evidence)
    }
  }

  @possible_marks += 1
  CheckResult { name: check.name, severity: check.flag, outcome }
}

fn Rater.evidence_for(edit self, rule: Rule, series: SeriesId, time: Moment) -> Evidence {
  require series < @lineage.size
  claim result == @expected().evidence(rule, @lineage[series].name, time)

  match rule {
    :range(_) => Evidence {}
    :spike(spike) => {
      gap = Duration.from_seconds(spike.max_gap_seconds)
      Evidence { earlier: @own.before(series, time, gap, 1), next: @own.after(series, time, gap) }
    }
    :stuck(stuck) => {
      gap = Duration.from_seconds(stuck.max_gap_seconds)
      Evidence { earlier: @own.before(series, time, gap, stuck.count - 1) }
    }
    :neighbor(neighbor) => {
      gap = Duration.from_seconds(neighbor.max_gap_seconds)
      edit other = @neighbor else return Evidence {}
      Evidence { neighbor: other.reference(series, time, gap) }
    }
  }
}
