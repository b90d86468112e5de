// Rates a series when it's asked for. No flag is ever stored, so a late reading or a new recipe has
// nothing to bring up to date.
import ./checks { Check, Evidence, Outcome, Rule }
import ./flags { CheckResult, Finding, Flag, Mark }
import ./recipes { Recipe, Series }
import ./samples { Period, Sample }
import ./state { State }
import ./timeline { SeriesId, Timeline, tick }

pub data Query {
  sensor: Text,
  neighbor: Text?,
  recipe: Recipe,
  lineage: List<Series>,
  period: Period,
  quality: Flag,  // the worst that's wanted
  limit: Int,
}

// `marks` has those of everything that it's derived from, and then its own.
pub data Point { time: Moment, flag: Flag, finding: Finding, marks: List<Mark> }

// `next` is the time to go on from, if there may be more.
pub data Page { points: List<Point>, next: Moment? }

// About a tenth of a second, in the units of `Timeline.work`.
const work_per_page = 1_000_000

// This covers the mark that a check may add to the reply.
const work_per_check = 20

// A page ends early once it has taken `max_work`, so that neither a costly recipe nor a long
// stretch with no wanted points can overrun a request's time.
pub fn page(state: State, query: Query, max_work: Int = work_per_page) -> Page {
  proved require query.recipe.describes(query.lineage)
  claim every point in result.points { point.flag.doubt <= query.quality.doubt }

  var rater = Rater(state, query), points = List<Point>()
  last = query.period.to - tick
  var next = rater.own.next_time(query.period.from, last)
  while next is some(time) {
    if rater.point_at(time) is some(point) and point.flag.is_as_good_as(query.quality) {
      points.push(point)
    }

    next = rater.own.next_time(time + tick, last)
    if points.size >= query.limit or rater.work() >= max_work { break }
  }

  Page { points, next }
}

type Rater { lineage: [Series], own: Timeline, neighbor: Timeline?, checks_run: Int = 0 }

fn Rater.new(state: State, query: Query) -> Rater {
  proved require query.recipe.describes(query.lineage)

  Rater {
    lineage: query.lineage,
    own: Timeline(state, query.sensor, query.recipe, query.lineage),
    neighbor: match query.neighbor {
      some(name) => Timeline(state, name, query.recipe, query.lineage)
      none => none
    },
  }
}

fn Rater.work(self) -> Int {
  @own.work + (@neighbor?.work else 0) + @checks_run * work_per_check
}

fn Rater.point_at(edit self, time: Moment) -> Point? {
  var samples = List<Sample>()
  for series in 0..@lineage.size { samples.push(try @own.at(series, time)) }

  findings = List.filled_by(samples.size, series => @examine(series, samples[series]))
  wanted = findings.size - 1
  marks = findings.flat_map(finding => finding.marks())
  Point { time, flag: flags.rate(findings)[wanted], finding: findings[wanted], marks }
}

fn Rater.examine(edit self, id: SeriesId, sample: Sample) -> Finding {
  lineage = @lineage
  series = lineage[id]
  results = series.checks.map(check => @run(check, id, sample))
  Finding {
    series: series.name,
    inputs: series.inputs,
    value: sample.value,
    checks: results,
    ruling: @own.ruling_at(id, sample.time),
  }
}

fn Rater.run(edit self, check: Check, series: SeriesId, sample: Sample) -> CheckResult {
  outcome: Outcome = match sample.value {
    none => :not_enough_data
    some(value) => {
      evidence = @evidence_for(check.rule, series, sample.time)
      check.rule.judge(sample.time, value, evidence)
    }
  }

  @checks_run += 1
  CheckResult { name: check.name, severity: check.flag, outcome }
}

fn Rater.evidence_for(edit self, rule: Rule, series: SeriesId, time: Moment) -> Evidence {
  match rule {
    :range(_) => Evidence {}
    :spike(spike) => {
      gap = Duration.from_seconds(spike.max_gap_seconds)
      Evidence { earlier: @own.before(series, time, gap, 1), next: @own.after(series, time, gap) }
    }
    :stuck(stuck) => {
      gap = Duration.from_seconds(stuck.max_gap_seconds)
      Evidence { earlier: @own.before(series, time, gap, stuck.count - 1) }
    }
    :neighbor(neighbor) => {
      gap = Duration.from_seconds(neighbor.max_gap_seconds)
      edit other = @neighbor else return Evidence {}
      Evidence { neighbor: other.nearest(series, time, gap) }
    }
  }
}
