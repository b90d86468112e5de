// Rates a series when it's asked for. No flag is ever stored, so a late reading or a new recipe has
// nothing to bring up to date.
import ./checks { Evidence, Rule }
import ./flags { CheckResult, Finding, Flag, Mark }
import ./recipes { Channel }
import ./samples { Period, Sample }
import ./state { State }
import ./timeline { Timeline, tick }

pub data Query {
  sensor: Text,
  neighbor: Text?,
  channel: Channel,
  period: Period,
  quality: Flag,  // the worst that's wanted
  limit: Int,
}

pub data Point { time: Moment, flag: Flag, finding: Finding, marks: List<Mark> }

// `next` is the time to go on from, if there may be more.
pub data Page { points: List<Point>, next: Moment? }

// About a tenth of a second, in the units of `Timeline.work`.
const work_per_page = 1_000_000

// A page ends early once it has taken `max_work`, so that neither a costly recipe nor a long
// stretch with no wanted points can overrun a request's time.
pub fn page(state: State, query: Query, max_work: Int = work_per_page) -> Page {
  claim every point in result.points { point.flag.doubt <= query.quality.doubt }

  var rater = Rater(state, query), points = List<Point>()
  last = query.period.to - tick
  var next = rater.own.next_time(query.period.from, last)
  while next is some(time) {
    if rater.point_at(time) is some(point) and point.flag.is_as_good_as(query.quality) {
      points.push(point)
    }

    next = rater.own.next_time(time + tick, last)
    if points.size >= query.limit or rater.work() >= max_work { break }
  }

  Page { points, next }
}

type Rater { channel: read Channel, own: Timeline, neighbor: Timeline? }

fn Rater.new(state: State, query: Query) -> Rater {
  Rater {
    channel: query.channel,
    own: Timeline(state, query.sensor, query.channel.name),
    neighbor: if query.neighbor is some(name) {
      Timeline(state, name, query.channel.name)
    } else {
      none
    },
  }
}

fn Rater.work(self) -> Int { @own.work + (@neighbor?.work else 0) }

fn Rater.point_at(edit self, time: Moment) -> Point? {
  sample = try @own.at(time)
  var results = List<CheckResult>()
  for check in @channel.checks {
    results.push(CheckResult {
      name: check.name,
      severity: check.flag,
      outcome: @judge(check.rule, sample),
    })
  }

  finding = Finding { series: @channel.name, value: sample.value, checks: results }
  Point { time, flag: finding.own_flag(), marks: finding.marks(), finding }
}

fn Rater.judge(edit self, rule: Rule, sample: Sample) -> checks.Outcome {
  value = sample.value else return :not_enough_data
  rule.judge(sample.time, value, @evidence_for(rule, sample.time))
}

fn Rater.evidence_for(edit self, rule: Rule, time: Moment) -> Evidence {
  match rule {
    :range(_) => Evidence {}
    :spike(spike) => {
      gap = Duration.from_seconds(spike.max_gap_seconds)
      Evidence { earlier: @own.before(time, gap, 1), next: @own.after(time, gap) }
    }
    :stuck(stuck) => {
      gap = Duration.from_seconds(stuck.max_gap_seconds)
      Evidence { earlier: @own.before(time, gap, stuck.count - 1) }
    }
    :neighbor(neighbor) => {
      gap = Duration.from_seconds(neighbor.max_gap_seconds)
      edit other = @neighbor else return Evidence {}
      Evidence { neighbor: other.nearest(time, gap) }
    }
  }
}
