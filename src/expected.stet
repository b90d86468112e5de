// How a sensor's points have to be rated, given the stored records and a recipe. Nothing here runs.
// `rating.page` is proved to give exactly these.
import ./advisories { Notice }
import ./checks { Check, Evidence, Outcome, Rule }
import ./flags { CheckResult, Facts, Flag, Mark }
import ./history { History }
import ./rating { Point }

// The notices are each sensor's standing advisories.
pub spec data Expected {
  own: History,
  notices: List<Notice>,
  neighbor: History?,
  neighbor_notices: List<Notice>,
}

pub spec fn Expected.evidence(self, rule: Rule, series: Str, time: Moment) -> Evidence {
  match rule {
    :range(_) => Evidence {}
    :spike(spike) => Evidence {
      earlier: @own.before(series, time, 1s * spike.max_gap_seconds, 1),
      next: @own.after(series, time, 1s * spike.max_gap_seconds),
    }
    :stuck(stuck) => Evidence {
      earlier: @own.before(series, time, 1s * stuck.max_gap_seconds, stuck.count - 1),
    }
    :neighbor(neighbor) => Evidence {
      neighbor: @neighbor?.reference(
        @neighbor_notices,
        series,
        time,
        1s * neighbor.max_gap_seconds,
      ),
    }
  }
}

pub spec fn Expected.outcome(self, rule: Rule, series: Str, time: Moment) -> Outcome {
  value = @own.value(series, time) else return :not_enough_data
  evidence = @evidence(rule, series, time)
  if not rule.has_enough_data(time, evidence) { return :not_enough_data }
  if rule.is_broken(time, value, evidence) { :failed } else { :passed }
}

pub spec fn Expected.result_of(self, check: Check, series: Str, time: Moment) -> CheckResult {
  outcome = @outcome(check.rule, series, time)
  CheckResult { name: check.name, severity: check.flag, outcome }
}

pub spec fn Expected.facts(self, series: Str, time: Moment) -> Facts {
  Facts {
    series,
    is_channel: @own.recipe.formula_of(series) is none,
    value: @own.value(series, time),
    checks: @own.recipe.checks_of(series).map(check => @result_of(check, series, time)),
    ruling: @own.records.standing_ruling(@own.sensor, series, time),
    advisories: @own.advisories_on(@notices, series, time),
  }
}

// `flag` is the worst among the series and all that it's derived from.
pub spec fn Expected.has_flag(self, series: Str, time: Moment, flag: Flag) -> Bool {
  (every source: Text {
    if @own.recipe.draws_on(series, source) { @facts(source, time).flag().doubt <= flag.doubt }
  })
    and any source: Text {
      @own.recipe.draws_on(series, source) and @facts(source, time).flag() == flag
    }
}

pub spec fn Expected.has_mark(self, series: Str, time: Moment, mark: Mark) -> Bool {
  @own.recipe.draws_on(series, mark.series) and @facts(mark.series, time).call_for(mark)
}

pub spec fn Expected.has(self, series: Str, point: Point) -> Bool {
  @own.has_point(series, point.time)
    and @has_flag(series, point.time, point.flag)
    and identical(point.finding.facts(), @facts(series, point.time))
    and every mark: Mark { point.marks.has(mark) == @has_mark(series, point.time, mark) }
}
