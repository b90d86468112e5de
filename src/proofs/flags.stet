// What follows from the definitions in facts.stet.
part of flags

pub proof fn flag_has_a_mark(facts: Facts, series: Text) {
  require facts.series == series
  claim facts.flag() is :good or facts.explain(facts.flag())

  flag = facts.flag()
  prove every cause: Cause {
    if facts.call_for(Mark { series, cause, flag }) { facts.explain(flag) }
  }

  prove every notice in facts.advisories { facts.call_for(advisory_mark(series, notice)) }
  prove every check in facts.checks {
    if facts.call_for(Mark { series, cause: :failed, check: check.name, flag })
        or facts.call_for(Mark { series, cause: :not_enough_data, check: check.name, flag }) {
      facts.explain(flag)
    }
  }
}
