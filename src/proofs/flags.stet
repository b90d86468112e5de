// What follows from the definitions in facts.stet.
part of flags

// Three plain cases, which would catch a slip that `Facts.flag` and the code had in common.
pub proof fn flag_in_plain_cases(facts: Facts) {
  spec ruled = facts.ruling?.verdict.flag

  // A point with no value is bad.
  claim if facts.value is none { facts.flag() is :bad }

  // A ruling on the point's own value decides, unless an advisory is worse.
  claim if facts.value is not none and facts.ruling?.value == facts.value and ruled is some(flag) {
    facts.flag().doubt == max(flag.doubt, facts.advised_flag().doubt)
  }

  // With no ruling, it's good just when all of its checks passed and no advisory covers it. A
  // channel needs at least one check.
  claim if facts.value is not none and ruled is none {
    (facts.flag() is :good)
      == (facts.checks.all(check => check.outcome is :passed)
        and not (facts.is_channel and facts.checks.is_empty())
        and facts.advisories.is_empty())
  }
}

pub proof fn flag_has_a_mark(facts: Facts, series: Text) {
  require facts.series == series
  claim facts.flag() is :good or facts.explain(facts.flag())

  flag = facts.flag()
  prove every cause: Cause {
    if facts.call_for(Mark { series, cause, flag }) { facts.explain(flag) }
  }

  prove every notice in facts.advisories { facts.call_for(advisory_mark(series, notice)) }
  prove every check in facts.checks {
    if facts.call_for(Mark { series, cause: :failed, check: check.name, flag })
        or facts.call_for(Mark { series, cause: :not_enough_data, check: check.name, flag }) {
      facts.explain(flag)
    }
  }
}
