fn temp(outcomes: [(Outcome, Severity)]) -> Finding {
  results = outcomes.map(((outcome, severity)) => CheckResult { name: "check", severity, outcome })
  Finding { series: "temp", value: 10, checks: results }
}

test "a point takes the worst flag of its checks" {
  expect temp([(:passed, :bad), (:passed, :suspect)]).own_flag() == :good
  expect temp([(:passed, :bad), (:not_enough_data, :bad)]).own_flag() == :unchecked
  expect temp([(:not_enough_data, :bad), (:failed, :suspect)]).own_flag() == :suspect
  expect temp([(:failed, :bad), (:failed, :suspect)]).own_flag() == :bad
}

test "a channel with no checks is unchecked, and a point with no value is bad" {
  expect temp([]).marks() == [Mark { series: "temp", cause: :no_checks, flag: :unchecked }]
  expect Finding { ..temp([]), value: none }.marks()
    == [Mark { series: "temp", cause: :conflict, flag: :bad }]
}

test "a flag passes down through every value that's derived from it, and to no other" {
  lineage = [
    temp([(:failed, :suspect)]),
    temp([(:passed, :bad)]),
    Finding { ..temp([]), inputs: [1] },
    Finding { ..temp([(:passed, :bad)]), inputs: [2, 0] },
    Finding { ..temp([(:not_enough_data, :bad)]), inputs: [3] },
    Finding { ..temp([(:failed, :bad)]), inputs: [4] },
  ]

  expect rate(lineage) == [:suspect, :good, :good, :suspect, :suspect, :bad]
}

fn ruled(verdict: RulingVerdict, take finding: Finding) -> Finding {
  ruling = Ruling { verdict, value: 10, reason: "seen", technician: "tom", made_at: Moment.epoch() }
  Finding { ..finding, ruling }
}

test "a ruling overrides a point's own checks, but not its inputs or a missing value" {
  failed = temp([(:failed, :suspect)])
  expect rate([ruled(:good, failed), ruled(:bad, failed), ruled(:withdrawn, failed)])
    == [:good, :bad, :suspect]
  expect rate([failed, ruled(:good, Finding { ..temp([(:failed, :bad)]), inputs: [0] })])
    == [:suspect, :suspect]
  expect rate([ruled(:good, Finding { ..failed, value: none })]) == [:bad]
}

test "a ruling on another value can make a point worse, but never better" {
  verdicts: List<RulingVerdict> = [:good, :suspect, :bad, :withdrawn]
  moved = Finding { ..temp([(:not_enough_data, :bad)]), value: 10.000001 }
  expect rate(verdicts.map(verdict => ruled(verdict, moved)))
    == [:unchecked, :suspect, :bad, :unchecked]
}
