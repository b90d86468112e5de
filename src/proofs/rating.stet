// A Rater goes by positions in a lineage, and Expected by names in a recipe. These lemmas show that
// the two agree.
part of rating

spec fn is_finding(rules: Expected, series: Series, time: Moment, finding: Finding) -> Bool {
  finding.inputs == series.inputs and identical(finding.facts(), rules.facts(series.name, time))
}

proof fn source_has_point(own: History, series: Str, source: Str, time: Moment) {
  require own.recipe.draws_on(series, source), own.has_point(series, time)
  claim own.has_point(source, time)
  decreases own.recipe.position_of(series) else 0

  inputs = own.recipe.inputs_of(series)
  if inputs.first_where(each => own.recipe.draws_on(each, source)) is some(input) {
    source_has_point(own, input, source, time)
  }
}

proof fn lineage_has_points(own: History, lineage: [Series], time: Moment) {
  require own.recipe.has_lineage(last_name(lineage), lineage)
  claim own.has_point(last_name(lineage), time) == own.has_points(lineage, time)

  if own.has_point(last_name(lineage), time) {
    prove every series in lineage { own.has_point(series.name, time) } by {
      source_has_point(own, last_name(lineage), series.name, time)
    }
  }
}

proof fn lineage_has_source(recipe: Recipe, lineage: [Series], at: Int, source: Str) {
  require recipe.describes(lineage), 0 <= at < lineage.size
  require recipe.draws_on(lineage[at].name, source)
  claim lineage.any(series => series.name == source)
  decreases at

  if recipe.inputs_of(lineage[at].name).find_where(each => recipe.draws_on(each, source))
      is some(i) {
    lineage_has_source(recipe, lineage, lineage[at].inputs[i], source)
  }
}

spec fn are_findings(
  rules: Expected,
  lineage: [Series],
  time: Moment,
  findings: [Finding],
) -> Bool {
  rules.own.recipe.has_lineage(last_name(lineage), lineage)
    and findings.size == lineage.size
    and every id in 0..lineage.size { is_finding(rules, lineage[id], time, findings[id]) }
}

proof fn marks_are_expected(
  rules: Expected,
  lineage: [Series],
  time: Moment,
  findings: [Finding],
  mark: Mark,
) {
  require are_findings(rules, lineage, time, findings)
  claim rules.has_mark(last_name(lineage), time, mark)
    == any finding in findings { finding.facts().call_for(mark) }

  if rules.has_mark(last_name(lineage), time, mark) {
    lineage_has_source(rules.own.recipe, lineage, lineage.size - 1, mark.series)
  }
}

proof fn flags_are_expected(
  rules: Expected,
  lineage: [Series],
  time: Moment,
  findings: [Finding],
  rated: [Flag],
  at: Int,
) {
  require are_findings(rules, lineage, time, findings),
    rated.size == lineage.size,
    0 <= at < lineage.size
  require every id in 0..lineage.size { flags.is_rated(findings[id], rated[id], rated[..id]) }
  claim rules.has_flag(lineage[at].name, time, rated[at])
  decreases at

  series = lineage[at]
  names = rules.own.recipe.inputs_of(series.name)
  prove flags.is_rated(findings[at], rated[at], rated[..at])
  prove is_finding(rules, series, time, findings[at])
  prove names.size == series.inputs.size
  prove rules.own.recipe.draws_on(series.name, series.name)
  prove every i in 0..names.size {
    series.inputs[i] < at and rules.has_flag(names[i], time, rated[series.inputs[i]])
  } by {
    flags_are_expected(rules, lineage, time, findings, rated, series.inputs[i])
  }
}
