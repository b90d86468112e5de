// Two histories that differ only in their fills have the same samples.
part of rating

spec fn differ_only_in_fills(ours: History, theirs: History) -> Bool {
  identical(ours.recipe, theirs.recipe)
    and ours.sensor == theirs.sensor
    and identical(ours.records.rulings, theirs.records.rulings)
    and has_measurements_of(ours, theirs)
    and has_measurements_of(theirs, ours)
}

spec fn has_measurements_of(ours: History, theirs: History) -> Bool {
  every row in theirs.records.readings {
    row.0.3 == theirs.recipe.fill_of(row.0.1) or ours.records.readings.has(row)
  }
}

proof fn same_sample(ours: History, theirs: History, series: Str, time: Moment) {
  require differ_only_in_fills(ours, theirs)
  claim ours.has_point(series, time) == theirs.has_point(series, time)
  claim ours.value(series, time) == theirs.value(series, time)
  decreases ours.recipe.position_of(series) else 0

  inputs = ours.recipe.inputs_of(series)
  if not inputs.is_empty() {
    prove every input in inputs {
      ours.has_point(input, time) == theirs.has_point(input, time)
        and ours.value(input, time) == theirs.value(input, time)
    } by {
      same_sample(ours, theirs, input, time)
    }

    // So the formula is given the same values in both.
    prove identical(
      ours.input_values(series, time, inputs.size),
      theirs.input_values(series, time, inputs.size),
    )
  }
}

proof fn same_first(ours: History, theirs: History, series: Str, span: Span) {
  require differ_only_in_fills(ours, theirs)
  claim ours.first(series, span) == theirs.first(series, span)

  if ours.first(series, span) is some(sample) { same_sample(ours, theirs, series, sample.time) }
  if theirs.first(series, span) is some(sample) { same_sample(ours, theirs, series, sample.time) }
}

proof fn same_before(
  ours: History,
  theirs: History,
  series: Str,
  time: Moment,
  gap: Duration,
  count: Int,
) {
  require every span: Span { ours.first(series, span) == theirs.first(series, span) }
  claim identical(ours.before(series, time, gap, count), theirs.before(series, time, gap, count))
  decreases count

  if count > 0
      and ours.first(series, Span { start: time - 1us, end: time - gap }) is some(previous) {
    same_before(ours, theirs, series, previous.time, gap, count - 1)
  }
}

proof fn same_surroundings(ours: History, theirs: History, series: Str, time: Moment) {
  require differ_only_in_fills(ours, theirs)
  claim every span: Span { ours.first(series, span) == theirs.first(series, span) }
  claim every gap: Duration {
    every count: Int {
      identical(ours.before(series, time, gap, count), theirs.before(series, time, gap, count))
    }
  }

  prove every span: Span { ours.first(series, span) == theirs.first(series, span) } by {
    same_first(ours, theirs, series, span)
  }

  prove every gap: Duration {
    every count: Int {
      identical(ours.before(series, time, gap, count), theirs.before(series, time, gap, count))
    }
  } by {
    same_before(ours, theirs, series, time, gap, count)
  }
}
