// SPEC.md's promises about flags. `page` claims that Expected `has` each point that it gives, so a
// lemma about such points is about all that are served.
part of rating

// Two servers start alike and are sent the same readings, in any order, in any bunches and with any
// repeats. As far as both of their pages go, they then give the same points.
pub fn order_of_arrival_is_ignored(
  state: State,
  bunches: [List<Reading>],
  other_bunches: [List<Reading>],
  query: Query,
) -> ProofOnly<Bool> {
  proved require query.is_valid()
  proved require every reading: Reading {
    bunches.any(bunch => bunch.has(reading)) == other_bunches.any(bunch => bunch.has(reading))
  }

  claim result

  (ours, theirs) = (after_arrival(state, bunches), after_arrival(state, other_bunches))
  proof ours.has_same_records(theirs)
  (our_page, their_page) = (page(ours, query), page(theirs, query))
  prove every point in our_page.points { query.wants(theirs, point.time) }
  proof_only(
    every point in our_page.points {
      if their_page.covers(query, point.time) {
        any other in their_page.points { are_alike(point, other) }
      }
    }
  )
}

fn after_arrival(state: State, bunches: [List<Reading>]) -> State {
  claim identical(result.rulings, state.rulings) and identical(result.advisories, state.advisories)
  claim every reading: Reading {
    result.has_reading(reading)
      == (state.has_reading(reading) or bunches.any(bunch => bunch.has(reading)))
  }

  var after = copy state
  for bunch in bunches { after.record(bunch) }

  after
}

spec fn are_alike(point: Point, other: Point) -> Bool {
  point.time == other.time
    and point.flag == other.flag
    and identical(point.finding.facts(), other.finding.facts())
    and every mark: Mark { point.marks.has(mark) == other.marks.has(mark) }
}

// A derived value's point is never better than that of an input that its formula names, when that's
// fetched by itself.
pub proof fn derived_is_never_better(
  rules: Expected,
  derived: Text,
  input: Text,
  point: Point,
  input_point: Point,
) {
  require rules.own.recipe.inputs_of(derived).has(input)
  require rules.has(derived, point), rules.has(input, input_point), point.time == input_point.time
  claim point.flag.doubt >= input_point.flag.doubt
  claim every mark in input_point.marks { point.marks.has(mark) }
}

// A point's flag is the worst of its marks, so one that isn't good says why.
pub proof fn marks_explain_the_flag(rules: Expected, series: Text, point: Point) {
  require rules.has(series, point)
  claim point.flag is :good or point.marks.any(mark => mark.flag == point.flag)
  claim every mark in point.marks { mark.flag.doubt <= point.flag.doubt }

  prove every source: Text {
    if rules.own.recipe.draws_on(series, source)
        and rules.facts(source, point.time).flag() == point.flag {
      point.flag is :good or point.marks.any(mark => mark.flag == point.flag)
    }
  } by {
    flags.flag_has_a_mark(rules.facts(source, point.time), source)
  }
}

// If a point is good, each check of it and of all that it's derived from had enough data and found
// nothing wrong, unless a technician ruled good the very value that that series has.
pub proof fn good_means_checked(
  rules: Expected,
  series: Text,
  point: Point,
  source: Text,
  check: Check,
) {
  require rules.has(series, point), point.flag is :good
  require rules.own.recipe.draws_on(series, source), rules.own.recipe.checks_of(source).has(check)

  spec evidence = rules.evidence(check.rule, source, point.time)
  spec latest = rules.own.records.latest_ruling(rules.own.sensor, source, point.time)
  claim rules.own.value(source, point.time) is some(value)
    and ((latest is some(ruling) and ruling.verdict is :good and ruling.value == value)
      or (check.rule.has_enough_data(point.time, evidence)
        and not check.rule.is_broken(point.time, value, evidence)))
}

// A ruling on another value takes no mark away, and leaves no point better than it would be without
// that ruling.
pub proof fn ruling_excuses_no_other_value(
  rules: Expected,
  series: Text,
  point: Point,
  source: Text,
) {
  require rules.has(series, point), rules.own.recipe.draws_on(series, source)
  require rules.own.records.standing_ruling(rules.own.sensor, source, point.time) is some(ruling)
    and ruling.value != rules.own.value(source, point.time)

  spec unruled = flags.Facts { ..rules.facts(source, point.time), ruling: none }
  claim point.flag.doubt >= unruled.flag().doubt
  claim every mark: Mark {
    if unruled.call_for(mark) { point.marks.has(mark) }
  }
}

// Whatever the recipe, a point is no better than a standing ruling on it or on one of its sources.
pub proof fn never_better_than_ruled(rules: Expected, series: Text, point: Point, source: Text) {
  require rules.has(series, point), rules.own.recipe.draws_on(series, source)

  spec verdict = rules.own.records.latest_ruling(rules.own.sensor, source, point.time)?.verdict
  claim if verdict is some(:suspect) { point.flag is :suspect | :bad }
  claim if verdict is some(:bad) { point.flag is :bad }
}

// A neighbor check that passes or fails was against a point with no standing bad ruling, either on
// itself or on any of its sources.
pub proof fn no_comparison_with_ruled_bad(
  rules: Expected,
  rule: checks.Neighbor,
  series: Text,
  time: Moment,
  source: Text,
) {
  require rules.outcome(:neighbor(rule), series, time) is :passed | :failed
  claim rules.neighbor is some(other)
    and other.nearest(series, time, 1s * rule.max_gap_seconds) is some(compared)
    and if other.recipe.draws_on(series, source) {
      other.records.latest_ruling(other.sensor, source, compared.time)?.verdict is not some(:bad)
    }
}
