// The rules about flags that must always hold, as NOTES.md lists them. SPEC.md promises three of
// them itself: `order_of_arrival_is_ignored`, `derived_is_never_better` and `good_means_checked`.
// `page` claims that Expected `has` each point that it gives, so a lemma about such points is about
// all that are served.
part of rating

// Two servers start alike and are sent the same readings, in any order, in any bunches and with any
// repeats. As far as both of their pages go, they then give the same points.
pub fn order_of_arrival_is_ignored(
  state: State,
  bunches: [List<Reading>],
  other_bunches: [List<Reading>],
  query: Query,
) -> ProofOnly<Bool> {
  proved require query.is_valid()
  proved require every reading: Reading {
    bunches.any(bunch => bunch.has(reading)) == other_bunches.any(bunch => bunch.has(reading))
  }

  claim result

  (ours, theirs) = (after_arrival(state, bunches), after_arrival(state, other_bunches))
  proof ours.has_same_records(theirs)
  (our_page, their_page) = (page(ours, query), page(theirs, query))
  prove every point in our_page.points { query.wants(theirs, point.time) }
  proof_only(
    every point in our_page.points {
      if their_page.covers(query, point.time) {
        any other in their_page.points { are_alike(point, other) }
      }
    }
  )
}

fn after_arrival(state: State, bunches: [List<Reading>]) -> State {
  claim identical(result.rulings, state.rulings) and identical(result.advisories, state.advisories)
  claim every reading: Reading {
    result.has_reading(reading)
      == (state.has_reading(reading) or bunches.any(bunch => bunch.has(reading)))
  }

  var after = copy state
  for bunch in bunches { after.record(bunch) }

  after
}

spec fn are_alike(point: Point, other: Point) -> Bool {
  point.time == other.time
    and point.flag == other.flag
    and identical(point.finding.facts(), other.finding.facts())
    and every mark: Mark { point.marks.has(mark) == other.marks.has(mark) }
}

// A derived value's point is never better than that of an input that its formula names, when that's
// fetched by itself.
pub proof fn derived_is_never_better(
  rules: Expected,
  derived: Text,
  input: Text,
  point: Point,
  input_point: Point,
) {
  require rules.own.recipe.inputs_of(derived).has(input)
  require rules.has(derived, point), rules.has(input, input_point), point.time == input_point.time
  claim point.flag.doubt >= input_point.flag.doubt
  claim every mark in input_point.marks { point.marks.has(mark) }
}

// A point's flag is the worst of its marks, so one that isn't good says why.
pub proof fn marks_explain_the_flag(rules: Expected, series: Text, point: Point) {
  require rules.has(series, point)
  claim point.flag is :good or point.marks.any(mark => mark.flag == point.flag)
  claim every mark in point.marks { mark.flag.doubt <= point.flag.doubt }

  prove every source: Text {
    if rules.own.recipe.draws_on(series, source)
        and rules.facts(source, point.time).flag() == point.flag {
      point.flag is :good or point.marks.any(mark => mark.flag == point.flag)
    }
  } by {
    flags.flag_has_a_mark(rules.facts(source, point.time), source)
  }
}

// If a point is good, each check of it and of all that it's derived from had enough data and found
// nothing wrong, unless a technician ruled good the very value that that series has.
pub proof fn good_means_checked(
  rules: Expected,
  series: Text,
  point: Point,
  source: Text,
  check: Check,
) {
  require rules.has(series, point), point.flag is :good
  require rules.own.recipe.draws_on(series, source), rules.own.recipe.checks_of(source).has(check)

  spec evidence = rules.evidence(check.rule, source, point.time)
  spec latest = rules.own.records.latest_ruling(rules.own.sensor, source, point.time)
  claim rules.own.value(source, point.time) is some(value)
    and ((latest is some(ruling) and ruling.verdict is :good and ruling.value == value)
      or (check.rule.has_enough_data(point.time, evidence)
        and not check.rule.is_broken(point.time, value, evidence)))
}

// A ruling on another value takes no mark away, and leaves no point better than it would be without
// that ruling.
pub proof fn ruling_excuses_no_other_value(
  rules: Expected,
  series: Text,
  point: Point,
  source: Text,
) {
  require rules.has(series, point), rules.own.recipe.draws_on(series, source)
  require rules.own.records.standing_ruling(rules.own.sensor, source, point.time) is some(ruling)
    and ruling.value != rules.own.value(source, point.time)

  spec unruled = flags.Facts { ..rules.facts(source, point.time), ruling: none }
  claim point.flag.doubt >= unruled.flag().doubt
  claim every mark: Mark {
    if unruled.call_for(mark) { point.marks.has(mark) }
  }
}

// Whatever the recipe, a point is no better than a standing ruling on it or on one of its sources.
pub proof fn never_better_than_ruled(rules: Expected, series: Text, point: Point, source: Text) {
  require rules.has(series, point), rules.own.recipe.draws_on(series, source)

  spec verdict = rules.own.records.latest_ruling(rules.own.sensor, source, point.time)?.verdict
  claim if verdict is some(:suspect) { point.flag is :suspect | :bad }
  claim if verdict is some(:bad) { point.flag is :bad }
}

// A neighbor check that passes or fails was against a point with no standing bad ruling, either on
// itself or on any of its sources.
pub proof fn no_comparison_with_ruled_bad(
  rules: Expected,
  rule: checks.Neighbor,
  series: Text,
  time: Moment,
  source: Text,
) {
  require rules.outcome(:neighbor(rule), series, time) is :passed | :failed
  claim rules.neighbor is some(other)
    and other.nearest(series, time, 1s * rule.max_gap_seconds) is some(compared)
    and if other.recipe.draws_on(series, source) {
      other.records.latest_ruling(other.sensor, source, compared.time)?.verdict is not some(:bad)
    }
}

// The verdict of the revision with this key, if it's the latest and covers that point of its
// sensor.
pub spec fn verdict_on(
  state: State,
  key: RevisionKey,
  recipe: Recipe,
  series: Str,
  time: Moment,
) -> AdvisoryVerdict? {
  advisory = try state.advisories.row(key)
  is_channel = recipe.channels.any(channel => channel.name == series)
  is_on_series = advisory.series == series or (advisory.series is none and is_channel)
  is_in_period = advisory.from <= time and (if advisory.to is some(to) { time < to })
  if is_latest(state.advisories, key) and is_on_series and is_in_period {
    advisory.verdict
  } else {
    none
  }
}

// Whatever the rulings, the recipe and the readings, a point is no better than a standing advisory
// on it or on one of its sources, and it names that advisory.
pub proof fn never_better_than_advised(
  state: State,
  query: Query,
  point: Point,
  source: Text,
  key: RevisionKey,
) {
  require query.expected(state).has(query.series(), point)
  require query.recipe.draws_on(query.series(), source), key.0 == query.sensor

  spec verdict = verdict_on(state, key, query.recipe, source, point.time)
  claim if verdict is some(:suspect) {
    point.flag is :suspect | :bad and point.marks.has(Mark {
      series: source,
      cause: :advisory,
      advisory: key.1,
      flag: :suspect,
    })
  }

  claim if verdict is some(:bad) {
    point.flag is :bad
      and point.marks.has(Mark { series: source, cause: :advisory, advisory: key.1, flag: :bad })
  }

  verdict_has_a_notice(state, key, query.expected(state).own, source, point.time)
}

// A neighbor check that passes or fails was against a point under no standing bad advisory, either
// on itself or on any of its sources.
pub proof fn no_comparison_with_advised_bad(
  state: State,
  query: Query,
  rule: checks.Neighbor,
  series: Text,
  time: Moment,
  source: Text,
  key: RevisionKey,
) {
  require query.expected(state).outcome(:neighbor(rule), series, time) is :passed | :failed
  require query.recipe.draws_on(series, source), query.neighbor == key.0
  claim query.expected(state).neighbor?.nearest(series, time, 1s * rule.max_gap_seconds)
      is some(compared)
    and verdict_on(state, key, query.recipe, source, compared.time) is not some(:bad)

  if query.expected(state).neighbor is some(other)
      and other.nearest(series, time, 1s * rule.max_gap_seconds) is some(sample) {
    verdict_has_a_notice(state, key, other, source, sample.time)
  }
}

// `unadvised` is how `state` would be if that advisory had never been issued.
pub spec fn is_without_advisory(unadvised: State, state: State, sensor: Str, id: Int) -> Bool {
  identical(unadvised.records(), state.records()) and every key: RevisionKey {
    identical(
      unadvised.advisories.row(key),
      if key.0 == sensor and key.1 == id { none } else { state.advisories.row(key) },
    )
  }
}

// An advisory changes no value on any sensor. On its own sensor's points, it takes no mark
// away and adds none but its own.
pub proof fn advisory_only_adds_marks(
  state: State,
  unadvised: State,
  sensor: Text,
  id: Int,
  query: Query,
  time: Moment,
  mark: Mark,
) {
  require is_without_advisory(unadvised, state, sensor, id), query.neighbor != query.sensor

  spec (before, after) = (query.expected(unadvised), query.expected(state))
  spec series = query.series()
  claim after.own.has_point(series, time) == before.own.has_point(series, time)
  claim after.own.value(series, time) == before.own.value(series, time)
  claim if sensor == query.sensor {
    before.has_mark(series, time, mark)
      == (after.has_mark(series, time, mark) and mark.advisory != id)
  }

  others_still_stand(unadvised, state, sensor, id, query.sensor)
  if sensor == query.sensor {
    if query.neighbor is some(neighbor) {
      others_still_stand(unadvised, state, sensor, id, neighbor)
    }

    prove identical(before.neighbor_notices, after.neighbor_notices)
    prove identical(before.facts(mark.series, time).checks, after.facts(mark.series, time).checks)
  }
}

// Once an advisory is withdrawn, every series of every sensor has to be as if it had never been
// issued.
pub proof fn withdrawal_leaves_no_trace(
  state: State,
  unadvised: State,
  key: RevisionKey,
  query: Query,
) {
  require is_latest(state.advisories, key), state.advisories.row(key)?.verdict is some(:withdrawn)
  require is_without_advisory(unadvised, state, key.0, key.1)
  claim identical(query.expected(state), query.expected(unadvised))

  others_still_stand(unadvised, state, key.0, key.1, query.sensor)
  if query.neighbor is some(neighbor) {
    others_still_stand(unadvised, state, key.0, key.1, neighbor)
  }
}

// No point of a channel has its fill as its value, whatever a technician has ruled. Nor is the fill
// among what the channel's checks compare with, or what a formula is given for that channel.
pub proof fn fill_is_never_used(
  state: State,
  query: Query,
  channel: Channel,
  fill: Value,
  time: Moment,
  rule: Rule,
  derived: Text,
) {
  require query.recipe.channels.first_where(each => each.name == channel.name) == channel
  require channel.fill == fill

  spec rules = query.expected(state)
  claim rules.own.value(channel.name, time) != fill

  spec evidence = rules.evidence(rule, channel.name, time)
  claim evidence.next?.value != fill and evidence.neighbor?.value != fill
  claim every sample in evidence.earlier { sample.value != fill }

  spec inputs = query.recipe.inputs_of(derived)
  claim every at, given in rules.own.input_values(derived, time, inputs.size) {
    if inputs[at] == channel.name { given != fill }
  }
}

// Whether or not buoys sent their fills, every series has to have the same points, with the same
// values, outcomes and marks. A point's flag is the worst of its marks.
pub proof fn fills_leave_no_trace(
  state: State,
  other: State,
  query: Query,
  series: Text,
  time: Moment,
) {
  require identical(state.rulings, other.rulings), identical(state.advisories, other.advisories)
  require every reading: Reading {
    reading.3 == query.recipe.fill_of(reading.1)
      or state.has_reading(reading) == other.has_reading(reading)
  }

  spec (ours, theirs) = (query.expected(state), query.expected(other))
  claim ours.own.has_point(series, time) == theirs.own.has_point(series, time)
  claim identical(ours.facts(series, time), theirs.facts(series, time))

  same_sample(ours.own, theirs.own, series, time)
  same_surroundings(ours.own, theirs.own, series, time)
  if ours.neighbor is some(our_neighbor) and theirs.neighbor is some(their_neighbor) {
    same_surroundings(our_neighbor, their_neighbor, series, time)
  }

  prove every rule: Rule {
    identical(ours.evidence(rule, series, time), theirs.evidence(rule, series, time))
  }
}
