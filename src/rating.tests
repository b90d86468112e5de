import json
import random
import ./advisories { Advisory }
import ./flags { Ruling, RulingVerdict }
import ./model { Advised, Posted, Ruled, Settings, World }
import ./recipes { Recipe }
import ./samples { Value, all_time }

fn at(minute: Int) -> Moment { Moment.epoch() + 1m * minute }

fn time_of(world: World, step: Int) -> Moment {
  Moment.from_seconds(step * world.settings.step_seconds)
}

fn value_of(whole: Int) -> Value { Value(whole) }

// A gap is anything from a second to a month. A fill is one of the values that are posted.
fn random_settings(edit rng: random.Rng) -> Settings {
  gaps = List.filled_by(3, _ => [1, 2, 3, 10][rng.below(4)])
  fills: List<Int?> =
    List.filled_by(2, _ => if rng.below(2) == 0 { none } else { some(rng.below(5)) })
  Settings {
    step_seconds: [1, 60, 3_600, 3 * 86_400][rng.below(4)],
    threshold: rng.below(3),
    spike_gap: gaps[0],
    count: 2 + rng.below(5),
    tolerance: rng.below(4),
    stuck_gap: gaps[1],
    max_difference: rng.below(4),
    neighbor_gap: gaps[2],
    x_fill: fills[0],
    y_fill: fills[1],
  }
}

// Most steps have a reading, so that checks have data. Some have none, and some have two.
fn random_world(edit rng: random.Rng) -> World {
  var world = World {
    settings: if rng.below(3) == 0 { Settings {} } else { random_settings(edit rng) },
  }

  for (sensor, channel) in [("a", "x"), ("a", "y"), ("b", "x"), ("b", "y")] {
    for step in 0..model.steps {
      for _ in 0..[0, 0, 1, 1, 1, 1, 1, 1, 1, 2][rng.below(10)] {
        world.posted.push(Posted { sensor, channel, step, value: rng.below(5) })
      }
    }
  }

  for _ in 0..rng.below(20) {
    Posted { sensor, channel, step, value: sent } = copy (rng.choice(world.posted) else break)
    series: Str = [channel[..], channel[..], "sum", "twice"][rng.below(4)]
    flag = [some(0), some(0), some(2), some(3), none][rng.below(5)]
    value = if rng.below(2) == 0 { sent } else { world.value(sensor, series, step) else sent }
    world.ruled.push(Ruled { sensor, series, step, flag, value })
  }

  for sensor in ["a", "b"] {
    for id in 1..=rng.below(5) { world.advised += random_revisions(edit rng, sensor, id) }
  }

  world
}

// The last one may be a withdrawal.
fn random_revisions(edit rng: random.Rng, sensor: Str, id: Int) -> List<Advised> {
  choices: List<Text?> = [none, "x", "y", "sum", "twice"]
  series = choices[rng.below(5)]
  count = 1 + rng.below(3)
  List.filled_by(count, done => {
    from = rng.below(model.steps)
    to: Int? = if rng.below(5) == 0 { none } else { from + 1 + rng.below(3) }
    flag = [some(2), some(3), none][rng.below(if done == count - 1 { 3 } else { 2 })]
    Advised { sensor, id, series, from, to, flag }
  })
}

table verdict_for(flag: Int?) -> RulingVerdict {
  none    => :withdrawn
  some(0) => :good
  some(2) => :suspect
  else    => :bad
}

// The world's readings arrive twice each, in a random order.
fn state_for(world: World, edit rng: random.Rng) -> State {
  var state = State {}, arrivals = world.posted + world.posted
  rng.shuffle(edit arrivals)
  for each in arrivals {
    state.record([(each.sensor, each.channel, time_of(world, each.step), value_of(each.value))])
  }

  for each in world.ruled {
    (verdict, value) = (verdict_for(each.flag), value_of(each.value))
    ruling = Ruling { verdict, value, reason: "seen", technician: "tom", made_at: at(0) }
    state.add_ruling(each.sensor, each.series, time_of(world, each.step), ruling)
  }

  for each in world.advised {
    revision = (state.latest_revision(each.sensor, each.id)?.0 else 0) + 1
    state.advisories.insert((each.sensor, each.id, revision), Advisory {
      series: each.series,
      from: time_of(world, each.from),
      to: each.to.map(step => time_of(world, step)),
      verdict: match each.flag {
        none => :withdrawn
        some(2) => :suspect
        else => :bad
      },
      reason: "fouled",
      technician: "tom",
      made_at: at(0),
    })
  }

  state
}

fn query_for(series: Str, settings: Settings = Settings {}) -> Query {
  recipe = json.decode<Recipe>(model.recipe_json(settings))
  lineage = recipe.lineage(series) else panic("it's in the recipe")
  Query {
    sensor: "a",
    neighbor: "b",
    recipe,
    lineage,
    period: all_time,
    quality: :bad,
    limit: 1_000,
  }
}

fn all_pages(state: State, take query: Query, max_work: Int) -> List<Point> {
  var points = List<Point>()
  loop {
    found = page(state, query, max_work)
    expect found.points.size <= query.limit
    points += found.points
    query.period.from = found.next else return points
  }
}

fn describe(mark: Mark) -> Text {
  "{mark.series} {mark.cause.name}"
    + (mark.check.map(name => " {name}") else "")
    + (mark.advisory.map(id => " {id}") else "")
}

test "whatever the order of arrival, every point is rated as the model rates it" (seed: u32) {
  var rng = random.new(seed)
  world = random_world(edit rng)
  state = state_for(world, edit rng)
  for series in ["x", "y", "sum", "twice"] {
    points = page(state, query_for(series, world.settings)).points
    steps = List.filled_by(model.steps, i => i).filter(i => world.has_point("a", series, i))
    expect points.map(point => point.time) == steps.map(step => time_of(world, step))
    for index, point in points {
      step = steps[index]
      expect point.finding.value == world.value("a", series, step).map(value_of)
      expect point.flag.doubt == world.flag(series, step)
      expect point.flag.doubt == (point.marks.map(mark => mark.flag.doubt).max() else 0)
      expect point.marks.map(describe).sorted() == world.sorted_marks(series, step)
      for check in point.finding.checks {
        passes: Bool? = if check.outcome is :not_enough_data {
          none
        } else {
          check.outcome is :passed
        }

        expect passes == world.passes(series, step, check.name)
      }
    }
  }
}

test "a period, a quality and small pages select points without changing them" (
  seed: u32,
  quality: Flag,
) {
  var rng = random.new(seed)
  world = random_world(edit rng)
  state = state_for(world, edit rng)
  period = Period { from: time_of(world, rng.below(5)), to: time_of(world, 4 + rng.below(7)) }
  for series in ["x", "twice"] {
    wanted = page(state, query_for(series, world.settings)).points.filter(point => {
      period.from <= point.time < period.to and point.flag.doubt <= quality.doubt
    })

    narrow = Query { ..query_for(series, world.settings), period, quality, limit: 1 + rng.below(4) }
    expect all_pages(state, narrow, max_work: rng.below(2_000)) == wanted
  }
}

test "a page gives up on inputs that never coincide, and says where to go on" {
  var state = State {}
  for i in 0..100 {
    state.record([("a", "x", at(2 * i), 1), ("a", "y", at(2 * i + 1), 1)])
  }

  found = page(state, query_for("sum"), max_work: 1_000)
  expect found.points.is_empty() and found.next is some(time) and at(0) < time < at(100)
}

test "a page also gives up in a long walk, and paging finds a point wherever a walk ends" {
  var state = State {}
  for i in 0..6_000 {
    state.record([("a", "x", at(2 * i), 1), ("a", "y", at(2 * i + 1), 1)])
  }

  found = page(state, query_for("sum"), max_work: 5_000)
  edge = found.next else panic("one page went through all of the readings")
  expect found.points.is_empty() and edge > at(10_000)

  common = edge + 1m * each(-1..=1)
  state.record([("a", "x", common, 1), ("a", "y", common, 1)])
  expect all_pages(state, query_for("sum"), max_work: 5_000).map(point => point.time) == [common]
}

test "a late reading counts at once, on a neighbor whose channels are otherwise out of step" {
  y_pace = each(1, 20)
  var state = State {}
  for minute in 0..1_000 {
    state.record([("b", "x", at(minute), 1)])
    if minute % y_pace == 0 { state.record([("b", "y", at(minute) + 1s, 1)]) }
  }

  for minute in [99, 100, 900, 901] {
    state.record([("a", "x", at(minute), 1), ("a", "y", at(minute), 1)])
  }

  query = Query { ..query_for("twice", Settings { neighbor_gap: 400 }), limit: each(1, 4) }
  expect outcomes_of("neighbor", state, query) == [Outcome.not_enough_data; 4]
  state.record([("b", "y", at(500), 1)])
  expect outcomes_of("neighbor", state, query)
    == [Outcome.not_enough_data, :passed, :passed, :not_enough_data]
}

test "a stuck check finds each point of channels that drift" {
  var state = State {}
  for i in 0..=3_005 {
    state.record([("a", "x", at(i), 1), ("a", "y", at(0) + 60.1s * i, 1)])
  }

  expect outcomes_of("stuck", state, query_for("twice", Settings { count: 4, stuck_gap: 720 }))
    == List.filled(3, Outcome.not_enough_data) + List.filled(3, Outcome.failed)
}

fn outcomes_of(check: Str, state: State, query: Query) -> List<Outcome> {
  all_pages(state, query, max_work: 1_000).filter_map(point => {
    point.finding.checks.first_where(it => it.name == check)?.outcome
  })
}

test "a neighbor whose channels are out of step doesn't cut every page to one point" {
  var state = State {}
  for minute in 0..500 {
    state.record([("a", "x", at(minute), 1), ("a", "y", at(minute), 1)])
    state.record([("b", "x", at(minute), 1), ("b", "y", at(minute) + 1s, 1)])
  }

  query = Query { ..query_for("sum", Settings { neighbor_gap: 500 }), limit: 10 }
  expect page(state, query, max_work: 20_000).points.size == 10
}

test "a page gives up in a long run of fills, and paging finds the points around it" {
  var state = State {}
  for day in 0..=2_000 {
    state.record([("a", "x", at(0) + 24h * day, if day % 1_500 == 0 { 1 } else { -999 })])
    state.record([("a", "y", at(0) + 24h * day, 1)])
  }

  query = query_for(each("x", "sum"), Settings { x_fill: -999 })
  found = page(state, query, max_work: 1_000)
  expect found.points.size == 1 and found.next is some(time) and time < at(0) + 24h * 1_000
  expect all_pages(state, query, max_work: 1_000).map(point => point.time)
    == [at(0), at(0) + 24h * 1_500]
}

test "no point is missed where one step through fills ends and the next begins" {
  edge = at(0) + 24h * 31
  real = edge + tick * each(-2..=2)
  var state = State {}
  for step in -2..=2 { state.record([("a", "x", edge + tick * step, -999)]) }
  state.record([("a", "x", real, 1)])

  var query = query_for("x", Settings { x_fill: -999 })
  query.period.from = at(0)
  expect page(state, query).points.map(point => point.time) == [real]
}

test "a neighbor's fills count toward a page's work, but not again for each point" {
  var state = State {}
  for minute in 0..10 {
    state.record([("a", "x", at(minute), 1), ("a", "y", at(minute), 1)])
    for i in 0..3_000 { state.record([("b", "x", at(minute) + 20ms * i, -999)]) }
  }

  for series in ["x", "sum"] {
    near = query_for(series, Settings { neighbor_gap: 1, x_fill: -999 })
    expect page(state, near, max_work: 20_000).points.size < 10

    // The first point looks through all 30,000, and each other just the 3,000 newly behind it.
    far = query_for(series, Settings { neighbor_gap: 500, x_fill: -999 })
    expect page(state, far, max_work: 100_000).points.size == 10
  }
}

// Each channel has its own pace, and may slip out of step for a long stretch.
fn random_cadences(edit rng: random.Rng, minutes: Int) -> List<Reading> {
  var readings = List<Reading>()
  for sensor in ["a", "b"] {
    for channel in ["x", "y"] {
      pace = [1, 1, 1, 2, 7][rng.below(5)]
      slip_start = rng.below(minutes / 4)
      slip_end = [0, 0, minutes / 2, minutes][rng.below(4)]
      for step in 0..minutes / pace {
        minute = step * pace
        lag = if slip_start <= minute < slip_end { 1s } else { 0s }
        readings.push((sensor, channel, at(minute) + lag, value_of(rng.below(5))))
      }
    }
  }

  readings
}

test "the pages that a series takes grow with the readings, however far its checks look" (
  seed: u32,
) {
  minutes = 1_000
  max_work = 20_000
  work_per_reading = 500

  var rng = random.new(seed), state = State {}
  readings = random_cadences(edit rng, minutes)
  state.record(readings)
  gaps = List.filled_by(3, _ => [2, minutes / 4, minutes][rng.below(3)])
  settings = Settings { spike_gap: gaps[0], stuck_gap: gaps[1], neighbor_gap: gaps[2] }

  var query = query_for(["x", "sum", "twice"][rng.below(3)], settings), pages = 1
  while page(state, query, max_work).next is some(time) {
    query.period.from = time
    pages += 1
    expect pages <= readings.size * work_per_reading / max_work
  }
}

// Each channel has its own clock, which may lag or drift. It may also send its fill, -999, on each
// minute, so that the channels' raw readings coincide where their points don't.
fn random_clocks(edit rng: random.Rng, minutes: Int) -> State {
  var state = State {}
  for (sensor, channel) in [("a", "x"), ("a", "y"), ("b", "x"), ("b", "y")] {
    pace = [60s, 60s, 60s, 61s][rng.below(4)]
    lag = 1s * rng.below(2)
    sends_fills = rng.below(4) == 0
    for step in 0..minutes {
      state.record([(sensor, channel, at(0) + pace * step + lag, 1)])
      if sends_fills { state.record([(sensor, channel, at(step), -999)]) }
    }
  }

  state
}

fn work_to_read(state: State, take query: Query) -> Int {
  var work = 0
  loop {
    found = page(state, query, max_work: 10_000)
    work += found.work
    query.period.from = found.next else return work
  }
}

test "however channels are stamped, checks that look far at most triple the work of a whole read" (
  seed: u32,
) {
  minutes = 1_500

  var rng = random.new(seed)
  state = random_clocks(edit rng, minutes)
  series = ["sum", "twice"][rng.below(2)]
  near = Settings { count: 20, x_fill: -999, y_fill: -999 }
  gaps = List.filled_by(3, _ => [2, minutes / 4, minutes][rng.below(3)])
  far = Settings { ..near, spike_gap: gaps[0], stuck_gap: gaps[1], neighbor_gap: gaps[2] }
  expect work_to_read(state, query_for(series, far))
    <= 3 * work_to_read(state, query_for(series, near))
}

test "the first and last times and the largest values can be rated" {
  var state = State {}
  for time in [all_time.from, all_time.to - tick * 3] {
    for step, sign in [1, -1, 1] {
      state.record([("a", "x", time + tick * step, value_of(sign * 1_000_000_000_000))])
    }
  }

  spikes =
    page(state, query_for("x")).points.map(point => point.finding.checks[1].outcome is :failed)
  expect spikes == [false, true, false, false, true, false]
}

test "each check looks as far as the longest gap, and not a microsecond further" {
  settings = Settings { step_seconds: 86_400, spike_gap: 31, stuck_gap: 31, neighbor_gap: 31 }
  (excess, side) = (each(0, 1), each(-1, 1))
  gap = 24h * 31 + tick * excess
  var state = State {}
  for step in -2..=1 { state.record([("a", "x", at(0) + gap * step, 1)]) }
  state.record([("b", "x", at(0) + gap * side, 9)])

  outcomes = page(state, query_for("x", settings)).points[2].finding.checks.map(it => it.outcome)
  expect outcomes[1..]
    == if excess == 0 { [Outcome.passed, :failed, :failed] } else { [Outcome.not_enough_data; 3] }
}

test "a stuck check compares exactly its count of values, up to the largest" {
  count = each(2, 4, 37, 500)
  var state = State {}
  for i in 0..=2 * count {
    state.record([("a", "x", at(i), if i == count { 5 } else { 1 })])
  }

  points = all_pages(state, query_for("x", Settings { count }), costs.page_budget)
  expect points.map(point => point.finding.checks[2].outcome)
    == List.filled(count - 1, Outcome.not_enough_data)
      + [Outcome.failed]
      + List.filled(count, Outcome.passed)
      + [Outcome.failed]
}
