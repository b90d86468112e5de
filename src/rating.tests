import json
import random
import ./flags { Ruling, Verdict }
import ./model { Posted, Ruled, World }
import ./recipes { Recipe }
import ./samples { Value, all_time }

fn at(minute: Int) -> Moment { Moment.epoch() + 1m * minute }

fn value_of(whole: Int) -> Value { Value(whole) }

// Most minutes have a reading, so that checks have data. Some have none, and some have two.
fn random_world(edit rng: random.Rng) -> World {
  var world = World {}
  for (sensor, channel) in [("a", "x"), ("a", "y"), ("b", "x"), ("b", "y")] {
    for minute in 0..model.minutes {
      for _ in 0..[0, 0, 1, 1, 1, 1, 1, 1, 1, 2][rng.below(10)] {
        world.posted.push(Posted { sensor, channel, minute, value: rng.below(5) })
      }
    }
  }

  for _ in 0..rng.below(20) {
    Posted { sensor, channel, minute, value } = copy (rng.choice(world.posted) else break)
    series: Str = [channel[..], channel[..], "sum", "twice"][rng.below(4)]
    flag = [some(0), some(0), some(2), some(3), none][rng.below(5)]
    world.ruled.push(Ruled { sensor, series, minute, flag, value })
  }

  world
}

table verdict_for(flag: Int?) -> Verdict {
  none    => :withdrawn
  some(0) => :good
  some(2) => :suspect
  else    => :bad
}

// The world's readings arrive twice each, in a random order.
fn state_for(world: World, edit rng: random.Rng) -> State {
  var state = State {}, arrivals = world.posted + world.posted
  rng.shuffle(edit arrivals)
  for each in arrivals {
    state.record([(each.sensor, each.channel, at(each.minute), value_of(each.value))])
  }

  for each in world.ruled {
    (verdict, value) = (verdict_for(each.flag), value_of(each.value))
    ruling = Ruling { verdict, value, reason: "seen", technician: "tom", made_at: at(0) }
    state.add_ruling(each.sensor, each.series, at(each.minute), ruling)
  }

  state
}

fn query_for(series: Str) -> Query {
  lineage =
    json.decode<Recipe>(model.recipe_json()).lineage(series) else panic("it's in the recipe")
  Query { sensor: "a", neighbor: "b", lineage, period: all_time, quality: :bad, limit: 1_000 }
}

fn all_pages(state: State, take query: Query, max_work: Int) -> List<Point> {
  var points = List<Point>()
  loop {
    found = page(state, query, max_work)
    expect found.points.size <= query.limit
    points += found.points
    query.period.from = found.next else return points
  }
}

test "whatever the order of arrival, every point is rated as the model rates it" (seed: u32) {
  var rng = random.new(seed)
  world = random_world(edit rng)
  state = state_for(world, edit rng)
  for series in ["x", "y", "sum", "twice"] {
    points = page(state, query_for(series)).points
    minutes = List.filled_by(model.minutes, i => i).filter(i => world.has_point("a", series, i))
    expect points.map(point => point.time) == minutes.map(minute => at(minute))
    for index, point in points {
      minute = minutes[index]
      expect point.finding.value == world.value("a", series, minute).map(value_of)
      expect point.flag.doubt == world.flag(series, minute)
      expect point.flag.doubt == (point.marks.map(mark => mark.flag.doubt).max() else 0)
      for check in point.finding.checks {
        passes: Bool? = if check.outcome is :not_enough_data {
          none
        } else {
          check.outcome is :passed
        }

        expect passes == world.passes(series, minute, check.name)
      }
    }
  }
}

test "a period, a quality and small pages select points without changing them" (
  seed: u32,
  quality: Flag,
) {
  var rng = random.new(seed)
  world = random_world(edit rng)
  state = state_for(world, edit rng)
  period = Period { from: at(rng.below(5)), to: at(4 + rng.below(7)) }
  for series in ["x", "twice"] {
    wanted = page(state, query_for(series)).points.filter(point => {
      period.from <= point.time < period.to and point.flag.doubt <= quality.doubt
    })

    narrow = Query { ..query_for(series), period, quality, limit: 1 + rng.below(4) }
    expect all_pages(state, narrow, max_work: rng.below(2_000)) == wanted
  }
}

test "a page gives up on inputs that never coincide, and says where to go on" {
  var state = State {}
  for i in 0..100 {
    state.record([("a", "x", at(2 * i), 1), ("a", "y", at(2 * i + 1), 1)])
  }

  found = page(state, query_for("sum"), max_work: 1_000)
  expect found.points.is_empty() and found.next is some(time) and at(0) < time < at(100)
}

test "the first and last times and the largest values can be rated" {
  var state = State {}
  for time in [all_time.from, all_time.to - tick * 3] {
    for step, sign in [1, -1, 1] {
      state.record([("a", "x", time + tick * step, value_of(sign * 1_000_000_000_000))])
    }
  }

  spikes =
    page(state, query_for("x")).points.map(point => point.finding.checks[1].outcome is :failed)
  expect spikes == [false, true, false, false, true, false]
}
