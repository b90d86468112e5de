// These tests break each rule in `State.rules` on purpose. The routes never do, so nothing else
// would notice if a rule were weakened or removed.
import ./flags { RulingVerdict }
import ./recipes { Channel }

fn measuring_in(unit: Str) -> Recipe { Recipe { channels: [Channel { name: "temp", unit }] } }

fn deriving(names: [Str]) -> Recipe {
  Recipe {
    ..measuring_in("C"),
    derived: names.map(name => Derived { name, unit: "C", formula: "temp" }),
  }
}

fn sensor_of(sensor_type: Name) -> Sensor { Sensor { sensor_type, buoy: "north", neighbor: none } }

fn temp_of(value: Value) -> Reading { ("a", "temp", Moment.epoch(), value) }

const fouled = Ruling {
  verdict: :bad,
  value: 10,
  reason: "fouled",
  technician: "tom",
  made_at: Moment.epoch(),
}

const flooded = Advisory {
  series: none,
  from: Moment.epoch(),
  to: none,
  verdict: :bad,
  reason: "flooded",
  technician: "tom",
  made_at: Moment.epoch(),
}

// Returns whether the rules let someone in `role` make this edit to a State with a row in each
// table. They're named north, as sensor a's buoy is.
fn is_allowed(role: Role, make_edit: fn(edit State)) -> Bool {
  var before = State {}
  before.keys.put("hash", ApiKey { holder: "sam", role: :scientist })
  before.recipes.put(("ctd", 1), measuring_in("C"))
  before.recipes.put(("air", 1), deriving(["chill"]))
  before.recipes.put(("air", 2), deriving(["clean", "ruled", "advised"]))
  before.sensors.put("far", Sensor { ..sensor_of("air"), buoy: "south" })
  before.sensors.put("a", sensor_of("ctd"))
  before.record([temp_of(10)])
  before.add_ruling("a", "temp", Moment.epoch(), fouled)
  before.advisories.put(("a", 1, 1), flooded)
  before.advisories.put(("far", 1, 1), flooded)
  before.advisories.put(("far", 1, 2), Advisory { ..flooded, verdict: :withdrawn })
  before.advisories.put(("far", 2, 1), Advisory { ..flooded, series: "advised" })
  before.add_ruling("far", "ruled", Moment.epoch(), fouled)
  is_allowed_in(before, role, make_edit)
}

fn is_allowed_in(before: State, role: Role, make_edit: fn(edit State)) -> Bool {
  var after = copy before
  var tx = saved_state.fake_tx(role.caller_id("north"), Moment.epoch(), role.code)
  make_edit(edit after)
  saved_state.run_rules(before, after, edit tx)
  tx.broken_rule is none
}

test "only an admin changes keys" {
  role = each(Role.all)
  expect is_allowed(role, state => state.keys.remove("hash")) == (role is :admin)
}

test "only a manager adds a recipe's version, and nobody alters one" {
  role = each(Role.all)
  expect is_allowed(role, state => state.recipes.put(("ctd", 2), measuring_in("C")))
    == (role is :manager)
  expect not is_allowed(role, state => state.recipes.put(("ctd", 1), measuring_in("F")))
  expect not is_allowed(role, state => state.recipes.remove(("ctd", 1)))
}

test "only a manager adds a sensor, and nobody removes one or changes its type" {
  role = each(Role.all)
  expect is_allowed(role, state => state.sensors.put("b", sensor_of("ctd"))) == (role is :manager)
  expect not is_allowed(role, state => state.sensors.put("a", sensor_of("wind")))
  expect not is_allowed(role, state => state.sensors.remove("a"))
}

test "only a buoy adds a reading, and nobody removes one" {
  role = each(Role.all)
  expect is_allowed(role, state => state.record([temp_of(11)])) == (role is :buoy)
  expect not is_allowed(role, state => state.readings.remove(temp_of(10)))
}

test "only a technician adds a ruling, and nobody alters one" {
  role = each(Role.all)
  time = Moment.epoch()
  expect is_allowed(role, state => state.add_ruling("a", "temp", time, fouled))
    == (role is :technician)
  expect not is_allowed(role, state => state.rulings.put(("a", "temp", time, 0), Ruling {
    ..fouled,
    verdict: :good,
  }))

  expect not is_allowed(role, state => state.rulings.remove(("a", "temp", time, 0)))
}

test "no bad ruling on one value replaces a ruling that chose another" {
  first = Ruling { ..fouled, verdict: each(RulingVerdict.all) }
  second = Ruling { ..fouled, verdict: each(RulingVerdict.all), value: each(10, 12) }
  var before = State {}
  before.recipes.put(("ctd", 1), measuring_in("C"))
  before.sensors.put("a", sensor_of("ctd"))
  before.record([temp_of(10), temp_of(12)])
  before.add_ruling("a", "temp", Moment.epoch(), first)

  loses_choice = first.verdict is :good | :suspect and second.verdict is :bad and second.value == 12
  is_saved = is_allowed_in(before, :technician, state => {
    state.add_ruling("a", "temp", Moment.epoch(), second)
  })

  expect is_saved == not loses_choice
}

test "only a technician adds an advisory or a revision, and nobody alters one" {
  role = each(Role.all)
  key: RevisionKey = each(("a", 2, 1), ("a", 1, 2))
  milder = Advisory { ..flooded, verdict: :suspect }
  expect is_allowed(role, state => state.advisories.put(key, milder)) == (role is :technician)
  expect not is_allowed(role, state => state.advisories.put(("a", 1, 1), milder))
  expect not is_allowed(role, state => state.advisories.remove(("a", 1, 1)))
}

test "a revision can't skip a number, follow a withdrawal or change the series" {
  for (key, advisory) in [
    (("a", 1, 3), flooded),
    (("a", 2, 2), flooded),
    (("far", 1, 3), flooded),
    (("a", 1, 2), Advisory { ..flooded, series: "temp" }),
  ] {
    expect not is_allowed(:technician, state => state.advisories.put(key, advisory))
  }
}

test "a new version keeps each channel and its unit, and makes no derived value a channel" {
  (temp, chill) = (Channel { name: "temp", unit: "C" }, Channel { name: "chill", unit: "C" })
  both = Recipe { channels: [temp, chill] }
  expect is_allowed(:manager, state => state.recipes.put(("ctd", 2), both))
  expect not is_allowed(:manager, state => state.recipes.put(("air", 3), both))
  for changed in [measuring_in("F"), Recipe { channels: [chill] }] {
    expect not is_allowed(:manager, state => state.recipes.put(("ctd", 2), changed))
  }
}

test "no version both drops a derived value that's marked down and adds another" {
  var names = List<Str>()
  for name in ["clean", "ruled", "advised", "chill", "fresh"] {
    if each(false, true) { names.push(name) }
  }

  adds = names.has("chill") or names.has("fresh")
  keeps_marked = names.has("ruled") and names.has("advised")
  expect is_allowed(:manager, state => state.recipes.put(("air", 3), deriving(names)))
    == (keeps_marked or not adds)
}

test "a neighbor is another sensor of the same type" {
  neighbor: Name = each("a", "b", "far", "missing")
  sensor = Sensor { ..sensor_of("ctd"), neighbor }
  expect is_allowed(:manager, state => state.sensors.put("b", sensor)) == (neighbor == "a")
}

test "a buoy adds no reading for another buoy's sensor, or for one that doesn't exist" {
  reading: Reading = (each("far", "missing"), "temp", Moment.epoch(), 10)
  expect not is_allowed(:buoy, state => state.record([temp_of(11), reading]))
}
