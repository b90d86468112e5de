// A slow, plain version of README.md's rules, for one shape of recipe. It works in whole steps of
// time and whole numbers, and shares no code with the service. A flag is 0 for good up to 3 for
// bad.
import json

pub const steps = 10

// The recipe's numbers. Gaps are in steps, all of which have to fall in January.
pub data Settings {
  step_seconds: Int = 60,
  threshold: Int = 2,
  spike_gap: Int = 2,
  count: Int = 3,
  tolerance: Int = 1,
  stuck_gap: Int = 3,
  max_difference: Int = 2,
  neighbor_gap: Int = 2,
  x_fill: Int? = none,
  y_fill: Int? = none,
}

fn Settings.fill(self, channel: Str) -> Int? {
  if channel == "x" { @x_fill } else { @y_fill }
}

fn Settings.check_json(self, kind: Str, gap: Int, numbers: [(Str, Int)]) -> Text {
  var rule = json.object().put("kind", kind).put("max_gap_seconds", gap * @step_seconds)
  for (name, number) in numbers { rule = rule.put(name, number) }

  json.object().put("name", kind).object("rule", rule).finish()
}

// Every series has all four checks. sum is x + y, and twice is sum + x - y.
pub fn recipe_json(settings: Settings = Settings {}) -> Text {
  Settings { threshold, count, tolerance, max_difference, .. } = settings
  checks: List<Text> = [
    `{"name":"range","flag":"bad","rule":{"kind":"range","seasons":[{"months":[1],"min":1,"max":6}]}}`,
    settings.check_json("spike", settings.spike_gap, [("threshold", threshold)]),
    settings.check_json("stuck", settings.stuck_gap, [("count", count), ("tolerance", tolerance)]),
    settings.check_json("neighbor", settings.neighbor_gap, [("max_difference", max_difference)]),
  ]

  outline = `{"channels":[{"name":"x","fill":X_FILL,REST},{"name":"y","fill":Y_FILL,REST}],`
    + `"derived":[{"name":"sum","formula":"x + y",REST},{"name":"twice","formula":"sum + x - y",REST}]}`
  outline
    .replace("X_FILL", json.encode(settings.x_fill))
    .replace("Y_FILL", json.encode(settings.y_fill))
    .replace("REST", `"unit":"","checks":[` + checks.join(",") + "]")
}

pub data Posted { sensor: Text, channel: Text, step: Int, value: Int }

// `flag` is none for a withdrawal.
pub data Ruled { sensor: Text, series: Text, step: Int, flag: Int?, value: Int }

// One revision of an advisory. `flag` is none for a withdrawal.
pub data Advised { sensor: Text, id: Int, series: Text?, from: Int, to: Int?, flag: Int? }

pub data World {
  settings: Settings,
  posted: List<Posted> = [],
  ruled: List<Ruled> = [],
  advised: List<Advised> = [],
}

// The id and the flag of each standing advisory that covers a point.
fn World.advisories(self, sensor: Str, series: Str, step: Int) -> List<(Int, Int)> {
  var latest = Map<Int, Advised>()
  for each in @advised {
    if each.sensor == sensor { latest[each.id] = each }
  }

  latest.filter_map((id, each) => {
    is_on_series = if each.series is some(named) { named == series } else { series is "x" | "y" }
    if is_on_series and each.from <= step < (each.to else steps) {
      (id, try each.flag)
    } else {
      none
    }
  })
}

fn World.values(self, sensor: Str, channel: Str, step: Int) -> List<Int> {
  @posted
    .filter(each => each.sensor == sensor and each.channel == channel and each.step == step)
    .map(each => each.value)
    .filter(value => value != @settings.fill(channel))
}

fn World.last_ruling(self, sensor: Str, series: Str, step: Int) -> Ruled? {
  @ruled.last_where(each => each.sensor == sensor and each.series == series and each.step == step)
}

pub fn World.has_point(self, sensor: Str, series: Str, step: Int) -> Bool {
  if series is "x" | "y" { return not @values(sensor, series, step).is_empty() }
  not @values(sensor, "x", step).is_empty() and not @values(sensor, "y", step).is_empty()
}

fn World.measured(self, sensor: Str, channel: Str, step: Int) -> Int? {
  values = @values(sensor, channel, step)
  if values.min() == values.max() { return values.first() }
  ruling = try @last_ruling(sensor, channel, step)
  if ruling.flag is some(0 | 2) and values.has(ruling.value) { ruling.value } else { none }
}

pub fn World.value(self, sensor: Str, series: Str, step: Int) -> Int? {
  if series is "x" | "y" { return @measured(sensor, series, step) }
  (x, y) = (try @measured(sensor, "x", step), try @measured(sensor, "y", step))
  if series == "sum" { x + y } else { 2 * x }
}

// The nearest step that has a point, from 1 to `gap` away in one of the directions.
fn World.look(self, sensor: Str, series: Str, step: Int, gap: Int, directions: [Int]) -> Int? {
  for distance in 1..=gap {
    for direction in directions {
      other = step + direction * distance
      if @has_point(sensor, series, other) { return other }
    }
  }

  none
}

fn World.is_called_bad(self, sensor: Str, series: Str, step: Int) -> Bool {
  @last_ruling(sensor, series, step)?.flag == 3
    or @advisories(sensor, series, step).any(((_, flag)) => flag == 3)
}

// Whether sensor a's point passes a check, or none if there's too little data. Its neighbor is b.
pub fn World.passes(self, series: Str, step: Int, check: Str) -> Bool? {
  value = try @value("a", series, step)
  match check {
    "range" => 1 <= value <= 6
    "spike" => {
      before = try @value("a", series, try @look("a", series, step, @settings.spike_gap, [-1]))
      after = try @value("a", series, try @look("a", series, step, @settings.spike_gap, [1]))

      // Argo's form, doubled
      (2 * value - before - after).abs() - (after - before).abs() <= 2 * @settings.threshold
    }
    "stuck" => {
      var run: List<Int> = [value], reached = step
      while run.size < @settings.count {
        reached = try @look("a", series, reached, @settings.stuck_gap, [-1])
        run.push(try @value("a", series, reached))
      }

      run.any(high => run.any(low => high - low > @settings.tolerance))
    }
    else => {
      nearest = if @has_point("b", series, step) {
        step
      } else {
        try @look("b", series, step, @settings.neighbor_gap, [-1, 1])
      }

      if sources_of(series).any(source => @is_called_bad("b", source, nearest)) { return none }

      (value - try @value("b", series, nearest)).abs() <= @settings.max_difference
    }
  }
}

fn World.checked_flag(self, series: Str, step: Int) -> Int {
  if @passes(series, step, "range") == false { return 3 }
  others = ["spike", "stuck", "neighbor"].map(check => @passes(series, step, check))
  if others.has(false) { 2 } else if others.has(none) { 1 } else { 0 }
}

fn World.own_flag(self, series: Str, step: Int) -> Int {
  advised = @advisories("a", series, step).map(((_, flag)) => flag)
  max(@unadvised_flag(series, step), advised.max() else 0)
}

fn World.unadvised_flag(self, series: Str, step: Int) -> Int {
  value = @value("a", series, step) else return 3
  checked = @checked_flag(series, step)
  ruling = @last_ruling("a", series, step) else return checked
  ruled = ruling.flag else return checked
  if ruling.value == value { ruled } else { max(ruled, checked) }
}

pub fn World.flag(self, series: Str, step: Int) -> Int {
  own = @own_flag(series, step)
  if series is "x" | "y" { return own }
  max(max(own, @own_flag("sum", step)), max(@own_flag("x", step), @own_flag("y", step)))
}

// Each mark is its series, its cause and any check's name or advisory's id.
fn World.own_marks(self, series: Str, step: Int) -> List<Text> {
  @unadvised_marks(series, step)
    + @advisories("a", series, step).map(((id, _)) => "{series} advisory {id}")
}

fn World.unadvised_marks(self, series: Str, step: Int) -> List<Text> {
  value = @value("a", series, step)
    else return [if series is "x" | "y" { "{series} conflict" } else { "{series} undefined" }]

  checked = @checked_marks(series, step)
  ruling = @last_ruling("a", series, step) else return checked
  ruled = ruling.flag else return checked
  if ruling.value == value { return ["{series} ruling"] }
  if ruled == 0 { checked } else { checked + ["{series} ruling"] }
}

fn World.checked_marks(self, series: Str, step: Int) -> List<Text> {
  ["range", "spike", "stuck", "neighbor"].filter_map(check => match @passes(series, step, check) {
    none => some("{series} not_enough_data {check}")
    some(false) => some("{series} failed {check}")
    some(true) => none
  })
}

pub fn World.sorted_marks(self, series: Str, step: Int) -> List<Text> {
  sources_of(series).flat_map(source => @own_marks(source, step)).sorted()
}

fn sources_of(series: Str) -> List<Str> {
  match series {
    "sum" => ["x", "y", "sum"]
    "twice" => ["x", "y", "sum", "twice"]
    else => [series]
  }
}
