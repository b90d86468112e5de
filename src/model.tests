// A slow, plain version of README.md's rules, for one recipe. It works in whole minutes and whole
// numbers, and shares no code with the service. A flag is 0 for good up to 3 for bad.

pub const minutes = 10

// Every series has all four checks. sum is x + y, and twice is sum + x - y.
pub fn recipe_json() -> Text {
  checks = [
    `{"name":"range","flag":"bad","rule":{"kind":"range","seasons":[{"months":[1],"min":1,"max":6}]}}`,
    `{"name":"spike","rule":{"kind":"spike","threshold":2,"max_gap_seconds":120}}`,
    `{"name":"stuck","rule":{"kind":"stuck","count":3,"tolerance":1,"max_gap_seconds":180}}`,
    `{"name":"neighbor","rule":{"kind":"neighbor","max_difference":2,"max_gap_seconds":120}}`,
  ]

  outline = `{"channels":[{"name":"x",REST},{"name":"y",REST}],"derived":[`
    + `{"name":"sum","formula":"x + y",REST},{"name":"twice","formula":"sum + x - y",REST}]}`
  outline.replace("REST", `"unit":"","checks":[` + checks.join(",") + "]")
}

pub data Posted { sensor: Text, channel: Text, minute: Int, value: Int }

// `flag` is none for a withdrawal.
pub data Ruled { sensor: Text, series: Text, minute: Int, flag: Int?, value: Int }

pub data World { posted: List<Posted> = [], ruled: List<Ruled> = [] }

fn World.values(self, sensor: Str, channel: Str, minute: Int) -> List<Int> {
  @posted
    .filter(each => each.sensor == sensor and each.channel == channel and each.minute == minute)
    .map(each => each.value)
}

fn World.last_ruling(self, sensor: Str, series: Str, minute: Int) -> Ruled? {
  @ruled.last_where(
    each => each.sensor == sensor and each.series == series and each.minute == minute
  )
}

pub fn World.has_point(self, sensor: Str, series: Str, minute: Int) -> Bool {
  if series is "x" | "y" { return not @values(sensor, series, minute).is_empty() }
  not @values(sensor, "x", minute).is_empty() and not @values(sensor, "y", minute).is_empty()
}

fn World.measured(self, sensor: Str, channel: Str, minute: Int) -> Int? {
  values = @values(sensor, channel, minute)
  if values.min() == values.max() { return values.first() }
  ruling = try @last_ruling(sensor, channel, minute)
  if ruling.flag is some(0 | 2) { ruling.value } else { none }
}

pub fn World.value(self, sensor: Str, series: Str, minute: Int) -> Int? {
  if series is "x" | "y" { return @measured(sensor, series, minute) }
  (x, y) = (try @measured(sensor, "x", minute), try @measured(sensor, "y", minute))
  if series == "sum" { x + y } else { 2 * x }
}

// The first of the offsets from `minute` at which there's a point.
fn World.look(self, sensor: Str, series: Str, minute: Int, offsets: [Int]) -> Int? {
  minute + try offsets.first_where(offset => @has_point(sensor, series, minute + offset))
}

// Whether sensor a's point passes a check, or none if there's too little data. Its neighbor is b.
pub fn World.passes(self, series: Str, minute: Int, check: Str) -> Bool? {
  value = try @value("a", series, minute)
  match check {
    "range" => 1 <= value <= 6
    "spike" => {
      before = try @value("a", series, try @look("a", series, minute, [-1, -2]))
      after = try @value("a", series, try @look("a", series, minute, [1, 2]))
      (2 * value - before - after).abs() - (after - before).abs() <= 2 * 2  // Argo's form, doubled
    }
    "stuck" => {
      second = try @look("a", series, minute, [-1, -2, -3])
      third = try @look("a", series, second, [-1, -2, -3])
      run = [value, try @value("a", series, second), try @value("a", series, third)]
      run.any(high => run.any(low => high - low > 1))
    }
    else => {
      other = try @value("b", series, try @look("b", series, minute, [0, -1, 1, -2, 2]))
      (value - other).abs() <= 2
    }
  }
}

fn World.own_flag(self, series: Str, minute: Int) -> Int {
  if @value("a", series, minute) is none { return 3 }
  if @last_ruling("a", series, minute)?.flag is some(flag) { return flag }
  if @passes(series, minute, "range") == false { return 3 }
  others = ["spike", "stuck", "neighbor"].map(check => @passes(series, minute, check))
  if others.has(false) { 2 } else if others.has(none) { 1 } else { 0 }
}

pub fn World.flag(self, series: Str, minute: Int) -> Int {
  own = @own_flag(series, minute)
  if series is "x" | "y" { return own }
  max(max(own, @own_flag("sum", minute)), max(@own_flag("x", minute), @own_flag("y", minute)))
}
