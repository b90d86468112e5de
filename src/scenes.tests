// Helpers for tests that run the real server on a simulated network, disk and clock.
import json { Json }
import server/scenarios { Reply, TestClient, as_user }
import ./access { Role }
import ./flags { Flag, Mark, RulingVerdict }
import ./main
import ./samples { Value }

const admin_token = "an-admin-token-for-tests"

pub fn with_server(scene: fn()) {
  scenarios.run(main.main, settings: ["ADMIN_TOKENS=root:{admin_token}"], scene)
}

pub fn admin() -> TestClient { with_key("root", admin_token) }

pub fn with_key(name: Str, key: Str) -> TestClient {
  as_user(name).with_header("authorization", "Bearer {key}")
}

pub fn issue_key(holder: Str, role: Role) -> Reply {
  admin().post("/keys", json.object().put("holder", holder).put("role", role.name).finish())
}

pub fn client(holder: Str, role: Role) -> TestClient {
  with_key(holder, issue_key(holder, role).text_at("key"))
}

// A manager, a technician and a scientist, and the buoys that carry the sensors a and b.
pub data Network {
  mia: TestClient,
  tom: TestClient,
  sam: TestClient,
  north: TestClient,
  south: TestClient,
}

// Defines the type ctd, and two sensors of it. Sensor a's neighbor is b, and b has none.
pub fn network(recipe: Str) -> Network {
  mia = client("mia", :manager)
  expect mia.put("/types/ctd", recipe).status() == 201
  expect mia.put("/sensors/b", `{"type":"ctd","buoy":"south"}`).status() == 201
  expect mia.put("/sensors/a", `{"type":"ctd","buoy":"north","neighbor":"b"}`).status() == 201
  Network {
    mia,
    tom: client("tom", :technician),
    sam: client("sam", :scientist),
    north: client("north", :buoy),
    south: client("south", :buoy),
  }
}

pub const temp_only = `{"channels":[{"name":"temp","unit":"C"}]}`

// The check "range", which holds all year. With no `flag`, it leaves that field out.
pub fn range_check(min: Int, max: Int, flag: Str? = none) -> Text {
  season =
    json.object().put("months", List.filled_by(12, i => i + 1)).put("min", min).put("max", max)
  rule = `{"kind":"range","seasons":[` + season.finish() + "]}"
  flag_field = flag.map(name => `"flag":` + json.quote(name) + ",") else ""
  `{"name":"range",` + flag_field + `"rule":` + rule + "}"
}

// The recipe with a fill added to one of its series. `fill` is JSON.
pub fn with_fill(recipe: Str, series: Str, fill: Str) -> Text {
  name = `"name":` + json.quote(series)
  recipe.replace(name, name + `,"fill":` + fill)
}

// The channels x and y have a range of -1000 to 1000, and each derived value is their sum.
pub fn summing_as(derived: [Str]) -> Text {
  rest = `"unit":"","checks":[` + range_check(-1_000, 1_000) + "]"
  sums = derived.map(name => `{"name":"NAME","unit":"","formula":"x + y"}`.replace("NAME", name))
  `{"channels":[{"name":"x",REST},{"name":"y",REST}],"derived":[SUMS]}`
    .replace("REST", rest)
    .replace("SUMS", sums.join(","))
}

// Minutes count from the start of 2027.
pub fn at_minute(minute: Int) -> Moment { Moment.from_seconds(1_798_761_600 + minute * 60) }

// The body that posts one channel's values, each with its minute.
pub fn bunch(channel: Str, values: [(Int, Int)]) -> Text {
  scans = values.map(((minute, value)) => {
    json.object()
      .put("time", at_minute(minute))
      .object("values", json.object().put(channel, value))
      .finish()
  })

  `{"readings":[` + scans.join(",") + "]}"
}

data SentRuling is Json { series: Text, time: Moment, verdict: Text, value: Value?, reason: Text }

// A value that's none is left out.
pub fn ruling_body(
  series: Str,
  verdict: RulingVerdict,
  value: Value? = none,
  minute: Int = 0,
  reason: Str = "saw it",
) -> Text {
  json.encode(SentRuling { series, time: at_minute(minute), verdict: verdict.name, value, reason })
}

pub fn send_ruling(
  by: TestClient,
  series: Str,
  verdict: RulingVerdict,
  value: Value? = none,
  minute: Int = 0,
  reason: Str = "saw it",
  sensor: Str = "a",
) -> Reply {
  by.post("/sensors/{sensor}/rulings", ruling_body(series, verdict, value, minute, reason))
}

data SentAdvisory is Json { series: Text?, from: Moment?, to: Moment?, verdict: Text, reason: Text }

// The body of an advisory or a revision. The times are minutes, and what's none is left out.
pub fn advisory_body(
  verdict: Str,
  from: Int? = none,
  to: Int? = none,
  series: Str? = none,
  reason: Str = "fouled",
) -> Text {
  json.encode(SentAdvisory {
    series,
    from: from.map(at_minute),
    to: to.map(at_minute),
    verdict,
    reason,
  })
}

// One of sensor a's series. A query may follow its name, as in "x?version=1".
pub fn fetch(net: Network, series: Str) -> Reply { net.sam.get("/sensors/a/series/{series}") }

// The flags of a series' points, with spaces between them.
pub fn flags_of(series: Reply) -> Text {
  List.filled_by(series.int_at("items.size"), at => series.text_at("items.{at}.flag")).join(" ")
}

data ShownPoint is Json { time: Moment, value: Value?, flag: Flag, marked_by: List<Mark> }

// Each point's minute, value and flag, and then each of its marks' series, cause and flag, in the
// reply's order. An advisory's mark has its id in place of the cause:
// "0: 10 good; 10: 200 bad (x failed suspect, x #1 bad)".
pub fn points_of(series: Reply) -> Text {
  json.decode<List<ShownPoint>>(series.json_at("items")).map(point => point.describe()).join("; ")
}

fn ShownPoint.describe(self) -> Text {
  minute = (@time - at_minute(0)).seconds() / 60
  rated = "{minute}: {json.encode(@value).without_trailing_zeros()} {@flag.name}"
  marks = @marked_by.map(mark => {
    "{mark.series} {mark.advisory.map(id => "#{id}") else mark.cause.name} {mark.flag.name}"
  })

  if marks.is_empty() { rated } else { "{rated} ({marks.join(", ")})" }
}
