import server/scenarios { Reply }
import ../scenes { Network, at_minute, bunch, network, with_server }

with scenarios

const advisories_of_a = "/sensors/a/advisories"

// Each channel has a range of 0 to 100. With a formula, the recipe derives d.
fn recipe_with(channels: [Str], formula: Str?) -> Text {
  channel = `{"name":"NAME","unit":"","checks":[{"name":"range","rule":{"kind":"range","seasons":[{"months":[1,2,3,4,5,6,7,8,9,10,11,12],"min":0,"max":100}]}}]}`
  derived = `{"name":"d","unit":"","formula":"FORMULA"}`
  `{"channels":[CHANNELS],"derived":[DERIVED]}`
    .replace("CHANNELS", channels.map(name => channel.replace("NAME", name)).join(","))
    .replace("DERIVED", formula.map(text => derived.replace("FORMULA", text)) else "")
}

// Sensor a has x = 10 and y = 1 at minutes 0, 10, 20 and 30, and d is their sum.
fn network_with_readings() -> Network {
  net = network(recipe_with(["x", "y"], "x + y"))
  for (channel, value) in [("x", 10), ("y", 1)] {
    post(net, channel, [0, 10, 20, 30].map(minute => (minute, value)))
  }

  net
}

fn post(net: Network, channel: Str, values: [(Int, Int)]) {
  expect net.north.post("/sensors/a/readings", bunch(channel, values)).status() == 200
}

data Body is Json { series: Text?, from: Moment?, to: Moment?, verdict: Text, reason: Text }

// The times are minutes, and what's none is left out.
fn body(
  verdict: Str,
  from: Int? = none,
  to: Int? = none,
  series: Str? = none,
  reason: Str = "fouled",
) -> Text {
  json.encode(Body { series, from: from.map(at_minute), to: to.map(at_minute), verdict, reason })
}

fn expect_saved(reply: Reply, id: Int, revision: Int) {
  expect reply.status() == 201 and reply.int_at("id") == id and reply.int_at("revision") == revision
}

fn expect_invalid(reply: Reply, field: Str) {
  expect reply.status() == 400 and reply.text_at("field") == field
}

test "an advisory is shown and listed as it was issued, and each sensor counts its own" {
  with_server(() => {
    net = network_with_readings()
    first = net.tom.post(advisories_of_a, body("bad", 10, 30, "d"))
    expect first.body.replace(first.text_at("made_at"), "NOW")
      == `{"id":1,"revision":1,"series":"d","from":"2027-01-01T00:10:00.000Z","to":"2027-01-01T00:30:00.000Z","verdict":"bad","reason":"fouled","technician":"tom","made_at":"NOW"}`

    second = net.tom.post(advisories_of_a, body("suspect", 500))
    expect_saved(second, id: 2, revision: 1)
    expect second.json_at("series") == "null" and second.json_at("to") == "null"
    expect_saved(net.tom.post("/sensors/b/advisories", body("bad", 0)), id: 1, revision: 1)

    expect net.sam.get("{advisories_of_a}/1").body == first.body
    expect net.sam.get(advisories_of_a).json_at("items") == "[{first.body},{second.body}]"
  })
}

test "an advisory that's refused says why, and uses no id" {
  with_server(() => {
    net = network_with_readings()
    for (sent, field) in [
      (body("good", 0), "verdict"),
      (body("withdrawn", 0), "verdict"),
      (body("bad"), "from"),
      (body("bad", 10, 10), "to"),
      (body("bad", 10, 9), "to"),
      (body("bad", 0, series: ""), "series"),
      (body("bad", 0, reason: " "), "reason"),
      (body("bad", 0, reason: "r".repeat(2_001)), "reason"),
    ] {
      expect_invalid(net.tom.post(advisories_of_a, sent), field)
    }

    for caller in [net.mia, net.sam, net.north] {
      expect caller.post(advisories_of_a, body("bad", 0)).status() == 403
    }

    expect net.tom.post(advisories_of_a, body("bad", 0, series: "wind")).status() == 404
    expect net.tom.post("/sensors/c/advisories", body("bad", 0)).status() == 404
    expect_saved(net.tom.post(advisories_of_a, body("bad", 0)), id: 1, revision: 1)

    for path in ["a/advisories/2", "a/advisories/one", "b/advisories/1", "c/advisories"] {
      expect net.sam.get("/sensors/{path}").status() == 404
    }
  })
}
