import tasks
import server/scenarios { Reply, power_loss, start }
import ../scenes {
  Network, advisory_body, at_minute, bunch, client, fetch, flags_of, network, points_of,
  range_check, send_ruling, summing_as, with_server,
}

with scenarios

const advisories_of_a = "/sensors/a/advisories"

// Each channel has a range of 0 to 100. With a formula, the recipe derives d.
fn recipe_with(channels: [Str], formula: Str?) -> Text {
  channel = `{"name":"NAME","unit":"","checks":[` + range_check(0, 100) + "]}"
  derived = `{"name":"d","unit":"","formula":"FORMULA"}`
  `{"channels":[CHANNELS],"derived":[DERIVED]}`
    .replace("CHANNELS", channels.map(name => channel.replace("NAME", name)).join(","))
    .replace("DERIVED", formula.map(text => derived.replace("FORMULA", text)) else "")
}

// Sensor a has x = 10 and y = 1 at minutes 0, 10, 20 and 30, and d is their sum.
fn network_with_readings() -> Network {
  net = network(recipe_with(["x", "y"], "x + y"))
  for (channel, value) in [("x", 10), ("y", 1)] {
    post_values(net, channel, [0, 10, 20, 30].map(minute => (minute, value)))
  }

  net
}

fn post_values(net: Network, channel: Str, values: [(Int, Int)]) {
  expect net.north.post("/sensors/a/readings", bunch(channel, values)).status() == 200
}

fn expect_saved(reply: Reply, id: Int, revision: Int) {
  expect reply.status() == 201 and reply.int_at("id") == id and reply.int_at("revision") == revision
}

fn expect_invalid(reply: Reply, field: Str) {
  expect reply.status() == 400 and reply.text_at("field") == field
}

test "an advisory is shown and listed as it was issued, and each sensor counts its own" {
  with_server(() => {
    net = network_with_readings()
    first = net.tom.post(advisories_of_a, advisory_body("bad", 10, 30, "d"))
    expect first.body.replace(first.text_at("made_at"), "NOW")
      == `{"id":1,"revision":1,"series":"d","from":"2027-01-01T00:10:00.000Z","to":"2027-01-01T00:30:00.000Z","verdict":"bad","reason":"fouled","technician":"tom","made_at":"NOW"}`

    second = net.tom.post(advisories_of_a, advisory_body("suspect", 500))
    expect_saved(second, id: 2, revision: 1)
    expect second.json_at("series") == "null" and second.json_at("to") == "null"
    expect_saved(net.tom.post("/sensors/b/advisories", advisory_body("bad", 0)), id: 1, revision: 1)

    expect net.sam.get("{advisories_of_a}/1").body == first.body
    expect net.sam.get(advisories_of_a).json_at("items") == "[{first.body},{second.body}]"
  })
}

test "a null series in an advisory is the same as leaving it out" {
  with_server(() => {
    net = network_with_readings()
    sent = advisory_body("bad", 0, series: "x").replace(`"x"`, "null")
    issued = net.tom.post(advisories_of_a, sent)
    expect_saved(issued, id: 1, revision: 1)
    expect issued.json_at("series") == "null"
  })
}

test "an advisory that's refused says why, and uses no id" {
  with_server(() => {
    net = network_with_readings()
    for (sent, field) in [
      (advisory_body("good", 0), "verdict"),
      (advisory_body("withdrawn", 0), "verdict"),
      (advisory_body("bad"), "from"),
      (advisory_body("bad", 10, 10), "to"),
      (advisory_body("bad", 10, 9), "to"),
      (advisory_body("bad", 0, series: ""), "series"),
      (advisory_body("bad", 0, reason: " "), "reason"),
      (advisory_body("bad", 0, reason: "r".repeat(2_001)), "reason"),
    ] {
      expect_invalid(net.tom.post(advisories_of_a, sent), field)
    }

    for caller in [net.mia, net.sam, net.north] {
      expect caller.post(advisories_of_a, advisory_body("bad", 0)).status() == 403
    }

    expect net.tom.post(advisories_of_a, advisory_body("bad", 0, series: "wind")).status() == 404
    expect net.tom.post("/sensors/c/advisories", advisory_body("bad", 0)).status() == 404
    expect_saved(net.tom.post(advisories_of_a, advisory_body("bad", 0)), id: 1, revision: 1)

    for path in ["a/advisories/2", "a/advisories/one", "b/advisories/1", "c/advisories"] {
      expect net.sam.get("/sensors/{path}").status() == 404
    }
  })
}

test "an advisory that's retried with its Idempotency-Key is issued once" {
  with_server(() => {
    net = network(summing_as(["d"]))
    sent = advisory_body("bad", 0)
    retrying = net.tom.with_header("Idempotency-Key", "k2")
    for _ in 0..2 {
      expect_saved(retrying.post(advisories_of_a, sent), id: 1, revision: 1)
    }

    expect_saved(net.tom.post(advisories_of_a, sent), id: 2, revision: 1)
  })
}

// Each item's id and revision, as in "1.1 1.2 2.1".
fn numbers_in(listing: Reply) -> Text {
  List
    .filled_by(listing.int_at("items.size"), at => {
      "{listing.int_at("items.{at}.id")}.{listing.int_at("items.{at}.revision")}"
    })
    .join(" ")
}

test "a revision replaces all but the series, a withdrawal is final, and the history stays" {
  with_server(() => {
    net = network_with_readings()
    first = "{advisories_of_a}/1"
    issued = net.tom.post(advisories_of_a, advisory_body("bad", 10, series: "x"))

    revised =
      client("tia", :technician).post(first, advisory_body("suspect", 0, 20, reason: "only damp"))
    expect_saved(revised, id: 1, revision: 2)
    expect ["series", "verdict", "reason", "technician"].map(field => revised.text_at(field))
      == ["x", "suspect", "only damp", "tia"]

    withdrawn = net.tom.post(first, advisory_body("withdrawn"))
    expect_saved(withdrawn, id: 1, revision: 3)
    expect withdrawn.json_at("from") == json.encode(at_minute(0))
    expect withdrawn.json_at("to") == json.encode(at_minute(20))
    for sent in [advisory_body("bad", 0), advisory_body("withdrawn")] {
      expect net.tom.post(first, sent).status() == 409
    }

    power_loss()
    start([])
    expect net.sam.get(advisories_of_a).json_at("items")
      == "[{issued.body},{revised.body},{withdrawn.body}]"
    expect net.sam.get("{advisories_of_a}?standing=true").json_at("items") == "[]"
    expect net.sam.get(first).body == withdrawn.body
  })
}

test "a revision that's refused says why, and one that leaves out its end has none" {
  with_server(() => {
    net = network_with_readings()
    _ = net.tom.post(advisories_of_a, advisory_body("bad", 0, 10, "x"))
    for (sent, field) in [
      (advisory_body("bad", 0, series: "x"), "series"),
      (advisory_body("good", 0), "verdict"),
      (advisory_body("bad", to: 10), "from"),
      (advisory_body("bad", 10, 10), "to"),
      (advisory_body("withdrawn", 0), "from"),
      (advisory_body("withdrawn", to: 10), "to"),
      (advisory_body("withdrawn", reason: ""), "reason"),
    ] {
      expect_invalid(net.tom.post("{advisories_of_a}/1", sent), field)
    }

    for path in ["a/advisories/2", "a/advisories/0", "b/advisories/1", "c/advisories/1"] {
      expect net.tom.post("/sensors/{path}", advisory_body("bad", 0)).status() == 404
    }

    endless = net.tom.post("{advisories_of_a}/1", advisory_body("bad", 0))
    expect_saved(endless, id: 1, revision: 2)
    expect endless.json_at("to") == "null"
  })
}

test "a revision refuses even a null series, and gets 400 for a bad field before 404" {
  with_server(() => {
    net = network(summing_as(["d"]))
    for _ in 0..2 { _ = net.tom.post(advisories_of_a, advisory_body("bad", 0)) }
    sent = advisory_body("bad", 0, series: "x").replace(`"x"`, "null")
    expect_invalid(net.tom.post("{advisories_of_a}/1", sent), "series")
    expect_invalid(net.tom.post("{advisories_of_a}/9", advisory_body("good", 0)), "verdict")
    expect net.tom.post("{advisories_of_a}/9", advisory_body("bad", 0)).status() == 404
  })
}

test "a withdrawal may send null times, and standing takes the usual spellings of true" {
  with_server(() => {
    net = network(summing_as(["d"]))
    for _ in 0..2 { _ = net.tom.post(advisories_of_a, advisory_body("bad", 0)) }
    withdrawal = `{"from":null,"to":null,"verdict":"withdrawn","reason":"wrong sensor"}`
    expect_saved(net.tom.post("{advisories_of_a}/1", withdrawal), id: 1, revision: 2)
    for spelling in ["1", "on", "TRUE"] {
      expect numbers_in(net.sam.get("{advisories_of_a}?standing={spelling}")) == "2.1"
    }

    expect_invalid(net.sam.get("{advisories_of_a}?standing="), "standing")
  })
}

test "a verdict that's refused is told just those that its route takes" {
  with_server(() => {
    net = network_with_readings()
    for verdict in ["good", "withdrawn", "awful"] {
      refused = net.tom.post(advisories_of_a, advisory_body(verdict, 0))
      expect_invalid(refused, "verdict")
      expect refused.text_at("message") == "verdict: must be suspect or bad"
    }

    _ = net.tom.post(advisories_of_a, advisory_body("bad", 0))
    expect net.tom.post("{advisories_of_a}/1", advisory_body("good", 0)).text_at("message")
      == "verdict: must be suspect, bad or withdrawn"
  })
}

test "the list goes by id and then revision, and can be narrowed to those that stand" {
  with_server(() => {
    net = network_with_readings()
    for _ in 0..3 { _ = net.tom.post(advisories_of_a, advisory_body("bad", 0)) }
    _ = net.tom.post("{advisories_of_a}/2", advisory_body("withdrawn"))
    _ = net.tom.post("{advisories_of_a}/1", advisory_body("bad", 0))
    expect numbers_in(net.sam.get("{advisories_of_a}?standing=false")) == "1.1 1.2 2.1 2.2 3.1"
    expect_invalid(net.sam.get("{advisories_of_a}?standing=maybe"), "standing")

    query = "{advisories_of_a}?standing=true&limit=1"
    first = net.sam.get(query)
    cursor = first.text_at("next")
    second = net.sam.get("{query}&cursor={cursor}")
    expect numbers_in(first) == "1.2" and numbers_in(second) == "3.1"
    expect second.json_at("next") == "null"
    expect numbers_in(net.sam.get("{advisories_of_a}?cursor={cursor}")) == "2.1 2.2 3.1"
  })
}

test "of revisions that race, each that's saved is kept, and none follows the withdrawal" {
  with_server(() => {
    net = network_with_readings()
    _ = net.tom.post(advisories_of_a, advisory_body("bad", 0))
    tia = client("tia", :technician)
    calls = [
      (net.tom, advisory_body("suspect", 0)),
      (tia, advisory_body("withdrawn")),
      (tia, advisory_body("bad", 10)),
    ]
    replies = simulate(only: [], () => tasks.map_index(calls.size, i => {
      calls[i].0.post("{advisories_of_a}/1", calls[i].1)
    }))

    expect replies.all(reply => reply.status() is 201 | 409)
    saved = replies.filter(reply => reply.status() == 201)
    history = net.sam.get(advisories_of_a)
    expect history.int_at("items.size") == 1 + saved.size
    for reply in saved {
      expect history.json_at("items.{reply.int_at("revision") - 1}") == reply.body
    }

    expect net.sam.get("{advisories_of_a}/1").body == replies[1].body
  })
}

test "at most 16 standing advisories of a sensor cover one time, whatever their series" {
  with_server(() => {
    net = network_with_readings()
    for id in 1..=32 {
      from = if id <= 16 { 0 } else { 10 }
      expect_saved(
        net.tom.post(advisories_of_a, advisory_body("bad", from, from + 10, "x")),
        id,
        revision: 1,
      )
    }

    on_y = advisory_body("bad", 5, 15, "y")
    for sent in [on_y, advisory_body("bad", -10)] {
      expect net.tom.post(advisories_of_a, sent).status() == 409
    }

    expect net.tom.post("/sensors/b/advisories", on_y).status() == 201
    expect net.tom.post("{advisories_of_a}/17", advisory_body("bad", 9, 20)).status() == 409
    expect net.tom.post("{advisories_of_a}/1", advisory_body("bad", 0, 10, reason: "wet")).status()
      == 201

    expect_saved(
      net.tom.post("{advisories_of_a}/1", advisory_body("withdrawn")),
      id: 1,
      revision: 3,
    )
    expect net.tom.post(advisories_of_a, on_y).status() == 409
    expect_saved(
      net.tom.post("{advisories_of_a}/17", advisory_body("withdrawn")),
      id: 17,
      revision: 2,
    )
    expect_saved(net.tom.post(advisories_of_a, on_y), id: 33, revision: 1)
  })
}

test "of advisories that race for the last two places, two are saved, each with its own id" {
  with_server(() => {
    net = network_with_readings()
    for _ in 0..14 { _ = net.tom.post(advisories_of_a, advisory_body("bad", 0)) }
    technicians = [net.tom, client("tia", :technician), client("ted", :technician)]
    replies = simulate(only: [], () => tasks.map_index(technicians.size, i => {
      technicians[i].post(advisories_of_a, advisory_body("bad", i))
    }))

    expect replies.map(reply => reply.status()).sorted() == [201, 201, 409]
    for id in [15, 16] {
      expect replies.map(reply => reply.body).has(net.sam.get("{advisories_of_a}/{id}").body)
    }
  })
}

// The series for just that minute.
fn fetch_at(net: Network, series: Str, minute: Int) -> Reply {
  fetch(net, "{series}?from={at_minute(minute)}&to={at_minute(minute + 1)}")
}

test "an advisory marks its period, a reading that comes late, and what's derived from them" {
  with_server(() => {
    net = network_with_readings()
    _ = net.tom.post(advisories_of_a, advisory_body("bad", 10, 30, "x"))
    post_values(net, "x", [(15, 10)])
    post_values(net, "y", [(15, 1)])
    for series in ["x", "d"] {
      reply = fetch(net, series)
      expect flags_of(reply) == "good bad bad bad good"
      for at in 1..=3 {
        expect reply.json_at("items.{at}.marked_by")
          == `[{"series":"x","cause":"advisory","advisory":1,"flag":"bad"}]`
      }
    }

    expect points_of(fetch_at(net, "d", 15)) == "15: 11 bad (x #1 bad)"
    expect flags_of(fetch(net, "d?quality=good")) == "good good"
    expect flags_of(fetch(net, "y")) == "good good good good good"
  })
}

test "an advisory with no series or end marks every channel, even one that's added later" {
  with_server(() => {
    net = network_with_readings()
    _ = net.tom.post(advisories_of_a, advisory_body("suspect", 20))
    before = fetch(net, "d")
    expect flags_of(before) == "good good suspect suspect"
    minute = each(20, 30)
    expect points_of(fetch_at(net, "d", minute))
      == "{minute}: 11 suspect (x #1 suspect, y #1 suspect)"

    expect net.mia.put("/types/ctd", recipe_with(["x", "y", "z"], "x + y")).status() == 200
    next_year = 365 * 24 * 60
    post_values(net, "z", [(next_year, 5)])
    expect points_of(fetch_at(net, "z", next_year)) == "{next_year}: 5 suspect (z #1 suspect)"
    expect fetch(net, "d?version=1").body == before.body
  })
}

test "only the latest revision marks points, and a withdrawal leaves no trace on them" {
  with_server(() => {
    net = network_with_readings()
    before = fetch(net, "x")
    _ = net.tom.post(advisories_of_a, advisory_body("bad", 10, series: "x"))
    expect flags_of(fetch(net, "x")) == "good bad bad bad"
    _ = net.tom.post("{advisories_of_a}/1", advisory_body("suspect", 0, 20))
    expect flags_of(fetch(net, "x")) == "suspect suspect good good"
    _ = net.tom.post("{advisories_of_a}/1", advisory_body("withdrawn"))
    expect fetch(net, "x").body == before.body
  })
}

test "advisories add to each other, to checks and to conflicts, and no ruling lifts one" {
  with_server(() => {
    net = network_with_readings()
    post_values(net, "x", [(40, 200), (50, 10), (50, 12)])
    _ = net.tom.post(advisories_of_a, advisory_body("suspect", 30, 60, "x"))
    _ = net.tom.post(advisories_of_a, advisory_body("bad", 30, 40, "x"))
    expect points_of(fetch_at(net, "x", 30)) == "30: 10 bad (x #1 suspect, x #2 bad)"
    expect points_of(fetch_at(net, "x", 40)) == "40: 200 suspect (x failed suspect, x #1 suspect)"
    expect points_of(fetch_at(net, "x", 50)) == "50: null bad (x conflict bad, x #1 suspect)"

    expect send_ruling(net.tom, "x", :good, 200, minute: 40).status() == 201
    expect send_ruling(net.tom, "x", :good, 12, minute: 50).status() == 201
    expect points_of(fetch_at(net, "x", 40)) == "40: 200 suspect (x ruling good, x #1 suspect)"
    expect points_of(fetch_at(net, "x", 50)) == "50: 12 suspect (x ruling good, x #1 suspect)"

    _ = net.tom.post("{advisories_of_a}/1", advisory_body("withdrawn"))
    expect flags_of(fetch(net, "x")) == "good good good bad good good"
  })
}

test "an advisory on a derived value spares its inputs, and outlasts its being dropped" {
  with_server(() => {
    net = network_with_readings()
    _ = net.tom.post(advisories_of_a, advisory_body("bad", 0, 10, "d"))
    expect points_of(fetch_at(net, "d", 0)) == "0: 11 bad (d #1 bad)"
    for input in ["x", "y"] { expect flags_of(fetch(net, input)) == "good good good good" }

    expect net.mia.put("/types/ctd", recipe_with(["x", "y"], none)).status() == 200
    expect net.tom.post(advisories_of_a, advisory_body("bad", 0, 10, "d")).status() == 404
    expect net.tom.post("{advisories_of_a}/1", advisory_body("bad", 0, 20)).status() == 201
    expect numbers_in(net.sam.get("{advisories_of_a}?standing=true")) == "1.2"
    expect flags_of(fetch(net, "d?version=1")) == "bad bad good good"

    expect net.mia.put("/types/ctd", recipe_with(["x", "y"], "x * 2")).status() == 200
    expect flags_of(fetch(net, "d")) == "bad bad good good"
    expect points_of(fetch_at(net, "d", 10)) == "10: 20 bad (d #1 bad)"
  })
}

test "a neighbor check lacks data while a bad advisory covers the neighbor's own point" {
  buddy = `{"name":"buddy","rule":{"kind":"neighbor","max_difference":1,"max_gap_seconds":900}}`
  recipe = `{"channels":[{"name":"x","unit":"","checks":[BUDDY]}],"derived":[{"name":"k","unit":"","formula":"x + 273","checks":[BUDDY]}]}`
  both_fail = "0: 283 suspect (x failed suspect, k failed suspect)"

  with_server(() => {
    net = network(recipe.replace("BUDDY", buddy))
    post_values(net, "x", [(0, 10)])
    _ = net.south.post("/sensors/b/readings", bunch("x", [(5, -999), (10, 10)]))
    expect points_of(fetch_at(net, "k", 0)) == both_fail
    expect net.tom.post("/sensors/b/advisories", advisory_body("suspect", 5, 6, "x")).status()
      == 201
    expect points_of(fetch_at(net, "k", 0)) == both_fail

    _ = net.tom.post("/sensors/b/advisories/1", advisory_body("bad", 5, 6))
    expect points_of(fetch_at(net, "k", 0))
      == "0: 283 unchecked (x not_enough_data unchecked, k not_enough_data unchecked)"
    expect fetch(net, "k").text_at("items.0.checks.buddy") == "not_enough_data"

    _ = net.tom.post("/sensors/b/advisories/1", advisory_body("bad", 0, 5))
    expect points_of(fetch_at(net, "k", 0)) == both_fail
  })
}
