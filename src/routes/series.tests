import server/scenarios { Reply }
import ../scenes {
  Network, at_minute, bunch, fetch, flags_of, network, points_of, range_check, summing_as,
  with_fill, with_server,
}

with scenarios

fn temp_checked_by(checks: [Str]) -> Text {
  `{"channels":[{"name":"temp","unit":"C","checks":[` + checks.join(",") + "]}]}"
}

const season = `{"name":"season","flag":"bad","rule":{"kind":"range","seasons":[{"months":[1],"min":0,"max":30}]}}`
const jump = `{"name":"jump","rule":{"kind":"spike","threshold":3,"max_gap_seconds":600}}`
const flat = `{"name":"flat","rule":{"kind":"stuck","count":3,"max_gap_seconds":600}}`
const buddy = `{"name":"buddy","rule":{"kind":"neighbor","max_difference":1,"max_gap_seconds":120}}`
const temps = "/sensors/a/series/temp"

test "a scientist gets the quality that they ask for, and sees what marked each point" {
  with_server(() => {
    net = network(temp_checked_by([season, jump]))
    _ = net.north.post("/sensors/a/readings", bunch("temp", [
      (0, 10),
      (10, 20),
      (20, 10),
      (30, 11),
      (40, 31),
    ]))
    expect flags_of(net.sam.get(temps)) == "unchecked suspect good good bad"
    expect flags_of(net.sam.get("{temps}?quality=suspect")) == "unchecked suspect good good"
    expect flags_of(net.sam.get("{temps}?quality=unchecked")) == "unchecked good good"
    expect flags_of(net.sam.get("{temps}?quality=good")) == "good good"
    expect net.sam.get("{temps}?quality=fine").status() == 400

    // The readings that show it to be a spike are outside the period.
    spike = net.sam.get("{temps}?from={at_minute(10)}&to={at_minute(20)}")
    expect flags_of(spike) == "suspect"
    expect spike.json_at("items.0.checks") == `{"season":"passed","jump":"failed"}`
    expect spike.json_at("items.0.marked_by")
      == `[{"series":"temp","cause":"failed","check":"jump","flag":"suspect"}]`

    first = net.sam.get("{temps}?limit=3")
    second = net.sam.get("{temps}?limit=3&cursor={first.text_at("next")}")
    expect flags_of(second) == "good bad" and second.json_at("next") == "null"
  })
}

test "paging through a period gives each of its points once, and ends" {
  with_server(() => {
    net = network(temp_checked_by([season]))
    step = each(1us, 10m)
    scans = List.filled_by(7, i => {
      `{"time":"TIME","values":{"temp":TEMP}}`
        .replace("TIME", "{at_minute(0) + step * i}")
        .replace("TEMP", "{i}")
    })

    _ = net.north.post("/sensors/a/readings", `{"readings":[` + scans.join(",") + "]}")
    for path in [temps, "/sensors/a/readings/temp"] {
      query = "{path}?limit=2&from={at_minute(0) + step}&to={at_minute(0) + step * 6}"
      var page = net.sam.get(query)
      for values in [[1, 2], [3, 4]] {
        expect page.int_at("items.size") == 2
        for at, value in values { expect page.json_at("items.{at}.value") == "{value}.000000" }
        page = net.sam.get("{query}&cursor={page.text_at("next")}")
      }

      expect page.int_at("items.size") == 1 and page.json_at("items.0.value") == "5.000000"
      expect page.json_at("next") == "null"
    }
  })
}

test "a cursor from another period gives no point outside this one" {
  with_server(() => {
    net = network(temp_checked_by([season]))
    _ = net.north.post("/sensors/a/readings", bunch("temp", [(0, 0), (10, 1), (20, 2), (30, 3)]))
    for path in [temps, "/sensors/a/readings/temp"] {
      query = "{path}?cursor={net.sam.get("{path}?limit=1").text_at("next")}"
      later = net.sam.get("{query}&from={at_minute(30)}")
      expect later.int_at("items.size") == 1 and later.json_at("items.0.value") == "3.000000"

      earlier = net.sam.get("{query}&to={at_minute(5)}")
      expect earlier.int_at("items.size") == 0 and earlier.json_at("next") == "null"
      expect net.sam.get("{query}&from={at_minute(30)}&to={at_minute(20)}").status() == 400
    }
  })
}

test "a late reading changes the flags around it" {
  with_server(() => {
    net = network(temp_checked_by([flat]))
    _ = net.north.post("/sensors/a/readings", bunch("temp", [(0, 7), (20, 7), (30, 8)]))
    expect flags_of(net.sam.get(temps)) == "unchecked unchecked unchecked"
    _ = net.north.post("/sensors/a/readings", bunch("temp", [(10, 7)]))
    expect flags_of(net.sam.get(temps)) == "unchecked unchecked suspect good"
  })
}

test "a neighbor's nearest reading counts, however late it comes, and the earlier wins a tie" {
  with_server(() => {
    net = network(temp_checked_by([buddy]))
    _ = net.north.post("/sensors/a/readings", bunch("temp", [(0, 10), (10, 10), (20, 10)]))
    expect flags_of(net.sam.get(temps)) == "unchecked unchecked unchecked"
    _ = net.south.post("/sensors/b/readings", bunch("temp", [
      (-2, 20),
      (1, 11),
      (8, 20),
      (12, 10),
      (23, 10),
    ]))
    expect flags_of(net.sam.get(temps)) == "good suspect unchecked"
    expect flags_of(net.sam.get("/sensors/b/series/temp?quality=good")) == ""
  })
}

test "two values for one time make a bad point, whichever comes first" {
  with_server(() => {
    net = network(temp_checked_by([season]))
    for value in each([10, 11], [11, 10]) {
      _ = net.north.post("/sensors/a/readings", bunch("temp", [(0, value)]))
    }

    reply = net.sam.get(temps)
    expect flags_of(reply) == "bad" and reply.json_at("items.0.value") == "null"
    expect reply.text_at("items.0.marked_by.0.cause") == "conflict"
  })
}

test "a new recipe rates old readings again, and the old version still gives the old flags" {
  with_server(() => {
    net = network(temp_checked_by([season]))
    _ = net.north.post("/sensors/a/readings", bunch("temp", [(0, 10), (10, 35)]))
    _ = net.mia.put("/types/ctd", temp_checked_by([season.replace("30", "40")]))
    expect flags_of(net.sam.get(temps)) == "good good"
    expect flags_of(net.sam.get("{temps}?version=1")) == "good bad"
  })
}

// Both channels have the range check. `ratio` has no checks, and `scaled` has the given ones.
fn with_derived(checks: [Str]) -> Text {
  `{"channels":[{"name":"temp","unit":"C","checks":[SEASON]},{"name":"depth","unit":"m","checks":[SEASON]}],`.replace(
    "SEASON",
    season,
  )
    + `"derived":[{"name":"ratio","unit":"C/m","formula":"temp / depth"},`
    + `{"name":"scaled","unit":"C/dam","formula":"ratio * 10","checks":[`
    + checks.join(",")
    + "]}]}"
}

test "a derived value waits for all of its inputs, and shows the mark that it inherits" {
  with_server(() => {
    net = network(with_derived([]))
    _ = net.north.post("/sensors/a/readings", bunch("temp", [
      (0, 10),
      (10, 40),
      (15, 10),
      (20, 10),
    ]))
    expect flags_of(fetch(net, "scaled")) == ""

    _ = net.north.post("/sensors/a/readings", bunch("depth", [(0, 4), (5, 4), (10, 4), (20, 0)]))
    reply = fetch(net, "scaled")
    expect flags_of(reply) == "good bad bad" and reply.text_at("unit") == "C/dam"
    expect reply.json_at("items.0.value") == "25.000000"
    expect reply.json_at("items.1.marked_by")
      == `[{"series":"temp","cause":"failed","check":"season","flag":"bad"}]`
    expect reply.json_at("items.2.marked_by.0")
      == `{"series":"ratio","cause":"undefined","flag":"bad"}`
  })
}

test "a derived value's own checks compare it with other derived values" {
  with_server(() => {
    net = network(with_derived([jump]))
    _ = net.north.post("/sensors/a/readings", bunch("temp", [
      (0, 8),
      (5, 8),
      (10, 8),
      (20, 8),
      (30, 8),
    ]))
    _ = net.north.post("/sensors/a/readings", bunch("depth", [
      (0, 4),
      (10, 2),
      (12, 2),
      (20, 4),
      (30, 4),
    ]))
    expect flags_of(fetch(net, "scaled")) == "unchecked suspect good unchecked"
    expect flags_of(fetch(net, "ratio")) == "good good good good"
  })
}

// x has the given fill, and d is x + y. Each channel has a range of 0 to 100, unless x is given
// another check in its place.
fn sum_with_x_fill(fill: Int?, check: Str? = none) -> Text {
  range = range_check(0, 100)
  `{"channels":[{"name":"x","unit":"","fill":FILL,"checks":[CHECK]},{"name":"y","unit":"","checks":[RANGE]}],"derived":[{"name":"d","unit":"","formula":"x + y"}]}`
    .replace("FILL", json.encode(fill))
    .replace("CHECK", check else range)
    .replace("RANGE", range)
}

// Each of sensor a's readings is its minute, and its values as JSON.
fn post_scans(net: Network, readings: [(Int, Str)]) -> Reply {
  scans = readings.map(((minute, values)) => {
    `{"time":"TIME","values":VALUES}`
      .replace("TIME", "{at_minute(minute)}")
      .replace("VALUES", values)
  })

  net.north.post("/sensors/a/readings", `{"readings":[` + scans.join(",") + "]}")
}

test "a fill makes no point of its channel or of what's derived from it, but is a raw reading" {
  with_server(() => {
    net = network(sum_with_x_fill(-999))
    receipt =
      post_scans(net, [(0, `{"x":10,"y":1}`), (10, `{"x":-999,"y":1}`), (20, `{"x":12,"y":1}`)])
    expect receipt.int_at("accepted") == 6
    expect points_of(fetch(net, "x")) == "0: 10 good; 20: 12 good"
    expect points_of(fetch(net, "d")) == "0: 11 good; 20: 13 good"
    expect points_of(fetch(net, "y")) == "0: 1 good; 10: 1 good; 20: 1 good"
    expect net.sam.get("/sensors/a/readings/x").json_at("items.1.value") == "-999.000000"

    first = fetch(net, "x?limit=1")
    second = fetch(net, "x?limit=1&cursor={first.text_at("next")}")
    expect points_of(first) == "0: 10 good" and points_of(second) == "20: 12 good"
    expect second.json_at("next") == "null"
  })
}

test "just that number is dropped, and just on that channel" {
  with_server(() => {
    net = network(sum_with_x_fill(-999))
    _ = post_scans(net, [
      (0, `{"x":-999.0,"y":-999}`),
      (10, `{"x":-999.000001}`),
      (20, `{"x":1,"y":-1000}`),
    ])
    expect points_of(fetch(net, "x")) == "10: -999.000001 suspect (x failed suspect); 20: 1 good"
    expect points_of(fetch(net, "y"))
      == "0: -999 suspect (y failed suspect); 20: -1000 suspect (y failed suspect)"

    derived = fetch(net, "d")
    expect points_of(derived) == "20: -999 suspect (y failed suspect)"
    expect derived.json_at("items.0.marked_by")
      == `[{"series":"y","cause":"failed","check":"range","flag":"suspect"}]`
  })
}

test "zero can be a fill" {
  with_server(() => {
    net = network(sum_with_x_fill(0))
    _ = post_scans(net, [(0, `{"x":0}`), (10, `{"x":-0.0}`), (20, `{"x":1}`)])
    expect points_of(fetch(net, "x")) == "20: 1 good"
  })
}

test "a fill doesn't conflict with a real value, whichever comes first" {
  with_server(() => {
    fill = each(-999, 999)
    net = network(sum_with_x_fill(fill))
    for value in each([fill, 10], [10, fill]) {
      _ = net.north.post("/sensors/a/readings", bunch("x", [(0, value)]))
    }

    _ = net.north.post("/sensors/a/readings", bunch("x", [(10, fill), (10, 10), (10, 12)]))
    reply = fetch(net, "x")
    expect points_of(reply) == "0: 10 good; 10: null bad (x conflict bad)"
    expect reply.json_at("items.0.marked_by") == "[]"
    expect reply.json_at("items.1.marked_by") == `[{"series":"x","cause":"conflict","flag":"bad"}]`
  })
}

test "spike and stuck checks look past fills, within their gaps" {
  with_server(() => {
    net = network(sum_with_x_fill(-999))
    _ = net.north.post("/sensors/a/readings", bunch("x", [
      (0, 10),
      (10, -999),
      (20, 10),
      (30, -999),
      (40, 10),
    ]))
    for (rule, flags) in [
      (`{"kind":"spike","threshold":2,"max_gap_seconds":1200}`, "unchecked good unchecked"),
      (`{"kind":"spike","threshold":2,"max_gap_seconds":900}`, "unchecked unchecked unchecked"),
      (`{"kind":"stuck","count":3,"max_gap_seconds":1200}`, "unchecked unchecked suspect"),
    ] {
      _ = net.mia.put("/types/ctd", sum_with_x_fill(-999, `{"name":"only","rule":` + rule + "}"))
      expect flags_of(fetch(net, "x")) == flags
    }
  })
}

test "a fill that's added later clears a neighbor, under just the versions that have it" {
  with_server(() => {
    check = buddy.replace("120", "900")
    net = network(sum_with_x_fill(none, check))
    _ = net.north.post("/sensors/a/readings", bunch("x", [(0, 10), (60, 10)]))
    _ = net.south.post("/sensors/b/readings", bunch("x", [(0, -999), (60, -999)]))
    _ = net.south.post("/sensors/b/readings", bunch("x", [(10, 105)]).replace("105", "10.5"))
    expect flags_of(fetch(net, "x")) == "suspect suspect"

    expect net.mia.put("/types/ctd", sum_with_x_fill(-999, check)).int_at("version") == 2
    cleared = fetch(net, "x")
    expect flags_of(cleared) == "good unchecked"
    expect cleared.text_at("items.1.checks.buddy") == "not_enough_data"
    expect flags_of(fetch(net, "x?version=1")) == "suspect suspect"

    _ = net.mia.put("/types/ctd", sum_with_x_fill(none, check))
    expect flags_of(fetch(net, "x")) == "suspect suspect"
    expect fetch(net, "x?version=2").body == cleared.body
  })
}

test "once a fill is changed, the old one is data again" {
  with_server(() => {
    net = network(with_fill(summing_as(["d"]), "x", "-999"))
    _ = net.north.post("/sensors/a/readings", bunch("x", [(0, -999), (10, -9_999)]))
    first = fetch(net, "x")
    expect points_of(first) == "10: -9999 suspect (x failed suspect)"

    expect net.mia.put("/types/ctd", with_fill(summing_as(["d"]), "x", "-9999")).status() == 200
    expect points_of(fetch(net, "x")) == "0: -999 good"
    expect fetch(net, "x?version=1").body == first.body
  })
}

test "a formula may call its operators by name" {
  with_server(() => {
    formula = "add(multiply(x, y), divide(subtract(x, y), negate(pow(y, 2))))"
    net = network(summing_as(["d"]).replace("x + y", formula))
    _ = post_scans(net, [(0, `{"x":10,"y":2}`)])
    expect points_of(fetch(net, "d")) == "0: 18 good"
  })
}

test "a cursor goes on under a new version, unless the old version is sent with it" {
  with_server(() => {
    net = network(summing_as(["d"]))
    _ = post_scans(net, [(0, `{"x":10,"y":1}`), (10, `{"x":20,"y":1}`)])
    first = fetch(net, "d?limit=1")
    expect points_of(first) == "0: 11 good" and first.int_at("version") == 1

    expect net.mia.put("/types/ctd", summing_as(["d"]).replace("x + y", "x - y")).status() == 200
    rest = "d?limit=1&cursor={first.text_at("next")}"
    (mixed, pinned) = (fetch(net, rest), fetch(net, "{rest}&version=1"))
    expect points_of(mixed) == "10: 19 good" and mixed.int_at("version") == 2
    expect points_of(pinned) == "10: 21 good" and pinned.int_at("version") == 1
  })
}
