import tasks
import server/scenarios { TestClient, power_loss, start }
import ../scenes {
  Network, bunch, client, fetch, flags_of, network, points_of, range_check, ruling_body,
  send_ruling, summing_as, temp_only, with_fill, with_server,
}

with scenarios

const temp_and_kelvin = `{"channels":[{"name":"temp","unit":"C","checks":[{"name":"season","rule":{"kind":"range","seasons":[{"months":[1],"min":0,"max":30}]}}]}],"derived":[{"name":"kelvin","unit":"K","formula":"temp + 273.15"}]}`

// Each of these values is posted as temp, for minute 0.
fn network_with_temp(values: [Int]) -> Network {
  net = network(temp_and_kelvin)
  _ = net.north.post("/sensors/a/readings", bunch("temp", values.map(value => (0, value))))
  net
}

test "a ruling passes on to derived values until it's withdrawn, and its history stays" {
  with_server(() => {
    net = network_with_temp([31])
    expect send_ruling(net.tom, "temp", :good, reason: "a real heat wave").status() == 201
    ruled = fetch(net, "temp")
    expect flags_of(ruled) == "good" and ruled.text_at("items.0.checks.season") == "failed"
    expect ruled.text_at("items.0.ruling.reason") == "a real heat wave"
    expect ruled.text_at("items.0.ruling.technician") == "tom"
    expect flags_of(fetch(net, "kelvin")) == "good"

    expect send_ruling(net.tom, "temp", :withdrawn).status() == 201
    expect send_ruling(net.tom, "temp", :withdrawn).status() == 409
    expect flags_of(fetch(net, "kelvin")) == "suspect"
    expect net.sam.get("/sensors/a/rulings").int_at("items.size") == 2
  })
}

test "a ruling can't lift a derived value above its input" {
  with_server(() => {
    net = network_with_temp([31])
    expect send_ruling(net.tom, "kelvin", :good).status() == 201
    expect flags_of(fetch(net, "kelvin")) == "suspect"
  })
}

test "a ruling on a derived value is about that value, and not an input's" {
  with_server(() => {
    net = network_with_temp([10])
    expect send_ruling(net.tom, "kelvin", :suspect, 10).status() == 409
    expect send_ruling(net.tom, "kelvin", :suspect, 283.15).status() == 201
    expect send_ruling(net.tom, "kelvin", :bad).json_at("value") == "283.150000"

    // Under a new formula it stands, and still shows the value that it was made on.
    expect net.mia.put("/types/ctd", temp_and_kelvin.replace("273.15", "273")).status() == 200
    ruled = fetch(net, "kelvin")
    expect flags_of(ruled) == "bad" and ruled.json_at("items.0.value") == "283.000000"
    expect ruled.json_at("items.0.ruling.value") == "283.150000"

    // An input's value is no stand-in for a formula that has no answer.
    expect net.mia.put("/types/ctd", temp_and_kelvin.replace("+ 273.15", "/ 0")).status() == 200
    expect send_ruling(net.tom, "kelvin", :good).status() == 409
  })
}

test "a ruling needs a technician, a reason and a point" {
  with_server(() => {
    net = network_with_temp([])
    expect send_ruling(net.mia, "temp", :bad).status() == 403
    expect send_ruling(net.tom, "temp", :bad, reason: " ").status() == 400
    expect send_ruling(net.tom, "temp", each(:bad, :withdrawn), sensor: "c").status() == 404
    for series in ["temp", "kelvin", "wind"] {
      expect send_ruling(net.tom, series, :bad).status() == 404
    }
  })
}

test "a null value in a ruling is the same as leaving it out" {
  with_server(() => {
    net = network_with_temp([10])
    for verdict in [RulingVerdict.good, :suspect, :bad, :withdrawn] {
      sent = ruling_body("temp", verdict, 7).replace("7.000000", "null")
      expect net.tom.post("/sensors/a/rulings", sent).json_at("value") == "10.000000"
    }
  })
}

test "a technician settles a conflict by naming one of its values" {
  with_server(() => {
    net = network_with_temp([10, 11])
    expect send_ruling(net.tom, "temp", :good).status() == 409
    expect send_ruling(net.tom, "temp", :good, 12).status() == 409
    expect send_ruling(net.tom, "temp", :bad, 10).status() == 201
    expect fetch(net, "kelvin").json_at("items.0.value") == "null"
    expect send_ruling(net.tom, "temp", :good, 11).status() == 201
    expect fetch(net, "kelvin?quality=good").json_at("items.0.value") == "284.150000"
  })
}

test "a withdrawal that names one value doesn't undo a ruling on another" {
  with_server(() => {
    net = network_with_temp([10, 11])
    expect send_ruling(net.tom, "temp", :good, 10).status() == 201
    expect send_ruling(client("tia", :technician), "temp", :good, 11).status() == 201

    expect send_ruling(net.tom, "temp", :withdrawn, each(10, 77)).status() == 409
    expect flags_of(fetch(net, "temp")) == "good"
    expect send_ruling(net.tom, "temp", :withdrawn, 11).status() == 201
    expect flags_of(fetch(net, "temp")) == "bad"
  })
}

test "a value that arrives after a ruling doesn't borrow its approval" {
  with_server(() => {
    net = network_with_temp([31])
    _ = send_ruling(net.tom, "temp", :good)
    _ = net.north.post("/sensors/a/readings", bunch("temp", [(0, -99), (0, 99)]))
    expect fetch(net, "temp?quality=good").json_at("items.0.value") == "31.000000"
  })
}

test "readings and rulings outlast a new recipe and a power loss" {
  with_server(() => {
    net = network_with_temp([10])
    _ = send_ruling(net.tom, "temp", :suspect)
    _ = send_ruling(net.tom, "kelvin", :bad)
    paths = ["/sensors/a/rulings", "/sensors/a/readings/temp"]
    before = paths.map(path => net.sam.get(path).body)

    expect net.mia.put("/types/ctd", temp_only).status() == 200
    power_loss()
    start([])
    expect paths.map(path => net.sam.get(path).body) == before
    expect flags_of(fetch(net, "temp")) == "suspect" and fetch(net, "kelvin").status() == 404

    expect net.mia.put("/types/ctd", temp_and_kelvin).status() == 200
    expect flags_of(fetch(net, "kelvin")) == "bad"
  })
}

test "when two technicians rule at once, both rulings are kept and the later stands" {
  with_server(() => {
    net = network_with_temp([10])
    sides: List<(TestClient, RulingVerdict)> = [
      (net.tom, :bad),
      (client("tia", :technician), :suspect),
    ]
    _ = simulate(
      only: [],
      () => tasks.map_index(2, i => send_ruling(sides[i].0, "temp", sides[i].1)),
    )
    history = net.sam.get("/sensors/a/rulings")
    expect history.int_at("items.size") == 2
    expect flags_of(fetch(net, "temp")) == history.text_at("items.1.verdict")
  })
}

// x has a range of 0 to 100, and d one of 0 to `d_max`. A value outside either is bad.
fn deriving_d(formula: Str, d_max: Int = 15) -> Text {
  `{"channels":[{"name":"x","unit":"","checks":[X_RANGE]}],"derived":[{"name":"d","unit":"","formula":"FORMULA","checks":[D_RANGE]}]}`
    .replace("X_RANGE", range_check(0, 100, "bad"))
    .replace("D_RANGE", range_check(0, d_max, "bad"))
    .replace("FORMULA", formula)
}

// d is 20, and so fails its range.
fn network_with_failing_d() -> Network {
  net = network(deriving_d("x * 2"))
  _ = net.north.post("/sensors/a/readings", bunch("x", [(0, 10)]))
  expect points_of(fetch(net, "d")) == "0: 20 bad (d failed bad)"
  net
}

test "a good ruling doesn't vouch for the value that an input's settled conflict gives" {
  with_server(() => {
    net = network_with_failing_d()
    _ = send_ruling(net.tom, "d", :good)
    expect points_of(fetch(net, "d")) == "0: 20 good (d ruling good)"

    _ = net.north.post("/sensors/a/readings", bunch("x", [(0, 99)]))
    _ = send_ruling(net.tom, "x", :good, 99)
    expect points_of(fetch(net, "d")) == "0: 198 bad (x ruling good, d failed bad)"
    expect fetch(net, "d").json_at("items.0.ruling.value") == "20.000000"

    _ = send_ruling(net.tom, "x", :good, 10)
    expect points_of(fetch(net, "d")) == "0: 20 good (x ruling good, d ruling good)"
  })
}

test "a good ruling counts under just the versions that give the value it was made on" {
  with_server(() => {
    net = network_with_failing_d()
    _ = send_ruling(net.tom, "d", :good)
    history = net.sam.get("/sensors/a/rulings").body
    for (version, point) in [
      (deriving_d("x * 2", d_max: 12), "0: 20 good (d ruling good)"),
      (deriving_d("x * 1000"), "0: 10000 bad (d failed bad)"),
      (deriving_d("x"), "0: 10 good"),
    ] {
      expect net.mia.put("/types/ctd", version).status() == 200
      expect points_of(fetch(net, "d")) == point
      expect points_of(fetch(net, "d?version=1")) == "0: 20 good (d ruling good)"
      expect net.sam.get("/sensors/a/rulings").body == history
    }
  })
}

test "a suspect or bad ruling on another value marks a point beside its checks" {
  with_server(() => {
    net = network_with_failing_d()
    _ = send_ruling(net.tom, "d", :suspect)
    expect points_of(fetch(net, "d")) == "0: 20 suspect (d ruling suspect)"
    _ = net.mia.put("/types/ctd", deriving_d("x * 1000"))
    expect points_of(fetch(net, "d")) == "0: 10000 bad (d failed bad, d ruling suspect)"
    _ = net.mia.put("/types/ctd", deriving_d("x"))
    expect points_of(fetch(net, "d")) == "0: 10 suspect (d ruling suspect)"

    _ = send_ruling(net.tom, "d", :bad)
    _ = net.mia.put("/types/ctd", deriving_d("x + 1"))
    expect points_of(fetch(net, "d")) == "0: 11 bad (d ruling bad)"
    expect send_ruling(net.tom, "d", :withdrawn).json_at("value") == "10.000000"
    expect points_of(fetch(net, "d")) == "0: 11 good"
  })
}

test "a point that was ruled bad while it had no value stays bad once it has one" {
  with_server(() => {
    net = network_with_failing_d()
    _ = net.mia.put("/types/ctd", deriving_d("x / 0"))
    expect send_ruling(net.tom, "d", :bad).json_at("value") == "null"
    expect points_of(fetch(net, "d")) == "0: null bad (d undefined bad)"
    _ = net.mia.put("/types/ctd", deriving_d("x * 2"))
    expect points_of(fetch(net, "d")) == "0: 20 bad (d failed bad, d ruling bad)"
  })
}

// m is derived from x by way of k, and x and m have a neighbor check. Sensor a's x is 10.
fn network_with_neighbor(values: [(Int, Int)]) -> Network {
  buddy = `{"name":"buddy","rule":{"kind":"neighbor","max_difference":1,"max_gap_seconds":900}}`
  chain = `{"channels":[{"name":"x","unit":"","checks":[BUDDY]}],"derived":[{"name":"k","unit":"","formula":"x + 273"},{"name":"m","unit":"","formula":"k + 1","checks":[BUDDY]}]}`
  net = network(chain.replace("BUDDY", buddy))
  _ = net.north.post("/sensors/a/readings", bunch("x", [(0, 10)]))
  _ = net.south.post("/sensors/b/readings", bunch("x", values))
  net
}

test "agreeing with a neighbor's reading that stands ruled bad doesn't make a point good" {
  with_server(() => {
    net = network_with_neighbor([(0, 10), (5, 10)])
    expect points_of(fetch(net, "x")) == "0: 10 good"
    for verdict in [RulingVerdict.suspect, :withdrawn] {
      expect send_ruling(net.tom, "x", :bad, sensor: "b").status() == 201
      expect points_of(fetch(net, "x")) == "0: 10 unchecked (x not_enough_data unchecked)"
      expect fetch(net, "x").text_at("items.0.checks.buddy") == "not_enough_data"

      expect send_ruling(net.tom, "x", verdict, sensor: "b").status() == 201
      expect points_of(fetch(net, "x")) == "0: 10 good"
    }
  })
}

test "a neighbor's point that's ruled bad accuses nobody, and nor does what's derived from it" {
  with_server(() => {
    net = network_with_neighbor([(0, -999)])
    expect points_of(fetch(net, "m")) == "0: 284 suspect (x failed suspect, m failed suspect)"
    _ = send_ruling(net.tom, "x", :bad, sensor: "b")
    expect points_of(fetch(net, "m"))
      == "0: 284 unchecked (x not_enough_data unchecked, m not_enough_data unchecked)"

    _ = send_ruling(net.tom, "x", :withdrawn, sensor: "b")
    _ = send_ruling(net.tom, "k", :bad, sensor: "b")
    expect points_of(fetch(net, "m"))
      == "0: 284 suspect (x failed suspect, m not_enough_data unchecked)"
  })
}

test "confirming a spike doesn't cost the points around it" {
  with_server(() => {
    net = network(
      `{"channels":[{"name":"x","unit":"","checks":[{"name":"jump","rule":{"kind":"spike","threshold":2,"max_gap_seconds":900}}]}]}`
    )
    readings = bunch("x", [(-20, 6), (-10, 6), (0, 20), (10, 6), (20, 6)])
    _ = net.north.post("/sensors/a/readings", readings)
    _ = send_ruling(net.tom, "x", :bad)
    expect flags_of(fetch(net, "x")) == "unchecked good bad good unchecked"
  })
}

fn add_fill(net: Network) {
  filled = with_fill(temp_and_kelvin, "temp", "-999")
  expect net.mia.put("/types/ctd", filled).int_at("version") == 2
}

test "a ruling can't choose the fill" {
  with_server(() => {
    net = network_with_temp([-999, each(10, 12), 12])
    add_fill(net)
    for verdict in [RulingVerdict.good, :suspect, :bad] {
      expect send_ruling(net.tom, "temp", verdict, -999).status() == 409
    }

    expect send_ruling(net.tom, "temp", :good, 12).status() == 201
    expect points_of(fetch(net, "temp")) == "0: 12 good (temp ruling good)"
  })
}

test "where there's only the fill, nothing can be ruled on, but an old ruling can be withdrawn" {
  with_server(() => {
    net = network_with_temp([-999])
    expect send_ruling(net.tom, "temp", :good).status() == 201
    add_fill(net)
    for series in ["temp", "kelvin"] {
      expect flags_of(fetch(net, "{series}")) == ""
      expect send_ruling(net.tom, series, :bad).status() == 404
      expect send_ruling(net.tom, series, :good, -999).status() == 404
    }

    expect net.sam.get("/sensors/a/rulings").int_at("items.size") == 1
    expect send_ruling(net.tom, "temp", :withdrawn, -999).status() == 201
  })
}

test "a ruling that chose a number before it became the fill doesn't bring it back" {
  with_server(() => {
    (verdict, point) = each(
      (RulingVerdict.good, "0: 31 suspect (temp failed suspect)"),
      (RulingVerdict.suspect, "0: 31 suspect (temp failed suspect, temp ruling suspect)"),
    )
    net = network_with_temp([-999, 31])
    expect send_ruling(net.tom, "temp", verdict, -999).status() == 201
    add_fill(net)
    expect points_of(fetch(net, "temp")) == point

    _ = net.north.post("/sensors/a/readings", bunch("temp", [(0, 12)]))
    expect points_of(fetch(net, "temp")) == "0: null bad (temp conflict bad)"
    expect points_of(fetch(net, "kelvin"))
      == "0: null bad (temp conflict bad, kelvin undefined bad)"
    expect fetch(net, "temp?version=1").json_at("items.0.value") == "-999.000000"
  })
}

test "a point that was ruled bad for its fill stays bad until that's withdrawn" {
  with_server(() => {
    net = network_with_temp([-999])
    _ = send_ruling(net.tom, "temp", :bad)
    add_fill(net)
    _ = net.north.post("/sensors/a/readings", bunch("temp", [(0, 10)]))
    expect points_of(fetch(net, "temp")) == "0: 10 bad (temp ruling bad)"
    _ = send_ruling(net.tom, "temp", :withdrawn)
    expect points_of(fetch(net, "temp")) == "0: 10 good"
  })
}

// At minute 0, x has these values and y is 1, and d is their sum.
fn network_with_x(values: [Int]) -> Network {
  net = network(summing_as(["d"]))
  _ = net.north.post("/sensors/a/readings", bunch("x", values.map(value => (0, value))))
  _ = net.north.post("/sensors/a/readings", bunch("y", [(0, 1)]))
  net
}

test "once a conflict is settled, its other value can't be ruled bad" {
  with_server(() => {
    net = network_with_x([10, 12])
    expect send_ruling(net.tom, "x", :good, 10).status() == 201
    refused = send_ruling(net.tom, "x", :bad, 12)
    expect refused.status() == 409
    expect refused.text_at("message")
      == "that conflict is settled as 10, which a bad ruling on another value would undo"
    expect points_of(fetch(net, "x")) == "0: 10 good (x ruling good)"
    expect points_of(fetch(net, "d")) == "0: 11 good (x ruling good)"
    expect net.sam.get("/sensors/a/rulings").int_at("items.size") == 1

    expect send_ruling(net.tom, "x", :suspect, 12).status() == 201
    expect points_of(fetch(net, "x")) == "0: 12 suspect (x ruling suspect)"
    expect send_ruling(net.tom, "x", :bad, 10).status() == 409
    expect send_ruling(net.tom, "x", :bad, 12).status() == 201
    expect points_of(fetch(net, "x")) == "0: null bad (x conflict bad)"
  })
}

test "a value that arrives after a good ruling can't be ruled bad, though the whole point can" {
  with_server(() => {
    net = network_with_x([10])
    expect send_ruling(net.tom, "x", :good).status() == 201
    _ = net.north.post("/sensors/a/readings", bunch("x", [(0, 12)]))
    expect send_ruling(net.tom, "x", :bad, 12).status() == 409
    expect send_ruling(net.tom, "x", :bad).status() == 201
  })
}

test "either value of a conflict that isn't settled can be ruled bad" {
  with_server(() => {
    net = network_with_x([10, 12])
    for value in [12, 10] {
      expect send_ruling(net.tom, "x", :bad, Value(value)).status() == 201
      expect points_of(fetch(net, "x")) == "0: null bad (x conflict bad)"
    }
  })
}

test "a ruling that chose what's now the fill doesn't stop a bad one on another value" {
  with_server(() => {
    net = network_with_temp([-999, each(10, 12), 12])
    expect send_ruling(net.tom, "temp", :good, -999).status() == 201
    add_fill(net)
    expect send_ruling(net.tom, "temp", :bad, 12).status() == 201
  })
}

test "when one technician chooses a value as another rules its rival bad, the choice stands" {
  with_server(() => {
    net = network_with_x([10, 12])
    tia = client("tia", :technician)
    _ = simulate(only: [], () => tasks.map_index(2, i => {
      if i == 0 { send_ruling(net.tom, "x", :good, 10) } else { send_ruling(tia, "x", :bad, 12) }
    }))

    expect points_of(fetch(net, "x")) == "0: 10 good (x ruling good)"
  })
}

test "a ruling that's retried with its Idempotency-Key doesn't undo a colleague's" {
  with_server(() => {
    net = network_with_x([10])
    retrying = net.tom.with_header("Idempotency-Key", "k1")
    expect send_ruling(retrying, "x", :good).status() == 201
    expect send_ruling(client("tia", :technician), "x", :bad).status() == 201
    expect send_ruling(retrying, "x", :good).status() == 201
    expect points_of(fetch(net, "x")) == "0: 10 bad (x ruling bad)"
    expect net.sam.get("/sensors/a/rulings").int_at("items.size") == 2
  })
}
