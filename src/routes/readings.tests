import tasks
import server/scenarios
import ../scenes {
  at_minute, bunch, client, fetch, flags_of, network, points_of, summing_as, temp_only, with_server,
}

with scenarios

const raw_temps = "/sensors/a/readings/temp"

test "late readings fall into place, a repeat is kept once, and a second value is kept too" {
  with_server(() => {
    net = network(temp_only)
    expect net.north.post("/sensors/a/readings", bunch("temp", [(20, 12), (10, 11)]))
        .int_at("accepted")
      == 2
    expect net.north.post("/sensors/a/readings", bunch("temp", [(0, 10), (10, 11), (20, -3)]))
        .status()
      == 200

    listed = net.sam.get(raw_temps)
    expect listed.int_at("items.size") == 4
    for at, value in [10, 11, -3, 12] {
      expect listed.json_at("items.{at}.value") == "{value}.000000"
    }

    expect net.sam.get("{raw_temps}?from={at_minute(10)}&to={at_minute(20)}").json_at("items")
      == `[{"time":"2027-01-01T00:10:00.000Z","value":11.000000}]`
    expect net.sam.get("{raw_temps}?from={at_minute(20)}&to={at_minute(10)}").status() == 400
    expect net.sam.get("/sensors/a/readings/wind").status() == 404
  })
}

test "a buoy posts only for its own sensors" {
  with_server(() => {
    net = network(temp_only)
    for stranger in [net.south, net.mia, client("north", :technician)] {
      expect stranger.post("/sensors/a/readings", bunch("temp", [(0, 10)])).status() == 403
    }
  })
}

test "a sensor that's moved takes readings from its new buoy alone" {
  with_server(() => {
    net = network(temp_only)
    expect net.mia.put("/sensors/a", `{"type":"ctd","buoy":"south"}`).status() == 200
    expect net.north.post("/sensors/a/readings", bunch("temp", [(0, 10)])).status() == 403
    expect net.south.post("/sensors/a/readings", bunch("temp", [(0, 10)])).status() == 200
  })
}

test "a bunch with one fault is refused whole" {
  with_server(() => {
    net = network(temp_only)
    for faulty in [
      `{"time":"2027-01-01T00:10:00Z","values":{"wind":1}}`,
      `{"time":"2027-01-01T00:10:00Z","values":{"temp":1e13}}`,
      `{"time":"2027-01-01T00:10:00Z","values":{"temp":0.1234567}}`,
      `{"time":"2027-01-01T00:10:00Z","values":{"temp":null}}`,
      `{"time":"9999-12-31T23:00:00-10:00","values":{"temp":1}}`,
    ] {
      body = `{"readings":[{"time":"2027-01-01T00:00:00Z","values":{"temp":1}},` + faulty + "]}"
      refused = net.north.post("/sensors/a/readings", body)
      expect refused.status() == 400 and refused.text_at("field").starts_with("readings[1]")
    }

    expect net.sam.get(raw_temps).int_at("items.size") == 0
  })
}

test "a leap second and digits past the microsecond can make two times one" {
  with_server(() => {
    net = network(summing_as(["d"]))
    sent = `{"readings":[`
      + `{"time":"2016-12-31T23:59:60Z","values":{"x":1}},`
      + `{"time":"2017-01-01T00:00:00Z","values":{"x":2}},`
      + `{"time":"2027-01-07T10:00:00.0000011Z","values":{"x":3}},`
      + `{"time":"2027-01-07T10:00:00.0000019Z","values":{"x":4}},`
      + `{"time":"2027-01-07T10:00:00.000002Z","values":{"x":5}}]}`
    expect net.north.post("/sensors/a/readings", sent).status() == 200

    series = fetch(net, "x")
    expect flags_of(series) == "bad bad good"
    for at, (time, value) in [
      ("2017-01-01T00:00:00.000Z", "null"),
      ("2027-01-07T10:00:00.000001Z", "null"),
      ("2027-01-07T10:00:00.000002Z", "5.000000"),
    ] {
      expect series.text_at("items.{at}.time") == time
      expect series.json_at("items.{at}.value") == value
    }
  })
}

test "a bunch may be 2 MiB, and not a byte more" {
  with_server(() => {
    net = network(summing_as(["d"]))
    sent = bunch("x", [(0, 10)])
    expect net.north.post("/sensors/a/readings", sent.pad_end(2_097_153)).status() == 413
    expect points_of(fetch(net, "x")) == ""
    expect net.north.post("/sensors/a/readings", sent.pad_end(2_097_152)).status() == 200
    expect points_of(fetch(net, "x")) == "0: 10 good"
  })
}

test "whatever fails, an acknowledged bunch is kept whole, and a retry adds nothing twice" {
  with_server(() => {
    net = network(temp_only)
    bodies = [bunch("temp", [(0, 10), (10, 11)]), bunch("temp", [(20, 12), (30, 13)])]
    replies =
      simulate(() => tasks.map_index(2, i => net.north.post("/sensors/a/readings", bodies[i])))
    for i, reply in replies {
      kept = net.sam.get("{raw_temps}?from={at_minute(i * 20)}&to={at_minute(i * 20 + 20)}")
        .int_at("items.size")
      expect kept == 2 or (kept == 0 and reply.end is not :status(200))
    }

    for body in bodies {
      expect net.north.post("/sensors/a/readings", body).status() == 200
    }

    expect net.sam.get(raw_temps).int_at("items.size") == 4
  })
}
