import tasks
import server/scenarios
import ../scenes { at_minute, bunch, client, network, temp_only, with_server }

with scenarios

const raw_temps = "/sensors/a/readings/temp"

test "late readings fall into place, a repeat is kept once, and a second value is kept too" {
  with_server(() => {
    net = network(temp_only)
    expect net.north.post("/sensors/a/readings", bunch("temp", [(20, 12), (10, 11)]))
        .int_at("accepted")
      == 2
    expect net.north.post("/sensors/a/readings", bunch("temp", [(0, 10), (10, 11), (20, -3)]))
        .status()
      == 200

    listed = net.sam.get(raw_temps)
    expect listed.int_at("items.size") == 4
    for at, value in [10, 11, -3, 12] {
      expect listed.json_at("items.{at}.value") == "{value}.000000"
    }

    expect net.sam.get("{raw_temps}?from={at_minute(10)}&to={at_minute(20)}").json_at("items")
      == `[{"time":"2027-01-01T00:10:00.000Z","value":11.000000}]`
    expect net.sam.get("{raw_temps}?from={at_minute(20)}&to={at_minute(10)}").status() == 400
    expect net.sam.get("/sensors/a/readings/wind").status() == 404
  })
}

test "a buoy posts only for its own sensors" {
  with_server(() => {
    net = network(temp_only)
    for stranger in [net.south, net.mia, client("north", :technician)] {
      expect stranger.post("/sensors/a/readings", bunch("temp", [(0, 10)])).status() == 403
    }
  })
}

test "a sensor that's moved takes readings from its new buoy alone" {
  with_server(() => {
    net = network(temp_only)
    expect net.mia.put("/sensors/a", `{"type":"ctd","buoy":"south"}`).status() == 200
    expect net.north.post("/sensors/a/readings", bunch("temp", [(0, 10)])).status() == 403
    expect net.south.post("/sensors/a/readings", bunch("temp", [(0, 10)])).status() == 200
  })
}

test "a bunch with one fault is refused whole" {
  with_server(() => {
    net = network(temp_only)
    for faulty in [
      `{"time":"2027-01-01T00:10:00Z","values":{"wind":1}}`,
      `{"time":"2027-01-01T00:10:00Z","values":{"temp":1e13}}`,
      `{"time":"2027-01-01T00:10:00Z","values":{"temp":0.1234567}}`,
      `{"time":"2027-01-01T00:10:00Z","values":{"temp":null}}`,
      `{"time":"9999-12-31T23:00:00-10:00","values":{"temp":1}}`,
    ] {
      body = `{"readings":[{"time":"2027-01-01T00:00:00Z","values":{"temp":1}},` + faulty + "]}"
      refused = net.north.post("/sensors/a/readings", body)
      expect refused.status() == 400 and refused.text_at("field").starts_with("readings[1]")
    }

    expect net.sam.get(raw_temps).int_at("items.size") == 0
  })
}

test "whatever fails, an acknowledged bunch is kept whole, and a retry adds nothing twice" {
  with_server(() => {
    net = network(temp_only)
    bodies = [bunch("temp", [(0, 10), (10, 11)]), bunch("temp", [(20, 12), (30, 13)])]
    replies =
      simulate(() => tasks.map_index(2, i => net.north.post("/sensors/a/readings", bodies[i])))
    for i, reply in replies {
      kept = net.sam.get("{raw_temps}?from={at_minute(i * 20)}&to={at_minute(i * 20 + 20)}")
        .int_at("items.size")
      expect kept == 2 or (kept == 0 and reply.end is not :status(200))
    }

    for body in bodies {
      expect net.north.post("/sensors/a/readings", body).status() == 200
    }

    expect net.sam.get(raw_temps).int_at("items.size") == 4
  })
}
