import server/scenarios
import ../scenes { bunch, client, fetch, network, points_of, temp_only, with_server }

with scenarios

test "a sensor has a fixed type, and its neighbor is another of that type" {
  with_server(() => {
    mia = client("mia", :manager)
    expect mia.put("/sensors/a", `{"type":"ctd","buoy":"north"}`).text_at("field") == "type"
    for name in ["ctd", "air"] { _ = mia.put("/types/{name}", temp_only) }

    expect mia.put("/sensors/a", `{"type":"ctd","buoy":"north"}`).status() == 201
    expect mia.put("/sensors/a", `{"type":"air","buoy":"north"}`).status() == 409
    expect mia.put("/sensors/a", `{"type":"ctd","buoy":"north","neighbor":"a"}`).status() == 400
    expect mia.put("/sensors/a", `{"type":"ctd","buoy":"north","neighbor":"b"}`).status() == 400
    expect mia.put("/sensors/b", `{"type":"air","buoy":"south","neighbor":"a"}`).status() == 400
    expect mia.put("/sensors/b", `{"type":"ctd","buoy":"south","neighbor":"a"}`).status() == 201
    expect mia.put("/sensors/a", `{"type":"ctd","buoy":"north","neighbor":"b"}`).status() == 200

    expect mia.get("/sensors/a").text_at("neighbor") == "b"
    first = mia.get("/sensors?limit=1")
    expect mia.get("/sensors?cursor={first.text_at("next")}").text_at("items.0.name") == "b"
  })
}

test "saving a sensor without its neighbor clears the neighbor" {
  with_server(() => {
    net = network(
      `{"channels":[{"name":"x","unit":"","checks":[{"name":"buddy","rule":{"kind":"neighbor","max_difference":1,"max_gap_seconds":900}}]}]}`
    )
    _ = net.north.post("/sensors/a/readings", bunch("x", [(0, 10)]))
    _ = net.south.post("/sensors/b/readings", bunch("x", [(0, 20)]))
    expect points_of(fetch(net, "x")) == "0: 10 suspect (x failed suspect)"

    moved = net.mia.put("/sensors/a", `{"type":"ctd","buoy":"east"}`)
    expect moved.status() == 200 and moved.json_at("neighbor") == "null"
    expect points_of(fetch(net, "x")) == "0: 10 unchecked (x not_enough_data unchecked)"
  })
}
