import tasks
import server/scenarios { Reply, power_loss, start }
import ../flags { RulingVerdict }
import ../scenes {
  Network, advisory_body, bunch, client, fetch, flags_of, network, send_ruling, summing_as,
  temp_only, with_fill, with_server,
}

with scenarios

fn temp_and(name: Str) -> Text {
  `{"channels":[{"name":"temp","unit":"C"},{"name":"NAME","unit":"m"}]}`.replace("NAME", name)
}

test "each change to a recipe is a new version, and the old ones can still be read" {
  with_server(() => {
    (mia, sam) = (client("mia", :manager), client("sam", :scientist))
    expect mia.put("/types/ctd", temp_only).status() == 201
    expect mia.put("/types/ctd", temp_only).int_at("version") == 1
    expect mia.put("/types/ctd", temp_and("depth")).int_at("version") == 2

    expect sam.get("/types/ctd").int_at("recipe.channels.size") == 2
    expect sam.get("/types/ctd?version=1").int_at("recipe.channels.size") == 1
    expect sam.get("/types/ctd?version=3").status() == 404
    expect sam.get("/types").json_at("items") == `[{"name":"ctd","version":2}]`
  })
}

test "a refused recipe says where it's wrong, and saves nothing" {
  with_server(() => {
    mia = client("mia", :manager)
    refused = mia.put("/types/ctd", temp_and("temp"))
    expect refused.status() == 400 and refused.text_at("field") == "channels[1].name"
    expect mia.get("/types/ctd").status() == 404
  })
}

test "when two managers add a channel at once, neither drops the other's" {
  with_server(() => {
    mia = client("mia", :manager)
    _ = mia.put("/types/ctd", temp_only)
    statuses = simulate(only: [], () => {
      tasks.map_index(2, i => mia.put("/types/ctd", temp_and("depth_{i}")).status())
    })

    expect statuses.has(200) and statuses.has(409)
  })
}

test "a derived value can't come back as a channel, however long ago it was dropped" {
  with_server(() => {
    mia = client("mia", :manager)
    deriving = `{"channels":[{"name":"temp","unit":"C"}],"derived":[{"name":"depth","unit":"m","formula":"temp"}]}`
    for at, recipe in [temp_only, deriving, temp_only] {
      expect mia.put("/types/ctd", recipe).int_at("version") == at + 1
    }

    refused = mia.put("/types/ctd", temp_and("depth"))
    expect refused.status() == 409 and refused.text_at("field") == "channels"
    expect mia.put("/types/ctd", deriving).int_at("version") == 4
    expect mia.put("/types/ct", temp_and("depth")).status() == 201
  })
}

const unfilled = `{"channels":[{"name":"x","unit":""},{"name":"y","unit":""}],"derived":[{"name":"d","unit":"","formula":"x + y"}]}`

test "a recipe shows a fill on just the channels that have one, and null is no fill" {
  with_server(() => {
    mia = client("mia", :manager)
    filled = with_fill(unfilled, "x", "-999")
    expect mia.put("/types/ctd", filled).status() == 201
    power_loss()
    start([])
    expect mia.get("/types/ctd").json_at("recipe.channels")
      == `[{"name":"x","unit":"","fill":-999.000000,"checks":[]},{"name":"y","unit":"","checks":[]}]`
    expect mia.put("/types/ctd", with_fill(filled, "y", "null")).int_at("version") == 1
  })
}

test "adding, changing or removing a fill makes a new version" {
  with_server(() => {
    mia = client("mia", :manager)
    for (fill, version) in [
      ("null", 1),
      ("-999", 2),
      ("-999.0", 2),
      (`"-999"`, 2),
      ("1000000000000", 3),
      ("0", 4),
      ("null", 5),
    ] {
      expect mia.put("/types/ctd", with_fill(unfilled, "x", fill)).int_at("version") == version
    }
  })
}

test "a fill is one number that a reading could have, and only a channel takes one" {
  with_server(() => {
    mia = client("mia", :manager)
    for fill in [`"none"`, `""`, "[-999]", "true", "-999.0000001", "10000000000000"] {
      refused = mia.put("/types/ctd", with_fill(unfilled, "x", fill))
      expect refused.status() == 400 and refused.text_at("field") == "channels[0].fill"
    }

    for fill in ["-999", "null"] {
      expect mia.put("/types/ctd", with_fill(unfilled, "d", fill)).status() == 400
    }

    expect mia.get("/types/ctd").status() == 404
  })
}

// Both sensors have x = 10 and y = 1 at minute 0, and d is their sum.
fn network_to_rename() -> Network {
  net = network(summing_as(["d"]))
  for readings in [bunch("x", [(0, 10)]), bunch("y", [(0, 1)])] {
    expect net.north.post("/sensors/a/readings", readings).status() == 200
    expect net.south.post("/sensors/b/readings", readings).status() == 200
  }

  net
}

fn rename(net: Network) -> Reply { net.mia.put("/types/ctd", summing_as(["e"])) }

fn advise(net: Network, sensor: Str, series: Str?) -> Int {
  net.tom.post("/sensors/{sensor}/advisories", advisory_body("bad", 0, series: series)).status()
}

test "a derived value can't be renamed while a point of it stands ruled suspect or bad" {
  with_server(() => {
    net = network_to_rename()
    for verdict in [RulingVerdict.bad, :suspect] {
      expect send_ruling(net.tom, "d", verdict, sensor: "b").status() == 201
      refused = rename(net)
      expect refused.status() == 409 and refused.text_at("field") == "derived"
      expect refused.text_at("message")
        == "derived: can't both add one value and drop d, which is marked down on sensor b"
      expect net.sam.get("/types/ctd").int_at("version") == 1
    }

    expect send_ruling(net.tom, "d", each(:good, :withdrawn), sensor: "b").status() == 201
    expect rename(net).int_at("version") == 2
  })
}

test "a derived value under an advisory can be replaced in two versions, but not in one" {
  with_server(() => {
    net = network_to_rename()
    expect advise(net, "a", "d") == 201
    expect rename(net).status() == 409
    expect net.mia.put("/types/ctd", summing_as(["d", "e"])).int_at("version") == 2
    expect rename(net).int_at("version") == 3

    renamed = fetch(net, "e")
    expect flags_of(renamed) == "good" and renamed.json_at("items.0.value") == "11.000000"
    expect flags_of(fetch(net, "d?version=1")) == "bad"
  })
}

test "a rename isn't stopped by marks that it inherits, that are withdrawn or of another type" {
  with_server(() => {
    net = network_to_rename()
    expect advise(net, "a", none) == 201 and send_ruling(net.tom, "x", :bad).status() == 201
    expect advise(net, "a", "d") == 201
    expect net.tom.post("/sensors/a/advisories/2", advisory_body("withdrawn")).status() == 201
    _ = net.mia.put("/types/air", summing_as(["d"]))
    _ = net.mia.put("/sensors/c", `{"type":"air","buoy":"north"}`)
    expect advise(net, "c", "d") == 201

    expect rename(net).int_at("version") == 2
    renamed = fetch(net, "e")
    expect flags_of(renamed) == "bad" and renamed.json_at("items.0.value") == "11.000000"
  })
}

test "a rename that has another mistake is refused for that one" {
  with_server(() => {
    net = network_to_rename()
    expect advise(net, "a", "d") == 201
    expect net.mia.put("/types/ctd", summing_as(["e", "e"])).status() == 400
    in_meters = summing_as(["e"]).replace(`"unit":""`, `"unit":"m"`)
    expect net.mia.put("/types/ctd", in_meters).text_at("field") == "channels"
  })
}

test "when a rename races a ruling and an advisory, either it's saved or they are" {
  with_server(() => {
    net = network_to_rename()
    statuses = simulate(only: [], () => tasks.map_index(3, i => match i {
      0 => rename(net).status()
      1 => send_ruling(net.tom, "d", :bad).status()
      else => advise(net, "b", "d")
    }))

    expect statuses == [200, 404, 404] or statuses == [409, 201, 201]
  })
}
