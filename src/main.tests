// Tests that span the routes. Each route's own are beside it, in routes/.
import json
import tasks
import server/access_test { Customer }
import server/request_search
import server/scenarios { anonymous }
import server/two_worlds
import ./access { Role }
import ./model
import ./scenes {
  admin, advisory_body, bunch, client, fetch, flags_of, network, send_ruling, with_server,
}

with scenarios

test "each route admits its roles and no others" {
  people: List<Role> = [:scientist, :technician, :manager, :admin]
  routes: List<(Str, Str, List<Role>)> = [
    ("POST", "/keys", [:admin]),
    ("GET", "/keys", [:admin]),
    ("DELETE", "/keys/1", [:admin]),
    ("PUT", "/types/ctd", [:manager]),
    ("GET", "/types/ctd", people),
    ("GET", "/types", people),
    ("PUT", "/sensors/a", [:manager]),
    ("GET", "/sensors/a", people),
    ("GET", "/sensors", people),
    ("POST", "/sensors/a/readings", [:buoy]),
    ("GET", "/sensors/a/readings/x", people),
    ("GET", "/sensors/a/series/x", people),
    ("POST", "/sensors/a/rulings", [:technician]),
    ("GET", "/sensors/a/rulings", people),
    ("POST", "/sensors/a/advisories", [:technician]),
    ("POST", "/sensors/a/advisories/1", [:technician]),
    ("GET", "/sensors/a/advisories/1", people),
    ("GET", "/sensors/a/advisories", people),
  ]

  with_server(() => {
    for (method, path, _) in routes { expect anonymous().call(method, path, "").status() == 401 }
    for role in Role.all {
      caller = if role is :admin { admin() } else { client("someone", role) }
      for (method, path, admitted) in routes {
        status = caller.call(method, path, "").status()
        expect if admitted.has(role) { status is 200 | 400 | 404 } else { status == 403 }
      }
    }
  })
}

test "a buoy or a stranger can't tell what another buoy has posted" {
  two_worlds.run(with_server, worlds => {
    net = network(model.recipe_json())
    readings = bunch("x", [(0, 1)])
    _ = worlds.secretly(
      owner: net.sam,
      outsiders: [net.south, anonymous()],
      () => net.north.post("/sensors/a/readings", readings),
    )

    expect net.south.post("/sensors/a/readings", readings).status() == 403
    expect net.south.post("/sensors/b/readings", readings).status() == 200
  })
}

test "bunches that race each other always give the same flags" {
  with_server(() => {
    net = network(model.recipe_json())
    posts = [
      (net.north, "a", bunch("x", [(0, 1), (2, 3), (4, 6), (6, 2)])),
      (net.north, "a", bunch("x", [(1, 2), (3, 3), (5, 1), (6, 4)])),
      (net.south, "b", bunch("x", [(2, 3)])),
    ]

    _ = simulate(only: [], () => tasks.map_index(posts.size, i => {
      (buoy, sensor, body) = posts[i]
      buoy.post("/sensors/{sensor}/readings", body)
    }))

    expect flags_of(fetch(net, "x")) == "unchecked unchecked good suspect suspect unchecked bad"
  })
}

// Sends each write once, for the search to vary.
fn set_up_station(name: Str) -> Customer {
  (manager, technician, buoy) =
    (client("{name}-mia", :manager), client("{name}-tom", :technician), client(name, :buoy))
  expect manager.put("/types/{name}", model.recipe_json()).status() == 201
  expect manager.put("/sensors/{name}", json.object().put("type", name).put("buoy", name).finish())
      .status()
    == 201
  for channel in ["x", "y"] {
    expect buoy.post("/sensors/{name}/readings", bunch(channel, [(0, 1), (1, 2), (1, 3)])).status()
      == 200
  }

  expect send_ruling(technician, "x", :good, 2, minute: 1, sensor: name).status() == 201
  advisory = advisory_body("bad", 0, 24 * 60)
  expect technician.post("/sensors/{name}/advisories", advisory).status() == 201
  expect technician.post("/sensors/{name}/advisories/1", advisory).status() == 201
  expect manager.get("/sensors/{name}/series/twice").status() == 200
  expect manager.get("/sensors/{name}/readings/x").status() == 200
  Customer { people: [admin(), manager, technician, buoy] }
}

test "no sequence of requests breaks a rule, panics or gets a 500" (seed: request_search.Seed) {
  request_search.run(with_server, seed, set_up_station)
}
