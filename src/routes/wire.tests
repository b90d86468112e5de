import random
import server/scenarios { anonymous }
import ../scenes { admin, advisory_body, bunch, network, send_ruling, with_server }

with scenarios

const x_and_y = `{"channels":[{"name":"x","unit":""},{"name":"y","unit":""}]}`

test "a misspelled query name is refused, except by the health check" {
  with_server(() => {
    net = network(x_and_y)
    for (target, name) in [
      ("/sensors/a/series/x?qualty=good", "qualty"),
      ("/sensors/a/readings/x?form=2027-01-07T10:00:00Z", "form"),
      ("/types/ctd?verison=1", "verison"),
      ("/sensors/a/advisories?standng=true", "standng"),
      ("/sensors/a?x=1", "x"),
    ] {
      refused = net.sam.get(target)
      expect refused.status() == 400 and refused.text_at("field") == name
    }

    expect anonymous().get("/healthz?probe=1").status() == 200
  })
}

test "each GET route takes its own query names, and refuses every other" (drawn: Text) {
  routes = [
    ("/keys", "cursor limit"),
    ("/types", "cursor limit"),
    ("/types/ctd", "version"),
    ("/sensors", "cursor limit"),
    ("/sensors/a", ""),
    ("/sensors/a/readings/x", "from to cursor limit"),
    ("/sensors/a/series/x", "quality version from to cursor limit"),
    ("/sensors/a/rulings", "cursor limit"),
    ("/sensors/a/advisories", "standing cursor limit"),
    ("/sensors/a/advisories/1", ""),
  ]

  params: List<(Text, Text)> = [
    ("quality", "good"),
    ("version", "1"),
    ("from", "2027-01-07T10:00:00Z"),
    ("to", "2027-01-08T10:00:00Z"),
    ("standing", "true"),
    ("cursor", ""),
    ("limit", "1"),
  ]

  with_server(() => {
    _ = network(x_and_y).tom.post("/sensors/a/advisories", advisory_body("bad", 0))
    for (path, names) in routes {
      own = params.filter(param => names.words().has(param.0))
      target = "{path}?" + own.map(((name, value)) => "{name}={value}").join("&")
      expect admin().get(target).status() == 200
      for name in params.map(param => param.0) + [drawn] {
        if names.words().has(name) { continue }
        refused = admin().get("{target}&{name.percent_encode()}=")
        field = json.parse(refused.body).at("field").opt_text()
        expect refused.status() == 400
        expect if name.is_empty() { field is none } else { field == name }
      }
    }
  })
}

const lists: List<Text> = [
  "/keys",
  "/types",
  "/sensors",
  "/sensors/a/readings/x",
  "/sensors/a/readings/y",
  "/sensors/b/readings/x",
  "/sensors/a/rulings",
  "/sensors/b/rulings",
  "/sensors/a/advisories",
  "/sensors/b/advisories",
]

// Gives each of `lists` at least two items.
fn fill_lists() {
  net = network(x_and_y)
  _ = net.mia.put("/types/air", `{"channels":[{"name":"x","unit":""}]}`)
  _ = net.mia.put("/types/air", x_and_y)
  for (buoy, sensor) in [(net.north, "a"), (net.south, "b")] {
    for channel in ["x", "y"] {
      _ = buoy.post("/sensors/{sensor}/readings", bunch(channel, [(0, 1), (0, 2), (10, 1)]))
      _ = send_ruling(net.tom, channel, :bad, sensor: sensor)
      _ = net.tom.post("/sensors/{sensor}/advisories", advisory_body("bad", 0))
    }
  }
}

fn expect_refused_cursor(path: Str, cursor: Str) {
  refused = admin().get("{path}?cursor={cursor.percent_encode()}")
  expect refused.status() == 400 and refused.text_at("field") == "cursor"
}

test "a list refuses a garbled cursor, even if it's empty, and takes a blank one as its start" {
  with_server(() => {
    if each(true, false) { fill_lists() } else { _ = network(x_and_y) }
    for path in lists {
      for cursor in ["garbled!", "zz"] { expect_refused_cursor(path, cursor) }
      expect admin().get("{path}?cursor=").json_at("items") == admin().get(path).json_at("items")
    }
  })
}

test "following next gives each of a list's items once" {
  with_server(() => {
    fill_lists()
    for path in lists {
      whole = admin().get(path)
      var page = admin().get("{path}?limit=1")
      for at in 0..whole.int_at("items.size") {
        if at > 0 {
          page = admin().get("{path}?limit=1&cursor={page.text_at("next")}")
        }

        expect page.json_at("items") == "[{whole.json_at("items.{at}")}]"
      }

      expect whole.int_at("items.size") >= 2 and page.json_at("next") == "null"
    }
  })
}

// Cuts it short, or drops, adds or changes a character.
fn garbled(cursor: Str, edit rng: random.Rng) -> Text {
  at = rng.below(cursor.size)
  added = ["", "", "A", "a", "0", "_", ".", " ", "é"][rng.below(9)]
  rest = [at, at + 1, cursor.size][rng.below(3)]
  "{cursor[..at]}{added}{cursor[rest..]}"
}

test "a list takes a cursor that it gave, and no damaged one or other list's" (
  seed: u32,
  drawn: Text,
) {
  with_server(() => {
    var rng = random.new(seed)
    fill_lists()
    cursors = lists.map(path => admin().get("{path}?limit=1").text_at("next"))
    for at, path in lists {
      own = cursors[at]
      expect admin().get("{path}?cursor={own}").status() == 200
      for other in cursors + [garbled(own, edit rng), drawn] {
        if other != own and not other.is_empty() { expect_refused_cursor(path, other) }
      }
    }
  })
}

test "a cursor still works after the key that it follows is revoked" {
  with_server(() => {
    _ = network(x_and_y)
    (whole, first) = (admin().get("/keys"), admin().get("/keys?limit=1"))
    expect admin().delete("/keys/{first.text_at("items.0.id")}").status() == 204
    expect admin().get("/keys?cursor={first.text_at("next")}").json_at("items.0")
      == whole.json_at("items.1")
  })
}
