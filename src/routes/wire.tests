import server/scenarios { anonymous }
import ../scenes { admin, network, with_server }

with scenarios

const recipe = `{"channels":[{"name":"x","unit":""},{"name":"y","unit":""}]}`

test "a misspelled query name is refused, except by the health check" {
  with_server(() => {
    net = network(recipe)
    for (target, name) in [
      ("/sensors/a/series/x?qualty=good", "qualty"),
      ("/sensors/a/readings/x?form=2027-01-07T10:00:00Z", "form"),
      ("/types/ctd?verison=1", "verison"),
      ("/sensors/a?x=1", "x"),
    ] {
      refused = net.sam.get(target)
      expect refused.status() == 400 and refused.text_at("field") == name
    }

    expect anonymous().get("/healthz?probe=1").status() == 200
  })
}

test "each GET route takes its own query names, and refuses every other" (drawn: Text) {
  routes = [
    ("/keys", "cursor limit"),
    ("/types", "cursor limit"),
    ("/types/ctd", "version"),
    ("/sensors", "cursor limit"),
    ("/sensors/a", ""),
    ("/sensors/a/readings/x", "from to cursor limit"),
    ("/sensors/a/series/x", "quality version from to cursor limit"),
    ("/sensors/a/rulings", "cursor limit"),
  ]

  params: List<(Text, Text)> = [
    ("quality", "good"),
    ("version", "1"),
    ("from", "2027-01-07T10:00:00Z"),
    ("to", "2027-01-08T10:00:00Z"),
    ("cursor", ""),
    ("limit", "1"),
  ]

  with_server(() => {
    _ = network(recipe)
    for (path, names) in routes {
      own = params.filter(param => names.words().has(param.0))
      target = "{path}?" + own.map(((name, value)) => "{name}={value}").join("&")
      expect admin().get(target).status() == 200
      for name in params.map(param => param.0) + [drawn] {
        if names.words().has(name) { continue }
        refused = admin().get("{target}&{name.percent_encode()}=")
        field = json.parse(refused.body).at("field").opt_text()
        expect refused.status() == 400
        expect if name.is_empty() { field is none } else { field == name }
      }
    }
  })
}
