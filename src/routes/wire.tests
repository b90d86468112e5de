import server/scenarios { anonymous }
import ../scenes { network, with_server }

with scenarios

const recipe = `{"channels":[{"name":"x","unit":""},{"name":"y","unit":""}]}`

test "a misspelled query name is refused, except by the health check" {
  with_server(() => {
    net = network(recipe)
    for (target, name) in [
      ("/sensors/a/series/x?qualty=good", "qualty"),
      ("/sensors/a/readings/x?form=2027-01-07T10:00:00Z", "form"),
      ("/types/ctd?verison=1", "verison"),
      ("/sensors/a?x=1", "x"),
    ] {
      refused = net.sam.get(target)
      expect refused.status() == 400 and refused.text_at("field") == name
    }

    expect anonymous().get("/healthz?probe=1").status() == 200
  })
}
