import tasks
import server/scenarios { anonymous, set_disk_fault, wait }
import ../scenes {
  admin, advisory_body, bunch, client, issue_key, network, ruling_body, temp_only, with_key,
  with_server,
}

with scenarios

test "only an admin issues keys, and never an admin's" {
  with_server(() => {
    wanted = `{"holder":"eve","role":"manager"}`
    expect anonymous().post("/keys", wanted).status() == 401
    expect with_key("eve", "a-key-that-was-never-issued").post("/keys", wanted).status() == 401
    expect client("mia", :manager).post("/keys", wanted).status() == 403
    expect issue_key("eve", :admin).status() == 400
  })
}

test "a key is listed without its secret, and stops working once it's revoked" {
  with_server(() => {
    issued = issue_key("mia", :manager)
    (id, key) = (issued.text_at("id"), issued.text_at("key"))
    listed = admin().get("/keys")
    expect listed.text_at("items.0.id") == id and not listed.contains(key)
    expect with_key("mia", id).get("/keys").status() == 401
    expect with_key("mia", key).get("/keys").status() == 403

    expect admin().delete("/keys/{id}").status() == 204
    expect with_key("mia", key).get("/keys").status() == 401
    expect admin().delete("/keys/{id}").status() == 404
  })
}

test "a key is never written to the disk or the log" {
  with_server(() => {
    since = scenarios.checkpoint()
    issued = issue_key("sam", :scientist)
    key = issued.text_at("key")
    expect with_key("sam", key).get("/types").status() == 200
    expect with_key("sam", key).get("/keys").status() == 403
    expect scenarios.count_writes_containing(issued.text_at("id")) > 0
    expect scenarios.count_writes_containing(key) == 0 and since.places_reached(key).is_empty()
  })
}

// The disk is slow, so each write signs in before the revocation has been synced.
test "a key that's revoked during its request saves nothing" {
  writes: List<(Role, Str, Str, Text)> = [
    (:manager, "PUT", "/types/air", temp_only),
    (:manager, "PUT", "/sensors/c", `{"type":"ctd","buoy":"north"}`),
    (:buoy, "POST", "/sensors/a/readings", bunch("temp", [(10, 11)])),
    (:technician, "POST", "/sensors/a/rulings", ruling_body("temp", :bad)),
    (:technician, "POST", "/sensors/a/advisories", advisory_body("bad", 0)),
  ]

  with_server(() => {
    net = network(temp_only)
    _ = net.north.post("/sensors/a/readings", bunch("temp", [(0, 10)]))
    lists = [
      "/types", "/sensors", "/sensors/a/readings/temp", "/sensors/a/rulings",
      "/sensors/a/advisories",
    ]
    for (role, method, path, body) in writes {
      before = lists.map(list_path => net.sam.get(list_path).body)
      issued = issue_key("north", role)
      set_disk_fault(:slow(1s))
      (revoked, refused) = tasks.all(
        () => admin().delete("/keys/{issued.text_at("id")}"),
        () => {
          wait(500ms)
          with_key("north", issued.text_at("key")).call(method, path, body)
        },
      )

      set_disk_fault(:ok)
      expect revoked.status() == 204
      expect refused.status() == 401 and refused.text_at("error") == "key_revoked"
      expect lists.map(list_path => net.sam.get(list_path).body) == before
      expect client("north", role).call(method, path, body).status() is 200 | 201
    }
  })
}
