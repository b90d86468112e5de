import server/scenarios { anonymous }
import ../scenes { admin, client, issue_key, with_key, with_server }

with scenarios

test "only an admin issues keys, and never an admin's" {
  with_server(() => {
    wanted = `{"holder":"eve","role":"manager"}`
    expect anonymous().post("/keys", wanted).status() == 401
    expect with_key("eve", "a-key-that-was-never-issued").post("/keys", wanted).status() == 401
    expect client("mia", :manager).post("/keys", wanted).status() == 403
    expect issue_key("eve", :admin).status() == 400
  })
}

test "a key is listed without its secret, and stops working once it's revoked" {
  with_server(() => {
    issued = issue_key("mia", :manager)
    (id, key) = (issued.text_at("id"), issued.text_at("key"))
    listed = admin().get("/keys")
    expect listed.text_at("items.0.id") == id and not listed.contains(key)
    expect with_key("mia", id).get("/keys").status() == 401
    expect with_key("mia", key).get("/keys").status() == 403

    expect admin().delete("/keys/{id}").status() == 204
    expect with_key("mia", key).get("/keys").status() == 401
    expect admin().delete("/keys/{id}").status() == 404
  })
}
