import server/scenarios { anonymous }
import ../scenes { client, issue_key, with_key, with_server }

with scenarios

test "only an admin issues keys, and never an admin's" {
  with_server(() => {
    wanted = `{"holder":"eve","role":"manager"}`
    expect anonymous().post("/keys", wanted).status() == 401
    expect with_key("eve", "a-key-that-was-never-issued").post("/keys", wanted).status() == 401
    expect client("mia", :manager).post("/keys", wanted).status() == 403
    expect issue_key("eve", :admin).status() == 400
  })
}
