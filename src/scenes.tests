// Helpers for tests that run the real server on a simulated network, disk and clock.
import json
import server/scenarios { Reply, TestClient, as_user }
import ./access { Role }
import ./main

const admin_token = "an-admin-token-for-tests"

pub fn with_server(scene: fn()) {
  scenarios.run(main.main, settings: ["ADMIN_TOKENS=root:{admin_token}"], scene)
}

pub fn admin() -> TestClient { with_key("root", admin_token) }

pub fn with_key(name: Str, key: Str) -> TestClient {
  as_user(name).with_header("authorization", "Bearer {key}")
}

pub fn issue_key(holder: Str, role: Role) -> Reply {
  admin().post("/keys", json.object().put("holder", holder).put("role", role.name).finish())
}

pub fn client(holder: Str, role: Role) -> TestClient {
  with_key(holder, issue_key(holder, role).text_at("key"))
}
