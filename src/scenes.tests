// Helpers for the tests that run the real server on a simulated network, disk and clock.
import json
import server/scenarios { Reply, TestClient, anonymous, as_user }
import ./main

pub fn with_server(scene: fn()) {
  scenarios.run(main.main, settings: ["ADMIN_NAME=admin", "ADMIN_PASSWORD=admin password"], scene)
}

pub fn log_in(name: Str) -> TestClient {
  login = json.object().put("name", name).put("password", "{name} password").finish()
  as_user(name).with_login(anonymous().post("/login", login))
}

pub fn named(name: Str) -> Text { json.object().put("name", name).finish() }

pub fn created_id(reply: Reply) -> Text {
  expect reply.status() == 201
  reply.text_at("id")
}

pub fn add_account(by: TestClient, name: Str, role: Str) -> Reply {
  form = json.object().put("name", name).put("password", "{name} password").put("role", role)
  by.post("/accounts", form.finish())
}

// Has the admin add someone, who then logs in.
pub fn person(name: Str, role: Str) -> TestClient {
  expect add_account(log_in("admin"), name, role).status() == 201
  log_in(name)
}
