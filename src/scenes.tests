// Helpers for the tests that run the real server on a simulated network, disk and clock.
import json
import server/scenarios { Reply, TestClient, anonymous, as_user }
import ./main

pub fn with_server(scene: fn()) {
  scenarios.run(main.main, settings: ["ADMIN_NAME=port", "ADMIN_PASSWORD=port password"], scene)
}

pub fn logged_in(name: Str) -> TestClient {
  login = json.object().put("name", name).put("password", "{name} password").finish()
  as_user(name).with_login(anonymous().post("/login", login))
}

pub fn staff() -> TestClient { logged_in("port") }

pub fn post_agent(by: TestClient, name: Str, line: Str) -> Reply {
  agent = json.object().put("name", name).put("password", "{name} password").put("line", line)
  by.post("/agents", agent.finish())
}

// Returns a new agent of this shipping line, who is logged in.
pub fn agent(name: Str, line: Str) -> TestClient {
  expect post_agent(staff(), name, line).status() == 201
  logged_in(name)
}

pub fn post_key(terminal: Str) -> Reply {
  staff().post("/terminals/{terminal}/keys", `{"label":"gate","password":"port password"}`)
}

// Returns a terminal's system, with a new key.
pub fn terminal(code: Str) -> TestClient {
  as_user(code).with_header("authorization", "Bearer {post_key(code).text_at("key")}")
}

pub fn post_voyage(by: TestClient, number: Str, terminal_code: Str) -> Reply {
  voyage = json.object().put("vessel", "Emma").put("number", number).put("terminal", terminal_code)
  by.post("/voyages", voyage.finish())
}
