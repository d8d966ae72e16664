// The steps that the scenes share. A scene runs the real server on a simulated network, disk and
// clock.
import json
import server/scenarios { TestClient, anonymous, as_user }

pub const coordinator_settings: List<Text> = [
  "COORDINATOR_NAME=coordinator",
  "COORDINATOR_PASSWORD=coordinator password",
]

pub fn log_in(name: Str) -> TestClient {
  login = json.object().put("name", name).put("password", "{name} password").finish()
  as_user(name).with_login(anonymous().post("/login", login))
}

pub fn join(invitation: Str, password: Str) -> Int {
  joining = json.object().put("invitation", invitation).put("password", password).finish()
  anonymous().post("/join", joining).status()
}

pub data TestLab { id: Text, client: TestClient }

pub fn add_lab(coordinator: TestClient, name: Str) -> TestLab {
  registered = coordinator.post("/labs", json.object().put("name", name).finish())
  expect join(registered.text_at("invitation"), "{name} password") == 204
  TestLab { id: registered.text_at("id"), client: log_in(name) }
}
