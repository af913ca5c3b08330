// Steps that the scenes share. A scene runs the real server on a simulated network, disk and clock.
import json
import server/scenarios { Reply, TestClient, anonymous, as_user }
import ./main

pub const admin_settings: [Str] = ["ADMIN_NAME=admin", "ADMIN_PASSWORD=admin password"]

pub fn with_server(scene: fn()) { scenarios.run(main.main, settings: admin_settings, scene) }

pub fn try_log_in(name: Str, password: Str) -> Reply {
  anonymous().post("/login", json.object().put("name", name).put("password", password).finish())
}

pub fn signed_in(name: Str) -> TestClient {
  as_user(name).with_login(try_log_in(name, "{name} password"))
}

pub fn register_gauge(admin: TestClient, name: Str, logger: Str) -> Reply {
  gauge = json.object().put("name", name).put("bridge", "Mill Lane").put("logger", logger)
  admin.post("/gauges", gauge.finish())
}

pub fn enroll(admin: TestClient, name: Str) -> Reply {
  login = json.object().put("name", name).put("password", "{name} password")
  admin.post("/engineers", login.finish())
}

pub fn new_key(admin: TestClient, logger: Str) -> Text {
  admin.post("/loggers/{logger}/key", `{"password":"admin password"}`).text_at("key")
}

pub fn with_key(name: Str, key: Str) -> TestClient {
  as_user(name).with_header("authorization", "Bearer {key}")
}
