// The steps that scenes share. A scene runs the real server on a simulated network, disk and clock,
// and starts on Monday 2027-03-01.
import json
import server/scenarios { Reply, TestClient, anonymous, as_user }
import ./samples { rates }

pub const manager_settings: List<Text> = ["MANAGER_NAME=meg", "MANAGER_PASSWORD=meg password"]

pub fn try_log_in(name: Str, password: Str) -> Reply {
  anonymous().post("/login", json.object().put("name", name).put("password", password).finish())
}

pub fn log_in(name: Str) -> TestClient {
  as_user(name).with_login(try_log_in(name, "{name} password"))
}

pub fn set_rates(manager: TestClient, week: Str) -> Reply {
  manager.put("/rates/{week}", json.encode(rates))
}
