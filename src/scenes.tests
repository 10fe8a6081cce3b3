// The steps that scenes share. A scene runs the real server on a simulated network, disk and clock,
// and starts on Monday 2027-03-01.
import json
import server/scenarios { Reply, TestClient, anonymous, as_user }
import ./main
import ./samples { rates }

// The server starts with one account, for a manager called meg.
pub fn with_server(scene: fn()) {
  scenarios.run(main.main, settings: ["MANAGER_NAME=meg", "MANAGER_PASSWORD=meg password"], scene)
}

pub fn try_log_in(name: Str, password: Str) -> Reply {
  anonymous().post("/login", json.object().put("name", name).put("password", password).finish())
}

pub fn logged_in(name: Str) -> TestClient {
  as_user(name).with_login(try_log_in(name, "{name} password"))
}

pub fn set_rates(manager: TestClient, week: Str) -> Reply {
  manager.put("/rates/{week}", json.encode(rates))
}

// Someone who is signed in, and the id of their account.
pub data Person { id: Text, client: TestClient }

pub fn try_add_account(by: TestClient, name: Str, role: Str) -> Reply {
  account = json.object().put("name", name).put("password", "{name} password").put("role", role)
  by.post("/accounts", account.finish())
}

pub fn add_account(manager: TestClient, name: Str, role: Str) -> Person {
  Person { id: try_add_account(manager, name, role).text_at("id"), client: logged_in(name) }
}
