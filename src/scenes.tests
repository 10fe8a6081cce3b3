// The steps that scenes share. A scene runs the real server on a simulated network, disk and clock,
// and starts on Monday 2027-03-01.
import json
import server/scenarios { Reply, TestClient, anonymous, as_user }
import ./ledger { Balance }
import ./main
import ./pay { Rates }
import ./samples

// The server starts with one account, for a manager called meg.
pub fn with_server(scene: fn()) {
  scenarios.run(main.main, settings: ["MANAGER_NAME=meg", "MANAGER_PASSWORD=meg password"], scene)
}

pub fn try_log_in(name: Str, password: Str) -> Reply {
  anonymous().post("/login", json.object().put("name", name).put("password", password).finish())
}

pub fn logged_in(name: Str) -> TestClient {
  as_user(name).with_login(try_log_in(name, "{name} password"))
}

pub fn set_rates(manager: TestClient, week: Str, rates: Rates = samples.rates) -> Reply {
  manager.put("/rates/{week}", json.encode(rates))
}

// Someone who is signed in, and the id of their account.
pub data Person { id: Text, client: TestClient }

pub fn try_add_account(by: TestClient, name: Str, role: Str) -> Reply {
  account = json.object().put("name", name).put("password", "{name} password").put("role", role)
  by.post("/accounts", account.finish())
}

pub fn add_account(manager: TestClient, name: Str, role: Str) -> Person {
  Person { id: try_add_account(manager, name, role).text_at("id"), client: logged_in(name) }
}

// A manager, two growers and a plant.
pub data Company { meg: TestClient, ann: Person, bo: Person, plant: Person }

pub fn company() -> Company {
  meg = logged_in("meg")
  Company {
    meg,
    ann: add_account(meg, "ann", "grower"),
    bo: add_account(meg, "bo", "grower"),
    plant: add_account(meg, "plant", "plant"),
  }
}

pub fn try_place(
  by: TestClient,
  grower: Person,
  chicks: Int,
  date: Str = "2027-01-11",
  house: Str = "north",
) -> Reply {
  flock = json.object().put("grower", grower.id).put("house", house)
  by.post("/flocks", flock.put("placed_on", date).put("chicks", chicks).finish())
}

// Places a flock in a house of its own, and returns its path.
pub fn place(manager: TestClient, grower: Person, chicks: Int, date: Str = "2027-01-11") -> Text {
  earlier = manager.get("/flocks?grower={grower.id}&limit=200").int_at("items.size")
  house = "{grower.client.name}'s house {earlier + 1}"
  "/flocks/{try_place(manager, grower, chicks, date, house).text_at("id")}"
}

pub fn log_feed(by: TestClient, flock: Str, kg: Int, date: Str = "2027-02-01") -> Reply {
  by.post("{flock}/feed", json.object().put("date", date).put("kg", kg).finish())
}

// `kind` is "placements", "deaths" or "losses".
pub fn log_birds(
  by: TestClient,
  flock: Str,
  kind: Str,
  birds: Int,
  date: Str = "2027-02-01",
) -> Reply {
  count = json.object().put("date", date).put("birds", birds).put("note", "heat")
  by.post("{flock}/{kind}", count.finish())
}

pub fn deliver(by: TestClient, flock: Str, birds: Int, kg: Int, date: Str = "2027-02-24") -> Reply {
  load = json.object().put("date", date).put("birds", birds).put("kg", kg)
  by.post("{flock}/deliveries", load.finish())
}

// Voids the entry that `made` was the reply to.
pub fn void_entry(by: TestClient, made: Reply) -> Reply {
  by.post("/entries/{made.text_at("id")}/void", `{"reason":"a slip"}`)
}

// Voids the entry that the flock was placed with.
pub fn void_placement(manager: TestClient, flock: Str) -> Reply {
  id = manager.get("{flock}/entries").text_at("items.0.id")
  manager.post("/entries/{id}/void", `{"reason":"a slip"}`)
}

// Places 5,000 chicks, all of which are delivered, and weigh 10,000 kg. Returns the flock's path.
pub fn Company.raise(self, grower: Person, feed_kg: Int, date: Str = "2027-02-24") -> Text {
  flock = place(@meg, grower, 5_000)
  expect log_feed(grower.client, flock, feed_kg).status() == 201
  expect deliver(@plant.client, flock, 5_000, 10_000, date).status() == 201
  flock
}

pub fn close_week(by: TestClient, week: Str = "2027-02-22") -> Reply {
  by.post("/weeks/{week}/close", "")
}

pub fn correct_week(by: TestClient, week: Str = "2027-02-22") -> Reply {
  by.post("/weeks/{week}/corrections", `{"reason":"a recount"}`)
}

pub fn close_as_read(by: TestClient, week: Str, version: Str) -> Reply {
  by.post("/weeks/{week}/close", json.object().put("version", version).finish())
}

pub fn correct_as_read(by: TestClient, week: Str, version: Str) -> Reply {
  correction = json.object().put("reason", "a recount").put("version", version)
  by.post("/weeks/{week}/corrections", correction.finish())
}

pub fn reopen_flock(by: TestClient, flock: Str) -> Reply {
  by.post("{flock}/reopen", `{"reason":"a feed ticket was missed"}`)
}

// Each of the grower's payments, oldest first, as in "settlement 2100.00".
pub fn payments_to(grower: Person) -> List<Text> {
  columns(grower.client.get("/payments"), ["kind", "amount"]).reversed()
}

// What the flock has been settled at, or "null".
pub fn Company.paid(self, flock: Str) -> Text { @meg.get(flock).json_at("paid") }

// `amount` is sent just as it's written.
pub fn lend(by: TestClient, grower: Person, amount: Str, note: Str = "for propane") -> Reply {
  by.post(
    "/advances",
    "\{\"grower\":\"{grower.id}\",\"amount\":{amount},\"note\":{json.quote(note)}}",
  )
}

// These fields of each item of a list, as in "2625.00 7875.00".
pub fn columns(listed: Reply, fields: [Str], list: Str = "items") -> List<Text> {
  List.filled_by(listed.int_at("{list}.size"), i => {
    fields.map(field => listed.json_at("{list}.{i}.{field}").replace("\"", "")).join(" ")
  })
}

pub fn balance_of(manager: TestClient, grower: Person) -> Balance {
  listed = manager.get("/balances?grower={grower.id}")
  json.try_decode<Balance>(listed.json_at("items.0")) else panic("it has all five figures")
}

// What the next run would recover and send, as in "ann 2625.00 7875.00".
pub fn next_payouts(manager: TestClient) -> List<Text> {
  columns(manager.get("/pay-runs/next"), ["name", "recovered", "amount"], "payouts")
}

pub fn next_version(manager: TestClient) -> Text {
  manager.get("/pay-runs/next").text_at("version")
}

pub fn run_as_read(by: TestClient, version: Str) -> Reply {
  by.post("/pay-runs", json.object().put("version", version).finish())
}

pub fn run_pay(manager: TestClient) -> Reply { run_as_read(manager, next_version(manager)) }

// The id of the grower's newest payout.
pub fn last_payout(manager: TestClient, grower: Person) -> Text {
  manager.get("/payouts?grower={grower.id}").text_at("items.0.id")
}

// The payments that a payout covered, oldest first, as in "settlement 2100.00".
pub fn covered_by(by: TestClient, payout: Str) -> List<Text> {
  columns(by.get("/payments?payout={payout}&limit=200"), ["kind", "amount"]).reversed()
}

pub fn void_payout(by: TestClient, id: Str) -> Reply {
  by.post("/payouts/{id}/void", `{"reason":"it bounced"}`)
}

// Voids the advance that `made` was the reply to.
pub fn void_advance(by: TestClient, made: Reply) -> Reply {
  by.post("/advances/{made.text_at("id")}/void", `{"reason":"a slip"}`)
}

// A reply's status and error code, as in "409 flock_paid".
pub fn refusal(reply: Reply) -> Text { "{reply.status()} {reply.text_at("error")}" }
