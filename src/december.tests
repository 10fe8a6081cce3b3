// A week in December 2026 that several scenes start from.
import server/scenarios { Reply, TestClient }
import ./scenes {
  Company, Person, close_week, company, deliver, log_birds, log_feed, place, set_rates,
}

pub const week = "2026-12-14"

// A flock's path, and the replies to its three entries.
pub data Raised { path: Text, deaths: Reply, feed: Reply, load: Reply }

pub fn raise(
  people: Company,
  grower: Person,
  feed_kg: Int,
  birds_received: Int,
  date: Str = "2026-12-16",
) -> Raised {
  path = place(people.meg, grower, 20_000, "2026-11-02")
  deaths = log_birds(grower.client, path, "deaths", 600, "2026-12-01")
  feed = log_feed(grower.client, path, feed_kg, week)
  load = deliver(people.plant.client, path, birds_received, 50_000, date)
  Raised { path, deaths, feed, load }
}

// Returns Ann's flock, which is due 10,500 unless it's short, and Bo's, which is due 10,000.
pub fn set_up(anns_shortfall: Int = 0) -> (Company, Raised, Raised) {
  people = company()
  _ = set_rates(people.meg, week)
  anns = raise(people, people.ann, 85_000, 19_400 - anns_shortfall)
  bos = raise(people, people.bo, 90_000, 19_400)
  (people, anns, bos)
}

// The same, with the week closed.
pub fn settled() -> (Company, Raised, Raised) {
  (people, anns, bos) = set_up()
  expect close_week(people.meg, week).json_at("total") == "20500.00"
  (people, anns, bos)
}

pub fn read_week(manager: TestClient) -> Reply { manager.get("/weeks/{week}") }

// Replaces the week's rates with ones that differ only in their base.
pub fn set_base_rate(manager: TestClient, base: Str) -> Reply {
  rates = "\{\"base_per_kg\":{base},\"bonus_per_kg_saved\":0.1,\"max_bonus_per_kg\":0.05}"
  manager.put("/rates/{week}", rates)
}
