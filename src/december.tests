// A week in December 2026 that several scenes start from.
import server/scenarios { Reply, TestClient }
import ./scenes {
  Company, Person, add_account, close_week, company, deliver, log_birds, log_feed, place, set_rates,
  try_place,
}

pub const week = "2026-12-14"

// A flock's path, and the replies to its three entries.
pub data Raised { path: Text, deaths: Reply, feed: Reply, load: Reply }

pub fn raise(
  people: Company,
  grower: Person,
  feed_kg: Int,
  birds_received: Int,
  date: Str = "2026-12-16",
) -> Raised {
  path = place(people.meg, grower, 20_000, "2026-11-02")
  deaths = log_birds(grower.client, path, "deaths", 600, "2026-12-01")
  feed = log_feed(grower.client, path, feed_kg, week)
  load = deliver(people.plant.client, path, birds_received, 50_000, date)
  Raised { path, deaths, feed, load }
}

// Returns Ann's flock, which is due 10,500 unless it's short, and Bo's, which is due 10,000.
pub fn set_up(anns_shortfall: Int = 0) -> (Company, Raised, Raised) {
  people = company()
  _ = set_rates(people.meg, week)
  anns = raise(people, people.ann, 85_000, 19_400 - anns_shortfall)
  bos = raise(people, people.bo, 90_000, 19_400)
  (people, anns, bos)
}

// The same, with the week closed.
pub fn settled() -> (Company, Raised, Raised) {
  (people, anns, bos) = set_up()
  expect close_week(people.meg, week).json_at("total") == "20500.00"
  (people, anns, bos)
}

// Three flocks' paths. Each is in a house named "north", and has 19,400 birds left to deliver.
pub data Grown { people: Company, anns: Text, bos: Text, cys: Text }

pub fn grown() -> Grown {
  people = company()
  _ = set_rates(people.meg, week)
  cy = add_account(people.meg, "cy", "grower")
  Grown {
    anns: grow(people.meg, people.ann, 85_000),
    bos: grow(people.meg, people.bo, 90_000),
    cys: grow(people.meg, cy, 92_000),
    people,
  }
}

fn grow(manager: TestClient, grower: Person, feed_kg: Int) -> Text {
  path = "/flocks/{try_place(manager, grower, 20_000, "2026-11-02", "north").text_at("id")}"
  _ = log_birds(grower.client, path, "deaths", 600, week)
  _ = log_feed(grower.client, path, feed_kg, week)
  path
}

// Posts all of a grown flock's birds.
pub fn collect(people: Company, flock: Str) {
  expect deliver(people.plant.client, flock, 19_400, 50_000, "2026-12-16").status() == 201
}

pub fn read_week(manager: TestClient) -> Reply { manager.get("/weeks/{week}") }
