// A week in December 2026 that several scenes start from. Ann, Bo and Cy each have a flock, and
// have fed it 85,000, 90,000 and 92,000 kg. A scene chooses which of those have been delivered.
import server/scenarios { Reply, TestClient }
import ./scenes {
  Company, Person, add_account, close_week, company, deliver, log_birds, log_feed, set_rates,
  try_place,
}

pub const week = "2026-12-14"

// `deaths` and `feed` are the replies to those two entries.
pub data Grown { id: Text, path: Text, deaths: Reply, feed: Reply }

// Places 20,000 chicks on 2026-11-02, and logs their feed and 600 deaths.
pub fn grow(people: Company, grower: Person, feed_kg: Int, house: Str = "north") -> Grown {
  id = try_place(people.meg, grower, 20_000, "2026-11-02", house).text_at("id")
  path = "/flocks/{id}"
  deaths = log_birds(grower.client, path, "deaths", 600, "2026-12-01")
  feed = log_feed(grower.client, path, feed_kg, week)
  Grown { id, path, deaths, feed }
}

// Posts all 19,400 of the flock's birds, which weigh 50,000 kg.
pub fn collect(people: Company, flock: Grown, date: Str = "2026-12-16") {
  expect deliver(people.plant.client, flock.path, 19_400, 50_000, date).status() == 201
}

// Whose flocks have been delivered, and what a close then pays. Each flock earns 10,000, and Ann's
// also has a bonus of 500 against Bo alone, or 600 against Bo and Cy.
pub table Delivered | flocks: Int | total: Str {
  nobody            | 0           | "0.00"
  ann_alone         | 1           | "10000.00"
  ann_and_bo        | 2           | "20500.00"
  all_three         | 3           | "30600.00"
}

pub data December { people: Company, anns: Grown, bos: Grown, cys: Grown }

pub fn set_up(delivered: Delivered) -> December {
  people = company()
  _ = set_rates(people.meg, week)
  anns = grow(people, people.ann, 85_000)
  bos = grow(people, people.bo, 90_000)
  cys = grow(people, add_account(people.meg, "cy", "grower"), 92_000)
  for flock in [anns, bos, cys][..delivered.flocks] { collect(people, flock) }
  December { people, anns, bos, cys }
}

// The same, with the week closed.
pub fn settled(delivered: Delivered) -> December {
  scene = set_up(delivered)
  expect close_week(scene.people.meg, week).json_at("total") == delivered.total
  scene
}

// Adds a fourth grower, whose flock is delivered in the week.
pub fn add_dee(people: Company, feed_kg: Int) -> Person {
  dee = add_account(people.meg, "dee", "grower")
  collect(people, grow(people, dee, feed_kg))
  dee
}

pub fn read_week(manager: TestClient) -> Reply { manager.get("/weeks/{week}") }
