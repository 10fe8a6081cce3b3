// Tests of the whole server. The first three find every route by themselves, including any that's
// added later. If one can't make a route work, send that route a request in `set_up_grower`.
import tasks
import server/access_test { Customer }
import server/request_search
import server/scenarios { anonymous }
import server/two_worlds
import ./samples
import ./scenes {
  Company, Person, add_account, close_week, company, correct_as_read, correct_week, deliver,
  last_payout, lend, log_birds, log_feed, logged_in, place, reopen_flock, run_pay, set_rates,
  void_advance, void_entry, void_payout, with_server,
}

with scenarios

// The week that the set-up delivers in is closed already, so its flocks are paid by corrections.
fn with_plant(scene: fn()) {
  with_server(() => {
    meg = logged_in("meg")
    _ = add_account(meg, "plant", "plant")
    _ = set_rates(meg, "2027-01-04")
    _ = close_week(meg)
    scene()
  })
}

// Adds a grower with a flock that's paid, and one that's a bird short. If that one reconciled, the
// next grower's set-up would pay it, which the access test would take for a leak.
fn set_up_grower(name: Str) -> Customer {
  (meg, plant) = (logged_in("meg"), logged_in("plant"))
  grower = add_account(meg, name, "grower")

  // The access test needs a flock with no delivery, where the grower can still log deaths.
  _ = log_birds(grower.client, place(meg, grower, 100), "deaths", 1)

  for is_paid in [true, false] {
    flock = place(meg, grower, if is_paid { 3 } else { 4 })
    _ = log_birds(meg, flock, "placements", 1)
    _ = void_entry(grower.client, log_feed(grower.client, flock, 9))
    _ = log_feed(grower.client, flock, 8)
    _ = log_birds(grower.client, flock, "deaths", 1)
    _ = log_birds(meg, flock, "losses", 1)
    _ = deliver(plant, flock, 2, 5)
    if is_paid {
      _ = correct_week(meg)
      _ = reopen_flock(meg, flock)
      _ = correct_week(meg)
    }
  }

  // A version only works once, so the access test needs this to follow the plant's last request.
  version = meg.get("/weeks/{samples.week}").text_at("version")
  _ = correct_as_read(meg, "{samples.week}", version)

  // A week only closes once, so each set-up closes an earlier one.
  closed = meg.get("/weeks").int_at("items.size")
  _ = close_week(meg, "{samples.week.plus_days(-7 * closed) else panic("that's a date")}")

  _ = lend(meg, grower, "5", "for {name}'s propane")
  _ = void_advance(meg, lend(meg, grower, "2"))
  _ = run_pay(meg)
  _ = void_payout(meg, last_payout(meg, grower))
  _ = run_pay(meg)

  spare = logged_in(name)
  Customer {
    people: [grower.client],
    staff: [meg, plant],
    staff_only: [
      "/accounts/*", "/weeks/*", "/open-flocks", "PUT /rates/:week", "/rates/:week/history",
      "POST /flocks", "/flocks/:id/placements", "/flocks/:id/deliveries", "/flocks/:id/losses",
      "/flocks/:id/reopen", "POST /advances", "/advances/:id/void", "/pay-runs/*",
      "/payouts/:id/void",
    ],
    refused: [
      (
        plant,
        "/* except /open-flocks /flocks/:id/deliveries /flocks/:id/entries /entries/* /me/* /login /logout /healthz",
      ),
    ],
    leavers: [(spare, spare.new_request("POST", "/logout", ""))],
  }
}

test "each route keeps growers apart" {
  set_time_limit(5m)
  access_test.run(with_plant, set_up_grower, [:shared_reply("GET /rates")])
}

test "no sequence of requests breaks a rule" (seed: request_search.Seed) {
  set_time_limit(5m)
  request_search.run(with_plant, seed, set_up_grower)
}

test "nobody else can tell that Ann has a flock, or what she has logged" {
  set_time_limit(5m)
  two_worlds.run(with_server, worlds => {
    people = company()
    _ = set_rates(people.meg, "2027-01-04")
    _ = people.raise(people.bo, 18_000)
    _ = worlds.secretly(
      owner: people.ann.client,
      outsiders: [people.bo.client, anonymous()],
      () => {
        flock = place(people.meg, people.ann, 5_000)
        _ = log_feed(people.ann.client, flock, 17_000)
        deaths = log_birds(people.ann.client, flock, "deaths", 3)
        _ = deliver(people.plant.client, flock, 5_000, 10_000)
        deaths
      },
    )
  })
}

test "whatever fails, an acknowledged entry is kept and a retry doesn't count it twice" {
  with_server(() => {
    Company { meg, ann, .. } = company()
    flock = place(meg, ann, 100)
    keyed = [0, 1].map(i => ann.client.with_header("idempotency-key", "key-{i}"))
    replies = simulate(() => tasks.map(keyed, client => log_birds(client, flock, "deaths", 1)))

    saved = meg.get("{flock}/entries")
    for reply in replies {
      if reply.end is :status(201) { expect saved.contains(reply.text_at("id")) }
    }

    for client in keyed { expect log_birds(client, flock, "deaths", 1).status() == 201 }
    expect meg.get(flock).int_at("totals.deaths") == 2
  })
}
