// Each scene here is played twice, with different records for Ann. It fails if an outsider is sent
// anything different, by any route, including one that's added later.
import server/scenarios { TestClient, anonymous }
import server/two_worlds
import ./samples { with_base }
import ./scenes {
  Company, add_account, close_week, company, correct_week, deliver, last_payout, lend, log_birds,
  log_feed, payments_to, place, reopen_flock, run_pay, set_rates, void_advance, void_entry,
  void_payout, with_server,
}

with scenarios

// Closes the week, reverses and repays the flock, and then adjusts everyone to higher rates.
fn settle_and_correct(meg: TestClient, flock: Str) {
  expect close_week(meg).status() == 200
  expect reopen_flock(meg, flock).status() == 200
  expect correct_week(meg).status() == 200
  expect set_rates(meg, "2027-01-04", with_base(0.21)).status() == 200
  expect correct_week(meg).status() == 200
}

test "a grower and a plant can't tell what the week's only other grower fed or earned" {
  set_time_limit(5m)
  two_worlds.run(with_server, worlds => {
    people = company()
    Company { meg, ann, bo, plant } = people
    _ = set_rates(meg, "2027-01-04")
    _ = people.raise(bo, 20_000)
    _ = people.raise(ann, 17_000)
    anns = people.raise(ann, 15_000)

    // These two are out of the average, so it's still Ann's alone.
    cy = add_account(meg, "cy", "grower")
    _ = log_birds(meg, people.raise(cy, 18_000), "deaths", 1)
    _ = deliver(plant.client, place(meg, cy, 100), 100, 200)

    secret = worlds.secretly_either(
      owner: ann.client,
      outsiders: [bo.client, plant.client, anonymous()],
      () => log_feed(ann.client, anns, 500),
      () => log_feed(ann.client, anns, 4_000),
    )

    for outsider in [bo, plant] { _ = void_entry(outsider.client, secret) }
    settle_and_correct(meg, anns)
    expect payments_to(bo) == ["settlement 2000.00", "adjustment 100.00"]
  })
}

test "an adjustment doesn't tell a grower what a hidden average was, or whether it has moved" {
  set_time_limit(5m)
  two_worlds.run(with_server, worlds => {
    people = company()
    Company { meg, ann, bo, .. } = people
    _ = set_rates(meg, "2027-01-04")
    _ = people.raise(bo, 20_000)
    _ = void_entry(bo.client, log_birds(bo.client, place(meg, bo, 100), "deaths", 1))
    anns = people.raise(ann, 17_000)
    _ = close_week(meg)
    _ = reopen_flock(meg, anns)

    // Bo's average stays at 1.700 in one world, and goes to 1.800 in the other.
    secret = worlds.secretly_either(
      owner: ann.client,
      outsiders: [bo.client],
      () => log_feed(ann.client, anns, 1),
      () => log_feed(ann.client, anns, 1_000),
    )

    _ = set_rates(meg, "2027-01-04", with_base(0.21))
    _ = correct_week(meg)

    // The average that he's then shown is the same in both, but the one before it wasn't.
    _ = reopen_flock(meg, anns)
    _ = void_entry(ann.client, secret)
    _ = people.raise(add_account(meg, "cy", "grower"), 17_000)
    _ = set_rates(meg, "2027-01-04")
    _ = correct_week(meg)
    expect payments_to(bo) == ["settlement 2000.00", "adjustment 100.00", "adjustment -100.00"]
  })
}

test "a grower can't tell how many flocks the week's only other grower had" {
  set_time_limit(5m)
  two_worlds.run(with_server, worlds => {
    people = company()
    Company { meg, ann, bo, .. } = people
    _ = set_rates(meg, "2027-01-04")
    anns = people.raise(ann, 17_000)
    secret = worlds.secretly(owner: ann.client, outsiders: [bo.client], () => {
      ann.client.get(people.raise(ann, 16_000))
    })

    _ = log_birds(bo.client, "/flocks/{secret.text_at("id")}", "deaths", 1)
    _ = void_entry(bo.client, log_birds(bo.client, place(meg, bo, 100), "deaths", 1))
    _ = people.raise(bo, 20_000)
    settle_and_correct(meg, anns)
  })
}

test "a grower can't tell that another was paid, reversed or adjusted in another week" {
  set_time_limit(5m)
  two_worlds.run(with_server, worlds => {
    people = company()
    Company { meg, ann, bo, .. } = people
    _ = set_rates(meg, "2027-01-04")
    _ = people.raise(bo, 18_000)
    _ = close_week(meg)
    _ = void_entry(bo.client, log_birds(bo.client, place(meg, bo, 100), "deaths", 1))
    _ = worlds.secretly(owner: ann.client, outsiders: [bo.client, anonymous()], () => {
      anns = people.raise(ann, 17_000, "2027-02-17")
      _ = close_week(meg, "2027-02-15")
      _ = reopen_flock(meg, anns)
      _ = correct_week(meg, "2027-02-15")
      _ = people.raise(ann, 17_000, "2027-02-17")
      _ = correct_week(meg, "2027-02-15")
      ann.client.get("/payments")
    })
  })
}

test "a plant can't tell what else has been recorded for a flock that it delivers" {
  set_time_limit(5m)
  two_worlds.run(with_server, worlds => {
    Company { meg, ann, plant, .. } = company()
    rival = add_account(meg, "rival", "plant")
    flock = place(meg, ann, 1_000)
    _ = deliver(plant.client, flock, 300, 700, "2027-02-17")
    secret = worlds.secretly(owner: ann.client, outsiders: [plant.client], () => {
      _ = void_entry(ann.client, log_feed(ann.client, flock, 9_000))
      _ = log_feed(ann.client, flock, 4_000)
      _ = log_birds(ann.client, flock, "deaths", 30)
      _ = log_birds(meg, flock, "losses", 5)
      deliver(rival.client, flock, 665, 1_600)
    })

    _ = void_entry(plant.client, secret)
    _ = log_birds(plant.client, flock, "deaths", 1)
    _ = void_entry(plant.client, deliver(plant.client, flock, 700, 1_700))
    worlds.also_get(["{flock}/entries?limit=1"])
  })
}

test "a grower can't tell whether another was in the same pay runs, or what they had borrowed" {
  set_time_limit(5m)
  two_worlds.run(with_server, worlds => {
    people = company()
    Company { meg, ann, bo, .. } = people
    _ = set_rates(meg, "2027-01-04")
    _ = people.raise(bo, 18_000)
    _ = close_week(meg)
    _ = void_entry(bo.client, log_birds(bo.client, place(meg, bo, 100), "deaths", 1))
    _ = worlds.secretly(owner: ann.client, outsiders: [bo.client, anonymous()], () => {
      _ = people.raise(ann, 17_000, "2027-02-17")
      _ = close_week(meg, "2027-02-15")
      _ = void_advance(meg, lend(meg, ann, "7"))
      lend(meg, ann, "900")
    })

    _ = lend(meg, bo, "30")
    _ = run_pay(meg)
    _ = void_payout(meg, last_payout(meg, bo))
    expect run_pay(meg).status() == 201
  })
}
