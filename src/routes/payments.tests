import server/scenarios { TestClient, kill, move_clock, start }
import /src/december { December }
import /src/pay { Rates }
import /src/samples { with_base }
import /src/scenes {
  Company, Person, add_account, close_week, columns, company, correct_week, last_payout, log_feed,
  payments_to, reopen_flock, run_pay, set_rates, with_server,
}

with scenarios

test "a grower sees their own payments, and how each was worked out" {
  with_server(() => {
    people = company()
    Company { meg, ann, bo, plant } = people
    _ = set_rates(meg, "2027-01-04")
    _ = people.raise(ann, 17_000)
    _ = people.raise(bo, 18_000)
    _ = people.raise(add_account(meg, "cy", "grower"), 20_000)
    _ = close_week(meg)

    listed = ann.client.get("/payments?grower={bo.id}")
    expect listed.int_at("items.size") == 1 and listed.text_at("items.0.grower") == ann.id
    expect listed.json_at("items.0.amount") == "2200.00"
    expect listed.json_at("items.0.statement.conversion") == "1.700"
    expect listed.json_at("items.0.statement.average") == "1.900"
    expect listed.json_at("items.0.statement.bonus") == "200.00"
    expect plant.client.get("/payments").status() == 403
  })
}

test "a grower isn't shown an average that is just one other grower's conversion" {
  with_server(() => {
    people = company()
    Company { meg, ann, bo, .. } = people
    _ = set_rates(meg, "2027-01-04")
    _ = people.raise(ann, 17_000)
    for feed in [18_000, 20_000] { _ = people.raise(bo, feed) }
    _ = close_week(meg)

    expect ann.client.get("/payments").json_at("items.0.statement.average") == "null"
    expect meg.get("/payments?grower={ann.id}").json_at("items.0.statement.average") == "1.900"
  })
}

test "payments can be listed by week or by flock" {
  with_server(() => {
    people = company()
    Company { meg, ann, bo, .. } = people
    _ = set_rates(meg, "2027-01-04")
    earlier = people.raise(ann, 17_000, "2027-02-15").trim_prefix("/flocks/")
    for grower in [ann, bo] { _ = people.raise(grower, 18_000) }
    for week in ["2027-02-15", "2027-02-22"] { _ = close_week(meg, week) }

    expect meg.get("/payments").int_at("items.size") == 3
    expect meg.get("/payments?week=2027-02-22").int_at("items.size") == 2
    expect meg.get("/payments?flock={earlier}&limit=1").text_at("items.0.week") == "2027-02-15"
    expect bo.client.get("/payments?flock={earlier}").int_at("items.size") == 0
  })
}

// Corrects the December week, at these rates. Returns how many payments that made.
fn correct_at(manager: TestClient, rates: Rates) -> Int {
  expect set_rates(manager, december.week, rates).status() == 200
  correct_week(manager, december.week).int_at("payments")
}

// An adjustment's amount and then its changes, as in ["-50.00", "bonus 200.00 150.00"]. It's picked
// by counting back from the grower's newest payment.
fn adjustment_seen(by: TestClient, grower: Person, back: Int = 0) -> List<Text> {
  listed = by.get("/payments?grower={grower.id}")
  [listed.json_at("items.{back}.amount")]
    + columns(listed, ["figure", "was", "now"], "items.{back}.changes")
}

// The same, where the grower and the manager have to agree.
fn adjustment(people: Company, grower: Person, back: Int = 0) -> List<Text> {
  seen = adjustment_seen(grower.client, grower, back)
  expect seen == adjustment_seen(people.meg, grower, back)
  seen
}

test "a new base rate is listed on each adjustment, and settlements have no changes" {
  with_server(() => {
    Company { meg, ann, .. } = december.settled(:all_three).people
    expect correct_at(meg, with_base(0.19)) == 3

    expected = `[{"figure":"base_per_kg","was":0.2000,"now":0.1900},{"figure":"base","was":10000.00,"now":9500.00}]`
    listed = meg.get("/payments")
    for i in 0..3 {
      expect listed.json_at("items.{i}.amount") == "-500.00"
      expect listed.json_at("items.{i}.changes") == expected
      expect not listed.json_at("items.{i + 3}").contains("changes")
    }

    expect ann.client.get("/payments").json_at("items.0.changes") == expected
  })
}

test "a late flock moves the average, and the next adjustment is compared with that one" {
  with_server(() => {
    people = december.settled(:all_three).people
    dee = december.add_dee(people, 79_000)
    expect correct_week(people.meg, december.week).int_at("payments") == 2
    expect payments_to(dee) == ["settlement 11000.00"]
    first = adjustment(people, people.ann)
    expect first == ["-400.00", "other_growers 2 3", "average 1.820 1.740", "bonus 600.00 200.00"]

    expect correct_at(people.meg, Rates { ..samples.rates, max_bonus_per_kg: 0.003 }) == 2
    expect adjustment(people, people.ann)
      == ["-50.00", "max_bonus_per_kg 0.0500 0.0030", "bonus 200.00 150.00"]
    expect adjustment(people, dee)
      == ["-850.00", "max_bonus_per_kg 0.0500 0.0030", "bonus 1000.00 150.00"]
    expect adjustment(people, people.ann, back: 1) == first
  })
}

test "a tiny move in the average lists only the bonus, and a reversal has no changes" {
  with_server(() => {
    December { people, cys, .. } = december.settled(:all_three)
    _ = reopen_flock(people.meg, cys.path)
    _ = log_feed(people.meg, cys.path, 20)
    _ = correct_week(people.meg, december.week)
    expect adjustment(people, people.ann) == ["1.00", "bonus 600.00 601.00"]

    listed = people.meg.get("/payments?flock={cys.id}")
    expect columns(listed, ["kind"]) == ["settlement", "reversal", "settlement"]
    expect not listed.contains("changes")
  })
}

test "an adjustment to a reopened flock is compared with its new settlement" {
  with_server(() => {
    December { people, anns, .. } = december.settled(:all_three)
    _ = reopen_flock(people.meg, anns.path)
    _ = log_feed(people.meg, anns.path, 1_000)
    _ = correct_week(people.meg, december.week)
    expect people.paid(anns.path) == "10500.00"

    _ = correct_at(people.meg, Rates { ..samples.rates, bonus_per_kg_saved: 0.12 })
    expect adjustment(people, people.ann)
      == ["100.00", "bonus_per_kg_saved 0.1000 0.1200", "bonus 500.00 600.00"]
  })
}

test "the average was null if nobody else had delivered" {
  with_server(() => {
    December { people, bos, cys, .. } = december.settled(:ann_alone)
    for flock in [bos, cys] { december.collect(people, flock) }
    _ = correct_week(people.meg, december.week)
    expect adjustment(people, people.ann)
      == ["600.00", "other_growers 0 2", "average null 1.820", "bonus 0.00 600.00"]
  })
}

test "a grower's changes leave out an average that is just one other grower's conversion" {
  with_server(() => {
    December { people, bos, .. } = december.settled(:ann_alone)
    Company { meg, ann, bo, .. } = people
    december.collect(people, bos)
    _ = correct_week(meg, december.week)
    expect adjustment_seen(ann.client, ann) == ["500.00", "other_growers 0 1", "bonus 0.00 500.00"]
    expect adjustment_seen(meg, ann).has("average null 1.800")

    december.collect(people, december.grow(people, bo, 92_000, "south"))
    _ = correct_week(meg, december.week)
    expect adjustment_seen(ann.client, ann) == ["100.00", "bonus 500.00 600.00"]
    expect adjustment_seen(meg, ann).has("average 1.800 1.820")

    _ = december.add_dee(people, 94_000)
    _ = correct_week(meg, december.week)
    expect adjustment_seen(ann.client, ann)
      == ["100.00", "other_growers 1 2", "average null 1.840", "bonus 600.00 700.00"]
    expect adjustment_seen(meg, ann).has("average 1.820 1.840")
  })
}

test "changes read the same by any filter, on any page and after a restart" {
  with_server(() => {
    December { people, anns, .. } = december.settled(:all_three)
    Company { meg, ann, .. } = people
    _ = run_pay(meg)
    _ = correct_at(meg, with_base(0.21))
    _ = run_pay(meg)
    expect adjustment(people, ann)
      == ["500.00", "base_per_kg 0.2000 0.2100", "base 10000.00 10500.00"]

    expected = ann.client.get("/payments").json_at("items.0")
    by_payout = "payout={last_payout(meg, ann)}"
    expect meg.get("/payments?{by_payout}").json_at("items") == "[{expected}]"
    if each(false, true) {
      kill()
      start([])
    }

    filters: List<Text> = [by_payout, "limit=1", "flock={anns.id}", "week={december.week}"]
    for client in [meg, ann.client] {
      for filter in filters {
        expect client.get("/payments?grower={ann.id}&{filter}").json_at("items.0") == expected
      }
    }

    next = meg.get("/payments?limit=2").text_at("next")
    expect meg.get("/payments?limit=1&from={next}").json_at("items.0") == expected
  })
}

test "an adjustment lists what moved in a correction that paid its flock nothing" {
  with_server(() => {
    people = december.settled(:all_three).people

    // Ann's base pay goes up by as much as her bonus goes down.
    offset = Rates { ..samples.rates, base_per_kg: 0.21, max_bonus_per_kg: 0.002 }
    _ = correct_at(people.meg, offset)
    expect payments_to(people.ann) == ["settlement 10600.00"]

    _ = correct_at(people.meg, Rates { ..offset, max_bonus_per_kg: 0.003 })
    expect adjustment(people, people.ann) == [
      "50.00",
      "base_per_kg 0.2000 0.2100",
      "max_bonus_per_kg 0.0500 0.0030",
      "base 10000.00 10500.00",
      "bonus 600.00 150.00",
    ]
  })
}

test "an adjustment made after the clock goes back doesn't alter an earlier one" {
  with_server(() => {
    people = december.settled(:all_three).people
    move_clock(2h)
    _ = correct_at(people.meg, with_base(0.21))
    first = adjustment(people, people.ann)

    kill()
    move_clock(-1h)
    start([])
    _ = correct_at(people.meg, with_base(0.19))
    expect adjustment(people, people.ann)
      == ["-1000.00", "base_per_kg 0.2100 0.1900", "base 10500.00 9500.00"]
    expect adjustment(people, people.ann, back: 1) == first
  })
}
