import tasks
import server/scenarios { anonymous, kill, start, wait }
import /src/december
import /src/pay { Rate }
import /src/samples { with_base }
import /src/scenes { Company, add_account, close_week, company, logged_in, set_rates, with_server }

with scenarios

test "a manager sets rates from a Monday on" {
  with_server(() => {
    meg = logged_in("meg")
    expect set_rates(meg, "2027-02-22").json_at("rates.base_per_kg") == "0.2000"
    expect set_rates(meg, "2027-02-23").status() == 404
    expect set_rates(anonymous(), "2027-02-22").status() == 401

    negative = `{"base_per_kg":-1,"bonus_per_kg_saved":0,"max_bonus_per_kg":0}`
    expect meg.put("/rates/2027-02-22", negative).status() == 400
  })
}

test "growers see the rates, and plants don't" {
  with_server(() => {
    Company { meg, ann, plant, .. } = company()
    for week in ["2027-02-22", "2027-01-04"] { _ = set_rates(meg, week) }
    listed = ann.client.get("/rates")
    expect listed.int_at("items.size") == 2 and listed.text_at("items.0.from_week") == "2027-02-22"
    expect plant.client.get("/rates").status() == 403
  })
}

test "replaced rates stay in their week's history, with who set them and when" {
  with_server(() => {
    Company { meg, ann, plant, .. } = december.set_up(:ann_and_bo).people
    megs_id = scenes.try_log_in("meg", "meg password").text_at("id")
    second = add_account(meg, "max", "manager")
    if each(false, true) { expect close_week(meg, december.week).status() == 200 }
    wait(1m)
    expect set_rates(second.client, december.week, with_base(0.10)).status() == 200
    kill()
    start([])

    kept = meg.get("/rates/{december.week}/history")
    expect kept.int_at("items.size") == 2
    for (i, base, by, minute) in [(0, "0.1000", second.id, 1), (1, "0.2000", megs_id, 0)] {
      expect kept.json_at("items.{i}.rates.base_per_kg") == base
      expect kept.text_at("items.{i}.by") == by
      expect kept.text_at("items.{i}.at").starts_with("2027-03-01T09:0{minute}:")
    }

    listed = meg.get("/rates")
    expect listed.int_at("items.size") == 1
    expect listed.json_at("items.0.rates.base_per_kg") == "0.1000"
    expect meg.get("/rates/2026-12-21/history").body == `{"items":[],"next":null}`
    for other in [ann, plant] {
      expect other.client.get("/rates/{december.week}/history").status() == 403
    }
  })
}

// The field of each item, read from pages of one item each.
fn paged(by: scenarios.TestClient, path: Str, field: Str) -> List<Text> {
  var found = List<Text>(), cursor = ""
  loop {
    page = by.get("{path}?limit=1&from={cursor}")
    found.push(page.json_at("items.0.{field}"))
    if page.json_at("next") == "null" { return found }
    cursor = page.text_at("next")
  }
}

test "a history has every setting of just its week, and the list of rates only each week's last" {
  with_server(() => {
    meg = logged_in("meg")
    bases: List<Rate> = [1, 2, 2, 3, 4, 5, 6, 7, 8, 9, 10, 1]
    for base in bases {
      _ = set_rates(meg, december.week, with_base(base))
      for week in ["2026-12-07", "2026-12-21"] { _ = set_rates(meg, week) }
    }

    expect paged(meg, "/rates/{december.week}/history", "rates.base_per_kg")
      == bases.map(base => "{base}").reversed()
    expect paged(meg, "/rates", "rates.base_per_kg") == ["0.2000", "1.0000", "0.2000"]
  })
}

test "rates that are set at the same time are all kept, and the newest of them apply" {
  with_server(() => {
    meg = logged_in("meg")
    bases: List<Rate> = [0.1, 0.2, 0.3]
    _ = simulate(
      only: [],
      () => tasks.map(bases, it => set_rates(meg, december.week, with_base(it))),
    )

    kept = paged(meg, "/rates/{december.week}/history", "rates.base_per_kg")
    expect kept.sorted() == ["0.1000", "0.2000", "0.3000"]
    expect meg.get("/rates").json_at("items.0.rates.base_per_kg") == kept[0]
  })
}

test "a rate is at most 1,000" {
  with_server(() => {
    meg = logged_in("meg")
    for (base, status) in [("1000", 200), ("1000.0001", 400)] {
      sent = "\{\"base_per_kg\":{base},\"bonus_per_kg_saved\":0.1,\"max_bonus_per_kg\":0.05}"
      expect meg.put("/rates/2026-12-14", sent).status() == status
    }
  })
}
