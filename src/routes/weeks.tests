import tasks
import server/scenarios { kill, start }
import /src/december { December }
import /src/samples { with_base }
import /src/scenes {
  Company, add_account, close_as_read, close_week, company, correct_as_read, correct_week,
  payments_to, deliver, log_birds, log_feed, place, set_rates, void_entry, with_server,
}

with scenarios

test "a week's report shows what each of its flocks would earn" {
  with_server(() => {
    people = company()
    Company { meg, ann, bo, plant } = people
    _ = set_rates(meg, "2027-01-04")
    _ = people.raise(ann, 17_000)
    _ = people.raise(bo, 18_000, "2027-02-28")
    _ = log_birds(meg, people.raise(bo, 30_000), "deaths", 1)

    // These three weren't processed in that week.
    _ = people.raise(bo, 30_000, "2027-02-21")
    _ = people.raise(bo, 30_000, "2027-03-01")
    _ = place(meg, ann, 100)

    report = meg.get("/weeks/2027-02-22")
    expect report.int_at("flocks.size") == 3
    expect report.json_at("flocks.0.statement.average") == "1.800"
    expect report.json_at("flocks.0.statement.base") == "2000.00"
    expect report.json_at("flocks.0.statement.bonus") == "100.00"
    expect report.json_at("flocks.1.statement.average") == "1.700"
    expect report.json_at("flocks.1.statement.bonus") == "0.00"
    expect report.json_at("flocks.2.statement") == "null"
    expect report.int_at("flocks.2.birds_unaccounted") == -1

    for other in [ann, plant] { expect other.client.get("/weeks/2027-02-22").status() == 403 }
  })
}

test "a week takes the latest rates that aren't from a later week" {
  with_server(() => {
    people = company()
    _ = people.raise(people.ann, 17_000)
    _ = set_rates(people.meg, "2027-03-01")
    expect people.meg.get("/weeks/2027-02-22").text_at("error") == "no_rates"

    for (week, per_kg, base) in [
      ("2027-02-08", 1, 10_000),
      ("2027-01-04", 2, 10_000),
      ("2027-02-22", 3, 30_000),
    ] {
      rates = json.object()
        .put("base_per_kg", per_kg)
        .put("bonus_per_kg_saved", 0)
        .put("max_bonus_per_kg", 0)
      _ = people.meg.put("/rates/{week}", rates.finish())
      expect people.meg.get("/weeks/2027-02-22").json_at("flocks.0.statement.base") == "{base}.00"
    }
  })
}

test "closing a week pays the flocks that reconcile, and holds the rest" {
  with_server(() => {
    people = company()
    Company { meg, ann, bo, plant } = people
    _ = set_rates(meg, "2027-01-04")
    (better, worse) = (people.raise(ann, 17_000), people.raise(bo, 18_000))
    short = place(meg, bo, 100)
    _ = deliver(plant.client, short, 99, 200)

    summary = close_week(meg)
    expect summary.int_at("payments") == 2 and summary.json_at("total") == "4100.00"
    expect summary.int_at("held.size") == 1 and "/flocks/{summary.text_at("held.0")}" == short
    expect people.paid(better) == "2100.00" and people.paid(worse) == "2000.00"
    expect people.paid(short) == "null"
  })
}

test "only a manager closes a week, once it's over and has rates" {
  with_server(() => {
    Company { meg, ann, plant, .. } = company()
    expect close_week(meg).text_at("error") == "no_rates"
    _ = set_rates(meg, "2027-01-04")
    expect close_week(ann.client).status() == 403 and close_week(plant.client).status() == 403
    expect close_week(meg, "2027-03-01").text_at("error") == "week_not_over"
    expect close_week(meg, "9999-12-27").text_at("error") == "week_not_over"
    expect meg.get("/weeks/2027-02-22").json_at("closed") == "null"

    expect close_week(meg).int_at("payments") == 0
    expect close_week(meg).text_at("error") == "already_closed"
  })
}

test "nobody can change a paid flock's records" {
  with_server(() => {
    people = company()
    Company { meg, ann, plant, .. } = people
    _ = set_rates(meg, "2027-01-04")
    flock = people.raise(ann, 17_000)
    feed = log_feed(ann.client, flock, 100)
    _ = close_week(meg)

    for refused in [
      log_feed(ann.client, flock, 1),
      deliver(plant.client, flock, 1, 2),
      log_birds(meg, flock, "losses", 1),
      void_entry(ann.client, feed),
      void_entry(meg, feed),
    ] {
      expect refused.text_at("error") == "flock_paid"
    }
  })
}

test "if deaths are logged as two managers close the week, the flock is either held or paid once" {
  with_server(() => {
    people = company()
    _ = set_rates(people.meg, "2027-01-04")
    flock = people.raise(people.ann, 17_000)
    statuses = simulate(only: [], () => tasks.map_index(3, i => {
      reply = if i == 0 {
        log_birds(people.meg, flock, "deaths", 1)
      } else {
        close_week(people.meg)
      }

      Int(reply.status())
    }))

    expect statuses[1..].sorted() == [200, 409]
    outcome = (statuses[0], people.paid(flock))
    expect outcome == (201, "null") or outcome == (409, "2000.00")
  })
}

test "the list of closed weeks says which need a correction" {
  with_server(() => {
    people = company()
    Company { meg, ann, .. } = people
    _ = set_rates(meg, "2027-01-04")
    for week in ["2027-02-15", "2027-02-22"] { _ = close_week(meg, week) }
    _ = people.raise(ann, 17_000)

    listed = meg.get("/weeks")
    expect listed.json_at("items.0")
      == `{"week":"2027-02-22","flocks":1,"held":0,"needs_correction":true}`
    expect listed.json_at("items.1.needs_correction") == "false"

    _ = correct_week(meg)
    expect meg.get("/weeks").json_at("items.0.needs_correction") == "false"
    expect ann.client.get("/weeks").status() == 403
  })
}

test "a close with a version is refused if a grower has changed the week since it was read" {
  with_server(() => {
    December { people, bos, .. } = december.set_up(:ann_and_bo)
    Company { meg, bo, .. } = people
    seen = december.read_week(meg)
    expect seen.json_at("flocks.0.due") == "10500.00" and seen.json_at("flocks.1.due") == "10000.00"

    _ = void_entry(bo.client, bos.feed)
    one_kg = log_feed(bo.client, bos.path, 1, december.week)
    for version in ["nonsense", ""] {
      expect close_as_read(meg, december.week, version).text_at("error") == "week_changed"
    }

    refused = close_as_read(meg, december.week, seen.text_at("version"))
    expect refused.status() == 409 and refused.text_at("error") == "week_changed"
    expect december.read_week(meg).json_at("closed") == "null"
    expect meg.get("/payments").int_at("items.size") == 0

    _ = void_entry(meg, one_kg)
    _ = log_feed(meg, bos.path, 90_000)
    summary = close_as_read(meg, december.week, december.read_week(meg).text_at("version"))
    expect summary.int_at("payments") == 2 and summary.json_at("total") == "20500.00"
  })
}

test "a version outlasts a restart, and an entry that isn't for its week" {
  with_server(() => {
    Company { meg, bo, .. } = december.set_up(:ann_and_bo).people
    version = december.read_week(meg).text_at("version")
    expect log_feed(bo.client, place(meg, bo, 100), 400).status() == 201
    kill()
    start([])

    summary = close_as_read(meg, december.week, version)
    expect summary.int_at("payments") == 2 and summary.json_at("total") == "20500.00"
    expect close_as_read(meg, december.week, version).text_at("error") == "already_closed"
  })
}

test "a correction with a version is refused if the rates have changed since the week was read" {
  with_server(() => {
    Company { meg, ann, bo, .. } = december.set_up(:ann_and_bo).people
    expect close_week(meg, december.week).status() == 200
    version = december.read_week(meg).text_at("version")
    second = add_account(meg, "max", "manager")
    _ = set_rates(second.client, december.week, with_base(0.10))

    refused = correct_as_read(meg, december.week, version)
    expect refused.status() == 409 and refused.text_at("error") == "week_changed"
    again = december.read_week(meg)
    expect again.int_at("closed.corrections.size") == 0

    expect correct_as_read(meg, december.week, again.text_at("version")).int_at("payments") == 2
    expect payments_to(ann) == ["settlement 10500.00", "adjustment -5000.00"]
    expect payments_to(bo) == ["settlement 10000.00", "adjustment -5000.00"]
  })
}

test "a wrong version is the last reason to refuse a close or a correction" {
  with_server(() => {
    Company { meg, ann, .. } = company()
    expect close_as_read(ann.client, "2027-02-22", "nonsense").status() == 403
    expect close_as_read(meg, "2027-02-22", "nonsense").text_at("error") == "no_rates"
    _ = set_rates(meg, "2027-01-04")
    expect close_as_read(meg, "2027-03-01", "nonsense").text_at("error") == "week_not_over"
    expect correct_as_read(meg, "2027-02-22", "nonsense").text_at("error") == "not_closed"
    expect close_as_read(meg, "2027-02-22", "nonsense").text_at("error") == "week_changed"
  })
}

test "if feed is logged during a close with a version, it pays what was read or nothing" {
  with_server(() => {
    // A short scene leaves time to try more orders.
    people = company()
    Company { meg, ann, bo, .. } = people
    _ = set_rates(meg, "2027-01-04")
    _ = people.raise(ann, 17_000)
    bos = people.raise(bo, 18_000)
    version = meg.get("/weeks/2027-02-22").text_at("version")
    statuses = simulate(only: [], () => tasks.map_index(2, i => {
      reply = if i == 0 {
        log_feed(bo.client, bos, 1_000)
      } else {
        close_as_read(meg, "2027-02-22", version)
      }

      Int(reply.status())
    }))

    if statuses[0] == 201 {
      expect statuses[1] == 409 and payments_to(ann).is_empty()
    } else {
      expect statuses == [409, 200] and payments_to(ann) == ["settlement 2100.00"]
    }
  })
}

test "a close refuses a body that may hide a version, or has an unknown field" {
  with_server(() => {
    meg = company().meg
    _ = set_rates(meg, "2027-01-04")
    path = "/weeks/2027-02-22/close"
    for body in [`{"version":"abc`, `{"version":7}`, `"abc"`, `{"version":"abc","version":null}`] {
      expect meg.post(path, body).status() == 400
    }

    for body in [`{"verison":"x"}`, `{"reason":"pay day"}`] {
      expect meg.post(path, body).status() == 400
    }

    expect meg.post(path, "version=abc", :form).status() == 400
    expect meg.post(path, `{"version":"abc"}`, :form).text_at("error") == "week_changed"
    expect meg.post(path, each(" ", "\{}", `{"version":null}`)).status() == 200
  })
}
