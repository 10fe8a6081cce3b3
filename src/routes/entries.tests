import tasks
import server/scenarios
import /src/december { December }
import /src/scenes {
  Company, add_account, close_week, company, reopen_flock, deliver, log_birds, log_feed, place,
  refusal, void_entry, with_server,
}

with scenarios

test "a flock's entries add up to its totals" {
  with_server(() => {
    Company { meg, ann, plant, .. } = company()
    flock = place(meg, ann, 900)
    _ = log_birds(meg, flock, "placements", 100)
    _ = ann.client.post("{flock}/feed", `{"date":"2027-01-09","kg":4000.5}`)
    _ = log_birds(ann.client, flock, "deaths", 30)
    _ = deliver(plant.client, flock, 965, 2_400)
    expect ann.client.get(flock).int_at("birds_unaccounted") == 5
    _ = log_birds(meg, flock, "losses", 5)

    shown = ann.client.get(flock)
    expect shown.int_at("birds_unaccounted") == 0 and shown.json_at("conversion") == "1.667"
    expect shown.json_at("totals.feed_kg") == "4000.500"

    listed = ann.client.get("{flock}/entries")
    kinds = [0, 1, 2, 3, 4, 5].map(i => listed.text_at("items.{i}.kind")).join(" ")
    expect kinds == "placement placement feed deaths delivery loss"
    expect listed.text_at("items.4.by") == plant.id and listed.json_at("items.4.kg") == "2400.000"
  })
}

test "each role enters only its own kinds of record" {
  with_server(() => {
    Company { meg, ann, bo, plant } = company()
    for (by, expected) in [
      (meg, [201, 201, 201, 201, 201]),
      (ann.client, [201, 201, 403, 403, 403]),
      (bo.client, [404, 404, 403, 403, 403]),
      (plant.client, [403, 403, 201, 403, 403]),
    ] {
      flock = place(meg, ann, 1_000)
      replies = [
        log_feed(by, flock, 1),
        log_birds(by, flock, "deaths", 1),
        deliver(by, flock, 1, 2),
        log_birds(by, flock, "losses", 1),
        log_birds(by, flock, "placements", 1),
      ]
      expect replies.map(reply => Int(reply.status())) == expected
    }
  })
}

test "a plant sees only its own deliveries, and another grower sees nothing" {
  with_server(() => {
    Company { meg, ann, bo, plant } = company()
    flock = place(meg, ann, 1_000)
    _ = deliver(plant.client, flock, 600, 1_500)
    _ = deliver(add_account(meg, "rival", "plant").client, flock, 400, 1_000)

    listed = plant.client.get("{flock}/entries")
    expect listed.int_at("items.size") == 1 and listed.int_at("items.0.birds") == 600
    expect bo.client.get("{flock}/entries").status() == 404
  })
}

test "a flock's week is that of its last delivery, in whatever order they're posted" {
  with_server(() => {
    Company { meg, ann, plant, .. } = company()
    flock = place(meg, ann, 1_000)
    for (date, week) in [
      ("2027-02-21", "2027-02-15"),
      ("2027-02-22", "2027-02-22"),
      ("2027-02-10", "2027-02-22"),
    ] {
      _ = deliver(plant.client, flock, 100, 250, date)
      expect meg.get(flock).text_at("week") == week
    }
  })
}

test "an entry that can't be right is refused, and changes nothing" {
  with_server(() => {
    Company { meg, ann, plant, .. } = company()
    flock = place(meg, ann, 1_000)
    _ = log_feed(ann.client, flock, 10_000_000)
    before = meg.get(flock).body

    expect log_feed(ann.client, flock, 1).text_at("error") == "too_large"
    expect log_feed(ann.client, flock, -1).status() == 400
    expect log_birds(ann.client, flock, "deaths", 0).status() == 400
    expect deliver(plant.client, flock, 1, 0).status() == 400
    expect deliver(plant.client, flock, 1, 2, "2027-01-10").text_at("error") == "before_placement"
    expect deliver(plant.client, flock, 1, 2, "2028-02-24").text_at("error") == "future_date"
    expect meg.post("{flock}/losses", `{"date":"2027-02-01","birds":1,"note":" "}`).status() == 400
    expect meg.get(flock).body == before
  })
}

test "entries that are made at the same time are all counted" {
  with_server(() => {
    Company { meg, ann, plant, .. } = company()
    flock = place(meg, ann, 100)
    _ = simulate(only: [], () => tasks.map_index(4, i => {
      if i % 2 == 0 {
        log_birds(meg, flock, "deaths", 5)
      } else {
        deliver(plant.client, flock, 45, 100)
      }
    }))

    expect meg.get(flock).int_at("birds_unaccounted") == 0
  })
}

test "a voided entry stays in view, and stops counting just once" {
  with_server(() => {
    Company { meg, ann, .. } = company()
    flock = place(meg, ann, 100)
    _ = log_birds(ann.client, flock, "deaths", 40)
    slip = log_birds(ann.client, flock, "deaths", 30)
    statuses =
      simulate(only: [], () => tasks.map([meg, ann.client], by => void_entry(by, slip).status()))
    expect statuses.has(200) and statuses.has(409)

    expect meg.get(flock).int_at("totals.deaths") == 40
    listed = ann.client.get("{flock}/entries")
    expect listed.int_at("items.2.birds") == 30
      and listed.text_at("items.2.voided.reason") == "a slip"
  })
}

test "only its author or a manager voids an entry" {
  with_server(() => {
    Company { meg, ann, bo, plant } = company()
    flock = place(meg, ann, 100)
    (feed, load) = (log_feed(meg, flock, 400), deliver(plant.client, flock, 100, 250))
    expect void_entry(ann.client, feed).status() == 403
      and void_entry(ann.client, load).status() == 403
    expect void_entry(bo.client, feed).status() == 404
      and void_entry(plant.client, feed).status() == 404
    expect void_entry(add_account(meg, "rival", "plant").client, load).status() == 404
    expect void_entry(plant.client, load).status() == 200
  })
}

test "voiding a flock's last delivery moves it back to the week of the one before" {
  with_server(() => {
    Company { meg, ann, plant, .. } = company()
    flock = place(meg, ann, 100)
    first = deliver(add_account(meg, "rival", "plant").client, flock, 50, 100, "2027-02-17")
    _ = void_entry(plant.client, deliver(plant.client, flock, 50, 120, "2027-02-24"))
    expect meg.get(flock).text_at("week") == "2027-02-15"

    _ = void_entry(meg, first)
    expect meg.get(flock).json_at("week") == "null"
  })
}

test "only a manager logs or voids deaths while a delivery stands, whatever their date" {
  with_server(() => {
    December { people, anns, .. } = december.set_up(:nobody)
    Company { meg, ann, bo, plant } = people
    _ = deliver(plant.client, anns.path, 19_100, 50_000, "2026-12-16")
    for (grower, status, code) in [(ann, 409, "needs_manager"), (bo, 404, "not_found")] {
      for refused in [
        log_birds(grower.client, anns.path, "deaths", 300, "2026-12-20"),
        log_birds(grower.client, anns.path, "deaths", 300, "2026-12-01"),
        void_entry(grower.client, anns.deaths),
      ] {
        expect refused.status() == status and refused.text_at("error") == code
      }
    }

    shown = meg.get(anns.path)
    expect shown.text_at("status") == "unreconciled" and shown.int_at("birds_unaccounted") == 300
    expect log_feed(ann.client, anns.path, 100).status() == 201
    expect void_entry(ann.client, anns.feed).status() == 200

    _ = log_birds(meg, anns.path, "deaths", 300)
    expect meg.get(anns.path).text_at("status") == "ready"
    expect void_entry(meg, anns.deaths).status() == 200
  })
}

test "a grower can log and void deaths again once no delivery stands" {
  with_server(() => {
    December { people, anns, bos, .. } = december.set_up(:nobody)
    Company { meg, ann, bo, plant } = people
    december.collect(people, bos)
    _ = void_entry(plant.client, deliver(plant.client, anns.path, 19_400, 50_000, "2026-12-16"))
    expect log_birds(ann.client, anns.path, "deaths", 1).status() == 201
    expect void_entry(ann.client, anns.deaths).status() == 200

    summary = close_week(meg, december.week)
    expect summary.int_at("payments") == 1 and summary.json_at("total") == "10000.00"
    expect log_birds(bo.client, bos.path, "deaths", 1).text_at("error") == "flock_paid"
    expect void_entry(bo.client, bos.deaths).text_at("error") == "flock_paid"

    _ = reopen_flock(meg, bos.path)
    expect log_birds(bo.client, bos.path, "deaths", 1).text_at("error") == "needs_manager"
  })
}

test "a partly collected flock's deaths need a manager too, but other refusals come first" {
  with_server(() => {
    Company { meg, ann, plant, .. } = company()
    flock = place(meg, ann, 1_000)
    (voided, megs) = (log_birds(ann.client, flock, "deaths", 1), log_birds(meg, flock, "deaths", 1))
    _ = void_entry(ann.client, voided)
    _ = deliver(plant.client, flock, 1, 2)

    for (refused, code) in [
      (log_birds(ann.client, flock, "deaths", 1), "needs_manager"),
      (log_birds(ann.client, flock, "deaths", 1, "2028-01-01"), "future_date"),
      (log_birds(ann.client, flock, "deaths", 1, "2027-01-10"), "before_placement"),
      (log_birds(ann.client, flock, "deaths", 10_000_000), "too_large"),
      (log_birds(plant.client, flock, "deaths", 1), "not_allowed"),
      (void_entry(ann.client, voided), "already_voided"),
      (void_entry(ann.client, megs), "not_allowed"),
    ] {
      expect refused.text_at("error") == code
    }

    expect log_birds(ann.client, flock, "deaths", 1).text_at("message").contains("has a delivery")
  })
}

test "deaths that are logged as a load arrives are saved before it, or refused" {
  with_server(() => {
    Company { meg, ann, plant, .. } = company()
    flock = place(meg, ann, 100)
    statuses = simulate(only: [], () => tasks.map_index(3, i => {
      reply = if i == 0 {
        deliver(plant.client, flock, 90, 200)
      } else {
        log_birds(ann.client, flock, "deaths", 5)
      }

      Int(reply.status())
    }))

    accepted = statuses[1..].count(status => status == 201)
    expect statuses[0] == 201 and statuses.count(status => status == 409) == 2 - accepted
    listed = meg.get("{flock}/entries")
    expect listed.int_at("items.size") == accepted + 2
    expect listed.text_at("items.{accepted + 1}.kind") == "delivery"
  })
}

test "a mistyped weight is refused, even from a manager, and moves nobody's pay" {
  with_server(() => {
    December { people, anns, bos, cys } = december.set_up(:ann_and_bo)
    before = people.meg.get("{cys.path}/entries").body
    for by in [people.plant.client, people.meg] {
      for kg in [500_000, 50, 50_000_000, 0] {
        refused = deliver(by, cys.path, 19_400, kg, "2026-12-16")
        expect refused.status() == 400 and refused.text_at("field") == "kg"
        expect refused.text_at("message").contains("0.75 to 7 kg a bird")
      }
    }

    expect people.meg.get("{cys.path}/entries").body == before
    december.collect(people, cys)
    _ = close_week(people.meg, december.week)
    expect [anns, bos, cys].map(it => people.paid(it.path)) == ["10600.00", "10000.00", "10000.00"]
  })
}

test "a load weighs from 0.75 to 7 kg a bird, to the gram" {
  with_server(() => {
    December { people, anns, .. } = december.set_up(:nobody)
    for (kg, status) in [("7000", 201), ("750", 201), ("7000.001", 400), ("749.999", 400)] {
      load = "\{\"date\":\"2026-12-16\",\"birds\":1000,\"kg\":{kg}}"
      expect people.plant.client.post("{anns.path}/deliveries", load).status() == status
    }
  })
}

test "a stray load or late feed can't move a finished flock's week or pay" {
  with_server(() => {
    December { people, anns, bos, cys } = december.set_up(:all_three)
    Company { meg, ann, plant, .. } = people
    before = meg.get("{anns.path}/entries").body
    for refused in [
      deliver(plant.client, anns.path, 1, 2, "2027-01-05"),
      deliver(plant.client, anns.path, 1, 2, "2026-12-17"),
      log_feed(ann.client, anns.path, 8_000, "2026-12-17"),
    ] {
      expect refused.status() == 409 and refused.text_at("error") == "flock_finished"
    }

    expect meg.get("{anns.path}/entries").body == before
    expect log_feed(ann.client, anns.path, 1_000, "2026-12-16").status() == 201
    expect log_feed(meg, anns.path, 1_000, "2026-12-17").status() == 201
    _ = close_week(meg, december.week)
    expect [anns, bos, cys].map(it => people.paid(it.path)) == ["10400.00", "10000.00", "10000.00"]
    expect deliver(plant.client, anns.path, 1, 2, "2027-01-05").text_at("error") == "flock_paid"

    _ = reopen_flock(meg, anns.path)
    expect deliver(plant.client, anns.path, 1, 2, "2027-01-05").text_at("error") == "flock_finished"
    expect deliver(meg, anns.path, 1, 2, "2027-01-05").status() == 201
  })
}

test "a flock is finished by its last load, and only while that stands" {
  with_server(() => {
    December { people, anns, .. } = december.set_up(:nobody)
    Company { ann, plant, .. } = people
    _ = deliver(plant.client, anns.path, 9_400, 20_000, "2026-12-16")
    expect log_feed(ann.client, anns.path, 500, "2026-12-18").status() == 201
    last = deliver(plant.client, anns.path, 10_000, 30_000, "2026-12-22")
    shown = ann.client.get(anns.path)
    expect shown.text_at("status") == "ready" and shown.text_at("week") == "2026-12-21"

    expect log_feed(ann.client, anns.path, 500, "2026-12-22").status() == 201
    expect log_feed(ann.client, anns.path, 500, "2026-12-23").text_at("error") == "flock_finished"
    _ = void_entry(plant.client, last)
    expect log_feed(ann.client, anns.path, 500, "2026-12-23").status() == 201

    // A voided load doesn't count as the last, and nor does another flock's.
    _ = deliver(plant.client, anns.path, 10_000, 30_000, "2026-12-17")
    _ = people.raise(ann, 17_000)
    expect log_feed(ann.client, anns.path, 500, "2026-12-18").text_at("error") == "flock_finished"
  })
}

test "a flock isn't finished with too many birds counted, or with none delivered" {
  with_server(() => {
    December { people, anns, bos, .. } = december.set_up(:ann_alone)
    Company { ann, bo, plant, .. } = people
    expect deliver(plant.client, anns.path, 1, 2, "2026-12-16").status() == 201
    expect log_feed(ann.client, anns.path, 1, "2027-01-05").status() == 201

    _ = log_birds(bo.client, bos.path, "deaths", 19_400, december.week)
    expect log_feed(bo.client, bos.path, 1, "2027-01-05").status() == 201
    expect deliver(plant.client, bos.path, 1, 2, "2027-01-05").status() == 201
  })
}

test "other refusals come before a finished flock's" {
  with_server(() => {
    December { people, anns, .. } = december.set_up(:ann_alone)
    Company { ann, bo, plant, .. } = people
    for (refused, code) in [
      (deliver(plant.client, anns.path, 1, 8, "2027-01-05"), "bad_request"),
      (deliver(plant.client, anns.path, 1, 2, "2028-01-05"), "future_date"),
      (log_feed(ann.client, anns.path, 1, "2028-01-05"), "future_date"),
      (log_feed(bo.client, anns.path, 1, "2027-01-05"), "not_found"),
      (deliver(ann.client, anns.path, 1, 2, "2027-01-05"), "not_allowed"),
      (log_birds(ann.client, anns.path, "deaths", 1, "2027-01-05"), "needs_manager"),
    ] {
      expect refused.text_at("error") == code
    }
  })
}

test "late feed that's logged as the last load arrives is saved before it, or refused" {
  with_server(() => {
    December { people, anns, .. } = december.set_up(:nobody)
    statuses = simulate(only: [], () => tasks.map_index(3, i => {
      reply = if i == 0 {
        deliver(people.plant.client, anns.path, 19_400, 50_000, "2026-12-16")
      } else {
        log_feed(people.ann.client, anns.path, 8_000, "2027-01-05")
      }

      Int(reply.status())
    }))

    accepted = statuses[1..].count(status => status == 201)
    expect statuses[0] == 201 and statuses.count(status => status == 409) == 2 - accepted
    listed = people.meg.get("{anns.path}/entries")
    expect listed.int_at("items.size") == accepted + 4
    expect listed.text_at("items.{accepted + 3}.kind") == "delivery"
  })
}

test "a wrong load gets the first of its refusals, on a paid flock and on a reopened one" {
  with_server(() => {
    December { people, anns, .. } = december.settled(:all_three)
    Company { meg, plant, .. } = people

    expect refusal(deliver(plant.client, anns.path, 1, 2, "2099-01-05")) == "400 future_date"
    expect refusal(deliver(plant.client, anns.path, 1, 2, "2026-11-01")) == "409 flock_paid"
    expect refusal(deliver(plant.client, anns.path, 1, 8, "2026-12-16")) == "409 flock_paid"
    weightless = deliver(plant.client, anns.path, 1, 0, "2026-12-16")
    expect weightless.status() == 400
    expect weightless.text_at("message")
      == "kg: must be from 0.75 to 7 kg a bird, and at most 10000000 in all"

    _ = reopen_flock(meg, anns.path)
    expect refusal(deliver(plant.client, anns.path, 1, 8, "2026-11-01")) == "400 before_placement"
    heavy = deliver(plant.client, anns.path, 1, 8, "2026-12-16")
    expect heavy.status() == 400
    expect heavy.text_at("message") == "kg: must be from 0.75 to 7 kg a bird"
  })
}

test "an approved loss finishes a flock, as of its last load, until that loss is voided" {
  with_server(() => {
    December { people, anns, bos, cys } = december.set_up(:nobody)
    Company { meg, ann, plant, .. } = people
    _ = deliver(plant.client, anns.path, 19_300, 50_000, "2026-12-16")
    for flock in [bos, cys] { december.collect(people, flock) }
    loss = log_birds(meg, anns.path, "losses", 100, "2026-12-20")
    expect refusal(log_feed(ann.client, anns.path, 1_000, "2026-12-18")) == "409 flock_finished"

    _ = void_entry(meg, loss)
    expect log_feed(ann.client, anns.path, 1_000, "2026-12-18").status() == 201
    expect "/flocks/{close_week(meg, december.week).text_at("held.0")}" == anns.path
    expect [anns, bos, cys].map(it => people.paid(it.path)) == ["null", "10200.00", "10000.00"]
  })
}

test "a note has at most 500 characters, and a date is in 2000 or later" {
  with_server(() => {
    Company { meg, ann, .. } = company()
    flock = place(meg, ann, 100)
    for (size, status) in [(500, 201), (501, 400)] {
      feed = json.object().put("date", "2026-12-14").put("kg", 1).put("note", "é".repeat(size))
      expect ann.client.post("{flock}/feed", feed.finish()).status() == status
    }

    expect log_feed(ann.client, flock, 1, "2000-01-01").status() == 201
    expect log_feed(ann.client, flock, 1, "1999-12-31").status() == 400
  })
}
