import tasks
import server/scenarios { kill, start }
import /src/december { December }
import /src/scenes {
  Company, close_week, company, deliver, log_birds, set_rates, try_place, void_entry,
  void_placement, with_server,
}

with scenarios

test "only a manager places a flock, and only with a grower" {
  with_server(() => {
    Company { meg, ann, plant, .. } = company()
    placed = try_place(meg, ann, 20_000)
    expect placed.status() == 201
    expect placed.int_at("totals.chicks_placed") == 20_000
    expect placed.int_at("birds_unaccounted") == 20_000
    expect placed.json_at("conversion") == "null"

    expect try_place(ann.client, ann, 100).status() == 403
    expect try_place(plant.client, ann, 100).status() == 403
    expect try_place(meg, plant, 100).text_at("error") == "no_such_grower"
    expect try_place(meg, ann, 0).status() == 400
    expect try_place(meg, ann, 100, "2027-03-02").text_at("error") == "future_date"
    expect try_place(meg, ann, 100, "0027-01-11").status() == 400
    expect meg.get("/flocks").int_at("items.size") == 1
  })
}

test "a grower sees only their own flocks, and a manager sees them all" {
  with_server(() => {
    Company { meg, ann, bo, plant } = company()
    path = scenes.place(meg, ann, 100)
    _ = scenes.place(meg, bo, 200)

    expect ann.client.get(path).status() == 200 and meg.get(path).status() == 200
    expect bo.client.get(path).status() == 404 and plant.client.get(path).status() == 404
    for query in ["", "?grower={ann.id}"] {
      listed = bo.client.get("/flocks{query}")
      expect listed.int_at("items.size") == 1 and listed.text_at("items.0.grower") == bo.id
    }

    expect plant.client.get("/flocks").status() == 403
    expect meg.get("/flocks?grower={ann.id}").int_at("items.size") == 1
    newest = meg.get("/flocks?limit=1")
    expect newest.text_at("items.0.grower") == bo.id
    expect meg.get("/flocks?from={newest.text_at("next")}").text_at("items.0.grower") == ann.id
  })
}

test "flocks can be listed by how far they've got" {
  with_server(() => {
    people = company()
    Company { meg, ann, plant, .. } = people
    _ = set_rates(meg, "2027-01-04")
    (undelivered, unreconciled) = (scenes.place(meg, ann, 100), scenes.place(meg, ann, 100))
    _ = deliver(plant.client, unreconciled, 99, 200)
    paid = people.raise(ann, 17_000)
    _ = close_week(meg)
    ready = people.raise(ann, 17_000)

    for (status, path) in [
      ("undelivered", undelivered),
      ("unreconciled", unreconciled),
      ("ready", ready),
      ("paid", paid),
    ] {
      listed = ann.client.get("/flocks?status={status}")
      expect listed.int_at("items.size") == 1 and "/flocks/{listed.text_at("items.0.id")}" == path
    }
  })
}

test "a plant finds the unpaid flocks by their labels, and learns nothing more" {
  with_server(() => {
    people = company()
    Company { meg, ann, bo, plant } = people
    _ = set_rates(meg, "2027-01-04")
    _ = people.raise(ann, 17_000)
    _ = close_week(meg)
    id = try_place(meg, bo, 100, house: "bo north").text_at("id")

    listed = plant.client.get("/open-flocks")
    label = json.object().put("id", id).put("grower_name", "bo").put("house", "bo north")
    expect listed.int_at("items.size") == 1
    expect listed.json_at("items.0") == label.put("placed_on", "2027-01-11").finish()
    expect ann.client.get("/open-flocks").status() == 403
  })
}

test "a flock whose birds all died earns nothing, and plants aren't offered it" {
  with_server(() => {
    Company { meg, ann, plant, .. } = company()
    _ = set_rates(meg, "2027-01-04")
    flock = scenes.place(meg, ann, 100)
    _ = log_birds(ann.client, flock, "deaths", 100)

    expect close_week(meg).int_at("payments") == 0
    expect meg.get(flock).text_at("status") == "empty"
    expect plant.client.get("/open-flocks").int_at("items.size") == 0
  })
}

test "a flock whose placement was voided isn't offered to plants, whatever was logged for it" {
  with_server(() => {
    Company { meg, ann, plant, .. } = company()
    mistake = scenes.place(meg, ann, 100)
    _ = log_birds(ann.client, mistake, "deaths", 7)
    load = deliver(plant.client, mistake, 40, 100)
    placement = meg.get("{mistake}/entries").text_at("items.0.id")
    expect meg.post("/entries/{placement}/void", `{"reason":"the wrong date"}`).status() == 200
    again = try_place(meg, ann, 100, "2027-01-12").text_at("id")

    listed = plant.client.get("/open-flocks")
    expect listed.int_at("items.size") == 1 and listed.text_at("items.0.id") == again

    // The manager still has a load to put right.
    expect meg.get(mistake).text_at("status") == "unreconciled"
    _ = void_entry(plant.client, load)
    expect meg.get(mistake).text_at("status") == "empty"
    expect plant.client.get("/open-flocks").body == listed.body

    // A manager may also void a placement just to enter the right count.
    _ = log_birds(meg, mistake, "placements", 90)
    expect meg.get(mistake).text_at("status") == "undelivered"
    expect plant.client.get("/open-flocks").int_at("items.size") == 2
  })
}

test "a flock can't be placed twice, even once it's paid" {
  with_server(() => {
    December { people, anns, .. } = december.set_up(:nobody)
    Company { meg, ann, .. } = people
    if each(false, true) {
      december.collect(people, anns)
      expect close_week(meg, december.week).int_at("payments") == 1
      kill()
      start([])
    }

    for house in ["north", " North ", "\tNORTH\u{a0}"] {
      refused = try_place(meg, ann, 20_000, "2026-11-02", house)
      expect refused.status() == 409 and refused.text_at("error") == "already_placed"
    }

    expect meg.get("/flocks").int_at("items.size") == 3
    expect try_place(meg, ann, 20_000, "2026-11-03", "north").status() == 201
    for house in ["south", "nor th", " East ", "Öst", "öst"] {
      expect try_place(meg, ann, 20_000, "2026-11-02", house).text_at("house") == house
    }

    expect try_place(meg, ann, 20_000, "2026-11-02", "east").text_at("error") == "already_placed"
  })
}

test "a house can't be blank" {
  with_server(() => {
    Company { meg, ann, .. } = company()
    for house in ["   ", "\t", "\u{a0}", ""] {
      refused = try_place(meg, ann, 100, house: house)
      expect refused.status() == 400 and refused.text_at("field") == "house"
    }
  })
}

test "a retry of a placement gets its first reply" {
  with_server(() => {
    Company { meg, ann, .. } = company()
    keyed = meg.with_header("idempotency-key", "first")
    placed = try_place(keyed, ann, 100)
    again = try_place(keyed, ann, 100)
    expect again.status() == 201 and again.body == placed.body
    expect try_place(meg.with_header("idempotency-key", "second"), ann, 100).status() == 409
  })
}

test "of twelve requests at once to place a flock, just one does" {
  with_server(() => {
    Company { meg, ann, .. } = december.set_up(:nobody).people
    statuses = tasks.map_index(12, _ => try_place(meg, ann, 100, "2026-11-02", "east").status())
    expect statuses.count(it => it == 201) == 1 and statuses.count(it => it == 409) == 11
  })
}

test "a flock whose placement is voided can be placed again, and then gets no more chicks" {
  with_server(() => {
    December { people, anns, .. } = december.set_up(:nobody)
    Company { meg, ann, .. } = people
    _ = void_placement(meg, anns.path)
    second = "/flocks/{try_place(meg, ann, 20_000, "2026-11-02", "north").text_at("id")}"

    refused = log_birds(meg, anns.path, "placements", 100)
    expect refused.status() == 409 and refused.text_at("error") == "already_placed"
    expect log_birds(meg, anns.path, "placements", 100, "2026-11-01").status() == 400
    expect meg.get(anns.path).int_at("totals.chicks_placed") == 0
    expect log_birds(meg, second, "placements", 100).status() == 201
  })
}

test "if two managers give chicks to twins at once, just one of them gets any" {
  with_server(() => {
    Company { meg, ann, .. } = company()
    twins = List.filled_by(2, _ => {
      flock = "/flocks/{try_place(meg, ann, 100).text_at("id")}"
      _ = void_placement(meg, flock)
      flock
    })

    managers = [meg, scenes.add_account(meg, "max", "manager").client]
    statuses = simulate(only: [], () => tasks.map_index(3, i => {
      reply = if i < 2 {
        log_birds(managers[i], twins[i], "placements", 100)
      } else {
        try_place(meg, ann, 100)
      }

      Int(reply.status())
    }))

    expect statuses.sorted() == [201, 409, 409]
    expect meg.get("/flocks?status=undelivered").int_at("items.size") == 1
  })
}

test "a house has at most 80 characters" {
  with_server(() => {
    Company { meg, ann, .. } = company()
    expect try_place(meg, ann, 100, house: "é".repeat(80)).status() == 201
    expect try_place(meg, ann, 100, house: "é".repeat(81)).status() == 400
  })
}
