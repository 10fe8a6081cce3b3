import server/scenarios
import /src/scenes {
  Company, close_week, company, deliver, log_birds, set_rates, try_place, void_entry, with_server,
}

with scenarios

test "only a manager places a flock, and only with a grower" {
  with_server(() => {
    Company { meg, ann, plant, .. } = company()
    placed = try_place(meg, ann, 20_000)
    expect placed.status() == 201
    expect placed.int_at("totals.chicks_placed") == 20_000
    expect placed.int_at("birds_unaccounted") == 20_000
    expect placed.json_at("conversion") == "null"

    expect try_place(ann.client, ann, 100).status() == 403
    expect try_place(plant.client, ann, 100).status() == 403
    expect try_place(meg, plant, 100).text_at("error") == "no_such_grower"
    expect try_place(meg, ann, 0).status() == 400
    expect try_place(meg, ann, 100, "2027-03-02").text_at("error") == "future_date"
    expect try_place(meg, ann, 100, "0027-01-11").status() == 400
    expect meg.get("/flocks").int_at("items.size") == 1
  })
}

test "a grower sees only their own flocks, and a manager sees them all" {
  with_server(() => {
    Company { meg, ann, bo, plant } = company()
    path = scenes.place(meg, ann, 100)
    _ = scenes.place(meg, bo, 200)

    expect ann.client.get(path).status() == 200 and meg.get(path).status() == 200
    expect bo.client.get(path).status() == 404 and plant.client.get(path).status() == 404
    for query in ["", "?grower={ann.id}"] {
      listed = bo.client.get("/flocks{query}")
      expect listed.int_at("items.size") == 1 and listed.text_at("items.0.grower") == bo.id
    }

    expect plant.client.get("/flocks").status() == 403
    expect meg.get("/flocks?grower={ann.id}").int_at("items.size") == 1
    newest = meg.get("/flocks?limit=1")
    expect newest.text_at("items.0.grower") == bo.id
    expect meg.get("/flocks?from={newest.text_at("next")}").text_at("items.0.grower") == ann.id
  })
}

test "flocks can be listed by how far they've got" {
  with_server(() => {
    people = company()
    Company { meg, ann, plant, .. } = people
    _ = set_rates(meg, "2027-01-04")
    (undelivered, unreconciled) = (scenes.place(meg, ann, 100), scenes.place(meg, ann, 100))
    _ = deliver(plant.client, unreconciled, 99, 200)
    paid = people.raise(ann, 17_000)
    _ = close_week(meg)
    ready = people.raise(ann, 17_000)

    for (status, path) in [
      ("undelivered", undelivered),
      ("unreconciled", unreconciled),
      ("ready", ready),
      ("paid", paid),
    ] {
      listed = ann.client.get("/flocks?status={status}")
      expect listed.int_at("items.size") == 1 and "/flocks/{listed.text_at("items.0.id")}" == path
    }
  })
}

test "a plant finds the unpaid flocks by their labels, and learns nothing more" {
  with_server(() => {
    people = company()
    Company { meg, ann, bo, plant } = people
    _ = set_rates(meg, "2027-01-04")
    _ = people.raise(ann, 17_000)
    _ = close_week(meg)
    id = try_place(meg, bo, 100, house: "bo north").text_at("id")

    listed = plant.client.get("/open-flocks")
    label = json.object().put("id", id).put("grower_name", "bo").put("house", "bo north")
    expect listed.int_at("items.size") == 1
    expect listed.json_at("items.0") == label.put("placed_on", "2027-01-11").finish()
    expect ann.client.get("/open-flocks").status() == 403
  })
}

test "a flock whose birds all died earns nothing, and plants aren't offered it" {
  with_server(() => {
    Company { meg, ann, plant, .. } = company()
    _ = set_rates(meg, "2027-01-04")
    flock = scenes.place(meg, ann, 100)
    _ = log_birds(ann.client, flock, "deaths", 100)

    expect close_week(meg).int_at("payments") == 0
    expect meg.get(flock).text_at("status") == "empty"
    expect plant.client.get("/open-flocks").int_at("items.size") == 0
  })
}

test "a flock whose placement was voided isn't offered to plants, whatever was logged for it" {
  with_server(() => {
    Company { meg, ann, plant, .. } = company()
    mistake = scenes.place(meg, ann, 100)
    _ = log_birds(ann.client, mistake, "deaths", 7)
    load = deliver(plant.client, mistake, 40, 100)
    placement = meg.get("{mistake}/entries").text_at("items.0.id")
    expect meg.post("/entries/{placement}/void", `{"reason":"the wrong date"}`).status() == 200
    again = try_place(meg, ann, 100, "2027-01-12").text_at("id")

    listed = plant.client.get("/open-flocks")
    expect listed.int_at("items.size") == 1 and listed.text_at("items.0.id") == again

    // The manager still has a load to put right.
    expect meg.get(mistake).text_at("status") == "unreconciled"
    _ = void_entry(plant.client, load)
    expect meg.get(mistake).text_at("status") == "empty"
    expect plant.client.get("/open-flocks").body == listed.body

    // A manager may also void a placement just to enter the right count.
    _ = log_birds(meg, mistake, "placements", 90)
    expect meg.get(mistake).text_at("status") == "undelivered"
    expect plant.client.get("/open-flocks").int_at("items.size") == 2
  })
}
