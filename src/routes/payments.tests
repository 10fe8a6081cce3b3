import server/scenarios
import /src/scenes { Company, add_account, close_week, company, set_rates, with_server }

with scenarios

test "a grower sees their own payments, and how each was worked out" {
  with_server(() => {
    people = company()
    Company { meg, ann, bo, plant } = people
    _ = set_rates(meg, "2027-01-04")
    _ = people.raise(ann, 17_000)
    _ = people.raise(bo, 18_000)
    _ = people.raise(add_account(meg, "cy", "grower"), 20_000)
    _ = close_week(meg)

    listed = ann.client.get("/payments?grower={bo.id}")
    expect listed.int_at("items.size") == 1 and listed.text_at("items.0.grower") == ann.id
    expect listed.json_at("items.0.amount") == "2200.00"
    expect listed.json_at("items.0.statement.conversion") == "1.700"
    expect listed.json_at("items.0.statement.average") == "1.900"
    expect listed.json_at("items.0.statement.bonus") == "200.00"
    expect plant.client.get("/payments").status() == 403
  })
}

test "a grower isn't shown an average that is just one other grower's conversion" {
  with_server(() => {
    people = company()
    Company { meg, ann, bo, .. } = people
    _ = set_rates(meg, "2027-01-04")
    _ = people.raise(ann, 17_000)
    for feed in [18_000, 20_000] { _ = people.raise(bo, feed) }
    _ = close_week(meg)

    expect ann.client.get("/payments").json_at("items.0.statement.average") == "null"
    expect meg.get("/payments?grower={ann.id}").json_at("items.0.statement.average") == "1.900"
  })
}

test "payments can be listed by week or by flock" {
  with_server(() => {
    people = company()
    Company { meg, ann, bo, .. } = people
    _ = set_rates(meg, "2027-01-04")
    earlier = people.raise(ann, 17_000, "2027-02-15").trim_prefix("/flocks/")
    for grower in [ann, bo] { _ = people.raise(grower, 18_000) }
    for week in ["2027-02-15", "2027-02-22"] { _ = close_week(meg, week) }

    expect meg.get("/payments").int_at("items.size") == 3
    expect meg.get("/payments?week=2027-02-22").int_at("items.size") == 2
    expect meg.get("/payments?flock={earlier}&limit=1").text_at("items.0.week") == "2027-02-15"
    expect bo.client.get("/payments?flock={earlier}").int_at("items.size") == 0
  })
}
