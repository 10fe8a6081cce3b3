import server/scenarios
import /src/scenes { Company, company, log_birds, place, set_rates, with_server }

with scenarios

test "a week's report shows what each of its flocks would earn" {
  with_server(() => {
    people = company()
    Company { meg, ann, bo, plant } = people
    _ = set_rates(meg, "2027-01-04")
    _ = people.raise(ann, 17_000)
    _ = people.raise(bo, 18_000, "2027-02-28")
    _ = log_birds(bo.client, people.raise(bo, 30_000), "deaths", 1)

    // These three weren't processed in that week.
    _ = people.raise(bo, 30_000, "2027-02-21")
    _ = people.raise(bo, 30_000, "2027-03-01")
    _ = place(meg, ann, 100)

    report = meg.get("/weeks/2027-02-22")
    expect report.int_at("flocks.size") == 3
    expect report.json_at("flocks.0.statement.average") == "1.800"
    expect report.json_at("flocks.0.statement.base") == "2000.00"
    expect report.json_at("flocks.0.statement.bonus") == "100.00"
    expect report.json_at("flocks.1.statement.average") == "1.700"
    expect report.json_at("flocks.1.statement.bonus") == "0.00"
    expect report.json_at("flocks.2.statement") == "null"
    expect report.int_at("flocks.2.birds_unaccounted") == -1

    for other in [ann, plant] { expect other.client.get("/weeks/2027-02-22").status() == 403 }
  })
}

test "a week takes the latest rates that aren't from a later week" {
  with_server(() => {
    people = company()
    _ = people.raise(people.ann, 17_000)
    _ = set_rates(people.meg, "2027-03-01")
    expect people.meg.get("/weeks/2027-02-22").text_at("error") == "no_rates"

    for (week, per_kg, base) in [
      ("2027-02-08", 1, 10_000),
      ("2027-01-04", 2, 10_000),
      ("2027-02-22", 3, 30_000),
    ] {
      rates = json.object()
        .put("base_per_kg", per_kg)
        .put("bonus_per_kg_saved", 0)
        .put("max_bonus_per_kg", 0)
      _ = people.meg.put("/rates/{week}", rates.finish())
      expect people.meg.get("/weeks/2027-02-22").json_at("flocks.0.statement.base") == "{base}.00"
    }
  })
}
