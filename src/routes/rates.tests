import server/scenarios { anonymous }
import /src/scenes { Company, company, logged_in, set_rates, with_server }

with scenarios

test "a manager sets rates from a Monday on" {
  with_server(() => {
    meg = logged_in("meg")
    expect set_rates(meg, "2027-02-22").json_at("rates.base_per_kg") == "0.2000"
    expect set_rates(meg, "2027-02-23").status() == 404
    expect set_rates(anonymous(), "2027-02-22").status() == 401

    negative = `{"base_per_kg":-1,"bonus_per_kg_saved":0,"max_bonus_per_kg":0}`
    expect meg.put("/rates/2027-02-22", negative).status() == 400
  })
}

test "growers see the rates, and plants don't" {
  with_server(() => {
    Company { meg, ann, plant, .. } = company()
    for week in ["2027-02-22", "2027-01-04"] { _ = set_rates(meg, week) }
    listed = ann.client.get("/rates")
    expect listed.int_at("items.size") == 2 and listed.text_at("items.0.from_week") == "2027-02-22"
    expect plant.client.get("/rates").status() == 403
  })
}
