// Tests of the whole server.
import server/scenarios { anonymous }
import ./scenes { log_in, manager_settings, set_rates }

with scenarios

fn with_server(scene: fn()) { scenarios.run(main, settings: manager_settings, scene) }

test "a manager sets rates from a Monday on" {
  with_server(() => {
    meg = log_in("meg")
    expect set_rates(meg, "2027-02-22").json_at("rates.base_per_kg") == "0.2000"
    expect set_rates(meg, "2027-02-23").status() == 404
    expect set_rates(anonymous(), "2027-02-22").status() == 401

    negative = `{"base_per_kg":-1,"bonus_per_kg_saved":0,"max_bonus_per_kg":0}`
    expect meg.put("/rates/2027-02-22", negative).status() == 400
  })
}
