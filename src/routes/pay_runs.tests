import server/scenarios
import /src/december
import /src/scenes { Company, columns, lend, next_payouts, reopen_flock, with_server }

with scenarios

test "the next run shows what each grower who is owed anything would be sent" {
  with_server(() => {
    (Company { meg, ann, bo, plant }, anns, _) = december.settled()
    expect next_payouts(meg) == ["ann 0.00 10500.00", "bo 0.00 10000.00"]
    expect columns(meg.get("/pay-runs/next"), ["grower"], "payouts") == [ann.id, bo.id]
    expect meg.get("/pay-runs/next").json_at("total") == "20500.00"

    for (grower, amount) in [(ann, "4000"), (bo, "300")] { _ = lend(meg, grower, amount) }
    expect next_payouts(meg) == ["ann 2625.00 7875.00", "bo 300.00 9700.00"]
    expect meg.get("/pay-runs/next").json_at("total") == "17575.00"

    _ = reopen_flock(meg, anns.path)
    _ = meg.post("/accounts/{bo.id}/disable", "")
    expect next_payouts(meg) == ["bo 300.00 9700.00"]
    for other in [ann, plant] { expect other.client.get("/pay-runs/next").status() == 403 }
  })
}
