import server/scenarios
import /src/december
import /src/ledger { Balance }
import /src/samples { with_base }
import /src/scenes {
  Company, balance_of, close_week, columns, correct_week, covered_by, last_payout, lend, run_pay,
  set_rates, with_server,
}

with scenarios

test "an overpayment is carried forward against later pay" {
  with_server(() => {
    people = december.settled(:ann_and_bo).people
    Company { meg, ann, bo, .. } = people
    first = run_pay(meg).text_at("id")
    first_payout = last_payout(meg, ann)
    _ = set_rates(meg, december.week, with_base(0.19))
    _ = correct_week(meg, december.week)
    expect columns(meg.get("/balances"), ["owed"]) == ["-500.00", "-500.00"]

    _ = lend(meg, ann, "4000")
    december.collect(people, december.grow(people, ann, 85_000, "south"), "2026-12-23")
    expect close_week(meg, "2026-12-21").json_at("total") == "9500.00"
    second = run_pay(meg).text_at("id")
    expect columns(meg.get("/payouts?run={second}"), ["name", "recovered", "amount"])
      == ["ann 2250.00 6750.00"]
    expect covered_by(meg, last_payout(meg, ann)) == ["adjustment -500.00", "settlement 9500.00"]
    expect balance_of(meg, ann)
      == Balance { earned: 19_500, paid_out: 17_250, recovered: 2_250, owed: 0, debt: 1_750 }
    expect balance_of(meg, bo).owed == -500

    expect covered_by(meg, first_payout) == ["settlement 10500.00"]
    expect columns(meg.get("/pay-runs"), ["id"]) == [second, first]
    expect columns(meg.get("/payouts"), ["run"]) == [second, first, first]
    page = meg.get("/payouts?run={first}&limit=1")
    rest = meg.get("/payouts?run={first}&from={page.text_at("next")}")
    expect columns(page, ["name"]) == ["bo"] and columns(rest, ["name"]) == ["ann"]
    expect meg.get("/payouts?run={first.first_bytes(20)}").int_at("items.size") == 0
  })
}

test "a grower can check their own payout, and sees nothing of another's" {
  with_server(() => {
    Company { meg, ann, bo, plant } = december.settled(:ann_and_bo).people
    _ = lend(meg, bo, "300")
    run = run_pay(meg)
    (anns, bos) = (last_payout(meg, ann), last_payout(meg, bo))
    for query in ["", "?grower={bo.id}", "?run={run.text_at("id")}"] {
      for list in ["/balances", "/payouts"] {
        expect columns(ann.client.get("{list}{query}"), ["grower"]) == [ann.id]
      }

      expect ann.client.get("/advances{query}").int_at("items.size") == 0
    }

    expect columns(ann.client.get("/payouts"), ["by", "at"])
      == ["{run.text_at("by")} {run.text_at("at")}"]
    expect covered_by(ann.client, anns) == ["settlement 10500.00"]
    for (client, query) in [
      (ann.client, "payout={bos}"),
      (ann.client, "payout={bos}&grower={bo.id}"),
      (ann.client, "payout=nonsense"),
      (meg, "payout={bos}&grower={ann.id}"),
      (meg, "payout={bos}&week=2026-12-21"),
    ] {
      expect client.get("/payments?{query}").body == `{"items":[],"next":null}`
    }

    for path in ["/payouts", "/payments?payout=nonsense"] {
      expect plant.client.get(path).status() == 403
    }
  })
}
