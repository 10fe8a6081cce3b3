import server/scenarios { kill, start }
import /src/december { December }
import /src/ledger { Balance }
import /src/samples { with_base }
import /src/scenes {
  Company, add_account, balance_of, close_week, columns, company, correct_week, lend, reopen_flock,
  set_rates, with_server,
}

with scenarios

const nothing = Balance { earned: 0, paid_out: 0, recovered: 0, owed: 0, debt: 0 }

test "a balance counts settlements, adjustments, reversals and advances" {
  with_server(() => {
    December { people, bos, .. } = december.settled(:ann_and_bo)
    Company { meg, ann, bo, .. } = people
    expect meg.get("/balances").json_at("items.0").replace(ann.id, "ID")
      == `{"grower":"ID","name":"ann","earned":10500.00,"paid_out":0.00,"recovered":0.00,"owed":10500.00,"debt":0.00}`

    _ = set_rates(meg, december.week, with_base(0.19))
    _ = correct_week(meg, december.week)
    _ = reopen_flock(meg, bos.path)
    for amount in ["40", "0.05"] { _ = lend(meg, ann, amount) }
    kill()
    start([])
    expect balance_of(meg, ann) == Balance { ..nothing, earned: 10_000, owed: 10_000, debt: 40.05 }
    expect balance_of(meg, bo) == nothing
  })
}

test "a grower is listed once they've had a payment, even of nothing" {
  with_server(() => {
    Company { meg, ann, .. } = december.set_up(:ann_and_bo).people
    for client in [meg, ann.client] {
      expect client.get("/balances").body == `{"items":[],"next":null}`
    }

    _ = set_rates(meg, december.week, with_base(0))
    _ = close_week(meg, december.week)
    expect columns(meg.get("/balances"), ["name", "earned"]) == ["ann 500.00", "bo 0.00"]
  })
}

test "balances are paged in the order of the accounts, past those that have none" {
  with_server(() => {
    Company { meg, bo, .. } = company()
    later = ["zoe", "idle", "al", "last"].map(name => add_account(meg, name, "grower"))
    for grower in [later[2], bo, later[0]] { _ = lend(meg, grower, "1") }

    first = meg.get("/balances?limit=2")
    expect columns(first, ["name"]) == ["bo", "zoe"]
    second = meg.get("/balances?limit=1&from={first.text_at("next")}")
    expect columns(second, ["name"]) == ["al"] and second.json_at("next") == "null"
  })
}

test "a grower lists just their own balance, and a plant none" {
  with_server(() => {
    Company { meg, ann, bo, plant } = december.settled(:ann_and_bo).people
    expect columns(meg.get("/balances?grower={bo.id}"), ["name"]) == ["bo"]
    for id in [plant.id, "nobody"] {
      expect meg.get("/balances?grower={id}").int_at("items.size") == 0
    }

    expect columns(ann.client.get("/balances?grower={bo.id}"), ["name"]) == ["ann"]
    expect plant.client.get("/balances").status() == 403
  })
}
