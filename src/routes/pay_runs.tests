import server/scenarios { kill, start }
import /src/december { December }
import /src/scenes {
  Company, add_account, close_week, refusal, balance_of, correct_week, columns, lend, next_payouts,
  next_version, reopen_flock, run_as_read, run_pay, with_server,
}

with scenarios

test "the next run shows what each grower who is owed anything would be sent" {
  with_server(() => {
    December { people, anns, .. } = december.settled(:ann_and_bo)
    Company { meg, ann, bo, plant } = people
    expect next_payouts(meg) == ["ann 0.00 10500.00", "bo 0.00 10000.00"]
    expect columns(meg.get("/pay-runs/next"), ["grower"], "payouts") == [ann.id, bo.id]
    expect meg.get("/pay-runs/next").json_at("total") == "20500.00"

    for (grower, amount) in [(ann, "4000"), (bo, "300")] { _ = lend(meg, grower, amount) }
    expect next_payouts(meg) == ["ann 2625.00 7875.00", "bo 300.00 9700.00"]
    expect meg.get("/pay-runs/next").json_at("total") == "17575.00"

    _ = reopen_flock(meg, anns.path)
    _ = meg.post("/accounts/{bo.id}/disable", "")
    expect next_payouts(meg) == ["bo 300.00 9700.00"]
    for other in [ann, plant] { expect other.client.get("/pay-runs/next").status() == 403 }
  })
}

test "a run needs the version that was read, and is made once" {
  with_server(() => {
    Company { meg, ann, plant, .. } = december.settled(:ann_and_bo).people
    version = next_version(meg)
    for body in ["", "\{}", `{"version":null}`] {
      expect meg.post("/pay-runs", body).status() == 400
    }

    for text in ["nonsense", ""] {
      refused = run_as_read(meg, text)
      expect refused.status() == 409 and refused.text_at("error") == "run_changed"
    }

    for other in [ann.client, plant.client] {
      expect run_as_read(other, version).status() == 403 and other.get("/pay-runs").status() == 403
    }

    keyed = meg.with_header("idempotency-key", "key-1")
    made = run_as_read(keyed, version)
    expect made.status() == 201 and made.int_at("payouts") == 2
    expect made.json_at("total") == "20500.00"
    expect run_as_read(keyed, version).body == made.body
    expect run_as_read(meg, version).text_at("error") == "run_changed"
    expect columns(meg.get("/balances"), ["owed"]) == ["0.00", "0.00"]

    expect next_payouts(meg).is_empty() and meg.get("/pay-runs/next").json_at("total") == "0.00"
    empty = run_pay(meg)
    expect empty.status() == 409 and empty.text_at("error") == "nothing_owed"
    expect meg.get("/pay-runs").json_at("items") == "[{made.body}]"
  })
}

test "a version is spoiled by an advance that changes a payout, but not by a restart" {
  with_server(() => {
    Company { meg, ann, bo, .. } = december.settled(:ann_and_bo).people
    stale = next_version(meg)
    for (grower, amount) in [(ann, "4000"), (bo, "300")] { _ = lend(meg, grower, amount) }
    expect run_as_read(meg, stale).text_at("error") == "run_changed"
    expect meg.get("/payouts").int_at("items.size") == 0

    version = next_version(meg)
    kill()
    start([])
    expect run_as_read(meg, version).json_at("total") == "17575.00"
    expect columns(meg.get("/balances"), ["recovered", "paid_out", "debt"])
      == ["2625.00 7875.00 1375.00", "300.00 9700.00 0.00"]
  })
}

test "a version outlasts changes that leave its payouts the same" {
  with_server(() => {
    December { people, anns, .. } = december.settled(:ann_and_bo)
    Company { meg, ann, .. } = people
    _ = lend(meg, ann, "4000")
    version = next_version(meg)
    _ = lend(meg, ann, "1")
    _ = reopen_flock(meg, anns.path)
    expect run_as_read(meg, version).text_at("error") == "run_changed"

    _ = correct_week(meg, december.week)
    expect run_as_read(meg, version).status() == 201 and balance_of(meg, ann).owed == 0
  })
}

test "whatever fails during a run, it saves all its payouts or none, and a retry pays once" {
  set_time_limit(5m)
  with_server(() => {
    meg = december.settled(:ann_and_bo).people.meg
    version = next_version(meg)
    keyed = meg.with_header("idempotency-key", "key-1")
    reply = simulate(() => run_as_read(keyed, version))
    saved = ["/pay-runs", "/payouts"].map(path => meg.get(path).int_at("items.size"))
    expect saved == [1, 2] or (saved == [0, 0] and reply.end is not :status(201))

    expect run_as_read(keyed, version).status() == 201
    expect columns(meg.get("/payouts"), ["name", "amount"]) == ["bo 10000.00", "ann 10500.00"]
  })
}

test "a run leaves out a late flock until its week is corrected, which spoils the run's version" {
  with_server(() => {
    people = december.settled(:all_three).people
    meg = people.meg
    _ = december.add_dee(people, 79_000)
    expect next_payouts(meg) == ["ann 0.00 10600.00", "bo 0.00 10000.00", "cy 0.00 10000.00"]
    expect meg.get("/weeks").json_at("items.0.needs_correction") == "true"

    stale = next_version(meg)
    _ = correct_week(meg, december.week)
    expect refusal(run_as_read(meg, stale)) == "409 run_changed"
    expect next_payouts(meg)
      == ["ann 0.00 10200.00", "bo 0.00 10000.00", "cy 0.00 10000.00", "dee 0.00 11000.00"]
  })
}
