// Voiding advances and payouts.
import tasks
import server/scenarios { kill, start }
import ./december { December }
import ./ledger { Balance }
import ./scenes {
  Company, balance_of, columns, correct_week, covered_by, last_payout, next_payouts, next_version,
  refusal, reopen_flock, run_as_read, run_pay, void_entry, with_server,
}

with scenarios

test "an advance can be voided once, unless that would leave a negative debt" {
  with_server(() => {
    Company { meg, ann, bo, .. } = december.settled(:ann_and_bo).people
    recovered = [scenes.lend(meg, ann, "4000"), scenes.lend(meg, bo, "300")]
    _ = run_pay(meg)
    for made in recovered {
      refused = scenes.void_advance(meg, made)
      expect refused.status() == 409 and refused.text_at("error") == "advance_recovered"
    }

    further = scenes.lend(meg, bo, "50")
    voided = scenes.void_advance(meg, further)
    expect voided.status() == 200 and voided.text_at("voided.reason") == "a slip"
    expect bo.client.get("/advances").json_at("items.0") == voided.body
    expect balance_of(meg, bo).debt == 0

    again = scenes.void_advance(meg, further)
    expect again.status() == 409 and again.text_at("error") == "already_voided"
  })
}

test "a flock that was paid out can be reopened, and an older payout voided" {
  with_server(() => {
    December { people, anns, .. } = december.settled(:ann_and_bo)
    Company { meg, ann, .. } = people
    _ = run_pay(meg)
    first = last_payout(meg, ann)
    _ = scenes.lend(meg, ann, "100")
    _ = reopen_flock(meg, anns.path)
    expect balance_of(meg, ann).owed == -10_500

    _ = void_entry(meg, anns.feed)
    _ = meg.post("{anns.path}/feed", `{"date":"2026-12-14","kg":84999.3}`)
    _ = correct_week(meg, december.week)
    expect next_payouts(meg) == ["ann 0.01 0.06"] and run_pay(meg).json_at("total") == "0.06"
    expect covered_by(meg, last_payout(meg, ann)) == ["reversal -10500.00", "settlement 10500.07"]
    expect balance_of(meg, ann).debt == 99.99

    _ = scenes.void_payout(meg, first)
    expect balance_of(meg, ann).owed == 10_500 and next_payouts(meg) == ["ann 99.99 10400.01"]
    _ = run_pay(meg)
    expect covered_by(meg, last_payout(meg, ann)) == ["settlement 10500.00"]
  })
}

test "a voided payout stays listed, and its payments are owed again" {
  with_server(() => {
    Company { meg, ann, .. } = december.settled(:ann_and_bo).people
    loan = scenes.lend(meg, ann, "4000")
    _ = run_pay(meg)
    first = last_payout(meg, ann)
    voided = scenes.void_payout(meg, first)
    expect voided.status() == 200 and voided.text_at("voided.reason") == "it bounced"
    expect scenes.void_payout(meg, first).text_at("error") == "already_voided"
    expect balance_of(meg, ann)
      == Balance { earned: 10_500, paid_out: 0, recovered: 0, owed: 10_500, debt: 4_000 }
    expect columns(meg.get("/pay-runs"), ["payouts", "total"]) == ["2 17875.00"]

    _ = scenes.void_advance(meg, loan)
    _ = meg.post("/accounts/{ann.id}/disable", "")
    _ = run_pay(meg)
    listed = meg.get("/payouts?grower={ann.id}")
    expect columns(listed, ["recovered", "amount"]) == ["0.00 10500.00", "2625.00 7875.00"]
    expect not listed.json_at("items.0").contains("voided")
      and listed.json_at("items.1") == voided.body
    for id in columns(listed, ["id"]) { expect covered_by(meg, id) == ["settlement 10500.00"] }
  })
}

test "a used version stays used when its payouts are voided, and ten posts at once make one run" {
  with_server(() => {
    Company { meg, ann, bo, .. } = december.settled(:ann_and_bo).people
    (shown, used) = (next_payouts(meg), next_version(meg))
    _ = run_as_read(meg, used)
    for grower in [ann, bo] { _ = scenes.void_payout(meg, last_payout(meg, grower)) }
    expect next_payouts(meg) == shown and run_as_read(meg, used).text_at("error") == "run_changed"

    version = next_version(meg)
    replies = simulate(only: [], () => tasks.map_index(10, _ => run_as_read(meg, version)))
    expect replies.count(it => it.status() == 201) == 1
    expect replies.count(it => it.status() == 409 and it.text_at("error") == "run_changed") == 9
    for _ in 0..2 {
      expect ["/pay-runs", "/payouts"].map(path => meg.get(path).int_at("items.size")) == [2, 4]
      kill()
      start([])
    }
  })
}

test "if an advance is voided during a run that would recover it, just one of them is saved" {
  with_server(() => {
    // A short scene leaves time to try more orders.
    people = scenes.company()
    Company { meg, ann, bo, .. } = people
    _ = scenes.set_rates(meg, "2027-01-04")
    for grower in [ann, bo] { _ = people.raise(grower, 18_000) }
    expect scenes.close_week(meg).json_at("total") == "4000.00"
    loan = scenes.lend(meg, bo, "300")
    version = next_version(meg)
    statuses = simulate(only: [], () => tasks.map_index(2, i => {
      reply = if i == 0 { scenes.void_advance(meg, loan) } else { run_as_read(meg, version) }
      Int(reply.status())
    }))

    expect statuses == [200, 409] or statuses == [409, 201]
    expect balance_of(meg, bo).debt == 0
  })
}

test "only a manager voids an advance or a payout" {
  with_server(() => {
    Company { meg, ann, plant, .. } = december.settled(:ann_and_bo).people
    _ = run_pay(meg)
    loan = scenes.lend(meg, ann, "1")
    for other in [ann, plant] {
      expect scenes.void_advance(other.client, loan).status() == 403
      expect scenes.void_payout(other.client, last_payout(meg, ann)).status() == 403
    }

    for list in ["/advances", "/payouts"] {
      expect meg.post("{list}/nonsense/void", `{"reason":"a slip"}`).status() == 404
      id = meg.get(list).text_at("items.0.id")
      expect meg.post("{list}/{id}/void", `{"reason":" "}`).status() == 400
    }
  })
}

test "voiding something for a second time says so" {
  with_server(() => {
    Company { meg, ann, .. } = december.settled(:ann_and_bo).people
    _ = run_pay(meg)
    payout = last_payout(meg, ann)
    loan = scenes.lend(meg, ann, "1")
    feed = scenes.log_feed(meg, scenes.place(meg, ann, 100), 1)
    expect void_entry(meg, feed).status() == 200
    expect scenes.void_advance(meg, loan).status() == 200
    expect scenes.void_payout(meg, payout).status() == 200

    for (again, message) in [
      (void_entry(meg, feed), "That entry has been voided already."),
      (scenes.void_advance(meg, loan), "That has been voided already."),
      (scenes.void_payout(meg, payout), "That has been voided already."),
    ] {
      expect refusal(again) == "409 already_voided" and again.text_at("message") == message
    }
  })
}
