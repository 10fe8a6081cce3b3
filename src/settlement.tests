// Corrections after a week has closed.
import tasks
import server/scenarios
import ./samples { with_base }
import ./scenes {
  Company, add_account, close_week, company, correct_week, deliver, log_birds, log_feed,
  payments_to, place, reopen_flock, set_rates, void_entry, with_server,
}

with scenarios

data TwoFlocks { people: Company, anns: Text }

// Ann's flock converts at 1.7 and earns 2,100. Bo's converts at 1.8 and earns 2,000.
fn two_flocks() -> TwoFlocks {
  people = company()
  _ = set_rates(people.meg, "2027-01-04")
  anns = people.raise(people.ann, 17_000)
  _ = people.raise(people.bo, 18_000)
  TwoFlocks { people, anns }
}

test "a corrected flock is paid afresh, and the others are adjusted to the new average" {
  with_server(() => {
    TwoFlocks { people, anns } = two_flocks()
    Company { meg, ann, bo, .. } = people
    _ = close_week(meg)
    expect reopen_flock(meg, anns).json_at("paid") == "null"
    _ = log_feed(ann.client, anns, 1_500)

    report = meg.get("/weeks/2027-02-22")
    expect report.json_at("flocks.0.due") == "2000.00" and report.json_at("flocks.1.due") == "50.00"
    expect correct_week(meg).json_at("total") == "2050.00"
    expect payments_to(ann) == ["settlement 2100.00", "reversal -2100.00", "settlement 2000.00"]
    expect payments_to(bo) == ["settlement 2000.00", "adjustment 50.00"]

    expect ann.client.get("/payments").text_at("items.1.reason") == "a feed ticket was missed"
    expect bo.client.get("/payments").json_at("items.0.statement.average") == "null"
    expect meg.get("/weeks/2027-02-22").text_at("closed.corrections.0.reason") == "a recount"
  })
}

test "a held flock is paid once its loss is approved, and then joins the average" {
  with_server(() => {
    Company { meg, ann, plant, .. } = two_flocks().people
    cy = add_account(meg, "cy", "grower")
    short = place(meg, cy, 5_000)
    _ = log_feed(cy.client, short, 17_000)
    _ = deliver(plant.client, short, 4_990, 10_000)
    _ = close_week(meg)

    _ = log_birds(meg, short, "losses", 9)
    expect correct_week(meg).int_at("payments") == 0 and payments_to(cy).is_empty()

    _ = log_birds(meg, short, "losses", 1)
    expect correct_week(meg).int_at("held.size") == 0
    expect payments_to(cy) == ["settlement 2050.00"]
    expect payments_to(ann) == ["settlement 2100.00", "adjustment -50.00"]
  })
}

test "a flock that was dated in the wrong week is paid in the right one, and only there" {
  with_server(() => {
    TwoFlocks { people, anns } = two_flocks()
    Company { meg, ann, bo, plant } = people
    misdated = place(meg, bo, 5_000)
    _ = log_feed(bo.client, misdated, 20_000)
    load = deliver(plant.client, misdated, 5_000, 10_000)
    _ = close_week(meg)

    _ = reopen_flock(meg, misdated)
    _ = void_entry(plant.client, load)
    _ = deliver(plant.client, misdated, 5_000, 10_000, "2027-02-17")
    expect close_week(meg, "2027-02-15").json_at("total") == "2000.00"
    expect correct_week(meg).json_at("total") == "-100.00"
    expect payments_to(ann) == ["settlement 2200.00", "adjustment -100.00"]
    expect meg.get(anns).json_at("paid") == "2100.00"
      and meg.get(misdated).json_at("paid") == "2000.00"
  })
}

test "new rates change a closed week's pay only if they cover it and it's corrected" {
  with_server(() => {
    Company { meg, bo, .. } = two_flocks().people
    _ = close_week(meg)
    _ = set_rates(meg, "2027-03-01", with_base(0.21))
    expect correct_week(meg).int_at("payments") == 0

    _ = set_rates(meg, "2027-02-22", with_base(0.21))
    expect payments_to(bo) == ["settlement 2000.00"]
    _ = correct_week(meg)
    expect payments_to(bo) == ["settlement 2000.00", "adjustment 100.00"]
  })
}

test "only a manager corrects a week or reopens a flock, and only after the close" {
  with_server(() => {
    TwoFlocks { people, anns } = two_flocks()
    Company { meg, ann, plant, .. } = people
    expect correct_week(meg).text_at("error") == "not_closed"
    expect reopen_flock(meg, anns).text_at("error") == "flock_not_paid"

    _ = close_week(meg)
    for other in [ann, plant] {
      expect correct_week(other.client).status() == 403
      expect reopen_flock(other.client, anns).status() == 403
    }
  })
}

test "pay is taken back once and paid again once, however many ask at the same time" {
  with_server(() => {
    TwoFlocks { people, anns } = two_flocks()
    Company { meg, ann, .. } = people
    _ = close_week(meg)
    _ = simulate(only: [], () => {
      _ = tasks.map_index(2, _ => reopen_flock(meg, anns))
      tasks.map_index(2, _ => correct_week(meg))
    })

    expect payments_to(ann) == ["settlement 2100.00", "reversal -2100.00", "settlement 2100.00"]
  })
}

test "whatever fails as a week closes, everyone is paid or nobody is, and a retry pays once" {
  with_server(() => {
    Company { meg, ann, bo, .. } = two_flocks().people
    reply = simulate(() => close_week(meg))
    made = meg.get("/payments").int_at("items.size")
    expect made == 2 or (made == 0 and reply.end is not :status(200))

    expect close_week(meg).status() == if made == 0 { 200 } else { 409 }
    expect payments_to(ann) == ["settlement 2100.00"] and payments_to(bo) == ["settlement 2000.00"]
  })
}
