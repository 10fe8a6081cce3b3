import server/scenarios
import /src/scenes { Company, Person, columns, company, lend, try_log_in, with_server }

with scenarios

test "an advance is recorded once, with who made it and when" {
  with_server(() => {
    Company { meg, ann, .. } = company()
    keyed = meg.with_header("idempotency-key", "key-1")
    made = lend(keyed, ann, "4000")
    expect made.status() == 201 and made.text_at("grower") == ann.id
    expect made.json_at("amount") == "4000.00" and made.text_at("note") == "for propane"
    expect made.text_at("by") == try_log_in("meg", "meg password").text_at("id")
    expect made.text_at("at").starts_with("2027-03-01T09") and not made.contains("voided")

    expect lend(keyed, ann, "4000").body == made.body
    expect meg.get("/advances").json_at("items") == "[{made.body}]"
  })
}

test "an advance is to a grower, in whole cents up to ten million, with a note" {
  with_server(() => {
    Company { meg, ann, plant, .. } = company()
    for amount in ["0", "-1", "0.001", "1.005", "10000000.01"] {
      expect lend(meg, ann, amount).status() == 400
    }

    for note in ["", " ", "é".repeat(501)] { expect lend(meg, ann, "1", note).status() == 400 }
    for other in [plant, Person { ..ann, id: "nobody" }] {
      refused = lend(meg, other, "1")
      expect refused.status() == 400 and refused.text_at("error") == "no_such_grower"
    }

    _ = meg.post("/accounts/{ann.id}/disable", "")
    for amount in ["0.01", "10000000"] { _ = lend(meg, ann, amount, "é".repeat(500)) }
    expect columns(meg.get("/advances"), ["amount"]) == ["10000000.00", "0.01"]
  })
}

test "only a manager lends, and a grower lists just their own advances" {
  with_server(() => {
    Company { meg, ann, bo, plant } = company()
    for (grower, amount) in [(ann, "1"), (bo, "2"), (ann, "3")] { _ = lend(meg, grower, amount) }
    for other in [ann, plant] { expect lend(other.client, ann, "4").status() == 403 }

    first = meg.get("/advances?limit=2")
    expect columns(first, ["amount"]) == ["3.00", "2.00"]
    expect columns(meg.get("/advances?from={first.text_at("next")}"), ["amount"]) == ["1.00"]
    expect columns(meg.get("/advances?grower={bo.id}"), ["amount"]) == ["2.00"]
    expect columns(ann.client.get("/advances?grower={bo.id}"), ["amount"]) == ["3.00", "1.00"]
    expect plant.client.get("/advances").status() == 403
  })
}
