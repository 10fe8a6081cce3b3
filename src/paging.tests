import server/scenarios
import ./december { December }
import ./scenes { Company, logged_in, place, with_server }

with scenarios

test "a page has 50 items unless it's given a limit, and its `next` leads to the rest" {
  with_server(() => {
    December { people, anns, .. } = december.set_up(:nobody)
    Company { meg, ann, .. } = people
    for _ in 0..48 { _ = place(meg, ann, 100) }

    first = meg.get("/flocks")
    expect first.int_at("items.size") == 50
    rest = meg.get("/flocks?from={first.text_at("next")}")
    expect rest.int_at("items.size") == 1 and "/flocks/{rest.text_at("items.0.id")}" == anns.path
    expect rest.json_at("next") == "null"
  })
}

test "a limit is from 1 to 200" {
  with_server(() => {
    meg = logged_in("meg")
    for list in ["/flocks", "/payments", "/advances", "/payouts", "/balances", "/weeks"] {
      for (limit, status) in [(0, 400), (1, 200), (200, 200), (201, 400)] {
        expect meg.get("{list}?limit={limit}").status() == status
      }
    }
  })
}
