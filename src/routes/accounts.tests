import tasks
import server/scenarios { anonymous, as_user }
import /src/december { December }
import /src/scenes {
  close_week, refusal, add_account, logged_in, set_rates, try_add_account, try_log_in, with_server,
}

with scenarios

test "only a manager adds and lists accounts" {
  with_server(() => {
    meg = logged_in("meg")
    for role in ["grower", "plant"] {
      other = add_account(meg, "a-{role}", role).client
      expect try_log_in("a-{role}", "a-{role} password").text_at("role") == role
      expect try_add_account(other, "eve", "manager").status() == 403
      expect other.get("/accounts").status() == 403
      expect set_rates(other, "2027-02-22").status() == 403
    }

    expect try_add_account(anonymous(), "eve", "grower").status() == 401
    expect try_add_account(meg, "eve", "owner").status() == 400
    expect try_add_account(meg, "A-Grower", "plant").status() == 409

    first = meg.get("/accounts?limit=2")
    expect first.int_at("items.size") == 2
    expect meg.get("/accounts?from={first.text_at("next")}").int_at("items.size") == 1
  })
}

test "a token stops working after a logout or a new password" {
  with_server(() => {
    meg = logged_in("meg")
    expect meg.post("/logout", "").status() == 204
    expect meg.get("/accounts").status() == 401

    again = logged_in("meg")
    expect again.put("/me/password", `{"password":"a guess","new_password":"blue heron"}`).status()
      == 403
    changed = again.put("/me/password", `{"password":"meg password","new_password":"blue heron"}`)
    expect again.get("/accounts").status() == 401
    expect as_user("meg").with_login(changed).get("/accounts").status() == 200
    expect try_log_in("meg", "meg password").status() == 401
  })
}

test "a manager resets a grower's password, but not another manager's" {
  with_server(() => {
    meg = logged_in("meg")
    (ann, max) = (add_account(meg, "ann", "grower"), add_account(meg, "max", "manager"))
    expect meg.put("/accounts/{ann.id}/password", `{"password":"blue heron"}`).status() == 204
    expect try_log_in("ann", "blue heron").status() == 200
    expect meg.put("/accounts/{max.id}/password", `{"password":"blue heron"}`).status() == 403
  })
}

test "a disabled account is shut out until it's enabled" {
  with_server(() => {
    meg = logged_in("meg")
    ann = add_account(meg, "ann", "grower")
    expect meg.post("/accounts/{ann.id}/disable", "").status() == 204
    expect ann.client.post("/logout", "").status() == 401
    expect try_log_in("ann", "ann password").status() == 403

    expect meg.post("/accounts/{ann.id}/enable", "").status() == 204
    expect try_log_in("ann", "ann password").status() == 200
    expect meg.post("/accounts/nobody/disable", "").status() == 404
  })
}

test "there's always a manager left, even if two disable each other at once" {
  with_server(() => {
    (meg, meg_id) = (logged_in("meg"), try_log_in("meg", "meg password").text_at("id"))
    expect meg.post("/accounts/{meg_id}/disable", "").status() == 403

    max = add_account(meg, "max", "manager")
    statuses = simulate(only: [], () => tasks.map_index(2, i => {
      (by, target) = if i == 0 { (meg, max.id) } else { (max.client, meg_id) }
      by.post("/accounts/{target}/disable", "").status()
    }))

    expect statuses.count(status => status == 204) == 1
  })
}

test "a manager can't disable or enable their own account" {
  with_server(() => {
    (meg, meg_id) = (logged_in("meg"), try_log_in("meg", "meg password").text_at("id"))
    for action in ["disable", "enable"] {
      expect refusal(meg.post("/accounts/{meg_id}/{action}", "")) == "403 own_account"
    }
  })
}

test "a disabled grower's flock is still paid" {
  with_server(() => {
    December { people, anns, .. } = december.set_up(:all_three)
    expect people.meg.post("/accounts/{people.ann.id}/disable", "").status() == 204
    expect close_week(people.meg, december.week).json_at("total") == "30600.00"
    expect people.paid(anns.path) == "10600.00"
  })
}
