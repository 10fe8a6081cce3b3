// The limit on an account's entries for one day.
import tasks
import server/scenarios { checkpoint, kill, move_clock, start }
import ./december { December }
import ./scenes {
  Company, add_account, close_week, company, deliver, log_birds, log_feed, logged_in, place,
  void_entry, with_server,
}

with scenarios

// Moves the clock to that long before the next midnight in UTC.
fn move_to_midnight_less(margin: Duration) {
  move_clock(24h - Duration.from_ms(checkpoint().at % 86_400_000) - margin)
}

test "a plant makes 1,000 entries in a UTC day, over all flocks, and can then only void or retry" {
  set_time_limit(5m)
  with_server(() => {
    December { people, anns, bos, .. } = december.set_up(:ann_and_bo)
    Company { meg, ann, plant, .. } = people
    second = add_account(meg, "second", "plant").client
    for i in 0..999 {
      flock = if i < 500 { anns.path } else { bos.path }
      expect deliver(second, flock, 1, 2, "2026-12-16").status() == 201
    }

    // A refused request doesn't count.
    expect deliver(second, bos.path, 1, 2, "2026-01-01").status() == 400
    keyed = second.with_header("idempotency-key", "last")
    last = deliver(keyed, bos.path, 1, 2)
    expect last.status() == 201 and deliver(keyed, bos.path, 1, 2).body == last.body
    expect void_entry(second, last).status() == 200

    refused = deliver(second, anns.path, 1, 2, "2026-12-16")
    expect refused.status() == 429 and refused.text_at("error") == "daily_limit"
    kill()
    start([])
    again = logged_in("second")
    expect deliver(again, anns.path, 1, 2).text_at("error") == "daily_limit"
    expect deliver(keyed, bos.path, 1, 2).body == last.body
    expect meg.get(anns.path).int_at("totals.birds_received") == 19_900

    expect deliver(plant.client, anns.path, 1, 2).status() == 201
    expect log_feed(ann.client, anns.path, 1).status() == 201

    move_to_midnight_less(1s)
    expect deliver(again, anns.path, 1, 2).status() == 429
    move_clock(1s)
    expect deliver(again, anns.path, 1, 2).status() == 201
  })
}

test "a grower has the same limit, however many requests race for it, and it's the last refusal" {
  set_time_limit(5m)
  with_server(() => {
    December { people, anns, bos, .. } = december.set_up(:ann_and_bo)
    Company { meg, ann, .. } = people
    _ = close_week(meg, december.week)
    (growing, delivered) = (place(meg, ann, 5_000), people.raise(ann, 17_000))

    // She has made three entries so far.
    for _ in 3..997 {
      expect log_birds(ann.client, growing, "deaths", 1).status() == 201
    }

    statuses = tasks.map_index(6, _ => Int(log_feed(ann.client, growing, 1).status()))
    expect statuses.sorted() == [201, 201, 201, 429, 429, 429]

    for (refused, code) in [
      (log_birds(ann.client, growing, "deaths", 1), "daily_limit"),
      (log_birds(ann.client, growing, "deaths", 1, "2028-01-01"), "future_date"),
      (log_birds(ann.client, growing, "deaths", 1, "2026-01-01"), "before_placement"),
      (log_birds(ann.client, delivered, "deaths", 1), "needs_manager"),
      (log_feed(ann.client, delivered, 1, "2027-02-25"), "flock_finished"),
      (log_birds(ann.client, growing, "losses", 1), "not_allowed"),
      (log_feed(ann.client, growing, 10_000_000), "too_large"),
      (log_feed(ann.client, anns.path, 1), "flock_paid"),
      (log_feed(ann.client, bos.path, 1), "not_found"),
    ] {
      expect refused.text_at("error") == code
    }
  })
}

test "a manager has no daily limit" {
  set_time_limit(5m)
  with_server(() => {
    Company { meg, ann, .. } = company()
    flock = place(meg, ann, 100)
    for _ in 0..1_001 { expect log_feed(meg, flock, 1).status() == 201 }
  })
}
