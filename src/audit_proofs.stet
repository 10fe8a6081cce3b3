// Why each kind of change leaves the data passing its audit.
part of audit

// ## Totals

spec fn share_at(state: State, entry_id: Text, flock_id: Text, heading: Heading) -> Int {
  if state.entries.row(entry_id) is some(stored) { share(stored, flock_id, heading) } else { 0 }
}

// Whether just one entry and its flock have changed.
pub spec fn changes_one_entry(before: State, after: State, flock_id: Text, entry_id: Text) -> Bool {
  after.entries.differs_only_at(before.entries, entry_id)
    and after.flocks.differs_only_at(before.flocks, flock_id)
    and entry_at(after, entry_id)?.flock == flock_id
    and (entry_at(before, entry_id)?.flock else flock_id) == flock_id
    and identical(after.payments, before.payments)
    and settled_at(after, flock_id) == settled_at(before, flock_id)
}

proof fn sum_follows_entry(
  before: State,
  after: State,
  entry_id: Text,
  id: Text,
  heading: Heading,
) {
  require after.entries.differs_only_at(before.entries, entry_id)
  claim after.entries.sum(stored => share(stored, id, heading))
      - before.entries.sum(stored => share(stored, id, heading))
    == share_at(after, entry_id, id, heading) - share_at(before, entry_id, id, heading)
}

proof fn totals_follow_entry(before: State, after: State, flock_id: Text, entry_id: Text) {
  require changes_one_entry(before, after, flock_id, entry_id)
  require every heading: Heading {
    total(after, flock_id, heading) - total(before, flock_id, heading)
      == share_at(after, entry_id, flock_id, heading)
        - share_at(before, entry_id, flock_id, heading)
  }

  claim if totals_add_up(before) { totals_add_up(after) }

  if totals_add_up(before) {
    prove every id: Text {
      every heading: Heading {
        total(after, id, heading) == after.entries.sum(stored => share(stored, id, heading))
      }
    } by {
      sum_follows_entry(before, after, entry_id, id, heading)
      prove total(before, id, heading) == before.entries.sum(stored => share(stored, id, heading))
    }
  }
}

// ## Weeks

proof fn weeks_follow_entry(before: State, after: State, flock_id: Text, entry_id: Text) {
  require changes_one_entry(before, after, flock_id, entry_id)
  require if weeks_follow_deliveries(before) {
    is_last_week(after, flock_id, flock_at(after, flock_id)?.week)
  }

  claim if weeks_follow_deliveries(before) { weeks_follow_deliveries(after) }

  if weeks_follow_deliveries(before) {
    prove every id: Text { is_last_week(after, id, flock_at(after, id)?.week) } by {
      if id != flock_id {
        prove is_last_week(before, id, flock_at(before, id)?.week)
        prove every other: Text {
          delivered_in(after, other, id) == delivered_in(before, other, id)
        }
      }
    }
  }
}

proof fn week_follows_new_entry(before: State, after: State, flock_id: Text, entry_id: Text) {
  require changes_one_entry(before, after, flock_id, entry_id), before.entries.row(entry_id) is none
  require flock_at(after, flock_id)?.week
    == calendar.later(flock_at(before, flock_id)?.week, delivered_in(after, entry_id, flock_id))
  claim if weeks_follow_deliveries(before) { weeks_follow_deliveries(after) }

  if weeks_follow_deliveries(before) {
    prove is_last_week(before, flock_id, flock_at(before, flock_id)?.week)
    prove every other: Text {
      other == entry_id
        or delivered_in(after, other, flock_id) == delivered_in(before, other, flock_id)
    }

    prove delivered_in(before, entry_id, flock_id) is none
    weeks_follow_entry(before, after, flock_id, entry_id)
  }
}

// Whether `last` is the date of the flock's last delivery, leaving out one entry.
pub spec fn is_last_day(state: State, flock_id: Text, except: Text, last: Day?) -> Bool {
  (last is none or any entry_id: Text {
    entry_id != except and delivered_on(state, entry_id, flock_id) == last
  })
    and every entry_id: Text {
      if entry_id != except and delivered_on(state, entry_id, flock_id) is some(other) {
        last is some(day) and other <= day
      }
    }
}

proof fn week_follows_voiding(
  before: State,
  after: State,
  flock_id: Text,
  entry_id: Text,
  last: Day?,
) {
  require changes_one_entry(before, after, flock_id, entry_id)
  require delivered_on(after, entry_id, flock_id) is none,
    is_last_day(before, flock_id, entry_id, last)
  require if last is some(day) {
    flock_at(after, flock_id)?.week == calendar.week_of(day)
  } else {
    flock_at(after, flock_id)?.week is none
  }

  claim if weeks_follow_deliveries(before) { weeks_follow_deliveries(after) }

  prove every other: Text {
    other == entry_id
      or delivered_on(after, other, flock_id) == delivered_on(before, other, flock_id)
  }

  prove every other: Text {
    if delivered_in(after, other, flock_id) is some(week) {
      last is some(day) and week <= calendar.week_of(day)
    }
  } by {
    if delivered_on(after, other, flock_id) is some(date) and last is some(day) {
      calendar.weeks_keep_order(date, day)
    }
  }

  weeks_follow_entry(before, after, flock_id, entry_id)
}

// ## Payments

// Whether one payment has been added, and its flock has been put back with the same records.
pub spec fn adds_payment(before: State, after: State, id: Text, made: Payment) -> Bool {
  identical(after.entries, before.entries)
    and after.payments.differs_only_at(before.payments, id)
    and before.payments.row(id) is none
    and identical(payment_at(after, id), some(made))
    and after.flocks.differs_only_at(before.flocks, made.flock)
    and flock_at(after, made.flock)?.tally == flock_at(before, made.flock)?.tally
    and flock_at(after, made.flock)?.week == flock_at(before, made.flock)?.week
    and settled_at(after, made.flock) == settled_at(before, made.flock) + made.amount.units
}

proof fn sum_follows_payment(before: State, after: State, id: Text, made: Payment, flock_id: Text) {
  require adds_payment(before, after, id, made)
  claim after.payments.sum(stored => paid_to(stored, flock_id))
      - before.payments.sum(stored => paid_to(stored, flock_id))
    == if flock_id == made.flock { made.amount.units } else { 0 }
}

proof fn pay_follows_payment(before: State, after: State, id: Text, made: Payment) {
  require adds_payment(before, after, id, made)
  claim if payments_add_up(before) { payments_add_up(after) }

  if payments_add_up(before) {
    prove every flock_id: Text {
      settled_at(after, flock_id) == after.payments.sum(stored => paid_to(stored, flock_id))
    } by {
      sum_follows_payment(before, after, id, made, flock_id)
      prove settled_at(before, flock_id) == before.payments.sum(stored => paid_to(stored, flock_id))
    }
  }
}

proof fn pay_ignores_entry(before: State, after: State, flock_id: Text, entry_id: Text) {
  require changes_one_entry(before, after, flock_id, entry_id)
  claim if payments_add_up(before) { payments_add_up(after) }

  prove every id: Text { settled_at(after, id) == settled_at(before, id) }
}

// ## Statements

pub proof fn are_the_weeks_flocks(state: State, week: Week, ids: [Text]) {
  require every id: Text { ids.has(id) == (flock_at(state, id)?.week == week) }
  require ids.strictly_sorted((a, b) => a < b)
  claim identical(ids, flocks_of(state, week))

  same_members_sorted(ids, flocks_of(state, week), (a, b) => a < b)
}

// ## Each kind of change

// Rates and closed weeks are no part of the audit.
pub proof fn passes_with_same_rows(before: State, after: State) {
  about passes(before), passes(after)
  claim if identical(after.flocks, before.flocks)
      and identical(after.entries, before.entries)
      and identical(after.payments, before.payments)
      and passes(before) {
    passes(after)
  }

  if identical(after.flocks, before.flocks)
      and identical(after.entries, before.entries)
      and identical(after.payments, before.payments) {
    prove every id: Text { identical(flock_at(after, id), flock_at(before, id)) }
    prove every id: Text {
      every other: Text {
        delivered_in(after, other, id) == delivered_in(before, other, id)
      }
    }

    prove if totals_add_up(before) { totals_add_up(after) }
    prove if weeks_follow_deliveries(before) { weeks_follow_deliveries(after) }
    prove if payments_add_up(before) { payments_add_up(after) }
  }
}

pub proof fn passes_after_entry(
  before: State,
  after: State,
  flock_id: Text,
  entry_id: Text,
  added: Entry,
  now: Flock,
) {
  require changes_one_entry(before, after, flock_id, entry_id), before.entries.row(entry_id) is none
  require identical(entry_at(after, entry_id), some(added)), added.voided is none
  require identical(flock_at(after, flock_id), some(now))
  require every heading: Heading {
    now.tally.under(heading)
      == total(before, flock_id, heading) + added.record.tally().under(heading)
  }

  require now.week
    == if added.record is :delivery(_, _) {
      calendar.later(flock_at(before, flock_id)?.week, calendar.week_of(added.date))
    } else {
      flock_at(before, flock_id)?.week
    }

  claim if passes(before) { passes(after) }

  totals_follow_entry(before, after, flock_id, entry_id)
  week_follows_new_entry(before, after, flock_id, entry_id)
  pay_ignores_entry(before, after, flock_id, entry_id)
}

pub proof fn passes_after_voiding(
  before: State,
  after: State,
  entry_id: Text,
  standing: Entry,
  now: Flock,
  last: Day?,
) {
  require changes_one_entry(before, after, standing.flock, entry_id)
  require identical(entry_at(before, entry_id), some(standing)), standing.voided is none
  require entry_at(after, entry_id)?.voided is not none
  require identical(flock_at(after, standing.flock), some(now))
  require every heading: Heading {
    now.tally.under(heading)
      == total(before, standing.flock, heading) - standing.record.tally().under(heading)
  }

  require is_last_day(before, standing.flock, entry_id, last)
  require if last is some(day) { now.week == calendar.week_of(day) } else { now.week is none }
  claim if passes(before) { passes(after) }

  totals_follow_entry(before, after, standing.flock, entry_id)
  week_follows_voiding(before, after, standing.flock, entry_id, last)
  pay_ignores_entry(before, after, standing.flock, entry_id)
}

pub proof fn passes_after_payment(before: State, after: State, payment_id: Text, made: Payment) {
  require adds_payment(before, after, payment_id, made)
  claim if passes(before) { passes(after) }

  prove every id: Text { flock_at(after, id)?.tally == flock_at(before, id)?.tally }
  prove every id: Text { flock_at(after, id)?.week == flock_at(before, id)?.week }
  prove every id: Text {
    every other: Text {
      delivered_in(after, other, id) == delivered_in(before, other, id)
    }
  }

  prove if totals_add_up(before) { totals_add_up(after) }
  prove if weeks_follow_deliveries(before) { weeks_follow_deliveries(after) }

  pay_follows_payment(before, after, payment_id, made)
}
