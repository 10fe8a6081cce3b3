// Why each kind of change leaves the data passing its audit.
part of audit

// ## Totals

spec fn share_at(state: State, entry_id: Text, flock_id: Text, heading: Heading) -> Int {
  if state.entries.row(entry_id) is some(stored) { share(stored, flock_id, heading) } else { 0 }
}

// Whether just one entry and its flock have changed.
pub spec fn changes_one_entry(before: State, after: State, flock_id: Text, entry_id: Text) -> Bool {
  after.entries.differs_only_at(before.entries, entry_id)
    and after.flocks.differs_only_at(before.flocks, flock_id)
    and entry_at(after, entry_id)?.flock == flock_id
    and (entry_at(before, entry_id)?.flock else flock_id) == flock_id
    and identical(after.payments, before.payments)
    and settled_at(after, flock_id) == settled_at(before, flock_id)
}

proof fn totals_follow_entry(before: State, after: State, flock_id: Text, entry_id: Text) {
  require changes_one_entry(before, after, flock_id, entry_id)
  require every heading: Heading {
    total(after, flock_id, heading) - total(before, flock_id, heading)
      == share_at(after, entry_id, flock_id, heading)
        - share_at(before, entry_id, flock_id, heading)
  }

  claim if totals_add_up(before) { totals_add_up(after) }
}

// ## Weeks

proof fn weeks_follow_entry(before: State, after: State, flock_id: Text, entry_id: Text) {
  require changes_one_entry(before, after, flock_id, entry_id)
  require if weeks_follow_deliveries(before) {
    is_last_week(after, flock_id, flock_at(after, flock_id)?.week)
  }

  claim if weeks_follow_deliveries(before) { weeks_follow_deliveries(after) }

  if weeks_follow_deliveries(before) {
    prove every id: Text { is_last_week(after, id, flock_at(after, id)?.week) }
  }
}

proof fn week_follows_new_entry(before: State, after: State, flock_id: Text, entry_id: Text) {
  require changes_one_entry(before, after, flock_id, entry_id), before.entries.row(entry_id) is none
  require flock_at(after, flock_id)?.week
    == calendar.later(flock_at(before, flock_id)?.week, delivered_in(after, entry_id, flock_id))
  claim if weeks_follow_deliveries(before) { weeks_follow_deliveries(after) }

  if weeks_follow_deliveries(before) {
    prove every other: Text {
      other == entry_id
        or delivered_in(after, other, flock_id) == delivered_in(before, other, flock_id)
    }

    weeks_follow_entry(before, after, flock_id, entry_id)
  }
}

// Whether `last` is the date of the flock's last delivery, leaving out any entry `except`.
pub spec fn is_last_day(state: State, flock_id: Text, except: Text?, last: Day?) -> Bool {
  (last is none or any entry_id: Text {
    entry_id != except and delivered_on(state, entry_id, flock_id) == last
  })
    and every entry_id: Text {
      if entry_id != except and delivered_on(state, entry_id, flock_id) is some(other) {
        last is some(day) and other <= day
      }
    }
}

proof fn week_follows_voiding(
  before: State,
  after: State,
  flock_id: Text,
  entry_id: Text,
  last: Day?,
) {
  require changes_one_entry(before, after, flock_id, entry_id)
  require delivered_on(after, entry_id, flock_id) is none,
    is_last_day(before, flock_id, entry_id, last)
  require if last is some(day) {
    flock_at(after, flock_id)?.week == calendar.week_of(day)
  } else {
    flock_at(after, flock_id)?.week is none
  }

  claim if weeks_follow_deliveries(before) { weeks_follow_deliveries(after) }

  prove every other: Text {
    other == entry_id
      or delivered_on(after, other, flock_id) == delivered_on(before, other, flock_id)
  }

  weeks_follow_entry(before, after, flock_id, entry_id)
}

// ## Payments

// Whether one payment has been added, and its flock has been put back with the same records.
pub spec fn adds_payment(before: State, after: State, id: Text, made: Payment) -> Bool {
  identical(after.entries, before.entries)
    and after.payments.differs_only_at(before.payments, id)
    and before.payments.row(id) is none
    and identical(payment_at(after, id), some(made))
    and after.flocks.differs_only_at(before.flocks, made.flock)
    and flock_at(after, made.flock)?.tally == flock_at(before, made.flock)?.tally
    and flock_at(after, made.flock)?.week == flock_at(before, made.flock)?.week
    and settled_at(after, made.flock) == settled_at(before, made.flock) + made.amount.units
}

proof fn pay_follows_payment(before: State, after: State, id: Text, made: Payment) {
  require adds_payment(before, after, id, made)
  claim if payments_add_up(before) { payments_add_up(after) }
}

// ## Statements

pub proof fn are_the_weeks_flocks(state: State, week: Week, ids: [Text]) {
  require every id: Text { ids.has(id) == (flock_at(state, id)?.week == week) }
  require ids.strictly_sorted((a, b) => a < b)
  claim identical(ids, flocks_of(state, week))

  same_members_sorted(ids, flocks_of(state, week), (a, b) => a < b)
}

// ## Each kind of change

// Rates and closed weeks are no part of the audit.
pub proof fn passes_with_same_rows(before: State, after: State) {
  about passes(before), passes(after)
  claim if identical(after.flocks, before.flocks)
      and identical(after.entries, before.entries)
      and identical(after.payments, before.payments)
      and passes(before) {
    passes(after)
  }
}

// Whether one entry has been added, and the grower's unpaid flock, which was `was`, has changed
// only in its totals and week.
pub spec fn adds_one_entry(
  before: State,
  after: State,
  id: Text,
  added: Entry,
  grower: Text,
  was: Flock,
) -> Bool {
  changes_one_entry(before, after, added.flock, id)
    and before.entries.row(id) is none
    and identical(entry_at(after, id), some(added))
    and after.entries.row(id)?.owner == grower
    and after.flocks.row(added.flock)?.owner == grower
    and flock_at(after, added.flock) is some(now)
    and was.paid is none
    and now.paid is none
    and now.house == was.house
    and now.placed_on == was.placed_on
}

pub proof fn passes_after_entry(
  before: State,
  after: State,
  flock_id: Text,
  entry_id: Text,
  added: Entry,
  now: Flock,
) {
  require changes_one_entry(before, after, flock_id, entry_id), before.entries.row(entry_id) is none
  require identical(entry_at(after, entry_id), some(added)), added.voided is none
  require identical(flock_at(after, flock_id), some(now))
  require every heading: Heading {
    now.tally.under(heading)
      == total(before, flock_id, heading) + added.record.tally().under(heading)
  }

  require now.week
    == if added.record is :delivery(_, _) {
      calendar.later(flock_at(before, flock_id)?.week, calendar.week_of(added.date))
    } else {
      flock_at(before, flock_id)?.week
    }

  claim if passes(before) { passes(after) }

  totals_follow_entry(before, after, flock_id, entry_id)
  week_follows_new_entry(before, after, flock_id, entry_id)
}

// Whether one entry has been voided, and its unpaid flock has changed only in its totals and week.
pub spec fn voids_one_entry(before: State, after: State, id: Text, voided: Entry) -> Bool {
  grower = before.flocks.row(voided.flock)?.owner
  changes_one_entry(before, after, voided.flock, id)
    and identical(entry_at(before, id), some(Entry { ..voided, voided: none }))
    and identical(entry_at(after, id), some(voided))
    and after.entries.row(id)?.owner == grower
    and after.flocks.row(voided.flock)?.owner == grower
    and flock_at(before, voided.flock) is some(was)
    and flock_at(after, voided.flock) is some(now)
    and was.paid is none
    and now.paid is none
    and now.house == was.house
    and now.placed_on == was.placed_on
}

pub proof fn passes_after_voiding(
  before: State,
  after: State,
  entry_id: Text,
  standing: Entry,
  now: Flock,
  last: Day?,
) {
  require changes_one_entry(before, after, standing.flock, entry_id)
  require identical(entry_at(before, entry_id), some(standing)), standing.voided is none
  require entry_at(after, entry_id)?.voided is not none
  require identical(flock_at(after, standing.flock), some(now))
  require every heading: Heading {
    now.tally.under(heading)
      == total(before, standing.flock, heading) - standing.record.tally().under(heading)
  }

  require is_last_day(before, standing.flock, entry_id, last)
  require if last is some(day) { now.week == calendar.week_of(day) } else { now.week is none }
  claim if passes(before) { passes(after) }

  totals_follow_entry(before, after, standing.flock, entry_id)
  week_follows_voiding(before, after, standing.flock, entry_id, last)
}

pub proof fn passes_after_payment(before: State, after: State, payment_id: Text, made: Payment) {
  require adds_payment(before, after, payment_id, made)
  claim if passes(before) { passes(after) }

  // A payment touches no entry, so the totals and the weeks are as they were.
  prove every id: Text {
    every other: Text {
      delivered_in(after, other, id) == delivered_in(before, other, id)
    }
  }

  prove if totals_add_up(before) { totals_add_up(after) }
  prove if weeks_follow_deliveries(before) { weeks_follow_deliveries(after) }

  pay_follows_payment(before, after, payment_id, made)
}

// ## Settling a week

// Whether a change has paid just this flock, up to its statement.
pub spec fn pays_one_flock(
  before: State,
  after: State,
  flock_id: Text,
  statement: Statement,
) -> Bool {
  after.flocks.differs_only_at(before.flocks, flock_id)
    and stands_at(after, flock_id, statement)
    and every id: Text {
      if new_payment(before, after, id) is some(stored) {
        is_payment_for(before, stored, flock_id, statement)
      } else {
        identical(after.payments.row(id), before.payments.row(id))
      }
    }
}

spec fn is_payment_for(
  state: State,
  stored: Private<Payment>,
  flock_id: Text,
  statement: Statement,
) -> Bool {
  made = inside(stored) else return false
  flock = flock_at(state, flock_id) else return false
  made.flock == flock_id
    and state.flocks.row(flock_id)?.owner == stored.owner
    and flock.week == made.week
    and made.amount == statement.base + statement.bonus - (flock.paid else 0)
    and identical(made.statement(), some(statement))
    and (made.cause is :settlement(_)) == (flock.paid is none)
}

// Whether a change has kept each flock, with its grower, placement and totals, and has only added
// payments, by that account at that time. The rules on flocks and payments are proved from this.
pub spec fn only_pays(before: State, after: State, by: Text, at: Moment) -> Bool {
  (every id: Text {
    after.flocks.row(id)?.owner == before.flocks.row(id)?.owner
      and flock_at(after, id)?.house == flock_at(before, id)?.house
      and flock_at(after, id)?.placed_on == flock_at(before, id)?.placed_on
      and flock_at(after, id)?.tally == flock_at(before, id)?.tally
  })
    and every id: Text {
      if new_payment(before, after, id) is some(stored) and inside(stored) is some(made) {
        made.by == by and made.at == at
      } else {
        identical(after.payments.row(id), before.payments.row(id))
      }
    }
}

// Whether every payment that a change has made is for this week.
pub spec fn pays_just_one_week(before: State, after: State, week: Week) -> Bool {
  every id: Text {
    if new_payment(before, after, id) is some(stored) and inside(stored) is some(made) {
      made.week == week
    }
  }
}

// Whether a week is being settled as it should be, with the flocks from `ids[done]` on still to
// come.
pub spec fn is_settled_so_far(
  start: State,
  now: State,
  week: Week,
  ids: [Text],
  done: Int,
) -> Bool {
  opaque
  0 <= done <= ids.size
    and pays_only_what_is_owed(start, now)
    and (every id: Text {
      if new_payment(start, now, id) is some(stored) and inside(stored) is some(made) {
        ids[..done].has(made.flock)
      }
    })
    and (every i in done..ids.size { identical(now.flocks.row(ids[i]), start.flocks.row(ids[i])) })
    and every i in 0..done { is_paid_in_full(start, now, week, ids[i]) }
}

pub proof fn settling_starts(start: State, week: Week) {
  claim is_settled_so_far(start, start, week, flocks_of(start, week), 0)
}

pub proof fn settling_skips(
  start: State,
  now: State,
  week: Week,
  ids: [Text],
  done: Int,
  statement: Statement?,
) {
  require is_settled_so_far(start, now, week, ids, done), 0 <= done < ids.size
  require if statement is some(shown) {
    is_statement_for(start, week, ids[done], shown) and stands_at(start, ids[done], shown)
  } else {
    flock_at(start, ids[done]) is some(flock) and not ranking.reconciles(flock.tally)
  }

  claim is_settled_so_far(start, now, week, ids, done + 1)
}

pub proof fn settling_pays(
  start: State,
  was: State,
  now: State,
  week: Week,
  ids: [Text],
  done: Int,
  statement: Statement,
) {
  require identical(ids, flocks_of(start, week))
  require is_settled_so_far(start, was, week, ids, done), 0 <= done < ids.size
  require is_statement_for(start, week, ids[done], statement)
  require flock_at(start, ids[done]) is some(flock) and ranking.reconciles(flock.tally)
  require pays_one_flock(was, now, ids[done], statement)
  claim is_settled_so_far(start, now, week, ids, done + 1)

  flock_id = ids[done]

  // No flock comes twice, so this one is still as it was when its statement was worked out.
  prove every i in 0..ids.size { i == done or ids[i] != flock_id }
  prove identical(was.flocks.row(flock_id), start.flocks.row(flock_id))
  prove flock_at(start, flock_id)?.week == week
  prove every other: Text {
    other == flock_id or identical(flock_at(now, other), flock_at(was, other))
  }

  prove every id: Text {
    if new_payment(start, now, id) is some(stored) and inside(stored) is some(made) {
      is_owed(start, stored.owner, made)
        and stands_at(now, made.flock, made.statement())
        and ids[..done + 1].has(made.flock)
    }
  } by {
    if new_payment(start, now, id) is some(stored) and inside(stored) is some(made) {
      // An earlier payment was for another flock, which still stands where it left it.
      if was.payments.row(id) is not none {
        prove ids[..done].has(made.flock)
        prove is_owed(start, stored.owner, made) and stands_at(was, made.flock, made.statement())
      }
    }
  }
}

pub proof fn settling_ends(start: State, now: State, week: Week, ids: [Text]) {
  require identical(ids, flocks_of(start, week)), is_settled_so_far(start, now, week, ids, ids.size)
  claim pays_only_what_is_owed(start, now) and pays_whole_week(start, now, week)
  claim pays_just_one_week(start, now, week)
}

// ## Paying what was read

pub proof fn pays_up_to_statement(
  before: State,
  after: State,
  week: Week,
  id: Text,
  statement: Statement?,
) {
  require flock_at(before, id)?.week == week
  require pays_only_what_is_owed(before, after), pays_whole_week(before, after, week)
  require if statement is some(shown) { is_statement_for(before, week, id, shown) }

  require flock_at(before, id) is some(flock)
    and ranking.reconciles(flock.tally) == (statement is not none)
  claim if statement is some(shown) {
    settled_at(after, id) == shown.base.units + shown.bonus.units
      and pays_no_other_amount(before, after, id, settled_at(after, id) - settled_at(before, id))
  } else {
    pays_no_other_amount(before, after, id, 0)
  }

  if statement is some(shown) {
    // The same records and rates can give a flock only one base and one bonus.
    prove every other: Statement {
      if is_statement_for(before, week, id, other) {
        other.base == shown.base and other.bonus == shown.bonus
      }
    }
  }
}
