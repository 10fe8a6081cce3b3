// What an auditor would check of the stored data, and of what each change pays. None of this runs:
// the end of `State.rules` has it proved for every change, and audit_proofs.stet has the lemmas.
//
// It's written from SPEC.md and README.md. Keep it apart from the code that it judges, however
// alike they look. The few functions that it does share with the code have claims of their own.
part audit_proofs

import server/private_rows { Private, read_as }
import ./calendar { Day, Week }
import ./entry { Entry }
import ./flock { Flock }
import ./pay { Money, Rates }
import ./payment { Payment, Statement }
import ./ranking { Entrant, Outcome }
import ./state { State }
import ./tally { Heading, Record, Tally }

pub spec fn inside<T: Copy + Owned>(stored: Private<T>) -> T? { stored.read(read_as(stored.owner)) }

pub spec fn flock_at(state: State, id: Text) -> Flock? { inside(try state.flocks.row(id)) }
pub spec fn entry_at(state: State, id: Text) -> Entry? { inside(try state.entries.row(id)) }
pub spec fn payment_at(state: State, id: Text) -> Payment? { inside(try state.payments.row(id)) }

// A new server passes, and no change can take data that passes to data that doesn't.
pub spec fn passes(state: State) -> Bool {
  opaque
  totals_add_up(state) and weeks_follow_deliveries(state) and payments_add_up(state)
}

pub proof fn new_state_passes() { claim passes(State {}) }

// ## Totals

// In birds or in grams.
spec fn counted(record: Record, heading: Heading) -> Int {
  match (record, heading) {
    (:placement(chicks), :chicks_placed) => chicks
    (:deaths(birds), :deaths) => birds
    (:delivery(birds, _), :birds_received) => birds
    (:loss(birds), :approved_losses) => birds
    (:feed(feed), :feed) => feed.units
    (:delivery(_, weight), :live_weight) => weight.units
    else => 0
  }
}

// What an entry adds to one of a flock's totals.
spec fn share(stored: Private<Entry>, flock_id: Text, heading: Heading) -> Int {
  made = inside(stored) else return 0
  if made.flock == flock_id and made.voided is none { counted(made.record, heading) } else { 0 }
}

pub spec fn total(state: State, flock_id: Text, heading: Heading) -> Int {
  flock_at(state, flock_id)?.tally.under(heading) else 0
}

// Each of a flock's totals is the sum of its entries that haven't been voided.
pub spec fn totals_add_up(state: State) -> Bool {
  every id: Text {
    every heading: Heading {
      total(state, id, heading) == state.entries.sum(stored => share(stored, id, heading))
    }
  }
}

// ## Weeks

// The entry's date, if it's a delivery from that flock, and hasn't been voided.
pub spec fn delivered_on(state: State, entry_id: Text, flock_id: Text) -> Day? {
  made = try entry_at(state, entry_id)
  is_delivery = made.flock == flock_id and made.voided is none and made.record is :delivery(_, _)
  if is_delivery { made.date } else { none }
}

pub spec fn delivered_in(state: State, entry_id: Text, flock_id: Text) -> Week? {
  calendar.week_of(try delivered_on(state, entry_id, flock_id))
}

// Whether the flock has a delivery in that week and none later. With no week, it has none at all.
pub spec fn is_last_week(state: State, flock_id: Text, week: Week?) -> Bool {
  (week is none or any entry_id: Text { delivered_in(state, entry_id, flock_id) == week })
    and every entry_id: Text {
      if delivered_in(state, entry_id, flock_id) is some(other) {
        week is some(last) and other <= last
      }
    }
}

// A flock's week is that of its last delivery.
pub spec fn weeks_follow_deliveries(state: State) -> Bool {
  every id: Text { is_last_week(state, id, flock_at(state, id)?.week) }
}

// Each flock that had a week, and so a standing delivery, has just as many birds unaccounted for.
pub spec fn keeps_shortfalls(before: State, after: State) -> Bool {
  every id: Text {
    if flock_at(before, id)?.week is not none { shortfall(after, id) == shortfall(before, id) }
  }
}

// No new feed or load is dated after the last standing delivery of a flock that was finished.
pub spec fn adds_nothing_late(before: State, after: State) -> Bool {
  every id: Text {
    if before.entries.row(id) is none and entry_at(after, id) is some(made) {
      is_in_time(before, made.flock, made.date, made.record)
    }
  }
}

spec fn is_in_time(state: State, flock_id: Text, date: Day, record: Record) -> Bool {
  is_finished = flock_at(state, flock_id)?.week is not none and shortfall(state, flock_id) == 0
  if is_finished and record is :feed(_) | :delivery(_, _) {
    any load: Text {
      delivered_on(state, load, flock_id) is some(day) and date <= day
    }
  }
}

spec fn shortfall(state: State, id: Text) -> Int {
  total(state, id, :chicks_placed)
    - total(state, id, :deaths)
    - total(state, id, :birds_received)
    - total(state, id, :approved_losses)
}

// ## Payments

// In cents.
spec fn paid_to(stored: Private<Payment>, flock_id: Text) -> Int {
  if inside(stored) is some(made) and made.flock == flock_id { made.amount.units } else { 0 }
}

pub spec fn settled_at(state: State, flock_id: Text) -> Int {
  flock_at(state, flock_id)?.paid?.units else 0
}

// A flock's payments add up to what it was last settled at, so it's never paid twice.
spec fn payments_add_up(state: State) -> Bool {
  every id: Text {
    settled_at(state, id) == state.payments.sum(stored => paid_to(stored, id))
  }
}

// ## Statements

// Whether these were set last for the latest week that isn't after this one, or else none were.
pub spec fn are_rates_for(state: State, week: Week, rates: Rates?) -> Bool {
  if rates is none {
    every key: (Week, Int) { key.0 > week or state.rates.row(key) is none }
  } else {
    any key: (Week, Int) {
      is_latest_setting(state, week, key) and state.rates.row(key)?.rates == rates
    }
  }
}

spec fn is_latest_setting(state: State, week: Week, key: (Week, Int)) -> Bool {
  key.0 <= week and every later: (Week, Int) {
    not (key < later and later.0 <= week) or state.rates.row(later) is none
  }
}

// The ids of the flocks that were processed in a week.
pub spec fn flocks_of(state: State, week: Week) -> [Text] {
  opaque

  claim every id: Text { result.has(id) == (flock_at(state, id)?.week == week) }
  claim result.strictly_sorted((a, b) => a < b)

  state.flocks.entries().map(row => row.0).filter(id => flock_at(state, id)?.week == week)
}

// Those flocks, each under its real grower.
pub spec fn entrants_of(state: State, week: Week) -> [Entrant] {
  flocks_of(state, week).map(id => entrant_at(state, id))
}

pub spec fn entrant_at(state: State, id: Text) -> Entrant {
  Entrant {
    grower: state.flocks.row(id)?.owner else "",
    tally: flock_at(state, id)?.tally else Tally {},
  }
}

// Whether this is what a flock has earned in that week, by the records and rates as they are.
pub spec fn is_statement_for(state: State, week: Week, id: Text, statement: Statement) -> Bool {
  opaque
  are_rates_for(state, week, statement.rates) and any outcome: Outcome {
    ranking.is_outcome(outcome, statement.rates, entrants_of(state, week), entrant_at(state, id))
      and shows(statement, entrant_at(state, id).tally, outcome)
  }
}

pub spec fn shows(statement: Statement, totals: Tally, outcome: Outcome) -> Bool {
  statement.totals == totals
    and tally.is_conversion(statement.conversion, totals.feed_kg, totals.live_weight_kg)
    and tally.is_conversion(statement.average, outcome.others.feed, outcome.others.weight)
    and statement.other_growers == outcome.other_growers
    and statement.base == outcome.base
    and statement.bonus == outcome.bonus
}

// ## What one change may pay

// Whether this is what a flock's grower is owed, by the records and rates as they are.
pub spec fn is_owed(state: State, grower: Text, made: Payment) -> Bool {
  flock = flock_at(state, made.flock) else return false
  is_right_amount = match made.cause {
    :settlement(statement) => flock.paid is none and made.amount == statement.base + statement.bonus
    :adjustment(statement) =>
      flock.paid is some(paid) and paid + made.amount == statement.base + statement.bonus
    :reversal(_) => flock.paid is some(paid) and paid + made.amount == 0
  }

  is_right_amount
    and state.flocks.row(made.flock)?.owner == grower
    and flock.week == made.week
    and ranking.reconciles(flock.tally)
    and if made.statement() is some(statement) {
      is_statement_for(state, made.week, made.flock, statement)
    }
}

// Whether the flock stands at what its statement says, or is unpaid if there's none.
pub spec fn stands_at(state: State, flock_id: Text, statement: Statement?) -> Bool {
  paid = flock_at(state, flock_id)?.paid
  if statement is some(shown) {
    paid is some(amount) and amount == shown.base + shown.bonus
  } else {
    paid is none
  }
}

// The payment with this id, if the change added it.
pub spec fn new_payment(before: State, after: State, id: Text) -> Private<Payment>? {
  if before.payments.row(id) is none { after.payments.row(id) } else { none }
}

// Each new payment was owed before the change, and leaves its flock standing at its statement.
pub spec fn pays_only_what_is_owed(before: State, after: State) -> Bool {
  every id: Text {
    if new_payment(before, after, id) is some(stored) and inside(stored) is some(made) {
      is_owed(before, stored.owner, made) and stands_at(after, made.flock, made.statement())
    }
  }
}

// Apart from a reversal, a payment comes with the close or a correction of its week. So no flock is
// paid early, or off the record, or by an average that the rest of its week isn't held to.
pub spec fn pays_only_on_record(before: State, after: State) -> Bool {
  every id: Text {
    if new_payment(before, after, id) is some(stored)
        and inside(stored) is some(made)
        and made.cause is not :reversal(_) {
      after.weeks.row(made.week) is some(closed)
        and before.weeks.row(made.week)?.corrections.size != closed.corrections.size
    }
  }
}

// Whether a change pays the flock no other amount, and if something is due, pays it once.
pub spec fn pays_just(before: State, after: State, flock_id: Text, due: Money?) -> Bool {
  pays_no_other_amount(before, after, flock_id, due?.units else 0)
    and if due is some(amount) {
      settled_at(after, flock_id) == settled_at(before, flock_id) + amount.units
    }
}

spec fn pays_no_other_amount(before: State, after: State, flock_id: Text, cents: Int) -> Bool {
  every id: Text {
    if new_payment(before, after, id) is some(stored) and inside(stored) is some(made) {
      made.flock != flock_id or made.amount.units == cents
    }
  }
}

// A change that closes or corrects a week pays all of it.
pub spec fn pays_weeks_in_full(before: State, after: State) -> Bool {
  every week: Week {
    identical(after.weeks.row(week), before.weeks.row(week)) or pays_whole_week(before, after, week)
  }
}

// Each of the week's flocks that reconciles now stands at what it has earned.
pub spec fn pays_whole_week(before: State, after: State, week: Week) -> Bool {
  every id: Text {
    if flock_at(before, id)?.week == week { is_paid_in_full(before, after, week, id) }
  }
}

spec fn is_paid_in_full(before: State, after: State, week: Week, flock_id: Text) -> Bool {
  if flock_at(before, flock_id) is some(flock) and ranking.reconciles(flock.tally) {
    any statement: Statement {
      is_statement_for(before, week, flock_id, statement) and stands_at(after, flock_id, statement)
    }
  }
}
