// The rules that every change to the stored data follows. `State.rules` runs each group of them.
//
// Every rule is checked on every change. They're written in two ways:
// - `keeps_rule`, with a `proved require` on the next line, also has `stet prove` show that no
//   route can break the rule. Use it where you can. That line needs a name for the result, hence
//   `kept_`. A helper can't hold the pair, as the proof only passes up through functions that have
//   such a line.
// - `guard_rule` only checks. The prover starts from any rows at all, and can't prove these rules
//   as they're written, since they rest on a total, an index or what earlier changes saved. A
//   comment on each says what's proved in its place, by the audits at the end of `State.rules`.
part of state

// The rules read every grower's rows. The claim in main.stet keeps a route from calling this.
fn opened<T: Copy + Owned>(stored: Private<T>) -> T {
  stored.read(read_as(stored.owner)) else panic("its owner can read a row")
}

fn is_manager(tx: Tx) -> Bool { tx.role == Role.manager.level }

// ## Flocks

fn flock_rules(before: State, after: State, edit tx: Tx) {
  flocks = after.flocks
  flocks_stay = flocks.all_changes(before.flocks, (_, was, now) => {
    now is some(flock)
      and if was is some(earlier) { earlier.owner == flock.owner } else { is_manager(tx) }
  })

  kept_flocks_stay = tx.keeps_rule("a manager adds a flock, and it stays its grower's", flocks_stay)
  proved require kept_flocks_stay

  placement_stays = flocks.all_changes(before.flocks, (_, was, now) => {
    (earlier, later) = (opened(was else return true), opened(now else return true))
    later.house == earlier.house and later.placed_on == earlier.placed_on
  })

  kept_placement_stays =
    tx.keeps_rule("a flock's house and placement date never change", placement_stays)
  proved require kept_placement_stays

  placed_once = flocks.all_changes(before.flocks, (_, was, now) => {
    stored = now else return true
    (was is some(earlier) and opened(earlier).has_chicks())
      or not opened(stored).has_chicks()
      or flocks.count_by(it => it.with_chicks, opened(stored).twin_key(stored.owner)) <= 1
  })

  kept_placed_once =
    tx.keeps_rule("a flock with no chicks gets none while its twin has some", placed_once)
  proved require kept_placed_once

  // A payment of 0 moves no total, so the rules on payments wouldn't notice one that's missing.
  manager_settles = is_manager(tx) or flocks.all_changes(before.flocks, (_, was, now) => {
    opened(was else return true).paid == opened(now else return true).paid
  })

  kept_manager_settles = tx.keeps_rule("only a manager settles or reopens a flock", manager_settles)
  proved require kept_manager_settles
}

// ## Entries

// Who may add or void an entry, and what a new one may be.
fn entry_rules(before: State, after: State, edit tx: Tx) {
  entries = after.entries
  entered_by_right = entries.all_changes(before.entries, (_, was, now) => {
    if was is none and now is some(added) { may_enter(tx, added) } else { true }
  })

  kept_entered_by_right = tx.keeps_rule("an entry is made by someone who may", entered_by_right)
  proved require kept_entered_by_right

  // Older builds saved loads of any weight, and those can still be voided.
  loads_in_range = entries.all_changes(before.entries, (_, was, now) => {
    :delivery(birds, weight) = opened(now else return true).record else return true
    was is not none or 750 * birds <= weight.units <= 7_000 * birds
  })

  kept_loads_in_range = tx.keeps_rule("a new load weighs 0.75 to 7 kg a bird", loads_in_range)
  proved require kept_loads_in_range

  today = (tx.user_id, time.date(tx.now))
  within_limit = is_manager(tx) or entries.all_changes(before.entries, (_, was, _) => {
    was is not none or entries.count_by(it => it.author_and_day, today) <= 1_000
  })

  kept_within_limit =
    tx.keeps_rule("only a manager makes over 1,000 entries in a day", within_limit)
  proved require kept_within_limit

  only_voided = entries.all_changes(before.entries, (_, was, now) => {
    earlier = was else return true
    now is some(later) and is_voiding(tx, opened(earlier), opened(later))
  })

  kept_only_voided =
    tx.keeps_rule("an entry can only be voided, by its author or a manager", only_voided)
  proved require kept_only_voided
}

// This is apart from the table in access.stet on purpose, so that each checks the other.
fn may_enter(tx: Tx, stored: Private<Entry>) -> Bool {
  Entry { record, by, at, voided, .. } = opened(stored)
  is_their_job = match record {
    :feed(_) | :deaths(_) => tx.user_id == stored.owner
    :delivery(_, _) => tx.role == Role.plant.level
    :placement(_) | :loss(_) => false
  }

  by == tx.user_id and at == tx.now and voided is none and (is_their_job or is_manager(tx))
}

fn is_voiding(tx: Tx, earlier: Entry, later: Entry) -> Bool {
  later.voided?.by == tx.user_id
    and later.voided?.at == tx.now
    and earlier == Entry { ..later, voided: none }
    and (earlier.by == tx.user_id or is_manager(tx))
}

// ## A flock and its entries

// How the two are kept in step, and when a flock's state locks its entries.
fn flock_and_entry_rules(before: State, after: State, edit tx: Tx) {
  State { flocks, entries, .. } = after
  entries_follow_flock = entries.all_changes(before.entries, (_, _, now) => {
    stored = now else return true
    flocks.get(opened(stored).flock)?.owner == stored.owner
  })

  kept_entries_follow_flock =
    tx.keeps_rule("an entry belongs to its flock's grower", entries_follow_flock)
  proved require kept_entries_follow_flock

  // Proved as `audit.totals_add_up`.
  totals_add_up = Heading.all.all(heading => follows_entries(before, after, heading))
  tx.guard_rule("a flock's totals are those of its entries", totals_add_up)

  // Proved as `audit.weeks_follow_deliveries`.
  weeks_are_right = flocks.all_changes(before.flocks, (id, was, now) => {
    was.map(stored => opened(stored).week) == now.map(stored => opened(stored).week)
      or has_right_week(after, id)
  })
    and entries.all_changes(before.entries, (_, _, now) => {
      changed = opened(now else return true)
      changed.record is not :delivery(_, _) or has_right_week(after, changed.flock)
    })

  tx.guard_rule("a flock's week is that of its last standing delivery", weeks_are_right)

  paid_is_locked = entries.all_changes(before.entries, (_, _, now) => {
    stored = now else return true
    not (before.flocks.get(opened(stored).flock) is some(earlier)
      and opened(earlier).paid is not none)
  })

  kept_paid_is_locked = tx.keeps_rule("a paid flock's entries don't change", paid_is_locked)
  proved require kept_paid_is_locked

  deaths_need_manager = is_manager(tx) or entries.all_changes(before.entries, (_, _, now) => {
    changed = opened(now else return true)
    changed.record is not :deaths(_)
      or opened(before.flocks.get(changed.flock) else return true).week is none
  })

  kept_deaths_need_manager =
    tx.keeps_rule("only a manager changes a delivered flock's deaths", deaths_need_manager)
  proved require kept_deaths_need_manager

  // Proved as `audit.adds_nothing_late`.
  late_needs_manager = is_manager(tx) or entries.all_changes(before.entries, (_, was, now) => {
    was is not none or not is_late(before, opened(now else return true))
  })

  tx.guard_rule("only a manager adds later feed or loads to a finished flock", late_needs_manager)
}

// Whether each flock's total under this heading has moved by as much as its entries have.
fn follows_entries(before: State, after: State, heading: Heading) -> Bool {
  after.entries.totals_match(
    before.entries,
    key: stored => opened(stored).flock,
    amount: stored => opened(stored).tally().under(heading),
    totals: after.flocks,
    totals_before: before.flocks,
    total: stored => opened(stored).tally.under(heading),
  )
}

fn has_right_week(state: State, flock_id: Str) -> Bool {
  stored = state.flocks.get(flock_id) else return false
  opened(stored).week == last_delivery(state, flock_id).map(date => calendar.week_of(date))
}

fn last_delivery(state: State, flock_id: Str) -> Day? {
  deliveries = state.entries.all_by(it => it.standing_delivery).under(flock_id)
  deliveries.reversed().limit(1).values().first().map(delivery => opened(delivery).date)
}

// Whether it's feed or a load for a finished flock, and is dated after that flock's last delivery.
fn is_late(state: State, added: Entry) -> Bool {
  added.record is :feed(_) | :delivery(_, _)
    and opened(state.flocks.get(added.flock) else return false).is_finished()
    and last_delivery(state, added.flock) is some(last)
    and added.date > last
}

// ## Payments

fn payment_rules(before: State, after: State, edit tx: Tx) {
  payments = after.payments
  payments_stay =
    payments.all_changes(before.payments, (_, was, _) => was is none and is_manager(tx))
  kept_payments_stay =
    tx.keeps_rule("a manager makes a payment, and it never changes", payments_stay)
  proved require kept_payments_stay

  payments_are_signed = payments.all_changes(before.payments, (_, _, now) => {
    Payment { by, at, .. } = opened(now else return true)
    by == tx.user_id and at == tx.now
  })

  kept_payments_are_signed =
    tx.keeps_rule("a payment says who made it, and when", payments_are_signed)
  proved require kept_payments_are_signed

  // Proved as `audit.pays_only_what_is_owed` and `audit.pays_only_on_record`, except that a
  // reversal's week is closed.
  paid_in_order = payments.all_changes(before.payments, (_, _, now) => {
    stored = now else return true
    is_payable(after, stored)
  })

  tx.guard_rule(
    "a payment is to the grower of a reconciled flock, for a closed week",
    paid_in_order,
  )

  // Proved as `audit.payments_add_up`.
  payments_add_up = payments.totals_match(
    before.payments,
    key: stored => opened(stored).flock,
    amount: stored => opened(stored).amount.units,
    totals: after.flocks,
    totals_before: before.flocks,
    total: stored => opened(stored).paid?.units else 0,
  )
  tx.guard_rule("a flock's payments add up to what it was settled at", payments_add_up)
}

fn is_payable(state: State, stored: Private<Payment>) -> Bool {
  Payment { flock, week, .. } = opened(stored)
  paid_for = state.flocks.get(flock) else return false
  paid_for.owner == stored.owner
    and opened(paid_for).tally.is_reconciled()
    and opened(paid_for).week == week
    and state.weeks.has(week)
}

// ## Closed weeks

fn week_rules(before: State, after: State, edit tx: Tx) {
  weeks = after.weeks
  weeks_stay_closed =
    weeks.all_changes(before.weeks, (_, _, now) => now is not none and is_manager(tx))
  kept_weeks_stay_closed =
    tx.keeps_rule("a manager closes a week, and it stays closed", weeks_stay_closed)
  proved require kept_weeks_stay_closed

  closed_in_order = weeks.all_changes(before.weeks, (week, was, now) => {
    if was is none and now is some(closed) { is_closing(tx, week, closed) } else { true }
  })

  kept_closed_in_order =
    tx.keeps_rule("a week is closed once it's over, in the closer's name", closed_in_order)
  proved require kept_closed_in_order

  only_corrected = weeks.all_changes(before.weeks, (_, was, now) => {
    is_correcting(tx, was else return true, now else return true)
  })

  kept_only_corrected =
    tx.keeps_rule("a closed week can only gain a correction, in its author's name", only_corrected)
  proved require kept_only_corrected
}

fn is_closing(tx: Tx, week: Week, closed: ClosedWeek) -> Bool {
  closed == ClosedWeek { by: tx.user_id, at: tx.now } and calendar.has_ended(week, tx.now)
}

fn is_correcting(tx: Tx, earlier: ClosedWeek, later: ClosedWeek) -> Bool {
  added = later.corrections.last() else return false
  added.by == tx.user_id
    and added.at == tx.now
    and later.by == earlier.by
    and later.at == earlier.at
    and later.corrections[..later.corrections.size - 1] == earlier.corrections
}

// ## Rates

fn rate_rules(before: State, after: State, edit tx: Tx) {
  rates = after.rates
  manager_sets_rates = rates.all_changes(before.rates, (_, _, _) => is_manager(tx))
  kept_manager_sets_rates = tx.keeps_rule("only a manager sets rates", manager_sets_rates)
  proved require kept_manager_sets_rates

  settings_stay = rates.all_changes(before.rates, (_, was, _) => was is none)
  kept_settings_stay = tx.keeps_rule("a setting of rates is never altered or lost", settings_stay)
  proved require kept_settings_stay

  set_in_order = rates.all_changes(before.rates, (key, _, now) => {
    Setting { by, at, .. } = now else return true
    by == tx.user_id and at == tx.now and key.1 == before.rates.count_under(key.0)
  })

  kept_set_in_order =
    tx.keeps_rule("a new setting comes next in its week, in its author's name", set_in_order)
  proved require kept_set_in_order
}

// ## Advances, payouts and runs

fn advance_rules(before: State, after: State, edit tx: Tx) {
  advances = after.advances
  lent_by_right = advances.all_changes(before.advances, (_, was, now) => {
    Advance { by, at, voided, .. } = opened(now else return true)
    was is not none or is_managers_new_row(tx, by, at, voided)
  })

  kept_lent_by_right = tx.keeps_rule("a manager makes an advance, in their own name", lent_by_right)
  proved require kept_lent_by_right

  advances_stay = advances.all_changes(before.advances, (_, was, now) => {
    is_new_or_voided(tx, was, now, it => it.voided, it => Advance { ..it, voided: none })
  })

  kept_advances_stay = tx.keeps_rule("an advance can only be voided, by a manager", advances_stay)
  proved require kept_advances_stay
}

fn payout_rules(before: State, after: State, edit tx: Tx) {
  State { payouts, runs, .. } = after
  sent_by_right = payouts.all_changes(before.payouts, (_, was, now) => {
    Payout { by, at, voided, .. } = opened(now else return true)
    was is not none or is_managers_new_row(tx, by, at, voided)
  })

  kept_sent_by_right = tx.keeps_rule("a manager makes a payout, in their own name", sent_by_right)
  proved require kept_sent_by_right

  payouts_stay = payouts.all_changes(before.payouts, (_, was, now) => {
    is_new_or_voided(tx, was, now, it => it.voided, it => Payout { ..it, voided: none })
  })

  kept_payouts_stay = tx.keeps_rule("a payout can only be voided, by a manager", payouts_stay)
  proved require kept_payouts_stay

  runs_stay = runs.all_changes(before.runs, (_, was, now) => {
    was is none and is_manager(tx) and now?.by == tx.user_id and now?.at == tx.now
  })

  kept_runs_stay =
    tx.keeps_rule("a manager makes a run, in their own name, and it never changes", runs_stay)
  proved require kept_runs_stay

  // Nothing is proved in this one's place.
  runs_are_whole = runs.all_changes(before.runs, (_, _, now) => {
    made = now else return true
    made.payouts == payouts.size() - before.payouts.size()
      and made.total.units
        == payouts.total_change(before.payouts, stored => opened(stored).split.amount.units)
  })
    and payouts.all_new_values(
      before.payouts,
      stored => opened(stored).run,
      id => { runs.has(id) and not before.runs.has(id) },
    )

  tx.guard_rule("a run is saved with all of its payouts", runs_are_whole)
}

// Whether an advance or a payout with these fields is standing, and is this manager's, made just
// now.
fn is_managers_new_row(tx: Tx, by: Str, at: Moment, voided: Voiding?) -> Bool {
  is_manager(tx) and by == tx.user_id and at == tx.now and voided is none
}

// Whether an advance or a payout is new, or else this manager has just voided it and changed
// nothing else. `unvoided` returns a row without its voiding.
fn is_new_or_voided<T: Copy + Owned + Equal>(
  tx: Tx,
  was: Private<T>?,
  now: Private<T>?,
  voiding_of: fn(T) -> Voiding?,
  unvoided: fn(T) -> T,
) -> Bool {
  (earlier, later) = (opened(was else return true), opened(now else return false))
  voided = voiding_of(later)
  was?.owner == now?.owner
    and is_manager(tx)
    and voided?.by == tx.user_id
    and voided?.at == tx.now
    and earlier == unvoided(later)
}

// ## Ledgers

fn ledger_rules(before: State, after: State, edit tx: Tx) {
  State { flocks, payments, advances, ledgers, .. } = after
  manager_keeps_ledgers = ledgers.all_changes(before.ledgers, (grower, _, now) => {
    is_manager(tx) and now?.owner == grower
  })

  kept_manager_keeps_ledgers =
    tx.keeps_rule("a manager changes a ledger, and it stays its grower's", manager_keeps_ledgers)
  proved require kept_manager_keeps_ledgers

  // Nothing is proved in place of these two.
  advances_add_up = advances.totals_match(
    before.advances,
    key: stored => stored.owner,
    amount: stored => if opened(stored).voided is none { opened(stored).amount.units } else { 0 },
    totals: ledgers,
    totals_before: before.ledgers,
    total: stored => opened(stored).advanced.units,
  )
  tx.guard_rule("a ledger has the total of its grower's standing advances", advances_add_up)

  payouts_add_up = follows_payouts(before, after, it => it.amount, it => it.paid_out)
    and follows_payouts(before, after, it => it.recovered, it => it.recovered)
  tx.guard_rule("a ledger has the totals of its grower's standing payouts", payouts_add_up)

  pay_is_apart = ledgers.all_changes(before.ledgers, (_, _, _) => false)
    or (flocks.all_changes(before.flocks, (_, _, _) => false)
      and payments.all_changes(before.payments, (_, _, _) => false))
  kept_pay_is_apart = tx.keeps_rule("no change to a ledger changes a flock's pay", pay_is_apart)
  proved require kept_pay_is_apart
}

// Whether one total in each ledger has moved by as much as that part of its standing payouts has.
fn follows_payouts(
  before: State,
  after: State,
  part: fn(Split) -> Money,
  total: fn(Ledger) -> Money,
) -> Bool {
  after.payouts.totals_match(
    before.payouts,
    key: stored => stored.owner,
    amount: stored => if opened(stored).voided is none {
      part(opened(stored).split).units
    } else {
      0
    },
    totals: after.ledgers,
    totals_before: before.ledgers,
    total: stored => total(opened(stored)).units,
  )
}
