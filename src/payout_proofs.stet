// Why each kind of change leaves the payouts passing their audit.
part of payout_audit

// ## Changes to other tables

pub proof fn covers_once_with_same_rows(before: State, after: State) {
  about covers_once(before), covers_once(after)
  claim if identical(after.payouts, before.payouts)
      and identical(after.ledgers, before.ledgers)
      and covers_once(before) {
    covers_once(after)
  }
}

pub proof fn adds_up_with_same_rows(before: State, after: State) {
  about adds_up(before), adds_up(after)
  claim if identical(after.payouts, before.payouts)
      and identical(after.ledgers, before.ledgers)
      and identical(after.payments, before.payments)
      and adds_up(before) {
    adds_up(after)
  }
}

// A new payment goes in its grower's current period, which no payout covers yet.
pub proof fn kept_by_payment(before: State, after: State, payment_id: Text) {
  require identical(after.payouts, before.payouts), identical(after.ledgers, before.ledgers)
  require after.payments.differs_only_at(before.payments, payment_id)
  require before.payments.row(payment_id) is none
  require after.payments.row(payment_id) is some(stored)
    and period_of(stored) == ledger_at(before, stored.owner).period
  claim if adds_up(before) { adds_up(after) }

  if adds_up(before) {
    prove every id: Text { payout_adds_up(after, id) }
  }
}

// ## Changes to a ledger

spec fn changes_one_ledger(before: State, after: State, grower: Text) -> Bool {
  identical(after.payments, before.payments)
    and after.ledgers.differs_only_at(before.ledgers, grower)
}

proof fn sent_sums_differ(state: State, grower: Text, less: Ledger, more: Ledger, periods: [Int]) {
  require every period: Int {
    is_sent(more, period) == (is_sent(less, period) or periods.has(period))
  }

  require every period: Int { not (is_sent(less, period) and periods.has(period)) }
  claim sum_sent(state, grower, more)
    == sum_sent(state, grower, less) + sum_in(state, grower, periods)
}

proof fn earnings_split(state: State, grower: Text, totals: Ledger, last: Int) {
  require every period: Int { is_sent(totals, period) == (period <= last) }
  claim sum_earned(state, grower)
    == sum_sent(state, grower, totals) + sum_after(state, grower, last)
}

spec fn differs_in_advances(was: Ledger, now: Ledger) -> Bool {
  now.paid_out == was.paid_out
    and now.recovered == was.recovered
    and now.period == was.period
    and now.owed_again == was.owed_again
}

pub proof fn kept_by_advance(before: State, after: State, grower: Text) {
  require changes_one_ledger(before, after, grower), identical(after.payouts, before.payouts)
  require differs_in_advances(ledger_at(before, grower), ledger_at(after, grower))
  claim keeps_rules(before, after)

  prove every other: Text {
    differs_in_advances(ledger_at(before, other), ledger_at(after, other))
  }

  prove if covers_once(before) { covers_once(after) }

  if adds_up(before) {
    prove every id: Text { payout_adds_up(after, id) }
    prove every other: Text { ledger_adds_up(after, other) } by {
      sent_sums_differ(before, other, ledger_at(before, other), ledger_at(after, other), [])
    }
  }
}

// Whether just this payout and its grower's ledger have changed.
spec fn saves_payout(before: State, after: State, grower: Text, id: Text, saved: Payout) -> Bool {
  changes_one_ledger(before, after, grower)
    and after.payouts.differs_only_at(before.payouts, id)
    and after.payouts.row(id)?.owner == grower
    and identical(payout_at(after, id), some(saved))
}

pub proof fn kept_by_payout(before: State, after: State, grower: Text, id: Text, made: Payout) {
  spec was = ledger_at(before, grower)
  spec now = ledger_at(after, grower)
  spec cents = made.split.amount.units + made.split.recovered.units

  require saves_payout(before, after, grower, id, made), before.payouts.row(id) is none
  require made.periods == was.owed_again + [was.period]
  require now.period == was.period + 1, now.owed_again.is_empty()
  require now.paid_out.units + now.recovered.units
    == was.paid_out.units + was.recovered.units + cents
  require if has_true_total(before, grower) {
    now.paid_out.units + now.recovered.units == sum_earned(before, grower)
  }

  claim if covers_once(before) { covers_once(after) }
  claim if has_true_total(before, grower) and adds_up(before) { adds_up(after) }

  prove every period: Int {
    made.periods.has(period) == (period == was.period or was.owed_again.has(period))
  }

  prove every other: Text {
    other == grower or identical(ledger_at(after, other), ledger_at(before, other))
  }

  if has_true_total(before, grower) and adds_up(before) {
    prove ledger_adds_up(before, grower)

    // Each of the grower's payments was sent already, or is covered now, or is in a later period.
    earnings_split(before, grower, now, was.period)
    sent_sums_differ(before, grower, was, now, made.periods)
    prove every other: Text { ledger_adds_up(after, other) }
  }
}

pub proof fn kept_by_voiding(before: State, after: State, grower: Text, id: Text, voided: Payout) {
  spec was = ledger_at(before, grower)
  spec now = ledger_at(after, grower)
  spec cents = voided.split.amount.units + voided.split.recovered.units

  require saves_payout(before, after, grower, id, voided), voided.voided is not none
  require before.payouts.row(id)?.owner == grower
  require identical(payout_at(before, id), some(Payout { ..voided, voided: none }))
  require now.period == was.period, now.owed_again == was.owed_again + voided.periods
  require now.paid_out.units + now.recovered.units
    == was.paid_out.units + was.recovered.units - cents

  claim keeps_rules(before, after)

  prove every period: Int {
    is_sent(now, period) == (is_sent(was, period) and not voided.periods.has(period))
  }

  prove every period: Int {
    stands_for(before, id, grower, period) == voided.periods.has(period)
  }

  prove every other: Text {
    other == grower or identical(ledger_at(after, other), ledger_at(before, other))
  }

  prove if covers_once(before) { covers_once(after) }
  if adds_up(before) {
    // The two rows that the voiding changes.
    prove ledger_adds_up(before, grower) and payout_adds_up(before, id)

    // It was standing, so none of its periods was owed already.
    prove every period: Int {
      if voided.periods.has(period) { is_sent(was, period) }
    }

    sent_sums_differ(before, grower, now, was, voided.periods)
    prove every other: Text { payout_adds_up(after, other) }
  }
}

// ## Making a run

// Whether payouts have only been added, by that account at that time.
pub spec fn only_adds_payouts(before: State, after: State, by: Text, at: Moment) -> Bool {
  every id: Text {
    if before.payouts.row(id) is none and payout_at(after, id) is some(made) {
      made.by == by and made.at == at and made.voided is none
    } else {
      identical(after.payouts.row(id), before.payouts.row(id))
    }
  }
}
