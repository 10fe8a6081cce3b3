// What an auditor would check of advances and payouts. As with audit.stet, none of this runs: the
// end of `State.rules` and `payroll.pay_grower` have it proved, and payout_proofs.stet has the
// lemmas.
part payout_proofs

import server/private_rows { Private }
import ./audit { inside }
import ./ledger { Ledger }
import ./payment { Payment }
import ./payout { Payout }
import ./state { State }

pub spec fn payout_at(state: State, id: Text) -> Payout? { inside(try state.payouts.row(id)) }

pub spec fn ledger_at(state: State, grower: Text) -> Ledger {
  stored = state.ledgers.row(grower) else return Ledger()
  inside(stored) else Ledger()
}

// Whether the payout covers the grower's payments of that period, and hasn't been voided.
spec fn stands_for(state: State, id: Text, grower: Text, period: Int) -> Bool {
  state.payouts.row(id)?.owner == grower
    and payout_at(state, id) is some(made)
    and made.voided is none
    and made.periods.has(period)
}

// Whether the ledger has that period down as paid out.
spec fn is_sent(totals: Ledger, period: Int) -> Bool {
  period < totals.period and not totals.owed_again.has(period)
}

spec fn owes_only_past_periods(totals: Ledger) -> Bool {
  every period: Int {
    if totals.owed_again.has(period) { period < totals.period }
  }
}

// No payment is covered by two standing payouts, or by one while its ledger has it down as owed.
pub spec fn covers_once(state: State) -> Bool {
  opaque
  (every grower: Text { owes_only_past_periods(ledger_at(state, grower)) }) and every id: Text {
    every grower: Text {
      every period: Int {
        if stands_for(state, id, grower, period) {
          is_sent(ledger_at(state, grower), period)
            and every other: Text { other == id or not stands_for(state, other, grower, period) }
        }
      }
    }
  }
}

// ## Sums, in cents

spec fn cents_to(stored: Private<Payment>, grower: Text) -> Int {
  if stored.owner == grower and inside(stored) is some(made) { made.amount.units } else { 0 }
}

spec fn period_of(stored: Private<Payment>) -> Int { inside(stored)?.period else 0 }

pub spec fn sum_earned(state: State, grower: Text) -> Int {
  state.payments.sum(it => cents_to(it, grower))
}

spec fn sum_in(state: State, grower: Text, periods: [Int]) -> Int {
  state.payments.sum(it => if periods.has(period_of(it)) { cents_to(it, grower) } else { 0 })
}

spec fn sum_after(state: State, grower: Text, period: Int) -> Int {
  state.payments.sum(it => if period_of(it) > period { cents_to(it, grower) } else { 0 })
}

spec fn sum_sent(state: State, grower: Text, totals: Ledger) -> Int {
  state.payments.sum(it => if is_sent(totals, period_of(it)) { cents_to(it, grower) } else { 0 })
}

// What it sent and recovered is just the sum of the payments that it covers. Their periods are
// over, so that stays true.
spec fn payout_adds_up(state: State, id: Text) -> Bool {
  if state.payouts.row(id) is some(stored) and inside(stored) is some(made) {
    made.split.amount.units + made.split.recovered.units
        == sum_in(state, stored.owner, made.periods)
      and every period: Int {
        if made.periods.has(period) { period < ledger_at(state, stored.owner).period }
      }
  }
}

spec fn ledger_adds_up(state: State, grower: Text) -> Bool {
  totals = ledger_at(state, grower)
  totals.paid_out.units + totals.recovered.units == sum_sent(state, grower, totals)
    and every period: Int {
      if period >= totals.period { sum_after(state, grower, period) == 0 }
    }
}

pub spec fn adds_up(state: State) -> Bool {
  opaque
  covers_once(state)
    and (every id: Text { payout_adds_up(state, id) })
    and every grower: Text { ledger_adds_up(state, grower) }
}

// Whether the store's indexes have the sum of the grower's payments. A proof can't see into their
// totals, so a payout is only proved to keep `adds_up` given this, which model.tests tests.
pub spec fn has_true_total(state: State, grower: Text) -> Bool {
  state.payments.sum_by(it => it.grower, grower)
      - state.payments.sum_by(it => it.taken_back, grower)
    == sum_earned(state, grower)
}

pub spec fn makes_no_run(before: State, after: State) -> Bool {
  every id: Text { identical(after.runs.row(id), before.runs.row(id)) }
}

pub proof fn new_state_passes() { claim covers_once(State {}) and adds_up(State {}) }

// Whether a change has kept both rules.
pub spec fn keeps_rules(before: State, after: State) -> Bool {
  (if covers_once(before) { covers_once(after) }) and if adds_up(before) { adds_up(after) }
}
