// The totals of a grower's standing advances and payouts, and which payments they're still owed.
//
// A grower's payments fall into numbered periods, and each payout ends one. A payout covers whole
// periods, so a run writes no more for a long backlog than for one payment.
import error
import json { Json }
import server/store
import ./advance { Loan }
import ./pay { Money }
import ./payout { Payout, Split }

pub type Ledger {
  pub readonly advanced: Money = 0,
  pub readonly paid_out: Money = 0,
  pub readonly recovered: Money = 0,
  pub readonly period: Int = 0,             // the one that new payments go in
  pub readonly owed_again: List<Int> = [],  // earlier periods that no standing payout covers
}
  claim @recovered <= @advanced  // No debt is ever negative.

pub Ledger is store.Row

pub fn Ledger.new() -> Ledger { Ledger {} }

pub data Balance is Json {
  earned: Money,
  paid_out: Money,
  recovered: Money,
  owed: Money,
  debt: Money,
}

// `earned` is the sum of the grower's payments.
pub fn Ledger.balance(self, earned: Money) -> Balance {
  claim result.debt >= 0

  Balance {
    earned,
    paid_out: @paid_out,
    recovered: @recovered,
    owed: earned - @paid_out - @recovered,
    debt: @advanced - @recovered,
  }
}

// What a run would pay on this balance, or none if it would make no payout.
pub fn Balance.split(self) -> Split? {
  require @debt >= 0
  claim (result is not none) == (@owed > 0)
  claim if result is some(Split { recovered, amount }) {
    amount + recovered == @owed
      and recovered <= @debt
      and 4 * recovered.units <= @owed.units
      and (recovered == @debt or 4 * (recovered.units + 1) > @owed.units)
  }

  // However much a grower has borrowed, they're sent something.
  claim if result is some(split) { split.amount > 0 }

  if @owed <= 0 { return none }
  recovered = min(@debt, Money.units(@owed.units / 4))
  Split { recovered, amount: @owed - recovered }
}

pub fn Ledger.add_advance(edit self, amount: Loan) { @advanced += amount }

pub fn Ledger.remove_advance(edit self, amount: Loan) {
  if amount > @advanced - @recovered {
    fail error.conflict("Less than that is left of the grower's debt.", code: "advance_recovered")
  }

  @advanced -= amount
}

// Counts a payout of all that's owed, and returns the periods that it covers.
pub fn Ledger.add_payout(edit self, split: Split) -> List<Int> {
  require split.recovered <= @advanced - @recovered

  covered = replace(edit @owed_again, []) + [@period]
  @paid_out += split.amount
  @recovered += split.recovered
  @period += 1
  covered
}

// It has to have been added earlier.
pub fn Ledger.remove_payout(edit self, removed: Payout) {
  @paid_out -= removed.split.amount
  @recovered -= removed.split.recovered
  @owed_again += removed.periods
}
