// The totals of a grower's standing advances and payouts.
import json { Json }
import server/store
import ./advance { Loan }
import ./pay { Money }

pub type Ledger {
  pub readonly advanced: Money = 0,
  pub readonly paid_out: Money = 0,
  pub readonly recovered: Money = 0,
}
  claim @recovered <= @advanced  // No debt is ever negative.

pub Ledger is store.Row

pub fn Ledger.new() -> Ledger { Ledger {} }

pub data Balance is Json {
  earned: Money,
  paid_out: Money,
  recovered: Money,
  owed: Money,
  debt: Money,
}

// `earned` is the sum of the grower's payments.
pub fn Ledger.balance(self, earned: Money) -> Balance {
  claim result.debt >= 0

  Balance {
    earned,
    paid_out: @paid_out,
    recovered: @recovered,
    owed: earned - @paid_out - @recovered,
    debt: @advanced - @recovered,
  }
}

pub fn Ledger.add_advance(edit self, amount: Loan) { @advanced += amount }
