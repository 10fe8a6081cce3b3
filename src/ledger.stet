// The totals of a grower's standing advances and payouts.
import server/store
import ./advance { Loan }
import ./pay { Money }

pub type Ledger { pub readonly advanced: Money = 0 }

pub Ledger is store.Row

pub fn Ledger.new() -> Ledger { Ledger {} }

pub fn Ledger.add_advance(edit self, amount: Loan) { @advanced += amount }
