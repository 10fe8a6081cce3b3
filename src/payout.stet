// The money that growers are sent.
import json { Json }
import ./pay { Money }
import ./voiding { Voiding }

// What a payout keeps toward its grower's debt, and what it sends. It never keeps over a quarter.
pub data Split { recovered: Money, amount: Money } where 0 <= recovered.units <= amount.units / 3

// It covers those of its grower's payments that were made in `periods` (see ledger.stet).
pub data Payout {
  run: Text,
  periods: List<Int>,
  split: Split,
  by: Text,
  at: Moment,
  voided: Voiding? = none,
}

// `payouts` is how many it made, and `total` is the sum of their amounts.
pub data PayRun is Json { payouts: Int, total: Money, by: Text, at: Moment }
