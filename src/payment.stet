// The payments that are made for flocks, and the statements that explain them.
import json { Json }
import ./calendar { Week }
import ./pay { Money, Rates }
import ./reason { Reason }
import ./tally { Conversion, Tally }

// How a flock's pay was worked out.
pub data Statement {
  totals: Tally,
  conversion: Conversion?,
  average: Conversion?,  // that of the other growers' flocks
  other_growers: Int,
  rates: Rates,
  base: Money,
  bonus: Money,
}

pub Statement is Json { writes_null = true }

pub fn Statement.earned(self) -> Money { @base + @bonus }

pub type Cause =
  | settlement(Statement)  // all that an unpaid flock has earned
  // the difference, when a paid flock turns out to have earned more or less
  | adjustment(Statement)
  | reversal(Reason)  // all that a flock had been paid, taken back so that it can be corrected

pub data Payment {
  flock: Text,
  week: Week,
  amount: Money,
  cause: Cause,
  by: Text,
  at: Moment,
  period: Int = 0,  // how many payouts its grower had had by then
}

pub fn Payment.statement(self) -> Statement? {
  match @cause {
    :settlement(worked_out) | :adjustment(worked_out) => worked_out
    :reversal(_) => none
  }
}
