// Money that was lent to a grower, to be recovered from their later pay.
import ./pay { Money }
import ./reason { Reason }
import ./voiding { Voiding }

pub type Loan = Money where 0.01 <= it <= 10_000_000

pub data Advance { amount: Loan, note: Reason, by: Text, at: Moment, voided: Voiding? = none }
