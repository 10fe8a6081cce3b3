// The changes to what growers have been lent and sent. Each keeps the grower's ledger in step.
import server/private_rows { Private }
import server/saved_state { Tx }
import ./access
import ./advance { Advance, Loan }
import ./books
import ./entry { Reason }
import ./state { State }

// Returns the new advance and its id.
pub fn lend(
  edit state: State,
  edit tx: Tx,
  grower: Str,
  amount: Loan,
  note: Reason,
) -> (Text, Advance) {
  viewer = access.writer_for(tx)
  viewer.require_manager()
  books.require_grower(tx, grower)
  var totals = access.ledger(state, viewer, grower)
  totals.add_advance(amount)

  id = tx.new_id()
  made = Advance { amount, note, by: tx.user_id, at: tx.now }
  state.advances.insert(id, Private(grower, made))
  state.ledgers.put(grower, Private(grower, totals))
  (id, made)
}
