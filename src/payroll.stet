// The changes to what growers have been lent and sent. Each keeps the grower's ledger in step.
import codec
import json { Json }
import sha256
import server/members { Members }
import server/private_rows { Private }
import server/saved_state { Tx }
import ./access { Viewer }
import ./advance { Advance, Loan }
import ./books
import ./entry { Reason }
import ./pay { Money }
import ./payout { Split }
import ./state { State }

// Returns the new advance and its id.
pub fn lend(
  edit state: State,
  edit tx: Tx,
  grower: Str,
  amount: Loan,
  note: Reason,
) -> (Text, Advance) {
  viewer = access.writer_for(tx)
  viewer.require_manager()
  books.require_grower(tx, grower)
  var totals = access.ledger(state, viewer, grower)
  totals.add_advance(amount)

  id = tx.new_id()
  made = Advance { amount, note, by: tx.user_id, at: tx.now }
  state.advances.insert(id, Private(grower, made))
  state.ledgers.put(grower, Private(grower, totals))
  (id, made)
}

pub data NextPayout is Json { grower: Text, name: Text, recovered: Money, amount: Money }
pub data NextRun is Json { payouts: List<NextPayout>, total: Money, version: Text }

// What a run would make now.
pub fn next_run(state: State, viewer: Viewer, accounts: Members) -> NextRun {
  viewer.require_manager()
  payouts = accounts.list().items.filter_map(account => {
    Split { recovered, amount } = try access.balance(state, viewer, account.id)?.split()
    NextPayout { grower: account.id, name: account.name, recovered, amount }
  })

  version = codec.hex(sha256.sha256(json.encode(payouts)))
  NextRun { total: payouts.sum(it => it.amount), payouts, version }
}
