// The changes to what growers have been lent and sent. Each keeps the grower's ledger in step.
import codec
import error
import json { Json }
import sha256
import server/members { Members }
import server/private_rows { Private }
import server/saved_state { Tx }
import ./access { Viewer }
import ./advance { Advance, Loan }
import ./books
import ./ids
import ./pay { Money }
import ./payout { PayRun, Payout, Split }
import ./payout_audit { adds_up, covers_once, has_true_total }
import ./reason { Reason }
import ./state { State }
import ./voiding { first_voiding }

// Returns the new advance and its id.
pub fn lend(
  edit state: State,
  edit tx: Tx,
  grower: Str,
  amount: Loan,
  note: Reason,
) -> (Text, Advance) {
  claim if succeeds { payout_audit.keeps_rules(old state, state) }

  viewer = access.writer_for(tx)
  viewer.require_manager()
  books.require_grower(tx, grower)
  var totals = access.ledger(state, viewer, grower)
  totals.add_advance(amount)

  id = tx.new_id()
  made = Advance { amount, note, by: tx.user_id, at: tx.now }
  state.advances.insert(id, Private(grower, made))
  state.ledgers.put(grower, Private(grower, totals))
  proof payout_audit.kept_by_advance(old state, state, grower)
  (id, made)
}

pub data NextPayout is Json { grower: Text, name: Text, recovered: Money, amount: Money }
pub data NextRun is Json { payouts: List<NextPayout>, total: Money, version: Text }

// What a run would make now.
pub fn next_run(state: State, viewer: Viewer, accounts: Members) -> NextRun {
  viewer.require_manager()
  payouts = accounts.list().items.filter_map(account => {
    Split { recovered, amount } = try access.balance(state, viewer, account.id)?.split()
    NextPayout { grower: account.id, name: account.name, recovered, amount }
  })

  // The count of runs keeps a used version from working again once its payouts have been voided.
  version = codec.hex(sha256.sha256("{state.runs.size()} {json.encode(payouts)}"))
  NextRun { total: payouts.sum(it => it.amount), payouts, version }
}

// Makes the payouts that the manager read, and returns the new run and its id.
pub fn run(edit state: State, edit tx: Tx, version: Str) -> (Text, PayRun) {
  next = next_run(state, access.writer_for(tx), tx.members)
  if version != next.version {
    fail error.conflict(
      "The next run has changed since it was read. Read it again.",
      code: "run_changed",
    )
  }

  if next.payouts.is_empty() {
    fail error.conflict("Nobody is owed anything.", code: "nothing_owed")
  }

  id = tx.new_id()
  for due in next.payouts {
    invariant payout_audit.only_adds_payouts(old state, state, tx.user_id, tx.now)
    invariant if covers_once(old state) { covers_once(state) }

    pay_grower(edit state, tx, id, due.grower)
  }

  made = PayRun { payouts: next.payouts.size, total: next.total, by: tx.user_id, at: tx.now }
  state.runs.insert(id, made)
  (id, made)
}

fn pay_grower(edit state: State, tx: Tx, run_id: Str, grower: Str) {
  claim if succeeds {
    payout_audit.only_adds_payouts(old state, state, tx.user_id, tx.now)
  }

  claim if succeeds and covers_once(old state) { covers_once(state) }
  claim if succeeds and adds_up(old state) and has_true_total(old state, grower) { adds_up(state) }

  viewer = access.writer_for(tx)
  split = access.balance(state, viewer, grower)?.split() else panic("a run pays those who are owed")
  var totals = access.ledger(state, viewer, grower)
  periods = totals.add_payout(split)

  // Nothing is left owing.
  prove if has_true_total(state, grower) {
    totals.paid_out.units + totals.recovered.units == payout_audit.sum_earned(state, grower)
  }

  id = ids.payout_id(run_id, grower)
  made = Payout { run: run_id, periods, split, by: tx.user_id, at: tx.now }
  spec saved = made
  state.payouts.insert(id, Private(grower, made))
  state.ledgers.put(grower, Private(grower, totals))
  proof payout_audit.kept_by_payout(old state, state, grower, id, saved)
}

// Marks an advance as a mistake. Returns it, and its grower's id.
pub fn void_advance(edit state: State, tx: Tx, id: Str, reason: Reason) -> (Text, Advance) {
  claim if succeeds { payout_audit.keeps_rules(old state, state) }

  viewer = access.writer_for(tx)
  var (grower, row, totals) = access.row_to_void(state, viewer, state.advances.get(id))
  row.voided = first_voiding(tx, row.voided, reason)
  totals.remove_advance(row.amount)

  state.advances.put(id, Private(grower, row))
  state.ledgers.put(grower, Private(grower, totals))
  proof payout_audit.kept_by_advance(old state, state, grower)
  (grower, row)
}

// Marks a payout as not sent, so that its payments are owed again. Returns it, and its grower's id.
// It's apart from `void_advance`, since each has its own table, change to the ledger and lemma.
pub fn void_payout(edit state: State, tx: Tx, id: Str, reason: Reason) -> (Text, Payout) {
  claim if succeeds { payout_audit.keeps_rules(old state, state) }

  viewer = access.writer_for(tx)
  var (grower, row, totals) = access.row_to_void(state, viewer, state.payouts.get(id))
  row.voided = first_voiding(tx, row.voided, reason)
  totals.remove_payout(row)

  state.payouts.put(id, Private(grower, row))
  state.ledgers.put(grower, Private(grower, totals))
  proof payout_audit.kept_by_voiding(old state, state, grower, id, row)
  (grower, row)
}
