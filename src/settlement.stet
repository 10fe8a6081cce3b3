// Works out what a week's flocks have earned, and pays it.
import error
import json { Json }
import server/private_rows { Private }
import server/saved_state { Tx }
import ./access { Found, Viewer }
import ./audit
import ./calendar { Week }
import ./ids { payment_id }
import ./pay { Money, Rates }
import ./payment { Cause, Payment, Statement }
import ./payout_audit
import ./ranking { Entrant, Outcome }
import ./reason { Reason }
import ./report { Report }
import ./state { ClosedWeek, Correction, State }
import ./tally { Tally }

// There's no statement for a flock whose birds don't reconcile.
pub data Line { found: Found, statement: Statement? }

// What settling the week now would pay for this flock, or none if it would make no payment.
pub fn Line.due(self) -> Money? {
  earned = (try @statement).earned()
  paid = @found.flock.paid else return earned
  if earned == paid { none } else { earned - paid }
}

// Whether it has that flock as it's stored, and a statement that's right for it if it reconciles.
spec fn Line.is_for(self, state: State, week: Week, id: Text) -> Bool {
  @found.id == id
    and @found.is_in(state)
    and if @statement is some(statement) {
      ranking.reconciles(@found.flock.tally) and audit.is_statement_for(state, week, id, statement)
    } else {
      not ranking.reconciles(@found.flock.tally)
    }
}

// A change that settles a week as the audit requires pays each flock just what its line had as due.
// README.md's promise that a version pays what was read rests on this, through `pay_what_is_due`.
proof fn settling_pays_what_was_due(before: State, after: State, week: Week, id: Text, line: Line) {
  require audit.flocks_of(before, week).has(id), line.is_for(before, week, id)
  require audit.pays_only_what_is_owed(before, after), audit.pays_whole_week(before, after, week)
  claim audit.pays_just(before, after, id, line.due())

  audit.pays_up_to_statement(before, after, week, id, line.statement)
}

// Returns a line for each flock that was processed in the week, by the records as they are now.
pub fn lines(state: State, viewer: Viewer, week: Week) -> List<Line> {
  spec ids = audit.flocks_of(state, week)
  claim succeeds == (viewer.is_manager() and state.rates_for(week) is not none)
  claim if succeeds {
    result.size == ids.size and every i, line in result { line.is_for(state, week, ids[i]) }
  }

  viewer.require_manager()
  rates = state.rates_for(week)
    else fail error.conflict("No pay rates have been set for that week.", code: "no_rates")
  flocks = state.flocks_in(week).map(id => access.flock(state, viewer, id))
  entrants = flocks.map(it => Entrant { grower: it.grower, tally: it.flock.tally })
  prove every i, entrant in entrants { identical(entrant, audit.entrant_at(state, ids[i])) }
  prove identical(entrants, audit.entrants_of(state, week))
  outcomes = ranking.outcomes(rates, entrants)

  var result = List<Line>()
  for i, found in take flocks {
    invariant result.size == i and every j, line in result { line.is_for(state, week, ids[j]) }

    statement = outcomes[i].map(outcome => statement_of(rates, found.flock.tally, outcome))
    result.push(Line { found, statement })
  }

  result
}

fn statement_of(rates: Rates, totals: Tally, outcome: Outcome) -> Statement {
  claim result.rates == rates and audit.shows(result, totals, outcome)

  Outcome { others, other_growers, base, bonus } = outcome
  Statement {
    totals,
    conversion: tally.conversion(totals.feed_kg, totals.live_weight_kg),
    average: tally.conversion(others.feed, others.weight),
    other_growers,
    rates,
    base,
    bonus,
  }
}

// How many payments were made, what they came to, and which flocks didn't reconcile.
pub data Summary is Json { payments: Int = 0, total: Money = 0, held: List<Text> = [] }

// Pays each of the week's flocks that reconciles. The others are held, so that one grower's dispute
// doesn't keep everyone waiting.
pub fn close(edit state: State, edit tx: Tx, week: Week, version: Text?) -> Summary {
  access.writer_for(tx).require_manager()
  if state.weeks.has(week) {
    fail error.conflict("That week is closed.", code: "already_closed")
  }

  if not calendar.has_ended(week, tx.now) {
    fail error.conflict("That week isn't over yet.", code: "week_not_over")
  }

  summary = pay_what_is_due(edit state, edit tx, week, version)
  state.weeks.insert(week, ClosedWeek { by: tx.user_id, at: tx.now })
  summary
}

// Settles a closed week again, by its records and rates as they are now. That pays the flocks that
// were held, late or reopened, and adjusts any whose pay has moved with the average.
pub fn correct(
  edit state: State,
  edit tx: Tx,
  week: Week,
  reason: Reason,
  version: Text?,
) -> Summary {
  access.writer_for(tx).require_manager()
  var closed = state.weeks.get(week)
    else fail error.conflict("That week hasn't been closed.", code: "not_closed")
  summary = pay_what_is_due(edit state, edit tx, week, version)
  closed.corrections.push(Correction { reason, by: tx.user_id, at: tx.now })
  state.weeks.put(week, closed)
  summary
}

// `version` is that of the report which the manager read, if they sent it.
fn pay_what_is_due(edit state: State, edit tx: Tx, week: Week, version: Text?) -> Summary {
  claim if succeeds and audit.passes(old state) { audit.passes(state) }
  claim if succeeds and payout_audit.adds_up(old state) { payout_audit.adds_up(state) }
  claim if succeeds {
    audit.pays_only_what_is_owed(old state, state) and audit.pays_whole_week(old state, state, week)
  }

  claim if succeeds { audit.pays_just_one_week(old state, state, week) }
  claim if succeeds { audit.only_pays(old state, state, tx.user_id, tx.now) }

  // It pays each flock what the week's report has as due. With a version, it pays only if that's
  // the report's version.
  claim if succeeds {
    every line in lines(old state, access.writer_for(old tx), week) {
      audit.pays_just(old state, state, line.found.id, line.due())
    }
  }

  claim if succeeds and version is some(seen) {
    seen == Report(old state, week, lines(old state, access.writer_for(old tx), week)).version()
  }

  current = lines(state, access.writer_for(tx), week)
  if version is some(seen) and seen != Report(state, week, current).version() {
    fail error.conflict(
      "That week has changed since it was read. Read it again.",
      code: "week_changed",
    )
  }

  spec start = state
  spec ids = audit.flocks_of(state, week)

  // The proof goes a flock at a time: none is settled at the start, and each is paid or skipped.
  proof audit.settling_starts(start, week)

  var summary = Summary {}
  change_id = tx.new_id()
  for at, line in current {
    // Both audits pass after each payment, and not just at the end.
    invariant if audit.passes(start) { audit.passes(state) }
    invariant if payout_audit.adds_up(start) { payout_audit.adds_up(state) }
    invariant audit.is_settled_so_far(start, state, week, ids, at)
    invariant audit.only_pays(start, state, tx.user_id, tx.now)

    prove line.is_for(start, week, ids[at])
    spec was = state
    if line.statement is none { summary.held.push(line.found.id) }
    if line.statement is some(statement) and line.due() is not none {
      summary.total += pay_flock(edit state, tx, change_id, line.found.id, statement)
      summary.payments += 1
      proof audit.settling_pays(start, was, state, week, ids, at, statement)
    } else {
      proof audit.settling_skips(start, state, week, ids, at, line.statement)
    }
  }

  proof audit.settling_ends(start, state, week, ids)
  prove every i, line in current { audit.pays_just(start, state, line.found.id, line.due()) } by {
    settling_pays_what_was_due(start, state, week, ids[i], line)
  }

  summary
}

// Returns the payment's amount.
fn pay_flock(edit state: State, tx: Tx, change_id: Str, id: Str, statement: Statement) -> Money {
  claim if succeeds { audit.pays_one_flock(old state, state, id, statement) }
  claim if succeeds { audit.only_pays(old state, state, tx.user_id, tx.now) }
  claim if succeeds and audit.passes(old state) { audit.passes(state) }
  claim if succeeds and payout_audit.adds_up(old state) { payout_audit.adds_up(state) }

  var found = access.flock(state, access.writer_for(tx), id)
  cause: Cause = if found.flock.paid is none {
    :settlement(statement)
  } else {
    :adjustment(statement)
  }

  amount = found.flock.settle(statement.earned())
  save_payment(edit state, tx, change_id, found, amount, cause)
  amount
}

// Takes back a flock's pay, so that its records can be corrected. Correcting its week pays it
// again.
pub fn reopen(edit state: State, edit tx: Tx, id: Str, reason: Reason) {
  viewer = access.writer_for(tx)
  viewer.require_manager()
  var found = access.flock(state, viewer, id)
  amount = found.flock.reopen()
  change_id = tx.new_id()
  save_payment(edit state, tx, change_id, found, amount, :reversal(reason))
}

// Saves a payment along with the flock that it has changed.
fn save_payment(
  edit state: State,
  tx: Tx,
  change_id: Str,
  found: Found,
  amount: Money,
  cause: Cause,
) {
  proved require audit.flock_at(state, found.id) is some(was)
    and was.tally == found.flock.tally
    and was.week == found.flock.week
    and (found.flock.paid else 0) == (was.paid else 0) + amount
  claim if audit.passes(old state) { audit.passes(state) }
  claim if succeeds and payout_audit.adds_up(old state) { payout_audit.adds_up(state) }
  claim state.flocks.differs_only_at((old state).flocks, found.id)
  claim if succeeds { found.is_in(state) }
  claim every id: Text {
    if audit.new_payment(old state, state, id) is some(stored) {
      stored.owner == found.grower
        and audit.inside(stored) is some(made)
        and made.flock == found.id
        and made.week == found.flock.week
        and made.amount == amount
        and identical(made.cause, cause)
        and made.by == tx.user_id
        and made.at == tx.now
    } else {
      identical(state.payments.row(id), (old state).payments.row(id))
    }
  }

  week = found.flock.week else panic("only a flock that was processed is paid")
  id = payment_id(change_id, found.id)
  period = access.ledger(state, access.writer_for(tx), found.grower).period
  made = Payment { flock: found.id, week, amount, cause, by: tx.user_id, at: tx.now, period }
  spec saved = made
  state.payments.insert(id, Private(found.grower, made))
  state.flocks.put(found.id, Private(found.grower, found.flock))
  proof audit.passes_after_payment(old state, state, id, saved)
  proof payout_audit.kept_by_payment(old state, state, id)
}
