// Works out what a week's flocks have earned, and pays it.
import error
import json { Json }
import server/private_rows { Private }
import server/saved_state { Tx }
import ./access { Found, Viewer }
import ./calendar { Week }
import ./pay { Money, Rates }
import ./payment { Payment, Statement }
import ./ranking { Entrant, Outcome }
import ./state { ClosedWeek, State }
import ./tally { Tally }

// There's no statement for a flock whose birds don't reconcile.
pub data Line { found: Found, statement: Statement? }

// Returns a line for each flock that was processed in the week, by the records as they are now.
pub fn lines(state: State, viewer: Viewer, week: Week) -> List<Line> {
  viewer.require_manager()
  rates = state.rates_for(week)
    else fail error.conflict("No pay rates have been set for that week.", code: "no_rates")
  flocks =
    state.flocks.all_with_key(it => it.week, week).keys().map(id => access.flock(state, viewer, id))
  outcomes =
    ranking.outcomes(rates, flocks.map(it => Entrant { grower: it.grower, tally: it.flock.tally }))

  var result = List<Line>()
  for i, found in take flocks {
    statement = outcomes[i].map(outcome => statement_of(rates, found.flock.tally, outcome))
    result.push(Line { found, statement })
  }

  result
}

fn statement_of(rates: Rates, totals: Tally, outcome: Outcome) -> Statement {
  Outcome { others, other_growers, base, bonus } = outcome
  Statement {
    totals,
    conversion: tally.conversion(totals.feed_kg, totals.live_weight_kg),
    average: tally.conversion(others.feed, others.weight),
    other_growers,
    rates,
    base,
    bonus,
  }
}

// How many payments were made, what they came to, and which flocks didn't reconcile.
pub data Summary is Json { payments: Int = 0, total: Money = 0, held: List<Text> = [] }

// Pays each of the week's flocks that reconciles. The others are held, so that one grower's dispute
// doesn't keep everyone waiting.
pub fn close(edit state: State, edit tx: Tx, week: Week) -> Summary {
  access.writer_for(tx).require_manager()
  if state.weeks.has(week) {
    fail error.conflict("That week is closed.", code: "already_closed")
  }

  if not calendar.has_ended(week, tx.now) {
    fail error.conflict("That week isn't over yet.", code: "week_not_over")
  }

  state.weeks.insert(week, ClosedWeek { by: tx.user_id, at: tx.now })
  pay_what_is_due(edit state, edit tx, week)
}

fn pay_what_is_due(edit state: State, edit tx: Tx, week: Week) -> Summary {
  var summary = Summary {}
  for line in lines(state, access.writer_for(tx), week) {
    statement = line.statement else {
      summary.held.push(line.found.id)
      continue
    }

    summary.total += pay_flock(edit state, edit tx, week, line.found.id, statement)
    summary.payments += 1
  }

  summary
}

// Returns the payment's amount.
fn pay_flock(edit state: State, edit tx: Tx, week: Week, id: Str, statement: Statement) -> Money {
  var found = access.flock(state, access.writer_for(tx), id)
  amount = found.flock.settle(statement.earned())
  made = Payment {
    flock: id,
    week,
    amount,
    cause: :settlement(statement),
    by: tx.user_id,
    at: tx.now,
  }

  state.payments.insert(tx.new_id(), Private(found.grower, made))
  state.flocks.put(id, Private(found.grower, found.flock))
  amount
}
