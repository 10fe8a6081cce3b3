// Works out what a week's flocks have earned.
import error
import ./access { Found, Viewer }
import ./calendar { Week }
import ./pay { Rates }
import ./payment { Statement }
import ./ranking { Entrant, Outcome }
import ./state { State }
import ./tally { Tally }

// There's no statement for a flock whose birds don't reconcile.
pub data Line { found: Found, statement: Statement? }

// Returns a line for each flock that was processed in the week, by the records as they are now.
pub fn lines(state: State, viewer: Viewer, week: Week) -> List<Line> {
  viewer.require_manager()
  rates = state.rates_for(week)
    else fail error.conflict("No pay rates have been set for that week.", code: "no_rates")
  flocks =
    state.flocks.all_with_key(it => it.week, week).keys().map(id => access.flock(state, viewer, id))
  outcomes =
    ranking.outcomes(rates, flocks.map(it => Entrant { grower: it.grower, tally: it.flock.tally }))

  var result = List<Line>()
  for i, found in take flocks {
    statement = outcomes[i].map(outcome => statement_of(rates, found.flock.tally, outcome))
    result.push(Line { found, statement })
  }

  result
}

fn statement_of(rates: Rates, totals: Tally, outcome: Outcome) -> Statement {
  Outcome { others, other_growers, base, bonus } = outcome
  Statement {
    totals,
    conversion: tally.conversion(totals.feed_kg, totals.live_weight_kg),
    average: tally.conversion(others.feed, others.weight),
    other_growers,
    rates,
    base,
    bonus,
  }
}
