// The pay rates, which are the same for every grower.
import json { Json }
import server/http { Request, Response, SignedIn, Staff }
import server/verbs { Verbs }
import /src/access
import /src/calendar { Week }
import /src/paging { Listing, Paging }
import /src/pay { Rates }
import /src/state { Setting, database }

pub fn add_routes(edit router: http.Router<Text>) {
  router.read("GET /rates", list)
  router.read("GET /rates/:week/history", history)

  // allow(mass-assignment): the manager chooses every rate.
  router.write("PUT /rates/:week", set)
}

data RatesView is Json { from_week: Week, rates: Rates }

// The latest week comes first.
fn list(caller: SignedIn<Text>, request: Request, wanted: Paging) -> Listing<RatesView> {
  access.viewer_for(caller).permit_seeing_rates()
  database.read(request, state => {
    paging.listing(state.rates.all().reversed().page(wanted.from, wanted.limit, (key, setting) => {
      (from_week, number) = key
      is_replaced = state.rates.has((from_week, number + 1))
      if is_replaced { none } else { some(RatesView { from_week, rates: setting.rates }) }
    }))
  })
}

// The settings that were made for just this week, newest first.
fn history(
  caller: SignedIn<Text>,
  request: Request,
  week: Week,
  wanted: Paging,
) -> Listing<Setting> {
  access.viewer_for(caller).require_manager()
  database.read(request, state => {
    rows = state.rates.all().under(week).reversed()
    paging.listing(rows.page(wanted.from, wanted.limit, (_, setting) => some(setting)))
  })
}

fn set(caller: Staff<Text>, request: Request, week: Week, rates: Rates) -> Response {
  database.write(request, caller, (state, tx) => {
    access.writer_for(tx).require_manager()
    setting = Setting { rates, by: tx.user_id, at: tx.now }
    state.rates.insert((week, state.rates.count_under(week)), setting)
    http.json_of(200, RatesView { from_week: week, rates })
  })
}
