// The pay rates, which are the same for every grower.
import json { Json }
import server/http { Request, Response, SignedIn, Staff }
import server/verbs { Verbs }
import /src/access
import /src/calendar { Week }
import /src/paging { Listing, Paging }
import /src/pay { Rates }
import /src/state { database }

pub fn add_routes(edit router: http.Router<Text>) {
  router.read("GET /rates", list)

  // allow(mass-assignment): the manager chooses every rate.
  router.write("PUT /rates/:week", set)
}

data RatesView is Json { from_week: Week, rates: Rates }

// The latest week comes first.
fn list(caller: SignedIn<Text>, request: Request, wanted: Paging) -> Listing<RatesView> {
  access.viewer_for(caller).permit_seeing_rates()
  database.read(request, state => {
    paging.listing(
      state.rates.all()
        .reversed()
        .page(wanted.from, wanted.limit, (from_week, rates) => { RatesView { from_week, rates } })
    )
  })
}

fn set(caller: Staff<Text>, request: Request, week: Week, rates: Rates) -> Response {
  database.write(request, caller, (state, tx) => {
    access.writer_for(tx).require_manager()
    state.rates.put(week, rates)
    http.json_of(200, RatesView { from_week: week, rates })
  })
}
