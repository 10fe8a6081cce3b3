// The pay rates, which are the same for every grower.
import json { Json }
import server/http { Request, Response, Staff }
import server/verbs { Verbs }
import /src/access
import /src/calendar { Week }
import /src/pay { Rates }
import /src/state { database }

pub fn add_routes(edit router: http.Router<Text>) {
  // allow(mass-assignment): the manager chooses every rate.
  router.write("PUT /rates/:week", set)
}

data RatesView is Json { from_week: Week, rates: Rates }

fn set(caller: Staff<Text>, request: Request, week: Week, rates: Rates) -> Response {
  database.write(request, caller, (state, tx) => {
    access.writer_for(tx).require_manager()
    state.rates.put(week, rates)
    http.json_of(200, RatesView { from_week: week, rates })
  })
}
