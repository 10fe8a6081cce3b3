// A manager's view of each week.
import format
import json { Json }
import time { Date }
import server/http { Request, Response, SignedIn, Staff }
import server/verbs { Verbs }
import /src/access
import /src/calendar { Week }
import /src/paging { Listing, Paging }
import /src/reason { Reason }
import /src/report { Report }
import /src/settlement
import /src/state { database }

pub fn add_routes(edit router: http.Router<Text>) {
  router.read("GET /weeks", list)
  router.read("GET /weeks/:week", show)
  router.write("POST /weeks/:week/close", close)
  router.write("POST /weeks/:week/corrections", correct)
}

data ClosedWeekView is Json { week: Date, flocks: Int, held: Int, needs_correction: Bool }

// The closed weeks, latest first.
fn list(caller: SignedIn<Text>, request: Request, wanted: Paging) -> Listing<ClosedWeekView> {
  viewer = access.viewer_for(caller)
  viewer.require_manager()
  database.read(request, state => {
    paging.listing(state.weeks.all().reversed().page(wanted.from, wanted.limit, (week, _) => {
      lines = settlement.lines(state, viewer, week)
      ClosedWeekView {
        week,
        flocks: lines.size,
        held: lines.count(line => line.statement is none),
        needs_correction: lines.any(line => line.due() is not none),
      }
    }))
  })
}

data WeekView is Json { report: format.Flat<Report>, version: Text }

fn show(caller: SignedIn<Text>, request: Request, week: Week) -> WeekView {
  database.read(request, state => {
    shown = Report(state, week, settlement.lines(state, access.viewer_for(caller), week))
    WeekView { version: shown.version(), report: format.Flat(shown) }
  })
}

data Closing is Json { version: Text? }

// A close needs no body. It refuses one that can't be read, which may have held a version.
fn close(
  caller: Staff<Text>,
  request: Request,
  week: Week,
  body: http.Body,
  closing: http.Later<Closing>,
) -> Response {
  version = if body.bytes.trim().is_empty() { none } else { closing.read().version }
  database.write(request, caller, (state, tx) => {
    http.json_of(200, settlement.close(edit state, edit tx, week, version))
  })
}

data NewCorrection is Json { reason: Reason, version: Text? }

fn correct(caller: Staff<Text>, request: Request, week: Week, new: NewCorrection) -> Response {
  database.write(request, caller, (state, tx) => {
    http.json_of(200, settlement.correct(edit state, edit tx, week, new.reason, new.version))
  })
}
