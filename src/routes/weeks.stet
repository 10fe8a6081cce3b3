// A manager's view of each week.
import json { Json }
import time { Date }
import server/http { Request, Response, SignedIn, Staff }
import server/verbs { Verbs }
import /src/access
import /src/calendar { Week }
import /src/entry { Why }
import /src/paging { Listing, Paging }
import /src/pay { Money }
import /src/payment { Statement }
import /src/settlement { Line }
import /src/state { ClosedWeek, database }

pub fn add_routes(edit router: http.Router<Text>) {
  router.read("GET /weeks", list)
  router.read("GET /weeks/:week", show)
  router.write("POST /weeks/:week/close", close)
  router.write("POST /weeks/:week/corrections", correct)
}

data ClosedWeekView is Json { week: Date, flocks: Int, held: Int, needs_correction: Bool }

// The closed weeks, latest first.
fn list(caller: SignedIn<Text>, request: Request, wanted: Paging) -> Listing<ClosedWeekView> {
  viewer = access.viewer_for(caller)
  viewer.require_manager()
  database.read(request, state => {
    paging.listing(state.weeks.all().reversed().page(wanted.from, wanted.limit, (week, _) => {
      lines = settlement.lines(state, viewer, week)
      ClosedWeekView {
        week,
        flocks: lines.size,
        held: lines.count(line => line.statement is none),
        needs_correction: lines.any(line => line.due() is not none),
      }
    }))
  })
}

data LineView {
  flock: Text,
  grower: Text,
  house: Text,
  birds_unaccounted: Int,
  statement: Statement?,
  paid: Money?,
  due: Money?,
}

LineView is Json { writes_null = true }

data WeekView { week: Date, closed: ClosedWeek?, flocks: List<LineView> }
WeekView is Json { writes_null = true }

fn line_view(line: Line) -> LineView {
  Line { found, statement } = line
  LineView {
    flock: found.id,
    grower: found.grower,
    house: found.flock.house,
    birds_unaccounted: found.flock.tally.birds_unaccounted(),
    statement,
    paid: found.flock.paid,
    due: line.due(),
  }
}

fn show(caller: SignedIn<Text>, request: Request, week: Week) -> WeekView {
  database.read(request, state => {
    lines = settlement.lines(state, access.viewer_for(caller), week)
    WeekView { week, closed: state.weeks.get(week), flocks: lines.map(line_view) }
  })
}

fn close(caller: Staff<Text>, request: Request, week: Week) -> Response {
  database.write(request, caller, (state, tx) => {
    http.json_of(200, settlement.close(edit state, edit tx, week))
  })
}

fn correct(caller: Staff<Text>, request: Request, week: Week, why: Why) -> Response {
  database.write(request, caller, (state, tx) => {
    http.json_of(200, settlement.correct(edit state, edit tx, week, why.reason))
  })
}
