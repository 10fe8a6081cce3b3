// A manager's view of each week.
import json { Json }
import time { Date }
import server/http { Request, SignedIn }
import server/verbs { Verbs }
import /src/access
import /src/calendar { Week }
import /src/payment { Statement }
import /src/settlement { Line }
import /src/state { database }

pub fn add_routes(edit router: http.Router<Text>) { router.read("GET /weeks/:week", show) }

data LineView {
  flock: Text,
  grower: Text,
  house: Text,
  birds_unaccounted: Int,
  statement: Statement?,
}

LineView is Json { writes_null = true }

data WeekView is Json { week: Date, flocks: List<LineView> }

fn line_view(line: Line) -> LineView {
  Line { found, statement } = line
  LineView {
    flock: found.id,
    grower: found.grower,
    house: found.flock.house,
    birds_unaccounted: found.flock.tally.birds_unaccounted(),
    statement,
  }
}

fn show(caller: SignedIn<Text>, request: Request, week: Week) -> WeekView {
  database.read(request, state => {
    lines = settlement.lines(state, access.viewer_for(caller), week)
    WeekView { week, flocks: lines.map(line_view) }
  })
}
