// What a manager reads of a week, before closing or correcting it.
import codec
import json { Json }
import sha256
import time { Date }
import ./calendar { Week }
import ./pay { Money }
import ./payment { Statement }
import ./settlement { Line }
import ./state { ClosedWeek, State }

pub data LineView {
  flock: Text,
  grower: Text,
  house: Text,
  birds_unaccounted: Int,
  statement: Statement?,
  paid: Money?,
  due: Money?,
}

pub LineView is Json { writes_null = true }

pub data Report { week: Date, closed: ClosedWeek?, flocks: List<LineView> }
pub Report is Json { writes_null = true }

pub fn Report.new(state: State, week: Week, lines: [Line]) -> Report {
  claim result.flocks.size == lines.size
  claim every i, shown in result.flocks {
    shown.flock == lines[i].found.id and shown.due == lines[i].due()
  }

  Report { week, closed: state.weeks.get(week), flocks: lines.map(line_view) }
}

fn line_view(line: Line) -> LineView {
  Line { found, statement } = line
  LineView {
    flock: found.id,
    grower: found.grower,
    house: found.flock.house,
    birds_unaccounted: found.flock.tally.birds_unaccounted(),
    statement,
    paid: found.flock.paid,
    due: line.due(),
  }
}

// It's a hash of all that the report shows, so it changes just when that does, and is never saved.
pub fn Report.version(self) -> Text { codec.hex(sha256.sha256(json.encode(self))) }
