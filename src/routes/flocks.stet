// Placing flocks, looking them up, and reopening those that were paid.
import json { Json }
import time { Date }
import server/http { Request, Response, SignedIn, Staff }
import server/verbs { Verbs }
import /src/access { Found }
import /src/books
import /src/calendar { Day }
import /src/flock { NewHouse, Status }
import /src/paging { Listing, PageSize, Paging }
import /src/pay { Money }
import /src/reason { Why }
import /src/settlement
import /src/state { database }
import /src/tally { Conversion, SomeBirds, Tally }

pub fn add_routes(edit router: http.Router<Text>) {
  router.write("POST /flocks", place)
  router.read("GET /flocks", list)
  router.read("GET /flocks/:id", show)
  router.read("GET /open-flocks", list_open)
  router.write("POST /flocks/:id/reopen", reopen)
}

data FlockView {
  id: Text,
  grower: Text,
  house: Text,
  placed_on: Date,
  status: Status,
  week: Date?,
  totals: Tally,
  birds_unaccounted: Int,
  conversion: Conversion?,
  paid: Money?,
}

FlockView is Json { writes_null = true }

fn view(found: Found) -> FlockView {
  Found { id, grower, flock } = found
  FlockView {
    id,
    grower,
    house: flock.house,
    placed_on: flock.placed_on,
    status: flock.status(),
    week: flock.week,
    totals: flock.tally,
    birds_unaccounted: flock.tally.birds_unaccounted(),
    conversion: tally.conversion(flock.tally.feed_kg, flock.tally.live_weight_kg),
    paid: flock.paid,
  }
}

data NewFlock is Json { grower: Text, house: NewHouse, placed_on: Day, chicks: SomeBirds }

fn place(caller: Staff<Text>, request: Request, new: NewFlock) -> Response {
  database.write(request, caller, (state, tx) => {
    id = books.place(edit state, edit tx, new.grower, new.house, new.placed_on, new.chicks)
    http.json_of(201, view(access.flock(state, access.writer_for(tx), id)))
  })
}

data Wanted is http.Query {
  grower: Text?,
  status: Status?,
  from: Text = "",
  limit: PageSize = paging.usual_page_size,
}

// The newest flocks come first.
fn list(caller: SignedIn<Text>, request: Request, wanted: Wanted) -> Listing<FlockView> {
  database.read(request, state => {
    viewer = access.viewer_for(caller)
    rows = state.flocks.all_with_key(it => it.grower, viewer.listed_grower(wanted.grower))
    paging.listing(rows.reversed().page(wanted.from, wanted.limit, (id, stored) => {
      found = Found { id, grower: stored.owner, flock: try access.read_flock(viewer, stored) }
      is_wanted = wanted.status is none or wanted.status == found.flock.status()
      if is_wanted { some(view(found)) } else { none }
    }))
  })
}

fn show(caller: SignedIn<Text>, request: Request, id: Str) -> FlockView {
  database.read(request, state => view(access.flock(state, access.viewer_for(caller), id)))
}

data LabelView is Json { id: Text, grower_name: Text, house: Text, placed_on: Date }

// The flocks that a load may have come from, oldest first.
fn list_open(caller: SignedIn<Text>, request: Request, wanted: Paging) -> Listing<LabelView> {
  viewer = access.viewer_for(caller)
  viewer.permit_seeing_labels()
  page = database.read(request, state => {
    state.flocks.all_by(it => it.open).page(wanted.from, wanted.limit, (id, stored) => {
      some((id, copy stored.owner, try access.read_label(viewer, stored)))
    })
  })

  accounts = database.members()
  items = page.items.map(((id, grower_id, label)) => {
    grower = accounts.get(grower_id) else panic("an account is never removed")
    LabelView { id, grower_name: grower.name, house: label.house, placed_on: label.placed_on }
  })

  Listing { items, next: page.next }
}

fn reopen(caller: Staff<Text>, request: Request, id: Str, why: Why) -> Response {
  database.write(request, caller, (state, tx) => {
    settlement.reopen(edit state, edit tx, id, why.reason)
    http.json_of(200, view(access.flock(state, access.writer_for(tx), id)))
  })
}
