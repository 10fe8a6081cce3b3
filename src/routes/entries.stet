// A flock's entries: its chicks, feed, deaths, deliveries and approved losses.
import json { Json }
import time { Date }
import server/http { Request, Response, SignedIn }
import server/verbs { Verbs }
import /src/access
import /src/books
import /src/calendar { Day }
import /src/entry { Entry, Note }
import /src/paging { Listing, Paging }
import /src/reason { Reason, Why }
import /src/refusals { LoadKg }
import /src/state { database }
import /src/tally { Kg, Record, SomeBirds, SomeMass }
import /src/voiding { Voiding }

pub fn add_routes(edit router: http.Router<Text>) {
  router.write("POST /flocks/:id/placements", add_placement)
  router.write("POST /flocks/:id/feed", add_feed)
  router.write("POST /flocks/:id/deaths", add_deaths)
  router.write("POST /flocks/:id/deliveries", add_delivery)
  router.write("POST /flocks/:id/losses", add_loss)
  router.read("GET /flocks/:id/entries", list)
  router.write("POST /entries/:id/void", void)
}

type Kind = placement | feed | deaths | delivery | loss

data EntryView is Json {
  id: Text,
  flock: Text,
  kind: Kind,
  date: Date,
  birds: Int?,
  kg: Kg?,
  note: Text,
  by: Text,
  at: Moment,
  voided: Voiding?,
}

fn view(id: Str, shown: Entry) -> EntryView {
  Entry { flock, date, record, note, by, at, voided } = shown
  (kind, birds, kg): (Kind, Int?, Kg?) = match record {
    :placement(chicks) => (:placement, chicks, none)
    :feed(feed) => (:feed, none, feed)
    :deaths(dead) => (:deaths, dead, none)
    :delivery(received, weight) => (:delivery, received, weight)
    :loss(lost) => (:loss, lost, none)
  }

  EntryView { id, flock, kind, date, birds, kg, note, by, at, voided }
}

data NewCount is Json { date: Day, birds: SomeBirds, note: Note = "" }
data NewFeed is Json { date: Day, kg: SomeMass, note: Note = "" }
data NewDelivery is Json { date: Day, birds: SomeBirds, kg: LoadKg, note: Note = "" }
data NewLoss is Json { date: Day, birds: SomeBirds, note: Reason }

fn add_placement(caller: SignedIn<Text>, request: Request, id: Str, new: NewCount) -> Response {
  add(caller, request, id, new.date, :placement(new.birds), new.note)
}

fn add_feed(caller: SignedIn<Text>, request: Request, id: Str, new: NewFeed) -> Response {
  add(caller, request, id, new.date, :feed(new.kg), new.note)
}

fn add_deaths(caller: SignedIn<Text>, request: Request, id: Str, new: NewCount) -> Response {
  add(caller, request, id, new.date, :deaths(new.birds), new.note)
}

fn add_delivery(caller: SignedIn<Text>, request: Request, id: Str, new: NewDelivery) -> Response {
  add(caller, request, id, new.date, :delivery(new.birds, new.kg), new.note)
}

fn add_loss(caller: SignedIn<Text>, request: Request, id: Str, new: NewLoss) -> Response {
  add(caller, request, id, new.date, :loss(new.birds), new.note)
}

fn add(
  caller: SignedIn<Text>,
  request: Request,
  flock_id: Str,
  date: Day,
  record: Record,
  note: Note,
) -> Response {
  database.write(request, caller, (state, tx) => {
    (id, added) = books.add_entry(edit state, edit tx, flock_id, date, record, note)
    http.json_of(201, view(id, added))
  })
}

fn void(caller: SignedIn<Text>, request: Request, id: Str, why: Why) -> Response {
  database.write(request, caller, (state, tx) => {
    http.json_of(200, view(id, books.void_entry(edit state, tx, id, why.reason)))
  })
}

// In the order that they were made.
fn list(caller: SignedIn<Text>, request: Request, id: Str, wanted: Paging) -> Listing<EntryView> {
  database.read(request, state => {
    viewer = access.viewer_for(caller)
    access.permit_listing_entries(state, viewer, id)
    rows = state.entries.all_with_key(it => it.flock, id)
    paging.listing(rows.page(wanted.from, wanted.limit, (entry_id, stored) => {
      view(entry_id, try access.read_entry(viewer, stored))
    }))
  })
}
