// What an auditor would check of the stored data as a whole. None of this runs: the end of
// `State.rules` has it proved for every change, and audit_proofs.stet has the lemmas for that.
//
// It's written from SPEC.md and README.md, and stays apart from the code that it judges.
part audit_proofs

import server/private_rows { Private, read_as }
import ./calendar { Day, Week }
import ./entry { Entry }
import ./flock { Flock }
import ./state { State }
import ./tally { Heading, Record }

pub spec fn inside<T: Copy + Owned>(stored: Private<T>) -> T? { stored.read(read_as(stored.owner)) }

pub spec fn flock_at(state: State, id: Text) -> Flock? { inside(try state.flocks.row(id)) }
pub spec fn entry_at(state: State, id: Text) -> Entry? { inside(try state.entries.row(id)) }

// A new server passes, and no change can take data that passes to data that doesn't.
pub spec fn passes(state: State) -> Bool {
  opaque
  totals_add_up(state) and weeks_follow_deliveries(state)
}

pub proof fn new_state_passes() { claim passes(State {}) }

// ## Totals

// In birds or in grams.
spec fn counted(record: Record, heading: Heading) -> Int {
  match (record, heading) {
    (:placement(chicks), :chicks_placed) => chicks
    (:deaths(birds), :deaths) => birds
    (:delivery(birds, _), :birds_received) => birds
    (:loss(birds), :approved_losses) => birds
    (:feed(feed), :feed) => feed.units
    (:delivery(_, weight), :live_weight) => weight.units
    else => 0
  }
}

// What an entry adds to one of a flock's totals.
spec fn share(stored: Private<Entry>, flock_id: Text, heading: Heading) -> Int {
  made = inside(stored) else return 0
  if made.flock == flock_id and made.voided is none { counted(made.record, heading) } else { 0 }
}

pub spec fn total(state: State, flock_id: Text, heading: Heading) -> Int {
  flock_at(state, flock_id)?.tally.under(heading) else 0
}

// Each of a flock's totals is the sum of its entries that haven't been voided.
pub spec fn totals_add_up(state: State) -> Bool {
  every id: Text {
    every heading: Heading {
      total(state, id, heading) == state.entries.sum(stored => share(stored, id, heading))
    }
  }
}

// ## Weeks

// The entry's date, if it's a delivery from that flock, and hasn't been voided.
pub spec fn delivered_on(state: State, entry_id: Text, flock_id: Text) -> Day? {
  made = try entry_at(state, entry_id)
  is_delivery = made.flock == flock_id and made.voided is none and made.record is :delivery(_, _)
  if is_delivery { made.date } else { none }
}

pub spec fn delivered_in(state: State, entry_id: Text, flock_id: Text) -> Week? {
  calendar.week_of(try delivered_on(state, entry_id, flock_id))
}

// Whether the flock has a delivery in that week and none later. With no week, it has none at all.
pub spec fn is_last_week(state: State, flock_id: Text, week: Week?) -> Bool {
  (week is none or any entry_id: Text { delivered_in(state, entry_id, flock_id) == week })
    and every entry_id: Text {
      if delivered_in(state, entry_id, flock_id) is some(other) {
        week is some(last) and other <= last
      }
    }
}

// A flock's week is that of its last delivery.
pub spec fn weeks_follow_deliveries(state: State) -> Bool {
  every id: Text { is_last_week(state, id, flock_at(state, id)?.week) }
}
