// What an auditor would check of the stored data as a whole. None of this runs: the end of
// `State.rules` has it proved for every change, and audit_proofs.stet has the lemmas for that.
//
// It's written from SPEC.md and README.md, and stays apart from the code that it judges.
part audit_proofs

import server/private_rows { Private, read_as }
import ./entry { Entry }
import ./flock { Flock }
import ./state { State }
import ./tally { Heading, Record }

spec fn inside<T: Copy + Owned>(stored: Private<T>) -> T? { stored.read(read_as(stored.owner)) }

pub spec fn flock_at(state: State, id: Text) -> Flock? { inside(try state.flocks.row(id)) }
pub spec fn entry_at(state: State, id: Text) -> Entry? { inside(try state.entries.row(id)) }

// ## Totals

// In birds or in grams.
spec fn counted(record: Record, heading: Heading) -> Int {
  match (record, heading) {
    (:placement(chicks), :chicks_placed) => chicks
    (:deaths(birds), :deaths) => birds
    (:delivery(birds, _), :birds_received) => birds
    (:loss(birds), :approved_losses) => birds
    (:feed(feed), :feed) => feed.units
    (:delivery(_, weight), :live_weight) => weight.units
    else => 0
  }
}

// What an entry adds to one of a flock's totals.
spec fn share(stored: Private<Entry>, flock_id: Text, heading: Heading) -> Int {
  made = inside(stored) else return 0
  if made.flock == flock_id and made.voided is none { counted(made.record, heading) } else { 0 }
}

pub spec fn total(state: State, flock_id: Text, heading: Heading) -> Int {
  flock_at(state, flock_id)?.tally.under(heading) else 0
}

// Each of a flock's totals is the sum of its entries that haven't been voided.
pub spec fn totals_add_up(state: State) -> Bool {
  every id: Text {
    every heading: Heading {
      total(state, id, heading) == state.entries.sum(stored => share(stored, id, heading))
    }
  }
}

pub proof fn new_state_passes() { claim totals_add_up(State {}) }
