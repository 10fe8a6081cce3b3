// The reasons to refuse a new entry, in the order that they're tried.
import error
import server/saved_state { Tx }
import ./access { Found }
import ./calendar { Day }
import ./flock { Flock }
import ./state { State }
import ./tally { Kg, Record, SomeBirds, SomeMass }

// Fails unless the record may be added to the flock, which is as it was before that. By now the
// request's body has been read, and access.stet has let the caller open the flock for this record.
pub fn check_new_entry(state: State, tx: Tx, found: Found, date: Day, record: Record) {
  viewer = access.writer_for(tx)
  require_date_has_come(date, tx.now)
  require_quota_left(state, found.id, tx.user_id)
  found.flock.require_unpaid()
  require_placed_by(found.flock, date, record)
  if record is :delivery(birds, weight) { require_likely_weight(birds, weight) }
  require_room_in_totals(found.flock, record)
  if record is :placement(_) { require_no_twin(state, found) }

  // A manager is never refused by these.
  viewer.permit_changing_deaths(found.flock, record)
  access.permit_adding_to_finished_flock(state, viewer, found, date, record)
  access.permit_another_entry_today(state, viewer, tx.now)
}

fn require_date_has_come(date: Day, now: Moment) {
  if calendar.is_in_future(date, now) {
    fail error.bad_request("That date is still to come.", code: "future_date")
  }
}

// The quota is for each account, so that one can't use up another's.
const max_entries_per_flock = 5_000

fn require_quota_left(state: State, flock_id: Str, author: Str) {
  made = state.entries.count_by(it => it.flock_and_author, (flock_id, author))
  if made >= max_entries_per_flock {
    fail error.conflict("You have made too many entries for this flock.", code: "too_many_entries")
  }
}

// Feed is often brought in before the chicks.
fn require_placed_by(flock: Flock, date: Day, record: Record) {
  if date < flock.placed_on and record is not :feed(_) {
    fail error.bad_request("The flock hadn't been placed by then.", code: "before_placement")
  }
}

const min_kg_per_bird: Kg = 0.75
const max_kg_per_bird: Kg = 7

// A load's weight in a request. One that no load could have is refused as the body is read, and is
// told the range too. A `where`'s message has to be written out, so keep it like the one below.
pub type LoadKg = Kg
  where SomeMass.of(it) is not none, "must be from 0.75 to 7 kg a bird, and at most 10000000 in all"

// Base pay has no ceiling, so an extra digit would be paid in full.
fn require_likely_weight(birds: SomeBirds, weight: SomeMass) {
  claim succeeds == (750 * birds <= weight.units <= 7_000 * birds)

  if weight < min_kg_per_bird * birds or weight > max_kg_per_bird * birds {
    fail error.with_field(error.bad_request("must be from 0.75 to 7 kg a bird"), "kg")
  }
}

fn require_room_in_totals(flock: Flock, record: Record) {
  if flock.tally.plus(record.tally()) is none {
    fail error.conflict("A flock's totals can't pass ten million.", code: "too_large")
  }
}

// A flock gets no first chicks while a twin has some, even one that's paid.
fn require_no_twin(state: State, found: Found) {
  if found.flock.has_chicks() { return }
  if state.flocks.count_by(it => it.with_chicks, found.flock.twin_key(found.grower)) > 0 {
    fail error.conflict(
      "That grower already has a flock in that house, placed on that date.",
      code: "already_placed",
    )
  }
}
