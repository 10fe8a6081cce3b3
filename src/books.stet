// The changes that can be made to a flock's records. Each tests who is asking, and keeps the
// flock's totals in step with its entries.
import error
import server/private_rows { Private }
import server/saved_state { Tx }
import ./access { Found }
import ./audit
import ./calendar { Day }
import ./entry { Entry, Note }
import ./flock { Flock, NewHouse }
import ./reason { Reason }
import ./refusals
import ./roles { Role }
import ./state { State }
import ./tally { Heading, Record, SomeBirds }
import ./voiding { Voiding, first_voiding }

pub fn require_grower(tx: Tx, id: Str) {
  if tx.members.get(id)?.role != Role.grower.level {
    fail error.bad_request("No grower has that id.", code: "no_such_grower")
  }
}

// Adds a flock, with an entry for its chicks, and returns its id.
pub fn place(
  edit state: State,
  edit tx: Tx,
  grower: Str,
  house: NewHouse,
  date: Day,
  chicks: SomeBirds,
) -> Text {
  access.writer_for(tx).require_manager()
  require_grower(tx, grower)

  id = tx.new_id()
  if state.flocks.has(id) { panic("a new id isn't in use") }
  found = Found { id, grower, flock: Flock.new(house, date) }
  _ = enter(edit state, edit tx, found, date, :placement(chicks), "")
  id
}

// Returns the new entry and its id.
pub fn add_entry(
  edit state: State,
  edit tx: Tx,
  flock_id: Str,
  date: Day,
  record: Record,
  note: Note,
) -> (Text, Entry) {
  found = access.flock_to_record(state, access.writer_for(tx), flock_id, record)
  enter(edit state, edit tx, found, date, record, note)
}

fn enter(
  edit state: State,
  edit tx: Tx,
  found: Found,
  date: Day,
  record: Record,
  note: Note,
) -> (Text, Entry) {
  proved require every heading: Heading {
    audit.total(state, found.id, heading) == found.flock.tally.under(heading)
  }

  proved require audit.flock_at(state, found.id)?.week == found.flock.week
  proved require audit.flock_at(state, found.id)?.paid == found.flock.paid
  claim if succeeds and audit.passes(old state) { audit.passes(state) }
  claim if succeeds {
    audit.adds_one_entry(old state, state, result.0, result.1, found.grower, found.flock)
      and identical(result.1, Entry {
        flock: found.id,
        date,
        record,
        note,
        by: tx.user_id,
        at: tx.now,
      })
  }

  claim if succeeds {
    every heading: Heading {
      audit.total(state, found.id, heading)
        == audit.total(old state, found.id, heading) + record.tally().under(heading)
    }
  }

  refusals.check_new_entry(state, tx, found, date, record)

  var counted = found.flock
  counted.add(date, record)
  spec now = counted
  id = tx.new_id()
  added = Entry { flock: found.id, date, record, note, by: tx.user_id, at: tx.now }
  state.entries.insert(id, Private(found.grower, added))
  state.flocks.put(found.id, Private(found.grower, counted))
  proof audit.passes_after_entry(old state, state, added.flock, id, added, now)
  (id, added)
}

// Marks an entry as a mistake. It stays in the flock's records, but no longer counts.
pub fn void_entry(edit state: State, tx: Tx, id: Str, reason: Reason) -> Entry {
  claim if succeeds and audit.passes(old state) { audit.passes(state) }
  claim if succeeds {
    audit.voids_one_entry(old state, state, id, result)
      and result.voided == Voiding { reason, by: tx.user_id, at: tx.now }
      and (result.by == tx.user_id or tx.role == Role.manager.level)
  }

  viewer = access.writer_for(tx)
  (standing, found) = access.entry_to_void(state, viewer, id)
  mark = first_voiding(tx, standing.voided, reason, "That entry has been voided already.")

  spec was = standing
  voided = Entry { ..standing, voided: mark }
  var corrected = found.flock
  last_delivery = access.last_delivery(state, viewer, found.id, except: id)
  corrected.remove(standing.record, last_delivery)
  viewer.permit_changing_deaths(found.flock, standing.record)
  spec now = corrected
  state.entries.put(id, Private(found.grower, voided))
  state.flocks.put(found.id, Private(found.grower, corrected))

  // What has just been saved.
  prove identical(audit.entry_at(state, id), some(voided))
    and identical(Entry { ..voided, voided: none }, was)
  prove identical(audit.flock_at(state, voided.flock), some(now)) and now.paid is none
  proof audit.passes_after_voiding(old state, state, id, was, now, last_delivery)
  voided
}
