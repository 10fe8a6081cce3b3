// Why each kind of change leaves the data passing its audit.
part of audit

// ## Totals

pub spec fn share_at(state: State, entry_id: Text, flock_id: Text, heading: Heading) -> Int {
  if state.entries.row(entry_id) is some(stored) { share(stored, flock_id, heading) } else { 0 }
}

// Whether just one entry and its flock have changed.
pub spec fn changes_one_entry(before: State, after: State, flock_id: Text, entry_id: Text) -> Bool {
  after.entries.differs_only_at(before.entries, entry_id)
    and after.flocks.differs_only_at(before.flocks, flock_id)
    and entry_at(after, entry_id)?.flock == flock_id
    and (entry_at(before, entry_id)?.flock else flock_id) == flock_id
}

proof fn sum_follows_entry(
  before: State,
  after: State,
  entry_id: Text,
  id: Text,
  heading: Heading,
) {
  require after.entries.differs_only_at(before.entries, entry_id)
  claim after.entries.sum(stored => share(stored, id, heading))
      - before.entries.sum(stored => share(stored, id, heading))
    == share_at(after, entry_id, id, heading) - share_at(before, entry_id, id, heading)
}

pub proof fn totals_follow_entry(before: State, after: State, flock_id: Text, entry_id: Text) {
  require changes_one_entry(before, after, flock_id, entry_id)
  require every heading: Heading {
    total(after, flock_id, heading) - total(before, flock_id, heading)
      == share_at(after, entry_id, flock_id, heading)
        - share_at(before, entry_id, flock_id, heading)
  }

  claim if totals_add_up(before) { totals_add_up(after) }

  if totals_add_up(before) {
    prove every id: Text {
      every heading: Heading {
        total(after, id, heading) == after.entries.sum(stored => share(stored, id, heading))
      }
    } by {
      sum_follows_entry(before, after, entry_id, id, heading)
      prove total(before, id, heading) == before.entries.sum(stored => share(stored, id, heading))
    }
  }
}

// Whether no record has changed, but only what has been paid.
pub spec fn has_same_records(before: State, after: State) -> Bool {
  identical(after.entries, before.entries)
    and every id: Text { flock_at(after, id)?.tally == flock_at(before, id)?.tally }
}
