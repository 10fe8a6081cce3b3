// One line in a flock's records.
import ./calendar { Day }
import ./tally { Record, Tally }
import ./voiding { Voiding }

pub type Note = Text where it.char_count() <= 500

// `date` is when it happened. `by` and `at` say which account entered it, and when.
pub data Entry {
  flock: Text,
  date: Day,
  record: Record,
  note: Note,
  by: Text,
  at: Moment,
  voided: Voiding? = none,
}

// What it adds to its flock's totals.
pub fn Entry.tally(self) -> Tally {
  if @voided is none { @record.tally() } else { Tally {} }
}

pub fn Entry.is_standing_delivery(self) -> Bool { @voided is none and @record is :delivery(_, _) }
