// One line in a flock's records.
import ./calendar { Day }
import ./tally { Record }

pub type Note = Text where it.char_count() <= 500
pub type Reason = Text where not it.is_blank(), "can't be blank", it.char_count() <= 500

// `date` is when it happened. `by` and `at` say which account entered it, and when.
pub data Entry { flock: Text, date: Day, record: Record, note: Note, by: Text, at: Moment }
