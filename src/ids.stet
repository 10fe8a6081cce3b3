// The ids of payments and payouts.
//
// One change may make these for many growers. If each took a new id, those would count upward, and
// tell a grower how many others were paid before them. So the change takes just one new id, and
// each of its rows joins the start of that to an id that its grower knows already.

// The first digits of an id from `Tx.new_id` say when it was made.
const id_digits = 32
const time_digits = 14

// A change pays each flock at most once. These sort by time and then by flock.
pub fn payment_id(change_id: Str, flock_id: Str) -> Text {
  "{time_of(change_id)}{flock_id.first_bytes(id_digits - time_digits)}"
}

// A run pays each grower at most once.
pub fn payout_id(run_id: Str, grower: Str) -> Text { "{time_of(run_id)}{grower}" }

// What the ids of a change's payments or payouts start with.
pub fn time_of(change_id: Str) -> Str { change_id.first_bytes(time_digits) }
