// The mark on an entry, an advance or a payout that says it no longer counts.
import error
import json { Json }
import server/saved_state { Tx }
import ./reason { Reason }

pub data Voiding is Json { reason: Reason, by: Text, at: Moment }

// Returns this change's voiding of a row. It fails with `refusal` if the row has an `earlier` one.
pub fn first_voiding(
  tx: Tx,
  earlier: Voiding?,
  reason: Reason,
  take refusal: error.Sentence = "That has been voided already.",
) -> Voiding {
  if earlier is not none { fail error.conflict(refusal, code: "already_voided") }
  Voiding { reason, by: tx.user_id, at: tx.now }
}
