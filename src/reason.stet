// What someone writes to explain a change, such as a voiding, a correction or an advance.
import json { Json }

pub type Reason = Text where not it.is_blank(), "can't be blank", it.char_count() <= 500

// The body of a request that undoes something.
pub data Why is Json { reason: Reason }
