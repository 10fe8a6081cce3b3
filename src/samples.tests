// Values that several files of tests share.
import time { Date }
import ./calendar { Week }
import ./pay { Rate, Rates }

// The week that has just ended when a scene starts.
pub const week: Week = Date { year: 2027, month: 2, day: 22 }

pub const rates = Rates { base_per_kg: 0.2, bonus_per_kg_saved: 0.1, max_bonus_per_kg: 0.05 }

// The sample rates, with another base.
pub fn with_base(base_per_kg: Rate) -> Rates { Rates { ..rates, base_per_kg } }
