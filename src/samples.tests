// Values that several files of tests share.
import time { Date }
import ./calendar { Week }
import ./pay { Rates }

// The week that has just ended when a scene starts.
pub const week: Week = Date { year: 2027, month: 2, day: 22 }

pub const rates = Rates { base_per_kg: 0.2, bonus_per_kg_saved: 0.1, max_bonus_per_kg: 0.05 }
