// What a flock earns.
import json { Json }

// Money for each kilogram.
pub type PerKg = Decimal(4)
pub type Rate = PerKg where 0 <= it <= 1_000

pub data Rates is Json {
  base_per_kg: Rate,         // for each kilogram of live weight
  bonus_per_kg_saved: Rate,  // for each kilogram of feed that was saved against the average
  max_bonus_per_kg: Rate,    // a ceiling on the bonus, for each kilogram of live weight
}
