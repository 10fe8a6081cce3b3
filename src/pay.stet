// What a flock earns. The sums are exact, in whole grams, and each amount is rounded once, to the
// nearest cent.
import json { Json }
import ./tally { Kg, Mass }

pub type Money = Decimal(2)

// Money for each kilogram.
pub type PerKg = Decimal(4)
pub type Rate = PerKg where 0 <= it <= 1_000

pub data Rates is Json {
  base_per_kg: Rate,         // for each kilogram of live weight
  bonus_per_kg_saved: Rate,  // for each kilogram of feed that was saved against the average
  max_bonus_per_kg: Rate,    // a ceiling on the bonus, for each kilogram of live weight
}

// A rate's units are ten-thousandths, so grams times those come to this many for each cent.
const per_cent = 100_000

// The total feed and live weight of some flocks. Their average conversion is the one over the
// other, so each flock counts in proportion to its weight.
pub data Pool { feed: Kg = 0, weight: Kg = 0 }

// Whether `amount` is `numerator / denominator` cents, with half a cent rounded up.
spec fn is_rounded(amount: Money, numerator: Int, denominator: Int) -> Bool {
  -denominator < 2 * (amount.units * denominator - numerator) <= denominator
}

pub fn by_weight(rate: Rate, weight: Mass) -> Money {
  claim is_rounded(result, weight.units * rate.units, 100_000)
  claim result >= 0

  Money.units((weight.units * rate.units + per_cent / 2) / per_cent)
}

// Whether feed / weight is lower than the pool's. A flock with no feed logged has no conversion to
// speak of, and nor has an empty pool.
spec fn beats(feed: Mass, weight: Mass, others: Pool) -> Bool {
  feed > 0
    and others.weight > 0
    and feed.units * others.weight.units < others.feed.units * weight.units
}

// Pays for the feed that the flock saved: what it would have eaten at the others' conversion, less
// what it did eat. There's no penalty for eating more.
pub fn bonus(rates: Rates, feed: Mass, weight: Mass, others: Pool) -> Money {
  spec ceiling = by_weight(rates.max_bonus_per_kg, weight)
  spec earned = (others.feed.units * weight.units - feed.units * others.weight.units)
    * rates.bonus_per_kg_saved.units
  spec scale = others.weight.units * 100_000
  claim if beats(feed, weight, others) {
    is_rounded(result, earned, scale) or (result == ceiling and earned >= ceiling.units * scale)
  } else {
    result == 0
  }

  // Whatever anyone has logged, a grower never pays, and the company never pays past its ceiling.
  claim 0 <= result <= ceiling

  if feed == 0 or others.weight <= 0 { return 0 }

  // This is the grams saved, times the others' weight, which is divided out as it's rounded.
  saved = i128(others.feed.units) * weight.units - i128(feed.units) * others.weight.units
  if saved <= 0 { return 0 }

  divisor = i128(others.weight.units) * per_cent
  cents = (saved * rates.bonus_per_kg_saved.units + divisor / 2) / divisor
  Money.units(Int(min(cents, i128(by_weight(rates.max_bonus_per_kg, weight).units))))
}
