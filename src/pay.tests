import ./samples { rates }

// Their conversion is 1.8.
const usual = Pool { feed: 90_000, weight: 50_000 }

expect by_weight(0.2, 50_000) == 10_000
expect by_weight(0.1234, 2_400.255) == 296.19

test "half a cent is rounded up" {
  expect by_weight(0.005, 1) == 0.01 and by_weight(0.0049, 1) == 0
  expect bonus(rates, 17.95, 10, usual) == 0.01 and bonus(rates, 17.951, 10, usual) == 0
}

test "the bonus pays for the feed that was saved" {
  // At 1.8, 10,000 kg of birds would have eaten 18,000 kg.
  expect bonus(rates, 17_000, 10_000, usual) == 100
}

test "the average isn't rounded first" {
  // At 1.667, this would be 67.00.
  expect bonus(rates, 16_000, 10_000, Pool { feed: 5, weight: 3 }) == 66.67
}

test "a tie or a worse conversion has no bonus, and no penalty" {
  expect bonus(rates, 18_000, 10_000, usual) == 0
  expect bonus(rates, 25_000, 10_000, usual) == 0
}

test "there's no bonus with nobody to beat, or with no feed logged" {
  expect bonus(rates, 17_000, 10_000, Pool {}) == 0
  expect bonus(rates, 0, 10_000, usual) == 0
}

test "the bonus stops at its ceiling, however absurd the records" {
  expect bonus(rates, 1, 10_000, usual) == 500

  highest = Rates { base_per_kg: 1_000, bonus_per_kg_saved: 1_000, max_bonus_per_kg: 1_000 }
  absurd = Pool { feed: Kg.units(Int.max_value()), weight: 0.001 }
  expect bonus(highest, 0.001, 10_000_000, absurd) == 10_000_000_000
}

test "eating more never earns more" (
  any_rates: Rates,
  a: Mass,
  b: Mass,
  weight: Mass,
  pool_feed: Mass,
  pool_weight: Mass,
) {
  if a == 0 or b == 0 { return }  // That's a flock with no feed logged, which is tested above.
  others = Pool { feed: pool_feed, weight: pool_weight }
  expect bonus(any_rates, max(a, b), weight, others) <= bonus(any_rates, min(a, b), weight, others)
}
