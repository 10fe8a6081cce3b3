import ./samples { rates }
import ./tally { Mass }

fn reconciled(grower: Str, feed: Mass, weight: Mass) -> Entrant {
  counts = Tally { chicks_placed: 100, deaths: 4, birds_received: 95, approved_losses: 1 }
  Entrant { grower, tally: Tally { ..counts, feed_kg: feed, live_weight_kg: weight } }
}

fn bonuses(entrants: [Entrant]) -> List<Money?> { outcomes(rates, entrants).map(it => it?.bonus) }

test "the average is weighted by live weight" {
  // Bo's 2.0 and Cy's 1.6 average 1.9, and not 1.8, since Bo delivered three times as much.
  week = [
    reconciled("ann", 17_000, 10_000),
    reconciled("bo", 60_000, 30_000),
    reconciled("cy", 16_000, 10_000),
  ]
  expect outcomes(rates, week)[0] == Outcome {
    others: Pool { feed: 76_000, weight: 40_000 },
    other_growers: 2,
    base: 2_000,
    bonus: 200,
  }
}

test "a grower can't earn a bonus by overfeeding another of their own flocks" {
  week = [
    reconciled("ann", 18_000, 10_000),
    reconciled("bo", 18_000, 10_000),
    reconciled("ann", 90_000, 10_000),
  ]
  expect bonuses(week)[0] == 0
}

test "a grower who is alone in a week gets base pay" {
  week = [reconciled("ann", 15_000, 10_000), reconciled("ann", 20_000, 10_000)]
  expect outcomes(rates, week)
    .all(it => it == Outcome { others: Pool {}, other_growers: 0, base: 2_000, bonus: 0 })
  expect outcomes(rates, []).is_empty()
}

test "a flock that's unreconciled or has no feed is left out of the average" {
  var short = reconciled("cy", 18_000, 1_000)
  short.tally.birds_received -= 1
  week = [
    reconciled("ann", 17_000, 10_000),
    reconciled("bo", 18_000, 10_000),
    short,
    reconciled("di", 0, 10_000),
  ]
  expect bonuses(week) == [100, 0, none, 0]
  expect outcomes(rates, week)[3]?.base == 2_000
}

type Grower = ann | bo | cy
data Drawn { grower: Grower, feed: Mass, weight: Mass }

test "another flock of my own never changes what a flock of mine earns" (
  drawn: List<Drawn>,
  extra: Drawn,
) {
  week = drawn.map(it => reconciled(it.grower.name, it.feed, it.weight))
  without = outcomes(rates, week)
  beside = outcomes(rates, [reconciled(extra.grower.name, extra.feed, extra.weight)] + week)
  for i, it in drawn {
    if it.grower == extra.grower { expect beside[i + 1] == without[i] }
  }
}

test "other growers are counted once each, and only if they have a flock in the average" {
  var short = reconciled("cy", 18_000, 10_000)
  short.tally.birds_received -= 1
  week = [
    reconciled("ann", 17_000, 10_000),
    reconciled("bo", 18_000, 10_000),
    reconciled("bo", 19_000, 10_000),
    short,
    reconciled("di", 0, 10_000),
  ]

  expect outcomes(rates, week).map(it => it?.other_growers) == [1, 1, 1, none, 2]
}
