// Measures each of a week's flocks against those of the other growers.
import ./pay { Money, Pool, Rates }
import ./tally { Tally }

// A flock that was processed in the week.
pub data Entrant { grower: Text, tally: Tally }

// `others` is what the flock was measured against, and `other_growers` is how many growers that
// came from.
pub data Outcome { others: Pool, other_growers: Int, base: Money, bonus: Money }

// Until its birds reconcile, some of a flock's weight may be missing. That, or having no feed
// logged, would skew everyone else's average.
fn Entrant.is_in_averages(self) -> Bool { @tally.is_reconciled() and @tally.feed_kg > 0 }

pub spec fn reconciles(counts: Tally) -> Bool {
  counts.chicks_placed == counts.deaths + counts.birds_received + counts.approved_losses
}

spec fn is_rival(entrant: Entrant, grower: Str) -> Bool {
  entrant.grower != grower and reconciles(entrant.tally) and entrant.tally.feed_kg > 0
}

spec fn is_pool_of_rivals(pool: Pool, entrants: [Entrant], grower: Str) -> Bool {
  pool.feed.units
      == entrants.sum(it => if is_rival(it, grower) { it.tally.feed_kg.units } else { 0 })
    and pool.weight.units
      == entrants.sum(it => if is_rival(it, grower) { it.tally.live_weight_kg.units } else { 0 })
}

// The other growers who have a flock in this grower's average.
spec fn rival_growers(entrants: [Entrant], grower: Str) -> SpecSet<Text> {
  claim every name: Text {
    result.has(name)
      == any entrant in entrants { entrant.grower == name and is_rival(entrant, grower) }
  }

  last = entrants.last() else return SpecSet<Text>()
  earlier = rival_growers(entrants[..entrants.size - 1], grower)
  if is_rival(last, grower) { earlier.with_key(last.grower) } else { earlier }
}

// Whether this grower's average mixes the flocks of at least two others.
pub spec fn has_two_rivals(entrants: [Entrant], grower: Str) -> Bool {
  any a in entrants {
    any b in entrants {
      a.grower != b.grower and is_rival(a, grower) and is_rival(b, grower)
    }
  }
}

proof fn two_growers_are_two_rivals(entrants: [Entrant], grower: Str) {
  claim if rival_growers(entrants, grower).size() >= 2 { has_two_rivals(entrants, grower) }

  names = rival_growers(entrants, grower).keys()
  if names.size >= 2 { prove names[0] != names[1] }
}

fn add_to(edit pool: Pool, counts: Tally) {
  pool.feed += counts.feed_kg
  pool.weight += counts.live_weight_kg
}

// A week's totals, from which any grower's own can be taken away.
type Totals { everyone: Pool = Pool {}, by_grower: Map<Text, Pool> = Map() }

fn Totals.without(self, grower: Str) -> Pool {
  own = @by_grower.get(grower) else Pool {}
  Pool { feed: @everyone.feed - own.feed, weight: @everyone.weight - own.weight }
}

fn Totals.growers_besides(self, grower: Str) -> Int {
  if @by_grower.has(grower) { @by_grower.size - 1 } else { @by_grower.size }
}

fn totals_of(entrants: [Entrant]) -> Totals {
  claim every grower: Text { is_pool_of_rivals(result.without(grower), entrants, grower) }
  claim every grower: Text {
    result.growers_besides(grower) == rival_growers(entrants, grower).size()
  }

  var totals = Totals {}
  for at, entrant in entrants {
    invariant every grower: Text {
      is_pool_of_rivals(totals.without(grower), entrants[..at], grower)
    }

    invariant every grower: Text {
      every name: Text {
        rival_growers(entrants[..at], grower).has(name)
          == (name != grower and totals.by_grower.has(name))
      }
    }

    invariant every grower: Text {
      totals.growers_besides(grower) == rival_growers(entrants[..at], grower).size()
    }

    if not entrant.is_in_averages() { continue }
    add_to(edit totals.everyone, entrant.tally)
    add_to(edit totals.by_grower.get_or_insert(entrant.grower, Pool {}), entrant.tally)
  }

  totals
}

// Whether this is what `entrant` earns, in a week whose flocks are `entrants`.
pub spec fn is_outcome(
  outcome: Outcome,
  rates: Rates,
  entrants: [Entrant],
  entrant: Entrant,
) -> Bool {
  Entrant { grower, tally: counts } = entrant
  is_pool_of_rivals(outcome.others, entrants, grower)
    and outcome.other_growers == rival_growers(entrants, grower).size()
    and outcome.base == pay.by_weight(rates.base_per_kg, counts.live_weight_kg)
    and outcome.bonus == pay.bonus(rates, counts.feed_kg, counts.live_weight_kg, outcome.others)
}

// Returns what each entrant earns, in the same order, or none for one that can't be paid yet.
pub fn outcomes(rates: Rates, entrants: [Entrant]) -> List<Outcome?> {
  claim result.size == entrants.size
  claim every i, entrant in entrants { (result[i] is not none) == reconciles(entrant.tally) }
  claim every i, entrant in entrants {
    if result[i] is some(outcome) { is_outcome(outcome, rates, entrants, entrant) }
  }

  // An average that's said to be from two growers or more is never just one neighbor's conversion.
  claim every i, entrant in entrants {
    if result[i] is some(outcome) and outcome.other_growers >= 2 {
      has_two_rivals(entrants, entrant.grower)
    }
  } by {
    two_growers_are_two_rivals(entrants, entrant.grower)
  }

  totals = totals_of(entrants)
  entrants.map(entrant => outcome_for(rates, entrant, totals))
}

fn outcome_for(rates: Rates, entrant: Entrant, totals: Totals) -> Outcome? {
  Entrant { grower, tally: counts } = entrant
  if not counts.is_reconciled() { return none }
  others = totals.without(grower)
  Outcome {
    others,
    other_growers: totals.growers_besides(grower),
    base: pay.by_weight(rates.base_per_kg, counts.live_weight_kg),
    bonus: pay.bonus(rates, counts.feed_kg, counts.live_weight_kg, others),
  }
}
