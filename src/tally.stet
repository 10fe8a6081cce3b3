// What can be recorded about a flock, and what those records add up to.
import json { Json }

pub type Kg = Decimal(3)

// The limits on a flock's totals. A large house holds some 50,000 birds.
pub type Birds = Int where 0 <= it <= 10_000_000
pub type Mass = Kg where 0 <= it <= 10_000_000

pub type SomeBirds = Int where 1 <= it <= 10_000_000
pub type SomeMass = Kg where 0.001 <= it <= 10_000_000

pub type Record =
  | placement(SomeBirds)
  | feed(SomeMass)
  | deaths(SomeBirds)
  | delivery(birds: SomeBirds, weight: SomeMass)
  | loss(SomeBirds)

pub data Tally is Json {
  chicks_placed: Birds = 0,
  deaths: Birds = 0,
  birds_received: Birds = 0,
  approved_losses: Birds = 0,
  feed_kg: Mass = 0,
  live_weight_kg: Mass = 0,
}

pub fn Record.tally(self) -> Tally {
  match self {
    :placement(chicks) => Tally { chicks_placed: chicks }
    :feed(feed) => Tally { feed_kg: feed }
    :deaths(birds) => Tally { deaths: birds }
    :delivery(birds, weight) => Tally { birds_received: birds, live_weight_kg: weight }
    :loss(birds) => Tally { approved_losses: birds }
  }
}

pub type Heading = chicks_placed | deaths | birds_received | approved_losses | feed | live_weight

// In birds or in grams.
pub fn Tally.under(self, heading: Heading) -> Int {
  match heading {
    :chicks_placed => @chicks_placed
    :deaths => @deaths
    :birds_received => @birds_received
    :approved_losses => @approved_losses
    :feed => @feed_kg.units
    :live_weight => @live_weight_kg.units
  }
}

// Returns none if a total would pass its limit.
pub fn Tally.plus(self, other: Tally) -> Tally? {
  Tally {
    chicks_placed: try Birds.of(@chicks_placed + other.chicks_placed),
    deaths: try Birds.of(@deaths + other.deaths),
    birds_received: try Birds.of(@birds_received + other.birds_received),
    approved_losses: try Birds.of(@approved_losses + other.approved_losses),
    feed_kg: try Mass.of(@feed_kg + other.feed_kg),
    live_weight_kg: try Mass.of(@live_weight_kg + other.live_weight_kg),
  }
}

// `part` has to have been added earlier.
pub fn Tally.minus(self, part: Tally) -> Tally {
  Tally {
    chicks_placed: @chicks_placed - part.chicks_placed,
    deaths: @deaths - part.deaths,
    birds_received: @birds_received - part.birds_received,
    approved_losses: @approved_losses - part.approved_losses,
    feed_kg: @feed_kg - part.feed_kg,
    live_weight_kg: @live_weight_kg - part.live_weight_kg,
  }
}

// It's negative if more birds have been counted than were placed.
pub fn Tally.birds_unaccounted(self) -> Int {
  @chicks_placed - @deaths - @birds_received - @approved_losses
}

pub fn Tally.is_reconciled(self) -> Bool {
  claim result == (@chicks_placed == @deaths + @birds_received + @approved_losses)

  @birds_unaccounted() == 0
}

// Kilograms of feed for each kilogram of live weight. This is rounded, so it's only for showing.
pub type Conversion = Decimal(3)

// Whether `shown` is `feed / weight`, to the nearest thousandth. Totals are never negative.
pub spec fn is_conversion(shown: Conversion?, feed: Kg, weight: Kg) -> Bool {
  ratio = shown else return weight == 0
  error = ratio.units * weight.units - 1_000 * feed.units
  weight != 0 and if feed >= 0 and weight > 0 { -weight.units < 2 * error <= weight.units }
}

// Returns none until some weight has been delivered.
pub fn conversion(feed: Kg, weight: Kg) -> Conversion? {
  claim is_conversion(result, feed, weight)

  if weight == 0 { return none }
  Conversion.from_ratio(feed.units, weight.units, :half_up) else panic("a conversion fits its type")
}
