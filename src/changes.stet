// What moved between two of a flock's statements, which explains an adjustment.
import json { Json }
import ./pay { Money, Rate }
import ./payment { Statement }
import ./tally { Conversion }

pub data Move<T: Plain> { was: T, now: T }
pub Move<T: Json> is Json { writes_null = true }

// Each figure keeps the type that it has in a statement, and so its decimal places.
pub type Change =
  | base_per_kg(Move<Rate>)
  | bonus_per_kg_saved(Move<Rate>)
  | max_bonus_per_kg(Move<Rate>)
  | other_growers(Move<Int>)
  | average(Move<Conversion?>)
  | base(Move<Money>)
  | bonus(Move<Money>)

pub Change is Json { tag = :member("figure") }

// Whether its figure differs in these two statements, and has just these values there.
spec fn Change.is_between(self, was: Statement, now: Statement) -> Bool {
  match self {
    :base_per_kg(move) => goes(move, was.rates.base_per_kg, now.rates.base_per_kg)
    :bonus_per_kg_saved(move) =>
      goes(move, was.rates.bonus_per_kg_saved, now.rates.bonus_per_kg_saved)
    :max_bonus_per_kg(move) => goes(move, was.rates.max_bonus_per_kg, now.rates.max_bonus_per_kg)
    :other_growers(move) => goes(move, was.other_growers, now.other_growers)
    :average(move) => goes(move, was.average, now.average)
    :base(move) => goes(move, was.base, now.base)
    :bonus(move) => goes(move, was.bonus, now.bonus)
  }
}

spec fn goes<T: Plain + Equal>(move: Move<T>, was: T, now: T) -> Bool {
  was != now and move.was == was and move.now == now
}

// What it adds to a flock's pay.
pub spec fn Change.cents(self) -> Int {
  if self is :base(move) | :bonus(move) { move.now.units - move.was.units } else { 0 }
}

// Returns a change for each figure that differs.
pub fn between(was: Statement, now: Statement) -> List<Change> {
  claim every change: Change { result.has(change) == change.is_between(was, now) }

  // No cent of the difference goes unexplained, or is explained twice.
  claim result.sum(it => it.cents())
    == now.base.units + now.bonus.units - was.base.units - was.bonus.units

  var listed = List<Change>()
  if moved(was.rates.base_per_kg, now.rates.base_per_kg) is some(move) {
    listed.push(:base_per_kg(move))
  }

  if moved(was.rates.bonus_per_kg_saved, now.rates.bonus_per_kg_saved) is some(move) {
    listed.push(:bonus_per_kg_saved(move))
  }

  if moved(was.rates.max_bonus_per_kg, now.rates.max_bonus_per_kg) is some(move) {
    listed.push(:max_bonus_per_kg(move))
  }

  if moved(was.other_growers, now.other_growers) is some(move) { listed.push(:other_growers(move)) }
  if moved(was.average, now.average) is some(move) { listed.push(:average(move)) }
  if moved(was.base, now.base) is some(move) { listed.push(:base(move)) }
  if moved(was.bonus, now.bonus) is some(move) { listed.push(:bonus(move)) }
  listed
}

fn moved<T: Plain + Equal>(was: T, now: T) -> Move<T>? {
  if was == now { none } else { Move { was, now } }
}
