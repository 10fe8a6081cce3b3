// What moved between two of a flock's statements, which explains an adjustment.
import json { Json }
import ./pay { Money, Rate }
import ./payment { Statement }
import ./tally { Conversion }

pub data Move<T: Plain> { was: T, now: T }
pub Move<T: Json> is Json { writes_null = true }

// Each figure keeps the type that it has in a statement, and so its decimal places.
pub type Change =
  | base_per_kg(Move<Rate>)
  | bonus_per_kg_saved(Move<Rate>)
  | max_bonus_per_kg(Move<Rate>)
  | other_growers(Move<Int>)
  | average(Move<Conversion?>)
  | base(Move<Money>)
  | bonus(Move<Money>)

pub Change is Json { tag = :member("figure") }

// Returns a change for each figure that differs.
pub fn between(was: Statement, now: Statement) -> List<Change> {
  var listed = List<Change>()
  if moved(was.rates.base_per_kg, now.rates.base_per_kg) is some(move) {
    listed.push(:base_per_kg(move))
  }

  if moved(was.rates.bonus_per_kg_saved, now.rates.bonus_per_kg_saved) is some(move) {
    listed.push(:bonus_per_kg_saved(move))
  }

  if moved(was.rates.max_bonus_per_kg, now.rates.max_bonus_per_kg) is some(move) {
    listed.push(:max_bonus_per_kg(move))
  }

  if moved(was.other_growers, now.other_growers) is some(move) { listed.push(:other_growers(move)) }
  if moved(was.average, now.average) is some(move) { listed.push(:average(move)) }
  if moved(was.base, now.base) is some(move) { listed.push(:base(move)) }
  if moved(was.bonus, now.bonus) is some(move) { listed.push(:bonus(move)) }
  listed
}

fn moved<T: Plain + Equal>(was: T, now: T) -> Move<T>? {
  if was == now { none } else { Move { was, now } }
}
