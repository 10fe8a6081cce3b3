// A flock, with the totals of what has been recorded for it.
import time { Date }
import server/store
import ./tally { SomeBirds, Tally }

pub type House = Text where 1 <= it.char_count() <= 80

pub type Flock {
  pub readonly house: House,
  pub readonly placed_on: Date,
  pub readonly tally: Tally,
}

pub Flock is store.Row

pub fn Flock.new(house: House, placed_on: Date, chicks: SomeBirds) -> Flock {
  Flock { house, placed_on, tally: Tally { chicks_placed: chicks } }
}
