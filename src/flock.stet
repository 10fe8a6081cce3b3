// A flock, with the totals of what has been recorded for it.
import error
import unicode
import server/store
import ./calendar { Day, Week }
import ./pay { Money }
import ./tally { Heading, Record, Tally }

// Older builds saved blank houses, so only a new one is tested for that.
pub type House = Text where 1 <= it.char_count() <= 80
pub type NewHouse = House where not it.is_blank(), "can't be blank"

pub type Flock {
  pub readonly house: House,
  pub readonly placed_on: Day,
  pub readonly tally: Tally = Tally {},
  pub readonly week: Week? = none,   // the week that it was processed in: that of its last delivery
  pub readonly paid: Money? = none,  // what it has been settled at
}
  claim if @paid is not none {
    @tally.chicks_placed == @tally.deaths + @tally.birds_received + @tally.approved_losses
  }

pub Flock is store.Row

pub fn Flock.new(house: House, placed_on: Day) -> Flock { Flock { house, placed_on } }

// A grower's id, a placement date and a house. Two flocks are twins if theirs are equal.
pub type TwinKey = (Text, Day, Text)

pub fn Flock.twin_key(self, grower: Str) -> TwinKey {
  (grower, @placed_on, unicode.trim(@house).lower_ascii())
}

pub fn Flock.has_chicks(self) -> Bool { @tally.chicks_placed > 0 }

// An empty flock has no birds left to deliver, since they all died or its placement was voided.
pub type Status = undelivered | empty | unreconciled | ready | paid

pub fn Flock.status(self) -> Status {
  // Nobody waits for birds that were never placed, or overlooks a flock that has a delivery.
  claim if result is :undelivered { @tally.chicks_placed > 0 }
  claim if result is :empty { @week is none }

  if @paid is not none { return :paid }
  if @week is none {
    return if @tally.chicks_placed == 0 or @tally.is_reconciled() { :empty } else { :undelivered }
  }

  if @tally.is_reconciled() { :ready } else { :unreconciled }
}

// Whether it has a standing delivery, and just as many birds have been counted as were placed.
pub fn Flock.is_finished(self) -> Bool { @week is not none and @tally.is_reconciled() }

// Whether plants are offered it, as a flock that a load may have come from.
pub fn Flock.is_open(self) -> Bool {
  claim if result { @paid is none and @tally.chicks_placed > 0 }

  // A flock that's hidden too soon can't be delivered, and so is never paid.
  claim if @tally.chicks_placed > 0 and not @tally.is_reconciled() { result }

  @tally.chicks_placed > 0 and @status() is not (:paid | :empty)
}

pub fn Flock.require_unpaid(self) {
  if @paid is not none {
    fail error.conflict("That flock has been paid. A manager can reopen it.", code: "flock_paid")
  }
}

// Counts a record. It may count more birds than were placed: nobody knows yet whose count is wrong,
// and the flock isn't paid until that's put right. refusals.stet says which records may be added.
pub fn Flock.add(edit self, date: Day, record: Record) {
  require @paid is none
  claim every heading: Heading {
    @tally.under(heading) == (old @tally).under(heading) + record.tally().under(heading)
  }

  claim @week
    == if record is :delivery(_, _) {
      calendar.later(old @week, calendar.week_of(date))
    } else {
      old @week
    }

  @tally = @tally.plus(record.tally()) else panic("a record that doesn't fit has been refused")
  if record is :delivery(_, _) {
    week = calendar.week_of(date)
    if not (@week is some(latest) and latest > week) { @week = week }
  }
}

// Stops counting a record. `last_delivery` is the date of the latest one that's still counted.
pub fn Flock.remove(edit self, record: Record, last_delivery: Day?) {
  claim if succeeds {
    every heading: Heading {
      @tally.under(heading) == (old @tally).under(heading) - record.tally().under(heading)
    }
  }

  claim if succeeds {
    if last_delivery is some(date) { @week == calendar.week_of(date) } else { @week is none }
  }

  @require_unpaid()
  @tally = @tally.minus(record.tally())
  @week = last_delivery.map(date => calendar.week_of(date))
}

// Marks the flock as paid, and returns how much more that takes than it had been paid.
pub fn Flock.settle(edit self, earned: Money) -> Money {
  require @tally.is_reconciled()
  claim @paid == earned and result == earned - ((old @paid) else 0)

  due = earned - (@paid else 0)
  @paid = earned
  due
}

// Unlocks the flock's records, and returns the amount that cancels what it had been paid.
pub fn Flock.reopen(edit self) -> Money {
  claim if succeeds { @paid is none and old @paid == -result }

  paid = @paid else fail error.conflict("That flock hasn't been paid.", code: "flock_not_paid")
  @paid = none
  -paid
}
