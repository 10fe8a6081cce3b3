// These tests break each rule in `State.rules` on purpose. The routes never do, so nothing else
// would notice if a rule were weakened or removed.
import time
import ./payment { Statement }
import ./samples { rates, week }
import ./tally { Record, Tally }

// Every change is made at the first moment after the sample week.
const now = week.start_of_day() + 7 * 24h

// Returns the name of the rule that the user would break by this edit, or "" if it's allowed.
fn broken_rule(before: State, user_id: Str, role: Role, make_edit: fn(edit State)) -> Text {
  var after = copy before, tx = saved_state.fake_tx(user_id, now, role.level)
  make_edit(edit after)
  saved_state.run_rules(before, after, edit tx)
  tx.broken_rule?.text() else ""
}

const setting = Setting { rates, by: "meg", at: now }

test "only a manager sets rates" {
  role = each(Role.all)
  broken = broken_rule(State {}, "meg", role, state => state.rates.put((week, 0), setting))
  expect broken == if role is :manager { "" } else { "only a manager sets rates" }
}

fn with_rates() -> State {
  var state = State {}
  state.rates.put((week, 0), setting)
  state
}

test "a setting of rates is never altered or lost" {
  rule = "a setting of rates is never altered or lost"
  start = with_rates()
  lower = Setting { ..setting, rates: Rates { ..rates, base_per_kg: 0.1 } }
  expect broken_rule(start, "meg", :manager, state => state.rates.put((week, 0), lower)) == rule
  expect broken_rule(start, "meg", :manager, state => state.rates.remove((week, 0))) == rule
}

test "a new setting comes next in its week, in its author's name" {
  rule = "a new setting comes next in its week, in its author's name"
  for (number, added, expected) in [
    (1, setting, ""),
    (2, setting, rule),
    (-1, setting, rule),
    (1, Setting { ..setting, by: "max" }, rule),
    (1, Setting { ..setting, by: none }, rule),
    (1, Setting { ..setting, at: now - 1s }, rule),
  ] {
    expect expected == broken_rule(with_rates(), "meg", :manager, state => {
      state.rates.put((week, number), added)
    })
  }
}

fn new_flock(grower: Str) -> Private<Flock> { Private(grower, Flock.new("north", week)) }

// Ann has one flock, whose id is "f".
fn with_flock() -> State {
  var state = State {}
  state.flocks.put("f", new_flock("ann"))
  state
}

test "a manager adds a flock, and it stays its grower's" {
  rule = "a manager adds a flock, and it stays its grower's"
  start = with_flock()
  expect broken_rule(start, "meg", :manager, state => state.flocks.put("g", new_flock("bo"))) == ""
  expect broken_rule(start, "bo", :grower, state => state.flocks.put("g", new_flock("bo"))) == rule
  expect broken_rule(start, "meg", :manager, state => state.flocks.put("f", new_flock("bo")))
    == rule
  expect broken_rule(start, "meg", :manager, state => state.flocks.remove("f")) == rule
}

test "a flock's house and placement date never change" {
  moved =
    each(Flock.new("south", week), Flock.new("north", time.Date { year: 2027, month: 1, day: 1 }))
  broken = broken_rule(
    with_flock(),
    "meg",
    :manager,
    state => state.flocks.put("f", Private("ann", moved)),
  )
  expect broken == "a flock's house and placement date never change"
}

fn new_entry(by: Str, record: Record) -> Entry {
  Entry { flock: "f", date: week, record, note: "", by, at: now }
}

fn State.edit_flock(edit self, change: fn(edit Flock)) {
  var edited = opened(@flocks.get("f") else panic("Ann has a flock"))
  change(edit edited)
  @flocks.put("f", Private("ann", edited))
}

// Adds an entry to Ann's flock, whoever asks.
fn State.enter(edit self, id: Str, by: Str, record: Record) {
  @entries.put(id, Private("ann", new_entry(by, record)))
  @edit_flock(edited => edited.add(week, record))
}

// Gives one more chick to a flock, which is `new` if it isn't there yet.
fn State.add_chick(edit self, id: Str, grower: Str, new: Flock) {
  var edited = @flocks.get(id).map(stored => opened(stored)) else new
  edited.add(edited.placed_on, :placement(1))
  added = Entry { ..new_entry("meg", :placement(1)), flock: id, date: edited.placed_on }
  @entries.put("{@entries.size()}", Private(grower, added))
  @flocks.put(id, Private(grower, edited))
}

test "a flock with no chicks gets none while its twin has some" {
  rule = "a flock with no chicks gets none while its twin has some"
  north = Flock.new("north", week)
  (grower, other, expected) = each(
    ("ann", north, rule),
    ("ann", Flock.new(" NORTH ", week), rule),
    ("ann", Flock.new("south", week), ""),
    ("ann", Flock.new("north", time.Date { year: 2027, month: 1, day: 1 }), ""),
    ("bo", north, ""),
  )

  var start = with_flock()
  if each(false, true) { start.flocks.put("g", Private(grower, other)) }
  expect broken_rule(start, "meg", :manager, state => state.add_chick("g", grower, other)) == ""
  expect expected == broken_rule(start, "meg", :manager, state => {
    state.add_chick("f", "ann", north)
    state.add_chick("g", grower, other)
  })

  start.add_chick("f", "ann", north)
  expect broken_rule(start, "meg", :manager, state => state.add_chick("g", grower, other))
    == expected

  // An older build may have given chicks to both.
  start.add_chick("g", grower, other)
  expect broken_rule(start, "meg", :manager, state => state.add_chick("g", grower, other)) == ""
}

const one_of_each: List<Record> = [:placement(1), :feed(1), :deaths(1), :delivery(1, 1), :loss(1)]

test "an entry is made by someone who may, in their own name" {
  rule = "an entry is made by someone who may"
  record = each(one_of_each)
  people: List<(Text, Role, Bool)> = [
    ("meg", :manager, true),
    ("ann", :grower, record is :feed(_) | :deaths(_)),
    ("bo", :grower, false),
    ("plant", :plant, record is :delivery(_, _)),
  ]

  for (name, role, may) in people {
    broken = broken_rule(with_flock(), name, role, state => state.enter("e", name, record))
    expect broken == if may { "" } else { rule }
  }

  expect broken_rule(with_flock(), "meg", :manager, state => state.enter("e", "ann", record))
    == rule
}

test "an entry isn't backdated, or voided in another's name as it's made" {
  fair = new_entry("ann", :feed(1))
  forged = each(
    Entry { ..fair, at: now - 1s },
    Entry { ..fair, voided: Voiding { reason: "a slip", by: "meg", at: now } },
  )
  broken = broken_rule(
    with_flock(),
    "ann",
    :grower,
    state => state.entries.put("e", Private("ann", forged)),
  )
  expect broken == "an entry is made by someone who may"
}

test "a new load weighs 0.75 to 7 kg a bird, whoever posts it" {
  (name, role) = each(("meg", Role.manager), ("plant", Role.plant))
  fair: Record = each(Record.delivery(3, 2.25), Record.delivery(3, 21))
  expect broken_rule(with_flock(), name, role, state => state.enter("e", name, fair)) == ""

  mistyped: Record = each(Record.delivery(3, 2.249), Record.delivery(3, 21.001))
  expect "a new load weighs 0.75 to 7 kg a bird" == broken_rule(with_flock(), name, role, state => {
    state.entries.put("e", Private("ann", new_entry(name, mistyped)))
  })
}

test "only a manager makes over 1,000 entries in a day" {
  (name, role) = each(("meg", Role.manager), ("ann", Role.grower), ("plant", Role.plant))
  record: Record = if role is :plant { :delivery(1, 1) } else { :feed(1) }
  var start = with_flock()
  start.entries.put("yesterday", Private("ann", Entry { ..new_entry(name, record), at: now - 1ms }))
  for i in 0..999 { start.enter("{i}", name, record) }
  expect broken_rule(start, name, role, state => state.enter("last", name, record)) == ""

  start.enter("last", name, record)
  expect broken_rule(start, name, role, state => state.enter("over", name, record))
    == if role is :manager { "" } else { "only a manager makes over 1,000 entries in a day" }
}

test "a flock's totals are those of its entries" {
  rule = "a flock's totals are those of its entries"
  record = each(one_of_each)
  expect rule == broken_rule(with_flock(), "meg", :manager, state => {
    state.edit_flock(edited => edited.add(week, record))
  })

  expect rule == broken_rule(with_flock(), "meg", :manager, state => {
    state.entries.put("e", Private("ann", new_entry("meg", record)))
  })
}

test "an entry can only be voided, by its author or a manager" {
  rule = "an entry can only be voided, by its author or a manager"
  var start = with_flock()
  start.enter("e", "plant", :delivery(5, 10))
  people: List<(Text, Role, Text)> = [
    ("meg", :manager, ""),
    ("plant", :plant, ""),
    ("rival", :plant, rule),
    ("ann", :grower, rule),
  ]
  for (name, role, expected) in people {
    voiding = Voiding { reason: "wrong flock", by: name, at: now }
    voided = Entry { ..new_entry("plant", :delivery(5, 10)), voided: voiding }
    expect expected == broken_rule(start, name, role, state => {
      state.entries.put("e", Private("ann", voided))
      state.edit_flock(edited => edited.remove(voided.record, none))
    })
  }

  for voiding in [
    Voiding { reason: "a slip", by: "plant", at: now },
    Voiding { reason: "a slip", by: "meg", at: now - 1s },
  ] {
    forged = Private("ann", Entry { ..new_entry("plant", :delivery(5, 10)), voided: voiding })
    expect broken_rule(start, "meg", :manager, state => state.entries.put("e", forged)) == rule
  }

  heavier = Private("ann", new_entry("plant", :delivery(5, 11)))
  expect broken_rule(start, "meg", :manager, state => state.entries.put("e", heavier)) == rule
  expect broken_rule(start, "meg", :manager, state => state.entries.remove("e")) == rule
}

test "an entry belongs to its flock's grower" {
  misfiled = Private("bo", new_entry("bo", :feed(1)))
  broken = broken_rule(with_flock(), "bo", :grower, state => state.entries.put("e", misfiled))
  expect broken == "an entry belongs to its flock's grower"
}

test "a flock's week is that of its last standing delivery" {
  rule = "a flock's week is that of its last standing delivery"
  (last_week, next_week): (Day, Day) =
    (time.Date { year: 2027, month: 2, day: 21 }, time.Date { year: 2027, month: 3, day: 1 })
  load: Record = :delivery(5, 10)
  var start = with_flock()
  start.enter("first", "meg", load)

  // A second load is dated `date`, but the flock is given the week of `counted_on`.
  (date, counted_on) = (each(week, next_week), each(week, next_week))
  broken = broken_rule(start, "meg", :manager, state => {
    state.entries.put("second", Private("ann", Entry { ..new_entry("meg", load), date }))
    state.edit_flock(edited => edited.add(counted_on, load))
  })

  expect broken == if date == counted_on { "" } else { rule }

  // The flock is moved with no change to its entries.
  elsewhere: Day? = each(none, some(last_week), some(next_week))
  expect rule == broken_rule(start, "meg", :manager, state => {
    state.edit_flock(edited => {
      edited.add(week, :feed(1))
      edited.remove(:feed(1), elsewhere)
    })
  })

  // Its only load is voided, and it stays in that week.
  voided = Entry {
    ..new_entry("meg", load),
    voided: Voiding { reason: "a slip", by: "meg", at: now },
  }

  expect rule == broken_rule(start, "meg", :manager, state => {
    state.entries.put("first", Private("ann", voided))
    state.edit_flock(edited => edited.remove(load, week))
  })
}

const closed = ClosedWeek { by: "meg", at: now }

// Ann's flock has been delivered, and its week is closed.
fn with_delivered_flock(birds_received: tally.SomeBirds) -> State {
  var state = with_flock()
  state.enter("chicks", "meg", :placement(5))
  state.enter("load", "plant", :delivery(birds_received, 10))
  state.weeks.put(week, closed)
  state
}

test "only a manager changes a delivered flock's deaths" {
  var start = with_flock()
  start.enter("early", "ann", :deaths(1))
  is_delivered = each(false, true)
  if is_delivered { start.enter("load", "plant", :delivery(4, 10)) }

  (name, role) = each(("meg", Role.manager), ("ann", Role.grower))
  rule = "only a manager changes a delivered flock's deaths"
  expected = if is_delivered and role is :grower { rule } else { "" }
  expect expected == broken_rule(start, name, role, state => state.enter("late", name, :deaths(1)))

  voiding = Voiding { reason: "a slip", by: name, at: now }
  voided = Entry { ..new_entry("ann", :deaths(1)), voided: voiding }
  last_delivery: Day? = if is_delivered { some(week) } else { none }
  expect expected == broken_rule(start, name, role, state => {
    state.entries.put("early", Private("ann", voided))
    state.edit_flock(edited => edited.remove(voided.record, last_delivery))
  })
}

test "only a manager adds later feed or loads to a finished flock" {
  rule = "only a manager adds later feed or loads to a finished flock"
  (name, role, record) = each(
    ("ann", Role.grower, Record.feed(1)),
    ("plant", Role.plant, Record.delivery(1, 2)),
    ("meg", Role.manager, Record.feed(1)),
    ("meg", Role.manager, Record.delivery(1, 2)),
  )

  // Five chicks were placed, and the load came on the 22nd.
  (birds_received, day) = (each(4, 5, 6), each(22, 23))
  date: Day = time.Date { year: 2027, month: 2, day }
  broken = broken_rule(with_delivered_flock(birds_received), name, role, state => {
    state.entries.put("e", Private("ann", Entry { ..new_entry(name, record), date }))
    state.edit_flock(edited => edited.add(date, record))
  })

  expect broken
    == if birds_received == 5 and day == 23 and role is not :manager { rule } else { "" }
}

fn State.put_payment(edit self, id: Str, grower: Str, amount: Money) {
  statement = Statement {
    totals: Tally {},
    conversion: none,
    average: none,
    other_growers: 0,
    rates: samples.rates,
    base: amount,
    bonus: 0,
  }

  made = Payment { flock: "f", week, amount, cause: :settlement(statement), by: "meg", at: now }

  @payments.put(id, Private(grower, made))
}

fn State.pay(edit self, grower: Str) {
  @put_payment("p", grower, 2)
  @edit_flock(edited => _ = edited.settle(2))
}

fn with_paid_flock() -> State {
  var state = with_delivered_flock(5)
  state.pay("ann")
  state
}

test "a paid flock's entries don't change" {
  late = Private("ann", new_entry("meg", :feed(1)))
  expect "a paid flock's entries don't change"
    == broken_rule(with_paid_flock(), "meg", :manager, state => {
      state.entries.put("late", late)
      state.edit_flock(edited => {
        counts = edited.tally
        edited = Flock.new("north", week)
        edited.add(week, :placement(counts.chicks_placed))
        edited.add(week, :delivery(counts.birds_received, counts.live_weight_kg))
        edited.add(week, :feed(1))
        _ = edited.settle(2)
      })
    })
}

test "a manager makes a payment, and it never changes" {
  rule = "a manager makes a payment, and it never changes"
  expect broken_rule(with_delivered_flock(5), "meg", :manager, state => state.pay("ann")) == ""
  expect broken_rule(
    with_delivered_flock(5),
    "ann",
    :grower,
    state => state.put_payment("p", "ann", 2),
  ) == rule
  expect broken_rule(with_paid_flock(), "meg", :manager, state => state.payments.remove("p"))
    == rule
  expect broken_rule(with_paid_flock(), "meg", :manager, state => state.put_payment("p", "ann", 3))
    == rule
}

test "only a manager settles or reopens a flock, even for nothing" {
  rule = "only a manager settles or reopens a flock"
  var state = with_delivered_flock(5)
  expect broken_rule(state, "ann", :grower, it => it.pay("ann")) == rule
  expect broken_rule(state, "ann", :grower, it => it.edit_flock(edited => _ = edited.settle(0)))
    == rule

  state.edit_flock(edited => _ = edited.settle(0))
  expect broken_rule(state, "ann", :grower, it => it.edit_flock(edited => _ = edited.reopen()))
    == rule
}

test "a payment says who made it, and when" {
  rule = "a payment says who made it, and when"
  expect broken_rule(with_delivered_flock(5), "max", :manager, state => state.pay("ann")) == rule
  expect rule == broken_rule(with_delivered_flock(5), "meg", :manager, state => {
    state.pay("ann")
    made = opened(state.payments.get("p") else panic("it has just been made"))
    state.payments.put("p", Private("ann", Payment { ..made, at: now - 1s }))
  })
}

test "a payment is to the grower of a reconciled flock, for a closed week" {
  rule = "a payment is to the grower of a reconciled flock, for a closed week"
  expect broken_rule(with_delivered_flock(5), "meg", :manager, state => state.pay("bo")) == rule
  expect broken_rule(
    with_delivered_flock(4),
    "meg",
    :manager,
    state => state.put_payment("p", "ann", 2),
  ) == rule

  var still_open = with_delivered_flock(5)
  still_open.weeks.remove(week)
  expect broken_rule(still_open, "meg", :manager, state => state.pay("ann")) == rule
}

test "a flock isn't paid twice" {
  broken =
    broken_rule(with_paid_flock(), "meg", :manager, state => state.put_payment("again", "ann", 2))
  expect broken == "a flock's payments add up to what it was settled at"
}

test "a manager closes a week, and it stays closed" {
  rule = "a manager closes a week, and it stays closed"
  expect broken_rule(State {}, "ann", :grower, state => state.weeks.put(week, closed)) == rule
  expect broken_rule(with_paid_flock(), "meg", :manager, state => state.weeks.remove(week)) == rule
}

test "a week is closed once it's over, in the closer's name" {
  rule = "a week is closed once it's over, in the closer's name"
  expect broken_rule(State {}, "meg", :manager, state => state.weeks.put(week, closed)) == ""

  this_week = calendar.week_of(time.Date { year: 2027, month: 3, day: 1 })
  expect broken_rule(State {}, "meg", :manager, state => state.weeks.put(this_week, closed)) == rule
  for forged in [
    ClosedWeek { ..closed, by: "max" },
    ClosedWeek { ..closed, at: now - 1s },
    ClosedWeek { ..closed, corrections: [recount] },
  ] {
    expect broken_rule(State {}, "meg", :manager, state => state.weeks.put(week, forged)) == rule
  }
}

const recount = Correction { reason: "a recount", by: "meg", at: now }

test "a closed week can only gain a correction, in its author's name" {
  rule = "a closed week can only gain a correction, in its author's name"
  first = Correction { reason: "a late load", by: "max", at: now - 1h }
  earlier = ClosedWeek { by: "max", at: now - 2h, corrections: [first] }
  var start = State {}
  start.weeks.put(week, earlier)

  fair = ClosedWeek { ..earlier, corrections: [first, recount] }
  expect broken_rule(start, "meg", :manager, state => state.weeks.put(week, fair)) == ""
  for forged in [
    ClosedWeek { ..fair, by: "meg" },
    ClosedWeek { ..fair, at: now },
    ClosedWeek { ..fair, corrections: [] },
    ClosedWeek { ..fair, corrections: [recount] },
    ClosedWeek { ..fair, corrections: [Correction { ..first, reason: "nothing" }, recount] },
    ClosedWeek { ..fair, corrections: [first, Correction { ..recount, by: "max" }] },
    ClosedWeek { ..fair, corrections: [first, Correction { ..recount, at: now - 1s }] },
    ClosedWeek { ..fair, corrections: [first, first, recount] },
  ] {
    expect broken_rule(start, "meg", :manager, state => state.weeks.put(week, forged)) == rule
  }
}

fn State.edit_ledger(edit self, change: fn(edit Ledger)) {
  var edited = @ledgers.get("ann").map(stored => opened(stored)) else Ledger()
  change(edit edited)
  @ledgers.put("ann", Private("ann", edited))
}

const loan = Advance { amount: 5, note: "for propane", by: "meg", at: now }

fn State.lend(edit self, made: Advance) {
  @advances.put("a", Private("ann", made))
  @edit_ledger(edited => edited.add_advance(made.amount))
}

test "a manager makes an advance, in their own name" {
  rule = "a manager makes an advance, in their own name"
  for role in Role.all {
    broken = broken_rule(State {}, "meg", role, state => state.lend(loan))
    expect broken == if role is :manager { "" } else { rule }
  }

  for forged in [
    Advance { ..loan, by: "max" },
    Advance { ..loan, at: now - 1s },
    Advance { ..loan, voided: Voiding { reason: "a slip", by: "max", at: now } },
  ] {
    expect broken_rule(State {}, "meg", :manager, state => state.lend(forged)) == rule
  }
}

test "a manager changes a ledger, and it stays its grower's" {
  (role, owner) = each((Role.grower, "ann"), (Role.manager, "bo"))
  broken =
    broken_rule(State {}, "ann", role, state => state.ledgers.put("ann", Private(owner, Ledger())))
  expect broken == "a manager changes a ledger, and it stays its grower's"
}

test "a ledger has the total of its grower's standing advances" {
  rule = "a ledger has the total of its grower's standing advances"
  expect rule == broken_rule(State {}, "meg", :manager, state => {
    state.advances.put("a", Private("ann", loan))
  })

  expect rule == broken_rule(State {}, "meg", :manager, state => {
    state.edit_ledger(edited => edited.add_advance(5))
  })
}

const sent = Payout {
  run: "r",
  periods: [0],
  split: Split { recovered: 0.5, amount: 1.5 },
  by: "meg",
  at: now,
}

const pay_run = PayRun { payouts: 1, total: 1.5, by: "meg", at: now }

// Ann is owed 2, and has borrowed 5.
fn with_debt() -> State {
  var state = with_paid_flock()
  state.lend(loan)
  state
}

fn State.pay_out(
  edit self,
  made: Payout = sent,
  run: PayRun = pay_run,
  counted: Split = sent.split,
) {
  @payouts.put("o", Private("ann", made))
  @runs.put("r", run)
  @edit_ledger(edited => _ = edited.add_payout(counted))
}

fn with_payout() -> State {
  var state = with_debt()
  state.pay_out()
  state
}

test "a ledger has the totals of its grower's standing payouts" {
  counted = each(Split { recovered: 0.49, amount: 1.5 }, Split { recovered: 0.5, amount: 1.51 })
  broken = broken_rule(with_debt(), "meg", :manager, state => state.pay_out(counted: counted))
  expect broken == "a ledger has the totals of its grower's standing payouts"
}

test "a manager makes a payout, in their own name" {
  rule = "a manager makes a payout, in their own name"
  expect broken_rule(with_debt(), "meg", :manager, state => state.pay_out()) == ""
  for forged in [Payout { ..sent, by: "max" }, Payout { ..sent, at: now - 1s }] {
    expect broken_rule(with_debt(), "meg", :manager, state => state.pay_out(forged)) == rule
  }
}

test "a manager makes a run, in their own name, and it never changes" {
  rule = "a manager makes a run, in their own name, and it never changes"
  expect broken_rule(State {}, "meg", :grower, state => state.runs.put("r", pay_run)) == rule
  for forged in [PayRun { ..pay_run, by: "max" }, PayRun { ..pay_run, at: now - 1s }] {
    expect broken_rule(with_debt(), "meg", :manager, state => state.pay_out(run: forged)) == rule
  }

  lower = PayRun { ..pay_run, total: 1 }
  expect broken_rule(with_payout(), "meg", :manager, state => state.runs.put("r", lower)) == rule
  expect broken_rule(with_payout(), "meg", :manager, state => state.runs.remove("r")) == rule
}

test "a run is saved with all of its payouts" {
  (made, run) = each(
    (sent, PayRun { ..pay_run, payouts: 2 }),
    (sent, PayRun { ..pay_run, total: 2 }),
    (Payout { ..sent, run: "another" }, pay_run),
  )
  broken = broken_rule(with_debt(), "meg", :manager, state => state.pay_out(made, run))
  expect broken == "a run is saved with all of its payouts"
}

test "no change to a ledger changes a flock's pay" {
  broken = broken_rule(with_delivered_flock(5), "meg", :manager, state => {
    state.pay("ann")
    state.lend(loan)
  })

  expect broken == "no change to a ledger changes a flock's pay"
}

const bounced = Voiding { reason: "it bounced", by: "meg", at: now }

test "an advance can only be voided, by a manager" {
  rule = "an advance can only be voided, by a manager"
  voided = Advance { ..loan, voided: bounced }
  for (role, changed, expected) in [
    (Role.manager, voided, ""),
    (Role.grower, voided, rule),
    (Role.manager, Advance { ..voided, amount: 4 }, rule),
    (Role.manager, Advance { ..loan, note: "for feed" }, rule),
    (Role.manager, Advance { ..loan, voided: Voiding { ..bounced, by: "max" } }, rule),
  ] {
    expect expected == broken_rule(with_debt(), "meg", role, state => {
      state.advances.put("a", Private("ann", changed))
      state.edit_ledger(edited => edited.remove_advance(5))
    })
  }

  expect broken_rule(with_debt(), "meg", :manager, state => state.advances.remove("a")) == rule
  expect rule == broken_rule(with_debt(), "meg", :manager, state => {
    state.advances.put("a", Private("bo", voided))
  })
}

test "a payout can only be voided, by a manager" {
  rule = "a payout can only be voided, by a manager"
  voided = Payout { ..sent, voided: bounced }
  for (role, changed, expected) in [
    (Role.manager, voided, ""),
    (Role.grower, voided, rule),
    (Role.manager, Payout { ..voided, periods: [] }, rule),
    (Role.manager, Payout { ..sent, voided: Voiding { ..bounced, at: now - 1s } }, rule),
  ] {
    expect expected == broken_rule(with_payout(), "meg", role, state => {
      state.payouts.put("o", Private("ann", changed))
      state.edit_ledger(edited => edited.remove_payout(sent))
    })
  }

  var start = with_payout()
  expect broken_rule(start, "meg", :manager, state => state.payouts.remove("o")) == rule
  expect broken_rule(start, "meg", :manager, it => it.payouts.put("o", Private("bo", voided)))
    == rule

  start.payouts.put("o", Private("ann", voided))
  expect broken_rule(start, "meg", :manager, it => it.payouts.put("o", Private("ann", sent)))
    == rule
}
