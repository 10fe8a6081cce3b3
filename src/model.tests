// Takes generated steps on both the server and a plain model, and compares what each grower is
// shown. It covers what the proofs leave out: that each route does the job that it's named for,
// accepts what it should, and replies with what was saved.
//
// The model is written from README.md, in whole kilograms and cents, and calls none of the code.
import json
import server/scenarios { Reply, TestClient, kill, start }
import ./scenes {
  Company, Person, add_account, close_as_read, close_week, columns, company, correct_as_read,
  correct_week, deliver, lend, log_birds, log_feed, next_payouts, next_version, place, reopen_flock,
  run_as_read, void_advance, void_entry, void_payout, with_server,
}

with scenarios

type Grower = ann | bo | cy

// A load comes on the last day of the first week, or the first day of the second.
table Week | monday: Str  | load_date: Str {
  first    | "2027-02-15" | "2027-02-21"
  second   | "2027-02-22" | "2027-02-22"
}

table Feed | kg: Int {
  nothing  | 0
  little   | 9_000
  usual    | 17_003
  more     | 18_000
}

// In cents for each kilogram.
table Tariff | base: Int | bonus: Int | ceiling: Int {
  low        | 20        | 10         | 5
  high       | 21        | 13         | 4
}

table Loan | cents: Int {
  small    | 1
  large    | 70_003
}

// A step picks a flock by counting back from the newest, and an entry from that flock's newest.
// It picks an advance, a payout or one of the manager's readings in the same way.
type Pick = Int where 0 <= it <= 3

// Who sends a request about a flock. Its owner is its grower.
type Author = manager | owner | plant
type ManagerOrOwner = Author where it is not :plant
type ManagerOrPlant = Author where it is not :owner

type Step =
  | raise(Grower, Week, Feed)
  | twin(Pick)
  | feed(Pick)
  | feed_on_load_date(Pick, Week, ManagerOrOwner)
  | death(Pick, ManagerOrOwner)
  | chick(Pick)
  | loss(Pick)
  | load(Pick, Week, ManagerOrPlant)
  | overweight_load(Pick, Week)
  | void(Pick, Pick, ManagerOrOwner)
  | reopen(Pick)
  | rates(Week, Tariff)
  | close(Week)
  | correct(Week)
  | read(Week)
  | settle_as_read(Week, Pick)  // a close, or else a correction, with that reading's version
  | lend(Grower, Loan)
  | void_advance(Pick)
  | read_run
  | run_as_read(Pick)
  | run  // a reading, and then a run by its version
  | void_payout(Pick)
  | crash

type Steps = List<Step> where it.size <= 24

// ## The model

// `birds` is how many it adds to those that are unaccounted for, and only a load has a `weight`.
// It's dated on the load date of `week`, or before any load if that's none.
data Entry {
  made: Reply,
  by: Author,
  birds: Int = 0,
  feed: Int = 0,
  weight: Int = 0,
  week: Week? = none,
}

data Flock { path: Text, grower: Grower, entries: List<Entry> = [], paid: Int? = none }

fn Flock.unaccounted(self) -> Int { 5_000 + @entries.sum(it => it.birds) }
fn Flock.feed(self) -> Int { @entries.sum(it => it.feed) }
fn Flock.weight(self) -> Int { @entries.sum(it => it.weight) }

fn Flock.week(self) -> Week? {
  @entries.filter(it => it.weight > 0).filter_map(it => it.week).max_by(it => Int(it))
}

fn Flock.is_finished_before(self, week: Week) -> Bool {
  @unaccounted() == 0 and @week() is some(last) and Int(last) < Int(week)
}

type Action = add | void

// The status and error for adding or voiding an entry, if it should be refused.
fn Flock.refusal(self, action: Action, entry: Entry, by: Author) -> Text? {
  if by is not :manager and by != entry.by { return "403 not_allowed" }
  if @paid is not none { return "409 flock_paid" }
  if by is :manager { return none }
  if by is :owner and entry.birds != 0 and @week() is not none { return "409 needs_manager" }
  if action is :add and entry.week is some(week) and @is_finished_before(week) {
    return "409 flock_finished"
  }

  none
}

// `average` is in thousandths.
data Payment {
  grower: Grower,
  flock: Text,
  kind: Text,
  cents: Int,
  others: Int? = none,
  average: Int? = none,
  figures: List<(Text, Text)> = [],  // those that an adjustment compares, as its grower sees them
}

// The changes that it should list, as in "bonus 600.00 200.00".
fn Payment.changes_since(self, earlier: Payment) -> List<Text> {
  var listed = List<Text>()
  for i, (name, now) in @figures {
    was = earlier.figures[i].1
    if was != now { listed.push("{name} {was} {now}") }
  }

  listed
}

// What the manager was shown of a week, apart from its version.
fn shown(reading: Reply) -> List<Text> {
  ["week", "closed", "flocks"].map(field => reading.json_at(field))
}

// Each flock that a reading shows as due a payment, and how much.
fn dues(reading: Reply) -> List<(Text, Text)> {
  all = List.filled_by(reading.int_at("flocks.size"), i => {
    ("/flocks/{reading.text_at("flocks.{i}.flock")}", reading.json_at("flocks.{i}.due"))
  })

  all.filter(it => it.1 != "null")
}

data Advance { made: Reply, grower: Grower, cents: Int, stands: Bool = true }

// `covers` has the positions of its payments.
data Payout { grower: Grower, covers: List<Int>, recovered: Int, cents: Int, stands: Bool = true }

fn Payout.row(self) -> Text {
  "{@grower.name} {decimal(@recovered, 2)} {decimal(@cents, 2)}"
}

// `made` is how many payouts there had been by then.
data RunReading { version: Text, rows: List<Text>, made: Int }

data Model {
  people: Company,
  growers: List<Person>,
  flocks: List<Flock> = [],
  tariffs: List<Tariff?> = [none, none],
  closed: List<Week> = [],
  payments: List<Payment> = [],
  readings: List<Reply> = [],
  advances: List<Advance> = [],
  payouts: List<Payout> = [],
  run_readings: List<RunReading> = [],
}

fn rounded(numerator: Int, denominator: Int) -> Int {
  (2 * numerator + denominator) / (2 * denominator)
}

fn Model.tariff(self, week: Week) -> Tariff? { @tariffs[Int(week)] else @tariffs[0] }

fn Model.settle(edit self, week: Week, tariff: Tariff) {
  ready = @flocks.filter(it => it.week() == week and it.unaccounted() == 0)
  for edit flock in @flocks {
    if not ready.any(it => it.path == flock.path) { continue }
    rivals = ready.filter(it => it.grower != flock.grower and it.feed() > 0)
    (feed, weight) = (rivals.sum(it => it.feed()), rivals.sum(it => it.weight()))
    saved = feed * flock.weight() - flock.feed() * weight
    bonus = if flock.feed() > 0 and saved > 0 { rounded(saved * tariff.bonus, weight) } else { 0 }
    base = flock.weight() * tariff.base
    earned = base + min(bonus, flock.weight() * tariff.ceiling)
    if flock.paid == earned { continue }

    others = Grower.all.count(grower => rivals.any(it => it.grower == grower))
    average = if others >= 2 { some(rounded(1_000 * feed, weight)) } else { none }
    @payments.push(Payment {
      grower: flock.grower,
      flock: flock.path,
      kind: if flock.paid is none { "settlement" } else { "adjustment" },
      cents: earned - (flock.paid else 0),
      others,
      average,
      figures: [
        ("base_per_kg", decimal(100 * tariff.base, 4)),
        ("bonus_per_kg_saved", decimal(100 * tariff.bonus, 4)),
        ("max_bonus_per_kg", decimal(100 * tariff.ceiling, 4)),
        ("other_growers", "{others}"),
        ("average", decimal(average, 3)),
        ("base", decimal(base, 2)),
        ("bonus", decimal(earned - base, 2)),
      ],
    })

    flock.paid = earned
  }
}

// The server has to have settled the week. Returns the payments that this made.
fn Model.expect_settled(edit self, week: Week, tariff: Tariff, reply: Reply) -> List<Payment> {
  earlier = @payments.size
  @settle(week, tariff)
  @closed.push(week)
  expect reply.int_at("payments") == @payments.size - earlier
  expect reply.json_at("total") == decimal(@payments[earlier..].sum(it => it.cents), 2)
  expect reply.int_at("held.size")
    == @flocks.count(it => it.week() == week and it.unaccounted() != 0)
  copy @payments[earlier..]
}

fn Model.standing(self, grower: Grower) -> List<Payout> {
  @payouts.filter(it => it.grower == grower and it.stands)
}

fn Model.debt(self, grower: Grower) -> Int {
  @advances.filter(it => it.grower == grower and it.stands).sum(it => it.cents)
    - @standing(grower).sum(it => it.recovered)
}

// It adds up the uncovered payments one by one, where the server goes by totals.
fn Model.next_run(self) -> List<Payout> {
  Grower.all.filter_map(grower => {
    covers = List.filled_by(@payments.size, i => i).filter(i => {
      @payments[i].grower == grower and not @standing(grower).any(it => it.covers.has(i))
    })

    owed = covers.sum(i => @payments[i].cents)
    recovered = min(@debt(grower), owed / 4)
    if owed > 0 {
      some(Payout { grower, covers, recovered, cents: owed - recovered })
    } else {
      none
    }
  })
}

// The position of the item that's this far back from the newest of `count`.
fn position(back: Pick, count: Int) -> Int { count - 1 - back % count }

fn Model.pick(self, back: Pick) -> Int { position(back, @flocks.size) }

fn Model.client(self, author: Author, at: Int) -> TestClient {
  match author {
    :manager => @people.meg
    :owner => @growers[Int(@flocks[at].grower)].client
    :plant => @people.plant.client
  }
}

// ## Steps

// Each step is taken on the server, whose reply has to be what the model expects, and on the model.
fn Model.take_step(edit self, step: Step) {
  match step {
    :raise(grower, week, feed) => @raise(grower, week, feed)
    :twin(pick) => @place_twin(@pick(pick))
    :feed(pick) => @add_feed(@pick(pick), :owner, 701)
    :feed_on_load_date(pick, week, by) => @add_feed(@pick(pick), by, 53, week)
    :death(pick, by) => @add_bird(@pick(pick), by, "deaths", unaccounted: -1)
    :chick(pick) => @add_bird(@pick(pick), :manager, "placements", unaccounted: 1)
    :loss(pick) => @add_bird(@pick(pick), :manager, "losses", unaccounted: -1)
    :load(pick, week, by) => @add_load(@pick(pick), by, week, birds: 1, kg: 3)
    :overweight_load(pick, week) => @add_overweight_load(@pick(pick), week)
    :void(pick, back, by) => @void_entry(@pick(pick), back, by)
    :reopen(pick) => @reopen(@pick(pick))
    :rates(week, tariff) => @set_rates(week, tariff)
    :close(week) => @close(week)
    :correct(week) => @correct(week)
    :read(week) => @read(week)
    :settle_as_read(week, back) => @settle_as_read(week, back)
    :lend(grower, loan) => @lend(grower, loan)
    :void_advance(back) => @void_advance(back)
    :read_run => @read_run()
    :run_as_read(back) => @run_as_read(back)
    :run => {
      @read_run()
      @run_as_read(0)
    }
    :void_payout(back) => @void_payout(back)
    :crash => {
      kill()
      start([])
    }
  }
}

// ## Steps on a flock, which is the one at `at`

fn Model.raise(edit self, grower: Grower, week: Week, feed: Feed) {
  @flocks.push(Flock { path: place(@people.meg, @growers[Int(grower)], 5_000), grower })
  at = @pick(0)
  if feed.kg > 0 { @add_feed(at, :owner, feed.kg) }
  @add_load(at, :plant, week, birds: 5_000, kg: 10_000)
}

fn Model.place_twin(self, at: Int) {
  flock = @flocks[at]
  house = @people.meg.get(flock.path).text_at("house").upper_ascii()
  refused = scenes.try_place(@people.meg, @growers[Int(flock.grower)], 5_000, house: house)
  expect refused.text_at("error") == "already_placed"
}

// The server has to have accepted the entry, unless the model refuses it.
fn Model.record(edit self, at: Int, take entry: Entry) {
  if @flocks[at].refusal(:add, entry, entry.by) is some(expected) {
    expect scenes.refusal(entry.made) == expected
  } else {
    expect entry.made.status() == 201
    @flocks[at].entries.push(entry)
  }
}

fn Model.add_feed(edit self, at: Int, by: Author, kg: Int, week: Week? = none) {
  made = log_feed(@client(by, at), @flocks[at].path, kg, week?.load_date else "2027-02-01")
  @record(at, Entry { made, by, feed: kg, week })
}

fn Model.add_bird(edit self, at: Int, by: Author, kind: Str, unaccounted: Int) {
  made = log_birds(@client(by, at), @flocks[at].path, kind, 1)
  @record(at, Entry { made, by, birds: unaccounted })
}

fn Model.add_load(edit self, at: Int, by: Author, week: Week, birds: Int, kg: Int) {
  made = deliver(@client(by, at), @flocks[at].path, birds, kg, week.load_date)
  @record(at, Entry { made, by, birds: -birds, weight: kg, week })
}

fn Model.add_overweight_load(self, at: Int, week: Week) {
  refused = deliver(@people.plant.client, @flocks[at].path, 1, 8, week.load_date)
  expect refused.status() == if @flocks[at].paid is none { 400 } else { 409 }
}

fn Model.void_entry(edit self, at: Int, back: Pick, by: Author) {
  client = @client(by, at)
  edit flock = @flocks[at]
  if flock.entries.is_empty() { return }
  picked = position(back, flock.entries.size)
  reply = void_entry(client, flock.entries[picked].made)
  if flock.refusal(:void, flock.entries[picked], by) is some(expected) {
    expect scenes.refusal(reply) == expected
  } else {
    expect reply.status() == 200
    _ = flock.entries.remove(picked)
  }
}

fn Model.reopen(edit self, at: Int) {
  edit flock = @flocks[at]
  expect reopen_flock(@people.meg, flock.path).status()
    == if flock.paid is none { 409 } else { 200 }
  paid = flock.paid.take() else return
  @payments.push(Payment {
    grower: flock.grower,
    flock: flock.path,
    kind: "reversal",
    cents: -paid,
  })
}

// ## Steps on a week

fn Model.set_rates(edit self, week: Week, tariff: Tariff) {
  rates = "\{\"base_per_kg\":{decimal(tariff.base, 2)},\"bonus_per_kg_saved\":{decimal(tariff.bonus, 2)},\"max_bonus_per_kg\":{decimal(tariff.ceiling, 2)}}"
  expect @people.meg.put("/rates/{week.monday}", rates).status() == 200
  @tariffs[Int(week)] = tariff
}

fn Model.close(edit self, week: Week) {
  reply = close_week(@people.meg, week.monday)
  if not @closed.has(week) and @tariff(week) is some(tariff) {
    _ = @expect_settled(week, tariff, reply)
  } else {
    expect reply.status() == 409
  }
}

fn Model.correct(edit self, week: Week) {
  reply = correct_week(@people.meg, week.monday)
  if @closed.has(week) and @tariff(week) is some(tariff) {
    _ = @expect_settled(week, tariff, reply)
  } else {
    expect reply.status() == 409
  }
}

fn Model.read(edit self, week: Week) {
  if @tariff(week) is not none { @readings.push(@people.meg.get("/weeks/{week.monday}")) }
}

fn Model.settle_as_read(edit self, week: Week, back: Pick) {
  seen = copy @readings[position(back, @readings.size)]
  now = @people.meg.get("/weeks/{week.monday}")
  reply = if @closed.has(week) {
    correct_as_read(@people.meg, week.monday, seen.text_at("version"))
  } else {
    close_as_read(@people.meg, week.monday, seen.text_at("version"))
  }

  match @tariff(week) {
    none => expect reply.text_at("error") == "no_rates"
    some(_) if shown(now) != shown(seen) => expect reply.text_at("error") == "week_changed"
    some(tariff) => {
      paid = @expect_settled(week, tariff, reply)
      expect paid.map(it => (copy it.flock, decimal(it.cents, 2))) == dues(seen)
    }
  }
}

// ## Steps on advances and payouts

fn Model.lend(edit self, grower: Grower, loan: Loan) {
  made = lend(@people.meg, @growers[Int(grower)], decimal(loan.cents, 2))
  @advances.push(Advance { made, grower, cents: loan.cents })
}

fn Model.void_advance(edit self, back: Pick) {
  if @advances.is_empty() { return }
  at = position(back, @advances.size)
  reply = void_advance(@people.meg, @advances[at].made)
  if not @advances[at].stands {
    expect reply.text_at("error") == "already_voided"
  } else if @debt(@advances[at].grower) - @advances[at].cents < 0 {
    expect reply.text_at("error") == "advance_recovered"
  } else {
    @advances[at].stands = false
  }
}

fn Model.read_run(edit self) {
  rows = @next_run().map(it => it.row())
  expect next_payouts(@people.meg) == rows
  @run_readings.push(RunReading { version: next_version(@people.meg), rows, made: @payouts.size })
}

fn Model.run_as_read(edit self, back: Pick) {
  seen = copy @run_readings[position(back, @run_readings.size)]
  (reply, due) = (run_as_read(@people.meg, seen.version), @next_run())
  if seen.made != @payouts.size or seen.rows != due.map(it => it.row()) {
    expect reply.text_at("error") == "run_changed"
  } else if due.is_empty() {
    expect reply.text_at("error") == "nothing_owed"
  } else {
    expect reply.int_at("payouts") == due.size
    expect reply.json_at("total") == decimal(due.sum(it => it.cents), 2)
    @payouts += due
  }
}

fn Model.void_payout(edit self, back: Pick) {
  if @payouts.is_empty() { return }
  id = @people.meg.get("/payouts").text_at("items.{back % @payouts.size}.id")
  reply = void_payout(@people.meg, id)
  edit voided = @payouts[position(back, @payouts.size)]
  expect reply.status() == if voided.stands { 200 } else { 409 }
  voided.stands = false
}

// ## Comparing what each grower is shown

// As it's written in JSON.
fn decimal(units: Int?, places: Int) -> Text {
  number = units else return "null"
  scale = Int(10).pow(places)
  "{if number < 0 { "-" } else { "" }}{number.abs() / scale}.{(number.abs() % scale).zero_pad(places)}"
}

fn Model.expect_same_books(self, grower: Grower) {
  client = @growers[Int(grower)].client
  flocks = client.get("/flocks?limit=200")
  own = @flocks.filter(it => it.grower == grower).reversed()
  expect flocks.int_at("items.size") == own.size
  for i, flock in own {
    expect flocks.int_at("items.{i}.birds_unaccounted") == flock.unaccounted()
    expect flocks.json_at("items.{i}.week")
      == (flock.week().map(it => json.quote(it.monday)) else "null")
    expect flocks.json_at("items.{i}.paid") == decimal(flock.paid, 2)
  }

  listed = client.get("/payments?limit=200")
  payments = @payments.filter(it => it.grower == grower).reversed()
  expect listed.int_at("items.size") == payments.size
  for i, payment in payments {
    expect "/flocks/{listed.text_at("items.{i}.flock")}" == payment.flock
    expect listed.text_at("items.{i}.kind") == payment.kind
    expect listed.json_at("items.{i}.amount") == decimal(payment.cents, 2)
    if payment.others is some(others) {
      expect listed.int_at("items.{i}.statement.other_growers") == others
      expect listed.json_at("items.{i}.statement.average") == decimal(payment.average, 3)
    }

    if payment.kind == "adjustment" {
      earlier =
        payments[i + 1..].first_where(it => it.flock == payment.flock) else panic("it was paid")
      expect columns(listed, ["figure", "was", "now"], "items.{i}.changes")
        == payment.changes_since(earlier)
    } else {
      expect not listed.json_at("items.{i}").contains("changes")
    }
  }
}

fn Model.expect_same_balance(self, grower: Grower) {
  client = @growers[Int(grower)].client
  payments = @payments.filter(it => it.grower == grower)
  earned = payments.sum(it => it.cents)
  paid_out = @standing(grower).sum(it => it.cents)
  recovered = @standing(grower).sum(it => it.recovered)
  figures = [earned, paid_out, recovered, earned - paid_out - recovered, @debt(grower)]
  listed = columns(client.get("/balances"), ["earned", "paid_out", "recovered", "owed", "debt"])
  if payments.is_empty() and not @advances.any(it => it.grower == grower) {
    expect listed.is_empty()
  } else {
    expect listed == [figures.map(cents => decimal(cents, 2)).join(" ")]
  }
}

fn Model.expect_same_payouts(self, grower: Grower) {
  client = @growers[Int(grower)].client
  listed = client.get("/payouts")
  own = @payouts.filter(it => it.grower == grower).reversed()
  expect columns(listed, ["name", "recovered", "amount"]) == own.map(it => it.row())

  ids = columns(@people.meg.get("/payments?limit=200"), ["id"]).reversed()
  for i, id in columns(listed, ["id"]) {
    covered = columns(client.get("/payments?payout={id}&limit=200"), ["id"]).reversed()
    expect covered == own[i].covers.map(at => copy ids[at])
  }
}

// ## Tests

// Every run ends by settling both weeks, so that each of its steps shows in someone's pay.
fn run_both(steps: [Step]) {
  with_server(() => {
    people = company()
    growers = [people.ann, people.bo, add_account(people.meg, "cy", "grower")]
    var model = Model { people, growers }
    opening: List<Step> = [
      :raise(:ann, :second, :usual),
      :raise(:bo, :second, :more),
      :rates(:second, :low),
      :read(:second),
      :read_run,
    ]
    ending: List<Step> = [
      :settle_as_read(:second, 0),
      :rates(:first, :low),
      :close(:first),
      :close(:second),
      :correct(:first),
      :correct(:second),
      :run,
    ]
    for step in opening + steps + ending {
      model.take_step(step)
      for grower in Grower.all {
        model.expect_same_books(grower)
        model.expect_same_balance(grower)
      }
    }

    for grower in Grower.all { model.expect_same_payouts(grower) }
  })
}

test "the server agrees with a plain model" (steps: Steps) {
  set_time_limit(5m)
  run_both(steps)
}

test "the server agrees with the model as a paid flock is reopened, moved and paid again" {
  run_both([
    :raise(:cy, :second, :little),
    :raise(:cy, :second, :nothing),
    :close(:second),
    :feed(1),
    :void(1, 0, :manager),
    :reopen(1),
    :load(1, :first, :plant),
    :correct(:second),
    :void(1, 1, :manager),
    :crash,
    :raise(:ann, :first, :more),
    :load(0, :second, :manager),
    :chick(0),
    :rates(:second, :high),
    :correct(:second),
    :reopen(0),
    :void(0, 1, :manager),
    :death(0, :manager),
    :chick(0),
    :loss(0),
  ])
}

test "the server agrees with the model as a grower's deaths are locked and unlocked by loads" {
  run_both([
    :death(0, :owner),
    :void(0, 0, :owner),
    :void(0, 0, :manager),
    :death(0, :owner),
    :load(0, :first, :plant),
    :void(0, 1, :owner),
    :void(0, 0, :manager),
    :void(0, 0, :owner),
  ])
}

test "the server agrees with the model as a flock is finished, unsettled and finished again" {
  run_both([
    :raise(:cy, :first, :usual),
    :load(0, :second, :plant),
    :feed_on_load_date(0, :second, :owner),
    :feed_on_load_date(0, :first, :owner),
    :feed_on_load_date(0, :second, :manager),
    :chick(0),
    :feed_on_load_date(0, :second, :owner),
    :load(0, :second, :plant),
    :feed_on_load_date(0, :second, :owner),
    :void(0, 1, :manager),
    :loss(0),
    :load(0, :second, :plant),
    :overweight_load(0, :second),
    :twin(0),
  ])
}

test "the server agrees with the model as an average is shown, and then hidden again" {
  run_both([
    :raise(:ann, :second, :little),
    :close(:second),
    :raise(:cy, :second, :usual),
    :correct(:second),
    :reopen(0),
    :chick(0),
    :rates(:second, :high),
    :correct(:second),
  ])
}

// These follow a reading. Some change what it shows, some don't, and some change it and put it
// back.
const after_reading: List<List<Step>> = [
  [:feed(0)],
  [:feed(1)],
  [:feed(1), :void(1, 0, :manager)],
  [:void(1, 0, :manager)],
  [:chick(1)],
  [:chick(1), :loss(1)],
  [:load(0, :second, :plant)],
  [:raise(:cy, :second, :nothing)],
  [:reopen(2)],
  [:rates(:first, :high)],
  [:rates(:second, :high)],
  [:rates(:second, :high), :rates(:second, :low)],
  [:close(:second)],
  [:correct(:second)],
  [:settle_as_read(:second, 0)],
  [:rates(:first, :low), :read(:first)],
]

test "whatever follows a reading, its version pays what it showed as due, or nothing" {
  set_time_limit(5m)
  reopened: List<Step> = [:close(:second), :reopen(0)]
  reading: List<Step> = [:raise(:cy, :first, :usual), :read(:second)]
  steps = reading + each(after_reading)
  run_both(if each(false, true) { reopened + steps } else { steps })
}

// Few generated runs would get as far as a payout, so these start from some.
test "the server agrees with the model once there are debts and payouts" (steps: Steps) {
  set_time_limit(5m)
  paid_out: List<Step> = [
    :close(:second),
    :lend(:ann, :large),
    :lend(:bo, :small),
    :run,
    :rates(:second, :high),
    :correct(:second),
    :read_run,
  ]
  run_both(paid_out + steps)
}

test "the server agrees with the model as payouts are voided in any order" {
  set_time_limit(5m)
  run_both([
    :close(:second),
    :lend(:bo, :large),
    :run,
    :raise(:bo, :second, :little),
    :correct(:second),
    :run,
    :void_payout(each(0, 1, 2)),
    each(Step.run, Step.reopen(0)),
    :void_payout(each(0, 1, 2)),
    :void_advance(0),
    :run,
    :void_payout(0),
  ])
}
