// The stored data, and the rules that every change to it follows.
import json { Json }
import time { Date }
import server/private_rows { Private, read_as }
import server/saved_state { Tx }
import server/store
import ./advance { Advance }
import ./audit
import ./calendar { Day, Week }
import ./entry { Entry, Reason, Voiding }
import ./flock { Flock, TwinKey }
import ./ledger { Ledger }
import ./pay { Money, Rates }
import ./payment { Payment }
import ./payout { PayRun, Payout, Split }
import ./payout_audit
import ./roles { Role }
import ./tally { Heading }

// Indexes by grower list each row under this too, for a manager's lists. No account has it as an
// id.
pub const every_grower = ""

pub data FlockIndexes {
  grower: store.Index<Text>,
  week: store.Index<Week>,
  open: store.Index<Day>,
  with_chicks: store.Index<TwinKey>,  // It isn't unique, since older builds saved twins.
}

pub FlockIndexes is store.Indexes<Text, Private<Flock>> {
  fn add_keys(edit self, _id: Text, stored: Private<Flock>) {
    @grower.add(stored.owner)
    @grower.add(every_grower)
    indexed = stored.read_for_index(@week)
    if indexed.week is some(week) { @week.add(week) }
    if indexed.is_open() { @open.add(indexed.placed_on) }
    if indexed.has_chicks() { @with_chicks.add(indexed.twin_key(stored.owner)) }
  }
}

pub data EntryIndexes {
  flock: store.Index<Text>,
  flock_and_author: store.Index<(Text, Text)>,
  author_and_day: store.Index<(Text, Date)>,    // by the day in UTC that it was saved on
  standing_delivery: store.Index<(Text, Day)>,  // by flock and date, for the rule on a flock's week
}

pub EntryIndexes is store.Indexes<Text, Private<Entry>> {
  fn add_keys(edit self, _id: Text, stored: Private<Entry>) {
    indexed = stored.read_for_index(@flock)
    @flock.add(indexed.flock)
    @flock_and_author.add((indexed.flock, indexed.by))
    @author_and_day.add((indexed.by, time.date(indexed.at)))
    if indexed.is_standing_delivery() { @standing_delivery.add((indexed.flock, indexed.date)) }
  }
}

// These also total each grower's payments, in cents. Indexes are built from the rows, so that
// counts payments from before there were ledgers. An index can't add a negative amount, hence
// `taken_back`.
pub data PaymentIndexes {
  grower: store.Index<Text>,
  taken_back: store.Index<Text>,
  flock: store.Index<Text>,
}

pub PaymentIndexes is store.Indexes<Text, Private<Payment>> {
  fn add_keys(edit self, _id: Text, stored: Private<Payment>) {
    cents = stored.read_for_index(@grower).amount.units
    @grower.add_amount(stored.owner, max(cents, 0))
    @grower.add(every_grower)
    if cents < 0 { @taken_back.add_amount(stored.owner, -cents) }
    @flock.add(stored.read_for_index(@flock).flock)
  }
}

pub data AdvanceIndexes { grower: store.Index<Text> }

pub AdvanceIndexes is store.Indexes<Text, Private<Advance>> {
  fn add_keys(edit self, _id: Text, stored: Private<Advance>) {
    @grower.add(stored.owner)
    @grower.add(every_grower)
  }
}

pub data PayoutIndexes { grower: store.Index<Text> }

pub PayoutIndexes is store.Indexes<Text, Private<Payout>> {
  fn add_keys(edit self, _id: Text, stored: Private<Payout>) {
    @grower.add(stored.owner)
    @grower.add(every_grower)
  }
}

// A correction's reason may name any grower, so only managers see it.
pub data Correction { reason: Reason, by: Text, at: Moment }
pub data ClosedWeek is Json { by: Text, at: Moment, corrections: List<Correction> = [] }

// Rates as a manager set them. Those from before their history was kept have no `by` or `at`.
pub data Setting is Json { rates: Rates, by: Text?, at: Moment? }

pub Setting is store.Row {
  version = 2
  fn upgrade(take rates: Rates) -> Setting { Setting { rates, by: none, at: none } }
}

// The owner of each Private row is its grower. Only access.stet and the rules can open one.
pub type State {
  pub flocks: store.Table<Text, Private<Flock>, store.InMemory, FlockIndexes> = store.Table(),
  pub entries: store.Table<Text, Private<Entry>, store.InMemory, EntryIndexes> = store.Table(),
  pub payments: store.Table<Text, Private<Payment>, store.InMemory, PaymentIndexes> = store.Table(),
  pub weeks: store.Table<Week, ClosedWeek> = store.Table(),

  // By the first week that they apply to, and then by how many that week had before them.
  pub rates: store.Table<(Week, Int), Setting> = store.Table(),

  pub advances: store.Table<Text, Private<Advance>, store.InMemory, AdvanceIndexes> = store.Table(),
  pub payouts: store.Table<Text, Private<Payout>, store.InMemory, PayoutIndexes> = store.Table(),
  pub runs: store.Table<Text, PayRun> = store.Table(),
  pub ledgers: store.Table<Text, Private<Ledger>> = store.Table(),  // by grower
}

pub State is store.Tables { rates as store.key_version(2, by: as_first_setting) }

fn as_first_setting(week: Week) -> (Week, Int)? { (week, 0) }

pub const database = saved_state.Database<State>.new()

// The rates that were last set for this week, or else for the latest week before it.
pub fn State.rates_for(self, week: Week) -> Rates? {
  claim audit.are_rates_for(self, week, result)

  earlier = @rates.all().keys().filter(key => key.0 <= week)
  prove every key: (Week, Int) {
    earlier.has(key) == (key.0 <= week and @rates.row(key) is not none)
  }

  latest = try earlier.max()
  @rates.get(latest)?.rates
}

// The ids of the flocks that were processed in the week.
pub fn State.flocks_in(self, week: Week) -> List<Text> {
  claim identical(result, audit.flocks_of(self, week))

  ids = @flocks.all_with_key(it => it.week, week).keys()
  proof audit.are_the_weeks_flocks(self, week, ids)
  ids
}

// The flock's payment just before the one with this id. Ids sort by when they were made.
pub fn State.payment_before(self, flock_id: Str, id: Str) -> Private<Payment>? {
  earlier = @payments.all_with_key(it => it.flock, flock_id).before(id)
  earlier.reversed().limit(1).values().first()
}

pub State is saved_state.Stored {
  keeps_members = true

  // This runs after every change, whichever route made it. If a rule is broken, nothing is saved.
  fn rules(before: State, after: State, edit tx: Tx) {
    // A new table won't compile until it's listed here.
    State { flocks, entries, payments, weeks, rates, advances, payouts, runs, ledgers } = after
    is_manager = tx.role == Role.manager.level

    flocks_stay = flocks.all_changes(before.flocks, (_, was, now) => {
      now is some(flock)
        and if was is some(earlier) { earlier.owner == flock.owner } else { is_manager }
    })

    kept_flocks_stay =
      tx.keeps_rule("a manager adds a flock, and it stays its grower's", flocks_stay)
    proved require kept_flocks_stay

    placement_stays = flocks.all_changes(before.flocks, (_, was, now) => {
      (earlier, later) = (opened(was else return true), opened(now else return true))
      later.house == earlier.house and later.placed_on == earlier.placed_on
    })

    kept_placement_stays =
      tx.keeps_rule("a flock's house and placement date never change", placement_stays)
    proved require kept_placement_stays

    placed_once = flocks.all_changes(before.flocks, (_, was, now) => {
      stored = now else return true
      (was is some(earlier) and opened(earlier).has_chicks())
        or not opened(stored).has_chicks()
        or flocks.count_by(it => it.with_chicks, opened(stored).twin_key(stored.owner)) <= 1
    })

    kept_placed_once =
      tx.keeps_rule("a flock with no chicks gets none while its twin has some", placed_once)
    proved require kept_placed_once

    // A payment of 0 moves no total, so the rules on payments wouldn't notice one that's missing.
    manager_settles = is_manager or flocks.all_changes(before.flocks, (_, was, now) => {
      opened(was else return true).paid == opened(now else return true).paid
    })

    kept_manager_settles =
      tx.keeps_rule("only a manager settles or reopens a flock", manager_settles)
    proved require kept_manager_settles

    entered_by_right = entries.all_changes(before.entries, (_, was, now) => {
      if was is none and now is some(added) { may_enter(tx, added) } else { true }
    })

    kept_entered_by_right = tx.keeps_rule("an entry is made by someone who may", entered_by_right)
    proved require kept_entered_by_right

    // Older builds saved loads of any weight, and those can still be voided.
    loads_in_range = entries.all_changes(before.entries, (_, was, now) => {
      :delivery(birds, weight) = opened(now else return true).record else return true
      was is not none or 750 * birds <= weight.units <= 7_000 * birds
    })

    kept_loads_in_range = tx.keeps_rule("a new load weighs 0.75 to 7 kg a bird", loads_in_range)
    proved require kept_loads_in_range

    today = (tx.user_id, time.date(tx.now))
    within_limit = is_manager or entries.all_changes(before.entries, (_, was, _) => {
      was is not none or entries.count_by(it => it.author_and_day, today) <= 1_000
    })

    kept_within_limit =
      tx.keeps_rule("only a manager makes over 1,000 entries in a day", within_limit)
    proved require kept_within_limit

    only_voided = entries.all_changes(before.entries, (_, was, now) => {
      earlier = was else return true
      now is some(later) and is_voiding(tx, opened(earlier), opened(later))
    })

    kept_only_voided =
      tx.keeps_rule("an entry can only be voided, by its author or a manager", only_voided)
    proved require kept_only_voided

    entries_follow_flock = entries.all_changes(before.entries, (_, _, now) => {
      stored = now else return true
      flocks.get(opened(stored).flock)?.owner == stored.owner
    })

    kept_entries_follow_flock =
      tx.keeps_rule("an entry belongs to its flock's grower", entries_follow_flock)
    proved require kept_entries_follow_flock

    totals_add_up = Heading.all.all(heading => follows_entries(before, after, heading))
    tx.guard_rule("a flock's totals are those of its entries", totals_add_up)

    weeks_are_right = flocks.all_changes(before.flocks, (id, was, now) => {
      was.map(stored => opened(stored).week) == now.map(stored => opened(stored).week)
        or has_right_week(after, id)
    })
      and entries.all_changes(before.entries, (_, _, now) => {
        changed = opened(now else return true)
        changed.record is not :delivery(_, _) or has_right_week(after, changed.flock)
      })

    tx.guard_rule("a flock's week is that of its last standing delivery", weeks_are_right)

    paid_is_locked = entries.all_changes(before.entries, (_, _, now) => {
      stored = now else return true
      not (before.flocks.get(opened(stored).flock) is some(earlier)
        and opened(earlier).paid is not none)
    })

    kept_paid_is_locked = tx.keeps_rule("a paid flock's entries don't change", paid_is_locked)
    proved require kept_paid_is_locked

    deaths_need_manager = is_manager or entries.all_changes(before.entries, (_, _, now) => {
      changed = opened(now else return true)
      changed.record is not :deaths(_)
        or opened(before.flocks.get(changed.flock) else return true).week is none
    })

    kept_deaths_need_manager =
      tx.keeps_rule("only a manager changes a delivered flock's deaths", deaths_need_manager)
    proved require kept_deaths_need_manager

    late_needs_manager = is_manager or entries.all_changes(before.entries, (_, was, now) => {
      was is not none or not is_late(before, opened(now else return true))
    })

    tx.guard_rule("only a manager adds later feed or loads to a finished flock", late_needs_manager)

    payments_stay = payments.all_changes(before.payments, (_, was, _) => was is none and is_manager)
    kept_payments_stay =
      tx.keeps_rule("a manager makes a payment, and it never changes", payments_stay)
    proved require kept_payments_stay

    payments_are_signed = payments.all_changes(before.payments, (_, _, now) => {
      Payment { by, at, .. } = opened(now else return true)
      by == tx.user_id and at == tx.now
    })

    kept_payments_are_signed =
      tx.keeps_rule("a payment says who made it, and when", payments_are_signed)
    proved require kept_payments_are_signed

    paid_in_order = payments.all_changes(before.payments, (_, _, now) => {
      stored = now else return true
      is_payable(after, stored)
    })

    tx.guard_rule(
      "a payment is to the grower of a reconciled flock, for a closed week",
      paid_in_order,
    )

    payments_add_up = payments.totals_match(
      before.payments,
      key: stored => opened(stored).flock,
      amount: stored => opened(stored).amount.units,
      totals: flocks,
      totals_before: before.flocks,
      total: stored => opened(stored).paid?.units else 0,
    )
    tx.guard_rule("a flock's payments add up to what it was settled at", payments_add_up)

    weeks_stay_closed =
      weeks.all_changes(before.weeks, (_, _, now) => now is not none and is_manager)
    kept_weeks_stay_closed =
      tx.keeps_rule("a manager closes a week, and it stays closed", weeks_stay_closed)
    proved require kept_weeks_stay_closed

    closed_in_order = weeks.all_changes(before.weeks, (week, was, now) => {
      if was is none and now is some(closed) { is_closing(tx, week, closed) } else { true }
    })

    kept_closed_in_order =
      tx.keeps_rule("a week is closed once it's over, in the closer's name", closed_in_order)
    proved require kept_closed_in_order

    only_corrected = weeks.all_changes(before.weeks, (_, was, now) => {
      if was is some(earlier) and now is some(later) {
        is_correcting(tx, earlier, later)
      } else {
        true
      }
    })

    kept_only_corrected = tx.keeps_rule(
      "a closed week can only gain a correction, in its author's name",
      only_corrected,
    )
    proved require kept_only_corrected

    manager_sets_rates = rates.all_changes(before.rates, (_, _, _) => is_manager)
    kept_manager_sets_rates = tx.keeps_rule("only a manager sets rates", manager_sets_rates)
    proved require kept_manager_sets_rates

    settings_stay = rates.all_changes(before.rates, (_, was, _) => was is none)
    kept_settings_stay = tx.keeps_rule("a setting of rates is never altered or lost", settings_stay)
    proved require kept_settings_stay

    set_in_order = rates.all_changes(before.rates, (key, _, now) => {
      Setting { by, at, .. } = now else return true
      by == tx.user_id and at == tx.now and key.1 == before.rates.count_under(key.0)
    })

    kept_set_in_order =
      tx.keeps_rule("a new setting comes next in its week, in its author's name", set_in_order)
    proved require kept_set_in_order

    lent_by_right = advances.all_changes(before.advances, (_, was, now) => {
      Advance { by, at, voided, .. } = opened(now else return true)
      was is not none or (is_manager and by == tx.user_id and at == tx.now and voided is none)
    })

    kept_lent_by_right =
      tx.keeps_rule("a manager makes an advance, in their own name", lent_by_right)
    proved require kept_lent_by_right

    advances_stay = advances.all_changes(before.advances, (_, was, now) => {
      (earlier, later) = (opened(was else return true), opened(now else return false))
      was?.owner == now?.owner
        and is_managers_voiding(tx, later.voided)
        and earlier == Advance { ..later, voided: none }
    })

    kept_advances_stay = tx.keeps_rule("an advance can only be voided, by a manager", advances_stay)
    proved require kept_advances_stay

    payouts_stay = payouts.all_changes(before.payouts, (_, was, now) => {
      (earlier, later) = (opened(was else return true), opened(now else return false))
      was?.owner == now?.owner
        and is_managers_voiding(tx, later.voided)
        and earlier == Payout { ..later, voided: none }
    })

    kept_payouts_stay = tx.keeps_rule("a payout can only be voided, by a manager", payouts_stay)
    proved require kept_payouts_stay

    manager_keeps_ledgers = ledgers.all_changes(before.ledgers, (grower, _, now) => {
      is_manager and now?.owner == grower
    })

    kept_manager_keeps_ledgers =
      tx.keeps_rule("a manager changes a ledger, and it stays its grower's", manager_keeps_ledgers)
    proved require kept_manager_keeps_ledgers

    advances_add_up = advances.totals_match(
      before.advances,
      key: stored => stored.owner,
      amount: stored => if opened(stored).voided is none { opened(stored).amount.units } else { 0 },
      totals: ledgers,
      totals_before: before.ledgers,
      total: stored => opened(stored).advanced.units,
    )
    tx.guard_rule("a ledger has the total of its grower's standing advances", advances_add_up)

    payouts_add_up = follows_payouts(before, after, it => it.amount, it => it.paid_out)
      and follows_payouts(before, after, it => it.recovered, it => it.recovered)
    tx.guard_rule("a ledger has the totals of its grower's standing payouts", payouts_add_up)

    sent_by_right = payouts.all_changes(before.payouts, (_, was, now) => {
      Payout { by, at, voided, .. } = opened(now else return true)
      was is not none or (is_manager and by == tx.user_id and at == tx.now and voided is none)
    })

    kept_sent_by_right = tx.keeps_rule("a manager makes a payout, in their own name", sent_by_right)
    proved require kept_sent_by_right

    runs_stay = runs.all_changes(before.runs, (_, was, now) => {
      was is none and is_manager and now?.by == tx.user_id and now?.at == tx.now
    })

    kept_runs_stay =
      tx.keeps_rule("a manager makes a run, in their own name, and it never changes", runs_stay)
    proved require kept_runs_stay

    runs_are_whole = runs.all_changes(before.runs, (_, _, now) => {
      made = now else return true
      made.payouts == payouts.size() - before.payouts.size()
        and made.total.units
          == payouts.total_change(before.payouts, stored => opened(stored).split.amount.units)
    })
      and payouts.all_new_values(
        before.payouts,
        stored => opened(stored).run,
        id => { runs.has(id) and not before.runs.has(id) },
      )

    tx.guard_rule("a run is saved with all of its payouts", runs_are_whole)

    pay_is_apart = ledgers.all_changes(before.ledgers, (_, _, _) => false)
      or (flocks.all_changes(before.flocks, (_, _, _) => false)
        and payments.all_changes(before.payments, (_, _, _) => false))
    kept_pay_is_apart = tx.keeps_rule("no change to a ledger changes a flock's pay", pay_is_apart)
    proved require kept_pay_is_apart

    // These never run. Only state.tests skips the proof, to break the rules above on purpose.
    if not tx.skips_proof {
      proved require if audit.passes(before) { audit.passes(after) }
      proved require audit.pays_only_what_is_owed(before, after)
      proved require audit.pays_only_on_record(before, after)
      proved require audit.pays_weeks_in_full(before, after)
      proved require if tx.role == Role.grower.level { audit.keeps_shortfalls(before, after) }
      proved require is_manager or audit.adds_nothing_late(before, after)
      proved require if payout_audit.covers_once(before) { payout_audit.covers_once(after) }
      proved require if payout_audit.makes_no_run(before, after) and payout_audit.adds_up(before) {
        payout_audit.adds_up(after)
      }
    }
  }
}

// The rules read every grower's rows. The claim in main.stet keeps a route from calling this.
fn opened<T: Copy + Owned>(stored: Private<T>) -> T {
  stored.read(read_as(stored.owner)) else panic("its owner can read a row")
}

// This is apart from the table in access.stet on purpose, so that each checks the other.
fn may_enter(tx: Tx, stored: Private<Entry>) -> Bool {
  Entry { record, by, at, voided, .. } = opened(stored)
  is_their_job = match record {
    :feed(_) | :deaths(_) => tx.user_id == stored.owner
    :delivery(_, _) => tx.role == Role.plant.level
    :placement(_) | :loss(_) => false
  }

  by == tx.user_id
    and at == tx.now
    and voided is none
    and (is_their_job or tx.role == Role.manager.level)
}

fn is_voiding(tx: Tx, earlier: Entry, later: Entry) -> Bool {
  later.voided?.by == tx.user_id
    and later.voided?.at == tx.now
    and earlier == Entry { ..later, voided: none }
    and (earlier.by == tx.user_id or tx.role == Role.manager.level)
}

fn is_managers_voiding(tx: Tx, voided: Voiding?) -> Bool {
  voided?.by == tx.user_id and voided?.at == tx.now and tx.role == Role.manager.level
}

fn has_right_week(state: State, flock_id: Str) -> Bool {
  stored = state.flocks.get(flock_id) else return false
  opened(stored).week == last_delivery(state, flock_id).map(date => calendar.week_of(date))
}

fn last_delivery(state: State, flock_id: Str) -> Day? {
  deliveries = state.entries.all_by(it => it.standing_delivery).under(flock_id)
  deliveries.reversed().limit(1).values().first().map(delivery => opened(delivery).date)
}

// Whether it's feed or a load for a finished flock, and is dated after that flock's last delivery.
fn is_late(state: State, added: Entry) -> Bool {
  added.record is :feed(_) | :delivery(_, _)
    and opened(state.flocks.get(added.flock) else return false).is_finished()
    and last_delivery(state, added.flock) is some(last)
    and added.date > last
}

fn is_closing(tx: Tx, week: Week, closed: ClosedWeek) -> Bool {
  closed == ClosedWeek { by: tx.user_id, at: tx.now } and calendar.has_ended(week, tx.now)
}

fn is_correcting(tx: Tx, earlier: ClosedWeek, later: ClosedWeek) -> Bool {
  added = later.corrections.last() else return false
  added.by == tx.user_id
    and added.at == tx.now
    and later.by == earlier.by
    and later.at == earlier.at
    and later.corrections[..later.corrections.size - 1] == earlier.corrections
}

fn is_payable(state: State, stored: Private<Payment>) -> Bool {
  Payment { flock, week, .. } = opened(stored)
  paid_for = state.flocks.get(flock) else return false
  paid_for.owner == stored.owner
    and opened(paid_for).tally.is_reconciled()
    and opened(paid_for).week == week
    and state.weeks.has(week)
}

// Whether each flock's total under this heading has moved by as much as its entries have.
fn follows_entries(before: State, after: State, heading: Heading) -> Bool {
  after.entries.totals_match(
    before.entries,
    key: stored => opened(stored).flock,
    amount: stored => opened(stored).tally().under(heading),
    totals: after.flocks,
    totals_before: before.flocks,
    total: stored => opened(stored).tally.under(heading),
  )
}

// Whether one total in each ledger has moved by as much as that part of its standing payouts has.
fn follows_payouts(
  before: State,
  after: State,
  part: fn(Split) -> Money,
  total: fn(Ledger) -> Money,
) -> Bool {
  after.payouts.totals_match(
    before.payouts,
    key: stored => stored.owner,
    amount: stored => if opened(stored).voided is none {
      part(opened(stored).split).units
    } else {
      0
    },
    totals: after.ledgers,
    totals_before: before.ledgers,
    total: stored => total(opened(stored)).units,
  )
}
