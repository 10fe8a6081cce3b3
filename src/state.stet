// The stored data. state_rules.stet has the rules that every change to it follows.
part state_rules

import json { Json }
import time { Date }
import server/private_rows { Private, read_as }
import server/saved_state { Tx }
import server/store
import ./advance { Advance }
import ./audit
import ./calendar { Day, Week }
import ./entry { Entry }
import ./flock { Flock, TwinKey }
import ./ledger { Ledger }
import ./pay { Money, Rates }
import ./payment { Payment }
import ./payout { PayRun, Payout, Split }
import ./payout_audit
import ./reason { Reason }
import ./roles { Role }
import ./tally { Heading }
import ./voiding { Voiding }

// Indexes by grower list each row under this too, for a manager's lists. No account has it as an
// id.
pub const every_grower = ""

pub data FlockIndexes {
  grower: store.Index<Text>,
  week: store.Index<Week>,
  open: store.Index<Day>,
  with_chicks: store.Index<TwinKey>,  // It isn't unique, since older builds saved twins.
}

pub FlockIndexes is store.Indexes<Text, Private<Flock>> {
  fn add_keys(edit self, _id: Text, stored: Private<Flock>) {
    @grower.add(stored.owner)
    @grower.add(every_grower)
    indexed = stored.read_for_index(@week)
    if indexed.week is some(week) { @week.add(week) }
    if indexed.is_open() { @open.add(indexed.placed_on) }
    if indexed.has_chicks() { @with_chicks.add(indexed.twin_key(stored.owner)) }
  }
}

pub data EntryIndexes {
  flock: store.Index<Text>,
  flock_and_author: store.Index<(Text, Text)>,
  author_and_day: store.Index<(Text, Date)>,    // by the day in UTC that it was saved on
  standing_delivery: store.Index<(Text, Day)>,  // by flock and date, for the rule on a flock's week
}

pub EntryIndexes is store.Indexes<Text, Private<Entry>> {
  fn add_keys(edit self, _id: Text, stored: Private<Entry>) {
    indexed = stored.read_for_index(@flock)
    @flock.add(indexed.flock)
    @flock_and_author.add((indexed.flock, indexed.by))
    @author_and_day.add((indexed.by, time.date(indexed.at)))
    if indexed.is_standing_delivery() { @standing_delivery.add((indexed.flock, indexed.date)) }
  }
}

// These also total each grower's payments, in cents. Indexes are built from the rows, so that
// counts payments from before there were ledgers. An index can't add a negative amount, hence
// `taken_back`.
pub data PaymentIndexes {
  grower: store.Index<Text>,
  taken_back: store.Index<Text>,
  flock: store.Index<Text>,
}

pub PaymentIndexes is store.Indexes<Text, Private<Payment>> {
  fn add_keys(edit self, _id: Text, stored: Private<Payment>) {
    cents = stored.read_for_index(@grower).amount.units
    @grower.add_amount(stored.owner, max(cents, 0))
    @grower.add(every_grower)
    if cents < 0 { @taken_back.add_amount(stored.owner, -cents) }
    @flock.add(stored.read_for_index(@flock).flock)
  }
}

pub data AdvanceIndexes { grower: store.Index<Text> }

pub AdvanceIndexes is store.Indexes<Text, Private<Advance>> {
  fn add_keys(edit self, _id: Text, stored: Private<Advance>) {
    @grower.add(stored.owner)
    @grower.add(every_grower)
  }
}

pub data PayoutIndexes { grower: store.Index<Text> }

pub PayoutIndexes is store.Indexes<Text, Private<Payout>> {
  fn add_keys(edit self, _id: Text, stored: Private<Payout>) {
    @grower.add(stored.owner)
    @grower.add(every_grower)
  }
}

// A correction's reason may name any grower, so only managers see it.
pub data Correction { reason: Reason, by: Text, at: Moment }
pub data ClosedWeek is Json { by: Text, at: Moment, corrections: List<Correction> = [] }

// Rates as a manager set them. Those from before their history was kept have no `by` or `at`.
pub data Setting is Json { rates: Rates, by: Text?, at: Moment? }

pub Setting is store.Row {
  version = 2
  fn upgrade(take rates: Rates) -> Setting { Setting { rates, by: none, at: none } }
}

// The owner of each Private row is its grower. Only access.stet and the rules can open one.
pub type State {
  pub flocks: store.Table<Text, Private<Flock>, store.InMemory, FlockIndexes> = store.Table(),
  pub entries: store.Table<Text, Private<Entry>, store.InMemory, EntryIndexes> = store.Table(),
  pub payments: store.Table<Text, Private<Payment>, store.InMemory, PaymentIndexes> = store.Table(),
  pub weeks: store.Table<Week, ClosedWeek> = store.Table(),

  // By the first week that they apply to, and then by how many that week had before them.
  pub rates: store.Table<(Week, Int), Setting> = store.Table(),

  pub advances: store.Table<Text, Private<Advance>, store.InMemory, AdvanceIndexes> = store.Table(),
  pub payouts: store.Table<Text, Private<Payout>, store.InMemory, PayoutIndexes> = store.Table(),
  pub runs: store.Table<Text, PayRun> = store.Table(),
  pub ledgers: store.Table<Text, Private<Ledger>> = store.Table(),  // by grower
}

pub State is store.Tables { rates as store.key_version(2, by: as_first_setting) }

fn as_first_setting(week: Week) -> (Week, Int)? { (week, 0) }

pub const database = saved_state.Database<State>.new()

// The rates that were last set for this week, or else for the latest week before it.
pub fn State.rates_for(self, week: Week) -> Rates? {
  claim audit.are_rates_for(self, week, result)

  earlier = @rates.all().keys().filter(key => key.0 <= week)
  prove every key: (Week, Int) {
    earlier.has(key) == (key.0 <= week and @rates.row(key) is not none)
  }

  latest = try earlier.max()
  @rates.get(latest)?.rates
}

// The ids of the flocks that were processed in the week.
pub fn State.flocks_in(self, week: Week) -> List<Text> {
  claim identical(result, audit.flocks_of(self, week))

  ids = @flocks.all_with_key(it => it.week, week).keys()
  proof audit.are_the_weeks_flocks(self, week, ids)
  ids
}

// The flock's payment just before the one with this id. Ids sort by when they were made.
pub fn State.payment_before(self, flock_id: Str, id: Str) -> Private<Payment>? {
  earlier = @payments.all_with_key(it => it.flock, flock_id).before(id)
  earlier.reversed().limit(1).values().first()
}

pub State is saved_state.Stored {
  keeps_members = true

  // This runs after every change, whichever route made it. If a rule is broken, nothing is saved.
  fn rules(before: State, after: State, edit tx: Tx) {
    // A new table won't compile until it's listed here. Give it rules too.
    State {
      flocks: _,
      entries: _,
      payments: _,
      weeks: _,
      rates: _,
      advances: _,
      payouts: _,
      runs: _,
      ledgers: _,
    } = after

    flock_rules(before, after, edit tx)
    entry_rules(before, after, edit tx)
    flock_and_entry_rules(before, after, edit tx)
    payment_rules(before, after, edit tx)
    week_rules(before, after, edit tx)
    rate_rules(before, after, edit tx)
    advance_rules(before, after, edit tx)
    payout_rules(before, after, edit tx)
    ledger_rules(before, after, edit tx)

    // These never run. Only state.tests skips the proof, to break the rules above on purpose.
    if not tx.skips_proof {
      proved require if audit.passes(before) { audit.passes(after) }
      proved require audit.pays_only_what_is_owed(before, after)
      proved require audit.pays_only_on_record(before, after)
      proved require audit.pays_weeks_in_full(before, after)
      proved require if tx.role == Role.grower.level { audit.keeps_shortfalls(before, after) }
      proved require is_manager(tx) or audit.adds_nothing_late(before, after)
      proved require if payout_audit.covers_once(before) { payout_audit.covers_once(after) }
      proved require if payout_audit.makes_no_run(before, after) and payout_audit.adds_up(before) {
        payout_audit.adds_up(after)
      }
    }
  }
}
