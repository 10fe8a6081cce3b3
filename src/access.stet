// Who may do what. Handlers ask these functions, and don't test the caller themselves.
import error
import time
import server/http
import server/members
import server/private_rows { Private }
import server/saved_state { Tx }
import ./advance { Advance }
import ./audit
import ./calendar { Day }
import ./entry { Entry }
import ./flock { Flock, House }
import ./ledger { Balance, Ledger }
import ./pay { Money }
import ./payment { Payment }
import ./payout { Payout }
import ./roles { Role }
import ./state { State, every_grower }
import ./tally { Record }

// Who is asking. The fields are private, so that handlers can't test a role themselves.
pub check Viewer { id: Text, role: Role }

pub fn viewer_for(caller: http.SignedIn<Text>) -> Viewer {
  claim result.id == caller.id and result.role.level == caller.role

  Viewer { id: caller.id, role: Role.of_level(caller.role) }
}

// Who a change is for. Use this inside a change, so that a proof of the rules knows it too.
pub fn writer_for(tx: Tx) -> Viewer {
  claim result.id == tx.user_id and result.role.level == tx.role

  Viewer { id: tx.user_id, role: Role.of_level(tx.role) }
}

pub spec fn Viewer.is_manager(self) -> Bool { @role is :manager }

spec fn Viewer.is_grower_or_manager(self, grower: Str) -> Bool {
  @role is :manager or (@role is :grower and @id == grower)
}

// Whether the viewer is a grower, but not this one.
spec fn Viewer.is_rival_of(self, grower: Str) -> Bool { @role is :grower and @id != grower }

pub fn Viewer.require_manager(self) {
  claim succeeds == @is_manager()

  if @role is not :manager { fail error.forbidden(code: "not_allowed") }
}

// A manager may disable or enable any account but their own, so that there's always one left.
pub fn Viewer.permit_disabling_or_enabling(self, account_id: Str) -> members.Permission {
  @require_manager()
  if account_id == @id {
    fail error.forbidden("Ask another manager.", code: "own_account")
  }

  members.allowed_by_app()
}

// The only way to look inside a stored row. Any function here could make up a Viewer to pass it, so
// each that returns part of a row needs its own claim about who gets that.
fn open<T: Copy + Owned>(viewer: Viewer, stored: Private<T>) -> T? {
  claim (result is not none) == not viewer.is_rival_of(stored.owner)

  owner = if viewer.role is :grower { viewer.id } else { stored.owner }
  stored.read(private_rows.read_as(owner))
}

// Returns the grower whose rows a list is narrowed to, or `every_grower`. A grower's lists
// have just their own rows, whoever they ask for.
pub fn Viewer.listed_grower(self, asked_for: Text?) -> Text {
  match @role {
    :grower => @id
    :manager => asked_for else every_grower
    :plant => fail error.forbidden(code: "not_allowed")
  }
}

// Returns none unless the viewer is the flock's grower or a manager.
pub fn read_flock(viewer: Viewer, stored: Private<Flock>) -> Flock? {
  claim (result is not none) == viewer.is_grower_or_manager(stored.owner)

  if viewer.role is :plant { none } else { open(viewer, stored) }
}

// The part of a flock that a plant may see, so that it can tell which one a load came from.
pub data Label { house: House, placed_on: Day }

pub fn Viewer.permit_seeing_labels(self) {
  if @role is :grower { fail error.forbidden(code: "not_allowed") }
}

pub fn read_label(viewer: Viewer, stored: Private<Flock>) -> Label? {
  claim (result is not none) == not viewer.is_rival_of(stored.owner)

  opened = try open(viewer, stored)
  Label { house: opened.house, placed_on: opened.placed_on }
}

// A flock that has been opened, with its id and its grower's.
pub data Found { id: Text, grower: Text, flock: Flock }

// Whether it's just as it's stored, and under its real grower.
pub spec fn Found.is_in(self, state: State) -> Bool {
  state.flocks.row(@id)?.owner == @grower and identical(audit.flock_at(state, @id), some(@flock))
}

// Another grower's flock gets 404, as if it didn't exist.
pub fn flock(state: State, viewer: Viewer, id: Str) -> Found {
  claim succeeds == (state.flocks.row(id) is some(row) and viewer.is_grower_or_manager(row.owner))
  claim if succeeds { result.id == id and result.is_in(state) }

  stored = error.found(state.flocks.get(id))
  Found { id, grower: stored.owner, flock: error.found(read_flock(viewer, stored)) }
}

// A manager may enter anything, so as to put right a record that its author won't.
table may_record(role: Role, record: Record) -> Bool {
  :manager | _                      => true
  :grower  | :feed(_) or :deaths(_) => true
  :plant   | :delivery(_, _)        => true
  _        | _                      => false
}

// Opens a flock to add `record` to it. A plant may do that but not see the flock, so don't reply
// with what this returns.
pub fn flock_to_record(state: State, viewer: Viewer, id: Str, record: Record) -> Found {
  claim if succeeds {
    may_record(viewer.role, record) and not viewer.is_rival_of(result.grower)
  }

  claim if succeeds { result.id == id and result.is_in(state) }

  if not may_record(viewer.role, record) { fail error.forbidden(code: "not_allowed") }
  stored = error.found(state.flocks.get(id))
  Found { id, grower: stored.owner, flock: error.found(open(viewer, stored)) }
}

// Only a manager adds or voids deaths while a load stands. Its count shows the grower any
// shortfall, which they could otherwise pass off as deaths.
pub fn Viewer.permit_changing_deaths(self, changed: Flock, record: Record) {
  if record is :deaths(_) and changed.week is not none and @role is not :manager {
    fail error.conflict(
      "That flock has a delivery, so only a manager can log or void its deaths.",
      code: "needs_manager",
    )
  }
}

// Only a manager adds feed or a load that's dated after a finished flock's last delivery, since it
// was most likely meant for another flock.
pub fn permit_adding_to_finished_flock(
  state: State,
  viewer: Viewer,
  found: Found,
  date: Day,
  record: Record,
) {
  if viewer.role is :manager or record is not (:feed(_) | :delivery(_, _)) { return }
  if not found.flock.is_finished() { return }

  last = last_delivery(state, viewer, found.id) else panic("a finished flock has a delivery")
  if date > last {
    fail error.conflict(
      "That flock was finished before that date, so only a manager can enter this.",
      code: "flock_finished",
    )
  }
}

const max_entries_per_day = 1_000

// No entry is ever removed, so without this one account could soon fill the server.
pub fn permit_another_entry_today(state: State, viewer: Viewer, now: Moment) {
  if viewer.role is :manager { return }
  made_today = state.entries.count_by(it => it.author_and_day, (viewer.id, time.date(now)))
  if made_today >= max_entries_per_day {
    fail error.new(
      429,
      "You have made all of today's entries. Try again after midnight UTC.",
      code: "daily_limit",
    )
  }
}

pub fn permit_listing_entries(state: State, viewer: Viewer, flock_id: Str) {
  claim succeeds == (state.flocks.row(flock_id) is some(row) and not viewer.is_rival_of(row.owner))

  _ = error.found(open(viewer, error.found(state.flocks.get(flock_id))))
}

// A grower sees every entry for their own flocks, and a plant sees only those that it made.
pub fn read_entry(viewer: Viewer, stored: Private<Entry>) -> Entry? {
  claim (result is not none)
    == (viewer.is_grower_or_manager(stored.owner)
      or (viewer.role is :plant and audit.inside(stored)?.by == viewer.id))
  claim result is none or identical(result, audit.inside(stored))

  opened = try open(viewer, stored)
  if viewer.role is :plant and opened.by != viewer.id { none } else { opened }
}

// An entry can be voided by whoever made it, or by a manager. As with `flock_to_record`, don't
// reply with the flock.
pub fn entry_to_void(state: State, viewer: Viewer, id: Str) -> (Entry, Found) {
  claim if succeeds {
    identical(audit.entry_at(state, id), some(result.0))
      and (result.0.by == viewer.id or viewer.is_manager())
      and result.1.id == result.0.flock
      and result.1.is_in(state)
      and not viewer.is_rival_of(result.1.grower)
  }

  opened = error.found(read_entry(viewer, error.found(state.entries.get(id))))
  if opened.by != viewer.id { viewer.require_manager() }
  found = flock_to_record(state, viewer, opened.flock, opened.record)
  (opened, found)
}

// The date of a flock's latest standing delivery, leaving out the entry `except` if there is one.
// It counts those that a plant may not see.
pub fn last_delivery(state: State, viewer: Viewer, flock_id: Str, except: Text? = none) -> Day? {
  claim if succeeds { audit.is_last_day(state, flock_id, except, result) }
  claim if succeeds {
    every id: Text {
      if audit.entry_at(state, id)?.flock == flock_id and state.entries.row(id) is some(row) {
        not viewer.is_rival_of(row.owner)
      }
    }
  }

  ids = state.entries.all_with_key(it => it.flock, flock_id).keys()
  prove every id: Text {
    ids.has(id) == (audit.entry_at(state, id)?.flock == flock_id)
  }

  var last: Day? = none
  for at, id in ids {
    invariant last is none or any other: Text {
      other != except and audit.delivered_on(state, other, flock_id) == last
    }

    invariant every other in ids[..at] {
      if other != except and audit.delivered_on(state, other, flock_id) is some(date) {
        last is some(day) and date <= day
      }
    }

    invariant every other in ids[..at] {
      state.entries.row(other) is some(row) and not viewer.is_rival_of(row.owner)
    }

    opened = error.found(open(viewer, error.found(state.entries.get(id))))
    prove audit.delivered_on(state, id, flock_id)
      == if opened.is_standing_delivery() { some(opened.date) } else { none }
    if id == except or not opened.is_standing_delivery() { continue }
    if not (last is some(day) and day > opened.date) { last = opened.date }
  }

  last
}

// Returns none unless the viewer is the grower who was paid, or a manager. An average that came
// from just one other grower is that grower's own record, so only a manager sees it.
pub fn read_payment(viewer: Viewer, stored: Private<Payment>) -> Payment? {
  claim (result is not none) == viewer.is_grower_or_manager(stored.owner)
  claim if viewer.role is not :manager and result?.statement() is some(shown) {
    shown.average is none or shown.other_growers >= 2
  }

  claim result is none
    or result?.statement()?.other_growers == audit.inside(stored)?.statement()?.other_growers

  if viewer.role is :plant { return none }
  var shown = try open(viewer, stored)
  if viewer.role is :grower
      and edit shown.cause is :settlement(statement) | :adjustment(statement) {
    if statement.other_growers < 2 { statement.average = none }
  }

  shown
}

pub fn Viewer.permit_seeing_rates(self) {
  if @role is :plant { fail error.forbidden(code: "not_allowed") }
}

// A grower has no row until they're first lent or sent something.
pub fn ledger(state: State, viewer: Viewer, grower: Str) -> Ledger {
  claim if succeeds and state.ledgers.row(grower) is some(row) {
    viewer.is_grower_or_manager(row.owner)
  }

  if viewer.role is :plant { fail error.forbidden(code: "not_allowed") }
  stored = state.ledgers.get(grower) else return Ledger()
  error.found(open(viewer, stored))
}

// Returns none for an account that has never had a payment or an advance.
pub fn balance(state: State, viewer: Viewer, grower: Str) -> Balance? {
  claim if succeeds { viewer.is_grower_or_manager(grower) }

  if viewer.id != grower { viewer.require_manager() }
  totals = ledger(state, viewer, grower)
  if not state.ledgers.has(grower) and state.payments.count_by(it => it.grower, grower) == 0 {
    return none
  }

  totals.balance(earned(state, grower))
}

// The sum of the grower's payments. It reads no rows, so no backlog is too long for a pay run.
fn earned(state: State, grower: Str) -> Money {
  added = state.payments.sum_by(it => it.grower, grower)
  taken_back = state.payments.sum_by(it => it.taken_back, grower)
  if max(added, taken_back) == Size.largest() { panic("an index's total stays under its ceiling") }
  Money.units(added - taken_back)
}

// Returns none unless the viewer is the grower who borrowed, or a manager.
pub fn read_advance(viewer: Viewer, stored: Private<Advance>) -> Advance? {
  claim (result is not none) == viewer.is_grower_or_manager(stored.owner)

  if viewer.role is :plant { none } else { open(viewer, stored) }
}

// Returns none unless the viewer is the grower who was paid, or a manager.
pub fn read_payout(viewer: Viewer, stored: Private<Payout>) -> Payout? {
  claim (result is not none) == viewer.is_grower_or_manager(stored.owner)

  if viewer.role is :plant { none } else { open(viewer, stored) }
}

// Opens an advance or a payout, which only a manager may void. Returns its grower's id, the row and
// that grower's ledger.
pub fn row_to_void<T: Copy + Owned>(
  state: State,
  viewer: Viewer,
  stored: Private<T>?,
) -> (Text, T, Ledger) {
  claim if succeeds { viewer.is_manager() }

  viewer.require_manager()
  row = error.found(stored)
  (row.owner, error.found(open(viewer, row)), ledger(state, viewer, row.owner))
}
