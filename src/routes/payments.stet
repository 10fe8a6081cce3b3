// The payments that have been made, each with the statement behind it.
import json { Json }
import time { Date }
import server/http { Request, SignedIn }
import server/verbs { Verbs }
import /src/access { Viewer }
import /src/calendar { Week }
import /src/changes { Change }
import /src/paging { Listing, PageSize }
import /src/pay { Money }
import /src/payment { Payment, Statement }
import /src/state { State, database, every_grower }

pub fn add_routes(edit router: http.Router<Text>) { router.read("GET /payments", list) }

type Kind = settlement | adjustment | reversal

data PaymentView is Json {
  id: Text,
  grower: Text,
  flock: Text,
  week: Date,
  kind: Kind,
  amount: Money,
  statement: Statement?,
  changes: List<Change>?,
  reason: Text?,
  by: Text,
  at: Moment,
}

fn view(id: Str, grower: Str, shown: Payment, take moved: List<Change>?) -> PaymentView {
  Payment { flock, week, amount, cause, by, at, period: _ } = shown
  (kind, statement, reason): (Kind, Statement?, Text?) = match cause {
    :settlement(worked_out) => (:settlement, worked_out, none)
    :adjustment(worked_out) => (:adjustment, worked_out, none)
    :reversal(why) => (:reversal, none, why)
  }

  PaymentView { id, grower, flock, week, kind, amount, statement, changes: moved, reason, by, at }
}

// Returns none unless it's an adjustment. Both statements are as the viewer is shown them, or this
// would tell a grower an average that's hidden from them, or whether it had moved.
fn changes_for(state: State, viewer: Viewer, id: Str, shown: Payment) -> List<Change>? {
  claim (result is not none) == (shown.cause is :adjustment(_))
  claim if result is some(listed) { listed.sum(it => it.cents()) == shown.amount.units }

  :adjustment(now) = shown.cause else return none
  stored = state.payment_before(shown.flock, id) else panic("only a paid flock is adjusted")
  earlier = access.read_payment(viewer, stored) else panic("a flock keeps its grower")
  was = earlier.statement() else panic("a reopened flock is settled before it's adjusted")
  if shown.amount != now.earned() - was.earned() { panic("an adjustment pays the difference") }
  changes.between(was, now)
}

data Wanted is http.Query {
  grower: Text?,
  flock: Text?,
  week: Week?,
  payout: Text?,
  from: Text = "",
  limit: PageSize = paging.usual_page_size,
}

fn Wanted.matches(self, made: Payment) -> Bool {
  (@flock is none or @flock == made.flock) and (@week is none or @week == made.week)
}

// Whose payments are wanted, and for a payout, those of which periods. Returns none if the viewer
// has no such payout, or it's to another grower than the one that they asked for.
fn Wanted.scope(self, state: State, viewer: Viewer) -> (Text, List<Int>?)? {
  grower = viewer.listed_grower(@grower)
  payout_id = @payout else return (grower, none)
  stored = try state.payouts.get(payout_id)
  if grower != every_grower and grower != stored.owner { return none }
  (stored.owner, (try access.read_payout(viewer, stored)).periods)
}

// The newest payments come first.
fn list(caller: SignedIn<Text>, request: Request, wanted: Wanted) -> Listing<PaymentView> {
  database.read(request, state => {
    viewer = access.viewer_for(caller)
    (grower, periods) = wanted.scope(state, viewer) else return Listing { items: [], next: none }
    rows = state.payments.all_with_key(it => it.grower, grower)
    paging.listing(rows.reversed().page(wanted.from, wanted.limit, (id, stored) => {
      made = try access.read_payment(viewer, stored)
      if periods is some(covered) and not covered.has(made.period) { return none }
      if not wanted.matches(made) { return none }
      some(view(id, stored.owner, made, changes_for(state, viewer, id, made)))
    }))
  })
}
