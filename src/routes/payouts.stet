// What each run sent to each grower.
import json { Json }
import server/http { Request, Response, SignedIn, Staff }
import server/members { Members }
import server/verbs { Verbs }
import /src/access
import /src/ids
import /src/paging { Listing, PageSize }
import /src/pay { Money }
import /src/payout { Payout, Split }
import /src/payroll
import /src/reason { Why }
import /src/state { database }
import /src/voiding { Voiding }

pub fn add_routes(edit router: http.Router<Text>) {
  router.read("GET /payouts", list)
  router.write("POST /payouts/:id/void", void)
}

data PayoutView is Json {
  id: Text,
  run: Text,
  grower: Text,
  name: Text,
  recovered: Money,
  amount: Money,
  by: Text,
  at: Moment,
  voided: Voiding?,
}

fn view(accounts: Members, id: Str, grower: Str, shown: Payout) -> PayoutView {
  Payout { run, periods: _, split: Split { recovered, amount }, by, at, voided } = shown
  name = accounts.get(grower)?.name else panic("an account is never removed")
  PayoutView { id, run, grower, name, recovered, amount, by, at, voided }
}

data Wanted is http.Query {
  grower: Text?,
  run: Text?,
  from: Text = "",
  limit: PageSize = paging.usual_page_size,
}

// The newest payouts come first.
fn list(caller: SignedIn<Text>, request: Request, wanted: Wanted) -> Listing<PayoutView> {
  page = database.read(request, state => {
    viewer = access.viewer_for(caller)
    rows = state.payouts
      .all_with_key(it => it.grower, viewer.listed_grower(wanted.grower))
      .with_prefix(ids.time_of(wanted.run else ""))
    rows.reversed().page(wanted.from, wanted.limit, (id, stored) => {
      made = try access.read_payout(viewer, stored)
      is_wanted = wanted.run is none or wanted.run == made.run
      if is_wanted { some((id, copy stored.owner, made)) } else { none }
    })
  })

  accounts = database.members()
  items = page.items.map(((id, grower, made)) => view(accounts, id, grower, made))
  Listing { items, next: page.next }
}

fn void(caller: Staff<Text>, request: Request, id: Str, why: Why) -> Response {
  database.write(request, caller, (state, tx) => {
    (grower, voided) = payroll.void_payout(edit state, tx, id, why.reason)
    http.json_of(200, view(tx.members, id, grower, voided))
  })
}
