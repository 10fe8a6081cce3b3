// The money that growers have been lent.
import json { Json }
import server/http { Request, Response, SignedIn, Staff }
import server/verbs { Verbs }
import /src/access
import /src/advance { Advance, Loan }
import /src/paging { ByGrower, Listing }
import /src/pay { Money }
import /src/payroll
import /src/reason { Reason, Why }
import /src/state { database }
import /src/voiding { Voiding }

pub fn add_routes(edit router: http.Router<Text>) {
  router.write("POST /advances", add)
  router.read("GET /advances", list)
  router.write("POST /advances/:id/void", void)
}

data AdvanceView is Json {
  id: Text,
  grower: Text,
  amount: Money,
  note: Text,
  by: Text,
  at: Moment,
  voided: Voiding?,
}

fn view(id: Str, grower: Str, shown: Advance) -> AdvanceView {
  Advance { amount, note, by, at, voided } = shown
  AdvanceView { id, grower, amount, note, by, at, voided }
}

data NewAdvance is Json { grower: Text, amount: Loan, note: Reason }

fn add(caller: Staff<Text>, request: Request, new: NewAdvance) -> Response {
  database.write(request, caller, (state, tx) => {
    (id, made) = payroll.lend(edit state, edit tx, new.grower, new.amount, new.note)
    http.json_of(201, view(id, new.grower, made))
  })
}

// The newest advances come first.
fn list(caller: SignedIn<Text>, request: Request, wanted: ByGrower) -> Listing<AdvanceView> {
  database.read(request, state => {
    viewer = access.viewer_for(caller)
    rows = state.advances.all_with_key(it => it.grower, viewer.listed_grower(wanted.grower))
    paging.listing(rows.reversed().page(wanted.from, wanted.limit, (id, stored) => {
      view(id, stored.owner, try access.read_advance(viewer, stored))
    }))
  })
}

fn void(caller: Staff<Text>, request: Request, id: Str, why: Why) -> Response {
  database.write(request, caller, (state, tx) => {
    (grower, voided) = payroll.void_advance(edit state, tx, id, why.reason)
    http.json_of(200, view(id, grower, voided))
  })
}
