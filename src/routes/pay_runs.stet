// Reading what to send, and recording that it was sent.
import format
import json { Json }
import server/http { Request, Response, SignedIn, Staff }
import server/verbs { Verbs }
import /src/access
import /src/paging { Listing, Paging }
import /src/payout { PayRun }
import /src/payroll { NextRun }
import /src/state { database }

pub fn add_routes(edit router: http.Router<Text>) {
  router.read("GET /pay-runs/next", show_next)
  router.write("POST /pay-runs", add)
  router.read("GET /pay-runs", list)
}

fn show_next(caller: SignedIn<Text>, request: Request) -> NextRun {
  accounts = database.members()
  database.read(request, state => payroll.next_run(state, access.viewer_for(caller), accounts))
}

data RunView is Json { id: Text, run: format.Flat<PayRun> }
data NewRun is Json { version: Text }

fn add(caller: Staff<Text>, request: Request, new: NewRun) -> Response {
  database.write(request, caller, (state, tx) => {
    (id, made) = payroll.run(edit state, edit tx, new.version)
    http.json_of(201, RunView { id, run: format.Flat(made) })
  })
}

// The newest runs come first.
fn list(caller: SignedIn<Text>, request: Request, wanted: Paging) -> Listing<RunView> {
  access.viewer_for(caller).require_manager()
  database.read(request, state => {
    paging.listing(state.runs.all()
      .reversed()
      .page(wanted.from, wanted.limit, (id, made) => { RunView { id, run: format.Flat(made) } }))
  })
}
