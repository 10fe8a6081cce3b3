// Reading what to send, and recording that it was sent.
import server/http { Request, SignedIn }
import server/verbs { Verbs }
import /src/access
import /src/payroll { NextRun }
import /src/state { database }

pub fn add_routes(edit router: http.Router<Text>) { router.read("GET /pay-runs/next", show_next) }

fn show_next(caller: SignedIn<Text>, request: Request) -> NextRun {
  accounts = database.members()
  database.read(request, state => payroll.next_run(state, access.viewer_for(caller), accounts))
}
