// A service that records broiler flocks, reconciles their bird counts and settles their pay.
// routes/ has the handlers, state.stet has the data, and state_rules.stet has the rules that
// `State.rules` runs on each change. access.stet says who may do what. books.stet changes a flock's
// records, refusals.stet says why a new entry is refused, and settlement.stet pays for a flock.
// payroll.stet records the money that growers are lent and sent.
//
// What must never happen, and what stops it:
// - A flock is paid before its birds reconcile. The claim on `Flock` rules that out.
// - A flock's totals or its week differ from its entries, or it's paid twice. See `audit.passes`.
// - A flock is paid the wrong amount, or measured against its grower's own flocks. See
//   `audit.pays_only_what_is_owed`, which rests on the claims in ranking.stet and pay.stet.
// - A flock that reconciles is left out of its week's pay. See `audit.pays_weeks_in_full`.
// - A flock is paid with no close or correction to show for it. See `audit.pays_only_on_record`.
// - A close or a correction with a version pays what the manager didn't read. `pay_what_is_due` in
//   settlement.stet compares the version with the very lines that it pays, and
//   `settling_pays_what_was_due` proves that it pays what they have as due.
// - An adjustment's changes don't add up to its amount, or alter later. `changes_for` in
//   routes/payments.stet checks the sum, and reads just two payments, which never change.
// - A load is saved that weighs under 0.75 or over 7 kg a bird. `State.rules` refuses it.
// - A flock is placed twice. `State.rules` gives no flock its first chicks while its twin has some.
// - A plant or a grower adds a later load or feed to a finished flock. See
//   `audit.adds_nothing_late`.
// - A grower clears a delivered flock's shortfall. See `audit.keeps_shortfalls`.
// - A payment is in two standing payouts, or a payout differs from the payments that it covers. See
//   `covers_once` and `adds_up` in payout_audit.stet.
// - A payout recovers over a quarter, or a debt is negative. `Split` and `Ledger` rule those out.
// - An advance or a payout changes a flock's pay. `State.rules` keeps those changes apart.
// - A grower sees another's records. See the claim below, those in access.stet, and privacy.tests.
// - The past is rewritten, a setting of rates is lost, someone records what isn't theirs to record,
//   or an account passes its daily limit. `State.rules` refuses each, whichever route tries.

import cores
import settings
import system
import server/auth
import server/config
import server/http
import server/members
import server/private_rows
import server/saved_state
import ./access
import ./roles { Role }
import ./routes/accounts
import ./routes/advances
import ./routes/balances
import ./routes/entries
import ./routes/flocks
import ./routes/pay_runs
import ./routes/payments
import ./routes/payouts
import ./routes/rates
import ./routes/weeks
import ./state { database }

// With the claims in access.stet, this says that a grower's request can't open another's rows.
claim never uses private_rows.read_as except [access.open, state.State.rules]

fn add_routes(edit router: http.Router<Text>) {
  accounts.add_routes(edit router)
  flocks.add_routes(edit router)
  entries.add_routes(edit router)
  rates.add_routes(edit router)
  weeks.add_routes(edit router)
  payments.add_routes(edit router)
  advances.add_routes(edit router)
  balances.add_routes(edit router)
  pay_runs.add_routes(edit router)
  payouts.add_routes(edit router)
  router.health("/healthz", () => true)
}

fn sign_in(request: http.SignInRequest) -> auth.SignIn<Text> {
  members.identify_caller(request, database.members())
}

pub fn main() {
  system.private_file_modes()  // so that this machine's other users can't read what it saves
  host = settings.host("HOST") else "127.0.0.1"
  port = settings.port("PORT") else 8080
  http_config = http.Config {
    max_body: 65_536,
    staff_role: Role.manager.level,
    logged_params: ["id", "week"],
  }

  // Check the settings first, since opening the data may upgrade it, and that can't be undone.
  http_config.validate(host)
  with saved_state.Store = database.open() {
    members.add_admin_from_env("MANAGER_NAME", "MANAGER_PASSWORD", database, Role.manager.level)
    cores.each(config.core_count(port), _ => {
      http.serve(
        host,
        port,
        http_config,
        sign_in,
        http.coded_errors,
        add_routes,
        store: database.upkeep(),
      )
    })
  }
}
