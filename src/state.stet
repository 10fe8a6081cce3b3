// The stored data, and the rules that every change to it follows.
import server/saved_state { Tx }
import server/store
import ./calendar { Week }
import ./pay { Rates }
import ./roles { Role }

pub type State {
  // By the first week that they apply to.
  pub rates: store.Table<Week, Rates> = store.Table(),
}

pub State is store.Tables

pub const database = saved_state.Database<State>.new()

pub State is saved_state.Stored {
  keeps_members = true

  // This runs after every change, whichever route made it. If a rule is broken, nothing is saved.
  fn rules(before: State, after: State, edit tx: Tx) {
    // A new table won't compile until it's listed here.
    State { rates } = after
    is_manager = tx.role == Role.manager.level

    manager_sets_rates = rates.all_changes(before.rates, (_, _, _) => is_manager)
    kept_manager_sets_rates = tx.keeps_rule("only a manager sets rates", manager_sets_rates)
    proved require kept_manager_sets_rates
  }
}
