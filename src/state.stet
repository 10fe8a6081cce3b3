// The stored data, and the rules that every change to it follows.
import server/private_rows { Private }
import server/saved_state { Tx }
import server/store
import ./calendar { Week }
import ./flock { Flock }
import ./pay { Rates }
import ./roles { Role }

// Indexes by grower list each row under this too, for a manager's lists. No account has it as an
// id.
pub const every_grower = ""

pub data FlockIndexes { grower: store.Index<Text> }

pub FlockIndexes is store.Indexes<Text, Private<Flock>> {
  fn add_keys(edit self, _id: Text, stored: Private<Flock>) {
    @grower.add(stored.owner)
    @grower.add(every_grower)
  }
}

// The owner of each Private row is the flock's grower. Only access.stet and the rules can open one.
pub type State {
  pub flocks: store.Table<Text, Private<Flock>, store.InMemory, FlockIndexes> = store.Table(),

  // By the first week that they apply to.
  pub rates: store.Table<Week, Rates> = store.Table(),
}

pub State is store.Tables

pub const database = saved_state.Database<State>.new()

pub State is saved_state.Stored {
  keeps_members = true

  // This runs after every change, whichever route made it. If a rule is broken, nothing is saved.
  fn rules(before: State, after: State, edit tx: Tx) {
    // A new table won't compile until it's listed here.
    State { flocks, rates } = after
    is_manager = tx.role == Role.manager.level

    flocks_stay = flocks.all_changes(before.flocks, (_, was, now) => {
      now is some(flock)
        and if was is some(earlier) { earlier.owner == flock.owner } else { is_manager }
    })

    kept_flocks_stay =
      tx.keeps_rule("a manager adds a flock, and it stays its grower's", flocks_stay)
    proved require kept_flocks_stay

    manager_sets_rates = rates.all_changes(before.rates, (_, _, _) => is_manager)
    kept_manager_sets_rates = tx.keeps_rule("only a manager sets rates", manager_sets_rates)
    proved require kept_manager_sets_rates
  }
}
