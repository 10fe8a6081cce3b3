// What each grower has earned, been sent and borrowed.
import format
import json { Json }
import server/http { Request, SignedIn }
import server/members { Member, Members }
import server/verbs { Verbs }
import /src/access { Viewer }
import /src/ledger { Balance }
import /src/paging { ByGrower, Listing }
import /src/state { State, database, every_grower }

pub fn add_routes(edit router: http.Router<Text>) { router.read("GET /balances", list) }

data BalanceView is Json { grower: Text, name: Text, balance: format.Flat<Balance> }

fn view(state: State, viewer: Viewer, account: Member) -> BalanceView? {
  balance = try access.balance(state, viewer, account.id)
  BalanceView { grower: account.id, name: account.name, balance: format.Flat(balance) }
}

fn list(caller: SignedIn<Text>, request: Request, wanted: ByGrower) -> Listing<BalanceView> {
  viewer = access.viewer_for(caller)
  grower = viewer.listed_grower(wanted.grower)
  accounts = database.members()
  database.read(request, state => {
    if grower == every_grower { return page(state, viewer, accounts, wanted) }
    found = accounts.get(grower) else return Listing { items: [], next: none }
    Listing { items: [found].filter_map(account => view(state, viewer, account)), next: none }
  })
}

// It follows the list of accounts and uses its cursors, but skips those that have no balance.
fn page(state: State, viewer: Viewer, accounts: Members, wanted: ByGrower) -> Listing<BalanceView> {
  var items = List<BalanceView>()
  for passed, account in accounts.list(wanted.from).items {
    item = view(state, viewer, account) else continue
    if items.size == wanted.limit {
      return Listing { items, next: accounts.list(wanted.from, passed).next }
    }

    items.push(item)
  }

  Listing { items, next: none }
}
