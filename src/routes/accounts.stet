// Accounts, and logging in and out. Nobody signs up: a manager adds each account. An account can be
// disabled but never removed, since records and payments name it.
import error
import json { Json }
import server/account { Password }
import server/http { Anyone, NoLimit, Request, Response, SignedIn, Staff }
import server/members { Member }
import server/verbs { Verbs }
import /src/access
import /src/paging { Listing, Paging }
import /src/roles { Role }
import /src/state { database }

pub fn add_routes(edit router: http.Router<Text>) {
  router.write("POST /logout", log_out)
  router.read("GET /accounts", list)
  router.write("POST /accounts/:id/disable", disable)
  router.write("POST /accounts/:id/enable", enable)

  // These hash a password, so they get a longer time limit.
  router.with(members.slow, group => {
    group.write("POST /login", log_in)
    group.write("PUT /me/password", change_password)
    group.write("POST /accounts", add)
    group.write("PUT /accounts/:id/password", reset_password)
  })
}

data AccountView is Json { id: Text, name: Text, role: Role, is_disabled: Bool }

fn view(member: Member) -> AccountView {
  Member { id, name, role, disabled, .. } = member
  AccountView { id, name, role: Role.of_level(role), is_disabled: disabled }
}

// server/members limits how often this is called, and adds the token to the reply.
fn log_in(_: Anyone<NoLimit>, request: Request) -> Response {
  login = members.login_in(request, "name")
  members.log_in(request, login, database, (_, member) => http.json_of(200, view(member)))
}

fn log_out(caller: SignedIn<Text>, request: Request) -> Response {
  members.log_out(request, caller, database)
}

data PasswordChange is Json { password: Password, new_password: Password }

// This ends the caller's sessions, and replies with a new token.
fn change_password(caller: SignedIn<Text>, request: Request, change: PasswordChange) -> Response {
  PasswordChange { password, new_password } = change
  members.new_password(request, caller, password, new_password, database, (_, member) => {
    http.json_of(200, view(member))
  })
}

fn list(_: Staff<Text>, wanted: Paging) -> Listing<AccountView> {
  page = database.members().list(wanted.from, wanted.limit)
  Listing { items: page.items.map(view), next: page.next }
}

data NewAccount is Json { name: Text, password: Text, role: Role }

fn add(caller: Staff<Text>, request: Request, new: NewAccount) -> Response {
  hash = members.hash_password(new.password, database)
  database.write(request, caller, (_, tx) => {
    id = members.add_account(edit tx, new.name, hash, database).id
    members.set_role(edit tx, id, new.role.level, members.as_staff(caller), database)
    http.json_of(201, view(error.found(tx.members.get(id))))
  })
}

data NewPassword is Json { password: Text }

// `as_staff` keeps one manager from taking over another's account this way.
fn reset_password(caller: Staff<Text>, request: Request, id: Str, new: NewPassword) -> Response {
  hash = members.hash_password(new.password, database)
  database.write(request, caller, (_, tx) => {
    members.set_password(edit tx, id, hash, members.as_staff(caller), database)
    http.empty(204)
  })
}

fn disable(caller: Staff<Text>, request: Request, id: Str) -> Response {
  database.write(request, caller, (_, tx) => {
    permission = access.writer_for(tx).permit_disabling_or_enabling(id)
    members.disable(edit tx, id, permission, database)
    http.empty(204)
  })
}

fn enable(caller: Staff<Text>, request: Request, id: Str) -> Response {
  database.write(request, caller, (_, tx) => {
    permission = access.writer_for(tx).permit_disabling_or_enabling(id)
    members.enable(edit tx, id, permission, database)
    http.empty(204)
  })
}
