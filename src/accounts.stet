// Accounts, and the workshop's clerks. Someone who has joined can do nothing until the owner makes
// them an artisan or a clerk. People choose their own passwords, so the workshop can't record a
// weight in their name.
import json
import server/account
import server/http { Anyone, NoLimit, Request, Response, SignedIn }
import server/members
import server/saved_state
import server/verbs { Verbs }
import ./access { Owner }
import ./paging { Listing, Paging }
import ./state { database }

pub fn add_routes(edit router: http.Router<Text>) {
  router.write("POST /logout", log_out)
  router.read("GET /members", list_members)
  router.write("PUT /members/:id/shut", shut)
  router.write("DELETE /members/:id/shut", reopen)
  router.write("PUT /clerks/:id", appoint_clerk)
  router.write("DELETE /clerks/:id", dismiss_clerk)

  // These hash a password, so they get a longer time limit.
  router.with(members.slow, group => {
    group.write("POST /login", log_in)
    group.write("POST /password", change_password)
  })
}

// Makes an owner's account, unless there's already an account with that name.
pub fn add_owner_from_env() {
  members.add_admin_from_env_with(
    "OWNER_NAME",
    "OWNER_PASSWORD",
    database,
    role: access.owner_role,
    (saved_state.Draft { state, tx }, owner) => {
      tx.allow_when_full()  // A thief may have filled the store.
      state.add_owner(owner.id)
    },
  )
}

// server/members limits the rate of logins itself.
fn log_in(_: Anyone<NoLimit>, request: Request) -> Response {
  members.log_in_by_name(request, database)
}

fn log_out(caller: SignedIn<Text>, request: Request) -> Response {
  members.log_out(request, caller, database)
}

data NewPassword is json.Json { old_password: account.Password, password: account.Password }

fn change_password(caller: SignedIn<Text>, request: Request, sent: NewPassword) -> Response {
  members.new_password(request, caller, sent.old_password, sent.password, database, (_, member) => {
    http.json_of(200, member)
  })
}

fn list_members(_: Owner, wanted: Paging) -> Listing<members.Member> {
  paging.listing(database.members().list(wanted.cursor, wanted.limit))
}

// The rest take `Staff` because the library's permission does.
fn shut(caller: http.Staff<Text>, request: Request, id: Str) -> Response {
  database.write(request, caller, (state, tx) => {
    permission = access.permission_to_shut(caller, state, tx, id)
    members.disable(edit tx, id, permission, database)
    http.empty(204)
  })
}

fn reopen(caller: http.Staff<Text>, request: Request, id: Str) -> Response {
  database.write(request, caller, (state, tx) => {
    permission = access.permission_to_shut(caller, state, tx, id)
    members.enable(edit tx, id, permission, database)
    http.empty(204)
  })
}

fn appoint_clerk(caller: http.Staff<Text>, request: Request, id: Str) -> Response {
  database.write(request, caller, (state, tx) => {
    access.check_owner(tx)
    if state.artisans.has(id) { fail access.on_both_sides() }
    members.set_role(edit tx, id, access.clerk_role, members.as_staff(caller), database)
    http.empty(204)
  })
}

fn dismiss_clerk(caller: http.Staff<Text>, request: Request, id: Str) -> Response {
  database.write(request, caller, (_, tx) => {
    access.check_owner(tx)
    members.set_role(edit tx, id, 0, members.as_staff(caller), database)
    http.empty(204)
  })
}
