// The only way to get an account, which is with a code from the owner.
import sha256
import server/account
import server/auth
import server/http { Anyone, NoLimit, Request, Response }
import server/members
import server/saved_state
import server/verbs { Verbs }
import ./access { Owner }
import ./refusal { refuse }
import ./state { CodeHash, database, State }

pub fn add_routes(edit router: http.Router<Text>) {
  router.write("POST /invitations", invite)

  // This hashes a password, so it gets a longer time limit.
  router.with(members.slow, group => group.write("POST /join", join))
}

const lifetime = 7 * 24h

// This reply is the only place that the code is ever shown, and it isn't stored.
fn invite(owner: Owner, request: Request) -> Response {
  code = auth.new_token()
  database.write(request, owner.caller, (state, tx) => {
    access.check_owner(tx)
    state.invitations.insert(code.hash, tx.now + lifetime)
    http.json_with_token(201, "code", code)
  })
}

// server/members limits the rate of sign-ups itself.
fn join(_: Anyone<NoLimit>, request: Request) -> Response {
  code = account.text_if_sent(request, "invitation") else fail refuse(:not_invited)
  hash = sha256.sha256(code)

  // Check it first too, or a stranger could learn which names are taken.
  check_invited(database.state(), hash, Clock.now())
  login = members.login_in(request, "name")
  members.sign_up_and_log_in(
    request,
    login,
    database,
    (saved_state.Draft { state, tx }, member) => {
      use_up(edit state, hash, tx.now)
      member.to_member().to_response()
    },
  )
}

fn check_invited(state: State, hash: CodeHash, now: Moment) {
  expires_at = state.invitations.get(hash) else fail refuse(:not_invited)
  if now >= expires_at { fail refuse(:not_invited) }
}

// This shares the sign-up's change, so either both are saved or neither is.
fn use_up(edit state: State, hash: CodeHash, now: Moment) {
  claim succeeds == ((old state).invitations.row(hash) is some(expires_at) and now < expires_at)
  claim if succeeds { state.invitations.row(hash) is none }

  check_invited(state, hash, now)
  state.invitations.remove(hash)
}
