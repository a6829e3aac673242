// Who may see and do what. A handler's first parameter says which role it needs.
import error
import server/http { SignedIn }
import server/saved_state { Tx }
import server/verbs
import ./state { State }

// Everyone else has role 0: the artisans, and those who have joined and aren't enrolled.
pub const clerk_role = 1
pub const owner_role = 2

pub type Owner = verbs.HasRole<Text, owner_role>

fn is_staff(caller: SignedIn<Text>) -> Bool { caller.role >= clerk_role }

// Refuses someone who has an account, but is neither staff nor an artisan.
pub fn check_insider(state: State, caller: SignedIn<Text>) {
  if not is_staff(caller) and not state.artisans.has(caller.id) { fail error.forbidden() }
}

// Inside a change, use this and not the handler's caller, so that a proof of the rules knows it.
pub fn check_owner(tx: Tx) {
  if tx.role < owner_role { fail error.forbidden() }
}

pub fn on_both_sides() -> error.Error {
  error.conflict("Nobody may be on both sides of a handover.", code: "both_sides")
}
