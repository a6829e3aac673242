// Who may see and do what. A handler's first parameter says which role it needs.
import error
import server/http { SignedIn }
import server/verbs
import ./state { State }

// Everyone else has role 0: the artisans, and those who have joined and aren't enrolled.
pub const clerk_role = 1
pub const owner_role = 2

pub type Owner = verbs.HasRole<Text, owner_role>

fn is_staff(caller: SignedIn<Text>) -> Bool { caller.role >= clerk_role }

// Refuses someone who has an account, but is neither staff nor an artisan.
pub fn check_insider(state: State, caller: SignedIn<Text>) {
  if not is_staff(caller) and not state.artisans.has(caller.id) { fail error.forbidden() }
}
