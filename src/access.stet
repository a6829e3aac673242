// Who may see and do what. A handler's first parameter says which role it needs.
import server/verbs

// Everyone else has role 0: the artisans, and those who have joined and aren't enrolled.
pub const clerk_role = 1
pub const owner_role = 2

pub type Owner = verbs.HasRole<Text, owner_role>
