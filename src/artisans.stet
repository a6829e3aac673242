// The routes for the workshop's outside artisans.
import error
import server/http { Request, Response }
import server/verbs { Verbs }
import ./access { Owner }
import ./state { database }
import ./terms { Artisan }

pub fn add_routes(edit router: http.Router<Text>) {
  // allow(mass-assignment): the owner sets every field.
  router.write("PUT /artisans/:id", enroll)
}

// Enrolls a member as an artisan, or changes their crafts and insurance.
fn enroll(owner: Owner, request: Request, id: Str, artisan: Artisan) -> Response {
  database.write(request, owner.caller, (state, tx) => {
    if error.found(tx.members.get(id)).role >= access.clerk_role { fail access.on_both_sides() }

    state.artisans.put(id, artisan)
    http.json_of(200, artisan)
  })
}
