// The routes for the workshop's outside artisans.
import error
import json { Json }
import server/http { Request, Response, SignedIn, Staff }
import server/verbs { Verbs }
import ./access { Owner, Viewer }
import ./paging { Listing, Paging }
import ./state { database, State }
import ./terms { Artisan, Craft }
import ./views { PacketView }

pub fn add_routes(edit router: http.Router<Text>) {
  // allow(mass-assignment): the owner sets every field.
  router.write("PUT /artisans/:id", enroll)
  router.read("GET /artisans", list)
  router.read("GET /artisans/:id", show)
  router.read("GET /artisans/:id/packets", list_packets)
}

pub data ArtisanView is Json {
  id: Text,
  name: Text,
  crafts: List<Craft>,
  insured_cents: Int,
  held_cents: Int?,
}

fn artisan_view(state: State, id: Str, artisan: Artisan) -> ArtisanView {
  Artisan { name, crafts, insured_cents } = artisan
  held_cents = views.value_today(state, state.holding(id))
  ArtisanView { id, name, crafts, insured_cents, held_cents }
}

// Enrolls a member as an artisan, or changes their crafts and insurance.
fn enroll(owner: Owner, request: Request, id: Str, artisan: Artisan) -> Response {
  database.write(request, owner.caller, (state, tx) => {
    access.check_owner(tx)
    if error.found(tx.members.get(id)).role >= access.clerk_role { fail access.on_both_sides() }

    state.artisans.put(id, artisan)
    http.json_of(200, artisan_view(state, id, artisan))
  })
}

fn list(_: Staff<Text>, request: Request, wanted: Paging) -> Listing<ArtisanView> {
  database.read(request, state => {
    paging.listing(
      state.artisans.all().page<ArtisanView>(wanted.cursor, wanted.limit, (id, artisan) => {
        artisan_view(state, id, artisan)
      })
    )
  })
}

fn show(caller: SignedIn<Text>, request: Request, id: Str) -> ArtisanView {
  database.read(request, state => view_for(state, access.reader(caller), id))
}

pub fn view_for(state: State, viewer: Viewer, id: Str) -> ArtisanView {
  artisan_view(state, id, access.artisan(state, viewer, id))
}

fn list_packets(
  caller: SignedIn<Text>,
  request: Request,
  id: Str,
  wanted: Paging,
) -> Listing<PacketView> {
  database.read(request, state => packets_for(state, access.reader(caller), id, wanted))
}

pub fn packets_for(state: State, viewer: Viewer, id: Str, wanted: Paging) -> Listing<PacketView> {
  claim if succeeds {
    every view in result.items { views.is_fit_for(view, viewer) }
  }

  _ = access.artisan(state, viewer, id)
  rows = state.packets.all_with_key(it => it.artisan_gold, id)
  paging.listing(rows.page<PacketView>(wanted.cursor, wanted.limit, (key, packet) => {
    views.listed_view(state, viewer, key, packet)
  }))
}
