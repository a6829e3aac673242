// The routes that post packets and show them.
import json { Json }
import server/http { Created, Reply, Request, Response, SignedIn, Staff }
import server/verbs { Verbs }
import ./access { Viewer }
import ./metal { Fineness }
import ./packet { Description, Packet, StageName }
import ./paging { Listing, PageSize, Paging }
import ./route { RouteNames }
import ./state { database, State }
import ./stones { Lots }
import ./terms { Milligrams }
import ./views { EventView, PacketView, packet_view }

pub fn add_routes(edit router: http.Router<Text>) {
  router.write("POST /packets", post)
  router.read("GET /packets", list)
  router.read("GET /packets/:id", show)
  router.read("GET /packets/:id/history", show_history)
  router.read("GET /board", board)
}

data NewPacket is Json {
  description: Description,
  fineness: Fineness,
  gross_mg: Milligrams,
  stones: Lots = [],
  route: RouteNames,
}

fn post(caller: Staff<Text>, request: Request, sent: NewPacket) -> Response {
  database.write(request, caller, (state, tx) => {
    route = state.route_of(sent.route)
    posted = Packet(sent.description, sent.fineness, sent.gross_mg, sent.stones, route)
    id = tx.new_id()
    state.record_new(edit tx, id, posted, :post)
    Created(packet_view(state, access.writer(tx), id, posted)).respond()
  })
}

data Wanted is http.Query { stage: StageName? = none, cursor: Text = "", limit: PageSize = 50 }

fn list(caller: Staff<Text>, request: Request, wanted: Wanted) -> Listing<PacketView> {
  Wanted { stage, cursor, limit } = wanted
  database.read(request, state => {
    viewer = access.staff_reader(caller)
    paging.listing(match stage {
      some(label) => state.packets.all_with_key(it => it.stage, label.name).page<PacketView>(
        cursor,
        limit,
        (id, row) => packet_view(state, viewer, id, row),
      )
      none => state.packets.all().page<PacketView>(
        cursor,
        limit,
        (id, row) => packet_view(state, viewer, id, row),
      )
    })
  })
}

fn board(caller: SignedIn<Text>, request: Request, wanted: Paging) -> Listing<PacketView> {
  database.read(request, state => board_for(state, access.reader(caller), wanted))
}

pub fn board_for(state: State, viewer: Viewer, wanted: Paging) -> Listing<PacketView> {
  claim if succeeds {
    every view in result.items { views.is_fit_for(view, viewer) }
  }

  access.check_insider(state, viewer)
  rows = state.packets.all_with_key(it => it.stage, StageName.open.name)
  paging.listing(rows.page<PacketView>(wanted.cursor, wanted.limit, (id, row) => {
    views.listed_view(state, viewer, id, row)
  }))
}

fn show(caller: SignedIn<Text>, request: Request, id: Str) -> PacketView {
  database.read(request, state => view_for(state, access.reader(caller), id))
}

pub fn view_for(state: State, viewer: Viewer, id: Str) -> PacketView {
  claim if succeeds { views.is_fit_for(result, viewer) }

  packet_view(state, viewer, id, access.packet_for(state, viewer, id))
}

fn show_history(
  caller: SignedIn<Text>,
  request: Request,
  id: Str,
  wanted: Paging,
) -> Listing<EventView> {
  database.read(request, state => history_for(state, access.reader(caller), id, wanted))
}

pub fn history_for(state: State, viewer: Viewer, id: Str, wanted: Paging) -> Listing<EventView> {
  // Another artisan's events are neither shown, nor make a difference to whether it's refused.
  claim if not viewer.is_staff { succeeds == access.has_own_event(state, viewer, id) }
  claim if succeeds {
    every view in result.items { views.tells_only_their_own(view, viewer) }
  }

  access.check_history(state, viewer, id)
  rows = state.history.all().under(id)
  paging.listing(rows.page<EventView>(wanted.cursor, wanted.limit, (_, event) => {
    views.event_view(viewer, event)
  }))
}
