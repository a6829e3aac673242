// The routes that post packets and show them.
import error
import json { Json }
import server/http { Created, Reply, Request, Response, Staff }
import server/verbs { Verbs }
import ./metal { Fineness }
import ./packet { Description, Packet, Route, StageName }
import ./paging { Listing, PageSize }
import ./refusal { refuse }
import ./state { database, State }
import ./stones { Lots }
import ./terms { Milligrams, Name }
import ./views { PacketView, packet_view }

pub fn add_routes(edit router: http.Router<Text>) {
  router.write("POST /packets", post)
  router.read("GET /packets", list)
  router.read("GET /packets/:id", show)
}

type OperationNames = List<Name> where it.size <= packet.max_operations

fn route_of(state: State, names: OperationNames) -> Route {
  names.map(name => state.operations.get(name) else fail refuse(:unknown_operation))
}

data NewPacket is Json {
  description: Description,
  fineness: Fineness,
  gross_mg: Milligrams,
  stones: Lots = [],
  route: OperationNames,
}

fn post(caller: Staff<Text>, request: Request, sent: NewPacket) -> Response {
  database.write(request, caller, (state, tx) => {
    route = route_of(state, sent.route)
    posted = Packet(sent.description, sent.fineness, sent.gross_mg, sent.stones, route)
    id = tx.new_id()
    state.packets.insert(id, posted)
    Created(packet_view(id, posted)).respond()
  })
}

data Wanted is http.Query { stage: StageName? = none, cursor: Text = "", limit: PageSize = 50 }

fn list(_: Staff<Text>, request: Request, wanted: Wanted) -> Listing<PacketView> {
  Wanted { stage, cursor, limit } = wanted
  database.read(request, state => {
    paging.listing(match stage {
      some(label) => state.packets.all_with_key(it => it.stage, label.name).page<PacketView>(
        cursor,
        limit,
        (id, row) => packet_view(id, row),
      )
      none => state.packets.all().page<PacketView>(cursor, limit, (id, row) => packet_view(id, row))
    })
  })
}

fn show(_: Staff<Text>, request: Request, id: Str) -> PacketView {
  database.read(request, state => packet_view(id, error.found(state.packets.get(id))))
}
