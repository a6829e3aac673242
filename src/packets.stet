// The routes that post packets, add work to them, join them into pieces and show them.
import error
import json { Json }
import server/http { Created, Reply, Request, Response, SignedIn, Staff }
import server/saved_state { Tx }
import server/verbs { Verbs }
import ./access { Viewer }
import ./history { AddedWork }
import ./metal { Fineness }
import ./packet { Description, Packet, Route, StageName }
import ./paging { Listing, PageSize, Paging }
import ./refusal { refuse }
import ./rules
import ./state { database, State }
import ./stones { Lots }
import ./terms { Milligrams, Name, Operation }
import ./views { EventView, PacketView, packet_view }

pub fn add_routes(edit router: http.Router<Text>) {
  router.write("POST /packets", post)
  router.write("POST /packets/:id/add-work", add_work)
  router.write("POST /pieces", join)
  router.read("GET /packets", list)
  router.read("GET /packets/:id", show)
  router.read("GET /packets/:id/history", show_history)
  router.read("GET /board", board)
}

pub type OperationNames = List<Name> where it.size <= packet.max_operations

pub fn route_of(state: State, names: OperationNames) -> Route {
  names.map(name => state.operations.get(name) else fail refuse(:unknown_operation))
}

data NewPacket is Json {
  description: Description,
  fineness: Fineness,
  gross_mg: Milligrams,
  stones: Lots = [],
  route: OperationNames,
}

fn post(caller: Staff<Text>, request: Request, sent: NewPacket) -> Response {
  database.write(request, caller, (state, tx) => {
    route = route_of(state, sent.route)
    posted = Packet(sent.description, sent.fineness, sent.gross_mg, sent.stones, route)
    id = tx.new_id()
    state.record_new(edit tx, id, posted, :post)
    Created(packet_view(state, access.writer(tx), id, posted)).respond()
  })
}

fn add_work(caller: Staff<Text>, request: Request, id: Str, sent: AddedWork) -> Response {
  database.write(request, caller, (state, tx) => {
    var reworked = access.packet_to_rework(state, tx, id)
    reworked.check_takes_work()  // A wrong stage is refused before an unknown operation.
    reworked.add_work(route_of(state, sent.route))
    state.record(edit tx, id, reworked, :add_work(sent))
    http.json_of(200, packet_view(state, access.writer(tx), id, reworked))
  })
}

type ComponentIds = List<Text> where 2 <= it.size <= 100

// A route that's too long is refused as `piece_too_large`, so its type has no limit.
data NewPiece is Json {
  description: Description,
  components: ComponentIds,
  route: List<Name>,
  drop_work: Bool = false,
}

fn join(caller: Staff<Text>, request: Request, sent: NewPiece) -> Response {
  database.write(request, caller, (state, tx) => {
    id = tx.new_id()
    piece = gather(edit state, edit tx, id, sent)
    state.record_new(edit tx, id, piece, :join)
    Created(packet_view(state, access.writer(tx), id, piece)).respond()
  })
}

// Moves the components into a new piece, and returns it. Each is saved before the next is read, so
// one that's listed twice is refused as already joined.
fn gather(edit state: State, edit tx: Tx, id: Str, sent: NewPiece) -> Packet {
  claim if succeeds { is_unclaimed(result) and not result.components.is_empty() }
  claim if succeeds { result.split_from is none }
  claim if succeeds { only_joins(old state, state, id, result, tx.role) }
  claim if succeeds { only_records_joins(old state, state, tx.user_id, tx.now) }
  claim if succeeds { moves_into(old state, state, result) }
  claim if succeeds and result.metal_mg() == 0 {
    old state.packets.row(sent.components[0])?.fineness == result.fineness
  }

  // The piece has its own route on today's terms, and then all that its components had left, unless
  // the owner has asked to drop that.
  claim if succeeds {
    is_dropped = sent.drop_work and tx.role >= access.owner_role
    has_route(old state, result, sent.route, if is_dropped { [] } else { sent.components })
  }

  if sent.route.size > packet.max_operations { fail refuse(:too_much_work) }

  drop_work = sent.drop_work and access.may_drop_work(tx)
  fineness = error.found(state.packets.get(sent.components[0])).fineness
  var piece = Packet.piece(sent.description, fineness, route_of(state, sent.route))
  for done, component_id in sent.components {
    invariant is_unclaimed(piece) and piece.components.size == done
    invariant piece.metal_mg() > 0 or piece.fineness == fineness
    invariant piece.split_from is none
    invariant only_joins(old state, state, id, piece, tx.role)
    invariant only_records_joins(old state, state, tx.user_id, tx.now)
    invariant moves_into(old state, state, piece)
    invariant has_route(
      old state,
      piece,
      sent.route,
      if drop_work { [] } else { sent.components[..done] },
    )

    var component = access.packet_to_rework(state, tx, component_id)
    piece.absorb(id, edit component, component_id, drop_work)
    state.record(edit tx, component_id, component, :join)
  }

  piece
}

spec fn is_unclaimed(piece: Packet) -> Bool {
  piece.stage is :open or (piece.stage is :finished and piece.to_do.is_empty())
}

spec fn has_route(before: State, piece: Packet, own: [Name], components: [Text]) -> Bool {
  piece.to_do.size >= own.size
    and (every i in 0..own.size { before.operations.row(own[i]) == piece.to_do[i] })
    and piece.to_do[own.size..] == work_left(before, components)
}

spec fn work_left(state: State, ids: [Text]) -> [Operation] {
  last = ids.last() else return []
  work_left(state, ids[..ids.size - 1]) + (state.packets.row(last)?.to_do else [])
}

// The only packets that changed were in the safe, and are now recorded as joined.
spec fn only_joins(before: State, after: State, piece_id: Str, piece: Packet, role: Int) -> Bool {
  every id: Text {
    if after.packets.row(id) != before.packets.row(id) {
      before.packets.row(id) is some(was)
        and after.packets.row(id) is some(now)
        and (was.stage is :finished or (was.stage is :withdrawn and role >= access.owner_role))
        and now.stage is :joined(into)
        and into == piece_id
        and (was.metal_mg() == 0 or (piece.metal_mg() > 0 and was.fineness == piece.fineness))
        and now.fineness == was.fineness
        and now.account == was.account
        and now.stones == was.stones
        and now.to_do == was.to_do
        and now.split_from == was.split_from
    }
  }
}

// The only events that changed are a new one for each of those packets, in no artisan's account.
spec fn only_records_joins(before: State, after: State, user_id: Str, now: Moment) -> Bool {
  (every key: (Text, Text) {
    if after.history.row(key) != before.history.row(key) {
      before.history.row(key) is none
        and after.history.row(key) is some(event)
        and event.action is :join
        and event.stage is :joined
        and event.by == user_id
        and event.at == now
        and event.artisan is none
        and event.entry is none
        and after.packets.row(key.0) != before.packets.row(key.0)
    }
  })
    and (every id: Text {
      added = if after.packets.row(id) != before.packets.row(id) { 1 } else { 0 }
      after.history.count_in(:under(id)) == before.history.count_in(:under(id)) + added
    })
}

// The piece has gained just the metal and the stones that the stored packets have lost.
spec fn moves_into(before: State, after: State, piece: Packet) -> Bool {
  piece.account.issued_mg == piece.metal_mg()
    and after.packets.sum_change(before.packets, it => it.joined_mg()) == -piece.metal_mg()
    and after.packets.sum_change(before.packets, it => rules.own_stones(it))
      == -rules.own_stones(piece)
    and after.packets.sum_change(before.packets, it => rules.own_stones_cents(it))
      == -rules.own_stones_cents(piece)
}

data Wanted is http.Query { stage: StageName? = none, cursor: Text = "", limit: PageSize = 50 }

fn list(caller: Staff<Text>, request: Request, wanted: Wanted) -> Listing<PacketView> {
  Wanted { stage, cursor, limit } = wanted
  database.read(request, state => {
    viewer = access.staff_reader(caller)
    paging.listing(match stage {
      some(label) => state.packets.all_with_key(it => it.stage, label.name).page<PacketView>(
        cursor,
        limit,
        (id, row) => packet_view(state, viewer, id, row),
      )
      none => state.packets.all().page<PacketView>(
        cursor,
        limit,
        (id, row) => packet_view(state, viewer, id, row),
      )
    })
  })
}

fn board(caller: SignedIn<Text>, request: Request, wanted: Paging) -> Listing<PacketView> {
  database.read(request, state => board_for(state, access.reader(caller), wanted))
}

pub fn board_for(state: State, viewer: Viewer, wanted: Paging) -> Listing<PacketView> {
  claim if succeeds {
    every view in result.items { views.is_fit_for(view, viewer) }
  }

  access.check_insider(state, viewer)
  rows = state.packets.all_with_key(it => it.stage, StageName.open.name)
  paging.listing(rows.page<PacketView>(wanted.cursor, wanted.limit, (id, row) => {
    views.listed_view(state, viewer, id, row)
  }))
}

fn show(caller: SignedIn<Text>, request: Request, id: Str) -> PacketView {
  database.read(request, state => view_for(state, access.reader(caller), id))
}

pub fn view_for(state: State, viewer: Viewer, id: Str) -> PacketView {
  claim if succeeds { views.is_fit_for(result, viewer) }

  packet_view(state, viewer, id, access.packet_for(state, viewer, id))
}

fn show_history(
  caller: SignedIn<Text>,
  request: Request,
  id: Str,
  wanted: Paging,
) -> Listing<EventView> {
  database.read(request, state => history_for(state, access.reader(caller), id, wanted))
}

pub fn history_for(state: State, viewer: Viewer, id: Str, wanted: Paging) -> Listing<EventView> {
  // Another artisan's events are neither shown, nor make a difference to whether it's refused.
  claim if not viewer.is_staff { succeeds == access.has_own_event(state, viewer, id) }
  claim if succeeds {
    every view in result.items { views.tells_only_their_own(view, viewer) }
  }

  access.check_history(state, viewer, id)
  rows = state.history.all().under(id)
  paging.listing(rows.page<EventView>(wanted.cursor, wanted.limit, (_, event) => {
    views.event_view(viewer, event)
  }))
}
