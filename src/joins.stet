// The route that joins components into a piece.
part proofs/joins

import error
import json { Json }
import server/http { Created, Reply, Request, Response, Staff }
import server/saved_state { Tx }
import server/verbs { Verbs }
import ./access
import ./packet { Description, Packet }
import ./route { check_length }
import ./rules
import ./state { database, State }
import ./terms { Name, Operation }
import ./views { packet_view }

pub fn add_routes(edit router: http.Router<Text>) { router.write("POST /pieces", join) }

type ComponentIds = List<Text> where 2 <= it.size <= 100

// A route that's too long is refused as `piece_too_large`, so its type has no limit.
data NewPiece is Json {
  description: Description,
  components: ComponentIds,
  route: List<Name>,
  drop_work: Bool = false,
}

fn join(caller: Staff<Text>, request: Request, sent: NewPiece) -> Response {
  database.write(request, caller, (state, tx) => {
    id = tx.new_id()
    piece = gather(edit state, edit tx, id, sent)
    state.record_new(edit tx, id, piece, :join)
    Created(packet_view(state, access.writer(tx), id, piece)).respond()
  })
}

// Moves the components into a new piece, and returns it. Each is saved before the next is read, so
// one that's listed twice is refused as already joined.
fn gather(edit state: State, edit tx: Tx, id: Str, sent: NewPiece) -> Packet {
  claim if succeeds { is_unclaimed(result) and not result.components.is_empty() }
  claim if succeeds { result.split_from is none }
  claim if succeeds { only_joins(old state, state, id, result, tx.role) }
  claim if succeeds { only_records_joins(old state, state, tx.user_id, tx.now) }
  claim if succeeds { moves_into(old state, state, result) }
  claim if succeeds and result.metal_mg() == 0 {
    old state.packets.row(sent.components[0])?.fineness == result.fineness
  }

  // The piece has its own route on today's terms, and then all that its components had left, unless
  // the owner has asked to drop that.
  claim if succeeds {
    is_dropped = sent.drop_work and tx.role >= access.owner_role
    has_route(old state, result, sent.route, if is_dropped { [] } else { sent.components })
  }

  check_length(sent.route.size, :piece_route_too_long)
  drop_work = sent.drop_work and access.may_drop_work(tx)
  fineness = error.found(state.packets.get(sent.components[0])).fineness
  var piece = Packet.piece(sent.description, fineness, state.route_of(sent.route))
  for done, component_id in sent.components {
    invariant is_unclaimed(piece) and piece.components.size == done
    invariant piece.metal_mg() > 0 or piece.fineness == fineness
    invariant piece.split_from is none
    invariant only_joins(old state, state, id, piece, tx.role)
    invariant only_records_joins(old state, state, tx.user_id, tx.now)
    invariant moves_into(old state, state, piece)
    invariant has_route(
      old state,
      piece,
      sent.route,
      if drop_work { [] } else { sent.components[..done] },
    )

    var component = access.packet_to_rework(state, tx, component_id)
    piece.absorb(id, edit component, component_id, drop_work)
    state.record(edit tx, component_id, component, :join)
  }

  piece
}

spec fn has_route(before: State, piece: Packet, own: [Name], components: [Text]) -> Bool {
  piece.to_do.size >= own.size
    and (every i in 0..own.size { before.operations.row(own[i]) == piece.to_do[i] })
    and piece.to_do[own.size..] == work_left(before, components)
}

spec fn work_left(state: State, ids: [Text]) -> [Operation] {
  last = ids.last() else return []
  work_left(state, ids[..ids.size - 1]) + (state.packets.row(last)?.to_do else [])
}
