// The route that splits a packet into parts.
import json { Json }
import server/http { Request, Response, Staff }
import server/saved_state { Tx }
import server/verbs { Verbs }
import ./access
import ./packet { Description, Packet, Part, Parts }
import ./packets
import ./refusal { refuse }
import ./state { database, State }
import ./stones { Counts }
import ./terms { Milligrams, Name }
import ./views
import ./weighing { Split, Weighing }

// The most parts, with the longest descriptions and routes, take 1.3 MB, or up to six times that
// with JSON's escapes.
const max_body = 8_000_000

pub fn add_routes(edit router: http.Router<Text>) {
  router.with(http.Options { max_body }, group => group.write("POST /packets/:id/split", split))
}

type PartWeight = Milligrams where it >= 1

// A route that's too long is refused as `split_too_large`, so its type has no limit.
data NewPart is Json {
  description: Description,
  gross_mg: PartWeight,
  stones: Counts = [],
  route: List<Name> = [],
}

type NewParts = List<NewPart> where 2 <= it.size <= weighing.max_parts

data NewSplit is Json { parts: NewParts, scrap_mg: Milligrams = 0 }

fn split(caller: Staff<Text>, request: Request, id: Str, sent: NewSplit) -> Response {
  database.write(request, caller, (state, tx) => {
    var whole = access.packet_to_use_up(state, tx, id)
    parts: Parts = sent.parts.map(part => part_from(state, tx.new_id(), part))
    made = whole.split(id, parts, sent.scrap_mg, state.tolerance_mg())
    record_parts(edit state, edit tx, parts, made)
    state.record(edit tx, id, whole, :split(packet.weighings_of(parts, sent.scrap_mg)))
    http.json_of(200, views.packet_view(state, access.writer(tx), id, whole))
  })
}

fn part_from(state: State, take id: Text, sent: NewPart) -> Part {
  if sent.route.size > packet.max_operations { fail refuse(:split_too_large) }
  found = Weighing { gross_mg: sent.gross_mg, stones: sent.stones }
  Part { id, description: sent.description, found, route: packets.route_of(state, sent.route) }
}

fn record_parts(edit state: State, edit tx: Tx, parts: Parts, made: [Packet]) {
  for i, part in made {
    own = Weighing { ..parts[i].found, stones: part.stones.map(lot => lot.count) }
    state.record_new(edit tx, parts[i].id, part, :split(Split { parts: [own], scrap_mg: 0 }))
  }
}
