// The route that splits a packet into parts.
part proofs/splits

import json { Json }
import server/http { Request, Response, Staff }
import server/saved_state { Tx }
import server/verbs { Verbs }
import ./access
import ./packet { Description, Packet, Part, Parts }
import ./route { check_length }
import ./rules
import ./state { database, State }
import ./stones { Counts }
import ./terms { Milligrams, Name }
import ./views
import ./weighing { Split, Weighing }

// The most parts, with the longest descriptions and routes, take 1.3 MB, or up to six times that
// with JSON's escapes.
const max_body = 8_000_000

pub fn add_routes(edit router: http.Router<Text>) {
  router.with(http.Options { max_body }, group => group.write("POST /packets/:id/split", split))
}

type PartWeight = Milligrams where it >= 1

// A route that's too long is refused as `split_too_large`, so its type has no limit.
data NewPart is Json {
  description: Description,
  gross_mg: PartWeight,
  stones: Counts = [],
  route: List<Name> = [],
}

type NewParts = List<NewPart> where 2 <= it.size <= weighing.max_parts

data NewSplit is Json { parts: NewParts, scrap_mg: Milligrams = 0 }

fn split(caller: Staff<Text>, request: Request, id: Str, sent: NewSplit) -> Response {
  database.write(request, caller, (state, tx) => {
    was = access.packet_to_rework(state, tx, id)
    parts: Parts = sent.parts.map(part => part_from(state, tx.new_id(), part))
    whole = divide(edit state, edit tx, id, was, parts, sent.scrap_mg)
    http.json_of(200, views.packet_view(state, access.writer(tx), id, whole))
  })
}

// Saves the split of this stored packet, and returns the packet as that leaves it. The claims are
// what the proof of `State.rules` needs.
fn divide(
  edit state: State,
  edit tx: Tx,
  id: Str,
  was: Packet,
  parts: Parts,
  scrap_mg: Milligrams,
) -> Packet {
  proved require state.packets.row(id) == was
  claim if succeeds { only_splits(old state, state, id) }
  claim if succeeds { only_records_the_split(old state, state, tx.user_id, tx.now) }
  claim if succeeds { adds_an_event_for_each(old state, state) }
  claim if succeeds {
    state.packets.sum_change(old state.packets, it => it.joined_mg()) == 0
  }

  claim if succeeds {
    every key: (Text, Text) {
      if state.history.row(key) != old state.history.row(key) {
        state.history.row(key) is some(event)
          and rules.passes_all_to_parts(old state, state, key.0, event)
      }
    }
  }

  claim if succeeds {
    every key: (Text, Text) {
      if state.history.row(key) != old state.history.row(key) {
        state.history.row(key) is some(event)
          and state.packets.row(key.0) is some(now)
          and rules.is_as_recorded(event, old state.packets.row(key.0), now, state.rates)
      }
    }
  }

  claim if succeeds {
    every key: Text {
      if state.packets.row(key) != old state.packets.row(key) {
        state.packets.row(key) is some(now)
          and rules.keeps_origin(old state, state, key, old state.packets.row(key), now)
      }
    }
  }

  var whole = copy was
  made = whole.split(id, parts, scrap_mg, state.tolerance_mg())
  found = packet.weighings_of(parts, scrap_mg)
  prove whole.joined_mg() == was.joined_mg()
  prove every i in 0..made.size { rules.is_part_of(made[i], id, was, found.parts[i]) } by {
    is_allowed_part(made[i], was, id, parts[i])
  }

  prove if whole.stage is :split(_) { rules.adds_up(found, was, state.rates) }

  // Without this step, the proof takes a long search.
  prove if whole.stage is :held(hold) { rules.is_held_as_recorded(:split(found), was.stage, hold) }
  record_parts(edit state, edit tx, parts, made)
  prove state.packets.row(id) == was
  prove state.packets.sum_change(old state.packets, it => it.joined_mg()) == 0
  state.record(edit tx, id, whole, :split(found))
  prove every i in 0..made.size { state.packets.row(parts[i].id) == made[i] }
  prove if whole.stage is :split(ids) {
    ids.sum(part => rules.metal_of(state, part)) == made.sum(part => part.metal_mg())
  }

  whole
}

fn part_from(state: State, take id: Text, sent: NewPart) -> Part {
  check_length(sent.route.size, :split_too_large)
  found = Weighing { gross_mg: sent.gross_mg, stones: sent.stones }
  Part { id, description: sent.description, found, route: state.route_of(sent.route) }
}

fn record_parts(edit state: State, edit tx: Tx, parts: Parts, made: [Packet]) {
  proved require made.size <= parts.size
  proved require every i in 0..made.size { is_new_part(made[i], parts[i]) }
  claim only_adds(old state, state, parts, made)
  claim only_records_parts(old state, state, tx.user_id, tx.now)
  claim adds_an_event_for_each(old state, state)

  for done, part in made {
    invariant only_adds(old state, state, parts, made[..done])
    invariant only_records_parts(old state, state, tx.user_id, tx.now)
    invariant adds_an_event_for_each(old state, state)

    own = Weighing { ..parts[done].found, stones: part.stones.map(lot => lot.count) }
    state.record_new(edit tx, parts[done].id, part, :split(Split { parts: [own], scrap_mg: 0 }))
  }
}
