// The routes that take a packet out to an artisan and back.
import error
import server/http { Request, Response, SignedIn }
import server/rate
import server/saved_state { Tx }
import server/verbs { Verbs }
import ./access
import ./history { Action }
import ./packet { Packet }
import ./refusal { refuse }
import ./state { database, State }
import ./views

pub fn add_routes(edit router: http.Router<Text>) {
  router.write("POST /packets/:id/claim", claim_packet)
  router.write("POST /packets/:id/release", release)
}

// Claiming and releasing are all that an artisan can repeat without the workshop.
const claim_rate = rate.Rate { name: "claims", n: 2_000, per: 1h }

// The check shares the claim's change, so two claims at once can't both take the last of the cover.
fn claim_packet(caller: SignedIn<Text>, request: Request, id: Str) -> Response {
  rate.enforce(claim_rate, caller.id)
  database.write(request, caller, (state, tx) => {
    artisan = access.artisan_for(state, tx)
    var packet = error.found(state.packets.get(id))
    packet.claim_for(tx.user_id, artisan.crafts)
    response = save(edit state, edit tx, id, packet, :claim_packet)
    check_insured(state, tx.user_id)
    response
  })
}

fn release(caller: SignedIn<Text>, request: Request, id: Str) -> Response {
  database.write(request, caller, (state, tx) => {
    var packet = access.packet_for(state, access.writer(tx), id)
    packet.release()
    save(edit state, edit tx, id, packet, :release)
  })
}

// Call this once the packet is saved. If it fails, the whole change is undone.
fn check_insured(state: State, artisan: Str) {
  if state.rates is none { fail refuse(:no_rates) }
  if not state.is_insured(artisan) { fail refuse(:over_insured_value) }
}

fn save(edit state: State, edit tx: Tx, id: Str, packet: Packet, action: Action) -> Response {
  state.record(edit tx, id, packet, action)
  http.json_of(200, views.packet_view(state, access.writer(tx), id, packet))
}
