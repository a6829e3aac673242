// The route by which the owner takes back some or all of a charge.
import error
import server/http { Request, Response }
import server/verbs { Verbs }
import ./access { Owner }
import ./history { Refund }
import ./ledger { Entry, Refunded }
import ./metal { Fineness }
import ./refusal { refuse }
import ./state { charged_in, database, State }
import ./views

pub fn add_routes(edit router: http.Router<Text>) {
  router.write("POST /packets/:id/refund", refund)
}

// The check shares the refund's change, so two refunds at once can't both take back one charge.
fn refund(owner: Owner, request: Request, id: Str, sent: Refund) -> Response {
  database.write(request, owner.caller, (state, tx) => {
    access.check_owner(tx)
    packet = error.found(state.packets.get(id))
    entry = entry_for(state, id, packet.fineness, sent)
    state.record_refund(edit tx, id, packet, sent, entry)
    http.json_of(200, views.packet_view(state, access.writer(tx), id, packet))
  })
}

fn entry_for(state: State, id: Str, fineness: Fineness, sent: Refund) -> Entry {
  claim succeeds
    == (sent.metal_mg <= charged_in(state.history, id, sent.artisan, :metal)
      and sent.stones_cents <= charged_in(state.history, id, sent.artisan, :stones))

  Refund { artisan, metal_mg, stones_cents, .. } = sent
  charges = state.charges(id, artisan)
  if metal_mg > charges.metal_mg or stones_cents > charges.stones_cents {
    fail refuse(:more_than_charged)
  }

  Entry { operation: none, fineness, movement: :refunded(Refunded { metal_mg, stones_cents }) }
}
