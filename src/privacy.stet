// Proves that what an artisan is sent, or refused with, doesn't depend on another's records.
// Nothing calls this code. Each proof makes a reply, changes something hidden, and makes the reply
// again.
import error
import server/saved_state { Tx }
import ./access
import ./artisans { ArtisanView }
import ./handovers
import ./history { Event }
import ./packet { Packet }
import ./packets
import ./paging { Listing, Paging }
import ./state { State }
import ./statements { Scope, Statement }
import ./terms { Artisan }
import ./views { EventView, PacketView }

// What someone who isn't staff can ask for. Add a case for each new route that they may use.
pub type Ask =
  | packet(Text)
  | board(Paging)
  | history(Text, Paging)
  | artisan(Text)
  | held_packets(Text, Paging)
  | statement(Scope, Paging)
  | claim_packet(Text)
  | release(Text)
  | weigh(Text)  // a receipt or a return

type Outcome =
  | packet(PacketView)
  | packets(Listing<PacketView>)
  | events(Listing<EventView>)
  | artisan(ArtisanView)
  | statement(Statement)
  | works_on(Packet)  // A write is followed only as far as getting the packet that it changes.
  | refused(error.Error)

fn reply_to(state: State, tx: Tx, ask: Ask) -> Outcome {
  viewer = access.writer(tx)
  match ask {
    :packet(id) => :packet(packets.view_for(state, viewer, id))
    :board(wanted) => :packets(packets.board_for(state, viewer, wanted))
    :history(id, wanted) => :events(packets.history_for(state, viewer, id, wanted))
    :artisan(id) => :artisan(artisans.view_for(state, viewer, id))
    :held_packets(id, wanted) => :packets(artisans.packets_for(state, viewer, id, wanted))
    :statement(scope, wanted) =>
      :statement(statements.statement_for(state, viewer, scope, wanted.cursor, wanted.limit))
    :claim_packet(id) => :works_on(handovers.claimed(state, tx, id))
    :release(id) => :works_on(access.packet_for(state, viewer, id))
    :weigh(id) => :works_on(access.own_packet(state, tx, id))
  }
}

fn outcome_of(state: State, tx: Tx, ask: Ask) -> Outcome {
  reply_to(state, tx, ask) catch refusal { :refused(refusal) }
}

// This doesn't ask access.stet, or a slip there would change the claim along with the code.
fn is_hidden(state: State, user_id: Str, packet: Packet) -> Bool {
  if packet.stage is not :open { return packet.stage.artisan() != user_id }
  crafts = state.artisans.get(user_id)?.crafts else return true
  operation = packet.to_do.first() else return true
  not crafts.has(operation.craft)
}

// A proof can't compare two walks of a table that has changed, or whose closure reads a state that
// has. So each of these leaves out some lists, whose own claims say what their items can be.

// Nothing about a packet that's neither theirs nor on their board makes a difference, such as who
// has it, how it was weighed or whether it's held.
pub fn hidden_packet_changes_no_reply(
  edit state: State,
  tx: Tx,
  ask: Ask,
  id: Str,
  other: Packet,
) -> ProofOnly<Bool> fails nothing {
  claim result

  // An artisan's page has the value that they hold, which is a total from an index.
  if tx.role > 0 or ask is :board(_) | :held_packets(_, _) | :artisan(_) { return proof_only(true) }
  packet = state.packets.get(id) else return proof_only(true)
  if not is_hidden(state, tx.user_id, packet) or not is_hidden(state, tx.user_id, other) {
    return proof_only(true)
  }

  before = outcome_of(state, tx, ask)
  state.packets.put(id, other)
  after = outcome_of(state, tx, ask)
  proof_only(identical(before, after))
}

// Nor do another artisan's name, crafts or insured value, or whether they're enrolled at all.
pub fn hidden_terms_change_no_reply(
  edit state: State,
  tx: Tx,
  ask: Ask,
  id: Str,
  other: Artisan,
) -> ProofOnly<Bool> fails nothing {
  claim result

  if tx.role > 0 or ask is :board(_) | :held_packets(_, _) { return proof_only(true) }
  if id == tx.user_id { return proof_only(true) }

  before = outcome_of(state, tx, ask)
  state.artisans.put(id, other)
  after = outcome_of(state, tx, ask)
  proof_only(identical(before, after))
}

// Nor does any event. Only a history or a statement reads those, and their claims keep to the
// artisan's own.
pub fn event_changes_no_other_reply(
  edit state: State,
  tx: Tx,
  ask: Ask,
  key: (Text, Text),
  other: Event,
) -> ProofOnly<Bool> fails nothing {
  claim result

  if ask is :board(_) | :held_packets(_, _) | :history(_, _) | :statement(_, _) {
    return proof_only(true)
  }

  before = outcome_of(state, tx, ask)
  state.history.put(key, other)
  after = outcome_of(state, tx, ask)
  proof_only(identical(before, after))
}
