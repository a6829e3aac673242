// The routes that take a packet out to an artisan and back.
import error
import json
import server/http { Request, Response, SignedIn, Staff }
import server/rate
import server/saved_state { Tx }
import server/verbs { Verbs }
import ./access { Owner }
import ./history { Action, Remark }
import ./ledger { Entry }
import ./packet { Course, Note, Packet, Ruling }
import ./refusal { refuse }
import ./state { database, State }
import ./stones { Counts }
import ./terms { Milligrams }
import ./views
import ./weighing { Weighing }

pub fn add_routes(edit router: http.Router<Text>) {
  router.write("POST /packets/:id/claim", claim_packet)
  router.write("POST /packets/:id/release", release)
  router.write("POST /packets/:id/issue", issue)
  router.write("POST /packets/:id/receive", receive)
  router.write("POST /packets/:id/return", hand_back)
  router.write("POST /packets/:id/check-in", check_in)
  router.write("POST /packets/:id/hold", hold)
  router.write("POST /packets/:id/rule", rule)
  router.write("POST /packets/:id/resume", resume)
}

// Claiming and releasing are all that an artisan can repeat without the workshop.
const claim_rate = rate.Rate { name: "claims", n: 2_000, per: 1h }

// The check shares the claim's change, so two claims at once can't both take the last of the cover.
fn claim_packet(caller: SignedIn<Text>, request: Request, id: Str) -> Response {
  rate.enforce(claim_rate, caller.id)
  database.write(request, caller, (state, tx) => {
    response = save(edit state, edit tx, id, claimed(state, tx, id), :claim_packet)
    check_insured(state, tx.user_id)
    response
  })
}

// Returns the packet as it will be once this change's artisan has claimed it.
pub fn claimed(state: State, tx: Tx, id: Str) -> Packet {
  artisan = access.artisan_for(state, tx)
  var packet = error.found(state.packets.get(id))
  packet.claim_for(tx.user_id, artisan.crafts)
  packet
}

fn release(caller: SignedIn<Text>, request: Request, id: Str) -> Response {
  database.write(request, caller, (state, tx) => {
    var packet = access.packet_for(state, access.writer(tx), id)
    packet.release()
    save(edit state, edit tx, id, packet, :release)
  })
}

// The clerk names the artisan at the counter, in case the claim has changed hands meanwhile.
data Issue is json.Json { artisan: Text, gross_mg: Milligrams, stones: Counts = [] }

// Gold may have risen since the claim, or the artisan's terms changed, so what allowed the claim is
// checked again.
fn issue(caller: Staff<Text>, request: Request, id: Str, sent: Issue) -> Response {
  found = Weighing { gross_mg: sent.gross_mg, stones: sent.stones }
  database.write(request, caller, (state, tx) => {
    var packet = error.found(state.packets.get(id))
    entry = packet.issue(sent.artisan, found, state.tolerance_mg())
    response = save(edit state, edit tx, id, packet, :issue(found), entry)
    if packet.stage is :issued(artisan) {
      check_not_shut(tx, artisan)
      check_craft(state, artisan, packet)
      check_insured(state, artisan)
    }

    response
  })
}

data Receipt is json.Json { gross_mg: Milligrams, stones: Counts = [] }

fn receive(caller: SignedIn<Text>, request: Request, id: Str, sent: Receipt) -> Response {
  found = Weighing { gross_mg: sent.gross_mg, stones: sent.stones }
  database.write(request, caller, (state, tx) => {
    var packet = access.own_packet(state, tx, id)
    packet.receive(found, state.tolerance_mg())
    save(edit state, edit tx, id, packet, :receive(found))
  })
}

data Return is json.Json {
  gross_mg: Milligrams,
  stones: Counts = [],
  scrap_mg: Milligrams = 0,
  solder_mg: Milligrams = 0,
}

fn hand_back(caller: SignedIn<Text>, request: Request, id: Str, sent: Return) -> Response {
  Return { gross_mg, stones, scrap_mg, solder_mg } = sent
  found = Weighing { gross_mg, stones, scrap_mg, solder_mg }
  database.write(request, caller, (state, tx) => {
    var packet = access.own_packet(state, tx, id)
    packet.hand_back(found)
    save(edit state, edit tx, id, packet, :hand_back(found))
  })
}

data CheckIn is json.Json { gross_mg: Milligrams, stones: Counts = [], scrap_mg: Milligrams = 0 }

fn check_in(caller: Staff<Text>, request: Request, id: Str, sent: CheckIn) -> Response {
  found = Weighing { gross_mg: sent.gross_mg, stones: sent.stones, scrap_mg: sent.scrap_mg }
  database.write(request, caller, (state, tx) => {
    var packet = error.found(state.packets.get(id))
    entry = packet.check_in(found, state.tolerance_mg())
    save(edit state, edit tx, id, packet, :check_in(found), entry)
  })
}

fn hold(caller: Staff<Text>, request: Request, id: Str, sent: Remark) -> Response {
  database.write(request, caller, (state, tx) => {
    var packet = error.found(state.packets.get(id))
    packet.hold()
    save(edit state, edit tx, id, packet, :hold(sent))
  })
}

// No figure has a default, since scrap that was forgotten would be booked as a loss.
data Decision is json.Json {
  gross_mg: Milligrams,
  stones: Counts,
  scrap_mg: Milligrams,
  solder_mg: Milligrams,
  course: Course,
  charge_artisan: Bool,
  note: Note,
}

fn rule(owner: Owner, request: Request, id: Str, sent: Decision) -> Response {
  Decision { gross_mg, stones, scrap_mg, solder_mg, course, charge_artisan, note } = sent
  found = Weighing { gross_mg, stones, scrap_mg, solder_mg }
  ruling = Ruling { found, course, charge_artisan, note }
  database.write(request, owner.caller, (state, tx) => {
    access.check_owner(tx)
    var packet = error.found(state.packets.get(id))
    entry = packet.rule(ruling)
    save(edit state, edit tx, id, packet, :rule(ruling), entry)
  })
}

// The artisan already has the packet, so their cover and crafts aren't checked again.
fn resume(owner: Owner, request: Request, id: Str, sent: Remark) -> Response {
  database.write(request, owner.caller, (state, tx) => {
    access.check_owner(tx)
    var packet = error.found(state.packets.get(id))
    packet.resume(state.progress(id))
    save(edit state, edit tx, id, packet, :resume(sent))
  })
}

// A shut artisan couldn't record the receipt, and the claim may be a thief's.
fn check_not_shut(tx: Tx, artisan: Str) {
  member = tx.members.get(artisan) else panic("an account is never removed")
  if member.disabled { fail refuse(:artisan_shut) }
}

fn check_craft(state: State, artisan: Str, packet: Packet) {
  crafts = state.artisans.get(artisan)?.crafts else panic("an artisan is never removed")
  if not packet.suits(crafts) { fail refuse(:wrong_craft) }
}

// Call this once the packet is saved. If it fails, the whole change is undone.
fn check_insured(state: State, artisan: Str) {
  if state.rates is none { fail refuse(:no_rates) }
  if not state.is_insured(artisan) { fail refuse(:over_insured_value) }
}

fn save(
  edit state: State,
  edit tx: Tx,
  id: Str,
  packet: Packet,
  action: Action,
  entry: Entry? = none,
) -> Response {
  state.record(edit tx, id, packet, action, entry)
  http.json_of(200, views.packet_view(state, access.writer(tx), id, packet))
}
