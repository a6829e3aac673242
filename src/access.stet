// Who may see and do what. A handler's first parameter says which role it needs, and every other
// test of the caller is here.
import error
import server/http { SignedIn }
import server/members
import server/saved_state { Tx }
import server/verbs
import ./history { Event }
import ./packet { Packet }
import ./refusal { refuse }
import ./state { State }
import ./terms { Artisan }

// Everyone else has role 0: the artisans, and those who have joined and aren't enrolled.
pub const clerk_role = 1
pub const owner_role = 2

pub type Owner = verbs.HasRole<Text, owner_role>

// Who is asking.
pub check Viewer { pub readonly id: Text, pub readonly is_staff: Bool }

pub fn reader(caller: SignedIn<Text>) -> Viewer {
  claim result.id == caller.id and result.is_staff == (caller.role > 0)

  Viewer { id: caller.id, is_staff: caller.role >= clerk_role }
}

pub fn staff_reader(caller: http.Staff<Text>) -> Viewer { Viewer { id: caller.id, is_staff: true } }

// Inside a change, go by `tx` and not the handler's caller, so that a proof of the rules knows it.
pub fn writer(tx: Tx) -> Viewer {
  claim result.id == tx.user_id and result.is_staff == (tx.role > 0)

  Viewer { id: tx.user_id, is_staff: tx.role >= clerk_role }
}

// Refuses someone who has an account, but is neither staff nor an artisan.
pub fn check_insider(state: State, viewer: Viewer) {
  if not viewer.is_staff and not state.artisans.has(viewer.id) { fail error.forbidden() }
}

pub fn check_owner(tx: Tx) {
  if tx.role < owner_role { fail error.forbidden() }
}

// An owner may shut or reopen any account but their own and a later owner's. So the newest, which
// only a restart can make, is never shut.
pub fn permission_to_shut(
  caller: http.Staff<Text>,
  state: State,
  tx: Tx,
  id: Str,
) -> members.Permission {
  check_owner(tx)
  if error.found(tx.members.get(id)).role < owner_role { return members.as_staff(caller) }

  if not state.is_earlier_owner(id, than: tx.user_id) { fail refuse(:own_account) }
  members.allowed_by_app()  // The library lets nobody shut someone of their own role.
}

pub fn on_both_sides() -> error.Error {
  error.conflict("Nobody may be on both sides of a handover.", code: "both_sides")
}

// Returns the terms of the artisan who is making this change, and refuses anyone else.
pub fn artisan_for(state: State, tx: Tx) -> Artisan {
  state.artisans.get(tx.user_id) else fail error.forbidden()
}

// To an artisan, another artisan doesn't exist.
pub fn artisan(state: State, viewer: Viewer, id: Str) -> Artisan {
  claim if not viewer.is_staff and viewer.id != id { fails }

  if not viewer.is_staff and viewer.id != id { fail error.not_found() }
  error.found(state.artisans.get(id))
}

// A packet is on the board of each artisan whose craft it needs next.
fn is_on_board(state: State, viewer: Viewer, packet: Packet) -> Bool {
  packet.stage is :open and state.artisans.get(viewer.id) is some(me) and packet.suits(me.crafts)
}

// Staff see every packet. An artisan sees those that they hold, and those that they could claim.
pub fn may_see_packet(state: State, viewer: Viewer, packet: Packet) -> Bool {
  viewer.is_staff or packet.stage.artisan() == viewer.id or is_on_board(state, viewer, packet)
}

pub fn packet_for(state: State, viewer: Viewer, id: Str) -> Packet {
  claim if succeeds and not viewer.is_staff {
    result.stage is :open or result.stage.artisan() == viewer.id
  }

  packet = error.found(state.packets.get(id))
  if not may_see_packet(state, viewer, packet) { fail error.not_found() }
  packet
}

// Only the packet's own artisan may record their side of a handover. Not even the owner may.
pub fn own_packet(state: State, tx: Tx, id: Str) -> Packet {
  packet = packet_for(state, writer(tx), id)
  if packet.stage.artisan() != tx.user_id { fail error.forbidden() }
  packet
}

// A withdrawn packet is as the owner's ruling left it, so only the owner may join it, split it or
// add work to it.
pub fn packet_to_rework(state: State, tx: Tx, id: Str) -> Packet {
  packet = error.found(state.packets.get(id))
  if packet.stage is :withdrawn { check_owner(tx) }
  packet
}

// Anyone else joins only finished packets, which have no work left, so they needn't be refused.
pub fn may_drop_work(tx: Tx) -> Bool { tx.role >= owner_role }

// An artisan can always read back the part of a packet's history that was their own job.
pub fn may_see_event(viewer: Viewer, event: Event) -> Bool {
  viewer.is_staff or event.artisan == viewer.id
}

// A refund may come during another artisan's job, so the packet's stage then is only for staff.
pub fn may_see_stage(viewer: Viewer, event: Event) -> Bool {
  viewer.is_staff or event.action is not :refund(_)
}

// Fails with 404 unless the viewer may see some of this packet's history.
pub fn check_history(state: State, viewer: Viewer, id: Str) {
  claim if not viewer.is_staff { succeeds == has_own_event(state, viewer, id) }

  for row in state.history.all().under(id) {
    if may_see_event(viewer, row.value()) { return }
  }

  fail error.not_found()
}

pub spec fn has_own_event(state: State, viewer: Viewer, id: Str) -> Bool {
  any key: (Text, Text) { key.0 == id and state.history.row(key)?.artisan == viewer.id }
}
