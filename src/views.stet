// What clients are shown of a packet and its history.
import json { Json }
import ./access { Viewer }
import ./history { Action, Event }
import ./insurance { Holding }
import ./ledger { Entry }
import ./metal { Balance }
import ./packet { Hold, Packet, StageName }
import ./state { State }
import ./stones { Lot }
import ./terms { Operation }
import ./weighing { Concern }

pub data PacketView is Json {
  id: Text,
  description: Text,
  stage: StageName,
  artisan: Text?,
  hold: Hold?,
  fineness: Int,
  gross_mg: Int,
  metal_mg: Int,
  stones: List<Lot>,
  value_cents: Int?,
  to_do: List<Operation>,
  components: List<Text>,
  joined_into: Text?,
  parts: List<Text>,
  split_from: Text?,
  account: Balance?,  // only for staff, since it has other artisans' losses
}

pub fn packet_view(state: State, viewer: Viewer, id: Str, packet: Packet) -> PacketView {
  PacketView {
    id,
    description: packet.description,
    stage: packet.stage.label(),
    artisan: packet.stage.artisan(),
    hold: packet.stage.hold(),
    fineness: packet.fineness,
    gross_mg: packet.gross_mg(),
    metal_mg: packet.metal_mg(),
    stones: packet.stones,
    value_cents: value_today(state, packet.holding()),
    to_do: packet.to_do,
    components: packet.components,
    joined_into: if packet.stage is :joined(piece) { piece } else { none },
    parts: if packet.stage is :split(parts) { parts } else { [] },
    split_from: packet.split_from,
    account: if viewer.is_staff { packet.account } else { none },
  }
}

// For a list that an artisan can ask for. Returns none if the viewer may not see the packet.
pub fn listed_view(state: State, viewer: Viewer, id: Str, packet: Packet) -> PacketView? {
  claim if result is some(view) { is_fit_for(view, viewer) }

  if not access.may_see_packet(state, viewer, packet) { return none }
  packet_view(state, viewer, id, packet)
}

// An artisan is shown only a packet that's theirs or that nobody has, and never its account.
pub spec fn is_fit_for(view: PacketView, viewer: Viewer) -> Bool {
  is_free = view.stage is :open and view.artisan is none and view.hold is none
  viewer.is_staff or (view.account is none and (is_free or view.artisan == viewer.id))
}

// Returns none until the owner has set the price of gold.
pub fn value_today(state: State, holding: Holding) -> Int? {
  Int(holding.value_cents((try state.rates).gold_cents_per_gram))
}

pub data EventView is Json {
  at: Moment,
  by: Text,
  action: Action,
  artisan: Text?,
  stage: StageName?,
  concerns: List<Concern>,
  entry: Entry?,
}

// Returns none if the viewer may not see the event.
pub fn event_view(viewer: Viewer, event: Event) -> EventView? {
  claim if result is some(view) { tells_only_their_own(view, viewer) }

  if not access.may_see_event(viewer, event) { return none }
  Event { at, by, action, artisan, stage, concerns, entry } = event
  view = EventView { at, by, action, artisan, stage, concerns, entry }
  if access.may_see_stage(viewer, event) {
    view
  } else {
    EventView { ..view, stage: none, concerns: [] }
  }
}

// An artisan is shown only their own events, and nothing of where a refund found the packet.
pub spec fn tells_only_their_own(view: EventView, viewer: Viewer) -> Bool {
  is_silent = view.stage is none and view.concerns.is_empty()
  viewer.is_staff or (view.artisan == viewer.id and (view.action is not :refund(_) or is_silent))
}
