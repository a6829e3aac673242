// These tests break each rule in `State.rules` on purpose. The routes never do, so nothing else
// would notice if a rule were weakened or removed.
import error
import ./history { AddedWork, Refund, Remark }
import ./ledger
import ./metal
import ./packet { Hold, Part, Parts, Ruling, Stage, forged, weighings_of }
import ./route { AddedNames }
import ./stones
import ./terms { Milligrams }
import ./weighing { Split, Weighing }

// Every rule's name. A change that breaks several is reported under the first that is checked.
const terms_not_by_owner = "only the owner sets the terms"
const wrongly_invited = "only the owner invites, and for seven days at most"
const owners_out_of_order = "a new owner's account comes after the others, for good"
const over_cover = "nobody takes more than they're insured to hold"
const out_of_turn = "each side takes its own steps of a handover, in turn"
const moved_without_owner = "only the owner moves a packet that's held or withdrawn"
const out_of_place = "a job is resumed just where it had got to"
const unsound_return = "a suspicious return goes nowhere but to the owner"
const contents_changed = "only a ruling takes a stone, and only a weighing changes the metal"
const wrong_metal_in_piece = "a piece starts with just the metal of its components"
const unlike_components = "a piece has the stones and the fineness of its components"
const not_passed_on = "a packet's parts have its metal, its stones and its operations"
const wrong_origin = "a part comes from the split that lists it"
const off_route = "an operation is struck off when its job ends, one at a time"
const not_as_named = "added work is what its event names, on today's terms"
const unrecorded = "a packet is never removed, and its history has every change"
const record_changed = "what has been recorded never changes"
const unaccounted_for = "an artisan's account follows the gold that they're given"
const charge_not_by_owner = "only the owner charges an artisan"
const wrongly_entered = "an entry has its job's figures, and charges what was ruled"
const refund_not_by_owner = "only the owner refunds"
const over_charges = "a refund is no more than was charged"
const wrongly_refunded = "a refund is recorded as it was made, and leaves its packet alone"
const wrongly_signed = "an event says who acted, when, and on whose job"
const not_as_recorded = "a packet moves by the step and the weighing in its history"
const not_once = "a packet gains one event at a time, and each step changes it"

// Returns the name of the rule that this edit breaks, or "" if it's allowed.
fn broken_rule(
  before: State,
  role: Int,
  make_edit: fn(edit State) fails error.Error,
  user: Str = "ada",
) -> Text {
  var after = copy before, tx = saved_state.fake_tx(user, Moment.epoch(), role)
  make_edit(edit after)
  saved_state.run_rules(before, after, edit tx)
  if tx.broken_rule is some(broken) { "{broken.text()}" } else { "" }
}

test "only the owner sets the terms" {
  ada = Artisan { name: "Ada", crafts: [:setter], insured_cents: 1 }
  expect broken_rule(State {}, access.owner_role, state => state.artisans.put("ada", ada)) == ""
  expect broken_rule(State {}, access.clerk_role, state => state.artisans.put("ada", ada))
    == terms_not_by_owner

  rates = Rates { gold_cents_per_gram: 1, scale_tolerance_mg: 0 }
  expect broken_rule(State {}, access.clerk_role, state => { state.rates = rates })
    == terms_not_by_owner

  casting = Operation { name: "casting", craft: :caster, normal_loss_bp: 1, max_solder_mg: 0 }
  expect broken_rule(State {}, 0, state => state.operations.put("casting", casting))
    == terms_not_by_owner
}

test "only the owner invites, and for seven days at most" {
  (hash, in_a_week): (CodeHash, Moment) = ([0; 32], Moment.epoch() + 168h)
  var state = State {}
  for (role, expires_at, broken) in [
    (access.owner_role, in_a_week, ""),
    (access.owner_role, in_a_week + 1ms, wrongly_invited),
    (access.clerk_role, in_a_week, wrongly_invited),
  ] {
    expect broken_rule(state, role, after => after.invitations.put(hash, expires_at)) == broken
  }

  state.invitations.put(hash, Moment.epoch())
  expect broken_rule(state, access.owner_role, after => after.invitations.put(hash, in_a_week))
    == wrongly_invited
}

test "a new owner's account comes after the others, for good" {
  owner = access.owner_role
  var state = State {}
  for id in ["d", "c"] { state.add_owner(id) }
  expect broken_rule(state, owner, after => after.add_owner("a")) == ""
  expect broken_rule(state, owner, after => after.owners.put("a", 2)) == owners_out_of_order
  expect broken_rule(state, owner, after => after.owners.put("d", 3)) == owners_out_of_order
  expect broken_rule(state, owner, after => after.owners.remove("c")) == owners_out_of_order
}

test "owners' accounts that an older build made come before the numbered ones" {
  var state = State {}
  for id in ["d", "a"] { state.add_owner(id) }
  in_order = ["b", "c", "d", "a"]
  (i, j) = (each(0..4), each(0..4))
  expect state.is_earlier_owner(in_order[i], than: in_order[j]) == (i < j)
}

// Ada is insured for 1,000 euros, and packets "a" and "b" are each worth 750.
fn workshop() -> State {
  var state = State { rates: Rates { gold_cents_per_gram: 10_000, scale_tolerance_mg: 0 } }
  state.artisans.put("ada", Artisan { name: "Ada", crafts: [:caster], insured_cents: 100_000 })
  casting = Operation { name: "casting", craft: :caster, normal_loss_bp: 100, max_solder_mg: 0 }
  for id in ["a", "b"] {
    state.packets.put(id, Packet("Ring", 750, 10_000, [], [casting]))
  }

  state
}

fn packet_in(state: State, id: Str) -> Packet { state.packets.get(id) else panic("it was posted") }

// Saves a packet with an event of Ada's that fits the change, so that just the packet is at fault.
fn save(edit state: State, id: Str, packet: Packet, entry: Entry? = none) {
  save_with(edit state, id, packet, event_for(state.packets.get(id), packet, entry))
}

fn save_with(edit state: State, id: Str, packet: Packet, event: Event) {
  state.packets.put(id, packet)
  state.history.insert((id, "{state.history.size()}"), event)
}

fn event_for(was: Packet?, now: Packet, entry: Entry? = none) -> Event {
  Event {
    at: Moment.epoch(),
    by: "ada",
    action: if was is some(before) { action_for(before, now, entry) } else { :post },
    artisan: now.stage.artisan() else was?.stage.artisan(),
    stage: now.stage.label(),
    concerns: [],
    entry,
  }
}

fn action_for(was: Packet, now: Packet, entry: Entry?) -> Action {
  weighed = Weighing {
    gross_mg: now.gross_mg(),
    stones: now.stones.map(lot => lot.count),
    scrap_mg: now.account.scrap_mg - was.account.scrap_mg,
    solder_mg: now.account.added_mg - was.account.added_mg,
  }

  match (was.stage, now.stage) {
    (_, :held(_)) => :hold(Remark { note: "Seen." })
    (:held(_), :issued(_) | :at_bench(_)) => :resume(Remark { note: "Seen." })
    (:held(_), _) => :rule(Ruling {
      found: weighed,
      course: if now.to_do == was.to_do { :same_operation } else { :next_operation },
      charge_artisan: entry?.charges_something() else false,
      note: "Seen.",
    })
    (:returning(_, _), _) => :check_in(weighed)
    (_, :claimed(_)) => :claim_packet
    (_, :issued(_)) => :issue(weighed)
    (_, :at_bench(_)) => :receive(weighed)
    (_, :returning(_, declared)) => :hand_back(declared)
    (_, :joined(_)) => :join
    (_, :open | :finished | :withdrawn | :split(_)) => :release
  }
}

fn change(edit state: State, id: Str, step: fn(edit Packet) fails error.Error) {
  var packet = packet_in(state, id)
  step(edit packet)
  save(edit state, id, packet)
}

fn claim_as_ada(edit state: State, id: Str) {
  change(edit state, id, packet => packet.claim_for("ada", [:caster]))
}

test "nobody takes more than they're insured to hold" {
  var state = workshop()
  expect broken_rule(state, 0, after => claim_as_ada(edit after, "a")) == ""
  claim_as_ada(edit state, "a")
  expect broken_rule(state, 0, after => claim_as_ada(edit after, "b")) == over_cover
}

test "the rule on insurance counts stones as well as gold, to a fraction of a cent" {
  (cover_cents, price, is_covered) =
    each((76_000, 10_000, true), (75_999, 10_000, false), (76_007, 10_001, false))
  var state = workshop()
  state.rates = Rates { gold_cents_per_gram: price, scale_tolerance_mg: 0 }
  _ = state.artisans.update("ada", ada => { ada.insured_cents = cover_cents })
  ruby = stones.Lot { kind: "ruby", count: 2, each_mg: 0, each_cents: 500 }
  state.packets.put("a", Packet("Ring", 750, 10_000, [ruby], packet_in(state, "a").to_do))
  expect broken_rule(state, 0, after => claim_as_ada(edit after, "a"))
    == if is_covered { "" } else { over_cover }
}

test "every change to a packet is recorded for good" {
  var state = workshop()
  expect broken_rule(state, access.owner_role, after => {
    claim_as_ada(edit after, "a")
    after.packets.remove("a")
  }) == unrecorded

  expect broken_rule(state, access.owner_role, after => {
    claim_as_ada(edit after, "a")
    after.history.remove(("a", "0"))
  }) == unrecorded

  claim_as_ada(edit state, "a")
  expect broken_rule(state, access.owner_role, after => after.history.remove(("a", "0")))
    == record_changed
}

// A fresh copy of the packet stands for any route that would put it back on the board.
test "only the owner moves a packet that's held or withdrawn" {
  var state = workshop()
  change(edit state, "a", packet => packet.hold())
  fresh = packet_in(workshop(), "a")
  expect broken_rule(state, access.owner_role, after => save(edit after, "a", fresh)) == ""
  expect broken_rule(state, access.clerk_role, after => save(edit after, "a", fresh))
    == moved_without_owner
}

test "a clerk can hold a withdrawn packet, but can't join it" {
  (withdrawn, clerk) = (Stage.withdrawn, access.clerk_role)
  expect broken_by_moving(withdrawn, :held(in_doubt), "ada", clerk) == ""
  expect broken_by_moving(withdrawn, :joined("piece"), "ada", clerk) == moved_without_owner
}

const as_booked = Weighing { gross_mg: 10_000, stones: [] }

test "an artisan's account follows the gold that they're given" {
  var state = workshop()
  claim_as_ada(edit state, "a")
  var issued = packet_in(state, "a")
  entry = issued.issue("ada", as_booked, 0)
  expect broken_rule(state, access.clerk_role, after => save(edit after, "a", issued, entry)) == ""
  expect broken_rule(state, access.clerk_role, after => save(edit after, "a", issued))
    == unaccounted_for

  other = packet_in(state, "b")
  stray = Event { ..event_for(other, other, entry), artisan: "ada" }
  expect broken_rule(state, access.clerk_role, after => save_with(edit after, "b", other, stray))
    == unaccounted_for
}

test "only the owner charges an artisan" {
  disputed = ring(:held(Hold { concerns: [:missing_stone], artisan: "ada" }))
  var ruled = copy disputed
  entry = ruled.rule(Ruling {
    found: found(10_090, count: 9),
    course: :same_operation,
    charge_artisan: true,
    note: "Seen.",
  })

  expect broken_by_owner(disputed, ruled, entry) == ""

  settlement = ledger.Settlement {
    metal: metal.Balance(0, 0),
    normal_loss_mg: 0,
    charged_stones_cents: 1,
  }

  state = workshop()
  packet = packet_in(state, "a")
  event = Event { ..event_for(packet, packet, settled(settlement)), artisan: "ada" }
  expect broken_rule(state, access.clerk_role, after => save_with(edit after, "a", packet, event))
    == charge_not_by_owner
}

test "a piece starts with just the metal of its components" {
  var state = State {}
  var shank = Packet("Shank", 750, 3_000, [], [])
  var piece = Packet.piece("Ring", 750, [])
  save(edit state, "shank", shank)
  piece.absorb("ring", edit shank, "shank")
  expect broken_rule(state, access.clerk_role, after => save(edit after, "ring", piece))
    == wrong_metal_in_piece
  expect broken_rule(state, access.clerk_role, after => save(edit after, "shank", shank))
    == wrong_metal_in_piece
  expect broken_rule(state, access.clerk_role, after => {
    save(edit after, "ring", piece)
    save(edit after, "shank", shank)
  }) == ""
}

test "each side takes its own steps of a handover, in turn" {
  var state = workshop()
  expect broken_rule(state, 0, after => claim_as_ada(edit after, "a"), user: "bea") == out_of_turn

  claim_as_ada(edit state, "a")
  var packet = packet_in(state, "a")
  entry = packet.issue("ada", as_booked, 0)
  expect broken_rule(state, 0, after => save(edit after, "a", packet, entry)) == out_of_turn

  save(edit state, "a", packet, entry)
  packet.receive(as_booked, 0)
  expect broken_rule(state, 0, after => save(edit after, "a", packet)) == ""
  expect broken_rule(
    state,
    access.owner_role,
    after => save(edit after, "a", packet),
    user: "owner",
  ) == out_of_turn

  packet.hand_back(as_booked)
  expect broken_rule(state, 0, after => save(edit after, "a", packet)) == out_of_turn
  expect broken_rule(
    state,
    access.owner_role,
    after => save(edit after, "a", packet_in(workshop(), "a")),
  ) == out_of_turn
}

test "a packet is claimed by, and issued to, only someone who has its craft at the time" {
  var state = workshop()
  _ = state.artisans.update("ada", ada => { ada.crafts = [:setter] })
  expect broken_rule(state, 0, after => claim_as_ada(edit after, "a")) == out_of_turn

  claim_as_ada(edit state, "a")
  var packet = packet_in(state, "a")
  entry = packet.issue("ada", as_booked, 0)
  expect broken_rule(state, access.clerk_role, after => save(edit after, "a", packet, entry))
    == out_of_turn
}

// Setting may lose 1%, and add 200 mg of solder.
const setting = Operation {
  name: "setting",
  craft: :setter,
  normal_loss_bp: 100,
  max_solder_mg: 200,
}

const diamonds = stones.Lot { kind: "diamond", count: 10, each_mg: 10, each_cents: 1_000 }

// 10 g of metal and 100 mg of stones, which are to be set three times over.
fn ring(stage: Stage) -> Packet {
  forged(Packet("Ring", 750, 10_100, [diamonds], [setting, setting, setting]), stage)
}

fn found(
  gross_mg: Milligrams,
  count: stones.Count = 10,
  scrap_mg: Milligrams = 0,
  solder_mg: Milligrams = 0,
) -> Weighing {
  Weighing { gross_mg, stones: [count], scrap_mg, solder_mg }
}

// The scales may differ by 5 mg.
fn workshop_with(packet: Packet) -> State {
  var state = State { rates: Rates { gold_cents_per_gram: 1, scale_tolerance_mg: 5 } }
  state.artisans.put("ada", Artisan { name: "Ada", crafts: [:setter], insured_cents: 100_000 })
  state.packets.put("ring", packet)
  state
}

// Returns the rule that's broken if a clerk takes the ring onward from what Ada declared, and books
// these figures.
fn broken_by_passing(declared: Weighing, booked: Weighing? = none) -> Text {
  weighed = booked else declared
  was = ring(:returning("ada", declared))
  lots = stones.recounted(was.stones, weighed.stones)
  job = metal.Balance(
    10_000,
    weighed.gross_mg - stones.weight_mg(lots),
    weighed.solder_mg,
    weighed.scrap_mg,
  )
  now = forged(was, :open, job, lots, [setting, setting])
  entry = settled(ledger.Settlement { metal: job, normal_loss_mg: 100 })
  broken_rule(workshop_with(was), access.clerk_role, after => save(edit after, "ring", now, entry))
}

fn settled(settlement: ledger.Settlement) -> Entry {
  Entry { operation: "setting", fineness: 750, movement: :settled(settlement) }
}

test "a suspicious return goes nowhere but to the owner" {
  for (sound, suspicious) in [
    (found(10_000), found(9_999)),
    (found(10_090), found(10_090, count: 9)),
    (found(10_105), found(10_106)),
    (found(9_000, scrap_mg: 1_000), found(9_000, scrap_mg: 999)),
    (found(5_100, scrap_mg: 5_000), found(5_099, scrap_mg: 5_001)),
    (found(10_300, solder_mg: 200), found(10_300, solder_mg: 201)),
  ] {
    expect broken_by_passing(sound) == "" and broken_by_passing(suspicious) == unsound_return
  }
}

test "a return can't be made to look sound by booking other figures than its artisan's" {
  expect broken_by_passing(found(9_995), booked: found(10_000)) == ""
  expect broken_by_passing(found(9_994), booked: found(10_000)) == unsound_return
  expect broken_by_passing(found(9_994), booked: found(9_994, scrap_mg: 6)) == unsound_return
  expect broken_by_passing(found(10_090, count: 9), booked: found(10_090)) == unsound_return
  expect broken_by_passing(found(10_090), booked: found(10_090, count: 9)) == unsound_return
  expect broken_by_passing(found(10_090, solder_mg: 50), booked: found(10_090)) == unsound_return
}

// Returns the rule that's broken if the owner makes this change to the ring.
fn broken_by_owner(was: Packet, now: Packet, entry: Entry? = none) -> Text {
  broken_rule(workshop_with(was), access.owner_role, after => save(edit after, "ring", now, entry))
}

const in_doubt = Hold { concerns: [:held_by_staff] }

test "only a ruling takes a stone, and only a weighing changes the metal" {
  (open, held) = (ring(:open), ring(:held(in_doubt)))
  one_less: stones.Lots = [stones.Lot { ..diamonds, count: 9 }]
  lighter = metal.Balance(10_000, 9_999)
  expect broken_by_owner(open, held) == ""
  expect broken_by_owner(open, forged(held, lots: one_less)) == contents_changed
  expect broken_by_owner(open, forged(held, account: lighter)) == contents_changed
  expect broken_by_owner(ring(:claimed("ada")), forged(open, lots: one_less)) == contents_changed
  expect broken_by_owner(ring(:claimed("ada")), forged(open, account: lighter)) == contents_changed

  expect broken_by_owner(held, forged(open, account: lighter, lots: one_less)) == ""
  for other in [
    forged(open, lots: [stones.Lot { ..diamonds, count: 11 }]),
    forged(open, lots: [stones.Lot { ..diamonds, each_cents: 1 }]),
    forged(open, lots: List<stones.Lot>()),
    forged(open, fineness: 585),
    forged(open, account: metal.Balance(9_999, 9_999)),
  ] {
    expect broken_by_owner(held, other) == contents_changed
  }
}

test "weighing a packet out changes its metal by no more than the scales' tolerance" {
  (metal_mg, is_allowed) = each((9_995, true), (9_994, false), (10_005, true), (10_006, false))
  issued = forged(ring(:issued("ada")), account: metal.Balance(10_000, metal_mg))
  entry = Entry {
    operation: "setting",
    fineness: 750,
    movement: :issued(ledger.Issued { metal_mg }),
  }

  expect broken_by_owner(ring(:claimed("ada")), issued, entry)
    == if is_allowed { "" } else { contents_changed }
}

test "an operation is struck off when its job ends, one at a time" {
  (same, one_on) = (ring(:open), forged(ring(:open), to_do: [setting, setting]))
  two_on = forged(same, to_do: [setting])
  entry = settled(ledger.Settlement { metal: same.account, normal_loss_mg: 100 })

  returning = ring(:returning("ada", found(10_100)))
  expect broken_by_owner(returning, one_on, entry) == ""
  for now in [same, two_on, forged(one_on, :finished)] {
    expect broken_by_owner(returning, now, entry) == off_route
  }

  disputed = ring(:held(Hold { ..in_doubt, artisan: "ada" }))
  for now in [same, one_on] { expect broken_by_owner(disputed, now, entry) == "" }
  expect broken_by_owner(disputed, two_on, entry) == off_route

  for never_left in [ring(:held(in_doubt)), ring(:claimed("ada"))] {
    expect broken_by_owner(never_left, same) == ""
      and broken_by_owner(never_left, one_on) == off_route
  }

  lenient = Operation { ..setting, normal_loss_bp: 10_000 }
  expect broken_by_owner(returning, forged(same, to_do: [lenient, setting]), entry) == off_route
}

fn broken_by_moving(from: Stage, to: Stage, user: Str, role: Int = 0) -> Text {
  broken_rule(workshop_with(ring(from)), role, after => save(edit after, "ring", ring(to)), user)
}

test "an artisan can't release, hold or post a packet that isn't theirs" {
  expect broken_by_moving(:claimed("ada"), :open, "ada") == ""
  expect broken_by_moving(:claimed("ada"), :open, "bea") == out_of_turn

  disputed: Stage = :held(Hold { concerns: [:weights_differ], artisan: "ada" })
  expect broken_by_moving(:issued("ada"), disputed, "ada") == ""
  expect broken_by_moving(:issued("ada"), disputed, "bea") == out_of_turn
  expect broken_by_moving(:open, :held(in_doubt), "ada") == out_of_turn
  expect broken_rule(State {}, 0, after => save(edit after, "ring", ring(:open))) == out_of_turn
}

test "only a ruling withdraws a packet or reopens it as it was, and a join or a split is final" {
  (from, to): (Stage, Stage) = each(
    (:open, :withdrawn),
    (:withdrawn, :open),
    (:open, :joined("piece")),
    (:joined("piece"), :open),
    (:joined("piece"), :joined("another")),
    (:joined("piece"), :held(in_doubt)),
    (:split(["a", "b"]), :open),
    (:split(["a", "b"]), :joined("piece")),
    (:split(["a", "b"]), :split(["c", "d"])),
    (:split(["a", "b"]), :held(in_doubt)),
  )
  expect broken_by_moving(from, to, "owner", access.owner_role) == out_of_turn
}

test "a piece has the stones and the fineness of its components" {
  var head = Packet("Head", 750, 3_000, [diamonds], []), piece = Packet.piece("Ring", 750, [])
  var state = State {}
  state.packets.put("head", head)
  piece.absorb("piece", edit head, "head")
  for (made, broken) in [
    (piece, ""),
    (forged(piece, lots: [stones.Lot { ..diamonds, count: 9 }]), unlike_components),
    (
      forged(piece, lots: [stones.Lot { ..diamonds, count: 5, each_cents: 2_000 }]),
      unlike_components,
    ),
    (forged(piece, lots: [stones.Lot { ..diamonds, each_cents: 999 }]), unlike_components),
    (forged(piece, lots: [diamonds, diamonds]), unlike_components),
    (forged(piece, fineness: 585), unlike_components),
  ] {
    expect broken_rule(state, access.clerk_role, after => {
      save(edit after, "head", head)
      save(edit after, "piece", made)
    }) == broken
  }
}

test "only a component with no metal may be joined into a piece of another fineness" {
  (gross_mg, broken) = each((100, ""), (101, unlike_components))
  var loose = Packet("Stones", 750, gross_mg, [diamonds], []), piece = Packet.piece("Ring", 750, [])
  var state = State {}
  state.packets.put("loose", loose)
  piece.absorb("piece", edit loose, "loose")
  expect broken_rule(state, access.clerk_role, after => {
    save(edit after, "loose", loose)
    save(edit after, "piece", forged(piece, fineness: 585))
  }) == broken
}

fn broken_by_event(was: Packet, now: Packet, event: Event) -> Text {
  broken_rule(
    workshop_with(was),
    access.owner_role,
    after => save_with(edit after, "ring", now, event),
  )
}

test "an event says who acted, when, and on whose job" {
  (was, now) = (ring(:claimed("ada")), ring(:open))
  event = event_for(was, now)
  expect broken_by_event(was, now, event) == ""
  for wrong in [
    Event { ..event, by: "bea" },
    Event { ..event, at: event.at - 1ms },
    Event { ..event, artisan: "bea" },
    Event { ..event, artisan: none },
  ] {
    expect broken_by_event(was, now, wrong) == wrongly_signed
  }
}

// Returns the rule that's broken if the ring takes this step, and its history has that action.
fn broken_by_recording(
  from: Stage,
  step: fn(edit Packet) -> Entry? fails error.Error,
  action: Action,
) -> Text {
  var now = ring(from)
  entry = step(edit now)
  broken_by_event(ring(from), now, Event { ..event_for(ring(from), now, entry), action })
}

test "a packet goes on only if the weighing that was recorded allows it" {
  (exact, recorded) = (found(10_100), each(found(10_100), found(10_094), found(10_100, count: 9)))
  broken = if recorded == exact { "" } else { not_as_recorded }
  expect broken_by_recording(:claimed("ada"), it => it.issue("ada", exact, 5), :issue(recorded))
    == broken
  expect broken_by_recording(:issued("ada"), it => {
    it.receive(exact, 5)
    none
  }, :receive(recorded)) == broken

  expect broken_by_recording(:at_bench("ada"), it => {
    it.hand_back(exact)
    none
  }, :hand_back(recorded)) == broken

  expect broken_by_recording(
    :returning("ada", exact),
    it => it.check_in(exact, 5),
    :check_in(recorded),
  ) == broken
}

test "a held packet goes on only by a ruling, and just as that says" {
  held: Stage = :held(Hold { ..in_doubt, artisan: "ada" })
  ruling = Ruling {
    found: found(9_000),
    course: :same_operation,
    charge_artisan: false,
    note: "Seen.",
  }

  expect broken_by_recording(held, it => it.rule(ruling), :rule(ruling)) == ""
  wrong: List<Action> = [
    :post,
    :release,
    :check_in(ruling.found),
    :rule(Ruling { ..ruling, found: found(9_001) }),
    :rule(Ruling { ..ruling, found: found(9_000, scrap_mg: 1) }),
    :rule(Ruling { ..ruling, found: found(9_000, solder_mg: 1) }),
    :rule(Ruling { ..ruling, course: :next_operation }),
    :rule(Ruling { ..ruling, course: :withdraw }),
  ]
  for action in wrong {
    expect broken_by_recording(held, it => it.rule(ruling), action) == not_as_recorded
  }
}

// Returns the rule that's broken if Ada's ring goes through these stages, is held, and then becomes
// `now`. By then she has lost her cover and her craft.
fn broken_by_resuming(stages: List<Stage>, now: Packet, role: Int = access.owner_role) -> Text {
  var state = workshop_with(ring(:claimed("ada")))
  for stage in stages { save(edit state, "ring", ring(stage)) }
  save(edit state, "ring", ring(:held(Hold { ..in_doubt, artisan: "ada" })))
  state.artisans.put("ada", Artisan { name: "Ada", crafts: [], insured_cents: 0 })
  broken_rule(state, role, after => save(edit after, "ring", now))
}

test "a job is resumed just where it had got to" {
  (issued, at_bench): (Stage, Stage) = (:issued("ada"), :at_bench("ada"))
  (stages, right): (List<Stage>, Stage?) = each(
    ([issued], issued),
    ([issued, at_bench], at_bench),
    ([issued, at_bench, :returning("ada", found(10_100))], none),
  )
  for stage in [issued, at_bench] {
    expect broken_by_resuming(stages, ring(stage)) == if stage == right { "" } else { out_of_place }
  }
}

test "only the owner resumes a job, for the same artisan and with nothing booked" {
  (stages, issued): (List<Stage>, Packet) = ([:issued("ada")], ring(:issued("ada")))
  expect broken_by_resuming(stages, issued, access.clerk_role) == moved_without_owner
  expect broken_by_resuming(stages, ring(:at_bench("bea"))) == out_of_turn
  expect broken_by_resuming(stages, forged(issued, account: metal.Balance(10_000, 9_999)))
    == out_of_place
  expect broken_by_resuming(stages, forged(issued, lots: [stones.Lot { ..diamonds, count: 9 }]))
    == out_of_place
}

test "an event shows the stage that it left its packet at" {
  (was, now) = (ring(:issued("ada")), ring(:held(Hold { ..in_doubt, artisan: "ada" })))
  expect broken_by_event(was, now, Event { ..event_for(was, now), stage: :at_bench })
    == not_as_recorded
}

test "a hold gains nothing but one weighing, which its own artisan records" {
  waiting = Hold { ..in_doubt, artisan: "ada" }
  weighed = Hold { ..waiting, by_artisan: found(10_100) }
  for (from, to, user, role, broken) in [
    (waiting, weighed, "ada", 0, ""),
    (waiting, weighed, "bea", 0, out_of_turn),
    (waiting, weighed, "owner", access.owner_role, out_of_turn),
    (waiting, Hold { ..weighed, concerns: [] }, "ada", 0, out_of_turn),
    (waiting, Hold { ..weighed, by_workshop: found(10_100) }, "ada", 0, out_of_turn),
    (Hold { ..waiting, by_artisan: found(9_000) }, weighed, "ada", 0, out_of_turn),
    (waiting, Hold { ..waiting, by_artisan: found(9_000) }, "ada", 0, not_as_recorded),
  ] {
    (was, now) = (ring(:held(from)), ring(:held(to)))
    event = Event { ..event_for(was, now), by: user, action: :hand_back(found(10_100)) }
    expect broken_rule(
      workshop_with(was),
      role,
      after => save_with(edit after, "ring", now, event),
      user,
    ) == broken
  }
}

test "a hold shows the owner each side's own weighing" {
  (declared, counted) = (found(10_100, solder_mg: 50), found(9_000))
  with_solder = Weighing { ..counted, solder_mg: 50 }
  (from, action, by_artisan, by_workshop): (Stage, Action, Weighing?, Weighing?) = each(
    (:claimed("ada"), :issue(counted), none, counted),
    (:issued("ada"), :receive(counted), counted, none),
    (:returning("ada", declared), :check_in(counted), declared, with_solder),
    (:returning("ada", declared), :hold(Remark { note: "Seen." }), declared, none),
    (:at_bench("ada"), :hold(Remark { note: "Seen." }), none, none),
  )
  right = Hold { ..in_doubt, artisan: from.out_with(), by_artisan, by_workshop }
  for hold in [
    right,
    Hold { ..right, by_artisan: by_workshop, by_workshop: by_artisan },
    Hold { ..right, by_artisan: none },
    Hold { ..right, by_artisan: found(1) },
    Hold { ..right, by_workshop: found(1) },
  ] {
    (was, now) = (ring(from), ring(:held(hold)))
    expect broken_by_event(was, now, Event { ..event_for(was, now), action })
      == if hold == right { "" } else { not_as_recorded }
  }
}

test "an entry has its job's figures, and charges what was ruled" {
  charge_artisan = each(true, false)
  was = ring(:held(Hold { ..in_doubt, artisan: "ada" }))
  ruling = Ruling {
    found: found(9_790, 9, 50, 10),
    course: :withdraw,
    charge_artisan,
    note: "Seen.",
  }

  var now = copy was
  entry = now.rule(ruling) else panic("it was out")
  :settled(right) = entry.movement else panic("a ruling settles the job")
  event = Event { ..event_for(was, now, entry), action: :rule(ruling) }
  expect broken_by_event(was, now, event) == ""
  expect (right.metal.loss_mg, right.charged_mg) == (260, if charge_artisan { 160 } else { 0 })

  for wrong in [
    ledger.Settlement { ..right, charged_mg: 260 },
    ledger.Settlement { ..right, charged_mg: 160 - right.charged_mg },
    ledger.Settlement { ..right, charged_stones_cents: 1_000 - right.charged_stones_cents },
    ledger.Settlement { ..right, missing_stones: 0 },
    ledger.Settlement { ..right, normal_loss_mg: 101 },
    ledger.Settlement { ..right, metal: metal.Balance(10_000, 9_700, added_mg: 10, scrap_mg: 260) },
    ledger.Settlement { ..right, metal: metal.Balance(10_000, 9_690, added_mg: 0, scrap_mg: 50) },
  ] {
    expect broken_by_event(was, now, Event { ..event, entry: settled(wrong) }) == wrongly_entered
  }

  misnamed = Event { ..event, entry: Entry { ..entry, operation: "casting" } }
  expect broken_by_event(was, now, misnamed) == wrongly_entered
}

// The rule that follows an artisan's gold can't see this one.
test "a job needs its entry even if the packet is only stones" {
  loose = Packet("Stones", 750, 100, [diamonds], [setting])
  expect broken_by_owner(forged(loose, :claimed("ada")), forged(loose, :issued("ada")))
    == wrongly_entered
}

// A packet of only stones has no gold, so no other rule would see its job settled twice.
test "a change is recorded once, and nothing else is recorded" {
  loose = Packet("Stones", 750, 100, [diamonds], [setting])
  was = forged(loose, :held(Hold { ..in_doubt, artisan: "ada" }))
  var now = copy was
  entry = now.rule(Ruling {
    found: found(90, count: 9),
    course: :same_operation,
    charge_artisan: true,
    note: "Seen.",
  })

  event = event_for(was, now, entry)
  expect broken_by_event(was, now, event) == ""
  expect broken_rule(workshop_with(was), access.owner_role, after => {
    for _ in 0..2 { save_with(edit after, "ring", now, event) }
  }) == not_once

  returning = ring(:returning("ada", found(10_100)))
  repeated = Event { ..event_for(returning, returning), action: :hand_back(found(10_100)) }
  expect broken_by_event(returning, returning, repeated) == not_once
}

// All that a split of the ring saves.
data Cut { was: Packet, now: Packet, split: Split, parts: List<(Text, Packet)> }

// Splits the ring into "a", with six stones, and "b". It goes by a scale that's never too far off.
fn cut(stage: Stage = :open, b: Weighing = found(4_040, 4), scrap_mg: Milligrams = 0) -> Cut {
  parts: Parts = [
    Part { id: "a", description: "Shank", found: found(6_060, 6), route: [] },
    Part { id: "b", description: "Head", found: b, route: [] },
  ]
  var now = ring(stage)
  made = now.split("ring", parts, scrap_mg, 10_000)
  Cut {
    was: ring(stage),
    now,
    split: weighings_of(parts, scrap_mg),
    parts: List.filled_by(made.size, i => (parts[i].id, made[i])),
  }
}

fn save_part(edit state: State, id: Str, part: Packet) {
  own = Weighing { gross_mg: part.gross_mg(), stones: part.stones.map(lot => lot.count) }
  action: Action = :split(Split { parts: [own], scrap_mg: 0 })
  save_with(edit state, id, part, Event { ..event_for(none, part), action })
}

fn broken_by_cut(made: Cut, role: Int = access.clerk_role) -> Text {
  Cut { was, now, split, parts } = made
  broken_rule(workshop_with(was), role, after => {
    save_with(edit after, "ring", now, Event { ..event_for(was, now), action: :split(split) })
    for (id, part) in parts { save_part(edit after, id, part) }
  })
}

test "a packet's parts have its metal, its stones and its operations" {
  right = cut()
  (a, b) = (right.parts[0], right.parts[1].1)
  expect broken_by_cut(right) == ""
  for wrong in [
    forged(b, account: metal.Balance(4_001, 4_001)),
    forged(b, account: metal.Balance(4_001, 4_000)),
    forged(b, account: metal.Balance(4_000, 4_000, added_mg: 1, scrap_mg: 1)),
    forged(b, lots: [stones.Lot { ..diamonds, count: 2, each_mg: 20 }]),
    forged(b, lots: [stones.Lot { ..diamonds, count: 4, each_cents: 999 }]),
    forged(b, lots: b.stones + [stones.Lot { ..diamonds, count: 0 }]),
    forged(b, fineness: 585),
    forged(b, to_do: [setting, setting]),
    forged(b, to_do: [setting, setting, Operation { ..setting, normal_loss_bp: 101 }]),
    forged(b, to_do: b.to_do + [Operation { ..setting, name: "filing" }]),
    forged(b, :withdrawn),
    forged(b, :held(in_doubt)),
    forged(b, split_from: "another"),
  ] {
    expect broken_by_cut(Cut { ..right, parts: [a, ("b", wrong)] }) == not_passed_on
  }

  for wrong in [
    Cut { ..right, parts: [a] },
    Cut { ..right, now: forged(right.now, account: metal.Balance(10_000, 9_999)) },
    Cut { ..right, now: forged(right.now, :split(["a"])), parts: [a] },
    Cut { ..right, now: forged(right.now, :split(["b", "a"])) },
  ] {
    expect broken_by_cut(wrong) == not_passed_on
  }
}

test "one packet can't stand for two parts that are alike" {
  half = Packet("Half", 750, 5_050, [stones.Lot { ..diamonds, count: 5 }], ring(:open).to_do)
  part = forged(half, split_from: "ring")
  split = Split { parts: [found(5_050, 5), found(5_050, 5)], scrap_mg: 0 }
  two = Cut {
    was: ring(:open),
    now: ring(:split(["a", "b"])),
    split,
    parts: [("a", part), ("b", part)],
  }

  expect broken_by_cut(two) == ""
  expect broken_by_cut(Cut { ..two, now: ring(:split(["a", "a"])), parts: [("a", part)] })
    == not_passed_on
}

test "a part comes from the split that lists it" {
  right = cut()
  part = right.parts[0].1
  expect broken_by_cut(Cut { ..right, parts: right.parts + [("c", part)] }) == wrong_origin
  for whole in [right.was, right.now] {
    expect broken_rule(
      workshop_with(whole),
      access.owner_role,
      after => save_part(edit after, "a", part),
    ) == wrong_origin
  }

  expect broken_by_owner(ring(:open), forged(ring(:held(in_doubt)), split_from: "a"))
    == wrong_origin
}

test "a packet is split only if the weighings in its history add up" {
  for (sound, suspicious) in [
    (cut(b: found(4_030, 4)), cut(b: found(4_029, 4))),
    (cut(b: found(4_050, 4)), cut(b: found(4_051, 4))),
    (cut(scrap_mg: 10), cut(scrap_mg: 11)),
  ] {
    expect broken_by_cut(sound) == "" and broken_by_cut(suspicious) == not_as_recorded
  }

  // The stones of "b" are miscounted, and it's made just as they were counted.
  right = cut()
  for count in [3, 5] {
    b = Packet("Head", 750, 4_040, [stones.Lot { ..diamonds, count }], right.was.to_do)
    expect broken_by_cut(Cut {
      ..right,
      now: forged(right.now, account: metal.Balance(10_000, 6_000 + b.metal_mg())),
      split: Split { ..right.split, parts: [found(6_060, 6), found(4_040, count)] },
      parts: [right.parts[0], ("b", forged(b, split_from: "ring"))],
    }) == not_as_recorded
  }

  for account in [metal.Balance(10_000, 10_000, scrap_mg: 1), metal.Balance(10_000, 10_000, 1)] {
    expect broken_by_cut(Cut { ..right, now: forged(right.now, account: account) })
      == not_as_recorded
  }
}

test "more parts don't let a split be off by more than its ceiling" {
  (last_mg, broken) = each((80, ""), (79, not_as_recorded), (120, ""), (121, not_as_recorded))
  weighings: List<Weighing> = [found(9_200)] + List.filled(8, found(100, 0)) + [found(last_mg, 0)]
  parts: Parts =
    List.filled_by(10, i => Part { id: "{i}", description: "Link", found: weighings[i], route: [] })
  var now = ring(:open)
  made = now.split("ring", parts, 0, 10_000)
  expect broken_by_cut(Cut {
    was: ring(:open),
    now,
    split: weighings_of(parts, 0),
    parts: List.filled_by(10, i => (parts[i].id, made[i])),
  }) == broken
}

test "a split books no more than half of the metal as scrap" {
  (scrap_mg, broken) = each((5_000, ""), (5_001, not_as_recorded))
  parts = ["a", "b"].map(id => {
    half = Packet("Half", 750, 2_550, [stones.Lot { ..diamonds, count: 5 }], ring(:open).to_do)
    ("{id}", forged(half, split_from: "ring"))
  })

  now = forged(ring(:split(["a", "b"])), account: metal.Balance(10_000, 5_000, scrap_mg: scrap_mg))
  split = Split { parts: [found(2_550, 5), found(2_550, 5)], scrap_mg }
  expect broken_by_cut(Cut { was: ring(:open), now, split, parts }) == broken
}

test "a split gets no packet past a claim, a hold or a withdrawal" {
  expect broken_by_cut(cut(), role: 0) == out_of_turn
  expect broken_by_cut(Cut { ..cut(), was: ring(:claimed("ada")) }) == out_of_turn
  expect broken_by_cut(Cut { ..cut(), was: ring(:held(in_doubt)) }, access.owner_role)
    == out_of_turn

  withdrawn = cut(:withdrawn)
  expect broken_by_cut(withdrawn, access.owner_role) == ""
  expect broken_by_cut(withdrawn) == moved_without_owner
  expect broken_by_cut(Cut { ..withdrawn, parts: cut().parts }, access.owner_role) == not_passed_on
}

test "a split that's held shows the owner its totals" {
  held = cut(b: found(4_030, 3), scrap_mg: 7)
  hold = held.now.stage.hold() else panic("a stone is missing")
  expect hold.by_workshop == found(10_090, 9, 7) and broken_by_cut(held) == ""
  for total in [
    found(10_091, 9, 7),
    found(10_090, 10, 7),
    found(10_090, 9),
    found(10_090, 9, 7, 1),
  ] {
    now = ring(:held(Hold { ..hold, by_workshop: total }))
    expect broken_by_cut(Cut { ..held, now }) == not_as_recorded
  }
}

const filing = Operation { ..setting, name: "filing" }

// The ring on the board, with these operations ahead of its own.
fn ring_after(route: Route) -> Packet { forged(ring(:open), to_do: route + ring(:open).to_do) }

fn added(route: AddedNames) -> Action { :add_work(AddedWork { route, note: "Seen." }) }

// Returns the rule that's broken if the ring goes from this stage to `now`, by this action.
fn broken_by_adding(
  from: Stage,
  now: Packet,
  action: Action = added(["filing"]),
  role: Int = access.owner_role,
) -> Text {
  var state = workshop_with(ring(from))
  for operation in [filing, setting] { state.operations.put(operation.name, operation) }
  event = Event { ..event_for(ring(from), now), action }
  broken_rule(state, role, after => save_with(edit after, "ring", now, event))
}

test "added work leaves all that a packet had to do, in order and on the same terms" {
  lenient = Operation { ..setting, normal_loss_bp: 101 }
  expect broken_by_adding(:open, ring_after([filing])) == ""
  wrong: List<Route> = [
    [filing],
    [filing, setting, setting],
    [setting, setting, setting, filing],
    [filing, setting, setting, lenient],
  ]
  for to_do in wrong {
    expect broken_by_adding(:open, forged(ring(:open), to_do: to_do)) == off_route
  }
}

test "added work is what its event names, on today's terms" {
  both = added(["filing", "setting"])
  expect broken_by_adding(:open, ring_after([filing, setting]), both) == ""
  wrong: List<Route> = [
    [filing],
    [setting, filing],
    [filing, setting, setting],
    [filing, Operation { ..setting, max_scrap_bp: 10_000 }],
  ]
  for route in wrong {
    expect broken_by_adding(:open, ring_after(route), both) == not_as_named
  }

  others: List<Action> = [:post, :release, :join]
  for action in others {
    expect broken_by_adding(:open, ring_after([filing]), action) == not_as_recorded
  }
}

test "added work changes no stone and no metal" {
  for now in [
    forged(ring_after([filing]), lots: [stones.Lot { ..diamonds, count: 9 }]),
    forged(ring_after([filing]), account: metal.Balance(10_000, 9_999)),
    forged(ring_after([filing]), account: metal.Balance(10_000, 10_000, scrap_mg: 1)),
  ] {
    expect broken_by_adding(:open, now) == contents_changed
  }
}

test "added work gets no packet past a claim or a hold, and only the owner's past a withdrawal" {
  (owner, clerk) = (access.owner_role, access.clerk_role)
  (from, role, broken): (Stage, Int, Text) = each(
    (:open, clerk, ""),
    (:open, 0, out_of_turn),
    (:claimed("ada"), owner, off_route),
    (:at_bench("ada"), owner, out_of_turn),
    (:held(in_doubt), owner, off_route),
    (:withdrawn, owner, ""),
    (:withdrawn, clerk, moved_without_owner),
    (:joined("piece"), owner, out_of_turn),
    (:split(["a", "b"]), owner, out_of_turn),
  )
  expect broken_by_adding(from, ring_after([filing]), role: role) == broken
}

// Ada has been charged 160 mg and 10 euros on the ring, and has had 60 mg back. Bea now has it.
fn charged_workshop() -> State {
  was = ring(:held(Hold { ..in_doubt, artisan: "ada" }))
  var state = workshop_with(was), now = copy was
  entry = now.rule(Ruling {
    found: found(9_830, count: 9),
    course: :same_operation,
    charge_artisan: true,
    note: "Seen.",
  })

  save(edit state, "ring", now, entry)
  save_with(edit state, "ring", now, refund_of(now, 60, 0))
  save(edit state, "ring", forged(now, :held(Hold { ..in_doubt, artisan: "bea" })))
  state.packets.put("other", packet_in(state, "ring"))
  state
}

fn refund_of(packet: Packet, metal_mg: Size, stones_cents: Size, artisan: Str = "ada") -> Event {
  movement: ledger.Movement = :refunded(ledger.Refunded { metal_mg, stones_cents })
  Event {
    ..event_for(none, packet, Entry { operation: none, fineness: 750, movement }),
    action: :refund(Refund { artisan, note: "Seen.", metal_mg, stones_cents }),
    artisan,
  }
}

test "only the owner refunds, and no more than is left of that artisan's charges on that packet" {
  owner = access.owner_role
  state = charged_workshop()
  packet = packet_in(state, "ring")
  for (id, event, role, broken) in [
    ("ring", refund_of(packet, 100, 1_000), owner, ""),
    ("ring", refund_of(packet, 100, 1_000), access.clerk_role, refund_not_by_owner),
    ("ring", refund_of(packet, 101, 0), owner, over_charges),
    ("ring", refund_of(packet, 0, 1_001), owner, over_charges),
    ("ring", refund_of(packet, 1, 0, "bea"), owner, over_charges),
    ("other", refund_of(packet, 1, 0), owner, over_charges),
  ] {
    expect broken_rule(state, role, after => save_with(edit after, id, packet, event)) == broken
  }

  // Each of these is within the charges by itself.
  expect broken_rule(state, owner, after => {
    for _ in 0..2 {
      save_with(edit after, "ring", packet, refund_of(packet, 100, 0))
    }
  }) == not_once
}

test "a refund leaves its packet alone, and enters just its figures in its artisan's account" {
  state = charged_workshop()
  packet = packet_in(state, "ring")
  right = refund_of(packet, 50, 500)
  entry = right.entry else panic("a refund has one")
  for event in [
    right,
    Event { ..right, entry: none },
    Event { ..right, entry: refund_of(packet, 51, 500).entry },
    Event { ..right, entry: refund_of(packet, 50, 0).entry },
    Event { ..right, entry: Entry { ..entry, fineness: 585 } },
    Event { ..right, action: refund_of(packet, 50, 500, "bea").action },
    Event { ..right, by: "bea" },
    Event { ..right, at: right.at - 1ms },
    Event { ..right, stage: :open },
  ] {
    expect broken_rule(
      state,
      access.owner_role,
      after => save_with(edit after, "ring", packet, event),
    ) == if event == right { "" } else { wrongly_refunded }
  }

  var in_safe = copy state
  (was, now) = (forged(packet, :open), forged(packet, :held(in_doubt)))
  in_safe.packets.put("ring", was)
  expect broken_rule(in_safe, access.owner_role, after => {
    save_with(edit after, "ring", now, refund_of(now, 50, 500))
  }) == wrongly_refunded
}

// Its artisan is the packet's, so nothing but the entry is at fault.
test "no step but a refund enters one" {
  var state = charged_workshop()
  was = forged(packet_in(state, "ring"), :claimed("ada"))
  state.packets.put("ring", was)
  entry = Entry {
    ..refund_of(was, 1, 0).entry else panic("a refund has one"),
    operation: "setting",
  }

  expect broken_rule(state, 0, after => save(edit after, "ring", forged(was, :open), entry))
    == wrongly_entered
}
