// The stored data, and the rules that it follows. Rows are kept in memory, and each change is
// synced to a log on disk before its response is sent.
part proofs/state

import server/saved_state { Tx }
import server/store
import ./access
import ./history { Action, Event, Refund }
import ./insurance { Holding }
import ./ledger { Charges, Entry }
import ./packet { Packet, Progress }
import ./proofs/walks { one_row_less, others_add_nothing, sum_of_rows }
import ./refusal { refuse }
import ./route { Route, RouteNames }
import ./rules
import ./terms { Artisan, Milligrams, Operation, Rates }

pub data PacketIndexes {
  stage: store.Index<Text>,

  // These are by the packet's artisan, and keep the totals of what each one holds.
  artisan_gold: store.Index<Text>,
  artisan_stones: store.Index<Text>,
}

pub PacketIndexes is store.Indexes<Text, Packet> {
  fn add_keys(edit self, _id: Text, packet: Packet) {
    // The rule on insurance reads these two totals, so each has to get the packet's whole value.
    claim if packet.stage.artisan() is some(artisan) {
      Holding { pure_gold_ug, stones_cents } = packet.holding()
      identical(@artisan_gold, with_amount(old @artisan_gold, artisan, pure_gold_ug))
        and identical(@artisan_stones, with_amount(old @artisan_stones, artisan, stones_cents))
    } else {
      identical(@artisan_gold, old @artisan_gold)
        and identical(@artisan_stones, old @artisan_stones)
    }

    @stage.add(packet.stage.label().name)
    if packet.stage.artisan() is some(artisan) {
      holding = packet.holding()
      @artisan_gold.add_amount(artisan, holding.pure_gold_ug)
      @artisan_stones.add_amount(artisan, holding.stones_cents)
    }
  }
}

// This is `add_amount` for a claim, which can't call a function that edits.
fn with_amount(take index: store.Index<Text>, key: Str, amount: Size) -> store.Index<Text> {
  index.add_amount(key, amount)
  index
}

// These have just the events that have an entry.
pub data EventIndexes {
  account: store.Index<(Text, Moment)>,  // by artisan and time

  // A statement is added up from this one, since only a walk of one key is proved to miss no row
  // and repeat none.
  artisan: store.Index<Text>,
}

pub EventIndexes is store.Indexes<(Text, Text), Event> {
  fn add_keys(edit self, _id: (Text, Text), event: Event) {
    if event.entry is not none and event.artisan is some(artisan) {
      @account.add((artisan, event.at))
      @artisan.add(artisan)
    }
  }
}

// By packet, oldest first.
pub type History = store.Table<(Text, Text), Event, store.InMemory, EventIndexes>

// The SHA-256 of an invitation's code, so that a copy of the data lets nobody join.
pub type CodeHash = [u8; 32]

pub type State {
  pub artisans: store.Table<Text, Artisan> = store.Table(),      // by member id
  pub operations: store.Table<Text, Operation> = store.Table(),  // by name
  pub rates: Rates? = none,
  pub packets: store.Table<Text, Packet, store.InMemory, PacketIndexes> = store.Table(),
  pub history: History = store.Table(),
  pub invitations: store.Table<CodeHash, Moment> = store.Table(),  // when each unused one expires

  // By member id, and numbered from 1 as they're made. The ids go by the clock, which may be wrong.
  pub owners: store.Table<Text, Int> = store.Table(),
}

pub State is store.Tables

pub const database = saved_state.Database<State>.new()

// Saves a packet, along with the step that changed it.
pub fn State.record(
  edit self,
  edit tx: Tx,
  id: Str,
  packet: Packet,
  action: Action,
  entry: Entry? = none,
) {
  artisan = packet.stage.artisan() else @packets.get(id)?.stage.artisan()
  event = new_event(tx, packet, action, artisan, entry)
  @history.insert((id, tx.new_id()), event)
  @packets.put(id, packet)
}

pub fn State.record_new(edit self, edit tx: Tx, id: Str, packet: Packet, action: Action) {
  if @packets.has(id) { panic("a new packet's id is in use") }
  @record(edit tx, id, packet, action)
}

// A refund is no step: its packet stays as it is, and may be in another artisan's hands.
pub fn State.record_refund(
  edit self,
  edit tx: Tx,
  id: Str,
  packet: Packet,
  refund: Refund,
  entry: Entry,
) {
  event = new_event(tx, packet, :refund(refund), refund.artisan, entry)
  @history.insert((id, tx.new_id()), event)
}

fn new_event(
  tx: Tx,
  packet: Packet,
  take action: Action,
  take artisan: Text?,
  take entry: Entry?,
) -> Event {
  (stage, concerns) = (packet.stage.label(), packet.stage.hold()?.concerns else [])
  Event { at: tx.now, by: tx.user_id, action, artisan, stage, concerns, entry }
}

// How far the packet's latest job has got. A hold doesn't say, so this reads the history.
pub fn State.progress(self, id: Str) -> Progress? {
  claim if result is some(progress) {
    any key: (Text, Text) {
      key.0 == id and is_last_handover(@history, key) and @history.row(key)?.progress() == progress
    }
  } else {
    every key: (Text, Text) { key.0 != id or @history.row(key)?.progress() is none }
  }

  for row in @history.all().under(id).reversed() {
    if row.value().progress() is some(progress) { return progress }
  }

  none
}

spec fn is_last_handover(history: History, key: (Text, Text)) -> Bool {
  every later: (Text, Text) {
    if later.0 == key.0 and later.1 > key.1 { history.row(later)?.progress() is none }
  }
}

// What rulings on this packet have charged this artisan, less the refunds so far.
pub fn State.charges(self, id: Str, artisan: Str) -> Charges {
  claim every kind: ChargeKind {
    of_kind(result, kind) == charged_in(@history, id, artisan, kind)
  }

  var total = Charges {}
  rows = @history.all_with_key(it => it.artisan, artisan)
  spec var left = rows.rows_left()
  proof others_add_nothing<ChargeKind>(
    @history,
    left,
    (key, event, kind) => share(key.0, event, id, artisan, kind),
  )
  for row in rows {
    invariant left == _rest.rows_left()
    invariant every kind: ChargeKind {
      of_kind(total, kind) + charged_in_rows(@history, left, id, artisan, kind)
        == charged_in(@history, id, artisan, kind)
    }

    if row.key().0 == id and row.value().entry?.charges() is some(charges) {
      total.metal_mg += charges.metal_mg
      total.stones_cents += charges.stones_cents
    }

    proof one_row_less<ChargeKind>(
      @history,
      left,
      _rest.rows_left(),
      row.key(),
      (key, event, kind) => share(key.0, event, id, artisan, kind),
    )
    spec left = _rest.rows_left()
  }

  total
}

pub fn State.add_owner(edit self, id: Str) { @owners.insert(id, @owners.size() + 1) }

// An owner's account that an older build made has no number. Those come first, in their ids' order.
pub fn State.is_earlier_owner(self, id: Str, than: Str) -> Bool {
  (@owners.get(id) else 0, id) < (@owners.get(than) else 0, than)
}

// Returns these operations on today's terms, or none if the owner hasn't set one of them.
pub fn State.find_route(self, names: RouteNames) -> Route? {
  claim (result is not none) == (every name in names { @operations.row(name) is not none })
  claim if result is some(found) {
    found.size == names.size and every i in 0..names.size { @operations.row(names[i]) == found[i] }
  }

  var route: Route = []
  for name in names { route.push(try @operations.get(name)) }
  route
}

pub fn State.route_of(self, names: RouteNames) -> Route {
  @find_route(names) else fail refuse(:unknown_operation)
}

pub fn State.tolerance_mg(self) -> Milligrams {
  @rates?.scale_tolerance_mg else fail refuse(:no_rates)
}

pub fn State.holding(self, artisan: Str) -> Holding {
  Holding {
    pure_gold_ug: @packets.sum_by(it => it.artisan_gold, artisan),
    stones_cents: @packets.sum_by(it => it.artisan_stones, artisan),
  }
}

// Whether the artisan's insurance covers all that they hold, at today's price.
pub fn State.is_insured(self, id: Str) -> Bool {
  // So the routes refuse nothing that the rule would allow.
  claim if rules.is_within_cover(self, id) returns is_allowed { result == is_allowed }

  artisan = @artisans.get(id) else return false
  rates = @rates else return false
  @holding(id).is_covered(rates.gold_cents_per_gram, artisan.insured_cents)
}

pub State is saved_state.Stored {
  keeps_members = true

  // This runs after every change, whichever route made it. If a rule is broken, nothing is saved.
  fn rules(before: State, after: State, edit tx: Tx) {
    // A new table won't compile until it's listed here.
    State { artisans, operations, rates, packets: _, history: _, invitations: _, owners: _ } = after

    // Insurance and the limits on a return both go by the terms. Keep a rule in this function: its
    // `proved require` is what has the ones in the functions below proved for each route.
    same_terms = artisans.all_changes(before.artisans, (_, _, _) => false)
      and operations.all_changes(before.operations, (_, _, _) => false)
      and rates == before.rates
    kept = tx.keeps_rule("only the owner sets the terms", is_by_owner(tx) or same_terms)
    proved require kept

    // These follow the rules in NOTES.md. The log names the first one that a change breaks.
    keep_accounts(before, after, edit tx)
    keep_insurance(before, after, edit tx)
    keep_handovers(before, after, edit tx)
    keep_holds(before, after, edit tx)
    keep_metal_and_stones(before, after, edit tx)
    keep_routes(before, after, edit tx)
    keep_records(before, after, edit tx)
    keep_statements(before, after, edit tx)
    keep_refunds(before, after, edit tx)
    keep_events_true(before, after, edit tx)
  }
}

fn is_by_owner(tx: Tx) -> Bool { tx.role >= access.owner_role }

// Whether each step that this change records passes a test, which is given its packet's id. A step
// is any event but a refund, which changes no packet and so is left to `keep_refunds`.
fn all_steps(before: State, after: State, passes: fn(Str, Event) -> Bool) -> Bool {
  after.history.all_changes(before.history, ((id, _), _, recorded) => {
    event = recorded else return true
    event.action is :refund(_) or passes(id, event)
  })
}

// Rule 1, accounts. The rest of it is kept by src/invitations.stet and src/access.stet.
fn keep_accounts(before: State, after: State, edit tx: Tx) {
  invited = after.invitations.all_changes(before.invitations, (_, was, now) => match (was, now) {
    (none, some(expires_at)) => is_by_owner(tx) and expires_at <= tx.now + 168h
    _ => now is none
  })

  kept_invited = tx.keeps_rule("only the owner invites, and for seven days at most", invited)
  proved require kept_invited

  in_order = after.owners.all_changes(before.owners, (_, was, now) => {
    was is none and now == before.owners.size() + 1
  })

  kept_in_order = tx.keeps_rule("a new owner's account comes after the others, for good", in_order)
  proved require kept_in_order
}

// Rule 2, insurance.
fn keep_insurance(before: State, after: State, edit tx: Tx) {
  insured = after.packets.all_changes(before.packets, (_, was, now) => match now?.stage {
    // A job that's resumed gives its artisan nothing that they didn't have.
    some(:claimed(artisan)) | some(:issued(artisan)) =>
      was?.stage.out_with() == artisan or rules.is_within_cover(after, artisan)
    else => true
  })

  kept_insured = tx.keeps_rule("nobody takes more than they're insured to hold", insured)
  proved require kept_insured
}

// Rule 3, handovers.
fn keep_handovers(before: State, after: State, edit tx: Tx) {
  in_turn = after.packets.all_changes(before.packets, (_, was, now) => {
    if now is some(packet) { rules.is_in_turn(after, tx, was, packet) } else { true }
  })

  kept_in_turn = tx.keeps_rule("each side takes its own steps of a handover, in turn", in_turn)
  proved require kept_in_turn
}

// Rule 4, holds.
fn keep_holds(before: State, after: State, edit tx: Tx) {
  // Staff may hold a withdrawn packet, since that only puts it before the owner again.
  released_by_owner = after.packets.all_changes(before.packets, (_, was, now) => {
    is_by_owner(tx) or was?.stage is not some(:held(_) | :withdrawn) or now?.stage is some(:held(_))
  })

  kept_released_by_owner =
    tx.keeps_rule("only the owner moves a packet that's held or withdrawn", released_by_owner)
  proved require kept_released_by_owner

  resumed = after.packets.all_changes(before.packets, (id, was, now) => {
    rules.resumes_in_place(before, id, was else return true, now else return true)
  })

  kept_resumed = tx.keeps_rule("a job is resumed just where it had got to", resumed)
  proved require kept_resumed

  sound = after.packets.all_changes(before.packets, (_, was, now) => {
    rules.is_sound_or_held(was else return true, now else return true, before.rates)
  })

  kept_sound = tx.keeps_rule("a suspicious return goes nowhere but to the owner", sound)
  proved require kept_sound
}

// Rule 5, metal and stones. That an account adds up is a claim on `Balance`.
fn keep_metal_and_stones(before: State, after: State, edit tx: Tx) {
  intact = after.packets.all_changes(before.packets, (_, was, now) => {
    rules.keeps_contents(was else return true, now else return true, before.rates)
  })

  kept_intact =
    tx.keeps_rule("only a ruling takes a stone, and only a weighing changes the metal", intact)
  proved require kept_intact

  joins_add_up = after.packets.total_change(before.packets, packet => packet.joined_mg()) == 0
  kept_joins_add_up =
    tx.keeps_rule("a piece starts with just the metal of its components", joins_add_up)
  proved require kept_joins_add_up

  alike = rules.joins_keep_stones_and_fineness(before, after)
  kept_alike = tx.keeps_rule("a piece has the stones and the fineness of its components", alike)
  proved require kept_alike

  passed_on =
    all_steps(before, after, (id, step) => rules.passes_all_to_parts(before, after, id, step))
  kept_passed_on =
    tx.keeps_rule("a packet's parts have its metal, its stones and its operations", passed_on)
  proved require kept_passed_on

  traced = after.packets.all_changes(before.packets, (id, was, now) => {
    rules.keeps_origin(before, after, id, was, now else return true)
  })

  kept_traced = tx.keeps_rule("a part comes from the split that lists it", traced)
  proved require kept_traced
}

// Rule 6, routes. A part's route is checked with its metal above, and a piece's is claimed by
// `gather`.
fn keep_routes(before: State, after: State, edit tx: Tx) {
  on_route = after.packets.all_changes(before.packets, (_, was, now) => {
    rules.follows_route(was, now else return true)
  })

  kept_on_route =
    tx.keeps_rule("an operation is struck off when its job ends, one at a time", on_route)
  proved require kept_on_route

  as_named = all_steps(before, after, (id, step) => rules.adds_as_named(before, after, id, step))
  kept_as_named = tx.keeps_rule("added work is what its event names, on today's terms", as_named)
  proved require kept_as_named
}

// Rule 7, records. Who sees them is decided in src/access.stet.
fn keep_records(before: State, after: State, edit tx: Tx) {
  recorded = after.packets.all_changes(before.packets, (id, _, now) => {
    now is not none and after.history.count_under(id) > before.history.count_under(id)
  })

  kept_recorded =
    tx.keeps_rule("a packet is never removed, and its history has every change", recorded)
  proved require kept_recorded

  unchanged = after.history.all_old_rows(before.history, _ => false)
  kept_unchanged = tx.keeps_rule("what has been recorded never changes", unchanged)
  proved require kept_unchanged
}

// Rule 8, statements.
fn keep_statements(before: State, after: State, edit tx: Tx) {
  // Whoever has a packet that changed, or had it, or is named in a new event.
  accounted_for = after.packets.all_changes(before.packets, (_, was, now) => {
    rules.accounts_follow(before, after, was?.stage.out_with())
      and rules.accounts_follow(before, after, now?.stage.out_with())
  })
    and after.history.all_changes(
      before.history,
      (_, _, event) => rules.accounts_follow(before, after, event?.artisan),
    )
  kept_accounted_for =
    tx.keeps_rule("an artisan's account follows the gold that they're given", accounted_for)
  proved require kept_accounted_for

  charged_by_owner = after.history.all_changes(before.history, (_, _, event) => {
    is_by_owner(tx) or not (event?.entry is some(entry) and entry.charges_something())
  })

  kept_charged_by_owner = tx.keeps_rule("only the owner charges an artisan", charged_by_owner)
  proved require kept_charged_by_owner

  entered = all_steps(before, after, (id, step) => {
    rules.is_entered(step, before.packets.get(id), after.packets.get(id) else return false)
  })

  kept_entered =
    tx.keeps_rule("an entry has its job's figures, and charges what was ruled", entered)
  proved require kept_entered
}

// Rule 9, refunds.
fn keep_refunds(before: State, after: State, edit tx: Tx) {
  refunded_by_owner = after.history.all_changes(before.history, (_, _, event) => {
    is_by_owner(tx) or event?.action is not some(:refund(_))
  })

  kept_refunded_by_owner = tx.keeps_rule("only the owner refunds", refunded_by_owner)
  proved require kept_refunded_by_owner

  within_charges = after.history.all_changes(before.history, ((id, _), _, event) => {
    rules.is_within_charges(before, id, event else return true)
  })

  kept_within_charges = tx.keeps_rule("a refund is no more than was charged", within_charges)
  proved require kept_within_charges

  as_made = after.history.all_changes(before.history, ((id, _), _, event) => {
    rules.records_just_the_refund(before, after, tx, id, event else return true)
  })

  kept_as_made =
    tx.keeps_rule("a refund is recorded as it was made, and leaves its packet alone", as_made)
  proved require kept_as_made
}

// These tie each change to the event that records it, and so to the weighing or the ruling that
// allowed it. Rules 3, 4 and 7 all rest on that.
fn keep_events_true(before: State, after: State, edit tx: Tx) {
  signed = all_steps(before, after, (id, step) => {
    rules.is_signed(step, tx, before.packets.get(id), after.packets.get(id) else return false)
  })

  kept_signed = tx.keeps_rule("an event says who acted, when, and on whose job", signed)
  proved require kept_signed

  as_recorded = all_steps(before, after, (id, step) => {
    now = after.packets.get(id) else return false
    rules.is_as_recorded(step, before.packets.get(id), now, before.rates)
  })

  kept_as_recorded =
    tx.keeps_rule("a packet moves by the step and the weighing in its history", as_recorded)
  proved require kept_as_recorded

  changed = all_steps(before, after, (id, _) => after.packets.get(id) != before.packets.get(id))
  once = after.history.all_changes(before.history, ((id, _), _, _) => {
    after.history.count_under(id) == before.history.count_under(id) + 1
  })

  kept_once =
    tx.keeps_rule("a packet gains one event at a time, and each step changes it", once and changed)
  proved require kept_once
}
