// The tests that `State.rules` makes of every change. They work from the stored fields, and not by
// the functions that the routes decide with, so that one slip can't change both a route and its
// rule. They do ask a stage for its artisan, and the state how far a job has got and what's been
// charged, so those methods have claims of their own.
import server/saved_state { Tx }
import ./access
import ./history { Action, Event }
import ./ledger { Settlement }
import ./packet { Hold, Packet, Stage }
import ./state { State }
import ./stones { Count, Lot }
import ./terms { Operation, Rates }
import ./weighing { Split, Weighing }

// Whether all that the artisan holds is within their insured value, in millionths of a cent.
pub fn is_within_cover(state: State, id: Str) -> Bool {
  insured_cents = state.artisans.get(id)?.insured_cents else return false
  cents_per_gram = state.rates?.gold_cents_per_gram else return false
  gold_ug = i128(state.packets.sum_by(it => it.artisan_gold, id))
  stones_cents = i128(state.packets.sum_by(it => it.artisan_stones, id))
  gold_ug * cents_per_gram + stones_cents * 1_000_000 <= i128(insured_cents) * 1_000_000
}

// Whether the person who makes this change may bring a packet to its stage from the one before.
pub fn is_in_turn(state: State, tx: Tx, before: Packet?, packet: Packet) -> Bool {
  was = before?.stage
  by_staff = tx.role >= access.clerk_role
  match packet.stage {
    :claimed(id) => id == tx.user_id and was is some(:open) and has_its_craft(state, id, packet)
    :issued(id) | :at_bench(id) if was is some(:held(hold)) => by_staff and hold.artisan == id
    :issued(id) => by_staff and was == some(:claimed(id)) and has_its_craft(state, id, packet)
    :at_bench(id) => id == tx.user_id and was == some(:issued(id))
    :returning(id, _) => id == tx.user_id and was == some(:at_bench(id))

    // All that a hold can gain is its artisan's first weighing.
    :held(hold) if was is some(:held(earlier)) =>
      earlier.artisan == tx.user_id and Hold { ..hold, by_artisan: none } == earlier
    :held(hold) => hold.artisan == was?.out_with()
      and was is not some(:joined(_) | :split(_))
      and (by_staff or was == some(:issued(tx.user_id)))

    // A job ends only when the workshop weighs the packet in, or by a ruling.
    :open | :finished => match was {
      none | some(:open | :finished | :returning(_, _) | :held(_)) => by_staff
      some(:claimed(id)) => by_staff or id == tx.user_id
      some(:withdrawn) => by_staff and before is some(earlier) and gains_work(earlier, packet)
      some(:issued(_) | :at_bench(_) | :joined(_) | :split(_)) => false
    }
    :withdrawn => was is some(:held(_)) or (was is none and packet.split_from is not none)
    :joined(_) => by_staff and was is some(:finished | :withdrawn)
    :split(_) => by_staff and was is some(:open | :finished | :withdrawn)
  }
}

fn has_its_craft(state: State, id: Str, packet: Packet) -> Bool {
  state.artisans.get(id) is some(artisan)
    and packet.to_do.first() is some(operation)
    and artisan.crafts.has(operation.craft)
}

// Whether a job that carries on after a hold has skipped no weighing and undone no return, and its
// packet is otherwise as it was.
pub fn resumes_in_place(before: State, id: Str, was: Packet, now: Packet) -> Bool {
  if was.stage is not :held(_) or now.stage is not :issued(_) | :at_bench(_) { return true }

  (before.progress(id), now.stage) is (some(:issued), :issued(_)) | (some(:received), :at_bench(_))
    and now.stones == was.stones
    and now.account == was.account
}

// Whether a packet that was coming back is now held, or else has all its stones, is booked much as
// its artisan weighed it, and is within its operation's terms.
pub fn is_sound_or_held(was: Packet, now: Packet, rates: Rates?) -> Bool {
  :returning(_, declared) = was.stage else return true
  if now.stage is :held(_) { return true }

  operation = was.to_do.first() else return false
  tolerance_mg = rates?.scale_tolerance_mg else return false
  scrap_mg = now.account.scrap_mg - was.account.scrap_mg
  loss_mg = was.account.returned_mg + declared.solder_mg - now.account.returned_mg - scrap_mg
  has_the_stones(was, declared)
    and now.stones == was.stones
    and (gross_mg(now) - declared.gross_mg).abs() <= tolerance_mg
    and (scrap_mg - declared.scrap_mg).abs() <= tolerance_mg
    and now.account.added_mg - was.account.added_mg == declared.solder_mg
    and declared.solder_mg <= operation.max_solder_mg
    and loss_mg >= -tolerance_mg
    and loss_mg * 10_000 <= was.account.returned_mg * operation.normal_loss_bp
    and scrap_mg * 10_000 <= was.account.returned_mg * operation.max_scrap_bp
}

// Whether the packet still has the same stones and the same metal, but for what this step may
// change.
pub fn keeps_contents(was: Packet, now: Packet, rates: Rates?) -> Bool {
  if now.fineness != was.fineness or now.account.issued_mg != was.account.issued_mg { return false }
  if now.stage is :held(_) {
    return now.stones == was.stones and now.account == was.account
  }

  match was.stage {
    :held(_) => now.stones.size == was.stones.size and every i in 0..was.stones.size {
      (lot, left) = (was.stones[i], now.stones[i])
      left.count <= lot.count and left == Lot { ..lot, count: left.count }
    }

    // `is_sound_or_held` limits the metal.
    :returning(_, _) => now.stones == was.stones

    // So do `adds_up` and `passes_all_to_parts`.
    _ if now.stage is :split(_) => now.stones == was.stones
    :claimed(_) if now.stage is :issued(_) => now.stones == was.stones
      and now.account.added_mg == was.account.added_mg
      and now.account.scrap_mg == was.account.scrap_mg
      and rates?.scale_tolerance_mg is some(tolerance_mg)
      and (now.account.returned_mg - was.account.returned_mg).abs() <= tolerance_mg
    else => now.stones == was.stones and now.account == was.account
  }
}

// Whether the packet has skipped no operation, and will repeat none unless the owner has ruled so
// or it's added again.
pub fn follows_route(was: Packet?, now: Packet) -> Bool {
  if now.stage is :finished and not now.to_do.is_empty() { return false }
  before = was else return true

  is_same = now.to_do == before.to_do
  is_one_on = not before.to_do.is_empty() and now.to_do == before.to_do[1..]
  job_ends = before.stage.out_with() is not none and now.stage.out_with() is none
  if not job_ends { return is_same or gains_work(before, now) }
  is_one_on or (is_same and before.stage is :held(_))
}

// Whether a packet that nobody had is now on the board, with more to do ahead of all that it had.
fn gains_work(was: Packet, now: Packet) -> Bool {
  added = now.to_do.size - was.to_do.size
  was.stage is :open | :finished | :withdrawn
    and now.stage is :open
    and added > 0
    and now.to_do[added..] == was.to_do
}

// Whether the operations that this event added are just those that it names, on today's terms.
pub fn adds_as_named(before: State, after: State, id: Str, event: Event) -> Bool {
  :add_work(work) = event.action else return true
  was = before.packets.get(id) else return false
  now = after.packets.get(id) else return false
  now.to_do.size == work.route.size + was.to_do.size
    and every i in 0..work.route.size { before.operations.get(work.route[i]) == now.to_do[i] }
}

// Whether a change that joins packets leaves the workshop with as many stones, of the same value,
// and puts each component in a piece, which is as fine if the component has any metal.
pub fn joins_keep_stones_and_fineness(before: State, after: State) -> Bool {
  joins_nothing = after.packets.all_changes(before.packets, (_, was, now) => {
    packet = now else return true
    packet.stage is not :joined(_) and (was is not none or packet.components.is_empty())
  })

  if joins_nothing { return true }

  after.packets.total_change(before.packets, packet => own_stones(packet)) == 0
    and after.packets.total_change(before.packets, packet => own_stones_cents(packet)) == 0
    and after.packets.all_changes(before.packets, (_, _, now) => {
      packet = now else return true
      :joined(id) = packet.stage else return true
      piece = after.packets.get(id) else return false
      packet.account.returned_mg == 0 or piece.fineness == packet.fineness
    })
}

// A packet that's joined or split still lists its stones, but they're the piece's or the parts'.
pub fn own_stones(packet: Packet) -> Int {
  if packet.stage is :joined(_) | :split(_) { 0 } else { stone_count(packet) }
}

pub fn own_stones_cents(packet: Packet) -> Int {
  if packet.stage is :joined(_) | :split(_) { 0 } else { stones_cents(packet) }
}

// Whether a packet that this event split has a new part for each weighing, and has booked just
// their metal as returned.
pub fn passes_all_to_parts(before: State, after: State, id: Str, event: Event) -> Bool {
  now = after.packets.get(id) else return true
  :split(ids) = now.stage else return true
  was = before.packets.get(id) else return false
  :split(split) = event.action else return false
  ids.size == split.parts.size
    and (every i in 0..ids.size {
      every earlier in 0..i { ids[earlier] != ids[i] }
    })
    and (every i in 0..ids.size {
      before.packets.get(ids[i]) is none
        and after.packets.get(ids[i]) is some(part)
        and is_part_of(part, id, was, split.parts[i])
    })
    and now.account.returned_mg == ids.sum(part => metal_of(after, part))
}

pub fn metal_of(state: State, id: Str) -> Int { state.packets.get(id)?.account.returned_mg else 0 }

// Whether a part has the stones and the weight that were found, and has no easier way ahead of it
// than the whole had.
pub fn is_part_of(part: Packet, whole_id: Str, whole: Packet, found: Weighing) -> Bool {
  if found.stones.size != whole.stones.size or part.to_do.size < whole.to_do.size { return false }

  part.split_from == whole_id
    and part.fineness == whole.fineness
    and part.stones == as_counted(whole, found).filter(lot => lot.count > 0)
    and gross_mg(part) == found.gross_mg
    and part.account.issued_mg == part.account.returned_mg
    and part.account.added_mg == 0
    and part.account.scrap_mg == 0
    and part.to_do[part.to_do.size - whole.to_do.size..] == whole.to_do
    and (part.stage is :withdrawn) == (whole.stage is :withdrawn)
    and part.stage is :open | :finished | :withdrawn
}

pub fn as_counted(packet: Packet, found: Weighing) -> List<Lot> {
  require found.stones.size == packet.stones.size

  List.filled_by(packet.stones.size, i => Lot { ..packet.stones[i], count: found.stones[i] })
}

// Whether a packet names another as its whole just if that one's split made it.
pub fn keeps_origin(before: State, after: State, id: Str, was: Packet?, now: Packet) -> Bool {
  if was is some(earlier) { return now.split_from == earlier.split_from }
  whole_id = now.split_from else return true
  before.packets.get(whole_id)?.stage is not some(:split(_))
    and after.packets.get(whole_id)?.stage is some(:split(ids))
    and ids.any(part => part == id)
}

// An event's artisan is the one who may read it, and whose statement has its entry.
pub fn is_signed(event: Event, tx: Tx, was: Packet?, now: Packet) -> Bool {
  event.by == tx.user_id
    and event.at == tx.now
    and event.artisan == (was?.stage.artisan() else now.stage.artisan())
}

// Whether the packet has moved as this event says. Every change to a packet has an event, so
// there's no way on but by one of these actions.
pub fn is_as_recorded(event: Event, was: Packet?, now: Packet, rates: Rates?) -> Bool {
  Event { action, stage, .. } = event
  if stage != now.stage.label() { return false }
  before = was else return starts_as_recorded(action, now)
  if now.stage is :held(hold) { return is_held_as_recorded(action, before.stage, hold) }

  match action {
    :post | :hold(_) | :refund(_) => false
    :claim_packet => now.stage is :claimed(_)
    :release => before.stage is :claimed(_) and now.stage is :open
    :issue(found) => before.stage is :claimed(_)
      and now.stage is :issued(_)
      and is_booked_as_weighed(found, before, now)
    :receive(found) =>
      before.stage is :issued(_) and now.stage is :at_bench(_) and agrees_with(found, now, rates)
    :hand_back(found) => now.stage is :returning(_, declared) and declared == found
    :check_in(found) =>
      before.stage is :returning(_, _) and is_booked_as_weighed(found, before, now)
    :rule(ruling) => before.stage is :held(_)
      and now.stage.out_with() is none
      and is_booked_as_weighed(ruling.found, before, now)
      and now.account.added_mg == before.account.added_mg + ruling.found.solder_mg
      and (now.stage is :withdrawn) == (ruling.course is :withdraw)
      and (now.to_do.size < before.to_do.size) == (ruling.course is :next_operation)
    :join => now.stage is :joined(_)
    :resume(_) => before.stage is :held(_) and now.stage is :issued(_) | :at_bench(_)
    :split(split) => now.stage is :split(_)
      and adds_up(split, before, rates)
      and now.account.added_mg == before.account.added_mg
      and now.account.scrap_mg == before.account.scrap_mg + split.scrap_mg
    :add_work(_) => gains_work(before, now)
  }
}

fn starts_as_recorded(action: Action, packet: Packet) -> Bool {
  if packet.split_from is none { return action is :post | :join }

  action is :split(split)
    and split.parts is [found]
    and has_the_stones(packet, found)
    and gross_mg(packet) == found.gross_mg
}

// Whether the parts have each of the packet's stones once, and weigh what it did, with no more than
// half of its metal as scrap.
pub fn adds_up(split: Split, packet: Packet, rates: Rates?) -> Bool {
  tolerance_mg = rates?.scale_tolerance_mg else return false
  off_mg = (split.parts.sum(part => part.gross_mg) + split.scrap_mg - gross_mg(packet)).abs()
  counts_add_up_to(split, packet.stones.map(lot => lot.count))
    and off_mg <= tolerance_mg * split.parts.size
    and (off_mg <= 2 * tolerance_mg or off_mg * 500 <= packet.account.returned_mg)
    and split.scrap_mg * 2 <= packet.account.returned_mg
}

fn counts_add_up_to(split: Split, counts: [Count]) -> Bool {
  (split.parts.all(part => part.stones.size == counts.size))
    and every lot in 0..counts.size { split.parts.sum(part => part.stones[lot]) == counts[lot] }
}

// The owner rules from the hold's two weighings, so each has to be what that side recorded.
pub fn is_held_as_recorded(action: Action, was: Stage, hold: Hold) -> Bool {
  Hold { by_artisan, by_workshop, .. } = hold
  declared: Weighing? = if was is :returning(_, found) { found } else { none }
  match action {
    :issue(found) => was is :claimed(_) and by_workshop == found and by_artisan is none
    :receive(found) => was is :issued(_) and by_artisan == found and by_workshop is none
    :hand_back(found) => was is :held(_) and by_artisan == found
    :check_in(found) => by_artisan == declared
      and by_workshop == Weighing { ..found, solder_mg: declared?.solder_mg else return false }
    :hold(_) => was is not :held(_) and by_artisan == declared and by_workshop is none
    :split(split) => was is :open | :finished | :withdrawn
      and by_artisan is none
      and by_workshop is some(total)
      and counts_add_up_to(split, total.stones)
      and total.gross_mg == split.parts.sum(part => part.gross_mg)
      and total.scrap_mg == split.scrap_mg
      and total.solder_mg == 0
    :post | :claim_packet | :release | :rule(_) | :join | :resume(_) | :add_work(_) => false
    :refund(_) => false
  }
}

fn is_booked_as_weighed(found: Weighing, was: Packet, now: Packet) -> Bool {
  has_the_stones(now, found)
    and gross_mg(now) == found.gross_mg
    and now.account.scrap_mg == was.account.scrap_mg + found.scrap_mg
}

fn agrees_with(found: Weighing, packet: Packet, rates: Rates?) -> Bool {
  tolerance_mg = rates?.scale_tolerance_mg else return false
  has_the_stones(packet, found) and (found.gross_mg - gross_mg(packet)).abs() <= tolerance_mg
}

// Whether a job that began or ended has an entry, which agrees with the packet's own books.
pub fn is_entered(event: Event, was: Packet?, now: Packet) -> Bool {
  before = was else return event.entry is none
  (was_out, is_out) = (before.stage.out_with() is not none, now.stage.out_with() is not none)
  entry = event.entry else return was_out == is_out
  operation = before.to_do.first() else return false
  if entry.operation != operation.name or entry.fineness != before.fineness { return false }

  match entry.movement {
    :issued(issued) => not was_out and is_out and issued.metal_mg == now.account.returned_mg
    :settled(settled) => {
      is_charged = event.action is :rule(ruling) and ruling.charge_artisan
      was_out and not is_out and is_settled(settled, before, now, operation, is_charged)
    }
    :refunded(_) => false
  }
}

fn is_settled(
  settled: Settlement,
  was: Packet,
  now: Packet,
  operation: Operation,
  is_charged: Bool,
) -> Bool {
  job = settled.metal
  excess_mg = max(job.loss_mg - settled.normal_loss_mg, 0)
  missing_cents = stones_cents(was) - stones_cents(now)
  job.issued_mg == was.account.returned_mg
    and job.returned_mg == now.account.returned_mg
    and job.added_mg == now.account.added_mg - was.account.added_mg
    and job.scrap_mg == now.account.scrap_mg - was.account.scrap_mg
    and settled.normal_loss_mg == job.issued_mg * operation.normal_loss_bp / 10_000
    and settled.missing_stones == stone_count(was) - stone_count(now)
    and settled.charged_mg == (if is_charged { excess_mg } else { 0 })
    and settled.charged_stones_cents == (if is_charged { missing_cents } else { 0 })
}

// Whether a refund has left its packet as it was, and its event says who made it, when and for
// whom, with an entry of just its figures.
pub fn records_just_the_refund(before: State, after: State, tx: Tx, id: Str, event: Event) -> Bool {
  :refund(refund) = event.action else return true
  packet = after.packets.get(id) else return false
  before.packets.get(id) == packet
    and event.by == tx.user_id
    and event.at == tx.now
    and event.artisan == refund.artisan
    and event.stage == packet.stage.label()
    and event.entry is some(entry)
    and entry.fineness == packet.fineness
    and entry.movement is :refunded(refunded)
    and refunded.metal_mg == refund.metal_mg
    and refunded.stones_cents == refund.stones_cents
}

// Whether this event gives back no more than its artisan still stood charged on this packet.
pub fn is_within_charges(before: State, id: Str, event: Event) -> Bool {
  some(:refunded(refunded)) = event.entry?.movement else return true
  charges = before.charges(id, event.artisan else return false)
  refunded.metal_mg <= charges.metal_mg and refunded.stones_cents <= charges.stones_cents
}

fn stone_count(packet: Packet) -> Int { packet.stones.sum(lot => lot.count) }

fn stones_cents(packet: Packet) -> Int { packet.stones.sum(lot => lot.count * lot.each_cents) }

fn has_the_stones(packet: Packet, found: Weighing) -> Bool {
  found.stones.size == packet.stones.size
    and every i in 0..packet.stones.size { found.stones[i] == packet.stones[i].count }
}

fn gross_mg(packet: Packet) -> Int {
  packet.account.returned_mg + packet.stones.sum(lot => lot.count * lot.each_mg)
}

// Whether this artisan's account has moved by just as much gold as their packets have.
pub fn accounts_follow(before: State, after: State, who: Text?) -> Bool {
  artisan = who else return true
  after.packets.total_change(before.packets, packet => packet.outstanding_ug(artisan))
    == after.history.total_change(before.history, event => event.outstanding_ug(artisan))
}
