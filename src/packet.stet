// A packet of metal and stones, and the steps that take it along its route. Nothing here knows of
// HTTP or of storage.
part packet/stages, packet/handovers, packet/holds
part proofs/packet

import error
import json
import server/store
import ./insurance { Holding }
import ./ledger { Entry, Issued, Movement, Settlement }
import ./metal { Balance, Fineness }
import ./refusal { refuse }
import ./stones { Lots }
import ./terms { Craft, Milligrams, Operation }
import ./weighing { Concern, Split, Weighing }

pub type Description = Text where 1 <= it.size <= 2_000

pub type Note = Text where 1 <= it.size <= 2_000

pub const max_operations = 50

// Each operation's terms are copied as it's put on the route, so they can't change under a job.
pub type Route = List<Operation> where it.size <= max_operations

pub type Packet {
  pub readonly description: Description,
  pub readonly fineness: Fineness,
  pub readonly account: Balance,  // from when it was posted until it was last weighed
  pub readonly stones: Lots,
  pub readonly to_do: Route,
  pub readonly stage: Stage,
  pub readonly components: List<Text> = [],  // the ids of the packets that it was joined from
  pub readonly split_from: Text? = none,     // the id of the packet that it was a part of
}

pub Packet is store.Row

pub fn Packet.new(
  take description: Description,
  fineness: Fineness,
  gross_mg: Milligrams,
  take lots: Lots,
  take route: Route,
) -> Packet {
  claim if succeeds {
    result.gross_mg() == gross_mg and result.account.issued_mg == result.metal_mg()
  }

  metal_mg = metal_in(gross_mg, lots)
  stage = stage_before(route)
  account = Balance(issued_mg: metal_mg, returned_mg: metal_mg)
  Packet { description, fineness, account, stones: lots, to_do: route, stage }
}

// Set stones can't be weighed apart, so a packet is always weighed whole.
fn metal_in(gross_mg: Milligrams, lots: Lots) -> Milligrams {
  Milligrams.of(gross_mg - stones.weight_mg(lots)) else fail refuse(:lighter_than_stones)
}

fn stage_before(to_do: Route) -> Stage {
  if to_do.is_empty() { :finished } else { :open }
}

pub fn Packet.metal_mg(self) -> Milligrams { @account.returned_mg }

pub fn Packet.gross_mg(self) -> Int { @metal_mg() + stones.weight_mg(@stones) }

pub fn Packet.holding(self) -> Holding {
  claim result.pure_gold_ug == @account.returned_mg * @fineness
  claim result.stones_cents == @stones.sum(lot => lot.count * lot.each_cents)

  Holding { pure_gold_ug: @metal_mg() * @fineness, stones_cents: stones.value_cents(@stones) }
}

fn Packet.check_lots(self, found: Weighing) {
  if found.stones.size != @stones.size { fail refuse(:wrong_lots) }
}

// Returns the metal to book for a weighing, and refuses one that's lighter than its stones. So call
// it only once the weighing is known not to hold the packet.
fn Packet.metal_found(self, found: Weighing) -> Milligrams {
  metal_in(found.gross_mg, stones.recounted(@stones, found.stones))
}

// Accounts for the metal from what the books last said to this weighing.
fn Packet.balance_to(self, found: Weighing) -> Balance {
  Balance(
    issued_mg: @metal_mg(),
    returned_mg: @metal_found(found),
    added_mg: found.solder_mg,
    scrap_mg: found.scrap_mg,
  )
}

// Starts a piece that has nothing in it, for its components to be added to. It keeps this fineness
// only if none of them has any metal.
pub fn Packet.piece(
  take description: Description,
  fineness: Fineness,
  take route: Route,
) -> Packet {
  Packet(description, fineness, 0, [], route)
}

// Moves a component's metal and stones into this piece, and puts the work that it had left at the
// end of the route. Any soldering is an operation on the piece's own route, and is weighed like any
// other.
pub fn Packet.absorb(
  edit self,
  own_id: Str,
  edit component: Packet,
  component_id: Str,
  drop_work: Bool = false,
) {
  claim succeeds == can_be_joined(old self, old component, drop_work)
  claim if succeeds {
    @metal_mg() == (old self).metal_mg() + component.metal_mg()
      and @stones == old @stones + component.stones
  }

  // All the metal stays as fine as it was, so no gold is made or lost on paper.
  claim if succeeds and component.metal_mg() > 0 { @fineness == component.fineness }
  claim if succeeds and ((old self).metal_mg() > 0 or component.metal_mg() == 0) {
    @fineness == old @fineness
  }

  claim if succeeds {
    @to_do == if drop_work { old @to_do } else { old @to_do + component.to_do }
  }

  if component.stage is not :finished | :withdrawn { fail component.stage.out_of_turn() }
  if component.metal_mg() > 0 and component.fineness != @fineness {
    if @metal_mg() > 0 { fail refuse(:mixed_fineness) }
    @fineness = component.fineness
  }

  lots = Lots.of(@stones + component.stones) else fail refuse(:piece_too_large)
  if Milligrams.of(@gross_mg() + component.gross_mg()) is none { fail refuse(:piece_too_large) }

  if not drop_work {
    if @to_do.size + component.to_do.size > max_operations { fail refuse(:too_much_work) }
    @to_do.extend(component.to_do)
    @stage = stage_before(@to_do)
  }

  metal_mg = @metal_mg() + component.metal_mg()
  @account = Balance(issued_mg: metal_mg, returned_mg: metal_mg)
  @stones = lots
  @components.push(component_id)
  component.stage = :joined(own_id)
}

// The metal that this packet took over from its components, less what it passed on to a piece.
pub fn Packet.joined_mg(self) -> Int {
  taken_mg = if @components.is_empty() { 0 } else { @account.issued_mg }
  if @stage is :joined(_) { taken_mg - @metal_mg() } else { taken_mg }
}

// One of the packets that a split is to make. Its `route` comes before what's left of the whole's.
pub data Part { id: Text, description: Description, found: Weighing, route: Route }
pub type Parts = List<Part> where 2 <= it.size <= weighing.max_parts

pub fn weighings_of(parts: Parts, scrap_mg: Milligrams) -> Split {
  claim result.scrap_mg == scrap_mg and result.parts.size == parts.size
  claim every i in 0..parts.size { result.parts[i] == parts[i].found }

  Split { parts: parts.map(part => part.found), scrap_mg }
}

// Moves this packet's metal and stones into new packets, and returns those in the parts' order. If
// the parts don't add up, it's held instead, and none is made.
pub fn Packet.split(
  edit self,
  own_id: Str,
  parts: Parts,
  scrap_mg: Milligrams,
  tolerance_mg: Milligrams,
) -> List<Packet> {
  spec found = weighings_of(parts, scrap_mg)
  claim succeeds
    == (can_be_split(old self, parts, found)
      and (not adds_up(old self, found, tolerance_mg)
        or every part in parts { can_be_booked(old self, part.found) }))
  claim if succeeds {
    (@stage is not :held(_)) == adds_up(old self, found, tolerance_mg)
  }

  claim if succeeds {
    self == Packet { ..old self, stage: @stage, account: @account }
  }

  claim if succeeds and @stage is :held(hold) {
    result.is_empty()
      and @account == old @account
      and hold.artisan is none
      and hold.by_artisan is none
      and hold.by_workshop is some(total)
      and weighing.is_total_of(total, found, @stones.size)
  }

  claim if succeeds and @stage is not :held(_) {
    @stage is :split(ids)
      and ids.size == parts.size
      and result.size == parts.size
      and every i in 0..parts.size {
        ids[i] == parts[i].id and is_made_from(result[i], old self, own_id, parts[i])
      }
  }

  // The metal is all in the parts, the scrap or the recorded loss.
  claim if succeeds and @stage is not :held(_) {
    @metal_mg() == result.sum(part => part.metal_mg())
      and @account.issued_mg == old @account.issued_mg
      and @account.added_mg == old @account.added_mg
      and @account.scrap_mg == old @account.scrap_mg + scrap_mg
      and (old self).metal_mg() == @metal_mg() + scrap_mg + @account.loss_mg - old @account.loss_mg
  }

  // However it's cut, no stone is lost or doubled, and no more metal is written off, or conjured
  // up, than the scales could have got wrong.
  claim if succeeds and @stage is not :held(_) {
    have_the_stones_of(result, old self)
      and (@account.loss_mg - old @account.loss_mg).abs() <= tolerance_mg * parts.size
  }

  // Nor can whoever splits it buy more leeway with more parts.
  claim if succeeds {
    off_mg = (@account.loss_mg - old @account.loss_mg).abs()
    off_mg <= 2 * tolerance_mg or off_mg * 500 <= (old self).metal_mg()
  }

  if @stage is not :open | :finished | :withdrawn { fail @stage.out_of_turn() }
  for part in parts { @check_lots(part.found) }
  if parts.any(part => part.route.size + @to_do.size > max_operations) {
    fail refuse(:split_too_large)
  }

  total = weighings_of(parts, scrap_mg).total(@stones) else fail refuse(:split_too_large)
  concerns = weighing.concerns_splitting(total, parts.size, @metal_mg(), @stones, tolerance_mg)
  if not concerns.is_empty() {
    @stage = :held(Hold { concerns, by_workshop: total })
    return []
  }

  var made = List<Packet>()
  for done, part in parts {
    invariant made.size == done
    invariant every i in 0..done {
      can_be_booked(self, parts[i].found) and is_made_from(made[i], self, own_id, parts[i])
    }

    made.push(@split_off(own_id, part))
  }

  proof nothing_goes_astray(made, self, own_id, parts, found)
  returned_mg = made.sum(packet => packet.metal_mg())
  @account = @account.followed_by(Balance(issued_mg: @metal_mg(), returned_mg, scrap_mg: scrap_mg))
  @stage = :split(parts.map(part => part.id))
  made
}

fn Packet.split_off(self, own_id: Str, part: Part) -> Packet {
  require part.found.stones.size == @stones.size, part.route.size + @to_do.size <= max_operations
  claim succeeds == can_be_booked(self, part.found)
  claim if succeeds { is_made_from(result, self, own_id, part) }

  lots = stones.recounted(@stones, part.found.stones).filter(lot => lot.count > 0)
  var made = Packet(part.description, @fineness, part.found.gross_mg, lots, part.route + @to_do)
  made.split_from = own_id
  if @stage is :withdrawn { made.stage = :withdrawn }
  made
}

// Refuses a packet that can't take more work. That includes a held one, since putting it on the
// board would lift the hold with no ruling.
pub fn Packet.check_takes_work(self) {
  claim succeeds == (@stage is :open | :finished | :withdrawn)

  is_mid_job = @stage is :held(hold) and hold.artisan is not none and hold.by_workshop is none
  if is_mid_job { fail refuse(:wrong_stage) }
  if @stage is not :open | :finished | :withdrawn { fail @stage.out_of_turn() }
}

pub type AddedRoute = Route where not it.is_empty()

// Puts these operations ahead of all that the packet has left, and puts it on the board.
pub fn Packet.add_work(edit self, route: AddedRoute) {
  claim succeeds
    == (old @stage is :open | :finished | :withdrawn and route.size + (old @to_do).size <= 50)
  claim if succeeds {
    self == Packet { ..old self, to_do: route + old @to_do, stage: :open }
  }

  // Whatever is asked for, a job that's under way or in doubt isn't disturbed.
  claim if (old @stage).artisan() is not none or old @stage is :held(_) { self == old self }

  @check_takes_work()
  if route.size + @to_do.size > max_operations { fail refuse(:route_too_long) }
  @to_do = route + @to_do
  @stage = :open
}

// What the claims above mean, in terms of what the scale and the eye can see.

spec fn has_the_stones(packet: Packet, found: Weighing) -> Bool {
  found.stones.size == packet.stones.size
    and every i in 0..packet.stones.size { found.stones[i] == packet.stones[i].count }
}

spec fn booked_gross_mg(packet: Packet) -> Int {
  packet.account.returned_mg + packet.stones.sum(lot => lot.count * lot.each_mg)
}

// This is all that's asked of a weighing before it's recorded, since the worst are the ones that
// the owner most needs to see.
spec fn counts_each_lot(packet: Packet, found: Weighing) -> Bool {
  found.stones.size == packet.stones.size
}

// A weighing can be booked only if it's no lighter than the stones that it counts.
spec fn can_be_booked(packet: Packet, found: Weighing) -> Bool {
  counts_each_lot(packet, found)
    and found.gross_mg
      >= stones.recounted(packet.stones, found.stones).sum(lot => lot.count * lot.each_mg)
}

spec fn can_be_joined(piece: Packet, component: Packet, drop_work: Bool) -> Bool {
  component.stage is :finished | :withdrawn
    and (component.fineness == piece.fineness
      or component.account.returned_mg == 0
      or piece.account.returned_mg == 0)
    and piece.stones.size + component.stones.size <= 100
    and booked_gross_mg(piece) + booked_gross_mg(component) <= 100_000_000
    and (drop_work or piece.to_do.size + component.to_do.size <= 50)
}

spec fn can_be_split(packet: Packet, parts: Parts, found: Split) -> Bool {
  packet.stage is :open | :finished | :withdrawn
    and (every part in parts {
      counts_each_lot(packet, part.found) and part.route.size + packet.to_do.size <= 50
    })
    and weighing.fits_a_weighing(found, packet.stones.size)
}

spec fn adds_up(packet: Packet, found: Split, tolerance_mg: Int) -> Bool {
  off_mg = weighing.gross_found_mg(found) + found.scrap_mg - booked_gross_mg(packet)
  (every lot in 0..packet.stones.size {
    weighing.stones_found(found, lot) == packet.stones[lot].count
  })
    and -tolerance_mg * found.parts.size <= off_mg <= tolerance_mg * found.parts.size
    and off_mg.abs() <= max(2 * tolerance_mg, packet.account.returned_mg / 500)
    and found.scrap_mg * 2 <= packet.account.returned_mg
}

pub spec fn is_made_from(made: Packet, whole: Packet, whole_id: Str, part: Part) -> Bool {
  counts_each_lot(whole, part.found)
    and made.stones
      == stones.recounted(whole.stones, part.found.stones).filter(lot => lot.count > 0)
    and booked_gross_mg(made) == part.found.gross_mg
    and made.account.issued_mg == made.account.returned_mg
    and made.account.added_mg == 0
    and made.account.scrap_mg == 0
    and made.description == part.description
    and made.fineness == whole.fineness
    and made.to_do == part.route + whole.to_do
    and made.components.is_empty()
    and made.split_from == whole_id
    and match made.stage {
      :withdrawn => whole.stage is :withdrawn
      :open => whole.stage is not :withdrawn and not made.to_do.is_empty()
      :finished => whole.stage is not :withdrawn and made.to_do.is_empty()
      else => false
    }
}

spec fn have_the_stones_of(parts: [Packet], whole: Packet) -> Bool {
  parts.sum(part => part.stones.sum(lot => lot.count)) == whole.stones.sum(lot => lot.count)
    and parts.sum(part => part.stones.sum(lot => lot.count * lot.each_cents))
      == whole.stones.sum(lot => lot.count * lot.each_cents)
}
