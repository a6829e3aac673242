// A packet of metal and stones. The steps that take it along its route are in src/packet/, and
// nothing here or there knows of HTTP or of storage.
//
// A `spec fn` says what a claim means, in terms of what the scale and the eye can see. It repeats
// the code beside it on purpose, so that one slip can't change both.
part packet/stages, packet/handovers, packet/holds, packet/joins, packet/splits, packet/added_work
part proofs/packet

import error
import json
import server/store
import ./insurance { Holding }
import ./ledger { Entry, Issued, Movement, Settlement }
import ./metal { Balance, Fineness }
import ./refusal { refuse }
import ./route { Route, check_length, max_operations }
import ./stones { Lots }
import ./terms { Craft, Milligrams, Operation }
import ./weighing { Concern, Split, Weighing }

pub type Description = Text where 1 <= it.size <= 2_000

pub type Note = Text where 1 <= it.size <= 2_000

pub type Packet {
  pub readonly description: Description,
  pub readonly fineness: Fineness,
  pub readonly account: Balance,  // from when it was posted until it was last weighed
  pub readonly stones: Lots,
  pub readonly to_do: Route,
  pub readonly stage: Stage,
  pub readonly components: List<Text> = [],  // the ids of the packets that it was joined from
  pub readonly split_from: Text? = none,     // the id of the packet that it was a part of
}

pub Packet is store.Row

pub fn Packet.new(
  take description: Description,
  fineness: Fineness,
  gross_mg: Milligrams,
  take lots: Lots,
  take route: Route,
) -> Packet {
  claim if succeeds {
    result.gross_mg() == gross_mg and result.account.issued_mg == result.metal_mg()
  }

  metal_mg = metal_in(gross_mg, lots)
  stage = stage_before(route)
  account = Balance(issued_mg: metal_mg, returned_mg: metal_mg)
  Packet { description, fineness, account, stones: lots, to_do: route, stage }
}

// Set stones can't be weighed apart, so a packet is always weighed whole.
fn metal_in(gross_mg: Milligrams, lots: Lots) -> Milligrams {
  Milligrams.of(gross_mg - stones.weight_mg(lots)) else fail refuse(:lighter_than_stones)
}

fn stage_before(to_do: Route) -> Stage {
  if to_do.is_empty() { :finished } else { :open }
}

pub fn Packet.metal_mg(self) -> Milligrams { @account.returned_mg }

pub fn Packet.gross_mg(self) -> Int { @metal_mg() + stones.weight_mg(@stones) }

spec fn booked_gross_mg(packet: Packet) -> Int {
  packet.account.returned_mg + packet.stones.sum(lot => lot.count * lot.each_mg)
}

pub fn Packet.holding(self) -> Holding {
  claim result.pure_gold_ug == @account.returned_mg * @fineness
  claim result.stones_cents == @stones.sum(lot => lot.count * lot.each_cents)

  Holding { pure_gold_ug: @metal_mg() * @fineness, stones_cents: stones.value_cents(@stones) }
}

fn Packet.check_lots(self, found: Weighing) {
  if found.stones.size != @stones.size { fail refuse(:wrong_lots) }
}

// This is all that's asked of a weighing before it's recorded, since the worst are the ones that
// the owner most needs to see.
spec fn counts_each_lot(packet: Packet, found: Weighing) -> Bool {
  found.stones.size == packet.stones.size
}

spec fn has_the_stones(packet: Packet, found: Weighing) -> Bool {
  found.stones.size == packet.stones.size
    and every i in 0..packet.stones.size { found.stones[i] == packet.stones[i].count }
}

// Returns the metal to book for a weighing, and refuses one that's lighter than its stones. So call
// it only once the weighing is known not to hold the packet.
fn Packet.metal_found(self, found: Weighing) -> Milligrams {
  metal_in(found.gross_mg, stones.recounted(@stones, found.stones))
}

// A weighing can be booked only if it's no lighter than the stones that it counts.
spec fn can_be_booked(packet: Packet, found: Weighing) -> Bool {
  counts_each_lot(packet, found)
    and found.gross_mg
      >= stones.recounted(packet.stones, found.stones).sum(lot => lot.count * lot.each_mg)
}

// Accounts for the metal from what the books last said to this weighing.
fn Packet.balance_to(self, found: Weighing) -> Balance {
  Balance(
    issued_mg: @metal_mg(),
    returned_mg: @metal_found(found),
    added_mg: found.solder_mg,
    scrap_mg: found.scrap_mg,
  )
}
