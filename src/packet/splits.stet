// Splitting a packet into parts. The lemmas for its claims are in src/proofs/packet.stet.
part of packet

// One of the packets that a split is to make. Its `route` comes before what's left of the whole's.
pub data Part { id: Text, description: Description, found: Weighing, route: Route }
pub type Parts = List<Part> where 2 <= it.size <= weighing.max_parts

pub fn weighings_of(parts: Parts, scrap_mg: Milligrams) -> Split {
  claim result.scrap_mg == scrap_mg and result.parts.size == parts.size
  claim every i in 0..parts.size { result.parts[i] == parts[i].found }

  Split { parts: parts.map(part => part.found), scrap_mg }
}

// Moves this packet's metal and stones into new packets, and returns those in the parts' order. If
// the parts don't add up, it's held instead, and none is made.
pub fn Packet.split(
  edit self,
  own_id: Str,
  parts: Parts,
  scrap_mg: Milligrams,
  tolerance_mg: Milligrams,
) -> List<Packet> {
  spec found = weighings_of(parts, scrap_mg)
  claim succeeds
    == (can_be_split(old self, parts, found)
      and (not adds_up(old self, found, tolerance_mg)
        or every part in parts { can_be_booked(old self, part.found) }))
  claim if succeeds {
    (@stage is not :held(_)) == adds_up(old self, found, tolerance_mg)
  }

  claim if succeeds {
    self == Packet { ..old self, stage: @stage, account: @account }
  }

  claim if succeeds and @stage is :held(hold) {
    result.is_empty()
      and @account == old @account
      and hold.artisan is none
      and hold.by_artisan is none
      and hold.by_workshop is some(total)
      and weighing.is_total_of(total, found, @stones.size)
  }

  claim if succeeds and @stage is not :held(_) {
    @stage is :split(ids)
      and ids.size == parts.size
      and result.size == parts.size
      and every i in 0..parts.size {
        ids[i] == parts[i].id and is_made_from(result[i], old self, own_id, parts[i])
      }
  }

  // The metal is all in the parts, the scrap or the recorded loss.
  claim if succeeds and @stage is not :held(_) {
    @metal_mg() == result.sum(part => part.metal_mg())
      and @account.issued_mg == old @account.issued_mg
      and @account.added_mg == old @account.added_mg
      and @account.scrap_mg == old @account.scrap_mg + scrap_mg
      and (old self).metal_mg() == @metal_mg() + scrap_mg + @account.loss_mg - old @account.loss_mg
  }

  // However it's cut, no stone is lost or doubled, and no more metal is written off, or conjured
  // up, than the scales could have got wrong.
  claim if succeeds and @stage is not :held(_) {
    have_the_stones_of(result, old self)
      and (@account.loss_mg - old @account.loss_mg).abs() <= tolerance_mg * parts.size
  }

  // Nor can whoever splits it buy more leeway with more parts.
  claim if succeeds {
    off_mg = (@account.loss_mg - old @account.loss_mg).abs()
    off_mg <= 2 * tolerance_mg or off_mg * 500 <= (old self).metal_mg()
  }

  if @stage is not :open | :finished | :withdrawn { fail @stage.out_of_turn() }
  for part in parts { @check_lots(part.found) }
  for part in parts {
    check_length(part.route.size + @to_do.size, :split_too_large)
  }

  total = weighings_of(parts, scrap_mg).total(@stones) else fail refuse(:split_too_large)
  concerns = weighing.concerns_splitting(total, parts.size, @metal_mg(), @stones, tolerance_mg)
  if not concerns.is_empty() {
    @stage = :held(Hold { concerns, by_workshop: total })
    return []
  }

  var made = List<Packet>()
  for done, part in parts {
    invariant made.size == done
    invariant every i in 0..done {
      can_be_booked(self, parts[i].found) and is_made_from(made[i], self, own_id, parts[i])
    }

    made.push(@split_off(own_id, part))
  }

  proof nothing_goes_astray(made, self, own_id, parts, found)
  returned_mg = made.sum(packet => packet.metal_mg())
  @account = @account.followed_by(Balance(issued_mg: @metal_mg(), returned_mg, scrap_mg: scrap_mg))
  @stage = :split(parts.map(part => part.id))
  made
}

spec fn can_be_split(packet: Packet, parts: Parts, found: Split) -> Bool {
  packet.stage is :open | :finished | :withdrawn
    and (every part in parts {
      counts_each_lot(packet, part.found) and part.route.size + packet.to_do.size <= 50
    })
    and weighing.fits_a_weighing(found, packet.stones.size)
}

spec fn adds_up(packet: Packet, found: Split, tolerance_mg: Int) -> Bool {
  off_mg = weighing.gross_found_mg(found) + found.scrap_mg - booked_gross_mg(packet)
  (every lot in 0..packet.stones.size {
    weighing.stones_found(found, lot) == packet.stones[lot].count
  })
    and -tolerance_mg * found.parts.size <= off_mg <= tolerance_mg * found.parts.size
    and off_mg.abs() <= max(2 * tolerance_mg, packet.account.returned_mg / 500)
    and found.scrap_mg * 2 <= packet.account.returned_mg
}

spec fn have_the_stones_of(parts: [Packet], whole: Packet) -> Bool {
  parts.sum(part => part.stones.sum(lot => lot.count)) == whole.stones.sum(lot => lot.count)
    and parts.sum(part => part.stones.sum(lot => lot.count * lot.each_cents))
      == whole.stones.sum(lot => lot.count * lot.each_cents)
}

fn Packet.split_off(self, own_id: Str, part: Part) -> Packet {
  require part.found.stones.size == @stones.size, part.route.size + @to_do.size <= max_operations
  claim succeeds == can_be_booked(self, part.found)
  claim if succeeds { is_made_from(result, self, own_id, part) }

  lots = stones.recounted(@stones, part.found.stones).filter(lot => lot.count > 0)
  var made = Packet(part.description, @fineness, part.found.gross_mg, lots, part.route + @to_do)
  made.split_from = own_id
  if @stage is :withdrawn { made.stage = :withdrawn }
  made
}

pub spec fn is_made_from(made: Packet, whole: Packet, whole_id: Str, part: Part) -> Bool {
  counts_each_lot(whole, part.found)
    and made.stones
      == stones.recounted(whole.stones, part.found.stones).filter(lot => lot.count > 0)
    and booked_gross_mg(made) == part.found.gross_mg
    and made.account.issued_mg == made.account.returned_mg
    and made.account.added_mg == 0
    and made.account.scrap_mg == 0
    and made.description == part.description
    and made.fineness == whole.fineness
    and made.to_do == part.route + whole.to_do
    and made.components.is_empty()
    and made.split_from == whole_id
    and match made.stage {
      :withdrawn => whole.stage is :withdrawn
      :open => whole.stage is not :withdrawn and not made.to_do.is_empty()
      :finished => whole.stage is not :withdrawn and made.to_do.is_empty()
      else => false
    }
}
