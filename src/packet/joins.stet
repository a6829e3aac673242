// Joining components into a piece.
part of packet

// Starts a piece that has nothing in it, for its components to be added to. It keeps this fineness
// only if none of them has any metal.
pub fn Packet.piece(
  take description: Description,
  fineness: Fineness,
  take route: Route,
) -> Packet {
  Packet(description, fineness, 0, [], route)
}

// Moves a component's metal and stones into this piece, and puts the work that it had left at the
// end of the route. Any soldering is an operation on the piece's own route, and is weighed like any
// other.
pub fn Packet.absorb(
  edit self,
  own_id: Str,
  edit component: Packet,
  component_id: Str,
  drop_work: Bool = false,
) {
  claim succeeds == can_be_joined(old self, old component, drop_work)
  claim if succeeds {
    @metal_mg() == (old self).metal_mg() + component.metal_mg()
      and @stones == old @stones + component.stones
  }

  // All the metal stays as fine as it was, so no gold is made or lost on paper.
  claim if succeeds and component.metal_mg() > 0 { @fineness == component.fineness }
  claim if succeeds and ((old self).metal_mg() > 0 or component.metal_mg() == 0) {
    @fineness == old @fineness
  }

  claim if succeeds {
    @to_do == if drop_work { old @to_do } else { old @to_do + component.to_do }
  }

  if component.stage is not :finished | :withdrawn { fail component.stage.out_of_turn() }
  if component.metal_mg() > 0 and component.fineness != @fineness {
    if @metal_mg() > 0 { fail refuse(:mixed_fineness) }
    @fineness = component.fineness
  }

  lots = Lots.of(@stones + component.stones) else fail refuse(:piece_too_large)
  if Milligrams.of(@gross_mg() + component.gross_mg()) is none { fail refuse(:piece_too_large) }

  if not drop_work {
    check_length(@to_do.size + component.to_do.size, :piece_route_too_long)
    @to_do.extend(component.to_do)
    @stage = stage_before(@to_do)
  }

  metal_mg = @metal_mg() + component.metal_mg()
  @account = Balance(issued_mg: metal_mg, returned_mg: metal_mg)
  @stones = lots
  @components.push(component_id)
  component.stage = :joined(own_id)
}

spec fn can_be_joined(piece: Packet, component: Packet, drop_work: Bool) -> Bool {
  component.stage is :finished | :withdrawn
    and (component.fineness == piece.fineness
      or component.account.returned_mg == 0
      or piece.account.returned_mg == 0)
    and piece.stones.size + component.stones.size <= 100
    and booked_gross_mg(piece) + booked_gross_mg(component) <= 100_000_000
    and (drop_work or piece.to_do.size + component.to_do.size <= 50)
}

// The metal that this packet took over from its components, less what it passed on to a piece.
pub fn Packet.joined_mg(self) -> Int {
  taken_mg = if @components.is_empty() { 0 } else { @account.issued_mg }
  if @stage is :joined(_) { taken_mg - @metal_mg() } else { taken_mg }
}
