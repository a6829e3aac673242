// What a join does to the stored data, as the proof of `State.rules` needs to know it.
part of joins

spec fn is_unclaimed(piece: Packet) -> Bool {
  piece.stage is :open or (piece.stage is :finished and piece.to_do.is_empty())
}

// The only packets that changed were in the safe, and are now recorded as joined.
spec fn only_joins(before: State, after: State, piece_id: Str, piece: Packet, role: Int) -> Bool {
  every id: Text {
    if after.packets.row(id) != before.packets.row(id) {
      before.packets.row(id) is some(was)
        and after.packets.row(id) is some(now)
        and (was.stage is :finished or (was.stage is :withdrawn and role >= access.owner_role))
        and now.stage is :joined(into)
        and into == piece_id
        and (was.metal_mg() == 0 or (piece.metal_mg() > 0 and was.fineness == piece.fineness))
        and now.fineness == was.fineness
        and now.account == was.account
        and now.stones == was.stones
        and now.to_do == was.to_do
        and now.split_from == was.split_from
    }
  }
}

// The only events that changed are a new one for each of those packets, in no artisan's account.
spec fn only_records_joins(before: State, after: State, user_id: Str, now: Moment) -> Bool {
  (every key: (Text, Text) {
    if after.history.row(key) != before.history.row(key) {
      before.history.row(key) is none
        and after.history.row(key) is some(event)
        and event.action is :join
        and event.stage is :joined
        and event.by == user_id
        and event.at == now
        and event.artisan is none
        and event.entry is none
        and after.packets.row(key.0) != before.packets.row(key.0)
    }
  })
    and (every id: Text {
      added = if after.packets.row(id) != before.packets.row(id) { 1 } else { 0 }
      after.history.count_in(:under(id)) == before.history.count_in(:under(id)) + added
    })
}

// The piece has gained just the metal and the stones that the stored packets have lost.
spec fn moves_into(before: State, after: State, piece: Packet) -> Bool {
  piece.account.issued_mg == piece.metal_mg()
    and after.packets.sum_change(before.packets, it => it.joined_mg()) == -piece.metal_mg()
    and after.packets.sum_change(before.packets, it => rules.own_stones(it))
      == -rules.own_stones(piece)
    and after.packets.sum_change(before.packets, it => rules.own_stones_cents(it))
      == -rules.own_stones_cents(piece)
}
