// What a split does to the stored data, as the proof of `State.rules` needs to know it.
part of splits

// The only packets that changed are this one, which is now split or held, and its new parts.
spec fn only_splits(before: State, after: State, whole_id: Text) -> Bool {
  every id: Text {
    if after.packets.row(id) != before.packets.row(id) {
      after.packets.row(id) is some(now) and match before.packets.row(id) {
        some(was) => id == whole_id
          and was.stage is :open | :finished | :withdrawn
          and now.fineness == was.fineness
          and now.stones == was.stones
          and now.to_do == was.to_do
          and now.account.issued_mg == was.account.issued_mg
          and (now.stage is :split(_)
            or (now.stage is :held(hold) and hold.artisan is none and now.account == was.account))
        none => now.split_from is not none
          and now.components.is_empty()
          and (now.stage is :open | :withdrawn or (now.stage is :finished and now.to_do.is_empty()))
      }
    }
  }
}

// The only events that changed are new ones for those packets, in no artisan's account.
spec fn only_records_the_split(before: State, after: State, user_id: Str, now: Moment) -> Bool {
  every key: (Text, Text) {
    if after.history.row(key) != before.history.row(key) {
      before.history.row(key) is none
        and after.history.row(key) is some(event)
        and event.by == user_id
        and event.at == now
        and event.artisan is none
        and event.entry is none
        and after.packets.row(key.0) != before.packets.row(key.0)
    }
  }
}

spec fn adds_an_event_for_each(before: State, after: State) -> Bool {
  every id: Text {
    added = if after.packets.row(id) != before.packets.row(id) { 1 } else { 0 }
    after.history.count_in(:under(id)) == before.history.count_in(:under(id)) + added
  }
}

spec fn is_new_part(made: Packet, part: Part) -> Bool {
  made.stage is :open | :finished | :withdrawn
    and made.components.is_empty()
    and made.gross_mg() == part.found.gross_mg
}

// The only packets that changed are these parts, each under a new id of its own.
spec fn only_adds(before: State, after: State, parts: Parts, made: [Packet]) -> Bool {
  made.size <= parts.size
    and (every i in 0..made.size {
      before.packets.row(parts[i].id) is none and after.packets.row(parts[i].id) == made[i]
    })
    and (every i in 0..made.size {
      every earlier in 0..i { parts[earlier].id != parts[i].id }
    })
    and (every id: Text {
      after.packets.row(id) == before.packets.row(id) or any i in 0..made.size { parts[i].id == id }
    })
    and after.packets.sum_change(before.packets, it => it.joined_mg()) == 0
}

// The only events that changed are a new one for each of those parts, in no artisan's account.
spec fn only_records_parts(before: State, after: State, user_id: Str, now: Moment) -> Bool {
  every key: (Text, Text) {
    if after.history.row(key) != before.history.row(key) {
      before.history.row(key) is none
        and after.history.row(key) is some(event)
        and before.packets.row(key.0) is none
        and after.packets.row(key.0) is some(part)
        and event.action is :split(split)
        and split.parts is [own]
        and own.gross_mg == part.gross_mg()
        and own.stones.size == part.stones.size
        and (every i in 0..own.stones.size { own.stones[i] == part.stones[i].count })
        and event.stage == part.stage.label()
        and event.by == user_id
        and event.at == now
        and event.artisan is none
        and event.entry is none
    }
  }
}

proof fn is_allowed_part(made: Packet, whole: Packet, id: Str, part: Part) {
  require packet.is_made_from(made, whole, id, part)
  claim rules.is_part_of(made, id, whole, part.found)

  prove if rules.as_counted(whole, part.found) returns lots {
    lots == stones.recounted(whole.stones, part.found.stones)
  }
}
