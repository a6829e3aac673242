// The lemmas which show that if each lot's counts add up, then so do the parts' stones, by number,
// by weight and by value.
part of packet

type Measure = number | weight | value

spec fn per_stone(lot: stones.Lot, measure: Measure) -> Int {
  match measure {
    :number => 1
    :weight => lot.each_mg
    :value => lot.each_cents
  }
}

spec fn measured(lots: [stones.Lot], measure: Measure) -> Int {
  lots.sum(lot => lot.count * per_stone(lot, measure))
}

// What a weighing found of one lot.
spec fn share(lots: [stones.Lot], found: Weighing, at: Int, measure: Measure) -> Int {
  lot = lots.get(at) else return 0
  (found.stones.get(at) else 0) * per_stone(lot, measure)
}

proof fn sum_by_index<T: Exact>(items: [T], amount: fn(T) -> Int, at: fn(Int) -> Int) {
  require every i in 0..items.size { at(i) == amount(items[i]) }
  claim items.sum(amount) == range_list(0, items.size).sum(at)
}

proof fn part_has_its_shares(made: Packet, whole: Packet, id: Str, part: Part, measure: Measure) {
  require is_made_from(made, whole, id, part)
  claim measured(made.stones, measure)
    == range_list(0, whole.stones.size).sum(at => share(whole.stones, part.found, at, measure))

  counted = stones.recounted(whole.stones, part.found.stones)
  sum_by_index(
    counted,
    lot => lot.count * per_stone(lot, measure),
    at => share(whole.stones, part.found, at, measure),
  )
}

proof fn shares_make_the_lot(lots: Lots, found: Split, at: Int, measure: Measure) {
  require 0 <= at < lots.size, weighing.stones_found(found, at) == lots[at].count
  claim found.parts.sum(part => share(lots, part, at, measure))
    == lots[at].count * per_stone(lots[at], measure)

  sum_scaled(
    found.parts,
    per_stone(lots[at], measure),
    part => part.stones.get(at) else 0,
    part => share(lots, part, at, measure),
  )
}

proof fn sum_pairwise<A: Exact, B: Exact>(a: [A], b: [B], f: fn(A) -> Int, g: fn(B) -> Int) {
  require a.size == b.size, every i in 0..a.size { f(a[i]) == g(b[i]) }
  claim a.sum(f) == b.sum(g)
}

proof fn shares_make_the_whole(lots: Lots, found: Split, measure: Measure) {
  require every at in 0..lots.size { weighing.stones_found(found, at) == lots[at].count }
  claim found.parts.sum(part => range_list(0, lots.size).sum(at => share(lots, part, at, measure)))
    == measured(lots, measure)

  sum_by_rows_or_columns(
    found.parts,
    range_list(0, lots.size),
    (part, at) => share(lots, part, at, measure),
    part => range_list(0, lots.size).sum(at => share(lots, part, at, measure)),
    at => found.parts.sum(part => share(lots, part, at, measure)),
  )
  prove every at in 0..lots.size {
    found.parts.sum(part => share(lots, part, at, measure))
      == lots[at].count * per_stone(lots[at], measure)
  } by {
    shares_make_the_lot(lots, found, at, measure)
  }
}

proof fn stones_are_shared_out(
  made: [Packet],
  whole: Packet,
  id: Str,
  parts: Parts,
  found: Split,
  measure: Measure,
) {
  require made.size == parts.size, found.parts.size == parts.size
  require every i in 0..parts.size {
    found.parts[i] == parts[i].found and is_made_from(made[i], whole, id, parts[i])
  }

  require every at in 0..whole.stones.size {
    weighing.stones_found(found, at) == whole.stones[at].count
  }

  claim made.sum(part => measured(part.stones, measure)) == measured(whole.stones, measure)

  prove every i in 0..parts.size {
    measured(made[i].stones, measure) == range_list(0, whole.stones.size)
      .sum(at => share(whole.stones, found.parts[i], at, measure))
  } by {
    part_has_its_shares(made[i], whole, id, parts[i], measure)
  }

  shares_make_the_whole(whole.stones, found, measure)
}

proof fn nothing_goes_astray(made: [Packet], whole: Packet, id: Str, parts: Parts, found: Split) {
  require made.size == parts.size, found.parts.size == parts.size
  require every i in 0..parts.size {
    found.parts[i] == parts[i].found and is_made_from(made[i], whole, id, parts[i])
  }

  require every at in 0..whole.stones.size {
    weighing.stones_found(found, at) == whole.stones[at].count
  }

  claim have_the_stones_of(made, whole)
  claim made.sum(part => part.metal_mg())
    == weighing.gross_found_mg(found) - whole.stones.sum(lot => lot.count * lot.each_mg)

  stones_are_shared_out(made, whole, id, parts, found, :number)
  stones_are_shared_out(made, whole, id, parts, found, :weight)
  stones_are_shared_out(made, whole, id, parts, found, :value)
  sum_same(made, part => measured(part.stones, :number), part => part.stones.sum(lot => lot.count))
  sum_same(
    made,
    part => measured(part.stones, :value),
    part => part.stones.sum(lot => lot.count * lot.each_cents),
  )
  sum_pairwise(
    made,
    found.parts,
    part => part.metal_mg() + measured(part.stones, :weight),
    part => part.gross_mg,
  )
}
