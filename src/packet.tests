// Setting may lose 1%, and add 200 mg of solder.
const setting = Operation {
  name: "setting",
  craft: :setter,
  normal_loss_bp: 100,
  max_solder_mg: 200,
}

// 10,099 mg of metal, whose normal loss is 100.99 mg, and 300 mg of stones.
fn ring_at_bench() -> Packet {
  diamonds = stones.Lot { kind: "diamond", count: 10, each_mg: 10, each_cents: 1_000 }
  ruby = stones.Lot { kind: "ruby", count: 1, each_mg: 200, each_cents: 15_000 }
  var ring = Packet("Ring", 750, 10_399, [diamonds, ruby], [setting])
  ring.claim_for("ada", [:setter])
  _ = ring.issue("ada", found(10_399), 5)
  ring.receive(found(10_399), 5)
  ring
}

fn found(
  gross_mg: Milligrams,
  counts: stones.Counts = [10, 1],
  scrap_mg: Milligrams = 0,
  solder_mg: Milligrams = 0,
) -> Weighing {
  Weighing { gross_mg, stones: counts, scrap_mg, solder_mg }
}

fn ring_returned(by_artisan: Weighing, by_workshop: Weighing? = none) -> Packet {
  var ring = ring_at_bench()
  ring.hand_back(by_artisan)
  _ = ring.check_in(by_workshop else by_artisan, 5)
  ring
}

fn concerns(by_artisan: Weighing, by_workshop: Weighing? = none) -> List<Concern> {
  ring_returned(by_artisan, by_workshop).stage.hold()?.concerns else []
}

test "one milligram over the normal loss is excessive, after scrap and solder" {
  expect concerns(found(10_299)) == []
  expect concerns(found(10_298)) == [:excessive_loss]
  expect concerns(found(9_299, scrap_mg: 1_000)) == []
  expect concerns(found(9_299, scrap_mg: 999)) == [:excessive_loss]
  expect concerns(found(10_499, solder_mg: 200)) == []
  expect concerns(found(10_498, solder_mg: 200)) == [:excessive_loss]
}

test "scrap can't make up for stones that have lost weight" {
  expect concerns(found(300, scrap_mg: 10_099)) == [:excessive_scrap]
  expect concerns(found(299, scrap_mg: 10_100)) == [:excessive_loss, :excessive_scrap]
}

test "the limit on scrap is a share of just the metal, rounded down, on the workshop's scale" {
  (most, too_much) = (found(5_350, scrap_mg: 5_049), found(5_349, scrap_mg: 5_050))
  expect concerns(most) == [] and concerns(too_much) == [:excessive_scrap]
  expect concerns(too_much, most) == [] and concerns(most, too_much) == [:excessive_scrap]
  expect concerns(found(5_549, scrap_mg: 5_050, solder_mg: 200)) == [:excessive_scrap]
}

test "a gain, or more solder than the operation takes, is suspicious" {
  expect concerns(found(10_404)) == []
  expect concerns(found(10_405)) == [:weight_gain]
  expect concerns(found(10_600, solder_mg: 201)) == [:excessive_solder]
}

test "a stone is missed by either side, whatever the packet weighs" {
  expect concerns(found(10_389, [9, 1])) == [:missing_stone]
  expect concerns(found(10_399, [9, 1]), found(10_399)) == [:missing_stone]
  expect concerns(found(10_389), found(10_389, [9, 1])) == [:missing_stone]
  expect concerns(found(10_209, [11, 0])) == [:missing_stone, :extra_stone]
}

test "the two sides have to agree within the scales' tolerance" {
  expect concerns(found(10_395), found(10_390)) == []
  expect concerns(found(10_396), found(10_390)) == [:weights_differ]
  expect concerns(found(10_350, scrap_mg: 4), found(10_350, scrap_mg: 10)) == [:weights_differ]
}

test "a suspicious return leaves the books as they were" {
  ring = ring_returned(found(5_000, [0, 0]))
  expect ring.account == ring_at_bench().account and ring.stones == ring_at_bench().stones
  expect ring.to_do == [setting] and ring.stage.artisan() == "ada"
}

fn settlement_of(ruled: Weighing, charge_artisan: Bool) -> Settlement {
  var ring = ring_returned(found(5_000))
  entry = ring.rule(Ruling { found: ruled, course: :next_operation, charge_artisan, note: "Seen." })
  some(:settled(settlement)) = entry?.movement else panic("a ruling settles the job")
  settlement
}

test "a ruling charges the missing stones and the loss above the normal one, or nothing" {
  charged = settlement_of(found(10_000, [8, 0]), true)
  expect charged.metal.loss_mg == 179 and charged.charged_mg == 79
  expect charged.missing_stones == 3 and charged.charged_stones_cents == 17_000
  expect settlement_of(found(10_000, [8, 0]), false)
    == Settlement { ..charged, charged_mg: 0, charged_stones_cents: 0 }
  expect settlement_of(found(10_500), true).charged_mg == 0
}

test "a ruling on a packet that never left books the owner's figures, and no artisan's" {
  var ring = ring_returned(found(10_399))
  ring.hold()
  ruled = found(10_100, [9, 1], scrap_mg: 250, solder_mg: 20)
  ruling = Ruling { found: ruled, course: :same_operation, charge_artisan: false, note: "Seen." }
  expect ring.rule(ruling) is none
  expect ring.account == Balance(10_099, returned_mg: 9_810, added_mg: 20, scrap_mg: 250)
  expect ring.stones.map(lot => lot.count) == [9, 1] and ring.stage is :finished
}

// 10,099 mg of metal and 300 mg of stones, which are still to be set.
fn open_ring() -> Packet {
  Packet("Ring", 750, 10_399, ring_at_bench().stones, [setting])
}

fn parts_weighing(weighings: [Weighing], route: Route = []) -> Parts {
  List.filled_by(weighings.size, i => Part {
    id: "part {i}",
    description: "Part",
    found: weighings[i],
    route,
  })
}

fn split_concerns(weighings: [Weighing], scrap_mg: Milligrams = 0) -> List<Concern> {
  var ring = open_ring()
  made = ring.split("ring", parts_weighing(weighings), scrap_mg, 5)
  hold = ring.stage.hold() else return []
  expect made.is_empty() and ring == Packet { ..open_ring(), stage: ring.stage }
  hold.concerns
}

test "a part has its own stones and metal, and its own route before the packet's" {
  var ring = open_ring()
  filing = Operation { ..setting, name: "filing" }
  parts = parts_weighing([found(6_040, [4, 0]), found(3_350, [6, 1])], [filing])
  made = ring.split("ring", parts, 1_000, 5)
  expect made.map(part => part.stones.map(lot => lot.count)) == [[4], [6, 1]]
  expect made.map(part => part.account) == [Balance(6_000, 6_000), Balance(3_090, 3_090)]
  expect made.all(part => part.to_do == [filing, setting] and part.split_from == "ring")
  expect ring.stage == :split(["part 0", "part 1"])
  expect ring.account == Balance(10_099, 9_090, scrap_mg: 1_000) and ring.account.loss_mg == 9
}

test "below its ceiling, a split may be off by the tolerance once for each part" {
  others = [found(1_000, [0, 1]), found(1_000, [0, 0])]
  for off_mg in [-15, 15] {
    expect split_concerns(others + [found(8_399 + off_mg, [10, 0])]) == []
  }

  for off_mg in [-16, 16] {
    expect split_concerns(others + [found(8_399 + off_mg, [10, 0])]) == [:weights_differ]
  }
}

// A five-hundredth of the metal is 20.198 mg, and would be 18.198 without the scrap.
test "the ceiling on a split's difference is a share of all the metal, rounded down" {
  others: List<Weighing> = List.filled(9, found(100, [0, 0]))
  for off_mg in [-20, 20] {
    expect split_concerns(others + [found(8_499 + off_mg)], 1_000) == []
  }

  for off_mg in [-21, 21] {
    expect split_concerns(others + [found(8_499 + off_mg)], 1_000) == [:weights_differ]
  }
}

test "a split's scrap may be half of just the metal, rounded down" {
  expect split_concerns([found(5_000), found(350, [0, 0])], 5_049) == []
  expect split_concerns([found(5_000), found(349, [0, 0])], 5_050) == [:excessive_scrap]
}

test "a split is held for each thing that's wrong, even if a part is lighter than its stones" {
  expect split_concerns([found(1, [6, 0]), found(1, [5, 0])], 6_000)
    == [:missing_stone, :extra_stone, :weights_differ, :excessive_scrap]
}

test "the widest tolerance can be multiplied by the most parts" {
  var bar = Packet("Bar", 750, 100_000_000, [], [])
  parts = parts_weighing(List.filled(100, found(1, [])))
  expect bar.split("bar", parts, 0, 100_000_000).size == 100
}

test "added work comes first, and nothing changes but the route and the stage" {
  (filing, lenient) =
    (Operation { ..setting, name: "filing" }, Operation { ..setting, normal_loss_bp: 300 })
  finished = ring_returned(found(10_349))
  var ring = copy finished
  ring.add_work([setting])
  ring.add_work([filing, lenient])
  expect ring == Packet { ..finished, to_do: [filing, lenient, setting], stage: :open }
}

test "added work gets no packet past a hold" {
  var ring = ring_returned(found(10_389, [9, 1]))
  expect ring.add_work([setting]) fails error.Error { status: 409, .. }
  expect ring == ring_returned(found(10_389, [9, 1]))
}
