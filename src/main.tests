// These tests run the real server on a simulated network, disk and clock.
import json
import tasks
import server/access_test { Customer }
import server/request_search
import server/scenarios { kill, start }
import server/two_worlds
import ./model { Model, Step }
import ./samples {
  Posting, batch, diamond_ring, diamonds, finished, loose, plain_ring, ruby_ring, shank,
}
import ./scene {
  Part, Person, Workshop, batch_in_two, join, log_in, open_workshop, operations, outcome, part,
  parts_of, path_of, refusal, ruling, split_json, weighed, work_json,
}

pub fn with_server(scenario: fn()) {
  scenarios.run(main, settings: scene.owner_settings, scenario)
}

test "components are joined into a piece, which goes on along a route of its own" with scenarios {
  with_server(() => {
    shop = open_workshop()
    (carlo, ada) = (shop.enroll("carlo", ["caster"]), shop.enroll("ada", ["setter"]))
    parts = [shop.post(shank), shop.post(finished(ruby_ring))]
    expect refusal(shop.joins(parts)) == "409 wrong_stage"
    shop.send_out(parts[0], carlo)
    _ = shop.take_back(parts[0], carlo, weighed(3_000, []).put("scrap_mg", 4_900))

    joined = shop.joins(parts, ["setting"])
    expect joined.int_at("gross_mg") == 13_300 and joined.int_at("components.size") == 2
    expect shop.clerk.get(parts[0]).text_at("joined_into") == joined.text_at("id")
    expect refusal(shop.joins(parts)) == "409 wrong_stage"
    expect refusal(shop.holds(parts[0])) == "409 wrong_stage"

    piece = path_of(joined)
    shop.send_out(piece, ada)
    expect outcome(shop.take_back(piece, ada, weighed(13_350), solder_mg: 80)) == "finished"
  })
}

test "only the owner joins a packet that's withdrawn" with scenarios {
  with_server(() => {
    shop = open_workshop()
    cracked = shop.post(plain_ring)
    part = shop.post(Posting { description: "Head", gross_mg: 3_000, route: [] })
    shop.withdraw(cracked, weighed(10_000, []))

    before = shop.owner.get("/packets").body
    expect shop.joins([cracked, part]).status() == 403
    expect shop.joins([part, cracked]).status() == 403
    expect shop.owner.get("/packets").body == before
    expect shop.owner_joins([cracked, part]).int_at("gross_mg") == 13_000
  })
}

test "a join that's refused leaves its components as they were" with scenarios {
  with_server(() => {
    shop = open_workshop()
    ready = finished(shank)
    (part, held) = (shop.post(ready), shop.post(ready))
    _ = shop.holds(held)
    expect refusal(shop.joins([part, held])) == "409 held"
    expect refusal(shop.joins([part, part])) == "409 wrong_stage"
    expect refusal(shop.joins([part, shop.post(Posting { ..ready, fineness: 585 })]))
      == "409 mixed_fineness"
    expect refusal(shop.joins([part, shop.post(Posting { ..ready, gross_mg: 99_992_001 })]))
      == "409 piece_too_large"
    expect shop.joins([part, "nothing"]).status() == 404 and shop.joins([part]).status() == 400
    expect outcome(shop.joins([part, shop.post(ready)])) == "finished"
  })
}

test "a cast tree is split into rings, which are claimed and insured singly" with scenarios {
  with_server(() => {
    shop = open_workshop()
    (carlo, sara) =
      (shop.enroll("carlo", ["caster"], 2_000_000), shop.enroll("sara", ["setter"], 300_000))
    tree = shop.post(Posting { ..shank, gross_mg: 200_000 })
    shop.send_out(tree, carlo)
    cast = shop.take_back(tree, carlo, weighed(120_000, []).put("scrap_mg", 77_000))
    expect outcome(cast) == "finished"
    (statement, history) = (carlo.statement().body, carlo.client.get("{tree}/history").body)

    rings = [36_000, 36_000, 35_990].map(gross_mg => part(gross_mg, [], ["setting", "polish"]))
    whole = shop.splits(tree, rings, 12_000)
    expect whole.status() == 200 and outcome(whole) == "split"
    expect whole.json_at("account")
      == `{"issued_mg":200000,"added_mg":0,"returned_mg":107990,"scrap_mg":89000,"loss_mg":3010}`
    expect shop.clerk.get("/packets?stage=split").json_at("items") == "[{whole.body}]"
    expect carlo.statement().body == statement
      and carlo.client.get("{tree}/history").body == history

    parts = parts_of(whole)
    expect parts.map(path => shop.clerk.get(path).int_at("gross_mg")) == [36_000, 36_000, 35_990]
    expect sara.client.get("/board").int_at("items.size") == 3
    expect outcome(sara.claims(parts[0])) == "claimed" and sara.held_cents() == 270_000
    expect refusal(sara.claims(parts[1])) == "409 over_insured_value"
    expect refusal(sara.claims(tree)) == "409 not_on_board"
  })
}

test "a part keeps its own lots, and takes today's terms for just its own route" with scenarios {
  with_server(() => {
    shop = open_workshop()
    packet = shop.post(batch)
    shop.set_polish_loss(300)
    whole = shop.clerk.post(
      "{packet}/split",
      `{"parts":[{"description":"Band","gross_mg":14100,"stones":[10,0]},`
        + `{"description":"Head","gross_mg":6200,"stones":[0,2],"route":["polish"]}]}`,
    )

    [first, second] = parts_of(whole).map(path => shop.clerk.get(path)) else panic("it has two")
    for (shown, description, kind, metal_mg, value_cents) in [
      (first, "Band", "diamond", 14_000, 115_000),
      (second, "Head", "ruby", 6_000, 85_000),
    ] {
      expect outcome(shown) == "open" and shown.text_at("description") == description
      expect shown.int_at("stones.size") == 1 and shown.text_at("stones.0.kind") == kind
      expect shown.int_at("metal_mg") == metal_mg and shown.int_at("account.issued_mg") == metal_mg
      expect shown.int_at("value_cents") == value_cents and shown.int_at("fineness") == 750
      expect shown.text_at("split_from") == whole.text_at("id")
    }

    expect operations(first) == ["setting 100", "polish 100"]
    expect operations(second) == ["polish 300", "setting 100", "polish 100"]

    history = shop.clerk.get("{packet}/history")
    expect history.int_at("items.size") == 2
      and history.json_at("items.1.action")
        == `{"type":"split","parts":[{"gross_mg":14100,"stones":[10,0],"scrap_mg":0,"solder_mg":0},`
          + `{"gross_mg":6200,"stones":[0,2],"scrap_mg":0,"solder_mg":0}],"scrap_mg":0}`
    own = shop.clerk.get("{parts_of(whole)[1]}/history")
    expect own.int_at("items.size") == 1 and own.text_at("items.0.action.type") == "split"
    expect own.json_at("items.0.action.parts")
      == `[{"gross_mg":6200,"stones":[2],"scrap_mg":0,"solder_mg":0}]`
  })
}

test "a split within the tolerance for each part is the workshop's loss or gain" with scenarios {
  with_server(() => {
    shop = open_workshop()
    for (gross_mg, stage, loss_mg) in [
      (14_090, "split", 10),
      (14_110, "split", -10),
      (14_089, `held ["weights_differ"]`, 0),
      (14_111, `held ["weights_differ"]`, 0),
    ] {
      whole = shop.splits(shop.post(batch), [part(6_200, [0, 2]), part(gross_mg, [10, 0])])
      expect outcome(whole) == stage and whole.int_at("account.loss_mg") == loss_mg
    }
  })
}

test "however many parts a split has, it may be off by only a five-hundredth, or twice the tolerance"
    with scenarios {
  with_server(() => {
    shop = open_workshop()
    (held, fifths): (Text, List<Int>) = (`held ["weights_differ"]`, List.filled(4, 2_000))
    splits: List<(Int, List<Int>, Text, Int)> = [
      (10_000, [9_401] + List.filled(99, 1), held, 0),
      (10_000, fifths + [1_980], "split", 20),
      (10_000, fifths + [1_979], held, 0),
      (10_000, fifths + [2_020], "split", -20),
      (10_000, fifths + [2_021], held, 0),
      (1_000, [330, 330, 330], "split", 10),
      (1_000, [330, 330, 329], held, 0),
      (100_000, [40_000, 40_000, 19_984], held, 0),
    ]
    for (gross_mg, weights, stage, loss_mg) in splits {
      packet = shop.post(Posting { ..plain_ring, gross_mg })
      whole = shop.splits(packet, weights.map(part_mg => part(part_mg)))
      expect outcome(whole) == stage and whole.int_at("account.loss_mg") == loss_mg
    }
  })
}

test "a split that misses a stone makes no part until the owner has ruled" with scenarios {
  with_server(() => {
    shop = open_workshop()
    packet = shop.post(batch)
    parts: List<Part> = [part(14_090, [9, 0]), part(6_200, [0, 2])]
    held = shop.splits(packet, parts)
    expect held.status() == 200
      and held.json_at("hold")
        == `{"concerns":["missing_stone"],`
          + `"by_workshop":{"gross_mg":20290,"stones":[9,2],"scrap_mg":0,"solder_mg":0}}`
    expect shop.clerk.get("/packets").int_at("items.size") == 1 and parts_of(held).is_empty()
    history = shop.clerk.get("{packet}/history")
    expect history.int_at("items.size") == 2
    expect history.json_at("items.1.action.parts.0.stones") == "[9,0]"

    expect refusal(shop.owner.post("{packet}/split", split_json(parts))) == "409 held"
    expect refusal(shop.resumes(packet)) == "409 no_job"
    expect outcome(shop.rules(packet, ruling(weighed(20_290, [9, 2]), "same_operation"))) == "open"
    expect outcome(shop.splits(packet, parts)) == "split"
  })
}

test "a split may scrap half the metal, and finished parts can be joined" with scenarios {
  with_server(() => {
    shop = open_workshop()
    bar = finished(plain_ring)
    parts = parts_of(shop.splits(shop.post(bar), [part(2_500), part(2_500)], 5_000))
    expect parts.map(path => outcome(shop.clerk.get(path))) == ["finished", "finished"]
    piece = shop.joins(parts)
    expect piece.int_at("gross_mg") == 5_000
    expect outcome(shop.splits(path_of(piece), [part(4_999), part(1)])) == "split"

    expect outcome(shop.splits(shop.post(bar), [part(2_500), part(2_499)], 5_001))
      == `held ["excessive_scrap"]`
  })
}

test "each split is judged by itself, so several can scrap more than half" with scenarios {
  with_server(() => {
    shop = open_workshop()
    first = shop.splits(shop.post(plain_ring), [part(4_000), part(1_000)], 5_000)
    second = shop.splits(parts_of(first)[0], [part(1_000), part(1_000)], 2_000)
    expect outcome(first) == "split" and first.int_at("account.scrap_mg") == 5_000
    expect outcome(second) == "split" and second.int_at("account.scrap_mg") == 2_000
  })
}

test "a split that's refused leaves the packet and its history as they were" with scenarios {
  with_server(() => {
    shop = open_workshop()
    (sara, packet) = (shop.enroll("sara", ["setter"]), shop.post(batch))
    before = (shop.clerk.get("/packets").body, shop.clerk.get("{packet}/history").body)
    expect sara.client.post("{packet}/split", split_json(batch_in_two)).status() == 403
    expect shop.splits("/packets/nothing", batch_in_two).status() == 404
    malformed: List<List<Part>> = [
      [part(20_300, [10, 2])],
      [part(20_300, [10, 2]), part(0, [0, 0])],
      List.filled(101, part(201, [0, 0])),
    ]
    for parts in malformed { expect shop.splits(packet, parts).status() == 400 }

    expect refusal(shop.splits(packet, [part(20_150, [10, 0]), part(150, [0, 2])]))
      == "422 lighter_than_stones"

    // These come before a hold, so it makes no difference whether the first part is as it should
    // be.
    for first in [part(6_200, [0, 2]), part(6_000, [0, 1])] {
      for (second, refused) in [
        (part(14_100, [10]), "422 wrong_lots"),
        (part(14_100, [10, 0], ["gilding"]), "422 unknown_operation"),
        (part(14_100, [10, 0], List.filled(49, "polish")), "422 split_too_large"),
        (part(14_100, [10, 0], List.filled(51, "polish")), "422 split_too_large"),
        (part(100_000_000, [10, 0]), "422 split_too_large"),
        (part(14_100, [10, 10_000]), "422 split_too_large"),
      ] {
        expect refusal(shop.splits(packet, [first, second])) == refused
      }
    }

    expect (shop.clerk.get("/packets").body, shop.clerk.get("{packet}/history").body) == before
    _ = sara.claims(packet)
    expect refusal(shop.splits(packet, batch_in_two)) == "409 wrong_stage"
    expect shop.clerk.get("{packet}/history").int_at("items.size") == 2
  })
}

test "nothing is split until the owner has set the tolerance" with scenarios {
  with_server(() => {
    owner = log_in("owner").client
    shop = Workshop { owner, clerk: owner }
    bar = shop.post(finished(plain_ring))
    expect refusal(shop.splits(bar, [part(6_000), part(1)])) == "409 no_rates"
  })
}

test "only the owner splits a withdrawn packet, and its parts are withdrawn too" with scenarios {
  with_server(() => {
    shop = open_workshop()
    ada = shop.enroll("ada", ["polisher"])
    cracked = shop.post(plain_ring)
    shop.withdraw(cracked, weighed(10_000, []))
    halves: List<Part> = [part(6_000), part(4_000)]
    expect shop.splits(cracked, halves).status() == 403
    expect shop.splits(cracked, halves, scrap_mg: 9_000).status() == 403

    parts = parts_of(shop.owner.post("{cracked}/split", split_json(halves)))
    expect parts.map(path => outcome(shop.clerk.get(path))) == ["withdrawn", "withdrawn"]
    expect ada.client.get("/board").int_at("items.size") == 0
    expect shop.joins(parts).status() == 403
    expect shop.splits(parts[0], [part(3_000), part(3_000)]).status() == 403

    _ = shop.holds(parts[1])
    mended = shop.rules(parts[1], ruling(weighed(4_000, []), "same_operation"))
    expect outcome(mended) == "open" and operations(mended) == ["polish 100"]
  })
}

test "a split is final and outlasts a restart, and a part can be split again" with scenarios {
  with_server(() => {
    shop = open_workshop()
    packet = shop.post(batch)
    parts = parts_of(shop.splits(packet, batch_in_two))
    kill()
    start([])
    expect parts.size == 2 and parts_of(shop.clerk.get(packet)) == parts
    expect parts.all(path => "/packets/{shop.clerk.get(path).text_at("split_from")}" == packet)

    expect refusal(shop.holds(packet)) == "409 wrong_stage"
    expect refusal(shop.splits(packet, batch_in_two)) == "409 wrong_stage"
    expect refusal(shop.joins([packet, shop.post(finished(plain_ring))])) == "409 wrong_stage"
    expect outcome(shop.splits(parts[1], [part(3_100, [1]), part(3_100, [1])])) == "split"
  })
}

fn polished_ring(shop: Workshop, polisher: Person) -> Text {
  packet = shop.post(plain_ring)
  shop.send_out(packet, polisher)
  expect outcome(shop.take_back(packet, polisher, weighed(9_950, []))) == "finished"
  packet
}

test "a finished ring is polished again, on the same account" with scenarios {
  with_server(() => {
    shop = open_workshop()
    ada = shop.enroll("ada", ["polisher"])
    packet = polished_ring(shop, ada)
    added = shop.adds_work(packet, ["polish"])
    expect added.status() == 200 and added.body == shop.clerk.get(packet).body
    expect outcome(added) == "open" and added.int_at("gross_mg") == 9_950
    expect ada.client.get("/board").text_at("items.0.id") == added.text_at("id")

    shop.send_out(packet, ada)
    expect ada.held_cents() == 74_625
    again = shop.take_back(packet, ada, weighed(9_900, []))
    expect outcome(again) == "finished"
    expect again.json_at("account")
      == `{"issued_mg":10000,"added_mg":0,"returned_mg":9900,"scrap_mg":0,"loss_mg":100}`
    expect ada.statement().int_at("pure_gold.issued_ug") == 14_962_500
    expect ada.statement().int_at("pure_gold.loss_ug") == 75_000
  })
}

test "added work comes first, and it alone takes today's terms" with scenarios {
  with_server(() => {
    shop = open_workshop()
    (sara, ada) = (shop.enroll("sara", ["setter"]), shop.enroll("ada", ["polisher"]))
    packet = shop.post(plain_ring)
    shop.set_polish_loss(300)
    expect operations(shop.adds_work(packet, ["setting", "polish"]))
      == ["setting 100", "polish 300", "polish 100"]
    expect sara.client.get("/board").int_at("items.size") == 1
    expect refusal(ada.claims(packet)) == "409 not_on_board"
  })
}

test "a setting that was struck off is added again, as no part of the setter's job" with scenarios {
  with_server(() => {
    shop = open_workshop()
    sara = shop.enroll("sara", ["setter"])
    packet = shop.post(diamond_ring)
    shop.send_out(packet, sara)
    back = shop.take_back(packet, sara, weighed(10_100, [10]))
    (statement, own_history) = (sara.statement().body, sara.client.get("{packet}/history").body)

    added = shop.clerk.post("{packet}/add-work", work_json(["setting"], "Not set"))
    expect operations(added) == ["setting 100", "polish 100"]
    for field in ["stones", "account"] { expect added.json_at(field) == back.json_at(field) }
    expect sara.statement().body == statement
    expect sara.client.get("{packet}/history").body == own_history

    history = shop.clerk.get("{packet}/history")
    expect history.int_at("items.size") == 7 and history.text_at("items.6.by") == log_in("clerk").id
    expect history.json_at("items.6.action")
      == `{"type":"add-work","route":["setting"],"note":"Not set"}`
  })
}

test "added work may bring a packet to 50 operations, and no more" with scenarios {
  with_server(() => {
    shop = open_workshop()
    packet = shop.post(Posting { ..plain_ring, route: List.filled(48, "polish") })
    before = shop.with_history(packet)
    expect refusal(shop.adds_work(packet, List.filled(3, "setting"))) == "422 route_too_long"
    expect refusal(shop.adds_work(packet, List.filled(3, "engraving"))) == "422 unknown_operation"
    expect shop.with_history(packet) == before
    expect shop.adds_work(packet, List.filled(2, "setting")).int_at("to_do.size") == 50
  })
}

test "work that's refused leaves the packet and its history as they were" with scenarios {
  with_server(() => {
    shop = open_workshop()
    ada = shop.enroll("ada", ["polisher"])
    packet = polished_ring(shop, ada)
    before = shop.with_history(packet)
    expect ada.client.post("{packet}/add-work", work_json(["polish"])).status() == 403
    for body in [work_json([]), work_json(List.filled(51, "polish")), `{"route":["polish"]}`] {
      expect shop.clerk.post("{packet}/add-work", body).status() == 400
    }

    expect refusal(shop.adds_work(packet, ["polish", "engraving"])) == "422 unknown_operation"
    expect shop.adds_work("/packets/nothing", ["polish"]).status() == 404
    expect shop.with_history(packet) == before
  })
}

// Neither a clerk nor the owner can add work, and it makes no difference what it is.
fn expect_no_work(shop: Workshop, packet: Str, refused: Str) {
  before = shop.with_history(packet)
  for staff in [shop.clerk, shop.owner] {
    for name in ["polish", "engraving"] {
      expect refusal(staff.post("{packet}/add-work", work_json([name]))) == refused
    }
  }

  expect shop.with_history(packet) == before
}

test "no work is added from a claim until its release or its check-in" with scenarios {
  with_server(() => {
    shop = open_workshop()
    ada = shop.enroll("ada", ["polisher"])
    (packet, found) = (shop.post(plain_ring), weighed(10_000, []))
    _ = ada.claims(packet)
    expect_no_work(shop, packet, "409 wrong_stage")
    _ = ada.client.post("{packet}/release", "")
    expect shop.adds_work(packet, ["polish"]).int_at("to_do.size") == 2

    _ = ada.claims(packet)
    expect outcome(shop.issues(packet, ada, found)) == "issued"
    expect_no_work(shop, packet, "409 wrong_stage")
    expect outcome(ada.receives(packet, found)) == "at_bench"
    expect_no_work(shop, packet, "409 wrong_stage")
    expect outcome(ada.returns(packet, found)) == "returning"
    expect_no_work(shop, packet, "409 wrong_stage")
    expect outcome(shop.holds(packet)) == `held ["held_by_staff"]`
    expect_no_work(shop, packet, "409 wrong_stage")
  })
}

test "a held packet takes no work until the owner has ruled" with scenarios {
  with_server(() => {
    shop = open_workshop()
    sara = shop.enroll("sara", ["setter"])
    (checked_in, in_safe) = (shop.post(diamond_ring), shop.post(diamond_ring))
    short = weighed(10_090, [9])
    shop.send_out(checked_in, sara)
    expect outcome(shop.take_back(checked_in, sara, short)) == `held ["missing_stone"]`
    _ = shop.holds(in_safe)
    for packet in [checked_in, in_safe] {
      expect_no_work(shop, packet, "409 held")
      _ = shop.rules(packet, ruling(short, "same_operation"))
      expect outcome(shop.adds_work(packet, ["polish"])) == "open"
    }
  })
}

test "only the owner adds work to a withdrawn packet" with scenarios {
  with_server(() => {
    shop = open_workshop()
    sara = shop.enroll("sara", ["setter"])
    cracked = shop.post(plain_ring)
    shop.withdraw(cracked, weighed(10_000, []))
    before = shop.with_history(cracked)
    expect shop.adds_work(cracked, ["setting"]).status() == 403
    expect shop.with_history(cracked) == before

    mended = shop.owner.post("{cracked}/add-work", work_json(["setting"]))
    expect outcome(mended) == "open" and operations(mended) == ["setting 100", "polish 100"]
    expect outcome(sara.claims(cracked)) == "claimed"
  })
}

test "work is added to a piece or a part, and not to what it came from" with scenarios {
  with_server(() => {
    shop = open_workshop()
    components = List.filled_by(2, _ => shop.post(finished(plain_ring)))
    piece = path_of(shop.joins(components))
    for component in components { expect_no_work(shop, component, "409 wrong_stage") }
    expect outcome(shop.adds_work(piece, ["polish"])) == "open"

    parts = parts_of(shop.splits(piece, [part(12_000), part(8_000)]))
    expect parts.map(path => operations(shop.clerk.get(path))) == [["polish 100"], ["polish 100"]]
    expect refusal(shop.adds_work(piece, ["setting"])) == "409 wrong_stage"
    other = shop.with_history(parts[1])
    expect operations(shop.adds_work(parts[0], ["setting"])) == ["setting 100", "polish 100"]
    expect shop.with_history(parts[1]) == other
  })
}

test "work that's sent twice under one key is added once, and outlasts a restart" with scenarios {
  with_server(() => {
    shop = open_workshop()
    ada = shop.enroll("ada", ["polisher"])
    packet = polished_ring(shop, ada)
    counter = Workshop { ..shop, clerk: shop.clerk.with_header("idempotency-key", "k") }
    for _ in 0..2 { expect counter.adds_work(packet, ["polish"]).status() == 200 }
    kill()
    start([])
    shown = shop.clerk.get(packet)
    expect outcome(shown) == "open" and operations(shown) == ["polish 100"]
    expect shop.clerk.get("{packet}/history").body.count(`"add-work"`) == 1
    expect refusal(shop.joins([packet, polished_ring(shop, ada)])) == "409 wrong_stage"
  })
}

test "a ring that's joined to a new stone keeps its work, unless the owner drops that"
    with scenarios {
  (route, drop_work, stage, to_do): (List<Text>, Bool, Text, List<Text>) = each(
    ([], false, "open", ["setting 100", "polish 100"]),
    (["polish"], false, "open", ["polish 300", "setting 100", "polish 100"]),
    ([], true, "finished", []),
  )
  with_server(() => {
    shop = open_workshop()
    packet = shop.post(diamond_ring)
    shop.withdraw(packet, weighed(10_090, [9]))
    shop.set_polish_loss(300)
    piece = shop.owner_joins([packet, shop.post(loose(diamonds(1)))], route, drop_work)
    expect outcome(piece) == stage and piece.int_at("gross_mg") == 10_100
    expect operations(piece) == to_do
  })
}

test "a piece has its components' work in their order, up to 50 operations" with scenarios {
  with_server(() => {
    shop = open_workshop()
    both = [shop.post(plain_ring), shop.post(diamond_ring)]
    shop.withdraw(both[0], weighed(10_000, []))
    shop.withdraw(both[1], weighed(10_100, [10]))
    before = both.map(packet => shop.with_history(packet))
    for size in [48, 51] {
      refused = shop.owner_joins(both, List.filled(size, "polish"))
      expect refused.status() == 422 and refused.text_at("error") == "piece_too_large"
    }

    for drop_work in [false, true] { expect shop.joins(both, [], drop_work).status() == 403 }
    expect both.map(packet => shop.with_history(packet)) == before

    piece = shop.owner_joins(both)
    expect operations(piece) == ["polish 100", "setting 100", "polish 100"]
    again = [path_of(piece), shop.post(loose(diamonds(1)))]
    shop.withdraw(again[0], weighed(20_100, [10]))
    expect shop.owner_joins(again, List.filled(47, "polish")).int_at("to_do.size") == 50

    // A finished packet has no work left, so a clerk drops nothing by asking.
    stones = List.filled_by(2, _ => shop.post(loose(diamonds(1))))
    expect operations(shop.joins(stones, ["setting"], drop_work: true)) == ["setting 100"]
  })
}

test "loose stones have no say in a piece's fineness" with scenarios {
  stones_first = each(false, true)
  with_server(() => {
    shop = open_workshop()
    mount = shop.post(Posting { ..finished(plain_ring), fineness: 585 })
    just_diamonds = loose(diamonds(10))
    var with_metal = [mount, shop.post(Posting { ..just_diamonds, gross_mg: 101 })]
    var without_metal = [mount, shop.post(just_diamonds)]
    if stones_first {
      with_metal.reverse()
      without_metal.reverse()
    }

    expect refusal(shop.joins(with_metal)) == "409 mixed_fineness"
    piece = shop.joins(without_metal)
    expect piece.status() == 201 and piece.int_at("fineness") == 585
    expect piece.int_at("gross_mg") == 10_100 and piece.int_at("value_cents") == 68_500

    just_stones = [750, 585].map(fineness => shop.post(Posting { ..just_diamonds, fineness }))
    expect shop.joins(just_stones).int_at("fineness") == 750
  })
}

test "two joins that race can't both use one component" with scenarios {
  with_server(() => {
    shop = open_workshop()
    parts = List.filled_by(3, _ => shop.post(finished(shank)))
    statuses =
      simulate(only: [], () => tasks.map_index(2, i => shop.joins(parts[i..i + 2]).status()))
    expect statuses.sorted() == [201, 409]
    expect shop.clerk.get("/packets?stage=joined").int_at("items.size") == 2
  })
}

test "of two splits and a claim that race, just one has the packet" with scenarios {
  with_server(() => {
    shop = open_workshop()
    (sara, packet) = (shop.enroll("sara", ["setter"]), shop.post(batch))
    statuses = simulate(only: [], () => tasks.map_index(3, i => {
      if i == 0 { sara.claims(packet).status() } else { shop.splits(packet, batch_in_two).status() }
    }))

    expect statuses.sorted() == [200, 409, 409]
    expect (outcome(shop.clerk.get(packet)), shop.clerk.get("/packets").int_at("items.size"))
      == if statuses[0] == 200 { ("claimed", 1) } else { ("split", 3) }
  })
}

test "whatever fails, a split that's retried makes all of its parts, once" with scenarios {
  with_server(() => {
    shop = open_workshop()
    packet = shop.post(batch)
    counter = Workshop { ..shop, clerk: shop.clerk.with_header("idempotency-key", "k") }
    reply = simulate(() => counter.splits(packet, batch_in_two))

    is_split = outcome(shop.clerk.get(packet)) == "split"
    if reply.end is :status(200) { expect is_split }
    expect shop.clerk.get("/packets").int_at("items.size") == if is_split { 3 } else { 1 }

    expect parts_of(counter.splits(packet, batch_in_two)) == parts_of(shop.clerk.get(packet))
    expect shop.clerk.get("/packets?stage=open").int_at("items.size") == 2
  })
}

test "work that's added as a packet is claimed never changes the job that was claimed"
    with scenarios {
  with_server(() => {
    shop = open_workshop()
    ada = shop.enroll("ada", ["polisher"])
    packet = shop.post(plain_ring)
    statuses = simulate(only: [], () => tasks.map_index(3, i => {
      if i == 0 {
        ada.claims(packet).status()
      } else {
        shop.adds_work(packet, ["setting"]).status()
      }
    }))

    shown = shop.clerk.get(packet)
    if statuses[0] == 200 {
      expect statuses == [200, 409, 409] and operations(shown) == ["polish 100"]
    } else {
      expect statuses == [409, 200, 200]
      expect operations(shown) == ["setting 100", "setting 100", "polish 100"]
    }
  })
}

test "whatever fails, work that's retried is added and recorded once" with scenarios {
  with_server(() => {
    shop = open_workshop()
    packet = shop.post(plain_ring)
    counter = Workshop { ..shop, clerk: shop.clerk.with_header("idempotency-key", "k") }
    reply = simulate(() => counter.adds_work(packet, ["setting"]))

    to_do = shop.clerk.get(packet).int_at("to_do.size")
    if reply.end is :status(200) { expect to_do == 2 }
    expect shop.clerk.get("{packet}/history").int_at("items.size") == to_do

    expect operations(counter.adds_work(packet, ["setting"])) == ["setting 100", "polish 100"]
    expect shop.clerk.get("{packet}/history").int_at("items.size") == 2
  })
}

fn with_workshop(scenario: fn()) {
  with_server(() => {
    _ = open_workshop()
    scenario()
  })
}

// One artisan, who has been through a whole job, and has a packet at each stage of another.
fn set_up_artisan(name: Str) -> Customer {
  shop = Workshop { owner: log_in("owner").client, clerk: log_in("clerk").client }
  spare_clerk = join("clerk-{name}")
  _ = shop.owner.put("/clerks/{spare_clerk.id}", "")
  _ = shop.owner.delete("/members/{spare_clerk.id}/shut")
  same_password =
    json.object().put("old_password", "{name} password").put("password", "{name} password")
  _ = join(name).client.post("/password", same_password.finish())
  artisan = log_in(name)
  shop.insure(artisan, ["setter"], 500_000)
  own_ring = Posting { ..ruby_ring, description: "Ring for {name}" }
  packets = List.filled_by(4, _ => shop.post(own_ring))
  shop.send_out(packets[0], artisan)
  _ = shop.take_back(packets[0], artisan, weighed(10_000, [9, 1]))
  _ = shop.rules(packets[0], ruling(weighed(10_000, [9, 1]), "withdraw", charge: true))
  _ = shop.refunds(packets[0], artisan, 10, 100)
  _ = shop.owner_joins([packets[0], shop.post(finished(shank))], ["setting", "polish"])

  late = shop.post(own_ring)
  shop.send_out(late, artisan)
  _ = shop.holds(late)
  _ = shop.resumes(late)
  _ = shop.holds(late)

  _ = shop.splits(shop.post(ruby_ring), [part(6_100, [10, 0]), part(4_200, [0, 1], ["casting"])])
  _ = shop.adds_work(shop.post(ruby_ring), ["casting"])

  shop.send_out(packets[1], artisan)
  _ = artisan.claims(packets[3])
  _ = artisan.client.post("{packets[3]}/release", "")
  for packet in packets[2..] { _ = artisan.claims(packet) }
  _ = shop.issues(packets[2], artisan, weighed(10_300))
  Customer {
    people: [artisan.client],
    staff: [shop.owner, shop.clerk],
    leavers: [artisan, spare_clerk].map(person => {
      (person.client, shop.owner.new_request("PUT", "/members/{person.id}/shut", ""))
    }),
    staff_only: [
      "/members/*",
      "/invitations",
      "/clerks/*",
      "/operations/*",
      "/pieces",
      "PUT /rates",
      "GET /artisans",
      "PUT /artisans/:id",
      "GET POST /packets",
      "/packets/:id/issue",
      "/packets/:id/check-in",
      "/packets/:id/hold",
      "/packets/:id/rule",
      "/packets/:id/resume",
      "/packets/:id/split",
      "/packets/:id/add-work",
      "/packets/:id/refund",
    ],
  }
}

// This fails if one artisan can see or change another's work, or use a route that's for staff. The
// board is the exception, since any artisan of the craft may see and claim what's on it. An
// invitation works for whoever has it. It also fails if a shut account can still use any route.
test "each route keeps artisans apart" with scenarios {
  set_time_limit(5m)
  access_test.run(with_workshop, set_up_artisan, [
    :shared_input("POST /packets/:id/claim", "id"),
    :shared_input("POST /join", "invitation"),
    :shared_reply("GET /board"),
  ])
}

// The next tests play a scene twice, and fail if an outsider is sent anything different by any
// route.

// Another setter would see the packet leave the board, but a polisher has no way to know.
test "an artisan of another craft can't tell that a packet has been claimed" with scenarios {
  set_time_limit(5m)
  two_worlds.run(with_server, worlds => {
    shop = open_workshop()
    (ada, pia) = (shop.enroll("ada", ["setter"]), shop.enroll("pia", ["polisher"]))
    (stranger, packet) = (join("stranger"), shop.post(ruby_ring))
    _ = worlds.secretly(ada.client, [pia.client, stranger.client], () => ada.claims(packet))
    for outsider in [pia, stranger] { outsider.tries_every_step(packet) }
  })
}

// Bea has had the packet before Ada, and has more work of her own, so all her lists have cursors.
fn play_after_beas_job(scene_for_ada: fn(edit two_worlds.Worlds, Rivals)) {
  two_worlds.run(with_server, worlds => {
    shop = open_workshop()
    (ada, bea) = (shop.enroll("ada", ["setter"]), shop.enroll("bea", ["setter"]))
    packet = shop.post(Posting { ..ruby_ring, route: ["setting", "setting"] })
    shop.send_out(packet, bea)
    _ = shop.take_back(packet, bea, weighed(10_300))
    shop.send_out(packet, ada)
    scene_for_ada(edit worlds, Rivals { shop, ada, bea, packet })

    bea.tries_every_step(packet)
    for _ in 0..2 {
      shop.send_out(shop.post(ruby_ring), bea)
      _ = shop.post(ruby_ring)
    }

    for list in [
      "/board",
      "{packet}/history",
      "/artisans/{bea.id}/packets",
      "/artisans/{bea.id}/statement",
    ] {
      next = if list.ends_with("statement") { "lines.next" } else { "next" }
      cursor = bea.client.get("{list}?limit=1").text_at(next)
      worlds.also_get(["{list}?limit=1&cursor={cursor}"])
    }
  })
}

data Rivals { shop: Workshop, ada: Person, bea: Person, packet: Text }

test "an artisan can't tell whether another's return was held and charged for" with scenarios {
  set_time_limit(5m)
  play_after_beas_job((edit worlds, Rivals { shop, ada, bea, packet }) => {
    short = weighed(9_000, [9, 1])
    _ = worlds.secretly_either(
      ada.client,
      [bea.client],
      () => shop.take_back(packet, ada, weighed(10_300)),
      () => {
        _ = shop.take_back(packet, ada, short)
        shop.rules(packet, ruling(short, "withdraw", charge: true))
      },
    )
  })
}

test "an artisan can't tell what another holds, or is insured for" with scenarios {
  set_time_limit(5m)
  play_after_beas_job((edit worlds, Rivals { shop, ada, bea, packet }) => {
    _ = worlds.secretly(ada.client, [bea.client], () => {
      shop.insure(ada, ["caster"], 1)
      shop.take_back(packet, ada, weighed(10_300))
    })
  })
}

test "an artisan can't tell that another's packet is waiting for the owner" with scenarios {
  set_time_limit(5m)
  play_after_beas_job((edit worlds, Rivals { shop, ada, bea, packet }) => {
    _ = worlds.secretly(ada.client, [bea.client], () => shop.take_back(packet, ada, weighed(9_000)))
  })
}

test "an artisan can't tell that a packet they had has been given work for another craft"
    with scenarios {
  set_time_limit(5m)
  play_after_beas_job((edit worlds, Rivals { shop, ada, bea, packet }) => {
    _ = shop.take_back(packet, ada, weighed(10_300))
    _ = worlds.secretly(shop.clerk, [bea.client], () => shop.adds_work(packet, ["polish"]))
    _ = bea.client.post("{packet}/split", split_json(batch_in_two))
  })
}

test "an artisan can't tell that another was refunded on the packet that they have" with scenarios {
  set_time_limit(5m)
  two_worlds.run(with_server, worlds => {
    shop = open_workshop()
    ada = shop.enroll("ada", ["setter", "polisher"])
    bruno = shop.enroll("bruno", ["setter", "polisher"])
    packet = shop.ring_short_of_a_stone(ada)
    shop.send_out(packet, bruno)
    _ = worlds.secretly(shop.owner, [bruno.client], () => shop.refunds(packet, ada, 0, 1_000))
    bruno.tries_every_step(packet)
    _ = bruno.client.post("{packet}/split", split_json(batch_in_two))
  })
}

test "an artisan's refund doesn't tell them that another's return was held" with scenarios {
  set_time_limit(5m)
  two_worlds.run(with_server, worlds => {
    shop = open_workshop()
    ada = shop.enroll("ada", ["setter", "polisher"])
    bruno = shop.enroll("bruno", ["setter", "polisher"])
    packet = shop.ring_short_of_a_stone(ada)
    shop.send_out(packet, bruno)
    _ = worlds.secretly(
      bruno.client,
      [ada.client],
      () => shop.take_back(packet, bruno, weighed(9_000, [8])),
    )
    expect shop.refunds(packet, ada, 0, 1_000).status() == 200
    ada.tries_every_step(packet)
  })
}

test "an artisan who repeats another's idempotency key isn't sent their reply" with scenarios {
  with_server(() => {
    shop = open_workshop()
    (ada, bea, packet) =
      (shop.enroll("ada", ["setter"]), shop.enroll("bea", ["setter"]), shop.post(ruby_ring))
    expect ada.client.with_header("idempotency-key", "k").post("{packet}/claim", "").status() == 200
    repeated = bea.client.with_header("idempotency-key", "k").post("{packet}/claim", "")
    expect refusal(repeated) == "409 not_on_board"
  })
}

// This sends thousands of generated requests, and fails if one breaks a rule in state.stet, causes
// a panic or gets a 500.
test "no sequence of requests breaks a rule" (seed: request_search.Seed) with scenarios {
  set_time_limit(5m)
  request_search.run(with_workshop, seed, set_up_artisan)
}

type Steps = List<Step> where it.size <= 20

test "the server agrees with a plain model of the workshop" (steps: Steps) with scenarios {
  set_time_limit(120s)
  with_server(() => {
    var plain = Model()
    for step in steps { plain.take_step(step) }
  })
}

test "the model's every kind of work is tried on every scale" with scenarios {
  (work, scale, is_charged) = (each(model.Work.all), each(model.Scale.all), each(false, true))
  with_server(() => {
    var plain = Model()
    turn = model.Turn { packet: 2, artisan: 0, work, scale: :exact, is_charged }
    plain.take_step(:two_turns(turn))
    plain.take_step(:whole_job(model.Turn { ..turn, scale }))
  })
}

// An earlier job on the same packet has a receipt and a return, which mustn't count for this one.
test "the model's job is held and resumed at every point" with scenarios {
  (turns, receipt, when) = (each(0..=3), each(model.Receipt.all), each(model.Return.all))
  with_server(() => {
    var plain = Model()
    turn = model.Turn { packet: 0, artisan: 0, work: :careful, scale: :exact, is_charged: false }
    for _ in 0..3 { plain.take_step(:turn(turn)) }
    for _ in 0..turns {
      plain.take_step(:turn(model.Turn { ..turn, receipt, work: :wasteful }))
    }

    for _ in 0..2 {
      plain.take_step(:hold(0, when))
      plain.take_step(:resume(0))
    }

    plain.take_step(:whole_job(turn))
  })
}

// After 18 turns, the packet has been through all six of its jobs.
test "the model's packet is split in every way, at every stage" with scenarios {
  (turns, cut) = (each(0, 1, 2, 3, 18), each(model.Cut.all))
  with_server(() => {
    var plain = Model()
    turn = model.Turn { packet: 0, artisan: 0, work: :careful, scale: :exact, is_charged: false }
    for _ in 0..turns { plain.take_step(:turn(turn)) }
    for _ in 0..2 { plain.take_step(:split(0, cut)) }
    plain.take_step(:whole_job(turn))
  })
}

test "the model's packet takes more work at every stage, held or not" with scenarios {
  (turns, extra, is_held) = (each(0, 1, 2, 3, 18), each(model.Extra.all), each(false, true))
  with_server(() => {
    var plain = Model()
    turn = model.Turn { packet: 0, artisan: 0, work: :careful, scale: :exact, is_charged: false }
    for _ in 0..turns { plain.take_step(:turn(turn)) }
    if is_held { plain.take_step(:hold(0, :not_yet)) }
    plain.take_step(:add_work(0, extra))
    plain.take_step(:split(0, :half_scrap))
    for _ in 0..3 {
      plain.take_step(:turn(model.Turn { ..turn, work: :wasteful }))
    }

    plain.take_step(:add_work(0, :one))
  })
}

// Ada is charged in three jobs on the packet, and Bea in one. Then Bea starts another, or it's
// split.
test "the model's charges are refunded in every way, at every stage, held or not" with scenarios {
  (turns, is_held) = (each(0..=3), each(false, true))
  with_server(() => {
    var plain = Model()
    turn = model.Turn { packet: 1, artisan: 0, work: :wasteful, scale: :exact, is_charged: true }
    for work in [model.Work.wasteful, :loses_stone, :wasteful] {
      plain.take_step(:whole_job(model.Turn { ..turn, work }))
    }

    beas = model.Turn { ..turn, artisan: 1, work: :loses_stone }
    plain.take_step(:whole_job(beas))
    for _ in 0..turns { plain.take_step(:turn(beas)) }
    plain.take_step(if is_held { :hold(1, :not_yet) } else { :split(1, :clean) })
    for refund in [model.Refund.a_mg_over, :half, :a_cent_over, :just_metal, :a_mg_over] {
      plain.take_step(:refund(0, refund))
    }

    plain.take_step(:resume(1))
    plain.take_step(:crash)
    for refund in [model.Refund.just_stones, :a_cent_over, :everything] {
      for artisan in 0..=1 { plain.take_step(:refund(artisan, refund)) }
    }
  })
}
