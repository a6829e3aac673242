// Splitting a packet into parts.
import tasks
import server/scenarios { kill, start }
import ../main { with_server }
import ../samples { Posting, batch, finished, plain_ring, shank }
import ../scene {
  Part, Workshop, batch_in_two, log_in, open_workshop, operations, outcome, part, parts_of, path_of,
  refusal, ruling, split_json, weighed,
}

with scenarios

test "a cast tree is split into rings, which are claimed and insured singly" {
  with_server(() => {
    shop = open_workshop()
    (carlo, sara) =
      (shop.enroll("carlo", ["caster"], 2_000_000), shop.enroll("sara", ["setter"], 300_000))
    tree = shop.post(Posting { ..shank, gross_mg: 200_000 })
    shop.send_out(tree, carlo)
    cast = shop.take_back(tree, carlo, weighed(120_000, []).put("scrap_mg", 77_000))
    expect outcome(cast) == "finished"
    (statement, history) = (carlo.statement().body, carlo.client.get("{tree}/history").body)

    rings = [36_000, 36_000, 35_990].map(gross_mg => part(gross_mg, [], ["setting", "polish"]))
    whole = shop.splits(tree, rings, 12_000)
    expect whole.status() == 200 and outcome(whole) == "split"
    expect whole.json_at("account")
      == `{"issued_mg":200000,"added_mg":0,"returned_mg":107990,"scrap_mg":89000,"loss_mg":3010}`
    expect shop.clerk.get("/packets?stage=split").json_at("items") == "[{whole.body}]"
    expect carlo.statement().body == statement
      and carlo.client.get("{tree}/history").body == history

    parts = parts_of(whole)
    expect parts.map(path => shop.clerk.get(path).int_at("gross_mg")) == [36_000, 36_000, 35_990]
    expect sara.client.get("/board").int_at("items.size") == 3
    expect outcome(sara.claims(parts[0])) == "claimed" and sara.held_cents() == 270_000
    expect refusal(sara.claims(parts[1])) == "409 over_insured_value"
    expect refusal(sara.claims(tree)) == "409 not_on_board"
  })
}

test "a part keeps its own lots, and takes today's terms for just its own route" {
  with_server(() => {
    shop = open_workshop()
    packet = shop.post(batch)
    shop.set_polish_loss(300)
    whole = shop.clerk.post(
      "{packet}/split",
      `{"parts":[{"description":"Band","gross_mg":14100,"stones":[10,0]},`
        + `{"description":"Head","gross_mg":6200,"stones":[0,2],"route":["polish"]}]}`,
    )

    [first, second] = parts_of(whole).map(path => shop.clerk.get(path)) else panic("it has two")
    for (shown, description, kind, metal_mg, value_cents) in [
      (first, "Band", "diamond", 14_000, 115_000),
      (second, "Head", "ruby", 6_000, 85_000),
    ] {
      expect outcome(shown) == "open" and shown.text_at("description") == description
      expect shown.int_at("stones.size") == 1 and shown.text_at("stones.0.kind") == kind
      expect shown.int_at("metal_mg") == metal_mg and shown.int_at("account.issued_mg") == metal_mg
      expect shown.int_at("value_cents") == value_cents and shown.int_at("fineness") == 750
      expect shown.text_at("split_from") == whole.text_at("id")
    }

    expect operations(first) == ["setting 100", "polish 100"]
    expect operations(second) == ["polish 300", "setting 100", "polish 100"]

    history = shop.clerk.get("{packet}/history")
    expect history.int_at("items.size") == 2
      and history.json_at("items.1.action")
        == `{"type":"split","parts":[{"gross_mg":14100,"stones":[10,0],"scrap_mg":0,"solder_mg":0},`
          + `{"gross_mg":6200,"stones":[0,2],"scrap_mg":0,"solder_mg":0}],"scrap_mg":0}`
    own = shop.clerk.get("{parts_of(whole)[1]}/history")
    expect own.int_at("items.size") == 1 and own.text_at("items.0.action.type") == "split"
    expect own.json_at("items.0.action.parts")
      == `[{"gross_mg":6200,"stones":[2],"scrap_mg":0,"solder_mg":0}]`
  })
}

test "a split in two may be off by twice the tolerance, which is the workshop's loss or gain" {
  with_server(() => {
    shop = open_workshop()
    for (gross_mg, stage, loss_mg) in [
      (14_090, "split", 10),
      (14_110, "split", -10),
      (14_089, `held ["weights_differ"]`, 0),
      (14_111, `held ["weights_differ"]`, 0),
    ] {
      whole = shop.splits(shop.post(batch), [part(6_200, [0, 2]), part(gross_mg, [10, 0])])
      expect outcome(whole) == stage and whole.int_at("account.loss_mg") == loss_mg
    }
  })
}

test "however many parts a split has, it may be off by only a five-hundredth, or twice the tolerance" {
  with_server(() => {
    shop = open_workshop()
    (held, fifths): (Text, List<Int>) = (`held ["weights_differ"]`, List.filled(4, 2_000))
    splits: List<(Int, List<Int>, Text, Int)> = [
      (10_000, [9_401] + List.filled(99, 1), held, 0),
      (10_000, fifths + [1_980], "split", 20),
      (10_000, fifths + [1_979], held, 0),
      (10_000, fifths + [2_020], "split", -20),
      (10_000, fifths + [2_021], held, 0),
      (1_000, [330, 330, 330], "split", 10),
      (1_000, [330, 330, 329], held, 0),
      (100_000, [40_000, 40_000, 19_984], held, 0),
    ]
    for (gross_mg, weights, stage, loss_mg) in splits {
      packet = shop.post(Posting { ..plain_ring, gross_mg })
      whole = shop.splits(packet, weights.map(part_mg => part(part_mg)))
      expect outcome(whole) == stage and whole.int_at("account.loss_mg") == loss_mg
    }
  })
}

test "a split that misses a stone makes no part until the owner has ruled" {
  with_server(() => {
    shop = open_workshop()
    packet = shop.post(batch)
    parts: List<Part> = [part(14_090, [9, 0]), part(6_200, [0, 2])]
    held = shop.splits(packet, parts)
    expect held.status() == 200
      and held.json_at("hold")
        == `{"concerns":["missing_stone"],`
          + `"by_workshop":{"gross_mg":20290,"stones":[9,2],"scrap_mg":0,"solder_mg":0}}`
    expect shop.clerk.get("/packets").int_at("items.size") == 1 and parts_of(held).is_empty()
    history = shop.clerk.get("{packet}/history")
    expect history.int_at("items.size") == 2
    expect history.json_at("items.1.action.parts.0.stones") == "[9,0]"

    expect refusal(shop.owner.post("{packet}/split", split_json(parts))) == "409 held"
    expect refusal(shop.resumes(packet)) == "409 no_job"
    expect outcome(shop.rules(packet, ruling(weighed(20_290, [9, 2]), "same_operation"))) == "open"
    expect outcome(shop.splits(packet, parts)) == "split"
  })
}

test "a split may scrap half the metal, and finished parts can be joined" {
  with_server(() => {
    shop = open_workshop()
    bar = finished(plain_ring)
    parts = parts_of(shop.splits(shop.post(bar), [part(2_500), part(2_500)], 5_000))
    expect parts.map(path => outcome(shop.clerk.get(path))) == ["finished", "finished"]
    piece = shop.joins(parts)
    expect piece.int_at("gross_mg") == 5_000
    expect outcome(shop.splits(path_of(piece), [part(4_999), part(1)])) == "split"

    expect outcome(shop.splits(shop.post(bar), [part(2_500), part(2_499)], 5_001))
      == `held ["excessive_scrap"]`
  })
}

test "each split is judged by itself, so several can scrap more than half" {
  with_server(() => {
    shop = open_workshop()
    first = shop.splits(shop.post(plain_ring), [part(4_000), part(1_000)], 5_000)
    second = shop.splits(parts_of(first)[0], [part(1_000), part(1_000)], 2_000)
    expect outcome(first) == "split" and first.int_at("account.scrap_mg") == 5_000
    expect outcome(second) == "split" and second.int_at("account.scrap_mg") == 2_000
  })
}

test "a split that's refused leaves the packet and its history as they were" {
  with_server(() => {
    shop = open_workshop()
    (sara, packet) = (shop.enroll("sara", ["setter"]), shop.post(batch))
    before = (shop.clerk.get("/packets").body, shop.clerk.get("{packet}/history").body)
    expect sara.client.post("{packet}/split", split_json(batch_in_two)).status() == 403
    expect shop.splits("/packets/nothing", batch_in_two).status() == 404
    malformed: List<List<Part>> = [
      [part(20_300, [10, 2])],
      [part(20_300, [10, 2]), part(0, [0, 0])],
      List.filled(101, part(201, [0, 0])),
    ]
    for parts in malformed { expect shop.splits(packet, parts).status() == 400 }

    expect refusal(shop.splits(packet, [part(20_150, [10, 0]), part(150, [0, 2])]))
      == "422 lighter_than_stones"

    // These come before a hold, so it makes no difference whether the first part is as it should
    // be.
    for first in [part(6_200, [0, 2]), part(6_000, [0, 1])] {
      for (second, refused) in [
        (part(14_100, [10]), "422 wrong_lots"),
        (part(14_100, [10, 0], ["gilding"]), "422 unknown_operation"),
        (part(14_100, [10, 0], List.filled(49, "polish")), "422 split_too_large"),
        (part(14_100, [10, 0], List.filled(51, "polish")), "422 split_too_large"),
        (part(100_000_000, [10, 0]), "422 split_too_large"),
        (part(14_100, [10, 10_000]), "422 split_too_large"),
      ] {
        expect refusal(shop.splits(packet, [first, second])) == refused
      }
    }

    expect (shop.clerk.get("/packets").body, shop.clerk.get("{packet}/history").body) == before
    _ = sara.claims(packet)
    expect refusal(shop.splits(packet, batch_in_two)) == "409 wrong_stage"
    expect shop.clerk.get("{packet}/history").int_at("items.size") == 2
  })
}

test "nothing is split until the owner has set the tolerance" {
  with_server(() => {
    owner = log_in("owner").client
    shop = Workshop { owner, clerk: owner }
    bar = shop.post(finished(plain_ring))
    expect refusal(shop.splits(bar, [part(6_000), part(1)])) == "409 no_rates"
  })
}

test "only the owner splits a withdrawn packet, and its parts are withdrawn too" {
  with_server(() => {
    shop = open_workshop()
    ada = shop.enroll("ada", ["polisher"])
    cracked = shop.post(plain_ring)
    shop.withdraw(cracked, weighed(10_000, []))
    halves: List<Part> = [part(6_000), part(4_000)]
    expect shop.splits(cracked, halves).status() == 403
    expect shop.splits(cracked, halves, scrap_mg: 9_000).status() == 403

    parts = parts_of(shop.owner.post("{cracked}/split", split_json(halves)))
    expect parts.map(path => outcome(shop.clerk.get(path))) == ["withdrawn", "withdrawn"]
    expect ada.client.get("/board").int_at("items.size") == 0
    expect shop.joins(parts).status() == 403
    expect shop.splits(parts[0], [part(3_000), part(3_000)]).status() == 403

    _ = shop.holds(parts[1])
    mended = shop.rules(parts[1], ruling(weighed(4_000, []), "same_operation"))
    expect outcome(mended) == "open" and operations(mended) == ["polish 100"]
  })
}

test "a split is final and outlasts a restart, and a part can be split again" {
  with_server(() => {
    shop = open_workshop()
    packet = shop.post(batch)
    parts = parts_of(shop.splits(packet, batch_in_two))
    kill()
    start([])
    expect parts.size == 2 and parts_of(shop.clerk.get(packet)) == parts
    expect parts.all(path => "/packets/{shop.clerk.get(path).text_at("split_from")}" == packet)

    expect refusal(shop.holds(packet)) == "409 wrong_stage"
    expect refusal(shop.splits(packet, batch_in_two)) == "409 wrong_stage"
    expect refusal(shop.joins([packet, shop.post(finished(plain_ring))])) == "409 wrong_stage"
    expect outcome(shop.splits(parts[1], [part(3_100, [1]), part(3_100, [1])])) == "split"
  })
}

test "of two splits and a claim that race, just one has the packet" {
  with_server(() => {
    shop = open_workshop()
    (sara, packet) = (shop.enroll("sara", ["setter"]), shop.post(batch))
    statuses = simulate(only: [], () => tasks.map_index(3, i => {
      if i == 0 { sara.claims(packet).status() } else { shop.splits(packet, batch_in_two).status() }
    }))

    expect statuses.sorted() == [200, 409, 409]
    expect (outcome(shop.clerk.get(packet)), shop.clerk.get("/packets").int_at("items.size"))
      == if statuses[0] == 200 { ("claimed", 1) } else { ("split", 3) }
  })
}

test "whatever fails, a split that's retried makes all of its parts, once" {
  with_server(() => {
    shop = open_workshop()
    packet = shop.post(batch)
    counter = Workshop { ..shop, clerk: shop.clerk.with_header("idempotency-key", "k") }
    reply = simulate(() => counter.splits(packet, batch_in_two))

    is_split = outcome(shop.clerk.get(packet)) == "split"
    if reply.end is :status(200) { expect is_split }
    expect shop.clerk.get("/packets").int_at("items.size") == if is_split { 3 } else { 1 }

    expect parts_of(counter.splits(packet, batch_in_two)) == parts_of(shop.clerk.get(packet))
    expect shop.clerk.get("/packets?stage=open").int_at("items.size") == 2
  })
}
