// Joining components into a piece.
import tasks
import server/scenarios
import ../main { with_server }
import ../samples { Posting, diamond_ring, diamonds, finished, loose, plain_ring, ruby_ring, shank }
import ../scene {
  open_workshop, operations, outcome, part, parts_of, path_of, refusal, split_json, weighed,
}

with scenarios

// A finished packet with 1 g of metal, and this many lots of one diamond each.
fn link(lot_count: Size) -> Posting {
  stones = List.filled(lot_count, diamonds(1))
  Posting { description: "Link", gross_mg: 1_000 + lot_count * 10, stones, route: [] }
}

test "components are joined into a piece, which goes on along a route of its own" {
  with_server(() => {
    shop = open_workshop()
    (carlo, ada) = (shop.enroll("carlo", ["caster"]), shop.enroll("ada", ["setter"]))
    components = [shop.post(shank), shop.post(finished(ruby_ring))]
    expect refusal(shop.joins(components)) == "409 wrong_stage"
    shop.send_out(components[0], carlo)
    _ = shop.take_back(components[0], carlo, weighed(3_000, []).put("scrap_mg", 4_900))

    joined = shop.joins(components, ["setting"])
    expect joined.int_at("gross_mg") == 13_300 and joined.int_at("components.size") == 2
    expect shop.clerk.get(components[0]).text_at("joined_into") == joined.text_at("id")
    expect refusal(shop.joins(components)) == "409 wrong_stage"
    expect refusal(shop.holds(components[0])) == "409 wrong_stage"

    piece = path_of(joined)
    shop.send_out(piece, ada)
    expect outcome(shop.take_back(piece, ada, weighed(13_350), solder_mg: 80)) == "finished"
  })
}

test "only the owner joins a packet that's withdrawn" {
  with_server(() => {
    shop = open_workshop()
    cracked = shop.post(plain_ring)
    head = shop.post(Posting { description: "Head", gross_mg: 3_000, route: [] })
    shop.withdraw(cracked, weighed(10_000, []))

    before = shop.owner.get("/packets").body
    expect shop.joins([cracked, head]).status() == 403
    expect shop.joins([head, cracked]).status() == 403
    expect shop.owner.get("/packets").body == before
    expect shop.owner_joins([cracked, head]).int_at("gross_mg") == 13_000
  })
}

test "a join that's refused leaves its components as they were" {
  with_server(() => {
    shop = open_workshop()
    ready = finished(shank)
    (component, held) = (shop.post(ready), shop.post(ready))
    _ = shop.holds(held)
    expect refusal(shop.joins([component, held])) == "409 held"
    expect refusal(shop.joins([component, component])) == "409 wrong_stage"
    expect refusal(shop.joins([component, shop.post(Posting { ..ready, fineness: 585 })]))
      == "409 mixed_fineness"
    expect refusal(shop.joins([component, shop.post(Posting { ..ready, gross_mg: 99_992_001 })]))
      == "409 piece_too_large"
    expect shop.joins([component, "nothing"]).status() == 404
      and shop.joins([component]).status() == 400
    expect outcome(shop.joins([component, shop.post(ready)])) == "finished"
  })
}

test "a ring that's joined to a new stone keeps its work, unless the owner drops that" {
  (route, drop_work, stage, to_do): (List<Text>, Bool, Text, List<Text>) = each(
    ([], false, "open", ["setting 100", "polish 100"]),
    (["polish"], false, "open", ["polish 300", "setting 100", "polish 100"]),
    ([], true, "finished", []),
  )
  with_server(() => {
    shop = open_workshop()
    packet = shop.post(diamond_ring)
    shop.withdraw(packet, weighed(10_090, [9]))
    shop.set_polish_loss(300)
    piece = shop.owner_joins([packet, shop.post(loose(diamonds(1)))], route, drop_work)
    expect outcome(piece) == stage and piece.int_at("gross_mg") == 10_100
    expect operations(piece) == to_do
  })
}

test "a piece has its components' work in their order, up to 50 operations" {
  with_server(() => {
    shop = open_workshop()
    both = [shop.post(plain_ring), shop.post(diamond_ring)]
    shop.withdraw(both[0], weighed(10_000, []))
    shop.withdraw(both[1], weighed(10_100, [10]))
    before = both.map(packet => shop.with_history(packet))
    for size in [48, 51] {
      refused = shop.owner_joins(both, List.filled(size, "polish"))
      expect refused.status() == 422 and refused.text_at("error") == "piece_too_large"
    }

    for drop_work in [false, true] { expect shop.joins(both, [], drop_work).status() == 403 }
    expect both.map(packet => shop.with_history(packet)) == before

    piece = shop.owner_joins(both)
    expect operations(piece) == ["polish 100", "setting 100", "polish 100"]
    again = [path_of(piece), shop.post(loose(diamonds(1)))]
    shop.withdraw(again[0], weighed(20_100, [10]))
    expect shop.owner_joins(again, List.filled(47, "polish")).int_at("to_do.size") == 50

    // A finished packet has no work left, so a clerk drops nothing by asking.
    stones = List.filled_by(2, _ => shop.post(loose(diamonds(1))))
    expect operations(shop.joins(stones, ["setting"], drop_work: true)) == ["setting 100"]
  })
}

test "a piece is too large with 409 for its lots, and with 422 for its operations" {
  with_server(() => {
    shop = open_workshop()
    (most, two, one) = (shop.post(link(99)), shop.post(link(2)), shop.post(link(1)))
    expect refusal(shop.joins([most, two])) == "409 piece_too_large"
    expect refusal(shop.joins([most, one], List.filled(51, "polish"))) == "422 piece_too_large"
    piece = shop.joins([most, one])
    expect piece.int_at("stones.size") == 100 and piece.int_at("gross_mg") == 3_000
  })
}

test "a withdrawn ring's parts each bring its work to their piece, unless the owner drops that" {
  (route, drop_work, to_do): (List<Text>, Bool, List<Text>) =
    each(([], false, ["polish 100", "polish 100"]), (["polish"], true, ["polish 100"]))
  with_server(() => {
    shop = open_workshop()
    ring = shop.post(plain_ring)
    shop.withdraw(ring, weighed(10_000, []))
    parts = parts_of(shop.owner.post("{ring}/split", split_json([part(6_000), part(4_000)])))
    piece = shop.owner_joins(parts, route, drop_work)
    expect outcome(piece) == "open" and piece.int_at("gross_mg") == 10_000
    expect operations(piece) == to_do
  })
}

test "loose stones have no say in a piece's fineness" {
  stones_first = each(false, true)
  with_server(() => {
    shop = open_workshop()
    mount = shop.post(Posting { ..finished(plain_ring), fineness: 585 })
    just_diamonds = loose(diamonds(10))
    var with_metal = [mount, shop.post(Posting { ..just_diamonds, gross_mg: 101 })]
    var without_metal = [mount, shop.post(just_diamonds)]
    if stones_first {
      with_metal.reverse()
      without_metal.reverse()
    }

    expect refusal(shop.joins(with_metal)) == "409 mixed_fineness"
    piece = shop.joins(without_metal)
    expect piece.status() == 201 and piece.int_at("fineness") == 585
    expect piece.int_at("gross_mg") == 10_100 and piece.int_at("value_cents") == 68_500

    just_stones = [750, 585].map(fineness => shop.post(Posting { ..just_diamonds, fineness }))
    expect shop.joins(just_stones).int_at("fineness") == 750
  })
}

test "two joins that race can't both use one component" {
  with_server(() => {
    shop = open_workshop()
    components = List.filled_by(3, _ => shop.post(finished(shank)))
    statuses =
      simulate(only: [], () => tasks.map_index(2, i => shop.joins(components[i..i + 2]).status()))
    expect statuses.sorted() == [201, 409]
    expect shop.clerk.get("/packets?stage=joined").int_at("items.size") == 2
  })
}
