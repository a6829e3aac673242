// Taking back a charge.
import tasks
import server/scenarios { kill, start, wait }
import ../main { with_server }
import ../samples { finished, plain_ring }
import ../scene {
  Person, Workshop, open_workshop, outcome, part, path_of, refund_json, refusal, ruling, weighed,
}

with scenarios

// The ring comes back at 9,800 mg, and the owner types 980 in a ruling that charges for 8,920.
fn overcharged_ring(shop: Workshop, artisan: Person) -> Text {
  packet = shop.post(plain_ring)
  shop.send_out(packet, artisan)
  expect outcome(shop.take_back(packet, artisan, weighed(9_800, []))) == `held ["excessive_loss"]`
  _ = shop.rules(packet, ruling(weighed(980, []), "next_operation", charge: true))
  expect artisan.statement().int_at("owed_ug") == 6_690_000
  packet
}

test "a mistyped charge is refunded, and no more than was charged" {
  with_server(() => {
    shop = open_workshop()
    ada = shop.enroll("ada", ["setter", "polisher"])
    packet = overcharged_ring(shop, ada)
    _ = shop.holds(packet)
    ruled = shop.rules(packet, ruling(weighed(9_800, []), "same_operation"))
    before = ada.statement()

    refunded = shop.refunds(packet, ada, metal_mg: 8_820)
    expect refunded.status() == 200 and refunded.body == ruled.body
    expect outcome(refunded) == "finished" and refunded.int_at("account.loss_mg") == 200
    statement = ada.statement()
    expect statement.int_at("owed_ug") == 75_000
    expect statement.int_at("pure_gold.loss_ug") == 6_765_000
    expect statement.json_at("pure_gold")
      == before.json_at("pure_gold").replace(`"charged_ug":6690000`, `"charged_ug":75000`)
    expect statement.int_at("lines.items.size") == 3
    for i in 0..2 {
      expect statement.json_at("lines.items.{i}") == before.json_at("lines.items.{i}")
    }

    expect statement.json_at("lines.items.2.entry")
      == `{"fineness":750,"movement":{"type":"refunded","metal_mg":8820,"stones_cents":0}}`

    expect refusal(shop.refunds(packet, ada, metal_mg: 101)) == "422 more_than_charged"
    expect shop.refunds(packet, ada, metal_mg: 100).status() == 200
    expect ada.statement().int_at("owed_ug") == 0
  })
}

test "a stone is refunded while another artisan has the packet, whose job carries on" {
  with_server(() => {
    shop = open_workshop()
    ada = shop.enroll("ada", ["setter", "polisher"])
    bruno = shop.enroll("bruno", ["setter", "polisher"])
    packet = shop.ring_short_of_a_stone(ada)
    shop.send_out(packet, bruno)
    _ = shop.holds(packet)
    brunos = (bruno.client.get("{packet}/history").body, bruno.statement().body)

    refunded = shop.refunds(packet, ada, stones_cents: 1_000)
    expect refunded.status() == 200 and outcome(refunded) == `held ["held_by_staff"]`
    expect ada.statement().int_at("pure_gold.charged_stones_cents") == 0
    expect ada.statement().int_at("pure_gold.missing_stones") == 1
    expect (bruno.client.get("{packet}/history").body, bruno.statement().body) == brunos
    expect refusal(shop.refunds(packet, bruno, stones_cents: 1)) == "422 more_than_charged"

    // That the packet is held is Bruno's business, and none of Ada's.
    own = ada.client.get("{packet}/history").json_at("items.6")
    expect own.contains(`"type":"refund"`) and own.contains("My mistake.")
    expect not own.contains("held") and not own.contains(bruno.id)
    history = shop.clerk.get("{packet}/history")
    expect history.text_at("items.11.action.type") == "refund"
      and history.text_at("items.11.stage") == "held"

    resumed = shop.resumes(packet)
    expect outcome(resumed) == "at_bench" and resumed.text_at("artisan") == bruno.id
  })
}

test "only the owner refunds, on the packet that was charged for, even once it's joined" {
  with_server(() => {
    shop = open_workshop()
    ada = shop.enroll("ada", ["setter", "polisher"])
    bruno = shop.enroll("bruno", ["setter", "polisher"])
    (packet, other) = (overcharged_ring(shop, ada), shop.post(finished(plain_ring)))
    piece = path_of(shop.joins([packet, other]))
    before = (shop.with_history(packet), ada.statement().body)
    for client in [shop.clerk, ada.client] {
      expect client.post("{packet}/refund", refund_json(ada, 1)).status() == 403
    }

    for body in [
      refund_json(ada),
      refund_json(ada, 1).replace(`"metal_mg":1`, `"metal_mg":0,"stones_cents":0`),
      refund_json(ada, 1, -1),
      refund_json(ada, -1, 1),
      refund_json(ada, 1).replace("My mistake.", ""),
    ] {
      expect shop.owner.post("{packet}/refund", body).status() == 400
    }

    expect shop.refunds("/packets/nothing", ada, 1).status() == 404
    for reply in [
      shop.refunds(packet, ada, 1, 1),
      shop.refunds(packet, ada, Int.max_value(), Int.max_value()),
      shop.refunds(packet, bruno, 1),
      shop.refunds(packet, Person { ..ada, id: "nobody".repeat(10_000) }, 1),
      shop.refunds(other, ada, 1),
      shop.refunds(piece, ada, 1),
    ] {
      expect refusal(reply) == "422 more_than_charged"
    }

    expect (shop.with_history(packet), ada.statement().body) == before
    expect outcome(shop.refunds(packet, ada, 8_920)) == "joined"
    expect ada.statement().int_at("owed_ug") == 0
  })
}

test "of two refunds that race on a split packet, one lowers that day's statement" {
  with_server(() => {
    shop = open_workshop()
    ada = shop.enroll("ada", ["setter", "polisher"])
    packet = overcharged_ring(shop, ada)
    _ = shop.splits(packet, [part(490), part(490)])
    wait(24h)
    statuses = simulate(
      only: [],
      () => tasks.map_index(2, _ => shop.refunds(packet, ada, metal_mg: 5_000).status()),
    )
    expect statuses.sorted() == [200, 422]

    kill()
    start([])
    expect outcome(shop.clerk.get(packet)) == "split"
    expect ada.statement("to=2027-03-01").int_at("owed_ug") == 6_690_000
    expect ada.statement("from=2027-03-02").int_at("owed_ug") == -3_750_000
    expect ada.statement().int_at("owed_ug") == 2_940_000
    expect refusal(shop.refunds(packet, ada, metal_mg: 3_921)) == "422 more_than_charged"
  })
}

// This has no day to wait through, so it's tried in more orders than the race on a split packet.
test "refunds that race never add up to more than was charged" {
  with_server(() => {
    shop = open_workshop()
    ada = shop.enroll("ada", ["polisher"])
    packet = overcharged_ring(shop, ada)
    statuses =
      simulate(only: [], () => tasks.map_index(3, _ => shop.refunds(packet, ada, 4_000).status()))
    expect statuses.sorted() == [200, 200, 422] and ada.statement().int_at("owed_ug") == 920 * 750
  })
}

test "whatever fails, a refund that's retried is entered once" {
  with_server(() => {
    shop = open_workshop()
    ada = shop.enroll("ada", ["setter", "polisher"])
    packet = overcharged_ring(shop, ada)
    office = Workshop { ..shop, owner: shop.owner.with_header("idempotency-key", "k") }
    reply = simulate(() => office.refunds(packet, ada, 1_000))
    if reply.end is :status(200) { expect ada.statement().int_at("owed_ug") == 7_920 * 750 }

    expect office.refunds(packet, ada, 1_000).status() == 200
    expect ada.statement().int_at("owed_ug") == 7_920 * 750
  })
}
