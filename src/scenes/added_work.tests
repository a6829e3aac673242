// Adding work to a packet.
import tasks
import server/scenarios { kill, start }
import ../main { with_server }
import ../samples { Posting, diamond_ring, finished, plain_ring }
import ../scene {
  Person, Workshop, log_in, open_workshop, operations, outcome, part, parts_of, path_of, refusal,
  ruling, weighed, work_json,
}

with scenarios

fn polished_ring(shop: Workshop, polisher: Person) -> Text {
  packet = shop.post(plain_ring)
  shop.send_out(packet, polisher)
  expect outcome(shop.take_back(packet, polisher, weighed(9_950, []))) == "finished"
  packet
}

// Neither a clerk nor the owner can add work, and it makes no difference what it is.
fn expect_no_work(shop: Workshop, packet: Str, refused: Str) {
  before = shop.with_history(packet)
  for staff in [shop.clerk, shop.owner] {
    for name in ["polish", "engraving"] {
      expect refusal(staff.post("{packet}/add-work", work_json([name]))) == refused
    }
  }

  expect shop.with_history(packet) == before
}

test "a finished ring is polished again, on the same account" {
  with_server(() => {
    shop = open_workshop()
    ada = shop.enroll("ada", ["polisher"])
    packet = polished_ring(shop, ada)
    added = shop.adds_work(packet, ["polish"])
    expect added.status() == 200 and added.body == shop.clerk.get(packet).body
    expect outcome(added) == "open" and added.int_at("gross_mg") == 9_950
    expect ada.client.get("/board").text_at("items.0.id") == added.text_at("id")

    shop.send_out(packet, ada)
    expect ada.held_cents() == 74_625
    again = shop.take_back(packet, ada, weighed(9_900, []))
    expect outcome(again) == "finished"
    expect again.json_at("account")
      == `{"issued_mg":10000,"added_mg":0,"returned_mg":9900,"scrap_mg":0,"loss_mg":100}`
    expect ada.statement().int_at("pure_gold.issued_ug") == 14_962_500
    expect ada.statement().int_at("pure_gold.loss_ug") == 75_000
  })
}

test "added work comes first, and it alone takes today's terms" {
  with_server(() => {
    shop = open_workshop()
    (sara, ada) = (shop.enroll("sara", ["setter"]), shop.enroll("ada", ["polisher"]))
    packet = shop.post(plain_ring)
    shop.set_polish_loss(300)
    expect operations(shop.adds_work(packet, ["setting", "polish"]))
      == ["setting 100", "polish 300", "polish 100"]
    expect sara.client.get("/board").int_at("items.size") == 1
    expect refusal(ada.claims(packet)) == "409 not_on_board"
  })
}

test "a setting that was struck off is added again, as no part of the setter's job" {
  with_server(() => {
    shop = open_workshop()
    sara = shop.enroll("sara", ["setter"])
    packet = shop.post(diamond_ring)
    shop.send_out(packet, sara)
    back = shop.take_back(packet, sara, weighed(10_100, [10]))
    (statement, own_history) = (sara.statement().body, sara.client.get("{packet}/history").body)

    added = shop.clerk.post("{packet}/add-work", work_json(["setting"], "Not set"))
    expect operations(added) == ["setting 100", "polish 100"]
    for field in ["stones", "account"] { expect added.json_at(field) == back.json_at(field) }
    expect sara.statement().body == statement
    expect sara.client.get("{packet}/history").body == own_history

    history = shop.clerk.get("{packet}/history")
    expect history.int_at("items.size") == 7 and history.text_at("items.6.by") == log_in("clerk").id
    expect history.json_at("items.6.action")
      == `{"type":"add-work","route":["setting"],"note":"Not set"}`
  })
}

test "added work may bring a packet to 50 operations, and no more" {
  with_server(() => {
    shop = open_workshop()
    packet = shop.post(Posting { ..plain_ring, route: List.filled(48, "polish") })
    before = shop.with_history(packet)
    expect refusal(shop.adds_work(packet, List.filled(3, "setting"))) == "422 route_too_long"
    expect refusal(shop.adds_work(packet, List.filled(3, "engraving"))) == "422 unknown_operation"
    expect shop.with_history(packet) == before
    expect shop.adds_work(packet, List.filled(2, "setting")).int_at("to_do.size") == 50
  })
}

test "work that's refused leaves the packet and its history as they were" {
  with_server(() => {
    shop = open_workshop()
    ada = shop.enroll("ada", ["polisher"])
    packet = polished_ring(shop, ada)
    before = shop.with_history(packet)
    expect ada.client.post("{packet}/add-work", work_json(["polish"])).status() == 403
    for body in [work_json([]), work_json(List.filled(51, "polish")), `{"route":["polish"]}`] {
      expect shop.clerk.post("{packet}/add-work", body).status() == 400
    }

    expect refusal(shop.adds_work(packet, ["polish", "engraving"])) == "422 unknown_operation"
    expect shop.adds_work("/packets/nothing", ["polish"]).status() == 404
    expect shop.with_history(packet) == before
  })
}

test "no work is added from a claim until its release or its check-in" {
  with_server(() => {
    shop = open_workshop()
    ada = shop.enroll("ada", ["polisher"])
    (packet, found) = (shop.post(plain_ring), weighed(10_000, []))
    _ = ada.claims(packet)
    expect_no_work(shop, packet, "409 wrong_stage")
    _ = ada.client.post("{packet}/release", "")
    expect shop.adds_work(packet, ["polish"]).int_at("to_do.size") == 2

    _ = ada.claims(packet)
    expect outcome(shop.issues(packet, ada, found)) == "issued"
    expect_no_work(shop, packet, "409 wrong_stage")
    expect outcome(ada.receives(packet, found)) == "at_bench"
    expect_no_work(shop, packet, "409 wrong_stage")
    expect outcome(ada.returns(packet, found)) == "returning"
    expect_no_work(shop, packet, "409 wrong_stage")
    expect outcome(shop.holds(packet)) == `held ["held_by_staff"]`
    expect_no_work(shop, packet, "409 wrong_stage")
  })
}

test "a held packet takes no work until the owner has ruled" {
  with_server(() => {
    shop = open_workshop()
    sara = shop.enroll("sara", ["setter"])
    (checked_in, in_safe) = (shop.post(diamond_ring), shop.post(diamond_ring))
    short = weighed(10_090, [9])
    shop.send_out(checked_in, sara)
    expect outcome(shop.take_back(checked_in, sara, short)) == `held ["missing_stone"]`
    _ = shop.holds(in_safe)
    for packet in [checked_in, in_safe] {
      expect_no_work(shop, packet, "409 held")
      _ = shop.rules(packet, ruling(short, "same_operation"))
      expect outcome(shop.adds_work(packet, ["polish"])) == "open"
    }
  })
}

test "only the owner adds work to a withdrawn packet" {
  with_server(() => {
    shop = open_workshop()
    sara = shop.enroll("sara", ["setter"])
    cracked = shop.post(plain_ring)
    shop.withdraw(cracked, weighed(10_000, []))
    before = shop.with_history(cracked)
    expect shop.adds_work(cracked, ["setting"]).status() == 403
    expect shop.with_history(cracked) == before

    mended = shop.owner.post("{cracked}/add-work", work_json(["setting"]))
    expect outcome(mended) == "open" and operations(mended) == ["setting 100", "polish 100"]
    expect outcome(sara.claims(cracked)) == "claimed"
  })
}

test "work is added to a piece or a part, and not to what it came from" {
  with_server(() => {
    shop = open_workshop()
    components = List.filled_by(2, _ => shop.post(finished(plain_ring)))
    piece = path_of(shop.joins(components))
    for component in components { expect_no_work(shop, component, "409 wrong_stage") }
    expect outcome(shop.adds_work(piece, ["polish"])) == "open"

    parts = parts_of(shop.splits(piece, [part(12_000), part(8_000)]))
    expect parts.map(path => operations(shop.clerk.get(path))) == [["polish 100"], ["polish 100"]]
    expect refusal(shop.adds_work(piece, ["setting"])) == "409 wrong_stage"
    other = shop.with_history(parts[1])
    expect operations(shop.adds_work(parts[0], ["setting"])) == ["setting 100", "polish 100"]
    expect shop.with_history(parts[1]) == other
  })
}

test "work that's sent twice under one key is added once, and outlasts a restart" {
  with_server(() => {
    shop = open_workshop()
    ada = shop.enroll("ada", ["polisher"])
    packet = polished_ring(shop, ada)
    counter = Workshop { ..shop, clerk: shop.clerk.with_header("idempotency-key", "k") }
    for _ in 0..2 { expect counter.adds_work(packet, ["polish"]).status() == 200 }
    kill()
    start([])
    shown = shop.clerk.get(packet)
    expect outcome(shown) == "open" and operations(shown) == ["polish 100"]
    expect shop.clerk.get("{packet}/history").body.count(`"add-work"`) == 1
    expect refusal(shop.joins([packet, polished_ring(shop, ada)])) == "409 wrong_stage"
  })
}

test "work that's added as a packet is claimed never changes the job that was claimed" {
  with_server(() => {
    shop = open_workshop()
    ada = shop.enroll("ada", ["polisher"])
    packet = shop.post(plain_ring)
    statuses = simulate(only: [], () => tasks.map_index(3, i => {
      if i == 0 {
        ada.claims(packet).status()
      } else {
        shop.adds_work(packet, ["setting"]).status()
      }
    }))

    shown = shop.clerk.get(packet)
    if statuses[0] == 200 {
      expect statuses == [200, 409, 409] and operations(shown) == ["polish 100"]
    } else {
      expect statuses == [409, 200, 200]
      expect operations(shown) == ["setting 100", "setting 100", "polish 100"]
    }
  })
}

test "whatever fails, work that's retried is added and recorded once" {
  with_server(() => {
    shop = open_workshop()
    packet = shop.post(plain_ring)
    counter = Workshop { ..shop, clerk: shop.clerk.with_header("idempotency-key", "k") }
    reply = simulate(() => counter.adds_work(packet, ["setting"]))

    to_do = shop.clerk.get(packet).int_at("to_do.size")
    if reply.end is :status(200) { expect to_do == 2 }
    expect shop.clerk.get("{packet}/history").int_at("items.size") == to_do

    expect operations(counter.adds_work(packet, ["setting"])) == ["setting 100", "polish 100"]
    expect shop.clerk.get("{packet}/history").int_at("items.size") == 2
  })
}
