// Weighing a packet out and back, and what gets it held on the way.
import server/scenarios
import ../main { with_server }
import ../samples { Posting, diamonds, loose, pendant, plain_ring, ruby_ring }
import ../scene { Workshop, open_workshop, outcome, refusal, ruling, weighed }

with scenarios

test "both sides weigh a packet on its way out, and neither for the other" {
  with_server(() => {
    shop = open_workshop()
    (ada, bea) = (shop.enroll("ada", ["setter"]), shop.enroll("bea", ["setter"]))
    packet = shop.post(ruby_ring)
    _ = ada.claims(packet)
    expect refusal(ada.receives(packet, weighed(10_300))) == "409 wrong_stage"
    expect ada.client.post("{packet}/issue", weighed(10_300).put("artisan", ada.id).finish())
        .status()
      == 403
    expect refusal(shop.issues(packet, bea, weighed(10_300))) == "409 wrong_artisan"
    expect refusal(shop.issues(packet, ada, weighed(10_300, [11]))) == "422 wrong_lots"

    // The packet is 5 mg lighter than the books say, which is the workshop's loss.
    issued = shop.issues(packet, ada, weighed(10_295))
    expect outcome(issued) == "issued" and issued.int_at("metal_mg") == 9_995
    expect issued.int_at("account.loss_mg") == 5
    expect refusal(ada.client.post("{packet}/release", "")) == "409 wrong_stage"

    expect shop.owner.post("{packet}/receive", weighed(10_295).finish()).status() == 403
    expect bea.receives(packet, weighed(10_295)).status() == 404
    expect outcome(ada.receives(packet, weighed(10_290))) == "at_bench"
    history = shop.clerk.get("{packet}/history")
    expect history.int_at("items.2.action.gross_mg") == 10_295
    expect history.int_at("items.3.action.gross_mg") == 10_290
  })
}

test "a packet that isn't as the books say is held on its way out" {
  with_server(() => {
    shop = open_workshop()
    ada = shop.enroll("ada", ["setter"])
    (in_safe, in_transit) = (shop.post(ruby_ring), shop.post(ruby_ring))
    for packet in [in_safe, in_transit] { _ = ada.claims(packet) }
    expect outcome(shop.issues(in_safe, ada, weighed(10_300, [9, 1]))) == `held ["missing_stone"]`
    _ = shop.issues(in_transit, ada, weighed(10_300))
    expect outcome(ada.receives(in_transit, weighed(10_294))) == `held ["weights_differ"]`

    expect ada.held_cents() == 100_000  // The first never left the workshop.
    expect refusal(ada.claims(in_safe)) == "409 not_on_board"
    expect refusal(ada.receives(in_transit, weighed(10_300))) == "409 held"
    expect refusal(shop.issues(in_safe, ada, weighed(10_300))) == "409 held"
    expect shop.owner.get("/packets?stage=held").int_at("items.size") == 2
  })
}

test "a packet that's lighter than its own stones is held on its way out" {
  with_server(() => {
    shop = open_workshop()
    ada = shop.enroll("ada", ["setter"])
    (in_safe, in_transit) = (shop.post(pendant), shop.post(pendant))
    for packet in [in_safe, in_transit] { _ = ada.claims(packet) }
    _ = shop.issues(in_transit, ada, weighed(12_000, [2]))
    for reply in [
      shop.issues(in_safe, ada, weighed(8_250, [2])),
      ada.receives(in_transit, weighed(8_250, [2])),
    ] {
      expect reply.status() == 200 and outcome(reply) == `held ["weights_differ"]`
    }
  })
}

test "a ring is set and polished, with solder, scrap and normal loss" {
  with_server(() => {
    shop = open_workshop()
    shop.set_polish_loss(300)
    (ada, pia) = (shop.enroll("ada", ["setter"]), shop.enroll("pia", ["polisher"]))
    packet = shop.post(ruby_ring)
    shop.send_out(packet, ada)
    expect refusal(shop.checks_in(packet, weighed(10_300))) == "409 wrong_stage"
    expect shop.clerk.post("{packet}/return", weighed(10_300).finish()).status() == 403

    _ = ada.returns(packet, weighed(10_103).put("scrap_mg", 248).put("solder_mg", 150))
    expect refusal(ada.returns(packet, weighed(10_300))) == "409 wrong_stage"
    expect ada.client.post("{packet}/check-in", weighed(10_103).finish()).status() == 403
    expect ada.held_cents() == 100_000
    expect outcome(shop.checks_in(packet, weighed(10_100).put("scrap_mg", 250))) == "open"
    expect ada.held_cents() == 0 and ada.client.get("/board").int_at("items.size") == 0

    shop.send_out(packet, pia)
    polished = shop.take_back(packet, pia, weighed(9_900))
    expect outcome(polished) == "finished"
    expect polished.json_at("account")
      == `{"issued_mg":10000,"added_mg":150,"returned_mg":9600,"scrap_mg":250,"loss_mg":300}`
  })
}

test "a return that's lighter than its own stones is recorded and held" {
  declared_mg = each(12_000, 8_250)
  with_server(() => {
    shop = open_workshop()
    (ada, packet) = (shop.enroll("ada", ["setter"]), shop.post(pendant))
    shop.send_out(packet, ada)
    expect ada.returns(packet, weighed(declared_mg, [2])).status() == 200
    held = shop.checks_in(packet, weighed(8_250, [2]))
    expect held.status() == 200 and held.json_at("hold.concerns").contains("excessive_loss")
    expect held.int_at("hold.by_workshop.gross_mg") == 8_250
    expect refusal(shop.checks_in(packet, weighed(12_000, [2]))) == "409 held"

    // The books can't take less than no metal, so the owner has to say which stones are gone.
    expect refusal(shop.rules(packet, ruling(weighed(8_250, [2]), "withdraw")))
      == "422 lighter_than_stones"
    _ = shop.rules(packet, ruling(weighed(2_000, [0]), "withdraw", charge: true))
    expect ada.statement().int_at("pure_gold.charged_stones_cents") == 200_000
  })
}

test "loose stones that weigh a milligram light aren't issued, and their return is held" {
  with_server(() => {
    shop = open_workshop()
    ada = shop.enroll("ada", ["setter"])
    packet = shop.post(Posting { ..loose(diamonds(10)), route: ["setting"] })
    _ = ada.claims(packet)
    expect refusal(shop.issues(packet, ada, weighed(99, [10]))) == "422 lighter_than_stones"
    expect outcome(shop.clerk.get(packet)) == "claimed"

    expect outcome(shop.issues(packet, ada, weighed(100, [10]))) == "issued"
    expect outcome(ada.receives(packet, weighed(100, [10]))) == "at_bench"
    expect outcome(shop.take_back(packet, ada, weighed(99, [10]))) == `held ["excessive_loss"]`
  })
}

test "a return that's more than half scrap is held, and a ruling may book it" {
  (gross_mg, scrap_mg, is_held) =
    each((4_900, 5_000, false), (4_900, 5_001, true), (0, 9_900, true))
  with_server(() => {
    shop = open_workshop()
    ada = shop.enroll("ada", ["polisher"])
    packet = shop.post(plain_ring)
    shop.send_out(packet, ada)
    back = shop.take_back(packet, ada, weighed(gross_mg, []).put("scrap_mg", scrap_mg))
    expect outcome(back) == if is_held { `held ["excessive_scrap"]` } else { "finished" }
    if not is_held { return }

    expect refusal(shop.resumes(packet)) == "409 wrong_stage"
    ruled = shop.rules(packet, ruling(weighed(gross_mg, []), "withdraw", scrap_mg))
    expect ruled.int_at("account.scrap_mg") == scrap_mg
  })
}

test "staff see a packet's whole history, and an artisan sees their own part" {
  with_server(() => {
    shop = open_workshop()
    (ada, bea) = (shop.enroll("ada", ["setter"]), shop.enroll("bea", ["setter"]))
    packet = shop.post(ruby_ring)
    _ = ada.claims(packet)
    _ = shop.clerk.post("{packet}/release", "")
    expect bea.client.get("{packet}/history").status() == 404
    _ = bea.claims(packet)

    expect shop.clerk.get("{packet}/history").int_at("items.size") == 4
    own = ada.client.get("{packet}/history")
    expect own.int_at("items.size") == 2 and not own.contains(bea.id)
    expect own.text_at("items.0.action.type") == "claim" and own.text_at("items.0.by") == ada.id
    expect own.text_at("items.1.action.type") == "release"
      and own.text_at("items.1.stage") == "open"
  })
}

// This runs many times, each with a different fault inside `simulate`: a crash, a power loss, a
// full disk or a failed sync, at each write and sync in turn.
test "whatever fails, a check-in that's retried is booked exactly once" {
  with_server(() => {
    shop = open_workshop()
    (ada, packet) = (shop.enroll("ada", ["setter"]), shop.post(ruby_ring))
    shop.send_out(packet, ada)
    _ = ada.returns(packet, weighed(10_250))
    counter = Workshop { ..shop, clerk: shop.clerk.with_header("idempotency-key", "k") }
    reply = simulate(() => counter.checks_in(packet, weighed(10_250)))

    is_back = outcome(shop.clerk.get(packet)) == "open"
    if reply.end is :status(200) { expect is_back }
    expect ada.statement().int_at("pure_gold.closing_ug") == if is_back { 0 } else { 7_500_000 }

    expect outcome(counter.checks_in(packet, weighed(10_250))) == "open"
    expect ada.statement().int_at("pure_gold.loss_ug") == 50 * 750
    expect shop.clerk.get(packet).int_at("to_do.size") == 1
  })
}
