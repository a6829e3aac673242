// An artisan's statement in pure gold.
import server/scenarios { wait }
import ../main { with_server }
import ../samples { Posting, plain_ring, ruby_ring }
import ../scene { open_workshop, outcome, refusal, ruling, weighed }

with scenarios

test "a statement adds up jobs of different fineness in pure gold" {
  with_server(() => {
    shop = open_workshop()
    (ada, bea) = (shop.enroll("ada", ["setter"]), shop.enroll("bea", ["setter"]))
    (good, bad, out) = (
      shop.post(ruby_ring),
      shop.post(Posting { ..ruby_ring, fineness: 585 }),
      shop.post(ruby_ring),
    )
    for packet in [good, bad, out] { shop.send_out(packet, ada) }
    _ = shop.take_back(good, ada, weighed(10_100).put("scrap_mg", 250), solder_mg: 150)
    _ = shop.take_back(bad, ada, weighed(9_790, [9, 1]))
    expect ada.statement().int_at("pure_gold.closing_ug") == 7_500_000 + 5_850_000

    _ = shop.rules(bad, ruling(weighed(9_790, [9, 1]), "next_operation", charge: true))
    statement = ada.statement()
    for (field, expected) in [
      ("opening_ug", 0),
      ("issued_ug", 20_000 * 750 + 10_000 * 585),
      ("added_ug", 150 * 750),
      ("returned_ug", 9_800 * 750 + 9_500 * 585),
      ("scrap_ug", 250 * 750),
      ("loss_ug", 100 * 750 + 500 * 585),
      ("closing_ug", 10_000 * 750),
      ("charged_ug", 400 * 585),
      ("missing_stones", 1),
      ("charged_stones_cents", 1_000),
    ] {
      expect statement.int_at("pure_gold.{field}") == expected
    }

    expect statement.int_at("owed_ug") == 400 * 585 - 150 * 750
    expect statement.int_at("lines.items.size") == 5
    expect shop.clerk.get("/artisans/{ada.id}/statement").body == statement.body
    expect bea.client.get("/artisans/{ada.id}/statement").status() == 404
    expect bea.statement().int_at("lines.items.size") == 0

    first = ada.statement("limit=3")
    expect first.json_at("pure_gold") == statement.json_at("pure_gold")
    expect ada.statement("cursor={first.text_at("lines.next")}").int_at("lines.items.size") == 2
  })
}

test "a statement's days are Valenza's, and it opens where the last one closed" {
  with_server(() => {
    shop = open_workshop()
    (ada, packet) = (shop.enroll("ada", ["setter"]), shop.post(ruby_ring))
    shop.send_out(packet, ada)
    wait(14h + 30m)  // It's still 1 March in UTC, and half past midnight in Italy.
    _ = shop.take_back(packet, ada, weighed(10_300))

    (first, second) =
      (ada.statement("to=2027-03-01"), ada.statement("from=2027-03-02&to=2027-03-02"))
    expect first.int_at("pure_gold.closing_ug") == 7_500_000
      and first.int_at("lines.items.size") == 1
    expect second.int_at("pure_gold.opening_ug") == 7_500_000
    expect second.int_at("pure_gold.issued_ug") == 0 and second.int_at("pure_gold.closing_ug") == 0
    expect ada.statement("from=2027-03-03").int_at("lines.items.size") == 0
    expect ada.statement("from=0000-01-01&to=9999-12-31").body == ada.statement().body
    expect ada.statement("from=2027-03-02&to=2027-03-01").status() == 400
  })
}

test "a misspelled query is ignored, and a misspelled field of a body is refused" {
  with_server(() => {
    shop = open_workshop()
    (ada, packet) = (shop.enroll("ada", ["polisher"]), shop.post(plain_ring))
    shop.send_out(packet, ada)
    expect ada.statement("form=2099-01-01").body == ada.statement().body

    later = ada.statement("from=2099-01-01")
    expect later.int_at("lines.items.size") == 0
    expect later.int_at("pure_gold.opening_ug") == 7_500_000
    expect later.int_at("pure_gold.closing_ug") == 7_500_000

    expect refusal(ada.returns(packet, weighed(9_900, []).put("scrap", 100))) == "400 unknown_name"
    expect outcome(shop.clerk.get(packet)) == "at_bench"
  })
}
