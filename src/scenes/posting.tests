// Setting the terms, and posting packets on them.
import json
import server/scenarios
import ../main { with_server }
import ../samples { Posting, finished, plain_ring, ruby_ring }
import ../scene { join, log_in, open_workshop, outcome, rates_json, refusal, weighed }

with scenarios

test "the owner sets the rates and the operations, and a stranger can't read them" {
  with_server(() => {
    (owner, stranger) = (log_in("owner").client, join("stranger").client)
    expect owner.get("/rates").status() == 404
    expect owner.put("/rates", rates_json(0)).status() == 400
    expect owner.put("/rates", rates_json(10_000)).status() == 200
    expect owner.get("/rates").int_at("gold_cents_per_gram") == 10_000

    casting = `{"craft":"caster","normal_loss_bp":200}`
    expect owner.put("/operations/casting", casting.replace("200", "10001")).status() == 400
    expect owner.put("/operations/casting", casting).status() == 200
    expect owner.get("/operations").json_at("items")
      == `[{"name":"casting","craft":"caster","normal_loss_bp":200,"max_solder_mg":0,`
        + `"max_scrap_bp":5000}]`

    expect stranger.put("/rates", rates_json(1)).status() == 403
    expect stranger.put("/operations/casting", casting).status() == 403
    expect stranger.get("/rates").status() == 403 and stranger.get("/operations").status() == 403
  })
}

test "a packet is posted with its metal, its stones and the day's terms" {
  with_server(() => {
    shop = open_workshop()
    packet = shop.post(ruby_ring)
    _ = shop.post(finished(ruby_ring))
    _ = shop.owner.put("/operations/setting", `{"craft":"setter","normal_loss_bp":1}`)

    shown = shop.clerk.get(packet)
    expect shown.text_at("stage") == "open" and shown.int_at("metal_mg") == 10_000
    expect shown.int_at("to_do.0.normal_loss_bp") == 100
    expect shop.clerk.get("/packets?stage=finished").int_at("items.size") == 1

    first = shop.clerk.get("/packets?limit=1")
    second = shop.clerk.get("/packets?limit=1&cursor={first.text_at("next")}")
    expect first.text_at("items.0.stage") == "open"
      and second.text_at("items.0.stage") == "finished"
    expect second.json_at("next") == "null"
  })
}

test "a packet that makes no sense is refused" {
  with_server(() => {
    shop = open_workshop()
    expect refusal(shop.try_post(Posting { ..ruby_ring, gross_mg: 299 }))
      == "422 lighter_than_stones"
    expect refusal(shop.try_post(Posting { ..ruby_ring, route: ["x", "polish"] }))
      == "422 unknown_operation"
    expect shop.try_post(Posting { ..ruby_ring, fineness: 1_001 }).status() == 400
    expect join("stranger").client.post("/packets", json.encode(ruby_ring)).status() == 403
    expect shop.clerk.get("/packets").int_at("items.size") == 0
  })
}

test "an operation's limit on scrap is fixed for a packet when it's posted" {
  with_server(() => {
    shop = open_workshop()
    ada = shop.enroll("ada", ["polisher"], 80_000)
    first = shop.post(plain_ring)
    terms = `{"craft":"polisher","normal_loss_bp":100,"max_scrap_bp":200}`
    expect shop.owner.put("/operations/polish", terms.replace("200", "10001")).status() == 400
    expect shop.owner.put("/operations/polish", terms).int_at("max_scrap_bp") == 200
    for (packet, max_scrap_bp, expected) in [
      (first, 5_000, "finished"),
      (shop.post(plain_ring), 200, `held ["excessive_scrap"]`),
    ] {
      expect shop.clerk.get(packet).int_at("to_do.0.max_scrap_bp") == max_scrap_bp
      shop.send_out(packet, ada)
      expect outcome(shop.take_back(packet, ada, weighed(9_750, []).put("scrap_mg", 201)))
        == expected
    }
  })
}

test "setting an operation resets the terms that are left out, for later packets alone" {
  with_server(() => {
    shop = open_workshop()
    strict = `{"craft":"polisher","normal_loss_bp":100,"max_solder_mg":50,"max_scrap_bp":100}`
    expect shop.owner.put("/operations/polish", strict).status() == 200
    first = shop.post(plain_ring)

    reset = shop.owner.put("/operations/polish", `{"craft":"polisher","normal_loss_bp":150}`)
    expect reset.int_at("max_solder_mg") == 0 and reset.int_at("max_scrap_bp") == 5_000
    for (packet, terms) in [(shop.post(plain_ring), [150, 0, 5_000]), (first, [100, 50, 100])] {
      shown = shop.clerk.get(packet)
      for i, field in ["normal_loss_bp", "max_solder_mg", "max_scrap_bp"] {
        expect shown.int_at("to_do.0.{field}") == terms[i]
      }
    }
  })
}
