// These tests run the real server on a simulated network, disk and clock.
import tasks
import server/scenarios { anonymous, as_user }
import ./scene { artisan_json, join, log_in, open_workshop, rates_json, refusal, ring }

fn with_server(scenario: fn()) {
  scenarios.run(main, settings: scene.owner_settings, scenario)
}

test "only the owner enrolls an artisan, who has to be an outsider with an account" with scenarios {
  with_server(() => {
    (owner, ada) = (log_in("owner"), join("ada"))
    terms = artisan_json("Ada", ["setter"], 500_000)
    expect anonymous().put("/artisans/{ada.id}", terms).status() == 401
    expect ada.client.put("/artisans/{ada.id}", terms).status() == 403
    expect owner.client.put("/artisans/nobody", terms).status() == 404
    expect refusal(owner.client.put("/artisans/{owner.id}", terms)) == "409 both_sides"
    expect owner.client.put("/artisans/{ada.id}", artisan_json("Ada", ["baker"], 1)).status() == 400
    expect owner.client.put("/artisans/{ada.id}", artisan_json("Ada", [], -1)).status() == 400
    expect owner.client.put("/artisans/{ada.id}", terms).int_at("insured_cents") == 500_000
  })
}

test "the owner sets the rates and the operations, and a stranger can't read them" with scenarios {
  with_server(() => {
    (owner, stranger) = (log_in("owner").client, join("stranger").client)
    expect owner.get("/rates").status() == 404
    expect owner.put("/rates", rates_json(0)).status() == 400
    expect owner.put("/rates", rates_json(10_000)).status() == 200
    expect owner.get("/rates").int_at("gold_cents_per_gram") == 10_000

    casting = `{"craft":"caster","normal_loss_bp":200}`
    expect owner.put("/operations/casting", casting.replace("200", "10001")).status() == 400
    expect owner.put("/operations/casting", casting).status() == 200
    expect owner.get("/operations").json_at("items")
      == `[{"name":"casting","craft":"caster","normal_loss_bp":200,"max_solder_mg":0}]`

    expect stranger.put("/rates", rates_json(1)).status() == 403
    expect stranger.put("/operations/casting", casting).status() == 403
    expect stranger.get("/rates").status() == 403 and stranger.get("/operations").status() == 403
  })
}

test "the owner appoints and dismisses clerks, who can't be artisans too" with scenarios {
  with_server(() => {
    (owner, clerk, ada) = (log_in("owner"), join("clerk"), join("ada"))
    terms = artisan_json("Ada", ["setter"], 1)
    expect owner.client.put("/clerks/{clerk.id}", "").status() == 204
    expect owner.client.get("/members").int_at("items.1.role") == 1
    expect clerk.client.get("/operations").status() == 200
    expect clerk.client.put("/clerks/{ada.id}", "").status() == 403
    expect clerk.client.put("/artisans/{ada.id}", terms).status() == 403

    expect refusal(owner.client.put("/artisans/{clerk.id}", terms)) == "409 both_sides"
    expect owner.client.put("/artisans/{ada.id}", terms).status() == 200
    expect refusal(owner.client.put("/clerks/{ada.id}", "")) == "409 both_sides"

    expect owner.client.delete("/clerks/{owner.id}").status() == 403
    expect owner.client.delete("/clerks/{clerk.id}").status() == 204
    expect clerk.client.get("/operations").status() == 403
  })
}

test "a new password ends the old session" with scenarios {
  with_server(() => {
    owner = log_in("owner").client
    change = `{"old_password":"owner password","password":"a better password"}`
    expect owner.post("/password", change.replace("owner", "wrong")).status() == 403
    renewed = as_user("owner").with_login(owner.post("/password", change))
    expect owner.get("/members").status() == 401 and renewed.get("/members").status() == 200
  })
}

test "a packet is posted with its metal, its stones and the day's terms" with scenarios {
  with_server(() => {
    shop = open_workshop()
    packet = shop.post(ring)
    _ = shop.post(ring.replace(`"setting","polishing"`, ""))
    _ = shop.owner.put("/operations/setting", `{"craft":"setter","normal_loss_bp":1}`)

    shown = shop.clerk.get(packet)
    expect shown.text_at("stage") == "open" and shown.int_at("metal_mg") == 10_000
    expect shown.int_at("to_do.0.normal_loss_bp") == 100
    expect shop.clerk.get("/packets?stage=finished").int_at("items.size") == 1

    first = shop.clerk.get("/packets?limit=1")
    second = shop.clerk.get("/packets?limit=1&cursor={first.text_at("next")}")
    expect first.text_at("items.0.stage") == "open"
      and second.text_at("items.0.stage") == "finished"
    expect second.json_at("next") == "null"
  })
}

test "a packet that makes no sense is refused" with scenarios {
  with_server(() => {
    clerk = open_workshop().clerk
    expect refusal(clerk.post("/packets", ring.replace("10300", "299")))
      == "422 lighter_than_stones"
    expect refusal(clerk.post("/packets", ring.replace("setting", "x"))) == "422 unknown_operation"
    expect clerk.post("/packets", ring.replace("750", "1001")).status() == 400
    expect join("stranger").client.post("/packets", ring).status() == 403
    expect clerk.get("/packets").int_at("items.size") == 0
  })
}

test "an artisan sees and claims only the packets that suit their craft" with scenarios {
  with_server(() => {
    shop = open_workshop()
    (ada, bea) = (shop.enroll("ada", "setter"), shop.enroll("bea", "setter"))
    (pia, stranger) = (shop.enroll("pia", "polisher"), join("stranger"))
    packet = shop.post(ring)
    expect ada.client.get("/board").int_at("items.0.value_cents") == 100_000
    expect not ada.client.get(packet).contains("account")
    expect pia.client.get("/board").int_at("items.size") == 0
    expect pia.client.get(packet).status() == 404
    expect refusal(pia.claims(packet)) == "403 wrong_craft"
    expect stranger.claims(packet).status() == 403 and stranger.client.get("/board").status() == 403

    expect ada.claims(packet).text_at("stage") == "claimed"
    expect ada.client.get("/artisans/{ada.id}/packets").int_at("items.size") == 1
    expect refusal(bea.claims(packet)) == "409 not_on_board"
    expect bea.client.get("/board").int_at("items.size") == 0
    for path in [packet, "/artisans/{ada.id}", "/artisans/{ada.id}/packets"] {
      expect bea.client.get(path).status() == 404
    }

    expect bea.client.post("{packet}/release", "").status() == 404
    expect ada.client.post("{packet}/release", "").text_at("stage") == "open"
    expect bea.claims(packet).status() == 200
    expect shop.clerk.post("{packet}/release", "").text_at("stage") == "open"
  })
}

test "a claim may reach the insured value at today's price, and not pass it" with scenarios {
  with_server(() => {
    shop = open_workshop()
    ada = shop.enroll("ada", "setter", 199_999)
    (first, second) = (shop.post(ring), shop.post(ring))
    expect ada.claims(first).status() == 200
    expect refusal(ada.claims(second)) == "409 over_insured_value"
    expect ada.held_cents() == 100_000 and shop.clerk.get(second).text_at("stage") == "open"

    shop.insure(ada, "setter", 200_007)
    _ = shop.owner.put("/rates", rates_json(10_001))
    expect refusal(ada.claims(second)) == "409 over_insured_value"
    shop.insure(ada, "setter", 200_015)
    expect ada.claims(second).status() == 200
    expect shop.clerk.get("/artisans").int_at("items.0.held_cents") == 200_015
  })
}

// With `only: []` there are no faults, and just the order of the server's tasks changes.
test "claims that race share out neither a packet nor an artisan's cover" with scenarios {
  with_server(() => {
    shop = open_workshop()
    setters = [shop.enroll("ada", "setter", 150_000), shop.enroll("bea", "setter", 150_000)]
    rings = [shop.post(ring), shop.post(ring)]
    statuses = simulate(
      only: [],
      () => tasks.map_index(4, i => setters[i / 2].claims(rings[i % 2]).status()),
    )
    expect statuses.sorted() == [200, 200, 409, 409]
    expect setters.all(setter => setter.held_cents() == 100_000)
  })
}

test "staff see a packet's whole history, and an artisan sees their own part" with scenarios {
  with_server(() => {
    shop = open_workshop()
    (ada, bea) = (shop.enroll("ada", "setter"), shop.enroll("bea", "setter"))
    packet = shop.post(ring)
    _ = ada.claims(packet)
    _ = shop.clerk.post("{packet}/release", "")
    expect bea.client.get("{packet}/history").status() == 404
    _ = bea.claims(packet)

    expect shop.clerk.get("{packet}/history").int_at("items.size") == 4
    own = ada.client.get("{packet}/history")
    expect own.int_at("items.size") == 2 and not own.contains(bea.id)
    expect own.text_at("items.0.action") == "claim" and own.text_at("items.0.by") == ada.id
    expect own.text_at("items.1.action") == "release" and own.text_at("items.1.stage") == "open"
  })
}
