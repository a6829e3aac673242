// Claiming packets from the board, within an artisan's craft and insurance.
import tasks
import server/scenarios { anonymous }
import ../main { with_server }
import ../samples { plain_ring, ruby_ring }
import ../scene {
  Workshop, artisan_json, join, log_in, open_workshop, outcome, rates_json, refusal, weighed,
}

with scenarios

test "an artisan sees and claims only the packets that suit their craft" {
  with_server(() => {
    shop = open_workshop()
    (ada, bea) = (shop.enroll("ada", ["setter"]), shop.enroll("bea", ["setter"]))
    (pia, stranger) = (shop.enroll("pia", ["polisher"]), join("stranger"))
    packet = shop.post(ruby_ring)
    expect ada.client.get("/board").int_at("items.0.value_cents") == 100_000
    expect not ada.client.get(packet).contains("account")
    expect pia.client.get("/board").int_at("items.size") == 0
    expect pia.client.get(packet).status() == 404
    expect refusal(pia.claims(packet)) == "409 not_on_board"
    expect stranger.claims(packet).status() == 403 and stranger.client.get("/board").status() == 403

    expect ada.claims(packet).text_at("stage") == "claimed"
    expect ada.client.get("/artisans/{ada.id}/packets").int_at("items.size") == 1
    expect refusal(bea.claims(packet)) == "409 not_on_board"
    expect bea.client.get("/board").int_at("items.size") == 0
    for path in [packet, "/artisans/{ada.id}", "/artisans/{ada.id}/packets"] {
      expect bea.client.get(path).status() == 404
    }

    expect bea.client.post("{packet}/release", "").status() == 404
    expect ada.client.post("{packet}/release", "").text_at("stage") == "open"
    expect bea.claims(packet).status() == 200
    expect shop.clerk.post("{packet}/release", "").text_at("stage") == "open"
  })
}

test "a claim may reach the insured value at today's price, and not pass it" {
  with_server(() => {
    shop = open_workshop()
    ada = shop.enroll("ada", ["setter"], 199_999)
    (first, second) = (shop.post(ruby_ring), shop.post(ruby_ring))
    expect ada.claims(first).status() == 200
    expect refusal(ada.claims(second)) == "409 over_insured_value"
    expect ada.held_cents() == 100_000 and shop.clerk.get(second).text_at("stage") == "open"

    shop.insure(ada, ["setter"], 200_007)
    _ = shop.owner.put("/rates", rates_json(10_001))
    expect refusal(ada.claims(second)) == "409 over_insured_value"
    shop.insure(ada, ["setter"], 200_015)
    expect ada.claims(second).status() == 200
    expect shop.clerk.get("/artisans").int_at("items.0.held_cents") == 200_015
  })
}

test "a packet has no value, and can't be claimed, until the owner has set the rates" {
  with_server(() => {
    owner = log_in("owner").client
    shop = Workshop { owner, clerk: owner }
    shop.set_polish_loss(100)
    (ada, packet) = (shop.enroll("ada", ["polisher"]), shop.post(plain_ring))
    expect not owner.get(packet).contains("value_cents")
    expect refusal(ada.claims(packet)) == "409 no_rates"
    expect outcome(owner.get(packet)) == "open"
    expect owner.get("{packet}/history").int_at("items.size") == 1
    expect anonymous().get("/healthz").status() == 200

    expect owner.put("/rates", rates_json(10_000)).status() == 200
    claimed = ada.claims(packet)
    expect outcome(claimed) == "claimed" and claimed.int_at("value_cents") == 75_000
  })
}

// With `only: []` there are no faults, and just the order of the server's tasks changes.
test "claims that race share out neither a packet nor an artisan's cover" {
  with_server(() => {
    shop = open_workshop()
    setters = [shop.enroll("ada", ["setter"], 150_000), shop.enroll("bea", ["setter"], 150_000)]
    rings = [shop.post(ruby_ring), shop.post(ruby_ring)]
    statuses = simulate(
      only: [],
      () => tasks.map_index(4, i => setters[i / 2].claims(rings[i % 2]).status()),
    )
    expect statuses.sorted() == [200, 200, 409, 409]
    expect setters.all(setter => setter.held_cents() == 100_000)
  })
}

test "a packet isn't issued to an artisan whose cover has run out since the claim" {
  with_server(() => {
    shop = open_workshop()
    (ada, packet) = (shop.enroll("ada", ["setter"], 100_000), shop.post(ruby_ring))
    _ = ada.claims(packet)
    expect refusal(shop.issues(packet, ada, weighed(10_301))) == "409 over_insured_value"
    _ = shop.owner.put("/rates", rates_json(10_001))
    expect refusal(shop.issues(packet, ada, weighed(10_300))) == "409 over_insured_value"
    expect outcome(shop.clerk.get(packet)) == "claimed"
  })
}

test "a packet isn't issued to an artisan who has lost its craft since the claim" {
  crafts: List<Text> = each([], ["caster", "polisher"])
  with_server(() => {
    shop = open_workshop()
    (ada, packet) = (shop.enroll("ada", ["setter"]), shop.post(ruby_ring))
    _ = ada.claims(packet)
    _ = shop.owner.put("/artisans/{ada.id}", artisan_json("Ada", crafts, 1_000_000))
    refused = shop.issues(packet, ada, weighed(10_300))
    expect refused.status() == 409 and refused.text_at("error") == "wrong_craft"
    expect outcome(shop.clerk.get(packet)) == "claimed"

    shop.insure(ada, ["setter"], 1_000_000)
    expect outcome(shop.issues(packet, ada, weighed(10_300))) == "issued"
  })
}
