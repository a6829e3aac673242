// These tests run the real server on a simulated network, disk and clock.
import server/scenarios { anonymous }
import ./scene { artisan_json, join, log_in, rates_json, refusal }

fn with_server(scenario: fn()) {
  scenarios.run(main, settings: scene.owner_settings, scenario)
}

test "only the owner enrolls an artisan, who has to be an outsider with an account" with scenarios {
  with_server(() => {
    (owner, ada) = (log_in("owner"), join("ada"))
    terms = artisan_json("Ada", ["setter"], 500_000)
    expect anonymous().put("/artisans/{ada.id}", terms).status() == 401
    expect ada.client.put("/artisans/{ada.id}", terms).status() == 403
    expect owner.client.put("/artisans/nobody", terms).status() == 404
    expect refusal(owner.client.put("/artisans/{owner.id}", terms)) == "409 both_sides"
    expect owner.client.put("/artisans/{ada.id}", artisan_json("Ada", ["baker"], 1)).status() == 400
    expect owner.client.put("/artisans/{ada.id}", artisan_json("Ada", [], -1)).status() == 400
    expect owner.client.put("/artisans/{ada.id}", terms).int_at("insured_cents") == 500_000
  })
}

test "the owner sets the rates and the operations, and a stranger can't read them" with scenarios {
  with_server(() => {
    (owner, stranger) = (log_in("owner").client, join("stranger").client)
    expect owner.get("/rates").status() == 404
    expect owner.put("/rates", rates_json(0)).status() == 400
    expect owner.put("/rates", rates_json(10_000)).status() == 200
    expect owner.get("/rates").int_at("gold_cents_per_gram") == 10_000

    casting = `{"craft":"caster","normal_loss_bp":200}`
    expect owner.put("/operations/casting", casting.replace("200", "10001")).status() == 400
    expect owner.put("/operations/casting", casting).status() == 200
    expect owner.get("/operations").json_at("items")
      == `[{"name":"casting","craft":"caster","normal_loss_bp":200,"max_solder_mg":0}]`

    expect stranger.put("/rates", rates_json(1)).status() == 403
    expect stranger.put("/operations/casting", casting).status() == 403
    expect stranger.get("/rates").status() == 403 and stranger.get("/operations").status() == 403
  })
}
