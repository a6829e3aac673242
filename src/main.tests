// These tests run the real server on a simulated network, disk and clock.
import server/scenarios { anonymous }
import ./scene { artisan_json, join, log_in, refusal }

fn with_server(scenario: fn()) {
  scenarios.run(main, settings: scene.owner_settings, scenario)
}

test "only the owner enrolls an artisan, who has to be an outsider with an account" with scenarios {
  with_server(() => {
    (owner, ada) = (log_in("owner"), join("ada"))
    terms = artisan_json("Ada", ["setter"], 500_000)
    expect anonymous().put("/artisans/{ada.id}", terms).status() == 401
    expect ada.client.put("/artisans/{ada.id}", terms).status() == 403
    expect owner.client.put("/artisans/nobody", terms).status() == 404
    expect refusal(owner.client.put("/artisans/{owner.id}", terms)) == "409 both_sides"
    expect owner.client.put("/artisans/{ada.id}", artisan_json("Ada", ["baker"], 1)).status() == 400
    expect owner.client.put("/artisans/{ada.id}", artisan_json("Ada", [], -1)).status() == 400
    expect owner.client.put("/artisans/{ada.id}", terms).int_at("insured_cents") == 500_000
  })
}
