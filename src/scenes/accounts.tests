// Who works for the workshop: enrolling artisans, appointing clerks and shutting accounts.
import tasks
import server/scenarios { anonymous, as_user, kill, start }
import ../main { with_server }
import ../samples { plain_ring, ruby_ring }
import ../scene { artisan_json, join, log_in, open_workshop, outcome, refusal, try_log_in, weighed }

with scenarios

test "only the owner enrolls an artisan, who has to be an outsider with an account" {
  with_server(() => {
    (owner, ada) = (log_in("owner"), join("ada"))
    terms = artisan_json("Ada", ["setter"], 500_000)
    expect anonymous().put("/artisans/{ada.id}", terms).status() == 401
    expect ada.client.put("/artisans/{ada.id}", terms).status() == 403
    expect owner.client.put("/artisans/nobody", terms).status() == 404
    expect refusal(owner.client.put("/artisans/{owner.id}", terms)) == "409 both_sides"
    expect owner.client.put("/artisans/{ada.id}", artisan_json("Ada", ["baker"], 1)).status() == 400
    expect owner.client.put("/artisans/{ada.id}", artisan_json("Ada", [], -1)).status() == 400
    expect owner.client.put("/artisans/{ada.id}", terms).int_at("insured_cents") == 500_000
  })
}

test "the owner appoints and dismisses clerks, who can't be artisans too" {
  with_server(() => {
    (owner, clerk, ada) = (log_in("owner"), join("clerk"), join("ada"))
    terms = artisan_json("Ada", ["setter"], 1)
    expect owner.client.put("/clerks/{clerk.id}", "").status() == 204
    expect owner.client.get("/members").int_at("items.1.role") == 1
    expect clerk.client.get("/operations").status() == 200
    expect clerk.client.put("/clerks/{ada.id}", "").status() == 403
    expect clerk.client.put("/artisans/{ada.id}", terms).status() == 403

    expect refusal(owner.client.put("/artisans/{clerk.id}", terms)) == "409 both_sides"
    expect owner.client.put("/artisans/{ada.id}", terms).status() == 200
    expect refusal(owner.client.put("/clerks/{ada.id}", "")) == "409 both_sides"

    expect owner.client.delete("/clerks/{owner.id}").status() == 403
    expect owner.client.delete("/clerks/{clerk.id}").status() == 204
    expect clerk.client.get("/operations").status() == 403
  })
}

// Nothing but the routes' own checks keeps one person from recording both sides.
test "someone who's made a clerk and an artisan at once becomes only one" {
  with_server(() => {
    (owner, ada) = (log_in("owner").client, join("ada"))
    statuses = simulate(only: [], () => tasks.map_index(2, i => {
      if i == 0 { return owner.put("/clerks/{ada.id}", "").status() }
      owner.put("/artisans/{ada.id}", artisan_json("Ada", ["setter"], 1)).status()
    }))

    is_clerk = ada.client.get("/operations").status() == 200
    expect statuses == if is_clerk { [204, 409] } else { [409, 200] }
    expect owner.get("/artisans/{ada.id}").status() == if is_clerk { 404 } else { 200 }
  })
}

test "a new password ends the old session" {
  with_server(() => {
    owner = log_in("owner").client
    change = `{"old_password":"owner password","password":"a better password"}`
    expect owner.post("/password", change.replace("owner", "wrong")).status() == 403
    renewed = as_user("owner").with_login(owner.post("/password", change))
    expect owner.get("/members").status() == 401 and renewed.get("/members").status() == 200
  })
}

test "a shut account is signed out and can't log in, and its work waits until it's reopened" {
  with_server(() => {
    shop = open_workshop()
    ada = shop.enroll("ada", ["polisher"])
    (packet, shut) = (shop.post(plain_ring), "/members/{ada.id}/shut")
    shop.send_out(packet, ada)
    statement = ada.statement().body
    for _ in 0..2 { expect shop.owner.put(shut, "").status() == 204 }
    kill()
    start([])
    expect ada.client.get(packet).status() == 401
    expect refusal(try_log_in("ada")) == "403 shut_out"
    expect shop.owner.get("/artisans/{ada.id}").int_at("held_cents") == 75_000
    expect shop.owner.get("/artisans/{ada.id}/statement").body == statement

    for _ in 0..2 { expect shop.owner.delete(shut).status() == 204 }
    expect ada.client.get(packet).status() == 401
    expect outcome(log_in("ada").returns(packet, weighed(9_950, []))) == "returning"
  })
}

test "only the owner shuts or reopens an account, and never their own" {
  with_server(() => {
    shop = open_workshop()
    ada = shop.enroll("ada", ["polisher"])
    owner_id = log_in("owner").id
    for (client, id, status) in [
      (anonymous(), ada.id, 401),
      (ada.client, ada.id, 403),
      (shop.clerk, ada.id, 403),
      (shop.owner, "nobody", 404),
      (shop.owner, owner_id, 409),
    ] {
      expect client.put("/members/{id}/shut", "").status() == status
      expect client.delete("/members/{id}/shut").status() == status
    }

    // Reopening an account that isn't shut leaves its sessions alone.
    expect shop.owner.delete("/members/{ada.id}/shut").status() == 204
    expect ada.client.get("/board").status() == 200
  })
}

test "staff can release, hold and check in a shut artisan's packets, but not issue one" {
  with_server(() => {
    shop = open_workshop()
    ada = shop.enroll("ada", ["setter"])
    (claimed, out, back) = (shop.post(ruby_ring), shop.post(ruby_ring), shop.post(ruby_ring))
    _ = ada.claims(claimed)
    for packet in [out, back] { shop.send_out(packet, ada) }
    _ = ada.returns(back, weighed(10_300))
    expect shop.owner.put("/members/{ada.id}/shut", "").status() == 204

    expect refusal(shop.issues(claimed, ada, weighed(10_300))) == "409 artisan_shut"
    expect outcome(shop.clerk.post("{claimed}/release", "")) == "open"
    expect outcome(shop.holds(out)) == `held ["held_by_staff"]`
    expect outcome(shop.checks_in(back, weighed(10_300))) == "open"
  })
}

test "a login that races the shutting of its account leaves no session" {
  with_server(() => {
    (owner, ada) = (log_in("owner").client, join("ada"))
    replies = simulate(only: [], () => tasks.map_index(2, i => {
      if i == 0 { owner.put("/members/{ada.id}/shut", "") } else { try_log_in("ada") }
    }))

    expect replies[0].status() == 204 and owner.delete("/members/{ada.id}/shut").status() == 204
    if replies[1].status() == 200 {
      expect as_user("ada").with_login(replies[1]).post("/logout", "").status() == 401
    } else {
      expect refusal(replies[1]) == "403 shut_out"
    }
  })
}
