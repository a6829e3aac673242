// Holding a packet, and the owner's rulings on it, which include resuming its job.
import tasks
import server/scenarios
import ../main { with_server }
import ../samples { loose, plain_ring, ruby, ruby_ring }
import ../scene { artisan_json, note_json, open_workshop, outcome, refusal, ruling, weighed }

with scenarios

test "staff can hold a packet for the owner, which ends a claim on it" {
  with_server(() => {
    shop = open_workshop()
    (ada, packet) = (shop.enroll("ada", ["setter"]), shop.post(ruby_ring))
    _ = ada.claims(packet)
    expect ada.client.post("{packet}/hold", note_json).status() == 403
    expect outcome(shop.holds(packet)) == `held ["held_by_staff"]`
    expect refusal(shop.holds(packet)) == "409 held"
    expect ada.held_cents() == 0
  })
}

test "an artisan can weigh a packet back after staff have held it, and it stays held" {
  was_received = each(true, false)
  with_server(() => {
    shop = open_workshop()
    (ada, bea) = (shop.enroll("ada", ["setter"]), shop.enroll("bea", ["setter"]))
    packet = shop.post(ruby_ring)
    _ = (ada.claims(packet), shop.issues(packet, ada, weighed(10_300)))
    if was_received { _ = ada.receives(packet, weighed(10_300)) }
    _ = shop.holds(packet)
    expect shop.owner.post("{packet}/return", weighed(1).finish()).status() == 403
    expect bea.returns(packet, weighed(1)).status() == 404

    returned = ada.returns(packet, weighed(10_250).put("solder_mg", 40))
    expect returned.status() == 200 and outcome(returned) == `held ["held_by_staff"]`
    expect refusal(ada.returns(packet, weighed(10_300))) == "409 held"
    expect refusal(shop.checks_in(packet, weighed(10_250))) == "409 held"

    queue = shop.owner.get("/packets?stage=held")
    expect queue.json_at("items.0.hold.by_artisan")
      == `{"gross_mg":10250,"stones":[10,1],"scrap_mg":0,"solder_mg":40}`
    expect queue.int_at("items.0.gross_mg") == 10_300 and ada.held_cents() == 100_000
    expect outcome(shop.rules(packet, ruling(weighed(10_250), "next_operation"))) == "open"
  })
}

test "a hold that races a check-in leaves the job either booked or open, and never half of each" {
  with_server(() => {
    shop = open_workshop()
    (ada, packet) = (shop.enroll("ada", ["setter"]), shop.post(ruby_ring))
    shop.send_out(packet, ada)
    _ = ada.returns(packet, weighed(10_250))
    statuses = simulate(only: [], () => tasks.map_index(2, i => {
      if i == 0 { return shop.holds(packet).status() }

      shop.checks_in(packet, weighed(10_250)).status()
    }))

    shown = shop.clerk.get(packet)
    expect statuses[0] == 200 and outcome(shown) == `held ["held_by_staff"]`
    closing_ug = ada.statement().int_at("pure_gold.closing_ug")
    expect (statuses[1], shown.int_at("to_do.size"), shown.int_at("gross_mg"), closing_ug) is (
      200,
      1,
      10_250,
      0,
    ) | (409, 2, 10_300, 7_500_000)
  })
}

test "a packet with a missing stone goes no further until the owner rules" {
  with_server(() => {
    shop = open_workshop()
    (ada, pia) = (shop.enroll("ada", ["setter"]), shop.enroll("pia", ["polisher"]))
    (packet, found) = (shop.post(ruby_ring), weighed(10_090, [10, 0]))
    shop.send_out(packet, ada)
    expect refusal(shop.rules(packet, ruling(found, "next_operation"))) == "409 wrong_stage"
    expect outcome(shop.take_back(packet, ada, found)) == `held ["missing_stone"]`

    expect refusal(pia.claims(packet)) == "409 not_on_board"
    expect refusal(shop.checks_in(packet, weighed(10_300))) == "409 held"
    expect refusal(shop.clerk.post("{packet}/release", "")) == "409 held"
    for other in [shop.clerk, ada.client] {
      expect other.post("{packet}/rule", ruling(found, "next_operation")).status() == 403
    }

    expect ada.held_cents() == 100_000
    expect refusal(shop.rules(packet, ruling(weighed(10_100, [11, 0]), "withdraw")))
      == "422 extra_stone"
    ruled = shop.rules(packet, ruling(found, "next_operation"))
    expect ruled.int_at("stones.1.count") == 0 and ruled.int_at("account.loss_mg") == 10
    expect ada.held_cents() == 0 and outcome(pia.claims(packet)) == "claimed"
  })
}

test "the owner can correct a figure, have the work redone, or write a packet off" {
  with_server(() => {
    shop = open_workshop()
    (ada, packet) = (shop.enroll("ada", ["setter"]), shop.post(ruby_ring))
    shop.send_out(packet, ada)
    expect outcome(shop.take_back(packet, ada, weighed(9_300))) == `held ["excessive_loss"]`
    ruled = shop.rules(packet, ruling(weighed(9_300), "same_operation", scrap_mg: 990))
    expect ruled.text_at("to_do.0.name") == "setting" and ruled.int_at("account.loss_mg") == 10

    shop.send_out(packet, ada)
    _ = shop.holds(packet)
    lost = shop.rules(packet, ruling(weighed(0, [0, 0]), "withdraw"))
    expect outcome(lost) == "withdrawn" and lost.int_at("account.loss_mg") == 9_010
    expect refusal(ada.claims(packet)) == "409 not_on_board"
  })
}

test "a ruling can't count an operation as done, or charge anyone, if the packet never left" {
  with_server(() => {
    shop = open_workshop()
    packet = shop.post(ruby_ring)
    _ = shop.holds(packet)
    expect refusal(shop.rules(packet, ruling(weighed(10_030), "next_operation"))) == "409 no_job"
    expect refusal(shop.rules(packet, ruling(weighed(10_030), "withdraw", charge: true)))
      == "409 no_job"
    ruled = shop.rules(packet, ruling(weighed(10_030), "same_operation"))
    expect outcome(ruled) == "open" and ruled.int_at("gross_mg") == 10_030
  })
}

test "a withdrawn packet can be put back on its route, or joined to a new stone" {
  with_server(() => {
    shop = open_workshop()
    (packet, without_ruby) = (shop.post(ruby_ring), weighed(10_100, [10, 0]))
    for (course, stage) in [
      ("withdraw", "withdrawn"),
      ("same_operation", "open"),
      ("withdraw", "withdrawn"),
    ] {
      _ = shop.holds(packet)
      expect outcome(shop.rules(packet, ruling(without_ruby, course))) == stage
    }

    mended = shop.owner_joins([packet, shop.post(loose(ruby))], ["setting"])
    expect outcome(mended) == "open" and mended.int_at("value_cents") == 100_000
  })
}

test "two rulings that race charge the artisan once" {
  with_server(() => {
    shop = open_workshop()
    (ada, packet, short) =
      (shop.enroll("ada", ["setter"]), shop.post(ruby_ring), weighed(9_790, [9, 1]))
    shop.send_out(packet, ada)
    _ = shop.take_back(packet, ada, short)
    decision = ruling(short, "next_operation", charge: true)
    statuses =
      simulate(only: [], () => tasks.map_index(2, _ => shop.rules(packet, decision).status()))
    expect statuses.sorted() == [200, 409]
    expect ada.statement().int_at("owed_ug") == 400 * 750
    expect shop.clerk.get(packet).int_at("to_do.size") == 1
  })
}

test "a job that's resumed after a mistyped receipt stays on its artisan's insurance" {
  with_server(() => {
    shop = open_workshop()
    ada = shop.enroll("ada", ["polisher"], 80_000)  // That covers just one ring.
    (bruno, packet) = (shop.enroll("bruno", ["polisher"]), shop.post(plain_ring))
    _ = (ada.claims(packet), shop.issues(packet, ada, weighed(10_000, [])))
    expect outcome(ada.receives(packet, weighed(1_000, []))) == `held ["weights_differ"]`
    for other in [shop.clerk, ada.client] {
      expect other.post("{packet}/resume", note_json).status() == 403
    }

    expect outcome(shop.resumes(packet)) == "issued" and ada.held_cents() == 75_000
    expect refusal(ada.claims(shop.post(plain_ring))) == "409 over_insured_value"
    expect refusal(bruno.claims(packet)) == "409 not_on_board"

    expect outcome(ada.receives(packet, weighed(10_000, []))) == "at_bench"
    expect outcome(shop.take_back(packet, ada, weighed(9_950, []))) == "finished"
    statement = ada.statement()
    expect statement.int_at("lines.items.size") == 2
    expect statement.int_at("pure_gold.issued_ug") == 7_500_000
    expect statement.int_at("pure_gold.returned_ug") == 7_462_500
    expect statement.int_at("pure_gold.loss_ug") == 37_500

    history = shop.clerk.get("{packet}/history")
    expect history.int_at("items.3.action.gross_mg") == 1_000
    expect history.json_at("items.4.action") == `{"type":"resume","note":"Carry on."}`
    expect history.int_at("items.5.action.gross_mg") == 10_000
  })
}

test "a job is resumed whatever its artisan's terms now are, until they've recorded its return" {
  (was_received, stage) = each((true, "at_bench"), (false, "issued"))
  with_server(() => {
    shop = open_workshop()
    ada = shop.enroll("ada", ["polisher"])
    packet = shop.post(plain_ring)
    _ = (ada.claims(packet), shop.issues(packet, ada, weighed(10_000, [])))
    if was_received { _ = ada.receives(packet, weighed(10_000, [])) }
    _ = shop.holds(packet)
    expect shop.owner.put("/artisans/{ada.id}", artisan_json("Ada", [], 0)).status() == 200
    expect outcome(shop.resumes(packet)) == stage and ada.held_cents() == 75_000
    expect refusal(shop.resumes(packet)) == "409 wrong_stage"

    _ = shop.holds(packet)
    expect ada.returns(packet, weighed(9_950, [])).status() == 200
    expect refusal(shop.resumes(packet)) == "409 wrong_stage"
    expect outcome(shop.clerk.get(packet)) == `held ["held_by_staff"]`
  })
}

test "a packet that never left the workshop has no job to resume" {
  with_server(() => {
    shop = open_workshop()
    ada = shop.enroll("ada", ["polisher"])
    packet = shop.post(plain_ring)
    _ = ada.claims(packet)
    expect refusal(shop.resumes(packet)) == "409 wrong_stage"
    expect outcome(shop.issues(packet, ada, weighed(9_000, []))) == `held ["weights_differ"]`
    expect refusal(shop.resumes(packet)) == "409 no_job"
    expect shop.resumes("/packets/nothing").status() == 404
  })
}

test "a job that's resumed as its artisan returns it never loses that return" {
  with_server(() => {
    shop = open_workshop()
    ada = shop.enroll("ada", ["polisher"])
    packet = shop.post(plain_ring)
    shop.send_out(packet, ada)
    _ = shop.holds(packet)
    statuses = simulate(only: [], () => tasks.map_index(2, i => {
      if i == 0 { return shop.resumes(packet).status() }
      ada.returns(packet, weighed(9_950, [])).status()
    }))

    stage = shop.clerk.get(packet).text_at("stage")
    expect (statuses[0], statuses[1], stage) is (200, 200, "returning") | (409, 200, "held")
    expect ada.held_cents() == 75_000
  })
}
