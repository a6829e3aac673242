// These tests run the real server on a simulated network, disk and clock.
import json
import tasks
import server/access_test { Customer }
import server/request_search
import server/scenarios { kill, start }
import server/two_worlds
import ./model { Model, Step }
import ./samples { Posting, diamond_ring, finished, plain_ring, ruby_ring, shank }
import ./scene {
  Person, Workshop, batch_in_two, join, log_in, open_workshop, operations, outcome, part, parts_of,
  path_of, refusal, ruling, split_json, weighed, work_json,
}

pub fn with_server(scenario: fn()) {
  scenarios.run(main, settings: scene.owner_settings, scenario)
}

fn polished_ring(shop: Workshop, polisher: Person) -> Text {
  packet = shop.post(plain_ring)
  shop.send_out(packet, polisher)
  expect outcome(shop.take_back(packet, polisher, weighed(9_950, []))) == "finished"
  packet
}

test "a finished ring is polished again, on the same account" with scenarios {
  with_server(() => {
    shop = open_workshop()
    ada = shop.enroll("ada", ["polisher"])
    packet = polished_ring(shop, ada)
    added = shop.adds_work(packet, ["polish"])
    expect added.status() == 200 and added.body == shop.clerk.get(packet).body
    expect outcome(added) == "open" and added.int_at("gross_mg") == 9_950
    expect ada.client.get("/board").text_at("items.0.id") == added.text_at("id")

    shop.send_out(packet, ada)
    expect ada.held_cents() == 74_625
    again = shop.take_back(packet, ada, weighed(9_900, []))
    expect outcome(again) == "finished"
    expect again.json_at("account")
      == `{"issued_mg":10000,"added_mg":0,"returned_mg":9900,"scrap_mg":0,"loss_mg":100}`
    expect ada.statement().int_at("pure_gold.issued_ug") == 14_962_500
    expect ada.statement().int_at("pure_gold.loss_ug") == 75_000
  })
}

test "added work comes first, and it alone takes today's terms" with scenarios {
  with_server(() => {
    shop = open_workshop()
    (sara, ada) = (shop.enroll("sara", ["setter"]), shop.enroll("ada", ["polisher"]))
    packet = shop.post(plain_ring)
    shop.set_polish_loss(300)
    expect operations(shop.adds_work(packet, ["setting", "polish"]))
      == ["setting 100", "polish 300", "polish 100"]
    expect sara.client.get("/board").int_at("items.size") == 1
    expect refusal(ada.claims(packet)) == "409 not_on_board"
  })
}

test "a setting that was struck off is added again, as no part of the setter's job" with scenarios {
  with_server(() => {
    shop = open_workshop()
    sara = shop.enroll("sara", ["setter"])
    packet = shop.post(diamond_ring)
    shop.send_out(packet, sara)
    back = shop.take_back(packet, sara, weighed(10_100, [10]))
    (statement, own_history) = (sara.statement().body, sara.client.get("{packet}/history").body)

    added = shop.clerk.post("{packet}/add-work", work_json(["setting"], "Not set"))
    expect operations(added) == ["setting 100", "polish 100"]
    for field in ["stones", "account"] { expect added.json_at(field) == back.json_at(field) }
    expect sara.statement().body == statement
    expect sara.client.get("{packet}/history").body == own_history

    history = shop.clerk.get("{packet}/history")
    expect history.int_at("items.size") == 7 and history.text_at("items.6.by") == log_in("clerk").id
    expect history.json_at("items.6.action")
      == `{"type":"add-work","route":["setting"],"note":"Not set"}`
  })
}

test "added work may bring a packet to 50 operations, and no more" with scenarios {
  with_server(() => {
    shop = open_workshop()
    packet = shop.post(Posting { ..plain_ring, route: List.filled(48, "polish") })
    before = shop.with_history(packet)
    expect refusal(shop.adds_work(packet, List.filled(3, "setting"))) == "422 route_too_long"
    expect refusal(shop.adds_work(packet, List.filled(3, "engraving"))) == "422 unknown_operation"
    expect shop.with_history(packet) == before
    expect shop.adds_work(packet, List.filled(2, "setting")).int_at("to_do.size") == 50
  })
}

test "work that's refused leaves the packet and its history as they were" with scenarios {
  with_server(() => {
    shop = open_workshop()
    ada = shop.enroll("ada", ["polisher"])
    packet = polished_ring(shop, ada)
    before = shop.with_history(packet)
    expect ada.client.post("{packet}/add-work", work_json(["polish"])).status() == 403
    for body in [work_json([]), work_json(List.filled(51, "polish")), `{"route":["polish"]}`] {
      expect shop.clerk.post("{packet}/add-work", body).status() == 400
    }

    expect refusal(shop.adds_work(packet, ["polish", "engraving"])) == "422 unknown_operation"
    expect shop.adds_work("/packets/nothing", ["polish"]).status() == 404
    expect shop.with_history(packet) == before
  })
}

// Neither a clerk nor the owner can add work, and it makes no difference what it is.
fn expect_no_work(shop: Workshop, packet: Str, refused: Str) {
  before = shop.with_history(packet)
  for staff in [shop.clerk, shop.owner] {
    for name in ["polish", "engraving"] {
      expect refusal(staff.post("{packet}/add-work", work_json([name]))) == refused
    }
  }

  expect shop.with_history(packet) == before
}

test "no work is added from a claim until its release or its check-in" with scenarios {
  with_server(() => {
    shop = open_workshop()
    ada = shop.enroll("ada", ["polisher"])
    (packet, found) = (shop.post(plain_ring), weighed(10_000, []))
    _ = ada.claims(packet)
    expect_no_work(shop, packet, "409 wrong_stage")
    _ = ada.client.post("{packet}/release", "")
    expect shop.adds_work(packet, ["polish"]).int_at("to_do.size") == 2

    _ = ada.claims(packet)
    expect outcome(shop.issues(packet, ada, found)) == "issued"
    expect_no_work(shop, packet, "409 wrong_stage")
    expect outcome(ada.receives(packet, found)) == "at_bench"
    expect_no_work(shop, packet, "409 wrong_stage")
    expect outcome(ada.returns(packet, found)) == "returning"
    expect_no_work(shop, packet, "409 wrong_stage")
    expect outcome(shop.holds(packet)) == `held ["held_by_staff"]`
    expect_no_work(shop, packet, "409 wrong_stage")
  })
}

test "a held packet takes no work until the owner has ruled" with scenarios {
  with_server(() => {
    shop = open_workshop()
    sara = shop.enroll("sara", ["setter"])
    (checked_in, in_safe) = (shop.post(diamond_ring), shop.post(diamond_ring))
    short = weighed(10_090, [9])
    shop.send_out(checked_in, sara)
    expect outcome(shop.take_back(checked_in, sara, short)) == `held ["missing_stone"]`
    _ = shop.holds(in_safe)
    for packet in [checked_in, in_safe] {
      expect_no_work(shop, packet, "409 held")
      _ = shop.rules(packet, ruling(short, "same_operation"))
      expect outcome(shop.adds_work(packet, ["polish"])) == "open"
    }
  })
}

test "only the owner adds work to a withdrawn packet" with scenarios {
  with_server(() => {
    shop = open_workshop()
    sara = shop.enroll("sara", ["setter"])
    cracked = shop.post(plain_ring)
    shop.withdraw(cracked, weighed(10_000, []))
    before = shop.with_history(cracked)
    expect shop.adds_work(cracked, ["setting"]).status() == 403
    expect shop.with_history(cracked) == before

    mended = shop.owner.post("{cracked}/add-work", work_json(["setting"]))
    expect outcome(mended) == "open" and operations(mended) == ["setting 100", "polish 100"]
    expect outcome(sara.claims(cracked)) == "claimed"
  })
}

test "work is added to a piece or a part, and not to what it came from" with scenarios {
  with_server(() => {
    shop = open_workshop()
    components = List.filled_by(2, _ => shop.post(finished(plain_ring)))
    piece = path_of(shop.joins(components))
    for component in components { expect_no_work(shop, component, "409 wrong_stage") }
    expect outcome(shop.adds_work(piece, ["polish"])) == "open"

    parts = parts_of(shop.splits(piece, [part(12_000), part(8_000)]))
    expect parts.map(path => operations(shop.clerk.get(path))) == [["polish 100"], ["polish 100"]]
    expect refusal(shop.adds_work(piece, ["setting"])) == "409 wrong_stage"
    other = shop.with_history(parts[1])
    expect operations(shop.adds_work(parts[0], ["setting"])) == ["setting 100", "polish 100"]
    expect shop.with_history(parts[1]) == other
  })
}

test "work that's sent twice under one key is added once, and outlasts a restart" with scenarios {
  with_server(() => {
    shop = open_workshop()
    ada = shop.enroll("ada", ["polisher"])
    packet = polished_ring(shop, ada)
    counter = Workshop { ..shop, clerk: shop.clerk.with_header("idempotency-key", "k") }
    for _ in 0..2 { expect counter.adds_work(packet, ["polish"]).status() == 200 }
    kill()
    start([])
    shown = shop.clerk.get(packet)
    expect outcome(shown) == "open" and operations(shown) == ["polish 100"]
    expect shop.clerk.get("{packet}/history").body.count(`"add-work"`) == 1
    expect refusal(shop.joins([packet, polished_ring(shop, ada)])) == "409 wrong_stage"
  })
}

test "work that's added as a packet is claimed never changes the job that was claimed"
    with scenarios {
  with_server(() => {
    shop = open_workshop()
    ada = shop.enroll("ada", ["polisher"])
    packet = shop.post(plain_ring)
    statuses = simulate(only: [], () => tasks.map_index(3, i => {
      if i == 0 {
        ada.claims(packet).status()
      } else {
        shop.adds_work(packet, ["setting"]).status()
      }
    }))

    shown = shop.clerk.get(packet)
    if statuses[0] == 200 {
      expect statuses == [200, 409, 409] and operations(shown) == ["polish 100"]
    } else {
      expect statuses == [409, 200, 200]
      expect operations(shown) == ["setting 100", "setting 100", "polish 100"]
    }
  })
}

test "whatever fails, work that's retried is added and recorded once" with scenarios {
  with_server(() => {
    shop = open_workshop()
    packet = shop.post(plain_ring)
    counter = Workshop { ..shop, clerk: shop.clerk.with_header("idempotency-key", "k") }
    reply = simulate(() => counter.adds_work(packet, ["setting"]))

    to_do = shop.clerk.get(packet).int_at("to_do.size")
    if reply.end is :status(200) { expect to_do == 2 }
    expect shop.clerk.get("{packet}/history").int_at("items.size") == to_do

    expect operations(counter.adds_work(packet, ["setting"])) == ["setting 100", "polish 100"]
    expect shop.clerk.get("{packet}/history").int_at("items.size") == 2
  })
}

fn with_workshop(scenario: fn()) {
  with_server(() => {
    _ = open_workshop()
    scenario()
  })
}

// One artisan, who has been through a whole job, and has a packet at each stage of another.
fn set_up_artisan(name: Str) -> Customer {
  shop = Workshop { owner: log_in("owner").client, clerk: log_in("clerk").client }
  spare_clerk = join("clerk-{name}")
  _ = shop.owner.put("/clerks/{spare_clerk.id}", "")
  _ = shop.owner.delete("/members/{spare_clerk.id}/shut")
  same_password =
    json.object().put("old_password", "{name} password").put("password", "{name} password")
  _ = join(name).client.post("/password", same_password.finish())
  artisan = log_in(name)
  shop.insure(artisan, ["setter"], 500_000)
  own_ring = Posting { ..ruby_ring, description: "Ring for {name}" }
  packets = List.filled_by(4, _ => shop.post(own_ring))
  shop.send_out(packets[0], artisan)
  _ = shop.take_back(packets[0], artisan, weighed(10_000, [9, 1]))
  _ = shop.rules(packets[0], ruling(weighed(10_000, [9, 1]), "withdraw", charge: true))
  _ = shop.refunds(packets[0], artisan, 10, 100)
  _ = shop.owner_joins([packets[0], shop.post(finished(shank))], ["setting", "polish"])

  late = shop.post(own_ring)
  shop.send_out(late, artisan)
  _ = shop.holds(late)
  _ = shop.resumes(late)
  _ = shop.holds(late)

  _ = shop.splits(shop.post(ruby_ring), [part(6_100, [10, 0]), part(4_200, [0, 1], ["casting"])])
  _ = shop.adds_work(shop.post(ruby_ring), ["casting"])

  shop.send_out(packets[1], artisan)
  _ = artisan.claims(packets[3])
  _ = artisan.client.post("{packets[3]}/release", "")
  for packet in packets[2..] { _ = artisan.claims(packet) }
  _ = shop.issues(packets[2], artisan, weighed(10_300))
  Customer {
    people: [artisan.client],
    staff: [shop.owner, shop.clerk],
    leavers: [artisan, spare_clerk].map(person => {
      (person.client, shop.owner.new_request("PUT", "/members/{person.id}/shut", ""))
    }),
    staff_only: [
      "/members/*",
      "/invitations",
      "/clerks/*",
      "/operations/*",
      "/pieces",
      "PUT /rates",
      "GET /artisans",
      "PUT /artisans/:id",
      "GET POST /packets",
      "/packets/:id/issue",
      "/packets/:id/check-in",
      "/packets/:id/hold",
      "/packets/:id/rule",
      "/packets/:id/resume",
      "/packets/:id/split",
      "/packets/:id/add-work",
      "/packets/:id/refund",
    ],
  }
}

// This fails if one artisan can see or change another's work, or use a route that's for staff. The
// board is the exception, since any artisan of the craft may see and claim what's on it. An
// invitation works for whoever has it. It also fails if a shut account can still use any route.
test "each route keeps artisans apart" with scenarios {
  set_time_limit(5m)
  access_test.run(with_workshop, set_up_artisan, [
    :shared_input("POST /packets/:id/claim", "id"),
    :shared_input("POST /join", "invitation"),
    :shared_reply("GET /board"),
  ])
}

// The next tests play a scene twice, and fail if an outsider is sent anything different by any
// route.

// Another setter would see the packet leave the board, but a polisher has no way to know.
test "an artisan of another craft can't tell that a packet has been claimed" with scenarios {
  set_time_limit(5m)
  two_worlds.run(with_server, worlds => {
    shop = open_workshop()
    (ada, pia) = (shop.enroll("ada", ["setter"]), shop.enroll("pia", ["polisher"]))
    (stranger, packet) = (join("stranger"), shop.post(ruby_ring))
    _ = worlds.secretly(ada.client, [pia.client, stranger.client], () => ada.claims(packet))
    for outsider in [pia, stranger] { outsider.tries_every_step(packet) }
  })
}

// Bea has had the packet before Ada, and has more work of her own, so all her lists have cursors.
fn play_after_beas_job(scene_for_ada: fn(edit two_worlds.Worlds, Rivals)) {
  two_worlds.run(with_server, worlds => {
    shop = open_workshop()
    (ada, bea) = (shop.enroll("ada", ["setter"]), shop.enroll("bea", ["setter"]))
    packet = shop.post(Posting { ..ruby_ring, route: ["setting", "setting"] })
    shop.send_out(packet, bea)
    _ = shop.take_back(packet, bea, weighed(10_300))
    shop.send_out(packet, ada)
    scene_for_ada(edit worlds, Rivals { shop, ada, bea, packet })

    bea.tries_every_step(packet)
    for _ in 0..2 {
      shop.send_out(shop.post(ruby_ring), bea)
      _ = shop.post(ruby_ring)
    }

    for list in [
      "/board",
      "{packet}/history",
      "/artisans/{bea.id}/packets",
      "/artisans/{bea.id}/statement",
    ] {
      next = if list.ends_with("statement") { "lines.next" } else { "next" }
      cursor = bea.client.get("{list}?limit=1").text_at(next)
      worlds.also_get(["{list}?limit=1&cursor={cursor}"])
    }
  })
}

data Rivals { shop: Workshop, ada: Person, bea: Person, packet: Text }

test "an artisan can't tell whether another's return was held and charged for" with scenarios {
  set_time_limit(5m)
  play_after_beas_job((edit worlds, Rivals { shop, ada, bea, packet }) => {
    short = weighed(9_000, [9, 1])
    _ = worlds.secretly_either(
      ada.client,
      [bea.client],
      () => shop.take_back(packet, ada, weighed(10_300)),
      () => {
        _ = shop.take_back(packet, ada, short)
        shop.rules(packet, ruling(short, "withdraw", charge: true))
      },
    )
  })
}

test "an artisan can't tell what another holds, or is insured for" with scenarios {
  set_time_limit(5m)
  play_after_beas_job((edit worlds, Rivals { shop, ada, bea, packet }) => {
    _ = worlds.secretly(ada.client, [bea.client], () => {
      shop.insure(ada, ["caster"], 1)
      shop.take_back(packet, ada, weighed(10_300))
    })
  })
}

test "an artisan can't tell that another's packet is waiting for the owner" with scenarios {
  set_time_limit(5m)
  play_after_beas_job((edit worlds, Rivals { shop, ada, bea, packet }) => {
    _ = worlds.secretly(ada.client, [bea.client], () => shop.take_back(packet, ada, weighed(9_000)))
  })
}

test "an artisan can't tell that a packet they had has been given work for another craft"
    with scenarios {
  set_time_limit(5m)
  play_after_beas_job((edit worlds, Rivals { shop, ada, bea, packet }) => {
    _ = shop.take_back(packet, ada, weighed(10_300))
    _ = worlds.secretly(shop.clerk, [bea.client], () => shop.adds_work(packet, ["polish"]))
    _ = bea.client.post("{packet}/split", split_json(batch_in_two))
  })
}

test "an artisan can't tell that another was refunded on the packet that they have" with scenarios {
  set_time_limit(5m)
  two_worlds.run(with_server, worlds => {
    shop = open_workshop()
    ada = shop.enroll("ada", ["setter", "polisher"])
    bruno = shop.enroll("bruno", ["setter", "polisher"])
    packet = shop.ring_short_of_a_stone(ada)
    shop.send_out(packet, bruno)
    _ = worlds.secretly(shop.owner, [bruno.client], () => shop.refunds(packet, ada, 0, 1_000))
    bruno.tries_every_step(packet)
    _ = bruno.client.post("{packet}/split", split_json(batch_in_two))
  })
}

test "an artisan's refund doesn't tell them that another's return was held" with scenarios {
  set_time_limit(5m)
  two_worlds.run(with_server, worlds => {
    shop = open_workshop()
    ada = shop.enroll("ada", ["setter", "polisher"])
    bruno = shop.enroll("bruno", ["setter", "polisher"])
    packet = shop.ring_short_of_a_stone(ada)
    shop.send_out(packet, bruno)
    _ = worlds.secretly(
      bruno.client,
      [ada.client],
      () => shop.take_back(packet, bruno, weighed(9_000, [8])),
    )
    expect shop.refunds(packet, ada, 0, 1_000).status() == 200
    ada.tries_every_step(packet)
  })
}

test "an artisan who repeats another's idempotency key isn't sent their reply" with scenarios {
  with_server(() => {
    shop = open_workshop()
    (ada, bea, packet) =
      (shop.enroll("ada", ["setter"]), shop.enroll("bea", ["setter"]), shop.post(ruby_ring))
    expect ada.client.with_header("idempotency-key", "k").post("{packet}/claim", "").status() == 200
    repeated = bea.client.with_header("idempotency-key", "k").post("{packet}/claim", "")
    expect refusal(repeated) == "409 not_on_board"
  })
}

// This sends thousands of generated requests, and fails if one breaks a rule in state.stet, causes
// a panic or gets a 500.
test "no sequence of requests breaks a rule" (seed: request_search.Seed) with scenarios {
  set_time_limit(5m)
  request_search.run(with_workshop, seed, set_up_artisan)
}

type Steps = List<Step> where it.size <= 20

test "the server agrees with a plain model of the workshop" (steps: Steps) with scenarios {
  set_time_limit(120s)
  with_server(() => {
    var plain = Model()
    for step in steps { plain.take_step(step) }
  })
}

test "the model's every kind of work is tried on every scale" with scenarios {
  (work, scale, is_charged) = (each(model.Work.all), each(model.Scale.all), each(false, true))
  with_server(() => {
    var plain = Model()
    turn = model.Turn { packet: 2, artisan: 0, work, scale: :exact, is_charged }
    plain.take_step(:two_turns(turn))
    plain.take_step(:whole_job(model.Turn { ..turn, scale }))
  })
}

// An earlier job on the same packet has a receipt and a return, which mustn't count for this one.
test "the model's job is held and resumed at every point" with scenarios {
  (turns, receipt, when) = (each(0..=3), each(model.Receipt.all), each(model.Return.all))
  with_server(() => {
    var plain = Model()
    turn = model.Turn { packet: 0, artisan: 0, work: :careful, scale: :exact, is_charged: false }
    for _ in 0..3 { plain.take_step(:turn(turn)) }
    for _ in 0..turns {
      plain.take_step(:turn(model.Turn { ..turn, receipt, work: :wasteful }))
    }

    for _ in 0..2 {
      plain.take_step(:hold(0, when))
      plain.take_step(:resume(0))
    }

    plain.take_step(:whole_job(turn))
  })
}

// After 18 turns, the packet has been through all six of its jobs.
test "the model's packet is split in every way, at every stage" with scenarios {
  (turns, cut) = (each(0, 1, 2, 3, 18), each(model.Cut.all))
  with_server(() => {
    var plain = Model()
    turn = model.Turn { packet: 0, artisan: 0, work: :careful, scale: :exact, is_charged: false }
    for _ in 0..turns { plain.take_step(:turn(turn)) }
    for _ in 0..2 { plain.take_step(:split(0, cut)) }
    plain.take_step(:whole_job(turn))
  })
}

test "the model's packet takes more work at every stage, held or not" with scenarios {
  (turns, extra, is_held) = (each(0, 1, 2, 3, 18), each(model.Extra.all), each(false, true))
  with_server(() => {
    var plain = Model()
    turn = model.Turn { packet: 0, artisan: 0, work: :careful, scale: :exact, is_charged: false }
    for _ in 0..turns { plain.take_step(:turn(turn)) }
    if is_held { plain.take_step(:hold(0, :not_yet)) }
    plain.take_step(:add_work(0, extra))
    plain.take_step(:split(0, :half_scrap))
    for _ in 0..3 {
      plain.take_step(:turn(model.Turn { ..turn, work: :wasteful }))
    }

    plain.take_step(:add_work(0, :one))
  })
}

// Ada is charged in three jobs on the packet, and Bea in one. Then Bea starts another, or it's
// split.
test "the model's charges are refunded in every way, at every stage, held or not" with scenarios {
  (turns, is_held) = (each(0..=3), each(false, true))
  with_server(() => {
    var plain = Model()
    turn = model.Turn { packet: 1, artisan: 0, work: :wasteful, scale: :exact, is_charged: true }
    for work in [model.Work.wasteful, :loses_stone, :wasteful] {
      plain.take_step(:whole_job(model.Turn { ..turn, work }))
    }

    beas = model.Turn { ..turn, artisan: 1, work: :loses_stone }
    plain.take_step(:whole_job(beas))
    for _ in 0..turns { plain.take_step(:turn(beas)) }
    plain.take_step(if is_held { :hold(1, :not_yet) } else { :split(1, :clean) })
    for refund in [model.Refund.a_mg_over, :half, :a_cent_over, :just_metal, :a_mg_over] {
      plain.take_step(:refund(0, refund))
    }

    plain.take_step(:resume(1))
    plain.take_step(:crash)
    for refund in [model.Refund.just_stones, :a_cent_over, :everything] {
      for artisan in 0..=1 { plain.take_step(:refund(artisan, refund)) }
    }
  })
}
