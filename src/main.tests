// These tests run the real server on a simulated network, disk and clock.
import json
import server/access_test { Customer }
import server/request_search
import server/scenarios
import server/two_worlds
import ./model { Model, Step }
import ./samples { Posting, finished, ruby_ring, shank }
import ./scene {
  Person, Workshop, batch_in_two, join, log_in, open_workshop, part, refusal, ruling, split_json,
  weighed,
}

pub fn with_server(scenario: fn()) {
  scenarios.run(main, settings: scene.owner_settings, scenario)
}

fn with_workshop(scenario: fn()) {
  with_server(() => {
    _ = open_workshop()
    scenario()
  })
}

// One artisan, who has been through a whole job, and has a packet at each stage of another.
fn set_up_artisan(name: Str) -> Customer {
  shop = Workshop { owner: log_in("owner").client, clerk: log_in("clerk").client }
  spare_clerk = join("clerk-{name}")
  _ = shop.owner.put("/clerks/{spare_clerk.id}", "")
  _ = shop.owner.delete("/members/{spare_clerk.id}/shut")
  same_password =
    json.object().put("old_password", "{name} password").put("password", "{name} password")
  _ = join(name).client.post("/password", same_password.finish())
  artisan = log_in(name)
  shop.insure(artisan, ["setter"], 500_000)
  own_ring = Posting { ..ruby_ring, description: "Ring for {name}" }
  packets = List.filled_by(4, _ => shop.post(own_ring))
  shop.send_out(packets[0], artisan)
  _ = shop.take_back(packets[0], artisan, weighed(10_000, [9, 1]))
  _ = shop.rules(packets[0], ruling(weighed(10_000, [9, 1]), "withdraw", charge: true))
  _ = shop.refunds(packets[0], artisan, 10, 100)
  _ = shop.owner_joins([packets[0], shop.post(finished(shank))], ["setting", "polish"])

  late = shop.post(own_ring)
  shop.send_out(late, artisan)
  _ = shop.holds(late)
  _ = shop.resumes(late)
  _ = shop.holds(late)

  _ = shop.splits(shop.post(ruby_ring), [part(6_100, [10, 0]), part(4_200, [0, 1], ["casting"])])
  _ = shop.adds_work(shop.post(ruby_ring), ["casting"])

  shop.send_out(packets[1], artisan)
  _ = artisan.claims(packets[3])
  _ = artisan.client.post("{packets[3]}/release", "")
  for packet in packets[2..] { _ = artisan.claims(packet) }
  _ = shop.issues(packets[2], artisan, weighed(10_300))
  Customer {
    people: [artisan.client],
    staff: [shop.owner, shop.clerk],
    leavers: [artisan, spare_clerk].map(person => {
      (person.client, shop.owner.new_request("PUT", "/members/{person.id}/shut", ""))
    }),
    staff_only: [
      "/members/*",
      "/invitations",
      "/clerks/*",
      "/operations/*",
      "/pieces",
      "PUT /rates",
      "GET /artisans",
      "PUT /artisans/:id",
      "GET POST /packets",
      "/packets/:id/issue",
      "/packets/:id/check-in",
      "/packets/:id/hold",
      "/packets/:id/rule",
      "/packets/:id/resume",
      "/packets/:id/split",
      "/packets/:id/add-work",
      "/packets/:id/refund",
    ],
  }
}

// This fails if one artisan can see or change another's work, or use a route that's for staff. The
// board is the exception, since any artisan of the craft may see and claim what's on it. An
// invitation works for whoever has it. It also fails if a shut account can still use any route.
test "each route keeps artisans apart" with scenarios {
  set_time_limit(5m)
  access_test.run(with_workshop, set_up_artisan, [
    :shared_input("POST /packets/:id/claim", "id"),
    :shared_input("POST /join", "invitation"),
    :shared_reply("GET /board"),
  ])
}

// The next tests play a scene twice, and fail if an outsider is sent anything different by any
// route.

// Another setter would see the packet leave the board, but a polisher has no way to know.
test "an artisan of another craft can't tell that a packet has been claimed" with scenarios {
  set_time_limit(5m)
  two_worlds.run(with_server, worlds => {
    shop = open_workshop()
    (ada, pia) = (shop.enroll("ada", ["setter"]), shop.enroll("pia", ["polisher"]))
    (stranger, packet) = (join("stranger"), shop.post(ruby_ring))
    _ = worlds.secretly(ada.client, [pia.client, stranger.client], () => ada.claims(packet))
    for outsider in [pia, stranger] { outsider.tries_every_step(packet) }
  })
}

// Bea has had the packet before Ada, and has more work of her own, so all her lists have cursors.
fn play_after_beas_job(scene_for_ada: fn(edit two_worlds.Worlds, Rivals)) {
  two_worlds.run(with_server, worlds => {
    shop = open_workshop()
    (ada, bea) = (shop.enroll("ada", ["setter"]), shop.enroll("bea", ["setter"]))
    packet = shop.post(Posting { ..ruby_ring, route: ["setting", "setting"] })
    shop.send_out(packet, bea)
    _ = shop.take_back(packet, bea, weighed(10_300))
    shop.send_out(packet, ada)
    scene_for_ada(edit worlds, Rivals { shop, ada, bea, packet })

    bea.tries_every_step(packet)
    for _ in 0..2 {
      shop.send_out(shop.post(ruby_ring), bea)
      _ = shop.post(ruby_ring)
    }

    for list in [
      "/board",
      "{packet}/history",
      "/artisans/{bea.id}/packets",
      "/artisans/{bea.id}/statement",
    ] {
      next = if list.ends_with("statement") { "lines.next" } else { "next" }
      cursor = bea.client.get("{list}?limit=1").text_at(next)
      worlds.also_get(["{list}?limit=1&cursor={cursor}"])
    }
  })
}

data Rivals { shop: Workshop, ada: Person, bea: Person, packet: Text }

test "an artisan can't tell whether another's return was held and charged for" with scenarios {
  set_time_limit(5m)
  play_after_beas_job((edit worlds, Rivals { shop, ada, bea, packet }) => {
    short = weighed(9_000, [9, 1])
    _ = worlds.secretly_either(
      ada.client,
      [bea.client],
      () => shop.take_back(packet, ada, weighed(10_300)),
      () => {
        _ = shop.take_back(packet, ada, short)
        shop.rules(packet, ruling(short, "withdraw", charge: true))
      },
    )
  })
}

test "an artisan can't tell what another holds, or is insured for" with scenarios {
  set_time_limit(5m)
  play_after_beas_job((edit worlds, Rivals { shop, ada, bea, packet }) => {
    _ = worlds.secretly(ada.client, [bea.client], () => {
      shop.insure(ada, ["caster"], 1)
      shop.take_back(packet, ada, weighed(10_300))
    })
  })
}

test "an artisan can't tell that another's packet is waiting for the owner" with scenarios {
  set_time_limit(5m)
  play_after_beas_job((edit worlds, Rivals { shop, ada, bea, packet }) => {
    _ = worlds.secretly(ada.client, [bea.client], () => shop.take_back(packet, ada, weighed(9_000)))
  })
}

test "an artisan can't tell that a packet they had has been given work for another craft"
    with scenarios {
  set_time_limit(5m)
  play_after_beas_job((edit worlds, Rivals { shop, ada, bea, packet }) => {
    _ = shop.take_back(packet, ada, weighed(10_300))
    _ = worlds.secretly(shop.clerk, [bea.client], () => shop.adds_work(packet, ["polish"]))
    _ = bea.client.post("{packet}/split", split_json(batch_in_two))
  })
}

test "an artisan can't tell that another was refunded on the packet that they have" with scenarios {
  set_time_limit(5m)
  two_worlds.run(with_server, worlds => {
    shop = open_workshop()
    ada = shop.enroll("ada", ["setter", "polisher"])
    bruno = shop.enroll("bruno", ["setter", "polisher"])
    packet = shop.ring_short_of_a_stone(ada)
    shop.send_out(packet, bruno)
    _ = worlds.secretly(shop.owner, [bruno.client], () => shop.refunds(packet, ada, 0, 1_000))
    bruno.tries_every_step(packet)
    _ = bruno.client.post("{packet}/split", split_json(batch_in_two))
  })
}

test "an artisan's refund doesn't tell them that another's return was held" with scenarios {
  set_time_limit(5m)
  two_worlds.run(with_server, worlds => {
    shop = open_workshop()
    ada = shop.enroll("ada", ["setter", "polisher"])
    bruno = shop.enroll("bruno", ["setter", "polisher"])
    packet = shop.ring_short_of_a_stone(ada)
    shop.send_out(packet, bruno)
    _ = worlds.secretly(
      bruno.client,
      [ada.client],
      () => shop.take_back(packet, bruno, weighed(9_000, [8])),
    )
    expect shop.refunds(packet, ada, 0, 1_000).status() == 200
    ada.tries_every_step(packet)
  })
}

test "an artisan who repeats another's idempotency key isn't sent their reply" with scenarios {
  with_server(() => {
    shop = open_workshop()
    (ada, bea, packet) =
      (shop.enroll("ada", ["setter"]), shop.enroll("bea", ["setter"]), shop.post(ruby_ring))
    expect ada.client.with_header("idempotency-key", "k").post("{packet}/claim", "").status() == 200
    repeated = bea.client.with_header("idempotency-key", "k").post("{packet}/claim", "")
    expect refusal(repeated) == "409 not_on_board"
  })
}

// This sends thousands of generated requests, and fails if one breaks a rule in state.stet, causes
// a panic or gets a 500.
test "no sequence of requests breaks a rule" (seed: request_search.Seed) with scenarios {
  set_time_limit(5m)
  request_search.run(with_workshop, seed, set_up_artisan)
}

type Steps = List<Step> where it.size <= 20

test "the server agrees with a plain model of the workshop" (steps: Steps) with scenarios {
  set_time_limit(120s)
  with_server(() => {
    var plain = Model()
    for step in steps { plain.take_step(step) }
  })
}

test "the model's every kind of work is tried on every scale" with scenarios {
  (work, scale, is_charged) = (each(model.Work.all), each(model.Scale.all), each(false, true))
  with_server(() => {
    var plain = Model()
    turn = model.Turn { packet: 2, artisan: 0, work, scale: :exact, is_charged }
    plain.take_step(:two_turns(turn))
    plain.take_step(:whole_job(model.Turn { ..turn, scale }))
  })
}

// An earlier job on the same packet has a receipt and a return, which mustn't count for this one.
test "the model's job is held and resumed at every point" with scenarios {
  (turns, receipt, when) = (each(0..=3), each(model.Receipt.all), each(model.Return.all))
  with_server(() => {
    var plain = Model()
    turn = model.Turn { packet: 0, artisan: 0, work: :careful, scale: :exact, is_charged: false }
    for _ in 0..3 { plain.take_step(:turn(turn)) }
    for _ in 0..turns {
      plain.take_step(:turn(model.Turn { ..turn, receipt, work: :wasteful }))
    }

    for _ in 0..2 {
      plain.take_step(:hold(0, when))
      plain.take_step(:resume(0))
    }

    plain.take_step(:whole_job(turn))
  })
}

// After 18 turns, the packet has been through all six of its jobs.
test "the model's packet is split in every way, at every stage" with scenarios {
  (turns, cut) = (each(0, 1, 2, 3, 18), each(model.Cut.all))
  with_server(() => {
    var plain = Model()
    turn = model.Turn { packet: 0, artisan: 0, work: :careful, scale: :exact, is_charged: false }
    for _ in 0..turns { plain.take_step(:turn(turn)) }
    for _ in 0..2 { plain.take_step(:split(0, cut)) }
    plain.take_step(:whole_job(turn))
  })
}

test "the model's packet takes more work at every stage, held or not" with scenarios {
  (turns, extra, is_held) = (each(0, 1, 2, 3, 18), each(model.Extra.all), each(false, true))
  with_server(() => {
    var plain = Model()
    turn = model.Turn { packet: 0, artisan: 0, work: :careful, scale: :exact, is_charged: false }
    for _ in 0..turns { plain.take_step(:turn(turn)) }
    if is_held { plain.take_step(:hold(0, :not_yet)) }
    plain.take_step(:add_work(0, extra))
    plain.take_step(:split(0, :half_scrap))
    for _ in 0..3 {
      plain.take_step(:turn(model.Turn { ..turn, work: :wasteful }))
    }

    plain.take_step(:add_work(0, :one))
  })
}

// Ada is charged in three jobs on the packet, and Bea in one. Then Bea starts another, or it's
// split.
test "the model's charges are refunded in every way, at every stage, held or not" with scenarios {
  (turns, is_held) = (each(0..=3), each(false, true))
  with_server(() => {
    var plain = Model()
    turn = model.Turn { packet: 1, artisan: 0, work: :wasteful, scale: :exact, is_charged: true }
    for work in [model.Work.wasteful, :loses_stone, :wasteful] {
      plain.take_step(:whole_job(model.Turn { ..turn, work }))
    }

    beas = model.Turn { ..turn, artisan: 1, work: :loses_stone }
    plain.take_step(:whole_job(beas))
    for _ in 0..turns { plain.take_step(:turn(beas)) }
    plain.take_step(if is_held { :hold(1, :not_yet) } else { :split(1, :clean) })
    for refund in [model.Refund.a_mg_over, :half, :a_cent_over, :just_metal, :a_mg_over] {
      plain.take_step(:refund(0, refund))
    }

    plain.take_step(:resume(1))
    plain.take_step(:crash)
    for refund in [model.Refund.just_stones, :a_cent_over, :everything] {
      for artisan in 0..=1 { plain.take_step(:refund(artisan, refund)) }
    }
  })
}
