// That no artisan learns of another's work. All but the last of these play a scene twice, and fail
// if an outsider is sent anything different by any route.
import server/scenarios
import server/two_worlds
import ../main { with_server }
import ../samples { Posting, ruby_ring }
import ../scene {
  Person, Workshop, batch_in_two, join, note_json, open_workshop, refusal, ruling, split_json,
  weighed, work_json,
}

with scenarios

data Rivals { shop: Workshop, ada: Person, bea: Person, packet: Text }

// Bea has had the packet before Ada, and has more work of her own, so all her lists have cursors.
fn play_after_beas_job(scene_for_ada: fn(edit two_worlds.Worlds, Rivals)) {
  two_worlds.run(with_server, worlds => {
    shop = open_workshop()
    (ada, bea) = (shop.enroll("ada", ["setter"]), shop.enroll("bea", ["setter"]))
    packet = shop.post(Posting { ..ruby_ring, route: ["setting", "setting"] })
    shop.send_out(packet, bea)
    _ = shop.take_back(packet, bea, weighed(10_300))
    shop.send_out(packet, ada)
    scene_for_ada(edit worlds, Rivals { shop, ada, bea, packet })

    bea.tries_every_step(packet)
    for _ in 0..2 {
      shop.send_out(shop.post(ruby_ring), bea)
      _ = shop.post(ruby_ring)
    }

    for list in [
      "/board",
      "{packet}/history",
      "/artisans/{bea.id}/packets",
      "/artisans/{bea.id}/statement",
    ] {
      next = if list.ends_with("statement") { "lines.next" } else { "next" }
      cursor = bea.client.get("{list}?limit=1").text_at(next)
      worlds.also_get(["{list}?limit=1&cursor={cursor}"])
    }
  })
}

// Another setter would see the packet leave the board, but a polisher has no way to know.
test "an artisan of another craft can't tell that a packet has been claimed" {
  set_time_limit(5m)
  two_worlds.run(with_server, worlds => {
    shop = open_workshop()
    (ada, pia) = (shop.enroll("ada", ["setter"]), shop.enroll("pia", ["polisher"]))
    (stranger, packet) = (join("stranger"), shop.post(ruby_ring))
    _ = worlds.secretly(ada.client, [pia.client, stranger.client], () => ada.claims(packet))
    for outsider in [pia, stranger] { outsider.tries_every_step(packet) }
  })
}

test "an artisan can't tell whether another's return was held and charged for" {
  set_time_limit(5m)
  play_after_beas_job((edit worlds, Rivals { shop, ada, bea, packet }) => {
    short = weighed(9_000, [9, 1])
    _ = worlds.secretly_either(
      ada.client,
      [bea.client],
      () => shop.take_back(packet, ada, weighed(10_300)),
      () => {
        _ = shop.take_back(packet, ada, short)
        shop.rules(packet, ruling(short, "withdraw", charge: true))
      },
    )
  })
}

test "an artisan can't tell what another holds, or is insured for" {
  set_time_limit(5m)
  play_after_beas_job((edit worlds, Rivals { shop, ada, bea, packet }) => {
    _ = worlds.secretly(ada.client, [bea.client], () => {
      shop.insure(ada, ["caster"], 1)
      shop.take_back(packet, ada, weighed(10_300))
    })
  })
}

test "an artisan can't tell that another's packet is waiting for the owner" {
  set_time_limit(5m)
  play_after_beas_job((edit worlds, Rivals { shop, ada, bea, packet }) => {
    _ = worlds.secretly(ada.client, [bea.client], () => shop.take_back(packet, ada, weighed(9_000)))
  })
}

test "an artisan can't tell that a packet they had has been given work for another craft" {
  set_time_limit(5m)
  play_after_beas_job((edit worlds, Rivals { shop, ada, bea, packet }) => {
    _ = shop.take_back(packet, ada, weighed(10_300))
    _ = worlds.secretly(shop.clerk, [bea.client], () => shop.adds_work(packet, ["polish"]))
    _ = bea.client.post("{packet}/split", split_json(batch_in_two))
  })
}

test "an artisan can't tell that another was refunded on the packet that they have" {
  set_time_limit(5m)
  two_worlds.run(with_server, worlds => {
    shop = open_workshop()
    ada = shop.enroll("ada", ["setter", "polisher"])
    bruno = shop.enroll("bruno", ["setter", "polisher"])
    packet = shop.ring_short_of_a_stone(ada)
    shop.send_out(packet, bruno)
    _ = worlds.secretly(shop.owner, [bruno.client], () => shop.refunds(packet, ada, 0, 1_000))
    bruno.tries_every_step(packet)
    _ = bruno.client.post("{packet}/split", split_json(batch_in_two))
    _ = bruno.client.post("{packet}/resume", note_json)
    _ = bruno.client.post("{packet}/add-work", work_json(["polish"]))
  })
}

test "an artisan's refund doesn't tell them that another's return was held" {
  set_time_limit(5m)
  two_worlds.run(with_server, worlds => {
    shop = open_workshop()
    ada = shop.enroll("ada", ["setter", "polisher"])
    bruno = shop.enroll("bruno", ["setter", "polisher"])
    packet = shop.ring_short_of_a_stone(ada)
    shop.send_out(packet, bruno)
    _ = worlds.secretly(
      bruno.client,
      [ada.client],
      () => shop.take_back(packet, bruno, weighed(9_000, [8])),
    )
    expect shop.refunds(packet, ada, 0, 1_000).status() == 200
    ada.tries_every_step(packet)
  })
}

test "an artisan who repeats another's idempotency key isn't sent their reply" {
  with_server(() => {
    shop = open_workshop()
    (ada, bea, packet) =
      (shop.enroll("ada", ["setter"]), shop.enroll("bea", ["setter"]), shop.post(ruby_ring))
    expect ada.client.with_header("idempotency-key", "k").post("{packet}/claim", "").status() == 200
    repeated = bea.client.with_header("idempotency-key", "k").post("{packet}/claim", "")
    expect refusal(repeated) == "409 not_on_board"
  })
}
