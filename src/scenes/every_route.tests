// The library's searches, which try every route as every kind of caller.
import json
import server/access_test { Customer }
import server/request_search
import server/scenarios
import ../main { with_server }
import ../samples { Posting, finished, ruby_ring, shank }
import ../scene { Workshop, join, log_in, open_workshop, part, ruling, weighed }

with scenarios

fn with_workshop(scenario: fn()) {
  with_server(() => {
    _ = open_workshop()
    scenario()
  })
}

// One artisan, who has been through a whole job, and has a packet at each stage of another.
fn set_up_artisan(name: Str) -> Customer {
  shop = Workshop { owner: log_in("owner").client, clerk: log_in("clerk").client }
  spare_clerk = join("clerk-{name}")
  _ = shop.owner.put("/clerks/{spare_clerk.id}", "")
  _ = shop.owner.delete("/members/{spare_clerk.id}/shut")
  same_password =
    json.object().put("old_password", "{name} password").put("password", "{name} password")
  _ = join(name).client.post("/password", same_password.finish())
  artisan = log_in(name)
  shop.insure(artisan, ["setter"], 500_000)
  own_ring = Posting { ..ruby_ring, description: "Ring for {name}" }
  packets = List.filled_by(4, _ => shop.post(own_ring))
  shop.send_out(packets[0], artisan)
  _ = shop.take_back(packets[0], artisan, weighed(10_000, [9, 1]))
  _ = shop.rules(packets[0], ruling(weighed(10_000, [9, 1]), "withdraw", charge: true))
  _ = shop.refunds(packets[0], artisan, 10, 100)
  _ = shop.owner_joins([packets[0], shop.post(finished(shank))], ["setting", "polish"])

  late = shop.post(own_ring)
  shop.send_out(late, artisan)
  _ = shop.holds(late)
  _ = shop.resumes(late)
  _ = shop.holds(late)

  _ = shop.splits(shop.post(ruby_ring), [part(6_100, [10, 0]), part(4_200, [0, 1], ["casting"])])
  _ = shop.adds_work(shop.post(ruby_ring), ["casting"])

  shop.send_out(packets[1], artisan)
  _ = artisan.claims(packets[3])
  _ = artisan.client.post("{packets[3]}/release", "")
  for packet in packets[2..] { _ = artisan.claims(packet) }
  _ = shop.issues(packets[2], artisan, weighed(10_300))
  Customer {
    people: [artisan.client],
    staff: [shop.owner, shop.clerk],
    leavers: [artisan, spare_clerk].map(person => {
      (person.client, shop.owner.new_request("PUT", "/members/{person.id}/shut", ""))
    }),
    staff_only: [
      "/members/*",
      "/invitations",
      "/clerks/*",
      "/operations/*",
      "/pieces",
      "PUT /rates",
      "GET /artisans",
      "PUT /artisans/:id",
      "GET POST /packets",
      "/packets/:id/issue",
      "/packets/:id/check-in",
      "/packets/:id/hold",
      "/packets/:id/rule",
      "/packets/:id/resume",
      "/packets/:id/split",
      "/packets/:id/add-work",
      "/packets/:id/refund",
    ],
  }
}

// This fails if one artisan can see or change another's work, or use a route that's for staff. The
// board is the exception, since any artisan of the craft may see and claim what's on it. An
// invitation works for whoever has it. It also fails if a shut account can still use any route.
test "each route keeps artisans apart" {
  set_time_limit(5m)
  access_test.run(with_workshop, set_up_artisan, [
    :shared_input("POST /packets/:id/claim", "id"),
    :shared_input("POST /join", "invitation"),
    :shared_reply("GET /board"),
  ])
}

// This sends thousands of generated requests, and fails if one breaks a rule in state.stet, causes
// a panic or gets a 500.
test "no sequence of requests breaks a rule" (seed: request_search.Seed) {
  set_time_limit(5m)
  request_search.run(with_workshop, seed, set_up_artisan)
}
