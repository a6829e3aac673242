// Getting an account, which takes an invitation from the owner.
import tasks
import server/scenarios { anonymous, kill, power_loss, start, wait }
import ../main { with_server }
import ../scene { invite, join, log_in, open_workshop, refusal, try_join }

with scenarios

type CodeNumber = Int where 0 <= it <= 2

type Arrival =
  | invite(CodeNumber)
  | join(CodeNumber)
  | join_by_taken_name(CodeNumber)
  | join_by_short_password(CodeNumber)
  | four_days
  | power_loss

type Arrivals = List<Arrival> where it.size <= 20

test "a code from the owner makes one account, and nothing else makes any" {
  with_server(() => {
    for uninvited in ["", `,"invitation":null`, `,"invitation":""`, `,"invitation":"a guess"`] {
      for name in ["ada", "owner"] {
        body = `{"name":"` + name + `","password":"a long password"` + uninvited + "}"
        reply = anonymous().post("/join", body)
        expect reply.status() == 403 and reply.text_at("error") == "not_invited"
      }
    }

    invited = log_in("owner").client.post("/invitations", "")
    expect invited.status() == 201
    code = invited.text_at("code")
    kill()
    start([])
    expect refusal(try_join("owner", code)) == "409 taken"
    expect try_join("ada", code).status() == 200
    expect refusal(try_join("bruno", code)) == "403 not_invited"
    expect log_in("owner").client.get("/members").int_at("items.size") == 2
  })
}

test "only the owner invites" {
  with_server(() => {
    shop = open_workshop()
    expect anonymous().post("/invitations", "").status() == 401
    for other in [shop.clerk, shop.enroll("ada", ["setter"]).client] {
      expect other.post("/invitations", "").status() == 403
    }
  })
}

test "an invitation lasts seven days" {
  with_server(() => {
    owner = log_in("owner").client
    (first, second) = (invite(owner), invite(owner))
    wait(168h - 5s)
    expect try_join("ada", first).status() == 200
    wait(5s)
    expect refusal(try_join("bruno", second)) == "403 not_invited"
  })
}

test "two joins that race can't both use one invitation" {
  with_server(() => {
    owner = log_in("owner").client
    code = invite(owner)
    statuses = simulate(only: [], () => tasks.map_index(2, i => try_join("ada{i}", code).status()))
    expect statuses.sorted() == [200, 403] and owner.get("/members").int_at("items.size") == 2
  })
}

test "whatever fails, a join uses up its invitation only if it makes an account" {
  with_server(() => {
    owner = log_in("owner").client
    code = invite(owner)
    reply = simulate(() => try_join("ada", code))
    has_joined = owner.get("/members").int_at("items.size") == 2
    if reply.end is :status(200) { expect has_joined }
    expect try_join("bruno", code).status() == if has_joined { 403 } else { 200 }
  })
}

test "an invitation that's asked for twice under one key is made and shown once" {
  with_server(() => {
    owner = log_in("owner").client.with_header("idempotency-key", "k")
    code = invite(owner)
    expect refusal(owner.post("/invitations", "")) == "409 already_done"
    expect try_join("ada", code).status() == 200
  })
}

test "there's an account for each invitation that's used in time, and no other" (steps: Arrivals) {
  with_server(() => {
    var codes: List<Text> = List.filled(3, "a guess"), days_left = [0; 3], accounts = 1
    for number, step in steps {
      match step {
        :invite(at) => {
          codes[at] = invite(log_in("owner").client)
          days_left[at] = 7
        }
        :join(at) if days_left[at] > 0 => {
          expect try_join("member{number}", codes[at]).status() == 200
          days_left[at] = 0
          accounts += 1
        }
        :join(at) => expect try_join("member{number}", codes[at]).status() == 403
        :join_by_taken_name(at) => expect try_join("owner", codes[at]).status()
          == if days_left[at] > 0 { 409 } else { 403 }
        :join_by_short_password(at) => {
          reply = anonymous().post("/join", "name=bob&password=x&invitation={codes[at]}", :form)
          expect reply.status() == if days_left[at] > 0 { 400 } else { 403 }
        }
        :four_days => {
          wait(96h)
          for edit left in days_left { left -= 4 }
        }
        :power_loss => {
          power_loss()
          start([])
        }
      }
    }

    expect log_in("owner").client.get("/members").int_at("items.size") == accounts
  })
}
