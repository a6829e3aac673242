// A succession of owners' accounts, as after a theft or a forgotten password.
import tasks
import server/scenarios { move_clock }
import ../main { with_server }
import ../samples { plain_ring }
import ../scene {
  Person, join, log_in, open_workshop, outcome, refusal, restart_with_owner, ruling, try_log_in,
  weighed,
}

with scenarios

// They aren't in alphabetical order, and the first has an account from the start.
const owner_names: List<Text> = ["owner", "zeno", "anna", "marco"]

type OwnerNumber = Int where 0 <= it <= 3

type Succession =
  | restart(OwnerNumber)
  | restart_with_clock_set_back(OwnerNumber)
  | shut(by: OwnerNumber, target: OwnerNumber)
  | reopen(by: OwnerNumber, target: OwnerNumber)
  | demote(by: OwnerNumber, target: OwnerNumber)

type Successions = List<Succession> where it.size <= 12

// The owners' accounts, in the order that they were made.
data Owners { people: List<Person>, shut: Set<Text> = Set() }

fn Owners.take_step(edit self, step: Succession) {
  match step {
    :restart(number) => @restart(owner_names[number])
    :restart_with_clock_set_back(number) => {
      move_clock(-48h)
      @restart(owner_names[number])
    }
    :shut(by, target) => @set_shut(by % @people.size, target % @people.size, true)
    :reopen(by, target) => @set_shut(by % @people.size, target % @people.size, false)
    :demote(by, target) => {
      (owner, path) = (@people[by % @people.size], "/clerks/{@people[target % @people.size].id}")
      refused = if @shut.has(owner.id) { 401 } else { 403 }
      expect owner.client.put(path, "").status() == refused
      expect owner.client.delete(path).status() == refused
    }
  }

  for owner in @people {
    expect owner.client.get("/members").status() == if @shut.has(owner.id) { 401 } else { 200 }
  }

  expect @people[@people.size - 1].client.get("/members").status() == 200
}

fn Owners.try_every_pair(edit self) {
  for by in 0..@people.size {
    for target in 0..@people.size {
      for step in [Succession.shut(by, target), :demote(by, target), :reopen(by, target)] {
        @take_step(step)
      }
    }
  }
}

fn Owners.restart(edit self, name: Str) {
  restart_with_owner(name)
  if not @people.any(owner => owner.client.name == name) { @people.push(log_in(name)) }
}

fn Owners.set_shut(edit self, by: Int, target: Int, is_shut: Bool) {
  (owner, other) = (@people[by], copy @people[target])
  reply = owner.client.call(if is_shut { "PUT" } else { "DELETE" }, "/members/{other.id}/shut", "")
  if @shut.has(owner.id) {
    expect reply.status() == 401
  } else if target >= by {
    expect refusal(reply) == "409 own_account"
  } else {
    expect reply.status() == 204
    if is_shut {
      @shut.add(other.id)
    } else if @shut.has(other.id) {
      @shut.retain(id => id != other.id)
      @people[target] = log_in(other.client.name)
    }
  }
}

test "a new owner's account shuts a stolen one, which can't shut it" {
  with_server(() => {
    shop = open_workshop()
    (first, packet, clerk) = (log_in("owner"), shop.post(plain_ring), join("carla"))
    _ = shop.holds(packet)
    restart_with_owner("second")
    second = log_in("second")
    for owner in [first, second] {
      expect refusal(owner.client.put("/members/{second.id}/shut", "")) == "409 own_account"
    }

    expect second.client.put("/members/{first.id}/shut", "").status() == 204
    for _ in 0..2 {
      expect first.client.get("/members").status() == 401
      expect refusal(try_log_in("owner")) == "403 shut_out"
      restart_with_owner("owner")
    }

    ruled = second.client.post("{packet}/rule", ruling(weighed(10_000, []), "withdraw"))
    expect outcome(ruled) == "withdrawn"
    expect second.client.put("/clerks/{clerk.id}", "").status() == 204
    expect second.client.delete("/members/{first.id}/shut").status() == 204
    expect log_in("owner").client.get("/members").status() == 200
  })
}

test "an owner shuts and reopens just the earlier owners, so the newest always gets in" (
  steps: Successions,
) {
  with_server(() => {
    var owners = Owners { people: [log_in("owner")] }
    owners.take_step(:restart(1))
    for step in steps { owners.take_step(step) }
    owners.try_every_pair()
  })
}

test "an owner's account is later than the others even if the clock was set back" {
  with_server(() => {
    var owners = Owners { people: [log_in("owner")] }
    for number in 1..=2 { owners.take_step(:restart_with_clock_set_back(number)) }
    owners.try_every_pair()
  })
}

// Whichever comes first, the second owner is out, and the first is in only if they were let in.
test "an owner who is shut as they shut and reopen others can't touch the newest" {
  with_server(() => {
    var owners = Owners { people: [log_in("owner")] }
    for step in [Succession.restart(1), :restart(2), :shut(2, 0)] { owners.take_step(step) }
    [first, second, third] = owners.people else panic("there are three")
    statuses = simulate(only: [], () => tasks.map_index(3, i => match i {
      0 => third.client.put("/members/{second.id}/shut", "").status()
      1 => second.client.put("/members/{third.id}/shut", "").status()
      else => second.client.delete("/members/{first.id}/shut").status()
    }))

    expect statuses[0] == 204 and statuses[1] is 401 | 403 | 409 and statuses[2] is 204 | 401 | 403
    members = third.client.get("/members")
    expect List.filled_by(3, i => members.json_at("items.{i}.shut"))
      == ["{statuses[2] != 204}", "true", "false"]
  })
}
