// A check of the built server, for what a simulation can't show: real sockets and files, and the
// largest packet, piece, split, added work and refund that it takes.
//
// It runs in an empty folder, with the program's path in PROGRAM, a free port in PORT, and its
// address in URL.
import exec
import json { Json }
import settings
import web

data Member is Json { id: Text, token: Text }
data Invitation is Json { code: Text }
data Lot is Json { kind: Text, count: Int, each_mg: Int, each_cents: Int }
data Step is Json { name: Text }
data Packet is Json { id: Text, stage: Text, gross_mg: Int, to_do: List<Step>, parts: List<Text> }
data Part is Json { description: Text, gross_mg: Int, stones: List<Int>, route: List<Text> }

data Totals is Json {
  loss_ug: Int,
  closing_ug: Int,
  missing_stones: Int,
  charged_stones_cents: Int,
}

data Statement is Json { pure_gold: Totals, owed_ug: Int }

const max_mg = 100_000_000
const longest_name = "n".repeat(200)

// Starts the server, and waits until it says that it's ready.
fn start() -> exec.Child {
  program = settings.program("PROGRAM") else panic("PROGRAM isn't set")
  options = exec.Start {
    output: :pipe,
    overrides: exec.any_environment(),
    settings: [
      exec.EnvVar { name: "OWNER_NAME", value: "owner" },
      exec.EnvVar { name: "OWNER_PASSWORD", value: "a long password" },
    ],
  }

  :started(server) = exec.start(program, options) else panic("the server didn't start")
  if Exec.stream(server, :output)?.next() is none { panic("the server didn't start") }
  server
}

// Joins or logs in, and returns the member's id and a client that acts as them.
fn enter(action: Str, name: Str, take form: json.Writer) -> (Text, web.Client) {
  url = settings.url("URL") else panic("URL isn't set")
  var api = web.Client { site: web.site(url) }
  login = form.put("name", name).put("password", "a long password").finish()
  member = api.post_json<Member>("/{action}", login)
  api.auth = web.bearer_from_secret(copy member.token, url)
  (member.id, api)
}

fn put(api: web.Client, path: Url, take body: json.Writer) {
  _ = api.request(path, web.Request { method: "PUT", body: :json(body.finish()) })
}

fn post_packet(owner: web.Client, gross_mg: Int, lots: List<Lot>, route: List<Text>) -> Text {
  packet = json.object()
    .put("description", "d".repeat(2_000))
    .put("fineness", 1_000)
    .put("gross_mg", gross_mg)
    .put("stones", lots)
    .put("route", route)
  owner.post_json<Packet>("/packets", packet.finish()).id
}

fn weighed(gross_mg: Int, count: Int) -> json.Writer {
  json.object().put("gross_mg", gross_mg).put("stones", List.filled(100, count))
}

fn take_step(who: web.Client, id: Str, step: Str, take body: json.Writer, expected: Str) {
  stage = who.post_json<Packet>("/packets/{id}/{step}", body.finish()).stage
  if stage != expected { panic("a step left the packet at the wrong stage") }
}

fn main() {
  var server = start()
  (_, owner) = enter("login", "owner", json.object())
  code = owner.post_json<Invitation>("/invitations", "\{}").code
  (ada_id, ada) = enter("join", "ada", json.object().put("invitation", code))
  put(
    owner,
    "/rates",
    json.object().put("gold_cents_per_gram", 10_000_000).put("scale_tolerance_mg", 0),
  )
  put(
    owner,
    "/operations/{longest_name}",
    json.object().put("craft", "setter").put("normal_loss_bp", 100),
  )
  crafts: List<Text> = ["setter"]
  put(
    owner,
    "/artisans/{ada_id}",
    json.object()
      .put("name", longest_name)
      .put("crafts", crafts)
      .put("insured_cents", 1_000_000_000_000),
  )

  // 99 kg of gold, with a million stones that weigh 1 kg and use up the rest of Ada's insurance.
  lot = Lot { kind: longest_name, count: 10_000, each_mg: 1, each_cents: 10_000 }
  route = List.filled(50, longest_name)
  id = post_packet(owner, max_mg, List.filled(100, lot), route)
  take_step(ada, id, "claim", json.object(), "claimed")
  take_step(owner, id, "issue", weighed(max_mg, 10_000).put("artisan", ada_id), "issued")
  take_step(ada, id, "receive", weighed(max_mg, 10_000), "at_bench")
  note = json.object().put("note", "n".repeat(2_000))
  take_step(owner, id, "hold", copy note, "held")
  take_step(owner, id, "resume", note, "at_bench")
  take_step(ada, id, "return", weighed(0, 0), "returning")
  take_step(owner, id, "check-in", weighed(0, 0), "held")

  // The hold is really on the disk.
  _ = exec.stop(server, :kill, 0s)
  server = start()
  ruling = weighed(0, 0)
    .put("scrap_mg", 0)
    .put("solder_mg", 0)
    .put("course", "withdraw")
    .put("charge_artisan", true)
    .put("note", "n".repeat(2_000))
  take_step(owner, id, "rule", ruling, "withdrawn")
  pure_gold = Totals {
    loss_ug: 99_000_000_000,
    closing_ug: 0,
    missing_stones: 1_000_000,
    charged_stones_cents: 10_000_000_000,
  }

  if ada.get_json<Statement>("/artisans/{ada_id}/statement")
      != Statement { pure_gold, owed_ug: 98_010_000_000 } {
    panic("the statement is wrong")
  }

  // All of it is refunded, and is looked for after the next restart.
  refund = json.object()
    .put("artisan", ada_id)
    .put("metal_mg", 98_010_000)
    .put("stones_cents", 10_000_000_000)
    .put("note", "n".repeat(2_000))
  take_step(owner, id, "refund", refund, "withdrawn")

  components = List.filled_by(100, _ => post_packet(owner, max_mg / 100, [lot], []))
  piece = json.object().put("description", "d").put("components", components).put("route", route)
  if owner.post_json<Packet>("/pieces", piece.finish()).gross_mg != max_mg {
    panic("the piece's weight is wrong")
  }

  // The most work goes to the largest packet, and is looked for after the next restart.
  reworked = post_packet(owner, max_mg, List.filled(100, lot), [])
  work = json.object().put("route", route).put("note", "n".repeat(2_000))
  take_step(owner, reworked, "add-work", work, "open")

  // Every part has stones of every lot, and a whole route of its own.
  batch = post_packet(owner, max_mg, List.filled(100, lot), [])
  part = Part {
    description: "d".repeat(2_000),
    gross_mg: max_mg / 100,
    stones: List.filled(100, 100),
    route,
  }

  take_step(owner, batch, "split", json.object().put("parts", List.filled(100, part)), "split")
  _ = exec.stop(server, :kill, 0s)
  server = start()
  parts = owner.get_json<Packet>("/packets/{batch}").parts
  if parts.sum(part_id => owner.get_json<Packet>("/packets/{part_id}").gross_mg) != max_mg {
    panic("the parts' weight is wrong")
  }

  if owner.get_json<Packet>("/packets/{reworked}").to_do.map(step => step.name) != route {
    panic("the added work is wrong")
  }

  if ada.get_json<Statement>("/artisans/{ada_id}/statement")
      != Statement { pure_gold: Totals { ..pure_gold, charged_stones_cents: 0 }, owed_ug: 0 } {
    panic("the refund is wrong")
  }

  if exec.stop(server, :term, 10s) is not :exited(0) { panic("the server didn't stop cleanly") }
}
