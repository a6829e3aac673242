// The people and steps that the scenes in src/scenes/ share.
import json
import server/scenarios { Reply, TestClient, anonymous, as_user, start }
import ./samples { Posting, diamond_ring }

pub const owner_settings: List<Text> = ["OWNER_NAME=owner", "OWNER_PASSWORD=owner password"]

pub data Person { id: Text, client: TestClient }

fn signed_in(name: Str, reply: Reply) -> Person {
  Person { id: reply.text_at("id"), client: as_user(name).with_login(reply) }
}

pub fn invite(owner: TestClient) -> Text { owner.post("/invitations", "").text_at("code") }

pub fn try_join(name: Str, code: Str) -> Reply {
  form = json.object().put("name", name).put("password", "{name} password").put("invitation", code)
  anonymous().post("/join", form.finish())
}

pub fn join(name: Str) -> Person {
  signed_in(name, try_join(name, invite(log_in("owner").client)))
}

pub fn try_log_in(name: Str) -> Reply {
  anonymous().post("/login", "name={name}&password={name}+password", :form)
}

pub fn log_in(name: Str) -> Person { signed_in(name, try_log_in(name)) }

pub fn restart_with_owner(name: Str) {
  start(["OWNER_NAME={name}", "OWNER_PASSWORD={name} password"])
}

pub fn artisan_json(name: Str, crafts: List<Text>, insured_cents: Int) -> Text {
  json.object().put("name", name).put("crafts", crafts).put("insured_cents", insured_cents).finish()
}

// Returns a refusal's status and code, as in "409 held".
pub fn refusal(reply: Reply) -> Text { "{reply.status()} {reply.text_at("error")}" }

pub fn rates_json(gold_cents_per_gram: Int) -> Text {
  json.object()
    .put("gold_cents_per_gram", gold_cents_per_gram)
    .put("scale_tolerance_mg", 5)
    .finish()
}

pub data Workshop { owner: TestClient, clerk: TestClient }

// Gold is 100 euros a gram, and scales may differ by 5 mg. There are no artisans yet, so that each
// scene enrolls those it needs.
pub fn open_workshop() -> Workshop {
  (owner, clerk) = (log_in("owner").client, join("clerk"))
  expect owner.put("/clerks/{clerk.id}", "").status() == 204
  expect owner.put("/rates", rates_json(10_000)).status() == 200
  for (name, terms) in [
    ("casting", `{"craft":"caster","normal_loss_bp":200,"max_scrap_bp":7000}`),
    ("setting", `{"craft":"setter","normal_loss_bp":100,"max_solder_mg":200,"max_scrap_bp":1500}`),
    ("polish", `{"craft":"polisher","normal_loss_bp":100}`),
  ] {
    expect owner.put("/operations/{name}", terms).status() == 200
  }

  Workshop { owner, clerk: clerk.client }
}

pub fn Workshop.set_polish_loss(self, normal_loss_bp: Int) {
  terms = json.object().put("craft", "polisher").put("normal_loss_bp", normal_loss_bp)
  expect @owner.put("/operations/polish", terms.finish()).status() == 200
}

pub fn path_of(packet: Reply) -> Text { "/packets/{packet.text_at("id")}" }

pub fn Workshop.try_post(self, packet: Posting) -> Reply {
  @clerk.post("/packets", json.encode(packet))
}

// Returns the new packet's path.
pub fn Workshop.post(self, packet: Posting) -> Text { path_of(@try_post(packet)) }

pub fn Workshop.insure(self, artisan: Person, crafts: List<Text>, insured_cents: Int) {
  terms = artisan_json(artisan.client.name, crafts, insured_cents)
  expect @owner.put("/artisans/{artisan.id}", terms).status() == 200
}

pub fn Workshop.enroll(
  self,
  name: Str,
  crafts: List<Text>,
  insured_cents: Int = 1_000_000,
) -> Person {
  artisan = join(name)
  @insure(artisan, crafts, insured_cents)
  artisan
}

pub fn Person.claims(self, packet: Str) -> Reply { @client.post("{packet}/claim", "") }

pub fn Person.held_cents(self) -> Int { @client.get("/artisans/{@id}").int_at("held_cents") }

// Unless `stones` is given, these are the counts of `ruby_ring`.
pub fn weighed(gross_mg: Int, stones: List<Int> = [10, 1]) -> json.Writer {
  json.object().put("gross_mg", gross_mg).put("stones", stones)
}

pub fn Workshop.issues(self, packet: Str, to: Person, take found: json.Writer) -> Reply {
  @clerk.post("{packet}/issue", found.put("artisan", to.id).finish())
}

pub fn Person.receives(self, packet: Str, take found: json.Writer) -> Reply {
  @client.post("{packet}/receive", found.finish())
}

// Returns where a step left the packet, as in `open` or `held ["missing_stone"]`.
pub fn outcome(reply: Reply) -> Text {
  stage = reply.text_at("stage")
  if stage == "held" { "held {reply.json_at("hold.concerns")}" } else { stage }
}

// Returns what a packet has to do, each with its normal loss, as in "polish 100".
pub fn operations(shown: Reply) -> List<Text> {
  List.filled_by(shown.int_at("to_do.size"), i => {
    "{shown.text_at("to_do.{i}.name")} {shown.int_at("to_do.{i}.normal_loss_bp")}"
  })
}

// Returns a packet's page and its history, to show that something has changed neither.
pub fn Workshop.with_history(self, packet: Str) -> (Text, Text) {
  (@clerk.get(packet).body, @clerk.get("{packet}/history").body)
}

// Takes a packet from the board to the artisan's bench, with both sides finding what the books say.
pub fn Workshop.send_out(self, packet: Str, to: Person) {
  claimed = to.claims(packet)
  counts = List.filled_by(claimed.int_at("stones.size"), i => claimed.int_at("stones.{i}.count"))
  found = weighed(claimed.int_at("gross_mg"), counts)
  expect outcome(@issues(packet, to, found)) == "issued"
  expect outcome(to.receives(packet, found)) == "at_bench"
}

pub fn Person.returns(self, packet: Str, take found: json.Writer) -> Reply {
  @client.post("{packet}/return", found.finish())
}

// For the tests that compare an outsider's replies in two worlds.
pub fn Person.tries_every_step(self, packet: Str) {
  _ = (@claims(packet), @client.post("{packet}/release", ""))
  _ = (@receives(packet, weighed(10_300)), @returns(packet, weighed(10_300)))
}

pub fn Workshop.checks_in(self, packet: Str, take found: json.Writer) -> Reply {
  @clerk.post("{packet}/check-in", found.finish())
}

// Brings a packet back, with both sides finding the same.
pub fn Workshop.take_back(
  self,
  packet: Str,
  from: Person,
  found: json.Writer,
  solder_mg: Int = 0,
) -> Reply {
  expect outcome(from.returns(packet, found.put("solder_mg", solder_mg))) == "returning"
  @checks_in(packet, found)
}

pub const note_json = `{"note":"Something is amiss."}`

pub fn Workshop.holds(self, packet: Str) -> Reply { @clerk.post("{packet}/hold", note_json) }

pub fn ruling(
  take found: json.Writer,
  course: Str,
  scrap_mg: Int = 0,
  charge: Bool = false,
  solder_mg: Int = 0,
) -> Text {
  found
    .put("scrap_mg", scrap_mg)
    .put("solder_mg", solder_mg)
    .put("course", course)
    .put("charge_artisan", charge)
    .put("note", "Seen.")
    .finish()
}

pub fn Workshop.rules(self, packet: Str, decision: Str) -> Reply {
  @owner.post("{packet}/rule", decision)
}

pub fn Workshop.resumes(self, packet: Str) -> Reply {
  @owner.post("{packet}/resume", `{"note":"Carry on."}`)
}

pub fn Person.statement(self, query: Str = "") -> Reply {
  @client.get("/artisans/{@id}/statement?{query}")
}

pub fn Workshop.joins(
  self,
  packets: [Text],
  route: List<Text> = [],
  drop_work: Bool = false,
) -> Reply {
  join_as(@clerk, packets, route, drop_work)
}

pub fn Workshop.owner_joins(
  self,
  packets: [Text],
  route: List<Text> = [],
  drop_work: Bool = false,
) -> Reply {
  join_as(@owner, packets, route, drop_work)
}

fn join_as(staff: TestClient, packets: [Text], route: List<Text>, drop_work: Bool) -> Reply {
  ids = packets.map(path => "{path.trim_prefix("/packets/")}")
  var body = json.object().put("description", "Piece").put("components", ids).put("route", route)
  if drop_work { body = body.put("drop_work", true) }
  staff.post("/pieces", body.finish())
}

// Withdraws a packet that's in the workshop.
pub fn Workshop.withdraw(self, packet: Str, found: json.Writer) {
  _ = @holds(packet)
  expect outcome(@rules(packet, ruling(found, "withdraw"))) == "withdrawn"
}

pub data Part { description: Text = "Part", gross_mg: Int, stones: List<Int>, route: List<Text> }
pub Part is json.Json

pub fn part(gross_mg: Int, stones: List<Int> = [], route: List<Text> = []) -> Part {
  Part { gross_mg, stones, route }
}

pub const batch_in_two: List<Part> = [part(14_100, [10, 0]), part(6_200, [0, 2])]

pub fn split_json(parts: List<Part>, scrap_mg: Int = 0) -> Text {
  json.object().put("parts", parts).put("scrap_mg", scrap_mg).finish()
}

pub fn Workshop.splits(self, packet: Str, parts: List<Part>, scrap_mg: Int = 0) -> Reply {
  @clerk.post("{packet}/split", split_json(parts, scrap_mg))
}

// Returns the paths of a split packet's parts.
pub fn parts_of(whole: Reply) -> List<Text> {
  List.filled_by(whole.int_at("parts.size"), i => "/packets/{whole.text_at("parts.{i}")}")
}

pub fn work_json(route: List<Text>, note: Str = "It's scratched.") -> Text {
  json.object().put("route", route).put("note", note).finish()
}

pub fn Workshop.adds_work(self, packet: Str, route: List<Text>) -> Reply {
  @clerk.post("{packet}/add-work", work_json(route))
}

// The ring loses a diamond in its setting, and the artisan is charged 10 euros.
pub fn Workshop.ring_short_of_a_stone(self, artisan: Person) -> Text {
  (packet, short) = (@post(diamond_ring), weighed(10_090, [9]))
  @send_out(packet, artisan)
  _ = @take_back(packet, artisan, short)
  expect outcome(@rules(packet, ruling(short, "next_operation", charge: true))) == "open"
  packet
}

pub fn refund_json(artisan: Person, metal_mg: Int = 0, stones_cents: Int = 0) -> Text {
  var body = json.object().put("artisan", artisan.id).put("note", "My mistake.")
  if metal_mg != 0 { body = body.put("metal_mg", metal_mg) }
  if stones_cents != 0 { body = body.put("stones_cents", stones_cents) }
  body.finish()
}

pub fn Workshop.refunds(
  self,
  packet: Str,
  artisan: Person,
  metal_mg: Int = 0,
  stones_cents: Int = 0,
) -> Reply {
  @owner.post("{packet}/refund", refund_json(artisan, metal_mg, stones_cents))
}
