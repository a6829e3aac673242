// A plain model of the workshop, written from SPEC.md and NOTES.md. It calls none of the server's
// code. Each step is taken in both, and src/scenes/against_model.tests chooses the steps.
import server/scenarios { kill, start }
import ./samples { Lot, Posting }
import ./scene { Person, Workshop, outcome, part, parts_of, refusal, ruling, weighed }

pub type PacketNumber = Int where 0 <= it <= 2
pub type ArtisanNumber = Int where 0 <= it <= 1

// What an artisan does with a packet.
pub table Work | solder_mg: Int | scrap_mg: Int | over_normal_mg: Int | lost_stones: Int {
  careful      | 0              | 0             | -30                 | 0
  at_the_limit | 200            | 700           | 0                   | 0
  wasteful     | 50             | 10            | 1                   | 0
  loses_stone  | 0              | 0             | -10                 | 1
  pads         | 0              | 40            | -300                | 0
  oversolders  | 201            | 0             | -1                  | 0
  files_deep   | 0              | 1_350         | -30                 | 0
  melts        | 0              | 1_501         | -30                 | 0
}

// How the workshop's scale reads, beside the books or the artisan's scale.
pub table Scale | off_mg: Int {
  exact         | 0
  a_bit_light   | -5
  a_bit_heavy   | 5
  too_light     | -6
}

pub table Price | cents_per_gram: Int {
  low           | 5_000
  odd           | 10_007
  high          | 14_000
}

// What an artisan does on being issued a packet.
pub type Receipt = good | mistyped | put_off

// A packet takes its next step, which may not need all of this.
pub data Turn {
  packet: PacketNumber,
  artisan: ArtisanNumber,
  work: Work,
  scale: Scale,
  is_charged: Bool,
  receipt: Receipt = :good,
}

// When the artisan records the return of a packet that staff hold, if they can.
pub type Return = not_yet | before_the_hold | after_the_hold

// How a split goes. The scrap is a share of the metal plus a little, and the largest part may have
// jobs of its own. It's in two parts, or in ten if it's crumbled.
pub table Cut  | off_mg: Int | off_stones: Int | scrap_percent: Int | plus_mg: Int | jobs: Int {
  clean        | 0           | 0               | 0                  | 0            | 0
  a_bit_light  | -10         | 0               | 5                  | 0            | 1
  a_bit_heavy  | 10          | 0               | 0                  | 7            | 0
  too_light    | -11         | 0               | 5                  | 0            | 0
  too_heavy    | 11          | 0               | 0                  | 0            | 1
  drops_stone  | 0           | -1              | 0                  | 0            | 0
  finds_stone  | 0           | 1               | 0                  | 0            | 0
  half_scrap   | 0           | 0               | 50                 | 0            | 2
  mostly_scrap | 0           | 0               | 50                 | 1            | 0
  crumbled     | -20         | 0               | 0                  | 0            | 0
}

// How many jobs are added. A packet starts with six, and may have 50.
pub table Extra | jobs: Int {
  one           | 1
  up_to_the_top | 44
  one_too_many  | 45
}

// How much is refunded: a share of what's left of the charges, plus a little.
pub table Refund | metal_percent: Int | plus_mg: Int | stones_percent: Int | plus_cents: Int {
  everything     | 100                | 0            | 100                 | 0
  half           | 50                 | 0            | 50                  | 0
  just_metal     | 100                | 0            | 0                   | 0
  just_stones    | 0                  | 0            | 100                 | 0
  a_mg_over      | 100                | 1            | 50                  | 0
  a_cent_over    | 50                 | 0            | 100                 | 1
}

pub type Step =
  | turn(Turn)
  | two_turns(Turn)
  | whole_job(Turn)
  | hold(PacketNumber, Return)
  | resume(PacketNumber)
  | split(PacketNumber, Cut)
  | add_work(PacketNumber, Extra)
  | refund(ArtisanNumber, Refund)
  | reprice(Price)
  | crash

const insured_cents = 190_000
const max_scrap_percent = 15
const stone_mg = 50
const stone_cents = 2_000

data Found { gross_mg: Int, stones: Int, scrap_mg: Int = 0, solder_mg: Int = 0 }

data Packet {
  path: Text,
  fineness: Int,
  gross_mg: Int = 10_500,
  stones: Int = 10,
  jobs_left: Int = 6,
  artisan: Int? = none,
  stage: Text = "open",
  disputed: Found? = none,
  resumes_at: Text? = none,  // while it's held, and its artisan has yet to return it
  is_held_at_check_in: Bool = false,
}

fn Packet.metal_mg(self) -> Int { @gross_mg - @stones * stone_mg }

fn Packet.as_booked(self) -> Found { Found { gross_mg: @gross_mg, stones: @stones } }

data Charge { metal_mg: Int = 0, stones_cents: Int = 0 }

pub type Model {
  shop: Workshop,
  artisans: List<Person>,
  packets: List<Packet>,
  price: Int = 10_000,
  totals: Map<(Int, Text), Int> = Map(),      // by artisan, and by the statement's field
  charges: Map<(Int, Text), Charge> = Map(),  // by artisan and packet, less any refunds
}

pub fn Model.new() -> Model {
  shop = scene.open_workshop()
  artisans = ["ada", "bea"].map(name => shop.enroll(name, ["setter"], insured_cents))
  packets = [750, 585, 916].map(fineness => {
    ring = Posting {
      description: "Ring",
      fineness,
      gross_mg: 10_500,
      stones: [Lot { kind: "diamond", count: 10, each_mg: stone_mg, each_cents: stone_cents }],
      route: List.filled(6, "setting"),
    }

    Packet { path: shop.post(ring), fineness }
  })

  Model { shop, artisans, packets }
}

pub fn Model.take_step(edit self, step: Step) {
  match step {
    :turn(turn) => @advance(turn)
    :two_turns(turn) => for _ in 0..2 { @advance(turn) }
    :whole_job(turn) => for _ in 0..4 { @advance(turn) }
    :hold(number, when) => @hold(number, when)
    :resume(number) => @resume(number)
    :split(number, cut) => @split(number, cut)
    :add_work(number, extra) => @add_work(number, extra)
    :refund(artisan, refund) => @refund(artisan, refund)
    :reprice(price) => {
      @price = price.cents_per_gram
      expect @shop.owner.put("/rates", scene.rates_json(@price)).status() == 200
    }
    :crash => {
      kill()
      start([])
    }
  }
}

fn Model.advance(edit self, turn: Turn) {
  var packet = copy @packets[turn.packet]
  match packet.stage {
    "open" => @try_claim(edit packet, turn.artisan)
    "claimed" => @try_issue(edit packet, turn)
    "issued" => @receive(edit packet, turn.receipt)
    "at_bench" => @bring_back(edit packet, turn)
    "held" => @rule(edit packet, turn.is_charged)
    else => expect refusal(@artisans[turn.artisan].claims(packet.path)) == "409 not_on_board"
  }

  @packets[turn.packet] = packet
  @compare()
}

// Whether this artisan could hold this packet along with their others.
fn Model.is_covered(self, artisan: Int, packet: Packet) -> Bool {
  held = @packets.filter(other => other.artisan == artisan and other.path != packet.path) + [packet]
  @worth_in_millionths(held) <= insured_cents * 1_000_000
}

fn Model.worth_in_millionths(self, packets: [Packet]) -> Int {
  packets.sum(it => it.metal_mg() * it.fineness * @price + it.stones * stone_cents * 1_000_000)
}

fn Model.try_claim(self, edit packet: Packet, artisan: Int) {
  reply = @artisans[artisan].claims(packet.path)
  if @is_covered(artisan, packet) {
    packet = Packet { ..packet, stage: "claimed", artisan }
  } else {
    expect refusal(reply) == "409 over_insured_value"
  }
}

fn Model.try_issue(edit self, edit packet: Packet, turn: Turn) {
  (scale, artisan) = (turn.scale, packet.artisan else panic("it's claimed"))
  out = Packet { ..packet, stage: "issued", gross_mg: packet.gross_mg + scale.off_mg }
  found = weighed(out.gross_mg, [out.stones])
  reply = @shop.issues(packet.path, @artisans[artisan], found)
  if scale.off_mg.abs() > 5 {
    disputed = Found { gross_mg: out.gross_mg, stones: out.stones }
    packet = Packet { ..packet, stage: "held", artisan: none, disputed }
  } else if @is_covered(artisan, out) {
    @count(artisan, "issued_ug", out.metal_mg() * out.fineness)
    packet = out
    @receive(edit packet, turn.receipt)
  } else {
    expect refusal(reply) == "409 over_insured_value"
  }
}

fn Model.receive(self, edit packet: Packet, receipt: Receipt) {
  artisan = @artisans[packet.artisan else panic("it's out")]
  match receipt {
    :good => {
      _ = artisan.receives(packet.path, weighed(packet.gross_mg, [packet.stones]))
      packet.stage = "at_bench"
    }
    :mistyped => {
      _ = artisan.receives(packet.path, weighed(packet.gross_mg / 10, [packet.stones]))
      packet = Packet {
        ..packet,
        stage: "held",
        disputed: packet.as_booked(),
        resumes_at: "issued",
      }
    }
    :put_off => {}
  }
}

fn Model.hold(edit self, number: PacketNumber, when: Return) {
  var packet = copy @packets[number]
  if packet.stage == "held" { return }

  is_out = packet.stage == "issued" or packet.stage == "at_bench"
  returns_before = when is :before_the_hold and packet.stage == "at_bench"
  returns_after = when is :after_the_hold and is_out
  if returns_before { @record_return(packet) }
  _ = @shop.holds(packet.path)
  if returns_after { @record_return(packet) }

  if not is_out { packet.artisan = none }
  if is_out and not returns_before and not returns_after { packet.resumes_at = packet.stage }
  @packets[number] = Packet { ..packet, stage: "held", disputed: packet.as_booked() }
  @compare()
}

fn Model.record_return(self, packet: Packet) {
  artisan = @artisans[packet.artisan else panic("it's out")]
  expect artisan.returns(packet.path, weighed(packet.gross_mg, [packet.stones])).status() == 200
}

// Only the stage changes, so the artisan's insurance and statement have to be as they were.
fn Model.resume(edit self, number: PacketNumber) {
  packet = copy @packets[number]
  reply = @shop.resumes(packet.path)
  if packet.resumes_at is some(stage) {
    @packets[number] = Packet { ..packet, stage, resumes_at: none }
  } else if packet.stage == "held" and packet.artisan is none {
    expect refusal(reply) == "409 no_job"
  } else {
    expect refusal(reply) == "409 wrong_stage"
  }

  @compare()
}

// Cuts off 500 mg of metal with one stone. The rest takes the packet's place in later steps.
fn Model.split(edit self, number: PacketNumber, cut: Cut) {
  whole = copy @packets[number]
  if whole.stones < 2 or whole.metal_mg() < 3_000 { return }  // There's too little to cut.

  scrap_mg = whole.metal_mg() * cut.scrap_percent / 100 + cut.plus_mg
  (gross_mg, stones) = (whole.gross_mg - scrap_mg + cut.off_mg, whole.stones + cut.off_stones)
  offcut = Packet { ..whole, gross_mg: 500 + stone_mg, stones: 1 }
  jobs_left = whole.jobs_left + cut.jobs
  crumbs = if cut is :crumbled { 8 } else { 0 }  // of 1 mg each
  rest_mg = gross_mg - offcut.gross_mg - crumbs
  rest = Packet { ..whole, gross_mg: rest_mg, stones: stones - 1, jobs_left }
  route: List<Text> = List.filled(cut.jobs, "setting")
  parts: List<scene.Part> = [part(rest.gross_mg, [rest.stones], route), part(offcut.gross_mg, [1])]
  reply = @shop.splits(whole.path, parts + List.filled(crumbs, part(1, [0])), scrap_mg)
  is_sound = cut is :clean | :a_bit_light | :a_bit_heavy | :half_scrap
    or (cut is :crumbled and whole.metal_mg() / 500 >= 20)

  if whole.stage != "open" and whole.stage != "finished" {
    expect refusal(reply) == if whole.stage == "held" { "409 held" } else { "409 wrong_stage" }
  } else if jobs_left > 50 {
    expect refusal(reply) == "422 split_too_large"
  } else if is_sound {
    paths = parts_of(reply)
    stage = if jobs_left == 0 { "finished" } else { "open" }
    @packets[number] = Packet { ..rest, path: paths[0], stage }
    @packets.push(Packet { ..offcut, path: paths[1] })
    @packets.push(Packet { ..whole, gross_mg, stage: "split" })
  } else {
    // A ruling can't add a stone.
    disputed = Found { gross_mg, stones: min(stones, whole.stones), scrap_mg }
    @packets[number] = Packet { ..whole, stage: "held", disputed }
  }

  @compare()
}

// Only the route and the stage change, so every weight and statement has to be as it was.
fn Model.add_work(edit self, number: PacketNumber, extra: Extra) {
  packet = copy @packets[number]
  reply = @shop.adds_work(packet.path, List.filled(extra.jobs, "setting"))
  jobs_left = packet.jobs_left + extra.jobs
  if packet.artisan is not none and not packet.is_held_at_check_in {
    expect refusal(reply) == "409 wrong_stage"
  } else if packet.stage == "held" {
    expect refusal(reply) == "409 held"
  } else if jobs_left > 50 {
    expect refusal(reply) == "422 route_too_long"
  } else {
    @packets[number] = Packet { ..packet, stage: "open", jobs_left }
  }

  @compare()
}

// Tries it on every packet there has been. Nothing may change but this artisan's charges.
fn Model.refund(edit self, artisan: ArtisanNumber, refund: Refund) {
  for packet in copy @packets {
    left = @charges.get((artisan, packet.path)) else Charge {}
    metal_mg = left.metal_mg * refund.metal_percent / 100 + refund.plus_mg
    stones_cents = left.stones_cents * refund.stones_percent / 100 + refund.plus_cents
    before = @shop.owner.get(packet.path).body
    reply = @shop.refunds(packet.path, @artisans[artisan], metal_mg, stones_cents)
    if metal_mg == 0 and stones_cents == 0 {
      expect reply.status() == 400
    } else if refund is :a_mg_over | :a_cent_over {
      expect refusal(reply) == "422 more_than_charged"
    } else {
      expect reply.status() == 200 and reply.body == before
      @charge(artisan, packet, -metal_mg, -stones_cents)
    }
  }

  @compare()
}

fn Model.charge(edit self, artisan: Int, packet: Packet, metal_mg: Int, stones_cents: Int) {
  @count(artisan, "charged_ug", metal_mg * packet.fineness)
  @count(artisan, "charged_stones_cents", stones_cents)
  edit charge = @charges.get_or_insert((artisan, packet.path), Charge {})
  charge.metal_mg += metal_mg
  charge.stones_cents += stones_cents
}

fn Model.bring_back(edit self, edit packet: Packet, turn: Turn) {
  (work, artisan) = (turn.work, packet.artisan else panic("it's out"))
  stones = packet.stones - work.lost_stones
  loss_mg = packet.metal_mg() / 100 + work.over_normal_mg
  gross_mg = packet.metal_mg() + work.solder_mg - work.scrap_mg - loss_mg + stones * stone_mg

  // A part may be too small for this kind of work.
  if stones < 0 or gross_mg - stones * stone_mg < 500 { return }

  by_artisan = weighed(gross_mg - turn.scale.off_mg, [stones]).put("scrap_mg", work.scrap_mg)
  _ = @artisans[artisan].returns(packet.path, by_artisan.put("solder_mg", work.solder_mg))
  _ = @shop.checks_in(packet.path, weighed(gross_mg, [stones]).put("scrap_mg", work.scrap_mg))

  found = Found { gross_mg, stones, scrap_mg: work.scrap_mg, solder_mg: work.solder_mg }
  is_within_terms = work is :careful | :at_the_limit | :files_deep | :melts
    and work.scrap_mg <= packet.metal_mg() * max_scrap_percent / 100
    and loss_mg >= -5
  if is_within_terms and turn.scale is not :too_light {
    @book(edit packet, found, false)
  } else {
    packet = Packet { ..packet, stage: "held", disputed: found, is_held_at_check_in: true }
  }
}

fn Model.rule(edit self, edit packet: Packet, is_charged: Bool) {
  found = copy packet.disputed else panic("it's held")
  was_out = packet.artisan is not none
  course = if was_out { "next_operation" } else { "same_operation" }
  decision = ruling(
    weighed(found.gross_mg, [found.stones]),
    course,
    found.scrap_mg,
    was_out and is_charged,
    found.solder_mg,
  )
  _ = @shop.rules(packet.path, decision)
  packet.resumes_at = none
  packet.is_held_at_check_in = false
  @book(edit packet, found, is_charged)
}

fn Model.book(edit self, edit packet: Packet, found: Found, is_charged: Bool) {
  before = copy packet
  packet = Packet { ..packet, gross_mg: found.gross_mg, stones: found.stones, artisan: none }
  if before.artisan is some(artisan) {
    packet.jobs_left -= 1
    loss_mg = before.metal_mg() + found.solder_mg - packet.metal_mg() - found.scrap_mg
    @count(artisan, "added_ug", found.solder_mg * packet.fineness)
    @count(artisan, "returned_ug", packet.metal_mg() * packet.fineness)
    @count(artisan, "scrap_ug", found.scrap_mg * packet.fineness)
    @count(artisan, "loss_ug", loss_mg * packet.fineness)
    @count(artisan, "missing_stones", before.stones - packet.stones)
    if is_charged {
      excess_mg = max(loss_mg - before.metal_mg() / 100, 0)
      @charge(artisan, packet, excess_mg, (before.stones - packet.stones) * stone_cents)
    }
  }

  packet.stage = if packet.jobs_left == 0 { "finished" } else { "open" }
}

fn Model.count(edit self, artisan: Int, field: Str, amount: Int) {
  @totals.get_or_insert((artisan, field), 0) += amount
}

const summed_fields: List<Text> = [
  "issued_ug", "added_ug", "returned_ug", "scrap_ug", "loss_ug", "charged_ug", "missing_stones",
  "charged_stones_cents",
]

fn Model.compare(self) {
  for packet in @packets {
    shown = @shop.clerk.get(packet.path)
    expect shown.text_at("stage") == packet.stage and shown.int_at("gross_mg") == packet.gross_mg
    expect shown.int_at("stones.0.count") == packet.stones
    expect shown.int_at("to_do.size") == packet.jobs_left
  }

  for number, artisan in @artisans {
    statement = artisan.statement()
    for field in summed_fields {
      expect statement.int_at("pure_gold.{field}") == (@totals.get((number, field)) else 0)
    }

    held = @packets.filter(packet => packet.artisan == number)
    expect artisan.held_cents() == @worth_in_millionths(held).ceil_div(1_000_000)

    out = @packets.filter(packet => packet.artisan == number and packet.stage != "claimed")
    expect statement.int_at("pure_gold.closing_ug") == out.sum(it => it.metal_mg() * it.fineness)
  }
}
