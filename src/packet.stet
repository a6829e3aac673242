// A packet of metal and stones, and the steps that take it along its route. Nothing here knows of
// HTTP or of storage.
part proofs/packet

import error
import json
import server/store
import ./insurance { Holding }
import ./ledger { Entry, Issued, Movement, Settlement }
import ./metal { Balance, Fineness }
import ./refusal { refuse }
import ./stones { Lots }
import ./terms { Craft, Milligrams, Operation }
import ./weighing { Concern, Split, Weighing }

pub type Description = Text where 1 <= it.size <= 2_000

pub type Note = Text where 1 <= it.size <= 2_000

pub const max_operations = 50

// Each operation's terms are copied as it's put on the route, so they can't change under a job.
pub type Route = List<Operation> where it.size <= max_operations

// Why a packet waits for the owner, with the weighings that raised the doubt.
pub data Hold is json.Json {
  concerns: List<Concern>,
  artisan: Text? = none,  // none if it hadn't left the workshop
  by_workshop: Weighing? = none,
  by_artisan: Weighing? = none,
}

// At each handover, the side that gives weighs first. A case's Text is the artisan's id.
pub type Stage =
  | open                       // on the board, waiting for its next operation
  | claimed(Text)              // still in the workshop
  | issued(Text)               // weighed out by the workshop
  | at_bench(Text)             // weighed in by the artisan
  | returning(Text, Weighing)  // weighed out by the artisan
  | held(Hold)
  | finished
  | withdrawn          // taken off its route by the owner
  | joined(Text)       // into the piece with this id, which now has its metal and stones
  | split(List<Text>)  // into the parts with these ids, which now have its metal and stones

pub type StageName =
  | open
  | claimed
  | issued
  | at_bench
  | returning
  | held
  | finished
  | withdrawn
  | joined
  | split

pub StageName is json.Json

pub fn Stage.label(self) -> StageName {
  match self {
    :open => :open
    :claimed(_) => :claimed
    :issued(_) => :issued
    :at_bench(_) => :at_bench
    :returning(_, _) => :returning
    :held(_) => :held
    :finished => :finished
    :withdrawn => :withdrawn
    :joined(_) => :joined
    :split(_) => :split
  }
}

// The artisan against whose insurance the packet counts.
pub fn Stage.artisan(self) -> Text? {
  claim every id: Text {
    (result == id) == (self == :claimed(id) or is_out_with(self, id))
  }

  match self {
    :claimed(artisan) | :issued(artisan) | :at_bench(artisan) | :returning(artisan, _) => artisan
    :held(hold) => hold.artisan
    :open | :finished | :withdrawn | :joined(_) | :split(_) => none
  }
}

// The artisan who has been given the packet, and has yet to account for it.
pub fn Stage.out_with(self) -> Text? {
  claim every id: Text { (result == id) == is_out_with(self, id) }

  if self is :claimed(_) { none } else { @artisan() }
}

pub fn Stage.hold(self) -> Hold? {
  if self is :held(hold) { hold } else { none }
}

// The failure for a step that can't be taken from this stage.
fn Stage.out_of_turn(self) -> error.Error {
  refuse(if self is :held(_) { :held } else { :wrong_stage })
}

pub type Packet {
  pub readonly description: Description,
  pub readonly fineness: Fineness,
  pub readonly account: Balance,  // from when it was posted until it was last weighed
  pub readonly stones: Lots,
  pub readonly to_do: Route,
  pub readonly stage: Stage,
  pub readonly components: List<Text> = [],  // the ids of the packets that it was joined from
  pub readonly split_from: Text? = none,     // the id of the packet that it was a part of
}

pub Packet is store.Row

pub fn Packet.new(
  take description: Description,
  fineness: Fineness,
  gross_mg: Milligrams,
  take lots: Lots,
  take route: Route,
) -> Packet {
  claim if succeeds {
    result.gross_mg() == gross_mg and result.account.issued_mg == result.metal_mg()
  }

  metal_mg = metal_in(gross_mg, lots)
  stage = stage_before(route)
  account = Balance(issued_mg: metal_mg, returned_mg: metal_mg)
  Packet { description, fineness, account, stones: lots, to_do: route, stage }
}

// Set stones can't be weighed apart, so a packet is always weighed whole.
fn metal_in(gross_mg: Milligrams, lots: Lots) -> Milligrams {
  Milligrams.of(gross_mg - stones.weight_mg(lots)) else fail refuse(:lighter_than_stones)
}

fn stage_before(to_do: Route) -> Stage {
  if to_do.is_empty() { :finished } else { :open }
}

pub fn Packet.metal_mg(self) -> Milligrams { @account.returned_mg }

pub fn Packet.gross_mg(self) -> Int { @metal_mg() + stones.weight_mg(@stones) }

pub fn Packet.holding(self) -> Holding {
  claim result.pure_gold_ug == @account.returned_mg * @fineness
  claim result.stones_cents == @stones.sum(lot => lot.count * lot.each_cents)

  Holding { pure_gold_ug: @metal_mg() * @fineness, stones_cents: stones.value_cents(@stones) }
}

pub fn Packet.suits(self, crafts: [Craft]) -> Bool {
  @to_do.first() is some(operation) and crafts.has(operation.craft)
}

pub fn Packet.claim_for(edit self, artisan: Str, crafts: [Craft]) {
  claim succeeds
    == (old @stage is :open and (old @to_do).first() is some(next) and crafts.has(next.craft))

  // With a refusal for each reason, someone of another craft could tell when it's claimed.
  if @stage is not :open or not @suits(crafts) { fail refuse(:not_on_board) }
  @stage = :claimed(artisan)
}

pub fn Packet.release(edit self) {
  claim succeeds == (old @stage is :claimed(_))

  if @stage is not :claimed(_) { fail @stage.out_of_turn() }
  @stage = :open
}

fn Packet.check_lots(self, found: Weighing) {
  if found.stones.size != @stones.size { fail refuse(:wrong_lots) }
}

// Returns the metal to book for a weighing, and refuses one that's lighter than its stones. So call
// it only once the weighing is known not to hold the packet.
fn Packet.metal_found(self, found: Weighing) -> Milligrams {
  metal_in(found.gross_mg, stones.recounted(@stones, found.stones))
}

// The workshop weighs the packet out. The artisan answers for what the scale shows, so a small
// difference from the books is the workshop's own loss.
pub fn Packet.issue(edit self, to: Str, found: Weighing, tolerance_mg: Milligrams) -> Entry? {
  // Only a weighing that's to be booked has to leave room for the stones.
  claim succeeds
    == (old @stage is :claimed(artisan)
      and artisan == to
      and counts_each_lot(old self, found)
      and (can_be_booked(old self, found) or not is_as_booked(old self, found, tolerance_mg)))
  claim if succeeds {
    (@stage is not :held(_)) == is_as_booked(old self, found, tolerance_mg)
  }

  claim if succeeds and @stage is not :held(_) { @gross_mg() == found.gross_mg }

  :claimed(artisan) = @stage else fail @stage.out_of_turn()
  if artisan != to { fail refuse(:wrong_artisan) }
  @check_lots(found)
  concerns = weighing.concerns_going_out(found, @gross_mg(), @stones, tolerance_mg)
  if not concerns.is_empty() {
    @stage = :held(Hold { concerns, by_workshop: found })
    return none
  }

  metal_mg = @metal_found(found)
  @account = @account.followed_by(Balance(issued_mg: @metal_mg(), returned_mg: metal_mg))
  @stage = :issued(to)
  @entry(:issued(Issued { metal_mg }))
}

// The artisan weighs what they were given.
pub fn Packet.receive(edit self, found: Weighing, tolerance_mg: Milligrams) {
  claim succeeds == (old @stage is :issued(_) and counts_each_lot(old self, found))
  claim if succeeds {
    (@stage is not :held(_)) == is_as_booked(old self, found, tolerance_mg)
  }

  :issued(artisan) = @stage else fail @stage.out_of_turn()
  @check_lots(found)
  concerns = weighing.concerns_going_out(found, @gross_mg(), @stones, tolerance_mg)
  @stage = if concerns.is_empty() {
    :at_bench(artisan)
  } else {
    :held(Hold { concerns, artisan, by_artisan: found })
  }
}

// The artisan weighs the finished work and its scrap, and declares any solder. That's final, and is
// judged along with the workshop's weighing. If the packet was held before they had weighed it, the
// hold takes their weighing to the owner.
pub fn Packet.hand_back(edit self, found: Weighing) {
  // Whoever has a packet gets their say, once, and that never lifts a hold.
  claim succeeds == (awaits_its_artisan(old @stage) and counts_each_lot(old self, found))
  claim if succeeds { artisans_word(@stage) == found }
  claim (@stage is :held(_)) == (old @stage is :held(_))

  weighed: Stage = match @stage {
    :at_bench(artisan) => :returning(artisan, found)
    :held(hold) if hold.artisan is not none and hold.by_artisan is none =>
      :held(Hold { ..hold, by_artisan: found })
    else => fail @stage.out_of_turn()
  }

  @check_lots(found)
  @stage = weighed
}

// The workshop weighs the packet in, and its scale is the one that the books go by. A suspicious
// return isn't booked at all until the owner rules.
pub fn Packet.check_in(edit self, found: Weighing, tolerance_mg: Milligrams) -> Entry? {
  claim succeeds == (old @stage is :returning(_, _) and counts_each_lot(old self, found))
  claim if succeeds {
    old @stage is :returning(_, declared)
      and (@stage is not :held(_)) == is_sound_return(old self, declared, found, tolerance_mg)
  }

  // However the terms are applied, what goes on has all its stones, and is short of no more metal
  // than the operation's share.
  claim if succeeds and @stage is not :held(_) {
    found.stones == (old @stones).map(lot => lot.count)
      and (@metal_mg() + found.scrap_mg) * 10_000
        >= (old self).metal_mg() * (10_000 - (old @to_do)[0].normal_loss_bp)
  }

  // Nor has it been melted or filed away: the piece itself keeps all but the operation's shares.
  claim if succeeds and @stage is not :held(_) {
    Operation { normal_loss_bp, max_scrap_bp, .. } = (old @to_do)[0]
    @metal_mg() * 10_000 >= (old self).metal_mg() * (10_000 - normal_loss_bp - max_scrap_bp)
  }

  claim if succeeds and old @stage is :returning(_, declared) {
    if @stage is :held(_) {
      result is none and self == Packet { ..old self, stage: @stage }
    } else {
      result?.movement is some(:settled(settled))
        and is_booked(
          old self,
          self,
          settled.metal,
          found.gross_mg,
          found.scrap_mg,
          declared.solder_mg,
        )
    }
  }

  :returning(artisan, by_artisan) = copy @stage else fail @stage.out_of_turn()
  @check_lots(found)
  by_workshop = Weighing { ..found, solder_mg: by_artisan.solder_mg }
  concerns = weighing.concerns_coming_back(
    by_artisan,
    by_workshop,
    @stones,
    @metal_mg(),
    @to_do[0],
    tolerance_mg,
  )
  prove if concerns.is_empty() { has_the_stones(self, by_artisan) }
  prove if concerns.is_empty() { has_the_stones(self, by_workshop) }
  if not concerns.is_empty() {
    @stage = :held(Hold { concerns, artisan, by_workshop, by_artisan })
    return none
  }

  job = @balance_to(by_workshop)
  normal_loss_mg = @to_do[0].normal_loss_mg(job.issued_mg)
  entry = @entry(:settled(Settlement { metal: job, normal_loss_mg }))
  @account = @account.followed_by(job)
  @to_do.remove(0)
  @stage = stage_before(@to_do)
  entry
}

// An entry for the job at hand, in its artisan's account.
fn Packet.entry(self, take movement: Movement) -> Entry {
  Entry { operation: @to_do[0].name, fineness: @fineness, movement }
}

// Accounts for the metal from what the books last said to this weighing.
fn Packet.balance_to(self, found: Weighing) -> Balance {
  Balance(
    issued_mg: @metal_mg(),
    returned_mg: @metal_found(found),
    added_mg: found.solder_mg,
    scrap_mg: found.scrap_mg,
  )
}

// Holds the packet for something that no weighing shows, such as poor work or an artisan's silence.
pub fn Packet.hold(edit self) {
  claim succeeds == (old @stage is not :held(_) | :joined(_) | :split(_))

  if @stage is :held(_) | :joined(_) | :split(_) { fail @stage.out_of_turn() }
  by_artisan: Weighing? = if @stage is :returning(_, found) { found } else { none }
  @stage = :held(Hold { concerns: [:held_by_staff], artisan: @stage.out_with(), by_artisan })
}

// How far a job has got. A receipt that held the packet doesn't count.
pub type Progress = issued | received | returned

// Lifts a hold, and lets the job carry on from where it had got to.
pub fn Packet.resume(edit self, progress: Progress?) {
  claim succeeds
    == (old @stage is :held(hold)
      and hold.artisan is not none
      and progress is some(:issued | :received))

  // The packet stays with its artisan, and nothing is booked or struck off.
  claim @stage.out_with() == (old @stage).out_with()
  claim self == Packet { ..old self, stage: @stage }

  :held(hold) = @stage else fail refuse(:wrong_stage)
  artisan = hold.artisan else fail refuse(:no_job)
  @stage = match progress else panic("a packet that's out has been issued") {
    :issued => :issued(artisan)
    :received => :at_bench(artisan)
    :returned => fail refuse(:wrong_stage)
  }
}

// Where a packet goes once the owner has ruled.
pub type Course = next_operation | same_operation | withdraw
pub Course is json.Json

// `found` is what the owner decides is really there.
pub data Ruling is json.Json { found: Weighing, course: Course, charge_artisan: Bool, note: Note }

// Books the owner's figures, and ends the job if the packet was out on one.
pub fn Packet.rule(edit self, ruling: Ruling) -> Entry? {
  claim succeeds == can_be_ruled(old self, ruling)

  // The packet's books take the owner's figures, whether or not it had left the workshop.
  claim if succeeds { is_as_ruled(old self, self, ruling.found) }

  // Only a packet that was out is entered in an artisan's account.
  claim if succeeds {
    (result is not none) == ((old @stage).out_with() is not none)
  }

  claim if succeeds and result is some(entry) {
    Weighing { gross_mg, scrap_mg, solder_mg, .. } = ruling.found
    entry.movement is :settled(settled)
      and is_booked(old self, self, settled.metal, gross_mg, scrap_mg, solder_mg)
  }

  claim if succeeds and result?.movement is some(:settled(settled)) {
    is_charged_as_ruled(old self, self, settled, ruling.charge_artisan)
  }

  // Nobody is charged unless the ruling says so, or for more than is really gone.
  claim if succeeds and result?.movement is some(:settled(settled)) {
    settled.charged_mg <= max(settled.metal.loss_mg, 0)
      and settled.charged_stones_cents
        <= stones.value_cents(old @stones) - stones.value_cents(@stones)
      and (ruling.charge_artisan or settled.charged_mg + settled.charged_stones_cents == 0)
  }

  :held(hold) = @stage else fail refuse(:wrong_stage)
  was_out = hold.artisan is not none
  @check_lots(ruling.found)
  job = @balance_to(ruling.found)
  if ruling.found.has_an_extra_stone(@stones) { fail refuse(:extra_stone) }
  if not was_out and (ruling.course is :next_operation or ruling.charge_artisan) {
    fail refuse(:no_job)
  }

  left = stones.recounted(@stones, ruling.found.stones)
  entry: Entry? = if was_out {
    @entry(:settled(@settlement(job, left, ruling.charge_artisan)))
  } else {
    none
  }

  @account = @account.followed_by(job)
  @stones = left
  if ruling.course is :next_operation { @to_do.remove(0) }
  @stage = if ruling.course is :withdraw { :withdrawn } else { stage_before(@to_do) }
  entry
}

// An artisan who is charged pays for the missing stones, and for the loss above the normal one.
fn Packet.settlement(self, job: Balance, left: Lots, is_charged: Bool) -> Settlement {
  normal_loss_mg = @to_do[0].normal_loss_mg(job.issued_mg)
  missing_stones = stones.count(@stones) - stones.count(left)
  waived = Settlement { metal: job, normal_loss_mg, missing_stones }
  if not is_charged { return waived }

  Settlement {
    ..waived,
    charged_mg: max(job.loss_mg - normal_loss_mg, 0),
    charged_stones_cents: stones.value_cents(@stones) - stones.value_cents(left),
  }
}

// The pure gold that this artisan has been given in this packet, and has yet to account for.
pub fn Packet.outstanding_ug(self, artisan: Str) -> Int {
  if @stage.out_with() == artisan { @metal_mg() * @fineness } else { 0 }
}

// Starts a piece that has nothing in it, for its components to be added to. It keeps this fineness
// only if none of them has any metal.
pub fn Packet.piece(
  take description: Description,
  fineness: Fineness,
  take route: Route,
) -> Packet {
  Packet(description, fineness, 0, [], route)
}

// Moves a component's metal and stones into this piece, and puts the work that it had left at the
// end of the route. Any soldering is an operation on the piece's own route, and is weighed like any
// other.
pub fn Packet.absorb(
  edit self,
  own_id: Str,
  edit component: Packet,
  component_id: Str,
  drop_work: Bool = false,
) {
  claim succeeds == can_be_joined(old self, old component, drop_work)
  claim if succeeds {
    @metal_mg() == (old self).metal_mg() + component.metal_mg()
      and @stones == old @stones + component.stones
  }

  // All the metal stays as fine as it was, so no gold is made or lost on paper.
  claim if succeeds and component.metal_mg() > 0 { @fineness == component.fineness }
  claim if succeeds and ((old self).metal_mg() > 0 or component.metal_mg() == 0) {
    @fineness == old @fineness
  }

  claim if succeeds {
    @to_do == if drop_work { old @to_do } else { old @to_do + component.to_do }
  }

  if component.stage is not :finished | :withdrawn { fail component.stage.out_of_turn() }
  if component.metal_mg() > 0 and component.fineness != @fineness {
    if @metal_mg() > 0 { fail refuse(:mixed_fineness) }
    @fineness = component.fineness
  }

  lots = Lots.of(@stones + component.stones) else fail refuse(:piece_too_large)
  if Milligrams.of(@gross_mg() + component.gross_mg()) is none { fail refuse(:piece_too_large) }

  if not drop_work {
    if @to_do.size + component.to_do.size > max_operations { fail refuse(:too_much_work) }
    @to_do.extend(component.to_do)
    @stage = stage_before(@to_do)
  }

  metal_mg = @metal_mg() + component.metal_mg()
  @account = Balance(issued_mg: metal_mg, returned_mg: metal_mg)
  @stones = lots
  @components.push(component_id)
  component.stage = :joined(own_id)
}

// The metal that this packet took over from its components, less what it passed on to a piece.
pub fn Packet.joined_mg(self) -> Int {
  taken_mg = if @components.is_empty() { 0 } else { @account.issued_mg }
  if @stage is :joined(_) { taken_mg - @metal_mg() } else { taken_mg }
}

// One of the packets that a split is to make. Its `route` comes before what's left of the whole's.
pub data Part { id: Text, description: Description, found: Weighing, route: Route }
pub type Parts = List<Part> where 2 <= it.size <= weighing.max_parts

pub fn weighings_of(parts: Parts, scrap_mg: Milligrams) -> Split {
  claim result.scrap_mg == scrap_mg and result.parts.size == parts.size
  claim every i in 0..parts.size { result.parts[i] == parts[i].found }

  Split { parts: parts.map(part => part.found), scrap_mg }
}

// Moves this packet's metal and stones into new packets, and returns those in the parts' order. If
// the parts don't add up, it's held instead, and none is made.
pub fn Packet.split(
  edit self,
  own_id: Str,
  parts: Parts,
  scrap_mg: Milligrams,
  tolerance_mg: Milligrams,
) -> List<Packet> {
  spec found = weighings_of(parts, scrap_mg)
  claim succeeds
    == (can_be_split(old self, parts, found)
      and (not adds_up(old self, found, tolerance_mg)
        or every part in parts { can_be_booked(old self, part.found) }))
  claim if succeeds {
    (@stage is not :held(_)) == adds_up(old self, found, tolerance_mg)
  }

  claim if succeeds {
    self == Packet { ..old self, stage: @stage, account: @account }
  }

  claim if succeeds and @stage is :held(hold) {
    result.is_empty()
      and @account == old @account
      and hold.artisan is none
      and hold.by_artisan is none
      and hold.by_workshop is some(total)
      and weighing.is_total_of(total, found, @stones.size)
  }

  claim if succeeds and @stage is not :held(_) {
    @stage is :split(ids)
      and ids.size == parts.size
      and result.size == parts.size
      and every i in 0..parts.size {
        ids[i] == parts[i].id and is_made_from(result[i], old self, own_id, parts[i])
      }
  }

  // The metal is all in the parts, the scrap or the recorded loss.
  claim if succeeds and @stage is not :held(_) {
    @metal_mg() == result.sum(part => part.metal_mg())
      and @account.issued_mg == old @account.issued_mg
      and @account.added_mg == old @account.added_mg
      and @account.scrap_mg == old @account.scrap_mg + scrap_mg
      and (old self).metal_mg() == @metal_mg() + scrap_mg + @account.loss_mg - old @account.loss_mg
  }

  // However it's cut, no stone is lost or doubled, and no more metal is written off, or conjured
  // up, than the scales could have got wrong.
  claim if succeeds and @stage is not :held(_) {
    have_the_stones_of(result, old self)
      and (@account.loss_mg - old @account.loss_mg).abs() <= tolerance_mg * parts.size
  }

  // Nor can whoever splits it buy more leeway with more parts.
  claim if succeeds {
    off_mg = (@account.loss_mg - old @account.loss_mg).abs()
    off_mg <= 2 * tolerance_mg or off_mg * 500 <= (old self).metal_mg()
  }

  if @stage is not :open | :finished | :withdrawn { fail @stage.out_of_turn() }
  for part in parts { @check_lots(part.found) }
  if parts.any(part => part.route.size + @to_do.size > max_operations) {
    fail refuse(:split_too_large)
  }

  total = weighings_of(parts, scrap_mg).total(@stones) else fail refuse(:split_too_large)
  concerns = weighing.concerns_splitting(total, parts.size, @metal_mg(), @stones, tolerance_mg)
  if not concerns.is_empty() {
    @stage = :held(Hold { concerns, by_workshop: total })
    return []
  }

  var made = List<Packet>()
  for done, part in parts {
    invariant made.size == done
    invariant every i in 0..done {
      can_be_booked(self, parts[i].found) and is_made_from(made[i], self, own_id, parts[i])
    }

    made.push(@split_off(own_id, part))
  }

  proof nothing_goes_astray(made, self, own_id, parts, found)
  returned_mg = made.sum(packet => packet.metal_mg())
  @account = @account.followed_by(Balance(issued_mg: @metal_mg(), returned_mg, scrap_mg: scrap_mg))
  @stage = :split(parts.map(part => part.id))
  made
}

fn Packet.split_off(self, own_id: Str, part: Part) -> Packet {
  require part.found.stones.size == @stones.size, part.route.size + @to_do.size <= max_operations
  claim succeeds == can_be_booked(self, part.found)
  claim if succeeds { is_made_from(result, self, own_id, part) }

  lots = stones.recounted(@stones, part.found.stones).filter(lot => lot.count > 0)
  var made = Packet(part.description, @fineness, part.found.gross_mg, lots, part.route + @to_do)
  made.split_from = own_id
  if @stage is :withdrawn { made.stage = :withdrawn }
  made
}

// Refuses a packet that can't take more work. That includes a held one, since putting it on the
// board would lift the hold with no ruling.
pub fn Packet.check_takes_work(self) {
  claim succeeds == (@stage is :open | :finished | :withdrawn)

  is_mid_job = @stage is :held(hold) and hold.artisan is not none and hold.by_workshop is none
  if is_mid_job { fail refuse(:wrong_stage) }
  if @stage is not :open | :finished | :withdrawn { fail @stage.out_of_turn() }
}

pub type AddedRoute = Route where not it.is_empty()

// Puts these operations ahead of all that the packet has left, and puts it on the board.
pub fn Packet.add_work(edit self, route: AddedRoute) {
  claim succeeds
    == (old @stage is :open | :finished | :withdrawn and route.size + (old @to_do).size <= 50)
  claim if succeeds {
    self == Packet { ..old self, to_do: route + old @to_do, stage: :open }
  }

  // Whatever is asked for, a job that's under way or in doubt isn't disturbed.
  claim if (old @stage).artisan() is not none or old @stage is :held(_) { self == old self }

  @check_takes_work()
  if route.size + @to_do.size > max_operations { fail refuse(:route_too_long) }
  @to_do = route + @to_do
  @stage = :open
}

// What the claims above mean, in terms of what the scale and the eye can see.

// A packet is an artisan's from when it's weighed out to them until it's weighed in or ruled on.
spec fn is_out_with(stage: Stage, id: Text) -> Bool {
  stage == :issued(id)
    or stage == :at_bench(id)
    or (stage is :returning(artisan, _) and artisan == id)
    or (stage is :held(hold) and hold.artisan == id)
}

// The artisan's weighing that the workshop or the owner will judge the job by.
spec fn artisans_word(stage: Stage) -> Weighing? {
  if stage is :returning(_, found) { found } else { stage.hold()?.by_artisan }
}

// An artisan has the packet, has yet to give their word on it, and has no receipt to record first.
spec fn awaits_its_artisan(stage: Stage) -> Bool {
  stage.out_with() is not none and artisans_word(stage) is none and stage is not :issued(_)
}

spec fn has_the_stones(packet: Packet, found: Weighing) -> Bool {
  found.stones.size == packet.stones.size
    and every i in 0..packet.stones.size { found.stones[i] == packet.stones[i].count }
}

spec fn booked_gross_mg(packet: Packet) -> Int {
  packet.account.returned_mg + packet.stones.sum(lot => lot.count * lot.each_mg)
}

// This is all that's asked of a weighing before it's recorded, since the worst are the ones that
// the owner most needs to see.
spec fn counts_each_lot(packet: Packet, found: Weighing) -> Bool {
  found.stones.size == packet.stones.size
}

// A weighing can be booked only if it's no lighter than the stones that it counts.
spec fn can_be_booked(packet: Packet, found: Weighing) -> Bool {
  counts_each_lot(packet, found)
    and found.gross_mg
      >= stones.recounted(packet.stones, found.stones).sum(lot => lot.count * lot.each_mg)
}

spec fn can_be_joined(piece: Packet, component: Packet, drop_work: Bool) -> Bool {
  component.stage is :finished | :withdrawn
    and (component.fineness == piece.fineness
      or component.account.returned_mg == 0
      or piece.account.returned_mg == 0)
    and piece.stones.size + component.stones.size <= 100
    and booked_gross_mg(piece) + booked_gross_mg(component) <= 100_000_000
    and (drop_work or piece.to_do.size + component.to_do.size <= 50)
}

spec fn can_be_split(packet: Packet, parts: Parts, found: Split) -> Bool {
  packet.stage is :open | :finished | :withdrawn
    and (every part in parts {
      counts_each_lot(packet, part.found) and part.route.size + packet.to_do.size <= 50
    })
    and weighing.fits_a_weighing(found, packet.stones.size)
}

spec fn adds_up(packet: Packet, found: Split, tolerance_mg: Int) -> Bool {
  off_mg = weighing.gross_found_mg(found) + found.scrap_mg - booked_gross_mg(packet)
  (every lot in 0..packet.stones.size {
    weighing.stones_found(found, lot) == packet.stones[lot].count
  })
    and -tolerance_mg * found.parts.size <= off_mg <= tolerance_mg * found.parts.size
    and off_mg.abs() <= max(2 * tolerance_mg, packet.account.returned_mg / 500)
    and found.scrap_mg * 2 <= packet.account.returned_mg
}

pub spec fn is_made_from(made: Packet, whole: Packet, whole_id: Str, part: Part) -> Bool {
  counts_each_lot(whole, part.found)
    and made.stones
      == stones.recounted(whole.stones, part.found.stones).filter(lot => lot.count > 0)
    and booked_gross_mg(made) == part.found.gross_mg
    and made.account.issued_mg == made.account.returned_mg
    and made.account.added_mg == 0
    and made.account.scrap_mg == 0
    and made.description == part.description
    and made.fineness == whole.fineness
    and made.to_do == part.route + whole.to_do
    and made.components.is_empty()
    and made.split_from == whole_id
    and match made.stage {
      :withdrawn => whole.stage is :withdrawn
      :open => whole.stage is not :withdrawn and not made.to_do.is_empty()
      :finished => whole.stage is not :withdrawn and made.to_do.is_empty()
      else => false
    }
}

spec fn have_the_stones_of(parts: [Packet], whole: Packet) -> Bool {
  parts.sum(part => part.stones.sum(lot => lot.count)) == whole.stones.sum(lot => lot.count)
    and parts.sum(part => part.stones.sum(lot => lot.count * lot.each_cents))
      == whole.stones.sum(lot => lot.count * lot.each_cents)
}

spec fn is_as_booked(packet: Packet, found: Weighing, tolerance_mg: Int) -> Bool {
  has_the_stones(packet, found)
    and -tolerance_mg <= found.gross_mg - booked_gross_mg(packet) <= tolerance_mg
}

spec fn is_sound_return(
  packet: Packet,
  by_artisan: Weighing,
  by_workshop: Weighing,
  tolerance_mg: Int,
) -> Bool {
  operation = packet.to_do.first() else return false
  loss_mg =
    booked_gross_mg(packet) + by_artisan.solder_mg - by_workshop.gross_mg - by_workshop.scrap_mg
  has_the_stones(packet, by_artisan)
    and has_the_stones(packet, by_workshop)
    and can_be_booked(packet, by_workshop)
    and -tolerance_mg <= by_artisan.gross_mg - by_workshop.gross_mg <= tolerance_mg
    and -tolerance_mg <= by_artisan.scrap_mg - by_workshop.scrap_mg <= tolerance_mg
    and loss_mg * 10_000 <= packet.account.returned_mg * operation.normal_loss_bp
    and loss_mg >= -tolerance_mg
    and by_artisan.solder_mg <= operation.max_solder_mg
    and by_workshop.scrap_mg * 10_000 <= packet.account.returned_mg * operation.max_scrap_bp
}

// The job starts from the metal that went out and ends with these figures, and the packet's own
// account has moved by the same.
spec fn is_booked(
  before: Packet,
  after: Packet,
  job: Balance,
  gross_mg: Int,
  scrap_mg: Int,
  solder_mg: Int,
) -> Bool {
  job.issued_mg == before.account.returned_mg
    and job.returned_mg == after.account.returned_mg
    and booked_gross_mg(after) == gross_mg
    and job.scrap_mg == scrap_mg
    and job.added_mg == solder_mg
    and after.account.added_mg == before.account.added_mg + solder_mg
    and after.account.scrap_mg == before.account.scrap_mg + scrap_mg
    and after.account.loss_mg == before.account.loss_mg + job.loss_mg
}

// The owner can rule on any held packet, with any figures that can be booked. A job can be counted
// as done, or charged for, only if there was one.
spec fn can_be_ruled(packet: Packet, ruling: Ruling) -> Bool {
  :held(hold) = packet.stage else return false
  can_be_booked(packet, ruling.found)
    and (every i in 0..packet.stones.size { ruling.found.stones[i] <= packet.stones[i].count })
    and (hold.artisan is not none
      or not (ruling.charge_artisan or ruling.course is :next_operation))
}

// The packet has the stones and the weight that the owner found, and its account has their scrap
// and solder. What's left over is the loss, since an account always balances.
spec fn is_as_ruled(before: Packet, after: Packet, found: Weighing) -> Bool {
  has_the_stones(after, found)
    and booked_gross_mg(after) == found.gross_mg
    and after.account.issued_mg == before.account.issued_mg
    and after.account.added_mg == before.account.added_mg + found.solder_mg
    and after.account.scrap_mg == before.account.scrap_mg + found.scrap_mg
}

// A charge is for every missing stone at its declared value, and for just the loss that's above the
// operation's share, rounded down. Missing stones are counted whether they're charged for or not.
spec fn is_charged_as_ruled(
  before: Packet,
  after: Packet,
  settled: Settlement,
  is_charged: Bool,
) -> Bool {
  operation = before.to_do.first() else return false
  normal_loss_mg = before.account.returned_mg * operation.normal_loss_bp / 10_000
  missing_cents = before.stones.sum(lot => lot.count * lot.each_cents)
    - after.stones.sum(lot => lot.count * lot.each_cents)
  settled.normal_loss_mg == normal_loss_mg
    and settled.missing_stones
      == before.stones.sum(lot => lot.count) - after.stones.sum(lot => lot.count)
    and if is_charged {
      settled.charged_mg == max(settled.metal.loss_mg - normal_loss_mg, 0)
        and settled.charged_stones_cents == missing_cents
    } else {
      settled.charged_mg == 0 and settled.charged_stones_cents == 0
    }
}
