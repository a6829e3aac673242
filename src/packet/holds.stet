// Holding a packet, and the owner's rulings that let it go on.
part of packet

// Holds the packet for something that no weighing shows, such as poor work or an artisan's silence.
pub fn Packet.hold(edit self) {
  claim succeeds == (old @stage is not :held(_) | :joined(_) | :split(_))

  if @stage is :held(_) | :joined(_) | :split(_) { fail @stage.out_of_turn() }
  by_artisan: Weighing? = if @stage is :returning(_, found) { found } else { none }
  @stage = :held(Hold { concerns: [:held_by_staff], artisan: @stage.out_with(), by_artisan })
}

// How far a job has got. A receipt that held the packet doesn't count.
pub type Progress = issued | received | returned

// Lifts a hold, and lets the job carry on from where it had got to.
pub fn Packet.resume(edit self, progress: Progress?) {
  claim succeeds
    == (old @stage is :held(hold)
      and hold.artisan is not none
      and progress is some(:issued | :received))

  // The packet stays with its artisan, and nothing is booked or struck off.
  claim @stage.out_with() == (old @stage).out_with()
  claim self == Packet { ..old self, stage: @stage }

  :held(hold) = @stage else fail refuse(:wrong_stage)
  artisan = hold.artisan else fail refuse(:no_job)
  @stage = match progress else panic("a packet that's out has been issued") {
    :issued => :issued(artisan)
    :received => :at_bench(artisan)
    :returned => fail refuse(:wrong_stage)
  }
}

// Where a packet goes once the owner has ruled.
pub type Course = next_operation | same_operation | withdraw
pub Course is json.Json

// `found` is what the owner decides is really there.
pub data Ruling is json.Json { found: Weighing, course: Course, charge_artisan: Bool, note: Note }

// Books the owner's figures, and ends the job if the packet was out on one.
pub fn Packet.rule(edit self, ruling: Ruling) -> Entry? {
  claim succeeds == can_be_ruled(old self, ruling)

  // The packet's books take the owner's figures, whether or not it had left the workshop.
  claim if succeeds { is_as_ruled(old self, self, ruling.found) }

  // Only a packet that was out is entered in an artisan's account.
  claim if succeeds {
    (result is not none) == ((old @stage).out_with() is not none)
  }

  claim if succeeds and result is some(entry) {
    Weighing { gross_mg, scrap_mg, solder_mg, .. } = ruling.found
    entry.movement is :settled(settled)
      and books_the_job(old self, self, settled.metal, gross_mg, scrap_mg, solder_mg)
  }

  claim if succeeds and result?.movement is some(:settled(settled)) {
    is_charged_as_ruled(old self, self, settled, ruling.charge_artisan)
  }

  // Nobody is charged unless the ruling says so, or for more than is really gone.
  claim if succeeds and result?.movement is some(:settled(settled)) {
    settled.charged_mg <= max(settled.metal.loss_mg, 0)
      and settled.charged_stones_cents
        <= stones.value_cents(old @stones) - stones.value_cents(@stones)
      and (ruling.charge_artisan or settled.charged_mg + settled.charged_stones_cents == 0)
  }

  :held(hold) = @stage else fail refuse(:wrong_stage)
  was_out = hold.artisan is not none
  @check_lots(ruling.found)
  job = @balance_to(ruling.found)
  if ruling.found.has_an_extra_stone(@stones) { fail refuse(:extra_stone) }
  if not was_out and (ruling.course is :next_operation or ruling.charge_artisan) {
    fail refuse(:no_job)
  }

  left = stones.recounted(@stones, ruling.found.stones)
  entry: Entry? = if was_out {
    @entry(:settled(@settlement(job, left, ruling.charge_artisan)))
  } else {
    none
  }

  @account = @account.followed_by(job)
  @stones = left
  if ruling.course is :next_operation { @to_do.remove(0) }
  @stage = if ruling.course is :withdraw { :withdrawn } else { stage_before(@to_do) }
  entry
}

// The owner can rule on any held packet, with any figures that can be booked. A job can be counted
// as done, or charged for, only if there was one.
spec fn can_be_ruled(packet: Packet, ruling: Ruling) -> Bool {
  :held(hold) = packet.stage else return false
  can_be_booked(packet, ruling.found)
    and (every i in 0..packet.stones.size { ruling.found.stones[i] <= packet.stones[i].count })
    and (hold.artisan is not none
      or not (ruling.charge_artisan or ruling.course is :next_operation))
}

// The packet has the stones and the weight that the owner found, and its account has their scrap
// and solder. What's left over is the loss, since an account always balances.
spec fn is_as_ruled(before: Packet, after: Packet, found: Weighing) -> Bool {
  has_the_stones(after, found)
    and booked_gross_mg(after) == found.gross_mg
    and after.account.issued_mg == before.account.issued_mg
    and after.account.added_mg == before.account.added_mg + found.solder_mg
    and after.account.scrap_mg == before.account.scrap_mg + found.scrap_mg
}

// A charge is for every missing stone at its declared value, and for just the loss that's above the
// operation's share, rounded down. Missing stones are counted whether they're charged for or not.
spec fn is_charged_as_ruled(
  before: Packet,
  after: Packet,
  settled: Settlement,
  is_charged: Bool,
) -> Bool {
  operation = before.to_do.first() else return false
  normal_loss_mg = before.account.returned_mg * operation.normal_loss_bp / 10_000
  missing_cents = before.stones.sum(lot => lot.count * lot.each_cents)
    - after.stones.sum(lot => lot.count * lot.each_cents)
  settled.normal_loss_mg == normal_loss_mg
    and settled.missing_stones
      == before.stones.sum(lot => lot.count) - after.stones.sum(lot => lot.count)
    and if is_charged {
      settled.charged_mg == max(settled.metal.loss_mg - normal_loss_mg, 0)
        and settled.charged_stones_cents == missing_cents
    } else {
      settled.charged_mg == 0 and settled.charged_stones_cents == 0
    }
}

// An artisan who is charged pays for the missing stones, and for the loss above the normal one.
fn Packet.settlement(self, job: Balance, left: Lots, is_charged: Bool) -> Settlement {
  normal_loss_mg = @to_do[0].normal_loss_mg(job.issued_mg)
  missing_stones = stones.count(@stones) - stones.count(left)
  waived = Settlement { metal: job, normal_loss_mg, missing_stones }
  if not is_charged { return waived }

  Settlement {
    ..waived,
    charged_mg: max(job.loss_mg - normal_loss_mg, 0),
    charged_stones_cents: stones.value_cents(@stones) - stones.value_cents(left),
  }
}
