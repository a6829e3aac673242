// The steps of a job, from an artisan's claim until the workshop has checked the packet in.
part of packet

pub fn Packet.suits(self, crafts: [Craft]) -> Bool {
  @to_do.first() is some(operation) and crafts.has(operation.craft)
}

pub fn Packet.claim_for(edit self, artisan: Str, crafts: [Craft]) {
  claim succeeds
    == (old @stage is :open and (old @to_do).first() is some(next) and crafts.has(next.craft))

  // With a refusal for each reason, someone of another craft could tell when it's claimed.
  if @stage is not :open or not @suits(crafts) { fail refuse(:not_on_board) }
  @stage = :claimed(artisan)
}

pub fn Packet.release(edit self) {
  claim succeeds == (old @stage is :claimed(_))

  if @stage is not :claimed(_) { fail @stage.out_of_turn() }
  @stage = :open
}

// The workshop weighs the packet out. The artisan answers for what the scale shows, so a small
// difference from the books is the workshop's own loss.
pub fn Packet.issue(edit self, to: Str, found: Weighing, tolerance_mg: Milligrams) -> Entry? {
  // Only a weighing that's to be booked has to leave room for the stones.
  claim succeeds
    == (old @stage is :claimed(artisan)
      and artisan == to
      and counts_each_lot(old self, found)
      and (can_be_booked(old self, found) or not is_as_booked(old self, found, tolerance_mg)))
  claim if succeeds {
    (@stage is not :held(_)) == is_as_booked(old self, found, tolerance_mg)
  }

  claim if succeeds and @stage is not :held(_) { @gross_mg() == found.gross_mg }

  :claimed(artisan) = @stage else fail @stage.out_of_turn()
  if artisan != to { fail refuse(:wrong_artisan) }
  @check_lots(found)
  concerns = weighing.concerns_against_books(found, @gross_mg(), @stones, tolerance_mg)
  if not concerns.is_empty() {
    @stage = :held(Hold { concerns, by_workshop: found })
    return none
  }

  metal_mg = @metal_found(found)
  @account = @account.followed_by(Balance(issued_mg: @metal_mg(), returned_mg: metal_mg))
  @stage = :issued(to)
  @entry(:issued(Issued { metal_mg }))
}

// The artisan weighs what they were given.
pub fn Packet.receive(edit self, found: Weighing, tolerance_mg: Milligrams) {
  claim succeeds == (old @stage is :issued(_) and counts_each_lot(old self, found))
  claim if succeeds {
    (@stage is not :held(_)) == is_as_booked(old self, found, tolerance_mg)
  }

  :issued(artisan) = @stage else fail @stage.out_of_turn()
  @check_lots(found)
  concerns = weighing.concerns_against_books(found, @gross_mg(), @stones, tolerance_mg)
  @stage = if concerns.is_empty() {
    :at_bench(artisan)
  } else {
    :held(Hold { concerns, artisan, by_artisan: found })
  }
}

spec fn is_as_booked(packet: Packet, found: Weighing, tolerance_mg: Int) -> Bool {
  has_the_stones(packet, found)
    and -tolerance_mg <= found.gross_mg - booked_gross_mg(packet) <= tolerance_mg
}

// The artisan weighs the finished work and its scrap, and declares any solder. That's final, and is
// judged along with the workshop's weighing. If the packet was held before they had weighed it, the
// hold takes their weighing to the owner.
pub fn Packet.hand_back(edit self, found: Weighing) {
  // Whoever has a packet gets their say, once, and that never lifts a hold.
  claim succeeds == (awaits_its_artisan(old @stage) and counts_each_lot(old self, found))
  claim if succeeds { artisans_word(@stage) == found }
  claim (@stage is :held(_)) == (old @stage is :held(_))

  weighed: Stage = match @stage {
    :at_bench(artisan) => :returning(artisan, found)
    :held(hold) if hold.artisan is not none and hold.by_artisan is none =>
      :held(Hold { ..hold, by_artisan: found })
    else => fail @stage.out_of_turn()
  }

  @check_lots(found)
  @stage = weighed
}

// The artisan's weighing that the workshop or the owner will judge the job by.
spec fn artisans_word(stage: Stage) -> Weighing? {
  if stage is :returning(_, found) { found } else { stage.hold()?.by_artisan }
}

// An artisan has the packet, has yet to give their word on it, and has no receipt to record first.
spec fn awaits_its_artisan(stage: Stage) -> Bool {
  stage.out_with() is not none and artisans_word(stage) is none and stage is not :issued(_)
}

// The workshop weighs the packet in, and its scale is the one that the books go by. A suspicious
// return isn't booked at all until the owner rules.
pub fn Packet.check_in(edit self, found: Weighing, tolerance_mg: Milligrams) -> Entry? {
  claim succeeds == (old @stage is :returning(_, _) and counts_each_lot(old self, found))
  claim if succeeds {
    old @stage is :returning(_, declared)
      and (@stage is not :held(_)) == is_sound_return(old self, declared, found, tolerance_mg)
  }

  // However the terms are applied, what goes on has all its stones, and is short of no more metal
  // than the operation's share.
  claim if succeeds and @stage is not :held(_) {
    found.stones == (old @stones).map(lot => lot.count)
      and (@metal_mg() + found.scrap_mg) * 10_000
        >= (old self).metal_mg() * (10_000 - (old @to_do)[0].normal_loss_bp)
  }

  // Nor has it been melted or filed away: the piece itself keeps all but the operation's shares.
  claim if succeeds and @stage is not :held(_) {
    Operation { normal_loss_bp, max_scrap_bp, .. } = (old @to_do)[0]
    @metal_mg() * 10_000 >= (old self).metal_mg() * (10_000 - normal_loss_bp - max_scrap_bp)
  }

  claim if succeeds and old @stage is :returning(_, declared) {
    if @stage is :held(_) {
      result is none and self == Packet { ..old self, stage: @stage }
    } else {
      result?.movement is some(:settled(settled))
        and books_the_job(
          old self,
          self,
          settled.metal,
          found.gross_mg,
          found.scrap_mg,
          declared.solder_mg,
        )
    }
  }

  :returning(artisan, by_artisan) = copy @stage else fail @stage.out_of_turn()
  @check_lots(found)
  by_workshop = Weighing { ..found, solder_mg: by_artisan.solder_mg }
  concerns = weighing.concerns_coming_back(
    by_artisan,
    by_workshop,
    @stones,
    @metal_mg(),
    @to_do[0],
    tolerance_mg,
  )
  prove if concerns.is_empty() { has_the_stones(self, by_artisan) }
  prove if concerns.is_empty() { has_the_stones(self, by_workshop) }
  if not concerns.is_empty() {
    @stage = :held(Hold { concerns, artisan, by_workshop, by_artisan })
    return none
  }

  job = @balance_to(by_workshop)
  normal_loss_mg = @to_do[0].normal_loss_mg(job.issued_mg)
  entry = @entry(:settled(Settlement { metal: job, normal_loss_mg }))
  @account = @account.followed_by(job)
  @to_do.remove(0)
  @stage = stage_before(@to_do)
  entry
}

spec fn is_sound_return(
  packet: Packet,
  by_artisan: Weighing,
  by_workshop: Weighing,
  tolerance_mg: Int,
) -> Bool {
  operation = packet.to_do.first() else return false
  loss_mg =
    booked_gross_mg(packet) + by_artisan.solder_mg - by_workshop.gross_mg - by_workshop.scrap_mg
  has_the_stones(packet, by_artisan)
    and has_the_stones(packet, by_workshop)
    and can_be_booked(packet, by_workshop)
    and -tolerance_mg <= by_artisan.gross_mg - by_workshop.gross_mg <= tolerance_mg
    and -tolerance_mg <= by_artisan.scrap_mg - by_workshop.scrap_mg <= tolerance_mg
    and loss_mg * 10_000 <= packet.account.returned_mg * operation.normal_loss_bp
    and loss_mg >= -tolerance_mg
    and by_artisan.solder_mg <= operation.max_solder_mg
    and by_workshop.scrap_mg * 10_000 <= packet.account.returned_mg * operation.max_scrap_bp
}

// The job starts from the metal that went out and ends with these figures, and the packet's own
// account has moved by the same.
spec fn books_the_job(
  before: Packet,
  after: Packet,
  job: Balance,
  gross_mg: Int,
  scrap_mg: Int,
  solder_mg: Int,
) -> Bool {
  job.issued_mg == before.account.returned_mg
    and job.returned_mg == after.account.returned_mg
    and booked_gross_mg(after) == gross_mg
    and job.scrap_mg == scrap_mg
    and job.added_mg == solder_mg
    and after.account.added_mg == before.account.added_mg + solder_mg
    and after.account.scrap_mg == before.account.scrap_mg + scrap_mg
    and after.account.loss_mg == before.account.loss_mg + job.loss_mg
}

// An entry for the job at hand, in its artisan's account.
fn Packet.entry(self, take movement: Movement) -> Entry {
  Entry { operation: @to_do[0].name, fineness: @fineness, movement }
}

// The pure gold that this artisan has been given in this packet, and has yet to account for.
pub fn Packet.outstanding_ug(self, artisan: Str) -> Int {
  if @stage.out_with() == artisan { @metal_mg() * @fineness } else { 0 }
}
