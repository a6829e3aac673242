// What each side records at a handover, and what makes it suspicious.
import json { Json }
import ./stones { Count, Counts, Lots }
import ./terms { Milligrams, Operation }

pub data Weighing is Json {
  gross_mg: Milligrams,  // the metal and the stones, without any scrap
  stones: Counts,
  scrap_mg: Milligrams = 0,
  solder_mg: Milligrams = 0,  // No scale can show this, so it's the artisan's word.
}

pub const max_parts = 100

pub type PartWeighings = List<Weighing> where it.size <= max_parts

// What the workshop found when it split a packet. The scrap belongs to no one part.
pub data Split is Json { parts: PartWeighings, scrap_mg: Milligrams }

// Adds the parts up, or returns none if that's more than one weighing can say.
pub fn Split.total(self, lots: Lots) -> Weighing? {
  require every part in @parts { part.stones.size == lots.size }
  claim (result is not none) == fits_a_weighing(self, lots.size)
  claim if result is some(total) { is_total_of(total, self, lots.size) }

  gross_mg = try Milligrams.of(@parts.sum(part => part.gross_mg))
  var counts: Counts = []
  for lot in 0..lots.size {
    counts.push(try Count.of(@parts.sum(part => part.stones[lot])))
  }

  Weighing { gross_mg, stones: counts, scrap_mg: @scrap_mg }
}

pub spec fn gross_found_mg(split: Split) -> Int { split.parts.sum(part => part.gross_mg) }

// How many stones of this lot there are in all the parts.
pub spec fn stones_found(split: Split, lot: Int) -> Int {
  split.parts.sum(part => part.stones.get(lot) else 0)
}

pub spec fn fits_a_weighing(split: Split, lot_count: Int) -> Bool {
  gross_found_mg(split) <= 100_000_000
    and every lot in 0..lot_count { stones_found(split, lot) <= 10_000 }
}

pub spec fn is_total_of(total: Weighing, split: Split, lot_count: Int) -> Bool {
  total.gross_mg == gross_found_mg(split)
    and total.stones.size == lot_count
    and (every lot in 0..lot_count { total.stones[lot] == stones_found(split, lot) })
    and total.scrap_mg == split.scrap_mg
    and total.solder_mg == 0
}

// A reason to hold a packet for the owner.
pub type Concern =
  | missing_stone
  | extra_stone
  | weights_differ
  | excessive_loss
  | weight_gain
  | excessive_solder
  | excessive_scrap
  | held_by_staff

pub Concern is Json

// Each lot is counted by itself, so a cheap stone can't stand in for a dear one.
fn Weighing.lacks_a_stone(self, lots: Lots) -> Bool {
  require @stones.size == lots.size

  any i in 0..lots.size { @stones[i] < lots[i].count }
}

pub fn Weighing.has_an_extra_stone(self, lots: Lots) -> Bool {
  require @stones.size == lots.size

  any i in 0..lots.size { @stones[i] > lots[i].count }
}

fn differ(a_mg: Int, b_mg: Int, tolerance_mg: Size) -> Bool { (a_mg - b_mg).abs() > tolerance_mg }

// One wrong count is enough, whichever side made it.
fn concerns_about_stones(weighings: [read Weighing], lots: Lots) -> List<Concern> {
  var concerns = List<Concern>()
  if weighings.any(found => found.lacks_a_stone(lots)) { concerns.push(:missing_stone) }
  if weighings.any(found => found.has_an_extra_stone(lots)) { concerns.push(:extra_stone) }
  concerns
}

// A weighing should find what the books say, as each side's does on the way out.
pub fn concerns_against_books(
  found: Weighing,
  gross_mg: Int,
  lots: Lots,
  allowed_mg: Size,
) -> List<Concern> {
  var concerns = concerns_about_stones([found], lots)
  if differ(found.gross_mg, gross_mg, allowed_mg) { concerns.push(:weights_differ) }
  concerns
}

// A split should find what the books say, less its scrap. Each part is weighed by itself, so each
// may be off by the tolerance. But whoever splits it chooses how many parts there are, so that has
// a ceiling.
pub fn concerns_splitting(
  total: Weighing,
  part_count: Size,
  metal_mg: Milligrams,
  lots: Lots,
  tolerance_mg: Milligrams,
) -> List<Concern> {
  expected_mg = metal_mg + stones.weight_mg(lots) - total.scrap_mg
  ceiling_mg = max(2 * tolerance_mg, metal_mg / 500)
  allowed_mg = min(tolerance_mg * part_count, ceiling_mg)
  var concerns = concerns_against_books(total, expected_mg, lots, allowed_mg)
  if total.scrap_mg > metal_mg / 2 { concerns.push(:excessive_scrap) }
  concerns
}

// On the way back, the two sides should agree, and the job should be within its operation's terms.
// The scales' tolerance excuses a small gain, but isn't added to the normal loss.
pub fn concerns_coming_back(
  by_artisan: Weighing,
  by_workshop: Weighing,
  lots: Lots,
  issued_mg: Milligrams,
  operation: Operation,
  tolerance_mg: Milligrams,
) -> List<Concern> {
  claim if result.is_empty() {
    every i in 0..lots.size {
      by_artisan.stones[i] == lots[i].count and by_workshop.stones[i] == lots[i].count
    }
  }

  var concerns = concerns_about_stones([by_artisan, by_workshop], lots)
  if differ(by_artisan.gross_mg, by_workshop.gross_mg, tolerance_mg)
      or differ(by_artisan.scrap_mg, by_workshop.scrap_mg, tolerance_mg) {
    concerns.push(:weights_differ)
  }

  // Less than no metal means that the stones have lost weight, which no scrap can make up for.
  returned_mg = by_workshop.gross_mg - stones.weight_mg(stones.recounted(lots, by_workshop.stones))
  loss_mg = issued_mg + by_artisan.solder_mg - returned_mg - by_workshop.scrap_mg
  if returned_mg < 0 or loss_mg > operation.normal_loss_mg(issued_mg) {
    concerns.push(:excessive_loss)
  }

  if loss_mg < -tolerance_mg { concerns.push(:weight_gain) }
  if by_artisan.solder_mg > operation.max_solder_mg { concerns.push(:excessive_solder) }
  if by_workshop.scrap_mg > operation.max_scrap_mg(issued_mg) { concerns.push(:excessive_scrap) }
  concerns
}
