// What each side records at a handover, and what makes it suspicious.
import json { Json }
import ./stones { Counts, Lots }
import ./terms { Milligrams }

pub data Weighing is Json {
  gross_mg: Milligrams,  // the metal and the stones, without any scrap
  stones: Counts,
}

// A reason to hold a packet for the owner.
pub type Concern = missing_stone | extra_stone | weights_differ | held_by_staff

pub Concern is Json

// Each lot is counted by itself, so a cheap stone can't stand in for a dear one.
pub fn Weighing.lacks_a_stone(self, lots: Lots) -> Bool {
  require @stones.size == lots.size

  any i in 0..lots.size { @stones[i] < lots[i].count }
}

pub fn Weighing.has_an_extra_stone(self, lots: Lots) -> Bool {
  require @stones.size == lots.size

  any i in 0..lots.size { @stones[i] > lots[i].count }
}

fn differ(a_mg: Int, b_mg: Int, tolerance_mg: Milligrams) -> Bool {
  (a_mg - b_mg).abs() > tolerance_mg
}

// On the way out, each side should find what the books say.
pub fn concerns_going_out(
  found: Weighing,
  gross_mg: Int,
  lots: Lots,
  tolerance_mg: Milligrams,
) -> List<Concern> {
  var concerns = List<Concern>()
  if found.lacks_a_stone(lots) { concerns.push(:missing_stone) }
  if found.has_an_extra_stone(lots) { concerns.push(:extra_stone) }
  if differ(found.gross_mg, gross_mg, tolerance_mg) { concerns.push(:weights_differ) }
  concerns
}
