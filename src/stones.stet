// A packet's stones, which are listed and counted in lots of like stones.
import json { Json }
import ./terms { Name }

pub const max_lots = 100

pub type Count = Int where 0 <= it <= 10_000
pub type StoneWeight = Int where 0 <= it <= 100_000  // 500 carats
pub type StoneValue = Int where 0 <= it <= 10_000_000_000

pub data Lot is Json { kind: Name, count: Count, each_mg: StoneWeight, each_cents: StoneValue }
pub type Lots = List<Lot> where it.size <= max_lots

pub fn count(lots: Lots) -> Size { lots.sum(lot => lot.count) }

pub fn weight_mg(lots: Lots) -> Size { lots.sum(lot => lot.count * lot.each_mg) }

pub fn value_cents(lots: Lots) -> Size { lots.sum(lot => lot.count * lot.each_cents) }

// How many stones were found of each lot, in the lots' order.
pub type Counts = List<Count> where it.size <= max_lots

pub fn recounted(lots: Lots, counts: Counts) -> Lots {
  require counts.size == lots.size
  claim result.size == lots.size
  claim every i in 0..lots.size { result[i] == Lot { ..lots[i], count: counts[i] } }

  List.filled_by(lots.size, i => Lot { ..lots[i], count: counts[i] })
}
