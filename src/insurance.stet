// What goods are worth, and whether an artisan's insurance covers them.
import ./terms { Cents, GoldPrice }

const micrograms_per_gram = 1_000_000

// One packet's valuables, or those of all the packets that an artisan holds.
pub data Holding { pure_gold_ug: Size, stones_cents: Size }

// Rounds up, so that a fraction of a cent never goes uninsured.
pub fn Holding.value_cents(self, price: GoldPrice) -> i128 {
  (i128(@pure_gold_ug) * price + micrograms_per_gram - 1) / micrograms_per_gram + @stones_cents
}

pub fn Holding.is_covered(self, price: GoldPrice, insured: Cents) -> Bool {
  // The exact value, in millionths of a cent, is within the insured one.
  claim result == (@pure_gold_ug * price + @stones_cents * 1_000_000 <= insured * 1_000_000)

  @value_cents(price) <= insured
}

expect Holding { pure_gold_ug: 7_500_000, stones_cents: 25_000 }.value_cents(10_000) == 100_000
expect not Holding { pure_gold_ug: 1, stones_cents: 0 }.is_covered(1, 0)
