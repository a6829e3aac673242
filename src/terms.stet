// The terms that the owner sets: who works for the workshop, what each operation may lose, and what
// gold is worth.
import json { Json }

pub type Name = Text where 1 <= it.size <= 200

// Euro cents, up to ten billion euros.
pub type Cents = Int where 0 <= it <= 1_000_000_000_000

// Up to 100 kg.
pub type Milligrams = Int where 0 <= it <= 100_000_000

// Hundredths of a percent.
pub type BasisPoints = Int where 0 <= it <= 10_000

// Euro cents for a gram of pure gold.
pub type GoldPrice = Int where 1 <= it <= 10_000_000

pub type Craft = caster | setter | polisher
pub Craft is Json

pub type Crafts = List<Craft> where it.size <= 3

pub data Artisan is Json { name: Name, crafts: Crafts, insured_cents: Cents }

pub const default_max_scrap_bp = 5_000

pub data Operation is Json {
  name: Name,
  craft: Craft,
  normal_loss_bp: BasisPoints,  // of the metal that's issued
  max_solder_mg: Milligrams,
  max_scrap_bp: BasisPoints = default_max_scrap_bp,  // also of the metal that's issued
}

// Rounds down, so any loss above this is above the exact rate.
pub fn Operation.normal_loss_mg(self, issued_mg: Milligrams) -> Milligrams {
  issued_mg * @normal_loss_bp / 10_000
}

// This rounds down too.
pub fn Operation.max_scrap_mg(self, issued_mg: Milligrams) -> Milligrams {
  issued_mg * @max_scrap_bp / 10_000
}

pub data Rates is Json {
  gold_cents_per_gram: GoldPrice,
  scale_tolerance_mg: Milligrams,  // how far two weighings of the same thing may differ
}
