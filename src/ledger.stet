// The entries in an artisan's account. Each job has one as it goes out, and one as it's settled,
// and each refund has one.
import json { Json }
import ./metal { Balance, Fineness }
import ./terms { Milligrams, Name }

pub data Issued is Json { metal_mg: Milligrams }

pub data Settlement is Json {
  metal: Balance,
  normal_loss_mg: Milligrams,
  missing_stones: Size = 0,

  // Only a ruling charges anything.
  charged_mg: Size = 0,
  charged_stones_cents: Size = 0,
}

pub data Refunded is Json { metal_mg: Size, stones_cents: Size }

pub type Movement = issued(Issued) | settled(Settlement) | refunded(Refunded)
pub Movement is Json { tag = :member("type") }

// A refund has no operation, since it may be for the charges of several jobs.
pub data Entry is Json { operation: Name?, fineness: Fineness, movement: Movement }

// How much this adds to the pure gold that the artisan has yet to account for.
pub fn Entry.outstanding_ug(self) -> Int {
  match @movement {
    :issued(issued) => issued.metal_mg * @fineness
    :settled(settled) => -settled.metal.issued_mg * @fineness
    :refunded(_) => 0
  }
}

pub fn Entry.charges_something(self) -> Bool {
  @movement is :settled(settled) and (settled.charged_mg > 0 or settled.charged_stones_cents > 0)
}

// What an artisan has been charged, less what they've been refunded.
pub data Charges { metal_mg: Int = 0, stones_cents: Int = 0 }

pub fn Entry.charges(self) -> Charges {
  match @movement {
    :issued(_) => Charges {}
    :settled(job) => Charges { metal_mg: job.charged_mg, stones_cents: job.charged_stones_cents }
    :refunded(back) => Charges { metal_mg: -back.metal_mg, stones_cents: -back.stones_cents }
  }
}
