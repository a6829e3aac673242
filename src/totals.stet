// The totals of an artisan's statement, in micrograms of pure gold.
import json { Json }
import ./ledger { Entry }

// `opening_ug` and `closing_ug` are the gold that the artisan has yet to account for, at each end
// of the period.
pub type Totals {
  pub readonly opening_ug: Int = 0,
  pub readonly issued_ug: Int = 0,
  pub readonly added_ug: Int = 0,
  pub readonly returned_ug: Int = 0,
  pub readonly scrap_ug: Int = 0,
  pub readonly loss_ug: Int = 0,
  pub readonly closing_ug: Int = 0,
  pub readonly charged_ug: Int = 0,  // the loss that the artisan bears, less any refunds
  pub readonly missing_stones: Int = 0,
  pub readonly charged_stones_cents: Int = 0,
}
  claim @opening_ug + @issued_ug + @added_ug == @returned_ug + @scrap_ug + @loss_ug + @closing_ug

pub Totals is Json

pub fn Totals.new() -> Totals { Totals {} }

// Takes in an entry from before the period.
pub fn Totals.bring_forward(edit self, entry: Entry) {
  claim every column: Column {
    @figure(column) == (old self).figure(column) + share_before(entry, column)
  }

  @opening_ug += entry.outstanding_ug()
  @closing_ug += entry.outstanding_ug()
}

// Takes in an entry from the period.
pub fn Totals.add(edit self, entry: Entry) {
  claim every column: Column {
    @figure(column) == (old self).figure(column) + share_within(entry, column)
  }

  fineness = entry.fineness
  @closing_ug += entry.outstanding_ug()
  match entry.movement {
    :issued(issued) => @issued_ug += issued.metal_mg * fineness
    :settled(settled) => {
      @added_ug += settled.metal.added_mg * fineness
      @returned_ug += settled.metal.returned_mg * fineness
      @scrap_ug += settled.metal.scrap_mg * fineness
      @loss_ug += settled.metal.loss_mg * fineness
      @charged_ug += settled.charged_mg * fineness
      @missing_stones += settled.missing_stones
      @charged_stones_cents += settled.charged_stones_cents
    }
    :refunded(refunded) => {
      @charged_ug -= refunded.metal_mg * fineness
      @charged_stones_cents -= refunded.stones_cents
    }
  }
}

// Solder is the artisan's own gold, so it's to their credit. If this is negative, the workshop
// owes them.
pub fn Totals.owed_ug(self) -> Int {
  claim result == @figure(:owed)

  @charged_ug - @added_ug
}

// What the claims about a statement mean: each of its figures, and what an entry adds to it.

pub type Column =
  | opening
  | issued
  | added
  | returned
  | scrap
  | loss
  | closing
  | charged
  | missing_stones
  | charged_stones
  | owed

pub spec fn Totals.figure(self, column: Column) -> Int {
  match column {
    :opening => @opening_ug
    :issued => @issued_ug
    :added => @added_ug
    :returned => @returned_ug
    :scrap => @scrap_ug
    :loss => @loss_ug
    :closing => @closing_ug
    :charged => @charged_ug
    :missing_stones => @missing_stones
    :charged_stones => @charged_stones_cents
    :owed => @charged_ug - @added_ug
  }
}

pub spec fn share_within(entry: Entry, column: Column) -> Int {
  fineness = entry.fineness
  match entry.movement {
    :issued(issued) => if column is :issued | :closing { issued.metal_mg * fineness } else { 0 }
    :settled(job) => match column {
      :opening | :issued => 0
      :added => job.metal.added_mg * fineness
      :returned => job.metal.returned_mg * fineness
      :scrap => job.metal.scrap_mg * fineness
      :loss => job.metal.loss_mg * fineness
      :closing => -job.metal.issued_mg * fineness
      :charged => job.charged_mg * fineness
      :missing_stones => job.missing_stones
      :charged_stones => job.charged_stones_cents
      :owed => (job.charged_mg - job.metal.added_mg) * fineness
    }
    :refunded(refunded) => match column {
      :charged | :owed => -refunded.metal_mg * fineness
      :charged_stones => -refunded.stones_cents
      else => 0
    }
  }
}

// All that's left of an earlier entry is the gold that's still out.
pub spec fn share_before(entry: Entry, column: Column) -> Int {
  if column is :opening | :closing { share_within(entry, :closing) } else { 0 }
}
