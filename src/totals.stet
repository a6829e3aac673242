// The totals of an artisan's statement, in micrograms of pure gold.
import json { Json }
import ./ledger { Entry }

// `opening_ug` and `closing_ug` are the gold that the artisan has yet to account for, at each end
// of the period.
pub type Totals {
  pub readonly opening_ug: Int = 0,
  pub readonly issued_ug: Int = 0,
  pub readonly added_ug: Int = 0,
  pub readonly returned_ug: Int = 0,
  pub readonly scrap_ug: Int = 0,
  pub readonly loss_ug: Int = 0,
  pub readonly closing_ug: Int = 0,
  pub readonly charged_ug: Int = 0,  // the part of the loss that the artisan bears
  pub readonly missing_stones: Int = 0,
  pub readonly charged_stones_cents: Int = 0,
}
  claim @opening_ug + @issued_ug + @added_ug == @returned_ug + @scrap_ug + @loss_ug + @closing_ug

pub Totals is Json

pub fn Totals.new(opening_ug: Int) -> Totals { Totals { opening_ug, closing_ug: opening_ug } }

pub fn Totals.add(edit self, entry: Entry) {
  fineness = entry.fineness
  @closing_ug += entry.outstanding_ug()
  match entry.movement {
    :issued(issued) => @issued_ug += issued.metal_mg * fineness
    :settled(settled) => {
      @added_ug += settled.metal.added_mg * fineness
      @returned_ug += settled.metal.returned_mg * fineness
      @scrap_ug += settled.metal.scrap_mg * fineness
      @loss_ug += settled.metal.loss_mg * fineness
      @charged_ug += settled.charged_mg * fineness
      @missing_stones += settled.missing_stones
      @charged_stones_cents += settled.charged_stones_cents
    }
  }
}

// Solder is the artisan's own gold, so it's to their credit. If this is negative, the workshop
// owes them.
pub fn Totals.owed_ug(self) -> Int { @charged_ug - @added_ug }
