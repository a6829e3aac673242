// The account of some metal, which always adds up.
import json { Json }
import server/store
import ./terms { Milligrams }

// Parts of pure gold in a thousand, such as 750 for 18 carats. So milligrams times fineness is
// exactly the micrograms of pure gold, and nothing is ever rounded.
pub type Fineness = Int where 1 <= it <= 1_000

// What became of some metal, over one job or over a packet's whole life. A negative loss is a gain.
pub type Balance {
  pub readonly issued_mg: Milligrams,
  pub readonly added_mg: Size,
  pub readonly returned_mg: Milligrams,
  pub readonly scrap_mg: Size,
  pub readonly loss_mg: Int,
}
  claim @issued_mg + @added_mg == @returned_mg + @scrap_mg + @loss_mg

pub Balance is Json
pub Balance is store.Row

// Whatever wasn't returned or scrapped is the loss.
pub fn Balance.new(
  issued_mg: Milligrams,
  returned_mg: Milligrams,
  added_mg: Milligrams = 0,
  scrap_mg: Milligrams = 0,
) -> Balance {
  loss_mg = issued_mg + added_mg - returned_mg - scrap_mg
  Balance { issued_mg, added_mg, returned_mg, scrap_mg, loss_mg }
}

// Extends this account by the next thing that happened to the same metal.
pub fn Balance.followed_by(self, next: Balance) -> Balance {
  require next.issued_mg == @returned_mg

  Balance {
    issued_mg: @issued_mg,
    added_mg: @added_mg + next.added_mg,
    returned_mg: next.returned_mg,
    scrap_mg: @scrap_mg + next.scrap_mg,
    loss_mg: @loss_mg + next.loss_mg,
  }
}

test "two jobs on the same metal add up" {
  cast = Balance(issued_mg: 10_000, returned_mg: 7_000, scrap_mg: 2_850)
  soldered = Balance(issued_mg: 7_000, returned_mg: 7_090, added_mg: 100)
  both = cast.followed_by(soldered)
  expect (cast.loss_mg, soldered.loss_mg, both.loss_mg) == (150, 10, 160)
  expect (both.issued_mg, both.added_mg, both.returned_mg, both.scrap_mg)
    == (10_000, 100, 7_090, 2_850)
}
