// A packet of metal and stones, and the steps that take it along its route. Nothing here knows of
// HTTP or of storage.
import json
import server/store
import ./insurance { Holding }
import ./metal { Balance, Fineness }
import ./refusal { refuse }
import ./stones { Lots }
import ./terms { Craft, Milligrams, Operation }

pub type Description = Text where 1 <= it.size <= 2_000

pub const max_operations = 50

// Each operation's terms are copied when the packet is posted, so they can't change under a job.
pub type Route = List<Operation> where it.size <= max_operations

pub type Stage =
  | open           // on the board, waiting for its next operation
  | claimed(Text)  // by this artisan, and still in the workshop
  | finished

pub type StageName = open | claimed | finished
pub StageName is json.Json

pub fn Stage.label(self) -> StageName {
  match self {
    :open => :open
    :claimed(_) => :claimed
    :finished => :finished
  }
}

// The artisan against whose insurance the packet counts.
pub fn Stage.artisan(self) -> Text? {
  match self {
    :claimed(artisan) => artisan
    :open | :finished => none
  }
}

pub type Packet {
  pub readonly description: Description,
  pub readonly fineness: Fineness,
  pub readonly account: Balance,  // from when it was posted until it was last weighed
  pub readonly stones: Lots,
  pub readonly to_do: Route,
  pub readonly stage: Stage,
}

pub Packet is store.Row

pub fn Packet.new(
  take description: Description,
  fineness: Fineness,
  gross_mg: Milligrams,
  take lots: Lots,
  take route: Route,
) -> Packet {
  metal_mg = metal_in(gross_mg, lots)
  stage = stage_before(route)
  account = Balance(issued_mg: metal_mg, returned_mg: metal_mg)
  Packet { description, fineness, account, stones: lots, to_do: route, stage }
}

// Set stones can't be weighed apart, so a packet is always weighed whole.
fn metal_in(gross_mg: Milligrams, lots: Lots) -> Milligrams {
  Milligrams.of(gross_mg - stones.weight_mg(lots)) else fail refuse(:lighter_than_stones)
}

fn stage_before(to_do: Route) -> Stage {
  if to_do.is_empty() { :finished } else { :open }
}

pub fn Packet.metal_mg(self) -> Milligrams { @account.returned_mg }

pub fn Packet.gross_mg(self) -> Int { @metal_mg() + stones.weight_mg(@stones) }

pub fn Packet.holding(self) -> Holding {
  Holding { pure_gold_ug: @metal_mg() * @fineness, stones_cents: stones.value_cents(@stones) }
}

pub fn Packet.suits(self, crafts: [Craft]) -> Bool {
  @to_do.first() is some(operation) and crafts.has(operation.craft)
}

pub fn Packet.claim_for(edit self, artisan: Str, crafts: [Craft]) {
  if @stage is not :open { fail refuse(:not_on_board) }
  if not @suits(crafts) { fail refuse(:wrong_craft) }
  @stage = :claimed(artisan)
}

pub fn Packet.release(edit self) {
  if @stage is not :claimed(_) { fail refuse(:wrong_stage) }
  @stage = :open
}
