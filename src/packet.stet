// A packet of metal and stones, and the steps that take it along its route. Nothing here knows of
// HTTP or of storage.
import json
import server/store
import ./metal { Balance, Fineness }
import ./refusal { refuse }
import ./stones { Lots }
import ./terms { Milligrams, Operation }

pub type Description = Text where 1 <= it.size <= 2_000

pub const max_operations = 50

// Each operation's terms are copied when the packet is posted, so they can't change under a job.
pub type Route = List<Operation> where it.size <= max_operations

pub type Stage =
  | open  // on the board, waiting for its next operation
  | finished

pub type StageName = open | finished
pub StageName is json.Json

pub fn Stage.label(self) -> StageName {
  match self {
    :open => :open
    :finished => :finished
  }
}

pub type Packet {
  pub readonly description: Description,
  pub readonly fineness: Fineness,
  pub readonly account: Balance,  // from when it was posted until it was last weighed
  pub readonly stones: Lots,
  pub readonly to_do: Route,
  pub readonly stage: Stage,
}

pub Packet is store.Row

pub fn Packet.new(
  take description: Description,
  fineness: Fineness,
  gross_mg: Milligrams,
  take lots: Lots,
  take route: Route,
) -> Packet {
  metal_mg = metal_in(gross_mg, lots)
  stage = stage_before(route)
  account = Balance(issued_mg: metal_mg, returned_mg: metal_mg)
  Packet { description, fineness, account, stones: lots, to_do: route, stage }
}

// Set stones can't be weighed apart, so a packet is always weighed whole.
fn metal_in(gross_mg: Milligrams, lots: Lots) -> Milligrams {
  Milligrams.of(gross_mg - stones.weight_mg(lots)) else fail refuse(:lighter_than_stones)
}

fn stage_before(to_do: Route) -> Stage {
  if to_do.is_empty() { :finished } else { :open }
}

pub fn Packet.metal_mg(self) -> Milligrams { @account.returned_mg }

pub fn Packet.gross_mg(self) -> Int { @metal_mg() + stones.weight_mg(@stones) }
