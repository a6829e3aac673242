// The record of who did what to each packet.
import json { Json }
import ./packet { StageName }

pub type Action = post | claim_packet | release
pub Action is Json { claim_packet as "claim" }

pub data Event is Json {
  at: Moment,
  by: Text,  // a member's id
  action: Action,
  artisan: Text?,    // whose job this was part of
  stage: StageName,  // where it left the packet
}
