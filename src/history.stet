// The record of who did what to each packet.
import json { Json }
import ./packet { StageName }
import ./weighing { Concern, Weighing }

pub type Note = Text where 1 <= it.size <= 2_000
pub data Remark is Json { note: Note }

pub type Action =
  | post
  | claim_packet
  | release
  | issue(Weighing)
  | receive(Weighing)
  | hand_back(Weighing)
  | check_in(Weighing)
  | hold(Remark)

pub Action is Json {
  tag = :member("type")
  claim_packet as "claim"
  hand_back as "return"
  check_in as "check-in"
}

pub data Event is Json {
  at: Moment,
  by: Text,  // a member's id
  action: Action,
  artisan: Text?,    // whose job this was part of
  stage: StageName,  // where it left the packet
  concerns: List<Concern>,
}
