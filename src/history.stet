// The record of who did what to each packet. An artisan's account is the entries in it.
import json { Json }
import ./ledger { Entry }
import ./packet { Note, Ruling, StageName }
import ./weighing { Concern, Weighing }

pub data Remark is Json { note: Note }

pub type Action =
  | post
  | claim_packet
  | release
  | issue(Weighing)
  | receive(Weighing)
  | hand_back(Weighing)
  | check_in(Weighing)
  | hold(Remark)
  | rule(Ruling)
  | join

pub Action is Json {
  tag = :member("type")
  claim_packet as "claim"
  hand_back as "return"
  check_in as "check-in"
}

pub data Event is Json {
  at: Moment,
  by: Text,  // a member's id
  action: Action,
  artisan: Text?,    // whose job this was part of
  stage: StageName,  // where it left the packet
  concerns: List<Concern>,
  entry: Entry?,  // what it added to the artisan's account
}

// How much this adds to the pure gold that this artisan has yet to account for.
pub fn Event.outstanding_ug(self, artisan: Str) -> Int {
  if @artisan == artisan and @entry is some(entry) { entry.outstanding_ug() } else { 0 }
}
