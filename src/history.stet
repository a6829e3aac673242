// The record of who did what to each packet. An artisan's account is the entries in it.
import json { Json }
import ./ledger { Entry }
import ./packet { Note, Progress, Ruling, StageName }
import ./route { AddedNames }
import ./weighing { Concern, Split, Weighing }

pub data Remark is Json { note: Note }

pub data AddedWork is Json { route: AddedNames, note: Note }

// Too much is refused as `more_than_charged`, so this has no limit.
pub type Amount = Int where it >= 0

pub data Refund is Json {
  artisan: Text,
  note: Note,
  metal_mg: Amount = 0,
  stones_cents: Amount = 0,
} where metal_mg > 0 or stones_cents > 0, "give `metal_mg` or `stones_cents`"

// Each of these but a refund is a step, which changes its packet.
pub type Action =
  | post
  | claim_packet
  | release
  | issue(Weighing)
  | receive(Weighing)
  | hand_back(Weighing)
  | check_in(Weighing)
  | hold(Remark)
  | rule(Ruling)
  | join
  | resume(Remark)
  | split(Split)  // A part's first event has just its own weighing.
  | add_work(AddedWork)
  | refund(Refund)

pub Action is Json {
  tag = :member("type")
  claim_packet as "claim"
  hand_back as "return"
  check_in as "check-in"
  add_work as "add-work"
}

pub data Event is Json {
  at: Moment,
  by: Text,  // a member's id
  action: Action,
  artisan: Text?,    // whose job this was part of, or whom it refunded
  stage: StageName,  // where it left the packet
  concerns: List<Concern>,
  entry: Entry?,  // what it added to the artisan's account
}

// How far this event took its job, or none if it was no step of a handover.
pub fn Event.progress(self) -> Progress? {
  match @action {
    :issue(_) => :issued
    :receive(_) => if @stage is :at_bench { :received } else { :issued }
    :hand_back(_) | :check_in(_) => :returned
    :post | :claim_packet | :release | :hold(_) | :rule(_) | :join | :resume(_) | :split(_) => none
    :add_work(_) | :refund(_) => none
  }
}

// How much this adds to the pure gold that this artisan has yet to account for.
pub fn Event.outstanding_ug(self, artisan: Str) -> Int {
  if @artisan == artisan and @entry is some(entry) { entry.outstanding_ug() } else { 0 }
}
