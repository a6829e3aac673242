// Where a packet is, and who answers for it there.
part of packet

// Why a packet waits for the owner, with the weighings that raised the doubt.
pub data Hold is json.Json {
  concerns: List<Concern>,
  artisan: Text? = none,  // none if it hadn't left the workshop
  by_workshop: Weighing? = none,
  by_artisan: Weighing? = none,
}

// At each handover, the side that gives weighs first. A case's Text is the artisan's id.
pub type Stage =
  | open                       // on the board, waiting for its next operation
  | claimed(Text)              // still in the workshop
  | issued(Text)               // weighed out by the workshop
  | at_bench(Text)             // weighed in by the artisan
  | returning(Text, Weighing)  // weighed out by the artisan
  | held(Hold)
  | finished
  | withdrawn          // taken off its route by the owner
  | joined(Text)       // into the piece with this id, which now has its metal and stones
  | split(List<Text>)  // into the parts with these ids, which now have its metal and stones

pub type StageName =
  | open
  | claimed
  | issued
  | at_bench
  | returning
  | held
  | finished
  | withdrawn
  | joined
  | split

pub StageName is json.Json

pub fn Stage.label(self) -> StageName {
  match self {
    :open => :open
    :claimed(_) => :claimed
    :issued(_) => :issued
    :at_bench(_) => :at_bench
    :returning(_, _) => :returning
    :held(_) => :held
    :finished => :finished
    :withdrawn => :withdrawn
    :joined(_) => :joined
    :split(_) => :split
  }
}

// The artisan against whose insurance the packet counts.
pub fn Stage.artisan(self) -> Text? {
  claim every id: Text {
    (result == id) == (self == :claimed(id) or is_out_with(self, id))
  }

  match self {
    :claimed(artisan) | :issued(artisan) | :at_bench(artisan) | :returning(artisan, _) => artisan
    :held(hold) => hold.artisan
    :open | :finished | :withdrawn | :joined(_) | :split(_) => none
  }
}

// The artisan who has been given the packet, and has yet to account for it.
pub fn Stage.out_with(self) -> Text? {
  claim every id: Text { (result == id) == is_out_with(self, id) }

  if self is :claimed(_) { none } else { @artisan() }
}

// A packet is an artisan's from when it's weighed out to them until it's weighed in or ruled on.
spec fn is_out_with(stage: Stage, id: Text) -> Bool {
  stage == :issued(id)
    or stage == :at_bench(id)
    or (stage is :returning(artisan, _) and artisan == id)
    or (stage is :held(hold) and hold.artisan == id)
}

pub fn Stage.hold(self) -> Hold? {
  if self is :held(hold) { hold } else { none }
}

// The failure for a step that can't be taken from this stage.
fn Stage.out_of_turn(self) -> error.Error {
  refuse(if self is :held(_) { :held } else { :wrong_stage })
}
