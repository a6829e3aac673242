// Adding work to a packet that nobody has.
part of packet

// Puts these operations ahead of all that the packet has left, and puts it on the board. `work` is
// none if it names an unknown operation, since that's refused only once the stage is right.
pub fn Packet.add_work(edit self, work: Route?) {
  require if work is some(route) { not route.is_empty() }
  claim succeeds
    == (old @stage is :open | :finished | :withdrawn
      and work is some(route)
      and route.size + (old @to_do).size <= 50)
  claim if succeeds and work is some(route) {
    self == Packet { ..old self, to_do: route + old @to_do, stage: :open }
  }

  // Whatever is asked for, a job that's under way or in doubt isn't disturbed.
  claim if (old @stage).artisan() is not none or old @stage is :held(_) { self == old self }

  @check_takes_work()
  route = work else fail refuse(:unknown_operation)
  check_length(route.size + @to_do.size, :route_too_long)
  @to_do = route + @to_do
  @stage = :open
}

// Refuses a packet that can't take more work. That includes a held one, since putting it on the
// board would lift the hold with no ruling.
fn Packet.check_takes_work(self) {
  claim succeeds == (@stage is :open | :finished | :withdrawn)

  // A packet gets `wrong_stage` from its claim until its check-in, even if it's held on the way,
  // since lifting that hold may only resume the job. `held` is for one that awaits just a ruling.
  is_mid_job = @stage is :held(hold) and hold.artisan is not none and hold.by_workshop is none
  if is_mid_job { fail refuse(:wrong_stage) }
  if @stage is not :open | :finished | :withdrawn { fail @stage.out_of_turn() }
}
