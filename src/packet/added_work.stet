// Adding work to a packet that nobody has.
part of packet

// Refuses a packet that can't take more work. That includes a held one, since putting it on the
// board would lift the hold with no ruling.
pub fn Packet.check_takes_work(self) {
  claim succeeds == (@stage is :open | :finished | :withdrawn)

  is_mid_job = @stage is :held(hold) and hold.artisan is not none and hold.by_workshop is none
  if is_mid_job { fail refuse(:wrong_stage) }
  if @stage is not :open | :finished | :withdrawn { fail @stage.out_of_turn() }
}

pub type AddedRoute = Route where not it.is_empty()

// Puts these operations ahead of all that the packet has left, and puts it on the board.
pub fn Packet.add_work(edit self, route: AddedRoute) {
  claim succeeds
    == (old @stage is :open | :finished | :withdrawn and route.size + (old @to_do).size <= 50)
  claim if succeeds {
    self == Packet { ..old self, to_do: route + old @to_do, stage: :open }
  }

  // Whatever is asked for, a job that's under way or in doubt isn't disturbed.
  claim if (old @stage).artisan() is not none or old @stage is :held(_) { self == old self }

  @check_takes_work()
  check_length(route.size + @to_do.size, :route_too_long)
  @to_do = route + @to_do
  @stage = :open
}
