// Returns the packet with some fields replaced, as only a faulty route would. It's for the tests
// that break the rules on stored data.
pub fn forged(
  packet: Packet,
  stage: Stage? = none,
  account: Balance? = none,
  lots: Lots? = none,
  to_do: Route? = none,
  fineness: Fineness? = none,
  split_from: Text? = none,
) -> Packet {
  Packet {
    ..packet,
    stage: stage else packet.stage,
    account: account else packet.account,
    stones: lots else packet.stones,
    to_do: to_do else packet.to_do,
    fineness: fineness else packet.fineness,
    split_from: split_from else packet.split_from,
  }
}
