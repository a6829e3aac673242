// The reasons that the rules refuse something, and what a client is told of each. Two reasons may
// share a code.
import error

pub table Refusal      | status: u16 | code: Literal         | message: Literal {
  lighter_than_stones  | 422         | "lighter_than_stones" | "The gross weight is less than the weight of the stones."
  unknown_operation    | 422         | "unknown_operation"   | "The route names an operation that the owner hasn't set."
  no_rates             | 409         | "no_rates"            | "The owner hasn't set the price of gold."
  not_on_board         | 409         | "not_on_board"        | "The packet isn't on your board."
  over_insured_value   | 409         | "over_insured_value"  | "The artisan would hold more than they're insured for."
  wrong_stage          | 409         | "wrong_stage"         | "That isn't the packet's next step."
  wrong_artisan        | 409         | "wrong_artisan"       | "Another artisan has claimed the packet."
  wrong_craft          | 409         | "wrong_craft"         | "The artisan no longer has the craft that the packet needs."
  artisan_shut         | 409         | "artisan_shut"        | "The artisan's account is shut."
  wrong_lots           | 422         | "wrong_lots"          | "Give one count for each of the packet's lots of stones."
  held                 | 409         | "held"                | "The packet is held until the owner rules."
  extra_stone          | 422         | "extra_stone"         | "A ruling can't add a stone. Post it in a packet of its own."
  no_job               | 409         | "no_job"              | "No artisan had the packet when it was held."
  more_than_charged    | 422         | "more_than_charged"   | "That's more than is left of the artisan's charges on this packet."
  mixed_fineness       | 409         | "mixed_fineness"      | "All the metal in a piece must have the same fineness."
  piece_too_large      | 409         | "piece_too_large"     | "A piece may weigh 100 kg, and have 100 lots of stones."
  piece_route_too_long | 422         | "piece_too_large"     | "A piece may have 50 operations to do, counting its components'."
  split_too_large      | 422         | "split_too_large"     | "A part may have 50 operations, and the parts may total 100 kg and 10,000 stones a lot."
  route_too_long       | 422         | "route_too_long"      | "A packet may have 50 operations to do."
  not_invited          | 403         | "not_invited"         | "Joining takes an unused invitation from the last seven days."
  own_account          | 409         | "own_account"         | "An owner can't shut or reopen their own account, or a later owner's."
}

pub fn refuse(refusal: Refusal) -> error.Error {
  error.new(refusal.status, "{refusal.message}", code: "{refusal.code}")
}
