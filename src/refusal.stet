// The reasons that the rules refuse something, and what a client is told of each.
import error

pub table Refusal     | status: u16 | message: Literal {
  lighter_than_stones | 422         | "The gross weight is less than the weight of the stones."
  unknown_operation   | 422         | "The route names an operation that the owner hasn't set."
}

pub fn refuse(refusal: Refusal) -> error.Error {
  error.new(refusal.status, "{refusal.message}", code: "{refusal}")
}
