// A route is the operations that a packet has left to do. Every test of its length is here.
import ./refusal { Refusal, refuse }
import ./terms { Name, Operation }

pub const max_operations = 50

// Each operation's terms are copied as it's put on the route, so they can't change under a job.
pub type Route = List<Operation> where it.size <= max_operations

// How a request names a route. A body that doesn't fit gets 400, with a message that's made from
// the `where`, so added work has a type of its own.
pub type RouteNames = List<Name> where it.size <= max_operations
pub type AddedNames = List<Name> where 1 <= it.size <= max_operations

// A join, a split and added work each have their own refusal for a route that would be too long.
pub fn check_length(operation_count: Int, too_long: Refusal) {
  if operation_count > max_operations { fail refuse(too_long) }
}
