// A service that uses the database, and the numbers that describe it.
import json { Json }

// These are far beyond any real database, and keep every figure short enough for a phone.
pub const max_limit = 999_999
pub const max_count = 9_999
pub const max_name_length = 40

// No browser could hold this many. It only tells the prover that a sum over them can't overflow.
pub const max_services = 1_000_000_000

pub type Limit = Int where 1 <= it <= max_limit

// A number of instances, or of connections for one instance.
pub type Count = Int where 1 <= it <= max_count

// The pool size that each instance runs with now. It's 0 for a service that isn't running yet.
pub type Today = Int where 0 <= it <= max_count

pub type Name = Text where not it.is_blank() and it.char_count() <= max_name_length

// `minimum` is the least that one instance can run on, and `wanted` is what it would like.
// `today` is none while it's blank, as it is in a save or a link from before it was added.
pub data Service {
  key id: Int,
  name: Name,
  instances: Count,
  minimum: Count,
  wanted: Count,
  today: Today? = none,
} where minimum <= wanted

pub Service is Json

// A service can't like less than it needs, so a higher minimum takes `wanted` up with it.
pub fn Service.with_minimum(self, minimum: Count) -> Service {
  Service { ..self, minimum, wanted: max(@wanted, minimum) }
}

// A minimum is a fact about the service, so wanting less never lowers it.
pub fn Service.with_wanted(self, wanted: Count) -> Service {
  Service { ..self, wanted: max(wanted, @minimum) }
}
