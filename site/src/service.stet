// A service that uses the database, and the numbers that describe it.

// These are far beyond any real database, and keep every figure short enough for a phone.
pub const max_limit = 999_999
pub const max_count = 9_999

// No browser could hold this many. It only tells the prover that a sum over them can't overflow.
pub const max_services = 1_000_000_000

pub type Limit = Int where 1 <= it <= max_limit

// A number of instances, or of connections for one instance.
pub type Count = Int where 1 <= it <= max_count

// `minimum` is the least that one instance can run on, and `wanted` is what it would like.
pub data Service { key id: Int, name: Text, instances: Count, minimum: Count, wanted: Count }
  where minimum <= wanted
