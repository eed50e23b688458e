// A pool that has to change size, and the order in which such changes are made.
import ./service { Count, Service, Today, max_count }

// The most that one service can open in all.
pub const max_pool = max_count * max_count

// Both sizes are per instance. `name_key` is the service's name as it's read, which breaks ties.
pub data Change { service: Service, from: Today, to: Count, name_key: Text }

pub fn Change.is_cut(self) -> Bool { @to < @from }

// What the new instances open between them.
pub fn Change.new_total(self) -> Int { @service.instances * @to }

// This is negative for a rise.
pub fn Change.freed(self) -> Int { @service.instances * @from - @new_total() }

pub fn restart_order(change: Change) -> (Int, Text) { (-change.freed(), change.name_key) }

pub fn redeploy_order(change: Change) -> (Int, Text) { (change.new_total(), change.name_key) }
