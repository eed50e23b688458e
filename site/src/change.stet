// A pool that has to change size, and the order in which such changes are made.
import ./names { SortKey }
import ./service { Count, Service, Today, max_count }

// The most that one service can open in all.
pub const max_pool = max_count * max_count

// Both sizes are per instance. `name_key` breaks ties by the service's name.
pub data Change { service: Service, from: Today, to: Count, name_key: SortKey }

pub fn Change.is_cut(self) -> Bool { @to < @from }

// What the new instances open between them.
pub fn Change.new_total(self) -> Int { @service.instances * @to }

// This is negative for a rise.
pub fn Change.freed(self) -> Int { @service.instances * @from - @new_total() }

pub fn restart_order(change: Change) -> (Int, SortKey) { (-change.freed(), change.name_key) }

pub fn redeploy_order(change: Change) -> (Int, SortKey) { (change.new_total(), change.name_key) }
