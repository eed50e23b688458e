// A pool that has to change size, and the order in which such resizes are made.
import ./names { SortKey }
import ./service { Count, Service, Today, max_count }

// The most that one service can open in all.
pub const max_pool = max_count * max_count

// Both sizes are per instance. `name_key` breaks ties by the service's name.
pub data Resize { service: Service, from: Today, to: Count, name_key: SortKey }

pub fn Resize.is_cut(self) -> Bool { @to < @from }

// What the new instances open between them.
pub fn Resize.new_total(self) -> Int { @service.instances * @to }

// This is negative for a rise.
pub fn Resize.freed(self) -> Int { @service.instances * @from - @new_total() }

pub fn restart_order(resize: Resize) -> (Int, SortKey) { (-resize.freed(), resize.name_key) }

pub fn redeploy_order(resize: Resize) -> (Int, SortKey) { (resize.new_total(), resize.name_key) }
