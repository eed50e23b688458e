// A pool that has to change size, and the order in which such changes are made.
import ./names { as_read }
import ./service { Count, Service, Today }

// Both sizes are per instance.
pub data Change { service: Service, from: Today, to: Count }

pub fn Change.is_cut(self) -> Bool { @to < @from }

// What the new instances open between them.
pub fn Change.new_total(self) -> Int { @service.instances * @to }

// This is negative for a rise.
pub fn Change.freed(self) -> Int { @service.instances * @from - @new_total() }

pub fn restart_order(change: Change) -> (Int, Text) {
  (-change.freed(), as_read(change.service.name))
}

pub fn redeploy_order(change: Change) -> (Int, Text) {
  (change.new_total(), as_read(change.service.name))
}
