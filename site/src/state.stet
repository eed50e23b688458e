// The plan that's on the page, and the only functions that change it.
import ./allocation { Allocation }
import ./filling { allocate }
import ./plan { Setting, sample }
import ./service { Limit }

pub var current = sample
pub live outcome = allocate(@current.services, @current.limit)

// This is none if the minimums don't fit, so no view can show an allocation then.
pub live allocated = if @outcome is :shared(shares) {
  Allocation(shares, @current.limit)
} else {
  none
}

pub live shares = @allocated?.shares else []

pub fn set_limit(limit: Limit) { @current.limit = limit }

pub fn adjust(id: Int, setting: Setting) { @current.adjust(id, setting) }

pub fn add_service() -> Int { @current.add() }

pub fn remove_service(id: Int) { @current.remove(id) }
