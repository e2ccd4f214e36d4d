// How the memory limit is shared out, and how much of it is in use. The percentages are of the
// limit, and every other amount is in bytes unless it says that it counts values.
import runtime
import serving

// The thresholds, in the order that a filling broker reaches them.

// Nothing is added once this much is in use.
pub const full_percent = 70

// Tidying makes no more copies. shared_state refuses to add rows from 75%, and a removal may have
// to.
pub const copying_percent = 74

// Clients are turned away or cut off, since the runtime now stops any task that needs much more.
pub const crowded_percent = 75

// Large updates wait their turn, so that they leave room for small ones.
pub const queuing_percent = 77

// Small updates and requests wait too. Well beyond this, the runtime stops even small tasks.
pub const overcrowded_percent = 80

// The margins.

// Growth may go this far past `full_percent`, on the strength of memory that will come back. What
// fills gaps may go twice as far. This much is also always given to sending large updates.
pub fn slack() -> Int { share(1) }

// Connections that have taken more than this since something was last added count as a crowd.
pub fn least_crowd() -> Int { share(1) }

// Less than this isn't worth a pass of tidying.
pub fn worth_tidying() -> Int { share(1) }

// A round of tidying ends when its copies have added the first of these, or add up to the second.
pub fn growth_per_round() -> Int { limit() / 64 }

pub fn copies_per_round() -> Int { limit() / 16 }

// What work takes at worst, for each value that its shapes could hold.

// A publish that moves every interest. It's generous, since that takes about 1,000.
pub const publish_bytes_per_value = 2_500

// Clients are kept from this much of that. Removing links can fill every view and then move all of
// its interests, with no check for memory in between, and that took at most 1,050.
pub const removal_bytes_per_value = 1_250

// A change in an update, with a path as deep as a shape can nest.
pub const change_bytes_per_value = 400

// The result of a `get`, and its part of the shape, with the longest name.
pub const result_bytes_per_value = 250

// The most values that all open shapes may ever hold, which bounds the work of one publish.
pub const max_open_values = 200_000

// A publish can fill in the links of every view at once. So the views may only hold as many values
// as fit in a quarter of memory, or subscribers could make an editor's publish fail.
pub fn open_values_within(memory_limit: Int) -> Size {
  Size(min(max_open_values, memory_limit / 4 / publish_bytes_per_value))
}

// The measurements.

// Only a simulation has no limit, and then no threshold is ever reached.
pub fn limit() -> Int { runtime.read(:memory_limit) else Int.max_value() }

pub fn share(percent: Int) -> Int { limit() / 100 * percent }

// What would outlast the connections, which is mostly the records and the views.
pub fn lasting_memory() -> Int { runtime.read(:memory_long_lived) else 0 }

// A simulation only knows about lasting memory.
pub fn memory_in_use() -> Int { runtime.read(:memory) else lasting_memory() }

pub fn memory_of_connections() -> Int { memory_in_use() - lasting_memory() }

const page_size = 4096

// Whether the broker would be full if it took this much more. `lasts_past` leaves out the
// connections, but a subscriber may stay for good, and a publish can't use the memory that it
// holds.
pub fn would_be_full(bytes: Int) -> Bool {
  serving.lasts_past(full_percent, (bytes + memory_of_connections()).ceil_div(page_size))
}
