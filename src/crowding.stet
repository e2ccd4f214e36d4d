// Whether the connections have taken memory that a removal may need. While they have, the broker is
// crowded, and removals and the pages that keep up come first.
import ./broker
import ./budget { crowded_percent, overcrowded_percent, slack }
import ./senders { Senders }
import ./waiting { Waiters, keep_trying, tick }

// What the connections held when something was last added. The check for room counted that much, so
// only what they take beyond it can crowd the broker.
pub shared port Counted = Baseline { get, set }

pub type Baseline { bytes: Int = 0 }

pub fn Baseline.new() -> Baseline { Baseline {} }

fn Baseline.get(self) -> Int { @bytes }

fn Baseline.set(edit self, bytes: Int) { @bytes = bytes }

// Call this when the check for room has let something be added.
pub fn reset_baseline() { Counted.set(budget.memory_of_connections()) }

// A broker is also crowded if so many are sending that a waiting publish would never get its room
// while more could join them.
pub fn is_crowded() -> Bool {
  would_pass(crowded_percent, 0) or (Waiters.has(:publish) and Senders.memory() > slack())
}

// Whether the broker would be so crowded, if it took `bytes` more, that even small work has to
// wait.
pub fn would_be_overcrowded(bytes: fn() -> Int) -> Bool {
  is_crowded() and would_pass(overcrowded_percent, bytes())
}

// Whether a crowd, with `bytes` more and what's kept for a removal, would take the broker past that
// threshold. Every threshold counts as passed while a removal waits, so that it's served first.
pub fn would_pass(percent: Int, bytes: Int) -> Bool {
  if Waiters.has(:removal) { return true }
  needed = broker.bytes_for_removal()
  budget.memory_in_use() + needed + bytes > budget.share(percent) and has_crowd()
}

// A large publish can fill memory too, and so can what the runtime keeps after a flood. With no
// crowd, turning clients away would free none of that, and would shut out editors for good.
fn has_crowd() -> Bool {
  not Senders.is_empty() or budget.memory_of_connections() > Counted.get() + budget.least_crowd()
}

// Call this before a connection takes memory for work that can't be refused. Hundreds may be about
// to, and nobody knows yet which of them will stall.
pub fn wait_while_overcrowded(bytes: fn() -> Int) {
  if would_be_overcrowded(bytes) { _ = keep_trying(tick, () => not would_be_overcrowded(bytes)) }
}
