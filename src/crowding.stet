// A connection holds memory for as long as its client takes to read. When that crowds out what a
// removal needs, removals and the pages that keep up come first.
import ./broker
import ./budget { crowded_percent, overcrowded_percent, queuing_percent, slack }
import ./senders { Senders }
import ./turns { Turns }
import ./waiting { Waiter, Waiters, keep_trying, tick }

// What the connections held when something was last added. The check for room counted that much, so
// only what they take beyond it can crowd the broker.
pub shared port Counted = Baseline { get, set }

pub type Baseline { bytes: Int = 0 }

pub fn Baseline.new() -> Baseline { Baseline {} }

fn Baseline.get(self) -> Int { @bytes }

fn Baseline.set(edit self, bytes: Int) { @bytes = bytes }

// Call this when the check for room has let something be added.
pub fn reset_baseline() { Counted.set(budget.memory_of_connections()) }

// Whether the connections have taken memory that a removal may need, or so many are sending that a
// publish would never get its room if more could join them.
pub fn is_crowded() -> Bool {
  would_pass(crowded_percent, 0) or (Waiters.has(:publish) and Senders.memory() > slack())
}

fn would_pass(percent: Int, bytes: Int) -> Bool {
  if Waiters.has(:removal) { return true }
  needed = broker.bytes_for_removal()
  budget.memory_in_use() + needed + bytes > budget.share(percent) and has_crowd()
}

// A large publish can fill memory too, and so can what the runtime keeps after a flood. With no
// crowd, turning clients away would free none of that, and would shut out editors for good.
fn has_crowd() -> Bool {
  not Senders.is_empty() or budget.memory_of_connections() > Counted.get() + budget.least_crowd()
}

// Call this before a connection takes memory for work that can't be refused. Hundreds may be about
// to, and nobody knows yet which of them will stall.
pub fn wait_for_memory(bytes: fn() -> Int) {
  if must_wait(bytes) { _ = keep_trying(tick, () => not must_wait(bytes)) }
}

fn must_wait(bytes: fn() -> Int) -> Bool {
  is_crowded() and would_pass(overcrowded_percent, bytes())
}

// Whether updates of any length may be sent now, if working them out takes `bytes`.
pub fn has_room_to_send(bytes: Int) -> Bool { Turns.is_empty() and fits_in_turn(bytes) }

// Nobody waits on a broker that isn't about to be crowded, since nobody would be cut off for them.
fn fits_in_turn(bytes: Int) -> Bool {
  taken = Senders.newly_taken_memory() + senders.bytes_to_send
  not would_pass(crowded_percent, taken) or not would_pass(queuing_percent, taken + bytes)
}

// A few always go ahead, or updates would stop for good on a broker with many idle connections.
pub fn wait_for_turn(bytes: fn() -> Int) {
  turns.take_turn(() => {
    if not may_take_turn(bytes) { _ = keep_trying(tick, () => may_take_turn(bytes)) }
  })
}

fn may_take_turn(bytes: fn() -> Int) -> Bool {
  fits_in_turn(bytes()) or (Senders.memory() <= slack() and not must_wait(bytes))
}

// Repeats a removal until it succeeds, and has it be the next to get what memory comes free.
// Returns false if that's no use.
pub fn retry_removal<E>(attempt: fn() -> Bool fails E) -> Bool fails E {
  _waiter = Waiter(:removal)
  keep_trying(500ms, attempt)
}
