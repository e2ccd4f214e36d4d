// A connection holds memory for as long as its client takes to read. When that crowds out what a
// removal needs, removals and the pages that keep up come first.
import serving
import ./broker
import ./budget { crowded_percent, overcrowded_percent, queuing_percent, slack, would_be_full }
import ./senders { Senders }
import ./tidying
import ./turns { Turns }
import ./waiting { Waiter, Waiters, keep_trying, sleep_a_tick, tick }

// A request waits two minutes at most for readers that seem to keep up.
const max_tries = 1_200

// What the connections held when something was last added. The check for room counted that much, so
// only what they take beyond it can crowd the broker.
pub shared port Counted = Baseline { get, set }

pub type Baseline { bytes: Int = 0 }

pub fn Baseline.new() -> Baseline { Baseline {} }

fn Baseline.get(self) -> Int { @bytes }

fn Baseline.set(edit self, bytes: Int) { @bytes = bytes }

// Whether something may be added, if `reserved` bytes are to stay free.
pub fn admit_growth(reserved: Int, fills_gaps: fn() -> Bool) -> Bool {
  claim if result { serving.lasts_past(budget.full_percent, _) returned false }

  is_admitted = not would_be_full(reserved) or not would_be_full(reserved - allowance(fills_gaps()))
  if is_admitted { Counted.set(budget.memory_of_connections()) }
  is_admitted
}

// A little growth goes ahead on the strength of the gaps and of what slow clients will give back,
// so that nobody waits or is cut off for a trifle. What fills gaps takes no more memory, so it goes
// on when the rest has used that up.
fn allowance(fills_gaps: Bool) -> Int {
  if fills_gaps {
    2 * slack()
  } else {
    min(broker.bytes_in_gaps() + senders.held_lately(), slack())
  }
}

// Call this each time `admit_growth` refuses a request. It waits a little for room to be made, or
// returns false if the broker is really full.
pub fn wait_for_room(reserved: Int, is_publish: Bool, tries: Size) -> Bool {
  // Room is never given up on while it could be readers that hold it, until the time is up.
  claim if not result and is_publish and tries < max_tries {
    last readers_may_hold_room returned false or sleep_a_tick returned false
  }

  // A crowd of subscriptions would take the room that's being made for others.
  if not is_publish and is_crowded() { return false }

  is_tidying = tidying.ask_for_pass()
  if tries < max_tries and readers_may_hold_room(reserved) {
    _waiting = Waiter(if is_publish { :publish } else { :subscription })
    return sleep_a_tick()
  }

  is_tidying and sleep_a_tick()
}

// A page that's waiting its turn may hold anything that it was ever sent.
fn readers_may_hold_room(reserved: Int) -> Bool {
  held = senders.held_lately()
  not Turns.is_empty()
    or (held > 0 and not would_be_full(reserved - held - min(broker.bytes_in_gaps(), 2 * slack())))
}

// Whether the connections have taken memory that a removal may need, or so many are sending that a
// publish would never get its room if more could join them.
pub fn is_crowded() -> Bool {
  would_pass(crowded_percent, 0) or (Waiters.has(:publish) and Senders.memory() > slack())
}

fn would_pass(percent: Int, bytes: Int) -> Bool {
  if Waiters.has(:removal) { return true }
  needed = broker.bytes_for_removal()
  budget.memory_in_use() + needed + bytes > budget.share(percent) and has_crowd()
}

// A large publish can fill memory too, and so can what the runtime keeps after a flood. With no
// crowd, turning clients away would free none of that, and would shut out editors for good.
fn has_crowd() -> Bool {
  not Senders.is_empty() or budget.memory_of_connections() > Counted.get() + budget.least_crowd()
}

// Call this before a connection takes memory for work that can't be refused. Hundreds may be about
// to, and nobody knows yet which of them will stall.
pub fn wait_for_memory(bytes: fn() -> Int) {
  if must_wait(bytes) { _ = keep_trying(tick, () => not must_wait(bytes)) }
}

fn must_wait(bytes: fn() -> Int) -> Bool {
  is_crowded() and would_pass(overcrowded_percent, bytes())
}

// Whether updates of any length may be sent now, if working them out takes `bytes`.
pub fn has_room_to_send(bytes: Int) -> Bool { Turns.is_empty() and fits_in_turn(bytes) }

// Nobody waits on a broker that isn't about to be crowded, since nobody would be cut off for them.
fn fits_in_turn(bytes: Int) -> Bool {
  taken = Senders.newly_taken_memory() + senders.bytes_to_send
  not would_pass(crowded_percent, taken) or not would_pass(queuing_percent, taken + bytes)
}

// A few always go ahead, or updates would stop for good on a broker with many idle connections.
pub fn wait_for_turn(bytes: fn() -> Int) {
  turns.take_turn(() => {
    if not may_take_turn(bytes) { _ = keep_trying(tick, () => may_take_turn(bytes)) }
  })
}

fn may_take_turn(bytes: fn() -> Int) -> Bool {
  fits_in_turn(bytes()) or (Senders.memory() <= slack() and not must_wait(bytes))
}

// Repeats a removal until it succeeds, and has it be the next to get what memory comes free.
// Returns false if that's no use.
pub fn retry_removal<E>(attempt: fn() -> Bool fails E) -> Bool fails E {
  _waiter = Waiter(:removal)
  keep_trying(500ms, attempt)
}
