// Whether a request may add something to the broker, and how it waits for room if it may not yet.
import serving
import shared_state
import ./broker { Broker, Shared }
import ./budget { slack, would_be_full }
import ./crowding
import ./records { Edits }
import ./senders
import ./shapes { Query }
import ./tidying
import ./turns { Turns }
import ./waiting { Need, Waiter, sleep_a_tick }

// A request waits two minutes at most for readers that seem to keep up, at a tick for each try.
const max_tries = 1_200

// There's no room now for what a request would add, if `reserved` bytes are to stay free. The
// request has changed nothing.
pub type Shortage { need: Need, reserved: Int }

pub fn admit_publish(edits: Edits) {
  // So the claim on `wait_for_room` covers every publish that's refused here.
  claim succeeds or fails Shortage { need: :publish, .. }

  admit(:publish, 0, broker => broker.catalog.records.gaps.can_hold(edits))
}

pub fn admit_subscription(query: Query) { admit(:subscription, query.size, _ => false) }

fn admit(need: Need, new_values: Size, fills_gaps: pure fn(Broker) -> Bool) {
  reserved = shared_state.read(Shared, broker => broker.memory_to_reserve(new_values))
  if not has_room_to_grow(reserved, () => shared_state.read(Shared, fills_gaps)) {
    fail Shortage { need, reserved }
  }

  crowding.reset_baseline()
}

// Whether something may be added, if `reserved` bytes are to stay free.
pub fn has_room_to_grow(reserved: Int, fills_gaps: fn() -> Bool) -> Bool {
  claim if result { serving.lasts_past(budget.full_percent, _) returned false }

  not would_be_full(reserved) or not would_be_full(reserved - allowance(fills_gaps()))
}

// A little growth goes ahead on the strength of the gaps and of what slow clients will give back,
// so that nobody waits or is cut off for a trifle. What fills gaps takes no more memory, so it goes
// on when the rest has used that up.
fn allowance(fills_gaps: Bool) -> Int {
  if fills_gaps { return 2 * slack() }
  min(broker.bytes_in_gaps() + senders.held_lately(), slack())
}

// Call this each time a request meets a shortage. It waits a little for room to be made, or returns
// false if the broker is really full.
pub fn wait_for_room(shortage: Shortage, tries: Size) -> Bool {
  // Room is never given up on while it could be readers that hold it, until the time is up.
  claim if not result and shortage.need is :publish and tries < max_tries {
    last readers_may_hold_room returned false or sleep_a_tick returned false
  }

  // A crowd of subscriptions would take the room that's being made for others.
  if shortage.need is :subscription and crowding.is_crowded() { return false }

  is_tidying = tidying.ask_for_pass()
  if tries < max_tries and readers_may_hold_room(shortage.reserved) {
    _waiter = Waiter(shortage.need)
    return sleep_a_tick()
  }

  is_tidying and sleep_a_tick()
}

// A page that's waiting its turn may hold anything that it was ever sent.
fn readers_may_hold_room(reserved: Int) -> Bool {
  held = senders.held_lately()
  not Turns.is_empty()
    or (held > 0 and not would_be_full(reserved - held - min(broker.bytes_in_gaps(), 2 * slack())))
}
