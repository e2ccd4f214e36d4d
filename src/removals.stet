// A removal is never refused. But it's made on a draft, so it takes memory, and if clients have
// taken that, it's tried again while they're cut off.
import shared_state { Tx }
import tasks
import ./broker { Broker, Shared }
import ./refusal { Refusal }
import ./waiting { Waiter }

const time_between_tries = 500ms

pub fn carry_out(removal: pure fn(edit Broker, edit Tx) fails Refusal) fails Refusal {
  if try_once(removal) { return }

  _waiter = Waiter(:removal)  // The broker is now crowded, so this gets what memory comes free.
  if not waiting.keep_trying(time_between_tries, () => try_once(removal)) {
    panic("memory is kept for a removal")
  }
}

// Returns false if it ran out of memory. So does a panic, since shared_state reports some shortages
// that way.
fn try_once(removal: pure fn(edit Broker, edit Tx) fails Refusal) -> Bool fails Refusal {
  tasks.isolated(() => shared_state.change(Shared, removal)) catch tasks.StopReport(_) {
    return false
  }

  true
}
