// Cuts off the clients that have fallen behind, slowest first, while their memory is needed.
import net
import tasks
import ./crowding
import ./senders { Senders }
import ./waiting { Waiters }

pub fn cut_off_laggards() {
  // Only a client that has fallen behind is cut off, and only while its memory is needed.
  claim before Net.cancel_holder(socket) {
    last is_memory_needed returned true and last Senders.take_slowest returned some(socket)
  }

  while is_memory_needed() and Senders.take_slowest() is some(socket) {
    Net.cancel_holder(socket)
    if tasks.sleep(0s) is not :woke { return }  // Its memory may be enough to spare the others.
  }
}

fn is_memory_needed() -> Bool {
  Waiters.has(:publish) or Waiters.has(:subscription) or crowding.is_crowded()
}
