// The line that large updates wait in while there's no room to send them all at once.
import tasks
import ./budget { crowded_percent, queuing_percent, slack }
import ./crowding { would_be_overcrowded, would_pass }
import ./senders { Senders }
import ./waiting { keep_trying, tick }

const line_moved = tasks.Notify.new()

pub shared port Turns = Line { is_empty, join, is_first, leave }

pub type Line { tickets: Deque<Int> = Deque(), issued: Int = 0 }

pub fn Line.new() -> Line { Line {} }

fn Line.is_empty(self) -> Bool { @tickets.is_empty() }

fn Line.join(edit self) -> Int {
  @issued += 1
  @tickets.push_back(@issued)
  @issued
}

fn Line.is_first(self, ticket: Int) -> Bool { @tickets.first() == ticket }

fn Line.leave(edit self, ticket: Int) {
  if @is_first(ticket) { _ = @tickets.pop_front() } else { @tickets.retain(each => each != ticket) }
  if @tickets.first() is some(next) { line_moved.derive(next).wake_all() }
}

unique type Place { ticket: Int } cleanup Turns.leave(ticket)

// Calls `at_front` once all who came before have had their turns. The next comes when it returns.
fn take_turn(at_front: fn()) {
  place = Place { ticket: Turns.join() }
  if line_moved.derive(place.ticket).wait_until(() => Turns.is_first(place.ticket)) { at_front() }
}

// Whether updates of any length may be sent at once, if working them out takes `bytes`.
pub fn may_skip_line(bytes: Int) -> Bool { Turns.is_empty() and leaves_room_for_small_ones(bytes) }

// Returns when it's time to send large updates, which take `bytes` to work out.
pub fn wait_in_line(bytes: fn() -> Int) {
  take_turn(() => {
    if not may_leave_line(bytes) { _ = keep_trying(tick, () => may_leave_line(bytes)) }
  })
}

// A few always go ahead, or updates would stop for good on a broker with many idle connections.
fn may_leave_line(bytes: fn() -> Int) -> Bool {
  leaves_room_for_small_ones(bytes())
    or (Senders.memory() <= slack() and not would_be_overcrowded(bytes))
}

// Nobody waits on a broker that isn't about to be crowded, since nobody would be cut off for them.
fn leaves_room_for_small_ones(bytes: Int) -> Bool {
  taken = Senders.newly_taken_memory() + senders.bytes_to_send
  not would_pass(crowded_percent, taken) or not would_pass(queuing_percent, taken + bytes)
}
