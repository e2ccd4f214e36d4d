// The line that large updates wait in while there's no room to send them all at once.
import tasks

const line_moved = tasks.Notify.new()

pub shared port Turns = Line { is_empty, join, is_first, leave }

pub type Line { tickets: Deque<Int> = Deque(), issued: Int = 0 }

pub fn Line.new() -> Line { Line {} }

fn Line.is_empty(self) -> Bool { @tickets.is_empty() }

fn Line.join(edit self) -> Int {
  @issued += 1
  @tickets.push_back(@issued)
  @issued
}

fn Line.is_first(self, ticket: Int) -> Bool { @tickets.first() == ticket }

fn Line.leave(edit self, ticket: Int) {
  if @is_first(ticket) { _ = @tickets.pop_front() } else { @tickets.retain(each => each != ticket) }
  if @tickets.first() is some(next) { line_moved.derive(next).wake_all() }
}

unique type Place { ticket: Int } cleanup Turns.leave(ticket)

// Calls `wait_for_room` once all who came before have had theirs. The next comes when it returns.
pub fn take_turn(wait_for_room: fn()) {
  place = Place { ticket: Turns.join() }
  if line_moved.derive(place.ticket).wait_until(() => Turns.is_first(place.ticket)) {
    wait_for_room()
  }
}
