// Which requests are waiting for memory, and how anything waits for it. Nothing announces that
// memory has come free, so a waiter looks again after a pause.
import tasks
import ./senders { Senders }

// How often the senders are looked at, and so how often most waiters look again.
pub const tick = 100ms

// Longer than the runtime takes to reclaim what a finished or closed connection was using.
const time_to_settle = 5s

// A removal waits when it has run out of memory, and the others for room that readers may hold.
pub type Need = removal | publish | subscription

pub shared port Waiters = Counts { add, has }

pub type Counts { by_need: [Int; 3] = [0; 3] }

pub fn Counts.new() -> Counts { Counts {} }

fn Counts.add(edit self, need: Need, count: Int) { @by_need[Int(need)] += count }

fn Counts.has(self, need: Need) -> Bool { @by_need[Int(need)] > 0 }

// While there's one of these, clients that have fallen behind are cut off.
pub unique type Waiter { need: Need } cleanup Waiters.add(need, -1)

pub fn Waiter.new(need: Need) -> Waiter {
  Waiters.add(need, 1)
  Waiter { need }
}

// Returns false if the connection is being ended.
pub fn sleep_a_tick() -> Bool { tasks.sleep(tick) is :woke }

// Returns false if `attempt` still fails once no more memory can be expected to come free.
pub fn keep_trying<E>(pause: Duration, attempt: fn() -> Bool fails E) -> Bool fails E {
  var settled = 0s
  while settled < time_to_settle and tasks.sleep(pause) is :woke {
    if attempt() { return true }
    settled = if Senders.is_empty() { settled + pause } else { 0s }
  }

  false
}
