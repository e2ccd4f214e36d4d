// A connection holds memory for as long as its client takes to read. When that crowds out what a
// removal needs, removals and the pages that keep up come first.
import net
import serving
import tasks
import ./backlog { Backlog, Holding }
import ./broker
import ./budget { crowded_percent, overcrowded_percent, queuing_percent, slack, would_be_full }
import ./tidying { Passes }
import ./turns { Turns }

// For a piece of a message, and the calls that are writing it.
const bytes_to_send = 32 << 10

const tick = 100ms

// A request waits two minutes at most for readers that seem to keep up.
const max_tries = 1_200

// The runtime returns what was freed to its blocks once a second.
const ticks_to_reclaim = 15

// Longer than the runtime takes to reclaim what a finished or closed connection was using.
const time_to_settle = 5s

pub shared port Senders = Backlog<net.ConnId> {
  is_empty,
  clients,
  memory,
  newly_taken_memory,
  old_memory,
  old_memory_of_laggards,
  start,
  finish,
  note_sent,
  note_snapshot,
  note_unacked,
  note_time,
  take_slowest,
}

// While a connection has one of these, it can be cut off for falling behind.
pub unique type Sending { socket: net.ConnId } cleanup Senders.finish(socket)

pub fn Sending.new(socket: net.ConnId, holding: Holding) -> Sending {
  Senders.start(socket, Holding { ..holding, bytes: holding.bytes + bytes_to_send })
  Sending { socket }
}

pub fn Sending.note_sent(self, bytes: Size) { Senders.note_sent(@socket, bytes) }

pub shared port Demand = Ledger {
  add_removals,
  has_removals,
  add_waiting,
  has_requests,
  has_publishes,
  set_counted,
  counted,
  note_held,
  most_held_lately,
}

pub type Ledger {
  removals: Int = 0,           // Those that ran out of memory, and are waiting to be tried again.
  requests: Int = 0,           // Those that are waiting for room which readers may hold.
  publishes: Int = 0,          // How many of them are publishes.
  counted_bytes: Int = 0,      // What the connections held when something was last added.
  held: Deque<Int> = Deque(),  // What was held for readers at each of the latest ticks.
}

pub fn Ledger.new() -> Ledger { Ledger {} }

fn Ledger.add_removals(edit self, count: Int) { @removals += count }

fn Ledger.has_removals(self) -> Bool { @removals > 0 }

fn Ledger.add_waiting(edit self, count: Int, is_publish: Bool) {
  @requests += count
  if is_publish { @publishes += count }
}

fn Ledger.has_requests(self) -> Bool { @requests > 0 }

fn Ledger.has_publishes(self) -> Bool { @publishes > 0 }

fn Ledger.set_counted(edit self, bytes: Int) { @counted_bytes = bytes }

fn Ledger.counted(self) -> Int { @counted_bytes }

fn Ledger.note_held(edit self, bytes: Int) {
  @held.push_back(bytes)
  if @held.size > ticks_to_reclaim { _ = @held.pop_front() }
}

fn Ledger.most_held_lately(self) -> Int { @held.map(bytes => bytes).max() else 0 }

// While there's one of these, clients that have fallen behind are cut off.
unique type Waiting { is_publish: Bool } cleanup Demand.add_waiting(-1, is_publish)

fn Waiting.new(is_publish: Bool) -> Waiting {
  Demand.add_waiting(1, is_publish)
  Waiting { is_publish }
}

// While there's one of these, the broker counts as crowded, and all other work waits for memory.
unique type Priority {} cleanup Demand.add_removals(-1)

fn Priority.new() -> Priority {
  Demand.add_removals(1)
  Priority {}
}

// Whether something may be added, if `reserved` bytes are to stay free.
pub fn admit_growth(reserved: Int, fills_gaps: fn() -> Bool) -> Bool {
  claim if result { serving.lasts_past(budget.full_percent, _) returned false }

  is_admitted = not would_be_full(reserved) or not would_be_full(reserved - allowance(fills_gaps()))
  if is_admitted { Demand.set_counted(budget.memory_of_connections()) }
  is_admitted
}

// A little growth goes ahead on the strength of the gaps and of what slow clients will give back,
// so that nobody waits or is cut off for a trifle. What fills gaps takes no more memory, so it goes
// on when the rest has used that up.
fn allowance(fills_gaps: Bool) -> Int {
  if fills_gaps { 2 * slack() } else { min(broker.bytes_in_gaps() + held_lately(), slack()) }
}

// The most that the connections could be holding because their clients have yet to read.
fn held_for_readers() -> Int { Senders.memory() + Senders.old_memory(broker.discarded()) }

fn held_lately() -> Int { max(held_for_readers(), Demand.most_held_lately()) }

// Call this each time `admit_growth` refuses a request. It waits a little for room to be made, or
// returns false if the broker is really full.
pub fn wait_for_room(reserved: Int, is_publish: Bool, tries: Size) -> Bool {
  // Room is never given up on while it could be readers that hold it, until the time is up.
  claim if not result and is_publish and tries < max_tries {
    last readers_may_hold_room returned false or sleep_a_tick returned false
  }

  // A crowd of subscriptions would take the room that's being made for others.
  if not is_publish and is_crowded() { return false }

  is_tidying = tidying.ask_for_pass()
  if tries < max_tries and readers_may_hold_room(reserved) {
    _waiting = Waiting(is_publish)
    return sleep_a_tick()
  }

  is_tidying and sleep_a_tick()
}

// Returns false if the connection is being ended.
fn sleep_a_tick() -> Bool { tasks.sleep(tick) is :woke }

// A page that's waiting its turn may hold anything that it was ever sent.
fn readers_may_hold_room(reserved: Int) -> Bool {
  held = held_lately()
  not Turns.is_empty()
    or (held > 0 and not would_be_full(reserved - held - min(broker.bytes_in_gaps(), 2 * slack())))
}

// Whether the connections have taken memory that a removal may need, or so many are sending that a
// publish would never get its room if more could join them.
pub fn is_crowded() -> Bool {
  would_pass(crowded_percent, 0) or (Demand.has_publishes() and Senders.memory() > slack())
}

fn is_memory_needed() -> Bool { Demand.has_requests() or is_crowded() }

fn would_pass(percent: Int, bytes: Int) -> Bool {
  if Demand.has_removals() { return true }
  needed = broker.bytes_for_removal()
  budget.memory_in_use() + needed + bytes > budget.share(percent) and has_crowd()
}

// A large publish can fill memory too, and so can what the runtime keeps after a flood. With no
// crowd, turning clients away would free none of that, and would shut out editors for good.
fn has_crowd() -> Bool {
  not Senders.is_empty() or budget.memory_of_connections() > Demand.counted() + budget.least_crowd()
}

// This runs for as long as the broker does.
pub fn cut_off_slow_readers() {
  // Only a client that has fallen behind is cut off, and only while its memory is needed.
  claim before Net.cancel_holder(socket) {
    last is_memory_needed returned true and last Senders.take_slowest returned some(socket)
  }

  // A busy broker isn't its clients' fault. So a tick counts the same however late it comes.
  while tasks.sleep(tick) is :woke {
    Senders.note_time(tick)
    for socket in Senders.clients() {
      Senders.note_unacked(socket, Size(Net.unacked_bytes(socket)))
    }

    Demand.note_held(held_for_readers())
    Passes.note_held(Senders.old_memory_of_laggards(broker.discarded()))
    while is_memory_needed() and Senders.take_slowest() is some(socket) {
      Net.cancel_holder(socket)
      if tasks.sleep(0s) is not :woke { return }  // Its memory may be enough to spare the others.
    }
  }
}

// Call this before a connection takes memory for work that can't be refused. Hundreds may be about
// to, and nobody knows yet which of them will stall.
pub fn wait_for_memory(bytes: fn() -> Int) {
  if must_wait(bytes) { _ = keep_trying(tick, () => not must_wait(bytes)) }
}

fn must_wait(bytes: fn() -> Int) -> Bool {
  is_crowded() and would_pass(overcrowded_percent, bytes())
}

// Whether updates of any length may be sent now, if working them out takes `bytes`.
pub fn has_room_to_send(bytes: Int) -> Bool { Turns.is_empty() and fits_in_turn(bytes) }

// Nobody waits on a broker that isn't about to be crowded, since nobody would be cut off for them.
fn fits_in_turn(bytes: Int) -> Bool {
  taken = Senders.newly_taken_memory() + bytes_to_send
  not would_pass(crowded_percent, taken) or not would_pass(queuing_percent, taken + bytes)
}

// A few always go ahead, or updates would stop for good on a broker with many idle connections.
pub fn wait_for_turn(bytes: fn() -> Int) {
  turns.take_turn(() => {
    if not may_take_turn(bytes) { _ = keep_trying(tick, () => may_take_turn(bytes)) }
  })
}

fn may_take_turn(bytes: fn() -> Int) -> Bool {
  fits_in_turn(bytes()) or (Senders.memory() <= slack() and not must_wait(bytes))
}

// Repeats a removal until it succeeds, and has it be the next to get what memory comes free.
// Returns false if that's no use.
pub fn retry_removal<E>(attempt: fn() -> Bool fails E) -> Bool fails E {
  _priority = Priority()
  keep_trying(500ms, attempt)
}

// Returns false if `attempt` still fails once no more memory can be expected to come free.
fn keep_trying<E>(pause: Duration, attempt: fn() -> Bool fails E) -> Bool fails E {
  var settled = 0s
  while settled < time_to_settle and tasks.sleep(pause) is :woke {
    if attempt() { return true }
    settled = if Senders.is_empty() { settled + pause } else { 0s }
  }

  false
}
