// The connections that are partway through a message, and the memory that they hold until their
// clients have read it.
import net
import ./backlog { Backlog, Holding }
import ./broker

// For a piece of a message, and the calls that are writing it.
pub const bytes_to_send = 32 << 10

// The runtime returns what was freed to its blocks once a second.
const ticks_to_reclaim = 15

pub shared port Senders = Backlog<net.ConnId> {
  is_empty,
  clients,
  memory,
  newly_taken_memory,
  old_memory,
  old_memory_of_laggards,
  start,
  finish,
  note_sent,
  note_snapshot,
  note_unacked,
  note_time,
  take_slowest,
}

// While a connection has one of these, it can be cut off for falling behind.
pub unique type Sending { socket: net.ConnId } cleanup Senders.finish(socket)

pub fn Sending.new(socket: net.ConnId, holding: Holding) -> Sending {
  Senders.start(socket, Holding { ..holding, bytes: holding.bytes + bytes_to_send })
  Sending { socket }
}

pub fn Sending.note_sent(self, bytes: Size) { Senders.note_sent(@socket, bytes) }

// What the senders held at each of the latest ticks.
pub shared port HeldLately = Samples { add, most }

pub type Samples { bytes: Deque<Int> = Deque() }

pub fn Samples.new() -> Samples { Samples {} }

fn Samples.add(edit self, bytes: Int) {
  @bytes.push_back(bytes)
  if @bytes.size > ticks_to_reclaim { _ = @bytes.pop_front() }
}

fn Samples.most(self) -> Int { @bytes.map(each => each).max() else 0 }

// Call this once a tick, to bring each client's pace up to date and to sample what they all hold.
pub fn note_tick(time: Duration) {
  Senders.note_time(time)
  for socket in Senders.clients() {
    Senders.note_unacked(socket, Size(Net.unacked_bytes(socket)))
  }

  HeldLately.add(held_now())
}

// The most that the connections could be holding because their clients have yet to read.
fn held_now() -> Int { Senders.memory() + Senders.old_memory(broker.discarded()) }

// The same, but counting what they've let go of and the runtime may not have reclaimed yet.
pub fn held_lately() -> Int { max(held_now(), HeldLately.most()) }

// The most of the broker's old values that clients who have fallen behind could be keeping alive.
pub fn held_by_laggards() -> Int { Senders.old_memory_of_laggards(broker.discarded()) }
