// The clients that are partway through a message, and how far behind each one is. Waiting for a
// client adds to its arrears and each byte that it takes pays them off, so one that trickles falls
// behind almost as fast as one that has stalled.

// A client keeps up if it reads this many bytes a second.
const min_pace = 256 << 10

// It has fallen behind once it's more than a second's worth short of that.
const max_arrears = min_pace

pub type Backlog<K: Key + Copy> { arrears: Map<K, Size> = Map() }

pub fn Backlog.new<K: Key + Copy>() -> Backlog<K> { Backlog {} }

pub fn Backlog.is_empty(self) -> Bool { @arrears.is_empty() }

pub fn Backlog.clients(self) -> List<K> { @arrears.keys() }

// The client starts with no arrears, even if it was listed already.
pub fn Backlog.start(edit self, take client: K) { @arrears[client] = 0 }

pub fn Backlog.remove(edit self, client: K) { @arrears.swap_remove(client) }

// Having read quickly earns a client no time to stall later.
pub fn Backlog.note_sent(edit self, client: K, bytes: Size) {
  if edit @arrears.get(client) is some(owed) { owed = max(0, owed - bytes) }
}

pub fn Backlog.note_wait(edit self, client: K, time: Duration) {
  if edit @arrears.get(client) is some(owed) { owed += min_pace * time.ms() / 1000 }
}

// Removes the client that's furthest behind, or returns none if they're all keeping up.
pub fn Backlog.take_slowest(edit self) -> K? {
  claim if result is some(client) {
    (old @arrears).get(client) is some(most)
      and most > max_arrears
      and every _, owed in old @arrears { owed <= most }
  }

  claim if result is none {
    every _, owed in old @arrears { owed <= max_arrears }
  }

  entries = @arrears.entry_list()
  slowest = try entries.max_by(entry => entry.value)
  if slowest.value <= max_arrears { return none }
  @remove(slowest.key)
  slowest.key
}
