// How far behind each client is. The broker can't see a client read, only its system taking bytes
// into a buffer. So all that it takes counts as waiting there until a client that keeps up would
// have read it, and only time beyond that counts against it.

// A client keeps up if it reads this many bytes a second.
const min_pace = 256 << 10

// It has fallen behind once it's more than a second's worth short of that.
const max_arrears = min_pace

// The most that's taken to be waiting in a client's buffer. Linux gives this much for 4 MiB.
const max_lead = 8 << 20

// A page that stalls as soon as it has its snapshots shouldn't keep others waiting for all of that.
const max_lead_after_snapshot = 6 * min_pace

// What a connection holds while it sends: about `bytes` of its own, and perhaps whatever the broker
// has discarded since its count of that was `discarded`.
pub data Holding { bytes: Size, discarded: Int }

// `lead` is the bytes that it was sent, less what it has had time to read. Of those, its system has
// yet to take `unacked`.
data Account {
  lead: Int,
  unacked: Size = 0,
  holding: Holding,
  is_new: Bool = true,  // It began after the last call of `note_time`.
}

fn Account.arrears(self) -> Int { @unacked - @lead }

pub type Backlog<K: Key + Copy> {
  sending: Map<K, Account> = Map(),  // The clients that are partway through a message.
  leads: Map<K, Int> = Map(),        // What the others carry over to their next.
  own_bytes: Int = 0,                // What the accounts' holdings add up to.
  new_bytes: Int = 0,                // The same for those that are new.
}

pub fn Backlog.new<K: Key + Copy>() -> Backlog<K> { Backlog {} }

pub fn Backlog.is_empty(self) -> Bool { @sending.is_empty() }

pub fn Backlog.clients(self) -> List<K> { @sending.keys() }

pub fn Backlog.memory(self) -> Int { @own_bytes }

// A sample of the memory in use may not have this yet.
pub fn Backlog.newly_taken_memory(self) -> Int { @new_bytes }

// The most that they could be keeping of what the broker has discarded, now that it's this much.
pub fn Backlog.old_memory(self, discarded: Int) -> Int {
  @sending.map((_, account) => discarded - account.holding.discarded).max() else 0
}

// The same for just those that have fallen behind.
pub fn Backlog.old_memory_of_laggards(self, discarded: Int) -> Int {
  laggards = @sending.values().filter(account => account.arrears() > max_arrears)
  laggards.map(account => discarded - account.holding.discarded).max() else 0
}

pub fn Backlog.start(edit self, take client: K, holding: Holding) {
  lead = @leads.swap_remove(client) else 0
  @sending[client] = Account { lead, holding }
  @own_bytes += holding.bytes
  @new_bytes += holding.bytes
}

pub fn Backlog.finish(edit self, take client: K) {
  account = @sending.swap_remove(client) else return
  @own_bytes -= account.holding.bytes
  if account.is_new { @new_bytes -= account.holding.bytes }
  @leads[client] = account.lead
}

pub fn Backlog.note_sent(edit self, client: K, bytes: Size) {
  if edit @sending.get(client) is some(account) {
    account.lead = min(max_lead, account.lead + bytes)
  }
}

pub fn Backlog.note_snapshot(edit self, client: K) {
  if edit @leads.get(client) is some(lead) { lead = min(lead, max_lead_after_snapshot) }
}

// A client that has taken all that it was sent owes nothing, however long the broker took.
pub fn Backlog.note_unacked(edit self, client: K, bytes: Size) {
  edit account = @sending.get(client) else return
  account.unacked = bytes
  if bytes == 0 { account.lead = max(0, account.lead) }
}

// Nor does one that nothing is waiting for.
pub fn Backlog.note_time(edit self, time: Duration) {
  bytes = min_pace * time.ms() / 1000
  for _, edit account in @sending {
    account.lead -= bytes
    account.is_new = false
  }

  @new_bytes = 0
  for _, edit lead in @leads { lead -= bytes }
  @leads.retain((_, lead) => lead > 0)
}

// Removes the client that's furthest behind, or returns none if they're all keeping up.
pub fn Backlog.take_slowest(edit self) -> K? {
  claim if result is some(client) {
    (old @sending).get(client) is some(most)
      and most.arrears() > max_arrears
      and every _, account in old @sending { account.arrears() <= most.arrears() }
  }

  claim if result is none {
    every _, account in old @sending { account.arrears() <= max_arrears }
  }

  entries = @sending.entry_list()
  slowest = try entries.max_by(entry => entry.value.arrears())
  if slowest.value.arrears() <= max_arrears { return none }
  @finish(slowest.key)
  slowest.key
}
