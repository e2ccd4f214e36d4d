// How far behind each client is. The broker can't see a client read, only its system taking bytes
// into a buffer. So all that it takes counts as waiting there until a client that keeps up would
// have read it, and only time beyond that counts against it.

// A client keeps up if it reads this many bytes a second.
const min_pace = 256 << 10

// It has fallen behind once it's more than a second's worth short of that.
const max_arrears = min_pace

// The most that's taken to be waiting in a client's buffer. Linux gives this much for 4 MiB.
const max_lead = 8 << 20

// A page that stalls as soon as it has its snapshots shouldn't keep others waiting for all of that.
const max_lead_after_snapshot = 6 * min_pace

// `lead` is the bytes that it was sent, less what it has had time to read. Of those, its system has
// yet to take `unacked`.
data Account { lead: Int, unacked: Size = 0 }

fn Account.arrears(self) -> Int { @unacked - @lead }

pub type Backlog<K: Key + Copy> {
  sending: Map<K, Account> = Map(),  // The clients that are partway through a message.
  leads: Map<K, Int> = Map(),        // What the others carry over to their next.
}

pub fn Backlog.new<K: Key + Copy>() -> Backlog<K> { Backlog {} }

pub fn Backlog.is_empty(self) -> Bool { @sending.is_empty() }

pub fn Backlog.clients(self) -> List<K> { @sending.keys() }

pub fn Backlog.start(edit self, take client: K) {
  lead = @leads.swap_remove(client) else 0
  @sending[client] = Account { lead }
}

pub fn Backlog.finish(edit self, take client: K) {
  if @sending.swap_remove(client) is some(account) { @leads[client] = account.lead }
}

pub fn Backlog.note_sent(edit self, client: K, bytes: Size) {
  if edit @sending.get(client) is some(account) {
    account.lead = min(max_lead, account.lead + bytes)
  }
}

pub fn Backlog.note_snapshot(edit self, client: K) {
  if edit @leads.get(client) is some(lead) { lead = min(lead, max_lead_after_snapshot) }
}

// A client that has taken all that it was sent owes nothing, however long the broker took.
pub fn Backlog.note_unacked(edit self, client: K, bytes: Size) {
  edit account = @sending.get(client) else return
  account = Account {
    lead: if bytes == 0 { max(0, account.lead) } else { account.lead },
    unacked: bytes,
  }
}

// Nor does one that nothing is waiting for.
pub fn Backlog.note_time(edit self, time: Duration) {
  bytes = min_pace * time.ms() / 1000
  for _, edit account in @sending { account.lead -= bytes }
  for _, edit lead in @leads { lead -= bytes }
  @leads.retain((_, lead) => lead > 0)
}

// Removes the client that's furthest behind, or returns none if they're all keeping up.
pub fn Backlog.take_slowest(edit self) -> K? {
  claim if result is some(client) {
    (old @sending).get(client) is some(most)
      and most.arrears() > max_arrears
      and every _, account in old @sending { account.arrears() <= most.arrears() }
  }

  claim if result is none {
    every _, account in old @sending { account.arrears() <= max_arrears }
  }

  entries = @sending.entry_list()
  slowest = try entries.max_by(entry => entry.value.arrears())
  if slowest.value.arrears() <= max_arrears { return none }
  @sending.swap_remove(slowest.key)
  slowest.key
}
