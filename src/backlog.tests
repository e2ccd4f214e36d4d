import random

const nothing = Holding { bytes: 0, discarded: 0 }

// Each client reads at its own pace, in bytes for each tenth of a second.
fn Backlog.pass(edit self, tenths: Int, paces: [(K, Size)]) {
  for _ in 0..tenths {
    @note_time(100ms)
    for (client, bytes) in paces { @note_sent(client, bytes) }
  }
}

test "the slowest go first, and a client that keeps up never does" {
  paces: List<(Text, Size)> = [
    ("slow", 15_000),
    ("quick", 27_000),
    ("stalls", 0),
    ("trickles", 800),
  ]
  var backlog = Backlog<Text>()
  for (client, _) in paces { backlog.start(client, nothing) }

  backlog.pass(10, paces)
  expect backlog.take_slowest() is none

  backlog.pass(600, paces)
  for client in ["stalls", "trickles", "slow"] { expect backlog.take_slowest() == client }
  expect backlog.take_slowest() is none
  expect backlog.clients() == ["quick"]
}

// How long a client that stalls now has until it falls behind, to a tenth of a second.
fn Backlog.time_to_fall_behind(edit self) -> Duration {
  var time = 0s
  while @take_slowest() is none {
    @note_time(100ms)
    time += 100ms
  }

  time
}

test "a client has a second to stall, and time to read what its system took, up to a limit" {
  var backlog = Backlog<Int>()
  (sent, unacked, is_snapshot, allowed) = each(
    (0, 0, false, 1_100ms),
    (256 << 10, 256 << 10, false, 1_100ms),
    (1 << 20, 0, false, 5_100ms),
    (16 << 20, 0, false, 33_100ms),
    (16 << 20, 0, true, 7_100ms),
  )

  backlog.start(1, nothing)
  backlog.note_sent(1, sent)
  backlog.finish(1)
  if is_snapshot { backlog.note_snapshot(1) }
  backlog.start(1, nothing)
  backlog.note_unacked(1, unacked)
  expect backlog.time_to_fall_behind() == allowed
}

test "a slow client falls behind though each of its messages takes under a second" {
  var backlog = Backlog<Int>()
  for _ in 0..30 {
    backlog.finish(1)
    backlog.start(1, nothing)
    backlog.pass(1, [(1, 15_000)])
  }

  expect backlog.take_slowest() == 1
}

test "a client is forgotten once it has had time to read all that it was sent" {
  var backlog = Backlog<Int>()
  backlog.start(1, nothing)
  backlog.note_sent(1, 16 << 20)
  backlog.finish(1)
  backlog.pass(321, [])
  expect backlog == Backlog<Int>()
}

test "a client's memory is new until time has passed or it has finished" {
  var backlog = Backlog<Int>()
  backlog.start(1, Holding { bytes: 100, discarded: 0 })
  backlog.note_time(100ms)
  backlog.start(2, Holding { bytes: 20, discarded: 0 })
  backlog.start(3, Holding { bytes: 3, discarded: 0 })
  expect (backlog.memory(), backlog.newly_taken_memory()) == (123, 23)

  for client in [1, 2] { backlog.finish(client) }
  expect (backlog.memory(), backlog.newly_taken_memory()) == (3, 3)
}

test "clients may hold all that was discarded since the first of them began" {
  var backlog = Backlog<Int>()
  expect backlog.old_memory(1_000) == 0

  backlog.start(1, Holding { bytes: 0, discarded: 100 })
  backlog.start(2, Holding { bytes: 0, discarded: 700 })
  backlog.pass(20, [(1, 30_000)])
  expect (backlog.old_memory(1_000), backlog.old_memory_of_laggards(1_000)) == (900, 300)
}

// The broker only sees what the client's system takes. That fills a buffer, and then takes no more
// until a drawn part of it has been read, which may be all of it.
test "a client that keeps up never falls behind, whatever its buffer and its messages" (seed: u32) {
  var rng = random.new(seed), backlog = Backlog<Int>()
  buffer = (4 << 10) << rng.below(12)
  pace = min_pace + rng.below(2) * rng.below(min_pace)
  largest_message = 1 << (14 + rng.below(11))

  var unread = 0, unsent = 0, reopens_at = buffer
  for _ in 0..1_000 {
    // It's offered messages until one doesn't fit. A small buffer is filled many times in a tick.
    var to_read = pace.ceil_div(10)
    while to_read > 0 {
      if unsent == 0 {
        backlog.start(1, nothing)
        unsent = 1 + rng.below(largest_message)
      }

      if unread <= reopens_at {
        taken = min(unsent, buffer - unread)
        backlog.note_sent(1, taken)
        unsent -= taken
        unread += taken
        reopens_at = if unread == buffer { rng.below(buffer) } else { buffer }
        if unsent == 0 { backlog.finish(1) }
      } else {
        read_now = min(to_read, unread - reopens_at)
        unread -= read_now
        to_read -= read_now
      }
    }

    backlog.note_time(100ms)
    expect backlog.take_slowest() is none
  }
}
