import random

// Each client reads at its own pace, in bytes for each tenth of a second.
fn Backlog.pass(edit self, tenths: Int, paces: [(K, Size)]) {
  for _ in 0..tenths {
    for (client, bytes) in paces {
      @note_wait(client, 100ms)
      @note_sent(client, bytes)
    }
  }
}

test "the slowest go first, and a client that keeps up never does" {
  paces: List<(Text, Size)> = [
    ("slow", 15_000),
    ("quick", 27_000),
    ("stalls", 0),
    ("trickles", 800),
  ]
  var backlog = Backlog<Text>()
  for (client, _) in paces { backlog.start(client) }

  backlog.pass(10, paces)
  expect backlog.take_slowest() is none

  backlog.pass(600, paces)
  for client in ["stalls", "trickles", "slow"] { expect backlog.take_slowest() == client }
  expect backlog.take_slowest() is none
  expect backlog.clients() == ["quick"]
}

test "a client that has read quickly has no more than a second to stall" {
  var backlog = Backlog<Int>()
  backlog.start(1)
  backlog.note_sent(1, 16 << 20)
  backlog.pass(11, [(1, 0)])
  expect backlog.take_slowest() == 1
}

// The broker only sees what the client's system takes. That fills a buffer, and then takes no more
// until a drawn part of it has been read, which may be all of it.
test "a client that keeps up never falls behind, whatever its buffer and its messages" (seed: u32) {
  var rng = random.new(seed), backlog = Backlog<Int>()
  buffer = (4 << 10) << rng.below(12)
  pace = min_pace + rng.below(2) * rng.below(min_pace)
  largest_message = 1 << (14 + rng.below(11))

  var unread = 0, unsent = 0, reopens_at = buffer
  for _ in 0..1_000 {
    // It's offered messages until one doesn't fit. A small buffer is filled many times in a tick.
    var to_read = pace.ceil_div(10)
    while to_read > 0 {
      if unsent == 0 {
        backlog.start(1)
        unsent = 1 + rng.below(largest_message)
      }

      if unread <= reopens_at {
        taken = min(unsent, buffer - unread)
        backlog.note_sent(1, taken)
        unsent -= taken
        unread += taken
        reopens_at = if unread == buffer { rng.below(buffer) } else { buffer }
        if unsent == 0 { backlog.remove(1) }
      } else {
        read_now = min(to_read, unread - reopens_at)
        unread -= read_now
        to_read -= read_now
      }
    }

    backlog.note_wait(1, 100ms)
    expect backlog.take_slowest() is none
  }
}
