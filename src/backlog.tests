// Each client reads at its own pace, in bytes for each tenth of a second.
fn Backlog.pass(edit self, tenths: Int, paces: [(K, Size)]) {
  for _ in 0..tenths {
    for (client, bytes) in paces {
      @note_wait(client, 100ms)
      @note_sent(client, bytes)
    }
  }
}

test "the slowest go first, and a client that keeps up never does" {
  paces: List<(Text, Size)> = [
    ("slow", 15_000),
    ("quick", 27_000),
    ("stalls", 0),
    ("trickles", 800),
  ]
  var backlog = Backlog<Text>()
  for (client, _) in paces { backlog.start(client) }

  backlog.pass(10, paces)
  expect backlog.take_slowest() is none

  backlog.pass(600, paces)
  for client in ["stalls", "trickles", "slow"] { expect backlog.take_slowest() == client }
  expect backlog.take_slowest() is none
  expect backlog.clients() == ["quick"]
}

test "a client that has read quickly has no more than a second to stall" {
  var backlog = Backlog<Int>()
  backlog.start(1)
  backlog.note_sent(1, 16 << 20)
  backlog.pass(11, [(1, 0)])
  expect backlog.take_slowest() == 1
}
