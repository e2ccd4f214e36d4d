// Clients that stop reading, and a broker that's short of memory.
import json
import runtime
import server/scenarios { wait, write_bytes }
import ../reference { Page }
import ./driver { publish, publish_stories, receive, send, stats, token, update, with_server }

with scenarios

// Its result is 160 KB, which is more than a connection has room for.
const long_list = `r { all[10] { body } }`

fn publish_long_list(letter: Str) {
  links = json.encode(List.filled(10, "r"))
  publish(["r \{\"all\":\{\"links\":{links}},\"body\":\"{letter.repeat(16_000)}\"}"])
}

test "a page that stops reading holds up nobody, and later catches up in fewer updates" {
  with_server(() => {
    var stalled = Page {}, quick = Page {}
    stalled.receive(send("stalled", `subscribe box r { body }`))
    quick.receive(send("quick", `subscribe box r { body }`))
    for i in 0..30 {
      publish(["r " + json.object().put("body", "{i}".pad_end(16_000)).finish()])
      quick.receive(receive("quick"))
      expect quick.results["box"].at("body").text().trim() == "{i}"
    }

    backlog = receive("stalled")
    expect backlog.lines().size < 10
    stalled.receive(backlog)
    expect stalled == quick
  })
}

test "a page that never reads again is dropped, along with its shape" {
  with_server(() => {
    _ = send("stalled", `subscribe box r { body }`)
    for i in 0..10 {
      publish(["r " + json.object().put("body", "{i}".pad_end(16_000)).finish()])
    }

    wait(5m)
    expect stats().shapes == 0
  })
}

test "a page that has stalled is cut off once its memory is needed, and no sooner" {
  with_server(() => {
    var quick = Page {}
    _ = send("stalled", `subscribe box r { all[10] { body } own }`)
    quick.receive(send("quick", "subscribe box {long_list}"))
    publish_long_list("a")
    quick.receive(receive("quick"))
    wait(30s)
    expect stats().shapes == 2

    runtime.simulate_memory_shortage(true)
    wait(1s)
    expect stats().shapes == 1
    rest = write_bytes("stalled", "", 1s)
    expect rest.is_closed() and not rest.bytes().has('\n') and not rest.bytes().contains("bye")

    expect send("editor", `publish r {"all":null}`) == "ok"
    expect receive("quick") == update("box", "/all", "null")
  })
}

test "reading is only refused while other readers hold memory that's needed" {
  with_server(() => {
    publish_long_list("a")
    runtime.simulate_memory_shortage(true)
    expect send("reader", "get {long_list}").size > 160_000

    expect write_bytes("stalled", "get {long_list}\n", 0s).bytes().is_empty()
    expect send("reader", `get r { x }`) == "error full the broker is short of memory"
    expect send("newcomer", "sync") == "bye full"
    expect send("editor", "delete r") == "ok"

    wait(2s)
    expect send("reader", `get r { x }`) == `result {"x":null}`
    expect send("latecomer", "editor {token}") == "ok"
  })
}

test "when memory is short, a publish of only removes and nulls goes ahead, and an insert doesn't" {
  with_server(() => {
    publish_stories()
    runtime.simulate_memory_shortage(true)
    for fields in [`{"latest":{"insert":"s5","at":0}}`, `{"latest":{"remove":"s2"},"lead":1}`] {
      expect send("editor", "publish front {fields}") == "error full the broker is short of memory"
    }

    publish([`front {"latest":{"remove":"s1"},"lead":null}`])
    expect send("editor", `get front { latest[1] { @id } lead { @id } }`)
      == `result {"latest":[{"@id":"s2"}],"lead":null}`
  })
}

test "a request that's wrong in itself is told so, even when memory is short" {
  with_server(() => {
    client = each("editor", "page")
    _ = send(client, `subscribe box r { x }`)
    line = each(
      `publish r {"x":1}`,
      `publish r {"x":null}`,
      `publish r {"x":[]}`,
      `publish r {"x":{"insert":"s"}}`,
      `publish r {"x":{"remove":"s"}}`,
      "delete r",
      `subscribe box r { y }`,
      `subscribe other r { a[40] { b[40] { x } } }`,
      "unsubscribe other",
      "get r",
    )

    usual = send(client, line)
    runtime.simulate_memory_shortage(true)
    expect send("other", `subscribe box r { x }`).starts_with("error full")
    if usual.starts_with("error") { expect send(client, line) == usual }
  })
}
