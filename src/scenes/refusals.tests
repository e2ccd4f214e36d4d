// Requests that are refused for what they ask, which change nothing.
import runtime
import server/scenarios
import ./driver { links_of, publish, publish_longest_list, receive, send, with_server }

with scenarios

test "only an editor can publish or delete" {
  with_server(() => {
    for line in [`publish story:1 {"title":"Rain"}`, "delete story:1"] {
      expect send("reader", line) == "error not_an_editor send `editor TOKEN` first"
      expect send("editor", line) == "ok"
    }
  })
}

test "a publish is acknowledged, and a malformed one leaves the connection open" {
  with_server(() => {
    expect send("editor", `publish story:1 ["Rain"]`)
      == "error malformed the fields aren't an object"
    expect send("editor", `publish story:1 {"title":"Rain"}`) == "ok"
  })
}

test "a publish that's refused changes none of its fields" {
  with_server(() => {
    expect send("editor", `publish s {"a":1,"b":[]}`).starts_with("error malformed b: expected")
    expect send("reader", `publish s {"a":2}`).starts_with("error not_an_editor")
    expect send("reader", `get s { a }`) == `result {"a":null}`
  })
}

test "a publish that would overfill a record reaches no page" {
  with_server(() => {
    fields = List.filled_by(256, i => "\"f{i}\":1").join(",")
    publish(["r \{{fields}}"])
    _ = send("page", `subscribe box r { f0 extra }`)
    expect send("editor", `publish r {"f0":2,"extra":2}`).starts_with("error too_large")
    expect send("page", `get r { f0 extra }`) == `result {"extra":null,"f0":1}`
  })
}

test "the first field that's refused gives the error" {
  with_server(() => {
    publish([`r {"t":"Rain"}`])
    publish_longest_list("r")
    insert = `{"insert":"x","at":0}`
    expect send("editor", "publish r \{\"n\":1,\"t\":{insert},\"all\":{insert}}")
      == "error not_a_list t: a link can only be inserted into a list"
    expect send("editor", "publish r \{\"n\":1,\"all\":{insert},\"t\":{insert}}")
      == "error too_large all: a list can have at most 1000 links"
    expect send("editor", `get r { n t all[1] { @id } }`)
      == `result {"all":[{"@id":"w0"}],"n":null,"t":"Rain"}`
  })
}

test "an insert beside a neighbor changes nothing if it's refused" {
  with_server(() => {
    publish([`home {"lead":{"link":"a"},"latest":{"links":["z","w","y"]}}`])
    _ = send("page", `subscribe near home { latest[4] { @id } }`)
    for value in [
      `{"insert":"w","before":"w"}`,
      `{"insert":"x","before":"z","at":0}`,
      `{"insert":"x","before":"w","after":"z"}`,
      `{"insert":"x","after":2}`,
      `{"insert":"x","after":""}`,
      `{"remove":"w","after":"z"}`,
    ] {
      expect send("editor", "publish home \{\"latest\":{value}}").starts_with("error malformed")
    }

    both = `{"latest":{"insert":"v","after":"z"},"lead":{"insert":"v","after":"a"}}`
    expect send("editor", "publish home {both}").starts_with("error not_a_list")

    runtime.simulate_memory_shortage(true)
    expect send("editor", `publish home {"latest":{"insert":"y","before":"z"}}`)
      .starts_with("error full")
    expect links_of("home", "latest") == "z w y"
    expect receive("page") == ""
  })
}

test "a shape that could be too large is refused, though it's empty now" {
  with_server(() => {
    expect send("page", `subscribe box r { a[40] { b[40] { x } } }`)
      == "error too_large the shape could have more than 1000 values"
    publish([`r {"a":{"links":["r"]}}`])
    expect send("page", "unsubscribe box")
      == "error no_such_name you have no subscription named box"
  })
}
