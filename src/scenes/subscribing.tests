// What a subscriber is sent, and how subscriptions are named and shared.
import server/scenarios { close, wait }
import ../catalog { Stats }
import ../samples { front_page, headline_box }
import ./driver { exchange, publish, receive, send, stats, update, with_server }

with scenarios

const first_box = `{"lead":{"author":{"name":"Ann"},"related":[{"title":"Floods"}],"title":"Rain"}}`

test "anyone can get a shape's result as it is now" {
  with_server(() => {
    expect send("reader", "get {headline_box}") == `result {"lead":null}`
    publish(front_page)
    expect send("reader", "get {headline_box}") == "result {first_box}"

    expect send("editor", "delete story:1") == "ok"
    expect send("reader", "get {headline_box}")
      == `result {"lead":{"author":null,"related":null,"title":null}}`
  })
}

test "a subscriber gets a snapshot, and then the paths that change" {
  with_server(() => {
    publish(front_page)
    expect send("page", "subscribe box {headline_box}") == "snapshot box {first_box}"

    publish([`ann {"name":"Anne","age":40}`])
    expect receive("page") == update("box", "/lead/author/name", `"Anne"`)

    publish([`ann {"name":"Anne","age":41}`])
    expect receive("page") == ""

    wait(1h)
    expect send("editor", "delete story:2") == "ok"
    expect receive("page") == update("box", "/lead/related/0/title", "null")
  })
}

test "once a link moves, edits come from its new target and not its old one" {
  with_server(() => {
    publish(front_page)
    _ = send("page", "subscribe box {headline_box}")
    publish([`story:1 {"author":{"link":"bo"}}`])
    expect receive("page") == update("box", "/lead/author/name", `"Bo"`)

    publish([`ann {"name":"Anne"}`])
    expect send("page", "sync") == "ok"

    publish([`bo {"name":"Bob"}`])
    expect receive("page") == update("box", "/lead/author/name", `"Bob"`)
  })
}

test "one publish reaches every page that waits in silence, whichever shape it has" {
  with_server(() => {
    pages = [("a", `r { x }`), ("b", `r { x y }`), ("c", `r { x y }`), ("d", `r { x z }`)]
    for (page, shape) in pages { _ = send(page, "subscribe box {shape}") }
    _ = send("other", `subscribe box r { y }`)

    publish([`r {"x":1}`])
    for (page, _) in pages { expect receive(page) == update("box", "/x", "1") }

    expect send("editor", "delete r") == "ok"
    for (page, _) in pages { expect receive(page) == update("box", "/x", "null") }
    expect receive("other") == ""
  })
}

test "updates go out in the order of subscribing, whoever has unsubscribed" {
  with_server(() => {
    // The order isn't that of the names, nor that in which their shapes were opened.
    _ = send("earlier", `subscribe box r { x b }`)
    names: List<Text> = ["d", "a", "c", "b"]
    for name in names { _ = send("page", "subscribe {name} r \{ x {name} }") }

    gone = names[each(0..4)]
    expect send("page", "unsubscribe {gone}") == "ok"
    kept = names.filter(name => name != gone)
    publish([`r {"x":1}`])
    expect receive("page") == kept.map(name => update(name, "/x", "1")).join("\n")

    _ = send("page", "subscribe {gone} r \{ x }")
    publish([`r {"x":2}`])
    expect receive("page") == (kept + [gone]).map(name => update(name, "/x", "2")).join("\n")
  })
}

test "updates come before the next reply, and while a request is half sent" {
  with_server(() => {
    _ = send("editor", `subscribe own r { x }`)
    _ = send("page", `subscribe box r { x }`)
    expect exchange("page", "sy") == ""
    expect send("editor", `publish r {"x":1}` + "\nsync") == "ok\n{update("own", "/x", "1")}\nok"
    expect receive("page") == update("box", "/x", "1")
    expect send("page", "nc") == "ok"
  })
}

test "numbers are passed on as they were written" {
  with_server(() => {
    publish([`r {"x":1}`])
    _ = send("page", `subscribe box r { x }`)
    number = each("1.0", "1e0", "-0", "1E+999")
    publish(["r \{\"x\":{number}}"])
    expect receive("page") == update("box", "/x", number)
  })
}

test "a name is one subscription's until it unsubscribes" {
  with_server(() => {
    for name in ["one", "two"] { _ = send("page", "subscribe {name} r \{ x }") }
    expect send("page", `subscribe one r { y }`).starts_with("error name_in_use")
    expect send("page", "unsubscribe one") == "ok"
    expect send("page", `subscribe one r { y }`) == `snapshot one {"y":null}`

    publish([`r {"x":1}`])
    expect receive("page") == update("two", "/x", "1")
  })
}

test "a name belongs to its connection" {
  with_server(() => {
    _ = send("owner", `subscribe box r { x }`)
    expect send("other", "unsubscribe box").starts_with("error no_such_name")
    expect send("other", `subscribe box r { x }`) == `snapshot box {"x":null}`
    expect send("other", "unsubscribe box") == "ok"
    publish([`r {"x":1}`])
    expect receive("owner") == update("box", "/x", "1")
  })
}

test "identical shapes are evaluated once between them, however they're written" {
  with_server(() => {
    _ = send("a", `subscribe first r { x y }`)
    _ = send("a", `subscribe second r{y,x}`)
    _ = send("b", `subscribe other r { y x }`)
    expect send("editor", "stats")
      == `stats {"records":0,"shapes":1,"watched_fields":2,"evaluations":1}`

    publish([`r {"x":1}`])
    expect stats().evaluations == 2
    expect receive("a") == update("first", "/x", "1") + "\n" + update("second", "/x", "1")
    expect receive("b") == update("other", "/x", "1")
  })
}

test "a shared shape lasts until its last subscriber goes, however each one leaves" {
  with_server(() => {
    for client in ["closes", "garbles", "stays"] { _ = send(client, `subscribe box r { x }`) }
    close("closes")
    _ = send("garbles", "nonsense")
    publish([`r {"x":1}`])
    expect receive("stays") == update("box", "/x", "1")

    expect send("stays", "unsubscribe box") == "ok"
    expect stats() is Stats { shapes: 0, watched_fields: 0, .. }
  })
}
