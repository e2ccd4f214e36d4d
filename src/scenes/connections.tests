// Signing in, how lines are read, and when a connection is closed.
import server/scenarios { checkpoint, close, wait, write_bytes }
import ../main
import ../requests
import ./driver { exchange, receive, send, token, with_server }

with scenarios

test "each token signs an editor in" {
  other = "fedcba9876543210fedcba9876543210"
  tokens = "EDITOR_TOKENS=desk:{token},wire:{other}"
  scenarios.run(main.main, settings: ["--listen", "127.0.0.1:8090", tokens], () => {
    expect send("first", "editor {token}") == "ok"
    expect send("second", "editor {other}") == "ok"
    expect send("first", `publish r {"x":1}`) == "ok"
    expect send("second", `publish r {"y":2}`) == "ok"
    expect send("first", `get r { x y }`) == `result {"x":1,"y":2}`
  })
}

test "a wrong token closes the connection" {
  with_server(() => {
    reply = write_bytes("guesser", "editor {each("", "desk", token[1..])}\ndelete s\n", 1s)
    expect reply.bytes() == "error bad_token that isn't an editor's token\n"
    expect reply.is_closed()
  })
}

test "a token is in no reply and no log, even if its line has a slip" {
  with_server(() => {
    since = checkpoint()
    line = each("editor {token}", "editor {token} x", "editor desk:{token}", "editr {token}")
    expect not send("client", line).contains(token)
    expect since.places_reached(token) == []
  })
}

test "a request may end in a carriage return and a line feed, and its reply doesn't" {
  with_server(() => {
    lines: List<Text> = ["editor {token}", `publish r {"x":1}`, `get r { x }`, "sync"]
    replies = write_bytes("client", lines.map(line => "{line}\r\n").join(""), 1s)
    expect replies.bytes() == "ok\nok\nresult \{\"x\":1}\nok\n"
  })
}

test "a publish whose line is cut off changes nothing" {
  with_server(() => {
    expect exchange("editor", `publish r {"x":1}`) == ""
    close("editor")
    wait(1s)
    expect send("reader", `get r { x }`) == `result {"x":null}`
  })
}

test "a blank line, or one that isn't UTF-8, closes the connection" {
  with_server(() => {
    lines: List<List<u8>> = [[], [' '], concat([`publish r {"x":"`, [0xff], `"}`])]
    reply = write_bytes("editor", concat([lines[each(0..3)], "\nsync\n"]), 1s)
    expect reply.bytes() == "error unknown_command that isn't a command\n"
    expect reply.is_closed()
  })
}

test "a line that isn't a command closes the connection, and the lines after it aren't run" {
  with_server(() => {
    reply = write_bytes("stranger", "HELLO\npublish s \{}\n", 1s)
    expect reply.bytes() == "error unknown_command that isn't a command\n"
    expect reply.is_closed()
  })
}

test "a line that's too long closes the connection" {
  with_server(() => {
    expect send("client", "x".repeat(requests.max_line_size + 1)) == "bye line_too_long"
  })
}

test "an editor may stay silent, but a stranger may not" {
  with_server(() => {
    expect receive("stranger") == ""
    wait(5m)
    expect receive("stranger") == "bye idle"
    expect send("editor", "delete s") == "ok"
  })
}

test "a page that has unsubscribed from everything is a stranger again" {
  with_server(() => {
    _ = send("page", `subscribe box r { x }`)
    wait(5m)
    expect send("page", "unsubscribe box") == "ok"
    wait(55s)
    expect receive("page") == ""
    wait(10s)
    expect receive("page") == "bye idle"
  })
}

test "a request has 30 seconds to arrive, even from an editor or a subscriber" {
  with_server(() => {
    _ = send("page", `subscribe box r { x }`)
    client = each("editor", "page")
    expect exchange(client, "sy") == ""
    wait(25s)
    expect send(client, "nc") == "ok"

    expect exchange(client, "sy") == ""
    wait(35s)
    expect write_bytes(client, "", 1s).is_closed()
  })
}
