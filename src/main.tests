// Starting and stopping. The other tests of the whole broker are in scenes/, by subject.
import server/scenarios { checkpoint, run_command, send_sigterm }
import ./samples { headline_box }
import ./scenes/driver { receive, send, with_server }

with scenarios

test "the broker doesn't start without tokens, and names the setting" {
  scenarios.run(main, autostart: false, () => {
    ended = run_command("--listen 127.0.0.1:8090")
    expect ended.exit_code == 2 and ended.stdout == ""
    expect ended.stderr.contains("EDITOR_TOKENS")
  })
}

test "a shutdown doesn't wait for an idle editor or subscriber" {
  with_server(() => {
    expect send("editor", `publish s {}`) == "ok"
    _ = send("page", "subscribe box {headline_box}")
    since = checkpoint()
    send_sigterm()
    expect since.exit_codes() == [0]
    expect checkpoint().at - since.at < 1000
    for client in ["editor", "page"] { expect receive(client) == "bye stopping" }
  })
}
