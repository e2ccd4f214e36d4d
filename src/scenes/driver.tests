// What the scenes share. A scene runs the real main on a simulated network and clock, and talks to
// it over connections that it names.
import json
import server/scenarios { write_bytes }
import ../catalog { Stats }
import ../main
import ../reference { parse_json }

pub const token = "0123456789abcdef0123456789abcdef"

// Starts the server, and signs in the connection named "editor".
pub fn with_server(scenario: fn()) {
  scenarios.run(
    main.main,
    settings: ["--listen", "127.0.0.1:8090", "EDITOR_TOKENS=desk:{token}"],
    () => {
      expect send("editor", "editor {token}") == "ok"
      scenario()
    },
  )
}

// Sends a line on the named connection, which stays open, and returns the lines that then arrive.
pub fn send(connection: Str, line: Str) -> Text { exchange(connection, "{line}\n") }

pub fn receive(connection: Str) -> Text { exchange(connection, "") }

pub fn exchange(connection: Str, text: Str) -> Text {
  write_bytes(connection, text, 1s).bytes().utf8_lossy().trim_suffix("\n")
}

pub fn publish(lines: [Text]) {
  for line in lines { expect send("editor", "publish {line}") == "ok" }
}

// Five stories, and a front page that lists the first four.
pub fn publish_stories() {
  for at, title in ["A", "B", "C", "D", "E"] { publish(["s{at + 1} \{\"title\":\"{title}\"}"]) }
  publish([`front {"lead":{"link":"s1"},"latest":{"links":["s1","s2","s3","s4"]}}`])
}

// The record's list `all` has as many links as it can, from w0 to w999.
pub fn publish_longest_list(record: Str) {
  links = json.encode(List.filled_by(1_000, i => "w{i}"))
  publish(["{record} \{\"all\":\{\"links\":{links}}}"])
}

pub fn update(name: Str, path: Str, value: Str) -> Text {
  "update {name} [\{\"op\":\"replace\",\"path\":\"{path}\",\"value\":{value}}]"
}

pub fn stats() -> Stats {
  json.decode<Stats>(send("editor", "stats").trim_prefix("stats "))
}

// The ids in a short list, with spaces between them.
pub fn links_of(record: Str, field: Str) -> Text {
  result =
    parse_json(send("editor", "get {record} \{ {field}[99] \{ @id } }").trim_prefix("result "))
  items = result.list_at(field) else panic("it's a list")
  items.map(item => copy item.at("@id").text()).join(" ")
}
