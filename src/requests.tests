import ./samples { id, parse_publish }

fn edit_for(value: Str) -> Edit {
  (_, edits) = parse_publish("s \{\"f\": {value}}")
  edits["f"]
}

fn published(text: Str) -> Value {
  :set(value) = edit_for(text) else panic("it sets a value")
  value
}

fn links_to(count: Int) -> Text { "\{\"links\":{json.encode(List.filled(count, "s"))}}" }

test "each kind of value is read" {
  expect published("null") == :null
  expect published("true") == :scalar(Frozen.of("true"))
  expect published("12345678901234567890.50") == :scalar(Frozen.of("12345678901234567890.50"))
  expect published(`"caf\u00e9\n"`) == :scalar(Frozen.of(`"café\n"`))
  expect published(`{"link": "person:ann"}`) == :link(id("person:ann"))
  expect published(`{"links": ["a", "b", "a"]}`) == :links(Frozen.of([id("a"), id("b"), id("a")]))
  expect published(`{"links": []}`) == :links(Frozen.of([]))
}

test "anything else isn't a value" {
  value = each(
    "[1]",
    "\{}",
    `{"link": 1}`,
    `{"link": null}`,
    `{"link": ""}`,
    `{"link": "a b"}`,
    `{"links": "a"}`,
    `{"links": [null]}`,
    `{"link": "a", "links": []}`,
  )
  expect published(value) fails Refusal { code: :malformed, .. }
}

test edit_for {
  `{"insert":"x","at":0}`                => :insert(id("x"), :at(0), none)
  `{"keep":1,"at":1000,"insert":"x"}`    => :insert(id("x"), :at(1_000), 1)
  `{"at": 7, "insert":"x", "keep":1000}` => :insert(id("x"), :at(7), 1_000)
  `{"insert":"x","before":"y"}`          => :insert(id("x"), :before(id("y")), none)
  `{"after":"7","keep":2,"insert":"x"}`  => :insert(id("x"), :after(id("7")), 2)
  `{"remove":"x"}`                       => :remove(id("x"))
}

test "any other insert or remove is malformed" {
  value = each(
    `{"insert":"x"}`,
    `{"insert":"x","keep":1}`,
    `{"insert":"x","at":1001}`,
    `{"insert":"x","at":18446744073709551616}`,
    `{"insert":"x","at":-1}`,
    `{"insert":"x","at":-0}`,
    `{"insert":"x","at":01}`,
    `{"insert":"x","at":1.0}`,
    `{"insert":"x","at":1e0}`,
    `{"insert":"x","at":"1"}`,
    `{"insert":"x","at":0,"at":0}`,
    `{"insert":"x","at":0,"keep":0}`,
    `{"insert":"x","at":0,"keep":1001}`,
    `{"insert":"x","at":0,"keep":null}`,
    `{"insert":"x","at":0,"link":"x"}`,
    `{"insert":"x","at":0,"remove":"y"}`,
    `{"insert":"a b","at":0}`,
    `{"insert":1,"at":0}`,
    `{"insert":"x","before":"x"}`,
    `{"after":"\u0078","insert":"x"}`,
    `{"insert":"x","at":0,"after":"y"}`,
    `{"insert":"x","after":"y","before":"y"}`,
    `{"insert":"x","after":"y","after":"y"}`,
    `{"insert":"x","at":0,"before":null}`,
    `{"insert":"x","at":null,"before":"y"}`,
    `{"insert":"x","before":null}`,
    `{"insert":"x","before":["y"]}`,
    `{"insert":"x","before":"a b"}`,
    `{"insert":"x","before":"y","keep":0}`,
    `{"insert":"x","before":"y","keep":"1"}`,
    `{"insert":"x","before":"y","link":"x"}`,
    `{"before":"y"}`,
    `{"at":0}`,
    `{"remove":"x","at":0}`,
    `{"remove":""}`,
    `{"remove":null}`,
    `{"remove":["x"]}`,
  )
  expect edit_for(value) fails Refusal { code: :malformed, .. }
}

test "a publish needs an id and an object with distinct names" {
  rest = each("", "s", "s []", `{"a":1}`, `s {"a/b":1}`, `s {"":1}`, `s {"a":1,"a":2}`, `s {} x`)
  expect parse("publish {rest}") fails Refusal { code: :malformed, .. }
}

test "values and lists are accepted right up to their limits" {
  expect published(json.quote("x".repeat(max_scalar_size - 2))) is :scalar(_)
  expect published(json.quote("x".repeat(max_scalar_size - 1))) fails Refusal {
    code: :too_large,
    ..,
  }

  expect published(links_to(max_links)) is :links(_)
  expect published(links_to(max_links + 1)) fails Refusal { code: :too_large, .. }
}

test "a refusal is one line, whatever was sent" (name: Text, rest: Text) {
  quoted = json.quote(name)
  line = each("publish s \{{quoted}:{rest}}", "publish s \{{quoted}:1,{quoted}:2}", "{name} {rest}")
  _ = parse(line) catch e {
    expect not e.detail.has('\n') and not e.detail.has('\r')
    return
  }
}
