// These tests run the real main on a simulated network and clock.
import json
import random
import runtime
import tasks
import server/scenarios { checkpoint, close, run_command, send_sigterm, wait, write_bytes }
import ./catalog { Stats }
import ./newsroom { Wanted }
import ./reference { Page, Pick, Published, parse_json }
import ./requests
import ./samples { front_page, headline_box }

with scenarios

const token = "0123456789abcdef0123456789abcdef"

// Starts the server, and signs in the connection named "editor".
fn with_server(scenario: fn()) {
  scenarios.run(
    main,
    settings: ["--listen", "127.0.0.1:8090", "EDITOR_TOKENS=desk:{token}"],
    () => {
      expect send("editor", "editor {token}") == "ok"
      scenario()
    },
  )
}

// Sends a line on the named connection, which stays open, and returns the lines that then arrive.
fn send(connection: Str, line: Str) -> Text { exchange(connection, "{line}\n") }

fn receive(connection: Str) -> Text { exchange(connection, "") }

fn exchange(connection: Str, text: Str) -> Text {
  write_bytes(connection, text, 1s).bytes().utf8_lossy().trim_suffix("\n")
}

fn publish(lines: [Text]) {
  for line in lines { expect send("editor", "publish {line}") == "ok" }
}

const first_box = `{"lead":{"author":{"name":"Ann"},"related":[{"title":"Floods"}],"title":"Rain"}}`

test "anyone can get a shape's result as it is now" {
  with_server(() => {
    expect send("reader", "get {headline_box}") == `result {"lead":null}`
    publish(front_page)
    expect send("reader", "get {headline_box}") == "result {first_box}"

    expect send("editor", "delete story:1") == "ok"
    expect send("reader", "get {headline_box}")
      == `result {"lead":{"author":null,"related":null,"title":null}}`
  })
}

fn update(name: Str, path: Str, value: Str) -> Text {
  "update {name} [\{\"op\":\"replace\",\"path\":\"{path}\",\"value\":{value}}]"
}

test "a subscriber gets a snapshot, and then the paths that change" {
  with_server(() => {
    publish(front_page)
    expect send("page", "subscribe box {headline_box}") == "snapshot box {first_box}"

    publish([`ann {"name":"Anne","age":40}`])
    expect receive("page") == update("box", "/lead/author/name", `"Anne"`)

    publish([`ann {"name":"Anne","age":41}`])
    expect receive("page") == ""

    wait(1h)
    expect send("editor", "delete story:2") == "ok"
    expect receive("page") == update("box", "/lead/related/0/title", "null")
  })
}

test "once a link moves, edits come from its new target and not its old one" {
  with_server(() => {
    publish(front_page)
    _ = send("page", "subscribe box {headline_box}")
    publish([`story:1 {"author":{"link":"bo"}}`])
    expect receive("page") == update("box", "/lead/author/name", `"Bo"`)

    publish([`ann {"name":"Anne"}`])
    expect send("page", "sync") == "ok"

    publish([`bo {"name":"Bob"}`])
    expect receive("page") == update("box", "/lead/author/name", `"Bob"`)
  })
}

test "one publish reaches every page that waits in silence, whichever shape it has" {
  with_server(() => {
    pages = [("a", `r { x }`), ("b", `r { x y }`), ("c", `r { x y }`), ("d", `r { x z }`)]
    for (page, shape) in pages { _ = send(page, "subscribe box {shape}") }
    _ = send("other", `subscribe box r { y }`)

    publish([`r {"x":1}`])
    for (page, _) in pages { expect receive(page) == update("box", "/x", "1") }

    expect send("editor", "delete r") == "ok"
    for (page, _) in pages { expect receive(page) == update("box", "/x", "null") }
    expect receive("other") == ""
  })
}

test "updates go out in the order of subscribing, whoever has unsubscribed" {
  with_server(() => {
    // The order isn't that of the names, nor that in which their shapes were opened.
    _ = send("earlier", `subscribe box r { x b }`)
    names: List<Text> = ["d", "a", "c", "b"]
    for name in names { _ = send("page", "subscribe {name} r \{ x {name} }") }

    gone = names[each(0..4)]
    expect send("page", "unsubscribe {gone}") == "ok"
    kept = names.filter(name => name != gone)
    publish([`r {"x":1}`])
    expect receive("page") == kept.map(name => update(name, "/x", "1")).join("\n")

    _ = send("page", "subscribe {gone} r \{ x }")
    publish([`r {"x":2}`])
    expect receive("page") == (kept + [gone]).map(name => update(name, "/x", "2")).join("\n")
  })
}

// Five stories, and a front page that lists the first four.
fn publish_stories() {
  for at, title in ["A", "B", "C", "D", "E"] { publish(["s{at + 1} \{\"title\":\"{title}\"}"]) }
  publish([`front {"lead":{"link":"s1"},"latest":{"links":["s1","s2","s3","s4"]}}`])
}

const latest_box = `box front { latest[3] { title @id } }`

test "any braces may select the record's id" {
  with_server(() => {
    publish_stories()
    expect send("editor", "subscribe {latest_box}")
      == `snapshot box {"latest":[{"@id":"s1","title":"A"},{"@id":"s2","title":"B"},`
        + `{"@id":"s3","title":"C"}]}`
    expect stats().watched_fields == 4

    expect send("editor", `get nobody { title @id }`) == `result {"@id":"nobody","title":null}`
    expect send("editor", `get front { latest[499] { @id } }`)
      == `result {"latest":[{"@id":"s1"},{"@id":"s2"},{"@id":"s3"},{"@id":"s4"}]}`
    expect send("editor", `get front { @id latest[499] { @id } }`).starts_with("error too_large")
    for line in [`get s1 { @title }`, `get s1 { @id { title } }`, `publish s1 {"@id":"x"}`] {
      expect send("editor", line).starts_with("error malformed")
    }
  })
}

test "a single link's id is replaced when it moves, and stays when its record is deleted" {
  with_server(() => {
    publish_stories()
    _ = send("page", `subscribe box front { lead { @id title } }`)
    expect send("editor", "delete s1") == "ok"
    expect receive("page") == update("box", "/lead/title", "null")

    publish([`front {"lead":{"link":"s9"}}`])
    expect receive("page") == update("box", "/lead/@id", `"s9"`)
  })
}

// The editor's own subscriptions get exactly these updates.
fn expect_updates(line: Str, updates: [Text]) {
  expect send("editor", "publish {line}") == "ok" + updates.map(each => "\n{each}").join("")
}

test "a list with ids changes one story at a time" {
  with_server(() => {
    publish_stories()
    _ = send("editor", "subscribe {latest_box}")
    _ = send("editor", `subscribe plain front { latest[2] { title } }`)

    on_top = `front {"latest":{"insert":"s5","at":0}}`
    expect_updates(on_top, [
      `update box [{"op":"remove","path":"/latest/2"},`
        + `{"op":"add","path":"/latest/0","value":{"@id":"s5","title":"E"}}]`,
      `update plain [{"op":"replace","path":"/latest/0/title","value":"E"},`
        + `{"op":"replace","path":"/latest/1/title","value":"A"}]`,
    ])
    expect_updates(on_top, [])
    expect send("editor", "unsubscribe plain") == "ok"

    expect_updates(`front {"latest":{"at":0,"insert":"s2"}}`, [
      `update box [{"op":"move","from":"/latest/2","path":"/latest/0"}]`,
    ])
    expect_updates(`front {"latest":{"remove":"s5"}}`, [
      `update box [{"op":"remove","path":"/latest/1"},`
        + `{"op":"add","path":"/latest/2","value":{"@id":"s3","title":"C"}}]`,
    ])
    expect_updates(`s5 {"title":"E2"}`, [])
    expect_updates(`s3 {"title":"C2"}`, [update("box", "/latest/2/title", `"C2"`)])

    expect send("editor", `publish front {"latest":{"remove":"s1"},"lead":{"insert":"s2","at":0}}`)
      == "error not_a_list lead: a link can only be inserted into a list"
    expect_updates(
      `front {"latest":{"remove":"s1"},"lead":{"remove":"s1"},"other":{"remove":"s1"}}`,
      [
        `update box [{"op":"remove","path":"/latest/1"},`
          + `{"op":"add","path":"/latest/2","value":{"@id":"s4","title":"D"}}]`,
      ],
    )
    expect send("editor", `get front { lead { @id } other[1] { @id } }`)
      == `result {"lead":null,"other":null}`
  })
}

test "removes come first, then moves, then adds, and then changes in the stories that stayed" {
  with_server(() => {
    publish_stories()
    publish([`hub {"title":"Old","items":{"links":["s1","s2","s1","hub"]}}`])
    _ = send("editor", `subscribe h hub { items[4] { @id title } }`)
    expect_updates(`hub {"title":"New","items":{"links":["hub","s4","s1","s2"]}}`, [
      `update h [{"op":"remove","path":"/items/2"},{"op":"move","from":"/items/2","path":"/items/0"},`
        + `{"op":"add","path":"/items/1","value":{"@id":"s4","title":"D"}},`
        + `{"op":"replace","path":"/items/0/title","value":"New"}]`,
    ])
  })
}

test "a list with ids is replaced when it appears or goes, but not when it's emptied" {
  with_server(() => {
    _ = send("editor", `subscribe box r { all[2] { @id } }`)
    expect_updates(`r {"all":{"insert":"a","at":0}}`, [update("box", "/all", `[{"@id":"a"}]`)])
    expect_updates(`r {"all":{"remove":"a"}}`, [`update box [{"op":"remove","path":"/all/0"}]`])
    expect_updates(`r {"all":null}`, [update("box", "/all", "null")])
  })
}

test "a list with ids follows its stories inside one without, until that's replaced whole" {
  with_server(() => {
    publish([`d1 {"top":{"links":["a","b"]}}`, `home {"desks":{"links":["d1"]}}`])
    expect send("editor", `subscribe n home { desks[2] { top[2] { @id } } }`)
      == `snapshot n {"desks":[{"top":[{"@id":"a"},{"@id":"b"}]}]}`
    expect_updates(`d1 {"top":{"remove":"a"}}`, [
      `update n [{"op":"remove","path":"/desks/0/top/0"}]`,
    ])
    expect_updates(`home {"desks":{"insert":"d2","after":"d1"}}`, [
      update("n", "/desks", `[{"top":[{"@id":"b"}]},{"top":null}]`),
    ])
  })
}

// The record's list `all` has as many links as it can, from w0 to w999.
fn publish_longest_list(record: Str) {
  links = json.encode(List.filled_by(1_000, i => "w{i}"))
  publish(["{record} \{\"all\":\{\"links\":{links}}}"])
}

test "the first field that's refused gives the error" {
  with_server(() => {
    publish([`r {"t":"Rain"}`])
    publish_longest_list("r")
    insert = `{"insert":"x","at":0}`
    expect send("editor", "publish r \{\"n\":1,\"t\":{insert},\"all\":{insert}}")
      == "error not_a_list t: a link can only be inserted into a list"
    expect send("editor", "publish r \{\"n\":1,\"all\":{insert},\"t\":{insert}}")
      == "error too_large all: a list can have at most 1000 links"
    expect send("editor", `get r { n t all[1] { @id } }`)
      == `result {"all":[{"@id":"w0"}],"n":null,"t":"Rain"}`
  })
}

test "an insert is held to the limit on links, unless it keeps fewer" {
  with_server(() => {
    publish_longest_list("wire")
    expect send("editor", `publish wire {"all":{"insert":"new","at":0}}`)
      == "error too_large all: a list can have at most 1000 links"

    publish([
      `wire {"all":{"insert":"w999","at":0}}`,
      `wire {"all":{"insert":"new","at":1,"keep":3}}`,
    ])
    expect send("editor", `get wire { all[9] { @id } }`)
      == `result {"all":[{"@id":"w999"},{"@id":"new"},{"@id":"w0"}]}`
  })
}

// The ids in a short list, with spaces between them.
fn links_of(record: Str, field: Str) -> Text {
  result =
    parse_json(send("editor", "get {record} \{ {field}[99] \{ @id } }").trim_prefix("result "))
  items = result.list_at(field) else panic("it's a list")
  items.map(item => copy item.at("@id").text()).join(" ")
}

test "a story goes next to the one that its editor names, or on top if that's gone" {
  with_server(() => {
    publish([`home {"lead":{"link":"a"},"latest":{"links":["a","b","c"]}}`])
    _ = send("editor", `subscribe near home { latest[4] { @id } }`)
    expect_updates(`home {"latest":{"insert":"x","after":"b"}}`, [
      `update near [{"op":"add","path":"/latest/2","value":{"@id":"x"}}]`,
    ])
    expect_updates(`home {"latest":{"before":"b","insert":"y"}}`, [
      `update near [{"op":"remove","path":"/latest/3"},`
        + `{"op":"add","path":"/latest/1","value":{"@id":"y"}}]`,
    ])
    expect links_of("home", "latest") == "a y b x c"

    expect_updates(`home {"latest":{"insert":"a","after":"b"}}`, [
      `update near [{"op":"move","from":"/latest/0","path":"/latest/2"}]`,
    ])
    expect links_of("home", "latest") == "y b a x c"

    expect_updates(`home {"latest":{"insert":"z","after":"gone"}}`, [
      `update near [{"op":"remove","path":"/latest/3"},`
        + `{"op":"add","path":"/latest/0","value":{"@id":"z"}}]`,
    ])
    publish([`home {"more":{"insert":"a","before":"b"}}`])
    expect links_of("home", "more") == "a"

    expect_updates(`home {"latest":{"insert":"w","after":"z","keep":3}}`, [
      `update near [{"op":"remove","path":"/latest/3"},{"op":"remove","path":"/latest/2"},`
        + `{"op":"add","path":"/latest/1","value":{"@id":"w"}}]`,
    ])
    expect links_of("home", "latest") == "z w y"

    publish([
      `home {"more":{"links":["x","a","b","a","x"]}}`,
      `home {"more":{"insert":"x","after":"a"}}`,
    ])
    expect links_of("home", "more") == "a x b a"
  })
}

test "an insert beside a neighbor changes nothing if it's refused" {
  with_server(() => {
    publish([`home {"lead":{"link":"a"},"latest":{"links":["z","w","y"]}}`])
    _ = send("page", `subscribe near home { latest[4] { @id } }`)
    for value in [
      `{"insert":"w","before":"w"}`,
      `{"insert":"x","before":"z","at":0}`,
      `{"insert":"x","before":"w","after":"z"}`,
      `{"insert":"x","after":2}`,
      `{"insert":"x","after":""}`,
      `{"remove":"w","after":"z"}`,
    ] {
      expect send("editor", "publish home \{\"latest\":{value}}").starts_with("error malformed")
    }

    both = `{"latest":{"insert":"v","after":"z"},"lead":{"insert":"v","after":"a"}}`
    expect send("editor", "publish home {both}").starts_with("error not_a_list")

    runtime.simulate_memory_shortage(true)
    expect send("editor", `publish home {"latest":{"insert":"y","before":"z"}}`)
      .starts_with("error full")
    expect links_of("home", "latest") == "z w y"
    expect receive("page") == ""
  })
}

test "the longest list takes no new story beside a neighbor, but one of its own can move" {
  with_server(() => {
    publish_longest_list("archive")
    expect send("editor", `publish archive {"all":{"insert":"new","after":"w5"}}`)
      .starts_with("error too_large")

    publish([`archive {"all":{"insert":"w999","before":"w1"}}`])
    expect send("editor", `get archive { all[3] { @id } }`)
      == `result {"all":[{"@id":"w0"},{"@id":"w999"},{"@id":"w1"}]}`
  })
}

test "when memory is short, a publish of only removes and nulls goes ahead, and an insert doesn't" {
  with_server(() => {
    publish_stories()
    runtime.simulate_memory_shortage(true)
    for fields in [`{"latest":{"insert":"s5","at":0}}`, `{"latest":{"remove":"s2"},"lead":1}`] {
      expect send("editor", "publish front {fields}") == "error full the broker is short of memory"
    }

    publish([`front {"latest":{"remove":"s1"},"lead":null}`])
    expect send("editor", `get front { latest[1] { @id } lead { @id } }`)
      == `result {"latest":[{"@id":"s2"}],"lead":null}`
  })
}

test "a shape that could be too large is refused, though it's empty now" {
  with_server(() => {
    expect send("page", `subscribe box r { a[40] { b[40] { x } } }`)
      == "error too_large the shape could have more than 1000 values"
    publish([`r {"a":{"links":["r"]}}`])
    expect send("page", "unsubscribe box")
      == "error no_such_name you have no subscription named box"
  })
}

test "a name is one subscription's until it unsubscribes" {
  with_server(() => {
    for name in ["one", "two"] { _ = send("page", "subscribe {name} r \{ x }") }
    expect send("page", `subscribe one r { y }`).starts_with("error name_in_use")
    expect send("page", "unsubscribe one") == "ok"
    expect send("page", `subscribe one r { y }`) == `snapshot one {"y":null}`

    publish([`r {"x":1}`])
    expect receive("page") == update("two", "/x", "1")
  })
}

test "updates come before the next reply, and while a request is half sent" {
  with_server(() => {
    _ = send("editor", `subscribe own r { x }`)
    _ = send("page", `subscribe box r { x }`)
    expect exchange("page", "sy") == ""
    expect send("editor", `publish r {"x":1}` + "\nsync") == "ok\n{update("own", "/x", "1")}\nok"
    expect receive("page") == update("box", "/x", "1")
    expect send("page", "nc") == "ok"
  })
}

fn stats() -> Stats {
  json.decode<Stats>(send("editor", "stats").trim_prefix("stats "))
}

test "identical shapes are evaluated once between them, however they're written" {
  with_server(() => {
    _ = send("a", `subscribe first r { x y }`)
    _ = send("a", `subscribe second r{y,x}`)
    _ = send("b", `subscribe other r { y x }`)
    expect send("editor", "stats")
      == `stats {"records":0,"shapes":1,"watched_fields":2,"evaluations":1}`

    publish([`r {"x":1}`])
    expect stats().evaluations == 2
    expect receive("a") == update("first", "/x", "1") + "\n" + update("second", "/x", "1")
    expect receive("b") == update("other", "/x", "1")
  })
}

test "a shared shape lasts until its last subscriber goes, however each one leaves" {
  with_server(() => {
    for client in ["closes", "garbles", "stays"] { _ = send(client, `subscribe box r { x }`) }
    close("closes")
    _ = send("garbles", "nonsense")
    publish([`r {"x":1}`])
    expect receive("stays") == update("box", "/x", "1")

    expect send("stays", "unsubscribe box") == "ok"
    expect stats() is Stats { shapes: 0, watched_fields: 0, .. }
  })
}

test "a shape can be closed and opened again by clients at the same time" {
  with_server(() => {
    _ = send("leaver", `subscribe box r { x }`)
    simulate(only: [], () => {
      _ = tasks.all(
        () => send("leaver", "unsubscribe box"),
        () => send("joiner", `subscribe box r { x }`),
      )
    })

    publish([`r {"x":1}`])
    expect receive("joiner") == update("box", "/x", "1")
    expect receive("leaver") == ""
  })
}

test "pages that subscribe while editors are publishing all end up with the fresh result" {
  with_server(() => {
    publish(front_page)
    scripts: List<List<Text>> = [
      ["subscribe box {headline_box}", "sync"],
      ["sync", "subscribe box {headline_box}"],
      ["editor {token}\n" + `publish page:front {"lead":{"link":"story:2"}}`, "delete story:1"],
      ["editor {token}\n" + `publish bo {"name":"Bob"}`, `publish story:2 {"title":"Dry"}`],
    ]

    heard = simulate(only: [], () => tasks.map_index(scripts.size, i => {
      scripts[i].map(line => send("client-{i}", line)).join("\n")
    }))

    for i in 0..2 {
      var page = Page {}
      page.receive(heard[i])
      page.receive(receive("client-{i}"))
      expect page.results["box"].json()
        == `{"lead":{"author":{"name":"Bob"},"related":null,"title":"Dry"}}`
    }
  })
}

test "editors who insert and remove at the same time disturb none of each other's links" {
  with_server(() => {
    picks = [Pick { name: "all", count: 4, fields: [Pick { name: "@id" }] }]
    var page = Page { shapes: Map.of_pairs([("box", picks)]) }
    page.receive(send("page", `subscribe box r { all[4] { @id } }`))
    editors = ["a", "b", "c"]
    for name in editors { expect send(name, "editor {token}") == "ok" }

    simulate(only: [], () => {
      _ = tasks.map(editors, name => {
        inserts = List.filled_by(3, i => "\"insert\":\"{name}{i}\",\"at\":0")
        for change in inserts + ["\"remove\":\"{name}1\""] {
          expect send(name, "publish r \{\"all\":\{{change}}}") == "ok"
        }
      })
    })

    all = send("editor", `get r { all[99] { @id } }`).split('"').list()
    for name in editors {
      expect all.filter(word => word.size == 2 and word.starts_with(name)).join(" ")
        == "{name}2 {name}0"
    }

    page.receive(receive("page"))
    expect "result {page.results["box"].json()}" == send("editor", `get r { all[4] { @id } }`)
  })
}

test "follow-ups land beside their stories while a colleague adds flashes on top" {
  with_server(() => {
    publish([`r {"all":{"links":["s1","s2","s3"]}}`])
    desks: List<(Text, List<Text>)> = [
      ("flashes", [`{"insert":"f1","at":0}`, `{"insert":"f2","at":0}`]),
      ("follow-ups", [`{"insert":"a1","after":"s2"}`, `{"insert":"a2","after":"a1"}`]),
      ("previews", [`{"insert":"b1","before":"s2"}`, `{"remove":"s1"}`]),
    ]
    for (name, _) in desks { expect send(name, "editor {token}") == "ok" }

    simulate(only: [], () => {
      _ = tasks.map(desks, ((name, changes)) => {
        for change in changes { expect send(name, "publish r \{\"all\":{change}}") == "ok" }
      })
    })

    expect links_of("r", "all") == "f2 f1 b1 s2 a1 a2 s3"
  })
}

// What a connection has subscribed to, in order, and what it has been sent.
type Visitor { connection: Text, wanted: Map<Text, Wanted> = Map(), page: Page = Page {} }

fn Visitor.toggle(edit self, name: Text, wanted: Wanted) {
  if @wanted.has(name) {
    expect send(@connection, "unsubscribe {name}") == "ok"
    @wanted.retain((each, _) => each != name)
  } else {
    @page.receive(send(@connection, "subscribe {name} {wanted.text()}"))
    @wanted[name] = wanted
    @page.shapes[name] = wanted.picks
  }
}

// Without asking, it's sent one update for each result that changed, in order, and nothing else.
fn Visitor.listen(edit self, published: Published) {
  // With no subscriptions, it would be dropped if it stayed silent.
  if @wanted.is_empty() {
    expect send(@connection, "sync") == "ok"
    return
  }

  fresh = @wanted.map((name, wanted) => (name, published.result(wanted.root, wanted.picks)))
  stale = fresh.filter(((name, result)) => @page.results[name] != result)
  heard = receive(@connection)
  expect heard.lines().map(line => copy line.cut('[').0)
    == stale.map(((name, _)) => "update {name} ")

  @page.receive(heard)
  for (name, result) in fresh { expect @page.results[name] == result }
}

test "silent pages keep up with a random newsroom, as others come and go" (seed: u32) {
  with_server(() => {
    var rng = random.new(seed), published = Published {}
    shapes = newsroom.random_shapes(edit rng)
    var visitors = List.filled_by(3, i => Visitor { connection: "page-{i}" })
    for _ in 0..40 {
      edit visitor = visitors[rng.below(visitors.size)]
      match rng.below(20) {
        0 => {
          expect send(visitor.connection, "sync") == "ok"
          close(visitor.connection)
          visitor = Visitor { connection: visitor.connection }
        }
        1..=9 => visitor.toggle("s{rng.below(4)}", shapes[rng.below(shapes.size)])
        else => {
          (request, reply) = newsroom.random_edit(edit rng, edit published)
          expect send("editor", request).split(' ').list().first_items(2).join(" ") == reply
          for edit each in visitors { each.listen(published) }
        }
      }
    }
  })
}

test "a page that stops reading holds up nobody, and later catches up in fewer updates" {
  with_server(() => {
    var stalled = Page {}, quick = Page {}
    stalled.receive(send("stalled", `subscribe box r { body }`))
    quick.receive(send("quick", `subscribe box r { body }`))
    for i in 0..30 {
      publish(["r " + json.object().put("body", "{i}".pad_end(16_000)).finish()])
      quick.receive(receive("quick"))
      expect quick.results["box"].at("body").text().trim() == "{i}"
    }

    backlog = receive("stalled")
    expect backlog.lines().size < 10
    stalled.receive(backlog)
    expect stalled == quick
  })
}

test "a page that never reads again is dropped, along with its shape" {
  with_server(() => {
    _ = send("stalled", `subscribe box r { body }`)
    for i in 0..10 {
      publish(["r " + json.object().put("body", "{i}".pad_end(16_000)).finish()])
    }

    wait(5m)
    expect stats().shapes == 0
  })
}

// Its result is 160 KB, which is more than a connection has room for.
const long_list = `r { all[10] { body } }`

fn publish_long_list(letter: Str) {
  links = json.encode(List.filled(10, "r"))
  publish(["r \{\"all\":\{\"links\":{links}},\"body\":\"{letter.repeat(16_000)}\"}"])
}

test "a page that has stalled is cut off once its memory is needed, and no sooner" {
  with_server(() => {
    var quick = Page {}
    _ = send("stalled", `subscribe box r { all[10] { body } own }`)
    quick.receive(send("quick", "subscribe box {long_list}"))
    publish_long_list("a")
    quick.receive(receive("quick"))
    wait(30s)
    expect stats().shapes == 2

    runtime.simulate_memory_shortage(true)
    wait(1s)
    expect stats().shapes == 1
    rest = write_bytes("stalled", "", 1s)
    expect rest.is_closed() and not rest.bytes().has('\n') and not rest.bytes().contains("bye")

    expect send("editor", `publish r {"all":null}`) == "ok"
    expect receive("quick") == update("box", "/all", "null")
  })
}

test "reading is only refused while other readers hold memory that's needed" {
  with_server(() => {
    publish_long_list("a")
    runtime.simulate_memory_shortage(true)
    expect send("reader", "get {long_list}").size > 160_000

    expect write_bytes("stalled", "get {long_list}\n", 0s).bytes().is_empty()
    expect send("reader", `get r { x }`) == "error full the broker is short of memory"
    expect send("newcomer", "sync") == "bye full"
    expect send("editor", "delete r") == "ok"

    wait(2s)
    expect send("reader", `get r { x }`) == `result {"x":null}`
    expect send("latecomer", "editor {token}") == "ok"
  })
}

test "a publish that's refused changes none of its fields" {
  with_server(() => {
    expect send("editor", `publish s {"a":1,"b":[]}`).starts_with("error malformed b: expected")
    expect send("reader", `publish s {"a":2}`).starts_with("error not_an_editor")
    expect send("reader", `get s { a }`) == `result {"a":null}`
  })
}

test "a publish is acknowledged, and a malformed one leaves the connection open" {
  with_server(() => {
    expect send("editor", `publish story:1 ["Rain"]`)
      == "error malformed the fields aren't an object"
    expect send("editor", `publish story:1 {"title":"Rain"}`) == "ok"
  })
}

test "only an editor can publish or delete" {
  with_server(() => {
    for line in [`publish story:1 {"title":"Rain"}`, "delete story:1"] {
      expect send("reader", line) == "error not_an_editor send `editor TOKEN` first"
      expect send("editor", line) == "ok"
    }
  })
}

test "a request that's wrong in itself is told so, even when memory is short" {
  with_server(() => {
    client = each("editor", "page")
    _ = send(client, `subscribe box r { x }`)
    line = each(
      `publish r {"x":1}`,
      `publish r {"x":null}`,
      `publish r {"x":[]}`,
      `publish r {"x":{"insert":"s"}}`,
      `publish r {"x":{"remove":"s"}}`,
      "delete r",
      `subscribe box r { y }`,
      `subscribe other r { a[40] { b[40] { x } } }`,
      "unsubscribe other",
      "get r",
    )

    usual = send(client, line)
    runtime.simulate_memory_shortage(true)
    expect send("other", `subscribe box r { x }`).starts_with("error full")
    if usual.starts_with("error") { expect send(client, line) == usual }
  })
}

test "each token signs an editor in" {
  other = "fedcba9876543210fedcba9876543210"
  tokens = "EDITOR_TOKENS=desk:{token},wire:{other}"
  scenarios.run(main, settings: ["--listen", "127.0.0.1:8090", tokens], () => {
    expect send("first", "editor {token}") == "ok"
    expect send("second", "editor {other}") == "ok"
    expect send("first", `publish r {"x":1}`) == "ok"
    expect send("second", `publish r {"y":2}`) == "ok"
    expect send("first", `get r { x y }`) == `result {"x":1,"y":2}`
  })
}

test "the broker doesn't start without tokens, and names the setting" {
  scenarios.run(main, autostart: false, () => {
    ended = run_command("--listen 127.0.0.1:8090")
    expect ended.exit_code == 2 and ended.stdout == ""
    expect ended.stderr.contains("EDITOR_TOKENS")
  })
}

test "a wrong token closes the connection" {
  with_server(() => {
    reply = write_bytes("guesser", "editor {each("", "desk", token[1..])}\ndelete s\n", 1s)
    expect reply.bytes() == "error bad_token that isn't an editor's token\n"
    expect reply.is_closed()
  })
}

test "an editor may stay silent, but a stranger may not" {
  with_server(() => {
    expect receive("stranger") == ""
    wait(5m)
    expect receive("stranger") == "bye idle"
    expect send("editor", "delete s") == "ok"
  })
}

test "a page that has unsubscribed from everything is a stranger again" {
  with_server(() => {
    _ = send("page", `subscribe box r { x }`)
    wait(5m)
    expect send("page", "unsubscribe box") == "ok"
    wait(55s)
    expect receive("page") == ""
    wait(10s)
    expect receive("page") == "bye idle"
  })
}

test "a request has 30 seconds to arrive, even from an editor or a subscriber" {
  with_server(() => {
    _ = send("page", `subscribe box r { x }`)
    client = each("editor", "page")
    expect exchange(client, "sy") == ""
    wait(25s)
    expect send(client, "nc") == "ok"

    expect exchange(client, "sy") == ""
    wait(35s)
    expect write_bytes(client, "", 1s).is_closed()
  })
}

test "a publish whose line is cut off changes nothing" {
  with_server(() => {
    expect exchange("editor", `publish r {"x":1}`) == ""
    close("editor")
    wait(1s)
    expect send("reader", `get r { x }`) == `result {"x":null}`
  })
}

test "a publish that would overfill a record reaches no page" {
  with_server(() => {
    fields = List.filled_by(256, i => "\"f{i}\":1").join(",")
    publish(["r \{{fields}}"])
    _ = send("page", `subscribe box r { f0 extra }`)
    expect send("editor", `publish r {"f0":2,"extra":2}`).starts_with("error too_large")
    expect send("page", `get r { f0 extra }`) == `result {"extra":null,"f0":1}`
  })
}

test "numbers are passed on as they were written" {
  with_server(() => {
    publish([`r {"x":1}`])
    _ = send("page", `subscribe box r { x }`)
    number = each("1.0", "1e0", "-0", "1E+999")
    publish(["r \{\"x\":{number}}"])
    expect receive("page") == update("box", "/x", number)
  })
}

test "a name belongs to its connection" {
  with_server(() => {
    _ = send("owner", `subscribe box r { x }`)
    expect send("other", "unsubscribe box").starts_with("error no_such_name")
    expect send("other", `subscribe box r { x }`) == `snapshot box {"x":null}`
    expect send("other", "unsubscribe box") == "ok"
    publish([`r {"x":1}`])
    expect receive("owner") == update("box", "/x", "1")
  })
}

test "a token is in no reply and no log, even if its line has a slip" {
  with_server(() => {
    since = checkpoint()
    line = each("editor {token}", "editor {token} x", "editor desk:{token}", "editr {token}")
    expect not send("client", line).contains(token)
    expect since.places_reached(token) == []
  })
}

test "a request may end in a carriage return and a line feed, and its reply doesn't" {
  with_server(() => {
    lines: List<Text> = ["editor {token}", `publish r {"x":1}`, `get r { x }`, "sync"]
    replies = write_bytes("client", lines.map(line => "{line}\r\n").join(""), 1s)
    expect replies.bytes() == "ok\nok\nresult \{\"x\":1}\nok\n"
  })
}

test "a blank line, or one that isn't UTF-8, closes the connection" {
  with_server(() => {
    lines: List<List<u8>> = [[], [' '], concat([`publish r {"x":"`, [0xff], `"}`])]
    reply = write_bytes("editor", concat([lines[each(0..3)], "\nsync\n"]), 1s)
    expect reply.bytes() == "error unknown_command that isn't a command\n"
    expect reply.is_closed()
  })
}

test "a line that isn't a command closes the connection, and the lines after it aren't run" {
  with_server(() => {
    reply = write_bytes("stranger", "HELLO\npublish s \{}\n", 1s)
    expect reply.bytes() == "error unknown_command that isn't a command\n"
    expect reply.is_closed()
  })
}

test "a line that's too long closes the connection" {
  with_server(() => {
    expect send("client", "x".repeat(requests.max_line_size + 1)) == "bye line_too_long"
  })
}

test "a shutdown doesn't wait for an idle editor or subscriber" {
  with_server(() => {
    expect send("editor", `publish s {}`) == "ok"
    _ = send("page", "subscribe box {headline_box}")
    since = checkpoint()
    send_sigterm()
    expect since.exit_codes() == [0]
    expect checkpoint().at - since.at < 1000
    for client in ["editor", "page"] { expect receive(client) == "bye stopping" }
  })
}
