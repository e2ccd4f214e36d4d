// Clients that act at the same time, or come and go at random.
import random
import tasks
import server/scenarios { close }
import ../newsroom { Wanted }
import ../reference { Page, Pick, Published }
import ../samples { front_page, headline_box }
import ./driver { links_of, publish, receive, send, token, update, with_server }

with scenarios

// What a connection has subscribed to, in order, and what it has been sent.
type Visitor { connection: Text, wanted: Map<Text, Wanted> = Map(), page: Page = Page {} }

fn Visitor.toggle(edit self, name: Text, wanted: Wanted) {
  if @wanted.has(name) {
    expect send(@connection, "unsubscribe {name}") == "ok"
    @wanted.retain((each, _) => each != name)
  } else {
    @page.receive(send(@connection, "subscribe {name} {wanted.text()}"))
    @wanted[name] = wanted
    @page.shapes[name] = wanted.picks
  }
}

// Without asking, it's sent one update for each result that changed, in order, and nothing else.
fn Visitor.listen(edit self, published: Published) {
  // With no subscriptions, it would be dropped if it stayed silent.
  if @wanted.is_empty() {
    expect send(@connection, "sync") == "ok"
    return
  }

  fresh = @wanted.map((name, wanted) => (name, published.result(wanted.root, wanted.picks)))
  stale = fresh.filter(((name, result)) => @page.results[name] != result)
  heard = receive(@connection)
  expect heard.lines().map(line => copy line.cut('[').0)
    == stale.map(((name, _)) => "update {name} ")

  @page.receive(heard)
  for (name, result) in fresh { expect @page.results[name] == result }
}

test "a shape can be closed and opened again by clients at the same time" {
  with_server(() => {
    _ = send("leaver", `subscribe box r { x }`)
    simulate(only: [], () => {
      _ = tasks.all(
        () => send("leaver", "unsubscribe box"),
        () => send("joiner", `subscribe box r { x }`),
      )
    })

    publish([`r {"x":1}`])
    expect receive("joiner") == update("box", "/x", "1")
    expect receive("leaver") == ""
  })
}

test "pages that subscribe while editors are publishing all end up with the fresh result" {
  with_server(() => {
    publish(front_page)
    scripts: List<List<Text>> = [
      ["subscribe box {headline_box}", "sync"],
      ["sync", "subscribe box {headline_box}"],
      ["editor {token}\n" + `publish page:front {"lead":{"link":"story:2"}}`, "delete story:1"],
      ["editor {token}\n" + `publish bo {"name":"Bob"}`, `publish story:2 {"title":"Dry"}`],
    ]

    heard = simulate(only: [], () => tasks.map_index(scripts.size, i => {
      scripts[i].map(line => send("client-{i}", line)).join("\n")
    }))

    for i in 0..2 {
      var page = Page {}
      page.receive(heard[i])
      page.receive(receive("client-{i}"))
      expect page.results["box"].json()
        == `{"lead":{"author":{"name":"Bob"},"related":null,"title":"Dry"}}`
    }
  })
}

test "editors who insert and remove at the same time disturb none of each other's links" {
  with_server(() => {
    picks = [Pick { name: "all", count: 4, fields: [Pick { name: "@id" }] }]
    var page = Page { shapes: Map.of_pairs([("box", picks)]) }
    page.receive(send("page", `subscribe box r { all[4] { @id } }`))
    editors = ["a", "b", "c"]
    for name in editors { expect send(name, "editor {token}") == "ok" }

    simulate(only: [], () => {
      _ = tasks.map(editors, name => {
        inserts = List.filled_by(3, i => "\"insert\":\"{name}{i}\",\"at\":0")
        for change in inserts + ["\"remove\":\"{name}1\""] {
          expect send(name, "publish r \{\"all\":\{{change}}}") == "ok"
        }
      })
    })

    all = send("editor", `get r { all[99] { @id } }`).split('"').list()
    for name in editors {
      expect all.filter(word => word.size == 2 and word.starts_with(name)).join(" ")
        == "{name}2 {name}0"
    }

    page.receive(receive("page"))
    expect "result {page.results["box"].json()}" == send("editor", `get r { all[4] { @id } }`)
  })
}

test "follow-ups land beside their stories while a colleague adds flashes on top" {
  with_server(() => {
    publish([`r {"all":{"links":["s1","s2","s3"]}}`])
    desks: List<(Text, List<Text>)> = [
      ("flashes", [`{"insert":"f1","at":0}`, `{"insert":"f2","at":0}`]),
      ("follow-ups", [`{"insert":"a1","after":"s2"}`, `{"insert":"a2","after":"a1"}`]),
      ("previews", [`{"insert":"b1","before":"s2"}`, `{"remove":"s1"}`]),
    ]
    for (name, _) in desks { expect send(name, "editor {token}") == "ok" }

    simulate(only: [], () => {
      _ = tasks.map(desks, ((name, changes)) => {
        for change in changes { expect send(name, "publish r \{\"all\":{change}}") == "ok" }
      })
    })

    expect links_of("r", "all") == "f2 f1 b1 s2 a1 a2 s3"
  })
}

test "silent pages keep up with a random newsroom, as others come and go" (seed: u32) {
  with_server(() => {
    var rng = random.new(seed), published = Published {}
    shapes = newsroom.random_shapes(edit rng)
    var visitors = List.filled_by(3, i => Visitor { connection: "page-{i}" })
    for _ in 0..40 {
      edit visitor = visitors[rng.below(visitors.size)]
      match rng.below(20) {
        0 => {
          expect send(visitor.connection, "sync") == "ok"
          close(visitor.connection)
          visitor = Visitor { connection: visitor.connection }
        }
        1..=9 => visitor.toggle("s{rng.below(4)}", shapes[rng.below(shapes.size)])
        else => {
          (request, reply) = newsroom.random_edit(edit rng, edit published)
          expect send("editor", request).split(' ').list().first_items(2).join(" ") == reply
          for edit each in visitors { each.listen(published) }
        }
      }
    }
  })
}
