// Ids in results, lists that follow their stories, and editing one link.
import server/scenarios
import ./driver {
  links_of, publish, publish_longest_list, publish_stories, receive, send, stats, update,
  with_server,
}

with scenarios

const latest_box = `box front { latest[3] { title @id } }`

// The editor's own subscriptions get exactly these updates.
fn expect_updates(line: Str, updates: [Text]) {
  expect send("editor", "publish {line}") == "ok" + updates.map(each => "\n{each}").join("")
}

test "any braces may select the record's id" {
  with_server(() => {
    publish_stories()
    expect send("editor", "subscribe {latest_box}")
      == `snapshot box {"latest":[{"@id":"s1","title":"A"},{"@id":"s2","title":"B"},`
        + `{"@id":"s3","title":"C"}]}`
    expect stats().watched_fields == 4

    expect send("editor", `get nobody { title @id }`) == `result {"@id":"nobody","title":null}`
    expect send("editor", `get front { latest[499] { @id } }`)
      == `result {"latest":[{"@id":"s1"},{"@id":"s2"},{"@id":"s3"},{"@id":"s4"}]}`
    expect send("editor", `get front { @id latest[499] { @id } }`).starts_with("error too_large")
    for line in [`get s1 { @title }`, `get s1 { @id { title } }`, `publish s1 {"@id":"x"}`] {
      expect send("editor", line).starts_with("error malformed")
    }
  })
}

test "a single link's id is replaced when it moves, and stays when its record is deleted" {
  with_server(() => {
    publish_stories()
    _ = send("page", `subscribe box front { lead { @id title } }`)
    expect send("editor", "delete s1") == "ok"
    expect receive("page") == update("box", "/lead/title", "null")

    publish([`front {"lead":{"link":"s9"}}`])
    expect receive("page") == update("box", "/lead/@id", `"s9"`)
  })
}

test "a list with ids changes one story at a time" {
  with_server(() => {
    publish_stories()
    _ = send("editor", "subscribe {latest_box}")
    _ = send("editor", `subscribe plain front { latest[2] { title } }`)

    on_top = `front {"latest":{"insert":"s5","at":0}}`
    expect_updates(on_top, [
      `update box [{"op":"remove","path":"/latest/2"},`
        + `{"op":"add","path":"/latest/0","value":{"@id":"s5","title":"E"}}]`,
      `update plain [{"op":"replace","path":"/latest/0/title","value":"E"},`
        + `{"op":"replace","path":"/latest/1/title","value":"A"}]`,
    ])
    expect_updates(on_top, [])
    expect send("editor", "unsubscribe plain") == "ok"

    expect_updates(`front {"latest":{"at":0,"insert":"s2"}}`, [
      `update box [{"op":"move","from":"/latest/2","path":"/latest/0"}]`,
    ])
    expect_updates(`front {"latest":{"remove":"s5"}}`, [
      `update box [{"op":"remove","path":"/latest/1"},`
        + `{"op":"add","path":"/latest/2","value":{"@id":"s3","title":"C"}}]`,
    ])
    expect_updates(`s5 {"title":"E2"}`, [])
    expect_updates(`s3 {"title":"C2"}`, [update("box", "/latest/2/title", `"C2"`)])

    expect send("editor", `publish front {"latest":{"remove":"s1"},"lead":{"insert":"s2","at":0}}`)
      == "error not_a_list lead: a link can only be inserted into a list"
    expect_updates(
      `front {"latest":{"remove":"s1"},"lead":{"remove":"s1"},"other":{"remove":"s1"}}`,
      [
        `update box [{"op":"remove","path":"/latest/1"},`
          + `{"op":"add","path":"/latest/2","value":{"@id":"s4","title":"D"}}]`,
      ],
    )
    expect send("editor", `get front { lead { @id } other[1] { @id } }`)
      == `result {"lead":null,"other":null}`
  })
}

test "removes come first, then moves, then adds, and then changes in the stories that stayed" {
  with_server(() => {
    publish_stories()
    publish([`hub {"title":"Old","items":{"links":["s1","s2","s1","hub"]}}`])
    _ = send("editor", `subscribe h hub { items[4] { @id title } }`)
    expect_updates(`hub {"title":"New","items":{"links":["hub","s4","s1","s2"]}}`, [
      `update h [{"op":"remove","path":"/items/2"},{"op":"move","from":"/items/2","path":"/items/0"},`
        + `{"op":"add","path":"/items/1","value":{"@id":"s4","title":"D"}},`
        + `{"op":"replace","path":"/items/0/title","value":"New"}]`,
    ])
  })
}

test "a list with ids is replaced when it appears or goes, but not when it's emptied" {
  with_server(() => {
    _ = send("editor", `subscribe box r { all[2] { @id } }`)
    expect_updates(`r {"all":{"insert":"a","at":0}}`, [update("box", "/all", `[{"@id":"a"}]`)])
    expect_updates(`r {"all":{"remove":"a"}}`, [`update box [{"op":"remove","path":"/all/0"}]`])
    expect_updates(`r {"all":null}`, [update("box", "/all", "null")])
  })
}

test "a list with ids follows its stories inside one without, until that's replaced whole" {
  with_server(() => {
    publish([`d1 {"top":{"links":["a","b"]}}`, `home {"desks":{"links":["d1"]}}`])
    expect send("editor", `subscribe n home { desks[2] { top[2] { @id } } }`)
      == `snapshot n {"desks":[{"top":[{"@id":"a"},{"@id":"b"}]}]}`
    expect_updates(`d1 {"top":{"remove":"a"}}`, [
      `update n [{"op":"remove","path":"/desks/0/top/0"}]`,
    ])
    expect_updates(`home {"desks":{"insert":"d2","after":"d1"}}`, [
      update("n", "/desks", `[{"top":[{"@id":"b"}]},{"top":null}]`),
    ])
  })
}

test "a story goes next to the one that its editor names, or on top if that's gone" {
  with_server(() => {
    publish([`home {"lead":{"link":"a"},"latest":{"links":["a","b","c"]}}`])
    _ = send("editor", `subscribe near home { latest[4] { @id } }`)
    expect_updates(`home {"latest":{"insert":"x","after":"b"}}`, [
      `update near [{"op":"add","path":"/latest/2","value":{"@id":"x"}}]`,
    ])
    expect_updates(`home {"latest":{"before":"b","insert":"y"}}`, [
      `update near [{"op":"remove","path":"/latest/3"},`
        + `{"op":"add","path":"/latest/1","value":{"@id":"y"}}]`,
    ])
    expect links_of("home", "latest") == "a y b x c"

    expect_updates(`home {"latest":{"insert":"a","after":"b"}}`, [
      `update near [{"op":"move","from":"/latest/0","path":"/latest/2"}]`,
    ])
    expect links_of("home", "latest") == "y b a x c"

    expect_updates(`home {"latest":{"insert":"z","after":"gone"}}`, [
      `update near [{"op":"remove","path":"/latest/3"},`
        + `{"op":"add","path":"/latest/0","value":{"@id":"z"}}]`,
    ])
    publish([`home {"more":{"insert":"a","before":"b"}}`])
    expect links_of("home", "more") == "a"

    expect_updates(`home {"latest":{"insert":"w","after":"z","keep":3}}`, [
      `update near [{"op":"remove","path":"/latest/3"},{"op":"remove","path":"/latest/2"},`
        + `{"op":"add","path":"/latest/1","value":{"@id":"w"}}]`,
    ])
    expect links_of("home", "latest") == "z w y"

    publish([
      `home {"more":{"links":["x","a","b","a","x"]}}`,
      `home {"more":{"insert":"x","after":"a"}}`,
    ])
    expect links_of("home", "more") == "a x b a"
  })
}

test "an insert is held to the limit on links, unless it keeps fewer" {
  with_server(() => {
    publish_longest_list("wire")
    expect send("editor", `publish wire {"all":{"insert":"new","at":0}}`)
      == "error too_large all: a list can have at most 1000 links"

    publish([
      `wire {"all":{"insert":"w999","at":0}}`,
      `wire {"all":{"insert":"new","at":1,"keep":3}}`,
    ])
    expect send("editor", `get wire { all[9] { @id } }`)
      == `result {"all":[{"@id":"w999"},{"@id":"new"},{"@id":"w0"}]}`
  })
}

test "the longest list takes no new story beside a neighbor, but one of its own can move" {
  with_server(() => {
    publish_longest_list("archive")
    expect send("editor", `publish archive {"all":{"insert":"new","after":"w5"}}`)
      .starts_with("error too_large")

    publish([`archive {"all":{"insert":"w999","before":"w1"}}`])
    expect send("editor", `get archive { all[3] { @id } }`)
      == `result {"all":[{"@id":"w0"},{"@id":"w999"},{"@id":"w1"}]}`
  })
}
