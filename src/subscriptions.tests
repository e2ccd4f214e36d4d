// Runs random newsrooms through the broker, and compares each page with the plain reference.
import json
import random { Rng }
import ./gaps { Sizes }
import ./newsroom { Wanted, names, one_of }
import ./records { Worklist }
import ./reference { Page, Pick, Published, parse_json }
import ./requests
import ./samples { line_of, parse_publish }
import ./selection

type Client {
  subscriptions: Subscriptions = Subscriptions(),
  page: Page = Page {},
  wanted: Map<Text, Wanted> = Map(),
}

fn Client.toggle(edit self, name: Text, wanted: Wanted) {
  if @wanted.swap_remove(name) is not none {
    @subscriptions.remove(name)
    @page.results.swap_remove(name)
    return
  }

  @wanted[name] = wanted
  @page.shapes[name] = wanted.picks
  query = selection.parse(wanted.text())
  @page.receive(line_of(@subscriptions.add(name, query)))
}

fn Client.catch_up(edit self, published: Published) {
  if @subscriptions.are_behind() {
    for update in @subscriptions.take_updates() { @page.receive(line_of(update)) }
  }

  expect not @subscriptions.are_behind()
  for name, wanted in @wanted {
    expect @page.results[name] == published.result(wanted.root, wanted.picks)
  }
}

fn publish_at_random(edit rng: Rng, edit published: Published) {
  (request, expected) = newsroom.random_edit(edit rng, edit published)
  reply = carry_out(request) catch e { "error {e.code.name}" }
  expect reply == expected
}

// As tidying does, though it may stop anywhere.
fn copy_at_random(edit rng: Rng) {
  sizes = if rng.below(2) == 0 { Sizes.small } else { Sizes.medium }
  ids = shared_state.read(Shared, broker => broker.catalog.records.ids_with(:small, 0, 1))
  work = Worklist { sizes, ids, fields_done: rng.below(3), bytes_per_batch: rng.below(1_000) }
  _ = shared_state.change(Shared, (broker, _) => broker.copy_records(work))
  if rng.below(4) == 0 {
    shared_state.change(Shared, (broker, _) => broker.put_back_records())
  }

  if rng.below(2) == 0 {
    shared_state.change(Shared, (broker, tx) => broker.copy_views(edit tx))
  }
}

fn carry_out(request: Str) -> Text {
  match requests.parse(request) {
    :publish(id, edits) =>
      shared_state.change(Shared, (broker, tx) => broker.publish(edit tx, id, edits))
    :delete(id) => shared_state.change(Shared, (broker, tx) => broker.delete(edit tx, id))
    else => panic("it's an edit")
  }

  "ok"
}

fn stats() -> catalog.Stats { shared_state.read(Shared, broker => broker.catalog.stats()) }

test "applying the updates always gives the result of evaluating afresh" (seed: u32)
    with Shared = broker.new_shared() {
  var rng = random.new(seed), published = Published {}
  shapes = newsroom.random_shapes(edit rng)

  var clients = List.filled_by(3, _ => Client {})
  for _ in 0..60 {
    edit client = clients[rng.below(clients.size)]
    match rng.below(20) {
      0 => client = Client {}  // It disconnects, and another takes its place.
      1..=5 => client.toggle(one_of(edit rng, names), shapes[rng.below(shapes.size)])
      6..=11 => client.catch_up(published)
      12 => copy_at_random(edit rng)
      else => publish_at_random(edit rng, edit published)
    }

    // The first client keeps up, and the others miss revisions.
    clients[0].catch_up(published)
    in_use = shapes.filter(shape => clients.any(each => each.wanted.values().has(shape)))
    expect stats().shapes == Set.of(in_use).size
    expect shared_state.read(Shared, broker => broker.memory_to_reserve(0))
      == 2_500 * Set.of(in_use).keys().sum(shape => selection.parse(shape.text()).size)
  }

  for edit client in clients { client.catch_up(published) }
  clients.clear()
  expect stats() is catalog.Stats { shapes: 0, watched_fields: 0, .. }
}

// The newsroom's lists are too short to need many moves.
test "lists within lists follow their stories, however many edits were missed" (seed: u32)
    with Shared = broker.new_shared() {
  var rng = random.new(seed), published = Published {}, clients = List.filled_by(2, _ => Client {})
  ids: List<Text> = ["a", "b", "c", "d", "e", "f"]
  inner = Pick { name: "z", count: 5, fields: [Pick { name: "@id" }, Pick { name: "x" }] }
  picks = [Pick { name: "z", count: 8, fields: [Pick { name: "@id" }, inner] }]
  for edit client in clients { client.toggle("box", Wanted { root: "a", picks }) }

  for step in 0..30 {
    target = if rng.below(2) == 0 { "a" } else { one_of(edit rng, ids) }
    count = rng.below(10)
    links = json.object().put("links", List.filled_by(count, _ => one_of(edit rng, ids))).finish()
    expect published.publish(target, [("x", json.from_int(step)), ("z", parse_json(links))])
    expect carry_out("publish {target} \{\"x\":{step},\"z\":{links}}") == "ok"

    clients[0].catch_up(published)
    if rng.below(4) == 0 { clients[1].catch_up(published) }
  }
}

// Its size is 1,000.
fn largest(root: Int) -> Query { selection.parse("r{root} \{ all[499] \{ x } }") }

test "a connection has a quota of subscriptions" with Shared = broker.new_shared() {
  var mine = Subscriptions()
  query = selection.parse(`r { x }`)
  for i in 0..max_count { _ = mine.add("s{i}", query) }
  expect mine.add("more", query) fails Refusal { code: :full, .. }

  mine.remove("s0")
  expect mine.add("more", query) is :snapshot(_, _, _)
}

test "a connection has a quota of size, which leaves room for others"
    with Shared = broker.new_shared() {
  var mine = Subscriptions(), theirs = Subscriptions()
  for i in 0..20 { _ = mine.add("s{i}", largest(i)) }
  expect mine.add("more", selection.parse(`r { x }`)) fails Refusal { code: :full, .. }
  expect theirs.add("more", largest(20)) is :snapshot(_, _, _)
}

test "a full broker refuses a new shape until one closes, but still shares an open one"
    with Shared = broker.new_shared(max_open_values: 2_000) {
  var mine = Subscriptions(), theirs = Subscriptions()
  for i in 0..2 { _ = mine.add("s{i}", largest(i)) }
  expect theirs.add("new", largest(2)) fails Refusal { code: :full, .. }
  expect theirs.add("shared", largest(0)) is :snapshot(_, _, _)

  mine.remove("s0")
  expect theirs.add("new", largest(2)) fails Refusal { code: :full, .. }
  mine.remove("s1")
  expect theirs.add("new", largest(2)) is :snapshot(_, _, _)
}

test "catching up only takes memory for the shapes whose revisions were missed"
    with Shared = broker.new_shared() {
  var subscriptions = Subscriptions()
  _ = subscriptions.add("x", selection.parse(`r { x a[10] { b } }`))
  _ = subscriptions.add("y", selection.parse(`r { y }`))
  for (fields, values) in [(`{"x":1,"y":1}`, 0), (`{"x":2}`, 23), (`{"y":2}`, 25)] {
    (id, edits) = parse_publish("r {fields}")
    shared_state.change(Shared, (broker, tx) => broker.publish(edit tx, id, edits))
    expect subscriptions.memory_to_catch_up() == values * 400
  }
}

test "updates are measured as they'd be sent, all together, however many edits were missed"
    with Shared = broker.new_shared() {
  var subscriptions = Subscriptions()
  for name in ["a", "b"] { _ = subscriptions.add(name, selection.parse(`r { x }`)) }
  expect not subscriptions.have_updates_over(0)

  for letters in [16_000, 10].first_items(each(1, 2)) {
    _ = carry_out("publish r \{\"x\":\"{"x".repeat(letters)}\"}")
  }

  var twin = Subscriptions { by_name: subscriptions.by_name }
  size = twin.take_updates().sum(update => line_of(update).size)
  expect subscriptions.have_updates_over(size - 1)
  expect not subscriptions.have_updates_over(size)
}
