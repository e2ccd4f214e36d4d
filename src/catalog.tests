import ./samples { front_page, headline_box, parse_publish, records_of }
import ./selection

fn front() -> Catalog { Catalog { records: records_of(front_page) } }

fn Catalog.open_shape(edit self, shape: Str) -> ViewId { @open(Frozen.of(selection.parse(shape))) }

// Returns how many views were evaluated again, and those whose results changed.
fn Catalog.edit_record(edit self, line: Str) -> (Int, List<ViewId>) {
  (id, edits) = parse_publish(line)
  before = @evaluations
  revised = @publish(id, edits)
  (@evaluations - before, revised)
}

test "a publish only evaluates the views that reached a field which it changed" {
  var catalog = front()
  box = catalog.open_shape(headline_box)
  count = catalog.open_shape(`story:1 { words }`)
  expect catalog.edit_record(`story:1 {"words":301}`) == (1, [count])
  expect catalog.edit_record(`story:1 {"title":"Rain","draft":true}`) == (0, [])
  expect catalog.edit_record(`story:1 {"title":"Sun","author":null}`) == (1, [box])
}

test "interests move with a link" {
  var catalog = front()
  box = catalog.open_shape(headline_box)
  expect catalog.edit_record(`bo {"name":"Bob"}`) == (0, [])
  expect catalog.edit_record(`page:front {"lead":{"link":"story:2"}}`) == (1, [box])
  expect catalog.edit_record(`ann {"name":"Anne"}`) == (0, [])
  expect catalog.edit_record(`story:1 {"title":"Sun"}`) == (0, [])
  expect catalog.edit_record(`bo {"name":"Bo"}`) == (1, [box])
}

test "a record that's reached two ways is still watched when one of them moves" {
  var catalog = front()
  pair = catalog.open_shape(`pair { left { name } right { name } }`)
  _ = catalog.edit_record(`pair {"left":{"link":"ann"},"right":{"link":"ann"}}`)
  _ = catalog.edit_record(`pair {"left":{"link":"bo"}}`)
  expect catalog.edit_record(`ann {"name":"Anne"}`) == (1, [pair])
}

test "a closed view leaves nothing behind, and takes nothing from another" {
  var catalog = front()
  box = catalog.open_shape(headline_box)
  title = catalog.open_shape(`story:1 { title }`)
  catalog.close(box)
  expect catalog.edit_record(`story:1 {"title":"Sun"}`) == (1, [title])

  catalog.close(title)
  expect catalog.stats() is Stats { shapes: 0, watched_fields: 0, .. }
}
