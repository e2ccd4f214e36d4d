import ./samples { address, front_page, records_of }
import ./selection

fn lead_title() -> View {
  View(records_of(front_page), Frozen.of(selection.parse(`page:front { lead { title } }`)))
}

test "a link that moves to a look-alike shifts the interests, and makes no revision" {
  var view = lead_title()
  view.refresh(records_of([`page:front {"lead":{"link":"copy"}}`, `copy {"title":"Rain"}`]))
  expect view.revision.number == 0
  expect view.reached.has(address("copy", "title"))
  expect not view.reached.has(address("story:1", "title"))
}

test "a subscriber who missed an edit and its undoing has nothing to change" {
  var view = lead_title()
  first = view.revision
  view.refresh(records_of(front_page + [`story:1 {"title":"Sun"}`]))
  second = view.revision
  view.refresh(records_of(front_page))

  expect view.revision.changes_since(first).is_empty()
  expect view.revision.changes_since(second).value
    == [Change { path: [0, 0], action: :replace(:scalar(Frozen.of(`"Rain"`))) }]
}
