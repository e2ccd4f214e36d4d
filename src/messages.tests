import ./changes
import ./evaluation { evaluate }
import ./samples { front_page, headline_box, records_of }
import ./selection

fn update_after(line: Text) -> Text {
  query = selection.parse(headline_box)
  before = evaluate(records_of(front_page), query).tree
  after = evaluate(records_of(front_page + [line]), query).tree
  Message.update("box", Frozen.of(query), Frozen.of(changes.between(before, after))).line()
}

test "an update is a JSON Patch, whose paths have names and positions" {
  expect update_after(`story:2 {"title":"Say \"when\"\n"}`)
    == `update box [{"op":"replace","path":"/lead/related/0/title","value":"Say \"when\"\n"}]`
      + "\n"
}

test "an update can have several paths, and their values can be objects and lists" {
  expect update_after(`story:1 {"author":null,"related":{"links":["story:1","gone"]}}`)
    == `update box [{"op":"replace","path":"/lead/author","value":null},`
      + `{"op":"replace","path":"/lead/related","value":[{"title":"Rain"},{"title":null}]}]`
      + "\n"
}
