import json
import ./changes
import ./evaluation { evaluate }
import ./samples { front_page, headline_box, line_of, records_of }
import ./selection

fn update_after(line: Text) -> Text {
  query = selection.parse(headline_box)
  before = evaluate(records_of(front_page), query).tree
  after = evaluate(records_of(front_page + [line]), query).tree
  line_of(:update("box", Frozen.of(query), Frozen.of(changes.between(before, after))))
}

test "an update is a JSON Patch, whose paths have names and positions" {
  expect update_after(`story:2 {"title":"Say \"when\"\n"}`)
    == `update box [{"op":"replace","path":"/lead/related/0/title","value":"Say \"when\"\n"}]`
      + "\n"
}

test "an update can have several paths, and their values can be objects and lists" {
  expect update_after(`story:1 {"author":null,"related":{"links":["story:1","gone"]}}`)
    == `update box [{"op":"replace","path":"/lead/author","value":null},`
      + `{"op":"replace","path":"/lead/related","value":[{"title":"Rain"},{"title":null}]}]`
      + "\n"
}

test "a long line goes out in pieces, of which none is much more than one value" {
  body = json.quote("x".repeat(each(1, 16_000)))
  list = `r {"all":{"links":` + json.encode(List.filled(499, "r")) + `}}`
  query = selection.parse(`r { all[499] { body } }`)
  before = evaluate(records_of([list]), query).tree
  after = evaluate(records_of([list, "r \{\"body\":{body}}"]), query).tree

  var pieces = List<Text>()
  update = Message.update("box", Frozen.of(query), Frozen.of(changes.between(before, after)))
  update.write(piece => pieces.push(piece))
  expect pieces.all(piece => piece.size < piece_size + body.size + 100)

  operations =
    List.filled_by(499, i => "\{\"op\":\"replace\",\"path\":\"/all/{i}/body\",\"value\":{body}}")
  expect pieces.join("") == "update box [{operations.join(",")}]\n"
}

test "so does one that has no values, since paths can be long too" {
  name = "n".repeat(64)
  query = selection.parse("r \{ {name}[499] \{ @id } }")
  lists =
    [499, 0].map(count => "r \{\"{name}\":\{\"links\":{json.encode(List.filled(count, "s"))}}}")
  before = evaluate(records_of([lists[0]]), query).tree
  after = evaluate(records_of([lists[1]]), query).tree

  var pieces = List<Text>()
  update = Message.update("box", Frozen.of(query), Frozen.of(changes.between(before, after)))
  update.write(piece => pieces.push(piece))
  expect pieces.all(piece => piece.size < piece_size + 100)

  operations = List.filled_by(499, i => "\{\"op\":\"remove\",\"path\":\"/{name}/{498 - i}\"}")
  expect pieces.join("") == "update box [{operations.join(",")}]\n"
}
