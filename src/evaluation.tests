import ./samples { front_page, headline_box, id, records_of }
import ./selection

fn evaluated(lines: [Text], shape: Str) -> Evaluation {
  evaluate(records_of(lines), selection.parse(shape))
}

fn reached(lines: [Text], shape: Str) -> Text {
  evaluated(lines, shape).reached
    .map(address => "{address.id.value}.{address.name.value}")
    .join(" ")
}

test "a shape reaches the fields that it names, through the links as they are" {
  expect reached(front_page, headline_box)
    == "page:front.lead story:1.author ann.name story:1.related story:2.title story:1.title"
}

test "a missing field is null, and is reached all the same" {
  expect evaluated([], headline_box).tree == :branch([:null])
  expect reached([], headline_box) == "page:front.lead"
}

test "a field of another kind is null, and its links aren't followed" {
  shape = each(
    `story:1 { author }`,
    `story:1 { title { x } }`,
    `story:1 { related { title } }`,
    `story:1 { author[1] { name } }`,
  )
  expect evaluated(front_page, shape).tree == :branch([:null])
  expect evaluated(front_page, shape).reached.size == 1
}

test "links past a list's count aren't followed" {
  expect reached([`r {"all":{"links":["a","b","c"]}}`], `r { all[2] { x } }`) == "r.all a.x b.x"
}

test "a cycle is followed only as deep as the shape goes" {
  found = evaluated([`r {"next":{"link":"r"},"n":1}`], `r { next { next { n } } }`)
  expect found.tree == :branch([:branch([:branch([:scalar(Frozen.of("1"))])])])
  expect found.reached.size == 2
}

test "`@id` reaches no field, not even one named id" {
  record = `r {"id":1,"next":{"link":"gone"}}`
  expect evaluated([record], `r { @id next { @id } }`).tree
    == :branch([:id(id("r")), :branch([:id(id("gone"))])])
  expect reached([record], `r { @id next { @id } }`) == "r.next"
}
