import ./samples { id }

fn refusal_of(text: Str) -> Text {
  _ = parse(text) catch e { return "{e.code.name}: {e.detail}" }
  "accepted"
}

fn nested(levels: Size, field: Str) -> Text {
  "r {"\{ {field} ".repeat(levels - 1)}\{ x {"}".repeat(levels)}"
}

fn named(name: Name, shape: Shape) -> Field { Field { name: Frozen.of(name), shape } }

test "a shape has scalars, links and lists of links" {
  query = parse(`story:1 { title related[3] { title } author { name } }`)
  expect query.root == id("story:1")
  expect query.size == 11
  expect query.shape == :record([
    named("author", :record([named("name", :scalar)])),
    named("related", :list(3, :record([named("title", :scalar)]))),
    named("title", :scalar),
  ])
}

test "spaces, commas and the order of fields make no difference" {
  expect parse(`r{b[2]{y,x},a,}`) == parse(` r { a  b [ 02 ] { x y } } `)
}

test "`@id` has size 1, and sorts with the names by ASCII" {
  query = parse(`r { id _ Z @id 9 - }`)
  :record(fields) = query.shape else panic("a shape starts at a record")
  expect fields.map(field => field.label()) == ["-", "9", "@id", "Z", "_", "id"]
  expect query.size == 7
}

test "a root, a name or a count does" {
  expect parse(`r { a[2] { x } }`)
    != parse(each(`s { a[2] { x } }`, `r { a[2] { X } }`, `r { a[3] { x } }`, `r { a { x } }`))
}

test "a mistake is reported with its place" {
  expect refusal_of(`r { a b a }`) == "malformed: a is selected twice at column 10 of the shape"
  expect refusal_of(`r { a[0] { x } }`)
    == "malformed: expected a count of 1 or more at column 8 of the shape"
}

test "anything outside the grammar is refused" {
  text = each(
    "",
    "r",
    `{ a }`,
    `r { }`,
    `r { a`,
    `r { a } b`,
    `r { a,, b }`,
    `r { a[2] }`,
    `r { a[] { x } }`,
    `r { a[-1] { x } }`,
    `r { a.b }`,
    `r { é }`,
    `r { @ }`,
    `r { @ id }`,
    `r { @ID }`,
    `r { @idx }`,
    `r { @title }`,
    `r { title@id }`,
    `r { @id @id }`,
    `r { @id { x } }`,
    `r { @id[2] { x } }`,
  )
  expect parse(text) fails Refusal { code: :malformed, .. }
}

test "a shape is accepted right up to the size limit" {
  expect parse(`r { a[499] { x } }`).size == 1_000
  expect refusal_of(`r { a[499] { x } b }`)
    == "too_large: the shape could have more than 1000 values"
}

test "lists multiply, even past what an Int holds" {
  expect parse(`r { a[10] { b[10] { x } } }`).size == 222
  text = each(
    `r { a[10] { b[10] { c[10] { x } } } }`,
    nested(max_nesting, "a[256]"),
    `r { a[4294967296] { b[4294967296] { x } } }`,
    `r { a[9223372036854775807] { x } }`,
    `r { a[99999999999999999999999] { x } }`,
  )
  expect parse(text) fails Refusal { code: :too_large, .. }
}

test "nesting has a limit too" {
  expect parse(nested(max_nesting, "a")).size == max_nesting + 1
  expect refusal_of(nested(each(max_nesting + 1, 10_000), "a"))
    == "too_large: a shape can nest at most 32 deep"
}

test "no text makes the parser panic" (text: Text) { _ = refusal_of(each(text, "r \{ {text}")) }
