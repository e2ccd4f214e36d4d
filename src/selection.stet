// Parses the selection language, in which a client writes a shape:
//
//     query     = id selection
//     selection = "{" field+ "}"
//     field     = "@id" | name | name selection | name "[" count "]" selection
//
// Commas between fields are optional. Fields are sorted by name, so two ways of writing one shape
// give equal queries, and those share their work.
import scan { Scanner }
import ./records { Id, Name }
import ./refusal { Refusal }
import ./shapes { Count, Field, Query, Shape }

pub const max_nesting = 32

const digits = ascii_set("0123456789")

// `@` is part of a word, so that `title@id` isn't taken for two fields.
const label_bytes = ascii_set_where(c => records.name_bytes.has(c) or c == '@')

pub fn parse(text: Str) -> Query fails Refusal {
  (root, shape) = parse_whole(text) catch e {
    match e {
      scan.ParseError(error) => {
        fail refusal.malformed("{error.message} at column {error.column} of the shape")
      }
      TooDeep(_) => fail refusal.too_large("a shape can nest at most {max_nesting} deep")
      Refusal(reason) => fail reason
    }
  }

  Query.of(root, shape) else fail over_size_limit()
}

fn over_size_limit() -> Refusal {
  refusal.too_large("the shape could have more than {shapes.max_size} values")
}

fn parse_whole(text: Str) -> (Id, Shape) {
  var input = scan.new(text)
  root = records.id_from(input.eat_word(records.id_bytes))
    else fail input.error("expected a record's id")
  shape = parse_selection(edit input)
  input.expect_end()
  (root, shape)
}

fn parse_selection(edit input: Scanner) -> Shape {
  max_depth max_nesting

  input.expect_token("\{")
  var fields = List<Field>(), labels = Set<Text>()
  loop {
    label = input.eat_word(label_bytes)
    if not labels.add(label) { fail input.error("{label} is selected twice") }

    fields.push(
      if label == shapes.id_label { shapes.id_field() } else { parse_field(edit input, label) }
    )
    _ = input.eat_token(",")
    if input.eat_token("}") { break }
  }

  :record(fields.sorted_by(field => field.label()))
}

// Reads what follows a field's name.
fn parse_field(edit input: Scanner, label: Str) -> Field {
  name = Name.of(label) else fail input.error("expected a field's name")
  shape: Shape = if input.eat_token("[") {
    count = parse_count(edit input)
    input.expect_token("]")
    :list(count, parse_selection(edit input))
  } else if input.skip_to_token() == '{' {
    parse_selection(edit input)
  } else {
    :scalar
  }

  Field { name: Frozen.of(name), shape }
}

fn parse_count(edit input: Scanner) -> Count {
  word = input.eat_word(digits)
  number = if word.is_empty() { 0 } else { word.to_int() else fail over_size_limit() }
  Count.of(number) else fail input.error("expected a count of 1 or more")
}
