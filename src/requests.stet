// Parses a client's line into a request.
import json
import ./editing { Edit, Length, Place, Position, max_links }
import ./records { Edits, Id, Name, Value }
import ./refusal { Refusal }
import ./selection
import ./shapes { Query }

pub const max_line_size = 256 << 10
pub const max_scalar_size = 16 << 10

pub type Request =
  | sign_in(token: Text)
  | publish(Id, Edits)
  | delete(Id)
  | get(Query)
  | subscribe(Name, Query)
  | unsubscribe(Name)
  | sync
  | stats

pub fn parse(line: [u8]) -> Request fails Refusal {
  text = line.utf8() else fail unknown_command()
  match first_word(text) {
    ("editor", token) => :sign_in(token)
    ("publish", rest) => {
      (id, fields) = first_word(rest)
      :publish(parse_id(id), parse_edits(fields))
    }
    ("delete", id) => :delete(parse_id(id))
    ("get", shape) => :get(selection.parse(shape))
    ("subscribe", rest) => {
      (name, shape) = first_word(rest)
      :subscribe(parse_name(name), selection.parse(shape))
    }
    ("unsubscribe", name) => :unsubscribe(parse_name(name))
    ("sync", "") => :sync
    ("stats", "") => :stats
    else => fail unknown_command()
  }
}

fn unknown_command() -> Refusal {
  Refusal { code: :unknown_command, detail: "that isn't a command" }
}

// Returns the first word, and all that follows it.
fn first_word(text: Str) -> (Str, Str) {
  (word, rest) = text.trim().cut(' ')
  (word, (rest else "").trim_start())
}

fn parse_id(text: Str) -> Id {
  records.id_from(text)
    else fail refusal.malformed("an id is 1 to {records.max_id_size} letters, digits or _-.:/")
}

fn parse_name(text: Str) -> Name {
  Name.of(text)
    else fail refusal.malformed("a name is 1 to {records.max_name_size} letters, digits or _-")
}

fn parse_edits(text: Str) -> Edits {
  document = json.parse(text) catch e { fail refusal.malformed("the fields aren't JSON: {e}") }
  members = document.root().as_object() else fail refusal.malformed("the fields aren't an object")

  var edits = Map<Name, Edit>()
  for member in members {
    name = parse_name(member.name)
    edits[name] = parse_edit(member.value) catch e { fail e.in_field(name) }
  }

  edits
}

fn parse_edit(node: json.Node) -> Edit {
  members = node.as_object() else return :set(parse_value(node))
  if node.at("insert").as_text() is some(id) { return parse_insert(parse_id(id), members) }
  if members.count() == 1 and node.at("remove").as_text() is some(id) {
    return :remove(parse_id(id))
  }

  :set(parse_value(node))
}

// Reads {"insert": ID} with one of "at": N, "before": ID and "after": ID, and perhaps "keep": K.
fn parse_insert(id: Id, members: json.Members) -> Edit {
  var place: Place? = none, keep: Length? = none
  for member in members {
    match (member.name, plain_digits(member.value)) {
      ("insert", _) => {}
      ("keep", some(number)) => keep = Length.of(number) else fail not_an_insert()
      _ if place is not none => fail not_an_insert()
      ("at", some(number)) => place = :at(Position.of(number) else fail not_an_insert())
      ("before", _) => place = :before(parse_neighbor(id, member.value))
      ("after", _) => place = :after(parse_neighbor(id, member.value))
      else => fail not_an_insert()
    }
  }

  :insert(id, place else fail not_an_insert(), keep)
}

fn parse_neighbor(inserted: Id, node: json.Node) -> Id {
  neighbor = parse_id(node.as_text() else fail not_an_insert())
  if neighbor == inserted { fail not_an_insert() }
  neighbor
}

// A sign, a fraction or an exponent gives none.
fn plain_digits(node: json.Node) -> Int? {
  :number(text) = node.value() else return none
  if text.starts_with("-") { none } else { text.to_int() }
}

fn not_an_insert() -> Refusal {
  refusal.malformed(
    "an insert has either an `at` of 0 to {max_links}, or another id as `before` or `after`, "
      + "and may have a `keep` of 1 to {max_links}"
  )
}

fn parse_value(node: json.Node) -> Value {
  match node.value() {
    :null => :null
    :bool(_) | :number(_) | :text(_) => parse_scalar(node)
    :object(members) if members.count() == 1 => parse_links(node)
    else => fail not_a_value()
  }
}

fn parse_scalar(node: json.Node) -> Value {
  text = node.json()
  if text.size > max_scalar_size {
    fail refusal.too_large("a value can take at most {max_scalar_size} bytes")
  }

  :scalar(Frozen.of(text))
}

// Reads {"link": ID} or {"links": [ID, …]}.
fn parse_links(node: json.Node) -> Value {
  if node.at("link").as_text() is some(id) { return :link(parse_id(id)) }
  items = node.at("links").as_list() else fail not_a_value()
  if items.count() > max_links { fail editing.too_many_links() }
  :links(Frozen.of(items.map(item => parse_id(item.as_text() else fail not_a_value()))))
}

fn not_a_value() -> Refusal {
  refusal.malformed(`expected a string, a number, a Boolean, null, {"link":ID} or {"links":[ID]}`)
}
