// A subscriber as README.md describes one, and a slow, plain way to work out what it should have.
// These call none of the broker's code.
import json { Tree }

pub fn parse_json(text: Str) -> Tree { Tree.read_json(text) else panic("not JSON: {text}") }

// What a page has for each of its subscriptions. If it knows one's shape, it also checks that each
// update has just the operations that it should.
pub data Page { results: Map<Text, Tree> = Map(), shapes: Map<Text, List<Pick>> = Map() }

pub fn Page.receive(edit self, lines: Str) {
  for line in lines.lines() {
    (kind, rest) = line.cut(' ')
    (name, body) = (rest else "").cut(' ')
    match kind {
      "snapshot" => @results[name] = parse_json(body else "")
      "update" => @apply_patch(name, parse_json(body else ""))
      else => expect line == "ok"
    }
  }
}

fn Page.apply_patch(edit self, name: Str, patch: Tree) {
  :list(operations) = patch else panic("a patch is a list")
  expect not operations.is_empty()
  before = copy @results[name]
  for operation in operations {
    apply(edit @results[name], operation)
    if @shapes.get(name) is some(picks) { expect is_within_counts(@results[name], picks) }
  }

  picks = @shapes.get(name) else return
  expect operations.map(outline) == outline_between("", before, @results[name], picks)
}

fn apply(edit result: Tree, operation: Tree) {
  path = text_at(operation, "path")
  match text_at(operation, "op") {
    "remove" => _ = take_item(edit result, path)
    "move" => {
      item = take_item(edit result, text_at(operation, "from"))
      put_item(edit result, path, item)
    }
    "add" => put_item(edit result, path, value_of(operation))
    "replace" => {
      value = value_of(operation)
      previous = result.edit_at(steps_of(path), place => replace(edit place, copy value))
      expect previous is some(found) and found != value and not are_alike(found, value)
    }
    else => panic("there's no other operation")
  }
}

fn text_at(object: Tree, name: Str) -> Text { object.at(name).as_text() else panic("no {name}") }

fn value_of(operation: Tree) -> Tree { operation.get("value") else panic("no value") }

fn steps_of(pointer: Str) -> List<Str> { copy pointer.split('/').list()[1..] }

// Splits a pointer into that of a list, and a position in it.
fn list_and_position(pointer: Str) -> (Str, Int) {
  (list, last) = pointer.cut_last('/')
  (list, last?.to_int() else panic("a position is a number"))
}

fn take_item(edit result: Tree, pointer: Str) -> Tree {
  (list, at) = list_and_position(pointer)
  result.edit_at(steps_of(list), place => {
    :list(items) = edit place else panic("only a list has items")
    items.remove(at)
  }) else panic("the list is there")
}

fn put_item(edit result: Tree, pointer: Str, item: Tree) {
  (list, at) = list_and_position(pointer)
  result.edit_at(steps_of(list), place => {
    :list(items) = edit place else panic("only a list has items")
    items.insert(at, item)
  }) else panic("the list is there")
}

// Two objects, or two lists of one length, should have been patched at deeper paths.
fn are_alike(a: Tree, b: Tree) -> Bool {
  match (a, b) {
    (:object(_), :object(_)) => true
    (:list(first), :list(second)) => first.size == second.size
    else => false
  }
}

// A field of a shape. With no fields of its own it's a scalar, and with a count it's a list.
pub data Pick { name: Text, count: Int? = none, fields: List<Pick> = [] }

fn member(object: Tree, pick: Pick) -> Tree { object.get(pick.name) else panic("no {pick.name}") }

fn is_within_counts(result: Tree, picks: [Pick]) -> Bool {
  picks.all(pick => match member(result, pick) {
    :list(items) => {
      pick.count is some(count)
        and items.size <= count
        and items.all(item => is_within_counts(item, pick.fields))
    }
    :object(_) => is_within_counts(member(result, pick), pick.fields)
    else => true
  })
}

// Leaves out a move's positions, since any equally short set of moves will do.
fn outline(operation: Tree) -> Text {
  path = text_at(operation, "path")
  match text_at(operation, "op") {
    "move" => "move in {list_and_position(path).0}"
    "remove" => "remove {path}"
    kind => "{kind} {path} {value_of(operation).json()}"
  }
}

// Outlines the operations that should turn one object into another.
fn outline_between(path: Str, before: Tree, after: Tree, picks: [Pick]) -> List<Text> {
  picks.sorted_by(pick => pick.name[..]).flat_map(pick => {
    (inner, was, now) = ("{path}/{pick.name}", member(before, pick), member(after, pick))
    match (was, now) {
      (:object(_), :object(_)) => outline_between(inner, was, now, pick.fields)
      (:list(olds), :list(news)) if pick.fields.any(each => each.name == "@id") => {
        outline_by_id(inner, olds, news, pick.fields)
      }
      (:list(olds), :list(news)) if olds.size == news.size => {
        List
          .filled_by(olds.size, i => outline_between("{inner}/{i}", olds[i], news[i], pick.fields))
          .flatten()
      }
      else => if was == now { [] } else { ["replace {inner} {now.json()}"] }
    }
  })
}

fn outline_by_id(path: Str, olds: [Tree], news: [Tree], picks: [Pick]) -> List<Text> {
  var unmatched = List.filled_by(olds.size, i => i), stayed = List<Int>()
  var adds = List<Text>(), inside = List<Text>()
  for now, item in news {
    if unmatched.find_where(was => olds[was].get("@id") == item.get("@id")) is some(found) {
      was = unmatched.remove(found)
      stayed.push(was)
      inside.append(outline_between("{path}/{now}", olds[was], item, picks))
    } else {
      adds.push("add {path}/{now} {item.json()}")
    }
  }

  removes = unmatched.reversed().map(was => "remove {path}/{was}")
  removes + List.filled(stayed.size - most_in_order(stayed), "move in {path}") + adds + inside
}

// How many of the numbers can stay where they are while the others are moved into order.
fn most_in_order(numbers: [Int]) -> Int {
  var ending_at = List<Int>()
  for at, number in numbers {
    var most = 1
    for earlier in 0..at {
      if numbers[earlier] < number { most = max(most, ending_at[earlier] + 1) }
    }

    ending_at.push(most)
  }

  ending_at.max() else 0
}

pub fn selection_text(picks: [Pick]) -> Text {
  words = picks.map(pick => {
    count = if pick.count is some(n) { "[{n}]" } else { "" }
    if pick.fields.is_empty() {
      pick.name
    } else {
      "{pick.name}{count} {selection_text(pick.fields)}"
    }
  })

  "\{ {words.join(" ")} }"
}

// The JSON that was last published for each record's each field.
pub data Published { fields: Map<(Text, Text), Tree> = Map() }

// Makes a publish as README.md describes one, or returns false if it's `not_a_list`.
pub fn Published.publish(edit self, id: Text, values: [(Text, Tree)]) -> Bool {
  var fields = @fields
  for (name, value) in values {
    held = fields.get((id, name)) else :null
    fields[(id, name)] = edited(held, value) else return false
  }

  @fields = fields
  true
}

fn edited(held: Tree, value: Tree) -> Tree? {
  if value.get("remove") is some(target) {
    if held.get("link") == target { return Tree.null }
    links = held.list_at("links") else return held
    return list_of(links.filter(link => link != target))
  }

  target = value.get("insert") else return value
  links: [Tree] = if held is :null { [] } else { try held.list_at("links") }
  others = links.filter(link => link != target)
  keep = value.at("keep").as_int() else others.size + 1
  if value.at("at").as_int() is some(at) { return list_of(with_link(others, target, at, keep)) }

  neighbor = value.get("before") else value.get("after") else panic("an insert has a place")
  if others.find(neighbor) is some(at) {
    beside = with_link(others, target, if value.get("after") is none { at } else { at + 1 }, keep)
    if beside.has(neighbor) { return list_of(beside) }
  }

  list_of(with_link(others, target, 0, keep))
}

fn with_link(others: [Tree], link: Tree, at: Int, keep: Int) -> List<Tree> {
  first = others.first_items(at)
  all = first + [copy link] + others[first.size..]
  copy all.first_items(keep)
}

fn list_of(links: [Tree]) -> Tree { json.from_members([("links", :list(copy links))]) }

pub fn Published.result(self, id: Text, picks: [Pick]) -> Tree {
  var members = json.from_members([])
  for pick in picks { _ = members.put(pick.name, @value(id, pick)) }
  members.sort()
  members
}

fn Published.value(self, id: Text, pick: Pick) -> Tree {
  if pick.name == "@id" { return json.from_text(id) }
  value = @fields.get((id, pick.name)) else return :null
  if pick.fields.is_empty() {
    return if value is :object(_) { :null } else { value }
  }

  count = pick.count else return @result(value.at("link").as_text() else return :null, pick.fields)
  targets = value.list_at("links") else return :null
  :list(targets.first_items(count).map(target => {
    @result(target.as_text() else panic("a link is an id"), pick.fields)
  }))
}
