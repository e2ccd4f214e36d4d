// Random shapes and edits, for the tests that compare pages with the plain reference.
import json
import random { Rng }
import ./reference { Pick, Published, parse_json, selection_text }

// With so few ids and names, links often form cycles and shapes often overlap.
const ids: List<Text> = ["a", "b", "c"]
pub const names: List<Text> = ["x", "y", "z"]

pub fn one_of(edit rng: Rng, choices: [Text]) -> Text { choices[rng.below(choices.size)] }

// Mostly x is a scalar, y is a link and z is a list, but any field can be of any kind.
fn kind_for(edit rng: Rng, name: Text) -> Text {
  if rng.below(6) == 0 { one_of(edit rng, names) } else { name }
}

fn random_value(edit rng: Rng, name: Text) -> Text {
  if rng.below(8) == 0 { return "null" }
  if rng.below(8) == 0 {
    return json.object().put("remove", one_of(edit rng, ids)).finish()
  }

  match kind_for(edit rng, name) {
    "x" => one_of(edit rng, ["1", "false", `"a"`, `"\"\n"`])
    "y" => json.object().put("link", one_of(edit rng, ids)).finish()
    _ if rng.below(2) == 0 => random_insert(edit rng)
    else => {
      count = rng.below(4)
      json.object().put("links", List.filled_by(count, _ => one_of(edit rng, ids))).finish()
    }
  }
}

fn random_insert(edit rng: Rng) -> Text {
  target = one_of(edit rng, ids)
  var insert = json.object().put("insert", target)
  insert = match one_of(edit rng, ["at", "before", "after"]) {
    "at" => insert.put("at", rng.below(5))
    side => insert.put(side, one_of(edit rng, ids.filter(id => id != target)))
  }

  if rng.below(3) == 0 { insert = insert.put("keep", 1 + rng.below(3)) }
  insert.finish()
}

fn random_picks(edit rng: Rng, depth: Int) -> List<Pick> {
  var picks = List<Pick>()
  for name in names {
    if rng.below(3) == 0 and not picks.is_empty() { continue }
    kind = if depth == 0 { "x" } else { kind_for(edit rng, name) }
    count: Int? = if kind == "z" { 1 + rng.below(2) } else { none }
    fields = if kind == "x" { [] } else { random_picks(edit rng, depth - 1) }
    picks.push(Pick { name, count, fields })
  }

  if rng.below(2) == 0 { picks.push(Pick { name: "@id" }) }
  picks
}

pub data Wanted { root: Text, picks: List<Pick> }

pub fn Wanted.text(self) -> Text { "{@root} {selection_text(@picks)}" }

pub fn random_shapes(edit rng: Rng) -> List<Wanted> {
  List.filled_by(4, depth => {
    Wanted { root: one_of(edit rng, ids), picks: random_picks(edit rng, depth) }
  })
}

// Makes a publish or a delete in the reference, and returns the request for it and how its reply
// begins.
pub fn random_edit(edit rng: Rng, edit published: Published) -> (Text, Text) {
  target = one_of(edit rng, ids)
  if rng.below(10) == 0 {
    published.fields.retain((key, _) => key.0 != target)
    return ("delete {target}", "ok")
  }

  var fields = json.object(), values = List<(Text, json.Tree)>()
  for name in names {
    if rng.below(2) == 0 { continue }
    value = random_value(edit rng, name)
    fields = fields.raw(name, value)
    values.push((name, parse_json(value)))
  }

  reply = if published.publish(target, values) { "ok" } else { "error not_a_list" }
  ("publish {target} {fields.finish()}", reply)
}
