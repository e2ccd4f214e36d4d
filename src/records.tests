import ./refusal { Refusal }

fn number(n: Int) -> Value { :scalar(Frozen.of("{n}")) }

fn setting(values: [(Name, Value)]) -> Edits {
  Map.of(values, ((name, value)) => (name, Edit.set(value)))
}

test "a publish changes just the fields that it names, and reports those that differ" {
  var records = Records()
  _ = records.publish("s", setting([("a", number(1)), ("b", number(2)), ("c", number(3))]))
  changed = records.publish("s", setting([("a", number(1)), ("b", :null), ("d", :link("t"))]))
  expect changed == [Address { id: "s", name: "b" }, Address { id: "s", name: "d" }]
  expect records.get("s", "b") == :null
  expect records.get("s", "c") == number(3)
  expect records.get("s", "d") == :link("t")
  expect records.get("t", "a") == :null
}

test "deleting a record changes each of its fields, and then it takes no room" {
  var records = Records()
  _ = records.publish("s", setting([("a", number(1)), ("b", :link("s"))]))
  expect records.publish("s", records.edits_to_delete("s")).size == 2
  expect records.edits_to_delete("s").is_empty()
  expect records.rows.is_empty()
}

test "a publish that would leave too many fields changes nothing" {
  var records = Records(), edits = Map<Name, Edit>()
  for i in 0..max_fields { edits["f{i}"] = :set(number(i)) }
  _ = records.publish("s", edits)

  one_more = setting([("f0", number(-1)), ("extra", number(1))])
  expect records.publish("s", one_more) fails Refusal { code: :too_large, .. }
  expect records.get("s", "f0") == number(0)

  new_list: Edits = Map.of_pairs([("extra", :insert("t", 0, none))])
  expect records.publish("s", new_list) fails Refusal { code: :too_large, .. }

  expect records.publish("s", setting([("extra", number(1)), ("f0", :null)])).size == 2
}

test "removing a link makes no record, and one whose only link is removed takes no room" {
  var records = Records()
  removal: Edits = Map.of_pairs([("a", :remove("t"))])
  expect records.publish("s", removal).is_empty() and records.rows.is_empty()

  _ = records.publish("s", setting([("a", :link("t"))]))
  expect records.publish("s", removal).size == 1 and records.rows.is_empty()
}
