import ./refusal { Refusal }
import ./samples { address, id }

fn number(n: Int) -> Value { :scalar(Frozen.of("{n}")) }

fn setting(values: [(Name, Value)]) -> Edits {
  Map.of(values, ((name, value)) => (name, Edit.set(value)))
}

test "a publish changes just the fields that it names, and reports those that differ" {
  var records = Records()
  _ = records.publish(id("s"), setting([("a", number(1)), ("b", number(2)), ("c", number(3))]))
  changed =
    records.publish(id("s"), setting([("a", number(1)), ("b", :null), ("d", :link(id("t")))]))
  expect changed == [address("s", "b"), address("s", "d")]
  expect records.get(id("s"), "b") == :null
  expect records.get(id("s"), "c") == number(3)
  expect records.get(id("s"), "d") == :link(id("t"))
  expect records.get(id("t"), "a") == :null
}

test "deleting a record changes each of its fields, and then it takes no room" {
  var records = Records()
  _ = records.publish(id("s"), setting([("a", number(1)), ("b", :link(id("s")))]))
  expect records.publish(id("s"), records.edits_to_delete(id("s"))).size == 2
  expect records.edits_to_delete(id("s")).is_empty()
  expect records.rows.is_empty()
}

test "a publish that would leave too many fields changes nothing" {
  var records = Records(), edits = Map<Name, Edit>()
  for i in 0..max_fields { edits["f{i}"] = :set(number(i)) }
  _ = records.publish(id("s"), edits)

  one_more = setting([("f0", number(-1)), ("extra", number(1))])
  expect records.publish(id("s"), one_more) fails Refusal { code: :too_large, .. }
  expect records.get(id("s"), "f0") == number(0)

  new_list: Edits = Map.of_pairs([("extra", :insert(id("t"), :at(0), none))])
  expect records.publish(id("s"), new_list) fails Refusal { code: :too_large, .. }

  expect records.publish(id("s"), setting([("extra", number(1)), ("f0", :null)])).size == 2
}

test "removing a link makes no record, and one whose only link is removed takes no room" {
  var records = Records()
  removal: Edits = Map.of_pairs([("a", :remove(id("t")))])
  expect records.publish(id("s"), removal).is_empty() and records.rows.is_empty()

  _ = records.publish(id("s"), setting([("a", :link(id("t")))]))
  expect records.publish(id("s"), removal).size == 1 and records.rows.is_empty()
}
