import ./samples { id, parse_publish }

// With its field, it takes this many bytes.
fn text_of(bytes: Int) -> Value { :scalar(Frozen.of("1".repeat(bytes - bytes_per_field))) }

fn longest_list() -> Value { :links(Frozen.of(List.filled(1_000, id("x".repeat(128))))) }

test "a gap is only filled by a value of about its size" {
  var gaps = Gaps()
  for _ in 0..10 { gaps.replace(text_of(1_000), :null) }
  for other in [200, 600, 1_500, 15_000] { gaps.replace(:null, text_of(other)) }
  expect gaps.total() == 10_000

  for _ in 0..4 { gaps.replace(:null, text_of(900)) }
  expect gaps.total() == 6_400
  for _ in 0..100 { gaps.replace(:null, text_of(1_000)) }
  expect gaps.total() == 0
}

test "the largest value has a class" { expect class_of(longest_list()) == 65 < class_count }

test "a value that's rewritten at its length leaves no gap, and nor does a large one" {
  var gaps = Gaps()
  value = each(text_of(113), text_of(3_000), longest_list())
  gaps.replace(value, value)
  gaps.replace(text_of(16_000), :null)
  expect gaps.total() == 0
}

test "the gaps hold a publish if there's one for each value that it sets" {
  var gaps = Gaps()
  gaps.replace(text_of(120), :null)
  expect gaps.can_hold(parse_publish(`r {"a":"Rain","b":null,"c":{"remove":"s"}}`).1)
  expect not gaps.can_hold(parse_publish("r \{\"a\":\"Rain\",\"b\":{"1".repeat(99)}}").1)
  expect not gaps.can_hold(parse_publish(`r {"a":{"insert":"s","at":0}}`).1)
}
