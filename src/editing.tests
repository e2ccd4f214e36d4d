import ./samples { id }

// Each letter is an id.
fn list_of(letters: Str) -> Value {
  :links(Frozen.of(letters.char_list().map(letter => id("{letter}"))))
}

fn inserted(letters: Str, at: Position, keep: Length?) -> Value {
  Edit.insert(id("x"), :at(at), keep).apply(list_of(letters))
}

test inserted {
  "", 0, none        => list_of("x")
  "abc", 1, none     => list_of("axbc")
  "abc", 1_000, none => list_of("abcx")
  "xaxbac", 2, none  => list_of("abxac")
  "abc", 0, 3        => list_of("xab")
  "abc", 0, 5        => list_of("xabc")
  "xabc", 2, 2       => list_of("ab")
}

fn before(neighbor: Str) -> Place { :before(id(neighbor)) }

fn after(neighbor: Str) -> Place { :after(id(neighbor)) }

fn placed(letters: Str, place: Place, keep: Length?) -> Value {
  Edit.insert(id("x"), place, keep).apply(list_of(letters))
}

test placed {
  "abc", before("a"), none   => list_of("xabc")
  "abc", before("c"), none   => list_of("abxc")
  "abc", after("c"), none    => list_of("abcx")
  "xabax", after("a"), none  => list_of("axba")
  "xbaxa", before("a"), none => list_of("bxaa")
  "abx", before("z"), none   => list_of("xab")
  "", after("z"), none       => list_of("x")
  "abx", after("z"), 3       => list_of("xab")
  "abc", before("b"), 3      => list_of("axb")
  "abc", after("b"), 3       => list_of("abx")
  "xabc", after("b"), 2      => list_of("ab")
}

test "a neighbor that `keep` would drop counts as missing, so sending it again changes nothing" {
  place = each(before("c"), before("d"), after("d"))
  expect placed("abcd", place, 3) == list_of("xab")
  expect placed("xab", place, 3) == list_of("xab")
}

// Puts x beside n with no thought for what sending it again would do.
fn naively_placed(letters: Str, is_after: Bool, keep: Int) -> Text {
  others = letters.replace("x", "")
  all = match others.cut('n') {
    (above, some(below)) => if is_after { "{above}nx{below}" } else { "{above}xn{below}" }
    (_, none) => "x{others}"
  }

  all.first_bytes(keep)
}

test "a neighbor only counts as missing where a second insert would otherwise undo the first" {
  var lists: List<Text> = [""]
  for _ in 0..5 {
    lists = [""] + lists.flat_map(list => ["a{list}", "n{list}", "x{list}"])
  }

  (is_after, keep) = (each(false, true), each(1..7))
  place = if is_after { after("n") } else { before("n") }
  for letters in lists {
    // This is also what it gives the first time, unless the two differ.
    twice = naively_placed(naively_placed(letters, is_after, keep), is_after, keep)
    expect placed(letters, place, keep) == list_of(twice)
  }
}

test "a neighbor is found at the end of the longest list" {
  most = "a".repeat(998)
  expect placed("x{most}b", before("b"), each(none, 1_000)) == list_of("{most}xb")
  expect placed("x{most}b", after("b"), each(none, 1_000)) == list_of("{most}bx")
  expect placed("a{most}b", each(before("b"), after("b"), after("z")), none) fails Refusal {
    code: :too_large,
    ..,
  }
}

test "an insert makes a list of a missing field, and is refused for one of another kind" {
  change = Edit.insert(id("x"), each(Place.at(5), before("a"), after("a")), none)
  expect change.apply(:null) == list_of("x")
  other: Value = each(Value.link(id("x")), :scalar(Frozen.of("1")))
  expect change.apply(other) fails Refusal { code: :not_a_list, .. }
}

test "an insert is only too large if over 1,000 links would be left" {
  expect inserted("a".repeat(999), 0, none) == list_of("x" + "a".repeat(999))
  expect inserted("a".repeat(1_000), each(0, 1_000), none) fails Refusal { code: :too_large, .. }
  expect inserted("a".repeat(1_000), 0, 1_000) == list_of("x" + "a".repeat(999))
  expect inserted("a".repeat(999) + "x", 0, none) == list_of("x" + "a".repeat(999))
}

fn removed(value: Value) -> Value { Edit.remove(id("x")).apply(value) }

test removed {
  list_of("xaxba")          => list_of("aba")
  list_of("ab")             => list_of("ab")
  list_of("x")              => list_of("")
  :link(id("x"))            => :null
  :link(id("a"))            => :link(id("a"))
  :scalar(Frozen.of(`"x"`)) => :scalar(Frozen.of(`"x"`))
  :null                     => :null
}
