fn leaf(n: Int) -> Tree { :scalar(Frozen.of("{n}")) }

test "a change is as deep as it can be" {
  before: Tree = :branch([leaf(1), :branch([leaf(2), leaf(3)]), :null])
  after: Tree = :branch([leaf(1), :branch([leaf(2), leaf(4)]), :branch([leaf(5)])])
  expect between(before, after) == [
    Change { path: [1, 1], action: :replace(leaf(4)) },
    Change { path: [2], action: :replace(:branch([leaf(5)])) },
  ]
}

test "a list that grows is replaced whole" {
  longer: Tree = :branch([leaf(1), leaf(2)])
  expect between(:branch([:branch([leaf(1)])]), :branch([longer]))
    == [Change { path: [0], action: :replace(longer) }]
}
