// Asks for passes until the plan has no more, and returns those that it made.
fn Plan.make_all(edit self, gaps: Int) -> List<Sizes> {
  var made = List<Sizes>()
  while @request(gaps, worthwhile: 100) {
    made.push(@under_way() else panic("one was just begun"))
    @finish()
  }

  made
}

test "the passes start again once the gaps have grown by a worthwhile amount" {
  var plan = Plan()
  expect plan.make_all(99) == []
  expect plan.make_all(100) == [:small, :medium, :small, :medium]
  expect plan.make_all(199) == []
  expect plan.make_all(200).size == 4
}

test "that's counted from the fewest gaps since they started, and includes laggards' gaps" {
  var plan = Plan()
  _ = plan.make_all(500)
  expect plan.make_all(20) == []
  expect plan.make_all(120).size == 4

  plan.note_laggards_gaps(100)
  expect plan.make_all(120).size == 4
  expect plan.make_all(120) == []
}
