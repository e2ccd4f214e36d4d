test open_values_within {
  Int.max_value() => 200_000
  64 << 20        => 6_710
  2 << 30         => 200_000
}

test "having no limit is the same as having the largest" {
  expect limit() == Int.max_value()
  expect not would_be_full(1 << 40)
}

test "the thresholds are in order, and growth stops before tidying has to" {
  most_growth = share(full_percent) + 2 * slack()
  expect most_growth < share(copying_percent)
  expect copying_percent < crowded_percent < queuing_percent < overcrowded_percent
}
