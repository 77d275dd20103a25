test "the stations run from In to Out" {
  plan = example()
  expect plan.stations().map(station => plan.name_of(station)).join(" ") == "In Etch Rinse Dry Out"
}

test "staying put takes no time, and a trip that wasn't entered has none" {
  expect Plan {}.travel_time(:input, :input) == 0
  expect Plan {}.travel_time(:input, :output) is none
  expect example().travel_time(:input, :output) == 3_000
}
