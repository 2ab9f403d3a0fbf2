test "a stay is put into words" {
  expect Stay {}.span() is none
  expect Stay { shortest: 1 }.span() == "at least 1 day"
  expect Stay { longest: 0 }.span() == "at most 0 days"
  expect Stay { shortest: 7, longest: 7 }.span() == "7 days"
  expect Stay { shortest: 1000, longest: 3650 }.span() == "1,000 to 3,650 days"
}
