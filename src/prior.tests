import ./fixtures { prior_through }

test "a prior is interpolated across any distance, but never beyond its ends" {
  prior = prior_through([(100, 8), (200, 9), (50_200, -41)])
  expect [prior.at(100), prior.at(125), prior.at(10_200), prior.at(50_200)] == [8, 8.25, -1, -41]
  expect prior.at(each(99.999, 50_200.001)) is none
}

test "a prior with one temperature spans just that height, and an empty one spans none" {
  expect prior_through([(100, 8)]).at(100) == 8
  expect prior_through([(100, 8)]).at(each(99.999, 100.001)) is none
  expect Prior {}.at(0) is none
}
