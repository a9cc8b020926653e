fn of_values(values: [F64]) -> Extremes {
  of(values.map(value => Range { least: value, greatest: value }))
}

test "a tie as printed goes to the first loading, even if a later one goes further" {
  found = of_values([1.0, 2.9996, -2.0, 3.0004, -2.0004, -2.0])
  expect found.least == Extreme { value: -2.0004, loading: 2 }
  expect found.greatest == Extreme { value: 3.0004, loading: 1 }
}

test "values that are printed differently aren't tied, however near they are" {
  found = of_values([1.00049999, 1.00050001])
  expect found.least.loading == 0 and found.greatest.loading == 1
}

test "zeros are tied whatever their signs" {
  found = of_values([1e-15, -0.0004, 0.0004])
  expect found.least.loading == 0 and found.greatest.loading == 0
}

test "the envelope needn't include zero" {
  expect of_values([5.0, 4.0]).least.value == 4.0 and of_values([-5.0, -4.0]).greatest.value == -4.0
}
