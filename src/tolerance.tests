import ./samples { recipe, within }

test "a second with no output isn't clean" {
  expect not is_on_recipe([0, 0], recipe(soft: 50), each(0, 1), within(100))
}

// A ton of product has these grams of the hard mineral, and another recipe has `other` percent.
fn is_hard_within(grams: Mass, percent: Percent, other: Percent, tolerance: Tolerance) -> Bool {
  fed = recipe(soft: 100 - percent)
  limits = Limits(tolerance, [fed, recipe(soft: 100 - other)], [0, 1])
  is_on_recipe([1_000_000 - grams, grams], fed, 1, limits)
}

test is_hard_within {
  4049, 0.45, 0.01, 0.5 => false
  4050, 0.45, 0.01, 0.5 => true
  4950, 0.45, 0.01, 0.5 => true
  4951, 0.45, 0.01, 0.5 => false
  4900, 0.45, 0, 0.04   => true
  4901, 0.45, 0, 0.04   => false
  44_909, 4.99, 0, 100  => false
  0, 5, 0.01, 5         => true
  450, 0, 0.45, 0.5     => true
  451, 0, 0.45, 0.5     => false
  10_000, 0, 5, 1       => true
  10_000, 0, 0, 1       => true
  10_001, 0, 0, 1       => false
}
