import ./samples { split }
import ./units { ton }

test "percentages have to add up to 100" {
  expect Split.of([]) is none
  expect Split.of([33.33, 33.33, 33.33]) is none
  expect Split.of([60, 40.01]) is none
  expect Split.of([33.33, 33.33, 33.34]) is not none
}

test "a part of 0% gets nothing, not even what rounding leaves over" {
  expect split([0, 50, 50, 0, 0]).divide(7) == [0, 3, 4, 0, 0]
}

test "each part is its percentage, within rounding" (a: Percent, b: Percent, amount: u32) {
  percents: List<Percent> = [min(a, b), max(a, b) - min(a, b), 100 - max(a, b)]
  for at, part in split(percents).divide(amount) {
    expect (part - Int(amount) * percents[at].units / 10_000).abs() <= 2
  }
}

test "a fragment doesn't break again in the same second" {
  var masses: List<Mass> = [1000, 0, 0]
  breakages = [Breakage(30, split([75, 25])), Breakage(60, split([100]))]
  grind(edit masses, breakages)
  expect masses == [500, 375, 125]
  grind(edit masses, breakages)
  expect masses == [250, 187, 563]
}

test "two classes follow the exact solution of first-order breakage" {
  var masses: List<Mass> = [ton, 0, 0]
  breakages = [Breakage(0.2, split([60, 40])), Breakage(0.05, split([100]))]
  for _ in 0..600 { grind(edit masses, breakages) }

  coarse = F64(-2.0).exp()
  middle = 0.6 * 0.2 / (0.2 - 0.05) * (F64(-0.5).exp() - coarse)
  expect (F64(masses[0]) / F64(ton)).is_near(coarse, 0.0005)
  expect (F64(masses[1]) / F64(ton)).is_near(middle, 0.0005)
}
