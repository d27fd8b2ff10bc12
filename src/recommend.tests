import ./circuit { Circuit }
import ./model { tons }
import ./plant { Target }
import ./samples { Sketch, flour_plant, mineral, plant_with_grit, recipe, small_plant }
import ./units { Percent }

// The recommended rate, and what's wrong with the next one up.
fn outcome(plant: Plant, hours: Hours, residue: Percent = 100) -> (FeedRate?, Objection?) {
  found = search(plant, recipe(soft: 0, target: Target { sieve: 2, residue }), hours)
  if found.best is some(best) and found.refused is some(refused) {
    expect refused.rate == best.rate + 0.01
  }

  (found.best?.rate, found.refused?.objection)
}

test "with nothing else in the way, it stops where the load no longer settles in time" {
  (some(rate), objection) = outcome(small_plant(), 4) else panic("5 t/h settles")
  expect 5 < rate < 10 and objection == :unsteady(:growing)

  (some(longer), _) = outcome(small_plant(), 8) else panic("5 t/h settles")
  expect rate < longer < 10
}

test "the return line's capacity limits the rate" {
  // At a feed of f t/h, f * f / (10 - f) is returned. That's 5.03 at 5.01 t/h, and 5.06 at 5.02.
  expect outcome(Plant { ..small_plant(), return_capacity: 5.04 }, 4) == (5.01, :overflows)
}

test "the target limits the rate" {
  // At 5 t/h, the residue is 0.6 * 10 / (15 + 10), which is 24%.
  expect outcome(small_plant(), 4, residue: 24.02) == (5, :too_coarse)
}

// The slowest run that settles in two hours, of rates that go up by 1% at a time.
fn slowest_steady_run(plant: Plant, recipe: Recipe) -> Trial {
  var rate: FeedRate = 3
  loop {
    run = trial.from_empty(plant, recipe, rate, 2)
    if run.verdict is :steady { return run }
    rate += rate.div(100, :up)
  }
}

fn rounded_up(number: F64) -> Hundredths {
  Hundredths.units((100.0 * number).ceil().to_int() else panic("it's finite"))
}

test "no less is recommended than a good rate, however tight the target or the return line" {
  set_time_limit(120s)
  blend = recipe(soft: each(100, 95, 90, 80))
  good = slowest_steady_run(small_plant(), blend)
  Reading { product, returned, .. } = good.last()
  residue = rounded_up(100.0 * F64(product.residue(2)) / F64(product.total()))
  return_capacity = rounded_up(tons(returned) * 3600.0 / 30.0)
  for (plant, wanted) in [
    (small_plant(), Recipe { ..blend, target: Target { sieve: 2, residue } }),
    (Plant { ..small_plant(), return_capacity }, blend),
  ] {
    expect objection_to(plant, wanted, good) is none
    expect (search(plant, wanted, 2).best?.rate else 0) >= good.rate
  }
}

test "nothing is recommended if the run is too short for any rate to settle" {
  expect outcome(Plant { ..small_plant(), return_seconds: 3600 }, 1) == (none, :unsteady(:filling))
}

test "nothing is recommended if some coarse material never breaks" {
  plant = Plant { ..small_plant(), minerals: [mineral("soft", 1), mineral("flint", 0)] }
  expect outcome(plant, 1) == (none, :unsteady(:runs_away))
}

test "nothing is recommended while a trace of grit is slowly filling the mill" {
  // The limit is 60 t/h. At 59.99 the load gains only 0.003% in a quarter of an hour, but it keeps
  // that up for years.
  expect search(plant_with_grit(1, 0.000001), recipe(soft: 99.99), 1).best?.rate is none
}

test "a feed that can't run away is tried from the highest rate there is" {
  expect outcome(flour_plant(), 1) == (1000, none)
}

test "a recommended rate can be kept up for much longer than it was tried" (
  sketch: Sketch,
  margin: Margin,
) {
  set_time_limit(120s)
  plant = sketch.plant()
  if advise(plant, plant.recipes[0], 1, each(0, margin)).recommended() is some(best) {
    var circuit = Circuit.empty(plant)
    later = circuit.run(plant, plant.recipes[0], best.rate, 300)[299].returned
    expect later <= best.last().returned + best.last().returned / 1000 + 1000
  }
}

test "a margin is taken off exactly, and the rate is rounded down" {
  expect lowered(23.49, 2) == 23.02
  expect lowered(28.54, 2) == 27.96
  expect lowered(1000, 0.01) == 999.9
  expect lowered(1, 0.01) == 0.99
  expect lowered(0.02, 50) == 0.01
  expect lowered(0.01, 0.01) is none
}

test "a margin gives a run at the lowered rate, and leaves the survey as it was" {
  plant = Plant { ..small_plant(), return_capacity: 5.04 }
  advice = advise(plant, recipe(soft: 0), 4, 10)
  expect advice.finding is :lowered(run, cutback)
    and run.rate == 4.5
    and cutback == Cutback { margin: 10, highest: 5.01 }
  expect advice.survey == search(plant, recipe(soft: 0), 4).survey
}

// The highest rate settles in two hours, and half of it takes three.
fn expect_half_needs_longer(
  return_capacity: FeedRate,
  soft: Percent,
  half: FeedRate,
  verdict: Verdict,
) {
  plant = Plant { ..small_plant(), return_capacity }
  short = advise(plant, recipe(soft), 2, 50)
  expect short.recommended() is none
  expect short.finding is :lowered_refused(attempt, _)
    and attempt.rate == half
    and attempt.objection == :unsteady(verdict)
  expect advise(plant, recipe(soft), 3, 50).recommended()?.rate == half
}

test "a lowered rate isn't recommended until the run is long enough for it to settle too" {
  expect_half_needs_longer(return_capacity: 0.2, soft: 0, half: 0.65, verdict: :growing)
  expect_half_needs_longer(return_capacity: 5.04, soft: 50, half: 3.4, verdict: :settling)
}
