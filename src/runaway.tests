import ./blend { Blend }
import ./circuit { Circuit }
import ./model { tons }
import ./samples { Sketch, mineral, recipe, small_plant, split }
import ./trial
import ./units { Hundredths, ton }

test "the limit is the holdup over the time that the feed stays coarse" {
  expect limit(small_plant(), recipe(soft: 100)).is_near(40.0, 1e-9)
  expect limit(small_plant(), recipe(soft: 0)).is_near(10.0, 1e-9)
  expect limit(small_plant(), recipe(soft: 50)).is_near(16.0, 1e-9)
  expect is_over_limit(small_plant(), recipe(soft: 100), 40)
  expect not is_over_limit(small_plant(), recipe(soft: 100), 39.99)
}

test "in a mill of any size, the rates over the limit begin exactly at it" {
  // Each ton of holdup grinds 40 t/h of the soft mineral.
  for hundredths in 1..=2500 {
    plant = Plant { ..small_plant(), holdup: Hundredths.units(hundredths) }
    expect is_over_limit(plant, recipe(soft: 100), Hundredths.units(40 * hundredths))
    expect not is_over_limit(plant, recipe(soft: 100), Hundredths.units(40 * hundredths - 1))
  }
}

test "a mineral that never breaks only matters if some of it is fed coarse" {
  flint = mineral("flint", 0)
  plant = Plant { ..small_plant(), minerals: [mineral("soft", 1), flint] }
  expect limit(plant, recipe(soft: 99.99)) == 0.0
  expect limit(plant, recipe(soft: 100)).is_near(40.0, 1e-9)

  flour = Mineral { ..flint, feed: split([0, 0, 50, 50]) }
  with_flour = Plant { ..plant, minerals: [mineral("soft", 1), flour] }
  expect limit(with_flour, recipe(soft: 0)) == F64.infinity()
}

test "beyond the limit, the simulated load gains what the balance says it should" {
  // The mill fills with the two coarse classes, which break at 60 t/h. If the load gains g t/h,
  // their shares are 50 / (60 + g) and 1500 / (60 + g)^2. Those add up to 1 when g is 11.1.
  var circuit = Circuit.empty(small_plant())
  readings = circuit.run(small_plant(), recipe(soft: 100), 50, 600)
  gained = F64(readings[599].returned - readings[539].returned) / F64(ton)
  expect gained.is_near(11.1, 0.2)
}

test "over the limit, any plant's simulated load keeps rising" (sketch: Sketch) {
  plant = sketch.plant()
  if is_over_limit(plant, plant.recipes[0], 200) {
    var circuit = Circuit.empty(plant)
    readings = circuit.run(plant, plant.recipes[0], 200, 40)
    expect readings[39].returned > readings[29].returned + readings[29].returned / 100
  }
}

test "a steady mill's coarse share is its feed rate's share of the limit" (sketch: Sketch) {
  plant = sketch.plant()
  run = trial.from_empty(plant, plant.recipes[0], 10, 2)
  if run.verdict is :steady {
    // A step ends by breaking as much coarse material as it fed, so that's added back.
    coarse = run.circuit.stocks.sum(stock => stock.mill[..=plant.cut].sum())
      + Blend.feed(plant, plant.recipes[0], 10 * ton / 3600).residue(plant.cut)
    expect tons(coarse).is_near(10.0 / limit(plant, plant.recipes[0]), 1e-4)  // It holds a ton.
  }
}

test "a load is short of its level from 0.1% under it" {
  // The mill is half coarse, and half of the rest is sent back too. So 60 t/h is, for 30 seconds.
  plant = Plant { ..small_plant(), bypass: 50 }
  expect not is_short_of_level(plant, recipe(soft: 100), 20, ton / 2 * 9991 / 10_000)
  expect is_short_of_level(plant, recipe(soft: 100), 20, ton / 2 * 9989 / 10_000)

  // At the lowest rate, 0.01 t/h is, and the allowance for rounding is still under 0.1% of that.
  expect is_short_of_level(plant, recipe(soft: 100), 0.01, ton / 12_000 * 998 / 1000)
}

test "a simulated load that has stopped changing is at its level" (sketch: Sketch) {
  plant = sketch.plant()
  var circuit = Circuit.empty(plant)
  readings = circuit.run(plant, plant.recipes[0], 10, 120)
  load = readings[119].returned
  if (load - readings[89].returned).abs() <= load / 100_000 {
    returned = tons(load) * 3600.0 / F64(plant.return_seconds)
    expect returned.is_near(level(plant, plant.recipes[0], 10), 1e-6 + returned * 1e-5)
    expect not is_short_of_level(plant, plant.recipes[0], 10, load)
  }
}
