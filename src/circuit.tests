import ./samples { Sketch, recipe, small_plant }
import ./units { Percent, ton }

fn tons(mass: Int) -> F64 { F64(mass) / F64(ton) }

fn fraction(percent: Percent) -> F64 { F64(percent.units) / 10_000.0 }

// The population balance in floats, written from its equations. It's indexed by mineral and class.
data Model { mill: [[F64; 4]; 2], returning: [[F64; 4]; 2], product: [[F64; 4]; 2] }

fn Model.step(edit self, plant: Plant, rate: F64) {
  var in_mill = 0.0
  for m, mineral in plant.minerals {
    for i in 0..4 {
      share = fraction(plant.recipes[0].minerals.percents[m]) * fraction(mineral.feed.percents[i])
      back = @returning[m][i] / F64(plant.return_seconds)
      @returning[m][i] -= back
      @mill[m][i] += rate / 3600.0 * share + back
      in_mill += @mill[m][i]
    }
  }

  kept = min(1.0, F64(plant.holdup.units) / 100.0 / in_mill)
  for m, mineral in plant.minerals {
    for i in 0..4 {
      out = @mill[m][i] * (1.0 - kept)
      passing = if i > plant.cut { out * (1.0 - fraction(plant.bypass)) } else { 0.0 }
      @mill[m][i] -= out
      @product[m][i] += passing
      @returning[m][i] += out - passing
    }

    before = @mill[m]
    for from, breakage in mineral.breakages {
      broken = before[from] * F64(breakage.rate.units) / 1e6 / 60.0
      @mill[m][from] -= broken
      for below, percent in breakage.fragments.percents {
        @mill[m][from + 1 + below] += broken * fraction(percent)
      }
    }
  }
}

test "the circuit matches a model in floats, and accounts for all its feed" (sketch: Sketch) {
  plant = sketch.plant()
  nothing = [[0.0; 4]; 2]
  var model = Model { mill: nothing, returning: nothing, product: nothing }
  for _ in 0..600 { model.step(plant, 36.0) }

  var circuit = Circuit.empty(plant)
  readings = circuit.run(plant, plant.recipes[0], 36, 10)
  expect readings.size == 10
  for m, stock in circuit.stocks {
    for i in 0..4 {
      expect tons(stock.mill[i]).is_near(model.mill[m][i], 1e-7)
      expect tons(stock.returning[i]).is_near(model.returning[m][i], 1e-7)
      expect tons(stock.product[i]).is_near(model.product[m][i], 1e-7)
      expect readings.sum(reading => reading.product.minerals[m][i]) == stock.product[i]
    }
  }

  in_mill = circuit.stocks.sum(stock => stock.mill.sum())
  made = readings.sum(reading => reading.product.total())
  expect in_mill + readings[9].returned + made == 6 * ton
}

test "nothing leaves the mill until it's full" {
  var circuit = Circuit.empty(small_plant())
  readings = circuit.run(small_plant(), recipe(soft: 50), 6, 11)
  expect readings[9].returned == 0 and readings[9].product.total() == 0
  expect readings[10].returned > 0 and readings[10].product.total() > 0
}

test "the returned load settles where the balance says it should" {
  // At 20 t/h, the mill has to hold 20 / 40 of a ton that's coarse. So half of its discharge is
  // coarse, and as much goes back as goes on: 20 t/h, for 30 seconds.
  var circuit = Circuit.empty(small_plant())
  last = circuit.run(small_plant(), recipe(soft: 100), 20, 120)[119]
  expect tons(last.returned).is_near(20.0 / 120.0, 0.002)
  expect tons(last.product.total()).is_near(20.0 / 60.0, 1e-6)
  expect last.product.residue(1) == 0
}
