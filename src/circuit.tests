import ./model { Model, tons }
import ./samples { Sketch, recipe, small_plant, tile_works }
import ./units { ton }

// Feeds each recipe in turn at 36 t/h, and compares every class of every mineral with the model.
fn expect_like_model(plant: Plant, minutes: Size) {
  var circuit = Circuit.empty(plant), model = Model.empty(plant), readings = List<Reading>()
  for recipe in plant.recipes {
    for reading in circuit.run(plant, recipe, 36, minutes) {
      var peak = 0.0
      for _ in 0..60 {
        model.step(plant, recipe, 36.0)
        peak = max(peak, model.load())
      }

      expect tons(reading.peak).is_near(peak, 1e-6)
      expect tons(reading.returned).is_near(model.load(), 1e-6)
      readings.push(reading)
    }
  }

  expect readings.size == minutes * plant.recipes.size
  expect circuit.stocks.size == plant.minerals.size
  for m, stock in circuit.stocks {
    for i in 0..plant.sieves.class_count() {
      expect tons(stock.mill[i]).is_near(model.mill[m][i], 1e-7)
      expect tons(stock.returning[i]).is_near(model.returning[m][i], 1e-7)
      expect tons(stock.product[i]).is_near(model.product[m][i], 1e-7)
      expect readings.sum(reading => reading.product.minerals[m][i]) == stock.product[i]
    }
  }

  in_mill = circuit.stocks.sum(stock => stock.mill.sum())
  made = readings.sum(reading => reading.product.total())
  expect in_mill + readings[readings.size - 1].returned + made == readings.size * ton * 36 / 60
}

test "the circuit matches a model in floats, and accounts for all its feed" (sketch: Sketch) {
  expect_like_model(sketch.plant(), 10)
}

test "the tile works matches the model, through a change of recipe" {
  expect_like_model(tile_works(), 60)
}

test "a slow return line and a sieve that sends nearly all back match the model" {
  expect_like_model(Plant { ..tile_works(), return_seconds: 86_400, bypass: 99.99 }, 60)
}

test "nothing leaves the mill until it's full" {
  var circuit = Circuit.empty(small_plant())
  readings = circuit.run(small_plant(), recipe(soft: 50), 6, 11)
  expect readings[9].returned == 0 and readings[9].product.total() == 0
  expect readings[10].returned > 0 and readings[10].product.total() > 0
}

test "the returned load settles where the balance says it should" {
  // At 20 t/h, the mill has to hold 20 / 40 of a ton that's coarse. So half of its discharge is
  // coarse, and as much goes back as goes on: 20 t/h, for 30 seconds.
  var circuit = Circuit.empty(small_plant())
  last = circuit.run(small_plant(), recipe(soft: 100), 20, 120)[119]
  expect tons(last.returned).is_near(20.0 / 120.0, 0.002)
  expect tons(last.product.total()).is_near(20.0 / 60.0, 1e-6)
  expect last.product.residue(1) == 0
}
