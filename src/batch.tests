import ./model { Model, tons }
import ./plant { Target }
import ./samples { Sketch, mineral, recipe, small_plant, tile_works }
import ./units { Percent, ton }

fn leaving_on_top_sieve(residue: Percent) -> Target { Target { sieve: 0, residue } }

test "the time is the first second at which the target is met" {
  // (59/60)^137 is just over a tenth, and (59/60)^138 just under.
  batch = grind(small_plant(), recipe(soft: 100, target: leaving_on_top_sieve(10)), 1)
  expect batch.is_done and batch.seconds == 138
  expect batch.charge.total() == ton
}

test "a feed that's already fine enough takes no time" {
  batch = grind(small_plant(), recipe(soft: 50, target: leaving_on_top_sieve(100)), 1)
  expect batch.is_done and batch.seconds == 0
}

test "a mineral that doesn't break keeps the batch from finishing" {
  plant = Plant { ..small_plant(), minerals: [mineral("soft", 1), mineral("flint", 0)] }
  batch = grind(plant, recipe(soft: 89, target: leaving_on_top_sieve(10)), 2)
  expect not batch.is_done and batch.seconds == 7200
}

// Compares every class of every mineral with the model, after just as many seconds.
fn expect_like_model(plant: Plant, recipe: Recipe) {
  batch = grind(plant, recipe, 1)
  var model = Model.empty(plant)
  model.feed(plant, recipe, F64(plant.holdup.units) / 100.0)
  for _ in 0..batch.seconds { model.grind(plant) }
  for m, masses in model.mill {
    for i, mass in masses { expect tons(batch.charge.minerals[m][i]).is_near(mass, 1e-7) }
  }
}

test "a batch matches a model in floats" (sketch: Sketch) {
  plant = sketch.plant()
  blend = plant.recipes[0]
  expect_like_model(plant, Recipe { ..blend, target: Target { ..blend.target, residue: 5 } })
}

test "the tile works' batches match the model" {
  expect_like_model(tile_works(), tile_works().recipes[each(0, 1)])
}
