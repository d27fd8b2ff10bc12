import ./model { Model, ModelOrder, tons }
import ./plant { Recipe, Target }
import ./samples { Sketch, Small, limits_for, recipe, small_plant, split, tile_works }
import ./tolerance { Tolerance }
import ./units { Percent, to_float }

// Compares every figure of a plan with the model's. Only a tied second may be graded differently.
fn expect_like_model(plant: Plant, orders: [Order], tolerance: Tolerance, hours: Hours) {
  plan = run(plant, orders, limits_for(plant, tolerance), hours)
  var model = Model.empty(plant), seconds_left = hours * 3600, all = List<ModelOrder>()
  expect plan.outcomes.map(outcome => outcome.order) == orders
  for outcome in plan.outcomes {
    Order { recipe, tons: wanted, rate } = outcome.order
    made = model.grade(plant, recipe, to_float(rate), to_float(tolerance), outcome.seconds)
    margin = 1e-6 + made.tied
    seconds_left -= outcome.seconds
    expect seconds_left >= 0 and made.earlier_good < to_float(wanted) + margin
    expect seconds_left == 0 or made.all_good() >= to_float(wanted) - margin
    expect outcome.overflow_second == made.overflow_second
    for m in 0..plant.minerals.size {
      expect tons(outcome.good[m]).is_near(made.good[m], margin)
      expect tons(outcome.mixed[m]).is_near(made.mixed[m], margin)
      expect tons(outcome.coarse[m]).is_near(made.coarse[m], margin)
    }

    all.push(made)
  }

  expect plan.balances.size == plant.minerals.size
  for m, balance in plan.balances {
    var good = 0.0, off_spec = 0.0, margin = 1e-6
    for made in all {
      good += made.good[m]
      off_spec += made.mixed[m] + made.coarse[m]
      margin += made.tied
    }

    expect tons(balance.good).is_near(good, margin)
    expect tons(balance.off_spec).is_near(off_spec, margin)
    expect tons(balance.in_circuit).is_near(model.held(m), 1e-6)
    expect balance.fed == balance.good + balance.off_spec + balance.in_circuit
  }
}

data OrderSketch { is_pure: Bool, sieve: Small, residue: Small, tons: Small, rate: Small }

// These are odd numbers, so that ties are rare.
const residues: [Percent; 5] = [97.31, 41.17, 23.03, 7.19, 0.53]
const amounts: [FeedRate; 5] = [1.37, 0.01, 3.11, 0.43, 997.13]
const rates: [FeedRate; 5] = [19.37, 7.13, 41.11, 3.07, 211.19]
const tolerances: [Tolerance; 5] = [3.17, 0.53, 11.03, 0.01, 100]

// It's for the plant's recipe, or else for its first mineral alone.
fn OrderSketch.order(self, plant: Plant) -> Order {
  pure = split(List.filled_by(plant.minerals.size, at => Percent(if at == 0 { 100 } else { 0 })))
  recipe = Recipe {
    name: "any",
    minerals: if @is_pure { pure } else { plant.recipes[0].minerals },
    target: Target { sieve: @sieve % plant.sieves.openings.size, residue: residues[@residue] },
  }

  Order { recipe, tons: amounts[@tons], rate: rates[@rate] }
}

test "a plan matches the model" (sketch: Sketch, orders: [OrderSketch; 4], tolerance: Small) {
  set_time_limit(120s)
  plant = Plant { ..sketch.plant(), return_capacity: 17.53 }
  expect_like_model(plant, orders.map(order => order.order(plant)), tolerances[tolerance], 1)
}

test "the tile works' plan matches the model, at the recommended rates" {
  plant = tile_works()
  wall = Order { recipe: plant.recipes[0], tons: 200, rate: 42.62 }
  porcelain = Order { recipe: plant.recipes[1], tons: 50, rate: 23.49 }
  expect_like_model(plant, [wall, porcelain, wall], 0.5, 24)
}

fn rates_for(
  works: Works,
  written: [(Str, FeedRate?)],
  hours: Hours,
  margin: Margin,
) -> List<FeedRate> {
  requests =
    written.map(((name, rate)) => Request { recipe: works.find_recipe(name), tons: 1, rate })
  part = works.part(requests.map(request => request.recipe))
  with_rates(part, requests, hours, margin).map(order => order.rate)
}

test "an order keeps its own rate, which isn't lent to the recipe's other orders" {
  set_time_limit(120s)

  // At a feed of f t/h, f * f / (limit - f) is returned, and the limits are 10 and 40 t/h.
  hard = Recipe { ..recipe(soft: 0), name: "hard" }
  soft = Recipe { ..recipe(soft: 100), name: "soft" }
  works = Works(Plant { ..small_plant(), return_capacity: 5.04, recipes: [hard, soft] })
  requests: [(Str, FeedRate?); 5] = [
    ("hard", 900),
    ("hard", none),
    ("soft", none),
    ("hard", 1),
    ("hard", none),
  ]
  expect rates_for(works, requests, 1, margin: 0) == [900, 5.01, 11.90, 1, 5.01]
  expect rates_for(works, requests, 1, margin: 10) == [900, 4.50, 10.71, 1, 4.50]
}
