import ./model { Model }
import ./samples { flour_plant, limits_for, recipe, small_plant, tile_works, within }
import ./units { Percent, ton }

fn stage(soft: Percent, rate: FeedRate) -> Stage { Stage { recipe: recipe(soft), rate } }

test "with nothing sent back, the old recipe washes out as it would from a stirred tank" {
  // The mill holds 10 minutes of feed, so 1% is left after 10 * ln 100 = 46.05 minutes.
  mixed =
    run(flour_plant(), stage(100, 6), stage(0, 6), within(1), 4).mixed else panic("it settles")
  expect mixed.minutes == 47
  expect (mixed.mass - 47 * ton / 10).abs() < ton / 1_000_000
}

test "a minute isn't clean just because it's on the recipe on average" {
  // The first second's product is 86% the old recipe, and the first minute's just under 10%.
  expect run(flour_plant(), stage(100, 600), stage(0, 600), within(10), 1).mixed?.minutes == 1
}

test "a hard mineral lingers longer than a soft one" {
  hard_leaves = run(small_plant(), stage(0, 5), stage(100, 5), within(0.5), 4).mixed
  soft_leaves = run(small_plant(), stage(100, 5), stage(0, 5), within(0.5), 4).mixed
  expect (hard_leaves else panic("it settles")).minutes
    > (soft_leaves else panic("it settles")).minutes
}

test "the tile works' mixed output ends when the model's does" {
  plant = tile_works()
  from = Stage { recipe: plant.recipes[0], rate: 30 }
  to = Stage { recipe: plant.recipes[1], rate: 20 }
  var model = Model.empty(plant)
  for _ in 0..12 * 3600 { model.step(plant, from.recipe, 30.0) }

  var lags: List<Size> = [0, 0, 0]
  for second in 1..=12 * 3600 {
    model.product = Model.empty(plant).product
    model.step(plant, to.recipe, 20.0)
    for mineral, goal in [40.0, 45.0, 15.0] {
      if (model.product_percent(mineral) - goal).abs() > 0.5 { lags[mineral] = second }
    }
  }

  change = run(plant, from, to, limits_for(plant, 0.5), 12)
  expect change.lags == lags
  expect change.mixed?.minutes == lags.max()?.ceil_div(60)
}

test "keeping the recipe leaves nothing mixed" {
  expect run(small_plant(), stage(50, 8), stage(50, 8), within(0.01), 4).mixed
    == Mixed { minutes: 0, mass: 0 }
}

test "a change of rate alone upsets the blend, as the hard mineral builds up" {
  mixed =
    run(small_plant(), stage(50, 4), stage(50, 12), within(0.5), 8).mixed else panic("it settles")
  expect mixed.minutes > 0
}

test "there's no time if either recipe runs away, however wide the tolerance" {
  expect run(small_plant(), stage(100, 12), stage(0, 12), within(100), 2).mixed is none
  expect run(small_plant(), stage(0, 12), stage(100, 12), within(100), 2).mixed is none
}

// The first mineral's grams in each second's kilogram, against a recipe of 50% and half a point.
fn seconds_mixed(grams: [Mass]) -> Size {
  var lags: List<Size> = [0, 0]
  for second, first in grams {
    extend_lags(edit lags, second, [first, 1000 - first], recipe(soft: 50), within(0.5))
  }

  expect lags[0] == lags[1]
  lags[0]
}

test seconds_mixed {
  [495, 500, 505]      => 0
  [600, 506, 505]      => 2
  [600, 500, 494, 500] => 3
  [500, 500, 400]      => 3
}
