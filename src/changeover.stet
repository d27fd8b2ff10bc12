// How long the output stays mixed after the feed switches from one recipe to another.
import ./blend { Blend }
import ./circuit { Circuit }
import ./plant { FeedRate, Hours, Plant, Recipe, mass_per_second }
import ./tolerance { Limits, is_on_recipe, is_within }
import ./trial { Trial }
import ./units { Mass }

pub data Stage { recipe: Recipe, rate: FeedRate }

// The output up to the end of the last minute in which any of it was off the new recipe.
pub data Mixed { minutes: Size, mass: Mass }

pub data Changeover {
  before: Trial,
  after: Trial,
  // For each mineral, the seconds until its share was off the new recipe for the last time.
  lags: List<Size>,
  // None unless both runs end steady, and the second ends on its recipe.
  mixed: Mixed?,
}

// The mineral has its share in every second from `lag` to `end`, and didn't in the one before.
spec fn is_lag(
  lag: Int,
  start: Circuit,
  plant: Plant,
  feed: Blend,
  recipe: Recipe,
  mineral: Int,
  limits: Limits,
  end: Int,
) -> Bool {
  0 <= lag <= end
    and every second in lag..end {
      start.made_in(plant, feed, second) is some(made) and is_within(made, recipe, mineral, limits)
    }
    and (lag == 0
      or start.made_in(plant, feed, lag - 1) is some(made)
        and not is_within(made, recipe, mineral, limits))
}

// Runs the old recipe from empty, and then the new one for just as long.
pub fn run(plant: Plant, from: Stage, to: Stage, limits: Limits, hours: Hours) -> Changeover {
  // The new recipe is fed to the circuit as the old one left it.
  claim identical(result.before, trial.from_empty(plant, from.recipe, from.rate, hours))
  claim identical(
    result.after,
    trial.from_circuit(result.before.circuit, plant, to.recipe, to.rate, hours),
  )

  spec feed = Blend.feed(plant, to.recipe, mass_per_second(to.rate))
  claim result.lags.size == to.recipe.minerals.percents.size
  claim every mineral, lag in result.lags {
    is_lag(lag, result.before.circuit, plant, feed, to.recipe, mineral, limits, hours * 3600)
  }

  // All the output after that time is clean.
  claim if result.mixed is some(mixed) {
    every second in mixed.minutes * 60..hours * 3600 {
      result.before.circuit.made_in(plant, feed, second) is some(made)
        and every mineral in 0..result.lags.size { is_within(made, to.recipe, mineral, limits) }
    }
  }

  // Some of the minute before it wasn't.
  claim if result.mixed is some(mixed) {
    readings = result.after.readings
    mixed.minutes < readings.size
      and (mixed.minutes == 0 or any lag in result.lags { lag > (mixed.minutes - 1) * 60 })
      and mixed.mass == readings[..mixed.minutes].sum(reading => reading.product.mass())
  }

  claim (result.mixed is not none)
    == (result.before.verdict is :steady
      and result.after.verdict is :steady
      and every lag in result.lags { lag <= hours * 3600 - 60 })

  before = trial.from_empty(plant, from.recipe, from.rate, hours)
  after = trial.from_circuit(before.circuit, plant, to.recipe, to.rate, hours)
  lags = find_lags(before.circuit, plant, to, limits, hours * 3600)
  minutes = (lags.max() else panic("a recipe has some mineral")).ceil_div(60)
  is_known =
    before.verdict is :steady and after.verdict is :steady and minutes < after.readings.size
  mass = after.readings[..minutes].sum(reading => reading.product.total())
  proof sum_same(
    after.readings[..minutes],
    reading => reading.product.total(),
    reading => reading.product.mass(),
  )
  Changeover { before, after, lags, mixed: if is_known { Mixed { minutes, mass } } else { none } }
}

// Steps through the new recipe's run again, since its readings only have each minute's total, and
// that can be on the recipe while some of its seconds aren't.
fn find_lags(start: Circuit, plant: Plant, to: Stage, limits: Limits, seconds: Size) -> List<Size> {
  spec fed = Blend.feed(plant, to.recipe, mass_per_second(to.rate))
  claim result.size == to.recipe.minerals.percents.size
  claim every mineral, lag in result {
    is_lag(lag, start, plant, fed, to.recipe, mineral, limits, seconds)
  }

  feed = Blend.feed(plant, to.recipe, mass_per_second(to.rate))
  var circuit = copy start, lags = List<Size>.filled(to.recipe.minerals.percents.size, 0)
  for second in 0..seconds {
    invariant start.after(plant, feed, second) == circuit
    invariant every mineral, lag in lags {
      is_lag(lag, start, plant, feed, to.recipe, mineral, limits, second)
    }

    made = circuit.run_one_second(plant, feed)
    extend_lags(edit lags, second, made, to.recipe, limits)
  }

  lags
}

// A share can cross its goal and leave it again, so the latest second that's off is what counts.
fn extend_lags(edit lags: [Size], second: Size, made: [Mass], recipe: Recipe, limits: Limits) {
  claim every mineral, lag in lags {
    lag == if is_within(made, recipe, mineral, limits) { (old lags)[mineral] } else { second + 1 }
  }

  for mineral, edit lag in lags {
    if not is_on_recipe(made, recipe, mineral, limits) { lag = second + 1 }
  }
}
