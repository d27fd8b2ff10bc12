// How long the output stays mixed after the feed switches from one recipe to another.
import ./blend { Blend }
import ./circuit { Reading }
import ./plant { FeedRate, Hours, Plant, Recipe }
import ./trial { Trial }
import ./units { Hundredths, Mass, hundred_percent }

// How far a mineral's share of the product may be from its recipe's, in percentage points.
pub type Tolerance = Hundredths where 0.01 <= it <= 100

pub data Stage { recipe: Recipe, rate: FeedRate }

// The output up to the end of the last minute in which it was off the new recipe.
pub data Mixed { minutes: Size, mass: Mass }

pub data Changeover {
  before: Trial,
  after: Trial,
  // None unless both runs end steady, and the second ends on its recipe.
  mixed: Mixed?,
}

// Runs the old recipe from empty, and then the new one for just as long.
pub fn run(plant: Plant, from: Stage, to: Stage, tolerance: Tolerance, hours: Hours) -> Changeover {
  // All the output after that time is clean, and the minute before it wasn't.
  claim if result.mixed is some(mixed) {
    readings = result.after.readings
    mixed.minutes < readings.size
      and every minute in mixed.minutes..readings.size {
        is_clean(readings[minute].product, to.recipe, tolerance)
      }
      and (mixed.minutes == 0
        or not is_clean(readings[mixed.minutes - 1].product, to.recipe, tolerance))
  }

  claim if result.mixed is not none {
    result.before.verdict is :steady and result.after.verdict is :steady
  }

  before = trial.from_empty(plant, from.recipe, from.rate, hours)
  after = trial.from_circuit(before.circuit, plant, to.recipe, to.rate, hours)
  minutes = minutes_until_always(after.readings, product => is_clean(product, to.recipe, tolerance))
  is_known =
    before.verdict is :steady and after.verdict is :steady and minutes < after.readings.size
  mass = after.readings[..minutes].sum(reading => reading.product.total())
  Changeover { before, after, mixed: if is_known { Mixed { minutes, mass } } else { none } }
}

// How long one mineral's share is off the new recipe.
pub fn mineral_lag(after: Trial, recipe: Recipe, mineral: Size, tolerance: Tolerance) -> Size {
  minutes_until_always(after.readings, product => is_on_recipe(product, recipe, mineral, tolerance))
}

// Looks from the end, because a share can cross its goal and leave it again.
fn minutes_until_always(readings: [Reading], is_right: fn(Blend) -> Bool) -> Size {
  last_wrong = readings.find_last_where(reading => not is_right(reading.product)) else return 0
  last_wrong + 1
}

fn is_clean(product: Blend, recipe: Recipe, tolerance: Tolerance) -> Bool {
  claim result == every mineral in 0..product.minerals.size {
    is_on_recipe(product, recipe, mineral, tolerance)
  }

  for mineral in 0..product.minerals.size {
    if not is_on_recipe(product, recipe, mineral, tolerance) { return false }
  }

  true
}

fn is_on_recipe(product: Blend, recipe: Recipe, mineral: Size, tolerance: Tolerance) -> Bool {
  total = i128(product.total())
  goal = total * recipe.minerals.percents[mineral].units
  actual = i128(product.mineral_total(mineral)) * hundred_percent
  margin = total * tolerance.units
  total > 0 and goal - margin <= actual <= goal + margin
}
