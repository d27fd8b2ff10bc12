// How long the output stays mixed after the feed switches from one recipe to another.
import ./blend { Blend }
import ./circuit { Reading }
import ./plant { FeedRate, Hours, Plant, Recipe, mass_per_second }
import ./trial { Trial }
import ./units { Hundredths, Mass, hundred_percent }

// How far a mineral's share of the product may be from its recipe's, in percentage points.
pub type Tolerance = Hundredths where 0.01 <= it <= 100

pub data Stage { recipe: Recipe, rate: FeedRate }

// The output up to the end of the last minute in which it was off the new recipe.
pub data Mixed { minutes: Size, mass: Mass }

pub data Changeover {
  before: Trial,
  after: Trial,
  // None unless both runs end steady, and the second ends on its recipe.
  mixed: Mixed?,
}

// There is some product, and this mineral's percentage of it is within the tolerance of the
// recipe's.
spec fn has_its_share(product: Blend, recipe: Recipe, mineral: Int, tolerance: Tolerance) -> Bool {
  product.mass() > 0
    and product.minerals.get(mineral) is some(masses)
    and recipe.minerals.percents.get(mineral) is some(percent)
    and (masses.sum() * 10_000 - product.mass() * percent.units).abs()
      <= product.mass() * tolerance.units
}

spec fn matches(product: Blend, recipe: Recipe, tolerance: Tolerance) -> Bool {
  every mineral in 0..recipe.minerals.percents.size {
    has_its_share(product, recipe, mineral, tolerance)
  }
}

// There is some product, and this mineral's percentage of it is within the tolerance of the
// recipe's.
spec fn is_within(made: [Int], recipe: Recipe, mineral: Int, tolerance: Tolerance) -> Bool {
  made.sum() > 0
    and made.get(mineral) is some(mass)
    and recipe.minerals.percents.get(mineral) is some(percent)
    and (mass * 10_000 - made.sum() * percent.units).abs() <= made.sum() * tolerance.units
}

// Runs the old recipe from empty, and then the new one for just as long.
pub fn run(plant: Plant, from: Stage, to: Stage, tolerance: Tolerance, hours: Hours) -> Changeover {
  // The new recipe is fed to the circuit as the old one left it.
  claim identical(result.before, trial.from_empty(plant, from.recipe, from.rate, hours))
  claim identical(
    result.after,
    trial.from_circuit(result.before.circuit, plant, to.recipe, to.rate, hours),
  )

  // All the output after that time is clean, and the minute before it wasn't.
  claim if result.mixed is some(mixed) {
    readings = result.after.readings
    mixed.minutes < readings.size
      and every minute in mixed.minutes..readings.size {
        matches(readings[minute].product, to.recipe, tolerance)
      }
      and (mixed.minutes == 0
        or not matches(readings[mixed.minutes - 1].product, to.recipe, tolerance))
      and mixed.mass == readings[..mixed.minutes].sum(reading => reading.product.mass())
  }

  spec feed = Blend.feed(plant, to.recipe, mass_per_second(to.rate))
  claim if result.mixed is some(mixed) {
    every second in mixed.minutes * 60..hours * 3600 {
      result.before.circuit.made_in(plant, feed, second) is some(made)
        and every mineral in 0..made.size { is_within(made, to.recipe, mineral, tolerance) }
    }
  }

  claim (result.mixed is not none)
    == (result.before.verdict is :steady
      and result.after.verdict is :steady
      and matches(result.after.last().product, to.recipe, tolerance))

  before = trial.from_empty(plant, from.recipe, from.rate, hours)
  after = trial.from_circuit(before.circuit, plant, to.recipe, to.rate, hours)
  minutes = minutes_until_always(after.readings, product => is_clean(product, to.recipe, tolerance))
  is_known =
    before.verdict is :steady and after.verdict is :steady and minutes < after.readings.size
  mass = after.readings[..minutes].sum(reading => reading.product.total())
  proof sum_same(
    after.readings[..minutes],
    reading => reading.product.total(),
    reading => reading.product.mass(),
  )
  Changeover { before, after, mixed: if is_known { Mixed { minutes, mass } } else { none } }
}

// How long one mineral's share is off the new recipe.
pub fn mineral_lag(after: Trial, recipe: Recipe, mineral: Size, tolerance: Tolerance) -> Size {
  claim every minute in result..after.readings.size {
    has_its_share(after.readings[minute].product, recipe, mineral, tolerance)
  }

  claim result == 0
    or not has_its_share(after.readings[result - 1].product, recipe, mineral, tolerance)

  minutes_until_always(after.readings, product => is_on_recipe(product, recipe, mineral, tolerance))
}

// Looks from the end, because a share can cross its goal and leave it again.
fn minutes_until_always(readings: [Reading], is_right: fn(Blend) -> Bool) -> Size {
  for minute, reading in reverse readings {
    if not is_right(reading.product) { return minute + 1 }
  }

  0
}

fn is_clean(product: Blend, recipe: Recipe, tolerance: Tolerance) -> Bool {
  claim result == matches(product, recipe, tolerance)

  for mineral in 0..recipe.minerals.percents.size {
    if not is_on_recipe(product, recipe, mineral, tolerance) { return false }
  }

  true
}

fn is_on_recipe(product: Blend, recipe: Recipe, mineral: Size, tolerance: Tolerance) -> Bool {
  claim result == has_its_share(product, recipe, mineral, tolerance)

  total = i128(product.total())
  goal = total * recipe.minerals.percents[mineral].units
  actual = i128(product.mineral_total(mineral)) * hundred_percent
  margin = total * tolerance.units
  total > 0 and goal - margin <= actual <= goal + margin
}
