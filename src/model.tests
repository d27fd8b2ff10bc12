// The population balance in floats, written from its equations. It shares no arithmetic with the
// code that it checks.
import ./plant { Plant, Recipe }
import ./units { Percent, ton }

pub fn tons(mass: Int) -> F64 { F64(mass) / F64(ton) }

fn fraction(percent: Percent) -> F64 { F64(percent.units) / 10_000.0 }

// In tons, by mineral and class.
pub data Model { mill: List<List<F64>>, returning: List<List<F64>>, product: List<List<F64>> }

pub fn Model.empty(plant: Plant) -> Model {
  nothing = List.filled(plant.minerals.size, List.filled(plant.sieves.openings.size + 1, 0.0))
  Model { mill: nothing, returning: nothing, product: nothing }
}

fn total(masses: [F64]) -> F64 {
  var sum = 0.0
  for mass in masses { sum += mass }
  sum
}

pub fn Model.load(self) -> F64 { total(@returning.join([])) }

pub fn Model.product_percent(self, mineral: Size) -> F64 {
  100.0 * total(@product[mineral]) / total(@product.join([]))
}

// One second, at a rate in tons an hour.
pub fn Model.step(edit self, plant: Plant, recipe: Recipe, rate: F64) {
  @feed(plant, recipe, rate / 3600.0)
  var in_mill = 0.0
  for m in 0..plant.minerals.size {
    for i in 0..=plant.sieves.openings.size {
      back = @returning[m][i] / F64(plant.return_seconds)
      @returning[m][i] -= back
      @mill[m][i] += back
      in_mill += @mill[m][i]
    }
  }

  kept = min(1.0, F64(plant.holdup.units) / 100.0 / in_mill)
  for m in 0..plant.minerals.size {
    for i in 0..=plant.sieves.openings.size {
      out = @mill[m][i] * (1.0 - kept)
      passing = if i > plant.cut { out * (1.0 - fraction(plant.bypass)) } else { 0.0 }
      @mill[m][i] -= out
      @product[m][i] += passing
      @returning[m][i] += out - passing
    }
  }

  @grind(plant)
}

pub fn Model.feed(edit self, plant: Plant, recipe: Recipe, amount: F64) {
  for m, mineral in plant.minerals {
    for i, percent in mineral.feed.percents {
      @mill[m][i] += amount * fraction(recipe.minerals.percents[m]) * fraction(percent)
    }
  }
}

// One second.
pub fn Model.grind(edit self, plant: Plant) {
  for m, mineral in plant.minerals {
    before = copy @mill[m]
    for from, breakage in mineral.breakages {
      broken = before[from] * F64(breakage.rate.units) / 1e6 / 60.0
      @mill[m][from] -= broken
      for below, percent in breakage.fragments.percents {
        @mill[m][from + 1 + below] += broken * fraction(percent)
      }
    }
  }
}

pub fn Model.held(self, mineral: Size) -> F64 { total(@mill[mineral]) + total(@returning[mineral]) }

// In tons, by mineral.
pub data ModelOrder {
  good: List<F64>,
  mixed: List<F64>,
  coarse: List<F64>,
  // All the good product but the last second's.
  earlier_good: F64 = 0.0,
  // The product of the seconds that were so close to a limit that rounding decides their grade.
  tied: F64 = 0.0,
  overflow_second: Int? = none,
}

pub fn ModelOrder.all_good(self) -> F64 { total(@good) }

// Twenty micrograms. The real circuit rounds each class of each second's product to one.
const tie = 2e-11

// How far a mineral may be off the recipe, as a fraction of the product.
fn allowed_off(plant: Plant, recipe: Recipe, m: Size, tolerance: F64) -> F64 {
  var allowed = tolerance / 100.0
  for other in if recipe.minerals.percents[m] > 0 {
    List.filled(1, recipe)
  } else {
    copy plant.recipes
  } {
    percent = other.minerals.percents[m]
    if 0 < percent < 5 { allowed = min(allowed, fraction(percent) / 10.0) }
  }

  allowed
}

// Some seconds of one order. It leaves just the last one's product in the model.
pub fn Model.grade(
  edit self,
  plant: Plant,
  recipe: Recipe,
  rate: F64,
  tolerance: F64,
  seconds: Int,
) -> ModelOrder {
  nothing = List.filled(plant.minerals.size, 0.0)
  allowed = List.filled_by(plant.minerals.size, m => allowed_off(plant, recipe, m, tolerance))
  var order = ModelOrder { good: nothing, mixed: nothing, coarse: nothing }
  for second in 1..=seconds {
    @product = Model.empty(plant).product
    @step(plant, recipe, rate)
    order.earlier_good = order.all_good()

    // How many tons the worst mineral, and the residue, are over their limits.
    made = total(@product.join([]))
    var off = -made, residue = -made * fraction(recipe.target.residue)
    for m, percent in recipe.minerals.percents {
      off = max(off, (total(@product[m]) - made * fraction(percent)).abs() - made * allowed[m])
      residue += total(@product[m][..=recipe.target.sieve])
    }

    if off.abs() < tie or residue.abs() < tie { order.tied += made }
    edit pile = if off > 0.0 {
      order.mixed
    } else if residue > 0.0 {
      order.coarse
    } else {
      order.good
    }

    for m, masses in @product { pile[m] += total(masses) }

    if plant.return_capacity is some(capacity)
        and @load() * 3600.0 / F64(plant.return_seconds) > F64(capacity.units) / 100.0 {
      order.overflow_second = order.overflow_second else second
    }
  }

  order
}
