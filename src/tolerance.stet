// How far each mineral's share of the product may be off the recipe, in a change and in a plan.
import ./plant { Recipe }
import ./units { Hundredths, Mass, Percent }

// How far any mineral's share may be from its recipe's, in percentage points.
pub type Tolerance = Hundredths where 0.01 <= it <= 100

// Percentage points with a third place, which a tenth of a percentage needs.
pub type Points = Decimal(3)

const whole_product: Points = 100

pub fn to_points(percent: Percent) -> Points { Points.units(percent.units * 10) }

// All that decides the limits of a plant's minerals, apart from the recipe that's being fed.
pub type Limits {
  pub readonly tolerance: Tolerance,
  // For each mineral, the least above 0 that any recipe in the file gives it, if one does.
  pub readonly least_percents: List<Percent?>,
}

// `recipes` are all those in the file, and `minerals` are positions in them.
pub fn Limits.new(tolerance: Tolerance, recipes: [Recipe], minerals: [Size]) -> Limits {
  claim result.are_taken_from(tolerance, recipes, minerals)

  Limits { tolerance, least_percents: minerals.map(mineral => least_percent(recipes, mineral)) }
}

pub spec fn Limits.are_taken_from(
  self,
  tolerance: Tolerance,
  recipes: [Recipe],
  minerals: [Size],
) -> Bool {
  @tolerance == tolerance
    and @least_percents.size == minerals.size
    and every at, mineral in minerals { is_least_percent(@least_percents[at], recipes, mineral) }
}

// No recipe gives the mineral more than 0 and less than `least`, and one gives it just that.
spec fn is_least_percent(least: Percent?, recipes: [Recipe], mineral: Int) -> Bool {
  every recipe in recipes {
    recipe.minerals.percents.get(mineral) is some(percent)
      and (percent == 0 or least is some(lowest) and lowest <= percent)
  }
    and (least is none
      or least != 0 and any recipe in recipes { recipe.minerals.percents.get(mineral) == least })
}

fn least_percent(recipes: [Recipe], mineral: Size) -> Percent? {
  claim is_least_percent(result, recipes, mineral)

  recipes.map(recipe => recipe.minerals.percents[mineral]).filter(percent => percent > 0).min()
}

// The tolerance alone would let a small ingredient go missing, or linger in the next recipe.
// `percent` is what the recipe that's being fed gives the mineral.
pub fn Limits.limit_on(self, mineral: Size, percent: Percent) -> Points {
  widest = to_points(@tolerance)
  usual = if percent > 0 { percent } else { @least_percents[mineral] else return widest }
  if usual < 5 { min(to_points(usual).div(10, :down), widest) } else { widest }
}

// There is some product, and this mineral's percentage of it is within the tolerance of the
// recipe's. If that's under 5, it's within a tenth of it too. If it's 0, the least that any recipe
// has takes its place in that rule.
pub spec fn is_within(made: [Int], recipe: Recipe, mineral: Int, limits: Limits) -> Bool {
  mass = made.get(mineral) else return false
  percent = recipe.minerals.percents.get(mineral) else return false
  off = (mass * 10_000 - made.sum() * percent.units).abs()
  usual = if percent == 0 { limits.least_percents.get(mineral) else none } else { percent }
  made.sum() > 0
    and off <= made.sum() * limits.tolerance.units
    and if usual is some(small) and small < 5 { off * 10 <= made.sum() * small.units }
}

// `made` is one second's product, by mineral.
pub fn is_on_recipe(made: [Mass], recipe: Recipe, mineral: Size, limits: Limits) -> Bool {
  claim result == is_within(made, recipe, mineral, limits)

  // Whatever the tolerance, it has at least nine tenths of an ingredient that's under 5%.
  claim if result and recipe.minerals.percents[mineral] < 5 {
    made[mineral] * 10_000 * 10 >= made.sum() * recipe.minerals.percents[mineral].units * 9
  }

  // Both amounts are points times the total mass, so that nothing has to be divided.
  percent = recipe.minerals.percents[mineral]
  total = i128(made.sum())
  off = i128(made[mineral]) * whole_product.units - total * to_points(percent).units
  allowed = total * limits.limit_on(mineral, percent).units
  total > 0 and -allowed <= off <= allowed
}
