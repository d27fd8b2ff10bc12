// What the technician knows about the works: its sieves, its mill, its minerals and its recipes.
import ./breakage { Breakage, Split }
import ./sieves { Sieves }
import ./units { Hundredths, Mass, Percent, hundred_percent, ton }

// The upper limits here keep every total of a run within a Mass.
pub type Tons = Hundredths where 0.01 <= it <= 1000
pub type FeedRate = Hundredths where 0.01 <= it <= 1000  // tons an hour
pub type Hours = Int where 1 <= it <= max_hours
pub const max_hours = 1000

pub type Positive = Hundredths where 0 < it

// The return line can't be quicker than a step of the simulation.
pub type ReturnSeconds = Int where 1 <= it

pub data Mineral {
  name: Text,
  // How its feed is divided among the size classes.
  feed: Split,
  // One for each sieve, for what stays on it.
  breakages: List<Breakage>,
  // The least above 0 that any recipe in the file gives it, if one does.
  least_percent: Percent? = none,
}

// `minerals` has a part for each of the plant's minerals, even those that the recipe leaves out.
pub data Recipe { name: Text, minerals: Split, target: Target }

// The product is fine enough if at most `residue` of it stays on the sieve at this position.
pub data Target { sieve: Size, residue: Percent }

pub fn Target.allows(self, residue: Mass, total: Mass) -> Bool {
  i128(residue) * hundred_percent <= i128(total) * @residue.units
}

pub data Plant {
  sieves: Sieves,
  // What the mill holds. Anything more overflows to the returning sieve.
  holdup: Tons,
  power_kw: Positive,
  // The position of the sieve that sends material back.
  cut: Size,
  // The share of fine material that's carried back with the coarse.
  bypass: Percent,
  // How long returned material takes, on average, to get back to the mill.
  return_seconds: ReturnSeconds,
  // The most that the return line can carry, in tons an hour.
  return_capacity: Positive?,
  minerals: List<Mineral>,
  recipes: List<Recipe>,
}

pub fn Plant.holdup_mass(self) -> Mass {
  claim result * 100 == @holdup.units * ton

  @holdup.units * (ton / 100)
}

pub fn mass_per_second(rate: FeedRate) -> Mass {
  // An hour of it is the rate, less under a microgram for each second.
  claim result * 3600 * 100 <= rate.units * ton < (result + 1) * 3600 * 100

  rate.units * (ton / 100) / 3600
}

pub fn Recipe.has(self, mineral: Size) -> Bool { @minerals.percents[mineral] > 0 }

// No recipe gives the mineral more than 0 and less than `least`, and one gives it just that.
pub spec fn is_least_percent(least: Percent?, recipes: [Recipe], mineral: Int) -> Bool {
  every recipe in recipes {
    recipe.minerals.percents.get(mineral) is some(percent)
      and (percent == 0 or least is some(lowest) and lowest <= percent)
  }
    and (least is none
      or least != 0 and any recipe in recipes { recipe.minerals.percents.get(mineral) == least })
}

pub fn Plant.with_least_percents(take self) -> Plant {
  claim every at, mineral in result.minerals {
    is_least_percent(mineral.least_percent, result.recipes, at)
  }

  for at, edit mineral in @minerals { mineral.least_percent = least_percent(@recipes, at) }
  self
}

fn least_percent(recipes: [Recipe], mineral: Size) -> Percent? {
  claim is_least_percent(result, recipes, mineral)

  recipes.map(recipe => recipe.minerals.percents[mineral]).filter(percent => percent > 0).min()
}

// The plant with just these recipes, in this order, and just the minerals that they have. Each
// mineral costs time in every second of a simulation, and one that's never fed changes nothing.
pub fn Plant.only(self, recipes: [Recipe]) -> Plant {
  require every recipe in recipes { recipe.minerals.percents.size == @minerals.size }
  claim result == Plant { ..self, minerals: result.minerals, recipes: result.recipes }
  claim result.recipes.size == recipes.size and every at, recipe in recipes {
    result.recipes[at].name == recipe.name and result.recipes[at].target == recipe.target
  }

  // Each mineral that's fed is kept as it is, with its percentage in each recipe.
  spec kept = fed_minerals(recipes, @minerals.size)
  claim result.minerals.size == kept.size and every position, mineral in kept {
    result.minerals[position] == @minerals[mineral] and every at, recipe in recipes {
      result.recipes[at].minerals.percents.get(position) == recipe.minerals.percents[mineral]
    }
  }

  fed = fed_minerals(recipes, @minerals.size)
  Plant {
    ..self,
    minerals: fed.map(mineral => @minerals[mineral]),
    recipes: recipes.map(recipe => recipe.only(fed)),
  }
}

fn fed_minerals(recipes: [Recipe], count: Size) -> List<Size> {
  require every recipe in recipes { recipe.minerals.percents.size == count }
  claim every mineral in result { mineral < count }
  claim every mineral in 0..count {
    result.has(mineral) == any recipe in recipes { recipe.minerals.percents[mineral] > 0 }
  }

  List<Size>
    .filled_by(count, mineral => mineral)
    .filter(mineral => recipes.any(recipe => recipe.has(mineral)))
}

fn Recipe.only(self, minerals: [Size]) -> Recipe {
  percents = minerals.map(mineral => @minerals.percents[mineral])
  Recipe { ..self, minerals: Split.of(percents) else panic("only zeros are left out") }
}
