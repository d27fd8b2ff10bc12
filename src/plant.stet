// What the technician knows about the works: its sieves, its mill, its minerals and its recipes.
import ./breakage { Breakage, Split }
import ./sieves { Sieves }
import ./units { Hundredths, Mass, Percent, hundred_percent, ton }

// The upper limits here keep every total of a run within a Mass.
pub type Tons = Hundredths where 0.01 <= it <= 1000
pub type FeedRate = Hundredths where 0.01 <= it <= 1000  // tons an hour
pub type Hours = Int where 1 <= it <= max_hours
pub const max_hours = 1000

pub type Positive = Hundredths where 0 < it

// The return line can't be quicker than a step of the simulation.
pub type ReturnSeconds = Int where 1 <= it

pub data Mineral {
  name: Text,
  // How its feed is divided among the size classes.
  feed: Split,
  // One for each sieve, for what stays on it.
  breakages: List<Breakage>,
  // The least above 0 that any recipe in the file gives it, if one does.
  least_percent: Percent? = none,
}

// `minerals` has a part for each of the plant's minerals, even those that the recipe leaves out.
pub data Recipe { name: Text, minerals: Split, target: Target }

// The product is fine enough if at most `residue` of it stays on the sieve at this position.
pub data Target { sieve: Size, residue: Percent }

pub fn Target.allows(self, residue: Mass, total: Mass) -> Bool {
  i128(residue) * hundred_percent <= i128(total) * @residue.units
}

pub data Plant {
  sieves: Sieves,
  // What the mill holds. Anything more overflows to the returning sieve.
  holdup: Tons,
  power_kw: Positive,
  // The position of the sieve that sends material back.
  cut: Size,
  // The share of fine material that's carried back with the coarse.
  bypass: Percent,
  // How long returned material takes, on average, to get back to the mill.
  return_seconds: ReturnSeconds,
  // The most that the return line can carry, in tons an hour.
  return_capacity: Positive?,
  minerals: List<Mineral>,
  recipes: List<Recipe>,
}

pub fn Plant.holdup_mass(self) -> Mass {
  claim result * 100 == @holdup.units * ton

  @holdup.units * (ton / 100)
}

pub fn mass_per_second(rate: FeedRate) -> Mass {
  // An hour of it is the rate, less under a microgram for each second.
  claim result * 3600 * 100 <= rate.units * ton < (result + 1) * 3600 * 100

  rate.units * (ton / 100) / 3600
}

pub fn Recipe.has(self, mineral: Size) -> Bool { @minerals.percents[mineral] > 0 }

// No recipe gives the mineral more than 0 and less than `least`, and one gives it just that.
pub spec fn is_least_percent(least: Percent?, recipes: [Recipe], mineral: Int) -> Bool {
  every recipe in recipes {
    recipe.minerals.percents.get(mineral) is some(percent)
      and (percent == 0 or least is some(lowest) and lowest <= percent)
  }
    and (least is none
      or least != 0 and any recipe in recipes { recipe.minerals.percents.get(mineral) == least })
}

pub fn Plant.with_least_percents(take self) -> Plant {
  claim every at, mineral in result.minerals {
    is_least_percent(mineral.least_percent, result.recipes, at)
  }

  for at, edit mineral in @minerals { mineral.least_percent = least_percent(@recipes, at) }
  self
}

fn least_percent(recipes: [Recipe], mineral: Size) -> Percent? {
  claim is_least_percent(result, recipes, mineral)

  recipes.map(recipe => recipe.minerals.percents[mineral]).filter(percent => percent > 0).min()
}
