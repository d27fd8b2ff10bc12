// What the technician knows about the works: its sieves, its mill, its minerals and its recipes.
import ./breakage { Breakage, Split }
import ./sieves { Sieves }
import ./units { Hundredths, Mass, Percent, hundred_percent, ton }

// The upper limits here keep every total of a run within a Mass.
pub type Tons = Hundredths where 0.01 <= it <= 1000
pub type FeedRate = Hundredths where 0.01 <= it <= 1000  // tons an hour
pub type Hours = Int where 1 <= it <= max_hours
pub const max_hours = 1000

pub type Positive = Hundredths where 0 < it

// The return line can't be quicker than a step of the simulation.
pub type ReturnSeconds = Int where 1 <= it

pub data Mineral {
  name: Text,
  // How its feed is divided among the size classes.
  feed: Split,
  // One for each sieve, for what stays on it.
  breakages: List<Breakage>,
}

// `minerals` has a part for each of the plant's minerals, even those that the recipe leaves out.
pub data Recipe { name: Text, minerals: Split, target: Target }

// The product is fine enough if at most `residue` of it stays on the sieve at this position.
pub data Target { sieve: Size, residue: Percent }

pub fn Target.allows(self, residue: Mass, total: Mass) -> Bool {
  i128(residue) * hundred_percent <= i128(total) * @residue.units
}

pub data Plant {
  sieves: Sieves,
  // What the mill holds. Anything more overflows to the returning sieve.
  holdup: Tons,
  power_kw: Positive,
  // The position of the sieve that sends material back.
  cut: Size,
  // The share of fine material that's carried back with the coarse.
  bypass: Percent,
  // How long returned material takes, on average, to get back to the mill.
  return_seconds: ReturnSeconds,
  // The most that the return line can carry, in tons an hour.
  return_capacity: Positive?,
  minerals: List<Mineral>,
  recipes: List<Recipe>,
}

pub fn Plant.holdup_mass(self) -> Mass {
  claim result * 100 == @holdup.units * ton

  @holdup.units * (ton / 100)
}

pub fn mass_per_second(rate: FeedRate) -> Mass {
  // An hour of it is the rate, less under a microgram for each second.
  claim result * 3600 * 100 <= rate.units * ton < (result + 1) * 3600 * 100

  rate.units * (ton / 100) / 3600
}

pub fn Recipe.has(self, mineral: Size) -> Bool { @minerals.percents[mineral] > 0 }
