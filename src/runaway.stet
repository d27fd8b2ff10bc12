// The feed rate from which the returned load grows without end, and where it levels off below that.
//
// Coarse material can only leave the circuit by breaking, and only breaks in the mill. So the mill
// has to hold the feed rate times the time that the feed stays coarse. If that's all that it can
// hold, or more, the rest piles up in the return line.
import ./plant { FeedRate, Mineral, Plant, Recipe }
import ./units { Mass, Percent, milligram, to_float, ton }

// In tons an hour. It's 0 if some coarse material never breaks, and infinite if none is coarse.
pub fn limit(plant: Plant, recipe: Recipe) -> F64 {
  var minutes = 0.0
  for at, mineral in plant.minerals {
    if recipe.has(at) {
      minutes += fraction(recipe.minerals.percents[at]) * minutes_coarse(mineral, plant.cut)
    }
  }

  60.0 * to_float(plant.holdup) / minutes
}

// Whether some coarse material never breaks, so that even the slowest feed runs away.
pub fn is_certain(plant: Plant, recipe: Recipe) -> Bool { limit(plant, recipe) == 0.0 }

// Floats can put the limit a hair too high, which mustn't let in a rate that's exactly at it.
const rounding_allowance = 1e-12

pub fn is_over_limit(plant: Plant, recipe: Recipe, rate: FeedRate) -> Bool {
  to_float(rate) >= limit(plant, recipe) * (1.0 - rounding_allowance)
}

// Whether the load has more than 0.1% still to gain, however slowly. A milligram a second is
// allowed for rounding. The rate has to be under the limit.
pub fn is_short_of_level(plant: Plant, recipe: Recipe, rate: FeedRate, load: Mass) -> Bool {
  returned_per_second = F64(load) / F64(plant.return_seconds)
  level_per_second = level(plant, recipe, rate) * F64(ton) / 3600.0
  level_per_second > 1.001 * returned_per_second + F64(milligram)
}

// The tons an hour that come back in the end. The mill's coarse share is then the rate's share of
// the limit, and it discharges enough for what passes the sieve to equal the feed.
fn level(plant: Plant, recipe: Recipe, rate: FeedRate) -> F64 {
  feed = to_float(rate)
  passing = (1.0 - feed / limit(plant, recipe)) * (1.0 - fraction(plant.bypass))
  feed / passing - feed
}

// The mean time that a mineral's feed has to be ground before it passes the cut.
fn minutes_coarse(mineral: Mineral, cut: Size) -> F64 {
  var reaching = mineral.feed.percents.map(percent => fraction(percent)), minutes = 0.0
  for class in 0..=cut {
    if reaching[class] == 0.0 { continue }
    breakage = mineral.breakages[class]
    minutes += reaching[class] / (F64(breakage.rate.units) / 1e6)
    for below, percent in breakage.fragments.percents {
      reaching[class + 1 + below] += reaching[class] * fraction(percent)
    }
  }

  minutes
}

fn fraction(percent: Percent) -> F64 { to_float(percent) / 100.0 }
