// Plants for the other modules' tests.
import ./breakage { Breakage, BreakageRate, Split }
import ./plant { Mineral, Plant, Recipe, Target }
import ./plant_file
import ./sieves { Opening, Sieves }
import ./tolerance { Limits, Tolerance }
import ./units { Hundredths, Percent }
import ./works { whole_plant }

pub fn split(percents: [Percent]) -> Split { Split.of(percents) else panic("they add up to 100") }

// All of its feed is coarse. On average, a lump takes `1.5 / rate` minutes to pass the cut.
pub fn mineral(name: Str, rate: BreakageRate) -> Mineral {
  Mineral {
    name,
    feed: split([100, 0, 0, 0]),
    breakages: [
      Breakage(rate, split([50, 30, 20])),
      Breakage(rate, split([60, 40])),
      Breakage(rate, split([100])),
    ],
  }
}

// Unless it's given a target, any product is fine enough.
pub fn recipe(soft: Percent, target: Target = Target { sieve: 2, residue: 100 }) -> Recipe {
  Recipe { name: "test", minerals: split([soft, 100 - soft]), target }
}

// Its one-ton mill can grind 40 tons an hour of the soft mineral, or 10 of the hard one.
pub fn small_plant() -> Plant {
  Plant {
    sieves: Sieves([500, 125, 63]) catch _ { panic("they're in order") },
    holdup: 1,
    power_kw: 100,
    cut: 1,
    bypass: 0,
    return_seconds: 30,
    return_capacity: none,
    minerals: [mineral("soft", 1), mineral("hard", 0.25)],
    recipes: [],
  }
}

// Both of its minerals are all powder, so nothing is sent back, and the mill is a stirred tank.
pub fn flour_plant() -> Plant {
  flour = Mineral { ..mineral("flour", 1), feed: split([0, 0, 0, 100]) }
  Plant { ..small_plant(), minerals: [flour, flour] }
}

// Its first mineral is a fine powder, of which the sieve sends back half. The second is the same,
// but for some grit that's too coarse to pass the cut.
pub fn plant_with_grit(grit: Percent, rate: BreakageRate) -> Plant {
  Plant {
    ..small_plant(),
    bypass: 50,
    minerals: [
      Mineral { ..mineral("powder", 1), feed: split([0, 0, 0, 100]) },
      Mineral { ..mineral("gritty", rate), feed: split([0, grit, 0, 100 - grit]) },
    ],
  }
}

// The limits for a plant whose recipes are all that there are.
pub fn limits_for(plant: Plant, tolerance: Tolerance) -> Limits {
  Limits(tolerance, plant.recipes, List.filled_by(plant.minerals.size, mineral => mineral))
}

// The limits for two minerals, when no other recipe has a little of either.
pub fn within(tolerance: Tolerance) -> Limits { limits_for(small_plant(), tolerance) }

pub type Small = Int where 0 <= it <= 4

// Few values of each thing, so that zeros and ties are common.
pub data MineralSketch { feed: [Small; 5], rates: [Small; 4], fragments: [Small; 4] }

pub data Sketch {
  mineral_count: Small,
  sieve_count: Small,
  minerals: [MineralSketch; 4],
  recipe: [Small; 4],
  cut: Small,
  bypass: Small,
  delay: Small,
}

// Equal weights if they're all 0.
fn by_weight(weights: [Small]) -> Split {
  used: List<Int> = weights.map(weight => if weights.sum() == 0 { 1 } else { Int(weight) })
  parts = Hundredths.units(10_000).split_by_weights(used) else panic("some weight is positive")
  split(parts.map(part => Percent(part)))
}

const sketch_rates: [BreakageRate; 5] = [1, 0.3, 4, 60, 0]
const sketch_bypasses: [Percent; 5] = [0, 10, 25, 50, 90]
const sketch_mineral_counts: [Size; 5] = [3, 2, 4, 1, 4]
const sketch_sieve_counts: [Size; 5] = [3, 4, 2, 1, 3]
const sketch_openings: [Opening; 4] = [500, 250, 125, 63]

fn MineralSketch.mineral(self, sieve_count: Size) -> Mineral {
  Mineral {
    name: "any",
    feed: by_weight(@feed[..=sieve_count]),
    breakages: List.filled_by(sieve_count, class => {
      Breakage(sketch_rates[@rates[class]], by_weight(@fragments[class..sieve_count]))
    }),
  }
}

// It has one recipe, one to four minerals, and one to four sieves.
pub fn Sketch.plant(self) -> Plant {
  mineral_count = sketch_mineral_counts[@mineral_count]
  sieve_count = sketch_sieve_counts[@sieve_count]
  target = Target { sieve: sieve_count - 1, residue: 100 }
  Plant {
    ..small_plant(),
    sieves: Sieves(sketch_openings[..sieve_count]) catch _ { panic("they're in order") },
    cut: @cut % sieve_count,
    bypass: sketch_bypasses[@bypass],
    return_seconds: 1 + 20 * @delay,
    minerals: @minerals[..mineral_count].map(sketch => sketch.mineral(sieve_count)),
    recipes: [Recipe { name: "any", minerals: by_weight(@recipe[..mineral_count]), target }],
  }
}

// The example that comes with the program. It has three minerals and six sieves.
pub const tile_works_file: Str = embed "../examples/tile-works.txt"

// Its recipes are wall and porcelain.
pub fn tile_works() -> Plant {
  whole_plant(plant_file.read(tile_works_file) catch _ { panic("it's valid") })
}
