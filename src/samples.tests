// Plants for the other modules' tests.
import ./breakage { Breakage, BreakageRate, Split }
import ./plant { Mineral, Plant, Recipe, Target }
import ./plant_file
import ./sieves { Opening, Sieves }
import ./tolerance { Limits, Tolerance }
import ./units { Hundredths, Percent }
import ./works { whole_plant }

pub fn split(percents: [Percent]) -> Split { Split.of(percents) else panic("they add up to 100") }

// All of its feed is coarse. On average, a lump takes `1.5 / rate` minutes to pass the cut.
pub fn mineral(name: Str, rate: BreakageRate) -> Mineral {
  Mineral {
    name,
    feed: split([100, 0, 0, 0]),
    breakages: [
      Breakage(rate, split([50, 30, 20])),
      Breakage(rate, split([60, 40])),
      Breakage(rate, split([100])),
    ],
  }
}

// Unless it's given a target, any product is fine enough.
pub fn recipe(soft: Percent, target: Target = Target { sieve: 2, residue: 100 }) -> Recipe {
  Recipe { name: "test", minerals: split([soft, 100 - soft]), target }
}

// Its one-ton mill can grind 40 tons an hour of the soft mineral, or 10 of the hard one.
pub fn small_plant() -> Plant {
  Plant {
    sieves: Sieves([500, 125, 63]) catch _ { panic("they're in order") },
    holdup: 1,
    power_kw: 100,
    cut: 1,
    bypass: 0,
    return_seconds: 30,
    return_capacity: none,
    minerals: [mineral("soft", 1), mineral("hard", 0.25)],
    recipes: [],
  }
}

// Its first mineral is a fine powder, of which the sieve sends back half. The second is the same,
// but for some grit that's too coarse to pass the cut.
pub fn plant_with_grit(grit: Percent, rate: BreakageRate) -> Plant {
  Plant {
    ..small_plant(),
    bypass: 50,
    minerals: [
      Mineral { ..mineral("powder", 1), feed: split([0, 0, 0, 100]) },
      Mineral { ..mineral("gritty", rate), feed: split([0, grit, 0, 100 - grit]) },
    ],
  }
}

// The limits for a plant whose recipes are all that there are.
pub fn limits_for(plant: Plant, tolerance: Tolerance) -> Limits {
  Limits(tolerance, plant.recipes, List.filled_by(plant.minerals.size, mineral => mineral))
}

// The limits for two minerals, when no other recipe has a little of either.
pub fn within(tolerance: Tolerance) -> Limits { limits_for(small_plant(), tolerance) }

pub type Small = Int where 0 <= it <= 4

// Few values of each thing, so that zeros and ties are common.
pub data MineralSketch { feed: [Small; 5], rates: [Small; 4], fragments: [Small; 4] }

pub data Sketch {
  mineral_count: Small,
  sieve_count: Small,
  minerals: [MineralSketch; 4],
  recipe: [Small; 4],
  cut: Small,
  bypass: Small,
  delay: Small,
}

// Equal weights if they're all 0.
fn by_weight(weights: [Small]) -> Split {
  used: List<Int> = weights.map(weight => if weights.sum() == 0 { 1 } else { Int(weight) })
  parts = Hundredths.units(10_000).split_by_weights(used) else panic("some weight is positive")
  split(parts.map(part => Percent(part)))
}

const sketch_rates: [BreakageRate; 5] = [1, 0.3, 4, 60, 0]
const sketch_bypasses: [Percent; 5] = [0, 10, 25, 50, 90]
const sketch_mineral_counts: [Size; 5] = [3, 2, 4, 1, 4]
const sketch_sieve_counts: [Size; 5] = [3, 4, 2, 1, 3]
const sketch_openings: [Opening; 4] = [500, 250, 125, 63]

fn MineralSketch.mineral(self, sieve_count: Size) -> Mineral {
  Mineral {
    name: "any",
    feed: by_weight(@feed[..=sieve_count]),
    breakages: List.filled_by(sieve_count, class => {
      Breakage(sketch_rates[@rates[class]], by_weight(@fragments[class..sieve_count]))
    }),
  }
}

// It has one recipe, one to four minerals, and one to four sieves.
pub fn Sketch.plant(self) -> Plant {
  mineral_count = sketch_mineral_counts[@mineral_count]
  sieve_count = sketch_sieve_counts[@sieve_count]
  target = Target { sieve: sieve_count - 1, residue: 100 }
  Plant {
    ..small_plant(),
    sieves: Sieves(sketch_openings[..sieve_count]) catch _ { panic("they're in order") },
    cut: @cut % sieve_count,
    bypass: sketch_bypasses[@bypass],
    return_seconds: 1 + 20 * @delay,
    minerals: @minerals[..mineral_count].map(sketch => sketch.mineral(sieve_count)),
    recipes: [Recipe { name: "any", minerals: by_weight(@recipe[..mineral_count]), target }],
  }
}

// The example that comes with the program. It has three minerals and six sieves.
pub const tile_works_file: Str = embed "../examples/tile-works.txt"

// Its recipes are wall and porcelain.
pub fn tile_works() -> Plant {
  whole_plant(plant_file.read(tile_works_file) catch _ { panic("it's valid") })
}

// The small plant as a file, with a tighter target, a limited return line and three recipes.
pub const small_file = """
  [circuit]
  sieves_um = 500 125 63
  holdup_t = 1
  power_kw = 100
  cut_um = 125
  bypass_percent = 0
  return_seconds = 30
  return_capacity_t_per_h = 50
  target_um = 63
  target_residue_percent = 40

  [mineral soft]
  feed_percent = 100 0 0 0
  breakage_per_minute = 1 1 1
  split 500 = 50 30 20
  split 125 = 60 40
  split 63 = 100

  [mineral hard]
  feed_percent = 100 0 0 0
  breakage_per_minute = 0.25 0.25 0.25
  split 500 = 50 30 20
  split 125 = 60 40
  split 63 = 100

  [recipe even]
  hard = 50
  soft = 50

  [recipe softest]
  soft = 100

  [recipe hardest]
  hard = 100
  """

// Its highest rate for the hardest recipe is 0.01 t/h, which leaves a residue of 4.14%.
pub const trickle_file =
  small_file.replace("holdup_t = 1", "holdup_t = 0.01").replace("percent = 40", "percent = 8")

// Two bodies of clay and sand. The file ends in floor tile's section, so lines can be added to
// that.
pub const two_bodies_file = """
  [circuit]
  sieves_um = 250 125 63
  holdup_t = 2
  power_kw = 90
  cut_um = 250
  bypass_percent = 5
  return_seconds = 120
  return_capacity_t_per_h = 15
  target_um = 63
  target_residue_percent = 26

  [mineral clay]
  feed_percent = 30 20 10 40
  breakage_per_minute = 0.8 0.6 0.4
  split 250 = 20 20 60
  split 125 = 30 70
  split 63 = 100

  [mineral sand]
  feed_percent = 70 20 5 5
  breakage_per_minute = 0.2 0.12 0.08
  split 250 = 40 25 35
  split 125 = 45 55
  split 63 = 100

  [recipe wall]
  clay = 80
  sand = 20

  [recipe floor tile]
  clay = 50
  sand = 50

  """

pub const floor_target = "target_um = 125\ntarget_residue_percent = 8.5\n"

// The two bodies and a third, which is wall with a little stain in place of clay.
pub const blue_file = two_bodies_file + """
  [mineral stain]
  feed_percent = 70 20 5 5
  breakage_per_minute = 0.2 0.12 0.08
  split 250 = 40 25 35
  split 125 = 45 55
  split 63 = 100

  [recipe blue]
  clay = 79.6
  sand = 20
  stain = 0.4

  """

// A copy of sand under another name.
pub fn spare_mineral(name: Str) -> Text {
  sand = two_bodies_file.cut_text("[mineral sand]").1 else panic("it has sand")
  "[mineral {name}]{sand.cut('[').0}"
}

// The two bodies and two blues. Their stain is listed first, so leaving it out moves the others.
pub const navy_file = two_bodies_file.replace(
  "[mineral clay]",
  spare_mineral("stain") + "[mineral clay]",
)
  + "[recipe blue]\nclay = 79.6\nsand = 20\nstain = 0.4\n"
  + "[recipe navy]\nclay = 78\nsand = 20\nstain = 2\n"
