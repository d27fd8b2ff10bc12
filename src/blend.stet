// An amount of material, by mineral and by size class.
import ./plant { Plant, Recipe, Target }
import ./units { Mass, hundred_percent }

pub data Blend { minerals: List<List<Mass>> }

// `amount` of a recipe's unground feed.
pub fn Blend.feed(plant: Plant, recipe: Recipe, amount: Mass) -> Blend {
  parts = recipe.minerals.divide(amount)
  Blend { minerals: List.filled_by(parts.size, at => plant.minerals[at].feed.divide(parts[at])) }
}

pub fn Blend.total(self) -> Mass { @minerals.sum(masses => masses.sum()) }

pub fn Blend.mineral_total(self, mineral: Size) -> Mass { @minerals[mineral].sum() }

pub fn Blend.only(self, mineral: Size) -> Blend { Blend { minerals: [@minerals[mineral]] } }

pub fn Blend.minus(take self, part: Blend) -> Blend {
  for mineral, edit masses in @minerals {
    for class, edit mass in masses { mass -= part.minerals[mineral][class] }
  }

  self
}

// The sum of the differences in every class of every mineral.
pub fn Blend.distance(self, other: Blend) -> Mass {
  var distance = 0
  for mineral, masses in @minerals {
    for class, mass in masses { distance += (mass - other.minerals[mineral][class]).abs() }
  }

  distance
}

// What would stay on this sieve, if it were the only one.
pub fn Blend.residue(self, sieve: Size) -> Mass { @minerals.sum(masses => masses[..=sieve].sum()) }

pub fn Blend.meets(self, target: Target) -> Bool {
  claim result == (@residue(target.sieve) * 10_000 <= @total() * target.residue.units)

  i128(@residue(target.sieve)) * hundred_percent <= i128(@total()) * target.residue.units
}

test "the residue counts every mineral, on the sieve and above it" {
  blend = Blend { minerals: [[1, 2, 47], [3, 4, 43]] }
  expect blend.total() == 100
  expect (blend.residue(0), blend.residue(1), blend.only(1).residue(1)) == (4, 10, 7)
  expect blend.meets(Target { sieve: 1, residue: 10 })
  expect not blend.meets(Target { sieve: 1, residue: 9.99 })
}
