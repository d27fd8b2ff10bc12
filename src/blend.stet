// An amount of material, by mineral and by size class.
import ./plant { Plant, Recipe, Target }
import ./units { Mass, coarsest }

pub data Blend { minerals: List<List<Mass>> }

// It has the recipe's percentage of each mineral, and each has the sizes that it's delivered in.
pub spec fn Blend.is_feed(self, plant: Plant, recipe: Recipe, amount: Int) -> Bool {
  @mass() == amount
    and @minerals.size == recipe.minerals.percents.size
    and @minerals.size <= plant.minerals.size
    and every at, masses in @minerals {
      recipe.minerals.is_part(at, masses.sum(), amount)
        and plant.minerals[at].feed.describes(masses)
    }
}

// `amount` of a recipe's unground feed.
pub fn Blend.feed(plant: Plant, recipe: Recipe, amount: Mass) -> Blend {
  claim result.is_feed(plant, recipe, amount)

  parts = recipe.minerals.divide(amount)
  Blend { minerals: List.filled_by(parts.size, at => plant.minerals[at].feed.divide(parts[at])) }
}

// What `total` works out, for claims.
pub spec fn Blend.mass(self) -> Int { @minerals.sum(masses => masses.sum()) }

pub fn Blend.total(self) -> Mass {
  claim result == @mass()

  @minerals.sum(masses => masses.sum())
}

pub fn Blend.mineral_total(self, mineral: Size) -> Mass { @minerals[mineral].sum() }

pub fn Blend.only(self, mineral: Size) -> Blend { Blend { minerals: [@minerals[mineral]] } }

pub fn Blend.minus(take self, part: Blend) -> Blend {
  claim result.minerals.size == (old self).minerals.size
  claim every mineral in 0..result.minerals.size { result.is_minus(old self, part, mineral) }

  for mineral, edit masses in @minerals {
    spec before = masses
    for class, edit mass in masses {
      invariant every at in 0..masses.size {
        masses[at] == before[at] - if at < class { part.mass_in(mineral, at) } else { 0 }
      }

      mass -= part.minerals[mineral][class]
    }
  }

  self
}

// In every class of this mineral, it has what's left when `part` is taken from `all`.
spec fn Blend.is_minus(self, all: Blend, part: Blend, mineral: Int) -> Bool {
  @minerals.get(mineral) is some(masses)
    and all.minerals.get(mineral)?.size == masses.size
    and every class, mass in masses {
      mass == all.mass_in(mineral, class) - part.mass_in(mineral, class)
    }
}

// The mass in one class of one mineral, or 0 if there's no such class.
pub spec fn Blend.mass_in(self, mineral: Int, class: Int) -> Int {
  @minerals.get(mineral)?.get(class) else 0
}

// The sum of the differences in every class of every mineral.
pub spec fn Blend.difference(self, other: Blend) -> Int {
  range_list(0, @minerals.size).sum(mineral => @mineral_difference(other, mineral))
}

spec fn Blend.mineral_difference(self, other: Blend, mineral: Int) -> Int {
  range_list(0, @minerals.get(mineral)?.size else 0).sum(class => {
    (@mass_in(mineral, class) - other.mass_in(mineral, class)).abs()
  })
}

pub fn Blend.distance(self, other: Blend) -> Mass {
  claim result == @difference(other)

  var distance = 0
  for mineral, masses in @minerals {
    spec before = distance
    for class, mass in masses {
      invariant distance
        == before + range_list(0, class)
          .sum(at => { (@mass_in(mineral, at) - other.mass_in(mineral, at)).abs() })

      distance += (mass - other.minerals[mineral][class]).abs()
    }
  }

  distance
}

// The mass in the `count` coarsest classes of all the minerals.
pub spec fn Blend.coarsest(self, count: Int) -> Int {
  @minerals.sum(masses => coarsest(masses, count))
}

// What would stay on this sieve, if it were the only one.
pub fn Blend.residue(self, sieve: Size) -> Mass {
  claim result == @coarsest(sieve + 1)

  @minerals.sum(masses => masses[..=sieve].sum())
}

// At most the target's percentage of it is on the target's sieve, or on a coarser one.
pub spec fn Blend.is_fine_enough(self, target: Target) -> Bool {
  @coarsest(target.sieve + 1) * 10_000 <= @mass() * target.residue.units
}

pub fn Blend.meets(self, target: Target) -> Bool {
  claim result == @is_fine_enough(target)

  target.allows(@residue(target.sieve), @total())
}

// Each mineral has the mass that it has in `start`, and no more of it would stay on any sieve.
pub spec fn Blend.is_ground_from(self, start: Blend) -> Bool {
  @minerals.size == start.minerals.size and every mineral, masses in @minerals {
    before = start.minerals[mineral]
    masses.size == before.size
      and masses.sum() == before.sum()
      and every count in 0..=masses.size { coarsest(masses, count) <= coarsest(before, count) }
  }
}

test "the residue counts every mineral, on the sieve and above it" {
  blend = Blend { minerals: [[1, 2, 47], [3, 4, 43]] }
  expect blend.total() == 100
  expect (blend.residue(0), blend.residue(1), blend.only(1).residue(1)) == (4, 10, 7)
  expect blend.meets(Target { sieve: 1, residue: 10 })
  expect not blend.meets(Target { sieve: 1, residue: 9.99 })
}
