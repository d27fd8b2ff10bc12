// Grinding one full charge with the mill closed.
import big { Integer }
import ./blend { Blend }
import ./breakage
import ./plant { Hours, Plant, Recipe }
import ./units { Percent, hundred_percent }

pub data Batch { seconds: Size, charge: Blend, is_done: Bool }

// Stops at the first second when the charge meets the target, or when the time is up.
pub fn grind(plant: Plant, recipe: Recipe, hours: Hours) -> Batch {
  claim result.is_done == result.charge.is_fine_enough(recipe.target)
  claim result.is_done or result.seconds == hours * 3600
  claim result.charge.is_ground_from(Blend.feed(plant, recipe, plant.holdup_mass()))

  var charge = Blend.feed(plant, recipe, plant.holdup_mass()), seconds = 0
  spec start = charge
  while seconds < hours * 3600 and not charge.meets(recipe.target) {
    // Each second keeps every mineral's mass, and makes none of it coarser.
    invariant charge.is_ground_from(start)

    for mineral, edit masses in charge.minerals {
      breakage.grind(edit masses, plant.minerals[mineral].breakages)
    }

    seconds += 1
  }

  Batch { seconds, is_done: charge.meets(recipe.target), charge }
}

// Whether endless grinding would meet the target. All that it leaves on the sieves is what reaches
// a class that never breaks. That can be exactly the target, so it's worked out in whole numbers.
pub fn can_meet_target(plant: Plant, recipe: Recipe) -> Bool {
  // This divides evenly by the recipe, then by the feed's sizes, and then at each sieve.
  total = Integer.from_int(hundred_percent).pow(2 + plant.sieves.openings.size)
  var residue = Integer.from_int(0)
  for at, mineral in plant.minerals {
    fed = part_of(total, recipe.minerals.percents[at])
    var reaching = mineral.feed.percents.map(percent => part_of(fed, percent))
    for class, breaking in mineral.breakages[..=recipe.target.sieve] {
      mass = reaching[class]
      if breaking.rate == 0 {
        residue = residue.add(mass)
      } else {
        for below, edit finer in reaching[class + 1..] {
          finer = finer.add(part_of(mass, breaking.fragments.percents[below]))
        }
      }
    }
  }

  residue.compare(part_of(total, recipe.target.residue)) <= 0
}

fn part_of(amount: Integer, percent: Percent) -> Integer {
  amount.mul_int(percent.units).div_rounded(Integer.from_int(hundred_percent), :down)
    else panic("100% isn't 0")
}
