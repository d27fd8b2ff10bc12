// Grinding one full charge with the mill closed.
import ./blend { Blend }
import ./breakage
import ./plant { Hours, Plant, Recipe }

pub data Batch { seconds: Size, charge: Blend, is_done: Bool }

// Stops at the first second when the charge meets the target, or when the time is up.
pub fn grind(plant: Plant, recipe: Recipe, hours: Hours) -> Batch {
  claim result.is_done == result.charge.is_fine_enough(recipe.target)
  claim result.is_done or result.seconds == hours * 3600
  claim result.charge.is_ground_from(Blend.feed(plant, recipe, plant.holdup_mass()))

  var charge = Blend.feed(plant, recipe, plant.holdup_mass()), seconds = 0
  spec start = charge
  while seconds < hours * 3600 and not charge.meets(recipe.target) {
    // Each second keeps every mineral's mass, and makes none of it coarser.
    invariant charge.is_ground_from(start)

    for mineral, edit masses in charge.minerals {
      breakage.grind(edit masses, plant.minerals[mineral].breakages)
    }

    seconds += 1
  }

  Batch { seconds, is_done: charge.meets(recipe.target), charge }
}
