import ./batch { grind }
import ./breakage { Breakage }
import ./plant { Mineral, Target }
import ./samples { Sketch, mineral, recipe, small_plant, split }
import ./units { ton }

test "endless grinding meets just the targets that a long batch does" (sketch: Sketch) {
  plant = sketch.plant()
  blend = plant.recipes[0]
  ground = grind(plant, Recipe { ..blend, target: Target { ..blend.target, residue: 0 } }, 2).charge
  for sieve in 0..plant.sieves.openings.size {
    nearest = (ground.residue(sieve) * 10_000 + ton / 2) / ton
    for units in [nearest - 1, nearest + 1].filter(near => 0 <= near <= 10_000) {
      target = Target { sieve, residue: Percent.units(units) }
      expect can_meet_target(plant, Recipe { ..blend, target }) == ground.meets(target)
    }
  }
}

test "endless grinding may leave exactly the target's residue, and not a trace more" {
  // All that stays on the last sieve is what's fed there, and a hundred-millionth of the top class.
  breakages: List<Breakage> = [
    Breakage(1, split([0.01, 0, 99.99])),
    Breakage(0.000001, split([0.01, 99.99])),
    Breakage(0, split([100])),
  ]
  top: Percent = each(0, 0.01)
  flint = Mineral { name: "flint", feed: split([top, 0, 70, 30 - top]), breakages }
  plant = Plant { ..small_plant(), minerals: [mineral("soft", 1), flint] }
  expect can_meet_target(plant, recipe(90, Target { sieve: 2, residue: 7 })) == (top == 0)
  expect can_meet_target(plant, recipe(90, Target { sieve: 1, residue: 0 }))
}
