// The stack of sieves that defines the size classes. Class n is what stays on sieve n, counting
// from the coarsest, and one more class holds what passes them all.

// The width of a sieve's openings, in micrometers.
pub type Opening = Int where 1 <= it

pub type Sieves { pub readonly openings: List<Opening> }
  // There's at least one sieve, and each is finer than all those above it.
  claim @openings.size > 0
  claim every lower in 0..@openings.size {
    every upper in 0..lower { @openings[upper] > @openings[lower] }
  }

pub type Disorder = empty | duplicate(Opening) | rising(from: Opening, to: Opening)

// Sizes that are out of order aren't sorted, since the technician's other lists follow their order.
pub fn Sieves.new(openings: [Opening]) -> Sieves {
  claim succeeds
    == (openings.size > 0 and every at in 1..openings.size { openings[at - 1] > openings[at] })
  claim if succeeds { result.openings == openings }

  if openings.is_empty() { fail Disorder.empty }
  for at in 1..openings.size {
    if openings[at] == openings[at - 1] { fail Disorder.duplicate(openings[at]) }
    if openings[at] > openings[at - 1] { fail Disorder.rising(openings[at - 1], openings[at]) }
  }

  Sieves { openings }
}

pub fn Sieves.class_count(self) -> Int { @openings.size + 1 }

test "sieves go from coarse to fine, without duplicates" {
  expect Sieves([500, 125, 63]).class_count() == 4
  expect Sieves([63]).class_count() == 2
  expect Sieves([]) fails :empty
  expect Sieves([500, 125, 125]) fails :duplicate(125)
  expect Sieves([500, 63, 125]) fails :rising(63, 125)
  expect Sieves([500, 125, 500]) fails :rising(125, 500)
}
