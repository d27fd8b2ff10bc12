import ./plant { Target }
import ./samples { mineral, recipe, small_plant }
import ./units { Percent, ton }

fn leaving_on_top_sieve(residue: Percent) -> Plant {
  Plant { ..small_plant(), target: Target { sieve: 0, residue } }
}

test "the time is the first second at which the target is met" {
  // (59/60)^137 is just over a tenth, and (59/60)^138 just under.
  batch = grind(leaving_on_top_sieve(10), recipe(soft: 100), 1)
  expect batch.is_done and batch.seconds == 138
  expect batch.charge.total() == ton
}

test "a feed that's already fine enough takes no time" {
  batch = grind(leaving_on_top_sieve(100), recipe(soft: 50), 1)
  expect batch.is_done and batch.seconds == 0
}

test "a mineral that doesn't break keeps the batch from finishing" {
  plant = Plant { ..leaving_on_top_sieve(10), minerals: [mineral("soft", 1), mineral("flint", 0)] }
  batch = grind(plant, recipe(soft: 89), 2)
  expect not batch.is_done and batch.seconds == 7200
}
