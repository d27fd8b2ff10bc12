import ./blend { Blend }
import ./model { tons }
import ./plant { Mineral }
import ./samples { mineral, plant_with_grit, recipe, small_plant, split }

fn verdict_on_hard_mineral(rate: FeedRate, hours: Hours) -> Verdict {
  from_empty(small_plant(), recipe(soft: 0), rate, hours).verdict
}

test verdict_on_hard_mineral {
  0.5, 1 => :filling
  5, 1   => :growing
  5, 4   => :steady
  9.9, 4 => :growing
  10, 4  => :runs_away
}

test "a trace that never breaks is a runaway, though the run doesn't show it yet" {
  plant = Plant {
    ..small_plant(),
    bypass: 90,
    minerals: [mineral("soft", 60), mineral("flint", 0)],
  }

  trial = from_empty(plant, recipe(soft: 99.99), 1, 1)
  expect trial.verdict == :runs_away
}

test "a steady load stays within 0.1% for long after the run, however little grit there is" {
  set_time_limit(120s)
  plant = Plant {
    ..plant_with_grit(each(0.01, 0.1, 1, 10), each(0.000001, 0.0001, 0.001, 0.01)),
    bypass: each(0, 50),
  }

  run = from_empty(plant, recipe(soft: 99.99), 50, 1)
  if run.verdict is :steady {
    later = from_circuit(run.circuit, plant, recipe(soft: 99.99), 50, 30).last().returned
    expect tons(later) <= 1.001 * tons(run.last().returned) + 1e-7
  }
}

test "grit that can add less than 0.1% to the load doesn't keep it from being steady" {
  // At 50 t/h these end up as 0.04% and 0.06% of the mill, which adds twice that to the load.
  expect from_empty(plant_with_grit(0.04, 0.000083), recipe(soft: 99.99), 50, 1).verdict == :steady
  expect from_empty(plant_with_grit(0.06, 0.000083), recipe(soft: 99.99), 50, 1).verdict == :growing
}

test "rounding doesn't keep the smallest load from being steady" {
  plant = Plant { ..plant_with_grit(0, 1), holdup: 0.01, bypass: 0.01, return_seconds: 3600 }
  expect from_empty(plant, recipe(soft: 50), 0.01, 24).verdict == :steady
}

test "a mill that has only just filled isn't steady, even if nothing is sent back" {
  flour = Mineral { ..mineral("flour", 0.01), feed: split([0, 0, 100, 0]) }
  plant = Plant { ..small_plant(), minerals: [flour, flour] }
  expect from_empty(plant, recipe(soft: 50), 1.1, 1).verdict == :settling
  expect from_empty(plant, recipe(soft: 50), 1.1, 12).verdict == :steady
}

// The load is a ton, but for these changes in the last three of twelve minutes.
fn verdict_on_changes(changes: [Int; 3]) -> Verdict {
  product = Blend { minerals: [[0, ton]] }
  judge(List.filled_by(12, minute => {
    returned = ton + if minute < 9 { 0 } else { changes[minute - 9] }
    Reading { returned, peak: returned, product }
  }))
}

test verdict_on_changes {
  [0, 0, 0]                               => :steady
  [0, 0, 100_001_000]                     => :steady
  [0, 0, 100_001_001]                     => :growing
  [0, -200_000_000, 0]                    => :growing
  [0, 0, -200_000_000]                    => :settling
  [500_000_000, 500_000_000, 500_000_000] => :steady
}

// Each minute's product is a ton, in three minerals of two classes. In one minute, `moved`
// micrograms of the third mineral are in its other class, which counts in both.
fn verdict_on_product(odd_minute: Size, moved: Mass) -> Verdict {
  judge(List.filled_by(12, minute => {
    coarse = if minute == odd_minute { moved } else { 0 }
    product = Blend { minerals: [[0, ton / 2], [0, ton / 4], [coarse, ton / 4 - coarse]] }
    Reading { returned: ton, peak: ton, product }
  }))
}

test verdict_on_product {
  9, 50_000_500  => :steady
  9, 50_000_501  => :settling
  10, 50_000_501 => :settling
  11, 50_000_501 => :settling
  8, ton / 4     => :steady
}

test "the return line overflows in the first minute that takes it above its capacity" {
  plant = Plant { ..small_plant(), return_capacity: 120 }
  trial = from_empty(plant, recipe(soft: 0), 12, 1)
  minutes = trial.minutes_to_overflow(plant) else panic("the load runs away")

  // At 120 t/h for 30 seconds, a ton is on its way back.
  expect trial.readings[minutes - 2].returned <= ton and trial.readings[minutes - 1].returned > ton
  expect trial.minutes_to_overflow(small_plant()) is none
  expect from_empty(plant, recipe(soft: 0), 5, 1).minutes_to_overflow(plant) is none
}
