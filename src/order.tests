import ./plant { Target }
import ./samples { flour_plant, limits_for, recipe, small_plant, split, tile_works, within }
import ./units { Percent }

// One second's kilogram, against a recipe of 50%, half a point, and a residue of at most 10%.
fn grade_of_grams(first: Mass, residue: Mass) -> Grade {
  even = recipe(soft: 50, target: Target { sieve: 2, residue: 10 })
  grade([first, 1000 - first], residue, even, within(0.5))
}

test grade_of_grams {
  495, 100 => :good
  505, 0   => :good
  500, 101 => :coarse
  494, 0   => :mixed
  506, 101 => :mixed
}

test "a mineral that the recipe leaves out can make the product mixed by itself" {
  even = Recipe { ..recipe(soft: 50), minerals: split([50, 50, 0]) }
  expect grade([496, 496, 8], 0, even, limits_for(tile_works(), 0.5)) == :mixed
  expect grade([497, 498, 5], 0, even, limits_for(tile_works(), 0.5)) == :good
}

// At 36 t/h, the mill is full after 100 seconds, and each later one makes 0.01 t.
fn seconds_of_flour(tons: OrderTons, seconds_left: Size) -> (Size, List<Warning>) {
  plant = flour_plant()
  var circuit = Circuit.empty(plant)
  order = Order { recipe: recipe(soft: 100), tons, rate: 36 }
  outcome = fill(edit circuit, plant, order, within(0.5), seconds_left)
  (outcome.seconds, outcome.warnings(plant))
}

test "an order ends with the first second that fills it, or when the time is up" {
  // Rounding down leaves a microgram in the mill, so a second more is needed.
  expect seconds_of_flour(1, 3600) == (201, [])
  expect seconds_of_flour(1, 201) == (201, [])
  expect seconds_of_flour(1, 200) == (200, [:not_filled])
  expect seconds_of_flour(0.01, 0) == (0, [:not_filled])
}

test "exactly an order's tons fill it, and a microgram less doesn't" {
  order = Order { recipe: recipe(soft: 50), tons: 2, rate: 8 }
  outcome = Outcome {
    order,
    seconds: 1,
    good: [ton, ton],
    mixed: [ton, ton],
    coarse: [ton, ton],
    overflow_second: none,
  }

  expect outcome.warnings(small_plant()) == []
  expect Outcome { ..outcome, good: [ton, ton - 1] }.warnings(small_plant()) == [:not_filled]
}

fn warnings_of(soft: Percent, rate: FeedRate, seconds_left: Size) -> List<Warning> {
  plant = Plant { ..small_plant(), return_capacity: 50 }
  var circuit = Circuit.empty(plant)
  order = Order { recipe: recipe(soft), tons: 1000, rate }
  fill(edit circuit, plant, order, within(0.5), seconds_left).warnings(plant)
}

// The hard mineral runs away from 10 t/h. At 12, `run` has it overflow after 12 minutes.
test warnings_of {
  0, 9.99, 0  => [:not_filled]
  0, 10, 0    => [:runs_away, :not_filled]
  100, 10, 0  => [:not_filled]
  0, 12, 660  => [:runs_away, :not_filled]
  0, 12, 3600 => [:runs_away, :overflows(12), :not_filled]
}

test "an overflow that an order inherits counts from its own first second, if it has one" {
  plant = Plant { ..small_plant(), return_capacity: 50 }
  var circuit = Circuit.empty(plant)
  _ = circuit.run(plant, recipe(soft: 0), 12, 60)
  order = Order { recipe: recipe(soft: 100), tons: 1, rate: 1 }
  expect fill(edit circuit, plant, order, within(0.5), 0).overflow_second is none
  expect fill(edit circuit, plant, order, within(0.5), 600).overflow_second == 1
}
