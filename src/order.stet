// Feeding the circuit until one order is filled, and grading each second's product on the way.
import ./blend { Blend }
import ./circuit { Circuit }
import ./plant { FeedRate, Plant, Recipe, mass_per_second }
import ./runaway
import ./tolerance { Limits, is_on_recipe, is_within }
import ./trial { is_carried, never_overflows }
import ./units { Hundredths, Mass, ton }

pub type OrderTons = Hundredths where 0.01 <= it <= 1_000_000

pub data Order { recipe: Recipe, tons: OrderTons, rate: FeedRate }

fn Order.mass(self) -> Mass { @tons.units * (ton / 100) }

type Grade = good | mixed | coarse

// What was made while an order was being fed. Each list has a mass for each mineral.
pub data Outcome {
  order: Order,
  seconds: Size,
  good: List<Mass>,
  mixed: List<Mass>,
  coarse: List<Mass>,
  // The order's first second, counting from 1, that left the return line over its capacity.
  overflow_second: Size?,
}

pub type Warning = runs_away | overflows(minutes: Size) | not_filled

// The grade of one second's product, of which `residue` is on the target's sieve or a coarser one.
spec fn due_grade(made: [Int], residue: Int, recipe: Recipe, limits: Limits) -> Grade {
  if any mineral in 0..made.size { not is_within(made, recipe, mineral, limits) } {
    :mixed
  } else if residue * 10_000 > made.sum() * recipe.target.residue.units {
    :coarse
  } else {
    :good
  }
}

// A mineral's product in those of the first seconds that have this grade, in a run from `start`.
spec fn graded(
  grade: Grade,
  mineral: Int,
  start: Circuit,
  plant: Plant,
  feed: Blend,
  recipe: Recipe,
  limits: Limits,
  seconds: Int,
) -> Int? {
  if seconds <= 0 { return 0 }
  earlier = try graded(grade, mineral, start, plant, feed, recipe, limits, seconds - 1)
  before = try start.after(plant, feed, seconds - 1)
  after = try start.after(plant, feed, seconds)
  residue = after.made_over(recipe.target.sieve) - before.made_over(recipe.target.sieve)
  if due_grade(after.made_since(before), residue, recipe, limits) != grade { return earlier }

  earlier + after.made_of(mineral) - before.made_of(mineral)
}

// Each of its masses is the product of just the seconds that have that grade.
pub spec fn Outcome.is_graded_from(
  self,
  start: Circuit,
  plant: Plant,
  feed: Blend,
  limits: Limits,
) -> Bool {
  count = start.stocks.size
  @good.size == count
    and @mixed.size == count
    and @coarse.size == count
    and every mineral in 0..count {
      graded(:good, mineral, start, plant, feed, @order.recipe, limits, @seconds) == @good[mineral]
        and graded(:mixed, mineral, start, plant, feed, @order.recipe, limits, @seconds)
          == @mixed[mineral]
        and graded(:coarse, mineral, start, plant, feed, @order.recipe, limits, @seconds)
          == @coarse[mineral]
    }
}

// All the product of one mineral, whatever its grade.
pub spec fn Outcome.made_of(self, mineral: Int) -> Int {
  (@good.get(mineral) else 0) + (@mixed.get(mineral) else 0) + (@coarse.get(mineral) else 0)
}

pub spec fn Outcome.has_its_tons(self) -> Bool { @good.sum() * 100 >= @order.tons.units * ton }

// The return line carried its load until the second that's given, and didn't after that one.
pub spec fn Outcome.has_first_overflow(self, start: Circuit, plant: Plant, feed: Blend) -> Bool {
  second = @overflow_second else return never_overflows(start, plant, feed, @seconds)
  1 <= second <= @seconds
    and never_overflows(start, plant, feed, second - 1)
    and start.after(plant, feed, second) is some(then)
    and not is_carried(then.load(), plant)
}

// Stops after the second that fills the order, or when the time is up.
pub fn fill(
  edit circuit: Circuit,
  plant: Plant,
  order: Order,
  limits: Limits,
  seconds_left: Size,
) -> Outcome {
  require circuit.stocks.size == order.recipe.minerals.percents.size
  spec fed = Blend.feed(plant, order.recipe, mass_per_second(order.rate))
  claim result.order == order and result.seconds <= seconds_left
  claim result.has_its_tons() or result.seconds == seconds_left
  claim (old circuit).after(plant, fed, result.seconds) == circuit
  claim circuit.follows(old circuit, fed, result.seconds)
  claim result.is_graded_from(old circuit, plant, fed, limits)
  claim result.has_first_overflow(old circuit, plant, fed)

  // No product goes ungraded, or is counted twice.
  claim every mineral in 0..circuit.stocks.size {
    circuit.made_of(mineral) == (old circuit).made_of(mineral) + result.made_of(mineral)
  }

  feed = Blend.feed(plant, order.recipe, mass_per_second(order.rate))
  sieve = order.recipe.target.sieve
  nothing = List<Mass>.filled(circuit.stocks.size, 0)
  var outcome = Outcome {
    order,
    seconds: 0,
    good: nothing,
    mixed: nothing,
    coarse: nothing,
    overflow_second: none,
  }

  while outcome.seconds < seconds_left and not outcome.is_filled() {
    invariant (old circuit).after(plant, feed, outcome.seconds) == circuit
    invariant circuit.follows(old circuit, feed, outcome.seconds)

    // Each second's product is added to just one of the three lists, which is that of its grade.
    invariant outcome.is_graded_from(old circuit, plant, feed, limits)
    invariant every mineral in 0..circuit.stocks.size {
      circuit.made_of(mineral) == (old circuit).made_of(mineral) + outcome.made_of(mineral)
    }

    earlier_residue = circuit.product_residue(sieve)
    made = circuit.run_one_second(plant, feed)
    residue = circuit.product_residue(sieve) - earlier_residue
    match grade(made, residue, order.recipe, limits) {
      :good => add(edit outcome.good, made)
      :mixed => add(edit outcome.mixed, made)
      :coarse => add(edit outcome.coarse, made)
    }

    outcome.seconds += 1
    if outcome.overflow_second is none and trial.overflows(circuit.returned(), plant) {
      outcome.overflow_second = outcome.seconds
    }
  }

  outcome
}

// `made` is one second's product, by mineral, and `residue` is what stays on the target's sieve.
fn grade(made: [Mass], residue: Mass, recipe: Recipe, limits: Limits) -> Grade {
  claim result == due_grade(made, residue, recipe, limits)

  for mineral in 0..made.size {
    if not is_on_recipe(made, recipe, mineral, limits) { return :mixed }
  }

  if recipe.target.allows(residue, made.sum()) { :good } else { :coarse }
}

fn add(edit totals: [Mass], made: [Mass]) {
  claim every mineral, total in totals { made.get(mineral) == total - (old totals)[mineral] }

  for mineral, edit total in totals { total += made[mineral] }
}

fn Outcome.is_filled(self) -> Bool { @good.sum() >= @order.mass() }

pub fn Outcome.warnings(self, plant: Plant) -> List<Warning> {
  claim result.has(:not_filled) == not @has_its_tons()
  claim result.has(:runs_away) == runaway.is_over_limit(plant, @order.recipe, @order.rate)
  claim every minutes: Size {
    result.has(:overflows(minutes))
      == (@overflow_second is some(second) and minutes * 60 - 60 < second <= minutes * 60)
  }

  var warnings = List<Warning>()
  if runaway.is_over_limit(plant, @order.recipe, @order.rate) { warnings.push(:runs_away) }
  if @overflow_second is some(second) { warnings.push(:overflows(second.ceil_div(60))) }
  if not @is_filled() { warnings.push(:not_filled) }
  warnings
}
