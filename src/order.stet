// Feeding the circuit until one order is filled, and grading each second's product on the way.
import ./blend { Blend }
import ./changeover { Tolerance, is_on_recipe }
import ./circuit { Circuit }
import ./orders_file { OrderTons }
import ./plant { FeedRate, Plant, Recipe, mass_per_second }
import ./runaway
import ./trial
import ./units { Mass, ton }

pub data Order { recipe: Recipe, tons: OrderTons, rate: FeedRate }

fn Order.mass(self) -> Mass { @tons.units * (ton / 100) }

type Grade = good | mixed | coarse

// What was made while an order was being fed. Each list has a mass for each mineral.
pub data Outcome {
  order: Order,
  seconds: Size,
  good: List<Mass>,
  mixed: List<Mass>,
  coarse: List<Mass>,
  // The order's first second, counting from 1, that left the return line over its capacity.
  overflow_second: Size?,
}

pub type Warning = runs_away | overflows(minutes: Size) | not_filled

// Stops after the second that fills the order, or when the time is up.
pub fn fill(
  edit circuit: Circuit,
  plant: Plant,
  order: Order,
  tolerance: Tolerance,
  seconds_left: Size,
) -> Outcome {
  feed = Blend.feed(plant, order.recipe, mass_per_second(order.rate))
  sieve = order.recipe.target.sieve
  nothing = List<Mass>.filled(circuit.stocks.size, 0)
  var outcome = Outcome {
    order,
    seconds: 0,
    good: nothing,
    mixed: nothing,
    coarse: nothing,
    overflow_second: none,
  }

  while outcome.seconds < seconds_left and not outcome.is_filled() {
    earlier_residue = circuit.product_residue(sieve)
    made = circuit.run_one_second(plant, feed)
    residue = circuit.product_residue(sieve) - earlier_residue
    match grade(made, residue, order.recipe, tolerance) {
      :good => add(edit outcome.good, made)
      :mixed => add(edit outcome.mixed, made)
      :coarse => add(edit outcome.coarse, made)
    }

    outcome.seconds += 1
    if outcome.overflow_second is none and trial.overflows(circuit.returned(), plant) {
      outcome.overflow_second = outcome.seconds
    }
  }

  outcome
}

// `made` is one second's product, by mineral, and `residue` is what stays on the target's sieve.
fn grade(made: [Mass], residue: Mass, recipe: Recipe, tolerance: Tolerance) -> Grade {
  for mineral in 0..made.size {
    if not is_on_recipe(made, recipe, mineral, tolerance) { return :mixed }
  }

  if recipe.target.allows(residue, made.sum()) { :good } else { :coarse }
}

fn add(edit totals: [Mass], made: [Mass]) {
  for mineral, edit total in totals { total += made[mineral] }
}

fn Outcome.is_filled(self) -> Bool { @good.sum() >= @order.mass() }

pub fn Outcome.warnings(self, plant: Plant) -> List<Warning> {
  var warnings = List<Warning>()
  if runaway.is_over_limit(plant, @order.recipe, @order.rate) { warnings.push(:runs_away) }
  if @overflow_second is some(second) { warnings.push(:overflows(second.ceil_div(60))) }
  if not @is_filled() { warnings.push(:not_filled) }
  warnings
}
