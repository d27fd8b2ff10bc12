// Puts results into words and tables. Floats are used here only to show them.
import unicode { Align }
import ./batch { Batch }
import ./blend { Blend }
import ./changeover { Changeover, Stage }
import ./circuit { Reading }
import ./hint { Hint }
import ./order { Outcome, Warning }
import ./plan { Balance, NoRate, Plan }
import ./plant { Hours, Plant, Recipe }
import ./recommend { Advice, Attempt, Cutback }
import ./runaway
import ./tolerance { Tolerance, to_points }
import ./trial { Trial }
import ./units { Hundredths, Mass, to_float, ton }
import ./works { Part }

pub fn of_batch(plant: Plant, recipe: Recipe, batch: Batch) -> Text {
  time = duration(batch.seconds)
  energy = kwh_per_ton(plant, batch.seconds, batch.charge.total())
  outcome = if batch.is_done { time } else { "target not reached in {time}" }
  summary = facts([
    ["Target", target(plant, recipe)],
    ["Grinding time", outcome],
    ["Energy", "{energy} kWh/t"],
  ])

  title = "Batch of {plain(plant.holdup)} t of {recipe.name}\n"
  [title, summary, fineness(plant, batch.charge)].join("\n")
}

pub fn of_run(plant: Plant, recipe: Recipe, trial: Trial) -> Text {
  time = duration(trial.readings.size * 60)
  title = "Feeding {recipe.name} at {plain(trial.rate)} t/h for {time}, from empty\n"
  var parts: List<Text> = [title, facts(end_of_run(plant, recipe, trial))]
  if trial.last().product.total() > 0 { parts.push(fineness(plant, trial.last().product)) }
  parts.push(mass_balance(plant, trial))
  parts.push(history(plant, recipe, trial))
  parts.join("\n")
}

pub fn of_advice(plant: Plant, recipe: Recipe, hours: Hours, advice: Advice, hint: Hint?) -> Text {
  var rows = List<List<Text>>()
  match advice.finding {
    :highest(run, next_up) => {
      rows.push(["Recommended", "{run.rate} t/h"])
      if next_up is some(next) { rows.push(["Next rate up", verdict_on(next)]) }
    }
    :lowered(run, cutback) => {
      rows.push(["Recommended", "{run.rate} t/h"])
      rows.push(["Margin", margin(cutback)])
    }
    :lowered_refused(attempt, cutback) => {
      rows.push(["Recommended", "none of the rates tried"])
      rows.push(["Margin", "{margin(cutback)} is {verdict_on(attempt)}"])
    }
    :no_rate => rows.push(["Recommended", "none of the rates tried"])
  }

  if advice.recommended() is some(run) {
    rows.append(end_of_run(plant, recipe, run))
  } else {
    rows.push(["Runaway limit", runaway_limit(plant, recipe)])
    rows.push(["Target", target(plant, recipe)])
  }

  if hint is some(given) { rows.push(["Hint", given.words]) }

  title = "Feed rate for {recipe.name}, from runs of {hours} h\n"
  [title, facts(rows), survey(plant, recipe, advice.survey)].join("\n")
}

fn verdict_on(attempt: Attempt) -> Text { "{attempt.rate} t/h: {how_it_ended(attempt)}" }

fn margin(cutback: Cutback) -> Text { "{plain(cutback.margin)}% under {cutback.highest} t/h" }

fn survey(plant: Plant, recipe: Recipe, attempts: [Attempt]) -> Text {
  var rows: List<List<Text>> = [["Feed, t/h", "Returned, t/h", "Residue, %", "At the end"]]
  for attempt in attempts {
    rows.push([
      attempt.rate.text(),
      returned_rate(plant, attempt.last).to_fixed(2),
      residue(attempt.last.product, recipe.target.sieve),
      how_it_ended(attempt),
    ])
  }

  unicode.format_table(rows, [:right, :right, :right])
}

fn how_it_ended(attempt: Attempt) -> Str {
  objection = attempt.objection else return "steady, and on target"
  match objection {
    :unsteady(verdict) => verdict.words
    :overflows => "return line overflows"
    :too_coarse => "product too coarse"
  }
}

pub fn of_change(
  part: Part,
  from: Stage,
  to: Stage,
  tolerance: Tolerance,
  change: Changeover,
  hint: Hint?,
) -> Text {
  plant = part.plant
  title = "Changing from {stage(from)} to {stage(to)}\n"
  var rows: List<List<Text>> = [
    ["Mixed output", mixed_output(change)],
    ["Tolerance", tolerances(part, to.recipe, tolerance)],
    ["Before", end_of_stage(plant, from.recipe, change.before)],
    ["After", end_of_stage(plant, to.recipe, change.after)],
  ]
  if change.before.minutes_to_overflow(plant) is some(minutes) {
    rows.push(["Return line", "overflows before the change, {duration(minutes * 60)} from empty"])
  }

  if change.after.minutes_to_overflow(plant) is some(minutes) {
    rows.push(["Return line", "overflows {duration(minutes * 60)} after the change"])
  }

  if hint is some(given) { rows.push(["Hint", given.words]) }

  var parts: List<Text> = [title, facts(rows)]
  if change.mixed is some(mixed) { parts.push(composition(part, to, change, mixed.minutes)) }
  parts.join("\n")
}

fn stage(feed: Stage) -> Text { "{feed.recipe.name} at {plain(feed.rate)} t/h" }

fn tolerances(part: Part, recipe: Recipe, tolerance: Tolerance) -> Text {
  var text = "±{plain(tolerance)} on each mineral's percentage"
  names = part.listed_names()
  for at, limit in part.listed_limits(recipe, tolerance) {
    if limit < to_points(tolerance) {
      text.add(", ±{limit.text().without_trailing_zeros()} on {names[at]}'s")
    }
  }

  text
}

fn mixed_output(change: Changeover) -> Text {
  mixed = change.mixed else return "can't tell, since the output doesn't settle on both recipes"
  "{duration(mixed.minutes * 60)}, {tons(mixed.mass).to_fixed(2)} t"
}

fn end_of_stage(plant: Plant, recipe: Recipe, trial: Trial) -> Text {
  if trial.verdict is not :steady { return trial.verdict.words }
  returned = returned_rate(plant, trial.last()).to_fixed(2)
  "{returned} t/h returned, residue {judged_residue(recipe, trial.last().product)}"
}

// Each mineral's share of the product, from the change until the first clean minute.
fn composition(part: Part, to: Stage, change: Changeover, mixed_minutes: Size) -> Text {
  var rows: List<List<Text>> = [labeled("Product, %", part.listed_names())]
  rows.push(share_row(part, "at the change", change.before.last().product))
  for minutes in doubling_minutes(mixed_minutes + 1) {
    product = change.after.readings[minutes - 1].product
    rows.push(share_row(part, "after {duration(minutes * 60)}", product))
  }

  goals = part.as_listed(to.recipe.minerals.percents, 0)
  rows.push(labeled("new recipe", goals.map(goal => goal.text())))
  lags = part.as_listed(change.lags, 0)
  rows.push(labeled("off it for", lags.map(lag => duration(lag.round_up(60)))))

  columns(rows)
}

fn share_row(part: Part, label: Str, product: Blend) -> List<Text> {
  masses = List.filled_by(part.plant.minerals.size, at => product.mineral_total(at))
  labeled(label, part.as_listed(masses, 0).map(mass => percent(mass, product.total())))
}

fn labeled(label: Str, take cells: List<Text>) -> List<Text> {
  cells.insert(0, label)
  cells
}

pub fn of_no_rate(no_rate: NoRate) -> Text { "No rate can be recommended for {no_rate.recipe}\n" }

pub fn of_plan(part: Part, plan: Plan) -> Text {
  var warnings = ""
  for at, outcome in plan.outcomes {
    for warning in outcome.warnings(part.plant) {
      warnings.add("Order {at + 1}: {wording(warning)}\n")
    }
  }

  var parts: List<Text> = [order_table(part.plant, plan.outcomes), plan_balance(part, plan)]
  if not warnings.is_empty() { parts.push(warnings) }
  parts.join("\n")
}

fn wording(warning: Warning) -> Text {
  match warning {
    :runs_away => "runs away"
    :overflows(minutes) => "return line overflows after {duration(minutes * 60)}"
    :not_filled => "not filled"
  }
}

fn order_table(plant: Plant, outcomes: [Outcome]) -> Text {
  var rows: List<List<Text>> = [
    ["Order", "Feed, t/h", "Time", "Good, t", "Mixed, t", "Coarse, t", "kWh/good t"],
  ]
  for at, outcome in outcomes {
    label = "{at + 1} {outcome.order.recipe.name}"
    rows.push(order_row(plant, label, outcome.order.rate.text(), outcomes[at..=at]))
  }

  rows.push(order_row(plant, "total", "-", outcomes))
  columns(rows)
}

// The figures for these orders together.
fn order_row(plant: Plant, label: Str, rate: Str, outcomes: [Outcome]) -> List<Text> {
  seconds = outcomes.sum(outcome => outcome.seconds)
  good = outcomes.sum(outcome => outcome.good.sum())
  [
    label,
    rate,
    duration(seconds),
    tons(good).to_fixed(2),
    tons(outcomes.sum(outcome => outcome.mixed.sum())).to_fixed(2),
    tons(outcomes.sum(outcome => outcome.coarse.sum())).to_fixed(2),
    if good == 0 { "-" } else { kwh_per_ton(plant, seconds, good) },
  ]
}

fn plan_balance(part: Part, plan: Plan) -> Text {
  var rows: List<List<Text>> = [["Mineral", "Fed, t", "Good, t", "Off spec, t", "In circuit, t"]]
  names = part.listed_names()
  unfed = Balance { fed: 0, good: 0, off_spec: 0, in_circuit: 0 }
  for at, balance in part.as_listed(plan.balances, unfed) {
    var row: List<Text> = [names[at]]
    for mass in [balance.fed, balance.good, balance.off_spec, balance.in_circuit] {
      row.push(tons(mass).to_fixed(3))
    }

    rows.push(row)
  }

  columns(rows)
}

// The figures for the run's last minute.
fn end_of_run(plant: Plant, recipe: Recipe, trial: Trial) -> List<List<Text>> {
  product = trial.last().product
  returned = returned_rate(plant, trial.last())
  circulating = (100.0 * returned / to_float(trial.rate)).to_fixed(0)
  var rows: List<List<Text>> = [
    ["At the end", trial.verdict.words],
    ["Runaway limit", runaway_limit(plant, recipe)],
    ["Returned load", "{returned.to_fixed(2)} t/h, {circulating}% of the feed"],
  ]
  if trial.minutes_to_overflow(plant) is some(minutes) {
    rows.push(["Return line", "overflows after {duration(minutes * 60)}"])
  }

  if product.total() == 0 { return rows + [["Product", "none"]] }
  rows + [
    ["Product", "{product_rate(trial.last()).to_fixed(2)} t/h"],
    ["Residue", judged_residue(recipe, product)],
    ["Target", target(plant, recipe)],
    ["Grinding time", time_in_mill(trial, plant.holdup_mass(), product.total())],
    ["Energy", "{kwh_per_ton(plant, 60, product.total())} kWh/t"],
  ]
}

fn judged_residue(recipe: Recipe, product: Blend) -> Text {
  outcome = if product.meets(recipe.target) { "meets" } else { "misses" }
  "{residue(product, recipe.target.sieve)}%, which {outcome} the target"
}

fn runaway_limit(plant: Plant, recipe: Recipe) -> Text {
  if runaway.is_certain(plant, recipe) { return "0 t/h, since some coarse material never breaks" }
  limit = runaway.limit(plant, recipe)
  if limit.is_finite() {
    "{limit.to_fixed(2)} t/h"
  } else {
    "none, since all the feed passes the cut"
  }
}

// The mean over all passes through the mill. Little's law only gives it for a steady circuit.
fn time_in_mill(trial: Trial, held: Mass, leaving_per_minute: Mass) -> Text {
  if trial.verdict is not :steady or leaving_per_minute == 0 { return "-" }
  "{(F64(held) / F64(leaving_per_minute)).to_fixed(1)} min"
}

fn mass_balance(plant: Plant, trial: Trial) -> Text {
  var rows: List<List<Text>> = [
    ["Mineral", "Fed, t", "In mill, t", "Returning, t", "Product, t", "Grinding time"],
  ]
  for at, stock in trial.circuit.stocks {
    var row: List<Text> = [plant.minerals[at].name]
    for mass in [stock.fed.sum(), stock.mill.sum(), stock.returning.sum(), stock.product.sum()] {
      row.push(tons(mass).to_fixed(3))
    }

    row.push(time_in_mill(trial, stock.mill.sum(), trial.last().product.mineral_total(at)))
    rows.push(row)
  }

  columns(rows)
}

fn history(plant: Plant, recipe: Recipe, trial: Trial) -> Text {
  var rows: List<List<Text>> = [["After", "Returned, t/h", "Product, t/h", "Residue, %"]]
  for minutes in doubling_minutes(trial.readings.size) {
    reading = trial.readings[minutes - 1]
    rows.push([
      duration(minutes * 60),
      returned_rate(plant, reading).to_fixed(2),
      product_rate(reading).to_fixed(2),
      residue(reading.product, recipe.target.sieve),
    ])
  }

  columns(rows)
}

// The times to list. A circuit changes fastest at first, so they double until the last one.
fn doubling_minutes(last: Size) -> List<Size> {
  var times = List<Size>(), minutes = 15
  while minutes < last {
    times.push(minutes)
    minutes *= 2
  }

  times + [last]
}

// In tons an hour.
fn returned_rate(plant: Plant, reading: Reading) -> F64 {
  tons(reading.returned) * 3600.0 / F64(plant.return_seconds)
}

// In tons an hour.
fn product_rate(reading: Reading) -> F64 { tons(reading.product.total()) * 60.0 }

fn target(plant: Plant, recipe: Recipe) -> Text {
  "at most {plain(recipe.target.residue)}% over {plant.sieves.openings[recipe.target.sieve]} µm"
}

// The residue on each sieve, for each mineral and for the whole blend.
fn fineness(plant: Plant, blend: Blend) -> Text {
  heading: List<Text> = ["Residue, % over"]
  var rows: List<List<Text>> = [heading + plant.sieves.openings.map(opening => "{opening} µm")]
  for at, mineral in plant.minerals { rows.push(residue_row(plant, mineral.name, blend.only(at))) }

  rows.push(residue_row(plant, "all together", blend))
  columns(rows)
}

fn residue_row(plant: Plant, label: Str, blend: Blend) -> List<Text> {
  var row: List<Text> = [label]
  for sieve in 0..plant.sieves.openings.size { row.push(residue(blend, sieve)) }
  row
}

fn residue(blend: Blend, sieve: Size) -> Text { percent(blend.residue(sieve), blend.total()) }

fn percent(part: Mass, total: Mass) -> Text {
  if total == 0 { "-" } else { (100.0 * F64(part) / F64(total)).to_fixed(2) }
}

fn kwh_per_ton(plant: Plant, seconds: Size, ground: Mass) -> Text {
  kwh = to_float(plant.power_kw) * F64(seconds) / 3600.0
  (kwh / tons(ground)).to_fixed(2)
}

fn tons(mass: Mass) -> F64 { F64(mass) / F64(ton) }

fn plain(number: Hundredths) -> Text { number.text().without_trailing_zeros() }

fn duration(seconds: Size) -> Text {
  parts = [(seconds / 3600, "h"), (seconds / 60 % 60, "min"), (seconds % 60, "s")]
  shown = parts.filter(((count, _)) => count > 0).map(((count, unit)) => "{count} {unit}")
  if shown.is_empty() { "0 min" } else { shown.join(" ") }
}

test duration {
  0       => "0 min"
  138     => "2 min 18 s"
  3601    => "1 h 1 s"
  360_000 => "100 h"
}

fn facts(rows: [List<Text>]) -> Text { unicode.format_table(rows, []) }

// A table with labels on the left, and numbers after them.
fn columns(rows: [List<Text>]) -> Text {
  alignments = List.filled_by(rows[0].size, at => if at == 0 { Align.left } else { :right })
  unicode.format_table(rows, alignments)
}
