// The report of the `change` command.
part of report

pub fn of_change(
  part: Part,
  from: Stage,
  to: Stage,
  tolerance: Tolerance,
  change: Changeover,
  hint: Hint?,
) -> Text {
  plant = part.plant
  title = "Changing from {stage(from)} to {stage(to)}\n"
  var rows: List<List<Text>> = [
    ["Mixed output", mixed_output(change)],
    ["Tolerance", tolerances(part, to.recipe, tolerance)],
    ["Before", end_of_stage(plant, from.recipe, change.before)],
    ["After", end_of_stage(plant, to.recipe, change.after)],
  ]
  if change.before.minutes_to_overflow(plant) is some(minutes) {
    rows.push(["Return line", "overflows before the change, {duration(minutes * 60)} from empty"])
  }

  if change.after.minutes_to_overflow(plant) is some(minutes) {
    rows.push(["Return line", "overflows {duration(minutes * 60)} after the change"])
  }

  if hint is some(given) { rows.push(["Hint", given.words]) }

  var parts: List<Text> = [title, facts(rows)]
  if change.mixed is some(mixed) { parts.push(composition(part, to, change, mixed.minutes)) }
  parts.join("\n")
}

fn stage(feed: Stage) -> Text { "{feed.recipe.name} at {plain(feed.rate)} t/h" }

fn tolerances(part: Part, recipe: Recipe, tolerance: Tolerance) -> Text {
  var text = "±{plain(tolerance)} on each mineral's percentage"
  names = part.listed_names()
  for at, limit in part.listed_limits(recipe, tolerance) {
    if limit < to_points(tolerance) {
      text.add(", ±{limit.text().without_trailing_zeros()} on {names[at]}'s")
    }
  }

  text
}

fn mixed_output(change: Changeover) -> Text {
  mixed = change.mixed else return "can't tell, since the output doesn't settle on both recipes"
  "{duration(mixed.minutes * 60)}, {tons(mixed.mass).to_fixed(2)} t"
}

fn end_of_stage(plant: Plant, recipe: Recipe, trial: Trial) -> Text {
  if trial.verdict is not :steady { return trial.verdict.words }
  returned = returned_rate(plant, trial.last()).to_fixed(2)
  "{returned} t/h returned, residue {judged_residue(recipe, trial.last().product)}"
}

// Each mineral's share of the product, from the change until the first clean minute.
fn composition(part: Part, to: Stage, change: Changeover, mixed_minutes: Size) -> Text {
  var rows: List<List<Text>> = [labeled("Product, %", part.listed_names())]
  rows.push(share_row(part, "at the change", change.before.last().product))
  for minutes in doubling_minutes(mixed_minutes + 1) {
    product = change.after.readings[minutes - 1].product
    rows.push(share_row(part, "after {duration(minutes * 60)}", product))
  }

  goals = part.as_listed(to.recipe.minerals.percents, 0)
  rows.push(labeled("new recipe", goals.map(goal => goal.text())))
  lags = part.as_listed(change.lags, 0)
  rows.push(labeled("off it for", lags.map(lag => duration(lag.round_up(60)))))

  columns(rows)
}

fn share_row(part: Part, label: Str, product: Blend) -> List<Text> {
  masses = List.filled_by(part.plant.minerals.size, at => product.mineral_total(at))
  labeled(label, part.as_listed(masses, 0).map(mass => percent(mass, product.total())))
}

fn labeled(label: Str, take cells: List<Text>) -> List<Text> {
  cells.insert(0, label)
  cells
}
