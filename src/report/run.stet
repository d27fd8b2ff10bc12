// The report of the `run` command.
part of report

pub fn of_run(plant: Plant, recipe: Recipe, trial: Trial) -> Text {
  time = duration(trial.readings.size * 60)
  title = "Feeding {recipe.name} at {plain(trial.rate)} t/h for {time}, from empty\n"
  var parts: List<Text> = [title, facts(end_of_run(plant, recipe, trial))]
  if trial.last().product.total() > 0 { parts.push(fineness(plant, trial.last().product)) }
  parts.push(mass_balance(plant, trial))
  parts.push(history(plant, recipe, trial))
  parts.join("\n")
}

fn mass_balance(plant: Plant, trial: Trial) -> Text {
  var rows: List<List<Text>> = [
    ["Mineral", "Fed, t", "In mill, t", "Returning, t", "Product, t", "Grinding time"],
  ]
  for at, stock in trial.circuit.stocks {
    var row: List<Text> = [plant.minerals[at].name]
    for mass in [stock.fed.sum(), stock.mill.sum(), stock.returning.sum(), stock.product.sum()] {
      row.push(tons(mass).to_fixed(3))
    }

    row.push(time_in_mill(trial, stock.mill.sum(), trial.last().product.mineral_total(at)))
    rows.push(row)
  }

  columns(rows)
}

fn history(plant: Plant, recipe: Recipe, trial: Trial) -> Text {
  var rows: List<List<Text>> = [["After", "Returned, t/h", "Product, t/h", "Residue, %"]]
  for minutes in doubling_minutes(trial.readings.size) {
    reading = trial.readings[minutes - 1]
    rows.push([
      duration(minutes * 60),
      returned_rate(plant, reading).to_fixed(2),
      product_rate(reading).to_fixed(2),
      residue(reading.product, recipe.target.sieve),
    ])
  }

  columns(rows)
}
