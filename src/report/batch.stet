// The report of the `batch` command.
part of report

pub fn of_batch(plant: Plant, recipe: Recipe, batch: Batch) -> Text {
  time = duration(batch.seconds)
  energy = kwh_per_ton(plant, batch.seconds, batch.charge.total())
  outcome = if batch.is_done { time } else { "target not reached in {time}" }
  summary = facts([
    ["Target", target(plant, recipe)],
    ["Grinding time", outcome],
    ["Energy", "{energy} kWh/t"],
  ])

  title = "Batch of {plain(plant.holdup)} t of {recipe.name}\n"
  [title, summary, fineness(plant, batch.charge)].join("\n")
}
