// Puts results into words and tables. Floats are used here only to show them.
import unicode { Align }
import ./batch { Batch }
import ./blend { Blend }
import ./plant { Plant, Recipe }
import ./units { Hundredths, Mass, to_float, ton }

pub fn of_batch(plant: Plant, recipe: Recipe, batch: Batch) -> Text {
  time = duration(batch.seconds)
  energy = kwh_per_ton(plant, batch.seconds, batch.charge.total())
  outcome = if batch.is_done { time } else { "target not reached in {time}" }
  summary =
    facts([["Target", target(plant)], ["Grinding time", outcome], ["Energy", "{energy} kWh/t"]])

  title = "Batch of {plain(plant.holdup)} t of {recipe.name}\n"
  [title, summary, fineness(plant, recipe, batch.charge)].join("\n")
}

fn target(plant: Plant) -> Text {
  "at most {plain(plant.target.residue)}% over {plant.sieves.openings[plant.target.sieve]} µm"
}

// The residue on each sieve, for each mineral of the recipe and for the whole blend.
fn fineness(plant: Plant, recipe: Recipe, blend: Blend) -> Text {
  heading: List<Text> = ["Residue, % over"]
  var rows: List<List<Text>> = [heading + plant.sieves.openings.map(opening => "{opening} µm")]
  for at, mineral in plant.minerals {
    if recipe.has(at) { rows.push(residue_row(plant, mineral.name, blend.only(at))) }
  }

  rows.push(residue_row(plant, "all together", blend))
  columns(rows)
}

fn residue_row(plant: Plant, label: Str, blend: Blend) -> List<Text> {
  var row: List<Text> = [label]
  for sieve in 0..plant.sieves.openings.size { row.push(residue(blend, sieve)) }
  row
}

fn residue(blend: Blend, sieve: Size) -> Text { percent(blend.residue(sieve), blend.total()) }

fn percent(part: Mass, total: Mass) -> Text {
  if total == 0 { "-" } else { (100.0 * F64(part) / F64(total)).to_fixed(2) }
}

fn kwh_per_ton(plant: Plant, seconds: Size, ground: Mass) -> Text {
  if ground == 0 { return "-" }
  kwh = to_float(plant.power_kw) * F64(seconds) / 3600.0
  (kwh / tons(ground)).to_fixed(2)
}

fn tons(mass: Mass) -> F64 { F64(mass) / F64(ton) }

fn plain(number: Hundredths) -> Text { number.text().without_trailing_zeros() }

fn duration(seconds: Size) -> Text {
  parts = [(seconds / 3600, "h"), (seconds / 60 % 60, "min"), (seconds % 60, "s")]
  shown = parts.filter(((count, _)) => count > 0).map(((count, unit)) => "{count} {unit}")
  if shown.is_empty() { "0 min" } else { shown.join(" ") }
}

test duration {
  0       => "0 min"
  138     => "2 min 18 s"
  3601    => "1 h 1 s"
  360_000 => "100 h"
}

fn facts(rows: [List<Text>]) -> Text { unicode.format_table(rows, []) }

// A table with labels on the left, and numbers after them.
fn columns(rows: [List<Text>]) -> Text {
  alignments = List.filled_by(rows[0].size, at => if at == 0 { Align.left } else { :right })
  unicode.format_table(rows, alignments)
}
