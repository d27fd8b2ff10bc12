// Puts results into words and tables. Floats are used here only to show them.
// Each command's report is a part of this module, and this file has what they share.
part report/batch, report/change, report/plan, report/recommend, report/run

import unicode { Align }
import ./batch { Batch }
import ./blend { Blend }
import ./changeover { Changeover, Stage }
import ./circuit { Reading }
import ./hint { Hint }
import ./order { Outcome, Warning }
import ./plan { Balance, NoRate, Plan }
import ./plant { Hours, Plant, Recipe }
import ./recommend { Advice, Attempt, Cutback }
import ./runaway
import ./tolerance { Tolerance, to_points }
import ./trial { Trial }
import ./units { Hundredths, Mass, to_float, ton }
import ./works { Part }

// The figures for the run's last minute.
fn end_of_run(plant: Plant, recipe: Recipe, trial: Trial) -> List<List<Text>> {
  product = trial.last().product
  returned = returned_rate(plant, trial.last())
  circulating = (100.0 * returned / to_float(trial.rate)).to_fixed(0)
  var rows: List<List<Text>> = [
    ["At the end", trial.verdict.words],
    ["Runaway limit", runaway_limit(plant, recipe)],
    ["Returned load", "{returned.to_fixed(2)} t/h, {circulating}% of the feed"],
  ]
  if trial.minutes_to_overflow(plant) is some(minutes) {
    rows.push(["Return line", "overflows after {duration(minutes * 60)}"])
  }

  if product.total() == 0 { return rows + [["Product", "none"]] }
  rows + [
    ["Product", "{product_rate(trial.last()).to_fixed(2)} t/h"],
    ["Residue", judged_residue(recipe, product)],
    ["Target", target(plant, recipe)],
    ["Grinding time", time_in_mill(trial, plant.holdup_mass(), product.total())],
    ["Energy", "{kwh_per_ton(plant, 60, product.total())} kWh/t"],
  ]
}

// The mean over all passes through the mill. Little's law only gives it for a steady circuit.
fn time_in_mill(trial: Trial, held: Mass, leaving_per_minute: Mass) -> Text {
  if trial.verdict is not :steady or leaving_per_minute == 0 { return "-" }
  "{(F64(held) / F64(leaving_per_minute)).to_fixed(1)} min"
}

fn runaway_limit(plant: Plant, recipe: Recipe) -> Text {
  if runaway.is_certain(plant, recipe) { return "0 t/h, since some coarse material never breaks" }
  limit = runaway.limit(plant, recipe)
  if limit.is_finite() {
    "{limit.to_fixed(2)} t/h"
  } else {
    "none, since all the feed passes the cut"
  }
}

// The residue on each sieve, for each mineral and for the whole blend.
fn fineness(plant: Plant, blend: Blend) -> Text {
  heading: List<Text> = ["Residue, % over"]
  var rows: List<List<Text>> = [heading + plant.sieves.openings.map(opening => "{opening} µm")]
  for at, mineral in plant.minerals { rows.push(residue_row(plant, mineral.name, blend.only(at))) }

  rows.push(residue_row(plant, "all together", blend))
  columns(rows)
}

fn residue_row(plant: Plant, label: Str, blend: Blend) -> List<Text> {
  var row: List<Text> = [label]
  for sieve in 0..plant.sieves.openings.size { row.push(residue(blend, sieve)) }
  row
}

fn judged_residue(recipe: Recipe, product: Blend) -> Text {
  outcome = if product.meets(recipe.target) { "meets" } else { "misses" }
  "{residue(product, recipe.target.sieve)}%, which {outcome} the target"
}

fn residue(blend: Blend, sieve: Size) -> Text { percent(blend.residue(sieve), blend.total()) }

fn target(plant: Plant, recipe: Recipe) -> Text {
  "at most {plain(recipe.target.residue)}% over {plant.sieves.openings[recipe.target.sieve]} µm"
}

// In tons an hour.
fn returned_rate(plant: Plant, reading: Reading) -> F64 {
  tons(reading.returned) * 3600.0 / F64(plant.return_seconds)
}

// In tons an hour.
fn product_rate(reading: Reading) -> F64 { tons(reading.product.total()) * 60.0 }

fn kwh_per_ton(plant: Plant, seconds: Size, ground: Mass) -> Text {
  kwh = to_float(plant.power_kw) * F64(seconds) / 3600.0
  (kwh / tons(ground)).to_fixed(2)
}

fn percent(part: Mass, total: Mass) -> Text {
  if total == 0 { "-" } else { (100.0 * F64(part) / F64(total)).to_fixed(2) }
}

fn tons(mass: Mass) -> F64 { F64(mass) / F64(ton) }

fn plain(number: Hundredths) -> Text { number.text().without_trailing_zeros() }

// The times to list. A circuit changes fastest at first, so they double until the last one.
fn doubling_minutes(last: Size) -> List<Size> {
  var times = List<Size>(), minutes = 15
  while minutes < last {
    times.push(minutes)
    minutes *= 2
  }

  times + [last]
}

fn duration(seconds: Size) -> Text {
  parts = [(seconds / 3600, "h"), (seconds / 60 % 60, "min"), (seconds % 60, "s")]
  shown = parts.filter(((count, _)) => count > 0).map(((count, unit)) => "{count} {unit}")
  if shown.is_empty() { "0 min" } else { shown.join(" ") }
}

test duration {
  0       => "0 min"
  138     => "2 min 18 s"
  3601    => "1 h 1 s"
  360_000 => "100 h"
}

fn facts(rows: [List<Text>]) -> Text { unicode.format_table(rows, []) }

// A table with labels on the left, and numbers after them.
fn columns(rows: [List<Text>]) -> Text {
  alignments = List.filled_by(rows[0].size, at => if at == 0 { Align.left } else { :right })
  unicode.format_table(rows, alignments)
}
