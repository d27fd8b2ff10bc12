// The report of the `plan` command.
part of report

pub fn of_no_rate(no_rate: NoRate) -> Text { "No rate can be recommended for {no_rate.recipe}\n" }

pub fn of_plan(part: Part, plan: Plan) -> Text {
  var warnings = ""
  for at, outcome in plan.outcomes {
    for warning in outcome.warnings(part.plant) {
      warnings.add("Order {at + 1}: {wording(warning)}\n")
    }
  }

  var parts: List<Text> = [order_table(part.plant, plan.outcomes), plan_balance(part, plan)]
  if not warnings.is_empty() { parts.push(warnings) }
  parts.join("\n")
}

fn wording(warning: Warning) -> Text {
  match warning {
    :runs_away => "runs away"
    :overflows(minutes) => "return line overflows after {duration(minutes * 60)}"
    :not_filled => "not filled"
  }
}

fn order_table(plant: Plant, outcomes: [Outcome]) -> Text {
  var rows: List<List<Text>> = [
    ["Order", "Feed, t/h", "Time", "Good, t", "Mixed, t", "Coarse, t", "kWh/good t"],
  ]
  for at, outcome in outcomes {
    label = "{at + 1} {outcome.order.recipe.name}"
    rows.push(order_row(plant, label, outcome.order.rate.text(), outcomes[at..=at]))
  }

  rows.push(order_row(plant, "total", "-", outcomes))
  columns(rows)
}

// The figures for these orders together.
fn order_row(plant: Plant, label: Str, rate: Str, outcomes: [Outcome]) -> List<Text> {
  seconds = outcomes.sum(outcome => outcome.seconds)
  good = outcomes.sum(outcome => outcome.good.sum())
  [
    label,
    rate,
    duration(seconds),
    tons(good).to_fixed(2),
    tons(outcomes.sum(outcome => outcome.mixed.sum())).to_fixed(2),
    tons(outcomes.sum(outcome => outcome.coarse.sum())).to_fixed(2),
    if good == 0 { "-" } else { kwh_per_ton(plant, seconds, good) },
  ]
}

fn plan_balance(part: Part, plan: Plan) -> Text {
  var rows: List<List<Text>> = [["Mineral", "Fed, t", "Good, t", "Off spec, t", "In circuit, t"]]
  names = part.listed_names()
  unfed = Balance { fed: 0, good: 0, off_spec: 0, in_circuit: 0 }
  for at, balance in part.as_listed(plan.balances, unfed) {
    var row: List<Text> = [names[at]]
    for mass in [balance.fed, balance.good, balance.off_spec, balance.in_circuit] {
      row.push(tons(mass).to_fixed(3))
    }

    rows.push(row)
  }

  columns(rows)
}
