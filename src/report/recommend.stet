// The report of the `recommend` command.
part of report

pub fn of_advice(plant: Plant, recipe: Recipe, hours: Hours, advice: Advice, hint: Hint?) -> Text {
  var rows = List<List<Text>>()
  match advice.finding {
    :highest(run, next_up) => {
      rows.push(["Recommended", "{run.rate} t/h"])
      if next_up is some(next) { rows.push(["Next rate up", verdict_on(next)]) }
    }
    :lowered(run, cutback) => {
      rows.push(["Recommended", "{run.rate} t/h"])
      rows.push(["Margin", margin(cutback)])
    }
    :lowered_refused(attempt, cutback) => {
      rows.push(["Recommended", "none of the rates tried"])
      rows.push(["Margin", "{margin(cutback)} is {verdict_on(attempt)}"])
    }
    :no_rate => rows.push(["Recommended", "none of the rates tried"])
  }

  if advice.recommended() is some(run) {
    rows.append(end_of_run(plant, recipe, run))
  } else {
    rows.push(["Runaway limit", runaway_limit(plant, recipe)])
    rows.push(["Target", target(plant, recipe)])
  }

  if hint is some(given) { rows.push(["Hint", given.words]) }

  title = "Feed rate for {recipe.name}, from runs of {hours} h\n"
  [title, facts(rows), survey(plant, recipe, advice.survey)].join("\n")
}

fn verdict_on(attempt: Attempt) -> Text { "{attempt.rate} t/h: {how_it_ended(attempt)}" }

fn margin(cutback: Cutback) -> Text { "{plain(cutback.margin)}% under {cutback.highest} t/h" }

fn survey(plant: Plant, recipe: Recipe, attempts: [Attempt]) -> Text {
  var rows: List<List<Text>> = [["Feed, t/h", "Returned, t/h", "Residue, %", "At the end"]]
  for attempt in attempts {
    rows.push([
      attempt.rate.text(),
      returned_rate(plant, attempt.last).to_fixed(2),
      residue(attempt.last.product, recipe.target.sieve),
      how_it_ended(attempt),
    ])
  }

  unicode.format_table(rows, [:right, :right, :right])
}

fn how_it_ended(attempt: Attempt) -> Str {
  objection = attempt.objection else return "steady, and on target"
  match objection {
    :unsteady(verdict) => verdict.words
    :overflows => "return line overflows"
    :too_coarse => "product too coarse"
  }
}
