// The `grind` command: reads a plant file, answers one question about it, and prints the report.
import cli
import io
import system
import ./batch
import ./changeover { Stage }
import ./hint
import ./orders_file
import ./plan
import ./plant { Hours }
import ./plant_file
import ./recommend
import ./report
import ./sections { Mistake }
import ./trial
import ./units { Hundredths, parse_hundredths }
import ./works { Works }

// Predicts how a mill with a returning sieve grinds a blend of minerals.
data Options {
  plant: cli.File,
  hours: Hours = 100,  // how long to simulate, or the time available for a plan
  command: Command,
}

type Command =
  | batch(recipe: Text)      // time one closed batch to the target fineness
  | run(recipe: Text, Feed)  // feed the circuit at one rate, starting empty
  // find the highest feed rate that settles and meets the target
  | recommend(recipe: Text, Caution)
  | change(from: Text, to: Text, Switch)  // time the mixed output after a change of recipe
  | plan(orders: cli.File, Planning)      // run a file of orders back to back

data Feed {
  rate: RateOption,  // the fresh feed, in tons an hour
}

data Caution {
  margin: MarginOption = 0,  // the percentage to stay under the highest rate
}

data Switch {
  rate: RateOption,                  // the fresh feed, in tons an hour
  new_rate: RateOption?,             // the feed after the change, if it differs
  tolerance: ToleranceOption = 0.5,  // percentage points that a mineral may be off its recipe
}

data Planning {
  tolerance: ToleranceOption = 0.5,  // percentage points that a mineral may be off its recipe
  margin: MarginOption = 0,          // as for recommend, in each order that has no rate
}

// A number in an option, which is read as strictly as one in the file.
type Figure = Decimal(2)
type RateOption = Figure where 0.01 <= it <= 1000
type ToleranceOption = Figure where 0.01 <= it <= 100
type MarginOption = Figure where 0 <= it <= 50

Figure is Shown {
  fn text(self) -> Text { @value().text() }
}

Figure is FromText {
  misfit = "has to be a number, with up to 2 places after a point"
  fn read(text: Str) -> Figure? { Figure.units((try parse_hundredths(text)).units) }
}

fn Figure.value(self) -> Hundredths { Hundredths.units(@units) }

Options is cli.Cli { plant as "PLANT", command as "COMMAND" }
Feed is cli.Cli { rate as "--rate N" }
Caution is cli.Cli { margin as "--margin N" }
Planning is cli.Cli { tolerance as "--tolerance N", margin as "--margin N" }

Switch is cli.Cli {
  rate as "--rate N", new_rate as "--new-rate N", tolerance as "--tolerance N"
}

// `is_found` is false if the report has to say that there's no such time or rate, or if it warns
// that a plan won't work.
data Answer { report: Text, is_found: Bool }

fn answer(works: Works, command: Command, hours: Hours) -> Answer {
  match command {
    :batch(name) => {
      (plant, recipe) = works.alone(works.find_recipe(name))
      ground = batch.grind(plant, recipe, hours)
      Answer { report: report.of_batch(plant, recipe, ground), is_found: ground.is_done }
    }
    :run(name, feed) => {
      (plant, recipe) = works.alone(works.find_recipe(name))
      run = trial.from_empty(plant, recipe, feed.rate.value(), hours)
      Answer { report: report.of_run(plant, recipe, run), is_found: true }
    }
    :recommend(name, caution) => {
      (plant, recipe) = works.alone(works.find_recipe(name))
      advice = recommend.advise(plant, recipe, hours, caution.margin.value())
      suggestion = hint.for_advice(plant, recipe, hours, advice)
      is_found = advice.recommended() is not none
      Answer { report: report.of_advice(plant, recipe, hours, advice, suggestion), is_found }
    }
    :change(old_name, new_name, switch) => answer_change(works, old_name, new_name, switch, hours)
    :plan(file, planning) => answer_plan(works, io.read_text(file.path()), planning, hours)
  }
}

fn answer_change(
  works: Works,
  old_name: Str,
  new_name: Str,
  switch: Switch,
  hours: Hours,
) -> Answer {
  (old_id, new_id) = (works.find_recipe(old_name), works.find_recipe(new_name))
  part = works.part([old_id, new_id])
  from = Stage { recipe: part.recipe(old_id), rate: switch.rate.value() }
  to = Stage { recipe: part.recipe(new_id), rate: (switch.new_rate else switch.rate).value() }
  tolerance = switch.tolerance.value()
  change = changeover.run(part.plant, from, to, part.limits(tolerance), hours)
  suggestion = hint.for_change(part.plant, from, to, hours, change)
  is_found = change.mixed is not none
  Answer { report: report.of_change(part, from, to, tolerance, change, suggestion), is_found }
}

fn answer_plan(works: Works, orders_text: Str, planning: Planning, hours: Hours) -> Answer {
  requests = orders_file.read(orders_text, works)
  part = works.part(requests.map(request => request.recipe))
  orders = plan.with_rates(part, requests, hours, planning.margin.value()) catch no_rate {
    return Answer { report: report.of_no_rate(no_rate), is_found: false }
  }

  planned = plan.run(part.plant, orders, part.limits(planning.tolerance.value()), hours)
  is_found = planned.outcomes.all(outcome => outcome.warnings(part.plant).is_empty())
  Answer { report: report.of_plan(part, planned), is_found }
}

fn complain(exit_code: u8, message: Str) -> u8 {
  io.report(exit_code, "grind: {system.unquoted_line(message)}")
}

fn refuse(file: cli.File, mistake: Mistake) -> u8 {
  line = if mistake.line is some(number) { ":{number}" } else { "" }
  complain(2, "{file.text()}{line}: {mistake.message}")
}

fn main() -> u8 {
  options = cli.read<Options>("grind") catch e { return cli.report(e) }
  text = io.read_text(options.plant.path()) catch e { return complain(2, e.unquoted()) }
  works = plant_file.read(text) catch mistake { return refuse(options.plant, mistake) }
  result = answer(works, options.command, options.hours) catch e {
    return match e {
      Mistake(mistake) if options.command is :plan(orders, _) => refuse(orders, mistake)
      Mistake(mistake) => refuse(options.plant, mistake)
      io.Error(error) => complain(2, error.unquoted())
    }
  }

  io.with_stdout(add => add(result.report)) catch e { return complain(3, "output was lost: {e}") }
  if result.is_found { 0 } else { 1 }
}
