// What to suggest when `recommend` has no rate to give, or `change` has no time.
import big { Integer }
import ./changeover { Changeover, Stage }
import ./plant { Hours, Plant, Recipe, max_hours }
import ./recommend { Advice, Attempt }
import ./runaway
import ./units { Percent, hundred_percent }

pub table Hint    | words: Str {
  run_longer      | "a longer run (--hours) may settle"
  ask_recommend   | "recommend finds a rate that settles"
  nothing_settles | "no rate settles, since some coarse material never breaks"
}

pub fn for_advice(plant: Plant, recipe: Recipe, hours: Hours, advice: Advice) -> Hint? {
  tried = match advice.finding {
    :highest(_, _) | :lowered(_, _) => return none
    :lowered_refused(lowered, _) => advice.survey + [lowered]
    :no_rate => copy advice.survey
  }

  if not tried.any(attempt => needed_more_time(attempt)) { return none }
  if hours < max_hours and can_meet_target(plant, recipe) { :run_longer } else { none }
}

// The targets play no part here, since the mixed output doesn't depend on them.
pub fn for_change(plant: Plant, from: Stage, to: Stage, hours: Hours, change: Changeover) -> Hint? {
  if change.mixed is not none { return none }
  if [from, to].any(stage => runaway.is_certain(plant, stage.recipe)) { return :nothing_settles }
  if change.before.verdict is :runs_away or change.after.verdict is :runs_away {
    return :ask_recommend
  }

  if hours < max_hours { :run_longer } else { none }
}

fn needed_more_time(attempt: Attempt) -> Bool {
  attempt.objection is some(:unsteady(verdict)) and verdict is not :runs_away
}

// Whether endless grinding would meet the target. All that it leaves on the sieves is what reaches
// a class that never breaks. That can be exactly the target, so it's worked out in whole numbers.
fn can_meet_target(plant: Plant, recipe: Recipe) -> Bool {
  // This divides evenly by the recipe, then by the feed's sizes, and then at each sieve.
  total = Integer.from_int(hundred_percent).pow(2 + plant.sieves.openings.size)
  var residue = Integer.from_int(0)
  for at, mineral in plant.minerals {
    fed = part_of(total, recipe.minerals.percents[at])
    var reaching = mineral.feed.percents.map(percent => part_of(fed, percent))
    for class, breaking in mineral.breakages[..=recipe.target.sieve] {
      mass = reaching[class]
      if breaking.rate == 0 {
        residue = residue.add(mass)
      } else {
        for below, edit finer in reaching[class + 1..] {
          finer = finer.add(part_of(mass, breaking.fragments.percents[below]))
        }
      }
    }
  }

  residue.compare(part_of(total, recipe.target.residue)) <= 0
}

fn part_of(amount: Integer, percent: Percent) -> Integer {
  amount.mul_int(percent.units).div_rounded(Integer.from_int(hundred_percent), :down)
    else panic("100% isn't 0")
}
