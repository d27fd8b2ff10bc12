// The search for the highest feed rate that the circuit can keep up, and the margin under it.
import ./blend { Blend }
import ./circuit { Circuit, Reading }
import ./plant { FeedRate, Hours, Plant, Recipe, mass_per_second }
import ./runaway
import ./trial { Trial, Verdict, has_settled, has_stopped_growing, is_carried }
import ./units { Hundredths, hundred_percent }

// How far to stay under the highest rate, as a percentage of it.
pub type Margin = Hundredths where 0 <= it <= 50

pub type Objection = unsteady(Verdict) | overflows | too_coarse

// How the run at one rate ended.
pub data Attempt { rate: FeedRate, last: Reading, objection: Objection? }

fn Attempt.of(plant: Plant, recipe: Recipe, run: Trial) -> Attempt {
  Attempt { rate: run.rate, last: run.last(), objection: objection_to(plant, recipe, run) }
}

fn Attempt.was_too_fast(self) -> Bool { @objection is some(:overflows | :too_coarse) }

// `survey` has the rates that were tried in wide steps, from the highest down.
pub data Advice { survey: List<Attempt>, finding: Finding }

pub type Finding =
  // With no margin, the highest rate, and the next one up if there is one.
  | highest(run: Trial, next_up: Attempt?)
  // The rate that a margin leaves.
  | lowered(run: Trial, cutback: Cutback)
  // The rate that a margin leaves failed its own run, so none is recommended.
  | lowered_refused(attempt: Attempt, cutback: Cutback)
  // The search found no rate, or the margin left less than 0.01 t/h of it.
  | no_rate

// The run at the rate to use, if there is one.
pub fn Advice.recommended(self) -> read Trial? {
  match @finding {
    :highest(run, _) | :lowered(run, _) => run
    :lowered_refused(_, _) | :no_rate => none
  }
}

// A margin, and the rate that it was taken off.
pub data Cutback { margin: Margin, highest: FeedRate }

// A slower feed takes longer to settle, so the lowered rate has to pass a run of its own.
pub fn advise(plant: Plant, recipe: Recipe, hours: Hours, margin: Margin) -> Advice {
  spec searched = search(plant, recipe, hours)
  claim identical(result.survey, searched.survey)

  // With no margin, it's just what the search found.
  claim if margin == 0 {
    match result.finding {
      :highest(run, next_up) =>
        identical(searched.best, run) and identical(searched.refused, next_up)
      :no_rate => searched.best is none
      :lowered(_, _) | :lowered_refused(_, _) => false
    }
  }

  // It's the highest rate that keeps the margin.
  claim if result.recommended() is some(best) {
    searched.best is some(highest)
      and is_under_by(margin, best.rate.units, highest.rate.units)
      and not is_under_by(margin, best.rate.units + 1, highest.rate.units)
  }

  // A margin only leaves no rate if even 0.01 t/h is too high, or the lowered rate fails its run.
  claim if result.recommended() is none and searched.best is some(highest) {
    if lowered(highest.rate, margin) is some(rate) {
      objection_to(plant, recipe, trial.from_empty(plant, recipe, rate, hours)) is not none
    } else {
      not is_under_by(margin, 1, highest.rate.units)
    }
  }

  // No margin lets in a rate that the search would have refused.
  claim if result.recommended() is some(best) {
    feed = Blend.feed(plant, recipe, mass_per_second(best.rate))
    identical(best, trial.from_empty(plant, recipe, best.rate, hours))
      and is_safe(plant, recipe, best)
      and trial.load_levels_off(Circuit.empty(plant), plant, feed, hours * 60)
      and trial.never_overflows(Circuit.empty(plant), plant, feed, hours * 3600)
  }

  Search { survey, best, refused } = search(plant, recipe, hours)
  highest = take best else return Advice { survey, finding: :no_rate }
  if margin == 0 {
    return Advice { survey, finding: :highest(highest, refused) }
  }

  rate = lowered(highest.rate, margin) else return Advice { survey, finding: :no_rate }
  cutback = Cutback { margin, highest: highest.rate }
  run = trial.from_empty(plant, recipe, rate, hours)
  attempt = Attempt.of(plant, recipe, run)
  if attempt.objection is none {
    Advice { survey, finding: :lowered(run, cutback) }
  } else {
    Advice { survey, finding: :lowered_refused(attempt, cutback) }
  }
}

// The gap is at least the margin's share of the highest rate. Both are in hundredths of a t/h.
spec fn is_under_by(margin: Margin, rate: Int, highest: Int) -> Bool {
  (highest - rate) * 10_000 >= highest * margin.units
}

// Rounds down, and is none if that leaves nothing.
fn lowered(rate: FeedRate, margin: Margin) -> FeedRate? {
  FeedRate.of(Hundredths.units(rate.units * (hundred_percent - margin.units) / hundred_percent))
}

// What the search has found so far.
data Search {
  survey: List<Attempt> = [],
  best: Trial? = none,
  // The lowest rate that was refused above the best one.
  refused: Attempt? = none,
}

// Rates that are too low are refused as well, as they don't settle in time. So this steps down from
// the runaway limit until a rate is accepted, and only then narrows the gap by halves.
fn search(plant: Plant, recipe: Recipe, hours: Hours) -> Search {
  // What's recommended is a full run from empty at that very rate, and nothing between two runs.
  claim if result.best is some(best) {
    identical(best, trial.from_empty(plant, recipe, best.rate, hours))
  }

  claim if result.best is some(best) { is_safe(plant, recipe, best) }

  // What's really on its way back has stopped growing and always fitted, whatever the readings say.
  claim if result.best is some(best) {
    feed = Blend.feed(plant, recipe, mass_per_second(best.rate))
    trial.load_levels_off(Circuit.empty(plant), plant, feed, hours * 60)
      and trial.never_overflows(Circuit.empty(plant), plant, feed, hours * 3600)
  }

  // The search only stops when there's no rate left between the best one and a refused one.
  claim if result.best is some(best) and result.refused is some(next) {
    next.rate.units == best.rate.units + 1 and next.objection is not none
  }

  var found = Search {}, rate = highest_rate_to_try(plant, recipe)
  loop {
    invariant found.best is none
    invariant if found.refused is some(next) { rate < next.rate and next.objection is not none }

    attempt = found.try_rate(plant, recipe, rate, hours)
    found.survey.push(attempt)
    if attempt.objection is none or attempt.objection == :unsteady(:filling) { break }
    rate = step_down(rate) else break
  }

  // One step can pass over all the good rates, from too fast to too slow to settle. If there are
  // any, the slowest rate that settles is among them, since it's the finest and sends back least.
  if found.best is none
      and found.survey.last_where(attempt => attempt.was_too_fast()) is some(above)
      and slowest_steady_below(plant, recipe, above.rate, hours) is some(slowest) {
    found.refused = above
    _ = found.try_rate(plant, recipe, slowest, hours)
  }

  while found.untried_between() is some(between) {
    invariant if found.best is some(best) and found.refused is some(next) {
      best.rate < next.rate and next.objection is not none
    }

    // The best so far is always a run that could be recommended as it is.
    invariant if found.best is some(best) {
      identical(best, trial.from_empty(plant, recipe, best.rate, hours))
        and is_safe(plant, recipe, best)
    }

    _ = found.try_rate(plant, recipe, between, hours)
  }

  found
}

spec fn is_safe(plant: Plant, recipe: Recipe, run: Trial) -> Bool {
  opaque

  has_stopped_growing(run.readings)
    and has_settled(run.readings)
    and every reading in run.readings { is_carried(reading.peak, plant) }
    and not runaway.is_over_limit(plant, recipe, run.rate)
    and not runaway.is_short_of_level(plant, recipe, run.rate, run.last().returned)
    and run.last().product.is_fine_enough(recipe.target)
}

// The runaway limit, rounded up, if a FeedRate can be that high.
fn highest_rate_to_try(plant: Plant, recipe: Recipe) -> FeedRate {
  Hundredths.units((100.0 * runaway.limit(plant, recipe)).ceil().to_int_clamped(1, 100_000))
}

fn step_down(rate: FeedRate) -> FeedRate? { FeedRate.of(rate - rate.div(10, :up)) }

// `steady` settles in time, and the rate a step down from it doesn't.
fn slowest_steady_below(plant: Plant, recipe: Recipe, steady: FeedRate, hours: Hours) -> FeedRate? {
  claim if result is some(rate) { rate < steady }

  var low = try step_down(steady), high = steady
  while halfway(low, high) is some(rate) {
    is_steady = trial.from_empty(plant, recipe, rate, hours).verdict is :steady
    if is_steady { high = rate } else { low = rate }
  }

  if high < steady { high } else { none }
}

fn Search.try_rate(
  edit self,
  plant: Plant,
  recipe: Recipe,
  rate: FeedRate,
  hours: Hours,
) -> Attempt {
  spec tried = trial.from_empty(plant, recipe, rate, hours)
  claim if result.objection is none {
    identical(@best, tried) and is_safe(plant, recipe, tried)
  } else {
    identical(@best, old @best)
  }

  run = trial.from_empty(plant, recipe, rate, hours)
  attempt = Attempt.of(plant, recipe, run)
  if attempt.objection is none { @best = run } else { @refused = attempt }
  attempt
}

fn Search.untried_between(self) -> FeedRate? { halfway(try @best?.rate, try @refused?.rate) }

// It's none once the two are next to each other.
fn halfway(low: FeedRate, high: FeedRate) -> FeedRate? {
  if high - low > 0.01 { (low + high).div(2, :down) } else { none }
}

fn objection_to(plant: Plant, recipe: Recipe, run: Trial) -> Objection? {
  // Nothing else is held against a rate.
  claim (result is none)
    == (run.verdict is :steady
      and every reading in run.readings { is_carried(reading.peak, plant) }
      and run.last().product.is_fine_enough(recipe.target))

  if run.verdict is not :steady { return :unsteady(run.verdict) }
  if run.minutes_to_overflow(plant) is not none { return :overflows }
  if not run.last().product.meets(recipe.target) { return :too_coarse }
  none
}
