// A run of the circuit at one feed rate, and the verdict on how it ended.
import ./blend { Blend }
import ./circuit { Circuit, Reading }
import ./plant { FeedRate, Hours, Plant, Recipe, mass_per_second }
import ./runaway
import ./units { Mass, milligram, ton }

pub table Verdict | words: Str {
  runs_away       | "runs away"
  filling         | "mill still filling"
  growing         | "load still growing"
  settling        | "not yet settled"
  steady          | "steady"
}

// One for each minute.
pub type Readings = List<Reading> where it.size > 0

pub type Trial {
  pub readonly rate: FeedRate,
  pub readonly readings: Readings,
  // As the run left it.
  pub readonly circuit: Circuit,
  pub readonly verdict: Verdict,
}
  claim if @verdict is :steady { has_stopped_growing(@readings) and has_settled(@readings) }

// The returned load ends no more than 0.01% and a milligram above any reading in the last quarter.
pub spec fn has_stopped_growing(readings: [Reading]) -> Bool {
  every minute in readings.size * 3 / 4..readings.size {
    earlier = readings[minute].returned
    (readings[readings.size - 1].returned - earlier - 1000) * 10_000 <= earlier
  }
}

// The same of the return line itself, after each minute of a run from `start`.
pub spec fn load_levels_off(start: Circuit, plant: Plant, feed: Blend, minutes: Int) -> Bool {
  start.after(plant, feed, minutes * 60) is some(end) and every minute in minutes * 3 / 4..minutes {
    start.after(plant, feed, minute * 60 + 60) is some(earlier)
      and (end.load() - earlier.load() - 1000) * 10_000 <= earlier.load()
  }
}

// In the last quarter, every reading's returned load is within 0.01% and a milligram of the last
// one's. So is its product, with the differences in every class of every mineral added up.
pub spec fn has_settled(readings: [Reading]) -> Bool {
  every minute in readings.size * 3 / 4..readings.size {
    earlier = readings[minute]
    last = readings[readings.size - 1]
    ((earlier.returned - last.returned).abs() - 1000) * 10_000 <= last.returned
      and (earlier.product.difference(last.product) - 1000) * 10_000 <= last.product.mass()
  }
}

// Something left the mill in the last minute, or is on its way back.
spec fn has_filled(readings: [Reading]) -> Bool {
  readings.last() is some(last) and (last.product.mass() > 0 or last.returned > 0)
}

// It ran for the whole time, and its readings and its circuit are what the steps gave.
pub spec fn Trial.is_run_of(self, start: Circuit, plant: Plant, feed: Blend, hours: Int) -> Bool {
  @readings.size == hours * 60
    and start.gives(plant, feed, @readings)
    and start.after(plant, feed, hours * 3600) == @circuit
}

pub fn from_empty(plant: Plant, recipe: Recipe, rate: FeedRate, hours: Hours) -> Trial {
  claim result.rate == rate
  spec feed = Blend.feed(plant, recipe, mass_per_second(rate))
  claim result.circuit.follows(Circuit.empty(plant), feed, hours * 3600)
  claim result.is_run_of(Circuit.empty(plant), plant, feed, hours)
  claim if result.verdict is :steady {
    load_levels_off(Circuit.empty(plant), plant, feed, hours * 60)
  }

  claim if result.minutes_to_overflow(plant) is none {
    never_overflows(Circuit.empty(plant), plant, feed, hours * 3600)
  }

  // The mass balance adds up to the feed rate times the hours, less under a microgram a second.
  claim 0 <= hours * rate.units * (ton / 100) - result.circuit.mass() < hours * 3600

  from_circuit(Circuit.empty(plant), plant, recipe, rate, hours)
}

pub fn from_circuit(
  take circuit: Circuit,
  plant: Plant,
  recipe: Recipe,
  rate: FeedRate,
  hours: Hours,
) -> Trial {
  claim result.rate == rate
  spec feed = Blend.feed(plant, recipe, mass_per_second(rate))
  claim result.circuit.follows(old circuit, feed, hours * 3600)
  claim result.circuit.mass() == (old circuit).mass() + hours * 3600 * mass_per_second(rate)
  claim result.is_run_of(old circuit, plant, feed, hours)
  claim (result.verdict is :runs_away) == runaway.is_over_limit(plant, recipe, rate)
  claim if result.verdict is :steady {
    not runaway.is_short_of_level(plant, recipe, rate, result.last().returned)
  }

  claim if result.minutes_to_overflow(plant) is none {
    never_overflows(old circuit, plant, feed, hours * 3600)
  }

  readings = circuit.run(plant, recipe, rate, hours * 60)
  verdict = verdict_on(plant, recipe, rate, readings)
  Trial { rate, readings, circuit, verdict }
}

// Readings can't show growth that's slow enough, so the balance has to agree with them.
fn verdict_on(plant: Plant, recipe: Recipe, rate: FeedRate, readings: Readings) -> Verdict {
  if runaway.is_over_limit(plant, recipe, rate) { return :runs_away }
  load = readings[readings.size - 1].returned
  match judge(readings) {
    :steady if runaway.is_short_of_level(plant, recipe, rate, load) => :growing
    seen => seen
  }
}

pub fn Trial.last(self) -> read Reading {
  claim @readings.last() == result

  @readings[@readings.size - 1]
}

// Only the last quarter counts, since every run begins by changing.
fn judge(readings: Readings) -> Verdict {
  claim (result is :steady)
    == (has_filled(readings) and has_stopped_growing(readings) and has_settled(readings))
  claim result is not :runs_away

  recent = readings[readings.size * 3 / 4..]
  last = readings[readings.size - 1]
  if last.product.total() == 0 and last.returned == 0 { return :filling }
  if recent.any(reading => last.returned - reading.returned > slack(reading.returned)) {
    return :growing
  }

  if recent.all(reading => is_alike(reading, last)) { :steady } else { :settling }
}

// A level load isn't enough. If little is sent back, the product can still be drifting.
fn is_alike(reading: Reading, last: Reading) -> Bool {
  (reading.returned - last.returned).abs() <= slack(last.returned)
    and reading.product.distance(last.product) <= slack(last.product.total())
}

// How far a mass may move and still count as level.
fn slack(mass: Mass) -> Mass { mass / 10_000 + milligram }

// This load comes back no faster than the return line can carry it, to the microgram an hour.
pub spec fn is_carried(load: Int, plant: Plant) -> Bool {
  capacity = plant.return_capacity else return true
  load * 3600 < (capacity.units * ton / 100 + 1) * plant.return_seconds
}

pub fn overflows(load: Mass, plant: Plant) -> Bool {
  claim result == not is_carried(load, plant)

  capacity = plant.return_capacity else return false
  i128(load) * 3600 / plant.return_seconds > i128(capacity.units) * (ton / 100)
}

// The return line can carry its load after every step of a run from `start`.
pub spec fn never_overflows(start: Circuit, plant: Plant, feed: Blend, seconds: Int) -> Bool {
  every second in 0..seconds {
    start.after(plant, feed, second + 1) is some(circuit) and is_carried(circuit.load(), plant)
  }
}

// How long the returned load takes to exceed what the return line can carry, to the minute above.
pub fn Trial.minutes_to_overflow(self, plant: Plant) -> Size? {
  claim (result is none) == every reading in @readings { is_carried(reading.peak, plant) }
  claim if result is some(minutes) {
    1 <= minutes <= @readings.size
      and not is_carried(@readings[minutes - 1].peak, plant)
      and every earlier in 0..minutes - 1 { is_carried(@readings[earlier].peak, plant) }
  }

  minute = try @readings.find_where(reading => overflows(reading.peak, plant))
  minute + 1
}
