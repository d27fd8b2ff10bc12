// Orders run back to back on one circuit, and where each mineral's feed ends up.
import ./blend { Blend }
import ./circuit { Circuit }
import ./order { Order, OrderTons, Outcome, fill }
import ./plant { FeedRate, Hours, Plant, mass_per_second }
import ./recommend { Margin }
import ./tolerance { Limits }
import ./units { Mass }
import ./works { Part, RecipeId, Works }

// The length of the runs that a plan's rates come from. A short plan still needs rates that can be
// kept up. In a long one, rates near the runaway limit would settle too, but they waste far more.
const usual_hours = 100

// An order as it's written, which may leave its rate to be recommended.
pub data Request { recipe: RecipeId, tons: OrderTons, rate: FeedRate? }

pub data NoRate { recipe: Text }

// One mineral's account, over the whole plan.
pub data Balance { fed: Mass, good: Mass, off_spec: Mass, in_circuit: Mass }

// An Outcome for each order, and a Balance for each of the plant's minerals.
pub data Plan { outcomes: List<Outcome>, balances: List<Balance> }

// Gives a recommended rate to each order that has none. That takes seconds, so it's done only once
// for each recipe.
pub fn with_rates(part: Part, requests: [Request], hours: Hours, margin: Margin) -> List<Order> {
  // An order keeps all that was written for it, whatever the margin.
  claim if succeeds {
    result.size == requests.size and every at, request in requests {
      result[at].recipe == part.recipe(request.recipe)
        and result[at].tons == request.tons
        and (request.rate is none or request.rate == result[at].rate)
    }
  }

  // Any other rate is the one that's recommended for its recipe, with this margin.
  claim if succeeds {
    every at, request in requests {
      request.rate is not none
        or recommended_rate(part.works, request.recipe, hours, margin) == result[at].rate
    }
  }

  claim if fails {
    any request in requests {
      request.rate is none and recommended_rate(part.works, request.recipe, hours, margin) is none
    }
  }

  var recommended = Map<RecipeId, FeedRate>()
  requests.map(request => {
    invariant every id, known in recommended {
      recommended_rate(part.works, id, hours, margin) == known
    }

    Request { recipe: id, tons, rate } = request
    recipe = part.recipe(id)
    if rate is some(given) { return Order { recipe, tons, rate: given } }
    if not recommended.has(id) {
      recommended[id] = recommended_rate(part.works, id, hours, margin)
        else fail NoRate { recipe: recipe.name }
    }

    Order { recipe, tons, rate: recommended[id] }
  })
}

fn recommended_rate(works: Works, id: RecipeId, hours: Hours, margin: Margin) -> FeedRate? {
  spec usual = rate_from_runs(works, id, 100, margin)
  spec longest = rate_from_runs(works, id, max(hours, 100), margin)

  // More time never raises the rate above the one from runs of 100 hours.
  claim if result is some(rate) and usual is some(cap) { rate <= cap }

  // It's one of the two, and only if the longer runs allow as much.
  claim if longest is some(highest) {
    result is some(rate) and rate <= highest and (rate == highest or rate == usual)
  } else {
    result is none
  }

  if hours <= usual_hours { return rate_from_runs(works, id, usual_hours, margin) }
  rate = try rate_from_runs(works, id, hours, margin)
  min(rate, rate_from_runs(works, id, usual_hours, margin) else rate)
}

// A search makes dozens of runs of one recipe. So it gets a plant of its own, as it does in the
// `recommend` command, and spends no time on the minerals that only the other orders have.
fn rate_from_runs(works: Works, id: RecipeId, hours: Hours, margin: Margin) -> FeedRate? {
  (plant, recipe) = works.alone(id)
  recommend.advise(plant, recipe, hours, margin).recommended()?.rate
}

// One second of an order's feed. It's none if that can't be worked out.
fn feed_for(plant: Plant, order: Order) -> Blend? {
  Blend.feed(plant, order.recipe, mass_per_second(order.rate))
}

// The circuit after each of these orders has been fed for its time, starting from `start`.
spec fn left_by(start: Circuit, plant: Plant, outcomes: [Outcome]) -> Circuit? {
  last = outcomes.last() else return start
  earlier = try left_by(start, plant, outcomes[..outcomes.size - 1])
  earlier.after(plant, try feed_for(plant, last.order), last.seconds)
}

// Each order's figures are true of the circuit as the earlier ones left it.
spec fn ran_in_turn(start: Circuit, plant: Plant, outcomes: [Outcome], limits: Limits) -> Bool {
  every at, outcome in outcomes {
    left_by(start, plant, outcomes[..at]) is some(circuit)
      and feed_for(plant, outcome.order) is some(feed)
      and outcome.is_graded_from(circuit, plant, feed, limits)
      and outcome.has_first_overflow(circuit, plant, feed)
  }
}

// How much of one mineral an order was fed, at its rate and for its time.
spec fn fed_during(plant: Plant, outcome: Outcome, mineral: Int) -> Int {
  outcome.seconds * (feed_for(plant, outcome.order)?.minerals.get(mineral)?.sum() else 0)
}

pub fn run(plant: Plant, orders: [Order], limits: Limits, hours: Hours) -> Plan {
  claim result.outcomes.size == orders.size
  claim every at, outcome in result.outcomes { outcome.order == orders[at] }
  claim ran_in_turn(Circuit.empty(plant), plant, result.outcomes, limits)

  // It keeps to the time available, and uses all of it before it leaves an order short.
  spec seconds = result.outcomes.sum(outcome => outcome.seconds)
  claim seconds <= hours * 3600
  claim seconds == hours * 3600 or every outcome in result.outcomes { outcome.has_its_tons() }

  // Each mineral's feed is all accounted for, and its figures are the orders' own.
  claim result.balances.size == plant.minerals.size
  claim every mineral, balance in result.balances {
    balance.fed == balance.good + balance.off_spec + balance.in_circuit
      and balance.fed == result.outcomes.sum(outcome => fed_during(plant, outcome, mineral))
      and balance.has_product_of(result.outcomes, mineral)
  }

  var circuit = Circuit.empty(plant), outcomes = List<Outcome>(), seconds_left = hours * 3600
  spec start = circuit
  for order in orders {
    invariant left_by(start, plant, outcomes) == circuit
    invariant 0 <= seconds_left == hours * 3600 - outcomes.sum(outcome => outcome.seconds)
    invariant every mineral in 0..circuit.stocks.size {
      circuit.made_of(mineral) == outcomes.sum(outcome => outcome.made_of(mineral))
        and circuit.stocks[mineral].mass()
          == outcomes.sum(outcome => fed_during(plant, outcome, mineral))
    }

    outcome = fill(edit circuit, plant, order, limits, seconds_left)
    seconds_left -= outcome.seconds
    outcomes.push(outcome)
  }

  balances = List.filled_by(circuit.stocks.size, mineral => balance(circuit, outcomes, mineral))
  Plan { outcomes, balances }
}

spec fn Balance.has_product_of(self, outcomes: [Outcome], mineral: Int) -> Bool {
  @good == outcomes.sum(outcome => outcome.good.get(mineral) else 0)
    and @good + @off_spec == outcomes.sum(outcome => outcome.made_of(mineral))
}

fn balance(circuit: Circuit, outcomes: [Outcome], mineral: Size) -> Balance {
  claim result.has_product_of(outcomes, mineral)
  claim result.fed == circuit.stocks[mineral].mass()
  claim result.fed == circuit.made_of(mineral) + result.in_circuit

  stock = circuit.stocks[mineral]
  Balance {
    fed: stock.fed.sum(),
    good: outcomes.sum(outcome => outcome.good[mineral]),
    off_spec: outcomes.sum(outcome => outcome.mixed[mineral] + outcome.coarse[mineral]),
    in_circuit: stock.mill.sum() + stock.returning.sum(),
  }
}
