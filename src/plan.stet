// Orders run back to back on one circuit, and where each mineral's feed ends up.
import ./changeover { Tolerance }
import ./circuit { Circuit }
import ./order { Order, Outcome, fill }
import ./orders_file { Request }
import ./plant { FeedRate, Hours, Plant }
import ./recommend
import ./units { Mass }

// A short plan still needs rates that can be kept up.
const least_hours_to_recommend = 100

pub data NoRate { recipe: Text }

// One mineral's account, over the whole plan.
pub data Balance { fed: Mass, good: Mass, off_spec: Mass, in_circuit: Mass }

// An Outcome for each order, and a Balance for each of the plant's minerals.
pub data Plan { outcomes: List<Outcome>, balances: List<Balance> }

// Gives a recommended rate to each order that has none. A search takes seconds, so each recipe gets
// only one.
pub fn with_rates(plant: Plant, requests: [Request], hours: Hours) -> List<Order> {
  var recommended = Map<Text, FeedRate>()
  requests.map(request => {
    Request { recipe, tons, rate } = request
    if rate is some(given) { return Order { recipe, tons, rate: given } }
    if not recommended.has(recipe.name) {
      best = recommend.search(plant, recipe, max(hours, least_hours_to_recommend)).best
        else fail NoRate { recipe: recipe.name }
      recommended[recipe.name] = best.rate
    }

    Order { recipe, tons, rate: recommended[recipe.name] }
  })
}

pub fn run(plant: Plant, orders: [Order], tolerance: Tolerance, hours: Hours) -> Plan {
  var circuit = Circuit.empty(plant), outcomes = List<Outcome>(), seconds_left = hours * 3600
  for order in orders {
    outcome = fill(edit circuit, plant, order, tolerance, seconds_left)
    seconds_left -= outcome.seconds
    outcomes.push(outcome)
  }

  balances = List.filled_by(circuit.stocks.size, mineral => balance(circuit, outcomes, mineral))
  Plan { outcomes, balances }
}

fn balance(circuit: Circuit, outcomes: [Outcome], mineral: Size) -> Balance {
  stock = circuit.stocks[mineral]
  Balance {
    fed: stock.fed.sum(),
    good: outcomes.sum(outcome => outcome.good[mineral]),
    off_spec: outcomes.sum(outcome => outcome.mixed[mineral] + outcome.coarse[mineral]),
    in_circuit: stock.mill.sum() + stock.returning.sum(),
  }
}
