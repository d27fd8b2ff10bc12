// The mill, the sieve and the return line, stepped a second at a time.
import ./blend { Blend }
import ./plant { FeedRate, Plant, Recipe, mass_per_second }
import ./stock { Stock }
import ./units { Mass, Share }

// A Stock for each of the plant's minerals.
pub type Circuit { pub readonly stocks: List<Stock> }

// What an operator would write down after a minute.
pub data Reading {
  // What's on its way back to the mill at the end of the minute.
  returned: Mass,
  // What passed the sieve during the minute.
  product: Blend,
}

pub fn Circuit.empty(plant: Plant) -> Circuit {
  Circuit { stocks: List.filled(plant.minerals.size, Stock.empty(plant.sieves.class_count())) }
}

// Feeds a recipe for some minutes, and returns a Reading for each.
pub fn Circuit.run(
  edit self,
  plant: Plant,
  recipe: Recipe,
  rate: FeedRate,
  minutes: Size,
) -> List<Reading> {
  feed = Blend.feed(plant, recipe, mass_per_second(rate))
  sent_back = List.filled_by(plant.sieves.class_count(), class => {
    Share.percent(if class <= plant.cut { 100 } else { plant.bypass })
  })

  var readings = List<Reading>()
  for _ in 0..minutes {
    before = @product()
    for _ in 0..60 { @step(plant, feed, sent_back) }
    readings.push(Reading { returned: @returned(), product: @product().minus(before) })
  }

  readings
}

fn Circuit.step(edit self, plant: Plant, feed: Blend, sent_back: [Share]) {
  arriving = Share.ratio(1, plant.return_seconds)
  for mineral, edit stock in @stocks { stock.take_in(feed.minerals[mineral], arriving) }

  // The mill is well mixed, so the same share of everything in it overflows.
  in_mill = @stocks.sum(stock => stock.mill.sum())
  if in_mill > plant.holdup_mass() {
    overflow = Share.ratio(in_mill - plant.holdup_mass(), in_mill)
    for edit stock in @stocks { stock.discharge(overflow, sent_back) }
  }

  for mineral, edit stock in @stocks { stock.grind(plant.minerals[mineral].breakages) }
}

fn Circuit.returned(self) -> Mass { @stocks.sum(stock => stock.returning.sum()) }

fn Circuit.product(self) -> Blend { Blend { minerals: @stocks.map(stock => stock.product) } }
