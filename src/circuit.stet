// The mill, the sieve and the return line, stepped a second at a time.
import ./blend { Blend }
import ./plant { FeedRate, Plant, Recipe, mass_per_second }
import ./stock { Stock }
import ./units { Mass, Share }

// A Stock for each of the plant's minerals.
pub type Circuit { pub readonly stocks: List<Stock> }

// What an operator would write down after a minute.
pub data Reading {
  // What's on its way back to the mill at the end of the minute.
  returned: Mass,
  // What passed the sieve during the minute.
  product: Blend,
}

// Every mineral has what it had at the start and so many seconds of this feed, and none is coarser.
pub spec fn Circuit.follows(self, start: Circuit, feed: Blend, seconds: Int) -> Bool {
  @stocks.size == start.stocks.size
    and @stocks.size == feed.minerals.size
    and every mineral, stock in @stocks {
      stock.follows(start.stocks[mineral], feed.minerals[mineral], seconds)
    }
}

pub spec fn Circuit.mass(self) -> Int { @stocks.sum(stock => stock.mass()) }

proof fn minerals_add_up(end: Circuit, start: Circuit, feed: Blend, seconds: Int, count: Int) {
  require end.follows(start, feed, seconds), 0 <= count <= end.stocks.size
  claim end.stocks[..count].sum(stock => stock.mass())
    == start.stocks[..count].sum(stock => stock.mass())
      + seconds * feed.minerals[..count].sum(masses => masses.sum())

  if count > 0 { minerals_add_up(end, start, feed, seconds, count - 1) }
}

pub fn Circuit.empty(plant: Plant) -> Circuit {
  claim result.stocks.size == plant.minerals.size
  claim every stock in result.stocks { stock.mass() == 0 }

  Circuit { stocks: List.filled(plant.minerals.size, Stock.empty(plant.sieves.class_count())) }
}

// Feeds a recipe for some minutes, and returns a Reading for each.
pub fn Circuit.run(
  edit self,
  plant: Plant,
  recipe: Recipe,
  rate: FeedRate,
  minutes: Size,
) -> List<Reading> {
  require @stocks.size == recipe.minerals.percents.size
  claim @follows(old self, Blend.feed(plant, recipe, mass_per_second(rate)), minutes * 60)
  claim @mass() == (old self).mass() + minutes * 60 * mass_per_second(rate)

  feed = Blend.feed(plant, recipe, mass_per_second(rate))
  sent_back = List.filled_by(plant.sieves.class_count(), class => {
    Share.percent(if class <= plant.cut { 100 } else { plant.bypass })
  })

  var readings = List<Reading>()
  for minute in 0..minutes {
    invariant @follows(old self, feed, minute * 60)

    before = @product()
    for second in 0..60 {
      invariant @follows(old self, feed, minute * 60 + second)

      @step(plant, feed, sent_back)
    }

    readings.push(Reading { returned: @returned(), product: @product().minus(before) })
  }

  proof minerals_add_up(self, old self, feed, minutes * 60, @stocks.size)
  readings
}

fn Circuit.step(edit self, plant: Plant, feed: Blend, sent_back: [Share]) {
  proved require @stocks.size == feed.minerals.size
  claim @follows(old self, feed, 1)

  arriving = Share.ratio(1, plant.return_seconds)
  for mineral, edit stock in @stocks { stock.take_in(feed.minerals[mineral], arriving) }

  // The mill is well mixed, so the same share of everything in it overflows.
  in_mill = @stocks.sum(stock => stock.mill.sum())
  if in_mill > plant.holdup_mass() {
    overflow = Share.ratio(in_mill - plant.holdup_mass(), in_mill)
    for edit stock in @stocks { stock.discharge(overflow, sent_back) }
  }

  for mineral, edit stock in @stocks { stock.grind(plant.minerals[mineral].breakages) }
}

fn Circuit.returned(self) -> Mass { @stocks.sum(stock => stock.returning.sum()) }

fn Circuit.product(self) -> Blend { Blend { minerals: @stocks.map(stock => stock.product) } }
