// The mill, the sieve and the return line, stepped a second at a time.
import ./blend { Blend }
import ./plant { FeedRate, Plant, Recipe, mass_per_second }
import ./stock { Stock }
import ./units { Mass, Share, coarsest }

// A Stock for each of the plant's minerals.
pub type Circuit { pub readonly stocks: List<Stock> }

// What an operator would write down after a minute.
pub data Reading {
  // What's on its way back to the mill at the end of the minute.
  returned: Mass,
  // The most that was on its way back after any second of the minute.
  peak: Mass,
  // What passed the sieve during the minute.
  product: Blend,
}

// Every mineral has what it had at the start and so many seconds of this feed, and none is coarser.
pub spec fn Circuit.follows(self, start: Circuit, feed: Blend, seconds: Int) -> Bool {
  @stocks.size == start.stocks.size
    and @stocks.size == feed.minerals.size
    and every mineral, stock in @stocks {
      stock.follows(start.stocks[mineral], feed.minerals[mineral], seconds)
    }
}

pub spec fn Circuit.mass(self) -> Int { @stocks.sum(stock => stock.mass()) }

proof fn minerals_add_up(end: Circuit, start: Circuit, feed: Blend, seconds: Int, count: Int) {
  require end.follows(start, feed, seconds), 0 <= count <= end.stocks.size
  claim end.stocks[..count].sum(stock => stock.mass())
    == start.stocks[..count].sum(stock => stock.mass())
      + seconds * feed.minerals[..count].sum(masses => masses.sum())

  if count > 0 { minerals_add_up(end, start, feed, seconds, count - 1) }
}

pub fn Circuit.empty(plant: Plant) -> Circuit {
  claim result.stocks.size == plant.minerals.size
  claim every stock in result.stocks { stock.mass() == 0 }

  Circuit { stocks: List.filled(plant.minerals.size, Stock.empty(plant.sieves.class_count())) }
}

// The returned load: all that's on its way back, of every mineral and size.
pub spec fn Circuit.load(self) -> Int { @stocks.sum(stock => stock.returning.sum()) }

// The circuit as it would be after so many steps, with no readings taken. A step that panics gives
// none.
pub spec fn Circuit.after(self, plant: Plant, feed: Blend, seconds: Int) -> Circuit? {
  if seconds <= 0 { return self }
  earlier = try @after(plant, feed, seconds - 1)
  earlier.stepped(plant, feed)
}

fn Circuit.stepped(self, plant: Plant, feed: Blend) -> Circuit? {
  var next = copy self
  next.step(plant, feed, shares_sent_back(plant))
  next
}

// Each mineral's product in one second of a run that starts from this circuit, counting from 0.
pub spec fn Circuit.made_in(self, plant: Plant, feed: Blend, second: Int) -> [Int]? {
  (try @after(plant, feed, second + 1)).made_since(try @after(plant, feed, second))
}

pub spec fn Circuit.made_since(self, earlier: Circuit) -> [Int] {
  range_list(0, @stocks.size).map(mineral => @made_of(mineral) - earlier.made_of(mineral))
}

pub spec fn Circuit.made_of(self, mineral: Int) -> Int {
  if 0 <= mineral < @stocks.size { @stocks[mineral].product.sum() } else { 0 }
}

// All the product so far that's on this sieve, or on a coarser one.
pub spec fn Circuit.made_over(self, sieve: Int) -> Int {
  @stocks.sum(stock => coarsest(stock.product, sieve + 1))
}

// It has the load at the end, and all the product that was made since the start.
pub spec fn Reading.is_between(self, start: Circuit, end: Circuit) -> Bool {
  @returned == end.load()
    and @product.minerals.size == end.stocks.size
    and start.stocks.size == end.stocks.size
    and every mineral, masses in @product.minerals {
      earlier = start.stocks[mineral].product
      later = end.stocks[mineral].product
      masses.size == later.size
        and earlier.size == later.size
        and every class, mass in masses { mass == later[class] - earlier[class] }
    }
}

// The highest load after any of the steps between two times, in a run that starts from this
// circuit.
pub spec fn Circuit.peak_load(self, plant: Plant, feed: Blend, from: Int, to: Int) -> Int? {
  claim if result is some(peak) {
    every second in from..to {
      @after(plant, feed, second + 1) is some(then) and then.load() <= peak
    }
  }

  decreases max(to - from, 0)

  if to <= from { return 0 }
  max(try @peak_load(plant, feed, from, to - 1), (try @after(plant, feed, to)).load())
}

// Each reading is true of its own minute, in a run that starts from this circuit.
pub spec fn Circuit.gives(self, plant: Plant, feed: Blend, readings: [Reading]) -> Bool {
  every minute, reading in readings {
    @after(plant, feed, minute * 60) is some(start)
      and @after(plant, feed, minute * 60 + 60) is some(end)
      and reading.is_between(start, end)
      and @peak_load(plant, feed, minute * 60, minute * 60 + 60) == reading.peak
  }
}

// Feeds a recipe for some minutes, and returns a Reading for each.
pub fn Circuit.run(
  edit self,
  plant: Plant,
  recipe: Recipe,
  rate: FeedRate,
  minutes: Size,
) -> List<Reading> {
  require @stocks.size == recipe.minerals.percents.size
  spec fed = Blend.feed(plant, recipe, mass_per_second(rate))
  claim @follows(old self, fed, minutes * 60)
  claim @mass() == (old self).mass() + minutes * 60 * mass_per_second(rate)
  claim (old self).after(plant, fed, minutes * 60) == self
  claim result.size == minutes and (old self).gives(plant, fed, result)

  feed = Blend.feed(plant, recipe, mass_per_second(rate))
  sent_back = shares_sent_back(plant)

  var readings = List<Reading>()
  for minute in 0..minutes {
    // The circuit is where the steps so far lead, and each minute of them has its true reading.
    invariant @follows(old self, feed, minute * 60)
    invariant (old self).after(plant, feed, minute * 60) == self
    invariant readings.size == minute and (old self).gives(plant, feed, readings)

    spec start = self
    before = @product()
    var peak: Mass = 0
    for second in 0..60 {
      invariant @follows(old self, feed, minute * 60 + second)
      invariant (old self).after(plant, feed, minute * 60 + second) == self
      invariant (old self).peak_load(plant, feed, minute * 60, minute * 60 + second) == peak

      @step(plant, feed, sent_back)
      peak = max(peak, @returned())
    }

    reading = Reading { returned: @returned(), peak, product: @product().minus(before) }
    prove reading.is_between(start, self)
    readings.push(reading)
  }

  proof minerals_add_up(self, old self, feed, minutes * 60, @stocks.size)
  readings
}

// Takes one step, and returns how much of each mineral passed the sieve.
pub fn Circuit.run_one_second(edit self, plant: Plant, feed: Blend) -> List<Mass> {
  claim (old self).stepped(plant, feed) == self
  claim result == @made_since(old self)

  before = @stocks.map(stock => stock.product.sum())
  @step(plant, feed, shares_sent_back(plant))
  List.filled_by(@stocks.size, mineral => @stocks[mineral].product.sum() - before[mineral])
}

// The sieve sends back all that's coarser than the cut, and the bypass share of the rest.
fn shares_sent_back(plant: Plant) -> List<Share> {
  List.filled_by(plant.sieves.class_count(), class => {
    Share.percent(if class <= plant.cut { 100 } else { plant.bypass })
  })
}

fn Circuit.step(edit self, plant: Plant, feed: Blend, sent_back: [Share]) {
  claim if @stocks.size == feed.minerals.size { @follows(old self, feed, 1) }

  arriving = Share.ratio(1, plant.return_seconds)
  for mineral, edit stock in @stocks { stock.take_in(feed.minerals[mineral], arriving) }

  // The mill is well mixed, so the same share of everything in it overflows.
  in_mill = @stocks.sum(stock => stock.mill.sum())
  if in_mill > plant.holdup_mass() {
    overflow = Share.ratio(in_mill - plant.holdup_mass(), in_mill)
    for edit stock in @stocks { stock.discharge(overflow, sent_back) }
  }

  for mineral, edit stock in @stocks { stock.grind(plant.minerals[mineral].breakages) }
}

pub fn Circuit.returned(self) -> Mass {
  claim result == @load()

  @stocks.sum(stock => stock.returning.sum())
}

// How much of all the product so far would stay on this sieve.
pub fn Circuit.product_residue(self, sieve: Size) -> Mass {
  claim result == @made_over(sieve)

  @stocks.sum(stock => stock.product[..=sieve].sum())
}

fn Circuit.product(self) -> Blend { Blend { minerals: @stocks.map(stock => stock.product) } }
