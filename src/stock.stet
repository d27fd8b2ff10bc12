// Where all of one mineral is, by size class. Only this module moves it around the circuit.
import ./breakage { Breakage }
import ./units { Mass, Share, coarsest }

pub type Stock {
  pub readonly fed: List<Mass>,
  pub readonly mill: List<Mass>,
  pub readonly returning: List<Mass>,
  pub readonly product: List<Mass>,
}
  claim @mill.size == @fed.size and @returning.size == @fed.size and @product.size == @fed.size
  // All that was ever fed is in the mill, on its way back, or in the product.
  claim @mill.sum() + @returning.sum() + @product.sum() == @fed.sum()
  // There's never more material above a sieve's size than was fed above it.
  claim every count in 0..=@fed.size { @coarsest_anywhere(count) <= coarsest(@fed, count) }

spec fn Stock.coarsest_anywhere(self, count: Int) -> Int {
  coarsest(@mill, count) + coarsest(@returning, count) + coarsest(@product, count)
}

// All that's in the mill, on its way back, or in the product.
pub spec fn Stock.mass(self) -> Int { @mill.sum() + @returning.sum() + @product.sum() }

// It has what `start` had and so many seconds of this feed, and no more of that on any sieve.
pub spec fn Stock.follows(self, start: Stock, feed: [Mass], seconds: Int) -> Bool {
  @fed.size == start.fed.size
    and @mass() == start.mass() + seconds * feed.sum()
    and every count in 0..=@fed.size {
      @coarsest_anywhere(count) <= start.coarsest_anywhere(count) + seconds * coarsest(feed, count)
    }
}

pub fn Stock.empty(class_count: Size) -> Stock {
  claim result.fed.size == class_count and result.mass() == 0

  nothing = List<Mass>.filled(class_count, 0)
  Stock { fed: nothing, mill: nothing, returning: nothing, product: nothing }
}

// Puts fresh feed in the mill, along with a share of what's on its way back.
pub fn Stock.take_in(edit self, feed: [Mass], arriving: Share) {
  require feed.size == @fed.size
  claim every class in 0..feed.size {
    @fed[class] == (old @fed)[class] + feed[class]
      and @mill[class] + @returning[class]
        == (old @mill)[class] + (old @returning)[class] + feed[class]
  }

  claim @product == old @product
  claim @follows(old self, feed, 1)

  for class, fresh in feed {
    returned = arriving.of(@returning[class])
    @fed[class] += fresh
    @returning[class] -= returned
    @mill[class] += fresh + returned
  }
}

// Sends a share of the mill's contents to the sieve, which returns `sent_back` of each class and
// lets the rest through as product.
pub fn Stock.discharge(edit self, overflow: Share, sent_back: [Share]) {
  require sent_back.size == @fed.size
  claim every class in 0..@fed.size {
    @mill[class] + @returning[class] + @product[class]
      == (old @mill)[class] + (old @returning)[class] + (old @product)[class]
  }

  claim @fed == old @fed
  claim @follows(old self, [], 0)

  for class, share in sent_back {
    discharged = overflow.of(@mill[class])
    returned = share.of(discharged)
    @mill[class] -= discharged
    @returning[class] += returned
    @product[class] += discharged - returned
  }
}

// Grinds what's in the mill for one second.
pub fn Stock.grind(edit self, breakages: [Breakage]) {
  claim every count in 0..=@fed.size { coarsest(@mill, count) <= coarsest(old @mill, count) }
  claim @fed == old @fed and @returning == old @returning and @product == old @product
  claim @follows(old self, [], 0)

  breakage.grind(edit @mill, breakages)
}
