// How one mineral breaks: how fast each size class does, and where its fragments go.
import ./units {
  Mass, Millionths, Percent, Share, coarsest, hundred_percent, million_tons, share_is_close,
}

// A first-order rate per minute. A sixtieth of it breaks in each step, which at 60 is everything.
pub type BreakageRate = Millionths where 0 <= it <= 60

// A way to divide a mass into parts.
pub type Split {
  pub readonly percents: List<Percent>,
  // Each part but the last takes its share of what the earlier ones left, and the last takes the
  // rest. That way, the parts add up exactly.
  shares_of_rest: List<Share>,
}
  claim @percents.size == @shares_of_rest.size + 1 and left_after(@percents, @percents.size) == 0
  claim are_shares_of_rest(@shares_of_rest, @percents)

// What's left of 100% after the first `count` percentages, in a Percent's units.
spec fn left_after(percents: [Percent], count: Int) -> Int {
  if not 0 <= count <= percents.size { return 0 }
  hundred_percent - percents[..count].sum(percent => percent.units)
}

spec fn are_shares_of_rest(shares: [Share], percents: [Percent]) -> Bool {
  shares.size < percents.size and every at, share in shares {
    left_after(percents, at) == 0 or share.is_ratio(percents[at].units, left_after(percents, at))
  }
}

// `mass` is this part's percentage of `amount`, to within two micrograms for each part there is.
pub spec fn Split.is_part(self, at: Int, mass: Int, amount: Int) -> Bool {
  0 <= at < @percents.size
    and (mass * 10_000 - amount * @percents[at].units).abs() <= 2 * @percents.size * 10_000
}

// Each of the masses is its percentage of them all.
pub spec fn Split.describes(self, masses: [Mass]) -> Bool {
  masses.size == @percents.size and every at, mass in masses { @is_part(at, mass, masses.sum()) }
}

// Returns none unless the percentages add up to 100.
pub fn Split.of(percents: [Percent]) -> Split? {
  claim (result is not none) == (percents.sum(percent => percent.units) == 10_000)
  claim if result is some(split) { split.percents == percents }

  if percents.sum(percent => percent.units) != hundred_percent { return none }
  var shares_of_rest = List<Share>(), rest = hundred_percent
  for at, percent in percents[..percents.size - 1] {
    invariant rest == left_after(percents, at) and shares_of_rest.size == at

    shares_of_rest.push(if rest == 0 { Share.percent(0) } else { Share.ratio(percent.units, rest) })
    rest -= percent.units
  }

  Split { percents, shares_of_rest }
}

// Adds the parts of `amount` to the masses from `first` on.
fn Split.spread(self, amount: Mass, edit masses: [Mass], first: Size) {
  require first + @shares_of_rest.size + 1 == masses.size
  claim masses.sum() == (old masses).sum() + amount
  claim every count in 0..=masses.size {
    coarsest(masses, count) <= coarsest(old masses, count) + if count > first { amount } else { 0 }
  }

  claim if amount <= million_tons {
    every at in 0..@percents.size {
      @is_part(at, masses[first + at] - (old masses)[first + at], amount)
    }
  }

  var rest = amount
  for at, share in @shares_of_rest {
    invariant 0 <= rest <= amount

    // Rounding down leaves up to two micrograms too many after each part.
    invariant if amount <= million_tons {
      0 <= rest * 10_000 - amount * left_after(@percents, at) <= 20_000 * at
    }

    invariant if amount <= million_tons {
      every done in 0..at {
        @is_part(done, masses[first + done] - (old masses)[first + done], amount)
      }
    }

    invariant every later in first + at..masses.size { masses[later] == (old masses)[later] }

    part = share.of(rest)
    spec left = left_after(@percents, at)
    spec units = @percents[at].units
    prove left_after(@percents, at + 1) == left - units
    prove units <= left
    proof if amount <= million_tons { part_is_close(share, units, left, rest, amount) }
    masses[first + at] += part
    rest -= part
  }

  masses[masses.size - 1] += rest
}

// A part is short by less than two micrograms, or over by no more than the earlier ones were short.
proof fn part_is_close(share: Share, units: Int, left: Int, rest: Mass, amount: Mass) {
  require 0 <= units <= left, left == 0 or share.is_ratio(units, left)
  require rest <= million_tons, amount * left <= rest * 10_000
  claim -20_000 < share.of(rest) * 10_000 - amount * units <= rest * 10_000 - amount * left

  if left > 0 { share_is_close(share, units, left, rest) }
}

pub fn Split.divide(self, amount: Mass) -> List<Mass> {
  require amount <= million_tons
  claim result.sum() == amount and @describes(result)

  var parts = List<Mass>.filled(@shares_of_rest.size + 1, 0)
  @spread(amount, edit parts, 0)
  parts
}

// How one size class breaks. `fragments` has a part for each finer class.
pub type Breakage {
  pub readonly rate: BreakageRate,
  pub readonly fragments: Split,
  share_per_second: Share,
}

pub fn Breakage.new(rate: BreakageRate, take fragments: Split) -> Breakage {
  Breakage { rate, fragments, share_per_second: Share.ratio(rate.units, 60_000_000) }
}

// Grinds a mineral for one second. Every class has a Breakage but the finest, which doesn't break.
pub fn grind(edit masses: [Mass], breakages: [Breakage]) {
  require breakages.size + 1 == masses.size

  // No mass is lost or made, and what would stay on any sieve never grows.
  claim masses.sum() == (old masses).sum()
  claim every count in 0..=masses.size { coarsest(masses, count) <= coarsest(old masses, count) }

  // Going from fine to coarse keeps a fragment from breaking again in the same second.
  for class, breakage in reverse breakages {
    broken = breakage.share_per_second.of(masses[class])
    masses[class] -= broken
    breakage.fragments.spread(broken, edit masses, class + 1)
  }
}
