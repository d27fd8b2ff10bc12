// How one mineral breaks: how fast each size class does, and where its fragments go.
import ./units { Mass, Millionths, Percent, Share, coarsest, hundred_percent }

// The share of a class that breaks in a minute. At 60, all of it breaks in a one-second step.
pub type BreakageRate = Millionths where 0 <= it <= 60

// A way to divide a mass into parts.
pub type Split {
  pub readonly percents: List<Percent>,
  // Each part but the last takes its share of what the earlier ones left, and the last takes the
  // rest. That way, the parts add up exactly.
  shares_of_rest: List<Share>,
}

// Returns none unless the percentages add up to 100.
pub fn Split.of(percents: [Percent]) -> Split? {
  if percents.sum(percent => percent.units) != hundred_percent { return none }
  var shares_of_rest = List<Share>(), rest = hundred_percent
  for percent in percents[..percents.size - 1] {
    shares_of_rest.push(if rest == 0 { Share.percent(0) } else { Share.ratio(percent.units, rest) })
    rest -= percent.units
  }

  Split { percents, shares_of_rest }
}

// Adds the parts of `amount` to the masses from `first` on.
fn Split.spread(self, amount: Mass, edit masses: [Mass], first: Size) {
  require first + @shares_of_rest.size + 1 == masses.size
  claim masses.sum() == (old masses).sum() + amount
  claim every count in 0..=masses.size {
    coarsest(masses, count) <= coarsest(old masses, count) + if count > first { amount } else { 0 }
  }

  var rest = amount
  for at, share in @shares_of_rest {
    part = share.of(rest)
    masses[first + at] += part
    rest -= part
  }

  masses[masses.size - 1] += rest
}

pub fn Split.divide(self, amount: Mass) -> List<Mass> {
  claim result.sum() == amount

  var parts = List<Mass>.filled(@shares_of_rest.size + 1, 0)
  @spread(amount, edit parts, 0)
  parts
}

// How one size class breaks. `fragments` has a part for each finer class.
pub type Breakage {
  pub readonly rate: BreakageRate,
  pub readonly fragments: Split,
  share_per_second: Share,
}

pub fn Breakage.new(rate: BreakageRate, take fragments: Split) -> Breakage {
  Breakage { rate, fragments, share_per_second: Share.ratio(rate.units, 60_000_000) }
}

// Grinds a mineral for one second. Every class has a Breakage but the finest, which doesn't break.
pub fn grind(edit masses: [Mass], breakages: [Breakage]) {
  require breakages.size + 1 == masses.size

  // No mass is lost or made, and what would stay on any sieve never grows.
  claim masses.sum() == (old masses).sum()
  claim every count in 0..=masses.size { coarsest(masses, count) <= coarsest(old masses, count) }

  // Going from fine to coarse keeps a fragment from breaking again in the same second.
  for class, breakage in reverse breakages {
    broken = breakage.share_per_second.of(masses[class])
    masses[class] -= broken
    breakage.fragments.spread(broken, edit masses, class + 1)
  }
}
