// The quantities that the simulation works with. Masses are whole numbers, so moving one from place
// to place can't lose any of it to rounding.

// A mass in micrograms.
pub type Mass = Int where 0 <= it

pub const milligram = 1000
pub const ton = 1_000_000_000_000
pub const million_tons = 1_000_000 * ton

pub type Hundredths = Decimal(2)
pub type Millionths = Decimal(6)

pub fn to_float(number: Hundredths) -> F64 { F64(number.units) / 100.0 }

// In Spanish, 1.200 means twelve hundred. So a third place is refused, even if it's a zero.
pub fn parse_hundredths(word: Str) -> Hundredths? {
  places = word.cut('.').1?.size else 0
  if places <= 2 { Hundredths.read(word) } else { none }
}

pub type Percent = Hundredths where 0 <= it <= 100

// 100%, in a Percent's units.
pub const hundred_percent = 10_000

// A power of two, so that taking a share of a mass needs no division.
const whole = 1 << 60

type Parts = Int where 0 <= it <= whole

// A fraction from 0 to 1.
pub type Share { parts: Parts }

// It's `part / total`, rounded down.
pub spec fn Share.is_ratio(self, part: Int, total: Int) -> Bool {
  @parts * total <= part * whole < (@parts + 1) * total
}

pub fn Share.ratio(part: Int, total: Int) -> Share {
  require 0 <= part <= total, total > 0
  claim result.is_ratio(part, total)

  Share { parts: Int(i128(part) * whole / total) }
}

pub fn Share.percent(percent: Percent) -> Share { Share.ratio(percent.units, hundred_percent) }

// Rounds down, so callers leave the remainder where it was.
pub fn Share.of(self, mass: Mass) -> Mass {
  claim result <= mass

  Int((i128(mass) * i128(@parts)) >> 60)
}

// Between them, the two roundings cost less than two micrograms.
pub proof fn share_is_close(share: Share, part: Int, total: Int, mass: Mass) {
  require share.is_ratio(part, total), total > 0, mass <= million_tons
  claim share.of(mass) * total <= mass * part < (share.of(mass) + 2) * total

  taken = share.of(mass)
  prove taken * whole <= mass * share.parts < (taken + 1) * whole
}

expect Share.percent(100).of(Int.max_value()) == Int.max_value()
expect Share.percent(25).of(1001) == 250
expect Share.percent(0).of(ton) == 0

// The mass in the `count` coarsest size classes. Every list of classes runs from coarse to fine.
pub spec fn coarsest(masses: [Mass], count: Int) -> Int {
  if 0 <= count <= masses.size { masses[..count].sum() } else { 0 }
}
