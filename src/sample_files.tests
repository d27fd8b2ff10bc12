// Plant files for the other modules' tests.
import ./units { Percent }

// The file with each of these `key = value` lines in place of those that have its key. With a
// heading, only that section changes.
pub fn edited(file: Str, changes: [Str], under: Str? = none) -> Text {
  var lines: List<Text> = file.split('\n').map(line => copy line)
  for change in changes {
    var heading = "", is_used = false
    for edit line in lines {
      if line.starts_with("[") { heading = line }
      if line.cut('=').0 == change.cut('=').0 and (under is none or under == heading) {
        line = change
        is_used = true
      }
    }

    if not is_used { panic("the file has a line with that key") }
  }

  lines.join("\n")
}

// The small plant as a file, with a tighter target, a limited return line and three recipes.
pub const small_file = """
  [circuit]
  sieves_um = 500 125 63
  holdup_t = 1
  power_kw = 100
  cut_um = 125
  bypass_percent = 0
  return_seconds = 30
  return_capacity_t_per_h = 50
  target_um = 63
  target_residue_percent = 40

  [mineral soft]
  feed_percent = 100 0 0 0
  breakage_per_minute = 1 1 1
  split 500 = 50 30 20
  split 125 = 60 40
  split 63 = 100

  [mineral hard]
  feed_percent = 100 0 0 0
  breakage_per_minute = 0.25 0.25 0.25
  split 500 = 50 30 20
  split 125 = 60 40
  split 63 = 100

  [recipe even]
  hard = 50
  soft = 50

  [recipe softest]
  soft = 100

  [recipe hardest]
  hard = 100
  """

// Its highest rate for the hardest recipe is 0.01 t/h, which leaves a residue of 4.14%.
pub const trickle_file = edited(small_file, ["holdup_t = 0.01", "target_residue_percent = 8"])

// The small file, with a hard mineral that never breaks.
pub const unbreakable_file = edited(small_file, ["breakage_per_minute = 0 0 0"], "[mineral hard]")

// The small file, with each choice of the hard mineral's size classes that never break.
pub fn each_patchy_file() -> Text {
  rates = [each(2, 0), each(2, 0), each(2, 0)].map(rate => "{rate}").join(" ")
  edited(small_file, ["breakage_per_minute = {rates}"], "[mineral hard]")
}

// Two bodies of clay and sand. The file ends in floor tile's section, so lines can be added to
// that.
pub const two_bodies_file = """
  [circuit]
  sieves_um = 250 125 63
  holdup_t = 2
  power_kw = 90
  cut_um = 250
  bypass_percent = 5
  return_seconds = 120
  return_capacity_t_per_h = 15
  target_um = 63
  target_residue_percent = 26

  [mineral clay]
  feed_percent = 30 20 10 40
  breakage_per_minute = 0.8 0.6 0.4
  split 250 = 20 20 60
  split 125 = 30 70
  split 63 = 100

  [mineral sand]
  feed_percent = 70 20 5 5
  breakage_per_minute = 0.2 0.12 0.08
  split 250 = 40 25 35
  split 125 = 45 55
  split 63 = 100

  [recipe wall]
  clay = 80
  sand = 20

  [recipe floor tile]
  clay = 50
  sand = 50

  """

pub const floor_target = "target_um = 125\ntarget_residue_percent = 8.5\n"

// The two bodies, with sand whose coarsest lumps never break. So every rate runs away.
pub const lumpy_sand_file =
  edited(two_bodies_file, ["breakage_per_minute = 0 0.12 0.08"], "[mineral sand]")

// The two bodies, with a target that no grinding can meet, as sand on its sieve never breaks.
pub const unreachable_target_file = edited(
  edited(two_bodies_file, ["breakage_per_minute = 0.2 0.12 0"], "[mineral sand]"),
  ["target_residue_percent = 5"],
)

// The two bodies and a third, which is wall with a little stain in place of clay.
pub const blue_file = two_bodies_file + """
  [mineral stain]
  feed_percent = 70 20 5 5
  breakage_per_minute = 0.2 0.12 0.08
  split 250 = 40 25 35
  split 125 = 45 55
  split 63 = 100

  [recipe blue]
  clay = 79.6
  sand = 20
  stain = 0.4

  """

// A copy of the file's sand under another name.
pub fn spare_mineral(name: Str, file: Str = two_bodies_file) -> Text {
  sand = file.cut_text("[mineral sand]").1 else panic("it has sand")
  "[mineral {name}]{sand.cut('[').0}"
}

// Adds two blues to the two bodies. Their stain is listed first, so leaving it out moves the
// others.
pub fn with_blues(file: Str) -> Text {
  file.replace("[mineral clay]", spare_mineral("stain", file) + "[mineral clay]")
    + "[recipe blue]\nclay = 79.6\nsand = 20\nstain = 0.4\n"
    + "[recipe navy]\nclay = 78\nsand = 20\nstain = 2\n"
}

pub const navy_file = with_blues(two_bodies_file)

// Two powders, of which nothing is sent back. Each recipe has its own percentage of the second.
pub fn powders_file(stains: [Percent]) -> Text {
  var file = copy small_file.cut_text("[mineral").0
  for name in ["body", "stain"] {
    file.add("[mineral {name}]\nfeed_percent = 0 0 0 100\nbreakage_per_minute = 1 1 1\n")
    file.add("split 500 = 0 0 100\nsplit 125 = 0 100\nsplit 63 = 100\n")
  }

  for at, stain in stains {
    file.add("[recipe r{at}]\nbody = {100 - stain}\nstain = {stain}\n")
  }

  file
}
