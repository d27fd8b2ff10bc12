import ./sample_files { small_file }
import ./samples { Small, recipe, small_plant, tile_works_file }

test "a file gives the plant that it describes" {
  target = Target { sieve: 2, residue: 40 }
  expect read_plant(small_file) == Plant {
    ..small_plant(),
    return_capacity: 50,
    recipes: [
      Recipe { ..recipe(soft: 50, target: target), name: "even" },
      Recipe { ..recipe(soft: 100, target: target), name: "softest" },
      Recipe { ..recipe(soft: 0, target: target), name: "hardest" },
    ],
  }
}

test "the bypass and the return line's capacity are optional" {
  expect read_plant(small_file.replace("bypass_percent = 0", "bypass_percent = 7.5")).bypass == 7.5
  plant = read_plant(small_file.replace("bypass_percent", "#").replace("return_capacity", "#"))
  expect plant.bypass == 0 and plant.return_capacity is none
}

fn mistake_in(text: Str) -> Text {
  _ = read_plant(text) catch mistake { return "{mistake.line else 0}: {mistake.message}" }
  "accepted"
}

fn after_replacing(right: Str, wrong: Str) -> Text { mistake_in(small_file.replace(right, wrong)) }

test after_replacing {
  "500 125 63", "500 125 125"                  => "2: sieves_um: 125 is given twice"
  "500 125 63", "63 125 500"                   => "2: sieves_um: sizes must go from coarse to fine, but 125 comes after 63"
  "500 125 63", ""                             => "2: sieves_um: expected at least one size"
  "500 125 63", "500 125 0"                    => `2: sieves_um: expected a whole number of micrometers, from 1 up, but found "0"`
  "holdup_t = 1", "holdup_t = 0"               => `3: holdup_t: expected 0.01 to 1000, but found "0"`
  "holdup_t = 1", ""                           => `1: [circuit] needs a line for "holdup_t"`
  "kw = 100", "kw = -1"                        => `4: power_kw: expected more than 0, but found "-1"`
  "kw = 100", "kw = 1.200"                     => `4: power_kw: expected a number, with up to 2 places after a point, but found "1.200"`
  "kw = 100", "kw = 1,5"                       => `4: power_kw: expected a number, with up to 2 places after a point, but found "1,5"`
  "cut_um = 125", "cut_um = 100"               => `5: cut_um: expected one of the sizes in sieves_um, but found "100"`
  "bypass_percent = 0", "bypass_percent = 100" => `6: bypass_percent: expected less than 100, but found "100"`
  "seconds = 30", "seconds = 0"                => `7: return_seconds: expected a whole number, from 1 up, but found "0"`
  "percent = 40", "percent = 101"              => `10: target_residue_percent: expected 0 to 100, but found "101"`
  "100 0 0 0", "100 0 0"                       => "13: feed_percent: expected 4 values, one for each sieve and the pan, but found 3"
  "= 1 1 1", "= 1 -1 1"                        => `14: breakage_per_minute: expected a rate from 0 to 60, with up to 6 places after a point, but found "-1"`
  "50 30 20", "50 30 19.99"                    => "15: split 500: it adds up to 99.99%, and not 100%"
  "50 30 20", "50 60 -10"                      => `15: split 500: expected 0 to 100, but found "-10"`
  "63 = 100", "63 = 10 90"                     => "17: split 63: expected 1 value, one for each finer sieve and the pan, but found 2"
  "split 63", "split 64"                       => "17: split 64: expected one of feed_percent, breakage_per_minute, split 500, split 125, split 63"
  "holdup_t = 1", "holdup_t = 1000"            => "accepted"
  "holdup_t = 1", "holdup_t = 1000.01"         => `3: holdup_t: expected 0.01 to 1000, but found "1000.01"`
  "= 1 1 1", "= 1 60.000001 1"                 => `14: breakage_per_minute: expected a rate from 0 to 60, with up to 6 places after a point, but found "60.000001"`
  "= 1 1 1", "= 1 0.0000015 1"                 => `14: breakage_per_minute: expected a rate from 0 to 60, with up to 6 places after a point, but found "0.0000015"`
  "hard = 50", "Hard = 50"                     => "27: Hard: expected one of soft, hard, target_um, target_residue_percent"
  "hard = 50", "hard = 60"                     => "26: [recipe even] adds up to 110.00%, and not 100%"
  "hard = 50", "sand = 50"                     => "27: sand: expected one of soft, hard, target_um, target_residue_percent"
  "[recipe even]", "[recipe]"                  => "26: [recipe] should be [circuit], [mineral NAME] or [recipe NAME]"
}

fn with_even(lines: Str) -> Text {
  small_file.replace("[recipe even]", "[recipe even]\n{lines}")
}

fn own_target(lines: Str) -> Target {
  plant = read_plant(with_even(lines))
  expect plant.recipes[1..] == read_plant(small_file).recipes[1..]
  plant.recipes[0].target
}

test "each part of a recipe's own target replaces the circuit's, for that recipe alone" {
  expect own_target("target_um = 500") == Target { sieve: 0, residue: 40 }
  expect own_target("target_residue_percent = 0") == Target { sieve: 2, residue: 0 }
  expect own_target("target_residue_percent = 8.5\ntarget_um = 125")
    == Target { sieve: 1, residue: 8.5 }
}

test "a recipe's own target is checked as the circuit's is" {
  for line in [
    "target_um = 100",
    "target_residue_percent = 101",
    "target_residue_percent = 1.200",
  ] {
    in_circuit = after_replacing("{line.cut('=').0}=", "{line} #")
    expect mistake_in(with_even(line)) == "27:{in_circuit.cut(':').1 else panic("it's refused")}"
  }
}

test "the circuit needs a target even if every recipe has its own" {
  own = with_even("target_um = 125").cut_text("[recipe softest]").0.replace("target_um = 63", "")
  expect mistake_in(own) == `1: [circuit] needs a line for "target_um"`
}

test "a mineral can't be named after a part of the target" {
  name = each("target_um", "target_residue_percent")
  expect after_replacing("mineral hard", "mineral {name}")
    == "19: [mineral {name}] needs another name, since recipes use that one for their target"
}

test "a file needs a section of each kind" {
  expect mistake_in("") == "0: there's no [circuit] section"
  expect mistake_in(small_file.cut_text("[mineral").0) == "0: there's no [mineral NAME] section"
  expect mistake_in(small_file.cut_text("[recipe").0) == "0: there's no [recipe NAME] section"
}

test "a misspelled optional key isn't taken as left out" {
  expect after_replacing("bypass_percent", "bypass").starts_with("6: bypass: expected one of ")
}

test "a breakage rate keeps all six of its places" (rate: BreakageRate) {
  plant = read_plant(small_file.replace("= 1 1 1", "= 1 {rate} 1"))
  expect plant.minerals[0].breakages[1].rate == rate
}

test "minerals whose names differ only in case are kept apart" {
  expect read_plant(
    small_file.replace("hard =", "Soft =").replace("mineral hard", "mineral Soft")
  ).recipes == read_plant(small_file).recipes
}

test "any list of sieves is read as it's written, or else refused" (sizes: List<Small>) {
  openings: List<Opening> = sizes.map(size => 63 << size)
  entry = Entry { line: 1, key: "sieves_um", value: openings.map(opening => "{opening}").join(" ") }
  if not openings.is_empty() and openings == Set.of(openings).keys().sorted().reversed() {
    expect read_sieves(entry).openings == openings
  } else {
    expect read_sieves(entry) fails Mistake { .. }
  }
}

test "the example's sieves are refused with any two of them swapped" {
  var sizes: List<Text> = ["2000", "1000", "500", "250", "125", "63"]
  in_order = sizes.join(" ")
  lower = each(1..6)
  sizes.swap(each(0..lower), lower)
  expect mistake_in(tile_works_file.replace(in_order, sizes.join(" ")))
    .starts_with("4: sieves_um: sizes must go from coarse to fine")
}
