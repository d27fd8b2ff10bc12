// Reads the Works from the technician's file, and checks every value in it. README.md has the
// format.
import ./breakage { Breakage, BreakageRate, Split }
import ./plant { Mineral, Plant, Positive, Recipe, ReturnSeconds, Target, Tons }
import ./sections { Entry, Mistake, Section }
import ./sieves { Opening, Sieves }
import ./units { Hundredths, Millionths, Percent }
import ./works { Works }

const circuit_keys: List<Text> = [
  "sieves_um",
  "holdup_t",
  "power_kw",
  "cut_um",
  "bypass_percent",
  "return_seconds",
  "return_capacity_t_per_h",
  "target_um",
  "target_residue_percent",
]

const mineral_keys: List<Text> = ["feed_percent", "breakage_per_minute"]

// A recipe may have these beside its minerals, so no mineral can be named after one.
const target_keys: List<Text> = ["target_um", "target_residue_percent"]

pub fn read(text: Str) -> Works { Works(read_plant(text)) }

fn read_plant(text: Str) -> Plant {
  all = sections.parse(text)
  if all.first_where(section => not has_known_heading(section)) is some(unknown) {
    fail unknown.mistake("should be [circuit], [mineral NAME] or [recipe NAME]")
  }

  circuit = all.first_where(section => section.kind == "circuit")
    else fail Mistake { line: none, message: "there's no [circuit] section" }
  circuit.allow_only(circuit_keys)
  sieves = read_sieves(circuit.get("sieves_um"))

  minerals = of_kind(all, "mineral").map(section => read_mineral(section, sieves))
  recipes = of_kind(all, "recipe").map(section => (section, read_shares(section, minerals)))
  Plant {
    sieves,
    holdup: read_holdup(circuit.get("holdup_t")),
    power_kw: read_positive(circuit.get("power_kw")),
    cut: read_sieve_position(circuit.get("cut_um"), sieves),
    bypass: if circuit.find("bypass_percent") is some(entry) { read_bypass(entry) } else { 0 },
    return_seconds: read_return_seconds(circuit.get("return_seconds")),
    return_capacity: circuit.find("return_capacity_t_per_h").map(entry => read_positive(entry)),
    minerals,
    recipes: recipes.map(((section, shares)) => {
      Recipe { name: section.name, minerals: shares, target: read_target(section, circuit, sieves) }
    }),
  }
}

fn has_known_heading(section: Section) -> Bool {
  if section.name.is_empty() {
    section.kind == "circuit"
  } else {
    section.kind is "mineral" | "recipe"
  }
}

fn of_kind(all: [Section], kind: Str) -> List<Section> {
  found = all.filter(section => section.kind == kind)
  if found.is_empty() {
    fail Mistake { line: none, message: "there's no [{kind} NAME] section" }
  }

  found
}

fn read_sieves(entry: Entry) -> Sieves {
  openings = entry.value.words().map(word => {
    parse_opening(word) else fail entry.expected("a whole number of micrometers, from 1 up", word)
  })

  Sieves(openings) catch disorder {
    fail entry.mistake(match disorder {
      :empty => "expected at least one size"
      :duplicate(opening) => "{opening} is given twice"
      :rising(from, to) => "sizes must go from coarse to fine, but {to} comes after {from}"
    })
  }
}

fn read_sieve_position(entry: Entry, sieves: Sieves) -> Size {
  sieves.openings.find_where(opening => parse_opening(entry.value) == opening)
    else fail entry.expected("one of the sizes in sieves_um", entry.value)
}

fn read_mineral(section: Section, sieves: Sieves) -> Mineral {
  if target_keys.has(section.name) {
    fail section.mistake("needs another name, since recipes use that one for their target")
  }

  split_keys = sieves.openings.map(opening => "split {opening}")
  section.allow_only(mineral_keys + split_keys)

  sieve_count = sieves.openings.size
  feed = read_split(section.get("feed_percent"), sieve_count + 1, "each sieve and the pan")
  rates = read_rates(section.get("breakage_per_minute"), sieve_count)
  breakages = List.filled_by(sieve_count, at => {
    Breakage(
      rates[at],
      read_split(section.get(split_keys[at]), sieve_count - at, "each finer sieve and the pan"),
    )
  })

  Mineral { name: section.name, feed, breakages }
}

fn read_shares(section: Section, minerals: [Mineral]) -> Split {
  section.allow_only(minerals.map(mineral => mineral.name) + target_keys)
  percents: List<Percent> = minerals.map(mineral => {
    if section.find(mineral.name) is some(entry) { read_percent(entry) } else { 0 }
  })

  Split.of(percents) else fail section.mistake(wrong_total(percents))
}

// The circuit's target is checked even if the recipe replaces all of it.
fn read_target(recipe: Section, circuit: Section, sieves: Sieves) -> Target {
  var target = Target {
    sieve: read_sieve_position(circuit.get("target_um"), sieves),
    residue: read_percent(circuit.get("target_residue_percent")),
  }

  if recipe.find("target_um") is some(entry) { target.sieve = read_sieve_position(entry, sieves) }
  if recipe.find("target_residue_percent") is some(entry) { target.residue = read_percent(entry) }
  target
}

fn read_split(entry: Entry, count: Int, one_for: Str) -> Split {
  percents = row(entry, count, one_for).map(word => percent_in(entry, word))
  Split.of(percents) else fail entry.mistake("it {wrong_total(percents)}")
}

fn wrong_total(percents: [Percent]) -> Text {
  "adds up to {Hundredths.units(percents.sum(percent => percent.units))}%, and not 100%"
}

fn read_rates(entry: Entry, count: Int) -> List<BreakageRate> {
  row(entry, count, "each sieve").map(word => {
    parse_rate(word)
      else fail entry.expected("a rate from 0 to 60, with up to 6 places after a point", word)
  })
}

fn row(entry: Entry, count: Int, one_for: Str) -> List<Str> {
  words = entry.value.words().list()
  if words.size != count {
    needed = count.with_noun("value", "values")
    fail entry.mistake("expected {needed}, one for {one_for}, but found {words.size}")
  }

  words
}

fn read_percent(entry: Entry) -> Percent { percent_in(entry, entry.value) }

fn percent_in(entry: Entry, word: Str) -> Percent {
  Percent.of(entry.number(word)) else fail entry.expected("0 to 100", word)
}

// A sieve that sent everything back would make no product at any feed rate.
fn read_bypass(entry: Entry) -> Percent {
  percent = read_percent(entry)
  if percent == 100 { fail entry.expected("less than 100", entry.value) }
  percent
}

fn read_holdup(entry: Entry) -> Tons {
  Tons.of(entry.number(entry.value)) else fail entry.expected("0.01 to 1000", entry.value)
}

fn read_positive(entry: Entry) -> Positive {
  Positive.of(entry.number(entry.value)) else fail entry.expected("more than 0", entry.value)
}

fn read_return_seconds(entry: Entry) -> ReturnSeconds {
  parse_seconds(entry.value) else fail entry.expected("a whole number, from 1 up", entry.value)
}

fn parse_seconds(word: Str) -> ReturnSeconds? { ReturnSeconds.of(try word.to_int()) }

fn parse_rate(word: Str) -> BreakageRate? { BreakageRate.of(try Millionths.read(word)) }

fn parse_opening(word: Str) -> Opening? { Opening.of(try word.to_int()) }
