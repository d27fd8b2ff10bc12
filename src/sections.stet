// The syntax that the plant file and the orders file share: lines, `#` comments, `key = value`
// entries and numbers. The plant file groups its entries under `[kind name]` headings.
import ./units { Hundredths, parse_hundredths }

// What's wrong with a file, in words for its author. It has no line if something is missing.
pub data Mistake { line: Int?, message: Text }

pub data Entry { line: Int, key: Text, value: Text }

// `name` is empty if the heading has only one word.
pub data Section { line: Int, kind: Text, name: Text, entries: List<Entry> = [] }

// What ends a line, besides LF. CR LF comes before CR, so that it counts once.
const line_endings: List<Text> = ["\r\n", "\r", "\u{b}", "\u{c}", "\u{85}", "\u{2028}", "\u{2029}"]

// Passes on each line that says something, with its number. Its words are one space apart.
pub fn each_line(text: Str, handle: fn(Int, Str) fails Mistake) {
  var plain = copy text.trim_prefix("\u{feff}")
  for ending in line_endings { plain = plain.replace(ending, "\n") }

  for index, raw in plain.lines() {
    line = index + 1
    content = raw.cut('#').0.words().list().join(" ")
    if content.is_empty() { continue }
    if content.char_list().any(char => char.is_unsafe_to_print()) {
      fail Mistake { line, message: "there's a control character in this line" }
    }

    handle(line, content)
  }
}

pub fn parse(text: Str) -> List<Section> {
  var sections = List<Section>(), headings = Set<Text>()
  each_line(text, (line, content) => {
    if content.strip_prefix("[")?.strip_suffix("]") is some(heading) {
      (kind, name) = heading.trim().cut(' ')
      section = Section { line, kind, name: name else "" }
      if headings.has(section.heading()) { fail section.mistake("is given twice") }
      headings.add(section.heading())
      sections.push(section)
    } else {
      (key, some(value)) = content.cut('=')
        else fail Mistake { line, message: "expected a [heading], or key = value" }
      if sections.is_empty() { fail Mistake { line, message: "expected a [heading] first" } }
      sections[sections.size - 1].add(Entry { line, key: key.trim(), value: value.trim() })
    }
  })

  sections
}

fn Section.add(edit self, take entry: Entry) {
  if @find(entry.key) is not none { fail entry.mistake("it's given twice") }
  @entries.push(entry)
}

fn Section.heading(self) -> Text {
  if @name.is_empty() { "[{@kind}]" } else { "[{@kind} {@name}]" }
}

pub fn Section.find(self, key: Str) -> read Entry? {
  @entries.first_where(entry => entry.key == key)
}

pub fn Section.get(self, key: Str) -> read Entry {
  @find(key) else fail @mistake("needs a line for \"{key}\"")
}

// A misspelled key mustn't pass for one that was left out.
pub fn Section.allow_only(self, keys: [Text]) {
  for entry in @entries {
    if not keys.has(entry.key) { fail entry.mistake("expected one of {keys.join(", ")}") }
  }
}

pub fn Section.mistake(self, problem: Str) -> Mistake {
  Mistake { line: @line, message: "{@heading()} {problem}" }
}

pub fn Entry.mistake(self, problem: Str) -> Mistake {
  Mistake { line: @line, message: "{@key}: {problem}" }
}

pub fn Entry.expected(self, wanted: Str, found: Str) -> Mistake {
  @mistake("expected {wanted}, but found \"{found}\"")
}

// `word` is the entry's value, or a word of it.
pub fn Entry.number(self, word: Str) -> Hundredths {
  parse_hundredths(word) else fail @expected("a number, with up to 2 places after a point", word)
}
