test "comments, blank lines, extra spaces and Windows line ends don't matter" {
  text = "\u{feff}# top\r\n[ mineral  arcilla añeja ] # red\r\n\r\n split\t500 =  1   2 # µm\r\n[circuit]"
  expect parse(text) == [
    Section {
      line: 2,
      kind: "mineral",
      name: "arcilla añeja",
      entries: [Entry { line: 4, key: "split 500", value: "1 2" }],
    },
    Section { line: 5, kind: "circuit", name: "" },
  ]
}

test "each mistake is reported at its line" {
  expect parse("a = 1") fails Mistake { line: 1, message: "expected a [heading] first" }
  expect parse("[a]\n[b") fails Mistake { line: 2, message: "expected a [heading], or key = value" }
  expect parse("[a b]\n[a c]\n[a  b]") fails Mistake { line: 3, message: "[a b] is given twice" }
  expect parse("[a]\nb = 1\nb = 1") fails Mistake { line: 3, message: "b: it's given twice" }
  expect parse("[a \u{1b}]") fails Mistake {
    line: 1,
    message: "there's a control character in this line",
  }
}

test "a key that's missing or unknown is a mistake" {
  section = parse("[a]\nb = 1")[0]
  expect section.get("b").value == "1"
  expect section.get("c") fails Mistake { line: 1, message: "[a] needs a line for \"c\"" }
  expect section.allow_only(["b", "c"]) succeeds
  expect section.allow_only(["c", "d"]) fails Mistake {
    line: 2,
    message: "b: expected one of c, d",
  }
}

table Ending          | text: Str {
  lf                  | "\n"
  cr                  | "\r"
  cr_lf               | "\r\n"
  vertical_tab        | "\u{b}"
  form_feed           | "\u{c}"
  next_line           | "\u{85}"
  line_separator      | "\u{2028}"
  paragraph_separator | "\u{2029}"
}

// The last comment has characters that share bytes with an ending, and some other controls.
table Remark | text: Str {
  absent     | ""
  bare       | "#"
  odd        | " # a = 1 Å … \t\u{1c}\u{1e}\u{84}\u{2027} b = 2"
}

data Line { is_blank: Bool, remark: Remark, ending: Ending }

test "each line is read once, with its own number, however it ends" (lines: List<Line>) {
  var text = "", written = List<(Int, Text)>(), number = 0
  for line in lines {
    content = if line.is_blank { "" } else { "key = {number}" }
    whole = "{content}{line.remark.text}{line.ending.text}"

    // An LF straight after a CR is the rest of that ending.
    if not (whole == "\n" and text.ends_with("\r")) { number += 1 }
    if not line.is_blank { written.push((number, content)) }
    text.add(whole)
  }

  var seen = List<(Int, Text)>()
  each_line(text + "last", (line, content) => seen.push((line, content)))
  expect seen == written + [(number + 1, "last")]
}
