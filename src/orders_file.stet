// Reads the orders for a plan: one on each line, as `RECIPE = TONS` or `RECIPE = TONS at RATE`.
import ./order { OrderTons }
import ./plan { Request }
import ./plant { FeedRate }
import ./sections { Entry, Mistake }
import ./works { Works }

pub fn read(text: Str, works: Works) -> List<Request> {
  var requests = List<Request>()
  sections.each_line(text, (line, content) => {
    // A recipe's name may have a "=" of its own.
    (name, some(value)) = content.cut_last('=')
      else fail Mistake { line, message: "expected RECIPE = TONS, or RECIPE = TONS at RATE" }
    requests.push(read_request(Entry { line, key: name.trim(), value: value.trim() }, works))
  })

  if requests.is_empty() { fail Mistake { line: none, message: "there are no orders" } }
  requests
}

fn read_request(entry: Entry, works: Works) -> Request {
  recipe = works.find_recipe(entry.key, entry.line)
  match entry.value.words().list() {
    [tons] => Request { recipe, tons: tons_in(entry, tons), rate: none }
    [tons, "at", rate] => Request { recipe, tons: tons_in(entry, tons), rate: rate_in(entry, rate) }
    else => fail entry.expected("TONS, or TONS at RATE", entry.value)
  }
}

fn tons_in(entry: Entry, word: Str) -> OrderTons {
  OrderTons.of(entry.number(word)) else fail entry.expected("0.01 to 1000000 tons", word)
}

fn rate_in(entry: Entry, word: Str) -> FeedRate {
  FeedRate.of(entry.number(word)) else fail entry.expected("a rate of 0.01 to 1000", word)
}
