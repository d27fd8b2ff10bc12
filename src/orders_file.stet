// Reads the orders for a plan: one on each line, as `RECIPE = TONS` or `RECIPE = TONS at RATE`.
import ./plant { FeedRate }
import ./plant_file { expected, number_in }
import ./sections { Entry, Mistake }
import ./units { Hundredths }
import ./works { RecipeId, Works }

pub type OrderTons = Hundredths where 0.01 <= it <= 1_000_000

// An order as it's written, which may leave its rate to be recommended.
pub data Request { recipe: RecipeId, tons: OrderTons, rate: FeedRate? }

pub fn read(text: Str, works: Works) -> List<Request> {
  var requests = List<Request>()
  sections.each_line(text, (line, content) => {
    // A recipe's name may have a "=" of its own.
    (name, some(value)) = content.cut_last('=')
      else fail Mistake { line, message: "expected RECIPE = TONS, or RECIPE = TONS at RATE" }
    requests.push(read_request(Entry { line, key: name.trim(), value: value.trim() }, works))
  })

  if requests.is_empty() { fail Mistake { line: none, message: "there are no orders" } }
  requests
}

fn read_request(entry: Entry, works: Works) -> Request {
  recipe = works.find_recipe(entry.key, entry.line)
  match entry.value.words().list() {
    [tons] => Request { recipe, tons: tons_in(entry, tons), rate: none }
    [tons, "at", rate] => Request { recipe, tons: tons_in(entry, tons), rate: rate_in(entry, rate) }
    else => fail expected(entry, "TONS, or TONS at RATE", entry.value)
  }
}

fn tons_in(entry: Entry, word: Str) -> OrderTons {
  OrderTons.of(number_in(entry, word)) else fail expected(entry, "0.01 to 1000000 tons", word)
}

fn rate_in(entry: Entry, word: Str) -> FeedRate {
  FeedRate.of(number_in(entry, word)) else fail expected(entry, "a rate of 0.01 to 1000", word)
}
