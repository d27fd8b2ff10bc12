import ./plant_file
import ./sample_files { small_file }

fn read_for(plant: Str, orders: Str) -> Text {
  works = plant_file.read(plant)
  requests = read(orders, works) catch mistake { return "{mistake.line else 0}: {mistake.message}" }

  part = works.part(requests.map(request => request.recipe))
  requests
    .map(it => "{part.recipe(it.recipe).name}, {it.tons}, {it.rate?.text() else "any"}")
    .join("; ")
}

fn reading(orders: Str) -> Text { read_for(small_file, orders) }

test reading {
  "even = 5"                             => "even, 5.00, any"
  "even=0.01 at 1000"                    => "even, 0.01, 1000.00"
  "even = 1000000 at 0.01"               => "even, 1000000.00, 0.01"
  "even = 1\nsoftest = 2 at 3\neven = 1" => "even, 1.00, any; softest, 2.00, 3.00; even, 1.00, any"
  ""                                     => "0: there are no orders"
  "# even = 5\n\n"                       => "0: there are no orders"
  "even = 5\n\n[even]"                   => "3: expected RECIPE = TONS, or RECIPE = TONS at RATE"
  "even = 5\nEven = 5"                   => `2: there's no recipe "Even", only even, softest, hardest`
  "even = 5 \u{1b}"                      => "1: there's a control character in this line"
  "even ="                               => `1: even: expected TONS, or TONS at RATE, but found ""`
  "even = 5 at"                          => `1: even: expected TONS, or TONS at RATE, but found "5 at"`
  "even = 5 AT 3"                        => `1: even: expected TONS, or TONS at RATE, but found "5 AT 3"`
  "even = 5 at 3 t/h"                    => `1: even: expected TONS, or TONS at RATE, but found "5 at 3 t/h"`
  "even = 0"                             => `1: even: expected 0.01 to 1000000 tons, but found "0"`
  "even = 1000000.01"                    => `1: even: expected 0.01 to 1000000 tons, but found "1000000.01"`
  "even = 5 at 0"                        => `1: even: expected a rate of 0.01 to 1000, but found "0"`
  "even = 5 at 1000.01"                  => `1: even: expected a rate of 0.01 to 1000, but found "1000.01"`
  "even = 1.200"                         => `1: even: expected a number, with up to 2 places after a point, but found "1.200"`
  "even = 5 at 1.000"                    => `1: even: expected a number, with up to 2 places after a point, but found "1.000"`
}

test "comments, blank lines, extra spaces and Windows line ends don't matter" {
  expect reading("\u{feff}# Monday\r\n\r\n even\t=  5   at\t2.5 # rush\r\n") == "even, 5.00, 2.50"
}

test "any recipe that the plant file can name can be ordered" {
  name = each("floor tile", "R=2", "fired at 1200", "[old]")
  plant = small_file.replace("recipe even", "recipe {name}")
  expect read_for(plant, "{name.replace(" ", "  ")} = 5 at 2") == "{name}, 5.00, 2.00"
}
