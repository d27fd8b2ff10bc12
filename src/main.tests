// These tests run the real main on a simulated machine, whose file "plant" is one of the samples.
// Each command's own tests are in commands/. Here are their helpers, and what spans several
// commands.
import server/scenarios { CommandResult, run_command, start_command, write_file }
import ./sample_files {
  edited, floor_target, powders_file, small_file, spare_mineral, two_bodies_file,
}
import ./samples { Small }
import ./units { Percent, to_float }

pub fn with_plant(text: Str, scene: fn()) {
  scenarios.run(main, autostart: false, files: [("plant", text)], scene)
}

pub fn refusal(message: Str) -> CommandResult {
  CommandResult { exit_code: 2, stderr: "grind: {message}\n" }
}

pub fn expect_plan(plant: Str, orders: Str, options: Str, result: CommandResult) {
  with_plant(plant, () => {
    write_file("orders", orders)
    expect run_command("plant plan orders {options}") == result
  })
}

test "a recipe's own target gives every answer that it would as the circuit's" with scenarios {
  command = each(
    "batch 'floor tile'",
    "run 'floor tile' --rate 7 --hours 8",
    "recommend 'floor tile' --hours 8",
    "recommend 'floor tile' --hours 1",
    "change 'floor tile' 'floor tile' --rate 7 --hours 8",
  )
  with_plant(two_bodies_file + floor_target, () => {
    write_file("same", edited(two_bodies_file, floor_target.lines()))
    write_file("other", two_bodies_file)
    result = run_command("plant {command}")
    expect result == run_command("same {command}") and result != run_command("other {command}")
  })
}

const stain_percents: [Percent; 5] = [0, 0.01, 0.45, 4.99, 5]
const stain_tolerances: [Percent; 5] = [0.5, 0.01, 0.04, 0.3, 10]

test "output is mixed for just as long as a mineral is outside its limit" (
  drawn: [Small; 4],
  choice: Small,
) with scenarios {
  stains = drawn.map(at => stain_percents[at])
  tolerance = stain_tolerances[choice]
  usual = if stains[1] > 0 { stains[1] } else { stains.filter(stain => stain > 0).min() else 100 }
  limit = min(to_float(tolerance), if usual < 5 { to_float(usual) / 10.0 } else { 100.0 })

  // The mill is a stirred tank that holds 100 seconds of feed, at 0.01 t a second.
  var off = (to_float(stains[0]) - to_float(stains[1])).abs() / 1.01, seconds = 0
  while off > limit {
    off /= 1.01
    seconds += 1
  }

  with_plant(powders_file(stains), () => {
    change = run_command("plant change r0 r1 --rate 36 --hours 1 --tolerance {tolerance}").stdout
    expect change.contains("Mixed output  {seconds.ceil_div(60)} min, ")

    write_file("orders", "r0 = 1 at 36\nr1 = 1 at 36")
    second_order = run_command("plant plan orders --tolerance {tolerance}").stdout.lines()[2]
    expect second_order.words().list().last_items(3)[0] == Percent.units(seconds).text()
  })
}

test "minerals that aren't fed keep their rows and columns, in the file's order" with scenarios {
  plant = two_bodies_file
    .replace("[mineral clay]", spare_mineral("first") + "[mineral clay]")
    .replace("[mineral sand]", spare_mineral("middle") + "[mineral sand]")
    .replace("[recipe wall]", spare_mineral("last") + "[recipe other]\nmiddle = 100\n[recipe wall]")
  shares = """
    Product, %       first       clay  middle       sand   last
    at the change     0.00      80.00    0.00      20.00   0.00
    after 15 min      0.00      62.49    0.00      37.51   0.00
    after 30 min      0.00      54.71    0.00      45.29   0.00
    after 1 h         0.00      50.67    0.00      49.33   0.00
    after 1 h 5 min   0.00      50.48    0.00      49.52   0.00
    new recipe        0.00      50.00    0.00      50.00   0.00
    off it for       0 min  1 h 4 min   0 min  1 h 4 min  0 min

    """
  balances = """
    Mineral  Fed, t  Good, t  Off spec, t  In circuit, t
    first     0.000    0.000        0.000          0.000
    clay     41.742   25.262       14.956          1.523
    middle    0.000    0.000        0.000          0.000
    sand     17.177   10.240        6.375          0.563
    last      0.000    0.000        0.000          0.000

    """
  with_plant(plant, () => {
    change = run_command("plant change wall 'floor tile' --rate 14 --new-rate 7 --hours 10")
    expect change.stdout.ends_with(shares)

    write_file("orders", "wall = 20 at 13.7\nfloor tile = 10.5 at 7.1\nwall = 5 at 13.7\n")
    expect run_command("plant plan orders").stdout.ends_with(balances)

    write_file("without", two_bodies_file)
    for command in ["batch wall", "run wall --rate 14 --hours 2", "recommend wall --hours 2"] {
      expect run_command("plant {command}") == run_command("without {command}")
    }
  })
}

test "a reader that goes away ends the tool with 141" with scenarios {
  with_plant(small_file, () => {
    process = start_command("plant batch even")
    process.close_output()
    expect process.wait_for_exit(1m) == 141
  })
}
