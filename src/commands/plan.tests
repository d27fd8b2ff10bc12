// The `plan` command, run through the real main.
import server/scenarios { CommandResult, run_command, write_file }
import ../main { expect_plan, refusal, with_plant }
import ../sample_files {
  blue_file, edited, floor_target, lumpy_sand_file, navy_file, small_file, spare_mineral,
  trickle_file, two_bodies_file,
}

test "plan gives each order's time, product and energy, and each mineral's balance" with scenarios {
  report = """
    Order         Feed, t/h             Time  Good, t  Mixed, t  Coarse, t  kWh/good t
    1 wall            13.70   2 h 3 min 46 s    20.00      6.17       0.00        9.28
    2 floor tile       7.10  2 h 31 min 56 s    10.50      7.52       0.00       21.70
    3 wall            13.70      55 min 32 s     5.00      7.64       0.00       16.66
    total                 -  5 h 31 min 14 s    35.50     21.33       0.00       13.99

    Mineral  Fed, t  Good, t  Off spec, t  In circuit, t
    clay     41.742   25.262       14.956          1.523
    sand     17.177   10.240        6.375          0.563

    """
  orders = "# Monday\nwall = 20 at 13.7\n\nfloor tile = 10.5 at 7.1  # rush\nwall = 5 at 13.7\n"
  expect_plan(two_bodies_file, orders, "", CommandResult { stdout: report })
}

test "plan fills in recommended rates, and judges each order by its own target" with scenarios {
  set_time_limit(120s)
  report = """
    Order         Feed, t/h             Time  Good, t  Mixed, t  Coarse, t  kWh/good t
    1 wall            28.54  1 h 22 min 50 s    30.00      7.04       0.00        4.14
    2 floor tile       5.84  2 h 36 min 47 s    10.00      3.53       2.06       23.52
    3 floor tile       3.00      39 min 35 s     2.00      0.00       0.00       29.69
    total                 -  4 h 39 min 12 s    42.00     10.57       2.06        9.97

    Mineral  Fed, t  Good, t  Off spec, t  In circuit, t
    clay     40.141   30.081        9.113          0.946
    sand     16.500   11.920        3.516          1.065

    """
  orders = "wall = 30\nfloor tile = 10\nfloor tile = 2 at 3\n"
  expect_plan(two_bodies_file + floor_target, orders, "--hours 12 --tolerance 2", CommandResult {
    stdout: report,
  })
}

test "plan takes a margin off the recommended rates, and not off an order's own" with scenarios {
  set_time_limit(120s)
  report = """
    Order         Feed, t/h             Time  Good, t  Mixed, t  Coarse, t  kWh/good t
    1 wall            27.68  1 h 38 min 21 s    30.01     13.03       0.00        4.92
    2 floor tile      10.76  1 h 28 min 16 s    10.00      6.07       0.00       13.24
    3 wall            13.70      59 min 28 s     5.00      8.59       0.00       17.84
    total                 -    4 h 6 min 5 s    45.01     27.68       0.00        8.20

    Mineral  Fed, t  Good, t  Off spec, t  In circuit, t
    clay     55.075   33.028       20.524          1.523
    sand     19.705   11.981        7.161          0.563

    """
  orders = "wall = 30\nfloor tile = 10\nwall = 5 at 13.7\n"
  expect_plan(two_bodies_file, orders, "--hours 12 --margin 3", CommandResult { stdout: report })
}

test "plan doesn't feed faster just because it has more time" with scenarios {
  set_time_limit(120s)
  report = """
    Order   Feed, t/h             Time  Good, t  Mixed, t  Coarse, t  kWh/good t
    1 wall      28.95  9 h 31 min 20 s    40.01    226.21       0.00       21.42
    total           -  9 h 31 min 20 s    40.01    226.21       0.00       21.42

    Mineral   Fed, t  Good, t  Off spec, t  In circuit, t
    clay     220.535   32.185      185.311          3.039
    sand      55.134    7.823       40.903          6.407

    """

  // Neither the target nor the return line limits this plant's rate.
  plant = edited(two_bodies_file, ["cut_um = 63"]).replace("return_capacity", "# return_capacity")
  expect_plan(plant, "wall = 40\n", "--hours 168", CommandResult { stdout: report })
}

test "plan has no rate if the margin leaves nothing, or one that doesn't settle" with scenarios {
  set_time_limit(120s)

  // Only the target limits this mill, to about 15 t/h. Half of that takes 133 hours to fill it.
  slow_to_fill = edited(small_file, [
    "holdup_t = 1000",
    "feed_percent = 0 0 100 0",
    "target_residue_percent = 0.1",
  ])
  with_plant(each(trickle_file, slow_to_fill), () => {
    write_file("orders", "hardest = 0.01")
    expect run_command("plant plan orders").exit_code == 0
    expect run_command("plant plan orders --margin 50")
      == CommandResult { exit_code: 1, stdout: "No rate can be recommended for hardest\n" }
  })
}

test "plan goes on through a runaway until the time is up, and then warns" with scenarios {
  report = """
    Order         Feed, t/h             Time  Good, t  Mixed, t  Coarse, t  kWh/good t
    1 wall            11.00    1 h 7 min 3 s     5.00      5.23       0.00       20.11
    2 floor tile      65.30  1 h 52 min 57 s     0.00    109.55       0.00           -
    3 wall            11.00            0 min     0.00      0.00       0.00           -
    total                 -              3 h     5.00    114.78       0.00       53.98

    Mineral  Fed, t  Good, t  Off spec, t  In circuit, t
    clay     71.298    4.010       65.395          1.892
    sand     63.922    0.991       49.384         13.547

    Order 2: runs away
    Order 2: return line overflows after 3 min
    Order 2: not filled
    Order 3: not filled

    """
  orders = "wall = 5 at 11\nfloor tile = 10 at 65.3\nwall = 1 at 11\n"
  expect_plan(two_bodies_file, orders, "--hours 3", CommandResult { exit_code: 1, stdout: report })
}

test "plan can fill an order from what the last one left, if the tolerance allows" with scenarios {
  report = """
    Order         Feed, t/h             Time  Good, t  Mixed, t  Coarse, t  kWh/good t
    1 floor tile       3.00         1 h 13 s     1.00      0.00       0.00       90.30
    2 wall            11.00              4 s     0.01      0.00       0.00        8.80
    3 wall            11.00       22 min 5 s     4.00      0.00       0.00        8.28
    total                 -  1 h 22 min 22 s     5.01      0.00       0.00       24.64

    Mineral  Fed, t  Good, t  Off spec, t  In circuit, t
    clay      4.754    3.270        0.000          1.484
    sand      2.318    1.744        0.000          0.574

    """
  orders = "floor tile = 1 at 3\nwall = 0.01 at 11\nwall = 4 at 11\n"
  expect_plan(two_bodies_file + floor_target, orders, "--tolerance 100", CommandResult {
    stdout: report,
  })
}

test "plan counts blue without its stain as mixed, and wall with it" with scenarios {
  report = """
    Order   Feed, t/h             Time  Good, t  Mixed, t  Coarse, t  kWh/good t
    1 wall      13.70   2 h 3 min 46 s    20.00      6.17       0.00        9.28
    2 blue      13.70      47 min 45 s     5.00      5.90       0.00       14.32
    3 wall      13.70      47 min 44 s     5.00      5.90       0.00       14.32
    total           -  3 h 39 min 15 s    30.00     17.97       0.00       10.96

    Mineral  Fed, t  Good, t  Off spec, t  In circuit, t
    clay     40.006   23.992       14.490          1.524
    sand     10.012    5.990        3.460          0.562
    stain     0.044    0.020        0.024          0.000

    """
  orders = "wall = 20 at 13.7\nblue = 5 at 13.7\nwall = 5 at 13.7\n"
  expect_plan(blue_file, orders, "", CommandResult { stdout: report })
}

test "plan takes a stain's limit from a recipe that isn't ordered" with scenarios {
  report = """
    Order   Feed, t/h           Time  Good, t  Mixed, t  Coarse, t  kWh/good t
    1 navy      13.70    58 min 43 s     5.00      6.31       0.00       17.60
    2 wall      13.70  1 h 2 min 8 s     5.00      9.19       0.00       18.64
    total           -       2 h 51 s    10.00     15.50       0.00       18.12

    Mineral  Fed, t  Good, t  Off spec, t  In circuit, t
    stain     0.268    0.100        0.168          0.000
    clay     21.807    7.912       12.371          1.524
    sand      5.519    1.992        2.964          0.562

    """
  orders = "navy = 5 at 13.7\nwall = 5 at 13.7\n"
  expect_plan(navy_file, orders, "", CommandResult { stdout: report })
}

test "plan names only the first order that no rate can be recommended for" with scenarios {
  expect_plan(
    lumpy_sand_file + floor_target,
    "wall = 5 at 10\nfloor tile = 5\nwall = 5\n",
    "",
    CommandResult { exit_code: 1, stdout: "No rate can be recommended for floor tile\n" },
  )
}

test "plan lists unused minerals, and warns of a runaway that never began" with scenarios {
  report = """
    Order      Feed, t/h   Time  Good, t  Mixed, t  Coarse, t  kWh/good t
    1 softest       0.50    1 h     0.00      0.00       0.00           -
    2 hardest      10.00  0 min     0.00      0.00       0.00           -
    total              -    1 h     0.00      0.00       0.00           -

    Mineral  Fed, t  Good, t  Off spec, t  In circuit, t
    soft      0.500    0.000        0.000          0.500
    hard      0.000    0.000        0.000          0.000

    Order 1: not filled
    Order 2: runs away
    Order 2: not filled

    """
  orders = "softest = 1 at 0.5\nhardest = 1 at 10"
  expect_plan(small_file, orders, "--hours 1", CommandResult { exit_code: 1, stdout: report })
}

test "plan has a row for each of 60 spare minerals, beside recommended rates" with scenarios {
  set_time_limit(120s)
  var plant = copy two_bodies_file, report = """
    Order         Feed, t/h             Time  Good, t  Mixed, t  Coarse, t  kWh/good t
    1 wall            28.54  1 h 36 min 38 s    30.00     13.60       0.00        4.83
    2 floor tile      11.10  1 h 54 min 40 s    10.00      5.90       5.57       17.20
    total                 -  3 h 31 min 18 s    40.01     19.50       5.57        7.92

    Mineral  Fed, t  Good, t  Off spec, t  In circuit, t
    clay     47.379   29.028       17.478          0.873
    sand     19.800   10.978        7.591          1.231

    """
  for number in 1..=60 {
    name = "spare{number}"
    plant.add(spare_mineral(name))
    report.add("{name.pad_end(7)}   0.000    0.000        0.000          0.000\n")
  }

  expect_plan(plant, "wall = 30\nfloor tile = 10\n", "", CommandResult { stdout: report })
}

test "plan exits with 1 for a warning, even if every order is filled" with scenarios {
  with_plant(small_file, () => {
    write_file("orders", "softest = 1 at 10\nsoftest = 0.01 at 40")
    result = run_command("plant plan orders")
    expect result.exit_code == 1 and result.stdout.ends_with("\n\nOrder 2: runs away\n")
  })
}

test "plan names the file that's at fault, before it looks for any rate" with scenarios {
  (orders, message) = each(
    (
      "wall = 5 at 10\n\nwall = 1.200 at 10\n",
      `orders:3: wall: expected a number, with up to 2 places after a point, but found "1.200"`,
    ),
    ("wall = 5\nroof = 5", `orders:2: there's no recipe "roof", only wall, floor tile`),
    ("# nothing yet", "orders: there are no orders"),
  )
  expect_plan(lumpy_sand_file, orders, "", refusal(message))
}

test "plan refuses a missing orders file, a bad plant and a bad tolerance" with scenarios {
  with_plant(small_file, () => {
    expect run_command("plant plan absent") == refusal("absent: no such file or folder")
    write_file("orders", "even = 1 at 8")
    write_file("other", edited(small_file, ["sieves_um = 500 125 125"]))
    expect run_command("other plan orders") == refusal("other:2: sieves_um: 125 is given twice")
    expect run_command("plant plan orders --tolerance 0")
      == refusal("--tolerance must be 0.01 to 100 (see --help)")
  })
}
