// The `run` command, run through the real main.
import server/scenarios { CommandResult, run_command }
import ../main { with_plant }
import ../sample_files { edited, floor_target, navy_file, small_file, two_bodies_file }
import ../samples { tile_works_file }

// The figures at the end were checked by solving the steady-state balance, without stepping it.
test "run reports the end of the run, the mass balance and the history" with scenarios {
  report = """
    Feeding even at 8 t/h for 4 h, from empty

    At the end     steady
    Runaway limit  16.00 t/h
    Returned load  8.00 t/h, 100% of the feed
    Product        8.00 t/h
    Residue        21.80%, which meets the target
    Target         at most 40% over 63 µm
    Grinding time  7.5 min
    Energy         12.50 kWh/t

    Residue, % over  500 µm  125 µm  63 µm
    soft               0.00    0.00  12.63
    hard               0.00    0.00  30.97
    all together       0.00    0.00  21.80

    Mineral  Fed, t  In mill, t  Returning, t  Product, t  Grinding time
    soft     16.000       0.350         0.013      15.637        5.3 min
    hard     16.000       0.650         0.053      15.297        9.7 min

    After   Returned, t/h  Product, t/h  Residue, %
    15 min           6.69          7.89       18.60
    30 min           7.88          7.99       21.51
    1 h              8.00          8.00       21.80
    2 h              8.00          8.00       21.80
    4 h              8.00          8.00       21.80

    """
  with_plant(small_file, () => {
    expect run_command("plant run even --rate 8 --hours 4") == CommandResult { stdout: report }
  })
}

// These figures too come from solving the steady-state balance.
test "run gives each of the tile works' three minerals its own figures" with scenarios {
  summary = """
    At the end     steady
    Runaway limit  79.49 t/h
    Returned load  8.13 t/h, 41% of the feed
    Product        20.00 t/h
    Residue        10.57%, which meets the target
    Target         at most 12% over 63 µm
    Grinding time  60.0 min
    Energy         30.00 kWh/t

    Residue, % over  2000 µm  1000 µm  500 µm  250 µm  125 µm  63 µm
    clay                0.00     0.00    0.00    0.00    0.00   1.37
    feldspar            0.00     0.00    0.00    0.00    0.00  13.79
    sand                0.00     0.00    0.00    0.00    0.00  25.46
    all together        0.00     0.00    0.00    0.00    0.00  10.57

    Mineral    Fed, t  In mill, t  Returning, t  Product, t  Grinding time
    clay      160.000       6.157         0.055     153.788       46.2 min
    feldspar  180.000       9.519         0.366     170.115       63.5 min
    sand       60.000       4.323         0.257      55.420       86.5 min
    """
  with_plant(tile_works_file, () => {
    expect run_command("plant run porcelain --rate 20 --hours 20").stdout.contains(summary)
  })
}

test "run leaves out a mineral that's listed first but isn't fed" with scenarios {
  report = """
    Feeding wall at 13.7 t/h for 6 h, from empty

    At the end     steady
    Runaway limit  120.00 t/h
    Returned load  2.58 t/h, 19% of the feed
    Product        13.70 t/h
    Residue        17.08%, which meets the target
    Target         at most 26% over 63 µm
    Grinding time  8.8 min
    Energy         6.57 kWh/t

    Residue, % over  250 µm  125 µm  63 µm
    clay               0.00    4.60  10.06
    sand               0.00   24.86  45.16
    all together       0.00    8.65  17.08

    Mineral  Fed, t  In mill, t  Returning, t  Product, t  Grinding time
    clay     65.760       1.486         0.038      64.236        8.1 min
    sand     16.440       0.514         0.048      15.878       11.3 min

    After   Returned, t/h  Product, t/h  Residue, %
    15 min           2.15         13.49       16.22
    30 min           2.54         13.69       16.83
    1 h              2.58         13.70       17.08
    2 h              2.58         13.70       17.08
    4 h              2.58         13.70       17.08
    6 h              2.58         13.70       17.08

    """
  with_plant(navy_file, () => {
    expect run_command("plant run wall --rate 13.7 --hours 6") == CommandResult { stdout: report }
  })
}

test "run says when a runaway overflows the return line" with scenarios {
  with_plant(small_file, () => {
    report = run_command("plant run hardest --rate 12 --hours 1").stdout
    expect report.contains("At the end     runs away\nRunaway limit  10.00 t/h\n")
    expect report.contains("Return line    overflows after 12 min\n")
    expect report.contains("Grinding time  -\n")
  })
}

test "run reports a runaway in full, against the recipe's own target" with scenarios {
  report = """
    Feeding floor tile at 65.3 t/h for 2 h, from empty

    At the end     runs away
    Runaway limit  61.94 t/h
    Returned load  418.50 t/h, 641% of the feed
    Return line    overflows after 4 min
    Product        60.54 t/h
    Residue        34.33%, which misses the target
    Target         at most 8.5% over 125 µm
    Grinding time  -
    Energy         1.49 kWh/t

    Residue, % over  250 µm  125 µm  63 µm
    clay               0.00   22.54  37.93
    sand               0.00   47.73  70.05
    all together       0.00   34.33  52.96

    Mineral  Fed, t  In mill, t  Returning, t  Product, t  Grinding time
    clay     65.300       0.334         1.605      63.361              -
    sand     65.300       1.666        12.345      51.289              -

    After   Returned, t/h  Product, t/h  Residue, %
    15 min          85.95         55.10       29.32
    30 min         152.92         57.23       31.48
    1 h            257.62         59.08       33.13
    2 h            418.50         60.54       34.33

    """
  with_plant(two_bodies_file + floor_target, () => {
    expect run_command("plant run 'floor tile' --rate 65.3 --hours 2")
      == CommandResult { stdout: report }
  })
}

test "run gives no figures for a product that hasn't come yet" with scenarios {
  with_plant(small_file, () => {
    report = run_command("plant run even --rate 0.5 --hours 1").stdout
    expect report.contains("At the end     mill still filling\n")
    expect report.contains("Product        none\n") and not report.contains("Energy")
  })
}

test "run gives no grinding time until it's steady" with scenarios {
  // The first is still gaining load. The second sends nothing back, and its product still drifts.
  (feed, command, verdict) = each(
    ("100 0 0 0", "plant run hardest --rate 5 --hours 1", "load still growing"),
    ("0 0 100 0", "plant run hardest --rate 1.1 --hours 1", "not yet settled"),
  )
  with_plant(edited(small_file, ["feed_percent = {feed}"]), () => {
    report = run_command(command).stdout
    expect report.contains("At the end     {verdict}\n") and report.contains("Grinding time  -\n")
    expect not report.contains(" min\n")
  })
}

test "run says when the product misses the target" with scenarios {
  with_plant(edited(small_file, ["target_residue_percent = 21.79"]), () => {
    report = run_command("plant run even --rate 8 --hours 4").stdout
    expect report.contains("Residue        21.80%, which misses the target\n")
  })
}

test "run lasts 100 hours, and its mass balance lists even a trace of a mineral" with scenarios {
  with_plant(edited(small_file, ["hard = 0.01", "soft = 99.99"], "[recipe even]"), () => {
    report = run_command("plant run even --rate 10").stdout
    expect report.starts_with("Feeding even at 10 t/h for 100 h, from empty\n")
    expect report.contains("\nsoft     999.900 ") and report.contains("\nhard       0.100 ")
  })
}
