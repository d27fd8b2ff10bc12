// These tests run the real main on a simulated machine, where "plant" is the samples' small file.
import server/scenarios { CommandResult, run_command, start_command, write_file }
import ./sample_files {
  blue_file, each_patchy_file, edited, floor_target, lumpy_sand_file, navy_file, powders_file,
  small_file, spare_mineral, trickle_file, two_bodies_file, unbreakable_file,
  unreachable_target_file, with_blues,
}
import ./samples { Small, tile_works_file }
import ./units { Percent, to_float }

fn with_plant(text: Str, scene: fn()) {
  scenarios.run(main, autostart: false, files: [("plant", text)], scene)
}

fn refusal(message: Str) -> CommandResult {
  CommandResult { exit_code: 2, stderr: "grind: {message}\n" }
}

test "batch gives the time, the energy and the fineness" with scenarios {
  report = """
    Batch of 1 t of even

    Target         at most 40% over 63 µm
    Grinding time  4 min 15 s
    Energy         7.08 kWh/t

    Residue, % over  500 µm  125 µm  63 µm
    soft               1.38    4.35   9.98
    hard              34.48   52.88  69.78
    all together      17.93   28.61  39.88

    """
  with_plant(small_file, () => {
    expect run_command("plant batch even") == CommandResult { stdout: report }
  })
}

test "batch gives the fineness that it got to when the time is up" with scenarios {
  report = """
    Batch of 2 t of blue

    Target         at most 5% over 63 µm
    Grinding time  target not reached in 1 h
    Energy         45.00 kWh/t

    Residue, % over  250 µm  125 µm  63 µm
    stain              0.00    0.07  44.14
    clay               0.00    0.00   0.00
    sand               0.00    0.07  44.14
    all together       0.00    0.01   9.00

    """
  with_plant(with_blues(unreachable_target_file), () => {
    expect run_command("plant batch blue --hours 1")
      == CommandResult { exit_code: 1, stdout: report }
  })
}

test "a larger batch takes as long, and less energy for each ton" with scenarios {
  with_plant(edited(small_file, ["holdup_t = 4"]), () => {
    report = run_command("plant batch even").stdout
    expect report.contains("Grinding time  4 min 15 s\nEnergy         1.77 kWh/t\n")
  })
}

test "batch says so if the target is out of reach" with scenarios {
  with_plant(unbreakable_file, () => {
    result = run_command("plant batch hardest --hours 1")
    expect result.exit_code == 1
    expect result.stdout.contains("Grinding time  target not reached in 1 h\n")
  })
}

// The figures at the end were checked by solving the steady-state balance, without stepping it.
test "run reports the end of the run, the mass balance and the history" with scenarios {
  report = """
    Feeding even at 8 t/h for 4 h, from empty

    At the end     steady
    Runaway limit  16.00 t/h
    Returned load  8.00 t/h, 100% of the feed
    Product        8.00 t/h
    Residue        21.80%, which meets the target
    Target         at most 40% over 63 µm
    Grinding time  7.5 min
    Energy         12.50 kWh/t

    Residue, % over  500 µm  125 µm  63 µm
    soft               0.00    0.00  12.63
    hard               0.00    0.00  30.97
    all together       0.00    0.00  21.80

    Mineral  Fed, t  In mill, t  Returning, t  Product, t  Grinding time
    soft     16.000       0.350         0.013      15.637        5.3 min
    hard     16.000       0.650         0.053      15.297        9.7 min

    After   Returned, t/h  Product, t/h  Residue, %
    15 min           6.69          7.89       18.60
    30 min           7.88          7.99       21.51
    1 h              8.00          8.00       21.80
    2 h              8.00          8.00       21.80
    4 h              8.00          8.00       21.80

    """
  with_plant(small_file, () => {
    expect run_command("plant run even --rate 8 --hours 4") == CommandResult { stdout: report }
  })
}

// These figures too come from solving the steady-state balance.
test "run gives each of the tile works' three minerals its own figures" with scenarios {
  summary = """
    At the end     steady
    Runaway limit  79.49 t/h
    Returned load  8.13 t/h, 41% of the feed
    Product        20.00 t/h
    Residue        10.57%, which meets the target
    Target         at most 12% over 63 µm
    Grinding time  60.0 min
    Energy         30.00 kWh/t

    Residue, % over  2000 µm  1000 µm  500 µm  250 µm  125 µm  63 µm
    clay                0.00     0.00    0.00    0.00    0.00   1.37
    feldspar            0.00     0.00    0.00    0.00    0.00  13.79
    sand                0.00     0.00    0.00    0.00    0.00  25.46
    all together        0.00     0.00    0.00    0.00    0.00  10.57

    Mineral    Fed, t  In mill, t  Returning, t  Product, t  Grinding time
    clay      160.000       6.157         0.055     153.788       46.2 min
    feldspar  180.000       9.519         0.366     170.115       63.5 min
    sand       60.000       4.323         0.257      55.420       86.5 min
    """
  with_plant(tile_works_file, () => {
    expect run_command("plant run porcelain --rate 20 --hours 20").stdout.contains(summary)
  })
}

test "run leaves out a mineral that's listed first but isn't fed" with scenarios {
  report = """
    Feeding wall at 13.7 t/h for 6 h, from empty

    At the end     steady
    Runaway limit  120.00 t/h
    Returned load  2.58 t/h, 19% of the feed
    Product        13.70 t/h
    Residue        17.08%, which meets the target
    Target         at most 26% over 63 µm
    Grinding time  8.8 min
    Energy         6.57 kWh/t

    Residue, % over  250 µm  125 µm  63 µm
    clay               0.00    4.60  10.06
    sand               0.00   24.86  45.16
    all together       0.00    8.65  17.08

    Mineral  Fed, t  In mill, t  Returning, t  Product, t  Grinding time
    clay     65.760       1.486         0.038      64.236        8.1 min
    sand     16.440       0.514         0.048      15.878       11.3 min

    After   Returned, t/h  Product, t/h  Residue, %
    15 min           2.15         13.49       16.22
    30 min           2.54         13.69       16.83
    1 h              2.58         13.70       17.08
    2 h              2.58         13.70       17.08
    4 h              2.58         13.70       17.08
    6 h              2.58         13.70       17.08

    """
  with_plant(navy_file, () => {
    expect run_command("plant run wall --rate 13.7 --hours 6") == CommandResult { stdout: report }
  })
}

test "run says when a runaway overflows the return line" with scenarios {
  with_plant(small_file, () => {
    report = run_command("plant run hardest --rate 12 --hours 1").stdout
    expect report.contains("At the end     runs away\nRunaway limit  10.00 t/h\n")
    expect report.contains("Return line    overflows after 12 min\n")
    expect report.contains("Grinding time  -\n")
  })
}

test "run reports a runaway in full, against the recipe's own target" with scenarios {
  report = """
    Feeding floor tile at 65.3 t/h for 2 h, from empty

    At the end     runs away
    Runaway limit  61.94 t/h
    Returned load  418.50 t/h, 641% of the feed
    Return line    overflows after 4 min
    Product        60.54 t/h
    Residue        34.33%, which misses the target
    Target         at most 8.5% over 125 µm
    Grinding time  -
    Energy         1.49 kWh/t

    Residue, % over  250 µm  125 µm  63 µm
    clay               0.00   22.54  37.93
    sand               0.00   47.73  70.05
    all together       0.00   34.33  52.96

    Mineral  Fed, t  In mill, t  Returning, t  Product, t  Grinding time
    clay     65.300       0.334         1.605      63.361              -
    sand     65.300       1.666        12.345      51.289              -

    After   Returned, t/h  Product, t/h  Residue, %
    15 min          85.95         55.10       29.32
    30 min         152.92         57.23       31.48
    1 h            257.62         59.08       33.13
    2 h            418.50         60.54       34.33

    """
  with_plant(two_bodies_file + floor_target, () => {
    expect run_command("plant run 'floor tile' --rate 65.3 --hours 2")
      == CommandResult { stdout: report }
  })
}

test "run gives no figures for a product that hasn't come yet" with scenarios {
  with_plant(small_file, () => {
    report = run_command("plant run even --rate 0.5 --hours 1").stdout
    expect report.contains("At the end     mill still filling\n")
    expect report.contains("Product        none\n") and not report.contains("Energy")
  })
}

test "run gives no grinding time until it's steady" with scenarios {
  // The first is still gaining load. The second sends nothing back, and its product still drifts.
  (feed, command, verdict) = each(
    ("100 0 0 0", "plant run hardest --rate 5 --hours 1", "load still growing"),
    ("0 0 100 0", "plant run hardest --rate 1.1 --hours 1", "not yet settled"),
  )
  with_plant(edited(small_file, ["feed_percent = {feed}"]), () => {
    report = run_command(command).stdout
    expect report.contains("At the end     {verdict}\n") and report.contains("Grinding time  -\n")
    expect not report.contains(" min\n")
  })
}

test "run says when the product misses the target" with scenarios {
  with_plant(edited(small_file, ["target_residue_percent = 21.79"]), () => {
    report = run_command("plant run even --rate 8 --hours 4").stdout
    expect report.contains("Residue        21.80%, which misses the target\n")
  })
}

test "run lasts 100 hours, and its mass balance lists even a trace of a mineral" with scenarios {
  with_plant(edited(small_file, ["hard = 0.01", "soft = 99.99"], "[recipe even]"), () => {
    report = run_command("plant run even --rate 10").stdout
    expect report.starts_with("Feeding even at 10 t/h for 100 h, from empty\n")
    expect report.contains("\nsoft     999.900 ") and report.contains("\nhard       0.100 ")
  })
}

test "recommend gives a rate, what limits it, and the rates that it tried" with scenarios {
  // At a feed of f t/h, f * f / (16 - f) is returned, which passes 50 t/h just after 12.74.
  report = """
    Feed rate for even, from runs of 4 h

    Recommended    12.74 t/h
    Next rate up   12.75 t/h: return line overflows
    At the end     steady
    Runaway limit  16.00 t/h
    Returned load  49.79 t/h, 391% of the feed
    Product        12.74 t/h
    Residue        39.51%, which meets the target
    Target         at most 40% over 63 µm
    Grinding time  4.7 min
    Energy         7.85 kWh/t

    Feed, t/h  Returned, t/h  Residue, %  At the end
        16.00         408.91       55.21  runs away
        14.40         127.93       48.24  load still growing
        12.96          55.25       40.55  load still growing
        11.66          31.33       34.76  steady, and on target

    """
  with_plant(small_file, () => {
    expect run_command("plant recommend even --hours 4") == CommandResult { stdout: report }
  })
}

test "recommend exits with 1 if no rate settles" with scenarios {
  with_plant(edited(small_file, ["return_seconds = 3600"]), () => {
    result = run_command("plant recommend even --hours 1")
    expect result.exit_code == 1
    expect result.stdout.contains("Recommended    none of the rates tried\n")
    expect result.stdout.contains("a longer run (--hours) may settle")
  })
}

test "recommend doesn't suggest a longer run when that can't help" with scenarios {
  with_plant(unbreakable_file, () => {
    result = run_command("plant recommend hardest --hours 1")
    expect result.exit_code == 1 and not result.stdout.contains("Hint")
  })
}

test "recommend doesn't suggest a longer run if too much never breaks" with scenarios {
  report = """
    Feed rate for wall, from runs of 20 h

    Recommended    none of the rates tried
    Runaway limit  120.00 t/h
    Target         at most 5% over 63 µm

    Feed, t/h  Returned, t/h  Residue, %  At the end
       120.00        2012.38       46.70  runs away
       108.00         929.11       45.99  load still growing
        97.20         440.69       44.59  load still growing
        87.48         252.31       43.01  return line overflows
        78.73         162.24       41.43  return line overflows
        70.85         111.23       39.84  return line overflows
        63.76          79.45       38.25  return line overflows
        57.38          58.37       36.69  return line overflows
        51.64          43.78       35.14  return line overflows
        46.47          33.36       33.63  return line overflows
        41.82          25.75       32.15  return line overflows
        37.63          20.08       30.71  return line overflows
        33.86          15.79       29.31  return line overflows
        30.47          12.52       27.97  product too coarse
        27.42           9.99       26.67  product too coarse
        24.67           8.02       25.44  product too coarse
        22.20           6.47       24.26  product too coarse
        19.98           5.25       23.14  product too coarse
        17.98           4.28       22.07  product too coarse
        16.18           3.51       21.07  product too coarse
        14.56           2.88       20.12  product too coarse
        13.10           2.38       19.23  product too coarse
        11.79           1.97       18.40  product too coarse
        10.61           1.64       17.62  product too coarse
         9.54           1.37       16.89  product too coarse
         8.58           1.15       16.21  product too coarse
         7.72           0.97       15.58  product too coarse
         6.94           0.81       14.99  product too coarse
         6.24           0.69       14.45  product too coarse
         5.61           0.58       13.95  product too coarse
         5.04           0.50       13.49  product too coarse
         4.53           0.43       13.06  product too coarse
         4.07           0.36       12.67  product too coarse
         3.66           0.31       12.32  product too coarse
         3.29           0.27       11.99  product too coarse
         2.96           0.23       11.70  product too coarse
         2.66           0.20       11.43  product too coarse
         2.39           0.18       11.18  product too coarse
         2.15           0.15       10.95  product too coarse
         1.93           0.13       10.75  product too coarse
         1.73           0.12       10.56  product too coarse
         1.55           0.10       10.38  product too coarse
         1.39           0.09       10.23  product too coarse
         1.25           0.08       10.09  product too coarse
         1.12           0.07        9.96  product too coarse
         1.00           0.06        9.84  product too coarse
         0.90           0.05        9.74  product too coarse
         0.81           0.05        9.65  product too coarse
         0.72           0.04        9.56  product too coarse
         0.64           0.04        9.48  product too coarse
         0.57           0.03        9.41  not yet settled
         0.51           0.03        9.35  not yet settled
         0.45           0.03        9.28  not yet settled
         0.40           0.02        9.23  not yet settled
         0.36           0.02        9.19  not yet settled
         0.32           0.02        9.15  not yet settled
         0.28           0.02        9.10  not yet settled
         0.25           0.01        9.07  not yet settled
         0.22           0.01        9.04  not yet settled
         0.19           0.01        9.01  not yet settled
         0.17           0.01        8.98  not yet settled
         0.15           0.01        8.96  not yet settled
         0.13           0.01        8.94  load still growing
         0.11           0.01        8.92  load still growing
         0.09           0.00           -  mill still filling

    """
  with_plant(unreachable_target_file, () => {
    expect run_command("plant recommend wall --hours 20")
      == CommandResult { exit_code: 1, stdout: report }
  })
}

test "recommend suggests a longer run just where some rate could settle on target" with scenarios {
  set_time_limit(120s)

  // Nothing settles in an hour with so slow a return line.
  plant = edited(each_patchy_file(), ["return_seconds = 3600"])

  // If only its last class never breaks, 60% of the hard mineral stays there.
  recipe = each(
    "soft = 100\ntarget_residue_percent = 0.01",
    "soft = 50\nhard = 50\ntarget_residue_percent = 29.99",
    "soft = 50\nhard = 50\ntarget_residue_percent = 30.01",
    "hard = 100",
    "hard = 100\ntarget_um = 125",
  )
  with_plant("{plant}\n[recipe tried]\n{recipe}", () => {
    report = run_command("plant recommend tried --hours 1").stdout
    can_settle = not report.contains("Runaway limit  0 t/h")
    can_meet_target = run_command("plant batch tried --hours 1").exit_code == 0
    expect report.contains("a longer run") == (can_settle and can_meet_target)
  })
}

test "recommend names the target when that's what limits the rate" with scenarios {
  // The hard mineral leaves 24% at 5 t/h.
  with_plant(edited(small_file, ["target_residue_percent = 24.02"]), () => {
    report = run_command("plant recommend hardest --hours 4").stdout
    expect report.contains("Recommended    5.00 t/h\nNext rate up   5.01 t/h: product too coarse\n")
  })
}

test "the report explains a runaway limit of zero, or none at all" (is_fine: Bool) with scenarios {
  all_fine = edited(unbreakable_file, ["feed_percent = 0 0 0 100"])
  with_plant(if is_fine { all_fine } else { unbreakable_file }, () => {
    expect run_command("plant recommend even --hours 1").stdout.contains(
      if is_fine {
        "Runaway limit  none, since all the feed passes the cut\n"
      } else {
        "Runaway limit  0 t/h, since some coarse material never breaks\n"
      }
    )
  })
}

test "recommend with a margin describes the lowered rate" with scenarios {
  report = """
    Feed rate for wall, from runs of 20 h

    Recommended    27.96 t/h
    Margin         2% under 28.54 t/h
    At the end     steady
    Runaway limit  120.00 t/h
    Returned load  10.41 t/h, 37% of the feed
    Product        27.96 t/h
    Residue        25.72%, which meets the target
    Target         at most 26% over 63 µm
    Grinding time  4.3 min
    Energy         3.22 kWh/t

    Feed, t/h  Returned, t/h  Residue, %  At the end
       120.00        2012.38       46.68  runs away
       108.00         929.11       45.94  load still growing
        97.20         440.69       44.51  load still growing
        87.48         252.31       42.88  return line overflows
        78.73         162.24       41.23  return line overflows
        70.85         111.23       39.58  return line overflows
        63.76          79.45       37.93  return line overflows
        57.38          58.37       36.29  return line overflows
        51.64          43.78       34.66  return line overflows
        46.47          33.36       33.04  return line overflows
        41.82          25.75       31.46  return line overflows
        37.63          20.08       29.90  return line overflows
        33.86          15.79       28.38  return line overflows
        30.47          12.52       26.90  product too coarse
        27.42           9.99       25.45  steady, and on target

    """
  with_plant(two_bodies_file, () => {
    expect run_command("plant recommend wall --margin 2 --hours 20")
      == CommandResult { stdout: report }
  })
}

test "a margin is shown without trailing zeros" with scenarios {
  report = """
    Feed rate for floor tile, from runs of 20 h

    Recommended    5.40 t/h
    Margin         7.5% under 5.84 t/h
    At the end     steady
    Runaway limit  61.94 t/h
    Returned load  0.83 t/h, 15% of the feed
    Product        5.40 t/h
    Residue        7.98%, which meets the target
    Target         at most 8.5% over 125 µm
    Grinding time  22.2 min
    Energy         16.67 kWh/t

    Feed, t/h  Returned, t/h  Residue, %  At the end
        61.94        1329.81       36.04  runs away
        55.74         511.24       34.84  load still growing
        50.16         227.54       32.97  load still growing
        45.14         130.08       31.16  return line overflows
        40.62          83.62       29.46  return line overflows
        36.55          57.32       27.86  return line overflows
        32.89          40.93       26.33  return line overflows
        29.60          30.08       24.87  return line overflows
        26.64          22.57       23.47  return line overflows
        23.97          17.19       22.12  return line overflows
        21.57          13.27       20.82  product too coarse
        19.41          10.35       19.57  product too coarse
        17.46           8.13       18.35  product too coarse
        15.71           6.45       17.19  product too coarse
        14.13           5.14       16.07  product too coarse
        12.71           4.12       14.99  product too coarse
        11.43           3.32       13.96  product too coarse
        10.28           2.69       12.97  product too coarse
         9.25           2.20       12.03  product too coarse
         8.32           1.80       11.14  product too coarse
         7.48           1.48       10.29  product too coarse
         6.73           1.22        9.49  product too coarse
         6.05           1.01        8.73  product too coarse
         5.44           0.84        8.02  steady, and on target

    """
  with_plant(two_bodies_file + floor_target, () => {
    expect run_command("plant recommend 'floor tile' --margin 7.50 --hours 20")
      == CommandResult { stdout: report }
  })
}

test "the largest margin halves the rate" with scenarios {
  report = """
    Feed rate for wall, from runs of 30 h

    Recommended    6.73 t/h
    Margin         50% under 13.46 t/h
    At the end     steady
    Runaway limit  120.00 t/h
    Returned load  0.78 t/h, 12% of the feed
    Product        6.73 t/h
    Residue        10.59%, which meets the target
    Target         at most 26% over 63 µm
    Grinding time  17.8 min
    Energy         13.37 kWh/t

    Feed, t/h  Returned, t/h  Residue, %  At the end
       120.00        2498.99       46.87  runs away
       108.00         985.01       46.05  load still growing
        97.20         441.27       44.51  load still growing
        87.48         252.31       42.88  return line overflows
        78.73         162.24       41.23  return line overflows
        70.85         111.23       39.58  return line overflows
        63.76          79.45       37.93  return line overflows
        57.38          58.37       36.29  return line overflows
        51.64          43.78       34.66  return line overflows
        46.47          33.36       33.04  return line overflows
        41.82          25.75       31.46  return line overflows
        37.63          20.08       29.90  return line overflows
        33.86          15.79       28.38  return line overflows
        30.47          12.52       26.90  return line overflows
        27.42           9.99       25.45  return line overflows
        24.67           8.02       24.05  return line overflows
        22.20           6.47       22.69  return line overflows
        19.98           5.25       21.39  return line overflows
        17.98           4.28       20.12  return line overflows
        16.18           3.51       18.91  return line overflows
        14.56           2.88       17.74  return line overflows
        13.10           2.38       16.61  steady, and on target

    """
  with_plant(edited(two_bodies_file, ["return_capacity_t_per_h = 2.5"]), () => {
    expect run_command("plant recommend wall --margin 50 --hours 30")
      == CommandResult { stdout: report }
  })
}

test "a margin of 0 is the same as none" with scenarios {
  report = """
    Feed rate for wall, from runs of 20 h

    Recommended    28.54 t/h
    Next rate up   28.55 t/h: product too coarse
    At the end     steady
    Runaway limit  120.00 t/h
    Returned load  10.88 t/h, 38% of the feed
    Product        28.54 t/h
    Residue        26.00%, which meets the target
    Target         at most 26% over 63 µm
    Grinding time  4.2 min
    Energy         3.15 kWh/t

    Feed, t/h  Returned, t/h  Residue, %  At the end
       120.00        2012.38       46.68  runs away
       108.00         929.11       45.94  load still growing
        97.20         440.69       44.51  load still growing
        87.48         252.31       42.88  return line overflows
        78.73         162.24       41.23  return line overflows
        70.85         111.23       39.58  return line overflows
        63.76          79.45       37.93  return line overflows
        57.38          58.37       36.29  return line overflows
        51.64          43.78       34.66  return line overflows
        46.47          33.36       33.04  return line overflows
        41.82          25.75       31.46  return line overflows
        37.63          20.08       29.90  return line overflows
        33.86          15.79       28.38  return line overflows
        30.47          12.52       26.90  product too coarse
        27.42           9.99       25.45  steady, and on target

    """
  with_plant(two_bodies_file, () => {
    expect run_command("plant recommend wall --hours 20 {each("", "--margin 0")}")
      == CommandResult { stdout: report }
  })
}

test "a margin isn't shown if there's no highest rate" with scenarios {
  report = """
    Feed rate for wall, from runs of 5 h

    Recommended    none of the rates tried
    Runaway limit  0 t/h, since some coarse material never breaks
    Target         at most 26% over 63 µm

    Feed, t/h  Returned, t/h  Residue, %  At the end
         0.01           0.00           -  runs away

    """
  with_plant(lumpy_sand_file, () => {
    expect run_command("plant recommend wall --hours 5 --margin 5")
      == CommandResult { exit_code: 1, stdout: report }
  })
}

test "recommend exits with 1 if the margin leaves less than 0.01 t/h" with scenarios {
  with_plant(trickle_file, () => {
    expect run_command("plant recommend hardest --hours 8").stdout
      .contains("Recommended    0.01 t/h\n")
    result = run_command("plant recommend hardest --hours 8 --margin 0.01")
    expect result.exit_code == 1
    expect result.stdout.contains("Recommended    none of the rates tried\nRunaway limit  ")
  })
}

test "recommend says why it refuses a lowered rate, and suggests a longer run" with scenarios {
  // All the feed is fine, so 1,000 t/h is steady once it has filled the mill, which half can't do.
  plant = edited(small_file, ["feed_percent = 0 0 0 100", "holdup_t = 600"])
  report = """
    Feed rate for even, from runs of 1 h

    Recommended    none of the rates tried
    Margin         50% under 1000.00 t/h is 500.00 t/h: mill still filling
    Runaway limit  none, since all the feed passes the cut
    Target         at most 40% over 63 µm
    Hint           a longer run (--hours) may settle

    Feed, t/h  Returned, t/h  Residue, %  At the end
      1000.00           0.00        0.00  steady, and on target

    """
  with_plant(plant, () => {
    expect run_command("plant recommend even --hours 1 --margin 50")
      == CommandResult { exit_code: 1, stdout: report }
  })
}

test "a lowered rate that hasn't settled gets a hint, though the search found a rate"
    with scenarios {
  report = """
    Feed rate for floor tile, from runs of 3 h

    Recommended    none of the rates tried
    Margin         50% under 11.10 t/h is 5.55 t/h: not yet settled
    Runaway limit  61.94 t/h
    Target         at most 26% over 63 µm
    Hint           a longer run (--hours) may settle

    Feed, t/h  Returned, t/h  Residue, %  At the end
        61.94         456.56       53.34  runs away
        55.74         304.02       52.51  load still growing
        50.16         195.70       51.24  load still growing
        45.14         125.64       49.56  load still growing
        40.62          83.08       47.65  load still growing
        36.55          57.26       45.69  load still growing
        32.89          40.93       43.76  load still growing
        29.60          30.08       41.87  load still growing
        26.64          22.57       40.02  return line overflows
        23.97          17.19       38.21  return line overflows
        21.57          13.27       36.43  product too coarse
        19.41          10.35       34.69  product too coarse
        17.46           8.13       32.97  product too coarse
        15.71           6.45       31.29  product too coarse
        14.13           5.14       29.63  product too coarse
        12.71           4.12       28.02  product too coarse
        11.43           3.32       26.43  product too coarse
        10.28           2.69       24.88  steady, and on target

    """
  with_plant(two_bodies_file, () => {
    expect run_command("plant recommend 'floor tile' --hours 3 --margin 50")
      == CommandResult { exit_code: 1, stdout: report }
  })
}

test "a margin has to be a number from 0 to 50" with scenarios {
  command = each("plant recommend wall", "plant plan orders")
  with_plant(two_bodies_file, () => {
    for margin in ["50.01", "-0.01"] {
      expect run_command("{command} --margin {margin}")
        == refusal("--margin must be 0 to 50 (see --help)")
    }

    for margin in ["2%", "2,5", "2.000", "two", "''", ""] {
      result = run_command("{command} --margin {margin}")
      expect result.exit_code == 2 and result.stdout == "" and result.stderr.contains("--margin")
    }
  })
}

test "change gives the time, the tons and each mineral's share meanwhile" with scenarios {
  report = """
    Changing from softest at 20 t/h to even at 8 t/h

    Mixed output  28 min, 3.83 t
    Tolerance     ±1 on each mineral's percentage
    Before        20.00 t/h returned, residue 24.00%, which meets the target
    After         8.00 t/h returned, residue 21.80%, which meets the target

    Product, %       soft    hard
    at the change  100.00    0.00
    after 15 min    60.80   39.20
    after 29 min    50.85   49.15
    new recipe      50.00   50.00
    off it for     28 min  28 min

    """
  with_plant(small_file, () => {
    expect run_command("plant change softest even --rate 20 --new-rate 8 --hours 4 --tolerance 1")
      == CommandResult { stdout: report }
  })
}

test "change waits for a stain to wash out, and gives its limit" with scenarios {
  report = """
    Changing from blue at 13.7 t/h to wall at 13.7 t/h

    Mixed output  26 min, 5.94 t
    Tolerance     ±0.5 on each mineral's percentage, ±0.04 on stain's
    Before        2.61 t/h returned, residue 17.24%, which meets the target
    After         2.58 t/h returned, residue 17.08%, which meets the target

    Product, %      clay   sand   stain
    at the change  79.60  20.00    0.40
    after 15 min   79.88  19.99    0.13
    after 27 min   79.97  20.00    0.04
    new recipe     80.00  20.00    0.00
    off it for     0 min  0 min  26 min

    """
  with_plant(blue_file, () => {
    expect run_command("plant change blue wall --rate 13.7 --hours 10")
      == CommandResult { stdout: report }
  })
}

test "change lists each limit that's under the tolerance, in the file's order" with scenarios {
  (options, row) = each(
    ("wall wall", "±0.5 on each mineral's percentage, ±0.3 on sand's, ±0.045 on stain's"),
    ("wall wall --tolerance 0.3", "±0.3 on each mineral's percentage, ±0.045 on stain's"),
    ("wall wall --tolerance 0.04", "±0.04 on each mineral's percentage"),
    ("wall navy", "±0.5 on each mineral's percentage, ±0.2 on stain's"),
  )
  less_sand = edited(blue_file, ["clay = 97", "sand = 3"], "[recipe wall]")
  plant = edited(less_sand, ["clay = 79.55", "stain = 0.45"], "[recipe blue]")
  with_plant(plant + "[recipe navy]\nstain = 2\nsand = 5\nclay = 93", () => {
    report = run_command("plant change {options} --rate 10 --hours 1").stdout
    expect report.contains("\nTolerance     {row}\n")
  })
}

test "change gives the limit of a mineral that neither recipe has" with scenarios {
  report = """
    Changing from wall at 13.7 t/h to floor tile at 65.3 t/h

    Mixed output  can't tell, since the output doesn't settle on both recipes
    Tolerance     ±0.5 on each mineral's percentage, ±0.04 on stain's
    Before        2.58 t/h returned, residue 17.08%, which meets the target
    After         runs away
    Return line   overflows 3 min after the change
    Hint          recommend finds a rate that settles

    """
  with_plant(navy_file, () => {
    expect run_command("plant change wall 'floor tile' --rate 13.7 --new-rate 65.3 --hours 6")
      == CommandResult { exit_code: 1, stdout: report }
  })
}

test "change gives no time unless both recipes settle" with scenarios {
  with_plant(small_file, () => {
    too_fast = run_command("plant change softest hardest --rate 20 --hours 2")
    expect too_fast.exit_code == 1
    expect too_fast.stdout.contains("Mixed output  can't tell")
    expect too_fast.stdout.contains("After         runs away\nReturn line   overflows 5 min after")

    too_short = run_command("plant change even softest --rate 8 --hours 1")
    expect too_short.exit_code == 1
    expect too_short.stdout.contains("Before        load still growing\n")
    expect too_short.stdout.contains("a longer run (--hours) may settle")
  })
}

test "change doesn't suggest a run that's longer than the longest" with scenarios {
  set_time_limit(120s)
  report = """
    Changing from wall at 0.01 t/h to floor tile at 0.01 t/h

    Mixed output  can't tell, since the output doesn't settle on both recipes
    Tolerance     ±0.5 on each mineral's percentage
    Before        0.00 t/h returned, residue 0.02%, which meets the target
    After         not yet settled

    """
  with_plant(two_bodies_file, () => {
    expect run_command("plant change wall 'floor tile' --rate 0.01 --hours 1000")
      == CommandResult { exit_code: 1, stdout: report }
  })
}

test "change says so if no rate can settle" with scenarios {
  report = """
    Changing from wall at 7 t/h to floor tile at 7 t/h

    Mixed output  can't tell, since the output doesn't settle on both recipes
    Tolerance     ±0.5 on each mineral's percentage
    Before        runs away
    After         runs away
    Return line   overflows before the change, 1 h 52 min from empty
    Return line   overflows 1 min after the change
    Hint          no rate settles, since some coarse material never breaks

    """
  with_plant(lumpy_sand_file, () => {
    expect run_command("plant change wall 'floor tile' --rate 7 --hours 10")
      == CommandResult { exit_code: 1, stdout: report }
  })
}

test "after a runaway, change points to recommend just where that finds both rates" with scenarios {
  set_time_limit(120s)
  (from, to) = (each("softest", "hardest"), each("softest", "hardest"))
  with_plant(edited(each_patchy_file(), ["target_residue_percent = 100"]), () => {
    finds_both = [from, to].all(name => {
      run_command("plant recommend {name} --hours 1").exit_code == 0
    })

    hint = if finds_both {
      "recommend finds a rate that settles"
    } else {
      "no rate settles, since some coarse material never breaks"
    }

    report = run_command("plant change {from} {to} --rate 100 --hours 1").stdout
    expect report.ends_with("\nHint          {hint}\n")
  })
}

test "change gives no time after a runaway, even if the new recipe settles" with scenarios {
  with_plant(small_file, () => {
    result = run_command("plant change hardest softest --rate 10 --hours 4")
    expect result.exit_code == 1
    expect result.stdout.contains("Before        runs away\nAfter         3.33 t/h returned")
    expect result.stdout.contains("recommend finds a rate that settles")
  })
}

test "change reports an overflow under the old recipe, though the new one has none" with scenarios {
  // At 27 t/h, 56 t/h comes back. A quick return line is down to 39 a second after the change.
  with_plant(edited(small_file, ["return_seconds = 1"]), () => {
    overflow = "Return line    overflows after 5 min\n"
    expect run_command("plant run softest --rate 27 --hours 4").stdout.contains(overflow)

    report = run_command("plant change softest even --rate 27 --new-rate 2 --hours 4").stdout
    expect not report.contains("after the change")
    expect report.contains("Return line   overflows before the change, 5 min from empty\n")
  })
}

test "change reports an overflow that lasts a second into the new recipe" with scenarios {
  // At 30 t/h, 90 t/h comes back, and 69 still does a second after the change.
  with_plant(edited(small_file, ["return_seconds = 1"]), () => {
    overflow = "Return line    overflows after 3 min\n"
    expect run_command("plant run softest --rate 30 --hours 4").stdout.contains(overflow)

    report = run_command("plant change softest even --rate 30 --new-rate 2 --hours 4").stdout
    expect report.contains("Return line   overflows before the change, 3 min from empty\n")
    expect report.contains("Return line   overflows 1 min after the change\n")
  })
}

test "change reports an overflow that's over within a minute" with scenarios {
  // The new feed is all fine. It flushes the coarse quarter of the mill into the return line at
  // over 100 t/h, until that has been ground.
  quick_return = edited(small_file, ["return_seconds = 1"])
  with_powder = edited(quick_return, ["feed_percent = 0 0 0 100"], "[mineral soft]")
  plant = edited(with_powder, ["breakage_per_minute = 4 4 4"], "[mineral hard]")
  with_plant(plant, () => {
    report = run_command("plant change hardest softest --rate 40 --new-rate 400 --hours 1").stdout
    expect report.contains("Return line   overflows 1 min after the change\n")
  })
}

test "batch grinds to the recipe's own residue, on the circuit's sieve" with scenarios {
  report = """
    Batch of 2 t of floor tile

    Target         at most 10% over 63 µm
    Grinding time  21 min 25 s
    Energy         16.06 kWh/t

    Residue, % over  250 µm  125 µm  63 µm
    clay               0.00    0.00   0.01
    sand               0.96    6.87  19.98
    all together       0.48    3.44  10.00

    """
  with_plant(two_bodies_file + "target_residue_percent = 10", () => {
    expect run_command("plant batch 'floor tile'") == CommandResult { stdout: report }
  })
}

test "change judges each side by its own recipe's target" with scenarios {
  report = """
    Changing from wall at 14 t/h to floor tile at 7 t/h

    Mixed output  1 h 4 min, 7.51 t
    Tolerance     ±0.5 on each mineral's percentage
    Before        2.68 t/h returned, residue 17.31%, which meets the target
    After         1.31 t/h returned, residue 9.78%, which misses the target

    Product, %            clay       sand
    at the change        80.00      20.00
    after 15 min         62.49      37.51
    after 30 min         54.71      45.29
    after 1 h            50.67      49.33
    after 1 h 5 min      50.48      49.52
    new recipe           50.00      50.00
    off it for       1 h 4 min  1 h 4 min

    """
  with_plant(two_bodies_file + floor_target, () => {
    expect run_command("plant change wall 'floor tile' --rate 14 --new-rate 7 --hours 10")
      == CommandResult { stdout: report }
  })
}

test "a recipe's own target gives every answer that it would as the circuit's" with scenarios {
  command = each(
    "batch 'floor tile'",
    "run 'floor tile' --rate 7 --hours 8",
    "recommend 'floor tile' --hours 8",
    "recommend 'floor tile' --hours 1",
    "change 'floor tile' 'floor tile' --rate 7 --hours 8",
  )
  with_plant(two_bodies_file + floor_target, () => {
    write_file("same", edited(two_bodies_file, floor_target.lines()))
    write_file("other", two_bodies_file)
    result = run_command("plant {command}")
    expect result == run_command("same {command}") and result != run_command("other {command}")
  })
}

fn expect_plan(plant: Str, orders: Str, options: Str, result: CommandResult) {
  with_plant(plant, () => {
    write_file("orders", orders)
    expect run_command("plant plan orders {options}") == result
  })
}

test "plan gives each order's time, product and energy, and each mineral's balance" with scenarios {
  report = """
    Order         Feed, t/h             Time  Good, t  Mixed, t  Coarse, t  kWh/good t
    1 wall            13.70   2 h 3 min 46 s    20.00      6.17       0.00        9.28
    2 floor tile       7.10  2 h 31 min 56 s    10.50      7.52       0.00       21.70
    3 wall            13.70      55 min 32 s     5.00      7.64       0.00       16.66
    total                 -  5 h 31 min 14 s    35.50     21.33       0.00       13.99

    Mineral  Fed, t  Good, t  Off spec, t  In circuit, t
    clay     41.742   25.262       14.956          1.523
    sand     17.177   10.240        6.375          0.563

    """
  orders = "# Monday\nwall = 20 at 13.7\n\nfloor tile = 10.5 at 7.1  # rush\nwall = 5 at 13.7\n"
  expect_plan(two_bodies_file, orders, "", CommandResult { stdout: report })
}

test "plan fills in recommended rates, and judges each order by its own target" with scenarios {
  set_time_limit(120s)
  report = """
    Order         Feed, t/h             Time  Good, t  Mixed, t  Coarse, t  kWh/good t
    1 wall            28.54  1 h 22 min 50 s    30.00      7.04       0.00        4.14
    2 floor tile       5.84  2 h 36 min 47 s    10.00      3.53       2.06       23.52
    3 floor tile       3.00      39 min 35 s     2.00      0.00       0.00       29.69
    total                 -  4 h 39 min 12 s    42.00     10.57       2.06        9.97

    Mineral  Fed, t  Good, t  Off spec, t  In circuit, t
    clay     40.141   30.081        9.113          0.946
    sand     16.500   11.920        3.516          1.065

    """
  orders = "wall = 30\nfloor tile = 10\nfloor tile = 2 at 3\n"
  expect_plan(two_bodies_file + floor_target, orders, "--hours 12 --tolerance 2", CommandResult {
    stdout: report,
  })
}

test "plan takes a margin off the recommended rates, and not off an order's own" with scenarios {
  set_time_limit(120s)
  report = """
    Order         Feed, t/h             Time  Good, t  Mixed, t  Coarse, t  kWh/good t
    1 wall            27.68  1 h 38 min 21 s    30.01     13.03       0.00        4.92
    2 floor tile      10.76  1 h 28 min 16 s    10.00      6.07       0.00       13.24
    3 wall            13.70      59 min 28 s     5.00      8.59       0.00       17.84
    total                 -    4 h 6 min 5 s    45.01     27.68       0.00        8.20

    Mineral  Fed, t  Good, t  Off spec, t  In circuit, t
    clay     55.075   33.028       20.524          1.523
    sand     19.705   11.981        7.161          0.563

    """
  orders = "wall = 30\nfloor tile = 10\nwall = 5 at 13.7\n"
  expect_plan(two_bodies_file, orders, "--hours 12 --margin 3", CommandResult { stdout: report })
}

test "plan doesn't feed faster just because it has more time" with scenarios {
  set_time_limit(120s)
  report = """
    Order   Feed, t/h             Time  Good, t  Mixed, t  Coarse, t  kWh/good t
    1 wall      28.95  9 h 31 min 20 s    40.01    226.21       0.00       21.42
    total           -  9 h 31 min 20 s    40.01    226.21       0.00       21.42

    Mineral   Fed, t  Good, t  Off spec, t  In circuit, t
    clay     220.535   32.185      185.311          3.039
    sand      55.134    7.823       40.903          6.407

    """

  // Neither the target nor the return line limits this plant's rate.
  plant = edited(two_bodies_file, ["cut_um = 63"]).replace("return_capacity", "# return_capacity")
  expect_plan(plant, "wall = 40\n", "--hours 168", CommandResult { stdout: report })
}

test "plan has no rate if the margin leaves nothing, or one that doesn't settle" with scenarios {
  set_time_limit(120s)

  // Only the target limits this mill, to about 15 t/h. Half of that takes 133 hours to fill it.
  slow_to_fill = edited(small_file, [
    "holdup_t = 1000",
    "feed_percent = 0 0 100 0",
    "target_residue_percent = 0.1",
  ])
  with_plant(each(trickle_file, slow_to_fill), () => {
    write_file("orders", "hardest = 0.01")
    expect run_command("plant plan orders").exit_code == 0
    expect run_command("plant plan orders --margin 50")
      == CommandResult { exit_code: 1, stdout: "No rate can be recommended for hardest\n" }
  })
}

test "plan goes on through a runaway until the time is up, and then warns" with scenarios {
  report = """
    Order         Feed, t/h             Time  Good, t  Mixed, t  Coarse, t  kWh/good t
    1 wall            11.00    1 h 7 min 3 s     5.00      5.23       0.00       20.11
    2 floor tile      65.30  1 h 52 min 57 s     0.00    109.55       0.00           -
    3 wall            11.00            0 min     0.00      0.00       0.00           -
    total                 -              3 h     5.00    114.78       0.00       53.98

    Mineral  Fed, t  Good, t  Off spec, t  In circuit, t
    clay     71.298    4.010       65.395          1.892
    sand     63.922    0.991       49.384         13.547

    Order 2: runs away
    Order 2: return line overflows after 3 min
    Order 2: not filled
    Order 3: not filled

    """
  orders = "wall = 5 at 11\nfloor tile = 10 at 65.3\nwall = 1 at 11\n"
  expect_plan(two_bodies_file, orders, "--hours 3", CommandResult { exit_code: 1, stdout: report })
}

test "plan can fill an order from what the last one left, if the tolerance allows" with scenarios {
  report = """
    Order         Feed, t/h             Time  Good, t  Mixed, t  Coarse, t  kWh/good t
    1 floor tile       3.00         1 h 13 s     1.00      0.00       0.00       90.30
    2 wall            11.00              4 s     0.01      0.00       0.00        8.80
    3 wall            11.00       22 min 5 s     4.00      0.00       0.00        8.28
    total                 -  1 h 22 min 22 s     5.01      0.00       0.00       24.64

    Mineral  Fed, t  Good, t  Off spec, t  In circuit, t
    clay      4.754    3.270        0.000          1.484
    sand      2.318    1.744        0.000          0.574

    """
  orders = "floor tile = 1 at 3\nwall = 0.01 at 11\nwall = 4 at 11\n"
  expect_plan(two_bodies_file + floor_target, orders, "--tolerance 100", CommandResult {
    stdout: report,
  })
}

test "plan counts blue without its stain as mixed, and wall with it" with scenarios {
  report = """
    Order   Feed, t/h             Time  Good, t  Mixed, t  Coarse, t  kWh/good t
    1 wall      13.70   2 h 3 min 46 s    20.00      6.17       0.00        9.28
    2 blue      13.70      47 min 45 s     5.00      5.90       0.00       14.32
    3 wall      13.70      47 min 44 s     5.00      5.90       0.00       14.32
    total           -  3 h 39 min 15 s    30.00     17.97       0.00       10.96

    Mineral  Fed, t  Good, t  Off spec, t  In circuit, t
    clay     40.006   23.992       14.490          1.524
    sand     10.012    5.990        3.460          0.562
    stain     0.044    0.020        0.024          0.000

    """
  orders = "wall = 20 at 13.7\nblue = 5 at 13.7\nwall = 5 at 13.7\n"
  expect_plan(blue_file, orders, "", CommandResult { stdout: report })
}

const stain_percents: [Percent; 5] = [0, 0.01, 0.45, 4.99, 5]
const stain_tolerances: [Percent; 5] = [0.5, 0.01, 0.04, 0.3, 10]

test "output is mixed for just as long as a mineral is outside its limit" (
  drawn: [Small; 4],
  choice: Small,
) with scenarios {
  stains = drawn.map(at => stain_percents[at])
  tolerance = stain_tolerances[choice]
  usual = if stains[1] > 0 { stains[1] } else { stains.filter(stain => stain > 0).min() else 100 }
  limit = min(to_float(tolerance), if usual < 5 { to_float(usual) / 10.0 } else { 100.0 })

  // The mill is a stirred tank that holds 100 seconds of feed, at 0.01 t a second.
  var off = (to_float(stains[0]) - to_float(stains[1])).abs() / 1.01, seconds = 0
  while off > limit {
    off /= 1.01
    seconds += 1
  }

  with_plant(powders_file(stains), () => {
    change = run_command("plant change r0 r1 --rate 36 --hours 1 --tolerance {tolerance}").stdout
    expect change.contains("Mixed output  {seconds.ceil_div(60)} min, ")

    write_file("orders", "r0 = 1 at 36\nr1 = 1 at 36")
    second_order = run_command("plant plan orders --tolerance {tolerance}").stdout.lines()[2]
    expect second_order.words().list().last_items(3)[0] == Percent.units(seconds).text()
  })
}

test "a comment ends with its line, however that ends, in both files" with scenarios {
  report = """
    Order         Feed, t/h             Time  Good, t  Mixed, t  Coarse, t  kWh/good t
    1 wall            13.70       58 min 5 s     5.00      6.17       0.00       17.41
    2 floor tile       7.10  1 h 28 min 36 s     3.00      7.52       0.00       44.27
    3 wall            11.00      54 min 22 s     2.00      7.95       0.00       40.75
    4 wall            65.30  2 h 38 min 57 s     0.19     71.34      98.68     1247.82
    total                 -              6 h    10.20     92.99      98.68       52.95

    Mineral   Fed, t  Good, t  Off spec, t  In circuit, t
    clay     162.218    7.269      152.982          1.967
    sand      44.486    2.929       38.688          2.870

    Order 4: return line overflows after 3 min
    Order 4: not filled

    """
  plant = two_bodies_file.replace("seconds = 120\n", "seconds = 120  # measured\r")
  orders = "wall = 5 at 13.7  # Monday\rfloor tile = 3 at 7.1  # Tuesday\u{2028}"
    + "wall = 2 at 11\r\nwall = 2 at 65.3\r"
  expect_plan(plant, orders, "--hours 6", CommandResult { exit_code: 1, stdout: report })
}

test "plan takes a stain's limit from a recipe that isn't ordered" with scenarios {
  report = """
    Order   Feed, t/h           Time  Good, t  Mixed, t  Coarse, t  kWh/good t
    1 navy      13.70    58 min 43 s     5.00      6.31       0.00       17.60
    2 wall      13.70  1 h 2 min 8 s     5.00      9.19       0.00       18.64
    total           -       2 h 51 s    10.00     15.50       0.00       18.12

    Mineral  Fed, t  Good, t  Off spec, t  In circuit, t
    stain     0.268    0.100        0.168          0.000
    clay     21.807    7.912       12.371          1.524
    sand      5.519    1.992        2.964          0.562

    """
  orders = "navy = 5 at 13.7\nwall = 5 at 13.7\n"
  expect_plan(navy_file, orders, "", CommandResult { stdout: report })
}

test "plan names only the first order that no rate can be recommended for" with scenarios {
  expect_plan(
    lumpy_sand_file + floor_target,
    "wall = 5 at 10\nfloor tile = 5\nwall = 5\n",
    "",
    CommandResult { exit_code: 1, stdout: "No rate can be recommended for floor tile\n" },
  )
}

test "plan lists unused minerals, and warns of a runaway that never began" with scenarios {
  report = """
    Order      Feed, t/h   Time  Good, t  Mixed, t  Coarse, t  kWh/good t
    1 softest       0.50    1 h     0.00      0.00       0.00           -
    2 hardest      10.00  0 min     0.00      0.00       0.00           -
    total              -    1 h     0.00      0.00       0.00           -

    Mineral  Fed, t  Good, t  Off spec, t  In circuit, t
    soft      0.500    0.000        0.000          0.500
    hard      0.000    0.000        0.000          0.000

    Order 1: not filled
    Order 2: runs away
    Order 2: not filled

    """
  orders = "softest = 1 at 0.5\nhardest = 1 at 10"
  expect_plan(small_file, orders, "--hours 1", CommandResult { exit_code: 1, stdout: report })
}

test "minerals that aren't fed keep their rows and columns, in the file's order" with scenarios {
  plant = two_bodies_file
    .replace("[mineral clay]", spare_mineral("first") + "[mineral clay]")
    .replace("[mineral sand]", spare_mineral("middle") + "[mineral sand]")
    .replace("[recipe wall]", spare_mineral("last") + "[recipe other]\nmiddle = 100\n[recipe wall]")
  shares = """
    Product, %       first       clay  middle       sand   last
    at the change     0.00      80.00    0.00      20.00   0.00
    after 15 min      0.00      62.49    0.00      37.51   0.00
    after 30 min      0.00      54.71    0.00      45.29   0.00
    after 1 h         0.00      50.67    0.00      49.33   0.00
    after 1 h 5 min   0.00      50.48    0.00      49.52   0.00
    new recipe        0.00      50.00    0.00      50.00   0.00
    off it for       0 min  1 h 4 min   0 min  1 h 4 min  0 min

    """
  balances = """
    Mineral  Fed, t  Good, t  Off spec, t  In circuit, t
    first     0.000    0.000        0.000          0.000
    clay     41.742   25.262       14.956          1.523
    middle    0.000    0.000        0.000          0.000
    sand     17.177   10.240        6.375          0.563
    last      0.000    0.000        0.000          0.000

    """
  with_plant(plant, () => {
    change = run_command("plant change wall 'floor tile' --rate 14 --new-rate 7 --hours 10")
    expect change.stdout.ends_with(shares)

    write_file("orders", "wall = 20 at 13.7\nfloor tile = 10.5 at 7.1\nwall = 5 at 13.7\n")
    expect run_command("plant plan orders").stdout.ends_with(balances)

    write_file("without", two_bodies_file)
    for command in ["batch wall", "run wall --rate 14 --hours 2", "recommend wall --hours 2"] {
      expect run_command("plant {command}") == run_command("without {command}")
    }
  })
}

test "plan has a row for each of 60 spare minerals, beside recommended rates" with scenarios {
  set_time_limit(120s)
  var plant = copy two_bodies_file, report = """
    Order         Feed, t/h             Time  Good, t  Mixed, t  Coarse, t  kWh/good t
    1 wall            28.54  1 h 36 min 38 s    30.00     13.60       0.00        4.83
    2 floor tile      11.10  1 h 54 min 40 s    10.00      5.90       5.57       17.20
    total                 -  3 h 31 min 18 s    40.01     19.50       5.57        7.92

    Mineral  Fed, t  Good, t  Off spec, t  In circuit, t
    clay     47.379   29.028       17.478          0.873
    sand     19.800   10.978        7.591          1.231

    """
  for number in 1..=60 {
    name = "spare{number}"
    plant.add(spare_mineral(name))
    report.add("{name.pad_end(7)}   0.000    0.000        0.000          0.000\n")
  }

  expect_plan(plant, "wall = 30\nfloor tile = 10\n", "", CommandResult { stdout: report })
}

test "plan exits with 1 for a warning, even if every order is filled" with scenarios {
  with_plant(small_file, () => {
    write_file("orders", "softest = 1 at 10\nsoftest = 0.01 at 40")
    result = run_command("plant plan orders")
    expect result.exit_code == 1 and result.stdout.ends_with("\n\nOrder 2: runs away\n")
  })
}

test "plan names the file that's at fault, before it looks for any rate" with scenarios {
  (orders, message) = each(
    (
      "wall = 5 at 10\n\nwall = 1.200 at 10\n",
      `orders:3: wall: expected a number, with up to 2 places after a point, but found "1.200"`,
    ),
    ("wall = 5\nroof = 5", `orders:2: there's no recipe "roof", only wall, floor tile`),
    ("# nothing yet", "orders: there are no orders"),
  )
  expect_plan(lumpy_sand_file, orders, "", refusal(message))
}

test "plan refuses a missing orders file, a bad plant and a bad tolerance" with scenarios {
  with_plant(small_file, () => {
    expect run_command("plant plan absent") == refusal("absent: no such file or folder")
    write_file("orders", "even = 1 at 8")
    write_file("other", edited(small_file, ["sieves_um = 500 125 125"]))
    expect run_command("other plan orders") == refusal("other:2: sieves_um: 125 is given twice")
    expect run_command("plant plan orders --tolerance 0")
      == refusal("--tolerance must be 0.01 to 100 (see --help)")
  })
}

test "bad input exits with 2, and says what's wrong" with scenarios {
  with_plant(small_file, () => {
    expect run_command("absent batch even") == refusal("absent: no such file or folder")
    expect run_command("plant batch odd")
      == refusal("plant: there's no recipe \"odd\", only even, softest, hardest")
    for near_miss in ["Even", "soft"] {
      expect run_command("plant batch {near_miss}")
        == refusal("plant: there's no recipe \"{near_miss}\", only even, softest, hardest")
    }

    expect run_command("plant batch even --hours 1001").exit_code == 2
    expect run_command("plant run even --rate 0")
      == refusal("--rate must be 0.01 to 1000 (see --help)")
    for tolerance in ["0", "100.01"] {
      expect run_command("plant change even even --rate 8 --tolerance {tolerance}")
        == refusal("--tolerance must be 0.01 to 100 (see --help)")
    }
  })
}

test "a rate of 1.000, which is a thousand in Spanish, isn't run as 1 t/h" with scenarios {
  with_plant(small_file, () => {
    result = run_command("plant run even --rate 1.000 --hours 1")
    expect result.exit_code == 2 and result.stdout == ""
  })
}

test "every option reads a number just as the file does" with scenarios {
  number = "{each("2", "2.5", "2.25")}{each("", "0", "1", ".000", ",000")}"
  with_plant(small_file, () => {
    write_file("other", edited(small_file, ["holdup_t = {number}"]))
    write_file("orders", "even = 0.01 at 8")
    is_refused = run_command("other batch even").exit_code == 2
    for options in [
      "run even --rate {number}",
      "recommend even --margin {number}",
      "change even even --rate {number}",
      "change even even --rate 8 --new-rate {number}",
      "change even even --rate 8 --tolerance {number}",
      "plan orders --tolerance {number}",
      "plan orders --margin {number}",
    ] {
      expect (run_command("plant {options} --hours 1").exit_code == 2) == is_refused
    }
  })
}

test "a duplicate sieve is refused, with its line" with scenarios {
  with_plant(edited(small_file, ["sieves_um = 500 125 125"]), () => {
    expect run_command("plant batch even") == refusal("plant:2: sieves_um: 125 is given twice")
  })
}

test "a mistake's line number counts every kind of line ending" with scenarios {
  plant = "# Mill 2\r\n# measured in May\r"
    + two_bodies_file.replace("]\nsieves_um = 250 125 63", "]\u{2028}sieves_um = 250 125 125")
  with_plant(plant, () => {
    expect run_command("plant batch wall") == refusal("plant:4: sieves_um: 125 is given twice")
  })
}

test "a reader that goes away ends the tool with 141" with scenarios {
  with_plant(small_file, () => {
    process = start_command("plant batch even")
    process.close_output()
    expect process.wait_for_exit(1m) == 141
  })
}
