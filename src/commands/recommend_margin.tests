// The `recommend` command with `--margin`, run through the real main.
import server/scenarios { CommandResult, run_command }
import ../main { with_plant }
import ../sample_files {
  edited, floor_target, lumpy_sand_file, small_file, trickle_file, two_bodies_file,
}

test "recommend with a margin describes the lowered rate" with scenarios {
  report = """
    Feed rate for wall, from runs of 20 h

    Recommended    27.96 t/h
    Margin         2% under 28.54 t/h
    At the end     steady
    Runaway limit  120.00 t/h
    Returned load  10.41 t/h, 37% of the feed
    Product        27.96 t/h
    Residue        25.72%, which meets the target
    Target         at most 26% over 63 µm
    Grinding time  4.3 min
    Energy         3.22 kWh/t

    Feed, t/h  Returned, t/h  Residue, %  At the end
       120.00        2012.38       46.68  runs away
       108.00         929.11       45.94  load still growing
        97.20         440.69       44.51  load still growing
        87.48         252.31       42.88  return line overflows
        78.73         162.24       41.23  return line overflows
        70.85         111.23       39.58  return line overflows
        63.76          79.45       37.93  return line overflows
        57.38          58.37       36.29  return line overflows
        51.64          43.78       34.66  return line overflows
        46.47          33.36       33.04  return line overflows
        41.82          25.75       31.46  return line overflows
        37.63          20.08       29.90  return line overflows
        33.86          15.79       28.38  return line overflows
        30.47          12.52       26.90  product too coarse
        27.42           9.99       25.45  steady, and on target

    """
  with_plant(two_bodies_file, () => {
    expect run_command("plant recommend wall --margin 2 --hours 20")
      == CommandResult { stdout: report }
  })
}

test "a margin is shown without trailing zeros" with scenarios {
  report = """
    Feed rate for floor tile, from runs of 20 h

    Recommended    5.40 t/h
    Margin         7.5% under 5.84 t/h
    At the end     steady
    Runaway limit  61.94 t/h
    Returned load  0.83 t/h, 15% of the feed
    Product        5.40 t/h
    Residue        7.98%, which meets the target
    Target         at most 8.5% over 125 µm
    Grinding time  22.2 min
    Energy         16.67 kWh/t

    Feed, t/h  Returned, t/h  Residue, %  At the end
        61.94        1329.81       36.04  runs away
        55.74         511.24       34.84  load still growing
        50.16         227.54       32.97  load still growing
        45.14         130.08       31.16  return line overflows
        40.62          83.62       29.46  return line overflows
        36.55          57.32       27.86  return line overflows
        32.89          40.93       26.33  return line overflows
        29.60          30.08       24.87  return line overflows
        26.64          22.57       23.47  return line overflows
        23.97          17.19       22.12  return line overflows
        21.57          13.27       20.82  product too coarse
        19.41          10.35       19.57  product too coarse
        17.46           8.13       18.35  product too coarse
        15.71           6.45       17.19  product too coarse
        14.13           5.14       16.07  product too coarse
        12.71           4.12       14.99  product too coarse
        11.43           3.32       13.96  product too coarse
        10.28           2.69       12.97  product too coarse
         9.25           2.20       12.03  product too coarse
         8.32           1.80       11.14  product too coarse
         7.48           1.48       10.29  product too coarse
         6.73           1.22        9.49  product too coarse
         6.05           1.01        8.73  product too coarse
         5.44           0.84        8.02  steady, and on target

    """
  with_plant(two_bodies_file + floor_target, () => {
    expect run_command("plant recommend 'floor tile' --margin 7.50 --hours 20")
      == CommandResult { stdout: report }
  })
}

test "the largest margin halves the rate" with scenarios {
  report = """
    Feed rate for wall, from runs of 30 h

    Recommended    6.73 t/h
    Margin         50% under 13.46 t/h
    At the end     steady
    Runaway limit  120.00 t/h
    Returned load  0.78 t/h, 12% of the feed
    Product        6.73 t/h
    Residue        10.59%, which meets the target
    Target         at most 26% over 63 µm
    Grinding time  17.8 min
    Energy         13.37 kWh/t

    Feed, t/h  Returned, t/h  Residue, %  At the end
       120.00        2498.99       46.87  runs away
       108.00         985.01       46.05  load still growing
        97.20         441.27       44.51  load still growing
        87.48         252.31       42.88  return line overflows
        78.73         162.24       41.23  return line overflows
        70.85         111.23       39.58  return line overflows
        63.76          79.45       37.93  return line overflows
        57.38          58.37       36.29  return line overflows
        51.64          43.78       34.66  return line overflows
        46.47          33.36       33.04  return line overflows
        41.82          25.75       31.46  return line overflows
        37.63          20.08       29.90  return line overflows
        33.86          15.79       28.38  return line overflows
        30.47          12.52       26.90  return line overflows
        27.42           9.99       25.45  return line overflows
        24.67           8.02       24.05  return line overflows
        22.20           6.47       22.69  return line overflows
        19.98           5.25       21.39  return line overflows
        17.98           4.28       20.12  return line overflows
        16.18           3.51       18.91  return line overflows
        14.56           2.88       17.74  return line overflows
        13.10           2.38       16.61  steady, and on target

    """
  with_plant(edited(two_bodies_file, ["return_capacity_t_per_h = 2.5"]), () => {
    expect run_command("plant recommend wall --margin 50 --hours 30")
      == CommandResult { stdout: report }
  })
}

test "a margin of 0 is the same as none" with scenarios {
  report = """
    Feed rate for wall, from runs of 20 h

    Recommended    28.54 t/h
    Next rate up   28.55 t/h: product too coarse
    At the end     steady
    Runaway limit  120.00 t/h
    Returned load  10.88 t/h, 38% of the feed
    Product        28.54 t/h
    Residue        26.00%, which meets the target
    Target         at most 26% over 63 µm
    Grinding time  4.2 min
    Energy         3.15 kWh/t

    Feed, t/h  Returned, t/h  Residue, %  At the end
       120.00        2012.38       46.68  runs away
       108.00         929.11       45.94  load still growing
        97.20         440.69       44.51  load still growing
        87.48         252.31       42.88  return line overflows
        78.73         162.24       41.23  return line overflows
        70.85         111.23       39.58  return line overflows
        63.76          79.45       37.93  return line overflows
        57.38          58.37       36.29  return line overflows
        51.64          43.78       34.66  return line overflows
        46.47          33.36       33.04  return line overflows
        41.82          25.75       31.46  return line overflows
        37.63          20.08       29.90  return line overflows
        33.86          15.79       28.38  return line overflows
        30.47          12.52       26.90  product too coarse
        27.42           9.99       25.45  steady, and on target

    """
  with_plant(two_bodies_file, () => {
    expect run_command("plant recommend wall --hours 20 {each("", "--margin 0")}")
      == CommandResult { stdout: report }
  })
}

test "a margin isn't shown if there's no highest rate" with scenarios {
  report = """
    Feed rate for wall, from runs of 5 h

    Recommended    none of the rates tried
    Runaway limit  0 t/h, since some coarse material never breaks
    Target         at most 26% over 63 µm

    Feed, t/h  Returned, t/h  Residue, %  At the end
         0.01           0.00           -  runs away

    """
  with_plant(lumpy_sand_file, () => {
    expect run_command("plant recommend wall --hours 5 --margin 5")
      == CommandResult { exit_code: 1, stdout: report }
  })
}

test "recommend exits with 1 if the margin leaves less than 0.01 t/h" with scenarios {
  with_plant(trickle_file, () => {
    expect run_command("plant recommend hardest --hours 8").stdout
      .contains("Recommended    0.01 t/h\n")
    result = run_command("plant recommend hardest --hours 8 --margin 0.01")
    expect result.exit_code == 1
    expect result.stdout.contains("Recommended    none of the rates tried\nRunaway limit  ")
  })
}

test "recommend says why it refuses a lowered rate, and suggests a longer run" with scenarios {
  // All the feed is fine, so 1,000 t/h is steady once it has filled the mill, which half can't do.
  plant = edited(small_file, ["feed_percent = 0 0 0 100", "holdup_t = 600"])
  report = """
    Feed rate for even, from runs of 1 h

    Recommended    none of the rates tried
    Margin         50% under 1000.00 t/h is 500.00 t/h: mill still filling
    Runaway limit  none, since all the feed passes the cut
    Target         at most 40% over 63 µm
    Hint           a longer run (--hours) may settle

    Feed, t/h  Returned, t/h  Residue, %  At the end
      1000.00           0.00        0.00  steady, and on target

    """
  with_plant(plant, () => {
    expect run_command("plant recommend even --hours 1 --margin 50")
      == CommandResult { exit_code: 1, stdout: report }
  })
}

test "a lowered rate that hasn't settled gets a hint, though the search found a rate"
    with scenarios {
  report = """
    Feed rate for floor tile, from runs of 3 h

    Recommended    none of the rates tried
    Margin         50% under 11.10 t/h is 5.55 t/h: not yet settled
    Runaway limit  61.94 t/h
    Target         at most 26% over 63 µm
    Hint           a longer run (--hours) may settle

    Feed, t/h  Returned, t/h  Residue, %  At the end
        61.94         456.56       53.34  runs away
        55.74         304.02       52.51  load still growing
        50.16         195.70       51.24  load still growing
        45.14         125.64       49.56  load still growing
        40.62          83.08       47.65  load still growing
        36.55          57.26       45.69  load still growing
        32.89          40.93       43.76  load still growing
        29.60          30.08       41.87  load still growing
        26.64          22.57       40.02  return line overflows
        23.97          17.19       38.21  return line overflows
        21.57          13.27       36.43  product too coarse
        19.41          10.35       34.69  product too coarse
        17.46           8.13       32.97  product too coarse
        15.71           6.45       31.29  product too coarse
        14.13           5.14       29.63  product too coarse
        12.71           4.12       28.02  product too coarse
        11.43           3.32       26.43  product too coarse
        10.28           2.69       24.88  steady, and on target

    """
  with_plant(two_bodies_file, () => {
    expect run_command("plant recommend 'floor tile' --hours 3 --margin 50")
      == CommandResult { exit_code: 1, stdout: report }
  })
}
