// The `recommend` command with no margin, run through the real main.
import server/scenarios { CommandResult, run_command }
import ../main { with_plant }
import ../sample_files {
  each_patchy_file, edited, small_file, unbreakable_file, unreachable_target_file,
}

test "recommend gives a rate, what limits it, and the rates that it tried" with scenarios {
  // At a feed of f t/h, f * f / (16 - f) is returned, which passes 50 t/h just after 12.74.
  report = """
    Feed rate for even, from runs of 4 h

    Recommended    12.74 t/h
    Next rate up   12.75 t/h: return line overflows
    At the end     steady
    Runaway limit  16.00 t/h
    Returned load  49.79 t/h, 391% of the feed
    Product        12.74 t/h
    Residue        39.51%, which meets the target
    Target         at most 40% over 63 µm
    Grinding time  4.7 min
    Energy         7.85 kWh/t

    Feed, t/h  Returned, t/h  Residue, %  At the end
        16.00         408.91       55.21  runs away
        14.40         127.93       48.24  load still growing
        12.96          55.25       40.55  load still growing
        11.66          31.33       34.76  steady, and on target

    """
  with_plant(small_file, () => {
    expect run_command("plant recommend even --hours 4") == CommandResult { stdout: report }
  })
}

test "recommend exits with 1 if no rate settles" with scenarios {
  with_plant(edited(small_file, ["return_seconds = 3600"]), () => {
    result = run_command("plant recommend even --hours 1")
    expect result.exit_code == 1
    expect result.stdout.contains("Recommended    none of the rates tried\n")
    expect result.stdout.contains("a longer run (--hours) may settle")
  })
}

test "recommend doesn't suggest a longer run when that can't help" with scenarios {
  with_plant(unbreakable_file, () => {
    result = run_command("plant recommend hardest --hours 1")
    expect result.exit_code == 1 and not result.stdout.contains("Hint")
  })
}

test "recommend doesn't suggest a longer run if too much never breaks" with scenarios {
  report = """
    Feed rate for wall, from runs of 20 h

    Recommended    none of the rates tried
    Runaway limit  120.00 t/h
    Target         at most 5% over 63 µm

    Feed, t/h  Returned, t/h  Residue, %  At the end
       120.00        2012.38       46.70  runs away
       108.00         929.11       45.99  load still growing
        97.20         440.69       44.59  load still growing
        87.48         252.31       43.01  return line overflows
        78.73         162.24       41.43  return line overflows
        70.85         111.23       39.84  return line overflows
        63.76          79.45       38.25  return line overflows
        57.38          58.37       36.69  return line overflows
        51.64          43.78       35.14  return line overflows
        46.47          33.36       33.63  return line overflows
        41.82          25.75       32.15  return line overflows
        37.63          20.08       30.71  return line overflows
        33.86          15.79       29.31  return line overflows
        30.47          12.52       27.97  product too coarse
        27.42           9.99       26.67  product too coarse
        24.67           8.02       25.44  product too coarse
        22.20           6.47       24.26  product too coarse
        19.98           5.25       23.14  product too coarse
        17.98           4.28       22.07  product too coarse
        16.18           3.51       21.07  product too coarse
        14.56           2.88       20.12  product too coarse
        13.10           2.38       19.23  product too coarse
        11.79           1.97       18.40  product too coarse
        10.61           1.64       17.62  product too coarse
         9.54           1.37       16.89  product too coarse
         8.58           1.15       16.21  product too coarse
         7.72           0.97       15.58  product too coarse
         6.94           0.81       14.99  product too coarse
         6.24           0.69       14.45  product too coarse
         5.61           0.58       13.95  product too coarse
         5.04           0.50       13.49  product too coarse
         4.53           0.43       13.06  product too coarse
         4.07           0.36       12.67  product too coarse
         3.66           0.31       12.32  product too coarse
         3.29           0.27       11.99  product too coarse
         2.96           0.23       11.70  product too coarse
         2.66           0.20       11.43  product too coarse
         2.39           0.18       11.18  product too coarse
         2.15           0.15       10.95  product too coarse
         1.93           0.13       10.75  product too coarse
         1.73           0.12       10.56  product too coarse
         1.55           0.10       10.38  product too coarse
         1.39           0.09       10.23  product too coarse
         1.25           0.08       10.09  product too coarse
         1.12           0.07        9.96  product too coarse
         1.00           0.06        9.84  product too coarse
         0.90           0.05        9.74  product too coarse
         0.81           0.05        9.65  product too coarse
         0.72           0.04        9.56  product too coarse
         0.64           0.04        9.48  product too coarse
         0.57           0.03        9.41  not yet settled
         0.51           0.03        9.35  not yet settled
         0.45           0.03        9.28  not yet settled
         0.40           0.02        9.23  not yet settled
         0.36           0.02        9.19  not yet settled
         0.32           0.02        9.15  not yet settled
         0.28           0.02        9.10  not yet settled
         0.25           0.01        9.07  not yet settled
         0.22           0.01        9.04  not yet settled
         0.19           0.01        9.01  not yet settled
         0.17           0.01        8.98  not yet settled
         0.15           0.01        8.96  not yet settled
         0.13           0.01        8.94  load still growing
         0.11           0.01        8.92  load still growing
         0.09           0.00           -  mill still filling

    """
  with_plant(unreachable_target_file, () => {
    expect run_command("plant recommend wall --hours 20")
      == CommandResult { exit_code: 1, stdout: report }
  })
}

test "recommend suggests a longer run just where some rate could settle on target" with scenarios {
  set_time_limit(120s)

  // Nothing settles in an hour with so slow a return line.
  plant = edited(each_patchy_file(), ["return_seconds = 3600"])

  // If only its last class never breaks, 60% of the hard mineral stays there.
  recipe = each(
    "soft = 100\ntarget_residue_percent = 0.01",
    "soft = 50\nhard = 50\ntarget_residue_percent = 29.99",
    "soft = 50\nhard = 50\ntarget_residue_percent = 30.01",
    "hard = 100",
    "hard = 100\ntarget_um = 125",
  )
  with_plant("{plant}\n[recipe tried]\n{recipe}", () => {
    report = run_command("plant recommend tried --hours 1").stdout
    can_settle = not report.contains("Runaway limit  0 t/h")
    can_meet_target = run_command("plant batch tried --hours 1").exit_code == 0
    expect report.contains("a longer run") == (can_settle and can_meet_target)
  })
}

test "recommend names the target when that's what limits the rate" with scenarios {
  // The hard mineral leaves 24% at 5 t/h.
  with_plant(edited(small_file, ["target_residue_percent = 24.02"]), () => {
    report = run_command("plant recommend hardest --hours 4").stdout
    expect report.contains("Recommended    5.00 t/h\nNext rate up   5.01 t/h: product too coarse\n")
  })
}

test "the report explains a runaway limit of zero, or none at all" (is_fine: Bool) with scenarios {
  all_fine = edited(unbreakable_file, ["feed_percent = 0 0 0 100"])
  with_plant(if is_fine { all_fine } else { unbreakable_file }, () => {
    expect run_command("plant recommend even --hours 1").stdout.contains(
      if is_fine {
        "Runaway limit  none, since all the feed passes the cut\n"
      } else {
        "Runaway limit  0 t/h, since some coarse material never breaks\n"
      }
    )
  })
}
