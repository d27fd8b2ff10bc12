// The `recommend` command with `--margin`, run through the real main.
import server/scenarios { CommandResult, run_command }
import ../main { with_plant }
import ../sample_files {
  edited, floor_target, lumpy_sand_file, small_file, trickle_file, two_bodies_file,
}

// The tables of rates tried that end these reports. A margin changes only the summary above them.
const wall_survey: Str = embed "surveys/wall.txt"
const narrow_return_survey: Str = embed "surveys/wall-narrow-return.txt"
const floor_survey: Str = embed "surveys/floor-tile.txt"
const short_runs_survey: Str = embed "surveys/floor-tile-short-runs.txt"

test "recommend with a margin describes the lowered rate" with scenarios {
  summary = """
    Feed rate for wall, from runs of 20 h

    Recommended    27.96 t/h
    Margin         2% under 28.54 t/h
    At the end     steady
    Runaway limit  120.00 t/h
    Returned load  10.41 t/h, 37% of the feed
    Product        27.96 t/h
    Residue        25.72%, which meets the target
    Target         at most 26% over 63 µm
    Grinding time  4.3 min
    Energy         3.22 kWh/t


    """
  with_plant(two_bodies_file, () => {
    expect run_command("plant recommend wall --margin 2 --hours 20")
      == CommandResult { stdout: summary + wall_survey }
  })
}

test "a margin is shown without trailing zeros" with scenarios {
  summary = """
    Feed rate for floor tile, from runs of 20 h

    Recommended    5.40 t/h
    Margin         7.5% under 5.84 t/h
    At the end     steady
    Runaway limit  61.94 t/h
    Returned load  0.83 t/h, 15% of the feed
    Product        5.40 t/h
    Residue        7.98%, which meets the target
    Target         at most 8.5% over 125 µm
    Grinding time  22.2 min
    Energy         16.67 kWh/t


    """
  with_plant(two_bodies_file + floor_target, () => {
    expect run_command("plant recommend 'floor tile' --margin 7.50 --hours 20")
      == CommandResult { stdout: summary + floor_survey }
  })
}

test "the largest margin halves the rate" with scenarios {
  summary = """
    Feed rate for wall, from runs of 30 h

    Recommended    6.73 t/h
    Margin         50% under 13.46 t/h
    At the end     steady
    Runaway limit  120.00 t/h
    Returned load  0.78 t/h, 12% of the feed
    Product        6.73 t/h
    Residue        10.59%, which meets the target
    Target         at most 26% over 63 µm
    Grinding time  17.8 min
    Energy         13.37 kWh/t


    """
  with_plant(edited(two_bodies_file, ["return_capacity_t_per_h = 2.5"]), () => {
    expect run_command("plant recommend wall --margin 50 --hours 30")
      == CommandResult { stdout: summary + narrow_return_survey }
  })
}

test "a margin of 0 is the same as none" with scenarios {
  summary = """
    Feed rate for wall, from runs of 20 h

    Recommended    28.54 t/h
    Next rate up   28.55 t/h: product too coarse
    At the end     steady
    Runaway limit  120.00 t/h
    Returned load  10.88 t/h, 38% of the feed
    Product        28.54 t/h
    Residue        26.00%, which meets the target
    Target         at most 26% over 63 µm
    Grinding time  4.2 min
    Energy         3.15 kWh/t


    """
  with_plant(two_bodies_file, () => {
    expect run_command("plant recommend wall --hours 20 {each("", "--margin 0")}")
      == CommandResult { stdout: summary + wall_survey }
  })
}

test "a margin isn't shown if there's no highest rate" with scenarios {
  report = """
    Feed rate for wall, from runs of 5 h

    Recommended    none of the rates tried
    Runaway limit  0 t/h, since some coarse material never breaks
    Target         at most 26% over 63 µm

    Feed, t/h  Returned, t/h  Residue, %  At the end
         0.01           0.00           -  runs away

    """
  with_plant(lumpy_sand_file, () => {
    expect run_command("plant recommend wall --hours 5 --margin 5")
      == CommandResult { exit_code: 1, stdout: report }
  })
}

test "recommend exits with 1 if the margin leaves less than 0.01 t/h" with scenarios {
  with_plant(trickle_file, () => {
    expect run_command("plant recommend hardest --hours 8").stdout
      .contains("Recommended    0.01 t/h\n")
    result = run_command("plant recommend hardest --hours 8 --margin 0.01")
    expect result.exit_code == 1
    expect result.stdout.contains("Recommended    none of the rates tried\nRunaway limit  ")
  })
}

test "recommend says why it refuses a lowered rate, and suggests a longer run" with scenarios {
  // All the feed is fine, so 1,000 t/h is steady once it has filled the mill, which half can't do.
  plant = edited(small_file, ["feed_percent = 0 0 0 100", "holdup_t = 600"])
  report = """
    Feed rate for even, from runs of 1 h

    Recommended    none of the rates tried
    Margin         50% under 1000.00 t/h is 500.00 t/h: mill still filling
    Runaway limit  none, since all the feed passes the cut
    Target         at most 40% over 63 µm
    Hint           a longer run (--hours) may settle

    Feed, t/h  Returned, t/h  Residue, %  At the end
      1000.00           0.00        0.00  steady, and on target

    """
  with_plant(plant, () => {
    expect run_command("plant recommend even --hours 1 --margin 50")
      == CommandResult { exit_code: 1, stdout: report }
  })
}

test "a lowered rate that hasn't settled gets a hint, though the search found a rate"
    with scenarios {
  summary = """
    Feed rate for floor tile, from runs of 3 h

    Recommended    none of the rates tried
    Margin         50% under 11.10 t/h is 5.55 t/h: not yet settled
    Runaway limit  61.94 t/h
    Target         at most 26% over 63 µm
    Hint           a longer run (--hours) may settle


    """
  with_plant(two_bodies_file, () => {
    expect run_command("plant recommend 'floor tile' --hours 3 --margin 50")
      == CommandResult { exit_code: 1, stdout: summary + short_runs_survey }
  })
}
